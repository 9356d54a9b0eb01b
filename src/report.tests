import vectors { vec2 }

expect shift_text(vec2(-0.001, 10.0)) == "10.00 m toward 000.0 degrees (north)"
expect shift_text(vec2(-3.0, -4.0)) == "5.00 m toward 216.9 degrees (south-west)"
expect shift_text(vec2(0.001, 0.0)) == "none"
expect rotation_text(-0.25) == "0.250 degrees counterclockwise"
expect rotation_text(-0.0001) == "none"
expect position_text(vec2(-0.001, -2.5)) == "0.00, -2.50"
