// What the command prints about sideways slip.
import vectors { vec2 }
import server/scenarios
import ./commands { shown, with_tool }
import ./runways {
  corner_runway, cracked, drifted, moved, nudged, poles_at, row_of, with_row_slid_past,
}

test "a crack that slipped across the runway is listed in each row" with scenarios {
  with_tool(() => {
    after = drifted(cracked(corner_runway(), 210.0, 1.8), 100.0, 50.0)
    expect shown(corner_runway(), after) == """
      Overall movement
        Drift     112.21 m toward 063.0 degrees (north-east)
        Rotation  0.260 degrees counterclockwise

      Local stretching
        Along the rows  +0.00%, the median of 14 lengths
        Elsewhere       +0.00%, the median of 12 lengths

      Markers
        Before  4 poles, 16 flags
        After   4 poles, 16 flags
        Paired  4 poles, 16 flags

      Rows
        row 1  8 flags  running east from line 2 to line 9
        row 2  8 flags  running east from line 10 to line 17

      Ambiguous rows: none

      Missing markers: none

      New markers: none

      Out of line: none

      Unusual strain: none

      Sideways slip
        row 1 flag 4 (line 5) to row 1 flag 5 (line 6)
          slipped 1.80 m to the left
          from 280.00, 50.00 to 340.00, 51.80
        row 2 flag 4 (line 13) to row 2 flag 5 (line 14)
          slipped 1.80 m to the left
          from 280.00, 110.00 to 340.00, 111.80

      """
  })
}

test "a crack that slipped 5 m puts no flag out of line" with scenarios {
  with_tool(() => {
    before = corner_runway(12)
    after = drifted(cracked(before, 330.0, -5.0), 100.0, 50.0)
    expect shown(before, after) == """
      Overall movement
        Drift     110.71 m toward 064.6 degrees (north-east)
        Rotation  0.516 degrees clockwise

      Local stretching
        Along the rows  +0.00%, the median of 22 lengths
        Elsewhere       +0.00%, the median of 16 lengths

      Markers
        Before  4 poles, 24 flags
        After   4 poles, 24 flags
        Paired  4 poles, 24 flags

      Rows
        row 1  12 flags  running east from line 2 to line 13
        row 2  12 flags  running east from line 14 to line 25

      Ambiguous rows: none

      Missing markers: none

      New markers: none

      Out of line: none

      Unusual strain: none

      Sideways slip
        row 1 flag 6 (line 7) to row 1 flag 7 (line 8)
          slipped 5.00 m to the right
          from 400.00, 50.00 to 460.00, 45.00
        row 2 flag 6 (line 19) to row 2 flag 7 (line 20)
          slipped 5.00 m to the right
          from 400.00, 110.00 to 460.00, 105.00

      """
  })
}

test "a row that slid past the other is one entry" with scenarios {
  with_tool(() => {
    after = drifted(with_row_slid_past(), 100.0, 50.0)
    expect shown(corner_runway(), after).ends_with("""
      Out of line: none

      Unusual strain: none

      Sideways slip
        between rows 1 and 2: row 1 flag 1 (line 2) to row 1 flag 8 (line 9)
          slipped up to 2.40 m to the right, in 8 lengths
          from 100.00, 50.00 to 520.00, 50.00

      """)
  })
}

// Row 2's flags are listed between row 1's, so the lengths between them are out of order.
test "an entry between rows has its largest slip, and the lower row's end flags" with scenarios {
  with_tool(() => {
    flags = row_of(5) + row_of(5, north: 70.0)
    before =
      [0, 5, 8, 7, 6, 9, 2, 1, 3, 4].map(i => flags[i]) + poles_at([(-40.0, -25.0), (280.0, -25.0)])
    var after = copy before
    for i, east in [-0.7, -0.9, -0.8] { after = nudged(after, 2 + i, 3 + i, east, 0.0) }
    expect shown(before, after).ends_with("""
      Sideways slip
        between rows 1 and 2: row 1 flag 2 (line 9) to row 1 flag 4 (line 10)
          slipped up to 0.90 m to the left, in 3 lengths
          from 60.00, 0.00 to 180.00, 0.00

      """)
  })
}

test "a slip over --slip isn't listed unless it's over the noise and strain too" with scenarios {
  with_tool(() => {
    slipped = moved(corner_runway(), at => {
      if at.x > 210.0 {
        at + vec2(0.0, if at.y < 30.0 { 0.4 } else { 0.3 })
      } else {
        at
      }
    })

    after = drifted(slipped, 100.0, 50.0)
    expect shown(corner_runway(), after, "--slip 0.2").ends_with("""
      Out of line: none

      Unusual strain: none

      Sideways slip
        row 1 flag 4 (line 5) to row 1 flag 5 (line 6)
          slipped 0.40 m to the left
          from 280.00, 50.00 to 340.00, 50.40

      """)
  })
}

test "a runway that only turned has no slip, with the strictest options" with scenarios {
  with_tool(() => {
    after = moved(corner_runway(), at => at.rotate(vec2(-0.8, 0.6)) + vec2(900.0, 200.0))
    expect shown(corner_runway(), after, "--strain 0 --noise 0.01 --slip 0.001").ends_with("""
      Out of line: none

      Unusual strain: none

      Sideways slip: none

      """)
  })
}
