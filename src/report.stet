// Words a comparison for the crew.
import unicode
import ./comparison { Comparison }
import ./drift { Drift }
import ./geometry { Vector }

pub fn text(compared: Comparison) -> Text {
  [
    section("Overall movement", movement(compared.drift)),
    section("Rows", row_lines(compared)),
  ].join("\n")
}

fn section(title: Str, rows: [List<Text>]) -> Text {
  if rows.is_empty() { return "{title}: none\n" }
  var output = "{title}\n"
  for line in unicode.format_table(rows, []).lines() { output.add("  {line}\n") }
  output
}

fn movement(drift: Drift) -> List<List<Text>> {
  [["Drift", shift_text(drift.shift)], ["Rotation", rotation_text(drift.clockwise_degrees())]]
}

fn row_lines(compared: Comparison) -> List<List<Text>> {
  var lines = List<List<Text>>()
  for index, row in compared.layout.rows {
    first = compared.pairing.before[row.flags[0]]
    last = compared.pairing.before[row.flags[row.flags.size - 1]]
    lines.push([
      "row {index + 1}",
      "{row.flags.size} flags",
      "running {compass_point(row.direction)} from line {first.line} to line {last.line}",
    ])
  }

  lines
}

fn shift_text(shift: Vector) -> Text {
  length = shift.length().to_fixed(2)
  if length == "0.00" { return "none" }
  tenths = steps_from_north(shift, 3600)
  "{length} m toward {(tenths / 10).zero_pad(3)}.{tenths % 10} degrees ({compass_point(shift)})"
}

fn rotation_text(clockwise_degrees: F64) -> Text {
  degrees = clockwise_degrees.abs().to_fixed(3)
  if degrees == "0.000" { return "none" }
  "{degrees} degrees {if clockwise_degrees > 0.0 { "clockwise" } else { "counterclockwise" }}"
}

const compass_points: List<Text> = [
  "north", "north-east", "east", "south-east", "south", "south-west", "west", "north-west",
]

fn compass_point(direction: Vector) -> Text {
  compass_points[steps_from_north(direction, compass_points.size)]
}

// Returns a direction's bearing, clockwise from north, in a circle that has this many steps.
fn steps_from_north(direction: Vector, steps: Int) -> Int {
  turns = direction.x.atan2(direction.y).to_degrees() / 360.0
  ((turns * F64(steps)).round().to_int() else panic("a bearing is finite")).floor_mod(steps)
}
