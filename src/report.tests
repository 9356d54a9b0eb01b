import vectors { vec2 }
import ./runways { Upset, drifted, nudged, runway, upset_by, without }

expect shift_text(vec2(-0.001, 10.0)) == "10.00 m toward 000.0 degrees (north)"
expect shift_text(vec2(-3.0, -4.0)) == "5.00 m toward 216.9 degrees (south-west)"
expect shift_text(vec2(0.001, 0.0)) == "none"
expect rotation_text(-0.25) == "0.250 degrees counterclockwise"
expect rotation_text(-0.0001) == "none"
expect position_text(vec2(-0.001, -2.5)) == "0.00, -2.50"

const verdict_words: List<(Text, Text)> = [
  ("Ambiguous rows", "ambiguous"),
  ("Beyond the poles", "beyond the poles"),
  ("Missing markers", "missing"),
  ("New markers", "new"),
  ("Out of line", "out of line"),
  ("Unusual strain", "strained"),
  ("Sideways slip", "slipped"),
]

// Cuts down a printed report, as the crew did by hand. An entry's later lines are indented further.
fn cut_by_hand(report: Str) -> Text {
  blocks = report.trim_end().split_text("\n\n")
  var counts = List<Text>(), kept = "{blocks[0]}\n"
  for (title, word) in verdict_words {
    block = blocks.first_where(block => block.starts_with("{title}\n")) else continue
    counts.push("{block.lines()[1..].count(line => not line.starts_with("   "))} {word}")
    kept += "\n{block}\n"
  }

  if counts.is_empty() { "All clear\n\n{kept}" } else { "To check: {counts.join(", ")}\n\n{kept}" }
}

// Each mishap is in a row of its own, so that any of them can happen together.
test "the brief is the report cut down, for every mix of findings" {
  before = runway(rows: 5, flags: 8)
  var after = copy before
  if each(false, true) { after = nudged(after, 0, 8, 24.0, 0.0) }   // a row slid half a spacing
  if each(false, true) { after = nudged(after, 11, 12, 0.0, 3.0) }  // a flag was replanted
  if each(false, true) { after = nudged(after, 20, 24, 0.8, 0.0) }  // a crack opened
  if each(false, true) { after = nudged(after, 32, 40, 2.0, 0.0) }  // a row slid a little
  if each(false, true) { after = without(after, [26, 29]) }
  if each(false, true) { after = without(after, [42, 43]) }  // the east end's poles were lost
  if each(false, true) { runways.add_marker(edit after, 100.0, 900.0) }
  compared = comparison.compare(before, drifted(after, 90.0, -40.0, 30.0))
  expect brief(compared) == cut_by_hand(text(compared))
}

test "the brief is the report cut down, for any upsets" (upsets: [Upset; 3]) {
  before = runway(rows: 4, flags: 10)
  compared = comparison.compare(before, upset_by(before, upsets, vec2(0.1, 0.02)))
  expect brief(compared) == cut_by_hand(text(compared))
}
