import ./comparison { compare }
import ./runways { add_marker, nudged, runway }

test "a new marker is in doubt only if it's a flag on an ambiguous row's line" {
  before = runway()
  var after = nudged(before, 0, 12, 25.0, 0.0)
  add_marker(edit after, 690.0, 0.0)
  add_marker(edit after, 710.0, 0.0)
  add_marker(edit after, 225.0, 60.0)
  add_marker(edit after, 200.0, 0.0, 9)
  compared = compare(before, after)
  expect [28, 29, 30, 31].map(later => is_near_ambiguous_row(compared, later))
    == [true, false, false, false]
}
