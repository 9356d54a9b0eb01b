import ./geometry { Point }
import ./report

// Two poles that stay where they are, and a flag on each of the other distinct spots.
fn survey_of(spots: [Point]) -> List<Marker> {
  points = Set.of([Point { east: 0, north: 0 }, Point { east: 1, north: 0 }] + spots).keys()
  List.filled_by(points.size, i => Marker {
    pole: if i < 2 { u64(i) } else { none },
    at: points[i],
    line: i,
  })
}

fn expect_every_marker_once(before: [Marker], after: [Marker]) {
  compared = comparison.compare(before, after)
  rows = csv.rows(pairs(compared), ',')[1..]
  expect rows.filter_map(row => row[4].to_int()) == before.map(marker => marker.line)
  expect rows.filter_map(row => row[7].to_int()).sorted() == after.map(marker => marker.line)

  text = report.text(compared)
  expect text.count("expected at") == rows.count(row => row[7].is_empty())
  expect text.count("of the later survey") == rows.count(row => row[4].is_empty())
  expect not text.contains("NaN") and not lengths(compared).contains("NaN")
}

test "any two surveys at all account for each marker once" (
  before: List<Point>,
  after: List<Point>,
) {
  expect_every_marker_once(survey_of(before), survey_of(after))
}

type Cell = Int where 0 <= it <= 11

// The later flags are on a finer grid, so many of them are exactly between two earlier ones.
test "so do surveys that are full of ties" (before: [(Cell, Cell); 20], after: [(Cell, Cell); 20]) {
  expect_every_marker_once(
    survey_of(before.map(((x, y)) => Point { east: x * 50_000, north: y % 3 * 50_000 })),
    survey_of(after.map(((x, y)) => Point { east: x * 25_000, north: y % 3 * 50_000 })),
  )
}
