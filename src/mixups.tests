import vectors { vec2 }
import ./comparison
import ./geometry { Point, centroid }
import ./runways { add_marker, drifted, jittered, moved, poles_at, runway }
import ./survey { Marker }

// Returns what the crew is told to check, or nothing if the surveys aren't refused as mixed up.
fn to_check(before: [Marker], after: [Marker]) -> List<Text> {
  _ = comparison.compare(before, after) catch refusal {
    message = refusal.message()
    named = message.strip_prefix("the surveys look mixed up: check ") else return []
    return named.split_text(", or ").map(name => "{name}")
  }

  []
}

// Returns each way to mix up a survey, with its name.
fn every_mixup(markers: [Marker]) -> List<(Text, List<Marker>)> {
  var found: List<(Text, List<Marker>)> = [
    ("east and north", moved(markers, at => vec2(at.y, at.x))),
  ]
  numbers = markers.filter_map(marker => marker.pole).sorted()
  for i, low in numbers {
    for high in numbers[i + 1..] {
      renumbered = markers.map(marker => Marker {
        ..marker,
        pole: if marker.pole == low {
          high
        } else if marker.pole == high {
          low
        } else {
          marker.pole
        },
      })

      found.push(("poles {low} and {high}", renumbered))
    }
  }

  found
}

// A slow model of the misfit, which shares no fit with the program.
fn plain_misfit(before: [Marker], after: [Marker]) -> F64 {
  pairs = before.filter(marker => not marker.is_flag()).filter_map(marker => {
    after
      .first_where(other => other.pole == marker.pole)
      .map(other => (marker.at.vector(), other.at.vector()))
  })

  (from, to) = (centroid(pairs.map(pair => pair.0)), centroid(pairs.map(pair => pair.1)))
  arms = pairs.map(((a, b)) => (a - from, b - to))
  angle = arms.sum(((a, b)) => a.cross(b)).atan2(arms.sum(((a, b)) => a.dot(b)))
  squares = arms.sum(((a, b)) => (b - a.rotate(vec2(angle.cos(), angle.sin()))).length_squared())
  (squares / F64(arms.size)).sqrt()
}

// A pole on each distinct spot. Their numbers fall, so the file's order isn't theirs.
fn distinct_poles(spots: [Point]) -> List<Marker> {
  points = Set.of(spots).keys()
  List.filled_by(points.size, i => Marker { pole: u64(points.size - i), at: points[i], line: i })
}

test "any one exchange in either survey of a runway is refused, and named" (
  degrees: u16,
  seed: u16,
) {
  var before = runway(flags: 5)
  add_marker(edit before, 70.0, 300.0, 10)
  stretched = moved(before, at => vec2(at.x * 1.02, at.y))
  after = jittered(drifted(stretched, 730.0, -410.0, F64(degrees)), 0.5, seed).reversed()
  expect to_check(before, after).is_empty()
  for (name, mixed) in every_mixup(after) { expect to_check(before, mixed) == [name] }
  for (name, mixed) in every_mixup(before) { expect to_check(mixed, after) == [name] }
}

type Spot = Int where 0 <= it <= 12
type Error = Int where 1 <= it <= 20

test "the exchanges that are named are those that a fresh fit of each would find" (
  spots: [(Spot, Spot); 7],
  error: Error,
  choice: u8,
  degrees: u16,
  seed: u16,
) {
  grid = spots[..each(4..=7)].map(((x, y)) => Point { east: x * 30_000, north: y * 10_000 })
  planted = distinct_poles(grid)
  if planted.size < 4 { return }
  choices =
    every_mixup(jittered(drifted(planted, 90.0, -40.0, F64(degrees)), F64(error), seed)[1..])

  // Each survey has a pole that the other lacks.
  before = planted[..planted.size - 1]
  after = choices[Int(choice) % choices.size].1
  was = plain_misfit(before, after)
  expect to_check(before, after)
    == every_mixup(after.filter(marker => marker.pole != 1))
      .filter(((_, mixed)) => was > 10.0 and plain_misfit(before, mixed) < was / 5.0)
      .map(mixup => mixup.0)
}

test "poles that were only shifted and rotated are never mixed up, however they stand" (
  spots: List<(i32, i32)>,
  east: i32,
  north: i32,
  hundredths: u16,
) {
  (length, width) = each((1, 0), (1, 1), (20, 20))
  before = distinct_poles(
    [Point { east: 0, north: 0 }, Point { east: 500_000, north: 0 }]
      + spots.map(((x, y)) => Point { east: Int(x) * length, north: Int(y) * width })
  )

  after = drifted(before, F64(east) / 100.0, F64(north) / 100.0, F64(hundredths) / 100.0)
  expect_no_mixup_or_strain(before, after)
}

fn expect_no_mixup_or_strain(before: [Marker], after: [Marker]) {
  compared = comparison.compare(before, after) catch :poles_disagree {
    // Rounding can change a distance by 3 mm, which makes poles astray if they all but touch.
    expect before.any(a => before.any(b => a != b and a.at.length_to(b.at) < 15))
    return
  }

  expect compared.stretches.is_empty()
}

test "poles a millimeter apart can disagree from rounding alone, but aren't mixed up" {
  before = poles_at([(0.0, 0.0), (500.0, 0.0), (0.002, 0.0), (0.001, 0.0)])
  expect_no_mixup_or_strain(before, drifted(before, 0.0, 0.0, 491.41))
}

// Poles 1 and 2 changed places, which leaves each of them 14.14 m out.
test "a misfit of exactly 10 m is accepted, anywhere on the grid" (east: i32, north: i32) {
  (side, expected) = each<(F64, List<Text>)>((10.0, []), (10.001, ["poles 1 and 2"]))
  others = [(400.0, 0.0), (0.0, 300.0)]
  before = poles_at([(0.0, 0.0), (10.0, side)] + others)
  after = poles_at([(10.0, side), (0.0, 0.0)] + others)
  expect to_check(before, drifted(after, F64(east) / 100.0, F64(north) / 100.0, 0.0)) == expected
}

// The squared errors add up to 1,250 as numbered, and to 50 with poles 1 and 2 exchanged. The poles
// are symmetric, so the other two ways to mirror them do just as well.
test "an exchange that leaves exactly a fifth of the misfit isn't enough" (east: i32, north: i32) {
  mirrors: List<Text> = ["east and north", "poles 1 and 2", "poles 3 and 4"]
  (out, expected) = each<(F64, List<Text>)>((5.0, []), (4.999, mirrors))
  before = poles_at([(-10.0, 0.0), (10.0, 0.0), (0.0, -400.0), (0.0, 400.0)])
  after = poles_at([(10.0 + out, 0.0), (-10.0 - out, 0.0), (0.0, -400.0), (0.0, 400.0)])
  expect to_check(before, drifted(after, F64(east) / 100.0, F64(north) / 100.0, 0.0)) == expected
}

// Each pole's distances to two of the other three have changed by over 20%, so all are astray.
test "a mix-up is named even if it leaves too few poles that agree" {
  others = [(100.0, 80.0), (450.0, 60.0)]
  before = poles_at([(0.0, 0.0), (500.0, 0.0)] + others)
  after = poles_at([(500.0, 0.0), (0.0, 0.0)] + others)
  expect to_check(before, after) == ["poles 1 and 2"]
}

test "two close poles are told apart even if the others are across the whole grid" {
  others = [(-9e7, -8e7), (9e7, 7e7)]
  before = poles_at([(0.0, 0.0), (0.0, 15.0)] + others)
  after = poles_at([(0.0, 15.0), (0.0, 0.0)] + others)
  expect to_check(before, drifted(after, 0.0, 0.0, F64(each(0..5)))).has("poles 1 and 2")
}
