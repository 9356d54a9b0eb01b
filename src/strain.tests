import vectors { vec2 }
import ./comparison
import ./runways { add_marker, drifted, jittered, moved, nudged, runway }
import ./survey { Marker }

// Returns the first and the last marker of each stretch.
fn stretches_in(before: [Marker], after: [Marker]) -> List<(Size, Size)> {
  comparison.compare(before, drifted(after, -250.0, 610.0, 12.0)).stretches.map(stretch => {
    (stretch.links[0].ends.first, stretch.links[stretch.links.size - 1].ends.second)
  })
}

test "the limit is 0.2% plus 0.1 m, in either direction" {
  ends = Neighbors { first: 0, second: 1, row: none }
  expect not Link { ends, before: 50_000, after: each(49_800, 50_200) }.is_unusual(Limits {})
  expect Link { ends, before: 50_000, after: each(49_799, 50_201) }.is_unusual(Limits {})
}

const strictest = Limits { strain: 0, noise: 0.01 }

test "shifting and rotating any markers at all gives no strain" (
  spots: List<(i16, i16)>,
  in_millimeters: Bool,
  east: i32,
  north: i32,
  hundredths: u16,
) {
  scale = if in_millimeters { 0.001 } else { 1.0 }
  var before = runway(flags: 5)
  for (x, y) in spots {
    at = vec2(F64(x), F64(y)) * scale
    if before.all(marker => marker.at != runways.point(at)) { add_marker(edit before, at.x, at.y) }
  }

  after = drifted(before, F64(east) / 100.0, F64(north) / 100.0, F64(hundredths) / 100.0)
  compared = comparison.compare(before, after, strictest)
  expect compared.stretches.is_empty() and compared.strays.is_empty()
  expect compared.pairing.missing().is_empty() and not compared.links.is_empty()
}

test "a stretched zone is one stretch in each row" {
  before = runway()
  after = moved(before, at => at + vec2(0.01 * (at.x - 200.0).clamp(0.0, 150.0), 0.0))
  expect stretches_in(before, after) == [(4, 7), (16, 19)]
}

test "stretching and squeezing are kept apart" {
  before = runway(rows: 1)
  after = moved(before, at => at + vec2(0.01 * max(100.0 - (at.x - 300.0).abs(), 0.0), 0.0))
  expect stretches_in(before, after) == [(4, 6), (6, 8)]
}

test "a crack is found wherever it crosses the runway" {
  before = runway()
  flag = Size(each(0..11))
  edge = F64(flag) * 50.0 + 25.0
  opening = each(0.3, 5.0, 15.0)
  after = moved(before, at => if at.x > edge { at + vec2(opening, 0.0) } else { at })
  expect stretches_in(before, after) == [(flag, flag + 1), (flag + 12, flag + 13)]
}

test "a crack is found across a lost flag" {
  before = runway(rows: 1)
  var after = moved(before, at => if at.x > 225.0 { at + vec2(1.0, 0.0) } else { at })
  _ = after.remove(5)
  expect stretches_in(before, after) == [(4, 6)]
}

test "a crack down the middle is found between the rows" {
  before = runway(flags: 3)
  after = moved(before, at => if at.y > 30.0 { at + vec2(0.0, 1.0) } else { at })
  expect stretches_in(before, after) == [(0, 3), (1, 4), (2, 5)]
}

test "a replanted flag isn't strain" {
  before = runway()
  flag = each(1..11)
  (east, north) = each((6.0, 0.0), (0.0, 6.0), (-3.0, -3.0))
  expect stretches_in(before, nudged(before, flag, flag + 1, east, north)).is_empty()
}

test "a survey's errors aren't strain" (seed: u16) {
  expect stretches_in(jittered(runway(), 0.03, seed), jittered(runway(), 0.03, seed + 1)).is_empty()
}

test "nothing is measured to an ambiguous row" {
  before = runway()
  links = comparison.compare(before, nudged(before, 0, 12, 25.0, 0.0)).links
  expect links.size >= 11 and links.all(link => link.ends.first >= 12 and link.ends.second >= 12)
}

test "a stretch doesn't carry on to another row, or past a length that's as it was" {
  before = runway(flags: 8)
  after = moved(before, at => at + vec2(F64([75.0, 225.0].count(edge => at.x > edge)), 0.0))
  expect stretches_in(before, after) == [(1, 2), (4, 5), (9, 10), (12, 13)]
}

type Spot = Int where 0 <= it <= 20

// Every marker beyond the crack moves straight away from it, so some neighbors must have parted.
test "a crack is found at any angle, among any markers" (
  spots: [(Spot, Spot); 6],
  middle: Spot,
  degrees: u16,
) {
  var before = runway(flags: 5)
  for (x, y) in Set.of(spots) {
    add_marker(edit before, F64(x) * 30.0 + 7.0, F64(y) * 30.0 + 95.0)
  }

  away = vec2(F64(degrees).to_radians().cos(), F64(degrees).to_radians().sin())
  origin = vec2(F64(middle) * 10.0 + 3.0, 31.0)
  after = moved(before, at => if away.dot(at - origin) > 0.0 { at + away * 0.9 } else { at })
  expect not comparison.compare(before, after, strictest).stretches.is_empty()
}

// The east end has no pole beyond it, so only the flags can show a crack there.
fn open_ended_runway() -> List<Marker> { runways.without(runway(), [26, 27]) }

test "a crack that opened and slipped sideways is found before a row's last two flags" {
  before = open_ended_runway()
  after = moved(before, at => if at.x > 475.0 { at + vec2(10.0, 1.5) } else { at })
  expect stretches_in(before, after) == [(9, 10), (21, 22)]
}

test "every row's crack is in a stretch, wherever it is and however it slipped" {
  before = open_ended_runway()
  edge = F64(each(0..11)) * 50.0 + 25.0
  slip = vec2(each(-2.0, 0.7, 10.0), each(-4.0, 0.0, 1.5))
  after = moved(before, at => if at.x > edge { at + slip } else { at })

  // Listing the flags backward puts the open end at the start of each row.
  listed = if each(false, true) { before.reversed() } else { before }
  compared = comparison.compare(listed, drifted(after, -250.0, 610.0, 12.0))
  is_beyond = listed.map(marker => marker.at.vector().x > edge)
  for row in 0..2 {
    expect compared.stretches.flat_map(stretch => stretch.links).any(link => {
      link.ends.row == row and is_beyond[link.ends.first] != is_beyond[link.ends.second]
    })
  }
}
