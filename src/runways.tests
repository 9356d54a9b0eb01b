// Made-up runways for the tests. Lengths are in meters.
import random
import vectors { vec2 }
import ./geometry { Point, Vector }
import ./survey { Marker }

pub fn point(at: Vector) -> Point {
  Point {
    east: geometry.coordinate_of(at.x) else panic("a test's markers are on the grid"),
    north: geometry.coordinate_of(at.y) else panic("a test's markers are on the grid"),
  }
}

// A marker keeps its `line` through every change below, so a test can tell which is really which.
pub fn add_marker(edit markers: List<Marker>, east: F64, north: F64, pole: u64? = none) {
  line = (markers.map(marker => marker.line).max() else -1) + 1
  markers.push(Marker { pole, at: point(vec2(east, north)), line })
}

// Flags at these positions, each east and then north.
pub fn flags_at(spots: [(F64, F64)]) -> List<Marker> {
  var markers = List<Marker>()
  for (east, north) in spots { add_marker(edit markers, east, north) }
  markers
}

// Poles 1, 2 and so on, at these positions.
pub fn poles_at(spots: [(F64, F64)]) -> List<Marker> {
  var markers = List<Marker>()
  for i, (east, north) in spots { add_marker(edit markers, east, north, u64(i + 1)) }
  markers
}

// Flags that run east from 0.
pub fn row_of(flags: Int, spacing: F64 = 60.0, north: F64 = 0.0) -> List<Marker> {
  flags_at(List.filled_by(flags, flag => (F64(flag) * spacing, north)))
}

// Lists the parts one after another, and gives each marker a new line.
pub fn joined(parts: [List<Marker>]) -> List<Marker> {
  markers = parts.flat_map(part => part)
  List.filled_by(markers.size, line => Marker { ..markers[line], line })
}

// Rows that run east from 0, listed one after another. Then come poles 1 and 2 off the west end and
// poles 3 and 4 off the east end.
pub fn runway(
  rows: Int = 2,
  flags: Int = 12,
  spacing: F64 = 50.0,
  width: F64 = 60.0,
) -> List<Marker> {
  var markers = List<Marker>()
  for row in 0..rows {
    for flag in 0..flags {
      add_marker(edit markers, F64(flag) * spacing, F64(row) * width)
    }
  }

  add_marker(edit markers, -spacing, -20.0, 1)
  add_marker(edit markers, -spacing, 80.0, 2)
  add_marker(edit markers, F64(flags) * spacing, -20.0, 3)
  add_marker(edit markers, F64(flags) * spacing, 80.0, 4)
  markers
}

// Poles 1 and 2 off the ends and pole 3 out to the side. Then come rows that run east from 0, one
// at each of `norths`, so the first flag is marker 3.
pub fn three_pole_runway(
  flags: Int = 12,
  spacing: F64 = 60.0,
  norths: [F64] = [0.0, 50.0],
) -> List<Marker> {
  length = F64(flags - 1) * spacing
  var markers = List<Marker>()
  add_marker(edit markers, -50.0, 25.0, 1)
  add_marker(edit markers, length + 50.0, 25.0, 2)
  add_marker(edit markers, length / 2.0, 300.0, 3)
  for north in norths {
    for flag in 0..flags { add_marker(edit markers, F64(flag) * spacing, north) }
  }

  markers
}

// Two rows 60 m apart, with 60 m between flags. Then come poles 1 to 4, one close off each corner.
pub fn corner_runway(flags: Int = 8) -> List<Marker> {
  end = F64(flags - 1) * 60.0 + 40.0
  poles = poles_at([(-40.0, -25.0), (-40.0, 85.0), (end, -25.0), (end, 85.0)])
  joined([row_of(flags), row_of(flags, north: 60.0), poles])
}

pub fn moved(markers: [Marker], to: fn(Vector) -> Vector) -> List<Marker> {
  markers.map(marker => Marker { ..marker, at: point(to(marker.at.vector())) })
}

pub fn drifted(markers: [Marker], east: F64, north: F64 = 0.0, degrees: F64 = 0.0) -> List<Marker> {
  turn = vec2(degrees.to_radians().cos(), degrees.to_radians().sin())
  moved(markers, at => at.rotate(turn) + vec2(east, north))
}

// Moves each marker by up to `amount` along each axis.
pub fn jittered(markers: [Marker], amount: F64, seed: Int) -> List<Marker> {
  var rng = random.new(seed)
  moved(markers, at => at + (vec2(rng.float(), rng.float()) - 0.5) * (2.0 * amount))
}

// Moves the markers whose indexes are from `first` up to `end`, by so many meters.
pub fn nudged(markers: [Marker], first: Int, end: Int, east: F64, north: F64) -> List<Marker> {
  markers[..first] + drifted(markers[first..end], east, north, 0.0) + markers[end..]
}

// Moves the markers from index `first` on, each by one of `norths`.
pub fn bent(markers: [Marker], first: Int, norths: [F64]) -> List<Marker> {
  var after = copy markers
  for i, north in norths { after = nudged(after, first + i, first + i + 1, 0.0, north) }
  after
}

// Some markers that move together, by so many units east and north.
pub data Upset { first: UpsetStart, count: UpsetSize, east: Units, north: Units }
pub type UpsetStart = Int where 0 <= it <= 32
pub type UpsetSize = Int where 1 <= it <= 8
pub type Units = Int where -300 <= it <= 300

// `unit` is the size of a unit east and of one north. In a short list, the starts wrap around.
pub fn upset_by(markers: [Marker], upsets: [Upset], unit: Vector) -> List<Marker> {
  var after = copy markers
  for upset in upsets {
    first = upset.first % (markers.size - 8)
    (east, north) = (F64(upset.east) * unit.x, F64(upset.north) * unit.y)
    after = nudged(after, first, first + upset.count, east, north)
  }

  after
}

// Moves everything that's past `edge` meters east, by so many meters north.
pub fn cracked(markers: [Marker], edge: F64, north: F64) -> List<Marker> {
  moved(markers, at => if at.x > edge { at + vec2(0.0, north) } else { at })
}

// Moves everything that's past `edge` meters east, by so many meters further east.
pub fn rifted(markers: [Marker], edge: Int, meters: Int) -> List<Marker> {
  moved(markers, at => if at.x > F64(edge) { at + vec2(F64(meters), 0.0) } else { at })
}

pub fn without(markers: [Marker], lines: [Int]) -> List<Marker> {
  markers.filter(marker => not lines.has(marker.line))
}

pub fn shuffled(markers: [Marker], seed: Int) -> List<Marker> {
  var rng = random.new(seed), order = copy markers
  rng.shuffle(edit order)
  order
}

// Two poles to the north, and then a row of flags that are 50 m apart.
pub fn row_below_poles(flags: Int = 3) -> List<Marker> {
  joined([poles_at([(0.0, 60.0), (200.0, 60.0)]), row_of(flags, 50.0)])
}

// Returns those two poles, and flags at these distances east on that row's line.
pub fn row_found_at(easts: [F64]) -> List<Marker> {
  row_below_poles(0) + flags_at(easts.map(east => (east, 0.0)))
}

// Pole 1, three flags at these distances east and pole 2, all in one line. Each pole is 50 m out.
pub fn row_between_poles(easts: [F64; 3]) -> List<Marker> {
  poles = poles_at([(easts[0] - 50.0, 0.0), (easts[2] + 50.0, 0.0)])
  poles[..1] + flags_at(easts.map(east => (east, 0.0))) + poles[1..]
}

pub fn long_row_with_end_poles() -> List<Marker> {
  joined([row_of(12), poles_at([(-40.0, 7.0), (700.0, 7.0)])])
}

// Returns the corner runway after row 2 and the poles beside it slid 2.4 m east.
pub fn with_row_slid_past() -> List<Marker> {
  moved(corner_runway(), at => if at.y > 30.0 { at + vec2(2.4, 0.0) } else { at })
}

// Poles at these positions, and then the two rows of the three-pole runway.
pub fn runway_among(poles: [(F64, F64)], flags: Int = 12) -> List<Marker> {
  joined([poles_at(poles), row_of(flags), row_of(flags, north: 50.0)])
}

// The markers are the flags at these distances east, and then a pole off each end of the row.
pub fn row_at(easts: [Int]) -> List<Marker> {
  var markers = List<Marker>()
  for east in easts { add_marker(edit markers, F64(east), 0.0) }
  add_marker(edit markers, -40.0, -25.0, 1)
  add_marker(edit markers, F64(easts[easts.size - 1] + 40), -25.0, 2)
  markers
}

// Two rows of 12 flags, and then a bar of close flags that runs outward from each corner. The bars
// stand 20 m past the ends of the rows.
pub fn runway_with_bars(flags_in_bar: Int, step: F64, seed: Int) -> List<Marker> {
  var markers = jittered(runway(), 0.8, seed)
  for east in [-20.0, 570.0] {
    for flag in 0..flags_in_bar {
      add_marker(edit markers, east, -F64(flag) * step)
      add_marker(edit markers, east, 60.0 + F64(flag) * step)
    }
  }

  markers
}

// The three-pole runway, with its second row half a spacing further east.
pub fn staggered_runway(spacing: F64, width: F64) -> List<Marker> {
  nudged(three_pole_runway(12, spacing, [0.0, width]), 15, 27, spacing / 2.0, 0.0)
}
