// Positions on the survey grid. They're whole millimeters, so that lengths can be compared exactly.
// Fits and estimates use vectors of floats, in meters.
import vectors { Vec2, vec2 }

pub type Vector = Vec2<F64>

// This is more than the Earth's circumference, so it covers any map grid.
const max_millimeters = 100_000_000_000

pub type Coordinate = Int where -max_millimeters <= it <= max_millimeters
pub data Point { east: Coordinate, north: Coordinate }

// Rounds to the nearest millimeter. Returns none if that's off the grid, or isn't a number.
pub fn coordinate_of(meters: F64) -> Coordinate? {
  Coordinate.of(try (meters * 1000.0).round().to_int())
}

pub type Length = Int where 0 <= it <= 3 * max_millimeters

// Returns the distance in millimeters, rounded down.
pub fn Point.length_to(self, other: Point) -> Length {
  claim is_root(result, squared_distance(self, other))

  (east, north) = (i128(other.east - @east), i128(other.north - @north))
  square = east * east + north * north
  var low: Length = 0, high: Length = 3 * max_millimeters
  while high - low > 1 {
    middle = (low + high) / 2
    if i128(middle) * middle <= square { low = middle } else { high = middle }
  }

  low
}

pub spec fn squared_distance(a: Point, b: Point) -> Int {
  (b.east - a.east) * (b.east - a.east) + (b.north - a.north) * (b.north - a.north)
}

// Whether `root` is the square root of `square`, rounded down.
pub spec fn is_root(root: Int, square: Int) -> Bool {
  0 <= root and root * root <= square < (root + 1) * (root + 1)
}

pub fn meters(millimeters: Int) -> F64 { F64(millimeters) / 1000.0 }

pub fn Point.vector(self) -> Vector { vec2(meters(@east), meters(@north)) }

pub fn distance(a: Vector, b: Vector) -> F64 { (b - a).length() }

// Whether a step is within about 27 degrees of a line, either way.
pub fn runs_along(line: Vector, step: Vector) -> Bool {
  2.0 * line.cross(step).abs() < line.dot(step).abs()
}

pub fn centroid(points: [Vector]) -> Vector {
  require not points.is_empty()

  var total = vec2(0.0, 0.0)
  for point in points { total += point }
  total / F64(points.size)
}

// Returns the `count` indexes in `among` whose points are closest to `target`, nearest first.
pub fn nearest(points: [Vector], target: Vector, among: [Size], count: Size) -> List<Size> {
  var closest = List<(F64, Size)>()
  for index in among {
    squared = (points[index] - target).length_squared()
    if closest.size == count and closest.last() is some(last) and last.0 <= squared { continue }
    closest.insert(closest.partition_point(entry => entry.0 <= squared), (squared, index))
    closest.truncate(count)
  }

  closest.map(entry => entry.1)
}

expect coordinate_of(1.2346) == 1235
expect coordinate_of(-0.0004) == 0
expect coordinate_of(100_000_000.001) is none

expect Point { east: 1, north: 1 }.length_to(Point { east: -2, north: 5 }) == 5

expect Point { east: -max_millimeters, north: -max_millimeters }.length_to(Point {
  east: max_millimeters,
  north: max_millimeters,
}) == 282_842_712_474

test "nearest agrees with sorting" (offsets: List<i8>, count: u8) {
  points = offsets.map(x => vec2(F64(x), 0.0))
  among = List.filled_by(points.size, index => Size(index))
  expect nearest(points, vec2(0.0, 0.0), among, count)
    == among.sorted_by(index => points[index].x.abs()).first_items(count)
}
