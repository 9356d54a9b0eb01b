// Positions on the survey grid. They're whole millimeters, so that lengths can be compared exactly.

// This is more than the Earth's circumference, so it covers any map grid.
const max_millimeters = 100_000_000_000

pub type Coordinate = Int where -max_millimeters <= it <= max_millimeters
pub data Point { east: Coordinate, north: Coordinate }

// Rounds to the nearest millimeter. Returns none if that's off the grid, or isn't a number.
pub fn coordinate_of(meters: F64) -> Coordinate? {
  Coordinate.of(try (meters * 1000.0).round().to_int())
}

expect coordinate_of(1.2346) == 1235
expect coordinate_of(-0.0004) == 0
expect coordinate_of(100_000_000.001) is none
