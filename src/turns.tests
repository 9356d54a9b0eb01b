import ./neighbors { Neighbors }
import ./runways { add_marker, drifted, nudged }
import ./survey { Marker }

// Three poles in a line, so that a reference is followed by a length. Both are in meters.
fn line_of(reference: F64, length: F64) -> List<Marker> {
  var poles = List<Marker>()
  for i, east in [-reference, 0.0, length] { add_marker(edit poles, east, 0.0, u64(i)) }
  poles
}

// Returns the turns of the length and of its reference.
fn turns_in(before: [Marker], after: [Marker]) -> (Turn, Turn) {
  pairing = Pairing.of_poles(before, after)
  [length, reference] = [Size(1), 0].map(first => {
    Turn.of(strain.measure(pairing, Neighbors { first, second: first + 1, row: none }), pairing)
  }) else panic("there are two")

  (length, reference)
}

test "an offset is to the left if it's counterclockwise, however far the runway turned" {
  before = line_of(60.0, 120.0)
  (north, way) = each((1.8, 1), (-0.9, -1))
  after = drifted(nudged(before, 2, 3, each(0.0, 7.0), north), 5.0, 9.0, each(0.0, 33.0, 179.9))
  (length, reference) = turns_in(before, after)
  expect length.way_from(reference) == way
  expect (length.offset_from(reference) - north).abs() < 0.003
}

test "an offset that's exactly on a limit isn't over it, and a millimeter more is" {
  (reference_meters, length_meters, limits, limit) = each(
    (60.0, 60.0, Limits {}, 0.5),
    (60.0, 60.0, Limits { slip: 0.2 }, 0.32),
    (20.0, 120.0, Limits {}, 0.94),
    (120.0, 30.0, Limits { noise: 1, strain: 2 }, 1.85),
  )

  before = line_of(reference_meters, length_meters)
  (extra, is_far) = each((0.0, false), (0.001, true))
  slipped = nudged(before, 2, 3, 0.0, each(-1.0, 1.0) * (limit + extra))
  (length, reference) = turns_in(before, drifted(slipped, 4000.1, -77.7, each(0.0, 90.0, 180.0)))
  expect length.is_far_from(reference, limits) == is_far
}

test "lengths across the whole grid, and the widest limits, don't overflow" {
  before = line_of(1e8, 1e8)
  (length, reference) = turns_in(before, nudged(before, 2, 3, 0.0, 1e8))
  expect length.is_far_from(reference, Limits {})
  expect (length.offset_from(reference) - 1e8).abs() < 0.001
  expect not length.is_far_from(reference, Limits {
    noise: 9_000_000_000_000_000,
    strain: 900_000_000_000_000,
  })
}
