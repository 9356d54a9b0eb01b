// Narrows a search to the points that could be near a spot, so that it needn't try a whole runway.
import vectors { vec2 }
import ./geometry { Vector }

// `order` holds the points' indexes, sorted by how far along `axis` they are. `keys` is how far.
pub type Nearby { axis: Vector, order: List<Size>, keys: List<F64> }

pub fn Nearby.of(points: [Vector], among: [Size]) -> Nearby {
  (east, north) = (vec2(1.0, 0.0), vec2(0.0, 1.0))
  axis = if spread(points, among, east) >= spread(points, among, north) { east } else { north }
  order = among.sorted_by(index => axis.dot(points[index]))
  Nearby { axis, keys: order.map(index => axis.dot(points[index])), order }
}

fn spread(points: [Vector], among: [Size], axis: Vector) -> F64 {
  keys = among.map(index => axis.dot(points[index]))
  (some(low), some(high)) = (keys.min_by(key => key), keys.max_by(key => key)) else return 0.0
  high - low
}

// Returns the indexes of all the points within `meters` of `center`, and of some that are further.
pub fn Nearby.around(self, center: Vector, meters: F64) -> [Size] {
  middle = @axis.dot(center)
  first = @keys.partition_point(key => key < middle - meters)
  @order[first..@keys.partition_point(key => key <= middle + meters)]
}

test "no point that's near is left out" (spots: List<(i8, i8)>, east: i8, north: i8, meters: u8) {
  points = spots.map(((x, y)) => vec2(F64(x), F64(y)))
  center = vec2(F64(east), F64(north))
  nearby = Nearby.of(points, List.filled_by(points.size, index => Size(index)))
  found = nearby.around(center, F64(meters))
  for index, point in points {
    expect found.has(index) or geometry.distance(center, point) > F64(meters)
  }
}
