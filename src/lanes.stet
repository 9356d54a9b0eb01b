// Finds rows that are staggered. A flag's nearest neighbor is then well along the next row, so the
// distance to it doesn't say how close that row is. layout.stet explains lines, posts and lanes.
import ./geometry { Vector, distance, runs_along }
import ./lists { median }

// A flag's row runs along the unit vector `direction`, and the next row is `width` meters aside.
pub data Lane { direction: Vector, width: F64 }

// Whether a step along the lane goes halfway to the next row or more. A row may still cross it.
pub fn Lane.is_left_by(self, step: Vector) -> Bool {
  runs_along(@direction, step) and 2.0 * @direction.cross(step).abs() >= @width
}

// `direction` is a unit vector, and `step` is the flag's distance to the nearest on its line.
data Post { direction: Vector, step: F64 }

// Lines within about three degrees of each other are parallel.
const max_parallel_sine = 0.05

// A flag of a staggered row is nearer than the next flag of one's own.
const max_distance_in_steps = 0.9

// It's off to the side by between these parts of its distance. Any less, and it's a crooked flag of
// the same row. Any more, and it's about opposite.
const min_width_in_distances = 1.0 / 6.0
const max_width_in_distances = 0.85

// This many of a line's flags need such a neighbor, so that a few crooked ones don't count.
const min_witnesses = 3

// Gives a lane to each flag of a line that has a staggered one beside it. `neighbors` has each
// marker's nearest flags.
pub fn of(points: [Vector], lines: [List<Size>], neighbors: [List<Size>]) -> List<Lane?> {
  var posts: List<Post?> = List.filled(points.size, none)
  for line in lines {
    for position, flag in line { posts[flag] = post_at(points, line, position) }
  }

  var lanes: List<Lane?> = List.filled(points.size, none)
  for line in lines {
    widths = line.filter_map(flag => width_at(points, posts, flag, neighbors[flag]))
    if widths.size < min_witnesses { continue }
    width = median(widths)
    for flag in line {
      lanes[flag] = posts[flag].map(post => Lane { direction: post.direction, width })
    }
  }

  lanes
}

// The direction is taken over a few flags, since a line may curve.
fn post_at(points: [Vector], line: [Size], position: Size) -> Post {
  around = line[max(position - 2, 0)..min(position + 3, line.size)].map(flag => points[flag])
  steps = around.map(other => distance(points[line[position]], other)).sorted_by(meters => meters)
  Post { direction: (around[around.size - 1] - around[0]).normalize_or_zero(), step: steps[1] }
}

// Returns how far aside the closest staggered line is, going by a flag's neighbors.
fn width_at(points: [Vector], posts: [Post?], flag: Size, neighbors: [Size]) -> F64? {
  own = try posts[flag]
  widths = neighbors.filter_map(other => {
    step = points[other] - points[flag]
    width = own.direction.cross(step).abs()
    is_staggered = own.direction.cross((try posts[other]).direction).abs() <= max_parallel_sine
      and step.length() < max_distance_in_steps * own.step
      and min_width_in_distances <= width / step.length() <= max_width_in_distances
    if is_staggered { width } else { none }
  })

  widths.min_by(width => width)
}
