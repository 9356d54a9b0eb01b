// Says how far from its expected place a marker is looked for.
import vectors { vec2 }
import ./geometry { Vector }
import ./layout { Layout }

// The ellipse in which a marker is looked for. `along` and `across` are its radii in meters.
pub data Target { center: Vector, direction: Vector, along: F64, across: F64 }

// Returns 0 for a point at the center, and 1 for a point on the edge.
pub fn Target.misfit(self, point: Vector) -> F64 {
  offset = point - @center
  vec2(@direction.dot(offset) / @along, @direction.cross(offset) / @across).length()
}

// This is over a half, so that a row that has slid halfway is paired and then found to be
// ambiguous.
const reach_in_spacings = 0.75

// Sideways, a flag is looked for no more than halfway to the next row.
const reach_in_clearances = 0.5

// Flags that stand almost together still need room for a survey's errors.
const min_reach_meters = 1.0

// Returns the target for a marker that's expected at `center`, once the runway has turned by
// `turn`.
pub fn Target.of(marker: Size, center: Vector, layout: Layout, turn: Vector) -> Target {
  place = layout.places[marker] else {
    radius = max(reach_in_clearances * layout.clearances[marker], min_reach_meters)
    return Target { center, direction: vec2(1.0, 0.0), along: radius, across: radius }
  }

  row = layout.rows[place.row]
  clearance = min(layout.clearances[marker], row.clearance)
  Target {
    center,
    direction: row.direction.rotate(turn),
    along: max(reach_in_spacings * layout.spacing(place), min_reach_meters),
    across: max(reach_in_clearances * clearance, min_reach_meters),
  }
}
