// Finds the flag of the later survey that stands close to where one was expected.
import ./geometry { Vector, distance }
import ./lists { indexes_where }
import ./nearby { Nearby }
import ./pairing { Pairing }
import ./reach { Target }

// This is a quarter of a spacing, so what's found fits three times better than the next flag would.
const max_misfit = 1.0 / 3.0

// Where the later survey's flags stand.
pub type Sightings { points: List<Vector>, nearby: Nearby }

pub fn Sightings.of(pairing: Pairing) -> Sightings {
  points = pairing.after.filter(marker => marker.is_flag()).map(marker => marker.at.vector())
  Sightings { nearby: Nearby.of(points, indexes_where(points, _ => true)), points }
}

pub fn Sightings.count(self) -> Size { @points.size }

// Returns the nearest one in the middle of the target, if any. This goes by distance, since a long,
// thin target can favor a flag that's further away.
pub fn Sightings.find(self, target: Target) -> Vector? {
  close = @nearby.around(target.center, max(target.along, target.across))
    .filter(i => target.misfit(@points[i]) <= max_misfit)
  @points[try close.min_by(i => (distance(target.center, @points[i]), i))]
}
