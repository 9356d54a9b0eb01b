// The overall movement: one shift and one rotation, with no stretching.
import vectors { vec2 }
import ./geometry { Vector, centroid, distance }
import ./pairing { Track }

// The markers turn about `center` and then move by `shift`. `turn` is the cosine and the sine of
// the angle, counterclockwise.
pub data Drift { center: Vector, shift: Vector, turn: Vector }

// Finds the drift that leaves the least sum of squared errors.
pub fn fit(tracks: [Track]) -> Drift {
  from = centroid(tracks.map(track => track.from))
  to = centroid(tracks.map(track => track.to))

  // The total is zero only if every angle fits equally well.
  Drift { center: from, shift: to - from, turn: total_turn(tracks).normalize() else vec2(1.0, 0.0) }
}

// Adds up how each marker turned about the center of them all.
pub fn total_turn(tracks: [Track]) -> Vector {
  from = centroid(tracks.map(track => track.from))
  to = centroid(tracks.map(track => track.to))
  var turn = vec2(0.0, 0.0)
  for track in tracks { turn += turn_between(track.from - from, track.to - to) }
  turn
}

// Returns the cosine and the sine of the angle from `a` to `b`, times both of their lengths.
pub fn turn_between(a: Vector, b: Vector) -> Vector { vec2(a.dot(b), a.cross(b)) }

// Returns the root mean square of the distances that the best drift leaves.
pub fn misfit(tracks: [Track]) -> F64 {
  best = fit(tracks)
  (tracks.sum(track => best.leftover(track).length_squared()) / F64(tracks.size)).sqrt()
}

// Returns where the drift alone would take a point of the earlier survey.
pub fn Drift.carry(self, point: Vector) -> Vector {
  (point - @center).rotate(@turn) + @center + @shift
}

// Returns the part of a marker's movement that the drift doesn't explain.
pub fn Drift.leftover(self, track: Track) -> Vector { track.to - @carry(track.from) }

pub fn Drift.clockwise_degrees(self) -> F64 { -@turn.y.atan2(@turn.x).to_degrees() }

// No ice changes a distance by this fraction between two seasons.
const impossible_strain = 0.2

// Whether a pole's distances to most of the other poles have changed impossibly, as happens if it
// was replanted far away or its number was misread.
pub fn is_astray(pole: Track, poles: [Track]) -> Bool {
  disagreements = poles.count(other => {
    length = distance(pole.from, other.from)
    (distance(pole.to, other.to) - length).abs() > impossible_strain * length
  })

  2 * disagreements > poles.size - 1
}

// A marker moved alone if the others fit this many times better than it does.
const min_misfit_ratio = 10.0

// Anything less may be a survey's error.
const min_move_meters = 0.1

// Whether the others fit one drift, and this marker doesn't.
pub fn moved_alone(marker: Track, others: [Track]) -> Bool {
  fit(others).leftover(marker).length() > max(min_misfit_ratio * misfit(others), min_move_meters)
}

// Of three poles, any one could be the cause of a misfit.
const max_suspects = 3

// Returns the indexes of the poles that may each have moved alone, likeliest first.
pub fn suspects(poles: [Track]) -> List<Size> {
  if poles.size < 3 { return [] }
  shares = shares_of_error(poles)
  likeliest = List.filled_by(poles.size, i => Size(i)).sorted_by(i => -shares[i])
  likeliest.first_items(max_suspects)
    .filter(i => moved_alone(poles[i], poles[..i] + poles[i + 1..]))
}

// Returns how much the best drift's sum of squared errors would fall without each track. That sum
// is the spread of both surveys less twice the length of `total_turn`, so it takes no new fit.
fn shares_of_error(tracks: [Track]) -> List<F64> {
  best = fit(tracks)
  turn = total_turn(tracks)
  weight = F64(tracks.size) / F64(tracks.size - 1)  // The center moves too.
  tracks.map(track => {
    (from, to) = (track.from - best.center, track.to - best.center - best.shift)
    rest = turn - turn_between(from, to) * weight
    weight * (from.length_squared() + to.length_squared()) - 2.0 * (turn.length() - rest.length())
  })
}
