// The overall movement: one shift and one rotation, with no stretching.
import vectors { vec2 }
import ./geometry { Vector, centroid }
import ./pairing { Track }

// The markers turn about `center` and then move by `shift`. `turn` is the cosine and the sine of
// the angle, counterclockwise.
pub data Drift { center: Vector, shift: Vector, turn: Vector }

// Finds the drift that leaves the least sum of squared errors.
pub fn fit(tracks: [Track]) -> Drift {
  from = centroid(tracks.map(track => track.from))
  to = centroid(tracks.map(track => track.to))

  // The total is zero only if every angle fits equally well.
  Drift { center: from, shift: to - from, turn: total_turn(tracks).normalize() else vec2(1.0, 0.0) }
}

// Adds up how each marker turned about the center of them all.
pub fn total_turn(tracks: [Track]) -> Vector {
  from = centroid(tracks.map(track => track.from))
  to = centroid(tracks.map(track => track.to))
  var turn = vec2(0.0, 0.0)
  for track in tracks { turn += turn_between(track.from - from, track.to - to) }
  turn
}

// Returns the cosine and the sine of the angle from `a` to `b`, times both of their lengths.
pub fn turn_between(a: Vector, b: Vector) -> Vector { vec2(a.dot(b), a.cross(b)) }

// Returns the root mean square of the distances that the best drift leaves.
pub fn misfit(tracks: [Track]) -> F64 {
  best = fit(tracks)
  (tracks.sum(track => best.leftover(track).length_squared()) / F64(tracks.size)).sqrt()
}

// Returns where the drift alone would take a point of the earlier survey.
pub fn Drift.carry(self, point: Vector) -> Vector {
  (point - @center).rotate(@turn) + @center + @shift
}

// Returns the part of a marker's movement that the drift doesn't explain.
pub fn Drift.leftover(self, track: Track) -> Vector { track.to - @carry(track.from) }

pub fn Drift.clockwise_degrees(self) -> F64 { -@turn.y.atan2(@turn.x).to_degrees() }
