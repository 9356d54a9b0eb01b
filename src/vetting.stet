// Decides which of the paired poles can be relied on.
//
// A pole is *astray* if it moved further than any ice could, and *steady* otherwise. One that's
// astray is never used. A steady pole can still be *out of step* with the others, if it was
// replanted a shorter way. It's measured like any other, but the forecast may do without it.
import ./drift
import ./geometry { distance }
import ./mixups { Exchange }
import ./pairing { Pairing, Track }
import ./reach { Target }
import ./strays { Stray }

pub type Refusal = too_few_poles | mixed_up(List<Exchange>) | poles_disagree

pub fn Refusal.message(self) -> Text {
  match self {
    :too_few_poles => "at least two numbered poles must be in both surveys"
    :mixed_up(exchanges) => {
      to_check = exchanges.map(exchange => exchange.description()).join(", or ")
      "the surveys look mixed up: check {to_check}"
    }
    :poles_disagree =>
      "the distances between the poles don't agree: check their numbers and the units"
  }
}

// Returns the paired poles that can be relied on. There are at least two.
pub fn steady_poles(pairing: Pairing) -> List<Size> {
  poles = pairing.paired()
  if poles.size < 2 { fail Refusal.too_few_poles }
  exchanges = mixups.find(pairing)
  if not exchanges.is_empty() { fail Refusal.mixed_up(exchanges) }
  tracks = pairing.tracks(poles)
  steady = poles.filter(pole => not is_astray(pairing.track(pole), tracks))
  if steady.size < 2 { fail Refusal.poles_disagree }
  steady
}

// Lists the paired poles that aren't `steady` as replanted.
pub fn astray_poles(pairing: Pairing, steady: [Size], targets: [Target]) -> List<Stray> {
  pairing.paired()
    .filter(marker => not pairing.before[marker].is_flag() and not steady.has(marker))
    .map(marker => Stray {
      marker,
      offset: pairing.track(marker).to - targets[marker].center,
      is_replanted: true,
    })
}

// No ice changes a distance by this fraction between two seasons.
const impossible_strain = 0.2

// Whether a pole's distances to most of the other poles have changed impossibly, as happens if it
// was replanted far away or its number was misread.
fn is_astray(pole: Track, poles: [Track]) -> Bool {
  disagreements = poles.count(other => {
    length = distance(pole.from, other.from)
    (distance(pole.to, other.to) - length).abs() > impossible_strain * length
  })

  2 * disagreements > poles.size - 1
}

// A pole is out of step if the others fit this many times better than it does.
const min_misfit_ratio = 10.0

// Anything less may be a survey's error.
const min_move_meters = 0.1

// Whether the others fit one drift, and this pole doesn't.
pub fn is_out_of_step(pole: Track, others: [Track]) -> Bool {
  drift.fit(others).leftover(pole).length()
    > max(min_misfit_ratio * drift.misfit(others), min_move_meters)
}

// Of three poles, any one could be the cause of a misfit.
const max_suspects = 3

// Returns the indexes of the poles that are each out of step with the rest, likeliest first.
pub fn suspects(poles: [Track]) -> List<Size> {
  if poles.size < 3 { return [] }
  shares = shares_of_error(poles)
  likeliest = List.filled_by(poles.size, i => Size(i)).sorted_by(i => -shares[i])
  likeliest.first_items(max_suspects)
    .filter(i => is_out_of_step(poles[i], poles[..i] + poles[i + 1..]))
}

// Returns how much the best drift's sum of squared errors would fall without each track. That sum
// is the spread of both surveys less twice the length of `total_turn`, so it takes no new fit.
fn shares_of_error(tracks: [Track]) -> List<F64> {
  best = drift.fit(tracks)
  turn = drift.total_turn(tracks)
  weight = F64(tracks.size) / F64(tracks.size - 1)  // The center moves too.
  tracks.map(track => {
    (from, to) = (track.from - best.center, track.to - best.center - best.shift)
    rest = turn - drift.turn_between(from, to) * weight
    weight * (from.length_squared() + to.length_squared()) - 2.0 * (turn.length() - rest.length())
  })
}
