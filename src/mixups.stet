// Looks for one mistake in writing a survey down that would explain why its poles fit badly.
import vectors { vec2 }
import ./drift
import ./pairing { Pairing, Track }

pub type Exchange = east_and_north | poles(low: u64, high: u64)

pub fn Exchange.description(self) -> Text {
  match self {
    :east_and_north => "east and north"
    :poles(low, high) => "poles {low} and {high}"
  }
}

const max_usual_misfit_meters = 10.0

// An exchange has to make the misfit over this many times smaller.
const min_improvement = 5.0

// A misfit this near a limit is on it, so that a tie doesn't turn on the floats' rounding.
const tie_meters = 1e-7

// Returns each exchange in the later survey that would make the poles fit, in order of number.
pub fn find(pairing: Pairing) -> List<Exchange> {
  poles = pairing.paired()
    .filter_map(marker => pairing.before[marker].pole.map(number => (number, marker)))
    .sorted()

  // Two poles fit equally well either way around.
  if poles.size < 3 { return [] }
  tracks = pairing.tracks(poles.map(((_, marker)) => marker))
  misfit = drift.misfit(tracks)
  if misfit <= max_usual_misfit_meters + tie_meters { return [] }

  goal = misfit / min_improvement - tie_meters
  found =
    swaps_that_fit(tracks, misfit, goal).map(((i, j)) => Exchange.poles(poles[i].0, poles[j].0))
  mirrored = tracks.map(track => Track { ..track, to: vec2(track.to.y, track.to.x) })
  if drift.misfit(mirrored) < goal { [Exchange.east_and_north] + found } else { found }
}

// Returns each two tracks whose ends could be swapped to bring `misfit` below `goal`.
//
// A new fit for each two would take cubic time. But a fit's sum of squared errors is the spread of
// both surveys, which no swap changes, less twice the length of `drift.total_turn`.
fn swaps_that_fit(tracks: [Track], misfit: F64, goal: F64) -> List<(Size, Size)> {
  gain_needed = F64(tracks.size) * (misfit * misfit - goal * goal) / 2.0
  turn = drift.total_turn(tracks)
  var found = List<(Size, Size)>()
  for i, a in tracks {
    for j in i + 1..tracks.size {
      b = tracks[j]
      change = drift.turn_between(b.from - a.from, a.to - b.to)
      swapped = turn + change

      // This is the difference of their lengths, in a form that's precise even if both are huge.
      gain = change.dot(swapped + turn) / (swapped.length() + turn.length())
      if gain > gain_needed { found.push((i, j)) }
    }
  }

  found
}
