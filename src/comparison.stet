// Runs each stage of the comparison in turn.
import ./drift { Drift }
import ./forecast { Target }
import ./layout { Layout }
import ./matching
import ./pairing { Pairing }
import ./survey { Marker }

// Markers are named by their indexes in the earlier survey.
pub data Comparison {
  layout: Layout,
  pairing: Pairing,
  targets: List<Target>,  // where each marker was looked for
  drift: Drift,
}

pub table Refusal | message: Str {
  too_few_poles   | "at least two numbered poles must be in both surveys"
  poles_disagree  | "the distances between the poles don't agree: check their numbers and the units"
}

pub fn compare(before: [Marker], after: [Marker]) -> Comparison {
  var pairing = Pairing.of_poles(before, after)
  poles = steady_poles(pairing)
  pole_drift = drift.fit(pairing.tracks(poles))
  layout = Layout.of(before)
  targets = forecast.targets(pairing, layout, pole_drift, poles)
  matching.pair_flags(edit pairing, targets)

  trusted = poles + pairing.paired().filter(marker => before[marker].is_flag())
  Comparison { layout, pairing, targets, drift: drift.fit(pairing.tracks(trusted)) }
}

// Returns the paired poles that can be relied on. There are at least two.
fn steady_poles(pairing: Pairing) -> List<Size> {
  poles = pairing.paired()
  if poles.size < 2 { fail Refusal.too_few_poles }
  tracks = pairing.tracks(poles)
  steady = poles.filter(pole => not drift.is_astray(pairing.track(pole), tracks))
  if steady.size < 2 { fail Refusal.poles_disagree }
  steady
}
