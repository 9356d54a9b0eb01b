// Runs each stage of the comparison in turn.
import ./drift { Drift }
import ./layout { Layout }
import ./pairing { Pairing }
import ./survey { Marker }

pub data Comparison { layout: Layout, pairing: Pairing, drift: Drift }

pub table Refusal | message: Str {
  too_few_poles   | "at least two numbered poles must be in both surveys"
  poles_disagree  | "the distances between the poles don't agree: check their numbers and the units"
}

pub fn compare(before: [Marker], after: [Marker]) -> Comparison {
  pairing = Pairing.of_poles(before, after)
  poles = steady_poles(pairing)
  layout = Layout.of(before)
  Comparison { layout, pairing, drift: drift.fit(poles.map(pole => pairing.track(pole))) }
}

// Returns the paired poles that can be relied on. There are at least two.
fn steady_poles(pairing: Pairing) -> List<Size> {
  poles = pairing.paired()
  if poles.size < 2 { fail Refusal.too_few_poles }
  tracks = poles.map(pole => pairing.track(pole))
  steady = poles.filter(pole => not drift.is_astray(pairing.track(pole), tracks))
  if steady.size < 2 { fail Refusal.poles_disagree }
  steady
}
