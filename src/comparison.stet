// Runs each stage of the comparison in turn.
import ./drift { Drift }
import ./forecast { Target }
import ./layout { Layout }
import ./matching
import ./pairing { Pairing }
import ./sliding { Ambiguity }
import ./survey { Marker }

// Markers are named by their indexes in the earlier survey.
pub data Comparison {
  layout: Layout,
  pairing: Pairing,
  targets: List<Target>,          // where each marker was looked for
  ambiguities: List<Ambiguity?>,  // one for each row
  drift: Drift,
}

pub table Refusal | message: Str {
  too_few_poles   | "at least two numbered poles must be in both surveys"
  poles_disagree  | "the distances between the poles don't agree: check their numbers and the units"
}

pub fn compare(before: [Marker], after: [Marker]) -> Comparison {
  var pairing = Pairing.of_poles(before, after)
  poles = steady_poles(pairing)
  pole_drift = drift.fit(pairing.tracks(poles))
  layout = Layout.of(before)
  targets = forecast.targets(pairing, layout, pole_drift, poles)
  matching.pair_flags(edit pairing, targets)
  ambiguities = layout.rows.map(row => sliding.ambiguity(row, pairing, targets))

  var compared = Comparison { layout, pairing, targets, ambiguities, drift: pole_drift }
  trusted = poles + layout.flags.filter(flag => compared.is_surely_paired(flag))
  compared.drift = drift.fit(pairing.tracks(trusted))
  compared
}

pub fn Comparison.is_in_ambiguous_row(self, marker: Size) -> Bool {
  @layout.places[marker] is some(place) and @ambiguities[place.row] is not none
}

// Whether a marker of the later survey stands where it could belong to an ambiguous row.
pub fn Comparison.is_near_ambiguous_row(self, later: Size) -> Bool {
  marker = @pairing.after[later]
  marker.is_flag() and @layout.flags.any(flag => {
    @is_in_ambiguous_row(flag) and @targets[flag].misfit(marker.at.vector()) < 1.0
  })
}

fn Comparison.is_surely_paired(self, marker: Size) -> Bool {
  @pairing.partners[marker] is not none and not @is_in_ambiguous_row(marker)
}

// Returns the paired poles that can be relied on. There are at least two.
fn steady_poles(pairing: Pairing) -> List<Size> {
  poles = pairing.paired()
  if poles.size < 2 { fail Refusal.too_few_poles }
  tracks = pairing.tracks(poles)
  steady = poles.filter(pole => not drift.is_astray(pairing.track(pole), tracks))
  if steady.size < 2 { fail Refusal.poles_disagree }
  steady
}
