// Runs each stage of the comparison in turn.
import ./alignment { Stray }
import ./drift { Drift }
import ./forecast { Target }
import ./geometry
import ./layout { Layout }
import ./limits { Limits }
import ./matching
import ./neighbors
import ./pairing { Pairing }
import ./seams { Seam }
import ./sliding { CloseCall }
import ./strain { Link, Stretch }
import ./survey { Marker, has_distinct_poles }

// Why a row's pairing can't be trusted.
pub type Ambiguity = close_call(CloseCall) | seam(Seam)

// Markers are named by their indexes in the earlier survey.
pub data Comparison {
  limits: Limits,
  layout: Layout,
  pairing: Pairing,
  targets: List<Target>,          // where each marker was looked for
  ambiguities: List<Ambiguity?>,  // one for each row
  strays: List<Stray> = [],
  links: List<Link> = [],
  stretches: List<Stretch> = [],
  drift: Drift,
}

pub table Refusal | message: Str {
  too_few_poles   | "at least two numbered poles must be in both surveys"
  poles_disagree  | "the distances between the poles don't agree: check their numbers and the units"
}

pub fn compare(before: [Marker], after: [Marker], limits: Limits = Limits {}) -> Comparison {
  claim if succeeds {
    result.pairing.before == before and result.pairing.after == after
  }

  claim if succeeds and has_distinct_poles(before) { result.pairing.has_poles_paired(before.size) }

  var pairing = Pairing.of_poles(before, after)
  poles = steady_poles(pairing)
  pole_drift = drift.fit(pairing.tracks(poles))
  layout = Layout.of(before)
  targets = forecast.targets(pairing, layout, pole_drift, poles)
  matching.pair_flags(edit pairing, targets)
  ambiguities = layout.rows.map(row => {
    sliding.find(row, pairing, targets).map(call => Ambiguity.close_call(call))
      else seams.find(row, pairing, layout, pole_drift, poles).map(seam => Ambiguity.seam(seam))
  })

  var compared = Comparison { limits, layout, pairing, targets, ambiguities, drift: pole_drift }
  compared.strays = compared.stray_flags() + compared.stray_poles(poles)
  trusted = compared.trusted_markers()
  compared.drift = drift.fit(pairing.tracks(trusted))
  compared.links = neighbors.among(trusted, layout).map(ends => strain.measure(pairing, ends))
  compared.stretches = strain.unusual_stretches(compared.links, limits)
  compared
}

pub fn Comparison.is_in_ambiguous_row(self, marker: Size) -> Bool {
  @layout.places[marker] is some(place) and @ambiguities[place.row] is not none
}

// Beyond a rift, a row's last flags can be this far past where any of its flags was expected.
const max_slide_in_steps = 3.0

// Whether a marker of the later survey stands where it could belong to an ambiguous row.
pub fn Comparison.is_near_ambiguous_row(self, later: Size) -> Bool {
  marker = @pairing.after[later]
  marker.is_flag() and @layout.flags.any(flag => {
    place = @layout.places[flag] else return false
    target = @targets[flag]
    along = max(target.along, max_slide_in_steps * @layout.rows[place.row].usual_step)
    @is_in_ambiguous_row(flag) and Target { ..target, along }.misfit(marker.at.vector()) < 1.0
  })
}

fn Comparison.stray_flags(self) -> List<Stray> {
  @layout.rows
    .filter(row => not @is_in_ambiguous_row(row.flags[0]))
    .flat_map(row => alignment.strays(row, @pairing, @drift, geometry.meters(@limits.offset.units)))
}

fn Comparison.stray_poles(self, steady: [Size]) -> List<Stray> {
  @pairing.paired()
    .filter(marker => not @pairing.before[marker].is_flag() and not steady.has(marker))
    .map(marker => Stray {
      marker,
      offset: @pairing.track(marker).to - @targets[marker].center,
      is_replanted: true,
    })
}

// Returns the markers whose movement is known to be the ice's.
fn Comparison.trusted_markers(self) -> List<Size> {
  @pairing.paired().filter(marker => {
    not @is_in_ambiguous_row(marker)
      and not @strays.any(stray => stray.marker == marker and stray.is_replanted)
  })
}

// Returns the paired poles that can be relied on. There are at least two.
fn steady_poles(pairing: Pairing) -> List<Size> {
  poles = pairing.paired()
  if poles.size < 2 { fail Refusal.too_few_poles }
  tracks = pairing.tracks(poles)
  steady = poles.filter(pole => not drift.is_astray(pairing.track(pole), tracks))
  if steady.size < 2 { fail Refusal.poles_disagree }
  steady
}
