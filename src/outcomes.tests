// Judges a comparison of made-up runways, where a marker's `line` says which it really is.
import ./comparison { Comparison, compare }
import ./doubts
import ./limits { Limits }
import ./lists { indexes_where }
import ./runways { drifted }
import ./survey { Marker }

// Returns the markers that aren't paired with their real selves, or with nothing if they're gone.
fn mispaired(compared: Comparison) -> List<Size> {
  pairing = compared.pairing
  indexes_where(pairing.before, _ => true).filter(marker => {
    line = pairing.before[marker].line
    real = pairing.after.find_where(other => other.line == line)
    pairing.partners[marker] != real.map(later => Size(later))
  })
}

pub fn is_truly_paired(compared: Comparison) -> Bool { mispaired(compared).is_empty() }

// Returns the mispaired markers that aren't in an ambiguous row.
pub fn silently_mispaired(compared: Comparison) -> List<Size> {
  mispaired(compared).filter(marker => not doubts.is_in_ambiguous_row(compared, marker))
}

// Returns just those that were taken for another marker. Beyond a wide rift, a flag can also be out
// of reach, and it's then rightly listed as missing and as new.
pub fn wrong_guesses(compared: Comparison) -> List<Size> {
  silently_mispaired(compared).filter(marker => compared.pairing.partners[marker] is not none)
}

pub fn ambiguous_rows(compared: Comparison) -> List<Bool> {
  compared.ambiguities.map(ambiguity => ambiguity is not none)
}

// Returns each stray marker, and whether it's taken to be replanted. An ambiguous row has no
// strays, so that would let a test pass for the wrong reason.
pub fn strays_in(
  before: [Marker],
  after: [Marker],
  limits: Limits = Limits {},
) -> List<(Size, Bool)> {
  compared = compare(before, drifted(after, 300.0, -120.0, 33.0), limits)
  expect not ambiguous_rows(compared).has(true)
  compared.strays.map(stray => (stray.marker, stray.is_replanted))
}

pub fn replanted_in(before: [Marker], after: [Marker], limits: Limits = Limits {}) -> List<Size> {
  strays_in(before, after, limits)
    .filter(((_, is_replanted)) => is_replanted)
    .map(((marker, _)) => marker)
}
