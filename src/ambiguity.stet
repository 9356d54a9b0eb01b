// Decides whether a row's pairing can be trusted.
import ./forecast { Forecast }
import ./layout { Layout, Row }
import ./pairing { Pairing }
import ./seams { Seam }
import ./sliding { CloseCall }

// Why a row's pairing can't be trusted.
pub type Ambiguity = close_call(CloseCall) | seam(Seam)

// Any one of the searches makes the row ambiguous, so their order only decides which reason and
// advice the crew is given. A slide of the flags as they're paired is the plainest reason. The
// search that ignores the pairing comes after the seams, since the flags beyond a rift can look
// slid too, and a rift is only settled by numbering a flag on each side. `poles` are the steady
// ones.
pub fn find(
  row: Row,
  pairing: Pairing,
  layout: Layout,
  forecast: Forecast,
  poles: [Size],
) -> Ambiguity? {
  claim if result is none {
    not sliding.could_slide(row, pairing, forecast.targets)
      and sliding.find_as_paired(row, pairing, forecast.targets) is none
  }

  claim if result is some(:close_call(call)) { sliding.is_close(call.fits) }

  if sliding.find_as_paired(row, pairing, forecast.targets) is some(call) {
    return :close_call(call)
  }

  seam = seams.find(row, pairing, layout, forecast.drift, poles)
    else seams.find_open(row, pairing, layout, forecast, poles)
  if seam is some(found) { return :seam(found) }
  :close_call(try sliding.find_despite_pairing(row, pairing, forecast.targets))
}

// Whether a marker of the earlier survey is in an ambiguous row. `ambiguities` has one for each
// row.
pub fn covers(marker: Size, layout: Layout, ambiguities: [Ambiguity?]) -> Bool {
  layout.places[marker] is some(place) and ambiguities[place.row] is not none
}
