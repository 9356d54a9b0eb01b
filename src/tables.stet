// Writes every pair or every measured length as CSV, for a spreadsheet or a plot.
import csv
import ./comparison { Comparison }
import ./doubts
import ./geometry { meters }
import ./report { fixed }
import ./survey { Marker }

// Has a line for each earlier marker, and then one for each new marker. The local columns are the
// movement that's left once the overall drift and rotation are taken away.
pub fn pairs(compared: Comparison) -> Text {
  pairing = compared.pairing
  var sheet = csv.Writer.for_programs(',', line_ending: :lf)
  sheet.write_row(
    ["status", "pole", "row", "flag"]
      + ["before_line", "before_east", "before_north", "after_line", "after_east", "after_north"]
      + ["local_east", "local_north"]
  )

  for index, marker in pairing.before {
    sheet.write_row(
      [status(compared, index), pole_cell(marker)]
        + place_cells(compared, index)
        + sighting_cells(marker)
        + outcome_cells(compared, index)
    )
  }

  for later in pairing.added() {
    marker = pairing.after[later]
    label = if doubts.is_near_ambiguous_row(compared, later) { "maybe new" } else { "new" }
    sheet.write_row([label, pole_cell(marker)] + blanks(5) + sighting_cells(marker) + blanks(2))
  }

  sheet.take_text()
}

fn status(compared: Comparison, index: Size) -> Text {
  is_paired = compared.pairing.partners[index] is not none
  if doubts.is_in_ambiguous_row(compared, index) {
    return if is_paired { "ambiguous" } else { "maybe missing" }
  }

  if not is_paired { return "missing" }
  stray = compared.strays.first_where(stray => stray.marker == index) else return "paired"
  if stray.is_replanted { "replanted" } else { "out of line" }
}

fn pole_cell(marker: Marker) -> Text {
  if marker.pole is some(number) { "{number}" } else { "" }
}

fn place_cells(compared: Comparison, index: Size) -> List<Text> {
  place = compared.layout.places[index] else return blanks(2)
  ["{place.row + 1}", "{place.position + 1}"]
}

fn sighting_cells(marker: Marker) -> List<Text> {
  ["{marker.line}", fixed(meters(marker.at.east), 3), fixed(meters(marker.at.north), 3)]
}

fn outcome_cells(compared: Comparison, index: Size) -> List<Text> {
  if compared.pairing.partners[index] is none { return blanks(5) }
  sighting = sighting_cells(compared.pairing.later(index))
  if doubts.is_in_ambiguous_row(compared, index) { return sighting + blanks(2) }
  local = compared.drift.leftover(compared.pairing.track(index))
  sighting + [fixed(local.x, 3), fixed(local.y, 3)]
}

fn blanks(count: Size) -> List<Text> { List.filled(count, "") }

// Has a line for each two neighbors, which are named by their lines in the earlier survey.
pub fn lengths(compared: Comparison) -> Text {
  var sheet = csv.Writer.for_programs(',', line_ending: :lf)
  sheet.write_row([
    "from_line", "to_line", "row", "before", "after", "change", "percent", "unusual", "slip",
    "slipped",
  ])
  for i, link in compared.links {
    slip = compared.slips[i]
    sheet.write_row([
      "{compared.pairing.before[link.ends.first].line}",
      "{compared.pairing.before[link.ends.second].line}",
      if link.ends.row is some(row) { "{row + 1}" } else { "" },
      fixed(meters(link.before), 3),
      fixed(meters(link.after), 3),
      fixed(meters(link.change()), 3),
      fixed(link.percent(), 3),
      if link.is_unusual(compared.limits) { "yes" } else { "no" },
      slip.map(found => fixed(found.meters, 3)) else "",
      if slip?.is_unusual == true { "yes" } else { "no" },
    ])
  }

  sheet.take_text()
}
