// Words a comparison for the crew.
import unicode
import ./comparison { Comparison }
import ./doubts
import ./drift { Drift }
import ./geometry { Vector, meters }
import ./lists { median }
import ./seams { Seam }
import ./sliding { Fit }
import ./strain { Link, Stretch }
import ./survey { Marker }
import ./zones { Crossing, Zone }

// The kinds of thing to check, in the order of their sections. `word` is for the brief's verdict.
// The first two say where damage could go unseen, so a brief with either is never all clear.
table Finding | title: Str         | word: Str {
  ambiguity   | "Ambiguous rows"   | "ambiguous"
  overhang    | "Beyond the poles" | "beyond the poles"
  missing     | "Missing markers"  | "missing"
  added       | "New markers"      | "new"
  stray       | "Out of line"      | "out of line"
  stretch     | "Unusual strain"   | "strained"
  zone        | "Sideways slip"    | "slipped"
}

pub fn text(compared: Comparison) -> Text {
  overview = [
    movement_section(compared.drift),
    section("Local stretching", stretching_lines(compared.links)),
    section("Markers", count_lines(compared)),
    section("Rows", row_lines(compared)),
  ]
  shown = Finding.all.filter(finding => finding != :overhang or finding.count(compared) > 0)
  (overview + shown.map(finding => finding.section(compared))).join("\n")
}

// Cuts the report down to a verdict, the overall movement and what there is to check.
pub fn brief(compared: Comparison) -> Text {
  found = findings_in(compared)
  counts = found.map(finding => "{finding.count(compared)} {finding.word}").join(", ")
  verdict = if found.is_empty() { "All clear\n" } else { "To check: {counts}\n" }
  sections = found.map(finding => finding.section(compared))
  ([verdict, movement_section(compared.drift)] + sections).join("\n")
}

fn findings_in(compared: Comparison) -> List<Finding> {
  // No kind of finding is kept from the field party, and none is made up.
  claim every finding: Finding { result.has(finding) == finding.is_in(compared) }

  Finding.all.filter(finding => finding.count(compared) > 0)
}

spec fn Finding.is_in(self, compared: Comparison) -> Bool {
  match self {
    :ambiguity => any ambiguity in compared.ambiguities { ambiguity is not none }
    :overhang => any overhangs in compared.overhangs { not overhangs.is_empty() }
    :missing => any partner in compared.pairing.partners { partner is none }
    :added => any owner in compared.pairing.owners { owner is none }
    :stray => not compared.strays.is_empty()
    :stretch => not compared.stretches.is_empty()
    :zone => not compared.zones.is_empty()
  }
}

// Counts the entries in its section. An entry can take several lines.
fn Finding.count(self, compared: Comparison) -> Int {
  claim (result > 0) == @is_in(compared)

  match self {
    :ambiguity => compared.ambiguities.count(ambiguity => ambiguity is not none)
    :overhang => compared.overhangs.sum(overhangs => overhangs.size)
    :missing => compared.pairing.missing().size
    :added => compared.pairing.added().size
    :stray => compared.strays.size
    :stretch => compared.stretches.size
    :zone => compared.zones.size
  }
}

fn Finding.section(self, compared: Comparison) -> Text {
  lines = match self {
    :ambiguity => ambiguity_lines(compared)
    :overhang => overhang_lines(compared)
    :missing => missing_lines(compared)
    :added => added_lines(compared)
    :stray => stray_lines(compared)
    :stretch => compared.stretches.flat_map(stretch => stretch_lines(compared, stretch))
    :zone => compared.zones.flat_map(zone => zone_lines(compared, zone))
  }

  section(@title, lines)
}

fn section(title: Str, rows: [List<Text>]) -> Text {
  if rows.is_empty() { return "{title}: none\n" }
  var output = "{title}\n"
  for line in unicode.format_table(rows, []).lines() { output.add("  {line}\n") }
  output
}

fn movement_section(drift: Drift) -> Text {
  section("Overall movement", [
    ["Drift", shift_text(drift.shift)],
    ["Rotation", rotation_text(drift.clockwise_degrees())],
  ])
}

fn stretching_lines(links: [Link]) -> List<List<Text>> {
  [
    ["Along the rows", typical_strain_text(links.filter(link => link.ends.row is not none))],
    ["Elsewhere", typical_strain_text(links.filter(link => link.ends.row is none))],
  ]
}

fn typical_strain_text(links: [Link]) -> Text {
  if links.is_empty() { return "nothing to measure" }
  typical = median(links.map(link => link.percent()))
  "{signed(typical, 2)}%, the median of {links.size.with_noun("length", "lengths")}"
}

fn count_lines(compared: Comparison) -> List<List<Text>> {
  pairing = compared.pairing
  [
    ["Before", count_text(pairing.before)],
    ["After", count_text(pairing.after)],
    ["Paired", count_text(pairing.paired().map(marker => pairing.before[marker]))],
  ]
}

fn count_text(markers: [Marker]) -> Text {
  flags = markers.count(marker => marker.is_flag())
  "{(markers.size - flags).with_noun("pole", "poles")}, {flags.with_noun("flag", "flags")}"
}

fn row_lines(compared: Comparison) -> List<List<Text>> {
  var lines = List<List<Text>>()
  for index, row in compared.layout.rows {
    first = compared.pairing.before[row.flags[0]]
    last = compared.pairing.before[row.flags[row.flags.size - 1]]
    lines.push([
      "row {index + 1}",
      "{row.flags.size} flags",
      "running {compass_point(row.direction)} from line {first.line} to line {last.line}",
    ])
  }

  lines
}

fn ambiguity_lines(compared: Comparison) -> List<List<Text>> {
  var lines = List<List<Text>>()
  for index, ambiguity in compared.ambiguities {
    (reason, to_number) = match (ambiguity else continue) {
      :close_call(call) => close_call_text(call.fits)
      :seam(seam) => seam_text(compared, seam)
    }

    lines.push(["row {index + 1}", reason])
    lines.push(["", "not measured; to settle it, number {to_number} in both surveys"])
  }

  lines
}

// Returns the reason for the doubt, and which flags to number.
fn close_call_text(fits: [Fit]) -> (Text, Text) {
  kept = meters(fits.sum(fit => fit.kept) / fits.size).to_fixed(2)
  slid = meters(fits.sum(fit => fit.slid) / fits.size).to_fixed(2)
  (
    "flags are {kept} m from their expected places as paired, and {slid} m if slid by one",
    "one of flags {fits[0].position + 1} to {fits[fits.size - 1].position + 1}",
  )
}

// The seam is where the pairing slipped, so the rift may be elsewhere along the row.
fn seam_text(compared: Comparison, seam: Seam) -> (Text, Text) {
  ends = "{name(compared, seam.first)} to {name(compared, seam.second)}"
  (
    "its movement jumps by {seam.jump.to_fixed(2)} m from {ends}",
    "the flag on each side of any rift",
  )
}

fn overhang_lines(compared: Comparison) -> List<List<Text>> {
  var lines = List<List<Text>>()
  for index, overhangs in compared.overhangs {
    for overhang in overhangs {
      (first, last) = (overhang.first + 1, overhang.last + 1)
      flags = if first == last { "flag {first}" } else { "flags {first} to {last}" }
      lines.push(["row {index + 1}", flags, "a wide rift here could go unseen"])
    }
  }

  lines
}

fn missing_lines(compared: Comparison) -> List<List<Text>> {
  compared.pairing.missing().map(marker => {
    [
      name(compared, marker),
      "expected at {position_text(compared.targets[marker].center)}",
      doubt_text(doubts.is_in_ambiguous_row(compared, marker)),
    ]
  })
}

fn added_lines(compared: Comparison) -> List<List<Text>> {
  compared.pairing.added().map(later => {
    marker = compared.pairing.after[later]
    [
      "{kind(marker)} (line {marker.line} of the later survey)",
      "at {position_text(marker.at.vector())}",
      doubt_text(doubts.is_near_ambiguous_row(compared, later)),
    ]
  })
}

fn doubt_text(is_ambiguous: Bool) -> Text {
  if is_ambiguous { "uncertain: its row is ambiguous" } else { "" }
}

fn stray_lines(compared: Comparison) -> List<List<Text>> {
  compared.strays.map(stray => [
    name(compared, stray.marker),
    "{stray.offset.length().to_fixed(2)} m {compass_point(stray.offset)}",
    "at {position_text(compared.pairing.track(stray.marker).to)}",
    if stray.is_replanted { "probably replanted" } else { "the row bends here" },
  ])
}

fn stretch_lines(compared: Comparison, stretch: Stretch) -> List<List<Text>> {
  links = stretch.links
  (first, last) = (links[0].ends.first, links[links.size - 1].ends.second)
  change = meters(links.sum(link => link.change()))
  length = meters(links.sum(link => link.before))
  verb = if change > 0.0 { "stretched" } else { "squeezed" }
  percent = signed(100.0 * change / length, 2)
  var amount = "{verb} {fixed(change.abs(), 2)} m in {fixed(length, 2)} m ({percent}%)"
  if links.size > 1 and links.max_by(link => link.percent().abs()) is some(worst) {
    amount += ", most just after {name(compared, worst.ends.first)} ({signed(worst.percent(), 2)}%)"
  }

  entry_lines(compared, first, last, amount)
}

fn zone_lines(compared: Comparison, zone: Zone) -> List<List<Text>> {
  slips = zone.links.map(i => compared.slips[i] else panic("it's an unusual slip"))
  most = slips.max_by(slip => slip.meters.abs()) else panic("a zone has a length")
  amount =
    "{fixed(most.meters.abs(), 2)} m to the {if most.is_to_left() { "left" } else { "right" }}"
  links = zone.links.map(i => compared.links[i])
  if links is [only] {
    return entry_lines(compared, only.ends.first, only.ends.second, "slipped {amount}")
  }

  crossings = links
    .map(link => Crossing.of(link, compared.layout) else panic("it joins two rows"))
    .sorted_by(crossing => crossing.low.position)
  (first, last) = (crossings[0], crossings[crossings.size - 1])
  flags = compared.layout.rows[first.low.row].flags
  entry_lines(
    compared,
    flags[first.low.position],
    flags[last.low.position],
    "slipped up to {amount}, in {links.size} lengths",
    "between rows {first.low.row + 1} and {first.high.row + 1}: ",
  )
}

// Words a place to inspect, which runs from one marker to another.
fn entry_lines(
  compared: Comparison,
  first: Size,
  last: Size,
  amount: Str,
  prefix: Str = "",
) -> List<List<Text>> {
  (from, to) = (compared.pairing.track(first).to, compared.pairing.track(last).to)
  [
    ["{prefix}{name(compared, first)} to {name(compared, last)}"],
    ["  {amount}"],
    ["  from {position_text(from)} to {position_text(to)}"],
  ]
}

// Names a marker of the earlier survey.
fn name(compared: Comparison, index: Size) -> Text {
  marker = compared.pairing.before[index]
  place = compared.layout.places[index] else return "{kind(marker)} (line {marker.line})"
  "row {place.row + 1} flag {place.position + 1} (line {marker.line})"
}

fn kind(marker: Marker) -> Text {
  if marker.pole is some(number) { "pole {number}" } else { "flag" }
}

fn position_text(at: Vector) -> Text { "{fixed(at.x, 2)}, {fixed(at.y, 2)}" }

// Like `to_fixed`, but a number that rounds to zero has no sign.
pub fn fixed(number: F64, places: u8) -> Text {
  digits = number.abs().to_fixed(places)
  if number < 0.0 and digits != (0.0).to_fixed(places) { "-{digits}" } else { digits }
}

fn signed(number: F64, places: u8) -> Text {
  digits = fixed(number, places)
  if digits.starts_with("-") { digits } else { "+{digits}" }
}

fn shift_text(shift: Vector) -> Text {
  length = shift.length().to_fixed(2)
  if length == "0.00" { return "none" }
  tenths = steps_from_north(shift, 3600)
  "{length} m toward {(tenths / 10).zero_pad(3)}.{tenths % 10} degrees ({compass_point(shift)})"
}

fn rotation_text(clockwise_degrees: F64) -> Text {
  degrees = clockwise_degrees.abs().to_fixed(3)
  if degrees == "0.000" { return "none" }
  "{degrees} degrees {if clockwise_degrees > 0.0 { "clockwise" } else { "counterclockwise" }}"
}

const compass_points: List<Text> = [
  "north", "north-east", "east", "south-east", "south", "south-west", "west", "north-west",
]

fn compass_point(direction: Vector) -> Text {
  compass_points[steps_from_north(direction, compass_points.size)]
}

// Returns a direction's bearing, clockwise from north, in a circle that has this many steps.
fn steps_from_north(direction: Vector, steps: Int) -> Int {
  turns = direction.x.atan2(direction.y).to_degrees() / 360.0
  ((turns * F64(steps)).round().to_int() else panic("a bearing is finite")).floor_mod(steps)
}
