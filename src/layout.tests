import ./comparison { compare }
import ./doubts
import ./outcomes { is_truly_paired }
import ./runways {
  add_marker, drifted, jittered, nudged, runway, runway_with_bars, shuffled, three_pole_runway,
  without,
}

fn rows_of(markers: [Marker]) -> List<List<Size>> { Layout.of(markers).rows.map(row => row.flags) }

fn count_from(first: Int, count: Int) -> List<Size> { List.filled_by(count, i => Size(first + i)) }

test "finds a runway's rows, whatever its shape and heading" (degrees: u16, seed: u16) {
  (spacing, width) = each((50.0, 60.0), (60.0, 60.0), (150.0, 45.0), (300.0, 30.0))
  markers = drifted(jittered(runway(3, 10, spacing, width), 1.0, seed), 5e5, -1e6, F64(degrees))
  expect rows_of(markers) == [count_from(0, 10), count_from(10, 10), count_from(20, 10)]
}

test "a row carries on past three lost flags and a crooked one" {
  var markers = runway(rows: 1)
  markers[1].at.north = 8000
  markers.remove_range(4, 7)
  expect rows_of(markers) == [count_from(0, 9)]
  expect Layout.of(markers).spacing(Place { row: 0, position: 4 }) == 50.0
}

test "flags across the threshold form a row, and a lone flag is in none" {
  var markers = runway()
  for north in [15.0, 30.0, 45.0] { add_marker(edit markers, 0.0, north) }
  add_marker(edit markers, 310.0, 400.0)
  expect rows_of(markers) == [count_from(0, 12), count_from(12, 12), count_from(28, 3)]
  expect Layout.of(markers).places[31] is none
}

test "a ring of flags doesn't go round for ever" {
  var markers = List<Marker>()
  for degrees in 0..360 {
    angle = F64(degrees).to_radians()
    add_marker(edit markers, 1000.0 * angle.cos(), 1000.0 * angle.sin())
  }

  expect rows_of(markers).map(row => row.size) == [360]
}

expect rows_of(runway(rows: each(0, 1), flags: each(1, 2))).is_empty()

// With a second row, no flag across the gap is among a flag's nearest, so no chain starts across
// it.
test "a runway's row ends at four lost flags" {
  var markers = runway(flags: 20)
  markers.remove_range(8, 12)
  expect rows_of(markers) == [count_from(0, 8), count_from(8, 8), count_from(16, 20)]
}

type Abreast = Int where 1 <= it <= 8
type Step = Int where 2 <= it <= 10
type Spacing = Int where 60 <= it <= 300

// The markers are what's left of three poles and then some rows of this many flags, in any order.
fn expect_planted_rows(markers: [Marker], flags_in_row: Int) {
  rows = rows_of(markers).map(row => row.map(flag => markers[flag].line).sorted()).sorted()
  lines = markers.filter(marker => marker.is_flag()).map(marker => marker.line).sorted()
  expect rows == lines.group_by(line => (line - 3) / flags_in_row).values()
}

test "the rows run along the runway, however many flags stand abreast on each side" (
  sides: (Abreast, Abreast),
  step: Step,
  spacing: Spacing,
  lost: [u8; 2],
  degrees: u16,
  seed: u16,
) {
  norths =
    List.filled_by(sides.0, i => F64(-i * step)) + List.filled_by(sides.1, i => F64(50 + i * step))
  planted = jittered(three_pole_runway(20, F64(spacing), norths), F64(step) / 25.0, seed)
  left = without(planted, lost.map(line => 3 + Int(line)))
  expect_planted_rows(shuffled(drifted(left, 5e5, -1e6, F64(degrees)), seed), 20)
}

type StaggeredSize = Int where 6 <= it <= 20
type Stagger = Int where 20 <= it <= 80  // in hundredths of a spacing
type Width = Int where 10 <= it <= 60    // so is this

test "staggered rows are each found whole, if they're a tenth of a spacing apart or more" (
  flags: StaggeredSize,
  stagger: Stagger,
  width: Width,
  spacing: Spacing,
  lost: u8,
  degrees: u16,
  seed: u16,
) {
  meters = F64(spacing) / 100.0
  norths = List.filled_by(each(2, 3), row => F64(row * width) * meters)
  opposite = three_pole_runway(flags, F64(spacing), norths)
  planted = nudged(opposite, 3 + flags, 3 + 2 * flags, F64(stagger) * meters, 0.0)
  left = without(jittered(planted, 0.3 * meters, seed), [3 + Int(lost) % 80])
  expect_planted_rows(shuffled(drifted(left, 5e5, -1e6, F64(degrees)), seed), flags)
}

test "close flags at the thresholds don't hide a row's slide or a flag that's out of line" {
  before = runway_with_bars(8, 2.0, 1)
  slid = compare(before, nudged(before, 0, 12, 28.0, 0.0))
  expect List.filled_by(12, flag => doubts.is_in_ambiguous_row(slid, flag)) == List.filled(12, true)
  crooked = compare(before, nudged(before, 5, 6, 0.0, 3.0))
  expect is_truly_paired(crooked) and crooked.strays.map(stray => stray.marker) == [5]
}

type BarSize = Int where 0 <= it <= 15
type BarStep = Int where 1 <= it <= 10
type RowFlag = Int where 0 <= it < 24
type Sideways = Int where -9 <= it <= 9  // An end flag is only looked for halfway to its bar.

test "a runway's rows and their reach are the same, however many close flags stand near it" (
  flags_in_bar: BarSize,
  step: BarStep,
  flag: RowFlag,
  meters: Sideways,
  degrees: u16,
  seed: u16,
) {
  before = runway_with_bars(flags_in_bar, F64(step), seed)
  after = drifted(nudged(before, flag, flag + 1, 0.0, F64(meters)), 90.0, 40.0, F64(degrees))
  compared = compare(before, after)
  rows = compared.layout.places[..24].map(place => place?.row)
  expect rows == List.filled(12, rows[0]) + List.filled(12, rows[12])
  expect rows[0] is not none and rows[12] is not none and rows[0] != rows[12]
  expect is_truly_paired(compared)
}

test "a chain that slants into a row from a bar doesn't take the row's place" {
  before = runway_with_bars(5, 8.0, 13)
  expect compare(before, before).layout.places[12..24].all(place => place?.row == 1)
}
