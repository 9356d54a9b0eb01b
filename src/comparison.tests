import vectors { vec2 }
import ./outcomes { ambiguous_rows, is_truly_paired }
import ./runways {
  add_marker, cracked, drifted, jittered, moved, nudged, runway, shuffled, three_pole_runway,
  without,
}

type FlagIndex = Int where 0 <= it < 60
type Permille = Int where -20 <= it <= 20

test "finds the true pairs despite drift, stretch, noise and losses" (
  lost: [FlagIndex; 8],
  stretch: Permille,
  degrees: u16,
  seed: u16,
) {
  (spacing, width) = each((50.0, 60.0), (150.0, 45.0))
  planted = jittered(runway(2, 30, spacing, width), 0.5, seed)
  stretched = moved(planted, at => vec2(at.x * (1.0 + F64(stretch) / 1000.0), at.y))
  after = jittered(drifted(stretched, 730.0, -410.0, F64(degrees)), 0.05, seed + 1)
  compared = compare(
    shuffled(without(planted, lost[..2]), seed),
    shuffled(without(after, lost[2..]), seed + 1),
  )

  expect is_truly_paired(compared) and not ambiguous_rows(compared).has(true)
}

test "a flag moved from one end of a row to the other is missing and new" {
  before = runway()
  var after = without(before, [0])
  add_marker(edit after, 600.0, 0.0)
  compared = compare(before, drifted(after, 50.0, 0.0, 0.0))
  expect is_truly_paired(compared)
  expect compared.pairing.missing() == [0] and compared.pairing.added() == [27]
}

test "a lost flag isn't paired with a new one across the runway" {
  planted = runway(spacing: 150.0, width: 45.0)
  expect is_truly_paired(compare(without(planted, [17]), without(planted, [5])))
}

test "a lost flag isn't paired with one that fills the gap beside it" {
  planted = runway()
  expect is_truly_paired(compare(without(planted, [0, 2]), without(planted, [0, 1])))
}

// The markers are the flags at these distances east, and then a pole off each end of the row.
fn row_at(easts: [Int]) -> List<Marker> {
  var markers = List<Marker>()
  for east in easts { add_marker(edit markers, F64(east), 0.0) }
  add_marker(edit markers, -40.0, -25.0, 1)
  add_marker(edit markers, F64(easts[easts.size - 1] + 40), -25.0, 2)
  markers
}

test "in a row with many gaps, a flag isn't looked for a whole spacing away" {
  before = row_at([0, 120, 180, 300, 420, 480, 540])
  compared = compare(before, nudged(before, 3, 4, each(-60.0, -46.0, 46.0, 60.0), 0.0))
  expect compared.pairing.missing() == [3] and compared.pairing.added() == [3]
  expect compared.strays.is_empty() and ambiguous_rows(compared) == [false]
  expect is_truly_paired(compare(before, nudged(before, 3, 4, each(-44.0, 44.0), 0.0)))
}

test "nor is it in any other such row, if any two of its flags are still side by side" {
  var easts: List<Int> = [0]
  for _ in 0..5 { easts.push(easts[easts.size - 1] + each(60, 120, 180)) }
  if not easts.any(east => easts.has(east + 60)) { return }
  before = row_at(easts)
  for flag in 0..6 {
    for meters in [-60, 60] {
      if easts.has(easts[flag] + meters) { continue }
      compared = compare(before, nudged(before, flag, flag + 1, F64(meters), 0.0))
      expect compared.pairing.missing() == [flag] and compared.pairing.added() == [flag]
    }
  }
}

test "a lost row doesn't take the other row's flags" {
  before = runway(spacing: 150.0, width: 30.0)
  expect is_truly_paired(compare(before, before[12..]))
}

test "a pole never pairs with a flag, or with another number, even on the same spot" {
  before = runway()
  var after = copy before
  after[24].pole = each<u64?>(none, 9)
  after[3].pole = 8
  compared = compare(before, after)
  expect compared.pairing.missing() == [3, 24] and compared.pairing.added() == [3, 24]
}

test "a pole that's far from its place doesn't spoil the pairing" {
  before = runway()
  var after = copy before
  after[24].at.north -= 900_000
  expect is_truly_paired(compare(before, after))
}

test "surveys in different units are refused" {
  expect compare(runway(), moved(runway(), at => at / 0.3048)) fails :poles_disagree
}

type HalfASpacing = Int where 18 <= it <= 32

test "a row that has slid about half a spacing is ambiguous, and the other isn't" (
  meters: HalfASpacing,
  is_backward: Bool,
  lost: [FlagIndex; 4],
  degrees: u16,
  seed: u16,
) {
  before = runway(flags: 30)
  slid = nudged(before, 30, 60, F64(if is_backward { -meters } else { meters }), 0.0)
  after = jittered(drifted(without(slid, lost), 100.0, 200.0, F64(degrees)), 0.3, seed)
  expect ambiguous_rows(compare(before, after)) == [false, true]
}

test "one replanted flag can't settle an ambiguous row" {
  (rows, spacing, width) = each((2, 50.0, 60.0), (2, 150.0, 45.0), (1, 50.0, 60.0))
  before = runway(rows, 20, spacing, width)
  slid = nudged(before, 0, 20, each(0.4, 0.6) * spacing, 0.0)
  flag = each(0..20)
  after = nudged(slid, flag, flag + 1, each(-0.5, -0.2, 0.2, 0.5) * spacing, 0.0)
  expect ambiguous_rows(compare(before, after))[0]
}

test "numbering one of an ambiguous row's flags settles it" {
  (spacing, width) = each((50.0, 60.0), (150.0, 45.0))
  var before = runway(2, 30, spacing, width)
  before[each(30..60)].pole = 99
  after = nudged(before, 30, 60, each(-0.6, 0.4, 0.5) * spacing, 0.0)
  compared = compare(before, after)
  expect compared.pairing.partners[30..60]
    == List.filled_by(30, i => Size(30 + i)).map(i => some(i))

  // The other row is now half a spacing from what its neighbor did, which may put it in doubt.
  expect not ambiguous_rows(compared)[1]
    and (is_truly_paired(compared) or ambiguous_rows(compared)[0])

  before[7].pole = 98
  settled = compare(before, nudged(before, 30, 60, 0.5 * spacing, 0.0))
  expect is_truly_paired(settled) and ambiguous_rows(settled) == [false, false]
}

test "one numbered flag settles two rows that slid together" {
  var before = runway(flags: 30)
  before[each(0..60)].pole = 99
  compared = compare(before, nudged(before, 0, 60, 25.0, 0.0))
  expect is_truly_paired(compared) and ambiguous_rows(compared) == [false, false]
}

test "a short row can be ambiguous, and so can one that has lost every other flag" {
  short = runway(rows: 1, flags: 3)
  expect ambiguous_rows(compare(short, nudged(short, 0, 3, 25.0, 0.0))) == [true]
  long = runway(rows: 1)
  thinned = without(nudged(long, 0, 12, 25.0, 0.0), [1, 3, 5, 7, 9, 11])
  expect ambiguous_rows(compare(long, thinned)) == [true]
}

test "a row with two spacings is ambiguous if it slid by half of the longer one" {
  var before = runway(rows: 1, flags: 20)
  for flag in 0..each(3, 9, 14) { add_marker(edit before, F64(flag) * 50.0 + 25.0, 0.0) }
  meters = each(-30.0, -25.0, 20.0, 25.0)
  after = nudged(nudged(before, 0, 20, meters, 0.0), 24, before.size, meters, 0.0)
  expect ambiguous_rows(compare(before, after)) == [true]
}

test "a row with many gaps is ambiguous if it slid about half a spacing" {
  before = row_at(
    each<List<Int>>(
      [0, 120, 180, 300, 540, 660],
      [0, 120, 180, 300, 420, 480, 540],
      [0, 240, 540, 600, 660],
      [0, 60, 120, 300],
    )
  )
  after = nudged(before, 0, before.size - 2, each(-38.0, -32.0, -25.0, 25.0, 32.0, 38.0), 0.0)
  expect ambiguous_rows(compare(before, after)) == [true]
}

test "a new flag in a long gap, beside a lost one, doesn't make its row ambiguous" {
  planted = runway(rows: 1)
  compared = compare(without(planted, [5, 6, 7]), without(planted, [4, 5, 7]))
  expect is_truly_paired(compared) and ambiguous_rows(compared) == [false]
}

test "a row that has slid under a third of a spacing is paired" {
  before = runway()
  compared = compare(before, nudged(before, 12, 24, F64(each(-16..=16)), 0.0))
  expect is_truly_paired(compared) and ambiguous_rows(compared) == [false, false]
}

test "a row is ambiguous if its last few flags have slid halfway" {
  before = runway(flags: 30)
  expect ambiguous_rows(compare(before, nudged(before, 26, 30, 25.0, 0.0))) == [true, false]
}

type RowSize = Int where 3 <= it <= 16
type MiddleThird = Int where 34 <= it <= 66  // in hundredths of a spacing

test "any three or more consecutive flags that slid about halfway make just their row ambiguous" (
  flags: RowSize,
  start: u8,
  extra: u8,
  slides: [MiddleThird; 16],
  degrees: u16,
  seed: u16,
) {
  spacing = each(60.0, 150.0)
  way = each(-1.0, 1.0)
  is_even = each(false, true)
  first = Int(start) % (flags - 2)
  count = 3 + Int(extra) % (flags - 2 - first)
  before = jittered(three_pole_runway(flags, spacing), 0.5, seed)
  var slid = copy before
  for flag in first..first + count {
    meters = way * spacing * F64(slides[if is_even { 0 } else { flag }]) / 100.0
    slid = nudged(slid, 3 + flag, 4 + flag, meters, 0.0)
  }

  after = jittered(drifted(slid, 100.0, 200.0, F64(degrees)), 0.05, seed + 1)
  expect ambiguous_rows(compare(before, shuffled(after, seed))) == [true, false]
}

test "so do three that slid just a third or two thirds, but not a little less or more" {
  before = three_pole_runway()
  first = each(3..13)
  (meters, is_ambiguous) = each((19.9, false), (20.0, true), (40.0, true), (40.1, false))
  slid = nudged(before, first, first + 3, each(-meters, meters), 0.0)
  compared = compare(before, drifted(slid, 100.0, 200.0, each(0.0, 90.0)))

  // At a row's end, a wider slide can be in doubt as a rift.
  expect (compared.ambiguities[0] is some(:close_call(_))) == is_ambiguous
}

test "so do three that are left of four, whichever survey lacks the other" {
  planted = three_pole_runway()
  slid = nudged(planted, 7, 11, each(-36.0, -24.0, 24.0, 36.0), 0.0)
  lost = [each(7..11)]
  before = if each(false, true) { without(planted, lost) } else { planted }
  expect ambiguous_rows(compare(before, without(slid, lost))) == [true, false]
}

test "flags that slid a little less than a third aren't stepped over as lost" {
  before = three_pole_runway()
  var after = nudged(before, 3, 15, 17.0, 0.0)
  for flag in [4, 8, 12] { after = nudged(after, flag, flag + 1, 4.0, 0.0) }
  expect ambiguous_rows(compare(before, after)) == [false, false]
}

test "new flags halfway between flags that stayed aren't a slide" {
  before = three_pole_runway()
  var after = copy before
  for flag in 0..12 { add_marker(edit after, F64(flag) * 60.0 + 30.0, 0.0) }
  compared = compare(before, after)
  expect is_truly_paired(compared) and ambiguous_rows(compared) == [false, false]
}

test "one flag that's replanted halfway doesn't make its row ambiguous" {
  before = runway()
  flag = each(0..12)
  compared = compare(before, nudged(before, flag, flag + 1, each(-25.0, 25.0), 0.0))
  expect ambiguous_rows(compared) == [false, false]
}

test "an ambiguous row has no say in the drift" {
  before = runway()
  expect compare(before, nudged(before, 0, 12, 25.0, 0.0)).drift.shift.length() < 1e-6
}

test "an ambiguous row has no flags out of line" {
  before = runway()
  compared = compare(before, nudged(nudged(before, 0, 12, 25.0, 0.0), 5, 6, 0.0, 4.0))
  expect ambiguous_rows(compared) == [true, false] and compared.strays.is_empty()
}

test "a new marker is in doubt only if it's a flag on an ambiguous row's line" {
  before = runway()
  var after = nudged(before, 0, 12, 25.0, 0.0)
  add_marker(edit after, 690.0, 0.0)
  add_marker(edit after, 710.0, 0.0)
  add_marker(edit after, 225.0, 60.0)
  add_marker(edit after, 200.0, 0.0, 9)
  compared = compare(before, after)
  expect [28, 29, 30, 31].map(later => compared.is_near_ambiguous_row(later))
    == [true, false, false, false]
}

test "new poles halfway between lost flags aren't a slide" {
  before = runway()
  var after = without(before, [4, 5, 6])
  for pole in 5..8 {
    add_marker(edit after, F64(pole) * 50.0 - 25.0, 0.0, u64(pole))
  }

  expect ambiguous_rows(compare(before, after)) == [false, false]
}

test "a flag that's in no row is looked for within half the way to the nearest, or a meter" {
  (gap, reach) = each((100.0, 50.0), (1.0, 1.0))
  var before = runway()
  add_marker(edit before, 310.0, 400.0)
  add_marker(edit before, 310.0 + gap, 400.0)
  expect is_truly_paired(compare(before, nudged(before, 28, 29, -0.9 * reach, 0.0)))
  expect compare(before, nudged(before, 28, 29, -1.1 * reach, 0.0)).pairing.missing() == [28]
}

test "a flag with a close neighbor in its row is looked for within three quarters of that step" {
  var before = runway(rows: 1, flags: 20)
  add_marker(edit before, 970.0, 0.0)
  expect is_truly_paired(compare(before, nudged(before, 24, 25, 14.0, 0.0)))
  expect compare(before, nudged(before, 24, 25, 16.0, 0.0)).pairing.missing() == [24]
}

// Two rows of 20 flags, and only two poles, which face each other across the runway at this spot.
fn runway_with_gate(spacing: F64, width: F64, east: F64) -> List<Marker> {
  var markers = runway(2, 20, spacing, width).filter(marker => marker.is_flag())
  add_marker(edit markers, east, -10.0, 1)
  add_marker(edit markers, east, width + 10.0, 2)
  markers
}

test "one of two close poles that moved 2 m doesn't pair a row with the one beside it" {
  before = runway_with_gate(150.0, 45.0, -40.0)
  compared = compare(before, nudged(before, 40, 41, 2.0, 0.0))
  expect is_truly_paired(compared) and ambiguous_rows(compared) == [false, false]
}

type Decimeters = Int where -50 <= it <= 50
type Shear = Int where -50 <= it <= 50  // in thousandths

test "finds the true pairs when the poles turned and the rows didn't" (
  slip: (Decimeters, Decimeters),
  shear: Shear,
  lost: [FlagIndex; 4],
  degrees: u16,
  seed: u16,
) {
  (spacing, width) = each((50.0, 60.0), (150.0, 45.0))
  planted = jittered(runway_with_gate(spacing, width, each(-0.5, 9.5) * spacing), 0.5, seed)
  slipped = nudged(planted, 40, 41, F64(slip.0) / 10.0, F64(slip.1) / 10.0)
  sheared = moved(slipped, at => at + vec2(at.y * F64(shear) / 1000.0, 0.0))
  after = jittered(drifted(sheared, 730.0, -410.0, F64(degrees)), 0.05, seed + 1)
  gone = lost.filter(line => line < 40)
  compared = compare(planted, shuffled(without(after, gone.map(line => Int(line))), seed))
  expect is_truly_paired(compared) and not ambiguous_rows(compared).has(true)
}

// Two rows of 12 flags, and then a bar of close flags that runs outward from each corner. The bars
// stand 20 m past the ends of the rows.
fn runway_with_bars(flags_in_bar: Int, step: F64, seed: Int) -> List<Marker> {
  var markers = jittered(runway(), 0.8, seed)
  for east in [-20.0, 570.0] {
    for flag in 0..flags_in_bar {
      add_marker(edit markers, east, -F64(flag) * step)
      add_marker(edit markers, east, 60.0 + F64(flag) * step)
    }
  }

  markers
}

test "close flags at the thresholds don't hide a row's slide or a flag that's out of line" {
  before = runway_with_bars(8, 2.0, 1)
  slid = compare(before, nudged(before, 0, 12, 28.0, 0.0))
  expect List.filled_by(12, flag => slid.is_in_ambiguous_row(flag)) == List.filled(12, true)
  crooked = compare(before, nudged(before, 5, 6, 0.0, 3.0))
  expect is_truly_paired(crooked) and crooked.strays.map(stray => stray.marker) == [5]
}

type BarSize = Int where 0 <= it <= 15
type BarStep = Int where 1 <= it <= 10
type RowFlag = Int where 0 <= it < 24
type Sideways = Int where -9 <= it <= 9  // An end flag is only looked for halfway to its bar.

test "a runway's rows and their reach are the same, however many close flags stand near it" (
  flags_in_bar: BarSize,
  step: BarStep,
  flag: RowFlag,
  meters: Sideways,
  degrees: u16,
  seed: u16,
) {
  before = runway_with_bars(flags_in_bar, F64(step), seed)
  after = drifted(nudged(before, flag, flag + 1, 0.0, F64(meters)), 90.0, 40.0, F64(degrees))
  compared = compare(before, after)
  rows = compared.layout.places[..24].map(place => place?.row)
  expect rows == List.filled(12, rows[0]) + List.filled(12, rows[12])
  expect rows[0] is not none and rows[12] is not none and rows[0] != rows[12]
  expect is_truly_paired(compared)
}

test "a chain that slants into a row from a bar doesn't take the row's place" {
  before = runway_with_bars(5, 8.0, 13)
  expect compare(before, before).layout.places[12..24].all(place => place?.row == 1)
}

// The flag before the gap has nothing to slide to, so the three that count are around it.
test "three flags that could be slid together make their row ambiguous, even across a gap" {
  planted = jittered(runway(rows: 1, flags: 20), 0.1, 1)
  after = nudged(nudged(planted, 4, 5, 14.0, 0.0), 5, 9, 20.0, 0.0)
  expect ambiguous_rows(compare(without(planted, [7]), without(after, [7]))) == [true]
}

test "a replanted flag counts in its piece, unless the length that slipped steps over it" {
  before = runway(rows: 1, flags: 9)
  after = nudged(nudged(cracked(before, 225.0, 5.0), 1, 2, 0.0, -9.0), 4, 5, 0.0, -9.0)
  compared = compare(before, without(after, [7]))
  cuts = compared.zones.flat_map(zone => zone.links)
  expect compared.pieces_of(compared.layout.rows[0], cuts) == [[0, 1, 2, 3], [5, 6, 8]]
}

fn staggered_runway(spacing: F64, width: F64) -> List<Marker> {
  nudged(three_pole_runway(12, spacing, [0.0, width]), 15, 27, spacing / 2.0, 0.0)
}

// The other row's flags stand halfway between the lost ones' places.
test "flags that a staggered row lost are missing, and aren't a slide" {
  (spacing, width) = each((150.0, 30.0), (100.0, 20.0), (150.0, 15.0))
  before = staggered_runway(spacing, width)
  first = each(3..25)
  compared = compare(before, without(before, [first, first + 1, first + 2]))
  expect is_truly_paired(compared) and ambiguous_rows(compared) == [false, false]
}

test "staggered rows that slid are paired up to a third of a spacing, and then ambiguous" {
  before = staggered_runway(150.0, each(15.0, 30.0))
  (end, rows) = each((15, [true, false]), (27, [true, true]))
  way = each(-1.0, 1.0)
  expect is_truly_paired(compare(before, nudged(before, 3, end, way * 48.0, 0.0)))
  expect ambiguous_rows(compare(before, nudged(before, 3, end, way * each(52.0, 75.0, 98.0), 0.0)))
    == rows
}
