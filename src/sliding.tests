import ./comparison { compare }
import ./outcomes { ambiguous_rows, is_truly_paired }
import ./runways {
  add_marker, drifted, jittered, nudged, row_at, runway, shuffled, staggered_runway,
  three_pole_runway, without,
}

type FlagIndex = Int where 0 <= it < 60
type HalfASpacing = Int where 18 <= it <= 32

test "a row that has slid about half a spacing is ambiguous, and the other isn't" (
  meters: HalfASpacing,
  is_backward: Bool,
  lost: [FlagIndex; 4],
  degrees: u16,
  seed: u16,
) {
  before = runway(flags: 30)
  slid = nudged(before, 30, 60, F64(if is_backward { -meters } else { meters }), 0.0)
  after = jittered(drifted(without(slid, lost), 100.0, 200.0, F64(degrees)), 0.3, seed)
  expect ambiguous_rows(compare(before, after)) == [false, true]
}

test "a row that has slid under a third of a spacing is paired" {
  before = runway()
  compared = compare(before, nudged(before, 12, 24, F64(each(-16..=16)), 0.0))
  expect is_truly_paired(compared) and ambiguous_rows(compared) == [false, false]
}

test "a short row can be ambiguous, and so can one that has lost every other flag" {
  short = runway(rows: 1, flags: 3)
  expect ambiguous_rows(compare(short, nudged(short, 0, 3, 25.0, 0.0))) == [true]
  long = runway(rows: 1)
  thinned = without(nudged(long, 0, 12, 25.0, 0.0), [1, 3, 5, 7, 9, 11])
  expect ambiguous_rows(compare(long, thinned)) == [true]
}

test "a row with two spacings is ambiguous if it slid by half of the longer one" {
  var before = runway(rows: 1, flags: 20)
  for flag in 0..each(3, 9, 14) { add_marker(edit before, F64(flag) * 50.0 + 25.0, 0.0) }
  meters = each(-30.0, -25.0, 20.0, 25.0)
  after = nudged(nudged(before, 0, 20, meters, 0.0), 24, before.size, meters, 0.0)
  expect ambiguous_rows(compare(before, after)) == [true]
}

test "a row with many gaps is ambiguous if it slid about half a spacing" {
  before = row_at(
    each<List<Int>>(
      [0, 120, 180, 300, 540, 660],
      [0, 120, 180, 300, 420, 480, 540],
      [0, 240, 540, 600, 660],
      [0, 60, 120, 300],
    )
  )
  after = nudged(before, 0, before.size - 2, each(-38.0, -32.0, -25.0, 25.0, 32.0, 38.0), 0.0)
  expect ambiguous_rows(compare(before, after)) == [true]
}

test "staggered rows that slid are paired up to a third of a spacing, and then ambiguous" {
  before = staggered_runway(150.0, each(15.0, 30.0))
  (end, rows) = each((15, [true, false]), (27, [true, true]))
  way = each(-1.0, 1.0)
  expect is_truly_paired(compare(before, nudged(before, 3, end, way * 48.0, 0.0)))
  expect ambiguous_rows(compare(before, nudged(before, 3, end, way * each(52.0, 75.0, 98.0), 0.0)))
    == rows
}

test "one replanted flag can't settle an ambiguous row" {
  (rows, spacing, width) = each((2, 50.0, 60.0), (2, 150.0, 45.0), (1, 50.0, 60.0))
  before = runway(rows, 20, spacing, width)
  slid = nudged(before, 0, 20, each(0.4, 0.6) * spacing, 0.0)
  flag = each(0..20)
  after = nudged(slid, flag, flag + 1, each(-0.5, -0.2, 0.2, 0.5) * spacing, 0.0)
  expect ambiguous_rows(compare(before, after))[0]
}

test "a row is ambiguous if its last few flags have slid halfway" {
  before = runway(flags: 30)
  expect ambiguous_rows(compare(before, nudged(before, 26, 30, 25.0, 0.0))) == [true, false]
}

type RowSize = Int where 3 <= it <= 16
type MiddleThird = Int where 34 <= it <= 66  // in hundredths of a spacing

test "any three or more consecutive flags that slid about halfway make just their row ambiguous" (
  flags: RowSize,
  start: u8,
  extra: u8,
  slides: [MiddleThird; 16],
  degrees: u16,
  seed: u16,
) {
  spacing = each(60.0, 150.0)
  way = each(-1.0, 1.0)
  is_even = each(false, true)
  first = Int(start) % (flags - 2)
  count = 3 + Int(extra) % (flags - 2 - first)
  before = jittered(three_pole_runway(flags, spacing), 0.5, seed)
  var slid = copy before
  for flag in first..first + count {
    meters = way * spacing * F64(slides[if is_even { 0 } else { flag }]) / 100.0
    slid = nudged(slid, 3 + flag, 4 + flag, meters, 0.0)
  }

  after = jittered(drifted(slid, 100.0, 200.0, F64(degrees)), 0.05, seed + 1)
  expect ambiguous_rows(compare(before, shuffled(after, seed))) == [true, false]
}

test "three flags are a close call if they slid a third to two thirds, and no less or more" {
  before = three_pole_runway()
  first = each(3..13)
  (meters, is_ambiguous) = each((19.9, false), (20.0, true), (40.0, true), (40.1, false))
  slid = nudged(before, first, first + 3, each(-meters, meters), 0.0)
  compared = compare(before, drifted(slid, 100.0, 200.0, each(0.0, 90.0)))

  // At a row's end, a wider slide can be in doubt as a rift.
  expect (compared.ambiguities[0] is some(:close_call(_))) == is_ambiguous
}

test "three slid flags of four make their row ambiguous, whichever survey lacks the other" {
  planted = three_pole_runway()
  slid = nudged(planted, 7, 11, each(-36.0, -24.0, 24.0, 36.0), 0.0)
  lost = [each(7..11)]
  before = if each(false, true) { without(planted, lost) } else { planted }
  expect ambiguous_rows(compare(before, without(slid, lost))) == [true, false]
}

// The flag before the gap has nothing to slide to, so the three that count are around it.
test "three flags that could be slid together make their row ambiguous, even across a gap" {
  planted = jittered(runway(rows: 1, flags: 20), 0.1, 1)
  after = nudged(nudged(planted, 4, 5, 14.0, 0.0), 5, 9, 20.0, 0.0)
  expect ambiguous_rows(compare(without(planted, [7]), without(after, [7]))) == [true]
}

test "flags that slid a little less than a third aren't stepped over as lost" {
  before = three_pole_runway()
  var after = nudged(before, 3, 15, 17.0, 0.0)
  for flag in [4, 8, 12] { after = nudged(after, flag, flag + 1, 4.0, 0.0) }
  expect ambiguous_rows(compare(before, after)) == [false, false]
}

test "one flag that's replanted halfway doesn't make its row ambiguous" {
  before = runway()
  flag = each(0..12)
  compared = compare(before, nudged(before, flag, flag + 1, each(-25.0, 25.0), 0.0))
  expect ambiguous_rows(compared) == [false, false]
}

test "new flags halfway between flags that stayed aren't a slide" {
  before = three_pole_runway()
  var after = copy before
  for flag in 0..12 { add_marker(edit after, F64(flag) * 60.0 + 30.0, 0.0) }
  compared = compare(before, after)
  expect is_truly_paired(compared) and ambiguous_rows(compared) == [false, false]
}

test "new poles halfway between lost flags aren't a slide" {
  before = runway()
  var after = without(before, [4, 5, 6])
  for pole in 5..8 {
    add_marker(edit after, F64(pole) * 50.0 - 25.0, 0.0, u64(pole))
  }

  expect ambiguous_rows(compare(before, after)) == [false, false]
}

test "a new flag in a long gap, beside a lost one, doesn't make its row ambiguous" {
  planted = runway(rows: 1)
  compared = compare(without(planted, [5, 6, 7]), without(planted, [4, 5, 7]))
  expect is_truly_paired(compared) and ambiguous_rows(compared) == [false]
}

// The other row's flags stand halfway between the lost ones' places.
test "flags that a staggered row lost are missing, and aren't a slide" {
  (spacing, width) = each((150.0, 30.0), (100.0, 20.0), (150.0, 15.0))
  before = staggered_runway(spacing, width)
  first = each(3..25)
  compared = compare(before, without(before, [first, first + 1, first + 2]))
  expect is_truly_paired(compared) and ambiguous_rows(compared) == [false, false]
}

test "numbering one of an ambiguous row's flags settles it" {
  (spacing, width) = each((50.0, 60.0), (150.0, 45.0))
  var before = runway(2, 30, spacing, width)
  before[each(30..60)].pole = 99
  after = nudged(before, 30, 60, each(-0.6, 0.4, 0.5) * spacing, 0.0)
  compared = compare(before, after)
  expect compared.pairing.partners[30..60]
    == List.filled_by(30, i => Size(30 + i)).map(i => some(i))

  // The other row is now half a spacing from what its neighbor did, which may put it in doubt.
  expect not ambiguous_rows(compared)[1]
    and (is_truly_paired(compared) or ambiguous_rows(compared)[0])

  before[7].pole = 98
  settled = compare(before, nudged(before, 30, 60, 0.5 * spacing, 0.0))
  expect is_truly_paired(settled) and ambiguous_rows(settled) == [false, false]
}

test "one numbered flag settles two rows that slid together" {
  var before = runway(flags: 30)
  before[each(0..60)].pole = 99
  compared = compare(before, nudged(before, 0, 60, 25.0, 0.0))
  expect is_truly_paired(compared) and ambiguous_rows(compared) == [false, false]
}
