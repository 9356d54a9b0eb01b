import ./comparison { compare }
import ./outcomes { ambiguous_rows, is_truly_paired }
import ./runways { add_marker, drifted, nudged, row_at, runway, without }

test "a flag moved from one end of a row to the other is missing and new" {
  before = runway()
  var after = without(before, [0])
  add_marker(edit after, 600.0, 0.0)
  compared = compare(before, drifted(after, 50.0, 0.0, 0.0))
  expect is_truly_paired(compared)
  expect compared.pairing.missing() == [0] and compared.pairing.added() == [27]
}

test "a lost flag isn't paired with a new one across the runway" {
  planted = runway(spacing: 150.0, width: 45.0)
  expect is_truly_paired(compare(without(planted, [17]), without(planted, [5])))
}

test "a lost flag isn't paired with one that fills the gap beside it" {
  planted = runway()
  expect is_truly_paired(compare(without(planted, [0, 2]), without(planted, [0, 1])))
}

test "a lost row doesn't take the other row's flags" {
  before = runway(spacing: 150.0, width: 30.0)
  expect is_truly_paired(compare(before, before[12..]))
}

test "in a row with many gaps, a flag isn't looked for a whole spacing away" {
  before = row_at([0, 120, 180, 300, 420, 480, 540])
  compared = compare(before, nudged(before, 3, 4, each(-60.0, -46.0, 46.0, 60.0), 0.0))
  expect compared.pairing.missing() == [3] and compared.pairing.added() == [3]
  expect compared.strays.is_empty() and ambiguous_rows(compared) == [false]
  expect is_truly_paired(compare(before, nudged(before, 3, 4, each(-44.0, 44.0), 0.0)))
}

test "no flag is looked for a spacing away, in any row of gaps with two flags side by side" {
  var easts: List<Int> = [0]
  for _ in 0..5 { easts.push(easts[easts.size - 1] + each(60, 120, 180)) }
  if not easts.any(east => easts.has(east + 60)) { return }
  before = row_at(easts)
  for flag in 0..6 {
    for meters in [-60, 60] {
      if easts.has(easts[flag] + meters) { continue }
      compared = compare(before, nudged(before, flag, flag + 1, F64(meters), 0.0))
      expect compared.pairing.missing() == [flag] and compared.pairing.added() == [flag]
    }
  }
}

test "a flag with a close neighbor in its row is looked for within three quarters of that step" {
  var before = runway(rows: 1, flags: 20)
  add_marker(edit before, 970.0, 0.0)
  expect is_truly_paired(compare(before, nudged(before, 24, 25, 14.0, 0.0)))
  expect compare(before, nudged(before, 24, 25, 16.0, 0.0)).pairing.missing() == [24]
}

test "a flag that's in no row is looked for within half the way to the nearest, or a meter" {
  (gap, reach) = each((100.0, 50.0), (1.0, 1.0))
  var before = runway()
  add_marker(edit before, 310.0, 400.0)
  add_marker(edit before, 310.0 + gap, 400.0)
  expect is_truly_paired(compare(before, nudged(before, 28, 29, -0.9 * reach, 0.0)))
  expect compare(before, nudged(before, 28, 29, -1.1 * reach, 0.0)).pairing.missing() == [28]
}
