import vectors { vec2 }
import ./outcomes { ambiguous_rows, is_truly_paired }
import ./runways { drifted, jittered, moved, nudged, runway, shuffled, without }

type FlagIndex = Int where 0 <= it < 60
type Permille = Int where -20 <= it <= 20

test "finds the true pairs despite drift, stretch, noise and losses" (
  lost: [FlagIndex; 8],
  stretch: Permille,
  degrees: u16,
  seed: u16,
) {
  (spacing, width) = each((50.0, 60.0), (150.0, 45.0))
  planted = jittered(runway(2, 30, spacing, width), 0.5, seed)
  stretched = moved(planted, at => vec2(at.x * (1.0 + F64(stretch) / 1000.0), at.y))
  after = jittered(drifted(stretched, 730.0, -410.0, F64(degrees)), 0.05, seed + 1)
  compared = compare(
    shuffled(without(planted, lost[..2]), seed),
    shuffled(without(after, lost[2..]), seed + 1),
  )

  expect is_truly_paired(compared) and not ambiguous_rows(compared).has(true)
}

test "a pole never pairs with a flag, or with another number, even on the same spot" {
  before = runway()
  var after = copy before
  after[24].pole = each<u64?>(none, 9)
  after[3].pole = 8
  compared = compare(before, after)
  expect compared.pairing.missing() == [3, 24] and compared.pairing.added() == [3, 24]
}

test "an ambiguous row has no say in the drift" {
  before = runway()
  expect compare(before, nudged(before, 0, 12, 25.0, 0.0)).drift.shift.length() < 1e-6
}

test "an ambiguous row has no flags out of line" {
  before = runway()
  compared = compare(before, nudged(nudged(before, 0, 12, 25.0, 0.0), 5, 6, 0.0, 4.0))
  expect ambiguous_rows(compared) == [true, false] and compared.strays.is_empty()
}
