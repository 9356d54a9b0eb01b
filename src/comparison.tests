import random
import vectors { vec2 }
import ./runways { add_marker, drifted, jittered, moved, runway }

fn without(markers: [Marker], lines: [Int]) -> List<Marker> {
  markers.filter(marker => not lines.has(marker.line))
}

fn shuffled(markers: [Marker], seed: Int) -> List<Marker> {
  var rng = random.new(seed), order = copy markers
  rng.shuffle(edit order)
  order
}

// Whether each marker is paired with its real self, or with nothing if it's really gone.
fn is_truly_paired(compared: Comparison) -> Bool {
  pairing = compared.pairing
  pairing.partners == pairing.before.map(
    marker => pairing.after.find_where(other => other.line == marker.line).map(i => Size(i))
  )
}

type FlagIndex = Int where 0 <= it < 60
type Permille = Int where -20 <= it <= 20

test "finds the true pairs despite drift, stretch, noise and losses" (
  lost: [FlagIndex; 8],
  stretch: Permille,
  degrees: u16,
  seed: u16,
) {
  (spacing, width) = each((50.0, 60.0), (150.0, 45.0))
  planted = jittered(runway(2, 30, spacing, width), 0.5, seed)
  stretched = moved(planted, at => vec2(at.x * (1.0 + F64(stretch) / 1000.0), at.y))
  after = jittered(drifted(stretched, 730.0, -410.0, F64(degrees)), 0.05, seed + 1)
  expect is_truly_paired(
    compare(
      shuffled(without(planted, lost[..2]), seed),
      shuffled(without(after, lost[2..]), seed + 1),
    )
  )
}

test "a flag moved from one end of a row to the other is missing and new" {
  before = runway()
  var after = without(before, [0])
  add_marker(edit after, 600.0, 0.0)
  compared = compare(before, drifted(after, 50.0, 0.0, 0.0))
  expect is_truly_paired(compared)
  expect compared.pairing.missing() == [0] and compared.pairing.added() == [27]
}

test "a lost flag isn't paired with a new one across the runway" {
  planted = runway(spacing: 150.0, width: 45.0)
  expect is_truly_paired(compare(without(planted, [17]), without(planted, [5])))
}

test "a lost flag isn't paired with one that fills the gap beside it" {
  planted = runway()
  expect is_truly_paired(compare(without(planted, [0, 2]), without(planted, [0, 1])))
}

test "a lost row doesn't take the other row's flags" {
  before = runway(spacing: 150.0, width: 30.0)
  expect is_truly_paired(compare(before, before[12..]))
}

test "a pole never pairs with a flag, or with another number, even on the same spot" {
  before = runway()
  var after = copy before
  after[24].pole = each<u64?>(none, 9)
  after[3].pole = 8
  compared = compare(before, after)
  expect compared.pairing.missing() == [3, 24] and compared.pairing.added() == [3, 24]
}

test "a pole that's far from its place doesn't spoil the pairing" {
  before = runway()
  var after = copy before
  after[24].at.north -= 900_000
  expect is_truly_paired(compare(before, after))
}

test "surveys in different units are refused" {
  expect compare(runway(), moved(runway(), at => at / 0.3048)) fails :poles_disagree
}
