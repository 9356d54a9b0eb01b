import math { pi }
import ./comparison
import ./geometry { distance }
import ./outcomes { replanted_in, strays_in }
import ./runways { bent, drifted, jittered, moved, nudged, runway, three_pole_runway }

test "finds just the flag that moved sideways, wherever it is in a row of any size" {
  flags = each(3, 4, 5, 12)
  flag = each(0..flags)
  before = runway(flags: flags)
  after = nudged(before, flag, flag + 1, 0.0, each(-1.5, 12.0))
  expect strays_in(before, after) == [(Size(flag), true)]
}

test "a replanted flag's offset says how far and which way it moved" {
  before = runway()
  strays =
    comparison.compare(before, drifted(nudged(before, 5, 6, 3.0, 4.0), 0.0, 0.0, 90.0)).strays
  expect strays.size == 1 and distance(strays[0].offset, vec2(-4.0, 3.0)) < 0.01
}

test "finds a flag that was replanted along a stretching row" {
  before = runway()
  stretched = moved(before, at => vec2(at.x * 1.03, at.y))
  flag = each(1..11)
  after = nudged(stretched, flag, flag + 1, each(-8.0, 8.0), 0.0)
  expect strays_in(before, after) == [(Size(flag), true)]
}

test "two flags that moved together are replanted, but three are a bend in the row" {
  before = runway()
  expect strays_in(before, nudged(before, 4, 6, 0.0, 3.0)) == [(4, true), (5, true)]
  expect strays_in(before, nudged(before, 4, 7, 0.0, 3.0)) == [(4, false), (5, false), (6, false)]
}

test "a crack or a stretched zone puts no flag out of line" {
  before = runway()
  edge = F64(each(0..12)) * 50.0 + 25.0
  cracked = moved(before, at => if at.x > edge { at + vec2(6.0, 0.0) } else { at })
  stretched = moved(before, at => at + vec2(0.06 * max(at.x - edge, 0.0), 0.0))
  expect strays_in(before, cracked).is_empty() and strays_in(before, stretched).is_empty()
}

test "a flag that moved less than a meter is out of line under a smaller offset limit" {
  before = runway()
  after = nudged(before, 5, 6, 0.0, 0.6)
  expect strays_in(before, after).is_empty()
  expect strays_in(before, after, Limits { offset: 0.5 }) == [(5, true)]
}

type RowSize = Int where 3 <= it <= 20
type Millimeters = Int where -200 <= it <= 200
type Permille = Int where -30 <= it <= 30

// The row turns against its poles, and from some flag on, each step veers a little further.
test "no flag is called replanted if the ice only turned its row and bent it smoothly" (
  flags: RowSize,
  turn: Permille,
  start: u8,
  veer: Millimeters,
  is_backward: Bool,
) {
  before = runway(rows: 1, flags: flags)
  var after = copy before
  for flag in 0..flags {
    steps = max(flag - Int(start) % flags, 0)
    after[flag].at.north = flag * 50 * turn + steps * (steps + 1) / 2 * veer
  }

  listed = if is_backward { before.reversed() } else { before }
  expect strays_in(listed, after).all(((_, is_replanted)) => not is_replanted)
}

// Each shape rises from 0 to 1 and falls back, as `part` goes from 0 to 1.
type Shape = arch | sine | bell | peak

fn Shape.height(self, part: F64) -> F64 {
  if part <= 0.0 or part >= 1.0 { return 0.0 }
  match self {
    :arch => 4.0 * part * (1.0 - part)
    :sine => (pi * part).sin()
    :bell => (pi * part).sin().powi(2)
    :peak => 1.0 - (2.0 * part - 1.0).abs()
  }
}

type BendSize = Int where 3 <= it <= 12
type Margin = Int where 0 <= it <= 7
type Decimeters = Int where 10 <= it <= 120

// `margins` are the flags that stood still on each side of the bend.
test "no flag is called replanted if three or more bent smoothly, anywhere in a row of any size" (
  shape: Shape,
  count: BendSize,
  margins: (Margin, Margin),
  height: Decimeters,
  degrees: u16,
  seed: u16,
) {
  before = jittered(three_pole_runway(flags: margins.0 + count + margins.1), 0.5, seed)
  meters = each(-1.0, 1.0) * F64(height) / 10.0
  norths = List.filled_by(count, i => meters * shape.height(F64(i + 1) / F64(count + 1)))
  after = drifted(bent(before, 3 + margins.0, norths), 0.0, 0.0, F64(degrees))
  expect replanted_in(before, jittered(after, 0.01, seed + 1)) == []
}

test "no flag is replanted in a bend that's lopsided, flat, a wave, or cut off by the row's end" {
  before = three_pole_runway()
  (first, norths) = each<(Int, List<F64>)>(
    (4, [1.6, 5.7, 4.4, 0.3]),
    (4, [2.0, 4.0, 5.5]),
    (1, [3.0, 3.0, 3.0]),
    (2, [3.0, 4.0, 3.0, 0.0, -3.0, -4.0, -3.0]),
    (9, [1.0, 4.0, 9.0]),
    (8, [2.0, 4.0, 6.0, 3.0]),
  )

  expect replanted_in(before, bent(before, 3 + first, norths)) == []
}

test "no flag is replanted in a bend that also moved along the row" {
  before = three_pole_runway()
  north = each(0.0, 1.0)
  var after = copy before
  for i, meters in [3.0, 6.0, 8.0, 6.0, 3.0] {
    after = nudged(after, 6 + i, 7 + i, meters, north * meters)
  }

  expect replanted_in(before, after) == []
}

// These distances don't put the two in line with a third flag, which can read as a crack.
test "one or two flags that moved without their neighbors are still replanted, wherever they are" {
  before = three_pole_runway()
  first = each(3..14)
  second = each(first + 1..15)
  (one, other) = each((3.0, 3.0), (6.0, -9.0), (-9.0, 6.0))
  after = bent(bent(before, first, [one]), second, [other])
  expect replanted_in(before, after) == [Size(first), Size(second)]
}

test "a flag that stands far out from a bend is replanted, and the rest of the bend isn't" {
  before = three_pole_runway()
  after = bent(before, 6, [2.0, 4.0, each(-9.0, 20.0), 4.0, 2.0])
  expect replanted_in(before, after) == [8]
}
