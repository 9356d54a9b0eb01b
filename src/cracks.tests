import vectors { vec2 }
import ./limits { Limits }
import ./outcomes { replanted_in }
import ./runways { cracked, jittered, moved, nudged, runway, without }

test "no flag is replanted by a crack with three or more on each side, whatever --slip is" {
  flags = each(6, 7, 9, 12)
  before = runway(flags: flags)
  after = cracked(before, F64(each(3..=flags - 3)) * 50.0 - 25.0, each(-12.0, 1.8, 5.0))
  expect replanted_in(before, after, Limits { slip: each<limits.Offset>(0.5, 100) }).is_empty()
}

test "no flag is replanted by two cracks with three or more in each piece, however they slipped" {
  before = runway(rows: 1)
  first = cracked(before, each(125.0, 175.0), 6.0)
  expect replanted_in(before, cracked(first, each(325.0, 425.0), each(-6.0, 3.0, 6.0))).is_empty()
}

type SideSize = Int where 3 <= it <= 8
type Decimeters = Int where -100 <= it <= 100
type Permille = Int where -20 <= it <= 20

test "no flag is replanted by a crack whose far side turned and pulled away, on stretching ice" (
  sides: (SideSize, SideSize),
  slip: Decimeters,
  opening: Decimeters,
  turn: Permille,
  stretch: Permille,
  seed: u16,
) {
  before = jittered(runway(rows: 1, flags: sides.0 + sides.1), 1.0, seed)
  hinge = vec2(F64(sides.0) * 50.0 - 25.0, 0.0)
  angle = F64(turn) / 1000.0
  shift = vec2(F64(opening) / 20.0, F64(slip) / 10.0)

  // If a flag beside the hinge is on both sides' lines, that's a bend at the flag and not a crack.
  if (shift.y.abs() - 25.0 * angle.abs()).abs() < 0.75 and shift.x.abs() < 0.75 { return }

  broken = moved(before, at => {
    if at.x < hinge.x { return at }
    (at - hinge).rotate(vec2(angle.cos(), angle.sin())) + hinge + shift
  })

  stretched = moved(broken, at => vec2(at.x * (1.0 + F64(stretch) / 1000.0), at.y))
  expect replanted_in(before, jittered(stretched, 0.05, seed + 1)).is_empty()
}

test "no flag is replanted by a small crack whose far side turned back across the row's line" {
  (near, far, slip, per_step) = each((3, 3, 1.3, -0.55), (5, 7, -2.9, 1.06), (8, 3, 2.8, -1.18))
  before = runway(rows: 1, flags: near + far)
  edge = F64(near) * 50.0 - 25.0
  after = moved(before, at => if at.x > edge {
    at + vec2(0.0, slip + per_step * (at.x - edge) / 50.0)
  } else {
    at
  })

  expect replanted_in(before, after).is_empty()
}

test "no flag is replanted if three between two cracks turned back across the row's line" {
  before = runway(rows: 1, flags: 16)
  turned = moved(before, at => if at.x > 375.0 {
    at + vec2(0.0, 2.5 - 0.022 * (at.x - 375.0))
  } else {
    at
  })

  expect replanted_in(before, cracked(turned, 525.0, 10.0)).is_empty()
}

test "no flag is replanted by a crack that has lost flags beside it" {
  before = runway(rows: 1)
  lost = each<List<Int>>([5], [4, 6], [5, 6], [3, 4, 7])
  expect replanted_in(before, without(cracked(before, 275.0, each(-9.0, 5.0)), lost)).is_empty()
}

test "a flag that was replanted near a crack is still found, and no other is" {
  before = runway(rows: 1)
  flag = each(0..12)
  meters = each(-9.0, 3.0, 5.0)
  after = nudged(
    cracked(before, 275.0, 5.0),
    flag,
    flag + 1,
    0.0,
    if flag < 6 { -meters } else { meters },
  )

  // Replanting is judged against the whole row's line, whose tilt hides 3 m at an end.
  is_hidden = flag is 0 | 11 and meters == 3.0
  expect replanted_in(before, after) == if is_hidden { [] } else { [Size(flag)] }
}

test "two flags that line up with a third are still replanted, if there's no crack" {
  before = runway(rows: 1)
  (inner, outer) = each((1, 0), (10, 11), (5, 6))
  after = nudged(nudged(before, inner, inner + 1, 0.0, 3.0), outer, outer + 1, 0.0, 6.0)
  expect replanted_in(before, after) == [Size(inner), Size(outer)].sorted()
}

test "two end flags that line up with a third are replanted, if the only crack is far from them" {
  before = runway(rows: 1, flags: 20)
  after = nudged(nudged(cracked(before, 775.0, 5.0), 1, 2, 0.0, 3.0), 0, 1, 0.0, 6.0)
  expect replanted_in(before, after) == [0, 1]
}

test "a crack that cuts off only a row's last one or two flags reads as replanted flags" {
  before = runway(rows: 1)
  expect replanted_in(before, cracked(before, 525.0, 5.0)) == [11]
  expect replanted_in(before, cracked(before, 475.0, 5.0)) == [10, 11]
}
