import vectors { vec2 }
import ./comparison
import ./geometry { distance }
import ./outcomes { strays_in }
import ./runways { add_marker, cracked, drifted, jittered, moved, nudged, runway, without }

test "a row's end that swung sideways is a bend, right to its last flag" {
  before = runway(rows: 1, flags: 20)
  after = moved(before, at => at + vec2(0.0, 0.024 * max(at.x - 700.0, 0.0)))
  expect strays_in(before, after) == List.filled_by(5, i => (Size(15 + i), false))
}

test "three flags that turned together are still in line" {
  before = runway(rows: 1, flags: 3)
  expect strays_in(before, nudged(nudged(before, 0, 1, 0.0, -2.0), 2, 3, 0.0, 2.0)).is_empty()
}

test "a row that was crooked all along has no strays" (seed: u16) {
  before = jittered(runway(), 3.0, seed)
  expect strays_in(before, jittered(before, 0.05, seed + 1)).is_empty()
}

test "flags that stand almost together don't tilt their row's line" {
  var before = runway(flags: 5)
  for step in [0.001, 0.002, 0.003] { add_marker(edit before, step, step) }
  expect comparison.compare(before, drifted(before, 0.0, 0.0, 0.74)).strays.is_empty()
}

test "cracks that slipped one way put no flag out of line, with three or more in each piece" {
  before = runway()
  north = each(-5.0, 1.8, 9.0)
  edge = F64(each(3..=9)) * 50.0 - 25.0
  once = cracked(before, edge, north)
  expect strays_in(before, once).is_empty()
  if edge < 300.0 {
    expect strays_in(before, cracked(once, 425.0, north / 2.0)).is_empty()
  }
}

// Marker 23 tops a smooth hump, whose lengths don't slip. A flag in each row is replanted too.
test "a piece's own bend is measured from that piece's line, and listed in order" {
  before = runway(flags: 20)
  var after = nudged(cracked(before, 475.0, 5.0), 16, 17, 0.0, 6.0)
  for flag, north in [0, 0, 700, 1100, 700] { after[flag + 20].at.north += north }
  after = nudged(nudged(after, 36, 37, 0.0, 6.0), 40, 41, -900.0, 0.0)
  expect strays_in(before, after, Limits { slip: 1.5 })
    == [(16, true), (23, false), (36, true), (40, true)]
  strays = comparison.compare(before, after, Limits { slip: 1.5 }).strays
  expect distance(strays[1].offset, vec2(0.0, 1.1)) < 0.01
}

test "bends are judged in the whole row if its slips go both ways, or leave a short piece" {
  before = runway(rows: 1)
  (edge, north) = each((425.0, -3.0), (375.0, 3.0))
  after = cracked(cracked(before, 275.0, 5.0), edge, north)

  // With so wide a limit there's no unusual slip, so there are no pieces either.
  whole = strays_in(before, after, Limits { slip: 100 })
  expect strays_in(before, after) == whole and whole.any(((_, is_replanted)) => not is_replanted)
}

test "a replanted flag counts in its piece, unless the length that slipped steps over it" {
  before = runway(rows: 1, flags: 9)
  after = nudged(nudged(cracked(before, 225.0, 5.0), 1, 2, 0.0, -9.0), 4, 5, 0.0, -9.0)
  compared = comparison.compare(before, without(after, [7]))
  row = Profile.of_row(compared.layout.rows[0], compared.pairing, compared.drift)
    else panic("it has eight paired flags")
  pieces = pieces_of(row, cuts_in(compared.links, compared.slips)) else []
  expect pieces.map(piece => piece.flags) == [[0, 1, 2, 3], [5, 6, 8]]
}
