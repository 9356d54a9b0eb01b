import vectors { vec2 }
import ./comparison { Comparison }
import ./runways {
  Upset, add_marker, cracked, drifted, jittered, moved, nudged, runway, upset_by, without,
}
import ./survey { Marker }

fn compared_after_drift(
  before: [Marker],
  after: [Marker],
  limits: Limits = Limits {},
) -> Comparison {
  comparison.compare(before, drifted(after, -250.0, 610.0, 12.0), limits)
}

// Returns the ends of each length whose slip is unusual, and whether it's to the left.
fn slips_in(before: [Marker], after: [Marker]) -> List<(Size, Size, Bool)> {
  compared = compared_after_drift(before, after)
  var found = List<(Size, Size, Bool)>()
  for i, link in compared.links {
    if compared.slips[i] is some(slip) and slip.is_unusual {
      found.push((link.ends.first, link.ends.second, slip.meters > 0.0))
    }
  }

  found
}

test "a crack that slipped is found wherever it crosses the runway's inner steps" {
  before = runway()
  (flag, north) = (Size(each(1..10)), each(-0.8, 0.8))
  expect slips_in(before, cracked(before, F64(flag) * 50.0 + 25.0, north))
    == [(flag, flag + 1, north > 0.0), (flag + 12, flag + 13, north > 0.0)]
}

// The other lengths at a row's end flag have no reference but the one that slipped.
test "a crack before a row's end flag also shows in that flag's other lengths" {
  before = runway()
  expect slips_in(before, cracked(before, 25.0, 0.8))
    == [(0, 1, true), (12, 13, true), (0, 24, false), (0, 12, false), (12, 25, false)]
  expect slips_in(before, cracked(before, 525.0, 0.8))
    == [(10, 11, true), (22, 23, true), (11, 26, false), (11, 23, false), (23, 27, false)]
}

test "a length can be both strained and slipped" {
  before = runway(rows: 1)
  after = moved(before, at => if at.x > 225.0 { at + vec2(2.0, 1.5) } else { at })
  expect slips_in(before, after) == [(4, 5, true)]
  expect compared_after_drift(before, after).stretches.size == 1
}

test "a replanted flag isn't slip" {
  before = runway()
  flag = each(0..12)
  expect slips_in(before, nudged(before, flag, flag + 1, 0.0, each(-6.0, 1.5))).is_empty()
}

test "a survey's errors aren't slip" (seed: u16) {
  expect slips_in(jittered(runway(), 0.03, seed), jittered(runway(), 0.03, seed + 1)).is_empty()
}

// Each step turns 0.8 m more than the one before, so an inner one's offsets have opposite signs.
test "a steady curve isn't slip, except at the row's ends" {
  before = runway(rows: 1, flags: 6).filter(marker => marker.is_flag() or marker.at.north < 0)
  after = moved(before, at => at + vec2(0.0, 0.4 * ((at.x - 125.0) / 50.0).powi(2)))
  expect slips_in(before, after).filter(((_, second, _)) => second < 6)
    == [(0, 1, false), (4, 5, true)]
}

test "a length with no references has no slip" {
  before = runway(rows: 1, flags: 3)
  compared = comparison.compare(before, without(before, [1]))
  for i, link in compared.links {
    is_beside_row = link.ends.row is none and link.ends.first < 3
    expect (compared.slips[i] is not none) == is_beside_row
  }
}

test "shifting and rotating any markers at all gives no slip" (
  spots: List<(i16, i16)>,
  in_millimeters: Bool,
  east: i32,
  north: i32,
  hundredths: u16,
) {
  scale = if in_millimeters { 0.001 } else { 1.0 }
  var before = runway(flags: 5)
  for (x, y) in spots {
    at = vec2(F64(x), F64(y)) * scale
    if before.all(marker => marker.at != runways.point(at)) { add_marker(edit before, at.x, at.y) }
  }

  after = drifted(before, F64(east) / 100.0, F64(north) / 100.0, F64(hundredths) / 100.0)
  slips = comparison.compare(before, after, Limits { strain: 0, noise: 0.01, slip: 0.001 }).slips
  expect slips.any(slip => slip is not none) and slips.all(slip => slip?.is_unusual != true)
}

// A slow model of the references, which goes by the markers and not by the order of the links.
fn model_references(compared: Comparison, link: Link) -> List<Link> {
  others = compared.links.filter(other => other.ends.row is not none and other != link)
  touching = others.filter(other => shares_marker(other, link))
  if link.ends.row is none or touching.size != 1 { return touching }
  touching + others.filter(other => shares_marker(other, touching[0]) and other != touching[0])
}

fn shares_marker(a: Link, b: Link) -> Bool {
  [a.ends.first, a.ends.second].any(end => end == b.ends.first or end == b.ends.second)
}

// Returns a length's turn in radians, and its later length.
fn model_turn(compared: Comparison, link: Link) -> (F64, F64) {
  (a, b) = (compared.pairing.track(link.ends.first), compared.pairing.track(link.ends.second))
  (was, now) = (b.from - a.from, b.to - a.to)
  (now.y.atan2(now.x) - was.y.atan2(was.x), now.length())
}

type FlagIndex = Int where 0 <= it < 24

// Three rows that stand a little unevenly, and a flag that's in none, before and after the upsets.
fn upset_runway(upsets: [Upset], lost: [FlagIndex], seed: Int) -> (List<Marker>, List<Marker>) {
  var before = jittered(runway(rows: 3, flags: 9), 2.0, seed)
  add_marker(edit before, 222.0, -41.0)
  after = upset_by(jittered(before, 0.1, seed + 1), upsets, vec2(0.01, 0.01))
  (before, drifted(without(after, lost.map(line => Int(line))), 90.0, -40.0, F64(seed)))
}

test "every length's slip agrees with a slow model" (
  upsets: [Upset; 4],
  lost: List<FlagIndex>,
  seed: u16,
) {
  (before, after) = upset_runway(upsets, lost, seed)
  compared = comparison.compare(before, after, Limits { slip: 0.4, noise: 0.08, strain: 0.3 })
  expect compared.slips.size == compared.links.size
  for i, link in compared.links {
    (turn, length) = model_turn(compared, link)
    var offsets = List<F64>(), is_over = true
    for reference in model_references(compared, link) {
      offset = length * (turn - model_turn(compared, reference).0).sin()
      (l, r) = (F64(link.before) / 1000.0, F64(reference.before) / 1000.0)
      is_over = is_over and offset.abs() > max(0.4, 0.08 * (1.0 + l / r) + 0.003 * l)
      offsets.push(offset)
    }

    expect (compared.slips[i] is none) == offsets.is_empty()
    slip = compared.slips[i] else continue
    has_one_sign = offsets.all(offset => offset > 0.0) or offsets.all(offset => offset < 0.0)
    meters = if has_one_sign { offsets.sorted_by(offset => offset.abs())[0] } else { 0.0 }
    expect (slip.meters - meters).abs() < 1e-6 and slip.is_unusual == (has_one_sign and is_over)
  }
}
