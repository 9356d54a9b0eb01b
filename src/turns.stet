// Compares how two lengths turned between the surveys. It works in whole numbers, so an offset
// that's exactly on a limit isn't over it, whichever way the runway lies on the grid.
import big { Integer }
import ./geometry { Length, Point, is_root }
import ./limits { Limits }
import ./pairing { Pairing }
import ./rigid { Motion, Step, square }
import ./strain { Link }

// A length's change of direction. `cos` and `sin` are those of the angle, counterclockwise, times
// the earlier length and the later one. Everything is in millimeters.
pub data Turn { cos: i128, sin: i128, before_squared: i128, after_squared: i128, before: Length }

pub fn Turn.of(link: Link, pairing: Pairing) -> Turn {
  claim result.exact() == exact_turn(link, pairing)

  (first, second) = (link.ends.first, link.ends.second)
  (x, y) = step(pairing.before[first].at, pairing.before[second].at)
  (x2, y2) = step(pairing.later(first).at, pairing.later(second).at)
  Turn {
    cos: x * x2 + y * y2,
    sin: x * y2 - y * x2,
    before_squared: x * x + y * y,
    after_squared: x2 * x2 + y2 * y2,
    before: link.before,
  }
}

fn step(from: Point, to: Point) -> (i128, i128) { (to.east - from.east, to.north - from.north) }

// Returns 1 if the offset from the reference is to the left, -1 if it's to the right, or else 0.
pub fn Turn.way_from(self, reference: Turn) -> Int {
  claim result == exact_offset(@exact(), reference.exact()).sign()

  @scaled_offset(reference).sign()
}

// Returns the later length times the sine of the angle between the two turns, in meters.
pub fn Turn.offset_from(self, reference: Turn) -> F64 {
  float(@scaled_offset(reference)) / float(@squared_scale(reference)).sqrt() / 1000.0
}

// Whether the offset's size is over `slip`, and also over noise * (1 + L / R) + strain * L.
pub fn Turn.is_far_from(self, reference: Turn, limits: Limits) -> Bool {
  claim result == is_over_limits(@exact(), reference.exact(), limits)

  (offset, scale) = (@scaled_offset(reference), @squared_scale(reference))

  // The second limit is a fraction, whose denominator is R million.
  noise = Integer.from_int(limits.noise.units).mul_int((reference.before + @before) * 1_000_000)
  strain = Integer.from_int(limits.strain.units).mul_int(@before).mul_int(reference.before)
  is_over(offset, scale, Integer.from_int(limits.slip.units))
    and is_over(offset.mul_int(reference.before * 1_000_000), scale, noise.add(strain))
}

// The offset is `scaled_offset` over the square root of `squared_scale`.
fn Turn.scaled_offset(self, reference: Turn) -> Integer {
  claim result.value() == exact_offset(@exact(), reference.exact())

  product(@sin, reference.cos).sub(product(@cos, reference.sin))
}

fn Turn.squared_scale(self, reference: Turn) -> Integer {
  claim result.value() == exact_scale(@exact(), reference.exact())

  product(reference.before_squared, reference.after_squared).mul(Integer.from_i128(@before_squared))
}

fn is_over(scaled: Integer, squared_scale: Integer, limit: Integer) -> Bool {
  claim result == exceeds(scaled.value(), squared_scale.value(), limit.value())

  scaled.mul(scaled).compare(limit.mul(limit).mul(squared_scale)) > 0
}

fn product(a: i128, b: i128) -> Integer { Integer.from_i128(a).mul(Integer.from_i128(b)) }

fn float(number: Integer) -> F64 { number.to_float() else panic("the markers are on the grid") }

// A Turn for the claims, whose numbers have no limit.
pub spec data ExactTurn { cos: Int, sin: Int, before_squared: Int, after_squared: Int, before: Int }

pub spec fn Turn.exact(self) -> ExactTurn {
  ExactTurn {
    cos: @cos,
    sin: @sin,
    before_squared: @before_squared,
    after_squared: @after_squared,
    before: @before,
  }
}

pub spec fn exact_turn(link: Link, pairing: Pairing) -> ExactTurn {
  (first, second) = (link.ends.first, link.ends.second)
  (some(some(first_later)), some(some(second_later))) = (
    pairing.partners.get(first),
    pairing.partners.get(second),
  ) else return ExactTurn { cos: 0, sin: 0, before_squared: 0, after_squared: 0, before: 0 }
  was = rigid.step(pairing.before[first].at, pairing.before[second].at)
  now = rigid.step(pairing.after[first_later].at, pairing.after[second_later].at)
  turn_between(was, now, link.before)
}

spec fn turn_between(was: Step, now: Step, before: Int) -> ExactTurn {
  ExactTurn {
    cos: was.dot(now),
    sin: was.cross(now),
    before_squared: was.norm(),
    after_squared: now.norm(),
    before,
  }
}

// The sine of the turn of `a` minus that of `b`, times all four lengths. So it's the offset of `a`
// from `b`, times the three lengths whose squares are in `exact_scale`.
pub spec fn exact_offset(a: ExactTurn, b: ExactTurn) -> Int { a.sin * b.cos - a.cos * b.sin }

pub spec fn exact_scale(a: ExactTurn, b: ExactTurn) -> Int {
  b.before_squared * b.after_squared * a.before_squared
}

// Whether the size of `scaled`, divided by the square root of `squared_scale`, is over `limit`.
pub spec fn exceeds(scaled: Int, squared_scale: Int, limit: Int) -> Bool {
  scaled * scaled > limit * limit * squared_scale
}

// The strain is in parts per million, so both sides of the second test are multiplied by R million.
pub spec fn is_over_limits(a: ExactTurn, b: ExactTurn, limits: Limits) -> Bool {
  (offset, scale, l, r) = (exact_offset(a, b), exact_scale(a, b), a.before, b.before)
  allowed = limits.noise.units * ((r + l) * 1_000_000) + limits.strain.units * l * r
  exceeds(offset, scale, limits.slip.units) and exceeds(offset * (r * 1_000_000), scale, allowed)
}

// If both links were only shifted and rotated, no limits at all will call that slip.
pub proof fn turn_alike(motion: Motion, a: Link, b: Link, pairing: Pairing, limits: Limits) {
  require motion.carries(pairing), a.is_measured_in(pairing), b.is_measured_in(pairing)

  spec own = exact_turn(a, pairing)
  spec reference = exact_turn(b, pairing)
  claim not is_over_limits(own, reference, limits)

  (from, to) = (pairing.before, pairing.after)
  if pairing.partners[a.ends.first] is some(a1)
      and pairing.partners[a.ends.second] is some(a2)
      and pairing.partners[b.ends.first] is some(b1)
      and pairing.partners[b.ends.second] is some(b2) {
    rigid.turns_step(motion, from[a.ends.first].at, from[a.ends.second].at, to[a1].at, to[a2].at)
    rigid.turns_step(motion, from[b.ends.first].at, from[b.ends.second].at, to[b1].at, to[b2].at)
    steps_turn_alike(
      motion,
      rigid.step(from[a.ends.first].at, from[a.ends.second].at),
      rigid.step(to[a1].at, to[a2].at),
      rigid.step(from[b.ends.first].at, from[b.ends.second].at),
      rigid.step(to[b1].at, to[b2].at),
      a.before,
      b.before,
      limits,
    )
  }
}

proof fn steps_turn_alike(
  motion: Motion,
  u: Step,
  u2: Step,
  v: Step,
  v2: Step,
  l: Int,
  r: Int,
  limits: Limits,
) {
  require motion.turns(u, u2), motion.turns(v, v2), is_root(l, u.norm()), is_root(r, v.norm())

  claim not is_over_limits(turn_between(u, u2, l), turn_between(v, v2, r), limits)

  offset = u.cross(u2) * v.dot(v2) - u.dot(u2) * v.cross(v2)
  scale = v.norm() * v2.norm() * u.norm()
  rigid.keeps_angle(motion, u, u2, v, v2, l, r)
  within_noise(turn_between(u, u2, l), turn_between(v, v2, r), limits, offset, scale, l, r)
}

// An offset that's within the least noise is within any limits.
proof fn within_noise(
  a: ExactTurn,
  b: ExactTurn,
  limits: Limits,
  offset: Int,
  scale: Int,
  l: Int,
  r: Int,
) {
  require offset == exact_offset(a, b), scale == exact_scale(a, b), l == a.before, r == b.before
  require l >= 0, r >= 0, scale >= 0
  require square(offset * r) <= square(10 * (r + l)) * scale

  claim not is_over_limits(a, b, limits)

  least = 10 * (r + l) * 1_000_000
  allowed = limits.noise.units * ((r + l) * 1_000_000) + limits.strain.units * l * r
  rigid.product_at_most(least * least, scale, allowed * allowed, scale)
}
