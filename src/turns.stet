// Compares how two lengths turned between the surveys. It works in whole numbers, so an offset
// that's exactly on a limit isn't over it, whichever way the runway lies on the grid.
import big { Integer }
import ./geometry { Length, Point }
import ./limits { Limits }
import ./pairing { Pairing }
import ./strain { Link }

// A length's change of direction. `cos` and `sin` are those of the angle, counterclockwise, times
// the earlier length and the later one. Everything is in millimeters.
pub data Turn { cos: i128, sin: i128, before_squared: i128, after_squared: i128, before: Length }

pub fn Turn.of(link: Link, pairing: Pairing) -> Turn {
  (first, second) = (link.ends.first, link.ends.second)
  (x, y) = step(pairing.before[first].at, pairing.before[second].at)
  (x2, y2) = step(pairing.later(first).at, pairing.later(second).at)
  Turn {
    cos: x * x2 + y * y2,
    sin: x * y2 - y * x2,
    before_squared: x * x + y * y,
    after_squared: x2 * x2 + y2 * y2,
    before: link.before,
  }
}

fn step(from: Point, to: Point) -> (i128, i128) { (to.east - from.east, to.north - from.north) }

// Returns 1 if the offset from the reference is to the left, -1 if it's to the right, or else 0.
pub fn Turn.way_from(self, reference: Turn) -> Int { @scaled_offset(reference).sign() }

// Returns the later length times the sine of the angle between the two turns, in meters.
pub fn Turn.offset_from(self, reference: Turn) -> F64 {
  float(@scaled_offset(reference)) / float(@squared_scale(reference)).sqrt() / 1000.0
}

// Whether the offset's size is over `slip`, and also over noise * (1 + L / R) + strain * L.
pub fn Turn.is_far_from(self, reference: Turn, limits: Limits) -> Bool {
  (offset, scale) = (@scaled_offset(reference), @squared_scale(reference))

  // The second limit is a fraction, whose denominator is R million.
  noise = Integer.from_int(limits.noise.units).mul_int((reference.before + @before) * 1_000_000)
  strain = Integer.from_int(limits.strain.units).mul_int(@before).mul_int(reference.before)
  is_over(offset, scale, Integer.from_int(limits.slip.units))
    and is_over(offset.mul_int(reference.before * 1_000_000), scale, noise.add(strain))
}

// The offset is `scaled_offset` over the square root of `squared_scale`.
fn Turn.scaled_offset(self, reference: Turn) -> Integer {
  product(@sin, reference.cos).sub(product(@cos, reference.sin))
}

fn Turn.squared_scale(self, reference: Turn) -> Integer {
  product(reference.before_squared, reference.after_squared).mul(Integer.from_i128(@before_squared))
}

fn is_over(scaled: Integer, squared_scale: Integer, limit: Integer) -> Bool {
  scaled.mul(scaled).compare(limit.mul(limit).mul(squared_scale)) > 0
}

fn product(a: i128, b: i128) -> Integer { Integer.from_i128(a).mul(Integer.from_i128(b)) }

fn float(number: Integer) -> F64 { number.to_float() else panic("the markers are on the grid") }
