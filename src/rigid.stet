// The proof that shifting and rotating two markers leaves the length between them as it was, apart
// from rounding. None of this is run.
import ./geometry { Point, is_root, squared_distance }

// A rotation whose cosine and sine are `cos / scale` and `sin / scale`, and then a shift by `east`
// and `north` millimeters. Such rotations come as close as you like to any angle.
pub spec data Motion { cos: Int, sin: Int, scale: Int, east: Int, north: Int }

// Whether the motion takes `from` to within a millimeter of `to` along each axis.
pub spec fn Motion.takes(self, from: Point, to: Point) -> Bool {
  @scale > 0
    and @cos * @cos + @sin * @sin == @scale * @scale
    and (@scale * (to.east - @east) - (@cos * from.east - @sin * from.north)).abs() <= @scale
    and (@scale * (to.north - @north) - (@sin * from.east + @cos * from.north)).abs() <= @scale
}

pub proof fn keeps_length(
  motion: Motion,
  a: Point,
  b: Point,
  a2: Point,
  b2: Point,
  before: Int,
  after: Int,
) {
  require motion.takes(a, a2), motion.takes(b, b2)
  require is_root(before, squared_distance(a, b)), is_root(after, squared_distance(a2, b2))

  claim (after - before).abs() <= 3

  // Everything is multiplied by the scale, so that the exact rotation is in whole numbers.
  scale = motion.scale
  (x, y) = (b.east - a.east, b.north - a.north)
  (exact_x, exact_y) = (motion.cos * x - motion.sin * y, motion.sin * x + motion.cos * y)
  (found_x, found_y) = (scale * (b2.east - a2.east), scale * (b2.north - a2.north))

  // Each end may be a millimeter out, so the step between them may be two.
  prove (found_x - exact_x).abs() <= 2 * scale and (found_y - exact_y).abs() <= 2 * scale
  prove norm(exact_x, exact_y) == scale * scale * squared_distance(a, b)
  prove norm(found_x, found_y) == scale * scale * squared_distance(a2, b2)

  // Neither length can be 4 more than the other. The argument is the same in both directions.
  scaled_bounds(scale, before, squared_distance(a, b))
  scaled_bounds(scale, after, squared_distance(a2, b2))  // This is for the other direction.
  stays_within(exact_x, exact_y, found_x, found_y, scale * (before + 1), scale)
  stays_within(found_x, found_y, exact_x, exact_y, scale * (after + 1), scale)
  root_below(scale * after, scale * (before + 1) + 3 * scale)
  root_below(scale * before, scale * (after + 1) + 3 * scale)
}

spec fn square(x: Int) -> Int { x * x }
spec fn norm(x: Int, y: Int) -> Int { square(x) + square(y) }

proof fn scaled_bounds(scale: Int, root: Int, squared: Int) {
  require scale > 0, is_root(root, squared)

  claim square(scale * root) <= scale * scale * squared < square(scale * (root + 1))
}

// Moving a vector by 2 units along each axis makes it less than 3 units longer.
proof fn stays_within(x: Int, y: Int, x2: Int, y2: Int, radius: Int, unit: Int) {
  require radius >= 0, norm(x, y) < square(radius)
  require (x2 - x).abs() <= 2 * unit, (y2 - y).abs() <= 2 * unit

  claim norm(x2, y2) < square(radius + 3 * unit)

  // The move is at most 2 units along each axis, so it's under 3 units long.
  square_at_most(x2 - x, 2 * unit)
  square_at_most(y2 - y, 2 * unit)
  dot_at_most(x, y, x2 - x, y2 - y, radius, 3 * unit)
}

// The Cauchy-Schwarz inequality, for vectors whose lengths are at most `a` and `b`.
proof fn dot_at_most(x: Int, y: Int, dx: Int, dy: Int, a: Int, b: Int) {
  require a >= 0, b >= 0, norm(x, y) <= square(a), norm(dx, dy) <= square(b)

  claim x * dx + y * dy <= a * b

  (dot, cross) = (x * dx + y * dy, x * dy - y * dx)
  prove square(dot) + square(cross) == norm(x, y) * norm(dx, dy)
  root_at_most(dot, cross, a * b)
}

proof fn square_at_most(x: Int, bound: Int) {
  require x.abs() <= bound

  claim square(x) <= square(bound)
}

proof fn root_at_most(x: Int, y: Int, bound: Int) {
  require bound >= 0, norm(x, y) <= square(bound)

  claim x <= bound
}

proof fn root_below(x: Int, bound: Int) {
  require bound >= 0, square(x) < square(bound)

  claim x < bound
}
