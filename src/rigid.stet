// The proof that shifting and rotating two markers leaves the length between them as it was, and
// turns any two lengths alike, apart from rounding. None of this is run.
import ./geometry { Point, is_root, squared_distance }
import ./pairing { Pairing }

// A rotation whose cosine and sine are `cos / scale` and `sin / scale`, and then a shift by `east`
// and `north` millimeters. Such rotations come as close as you like to any angle.
pub spec data Motion { cos: Int, sin: Int, scale: Int, east: Int, north: Int }

// Whether the motion takes `from` to within a millimeter of `to` along each axis.
pub spec fn Motion.takes(self, from: Point, to: Point) -> Bool {
  @scale > 0
    and @cos * @cos + @sin * @sin == @scale * @scale
    and (@scale * (to.east - @east) - (@cos * from.east - @sin * from.north)).abs() <= @scale
    and (@scale * (to.north - @north) - (@sin * from.east + @cos * from.north)).abs() <= @scale
}

// Whether it takes every paired marker to its partner.
pub spec fn Motion.carries(self, pairing: Pairing) -> Bool {
  every earlier, partner in pairing.partners {
    if partner is some(later) { @takes(pairing.before[earlier].at, pairing.after[later].at) }
  }
}

pub proof fn keeps_length(
  motion: Motion,
  a: Point,
  b: Point,
  a2: Point,
  b2: Point,
  before: Int,
  after: Int,
) {
  require motion.takes(a, a2), motion.takes(b, b2)
  require is_root(before, squared_distance(a, b)), is_root(after, squared_distance(a2, b2))

  claim (after - before).abs() <= 3

  // Everything is multiplied by the scale, so that the exact rotation is in whole numbers.
  scale = motion.scale
  (x, y) = (b.east - a.east, b.north - a.north)
  (exact_x, exact_y) = (motion.cos * x - motion.sin * y, motion.sin * x + motion.cos * y)
  (found_x, found_y) = (scale * (b2.east - a2.east), scale * (b2.north - a2.north))

  // Each end may be a millimeter out, so the step between them may be two.
  prove (found_x - exact_x).abs() <= 2 * scale and (found_y - exact_y).abs() <= 2 * scale
  prove norm(exact_x, exact_y) == scale * scale * squared_distance(a, b)
  prove norm(found_x, found_y) == scale * scale * squared_distance(a2, b2)  // And the later one.

  // Neither length can be 4 more than the other. The argument is the same in both directions.
  scaled_bounds(scale, before, squared_distance(a, b))
  scaled_bounds(scale, after, squared_distance(a2, b2))  // This is for the other direction.
  stays_within(exact_x, exact_y, found_x, found_y, scale * (before + 1), scale)
  stays_within(found_x, found_y, exact_x, exact_y, scale * (after + 1), scale)
  root_below(scale * after, scale * (before + 1) + 3 * scale)
  root_below(scale * before, scale * (after + 1) + 3 * scale)
}

// The step from one marker to another, as a complex number.
pub spec data Step { x: Int, y: Int }

pub spec fn step(from: Point, to: Point) -> Step {
  Step { x: to.east - from.east, y: to.north - from.north }
}

pub spec fn Step.dot(self, other: Step) -> Int { @x * other.x + @y * other.y }
pub spec fn Step.cross(self, other: Step) -> Int { @x * other.y - @y * other.x }
pub spec fn Step.norm(self) -> Int { @x * @x + @y * @y }

spec fn Step.times(self, other: Step) -> Step {
  Step { x: @x * other.x - @y * other.y, y: @x * other.y + @y * other.x }
}

spec fn Step.minus(self, other: Step) -> Step { Step { x: @x - other.x, y: @y - other.y } }

// How far `to` is from where the rotation takes `from`, times the scale.
spec fn Motion.error(self, from: Step, to: Step) -> Step {
  Step { x: @scale * to.x, y: @scale * to.y }.minus(from.times(Step { x: @cos, y: @sin }))
}

// Whether the rotation takes one step to the other, with each end a millimeter out on each axis.
pub spec fn Motion.turns(self, from: Step, to: Step) -> Bool {
  @scale > 0 and @error(from, to).norm() <= 8 * square(@scale)
}

pub proof fn turns_step(motion: Motion, a: Point, b: Point, a2: Point, b2: Point) {
  require motion.takes(a, a2), motion.takes(b, b2)

  claim motion.turns(step(a, b), step(a2, b2))

  error = motion.error(step(a, b), step(a2, b2))
  square_at_most(error.x, 2 * motion.scale)
  square_at_most(error.y, 2 * motion.scale)
}

// The offset of `u` from `v` is at most 10 mm times (1 + L / R), where `l` and `r` are their
// lengths.
pub proof fn keeps_angle(motion: Motion, u: Step, u2: Step, v: Step, v2: Step, l: Int, r: Int) {
  require motion.turns(u, u2), motion.turns(v, v2), is_root(l, u.norm()), is_root(r, v.norm())

  spec offset = u.cross(u2) * v.dot(v2) - u.dot(u2) * v.cross(v2)
  claim square(offset * r) <= square(10 * (r + l)) * (v.norm() * v2.norm() * u.norm())

  // With no rounding, u2 / u would be v2 / v, and there'd be no gap.
  base = v2.times(u)
  gap = u2.times(v).minus(base)
  small_gap(motion, u, u2, v, v2)
  prove offset == base.cross(gap)
  cross_at_most(base, gap)
  norm_of_product(v2, u)
  if r > 0 {
    prove 16 * (u.norm() + v.norm()) <= square(10 * (r + l))
    product_at_most(square(offset), square(r), base.norm() * square(10 * (r + l)), v.norm())
  }
}

proof fn small_gap(motion: Motion, u: Step, u2: Step, v: Step, v2: Step) {
  require motion.turns(u, u2), motion.turns(v, v2)

  spec gap = u2.times(v).minus(v2.times(u))
  claim gap.norm() <= 16 * (u.norm() + v.norm())

  // The rotation cancels, which leaves only the errors.
  (e, f, unit) = (motion.error(u, u2), motion.error(v, v2), square(motion.scale))
  scaled = e.times(v).minus(f.times(u))
  prove scaled.x == motion.scale * gap.x and scaled.y == motion.scale * gap.y
  difference_at_most(e.times(v), f.times(u))
  norm_of_product(e, v)
  norm_of_product(f, u)  // This is for the other error.
  product_at_most(e.norm(), v.norm(), 8 * unit, v.norm())
  product_at_most(f.norm(), u.norm(), 8 * unit, u.norm())
  prove unit * gap.norm() <= unit * (16 * (u.norm() + v.norm()))
}

proof fn norm_of_product(a: Step, b: Step) { claim a.times(b).norm() == a.norm() * b.norm() }

proof fn cross_at_most(a: Step, b: Step) {
  claim square(a.cross(b)) <= a.norm() * b.norm()

  prove square(a.dot(b)) + square(a.cross(b)) == a.norm() * b.norm()
}

// This follows from the parallelogram law.
proof fn difference_at_most(a: Step, b: Step) {
  claim a.minus(b).norm() <= 2 * (a.norm() + b.norm())
}

pub proof fn product_at_most(a: Int, b: Int, a_bound: Int, b_bound: Int) {
  require 0 <= a <= a_bound, 0 <= b <= b_bound

  claim a * b <= a_bound * b_bound
}

pub spec fn square(x: Int) -> Int { x * x }
spec fn norm(x: Int, y: Int) -> Int { square(x) + square(y) }

proof fn scaled_bounds(scale: Int, root: Int, squared: Int) {
  require scale > 0, is_root(root, squared)

  claim square(scale * root) <= scale * scale * squared < square(scale * (root + 1))
}

// Moving a vector by 2 units along each axis makes it less than 3 units longer.
proof fn stays_within(x: Int, y: Int, x2: Int, y2: Int, radius: Int, unit: Int) {
  require radius >= 0, norm(x, y) < square(radius)
  require (x2 - x).abs() <= 2 * unit, (y2 - y).abs() <= 2 * unit

  claim norm(x2, y2) < square(radius + 3 * unit)

  // The move is at most 2 units along each axis, so it's under 3 units long.
  square_at_most(x2 - x, 2 * unit)
  square_at_most(y2 - y, 2 * unit)
  dot_at_most(x, y, x2 - x, y2 - y, radius, 3 * unit)
}

// The Cauchy-Schwarz inequality, for vectors whose lengths are at most `a` and `b`.
proof fn dot_at_most(x: Int, y: Int, dx: Int, dy: Int, a: Int, b: Int) {
  require a >= 0, b >= 0, norm(x, y) <= square(a), norm(dx, dy) <= square(b)

  claim x * dx + y * dy <= a * b

  (dot, cross) = (x * dx + y * dy, x * dy - y * dx)
  prove square(dot) + square(cross) == norm(x, y) * norm(dx, dy)
  root_at_most(dot, cross, a * b)
}

proof fn square_at_most(x: Int, bound: Int) {
  require x.abs() <= bound

  claim square(x) <= square(bound)
}

proof fn root_at_most(x: Int, y: Int, bound: Int) {
  require bound >= 0, norm(x, y) <= square(bound)

  claim x <= bound
}

proof fn root_below(x: Int, bound: Int) {
  require bound >= 0, square(x) < square(bound)

  claim x < bound
}
