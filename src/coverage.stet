// Finds the flags that have no pole beyond them, where a wide rift can pass for lost and new flags.
import ./geometry { Point, squared_distance }

// Consecutive flags of a row that are all before the poles, or all past them. `first` and `last`
// are their places in the row, counting from 0.
pub data Overhang { first: Size, last: Size }

type Side = before | among | past

const margin_millimeters = 10_000

// `flags` are those of one row, in its order. A straight row has at most one overhang at each
// end, but one that curls back can have them in its middle.
pub fn overhangs(flags: [Point], poles: [Point]) -> List<Overhang> {
  claim holds_just_those_beyond(result, flags, poles)

  var found = List<Overhang>(), previous = Side.among
  for position in 0..flags.size {
    invariant every overhang in found { overhang.first <= overhang.last < position }
    invariant previous == :among or (found.size > 0 and found[found.size - 1].last == position - 1)
    invariant every done in 0..position { is_listed(done, found) == is_beyond(done, flags, poles) }

    side = side_of(position, flags, poles)
    if side != :among {
      if side == previous {
        found[found.size - 1].last = position
      } else {
        found.push(Overhang { first: position, last: position })
      }
    }

    previous = side
  }

  found
}

fn side_of(position: Size, flags: [Point], poles: [Point]) -> Side {
  claim (result != :among) == is_beyond(position, flags, poles)

  (first, flag, last) = (flags[0], flags[position], flags[flags.size - 1])
  if poles.all(pole => is_well_past(pole, flag, first, last)) { return :before }
  if poles.all(pole => is_well_past(flag, pole, first, last)) { return :past }
  :among
}

// Whether `a` is over the margin past `b`, along the line from `first` to `last`.
fn is_well_past(a: Point, b: Point, first: Point, last: Point) -> Bool {
  claim result == leads_by_over_10_m(a, b, first, last)

  (east, north) = (i128(last.east - first.east), i128(last.north - first.north))
  lead = east * (a.east - b.east) + north * (a.north - b.north)

  // The lead is scaled by the line's length, and its square may not fit. So this divides by it.
  limit = (east * east + north * north) * margin_millimeters * margin_millimeters
  proof compares_square(lead, limit)
  lead > 0 and lead > limit / lead
}

proof fn compares_square(x: Int, limit: Int) {
  claim if x > 0 and limit >= 0 { (x > limit / x) == (x * x > limit) }
}

pub spec fn holds_just_those_beyond(found: [Overhang], flags: [Point], poles: [Point]) -> Bool {
  every overhang in found { overhang.first <= overhang.last < flags.size }
    and every position in 0..flags.size {
      is_listed(position, found) == is_beyond(position, flags, poles)
    }
}

spec fn is_listed(position: Int, found: [Overhang]) -> Bool {
  any overhang in found { overhang.first <= position <= overhang.last }
}

spec fn is_beyond(position: Int, flags: [Point], poles: [Point]) -> Bool {
  (first, flag, last) = (flags[0], flags[position], flags[flags.size - 1])
  every pole in poles { leads_by_over_10_m(pole, flag, first, last) }
    or every pole in poles { leads_by_over_10_m(flag, pole, first, last) }
}

spec fn leads_by_over_10_m(a: Point, b: Point, first: Point, last: Point) -> Bool {
  lead =
    (last.east - first.east) * (a.east - b.east) + (last.north - first.north) * (a.north - b.north)
  lead > 0 and lead * lead > 10_000 * 10_000 * squared_distance(first, last)
}
