// Tells a flag that moved alone from one in a smooth bend. The top of a bend stands out from the
// flags around it too, but there its neighbors stand out from theirs.
import vectors { vec2 }
import ./geometry { Vector }
import ./lists { median }

// A paired flag of a row. `station` is how far along the row it stood. `movement` is beyond the
// drift, and `jump` is against the flags around it. Both are along the row and then to its left.
pub data Flag { station: F64, movement: Vector, jump: Vector }

// A neighbor moved with a flag if it rose by over this part of the step up to that flag.
const min_share = 0.15

// Returns the indexes of the flags that jumped by over `limit` meters, and did so alone or with one
// other. Where that could as well be a bend, it's taken to be one.
pub fn moved_alone(flags: [Flag], limit: F64) -> Set<Size> {
  // In a row of three, only the poles can show that all of them moved out to one side.
  is_aside = [1.0, -1.0].any(side => flags.all(flag => side * flag.movement.y > limit))
  if flags.size == 3 and is_aside { return Set() }

  tilt = tilt_of(flags)
  var alone = Set<Size>(), rest = List.filled_by(flags.size, i => Size(i))
  suspects =
    rest.filter(i => flags[i].jump.length() > limit).sorted_by(i => -flags[i].jump.length())

  // A replanted flag is left out once it's found. It may have looked like a bend around another, so
  // each gets a second try.
  for i in suspects + suspects {
    if alone.has(i) { continue }
    way = flags[i].jump.normalize_or_zero()
    heights = rest.map(j => way.dot(flags[j].movement - tilt * flags[j].station))
    at = rest.partition_point(j => j < i)
    stood_still = way.dot(flags[i].movement).abs() <= limit
    if stands_alone(heights, at, stood_still, limit / 2.0) {
      alone.add(i)
      _ = rest.remove(at)
    }
  }

  alone
}

// Returns the median change in movement for each meter of the row, which a crack doesn't affect.
// The poles get two votes for none, or a bend could tilt a short row.
fn tilt_of(flags: [Flag]) -> Vector {
  slopes = List.filled(2, vec2(0.0, 0.0)) + List.filled_by(flags.size - 1, i => {
    (flags[i + 1].movement - flags[i].movement) / (flags[i + 1].station - flags[i].station)
  })

  vec2(median(slopes.map(slope => slope.x)), median(slopes.map(slope => slope.y)))
}

// `heights` are how far each flag moved the way that this one jumped. A difference of `slack` or
// less doesn't count.
fn stands_alone(heights: [F64], at: Size, stood_still: Bool, slack: F64) -> Bool {
  [(at, at), (at - 1, at), (at, at + 1)].any(((first, last)) => {
    if first < 0 or last >= heights.size { return false }
    top = min(heights[first], heights[last])
    (behind, ahead) = (heights[..first].reversed(), heights[last + 1..])
    if behind.is_empty() { return ends_alone(top, ahead, stood_still, slack) }
    if ahead.is_empty() { return ends_alone(top, behind, stood_still, slack) }
    is_abrupt(top, behind, ahead, slack) and is_abrupt(top, ahead, behind, slack)
  })
}

// Whether `top` is above its neighbor on one side, and that neighbor didn't rise with it: it's no
// higher than the flag beyond it, or than those on the other side. Each side is nearest first.
fn is_abrupt(top: F64, side: [F64], other: [F64], slack: F64) -> Bool {
  across = min(other[0], other.get(1) else other[0])
  ground = max(across, side.get(1) else across)
  top - side[0] > slack and side[0] - ground <= tolerance(top - side[0], slack)
}

// At a row's end, the next three flags have to be level. If they are, they may be the bend, with
// the end and some flag beyond them left where they were.
fn ends_alone(top: F64, inward: [F64], stood_still: Bool, slack: F64) -> Bool {
  step = top - (inward.first() else return false)
  is_level = every i in 1..min(3, inward.size) {
    (inward[i] - inward[i - 1]).abs() <= tolerance(step, slack / 2.0)
  }

  is_foot = stood_still and inward.any(height => height >= top - slack)
  step > slack and is_level and not is_foot
}

fn tolerance(step: F64, slack: F64) -> F64 { max(min_share * step, slack) }
