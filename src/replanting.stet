// Decides which of a row's flags were replanted. A flag is called that if all of these hold:
//
// 1. It jumped by more than the limit against the flags around it: `jumps_in`.
// 2. It isn't among three or more that moved together beside a crack: `cracks.sound_flags`.
// 3. Its neighbors didn't move with it, apart from at most one: `lone_movers`.
// 4. Leaving it unmeasured can't hide a crack: `may_be_past_crack`.
//
// Where that's in doubt, the flag is taken to have moved with the ice, and is measured. The doubt
// is greatest at a row's end, where all the other flags are on one side. So 1 and 3 are stricter
// there, and 4 only matters there. Those three cases are together at the end of this file.
import vectors { vec2 }
import ./cracks
import ./geometry { Vector }
import ./limits { Limits }
import ./lists { indexes_where, median }
import ./profile { Profile, from_line, slope_between }
import ./strays { Stray }

// A flag is compared with this many on each side, so that two in a row can be found replanted.
const side_count = 2

// A neighbor moved with a flag if it rose by over this part of the step up to that flag.
const min_share = 0.15

// Returns the replanted flags of each row that has a profile. A flag's offset is its jump.
pub fn find(rows: [Profile?], limits: Limits) -> List<Stray> {
  rows.flat_map(profile => if profile is some(row) { find_in(row, limits) } else { [] })
}

fn find_in(row: Profile, limits: Limits) -> List<Stray> {
  limit = geometry.meters(limits.offset.units)
  jumps = jumps_in(row, limit)
  beside_cracks = cracks.sound_flags(row.tracks, limit)
  suspects =
    indexes_where(jumps, jump => jump.length() > limit).filter(i => not beside_cracks.has(i))
  unsuspected = indexes_except(suspects, row.flags.size)
  lone_movers(row, suspects, jumps, limit)
    .filter(i => not may_be_past_crack(row, i, unsuspected, limits))
    .map(i => Stray {
      marker: row.flags[i],
      offset: jumps[i].rotate(row.direction),
      is_replanted: true,
    })
}

// Returns the rest of the indexes below `count`.
fn indexes_except(indexes: [Size], count: Size) -> List<Size> {
  excluded = Set.of(indexes)
  List.filled_by(count, i => Size(i)).filter(i => not excluded.has(i))
}

// Returns how far each flag moved against those around it, along the row and then to its left.
fn jumps_in(row: Profile, limit: F64) -> List<Vector> {
  ahead_of_line = from_line(row.stations, row.forward)
  List.filled_by(row.flags.size, i => {
    // A steady stretch can make a replanted flag's neighbors stand out, and going by the row's line
    // can do the same to the edge of a stretched zone. A real jump shows either way.
    along = smaller(jump_between(ahead_of_line, i), jump_between(row.forward, i))
    across = if carries_on_bend(row, i, limit) { 0.0 } else { jump_among(row.left_of_line, i) }
    vec2(along, across)
  })
}

fn smaller(a: F64, b: F64) -> F64 {
  if a.abs() < b.abs() { a } else { b }
}

// Compares a value with as many on its left as on its right. So a step isn't a jump, and nor is an
// end of the row that has pulled away. Those are left to be reported as strain.
fn jump_between(values: [F64], i: Size) -> F64 {
  side = min(side_count, min(i, values.size - 1 - i))
  values[i] - median(values[i - side..i + side + 1])
}

// Compares a value with the nearest ones, even if they're all on one side.
fn jump_among(values: [F64], i: Size) -> F64 {
  count = min(2 * side_count + 1, values.size)
  first = (i - side_count).clamp(0, values.size - count)
  values[i] - median(values[first..first + count])
}

// Returns the suspects that moved alone, or with one other. The top of a smooth bend jumps too, but
// there its neighbors stand out from theirs.
fn lone_movers(row: Profile, suspects: [Size], jumps: [Vector], limit: F64) -> List<Size> {
  // In a row of three, only the poles can show that all of them moved out to one side.
  is_aside = [1.0, -1.0].any(side => row.leftward.all(meters => side * meters > limit))
  if row.flags.size == 3 and is_aside { return [] }

  tilt = row.tilt()
  furthest_first = suspects.sorted_by(i => -jumps[i].length())
  var alone = Set<Size>(), rest = List.filled_by(row.flags.size, i => Size(i))

  // A replanted flag is left out once it's found. It may have looked like a bend around another, so
  // each gets a second try.
  for i in furthest_first + furthest_first {
    if alone.has(i) { continue }
    way = jumps[i].normalize_or_zero()
    heights = rest.map(j => way.dot(row.movement(j) - tilt * row.stations[j]))
    at = rest.partition_point(j => j < i)
    stood_still = way.dot(row.movement(i)).abs() <= limit
    if stands_alone(heights, at, stood_still, limit / 2.0) {
      alone.add(i)
      _ = rest.remove(at)
    }
  }

  alone.keys()
}

// `heights` are how far each flag moved the way that this one jumped. A difference of `slack` or
// less doesn't count.
fn stands_alone(heights: [F64], at: Size, stood_still: Bool, slack: F64) -> Bool {
  [(at, at), (at - 1, at), (at, at + 1)].any(((first, last)) => {
    if first < 0 or last >= heights.size { return false }
    top = min(heights[first], heights[last])
    (behind, ahead) = (heights[..first].reversed(), heights[last + 1..])
    if behind.is_empty() { return stands_alone_at_end(top, ahead, stood_still, slack) }
    if ahead.is_empty() { return stands_alone_at_end(top, behind, stood_still, slack) }
    is_abrupt(top, behind, ahead, slack) and is_abrupt(top, ahead, behind, slack)
  })
}

// Whether `top` is above its neighbor on one side, and that neighbor didn't rise with it: it's no
// higher than the flag beyond it, or than those on the other side. Each side is nearest first.
fn is_abrupt(top: F64, side: [F64], other: [F64], slack: F64) -> Bool {
  across = min(other[0], other.get(1) else other[0])
  ground = max(across, side.get(1) else across)
  top - side[0] > slack and side[0] - ground <= tolerance(top - side[0], slack)
}

fn tolerance(step: F64, slack: F64) -> F64 { max(min_share * step, slack) }

// The rest is for a row's ends.

// There a steady bend looks like a jump. This returns whether an end flag, and any between it and
// the rest of the row, carry on that bend.
fn carries_on_bend(row: Profile, i: Size, limit: F64) -> Bool {
  (stations, values) = (row.stations[..], row.left_of_line[..])
  if values.size < side_count + 2 { return false }
  from_end = min(i, values.size - 1 - i)
  inward = if from_end == i { 1 } else { -1 }
  for step in 0..side_count - from_end {
    here = i + step * inward
    slope = slope_between(stations, values, here + inward, here + 2 * inward)
    expected = values[here + inward] + slope * (stations[here] - stations[here + inward])
    if (values[here] - expected).abs() > limit { return false }
  }

  from_end < side_count
}

// With no other side to compare with, the next three flags have to be level. Even then they may be
// the bend, with the end and some flag beyond them left where they were.
fn stands_alone_at_end(top: F64, inward: [F64], stood_still: Bool, slack: F64) -> Bool {
  step = top - (inward.first() else return false)
  is_level = every i in 1..min(3, inward.size) {
    (inward[i] - inward[i - 1]).abs() <= tolerance(step, slack / 2.0)
  }

  is_foot = stood_still and inward.any(height => height >= top - slack)
  step > slack and is_level and not is_foot
}

// Lengths step over a replanted flag, but at a row's end there's nothing to step to. So a flag
// that's past all the `unsuspected` ones, and has moved along the row too, is left to show as
// strain.
fn may_be_past_crack(row: Profile, i: Size, unsuspected: [Size], limits: Limits) -> Bool {
  (some(first), some(last)) = (unsuspected.first(), unsuspected.last()) else return true
  inner = if i < first { first } else if i > last { last } else { return false }
  run = (row.stations[i] - row.stations[inner]).abs()
  (row.forward[i] - row.forward[inner]).abs() > limits.usual_change(run)
}
