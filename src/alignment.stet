// Finds flags that have moved out of line with the rest of their row.
import vectors { vec2 }
import ./cracks
import ./drift { Drift }
import ./geometry { Vector, distance }
import ./layout { Row }
import ./limits { Limits }
import ./lists { indexes_where, median }
import ./pairing { Pairing, Track }
import ./replanting { Flag }

// A marker that moved by `offset` more than it should have. It's taken to be replanted if its
// neighbors didn't move with it. Otherwise the row itself is bent or broken there.
pub data Stray { marker: Size, offset: Vector, is_replanted: Bool }

// A flag is compared with this many on each side, so that two in a row can be found replanted.
const side_count = 2

// Returns the row's paired flags that are out of line by more than the limit.
pub fn strays(row: Row, pairing: Pairing, drift: Drift, limits: Limits) -> List<Stray> {
  limit = geometry.meters(limits.offset.units)
  flags = row.flags.filter(flag => pairing.partners[flag] is not none)
  if flags.size < 3 { return [] }  // Two flags are always in line.

  tracks = pairing.tracks(flags)
  stations = stations_of(tracks)
  direction = row.direction.rotate(drift.turn)
  forward = tracks.map(track => direction.dot(drift.leftover(track)))
  along = without_trend(stations, forward)
  across = off_line(tracks, direction, drift)

  sound = cracks.sound_flags(tracks, limit)
  jumps = List.filled_by(flags.size, i => {
    if sound.has(i) { return vec2(0.0, 0.0) }

    // A steady stretch can make a replanted flag's neighbors stand out, and taking the trend away
    // can do the same to the edge of a stretched zone. A real jump shows either way.
    jump_along = smaller(jump_between(along, i), jump_between(forward, i))
    vec2(
      jump_along,
      if ends_bend(stations, across, i, limit) { 0.0 } else { jump_among(across, i) },
    )
  })

  steady = indexes_where(jumps, jump => jump.length() <= limit)
  alone = replanting.moved_alone(
    List.filled_by(flags.size, i => Flag {
      station: stations[i],
      movement: vec2(forward[i], direction.cross(drift.leftover(tracks[i]))),
      jump: jumps[i],
    }),
    limit,
  )

  var found = List<Stray>()
  for i, marker in flags {
    if alone.has(i) and not is_beyond_crack(i, steady, stations, forward, limits) {
      found.push(Stray { marker, offset: jumps[i].rotate(direction), is_replanted: true })
    } else if across[i].abs() > limit {
      found.push(bend(marker, direction, across[i]))
    }
  }

  found
}

// Judges three or more paired flags for bends, as if they were a row. Some may be replanted.
pub fn bends(piece: [Size], pairing: Pairing, drift: Drift, limits: Limits) -> List<Stray> {
  tracks = pairing.tracks(piece)
  direction = (tracks[tracks.size - 1].from - tracks[0].from).normalize_or_zero().rotate(drift.turn)
  across = off_line(tracks, direction, drift)
  indexes_where(across, meters => meters.abs() > geometry.meters(limits.offset.units))
    .map(i => bend(piece[i], direction, across[i]))
}

fn bend(marker: Size, direction: Vector, meters_left: F64) -> Stray {
  Stray { marker, offset: direction.perpendicular() * meters_left, is_replanted: false }
}

// Returns how far along the row each flag stood.
fn stations_of(tracks: [Track]) -> List<F64> {
  var stations: List<F64> = [0.0]
  for i in 1..tracks.size {
    stations.push(stations[i - 1] + distance(tracks[i - 1].from, tracks[i].from))
  }

  stations
}

// Returns how far each flag moved to the left of the line that most of them follow.
fn off_line(tracks: [Track], direction: Vector, drift: Drift) -> List<F64> {
  without_trend(stations_of(tracks), tracks.map(track => direction.cross(drift.leftover(track))))
}

// Lengths step over a replanted flag, but at a row's end there's nothing to step to. So a flag
// that's past all the steady ones, and has moved along the row too, is left to show as strain.
fn is_beyond_crack(
  i: Size,
  steady: [Size],
  stations: [F64],
  forward: [F64],
  limits: Limits,
) -> Bool {
  (some(first), some(last)) = (steady.first(), steady.last()) else return true
  inner = if i < first { first } else if i > last { last } else { return false }
  (forward[i] - forward[inner]).abs() > limits.usual_change((stations[i] - stations[inner]).abs())
}

fn smaller(a: F64, b: F64) -> F64 {
  if a.abs() < b.abs() { a } else { b }
}

// Compares a value with as many on its left as on its right. So a step isn't a jump, and nor is an
// end of the row that has pulled away. Those are left to be reported as strain.
fn jump_between(values: [F64], i: Size) -> F64 {
  side = min(side_count, min(i, values.size - 1 - i))
  values[i] - median(values[i - side..i + side + 1])
}

// Compares a value with the nearest ones, even if they're all on one side.
fn jump_among(values: [F64], i: Size) -> F64 {
  count = min(2 * side_count + 1, values.size)
  first = (i - side_count).clamp(0, values.size - count)
  values[i] - median(values[first..first + count])
}

// At a row's end the nearest values are all on one side, so a steady bend looks like a jump. This
// returns whether an end flag, and any between it and the rest of the row, carry on that bend.
fn ends_bend(stations: [F64], values: [F64], i: Size, limit: F64) -> Bool {
  if values.size < side_count + 2 { return false }
  from_end = min(i, values.size - 1 - i)
  inward = if from_end == i { 1 } else { -1 }
  for step in 0..side_count - from_end {
    here = i + step * inward
    slope = slope_between(stations, values, here + inward, here + 2 * inward)
    expected = values[here + inward] + slope * (stations[here] - stations[here + inward])
    if (values[here] - expected).abs() > limit { return false }
  }

  from_end < side_count
}

fn slope_between(stations: [F64], values: [F64], a: Int, b: Int) -> F64 {
  (values[b] - values[a]) / (stations[b] - stations[a])
}

// Takes away the straight line that most of the values follow. `stations` must be rising.
fn without_trend(stations: [F64], values: [F64]) -> List<F64> {
  // With three values, a line through any two would do, and could blame the wrong one. So only the
  // slope that both steps share is taken away.
  slope = if values.size > 3 {
    repeated_median_slope(stations, values)
  } else {
    median([0.0, slope_between(stations, values, 0, 1), slope_between(stations, values, 1, 2)])
  }

  level = List.filled_by(values.size, i => values[i] - slope * stations[i])
  middle = median(level)
  level.map(value => value - middle)
}

// This is Siegel's estimate, which holds until half of the values are off the line.
fn repeated_median_slope(stations: [F64], values: [F64]) -> F64 {
  // Between flags that stand close together, a slope is mostly survey error.
  min_run = (stations[stations.size - 1] - stations[0]) / 10.0
  var medians = List<F64>()
  for i in 0..values.size {
    var slopes = List<F64>()
    for j in 0..values.size {
      if (stations[j] - stations[i]).abs() >= min_run {
        slopes.push(slope_between(stations, values, i, j))
      }
    }

    medians.push(median(slopes))
  }

  median(medians)
}
