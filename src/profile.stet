// Describes how a row's paired flags moved, along the row and across it.
//
// A whole row can turn or stretch, which gives its movement a slope. That's measured in two ways:
// - The row's *line* is the one that most of its flags follow from end to end. It says how far a
//   flag is out of line, and survey errors hardly move it. But a crack tilts it.
// - The row's *tilt* is the usual change from one flag to the next. A crack doesn't affect that, so
//   it's used to compare a flag with its neighbors, where a false slope would look like a bend.
import vectors { vec2 }
import ./drift { Drift }
import ./geometry { Vector, distance }
import ./layout { Row }
import ./lists { median }
import ./pairing { Pairing, Track }

// Each list has an entry for each flag, in order along the row. Movements are beyond `drift`.
pub data Profile {
  drift: Drift,
  direction: Vector,  // the way that the row runs, after the drift's rotation
  flags: List<Size>,
  tracks: List<Track>,
  stations: List<F64>,      // how far along the row it stood
  forward: List<F64>,       // how far it moved along the row
  leftward: List<F64>,      // how far it moved to the left
  left_of_line: List<F64>,  // how far that leaves it to the left of the row's line
}

// Returns none if fewer than three flags are paired, since two are always in line.
pub fn Profile.of_row(row: Row, pairing: Pairing, drift: Drift) -> Profile? {
  flags = row.flags.filter(flag => pairing.partners[flag] is not none)
  if flags.size < 3 { return none }
  Profile.of(flags, pairing.tracks(flags), row.direction, drift)
}

// Takes three or more of the flags, from index `first` to `last`, as a row of their own.
pub fn Profile.piece(self, first: Size, last: Size) -> Profile {
  heading = (@tracks[last].from - @tracks[first].from).normalize_or_zero()
  Profile.of(@flags[first..last + 1], @tracks[first..last + 1], heading, @drift)
}

// `heading` is the way that the flags ran in the earlier survey.
fn Profile.of(flags: [Size], tracks: [Track], heading: Vector, drift: Drift) -> Profile {
  direction = heading.rotate(drift.turn)
  stations = stations_of(tracks)
  leftward = tracks.map(track => direction.cross(drift.leftover(track)))
  Profile {
    drift,
    direction,
    flags: copy flags,
    tracks: copy tracks,
    left_of_line: from_line(stations, leftward),
    stations,
    forward: tracks.map(track => direction.dot(drift.leftover(track))),
    leftward,
  }
}

fn stations_of(tracks: [Track]) -> List<F64> {
  var stations: List<F64> = [0.0]
  for i in 1..tracks.size {
    stations.push(stations[i - 1] + distance(tracks[i - 1].from, tracks[i].from))
  }

  stations
}

// Returns a flag's movement along the row, and then to its left.
pub fn Profile.movement(self, i: Size) -> Vector { vec2(@forward[i], @leftward[i]) }

// Returns the median change in movement for each meter of the row. The poles get two votes for
// none, or a bend could tilt a short row.
pub fn Profile.tilt(self) -> Vector {
  slopes = List.filled(2, vec2(0.0, 0.0)) + List.filled_by(@flags.size - 1, i => {
    (@movement(i + 1) - @movement(i)) / (@stations[i + 1] - @stations[i])
  })

  vec2(median(slopes.map(slope => slope.x)), median(slopes.map(slope => slope.y)))
}

// Returns how far each value is from the row's line. `stations` must be rising.
pub fn from_line(stations: [F64], values: [F64]) -> List<F64> {
  // With three values, a line through any two would do, and could blame the wrong one. So only the
  // slope that both steps share is taken away.
  slope = if values.size > 3 {
    repeated_median_slope(stations, values)
  } else {
    median([0.0, slope_between(stations, values, 0, 1), slope_between(stations, values, 1, 2)])
  }

  level = List.filled_by(values.size, i => values[i] - slope * stations[i])
  middle = median(level)
  level.map(value => value - middle)
}

// This is Siegel's estimate, which holds until half of the values are off the line.
fn repeated_median_slope(stations: [F64], values: [F64]) -> F64 {
  // Between flags that stand close together, a slope is mostly survey error.
  min_run = (stations[stations.size - 1] - stations[0]) / 10.0
  var medians = List<F64>()
  for i in 0..values.size {
    var slopes = List<F64>()
    for j in 0..values.size {
      if (stations[j] - stations[i]).abs() >= min_run {
        slopes.push(slope_between(stations, values, i, j))
      }
    }

    medians.push(median(slopes))
  }

  median(medians)
}

pub fn slope_between(stations: [F64], values: [F64], a: Int, b: Int) -> F64 {
  (values[b] - values[a]) / (stations[b] - stations[a])
}
