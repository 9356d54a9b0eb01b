// Finds rows whose parts disagree about how far the row moved.
//
// The forecast can step over a wide rift by taking each flag beyond it for the next one. Those
// flags then stand just where they're expected, so a slide looks like a poor fit. But where they
// meet a pole, or flags that were followed from another pole, the movement jumps by a whole
// spacing. If no pole stands beyond the rift, the signs are a smaller jump, with a missing flag
// beside it and a new one past the row's end.
import ./drift { Drift }
import ./forecast { Forecast }
import ./geometry { Vector, distance }
import ./layout { Layout, Row }
import ./lists { indexes_where, median }
import ./pairing { Pairing }
import ./reach { Target }

// Two markers that follow one another along a row, and how far apart their movements along it are,
// in meters.
pub data Seam { first: Size, second: Size, jump: F64 }

// Sliding the flags on one side by a spacing s changes a jump j to s - j, and makes a jump of s
// where they end. From here up, that comes to at most twice j.
const min_jump_in_spacings = 2.0 / 3.0

// The median of three outvotes a replanted flag.
const side_size = 3

// A pole that has other flags this many times closer is on their ice, and not on this row's.
const max_pole_distance_ratio = 3.0

// A jump this small is enough to show that the ice broke, and so might have broken further.
const min_break_meters = 1.5

// The flags beyond such a break are slid by up to this many spacings.
const max_slide = 2

// How far along the row a marker stood, and how far it moved that way beyond the drift.
data Station { marker: Size, is_pole: Bool, at: F64, movement: F64 }

// Returns the row's widest seam. `poles` are the paired poles that can be relied on.
pub fn find(row: Row, pairing: Pairing, layout: Layout, drift: Drift, poles: [Size]) -> Seam? {
  stations = stations_along(row, pairing, layout, drift, poles)
  stretch = usual_stretch(stations)
  List
    .filled_by(stations.size, split => seam_at(stations, split, stretch, row.spacing))
    .filter_map(seam => seam)
    .max_by(seam => seam.jump)
}

// Returns a break in the row that has no pole beyond it, if more of the flags beyond it would be
// found by taking it to be a spacing or two wider.
pub fn find_open(
  row: Row,
  pairing: Pairing,
  layout: Layout,
  forecast: Forecast,
  poles: [Size],
) -> Seam? {
  stations = stations_along(row, pairing, layout, forecast.drift, poles)
  stretch = usual_stretch(stations)
  for (outward, ordered) in [(1.0, stations), (-1.0, stations.reversed())] {
    breaks = breaks_past_poles(ordered, stretch)
    if breaks.is_empty() { continue }
    outermost_first = if outward > 0.0 { row.flags.reversed() } else { row.flags }
    for steps in 1..=max_slide {
      gains = gains_if_slid(outermost_first, outward * F64(steps) * row.spacing, pairing, forecast)
      for seam in breaks {
        edge = layout.points[seam.first]
        beyond =
          gains.filter(((flag, _)) => outward * row.direction.dot(layout.points[flag] - edge) > 0.0)
        if beyond.sum(((_, gain)) => gain) > 0 { return seam }
      }
    }
  }

  none
}

// Returns each jump from the last pole on, in the order of `stations`.
fn breaks_past_poles(stations: [Station], stretch: F64) -> List<Seam> {
  last_pole = stations.find_last_where(station => station.is_pole) else 0
  var breaks = List<Seam>()
  for i in last_pole + 1..stations.size {
    (inner, outer) = (stations[i - 1], stations[i])
    meters = (level([outer], stretch) - level([inner], stretch)).abs()
    if meters >= min_break_meters {
      breaks.push(Seam { first: inner.marker, second: outer.marker, jump: meters })
    }
  }

  breaks
}

// Gives each of a row's flags 1 if it's missing but would be found `slide` meters further along,
// -1 if it's paired but wouldn't be, and otherwise 0.
fn gains_if_slid(
  outermost_first: [Size],
  slide: F64,
  pairing: Pairing,
  forecast: Forecast,
) -> List<(Size, Int)> {
  own = Set.of(outermost_first)
  sightings = indexes_where(pairing.owners, owner => owner.map(flag => own.has(flag)) else true)
    .filter(later => pairing.after[later].is_flag())
    .map(later => pairing.after[later].at.vector())

  // A missing flag's target may be on the near side of a break, so it goes by the flag beyond it.
  var gains = List<(Size, Int)>(), leftover: Vector? = none
  for flag in outermost_first {
    is_paired = pairing.partners[flag] is not none
    if is_paired { leftover = forecast.drift.leftover(pairing.track(flag)) }
    target = forecast.targets[flag]
    carried = forecast.drift.carry(pairing.before[flag].at.vector())
    here = leftover.map(movement => carried + movement) else target.center
    slid = Target { ..target, center: here + target.direction * slide }
    gains.push((flag, Int(sightings.any(point => slid.misfit(point) < 1.0)) - Int(is_paired)))
  }

  gains
}

// Returns the row's paired flags and its poles, in order along it.
fn stations_along(
  row: Row,
  pairing: Pairing,
  layout: Layout,
  drift: Drift,
  poles: [Size],
) -> List<Station> {
  flags = row.flags.filter(flag => pairing.partners[flag] is not none)
  (flags + witnesses(row, layout, poles))
    .map(marker => Station {
      marker,
      is_pole: not pairing.before[marker].is_flag(),
      at: row.direction.dot(layout.points[marker]),
      movement: row.direction.rotate(drift.turn).dot(drift.leftover(pairing.track(marker))),
    })
    .sorted_by(station => station.at)
}

// Returns the poles that have a say in how far a row moved: those that stand on it, those that
// are some flag's nearest, and those beyond its ends.
fn witnesses(row: Row, layout: Layout, poles: [Size]) -> List<Size> {
  points = row.flags.map(flag => layout.points[flag])
  (start, end) = (points[0], points[points.size - 1])
  nearest = Set.of(points.flat_map(point => geometry.nearest(layout.points, point, poles, 1)))
  poles.filter(pole => {
    if row.flags.any(flag => layout.is_in_line(flag, pole)) { return true }
    here = layout.points[pole]
    is_beyond = row.direction.dot(here - start) < 0.0 or row.direction.dot(here - end) > 0.0
    range = max(distance(start, end), max_pole_distance_ratio * layout.clearances[pole])
    (is_beyond or nearest.has(pole)) and points.any(point => distance(here, point) <= range)
  })
}

// Returns the median strain from one flag to the next, as a fraction.
fn usual_stretch(stations: [Station]) -> F64 {
  flags = stations.filter(station => not station.is_pole)
  var strains = List<F64>()
  for i in 1..flags.size {
    run = flags[i].at - flags[i - 1].at
    if run > 0.0 {
      strains.push((flags[i].movement - flags[i - 1].movement) / run)
    }
  }

  if strains.is_empty() { 0.0 } else { median(strains) }
}

// Compares the markers before `split` with those from there on.
fn seam_at(stations: [Station], split: Size, stretch: F64, spacing: F64) -> Seam? {
  behind = try side(stations[..split].last_items(side_size).reversed())
  ahead = try side(stations[split..].first_items(side_size))
  (first, second) = (behind[0], ahead[0])
  if first.is_pole and second.is_pole { return none }  // Their numbers leave no doubt.

  // Part of a jump can be hidden in the median, if only a flag or two were taken for the next.
  // But a jump that doesn't last at all is just a replanted flag.
  adjacent = jump([first], [second], stretch)
  lasting = jump(behind, ahead, stretch)
  limit = min_jump_in_spacings * spacing
  if lasting < limit and (adjacent < limit or lasting < limit / 4.0) { return none }
  Seam { first: first.marker, second: second.marker, jump: adjacent }
}

// Returns the votes of one side's markers, which are given nearest first. A pole takes all the
// votes that are left. Returns none if the row ends before there are enough.
fn side(nearest: [Station]) -> List<Station>? {
  if nearest.find_where(station => station.is_pole) is some(pole) {
    return nearest[..pole] + List.filled(side_size - pole, nearest[pole])
  }

  if nearest.size == side_size { copy nearest } else { none }
}

// The row's steady stretch may or may not carry on between the two sides, so this allows for both.
fn jump(behind: [Station], ahead: [Station], stretch: F64) -> F64 {
  min(
    (level(ahead, 0.0) - level(behind, 0.0)).abs(),
    (level(ahead, stretch) - level(behind, stretch)).abs(),
  )
}

fn level(stations: [Station], stretch: F64) -> F64 {
  median(stations.map(station => station.movement - stretch * station.at))
}
