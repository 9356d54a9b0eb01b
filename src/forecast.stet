// Predicts where each marker should be in the later survey.
//
// The first attempt follows the flags outward from all the steady poles, as field.stet describes.
// Poles can mislead it in two ways, so while flags are left unfound there's a retry for each:
// `retry_turned` and `retry_without`. Both ask `is_gain` whether they found enough more flags.
import vectors { vec2 }
import ./drift { Drift }
import ./field { Field }
import ./layout { Layout }
import ./pairing { Pairing, Track }
import ./reach { Target }
import ./sightings { Sightings }
import ./vetting

// `targets` has one for each earlier marker, and `drift` is what they started from.
pub data Forecast { drift: Drift, targets: List<Target> }

// The rows may have turned by up to 15 degrees against the poles.
const max_turn_sine = 0.26

// A retry has to find this many more flags. Otherwise an end flag that was replanted could turn the
// whole forecast toward itself.
const min_gain = 3

// What every attempt shares.
type Search { pairing: read Pairing, layout: read Layout, poles: [Size], sightings: Sightings }

// A forecast and its score. `finds` takes each flag to the later one that's in the middle of its
// target, if any. `found_count` counts those later flags, so one that two flags found counts once.
type Attempt { forecast: Forecast, finds: List<Track?>, found_count: Size }

// `poles` are the steady ones.
pub fn Forecast.of(pairing: Pairing, layout: Layout, poles: [Size]) -> Forecast {
  require poles.size >= 2

  search = Search { pairing, layout, poles, sightings: Sightings.of(pairing) }
  first = search.follow(drift.fit(pairing.tracks(poles)), poles)
  field = search.retry_turned(first) else first
  suspects = vetting.suspects(pairing.tracks(poles))
  if suspects.is_empty() { return forecast_from(field) }

  var best = search.score(forecast_from(field))
  for suspect in suspects {
    if best.found_count == layout.flags.size { break }
    if search.retry_without(suspect, best) is some(better) { best = better }
  }

  best.forecast
}

fn is_gain(count: Int, so_far: Int) -> Bool { count >= so_far + min_gain }

// Poles that stand close together give a poor rotation, since a meter between them turns the whole
// runway. So this tries the rows' own rotation, and returns that field if it's better.
//
// It counts anchors, which lets the losing field go unscored. `found_count` can't stand in for
// that, since a finished target goes by more anchors, and may find a flag that was missed on the
// way.
fn Search.retry_turned(self, so_far: Field) -> Field? {
  if not is_gain(@layout.flags.size, so_far.anchored_flag_count()) { return none }
  turned = try turned_with_rows(so_far.drift, @layout, Layout.of(@pairing.after))
  retry = @follow(turned, @poles)
  if is_gain(retry.anchored_flag_count(), so_far.anchored_flag_count()) { retry } else { none }
}

// One replanted pole can draw the flags near it onto their neighbors, and the rest then follow. So
// this tries without the pole at index `suspect`, and returns that attempt if it's better.
fn Search.retry_without(self, suspect: Size, so_far: Attempt) -> Attempt? {
  others = @poles[..suspect] + @poles[suspect + 1..]
  retry = @score(forecast_from(@follow(drift.fit(@pairing.tracks(others)), others)))
  rest = @pairing.tracks(others) + retry.finds.filter_map(track => track)
  if not vetting.is_out_of_step(@pairing.track(@poles[suspect]), rest) { return none }

  // A pole beyond a rift is out of step too, and leaving that one out finds about as many flags,
  // with some left over in both surveys. So a small gain only counts if a survey is all found.
  is_complete = retry.found_count == min(@layout.flags.size, @sightings.count())
  is_better =
    is_gain(retry.found_count, so_far.found_count) or (is_complete and retry.finds != so_far.finds)
  if is_better { retry } else { none }
}

fn Search.follow(self, drift: Drift, poles: [Size]) -> Field {
  Field.of(@pairing, @layout, @sightings, drift, poles)
}

fn forecast_from(field: Field) -> Forecast {
  Forecast { drift: field.drift, targets: field.targets() }
}

fn Search.score(self, take forecast: Forecast) -> Attempt {
  finds = @layout.flags.map(flag => {
    @sightings.find(forecast.targets[flag]).map(to => Track { from: @layout.points[flag], to })
  })

  found =
    Set.of(finds.filter_map(find => find.map(track => (track.to.x.bits(), track.to.y.bits()))))
  Attempt { forecast, finds, found_count: found.size }
}

// Turns a drift so that the earlier survey's longest row lies along the longest later row that runs
// roughly the same way. Returns none if there are no such rows.
fn turned_with_rows(drift: Drift, earlier: Layout, later: Layout) -> Drift? {
  expected = (try earlier.rows.max_by(row => row.flags.size)).direction.rotate(drift.turn)
  parallel = later.rows.filter(row => expected.cross(row.direction).abs() <= max_turn_sine)
  line = (try parallel.max_by(row => row.flags.size)).direction
  found = if expected.dot(line) < 0.0 { -line } else { line }
  Drift { ..drift, turn: drift.turn.rotate(vec2(expected.dot(found), expected.cross(found))) }
}
