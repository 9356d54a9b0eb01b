// Predicts where each marker should be in the later survey.
//
// The drift alone isn't enough, since a small strain adds up to more than a flag's spacing over a
// long runway. So the forecast works outward from the poles. A flag that's found close to where it
// was expected becomes an anchor, and corrects the forecast for the flags beyond it.
import vectors { vec2 }
import ./drift { Drift }
import ./geometry { Vector, distance }
import ./layout { Layout }
import ./lists { indexes_where, median }
import ./nearby { Nearby }
import ./pairing { Pairing, Track }
import ./vetting

// The ellipse in which a marker is looked for. `along` and `across` are its radii in meters.
pub data Target { center: Vector, direction: Vector, along: F64, across: F64 }

// Returns 0 for a point at the center, and 1 for a point on the edge.
pub fn Target.misfit(self, point: Vector) -> F64 {
  offset = point - @center
  vec2(@direction.dot(offset) / @along, @direction.cross(offset) / @across).length()
}

// This is over a half, so that a row that has slid halfway is paired and then found to be
// ambiguous.
const reach_in_spacings = 0.75

// Sideways, a flag is looked for no more than halfway to the next row.
const reach_in_clearances = 0.5

// Flags that stand almost together still need room for a survey's errors.
const min_reach_meters = 1.0

// This is a quarter of a spacing, so an anchor fits three times better than the next flag would.
const max_anchor_misfit = 1.0 / 3.0

// The median of three anchors outvotes one that was replanted. An anchor that's several times as
// far away as the nearest is on different ice, and has no vote.
const voters = 3
const max_voter_distance_ratio = 3.0

// The rows may have turned by up to 15 degrees against the poles.
const max_turn_sine = 0.26

// Another start has to find this many more flags than all the poles do. Otherwise an end flag that
// was replanted could turn the whole forecast toward itself.
const min_gain = 3

// `leftovers` holds each anchor's movement beyond the drift.
type Field {
  layout: Layout,
  drift: Drift,
  poles: Set<Size>,
  anchors: List<Size>,
  leftovers: Map<Size, Vector>,
}

// `targets` has one for each earlier marker, and `drift` is what they started from.
pub data Forecast { drift: Drift, targets: List<Target> }

// `poles` are the paired poles to start from.
pub fn Forecast.of(pairing: Pairing, layout: Layout, poles: [Size]) -> Forecast {
  require poles.size >= 2

  var best = from_all_poles(pairing, layout, poles)

  // One replanted pole can draw the flags near it onto their neighbors, and the rest then follow.
  // So the flags are also looked for without each pole that's out of step with the others.
  sightings = Sightings.of(pairing)
  for suspect in vetting.suspects(pairing.tracks(poles)) {
    found = best.finds(layout, sightings)
    if count_in(found) == layout.flags.size { break }
    others = poles[..suspect] + poles[suspect + 1..]
    other = Field.of(pairing, layout, drift.fit(pairing.tracks(others)), others).forecast()
    finds = other.finds(layout, sightings)
    rest = pairing.tracks(others) + finds.filter_map(track => track)
    if vetting.is_out_of_step(pairing.track(poles[suspect]), rest)
        and is_better(finds, found, sightings.points.size) {
      best = other
    }
  }

  best
}

// Takes each flag to the sighting that's close to where it was expected, if there is one.
fn Forecast.finds(self, layout: Layout, sightings: Sightings) -> List<Track?> {
  layout.flags.map(flag => {
    sightings.find(@targets[flag]).map(to => Track { from: layout.points[flag], to })
  })
}

// Two flags that found the same sighting count once.
fn count_in(finds: [Track?]) -> Int {
  Set.of(finds.filter_map(find => find.map(track => (track.to.x.bits(), track.to.y.bits())))).size
}

// A pole beyond a rift is out of step too, and leaving that one out finds about as many flags, with
// some left over in both surveys. So a small gain only counts if a survey is all accounted for.
fn is_better(finds: [Track?], so_far: [Track?], sighting_count: Size) -> Bool {
  is_complete = count_in(finds) == min(finds.size, sighting_count)
  count_in(finds) >= count_in(so_far) + min_gain or (is_complete and finds != so_far)
}

fn from_all_poles(pairing: Pairing, layout: Layout, poles: [Size]) -> Forecast {
  var field = Field.of(pairing, layout, drift.fit(pairing.tracks(poles)), poles)

  // Poles that stand close together give a poor rotation, since a meter between them turns the
  // whole runway. So if flags weren't found, the rows' own rotation gets a try.
  anchors_to_win = field.anchors.size + min_gain
  if anchors_to_win <= poles.size + layout.flags.size
      and turned_with_rows(field.drift, layout, Layout.of(pairing.after)) is some(turned) {
    other = Field.of(pairing, layout, turned, poles)
    if other.anchors.size >= anchors_to_win { field = other }
  }

  field.forecast()
}

fn Field.forecast(self) -> Forecast {
  Forecast {
    drift: @drift,
    targets: List.filled_by(@layout.points.size, marker => @target(marker)),
  }
}

// Turns a drift so that the earlier survey's longest row lies along the longest later row that runs
// roughly the same way. Returns none if there are no such rows.
fn turned_with_rows(drift: Drift, earlier: Layout, later: Layout) -> Drift? {
  expected = (try earlier.rows.max_by(row => row.flags.size)).direction.rotate(drift.turn)
  parallel = later.rows.filter(row => expected.cross(row.direction).abs() <= max_turn_sine)
  line = (try parallel.max_by(row => row.flags.size)).direction
  found = if expected.dot(line) < 0.0 { -line } else { line }
  Drift { ..drift, turn: drift.turn.rotate(vec2(expected.dot(found), expected.cross(found))) }
}

// Where the later survey's flags stand.
type Sightings { points: List<Vector>, nearby: Nearby }

fn Sightings.of(pairing: Pairing) -> Sightings {
  points = pairing.after.filter(marker => marker.is_flag()).map(marker => marker.at.vector())
  Sightings { nearby: Nearby.of(points, indexes_where(points, _ => true)), points }
}

// Returns the nearest one that's close enough to be an anchor. This goes by distance, since a long,
// thin target can favor a flag that's further away.
fn Sightings.find(self, target: Target) -> Vector? {
  close = @nearby.around(target.center, max(target.along, target.across))
    .filter(i => target.misfit(@points[i]) <= max_anchor_misfit)
  @points[try close.min_by(i => (distance(target.center, @points[i]), i))]
}

fn Field.of(pairing: Pairing, layout: Layout, drift: Drift, poles: [Size]) -> Field {
  sightings = Sightings.of(pairing)
  var field = Field { layout, drift, poles: Set.of(poles), anchors: [], leftovers: Map() }
  var waiting = layout.flags.map(flag => Waiting { flag, gap: F64.infinity() })
  for pole in poles { field.add_anchor(pole, pairing.track(pole).to, edit waiting) }

  var not_found = List<Size>()
  while waiting.find_min_by(entry => entry.gap) is some(next) {
    flag = waiting.remove(next).flag
    if sightings.find(field.target(flag)) is some(found) {
      // The new anchor changes the forecast along its row, so those flags get another try.
      for other in not_found.filter(other => layout.is_in_line(other, flag)) {
        waiting.push(Waiting { flag: other, gap: F64.infinity() })
      }

      not_found.retain(other => not layout.is_in_line(other, flag))
      field.add_anchor(flag, found, edit waiting)
    } else {
      not_found.push(flag)
    }
  }

  field
}

// A flag that's still to be looked for, and its distance to the nearest anchor.
data Waiting { flag: Size, gap: F64 }

fn Field.add_anchor(edit self, marker: Size, found: Vector, edit waiting: [Waiting]) {
  from = @layout.points[marker]
  @anchors.push(marker)
  @leftovers[marker] = found - @drift.carry(from)
  for edit entry in waiting {
    entry.gap = min(entry.gap, distance(from, @layout.points[entry.flag]))
  }
}

fn Field.target(self, marker: Size) -> Target {
  center = @drift.carry(@layout.points[marker]) + @correction(marker)
  place = @layout.places[marker] else {
    radius = max(reach_in_clearances * @layout.clearances[marker], min_reach_meters)
    return Target { center, direction: vec2(1.0, 0.0), along: radius, across: radius }
  }

  row = @layout.rows[place.row]
  clearance = min(@layout.clearances[marker], row.clearance)
  Target {
    center,
    direction: row.direction.rotate(@drift.turn),
    along: max(reach_in_spacings * @layout.spacing(place), min_reach_meters),
    across: max(reach_in_clearances * clearance, min_reach_meters),
  }
}

// Returns how the ice around a marker moved beyond the drift. The marker itself has no say.
fn Field.correction(self, marker: Size) -> Vector {
  votes = @guides(marker).map(anchor => @leftovers.get(anchor) else panic("each anchor has one"))
  vec2(median(votes.map(vote => vote.x)), median(votes.map(vote => vote.y)))
}

// Returns the anchors to go by. A row can move apart from the next one, so a flag goes by its own
// row's flags and poles if it can.
fn Field.guides(self, marker: Size) -> List<Size> {
  here = @layout.points[marker]
  others = @anchors.filter(anchor => anchor != marker)
  in_line = @short_of_poles(here, others.filter(anchor => @layout.is_in_line(marker, anchor)))
  among = if @is_quorum(in_line) { in_line } else { others }
  nearest = geometry.nearest(@layout.points, here, among, voters)
  max_distance = max_voter_distance_ratio * distance(here, @layout.points[nearest[0]])
  close = nearest.filter(anchor => distance(here, @layout.points[anchor]) <= max_distance)
  if @is_quorum(close) { close } else { nearest }
}

// Leaves out the anchors of a row that have a pole between them and `here`. The crew numbers the
// flags on each side of a rift, so what lies past a pole may be on other ice.
fn Field.short_of_poles(self, here: Vector, anchors: [Size]) -> List<Size> {
  poles = anchors.filter(anchor => @poles.has(anchor)).map(pole => @layout.points[pole])
  anchors.filter(anchor => {
    not poles.any(pole => (pole - here).dot(@layout.points[anchor] - pole) > 0.0)
  })
}

// A pole can be followed alone. A flag can't, or one that was replanted could draw its whole row
// into a guess.
fn Field.is_quorum(self, anchors: [Size]) -> Bool {
  anchors.size >= voters or anchors.any(anchor => @poles.has(anchor))
}
