// Follows the ice's movement from flag to flag.
//
// The drift alone isn't enough, since a small strain adds up to more than a flag's spacing over a
// long runway. So this works outward from the poles. A flag that's found close to where it was
// expected becomes an anchor, and corrects what's expected of the flags beyond it.
import vectors { vec2 }
import ./drift { Drift }
import ./geometry { Vector, distance }
import ./layout { Layout }
import ./lists { median }
import ./pairing { Pairing }
import ./reach { Target }
import ./sightings { Sightings }

// The median of three anchors outvotes one that was replanted. An anchor that's several times as
// far away as the nearest is on different ice, and has no vote.
const voters = 3
const max_voter_distance_ratio = 3.0

// `leftovers` holds each anchor's movement beyond the drift.
pub type Field {
  layout: read Layout,
  pub readonly drift: Drift,
  poles: Set<Size>,
  anchors: List<Size>,
  leftovers: Map<Size, Vector>,
}

// Starts from `drift`, with `poles` as the first anchors.
pub fn Field.of(
  pairing: Pairing,
  layout: Layout,
  sightings: Sightings,
  drift: Drift,
  poles: [Size],
) -> Field {
  var field = Field { layout, drift, poles: Set.of(poles), anchors: [], leftovers: Map() }
  var waiting = layout.flags.map(flag => Waiting { flag, gap: F64.infinity() })
  for pole in poles { field.add_anchor(pole, pairing.track(pole).to, edit waiting) }

  var not_found = List<Size>()
  while waiting.find_min_by(entry => entry.gap) is some(next) {
    flag = waiting.remove(next).flag
    if sightings.find(field.target(flag)) is some(found) {
      // The new anchor changes the forecast along its row, so those flags get another try.
      for other in not_found.filter(other => layout.is_in_line(other, flag)) {
        waiting.push(Waiting { flag: other, gap: F64.infinity() })
      }

      not_found.retain(other => not layout.is_in_line(other, flag))
      field.add_anchor(flag, found, edit waiting)
    } else {
      not_found.push(flag)
    }
  }

  field
}

// A flag that's still to be looked for, and its distance to the nearest anchor.
data Waiting { flag: Size, gap: F64 }

fn Field.add_anchor(edit self, marker: Size, found: Vector, edit waiting: [Waiting]) {
  from = @layout.points[marker]
  @anchors.push(marker)
  @leftovers[marker] = found - @drift.carry(from)
  for edit entry in waiting {
    entry.gap = min(entry.gap, distance(from, @layout.points[entry.flag]))
  }
}

pub fn Field.anchored_flag_count(self) -> Int { @anchors.size - @poles.size }

// Returns a target for each earlier marker.
pub fn Field.targets(self) -> List<Target> {
  List.filled_by(@layout.points.size, marker => @target(marker))
}

fn Field.target(self, marker: Size) -> Target {
  center = @drift.carry(@layout.points[marker]) + @correction(marker)
  Target.of(marker, center, @layout, @drift.turn)
}

// Returns how the ice around a marker moved beyond the drift. The marker itself has no say.
fn Field.correction(self, marker: Size) -> Vector {
  votes = @guides(marker).map(anchor => @leftovers.get(anchor) else panic("each anchor has one"))
  vec2(median(votes.map(vote => vote.x)), median(votes.map(vote => vote.y)))
}

// Returns the anchors to go by. A row can move apart from the next one, so a flag goes by its own
// row's flags and poles if it can.
fn Field.guides(self, marker: Size) -> List<Size> {
  here = @layout.points[marker]
  others = @anchors.filter(anchor => anchor != marker)
  in_line = @short_of_poles(here, others.filter(anchor => @layout.is_in_line(marker, anchor)))
  among = if @is_quorum(in_line) { in_line } else { others }
  nearest = geometry.nearest(@layout.points, here, among, voters)
  max_distance = max_voter_distance_ratio * distance(here, @layout.points[nearest[0]])
  close = nearest.filter(anchor => distance(here, @layout.points[anchor]) <= max_distance)
  if @is_quorum(close) { close } else { nearest }
}

// Leaves out the anchors of a row that have a pole between them and `here`. The crew numbers the
// flags on each side of a rift, so what lies past a pole may be on other ice.
fn Field.short_of_poles(self, here: Vector, anchors: [Size]) -> List<Size> {
  poles = anchors.filter(anchor => @poles.has(anchor)).map(pole => @layout.points[pole])
  anchors.filter(anchor => {
    not poles.any(pole => (pole - here).dot(@layout.points[anchor] - pole) > 0.0)
  })
}

// A pole can be followed alone. A flag can't, or one that was replanted could draw its whole row
// into a guess.
fn Field.is_quorum(self, anchors: [Size]) -> Bool {
  anchors.size >= voters or anchors.any(anchor => @poles.has(anchor))
}
