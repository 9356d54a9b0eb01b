// Works out how the earlier survey's flags are laid out: how far apart they are, and which of them
// stand in rows. The later survey plays no part in this.
import ./geometry { Vector, distance, runs_along }
import ./lanes { Lane }
import ./lists { indexes_where, median }
import ./nearby { Nearby }
import ./spacing
import ./survey { Marker }

// `flags` are indexes into the survey, in order along the row, and `direction` is a unit vector.
// `usual_step` is the median step between them, and `spacing` is the step that they were planted
// at, which is shorter if the row has many gaps. `clearance` is the usual one around this row.
pub data Row { flags: List<Size>, direction: Vector, usual_step: F64, spacing: F64, clearance: F64 }

// Where a flag is in `Layout.rows`, and where it is in that row. Both count from 0.
pub data Place { row: Size, position: Size }

pub data Layout {
  points: List<Vector>,   // each marker's position
  flags: List<Size>,      // the indexes of the markers that aren't poles
  nearby: Nearby,         // the same flags, to search by position
  clearances: List<F64>,  // each marker's distance to the nearest other flag
  usual_clearance: F64,   // their median: often the runway's width or spacing, whichever is less
  lanes: List<Lane?>,     // set for a flag that has a staggered row beside it
  rows: List<Row>,
  places: List<Place?>,  // none for a pole, or for a flag that's in no row
}

pub const min_row_size = 3

// A row may start toward any of this many of a flag's nearest neighbors. The nearest alone won't
// do, since it's often across the runway.
const headings_to_try = 6

// A row carries on across three lost flags, and ends at a longer gap.
const max_gap_in_spacings = 4.5

// How far a flag may be from a row's line and still belong to it, in local clearances.
const corridor_in_clearances = 0.25

// That's too wide to keep staggered rows apart, so those are found first, with a narrower corridor.
const line_corridor_in_clearances = 0.05

// A flag is looked for within half of its row's clearance, which has to stop short of a staggered
// row's line.
const max_clearance_in_widths = 1.5

// A row's heading is taken over this many steps, so that one crooked flag doesn't lead it off.
const heading_steps = 4

// A chain has veered if it has turned by more than about three degrees.
const max_veer_sine = 0.05

pub fn Layout.of(markers: [Marker]) -> Layout {
  require markers.size >= 2

  claim result.has_rows_placed(result.rows.size)

  points = markers.map(marker => marker.at.vector())
  everything = indexes_where(markers, _ => true)
  flags = indexes_where(markers, marker => marker.is_flag())

  // With fewer than two flags, only the poles can give a sense of scale.
  yardsticks = if flags.size >= 2 { flags } else { everything }
  clearances = everything.map(index => clearance(points, index, yardsticks))

  var layout = Layout {
    points,
    flags,
    nearby: Nearby.of(points, flags),
    clearances,
    usual_clearance: median(yardsticks.map(index => clearances[index])),
    lanes: List.filled(markers.size, none),
    rows: [],
    places: List.filled(markers.size, none),
  }

  layout.find_rows()
  for number, row in layout.rows {
    for position, flag in row.flags {
      invariant layout.has_rows_placed(number)  // The earlier rows keep their places.
      invariant every placed in row.flags[..position] { layout.is_placed(placed, number) }

      if layout.places[flag] is not none { panic("no flag is in two rows") }
      layout.places[flag] = Place { row: number, position }
    }
  }

  layout
}

// Whether `places` gives the right row for each flag of the first `count` rows.
pub spec fn Layout.has_rows_placed(self, count: Int) -> Bool {
  every number, row in @rows {
    if number < count {
      every flag in row.flags { @is_placed(flag, number) }
    }
  }
}

pub spec fn Layout.is_placed(self, flag: Size, row: Int) -> Bool {
  @places.get(flag) is some(some(place)) and place.row == row
}

fn clearance(points: [Vector], index: Size, among: [Size]) -> F64 {
  distance(points[index], points[nearest_others(points, index, among, 1)[0]])
}

fn nearest_others(points: [Vector], index: Size, among: [Size], count: Size) -> List<Size> {
  geometry.nearest(points, points[index], among, count + 1).filter(other => other != index)
}

// Returns the distance to a flag's nearer neighbor in its row. If there are gaps on both sides, it
// returns the row's spacing, since flags may have been planted in them again.
pub fn Layout.spacing(self, place: Place) -> F64 {
  row = @rows[place.row]
  beside = row.flags[max(place.position - 1, 0)..min(place.position + 2, row.flags.size)]
  min(clearance(@points, row.flags[place.position], beside), row.spacing)
}

// Whether another marker stands on a flag's row, and within a few spacings of it.
pub fn Layout.is_in_line(self, flag: Size, other: Size) -> Bool {
  place = @places[flag] else return false
  row = @rows[place.row]
  step = @points[other] - @points[flag]
  row.direction.cross(step).abs() <= corridor_in_clearances * row.clearance
    and step.length() <= max_gap_in_spacings * row.usual_step
}

// Sets the lanes and then the rows, which come out in the file's order.
fn Layout.find_rows(edit self) {
  var neighbors = List.filled(@points.size, List<Size>())
  for flag in @flags {
    neighbors[flag] = nearest_others(@points, flag, @flags, headings_to_try)
  }

  near = @flags.flat_map(flag => neighbors[flag].map(other => (flag, other)))
  lines = @choose(@straight_chains(near, line_corridor_in_clearances))
  @lanes = lanes.of(@points, lines, neighbors)

  // The far starts come last, so that a slanting one can't keep a row from starting its own chain.
  far = @flags.flat_map(flag => @off_line(flag, neighbors[flag]).map(other => (flag, other)))
  chains = @choose(@straight_chains(near + far, corridor_in_clearances))
  @rows = chains.map(chain => @row_of(chain)).sorted_by(row => row.flags[0])
}

// Where many flags stand abreast, a flag's nearest are all in one line across the runway. Then this
// returns the nearest off that line, for a row to start toward.
fn Layout.off_line(self, flag: Size, nearest: [Size]) -> List<Size> {
  line = @span([flag, nearest.first() else return []])
  if not nearest.all(other => runs_along(line, @span([flag, other]))) { return [] }
  here = @points[flag]
  aside = @flags.filter(other => other != flag and not runs_along(line, @points[other] - here))
  geometry.nearest(@points, here, aside, headings_to_try)
}

// Finds straight chains, each from a flag toward another. They overlap, and include diagonals.
fn Layout.straight_chains(self, starts: [(Size, Size)], corridor: F64) -> List<List<Size>> {
  var chains = List<List<Size>>(), chains_through = List.filled(@points.size, List<Int>())
  for (flag, neighbor) in starts {
    if @changes_lane(flag, neighbor) { continue }
    if chains_through[flag].any(chain => chains_through[neighbor].has(chain)) { continue }
    for chain in @chains_from(flag, neighbor, corridor) {
      for member in chain { chains_through[member].push(chains.size) }
      chains.push(chain)
    }
  }

  chains
}

// A chain that starts at a slant can merge into a row, and keep that row's flags from starting one
// of their own. So if it has veered by its middle, another is started from there.
fn Layout.chains_from(self, flag: Size, neighbor: Size, corridor: F64) -> List<List<Size>> {
  chain = @chain_from(flag, neighbor, corridor)
  if chain.size < min_row_size { return [chain] }
  middle = chain[chain.size / 2 - 1..chain.size / 2 + 1]
  veer = @span([flag, neighbor]).normalize_or_zero().cross(@span(middle).normalize_or_zero())
  if veer.abs() > max_veer_sine {
    [chain, @chain_from(middle[0], middle[1], corridor)]
  } else {
    [chain]
  }
}

fn Layout.chain_from(self, flag: Size, neighbor: Size, corridor: F64) -> List<Size> {
  step = @points[neighbor] - @points[flag]
  var chain: List<Size> = [flag]
  @extend(edit chain, step, corridor)
  chain.reverse()
  @extend(edit chain, -step, corridor)
  chain
}

// Adds flags to the end of a chain for as long as there's another straight ahead.
fn Layout.extend(self, edit chain: List<Size>, first_step: Vector, corridor: F64) {
  max_gap = max_gap_in_spacings * first_step.length()
  var is_member = List.filled(@points.size, false)
  for member in chain { is_member[member] = true }
  loop {
    last = chain[chain.size - 1]
    end = @points[last]
    back = chain.get(chain.size - 1 - heading_steps)
    heading =
      (if back is some(flag) { end - @points[flag] } else { first_step }).normalize_or_zero()

    // A chain that has just left close flags at a slant mustn't turn into a row with more room.
    room = min(@clearances[last], @clearances[chain.get(chain.size - 2) else last])

    // The widest step that's allowed is 1.12 times as long as it goes forward.
    ahead = @nearby.around(end, 1.2 * max_gap).filter(flag => {
      step = @points[flag] - end
      (forward, sideways) = (heading.dot(step), heading.cross(step).abs())
      2.0 * sideways < forward <= max_gap
        and sideways <= corridor * @local_clearance(min(room, @clearances[flag]))
        and not is_member[flag]
        and not @changes_lane(last, flag)
    })

    next = ahead.min_by(flag => (distance(end, @points[flag]), flag)) else return
    is_member[next] = true
    chain.push(next)
  }
}

fn Layout.changes_lane(self, from: Size, to: Size) -> Bool {
  [from, to].any(flag => @lanes[flag] is some(lane) and lane.is_left_by(@span([from, to])))
}

// Lets the chains with the most flags take them first. Each starts at the end that's listed first.
fn Layout.choose(self, chains: [List<Size>]) -> List<List<Size>> {
  var chosen = List<List<Size>>(), is_taken = List.filled(@points.size, false)
  for chain in chains.sorted_by(chain => (-chain.size, @span(chain).length())) {
    var flags = chain.filter(flag => not is_taken[flag])
    if flags.size < min_row_size { continue }
    if flags[0] > flags[flags.size - 1] { flags.reverse() }
    for flag in flags { is_taken[flag] = true }
    chosen.push(flags)
  }

  chosen
}

fn Layout.row_of(self, flags: [Size]) -> Row {
  steps = List.filled_by(flags.size - 1, first => @span(flags[first..first + 2]).length())
  Row {
    flags: copy flags,
    direction: @span(flags).normalize_or_zero(),
    usual_step: median(steps),
    spacing: spacing.of_steps(steps),
    clearance: @row_clearance(flags),
  }
}

fn Layout.row_clearance(self, flags: [Size]) -> F64 {
  usual = @local_clearance(median(flags.map(flag => @clearances[flag])))
  median(flags.map(flag => {
    @lanes[flag].map(lane => min(max_clearance_in_widths * lane.width, usual)) else usual
  }))
}

// Close flags, as at a threshold, can outnumber the runway's own and set the usual clearance. So
// flags that have more room than that go by their own.
fn Layout.local_clearance(self, own: F64) -> F64 { max(own, @usual_clearance) }

fn Layout.span(self, chain: [Size]) -> Vector { @points[chain[chain.size - 1]] - @points[chain[0]] }
