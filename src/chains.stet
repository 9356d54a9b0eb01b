// Follows chains of flags, and chooses the lines or the rows among them. layout.stet explains those
// words.
import ./geometry { Vector, distance, runs_along }
import ./lanes { Lane }
import ./nearby { Nearby }
import ./site { Site, nearest_others }

pub const min_row_size = 3

// A row may start toward any of this many of a flag's nearest neighbors. The nearest alone won't
// do, since it's often across the runway.
const headings_to_try = 6

// A row carries on across three lost flags, and ends at a longer gap.
pub const max_gap_in_spacings = 4.5

// How far a flag may be from straight ahead and still join a row, in local clearances.
pub const corridor_in_clearances = 0.25

// That's too wide to keep staggered rows apart, so a line has a narrower corridor.
const line_corridor_in_clearances = 0.05

// A row's heading is taken over this many steps, so that one crooked flag doesn't lead it off.
const heading_steps = 4

// A chain has veered if it has turned by more than about three degrees.
const max_veer_sine = 0.05

// What a search is for. Rows keep to each flag's lane. Lines don't, since the lanes come from them.
type Goal = lines | rows([Lane?])

type Search { site: read Site, nearby: Nearby, goal: Goal }

// Returns each flag's nearest flags, and none for a pole.
pub fn nearest_flags(site: Site) -> List<List<Size>> {
  var nearest = List.filled(site.points.size, List<Size>())
  for flag in site.flags {
    nearest[flag] = nearest_others(site.points, flag, site.flags, headings_to_try)
  }

  nearest
}

// Returns the flags of each line. `nearest` is from `nearest_flags`.
pub fn lines(site: Site, nearest: [List<Size>]) -> List<List<Size>> {
  find(site, :lines, starts_toward(site, flag => nearest[flag]))
}

// Returns the flags of each row. `flag_lanes` has an entry for each marker.
pub fn rows(site: Site, nearest: [List<Size>], flag_lanes: [Lane?]) -> List<List<Size>> {
  near = starts_toward(site, flag => nearest[flag])
  far = starts_toward(site, flag => nearest_aside(site, flag, nearest[flag]))

  // The far starts come last, so that a slanting one can't keep a row from starting its own chain.
  find(site, :rows(flag_lanes), near + far)
}

// A start is a flag, and another that its chain sets out toward.
fn starts_toward(site: Site, others: fn(Size) -> List<Size>) -> List<(Size, Size)> {
  site.flags.flat_map(flag => others(flag).map(other => (flag, other)))
}

// Where many flags stand abreast, a flag's nearest all lie straight across the runway. Then this
// returns the nearest that lie some other way, for a row to start toward.
fn nearest_aside(site: Site, flag: Size, nearest: [Size]) -> List<Size> {
  abreast = site.span([flag, nearest.first() else return []])
  if not nearest.all(other => runs_along(abreast, site.span([flag, other]))) { return [] }
  here = site.points[flag]
  aside =
    site.flags.filter(other => other != flag and not runs_along(abreast, site.points[other] - here))
  geometry.nearest(site.points, here, aside, headings_to_try)
}

fn find(site: Site, goal: Goal, starts: [(Size, Size)]) -> List<List<Size>> {
  search = Search { site, nearby: Nearby.of(site.points, site.flags), goal }
  search.choose(search.all_chains(starts))
}

// Follows a chain from each start, unless its two flags are already in one.
fn Search.all_chains(self, starts: [(Size, Size)]) -> List<List<Size>> {
  var chains = List<List<Size>>(), chains_through = List.filled(@site.points.size, List<Int>())
  for (flag, neighbor) in starts {
    if @changes_lane(flag, neighbor) { continue }
    if chains_through[flag].any(chain => chains_through[neighbor].has(chain)) { continue }
    for chain in @chains_from(flag, neighbor) {
      for member in chain { chains_through[member].push(chains.size) }
      chains.push(chain)
    }
  }

  chains
}

// A chain that starts at a slant can merge into a row, and keep that row's flags from starting one
// of their own. So if it has veered by its middle, another is started from there.
fn Search.chains_from(self, flag: Size, neighbor: Size) -> List<List<Size>> {
  chain = @chain_from(flag, neighbor)
  if chain.size < min_row_size { return [chain] }
  middle = chain[chain.size / 2 - 1..chain.size / 2 + 1]
  veer =
    @site.span([flag, neighbor]).normalize_or_zero().cross(@site.span(middle).normalize_or_zero())
  if veer.abs() > max_veer_sine { [chain, @chain_from(middle[0], middle[1])] } else { [chain] }
}

fn Search.chain_from(self, flag: Size, neighbor: Size) -> List<Size> {
  step = @site.points[neighbor] - @site.points[flag]
  var chain: List<Size> = [flag]
  @extend(edit chain, step)
  chain.reverse()
  @extend(edit chain, -step)
  chain
}

// Adds flags to the end of a chain for as long as there's another straight ahead.
fn Search.extend(self, edit chain: List<Size>, first_step: Vector) {
  max_gap = max_gap_in_spacings * first_step.length()
  var is_member = List.filled(@site.points.size, false)
  for member in chain { is_member[member] = true }
  loop {
    last = chain[chain.size - 1]
    end = @site.points[last]
    back = chain.get(chain.size - 1 - heading_steps)
    heading =
      (if back is some(flag) { end - @site.points[flag] } else { first_step }).normalize_or_zero()

    // A chain that has just left close flags at a slant mustn't turn into a row with more room.
    room = min(@site.clearances[last], @site.clearances[chain.get(chain.size - 2) else last])

    // The widest step that's allowed is 1.12 times as long as it goes forward.
    ahead = @nearby.around(end, 1.2 * max_gap).filter(flag => {
      step = @site.points[flag] - end
      (forward, sideways) = (heading.dot(step), heading.cross(step).abs())
      2.0 * sideways < forward <= max_gap
        and sideways <= @corridor() * @site.local_clearance(min(room, @site.clearances[flag]))
        and not is_member[flag]
        and not @changes_lane(last, flag)
    })

    next = ahead.min_by(flag => (distance(end, @site.points[flag]), flag)) else return
    is_member[next] = true
    chain.push(next)
  }
}

fn Search.corridor(self) -> F64 {
  match @goal {
    :lines => line_corridor_in_clearances
    :rows(_) => corridor_in_clearances
  }
}

fn Search.changes_lane(self, from: Size, to: Size) -> Bool {
  :rows(flag_lanes) = @goal else return false
  [from, to].any(flag => flag_lanes[flag] is some(lane) and lane.is_left_by(@site.span([from, to])))
}

// Lets the chains with the most flags take them first. Each starts at the end that's listed first.
fn Search.choose(self, chains: [List<Size>]) -> List<List<Size>> {
  var chosen = List<List<Size>>(), is_taken = List.filled(@site.points.size, false)
  for chain in chains.sorted_by(chain => (-chain.size, @site.span(chain).length())) {
    var flags = chain.filter(flag => not is_taken[flag])
    if flags.size < min_row_size { continue }
    if flags[0] > flags[flags.size - 1] { flags.reverse() }
    for flag in flags { is_taken[flag] = true }
    chosen.push(flags)
  }

  chosen
}
