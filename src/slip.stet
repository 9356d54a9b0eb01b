// Finds lengths that turned against those around them, as they do where the ice slipped sideways.
// Only differences between turns count, so the fitted drift plays no part.
import ./limits { Limits }
import ./pairing { Pairing }
import ./rigid { Motion }
import ./strain { Link }
import ./turns { ExactTurn, Turn, exact_offset, exact_turn, is_over_limits }

// `meters` is positive to the left. A slip of zero is never unusual.
pub data Slip { meters: F64, is_unusual: Bool }

pub fn Slip.is_to_left(self) -> Bool { @meters > 0.0 }

// Returns each link's slip, or none if it has no references. Each row's links must be together and
// in order.
pub fn measure(links: [Link], pairing: Pairing, limits: Limits) -> List<Slip?> {
  claim result.size == links.size
  claim every i in 0..links.size {
    is_unusual(result[i]) == has_slipped(links, i, pairing, limits)
  }

  turns = links.map(link => Turn.of(link, pairing))
  at_markers = row_links_by_marker(links)
  var slips = List<Slip?>()
  for i in 0..links.size {
    invariant slips.size == i
    invariant every done in 0..i {
      is_unusual(slips[done]) == has_slipped(links, done, pairing, limits)
    }

    found = slip_of(turns, i, references(links, i, at_markers), limits)
    prove is_unusual(found) == has_slipped(links, i, pairing, limits)
    slips.push(found)
  }

  slips
}

fn slip_of(turns: [Turn], i: Size, others: [Size], limits: Limits) -> Slip? {
  require i < turns.size, others.all(other => other < turns.size)

  spec own = turns[i].exact()
  spec is_left = every other in others { is_off_by(own, turns[other].exact(), 1, limits) }
  spec is_right = every other in others { is_off_by(own, turns[other].exact(), -1, limits) }
  claim is_unusual(result) == (not others.is_empty() and (is_left or is_right))

  turn = turns[i]
  way = turn.way_from(turns[try others.first()])
  if way == 0 or others.any(other => turn.way_from(turns[other]) != way) {
    return Slip { meters: 0.0, is_unusual: false }
  }

  offsets = others.map(other => turn.offset_from(turns[other]))
  Slip {
    meters: offsets.min_by(offset => offset.abs()) else panic("there's a reference"),
    is_unusual: others.all(other => turn.is_far_from(turns[other], limits)),
  }
}

// Returns the indexes of the links that link `i` is compared with.
fn references(links: [Link], i: Size, at_markers: Map<Size, List<Size>>) -> List<Size> {
  proved require i < links.size and lists_row_links(at_markers, links, links.size)

  claim every other in result { other < links.size }
  claim every other in 0..links.size { result.has(other) == is_reference(links, i, other) }

  ends = links[i].ends
  row = ends.row
    else return (at_markers.get(ends.first) else []) + (at_markers.get(ends.second) else [])

  is_inner = is_along(links, i - 1, row) and is_along(links, i + 1, row)
  nearby: List<Int> = if is_inner { [i - 1, i + 1] } else { [i - 2, i - 1, i + 1, i + 2] }
  nearby.filter(other => is_along(links, other, row)).map(other => Size(other))
}

fn is_along(links: [Link], i: Int, row: Size) -> Bool {
  links.get(i) is some(link) and link.ends.row == row
}

// Returns the indexes of the links along a row that each marker is an end of.
fn row_links_by_marker(links: [Link]) -> Map<Size, List<Size>> {
  claim lists_row_links(result, links, links.size)

  var found = Map<Size, List<Size>>()
  for i, link in links {
    invariant lists_row_links(found, links, i)

    if link.ends.row is none { continue }
    found.get_or_insert(link.ends.first, []).push(i)
    found.get_or_insert(link.ends.second, []).push(i)
  }

  found
}

spec fn lists_row_links(at_markers: Map<Size, List<Size>>, links: [Link], count: Int) -> Bool {
  every marker: Size, i: Size {
    (at_markers.get(marker) is some(listed) and listed.has(i))
      == (i < count and links.get(i) is some(link) and ends_row_link(marker, link))
  }
}

spec fn ends_row_link(marker: Size, link: Link) -> Bool {
  link.ends.row is not none and (link.ends.first == marker or link.ends.second == marker)
}

pub spec fn is_unusual(slip: Slip?) -> Bool { slip is some(found) and found.is_unusual }

// Whether link `i` has references, and its offsets from them all go one way and are over the
// limits.
pub spec fn has_slipped(links: [Link], i: Int, pairing: Pairing, limits: Limits) -> Bool {
  any other in 0..links.size { is_reference(links, i, other) }
    and (is_off(links, i, 1, pairing, limits) or is_off(links, i, -1, pairing, limits))
}

spec fn is_off(links: [Link], i: Int, way: Int, pairing: Pairing, limits: Limits) -> Bool {
  every other in 0..links.size {
    if is_reference(links, i, other) {
      is_off_by(exact_turn(links[i], pairing), exact_turn(links[other], pairing), way, limits)
    }
  }
}

spec fn is_off_by(turn: ExactTurn, reference: ExactTurn, way: Int, limits: Limits) -> Bool {
  exact_offset(turn, reference).sign() == way and is_over_limits(turn, reference, limits)
}

spec fn is_reference(links: [Link], i: Int, other: Int) -> Bool {
  (some(link), some(reference)) = (links.get(i), links.get(other)) else return false
  row = link.ends.row else return ends_row_link(link.ends.first, reference)
    or ends_row_link(link.ends.second, reference)

  is_at_end = links.get(i - 1)?.ends.row != row or links.get(i + 1)?.ends.row != row
  reference.ends.row == row and 1 <= (other - i).abs() <= if is_at_end { 2 } else { 1 }
}

pub proof fn has_not_slipped(
  motion: Motion,
  links: [Link],
  i: Int,
  pairing: Pairing,
  limits: Limits,
) {
  require motion.carries(pairing), every link in links { link.is_measured_in(pairing) }

  claim not has_slipped(links, i, pairing, limits)

  if 0 <= i < links.size {
    prove every other in 0..links.size {
      not is_over_limits(exact_turn(links[i], pairing), exact_turn(links[other], pairing), limits)
    } by {
      turns.turn_alike(motion, links[i], links[other], pairing, limits)
    }
  }
}
