// Finds lengths that turned against those around them, as they do where the ice slipped sideways.
// Only differences between turns count, so the fitted drift plays no part.
import ./limits { Limits }
import ./pairing { Pairing }
import ./strain { Link }
import ./turns { Turn }

// `meters` is positive to the left. A slip of zero is never unusual.
pub data Slip { meters: F64, is_unusual: Bool }

pub fn Slip.is_to_left(self) -> Bool { @meters > 0.0 }

// Returns each link's slip, or none if it has no references. Each row's links must be together and
// in order.
pub fn measure(links: [Link], pairing: Pairing, limits: Limits) -> List<Slip?> {
  turns = links.map(link => Turn.of(link, pairing))
  at_markers = row_links_by_marker(links)
  List.filled_by(links.size, i => {
    slip_of(turns[i], references(links, i, at_markers).map(other => turns[other]), limits)
  })
}

fn slip_of(turn: Turn, references: [Turn], limits: Limits) -> Slip? {
  way = turn.way_from(try references.first())
  if way == 0 or references.any(reference => turn.way_from(reference) != way) {
    return Slip { meters: 0.0, is_unusual: false }
  }

  offsets = references.map(reference => turn.offset_from(reference))
  Slip {
    meters: offsets.min_by(offset => offset.abs()) else panic("there's a reference"),
    is_unusual: references.all(reference => turn.is_far_from(reference, limits)),
  }
}

// Returns the indexes of the links that link `i` is compared with.
fn references(links: [Link], i: Size, at_markers: Map<Size, List<Size>>) -> List<Size> {
  ends = links[i].ends
  row = ends.row
    else return (at_markers.get(ends.first) else []) + (at_markers.get(ends.second) else [])

  is_inner = is_along(links, i - 1, row) and is_along(links, i + 1, row)
  nearby: List<Int> = if is_inner { [i - 1, i + 1] } else { [i - 2, i - 1, i + 1, i + 2] }
  nearby.filter(other => is_along(links, other, row)).map(other => Size(other))
}

fn is_along(links: [Link], i: Int, row: Size) -> Bool {
  links.get(i) is some(link) and link.ends.row == row
}

// Returns the indexes of the links along a row that each marker is an end of.
fn row_links_by_marker(links: [Link]) -> Map<Size, List<Size>> {
  var found = Map<Size, List<Size>>()
  for i, link in links {
    if link.ends.row is none { continue }
    found.get_or_insert(link.ends.first, []).push(i)
    found.get_or_insert(link.ends.second, []).push(i)
  }

  found
}
