// Gathers the unusual slips into the places to inspect. Where one row slid past another, every
// length between them slips, and those are one place.
import ./layout { Layout, Place }
import ./lists { indexes_where }
import ./slip { Slip }
import ./strain { Link }

// Indexes of links, in rising order. There's just one, or else they're consecutive ones between the
// same two rows, and all slipped the same way.
pub data Zone { links: List<Size> }

// `slips` has one for each link. The zones come in the order of their earliest links.
pub fn find(links: [Link], slips: [Slip?], layout: Layout) -> List<Zone> {
  claim every i: Size {
    is_listed(i, result) == (i < slips.size and slip.is_unusual(slips[i]))
  }

  claim every zone in result { not zone.links.is_empty() }

  leaders = leaders_of(links, slips, layout)
  unusual = indexes_where(slips, slip => slip is some(found) and found.is_unusual)
  prove every i: Size {
    unusual.has(i) == (i < slips.size and slip.is_unusual(slips[i]))
  }

  groups = unusual.group_by(i => leaders[i])
  groups.values().map(members => Zone { links: members })
}

pub spec fn is_listed(link: Size, zones: [Zone]) -> Bool {
  any zone in zones { zone.links.has(link) }
}

// Gives each link the index of the one that starts its zone.
fn leaders_of(links: [Link], slips: [Slip?], layout: Layout) -> List<Size> {
  var crossings = List<(Size, Crossing)>()
  for i, link in links {
    if Crossing.of(link, layout) is some(crossing) { crossings.push((i, crossing)) }
  }

  crossings.sort_by(
    ((_, crossing)) => (crossing.rows(), crossing.low.position, crossing.high.position)
  )
  var leaders = List.filled_by(links.size, i => Size(i))
  for at in 1..crossings.size {
    ((previous, behind), (i, here)) = (crossings[at - 1], crossings[at])
    if behind.rows() == here.rows() and slipped_alike(slips[previous], slips[i]) {
      leaders[i] = leaders[previous]
    }
  }

  leaders
}

fn slipped_alike(a: Slip?, b: Slip?) -> Bool {
  (some(one), some(other)) = (a, b) else return false
  one.is_unusual and other.is_unusual and one.is_to_left() == other.is_to_left()
}

// The ends of a length that joins two rows. `low` is in the lower-numbered one.
pub data Crossing { low: Place, high: Place }

pub fn Crossing.of(link: Link, layout: Layout) -> Crossing? {
  (a, b) = (try layout.places[link.ends.first], try layout.places[link.ends.second])
  if a.row == b.row { return none }
  if a.row < b.row { Crossing { low: a, high: b } } else { Crossing { low: b, high: a } }
}

fn Crossing.rows(self) -> (Size, Size) { (@low.row, @high.row) }
