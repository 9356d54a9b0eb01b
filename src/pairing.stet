// Records which marker of the earlier survey is which marker of the later one.
import ./geometry { Vector }
import ./lists { indexes_where }
import ./survey { Marker, has_distinct_poles }

// Markers are named by their indexes in `before` and `after`. `partners` has an entry for each
// earlier marker, and `owners` has one for each later marker.
pub type Pairing {
  pub readonly before: List<Marker>,
  pub readonly after: List<Marker>,
  pub readonly partners: List<Size?>,
  pub readonly owners: List<Size?>,
}
  claim @partners.size == @before.size and @owners.size == @after.size

  // The two lists mirror each other, so the pairing is one to one.
  claim every earlier, partner in @partners {
    if partner is some(later) { later < @owners.size and @owners[later] == earlier }
  }
  claim every later, owner in @owners {
    if owner is some(earlier) { earlier < @partners.size and @partners[earlier] == later }
  }

  // A pole pairs only with its own number, and a flag only with a flag.
  claim every earlier, partner in @partners {
    if partner is some(later) { @before[earlier].pole == @after[later].pole }
  }

// The harm that those claims rule out: one marker being taken for two.
pub proof fn no_marker_is_shared(pairing: Pairing, a: Size, b: Size) {
  require a < pairing.before.size, b < pairing.before.size, a != b

  claim pairing.partners[a] is none or pairing.partners[a] != pairing.partners[b]
}

// Pairs each pole with the one that has its number, and leaves the flags unpaired.
pub fn Pairing.of_poles(before: [Marker], after: [Marker]) -> Pairing {
  claim result.before == before and result.after == after
  claim if has_distinct_poles(before) { result.has_poles_paired(before.size) }
  claim every earlier, marker in before {
    if marker.pole is none { result.partners[earlier] is none }
  }

  var pairing = Pairing {
    before: copy before,
    after: copy after,
    partners: List.filled(before.size, none),
    owners: List.filled(after.size, none),
  }

  for earlier, marker in before {
    if marker.is_flag() { continue }
    if after.find_where(other => other.pole == marker.pole) is some(later) {
      _ = pairing.join(earlier, later)
    }
  }

  pairing
}

// Whether each pole among the first `count` earlier markers is paired, if its number was found
// again.
pub spec fn Pairing.has_poles_paired(self, count: Int) -> Bool {
  every earlier, marker in @before {
    if earlier < count
        and marker.pole is not none
        and any other in @after { other.pole == marker.pole } {
      @partners[earlier] is not none
    }
  }
}

// Gives an unpaired earlier marker a partner. Returns the marker that this displaces, if any.
pub fn Pairing.join(edit self, earlier: Size, later: Size) -> Size? {
  require @partners[earlier] is none, @before[earlier].pole == @after[later].pole

  claim identical(@before, old @before) and identical(@after, old @after)
  claim @partners[earlier] == later and result == (old @owners)[later]
  claim every other in 0..@partners.size {
    if other != earlier {
      @partners[other] == if result == other { none } else { (old @partners)[other] }
    }
  }

  displaced = @owners[later]
  if displaced is some(owner) { @partners[owner] = none }
  @partners[earlier] = later
  @owners[later] = earlier
  displaced
}

// Returns the indexes of the earlier markers that have a partner.
pub fn Pairing.paired(self) -> List<Size> {
  claim every earlier: Size {
    result.has(earlier) == (@partners.get(earlier) is some(some(_)))
  }

  indexes_where(@partners, partner => partner is not none)
}

// Returns the indexes of the earlier markers that have none.
pub fn Pairing.missing(self) -> List<Size> {
  claim every earlier in 0..@before.size { result.has(earlier) == (@partners[earlier] is none) }
  claim every earlier in result { earlier < @before.size }

  indexes_where(@partners, partner => partner is none)
}

// Returns the indexes of the later markers that weren't in the earlier survey.
pub fn Pairing.added(self) -> List<Size> {
  claim every later in 0..@after.size { result.has(later) == (@owners[later] is none) }
  claim every later in result { later < @after.size }

  indexes_where(@owners, owner => owner is none)
}

// Where one marker stood in each survey.
pub data Track { from: Vector, to: Vector }

pub fn Pairing.tracks(self, markers: [Size]) -> List<Track> {
  markers.map(marker => @track(marker))
}

pub fn Pairing.track(self, earlier: Size) -> Track {
  Track { from: @before[earlier].at.vector(), to: @later(earlier).at.vector() }
}

// Returns a paired marker as the later survey found it.
pub fn Pairing.later(self, earlier: Size) -> Marker {
  claim @partners[earlier] is some(later) and result == @after[later]

  @after[@partners[earlier] else panic("the marker is paired")]
}
