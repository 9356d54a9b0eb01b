// Records which marker of the earlier survey is which marker of the later one.
import ./geometry { Vector }
import ./lists { indexes_where }
import ./survey { Marker }

// Markers are named by their indexes in `before` and `after`. `partners` has an entry for each
// earlier marker, and `owners` has one for each later marker.
pub type Pairing {
  pub readonly before: List<Marker>,
  pub readonly after: List<Marker>,
  pub readonly partners: List<Size?>,
  pub readonly owners: List<Size?>,
}

// Pairs each pole with the one that has its number, and leaves the flags unpaired.
pub fn Pairing.of_poles(before: [Marker], after: [Marker]) -> Pairing {
  var pairing = Pairing {
    before: copy before,
    after: copy after,
    partners: List.filled(before.size, none),
    owners: List.filled(after.size, none),
  }

  for earlier, marker in before {
    if marker.is_flag() { continue }
    if after.find_where(other => other.pole == marker.pole) is some(later) {
      _ = pairing.join(earlier, later)
    }
  }

  pairing
}

// Gives an unpaired earlier marker a partner. Returns the marker that this displaces, if any.
pub fn Pairing.join(edit self, earlier: Size, later: Size) -> Size? {
  displaced = @owners[later]
  if displaced is some(owner) { @partners[owner] = none }
  @partners[earlier] = later
  @owners[later] = earlier
  displaced
}

// Returns the indexes of the earlier markers that have a partner.
pub fn Pairing.paired(self) -> List<Size> {
  indexes_where(@partners, partner => partner is not none)
}

// Returns the indexes of the earlier markers that have none.
pub fn Pairing.missing(self) -> List<Size> { indexes_where(@partners, partner => partner is none) }

// Returns the indexes of the later markers that weren't in the earlier survey.
pub fn Pairing.added(self) -> List<Size> { indexes_where(@owners, owner => owner is none) }

// Where one marker stood in each survey.
pub data Track { from: Vector, to: Vector }

pub fn Pairing.tracks(self, markers: [Size]) -> List<Track> {
  markers.map(marker => @track(marker))
}

pub fn Pairing.track(self, earlier: Size) -> Track {
  Track { from: @before[earlier].at.vector(), to: @later(earlier).at.vector() }
}

// Returns a paired marker as the later survey found it.
pub fn Pairing.later(self, earlier: Size) -> Marker {
  @after[@partners[earlier] else panic("the marker is paired")]
}
