// Measures how the distances between neighbors changed. Each length is taken within one survey, so
// the fitted drift plays no part, and an error in that fit can't show up as strain.
import ./geometry { Length, is_root, squared_distance }
import ./limits { Limits }
import ./neighbors { Neighbors }
import ./pairing { Pairing }
import ./rigid { Motion }

// The distance between two neighbors in each survey, in millimeters.
pub data Link { ends: Neighbors, before: Length, after: Length }

// Whether both ends are paired, and the lengths are theirs to the millimeter.
pub spec fn Link.is_measured_in(self, pairing: Pairing) -> Bool {
  (first, second) = (@ends.first, @ends.second)
  pairing.partners.get(first) is some(some(first_later))
    and pairing.partners.get(second) is some(some(second_later))
    and is_root(@before, squared_distance(pairing.before[first].at, pairing.before[second].at))
    and is_root(
      @after,
      squared_distance(pairing.after[first_later].at, pairing.after[second_later].at),
    )
}

pub fn measure(pairing: Pairing, ends: Neighbors) -> Link {
  spec a = pairing.before[ends.first].at
  spec b = pairing.before[ends.second].at
  spec a2 = pairing.later(ends.first).at
  spec b2 = pairing.later(ends.second).at
  claim result.ends == ends and result.is_measured_in(pairing)
  claim is_root(result.before, squared_distance(a, b))
  claim is_root(result.after, squared_distance(a2, b2))

  // If the two markers were only shifted and rotated, no limits at all will call that strain.
  claim every motion: Motion {
    if motion.takes(a, a2) and motion.takes(b, b2) {
      every limits: Limits { not result.is_unusual(limits) }
    }
  }

  before = pairing.before[ends.first].at.length_to(pairing.before[ends.second].at)
  after = pairing.later(ends.first).at.length_to(pairing.later(ends.second).at)
  prove every motion: Motion {
    if motion.takes(a, a2) and motion.takes(b, b2) { (after - before).abs() <= 3 }
  } by {
    rigid.keeps_length(motion, a, b, a2, b2, before, after)
  }

  Link { ends, before, after }
}

pub fn Link.change(self) -> Int { @after - @before }

// The change as a percentage. No two markers of a survey coincide, so `before` isn't 0.
pub fn Link.percent(self) -> F64 { 100.0 * F64(@change()) / F64(@before) }

// Whether the change is over the strain limit even after allowing for the surveys' errors.
pub fn Link.is_unusual(self, limits: Limits) -> Bool {
  claim result
    == ((@after - @before).abs() * 1_000_000
      > limits.noise.units * 1_000_000 + @before * limits.strain.units)

  beyond_noise = i128(@change().abs()) - limits.noise.units
  beyond_noise * 1_000_000 > i128(@before) * limits.strain.units
}

// Links that follow one another along a row, and either all grew or all shrank. A link that isn't
// along a row is a stretch by itself.
pub data Stretch { links: List<Link> }

pub fn unusual_stretches(links: [Link], limits: Limits) -> List<Stretch> {
  // Every unusual link is reported, once, and no other is.
  claim result.flat_map(stretch => stretch.links) == links.filter(link => link.is_unusual(limits))
  claim every stretch in result { not stretch.links.is_empty() }

  var stretches = List<Stretch>()
  for at, link in links {
    invariant stretches.flat_map(stretch => stretch.links)
      == links[..at].filter(link => link.is_unusual(limits))

    if not link.is_unusual(limits) { continue }
    if stretches.last()?.links.last() is some(previous) and link.continues(previous) {
      stretches[stretches.size - 1].links.push(link)
    } else {
      stretches.push(Stretch { links: [link] })
    }
  }

  stretches
}

fn Link.continues(self, previous: Link) -> Bool {
  @ends.row is not none
    and @ends.row == previous.ends.row
    and @ends.first == previous.ends.second
    and @change().sign() == previous.change().sign()
}
