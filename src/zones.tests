import random
import ./comparison
import ./neighbors { Neighbors }
import ./runways { nudged, runway }

test "rows that slid past one another are a zone for each two, however the file is ordered" (
  seed: u16,
) {
  before = runway(rows: 3, flags: 8).filter(marker => marker.is_flag() or marker.at.north < 0)
  var rng = random.new(seed), listed = copy before
  rng.shuffle(edit listed)
  compared = comparison.compare(listed, nudged(before, 8, 16, 2.4, 0.0))
  expect compared.zones.map(zone => zone.links.size) == [8, 8]
}

type Flag = Int where 0 <= it < 14  // The last two are poles.
type Finding = left | right | small | unmeasured

fn slip_for(finding: Finding) -> Slip? {
  match finding {
    :left => Slip { meters: 2.0, is_unusual: true }
    :right => Slip { meters: -2.0, is_unusual: true }
    :small => Slip { meters: 0.1, is_unusual: false }
    :unmeasured => none
  }
}

// Returns the two rows that a link joins, and then its flag in each. Each row has four flags.
fn model_order(link: Link) -> (Int, Int, Int, Int)? {
  (low, high) = (min(link.ends.first, link.ends.second), max(link.ends.first, link.ends.second))
  if high >= 12 or low / 4 == high / 4 { none } else { (low / 4, high / 4, low, high) }
}

// Whether two links join the same rows, and they and all between them slipped one way.
fn model_is_same_zone(links: [Link], findings: [Finding], a: Size, b: Size) -> Bool {
  (some(one), some(other)) = (model_order(links[a]), model_order(links[b])) else return a == b
  (one.0, one.1) == (other.0, other.1) and every i, link in links {
    if model_order(link) is some(order) and min(one, other) <= order <= max(one, other) {
      findings[i] == findings[a]
    }
  }
}

test "the zones agree with a slow model" (drawn: [(Flag, Flag, Finding); 30]) {
  var links = List<Link>(), findings = List<Finding>(), seen = Set<(Int, Int)>()
  for (first, second, finding) in drawn {
    if first == second or seen.has((first, second)) { continue }
    seen.extend([(first, second), (second, first)])
    links.push(Link { ends: Neighbors { first, second, row: none }, before: 1, after: 1 })
    findings.push(finding)
  }

  unusual = indexes_where(findings, finding => finding is :left | :right)
  var expected = List<Zone>()
  for a in unusual {
    expected.push_unique(Zone {
      links: unusual.filter(b => model_is_same_zone(links, findings, a, b)),
    })
  }

  layout = Layout.of(runway(rows: 3, flags: 4, width: 170.0))
  expect layout.rows.map(row => row.flags) == [[0, 1, 2, 3], [4, 5, 6, 7], [8, 9, 10, 11]]
  expect find(links, findings.map(finding => slip_for(finding)), layout) == expected
}
