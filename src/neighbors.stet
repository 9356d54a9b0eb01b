// Chooses which markers to measure between. It looks only at the earlier survey's positions.
import ./geometry { Vector }
import ./layout { Layout }

// `row` is set if the two are next to each other in that row.
pub data Neighbors { first: Size, second: Size, row: Size? }

// Lists the neighbors among `markers`: first along each row in order, stepping over any flags that
// are left out, and then every other two that have no third marker closer to both.
pub fn among(markers: [Size], layout: Layout) -> List<Neighbors> {
  claim every ends in result { markers.has(ends.first) and markers.has(ends.second) }
  claim every number, row in layout.rows {
    links_all(result, row.flags.filter(flag => markers.has(flag)), number)
  }

  is_included = Set.of(markers)
  var found = List<Neighbors>(), along_rows = Set<(Size, Size)>()
  for index, row in layout.rows {
    invariant every number, done in layout.rows {
      if number < index {
        links_all(found, done.flags.filter(flag => markers.has(flag)), number)
      }
    }

    flags = row.flags.filter(flag => is_included.has(flag))
    prove flags == row.flags.filter(flag => markers.has(flag))
    spec earlier = found
    for i in 1..flags.size {
      invariant earlier.is_prefix_of(found)
      invariant every j in 1..i {
        found.has(Neighbors { first: flags[j - 1], second: flags[j], row: index })
      }

      (first, second) = (flags[i - 1], flags[i])
      found.push(Neighbors { first, second, row: index })
      along_rows.extend([(first, second), (second, first)])
    }
  }

  spec in_rows = found
  for first in markers {
    invariant in_rows.is_prefix_of(found)

    for second in close_markers(first, markers, layout.points) {
      if first < second and not along_rows.has((first, second)) {
        found.push(Neighbors { first, second, row: none })
      }
    }
  }

  found
}

// Whether each of a row's `flags` is listed with the one before it.
pub spec fn links_all(found: [Neighbors], flags: [Size], row: Int) -> Bool {
  every i in 1..flags.size {
    any ends in found {
      ends.first == flags[i - 1] and ends.second == flags[i] and ends.row == row
    }
  }
}

// Returns a marker's edges in the relative neighborhood graph. That graph is connected, so no crack
// can run between the markers without crossing a measured length.
fn close_markers(marker: Size, markers: [Size], points: [Vector]) -> List<Size> {
  claim every other in result { markers.has(other) }

  here = points[marker]
  var found = List<Size>(), rest = markers.filter(other => other != marker)
  while rest.min_by(other => (points[other] - here).length_squared()) is some(nearest) {
    if not markers.any(third => is_between(points[third], here, points[nearest])) {
      found.push(nearest)
    }

    // Each one that's tried rules out most of what lies behind it.
    rest = rest.filter(
      other => other != nearest and not is_between(points[nearest], here, points[other])
    )
  }

  found
}

// Whether `third` is closer to both ends than they are to each other.
fn is_between(third: Vector, a: Vector, b: Vector) -> Bool {
  span = (b - a).length_squared()
  (third - a).length_squared() < span and (third - b).length_squared() < span
}
