import vectors { vec2 }
import ./lists { indexes_where }
import ./runways { runway }

test "neighbors run along the rows, across the runway and out to the poles" {
  layout = Layout.of(runway(flags: 3))
  expect among([0, 1, 2, 3, 5, 6], layout).map(pair => (pair.first, pair.second, pair.row))
    == [(0, 1, 0), (1, 2, 0), (3, 5, 1), (0, 6, none), (0, 3, none), (2, 5, none)]
}

type Small = Int where 0 <= it <= 6

test "the close markers are those that trying every third marker finds" (
  spots: [(Small, Small); 9],
) {
  distinct = Set.of(spots).keys()
  points = distinct.map(((x, y)) => vec2(F64(x), F64(y)))
  markers = indexes_where(points, _ => true)
  for a in markers {
    expected = markers.filter(
      b => b != a and distinct.all(third => {
        max(squared(third, distinct[a]), squared(third, distinct[b]))
          >= squared(distinct[a], distinct[b])
      })
    )

    expect close_markers(a, markers, points).sorted() == expected
  }
}

fn squared(a: (Small, Small), b: (Small, Small)) -> Int { (a.0 - b.0).pow(2) + (a.1 - b.1).pow(2) }
