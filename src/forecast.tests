import ./runways { add_marker, drifted, moved, runway }
import ./survey { Marker }

fn targets_for(before: [Marker], after: [Marker]) -> List<Target> {
  poles = Pairing.of_poles(before, after)
  Forecast.of(poles, Layout.of(before), poles.paired()).targets
}

test "follows a stretch that adds up to more than a spacing" {
  before = runway(flags: 60).filter(marker => marker.pole != 3 and marker.pole != 4)
  after = drifted(moved(before, at => vec2(at.x * 1.03, at.y)), 400.0, -90.0, 25.0)
  for index, target in targets_for(before, after) {
    // A row's end has guides on one side only, so it lags by two steps of 1.5 m.
    is_row_end = index is 0 | 59 | 60 | 119
    expect distance(target.center, after[index].at.vector()) < if is_row_end { 3.01 } else { 2.0 }
  }
}

test "a replanted flag doesn't lead the forecast astray" {
  before = runway()
  var after = copy before
  after[5].at.east += 10_000
  for index, target in targets_for(before, after) {
    expect distance(target.center, before[index].at.vector()) < 0.001
  }
}

test "a target reaches further along its row than across it" {
  before = runway(spacing: 100.0)
  target = targets_for(before, drifted(before, 0.0, 0.0, 90.0))[0]
  expect target.misfit(vec2(0.0, 74.0)) < 1.0 < target.misfit(vec2(0.0, 76.0))
  expect target.misfit(vec2(29.0, 0.0)) < 1.0 < target.misfit(vec2(31.0, 0.0))
}

test "a flag with a long, thin target doesn't anchor on the flag beside it" {
  var before = runway(flags: 5)
  for (x, y) in [(-6959, -2637), (-6970, 10), (-6959, 19407), (-175, 2), (-6970, 8)] {
    add_marker(edit before, F64(x), F64(y))
  }

  after = drifted(before, 0.0, 0.0, 28.58)
  for index, target in targets_for(before, after) {
    expect distance(target.center, after[index].at.vector()) < 0.1
  }
}
