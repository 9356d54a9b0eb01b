import ./comparison { compare }
import ./geometry { distance }
import ./outcomes { ambiguous_rows, is_truly_paired, silently_mispaired }
import ./runways {
  add_marker, drifted, jittered, moved, nudged, runway, shuffled, three_pole_runway, without,
}
import ./survey { Marker }

fn targets_for(before: [Marker], after: [Marker]) -> List<Target> {
  poles = Pairing.of_poles(before, after)
  Forecast.of(poles, Layout.of(before), poles.paired()).targets
}

test "follows a stretch that adds up to more than a spacing" {
  before = runway(flags: 60).filter(marker => marker.pole != 3 and marker.pole != 4)
  after = drifted(moved(before, at => vec2(at.x * 1.03, at.y)), 400.0, -90.0, 25.0)
  for index, target in targets_for(before, after) {
    // A row's end has guides on one side only, so it lags by two steps of 1.5 m.
    is_row_end = index is 0 | 59 | 60 | 119
    expect distance(target.center, after[index].at.vector()) < if is_row_end { 3.01 } else { 2.0 }
  }
}

test "a replanted flag doesn't lead the forecast astray" {
  before = runway()
  var after = copy before
  after[5].at.east += 10_000
  for index, target in targets_for(before, after) {
    expect distance(target.center, before[index].at.vector()) < 0.001
  }
}

test "a target reaches further along its row than across it" {
  before = runway(spacing: 100.0)
  target = targets_for(before, drifted(before, 0.0, 0.0, 90.0))[0]
  expect target.misfit(vec2(0.0, 74.0)) < 1.0 < target.misfit(vec2(0.0, 76.0))
  expect target.misfit(vec2(29.0, 0.0)) < 1.0 < target.misfit(vec2(31.0, 0.0))
}

test "a flag with a long, thin target doesn't anchor on the flag beside it" {
  var before = runway(flags: 5)
  for (x, y) in [(-6959, -2637), (-6970, 10), (-6959, 19407), (-175, 2), (-6970, 8)] {
    add_marker(edit before, F64(x), F64(y))
  }

  after = drifted(before, 0.0, 0.0, 28.58)
  for index, target in targets_for(before, after) {
    expect distance(target.center, after[index].at.vector()) < 0.1
  }
}

type Spot = Int where -15 <= it <= 80  // in tens of meters
type Meters = Int where -150 <= it <= 150
type FlagIndex = Int where 3 <= it < 27

test "one replanted pole of three or more leaves each flag its partner, or its row ambiguous" (
  spots: [(Spot, Spot); 5],
  choice: u8,
  step: (Meters, Meters),
  lost: [FlagIndex; 2],
  degrees: u16,
  seed: u16,
) {
  var before = jittered(three_pole_runway()[3..], 0.5, seed)
  poles = each(3, 4, 5)
  for i, (x, y) in spots[..poles] {
    add_marker(edit before, F64(10 * x + i), F64(3 * y), u64(i + 1))
  }

  pole = 24 + Int(choice) % poles
  after = without(nudged(before, pole, pole + 1, F64(step.0), F64(step.1)), lost[..each(0, 2)])

  // Surveys that look mixed up are refused, which gives no flag a partner.
  compared = compare(before, drifted(after, 100.0, 200.0, F64(degrees))) catch :mixed_up(_) {
    return
  }

  expect silently_mispaired(compared) == []
}

test "no flag of the usual runway is silently mispaired, whichever pole moved and however" {
  before = three_pole_runway(norths: [0.0, each(30.0, 50.0)])
  pole = each(0..3)
  for east in -4..=4 {
    for north in -6..=6 {
      after = nudged(before, pole, pole + 1, F64(east) * 30.0, F64(north) * 15.0)
      expect silently_mispaired(compare(before, drifted(after, 100.0, 0.0, 0.0))) == []
    }
  }
}

test "flags that are in no row don't follow a replanted pole" {
  var before = three_pole_runway()
  for north in [320.0, 350.0] { add_marker(edit before, 340.0, north) }
  expect silently_mispaired(compare(before, nudged(before, 2, 3, 0.0, each(-30.0, 30.0)))) == []
}

test "a replanted pole is still seen through on ice that stretched, with lost and new flags" {
  before = three_pole_runway()
  stretched = moved(nudged(before, 0, 1, 0.0, 50.0), at => vec2(at.x * 1.005, at.y))
  var after = without(stretched, [6, 20])
  add_marker(edit after, 200.0, 150.0)
  expect silently_mispaired(compare(before, jittered(after, 0.05, 1))) == []
}

// Two rows of 20 flags, and only two poles, which face each other across the runway at this spot.
fn runway_with_gate(spacing: F64, width: F64, east: F64) -> List<Marker> {
  var markers = runway(2, 20, spacing, width).filter(marker => marker.is_flag())
  add_marker(edit markers, east, -10.0, 1)
  add_marker(edit markers, east, width + 10.0, 2)
  markers
}

test "one of two close poles that moved 2 m doesn't pair a row with the one beside it" {
  before = runway_with_gate(150.0, 45.0, -40.0)
  compared = compare(before, nudged(before, 40, 41, 2.0, 0.0))
  expect is_truly_paired(compared) and ambiguous_rows(compared) == [false, false]
}

type Line = Int where 0 <= it < 60
type Decimeters = Int where -50 <= it <= 50
type Shear = Int where -50 <= it <= 50  // in thousandths

test "finds the true pairs when the poles turned and the rows didn't" (
  slip: (Decimeters, Decimeters),
  shear: Shear,
  lost: [Line; 4],
  degrees: u16,
  seed: u16,
) {
  (spacing, width) = each((50.0, 60.0), (150.0, 45.0))
  planted = jittered(runway_with_gate(spacing, width, each(-0.5, 9.5) * spacing), 0.5, seed)
  slipped = nudged(planted, 40, 41, F64(slip.0) / 10.0, F64(slip.1) / 10.0)
  sheared = moved(slipped, at => at + vec2(at.y * F64(shear) / 1000.0, 0.0))
  after = jittered(drifted(sheared, 730.0, -410.0, F64(degrees)), 0.05, seed + 1)
  gone = lost.filter(line => line < 40)
  compared = compare(planted, shuffled(without(after, gone.map(line => Int(line))), seed))
  expect is_truly_paired(compared) and not ambiguous_rows(compared).has(true)
}
