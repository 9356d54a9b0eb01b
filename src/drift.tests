test "recovers any shift and rotation" (east: i16, north: i16, degrees: u16) {
  angle = F64(degrees).to_radians()
  turn = vec2(angle.cos(), angle.sin())
  shift = vec2(F64(east), F64(north))
  tracks = [vec2(0.0, 0.0), vec2(3000.0, 0.0), vec2(10.0, 60.0)].map(from => Track {
    from,
    to: from.rotate(turn) + shift,
  })

  drift = fit(tracks[..2])
  expect distance(drift.turn, turn) < 1e-9
  expect tracks.all(track => drift.leftover(track).length() < 1e-6)
}

test "stretching is left over, and isn't taken for drift" {
  tracks = [-100.0, 100.0].map(x => Track { from: vec2(x, 0.0), to: vec2(x * 1.01, 0.0) })
  drift = fit(tracks)
  expect drift.shift == vec2(0.0, 0.0) and drift.clockwise_degrees() == 0.0
  expect drift.leftover(tracks[1]) == vec2(1.0, 0.0)
}

test "of three poles, only the one that moved is astray" {
  poles = [(0.0, 0.0), (100.0, 101.0), (200.0, 500.0)].map(((from, to)) => Track {
    from: vec2(from, 0.0),
    to: vec2(to, 0.0),
  })

  expect poles.map(pole => is_astray(pole, poles)) == [false, false, true]
}

test "a pole is astray once its distances have changed by over 20%" {
  (meters, is_expected) = each((79.0, true), (81.0, false), (119.0, false), (121.0, true))
  still = Track { from: vec2(0.0, 0.0), to: vec2(0.0, 0.0) }
  pole = Track { from: vec2(100.0, 0.0), to: vec2(meters, 0.0) }
  expect is_astray(pole, [still, pole]) == is_expected
}

type Spot = Int where -500 <= it <= 500

test "each track's share of the error is what a fresh fit without it would save" (
  spots: [(Spot, Spot, Spot, Spot); 6],
) {
  tracks = spots[..each(3..=6)].map(((a, b, c, d)) => Track {
    from: vec2(F64(a), F64(b)),
    to: vec2(F64(c), F64(d)),
  })

  for i, share in shares_of_error(tracks) {
    saved = squared_errors(tracks) - squared_errors(tracks[..i] + tracks[i + 1..])
    expect (share - saved).abs() < 1e-3
  }
}

fn squared_errors(tracks: [Track]) -> F64 { misfit(tracks).powi(2) * F64(tracks.size) }
