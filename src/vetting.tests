import vectors { vec2 }
import ./comparison { compare }
import ./outcomes { is_truly_paired, strays_in }
import ./runways { moved, nudged, runway }

test "of three poles, only the one that moved is astray" {
  poles = [(0.0, 0.0), (100.0, 101.0), (200.0, 500.0)].map(((from, to)) => Track {
    from: vec2(from, 0.0),
    to: vec2(to, 0.0),
  })

  expect poles.map(pole => is_astray(pole, poles)) == [false, false, true]
}

test "a pole is astray once its distances have changed by over 20%" {
  (meters, is_expected) = each((79.0, true), (81.0, false), (119.0, false), (121.0, true))
  still = Track { from: vec2(0.0, 0.0), to: vec2(0.0, 0.0) }
  pole = Track { from: vec2(100.0, 0.0), to: vec2(meters, 0.0) }
  expect is_astray(pole, [still, pole]) == is_expected
}

test "a pole that's far from its place doesn't spoil the pairing" {
  before = runway()
  var after = copy before
  after[24].at.north -= 900_000
  expect is_truly_paired(compare(before, after))
}

test "a pole that's far from its place is listed" {
  before = runway()
  expect strays_in(before, nudged(before, 24, 25, -900.0, 0.0)) == [(24, true)]
}

test "surveys in different units are refused" {
  expect compare(runway(), moved(runway(), at => at / 0.3048)) fails :poles_disagree
}

type Spot = Int where -500 <= it <= 500

test "each track's share of the error is what a fresh fit without it would save" (
  spots: [(Spot, Spot, Spot, Spot); 6],
) {
  tracks = spots[..each(3..=6)].map(((a, b, c, d)) => Track {
    from: vec2(F64(a), F64(b)),
    to: vec2(F64(c), F64(d)),
  })

  for i, share in shares_of_error(tracks) {
    saved = squared_errors(tracks) - squared_errors(tracks[..i] + tracks[i + 1..])
    expect (share - saved).abs() < 1e-3
  }
}

fn squared_errors(tracks: [Track]) -> F64 { drift.misfit(tracks).powi(2) * F64(tracks.size) }
