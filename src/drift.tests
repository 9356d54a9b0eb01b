import ./geometry { distance }

test "recovers any shift and rotation" (east: i16, north: i16, degrees: u16) {
  angle = F64(degrees).to_radians()
  turn = vec2(angle.cos(), angle.sin())
  shift = vec2(F64(east), F64(north))
  tracks = [vec2(0.0, 0.0), vec2(3000.0, 0.0), vec2(10.0, 60.0)].map(from => Track {
    from,
    to: from.rotate(turn) + shift,
  })

  drift = fit(tracks[..2])
  expect distance(drift.turn, turn) < 1e-9
  expect tracks.all(track => drift.leftover(track).length() < 1e-6)
}

test "stretching is left over, and isn't taken for drift" {
  tracks = [-100.0, 100.0].map(x => Track { from: vec2(x, 0.0), to: vec2(x * 1.01, 0.0) })
  drift = fit(tracks)
  expect drift.shift == vec2(0.0, 0.0) and drift.clockwise_degrees() == 0.0
  expect drift.leftover(tracks[1]) == vec2(1.0, 0.0)
}
