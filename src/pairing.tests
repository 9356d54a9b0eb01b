import ./geometry { Point }

fn markers(poles: [u64?]) -> List<Marker> {
  List.filled_by(poles.size, i => Marker {
    pole: poles[i],
    at: Point { east: 0, north: 0 },
    line: i,
  })
}

test "poles pair by number, and flags are left for later" {
  pairing = Pairing.of_poles(markers([1, none, 2, 3]), markers([3, 4, none, 1]))
  expect pairing.partners == [3, none, none, 0]
  expect pairing.owners == [3, none, none, 0]
}

test "taking a flag displaces its owner" {
  var pairing = Pairing.of_poles(markers([none, none]), markers([none]))
  expect pairing.join(0, 0) is none
  expect pairing.join(1, 0) == 0
  expect pairing.partners == [none, 0]
}
