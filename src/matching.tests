import ./geometry { Point }
import ./survey { Marker }

type Tenths = Int where 0 <= it <= 12

// Tries every way to pair the flags from `first` on.
fn least_total(candidates: [List<Candidate>], first: Int, taken: [Size]) -> F64 {
  if first == candidates.size { return 0.0 }
  var least = missing_misfit + least_total(candidates, first + 1, taken)
  for choice in candidates[first] {
    if taken.has(choice.later) { continue }
    least = min(least, choice.misfit + least_total(candidates, first + 1, taken + [choice.later]))
  }

  least
}

// The misfits are coarse, so that there are many ties.
test "the auction does as well as trying every pairing" (misfits: [[Tenths; 4]; 5]) {
  candidates = misfits.map(row => {
    List
      .filled_by(4, later => Candidate { later, misfit: F64(row[later]) / 10.0 })
      .filter(choice => choice.misfit < missing_misfit)
  })

  flag = Marker { pole: none, at: Point { east: 0, north: 0 }, line: 0 }
  var pairing = Pairing.of_poles(List.filled(5, flag), List.filled(4, flag))
  hold_auction(edit pairing, candidates)
  var total = 0.0
  for earlier, partner in pairing.partners {
    total += if partner is some(later) { F64(misfits[earlier][later]) / 10.0 } else { 1.0 }
  }

  expect (total - least_total(candidates, 0, [])).abs() < 1e-9
}
