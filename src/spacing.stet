// Works out the spacing that a row was planted at. The median step won't do, since in a row with
// many gaps it's a gap.
import ./lists { median }

// How far a step may be from a whole number of spacings, as a fraction of one.
const tolerance = 0.15

// A flag that's out of step is as unlikely as this many lost ones. So one extra flag doesn't halve
// a long row's spacing.
const out_of_step_cost = 8.0

// Returns the spacing that best explains the steps between a row's flags. If they have no regular
// spacing, it returns their median.
pub fn of_steps(steps: [F64]) -> F64 {
  usual = median(steps)

  // Half of a step is tried too, for a row that has no two flags left side by side.
  guesses = steps.filter(step => step <= usual).flat_map(step => [step, step / 2.0])

  // In a tie the shorter wins, since a flag that's called missing is better than a wrong pair.
  best = guesses.min_by(guess => (cost(steps, guess), guess))
    else panic("some step is at most the median")
  singles = steps.filter_map(step => spacings_in(step, best).map(count => step / count))
  if 4 * singles.size >= 3 * steps.size { min(median(singles), usual) } else { usual }
}

// Counts the flags that must have been lost, or be out of step, if this is the spacing.
fn cost(steps: [F64], spacing: F64) -> F64 {
  var total = 0.0, odd_step = 0.0
  for step in steps {
    // A flag that's out of step has an odd step on each side, and the two add up to a whole one.
    count = spacings_in(step, spacing) else spacings_in(odd_step + step, spacing)
    total += if count is some(whole) { whole - 1.0 } else { out_of_step_cost }
    odd_step = if count is none { step } else { 0.0 }
  }

  total
}

// Returns none unless the step is about a whole number of spacings.
fn spacings_in(step: F64, spacing: F64) -> F64? {
  count = (step / spacing).round()
  if count >= 1.0 and (step - count * spacing).abs() <= tolerance * spacing { count } else { none }
}

expect of_steps([60.0, 61.0, 59.0]) == 60.0
expect of_steps([120.0, 60.0, 120.0, 120.0, 60.0, 60.0]) == 60.0
expect of_steps([120.0, 122.0, 59.0, 240.0, 180.0]) == 60.0
expect of_steps([120.0, 60.0, 120.0, 240.0, 120.0]) == 60.0
expect of_steps([120.0, 180.0, 120.0, 180.0]) == 60.0

// An extra flag, one that stands almost on another, and a row with no regular spacing.
expect of_steps(List.filled(9, 60.0) + [30.0, 30.0]) == 60.0
expect of_steps([60.0, 0.001, 60.0]) == 60.0
expect of_steps([37.0, 100.0, 63.0, 81.0, 52.0]) == 63.0
