// Finds rows whose pairing would fit about as well if it were slid along by one flag.
//
// `is_close_call` says what "about as well" means. Four searches try it on different flags:
// - `find_in_total`, for the usual case of a whole row, or three flags of it, that slid together.
// - `find_with_long_steps`, for a part of the row that was planted at a longer spacing.
// - `find_in_sparse_row`, for a row with too many gaps to have three flags side by side.
// - `find_despite_pairing`, for flags that slid so far that they were paired with the wrong ones.
//
// The first three go by each flag's partner, and make up `find_as_paired`.
import ./geometry { Point, Vector, distance }
import ./layout { Row }
import ./pairing { Pairing }
import ./reach { Target }

// A later flag that could be the one at `position` in the row, or the next one along. `kept` is its
// distance in millimeters from the expected place of whichever it's taken for, and `slid` is its
// distance from the other's.
pub data Fit { position: Size, kept: Size, slid: Size }

// The flags that could be slid, of which there's at least one.
pub data CloseCall { fits: List<Fit> }

// A row can also be in doubt in part, as beyond a rift. It takes this many flags together, so that
// one replanted flag doesn't count.
const part_size = 3

// A longer step is a gap in the row, where a flag has nothing to slide to.
const max_step_in_spacings = 1.5

// A flag is about halfway to the next place if it's within this part of the step from halfway.
const halfway_margin = 0.2

// Whether sliding these flags leaves them at most twice as far from their expected places, in
// total.
fn is_close_call(fits: [Fit]) -> Bool { fits.sum(fit => fit.slid) <= 2 * fits.sum(fit => fit.kept) }

pub fn find_as_paired(row: Row, pairing: Pairing, targets: [Target]) -> CloseCall? {
  claim if could_slide(row, pairing, targets) { result is not none }
  claim if result is some(call) { is_close(call.fits) }

  find_one_way(row, pairing, targets, 1) else find_one_way(row, pairing, targets, -1)
}

// `step` is 1 to slide toward the row's end, or -1 to slide toward its start.
fn find_one_way(row: Row, pairing: Pairing, targets: [Target], step: Int) -> CloseCall? {
  claim if has_three_halfway(row, pairing, targets, step) { result is not none }
  claim if result is some(call) { is_close(call.fits) }

  fits = List.filled_by(row.flags.size, position => fit_at(row, pairing, targets, position, step))
  found = fits.filter_map(fit => fit)
  outside_gaps = found.filter(fit => {
    here = pairing.before[row.flags[fit.position]].at.vector()
    next = pairing.before[row.flags[fit.position + step]].at.vector()
    distance(here, next) <= max_step_in_spacings * row.spacing
  })

  find_in_total(outside_gaps)
    else find_with_long_steps(fits)
    else find_in_sparse_row(found, row.spacing)
}

// Returns none if the flag wasn't found, or has no next flag to be taken for.
fn fit_at(row: Row, pairing: Pairing, targets: [Target], position: Size, step: Int) -> Fit? {
  claim if is_halfway(row, pairing, targets, position, step) {
    result is some(fit) and fit.slid <= 2 * fit.kept
  }

  (flag, next) = (row.flags[position], try row.flags.get(position + step))
  later = try (pairing.partners[flag] else flag_between(pairing, targets[flag], targets[next]))
  Fit.of(position, pairing.after[later].at.vector(), targets[flag], targets[next])
}

// Returns the whole row if its slide is a close call, or else the first part whose slide is.
fn find_in_total(fits: [Fit]) -> CloseCall? {
  claim if is_close(fits) { result is not none }
  claim every end in 3..=fits.size {
    if is_close(fits[end - 3..end]) { result is not none }
  }

  claim if result is some(call) { is_close(call.fits) }

  if fits.is_empty() { return none }
  if is_close_call(fits) { return CloseCall { fits: copy fits } }
  for end in part_size..=fits.size {
    part = fits[end - part_size..end]
    if is_close_call(part) { return CloseCall { fits: copy part } }
  }

  none
}

// A long step may be the spacing of that part of the row, and not a gap. So this allows steps of
// any size, and returns three consecutive flags whose slides are each a close call.
fn find_with_long_steps(fits: [Fit?]) -> CloseCall? {
  claim (result is not none) == any first in 0..fits.size - 2 {
    every fit in fits[first..first + 3] { fit is some(found) and found.slid <= 2 * found.kept }
  }

  claim if result is some(call) { is_close(call.fits) }

  for first in 0..fits.size - 2 {
    (some(a), some(b), some(c)) = (fits[first], fits[first + 1], fits[first + 2]) else continue
    if is_close_call([a]) and is_close_call([b]) and is_close_call([c]) {
      return CloseCall { fits: [a, b, c] }
    }
  }

  none
}

// A row with many gaps may have only two flags side by side. If most of the row is a third of a
// spacing out, one close call is enough, since it isn't just a replanted flag.
fn find_in_sparse_row(fits: [Fit], spacing: F64) -> CloseCall? {
  claim if result is some(call) { is_close(call.fits) }

  close = fits.filter(fit => is_close_call([fit]))
  far_out = fits.count(fit => geometry.meters(fit.kept) >= spacing / 3.0)
  if not close.is_empty() and 2 * far_out > fits.size { CloseCall { fits: close } } else { none }
}

// A flag's partner may be the very flag that slid up from behind. So this looks for three that left
// their places, and each have a later flag about halfway to the next.
pub fn find_despite_pairing(row: Row, pairing: Pairing, targets: [Target]) -> CloseCall? {
  claim if result is some(call) { is_close(call.fits) }

  // A long step may be a gap, or the spacing of that part of the row, so both are tried.
  for way in [1, -1] {
    call = displaced_run(row, pairing, targets, List.filled(row.flags.size, F64(way) * row.spacing))
      else displaced_run(row, pairing, targets, steps_ahead(row, targets, way))
    if call is not none { return call }
  }

  none
}

// Returns each flag's step to the next one that way. The end flag has the one that led up to it.
fn steps_ahead(row: Row, targets: [Target], way: Int) -> List<F64> {
  List.filled_by(row.flags.size, position => {
    beside = row.flags.get(position + way) else row.flags[position - way]
    F64(way) * distance(targets[row.flags[position]].center, targets[beside].center)
  })
}

// `steps` says how far along the row each flag's next place is. A lost flag doesn't end a run.
fn displaced_run(row: Row, pairing: Pairing, targets: [Target], steps: [F64]) -> CloseCall? {
  claim if result is some(call) { is_close(call.fits) }

  var run = List<Fit>()
  for position, flag in row.flags {
    own = targets[flag]
    has_stayed = pairing.partners[flag] is not none
      and distance(own.center, pairing.track(flag).to)
        < (0.5 - halfway_margin) * steps[position].abs()
    if has_stayed {
      run.clear()
      continue
    }

    next = Target { ..own, center: own.center + own.direction * steps[position] }
    later = flag_between(pairing, own, next) else continue
    run.push(Fit.of(position, pairing.after[later].at.vector(), own, next))
    if run.size < part_size { continue }
    fits = taken_for_nearer(run.last_items(part_size))
    if is_close_call(fits) { return CloseCall { fits } }
  }

  none
}

// Takes the later flags for whichever earlier ones they're nearer in total, as the matcher prefers.
fn taken_for_nearer(fits: [Fit]) -> List<Fit> {
  if fits.sum(fit => fit.kept) <= fits.sum(fit => fit.slid) { return copy fits }
  fits.map(fit => Fit { ..fit, kept: fit.slid, slid: fit.kept })
}

// A flag that slid halfway is missing if the next one took its partner, or if its step is longer
// than the row's spacing. So a missing flag goes by any that stands about halfway to the next.
fn flag_between(pairing: Pairing, own: Target, next: Target) -> Size? {
  between = Target {
    ..own,
    center: (own.center + next.center) / 2.0,
    along: halfway_margin * distance(own.center, next.center),
  }

  pairing.after.find_where(marker => marker.is_flag() and between.misfit(marker.at.vector()) < 1.0)
}

// Takes the later flag at `found` for the one at `position`, whose target is `own`.
fn Fit.of(position: Size, found: Vector, own: Target, next: Target) -> Fit {
  Fit {
    position,
    kept: millimeters_between(found, own.center),
    slid: millimeters_between(found, next.center),
  }
}

fn millimeters_between(a: Vector, b: Vector) -> Size {
  (distance(a, b) * 1000.0).round().to_int(0, 1 << 56) else panic("both points are near the grid")
}

// Whether three paired flags in a row each stand at most twice as far from where the next was
// expected as from where they were, in either direction.
pub spec fn could_slide(row: Row, pairing: Pairing, targets: [Target]) -> Bool {
  has_three_halfway(row, pairing, targets, 1) or has_three_halfway(row, pairing, targets, -1)
}

spec fn has_three_halfway(row: Row, pairing: Pairing, targets: [Target], step: Int) -> Bool {
  any first in 0..row.flags.size - 2 {
    is_halfway(row, pairing, targets, first, step)
      and is_halfway(row, pairing, targets, first + 1, step)
      and is_halfway(row, pairing, targets, first + 2, step)
  }
}

spec fn is_halfway(
  row: Row,
  pairing: Pairing,
  targets: [Target],
  position: Int,
  step: Int,
) -> Bool {
  row.flags.get(position) is some(flag)
    and row.flags.get(position + step) is some(next)
    and pairing.partners.get(flag) is some(some(later))
    and millimeters_from(targets, flag, pairing.after[later].at) is some(kept)
    and millimeters_from(targets, next, pairing.after[later].at) is some(slid)
    and slid <= 2 * kept
}

spec fn millimeters_from(targets: [Target], flag: Size, found: Point) -> Int? {
  (distance(found.vector(), (try targets.get(flag)).center) * 1000.0).round().to_int()
}

// Whether sliding these flags leaves them at most twice as far out, in total.
pub spec fn is_close(fits: [Fit]) -> Bool {
  not fits.is_empty() and total_slid(fits) <= 2 * total_kept(fits)
}

spec fn total_kept(fits: [Fit]) -> Int { fits.sum(fit => fit.kept) }
spec fn total_slid(fits: [Fit]) -> Int { fits.sum(fit => fit.slid) }

// The harm that `is_close` has to cover: trusting a pairing when sliding it would bring every flag
// at least as close.
pub proof fn no_worse_slide_is_close(fits: [Fit]) {
  claim if not fits.is_empty() and fits.all(fit => fit.slid <= fit.kept) { is_close(fits) }
}
