// Finds rows whose pairing would fit about as well if it were slid along by one flag.
import ./geometry { Point, Vector, distance }
import ./layout { Row }
import ./pairing { Pairing }
import ./reach { Target }

// One found flag's distance in millimeters from where it's expected: `kept` as it's paired, and
// `slid` if it's really the next flag along. `position` is its place in the row.
pub data Fit { position: Size, kept: Size, slid: Size }

// The flags that could be slid, of which there's at least one.
pub data CloseCall { fits: List<Fit> }

// A row can also be in doubt in part, as beyond a rift. It takes this many flags together, so that
// one replanted flag doesn't count.
const part_size = 3

// A longer step is a gap in the row, where a flag has nothing to slide to.
const max_step_in_spacings = 1.5

// A flag is about halfway to the next place if it's within this part of the step from halfway.
const halfway_margin = 0.2

pub fn find(row: Row, pairing: Pairing, targets: [Target]) -> CloseCall? {
  claim if could_slide(row, pairing, targets) { result is not none }
  claim if result is some(call) { is_close(call.fits) }

  slide(row, pairing, targets, 1) else slide(row, pairing, targets, -1)
}

// `find` goes by each flag's partner, which may be the very flag that slid up from behind. This
// looks for three that left their places, and each have a later flag about halfway to the next.
pub fn find_displaced(row: Row, pairing: Pairing, targets: [Target]) -> CloseCall? {
  claim if result is some(call) { is_close(call.fits) }

  // A long step may be a gap, or the spacing of that part of the row, so both are tried.
  for way in [1, -1] {
    call = displaced_run(row, pairing, targets, List.filled(row.flags.size, F64(way) * row.spacing))
      else displaced_run(row, pairing, targets, steps_ahead(row, targets, way))
    if call is not none { return call }
  }

  none
}

// Returns each flag's step to the next one that way. The end flag has the one that led up to it.
fn steps_ahead(row: Row, targets: [Target], way: Int) -> List<F64> {
  List.filled_by(row.flags.size, position => {
    beside = row.flags.get(position + way) else row.flags[position - way]
    F64(way) * distance(targets[row.flags[position]].center, targets[beside].center)
  })
}

// `steps` says how far along the row each flag's next place is. A lost flag doesn't end a run.
fn displaced_run(row: Row, pairing: Pairing, targets: [Target], steps: [F64]) -> CloseCall? {
  claim if result is some(call) { is_close(call.fits) }

  var run = List<Fit>()
  for position, flag in row.flags {
    own = targets[flag]
    has_stayed = pairing.partners[flag] is not none
      and distance(own.center, pairing.track(flag).to)
        < (0.5 - halfway_margin) * steps[position].abs()
    if has_stayed {
      run.clear()
      continue
    }

    next = Target { ..own, center: own.center + own.direction * steps[position] }
    later = flag_between(pairing, own, next) else continue
    run.push(Fit.of(position, pairing.after[later].at.vector(), own, next))
    if run.size >= part_size and either_way(run.last_items(part_size)) is some(call) { return call }
  }

  none
}

// Takes the flags to be paired whichever way leaves them nearer, as the matcher prefers.
fn either_way(fits: [Fit]) -> CloseCall? {
  require not fits.is_empty()

  claim if result is some(call) { is_close(call.fits) }

  is_nearer = fits.sum(fit => fit.kept) <= fits.sum(fit => fit.slid)
  paired =
    fits.map(fit => if is_nearer { fit } else { Fit { ..fit, kept: fit.slid, slid: fit.kept } })
  if is_close_call(paired) { CloseCall { fits: paired } } else { none }
}

// Whether three paired flags in a row each stand at most twice as far from where the next was
// expected as from where they were, in either direction.
pub spec fn could_slide(row: Row, pairing: Pairing, targets: [Target]) -> Bool {
  has_three_halfway(row, pairing, targets, 1) or has_three_halfway(row, pairing, targets, -1)
}

spec fn has_three_halfway(row: Row, pairing: Pairing, targets: [Target], step: Int) -> Bool {
  any first in 0..row.flags.size - 2 {
    is_halfway(row, pairing, targets, first, step)
      and is_halfway(row, pairing, targets, first + 1, step)
      and is_halfway(row, pairing, targets, first + 2, step)
  }
}

spec fn is_halfway(
  row: Row,
  pairing: Pairing,
  targets: [Target],
  position: Int,
  step: Int,
) -> Bool {
  row.flags.get(position) is some(flag)
    and row.flags.get(position + step) is some(next)
    and pairing.partners.get(flag) is some(some(later))
    and millimeters_from(targets, flag, pairing.after[later].at) is some(kept)
    and millimeters_from(targets, next, pairing.after[later].at) is some(slid)
    and slid <= 2 * kept
}

spec fn millimeters_from(targets: [Target], flag: Size, found: Point) -> Int? {
  (distance(found.vector(), (try targets.get(flag)).center) * 1000.0).round().to_int()
}

// Whether sliding these flags leaves them at most twice as far out, in total.
pub spec fn is_close(fits: [Fit]) -> Bool {
  not fits.is_empty() and total_slid(fits) <= 2 * total_kept(fits)
}

// `step` is 1 to slide toward the row's end, or -1 to slide toward its start.
fn slide(row: Row, pairing: Pairing, targets: [Target], step: Int) -> CloseCall? {
  claim if has_three_halfway(row, pairing, targets, step) { result is not none }
  claim if result is some(call) { is_close(call.fits) }

  fits = List.filled_by(row.flags.size, position => fit_at(row, pairing, targets, position, step))
  found = fits.filter_map(fit => fit)
  outside_gaps = found.filter(fit => {
    here = pairing.before[row.flags[fit.position]].at.vector()
    next = pairing.before[row.flags[fit.position + step]].at.vector()
    distance(here, next) <= max_step_in_spacings * row.spacing
  })

  find_close_call(outside_gaps) else find_halfway_run(fits) else find_swap(found, row.spacing)
}

// Returns none if the flag wasn't found, or has no next flag to be taken for.
fn fit_at(row: Row, pairing: Pairing, targets: [Target], position: Size, step: Int) -> Fit? {
  claim if is_halfway(row, pairing, targets, position, step) {
    result is some(fit) and fit.slid <= 2 * fit.kept
  }

  (flag, next) = (row.flags[position], try row.flags.get(position + step))
  later = try (pairing.partners[flag] else flag_between(pairing, targets[flag], targets[next]))
  Fit.of(position, pairing.after[later].at.vector(), targets[flag], targets[next])
}

fn Fit.of(position: Size, found: Vector, own: Target, next: Target) -> Fit {
  Fit {
    position,
    kept: millimeters_between(found, own.center),
    slid: millimeters_between(found, next.center),
  }
}

// A flag that slid halfway is missing if the next one took its partner, or if its step is longer
// than the row's spacing. So a missing flag goes by any that stands about halfway to the next.
fn flag_between(pairing: Pairing, own: Target, next: Target) -> Size? {
  between = Target {
    ..own,
    center: (own.center + next.center) / 2.0,
    along: halfway_margin * distance(own.center, next.center),
  }

  pairing.after.find_where(marker => marker.is_flag() and between.misfit(marker.at.vector()) < 1.0)
}

// Returns three flags in a row whose slides are each a close call. Long steps count here, since
// they may be the spacing of that part of the row, and not gaps.
fn find_halfway_run(fits: [Fit?]) -> CloseCall? {
  claim (result is not none) == any first in 0..fits.size - 2 {
    every fit in fits[first..first + 3] { fit is some(found) and found.slid <= 2 * found.kept }
  }

  claim if result is some(call) { is_close(call.fits) }

  for first in 0..fits.size - 2 {
    (some(a), some(b), some(c)) = (fits[first], fits[first + 1], fits[first + 2]) else continue
    if a.is_close_call() and b.is_close_call() and c.is_close_call() {
      return CloseCall { fits: [a, b, c] }
    }
  }

  none
}

// A row with many gaps may have only two flags side by side. If most of the row is a third of a
// spacing out, one close call is enough, since it isn't just a replanted flag.
fn find_swap(fits: [Fit], spacing: F64) -> CloseCall? {
  claim if result is some(call) { is_close(call.fits) }

  close = fits.filter(fit => fit.is_close_call())
  far_out = fits.count(fit => geometry.meters(fit.kept) >= spacing / 3.0)
  if not close.is_empty() and 2 * far_out > fits.size { CloseCall { fits: close } } else { none }
}

fn Fit.is_close_call(self) -> Bool { @slid <= 2 * @kept }

fn millimeters_between(a: Vector, b: Vector) -> Size {
  (distance(a, b) * 1000.0).round().to_int(0, 1 << 56) else panic("both points are near the grid")
}

// Returns the whole row if its slide is a close call, or else the first part whose slide is.
fn find_close_call(fits: [Fit]) -> CloseCall? {
  // A slide that leaves the flags at most twice as far out is reported, and no other is.
  claim if not fits.is_empty() and total_slid(fits) <= 2 * total_kept(fits) { result is not none }
  claim if result is some(found) {
    not found.fits.is_empty() and total_slid(found.fits) <= 2 * total_kept(found.fits)
  }

  // So is such a slide of any three flags together.
  claim every end in 3..=fits.size {
    if is_close(fits[end - 3..end]) { result is not none }
  }

  // The harm: trusting a pairing when sliding it would bring every flag at least as close.
  claim if not fits.is_empty() and fits.all(fit => fit.slid <= fit.kept) { result is not none }

  if fits.is_empty() { return none }
  if is_close_call(fits) { return CloseCall { fits: copy fits } }
  for end in part_size..=fits.size {
    part = fits[end - part_size..end]
    if is_close_call(part) { return CloseCall { fits: copy part } }
  }

  none
}

fn is_close_call(fits: [Fit]) -> Bool { fits.sum(fit => fit.slid) <= 2 * fits.sum(fit => fit.kept) }

spec fn total_kept(fits: [Fit]) -> Int { fits.sum(fit => fit.kept) }
spec fn total_slid(fits: [Fit]) -> Int { fits.sum(fit => fit.slid) }
