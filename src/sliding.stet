// Finds rows whose pairing would fit about as well if it were slid along by one flag.
import ./forecast { Target }
import ./geometry { Vector, distance }
import ./layout { Row }
import ./pairing { Pairing }

// One found flag's distance in millimeters from where it's expected: `kept` as it's paired, and
// `slid` if it's really the next flag along. `position` is its place in the row.
pub data Fit { position: Size, kept: Size, slid: Size }

// The flags that could be slid, of which there's at least one.
pub data CloseCall { fits: List<Fit> }

// A row can also be in doubt in part, as beyond a rift. It takes this many flags together, so that
// one replanted flag doesn't count.
const part_size = 3

// A longer step is a gap in the row, where a flag has nothing to slide to.
const max_step_in_spacings = 1.5

pub fn find(row: Row, pairing: Pairing, targets: [Target]) -> CloseCall? {
  slide(row, pairing, targets, 1) else slide(row, pairing, targets, -1)
}

// `step` is 1 to slide toward the row's end, or -1 to slide toward its start.
fn slide(row: Row, pairing: Pairing, targets: [Target], step: Int) -> CloseCall? {
  fits = List.filled_by(row.flags.size, position => fit_at(row, pairing, targets, position, step))
  found = fits.filter_map(fit => fit)
  outside_gaps = found.filter(fit => {
    here = pairing.before[row.flags[fit.position]].at.vector()
    next = pairing.before[row.flags[fit.position + step]].at.vector()
    distance(here, next) <= max_step_in_spacings * row.spacing
  })

  find_close_call(outside_gaps) else find_halfway_run(fits) else find_swap(found, row.spacing)
}

// Returns none if the flag wasn't found, or has no next flag to be taken for.
fn fit_at(row: Row, pairing: Pairing, targets: [Target], position: Size, step: Int) -> Fit? {
  (flag, next) = (row.flags[position], try row.flags.get(position + step))
  later = try (pairing.partners[flag] else flag_between(pairing, targets[flag], targets[next]))
  found = pairing.after[later].at.vector()
  Fit {
    position,
    kept: millimeters_between(found, targets[flag].center),
    slid: millimeters_between(found, targets[next].center),
  }
}

// A flag that slid halfway is missing if the next one took its partner, or if its step is longer
// than the row's spacing. So a missing flag goes by any that stands about halfway to the next.
fn flag_between(pairing: Pairing, own: Target, next: Target) -> Size? {
  between = Target {
    ..own,
    center: (own.center + next.center) / 2.0,
    along: distance(own.center, next.center) / 5.0,
  }

  pairing.after.find_where(marker => marker.is_flag() and between.misfit(marker.at.vector()) < 1.0)
}

// Returns three flags in a row whose slides are each a close call. Long steps count here, since
// they may be the spacing of that part of the row, and not gaps.
fn find_halfway_run(fits: [Fit?]) -> CloseCall? {
  for first in 0..fits.size - 2 {
    (some(a), some(b), some(c)) = (fits[first], fits[first + 1], fits[first + 2]) else continue
    if a.is_close_call() and b.is_close_call() and c.is_close_call() {
      return CloseCall { fits: [a, b, c] }
    }
  }

  none
}

// A row with many gaps may have only two flags side by side. If most of the row is a third of a
// spacing out, one close call is enough, since it isn't just a replanted flag.
fn find_swap(fits: [Fit], spacing: F64) -> CloseCall? {
  close = fits.filter(fit => fit.is_close_call())
  far_out = fits.count(fit => geometry.meters(fit.kept) >= spacing / 3.0)
  if not close.is_empty() and 2 * far_out > fits.size { CloseCall { fits: close } } else { none }
}

fn Fit.is_close_call(self) -> Bool { @slid <= 2 * @kept }

fn millimeters_between(a: Vector, b: Vector) -> Size {
  (distance(a, b) * 1000.0).round().to_int(0, 1 << 56) else panic("both points are near the grid")
}

// Returns the whole row if its slide is a close call, or else the first part whose slide is.
fn find_close_call(fits: [Fit]) -> CloseCall? {
  // A slide that leaves the flags at most twice as far out is reported, and no other is.
  claim if not fits.is_empty() and total_slid(fits) <= 2 * total_kept(fits) { result is not none }
  claim if result is some(found) {
    not found.fits.is_empty() and total_slid(found.fits) <= 2 * total_kept(found.fits)
  }

  // The harm: trusting a pairing when sliding it would bring every flag at least as close.
  claim if not fits.is_empty() and fits.all(fit => fit.slid <= fit.kept) { result is not none }

  if fits.is_empty() { return none }
  if is_close_call(fits) { return CloseCall { fits: copy fits } }
  for end in part_size..=fits.size {
    part = fits[end - part_size..end]
    if is_close_call(part) { return CloseCall { fits: copy part } }
  }

  none
}

fn is_close_call(fits: [Fit]) -> Bool { fits.sum(fit => fit.slid) <= 2 * fits.sum(fit => fit.kept) }

spec fn total_kept(fits: [Fit]) -> Int { fits.sum(fit => fit.kept) }
spec fn total_slid(fits: [Fit]) -> Int { fits.sum(fit => fit.slid) }
