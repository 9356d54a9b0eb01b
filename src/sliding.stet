// Finds rows whose pairing would fit about as well if it were slid along by one flag.
import ./forecast { Target }
import ./geometry { Vector, distance }
import ./layout { Row }
import ./pairing { Pairing }

// One found flag's distance in millimeters from where it's expected: `kept` as it's paired, and
// `slid` if it's really the next flag along. `position` is its place in the row.
pub data Fit { position: Size, kept: Size, slid: Size }

// The flags that could be slid, of which there's at least one.
pub data Ambiguity { fits: List<Fit> }

// A row can also be in doubt in part, as beyond a rift. It takes this many flags together, so that
// one replanted flag doesn't count.
const part_size = 3

// A longer step is a gap in the row, where a flag has nothing to slide to.
const max_step_in_spacings = 1.5

pub fn ambiguity(row: Row, pairing: Pairing, targets: [Target]) -> Ambiguity? {
  find_close_call(fits(row, pairing, targets, 1))
    else find_close_call(fits(row, pairing, targets, -1))
}

// `step` is 1 to slide toward the row's end, or -1 to slide toward its start.
fn fits(row: Row, pairing: Pairing, targets: [Target], step: Int) -> List<Fit> {
  var found = List<Fit>()
  for position, flag in row.flags {
    if pairing.partners[flag] is none { continue }
    next = row.flags.get(position + step) else continue
    track = pairing.track(flag)
    gap = distance(track.from, pairing.before[next].at.vector())
    if gap > max_step_in_spacings * row.usual_step { continue }
    found.push(Fit {
      position,
      kept: millimeters_between(track.to, targets[flag].center),
      slid: millimeters_between(track.to, targets[next].center),
    })
  }

  found
}

fn millimeters_between(a: Vector, b: Vector) -> Size {
  (distance(a, b) * 1000.0).round().to_int(0, 1 << 56) else panic("both points are near the grid")
}

// Returns the whole row if its slide is a close call, or else the first part whose slide is.
fn find_close_call(fits: [Fit]) -> Ambiguity? {
  // A slide that leaves the flags at most twice as far out is reported, and no other is.
  claim if not fits.is_empty() and total_slid(fits) <= 2 * total_kept(fits) { result is not none }
  claim if result is some(found) {
    not found.fits.is_empty() and total_slid(found.fits) <= 2 * total_kept(found.fits)
  }

  // The harm: trusting a pairing when sliding it would bring every flag at least as close.
  claim if not fits.is_empty() and fits.all(fit => fit.slid <= fit.kept) { result is not none }

  if fits.is_empty() { return none }
  if is_close_call(fits) { return Ambiguity { fits: copy fits } }
  for end in part_size..=fits.size {
    part = fits[end - part_size..end]
    if is_close_call(part) { return Ambiguity { fits: copy part } }
  }

  none
}

fn is_close_call(fits: [Fit]) -> Bool { fits.sum(fit => fit.slid) <= 2 * fits.sum(fit => fit.kept) }

spec fn total_kept(fits: [Fit]) -> Int { fits.sum(fit => fit.kept) }
spec fn total_slid(fits: [Fit]) -> Int { fits.sum(fit => fit.slid) }
