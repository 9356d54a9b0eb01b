// Finds the flags that moved together on each side of a crack. A crack tilts the line that's fitted
// to its whole row, which can make the sound flags beside it look replanted.
import ./drift { turn_between }
import ./geometry { distance }
import ./pairing { Track }

// A block of ice may have this many replanted flags in a row.
const max_skipped = 2

// A flag can follow any two of a block's nearest three, in case one is a little out of place.
const guide_count = 3

// `tracks` are a row's paired flags, in order. A block is three or more that moved together, to
// within `limit` meters. Returns the indexes of the flags in the blocks on both sides of each
// crack.
pub fn sound_flags(tracks: [Track], limit: F64) -> Set<Size> {
  // A block steps over a crack that's within the limit, so there's a closer look too.
  Set.of([limit, limit / 2.0].flat_map(tolerance => flags_beside_cracks(tracks, tolerance)))
}

fn flags_beside_cracks(tracks: [Track], limit: F64) -> List<Size> {
  var blocks = List<List<Size>>(), start: Size = 0
  while next_block(tracks, start, limit) is some(block) {
    start = block[block.size - 1] + 1
    blocks.push(block)
  }

  var found = List<Size>()
  for i in 1..blocks.size {
    (behind, ahead) = (blocks[i - 1], blocks[i])

    // If either block carries on to the other's edge, the row only bends there.
    is_bend = follows(tracks, behind, ahead[0], limit)
      or follows(tracks, ahead.reversed(), behind[behind.size - 1], limit)
    if not is_bend { found += behind + ahead }
  }

  found
}

// Returns the first three flags from `start` on that moved together, and those that follow them.
fn next_block(tracks: [Track], start: Size, limit: F64) -> List<Size>? {
  var block = try first_three(tracks, start, limit)
  for flag in block[2] + 1..tracks.size {
    if flag - block[block.size - 1] > max_skipped + 1 { break }
    if follows(tracks, block, flag, limit) {
      block.push(flag)
    } else if starts_another(tracks, block, flag, limit) {
      break
    }
  }

  block
}

// A crack's far side may have turned back across a block's line, so its first flags mustn't be
// skipped as replanted.
fn starts_another(tracks: [Track], block: [Size], flag: Size, limit: F64) -> Bool {
  three: List<Size> = [flag, flag + 1, flag + 2]
  fourth = flag + 3
  if fourth > tracks.size or not moved_together(tracks, three, limit) { return false }
  if fourth == tracks.size or follows(tracks, three, fourth, limit) { return true }

  // Replanted flags can make three in a line by chance. Then the block carries on past them, or the
  // third belongs to the next one.
  not follows(tracks, block, fourth, limit)
    and not (fourth + 1 < tracks.size
      and moved_together(tracks, [flag + 2, fourth, fourth + 1], limit))
}

fn first_three(tracks: [Track], start: Size, limit: F64) -> List<Size>? {
  for last in start + 2..tracks.size {
    for first in reverse max(start, last - 2 - max_skipped)..last - 1 {
      for middle in first + 1..last {
        three: List<Size> = [first, middle, last]
        if moved_together(tracks, three, limit) { return three }
      }
    }
  }

  none
}

fn moved_together(tracks: [Track], three: [Size], limit: F64) -> Bool {
  (a, b, c) = (tracks[three[0]], tracks[three[1]], tracks[three[2]])
  error(a, b, c) <= limit and error(c, b, a) <= limit
}

// Whether a flag moved with the last flags of a block.
fn follows(tracks: [Track], block: [Size], flag: Size, limit: F64) -> Bool {
  guides = block.last_items(guide_count)
  guides.any(a => guides.any(b => a < b and error(tracks[a], tracks[b], tracks[flag]) <= limit))
}

// Returns how far `c` is from where it would be, had it shifted, turned and stretched as `a` and
// `b` did.
fn error(a: Track, b: Track, c: Track) -> F64 {
  step = b.from - a.from
  change = turn_between(step, b.to - a.to) / step.length_squared()
  distance(b.to + (c.from - b.from).rotate(change), c.to)
}
