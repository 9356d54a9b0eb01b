# Notes

There are no open questions about the spec. [README.md](README.md#words) explains the words used
here.

## Rules that must always hold

1. No marker is paired with two others, and a numbered pole pairs with the pole of its own number
   and with nothing else.
2. No marker drops out of sight: each is paired, or else listed as missing or new.
3. Shifting or rotating the whole runway, by any angle, never shows as strain or slip, whatever the
   options, and is never refused as a mix-up.
4. If a row, or any three or more consecutive flags of it, fit about equally well slid by one, the
   row is reported as ambiguous, whichever of them were paired. No measurement rests on such a
   guess.
5. With three or more poles, replanting one, while nothing else moves, never gives a flag the wrong
   partner unless its row is called ambiguous.
6. If two neighbors moved apart or together by more than the limit, the crew is sent to inspect
   them.
7. Every measured length that slipped by more than the limits is listed, and no other.
8. No flag in a smooth bend of three or more is called replanted. The known exceptions are among
   [README.md's limits](README.md#bends-replanting-and-slip).
9. Every flag of a row that's beyond the poles is listed as such, and no other.
10. Each entry in the brief is word for word the report's, and the verdict's counts match them.

## Other rules that a user would notice

### Surveys and poles

- Positions are rounded to the millimeter, and must be within 100,000 km of 0.
- A survey is refused if it repeats a pole's number or a position. `07` and `7` are the same number.
- A mix-up's message names `east and north` first, and then the poles in order of number.
- A pole that's astray is still paired. If fewer than two others are left, the surveys are refused.
  A smaller move of a pole, or of a flag that's in no row, shows as strain.
- A row that curls back can have flags beyond the poles that aren't at its ends. Each run of them
  gets a line, as an end does.

### Rows

- A row carries on past three lost flags. If few other flags are near its end, it may carry on
  across a much longer gap, or to a lone flag. Longer rows get their flags first. Rows are numbered
  in the earlier file's order.
- Two straight lines of flags are staggered rows if three flags of one have a flag of the other
  nearer than their own next, and at least 10 degrees off their line. No row steps between them.
- The spacing of a row with many gaps is the step that explains the row with the fewest lost flags,
  where a flag that's out of step counts as eight lost ones. So a short row with one extra flag
  halfway between two others is taken to have half the spacing.

### Pairing

- A flag is looked for within three quarters of a spacing along its row, and sideways about halfway
  to the nearest other flag, but no more than three quarters of the way to a staggered row's line.
  One that's in no row is looked for within half the way to the nearest. The reach is never under a
  meter. A flag that moved further is listed as missing and as new.
- The search starts from the poles' rotation. If the longest row's rotation is within 15 degrees of
  that, and finds at least three more flags, it's used instead.
- With three or more poles, the search leaves out one that's over ten times as far from its place as
  the other poles and the flags are from theirs, if that finds at least three more flags, or every
  flag of either survey. That pole is still measured, and can still put a row in doubt as a rift.
- A row that moves by a whole spacing against the poles is reported as one that lost a flag at one
  end and gained one at the other. The two look exactly alike, and the poles decide.
- If the rows move sideways against the poles by over half the runway's width, each is paired with
  the next, and one whole row is listed as missing and another as new. That isn't ambiguous, and nor
  are flags that only stand a meter or two apart.

### Ambiguous rows

- A slide fits "about equally well" if it leaves the flags no more than twice as far from where they
  were expected. For an even row, that's a slide of between a third and two thirds of a spacing.
- Among three flags that could be slid, one that left its place counts if any flag stands about
  halfway to the next place, even where that's past the row's end or in a gap. Lost flags may stand
  among the three. If most of the row is a third of a spacing out, one flag is enough.
- A row is also ambiguous if its movement along itself jumps by two thirds of a spacing, between
  flags or from a flag to a pole, even where the best guess is right. A jump that comes straight
  back, as at a replanted flag, doesn't count. A narrower rift is measured, unless the pairing
  slipped there or the flags could be slid.
- A pole counts for such a jump if it's on the row, beyond its end or some flag's nearest, unless
  it's over a row's length away and has other flags three times closer. With no such pole beyond it,
  a jump of 1.5 m is enough, if sliding the rest of the row outward by one or two flags would find
  more of them.
- An ambiguous row has no flags out of line and no say in the drift. Its missing flags, and new ones
  on its line up to three steps past its ends, are marked as uncertain. `--show pairs` gives the
  best guess at its pairs, marked as such.

### Flags out of line

- Only movement between the two surveys counts, so a flag that was already crooked isn't out of
  line.
- A replanted marker has no say in the drift. Lengths step over a replanted flag, as they do over a
  missing one.
- End flags that carry on a bend aren't replanted, and nor are three or more that moved smoothly
  along the row. They're still measured.
- A neighbor moved with a flag if it stands out the same way, by over half of `--offset` and 15% of
  the step up to that flag. At a row's end, a flag is only replanted if the next three are level.
  Nor is it if it stood still against the poles, and the row comes back to its line further on.
- A row's end flag that moved along the row shows as strain, since a crack would look the same. If
  it moved sideways too, it's listed as a bend, and not as replanted.
- Flags beside a crack "moved together" if they did so to within `--offset`, whatever `--slip` is.
  Each side may also have turned or stretched evenly, and have one or two replanted flags among it.
- Where a row's bends are judged in pieces, a replanted flag that a slipped length steps over is in
  neither piece.

### Measurements

- Neighbors are flags that are next to each other in a row, and any two markers that have no third
  closer to both.
- Surveys have no dates, so strain is that between the two surveys, and not a yearly rate.
- Unusual lengths that follow one another along a row, and all grew or all shrank, are one stretch.
- An offset that's exactly on a limit for slip isn't over it. The L and R of that limit are whole
  millimeters, as `--show lengths` gives them.
- The drift is that of the center of the markers that were measured. Bearings are from grid north.
