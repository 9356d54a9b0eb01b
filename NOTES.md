# Notes

## Open questions about the spec

None. The owner's answers to the earlier ones are under "Settled by the owner".

## Rules that must always hold

1. No marker is paired with two others.
2. A numbered pole pairs with the pole of its own number, and with nothing else.
3. Shifting or rotating the whole runway never shows up as strain.
4. If sliding a row by one flag fits about equally well, I'm told that the row is ambiguous, and
   I'm not given measurements that rest on a guess.
5. No marker drops out of sight: each is paired, or else listed as missing or new.
6. If two neighbors moved apart or together by more than my limit, I'm sent to inspect them.
7. A runway that was only shifted and rotated, by any angle, is never refused as mixed up.
8. Every flag of a row that's beyond the poles is listed as such, and no other.
9. Shifting or rotating the whole runway, by any angle, never shows as slip, whatever the options.
10. Every measured length that slipped by more than my limits is listed, and no other.
11. Looking for slip changes no marker's partner.
12. Each entry in the brief is word for word the report's.
13. The counts in the brief's verdict match the entries under it.
14. If three or more consecutive flags fit about equally well slid by one, their row is ambiguous,
    whichever of them were paired.
15. With three or more poles, replanting one, while nothing else moves, never gives a flag the wrong
    partner unless its row is called ambiguous.
16. No flag in a smooth bend of three or more is called replanted.

## Other rules that a user would notice

- Positions are rounded to the millimeter, and must be within 100,000 km of 0.
- A survey is refused if it repeats a pole's number or a position. `07` and `7` are the same number.
- A mix-up's message names `east and north` first, and then the poles in order of number.
- A pole is astray if its distances to most of the other poles changed by over 20%. It's still
  paired, but is listed as out of line and isn't used. If fewer than two poles are left, the surveys
  are refused. A smaller move of a pole, or of a flag that's in no row, shows as strain.
- A row is three or more flags in a nearly straight line. It carries on past three lost flags.
  If few other flags are near its end, it may carry on across a much longer gap, or to a lone flag.
  Longer rows get their flags first. Rows are numbered in the earlier file's order.
- Two straight lines of flags are staggered rows if three flags of one have a flag of the other
  nearer than their own next, and at least 10 degrees off their line. No row steps between them.
- A flag is looked for within three quarters of a spacing along its row, and sideways about halfway
  to the nearest other flag, but no more than three quarters of the way to a staggered row's line.
  One that's in no row is looked for within half the way to the nearest. The reach is never under a
  meter. A flag that moved further is listed as missing and as new.
- The search starts from the poles' rotation. If the longest row's rotation is within 15 degrees of
  that, and finds at least three more flags, it's used instead.
- With three or more poles, the search leaves out one that's over ten times as far from its place as
  the other poles and the flags are from theirs, if that finds at least three more flags, or every
  flag of either survey. That pole is still measured, and can still put a row in doubt as a rift.
- A whole row is ambiguous if any three of its flags together could be slid, as beyond a rift. A
  flag that left its place counts among them if any flag stands about halfway to the next place,
  even where that's past the row's end or in a gap. Lost flags may stand among the three. If most of
  the row is a third of a spacing out, one flag that could be slid is enough.
- A row is also ambiguous if its movement along itself jumps by two thirds of a spacing, between
  flags or from a flag to a pole, unless it comes straight back, as at a replanted flag. A pole
  counts if it's on the row, beyond its end or some flag's nearest, unless it's over a row's length
  away and has other flags three times closer.
- With no such pole beyond it, a jump of 1.5 m is enough, if sliding the rest of the row outward by
  one or two flags would find more of them.
- An ambiguous row has no lengths, no flags out of line and no say in the drift. Its missing flags,
  and new ones on its line up to three steps past its ends, are marked as uncertain. `--show pairs`
  gives the best guess at its pairs, marked as such.
- A row that curls back can have flags beyond the poles that aren't at its ends. Each run of them
  gets a line, as an end does.
- One or two flags that moved over `--offset` without their neighbors are "probably replanted". They
  have no say in the drift, and lengths step over them, as they do over missing flags. Three or more
  that moved sideways together are a bend in the row, and are still measured. So are end flags that
  carry on a bend, and three or more that moved smoothly along the row.
- A neighbor moved with a flag if it stands out the same way, by over half of `--offset` and 15% of
  the step up to that flag. At a row's end, a flag is only replanted if the next three are level.
  Nor is it if it stood still against the poles, and the row comes back to its line further on.
- Where three or more flags on each side of a crack moved together, none of them is replanted,
  whatever `--slip` is. One or two replanted flags may stand among them.
- If a row's unusual slips all go one way, and cut it into pieces of three or more paired flags,
  bends are judged in each piece as if it were a row. A replanted flag that a slipped length steps
  over is in neither piece. How far a replanted flag moved is still judged against its whole row.
- A row's end flag that moved along the row shows as strain, since a crack would look the same. If
  it moved sideways too, it's listed as a bend, and not as replanted.
- Neighbors are flags that are next to each other in a row, and any two markers that have no third
  closer to both. Strain is only the change in their distance, so one row sliding a little past
  another shows as slip.
- An offset that's exactly on a limit for slip isn't over it. The L and R of that limit are whole
  millimeters, as `--show lengths` gives them.
- Unusual lengths that follow one another along a row, and all grew or all shrank, are one stretch.
- The drift is that of the center of the markers that were measured. Bearings are from grid north.

### Settled by the owner

- A slide fits "about equally well" if it leaves the flags no more than twice as far from where they
  were expected. For an even row, that means a row that sits between a third and two thirds of a
  spacing from its expected place.
- A row that moves by a whole spacing against the poles looks exactly like one that lost a flag at
  one end and gained one at the other. It's reported as the latter, since the poles say so.
- A pole beyond each end of the runway is advised, and isn't required.
- A slide across the rows isn't ambiguous. If the rows move sideways against the poles by over half
  the runway's width, each is paired with the next, and one whole row is listed as missing and
  another as new. Nor are flags ambiguous for standing only a meter or two apart.
- With poles on both sides, a rift of two thirds of a spacing puts a row in doubt, even where the
  best guess is right. A narrower one is measured unless the pairing slipped or is a close call.
  Numbering the flag on each side settles it, unless the rift is so near most of the poles that
  those two count as astray.
- The spacing of a row with many gaps is the step that explains the row with the fewest lost flags,
  where a flag that's out of step counts as eight lost ones. So a short row with one extra flag
  halfway between two others is taken to have half the spacing.
- A flag that was already crooked last season isn't out of line. Only movement between the two
  surveys is reported.
- What strain is unusual is a setting. Surveys have no dates, so it's the strain between the two
  surveys, and not a yearly rate.
- A slip of zero is never listed, even if the length's offsets are over both limits, with opposite
  signs.
- Flags beside a crack "moved together" if they did so to within `--offset`. Each side may also have
  turned or stretched evenly.
- The brief keeps "Ambiguous rows" and "Beyond the poles", and its verdict counts them. Only flags
  in rows count as beyond the poles.
