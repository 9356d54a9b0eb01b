# Reviews

## 2027-01-07, of commit 5e9593f

I read all the code and claims, and ran the built program on about 45,000 made-up surveys whose true
pairs were known. They had opposite, staggered and triple rows, threshold bars, aprons, lost,
replanted and twice-surveyed flags, moved poles, rifts, slips, slides, bends, shear and rotation by
any angle. I also tried a byte order mark, CR LF, an empty file, `nan`, huge options, and eight
layouts of 10,000 flags, which took 9 s at most. Nothing panicked. With flags a meter or more apart,
a plain shift and rotation never showed as strain or slip. I found four bugs.

Most cases below start from **the runway**. Positions are (east, north).

- Lines 2 to 4 are pole 1 at (-50, 25), pole 2 at (710, 25) and pole 3 at (330, 300).
- Row 1 is 12 flags at (0, 0), (60, 0) and so on to (660, 0). Row 2 is the same at north 50.
- The later survey is the same with the stated change, and then 100 m added to every east.

### Bug 1: three flags that slid 0.6 of a spacing are wrongly paired, and the row isn't ambiguous

**Input.** Row 1's last three flags, at east 540, 600 and 660, move 36 m east.

**Right answer.** Row 1 is ambiguous, and isn't measured. Each of the three is 36 m from its place
if paired one way, and the other way leaves flags 24 m out. NOTES.md says that a row is ambiguous
"if any three of its flags together could be slid", and that a third to two thirds of a spacing fits
about equally well. See also rule 4, and SPEC.md's last rule.

**What it did.** No row is ambiguous. Flag 10 is missing, a flag is new, and flags 11 and 12 are each
paired with the flag before. It reports `row 1 flag 9 (line 13) to row 1 flag 11 (line 15)` as
`squeezed 24.00 m in 120.00 m`, where the ice opened by 36 m.

If the three are those at 240, 300 and 360, the verdict is `1 missing, 1 new, 2 out of line`. Two
flags are `24.00 m west`, `probably replanted`, and no strain is listed at all. That verdict is the
same for each whole meter from 33 to 40, while 31 and 32 are ambiguous. It also happens with both
rows moved.

### Bug 2: one replanted pole makes it pair one row with the other

**Input.** Pole 1 is replanted 50 m north, at (-50, 75). Nothing else moves.

**Right answer.** Every flag is paired with itself, the drift is about 100 m east, and pole 1 shows as
strain or as out of line. The other two poles and all 24 flags fit one shift exactly. NOTES.md says
that "a smaller move of a pole ... shows as strain", as it does here for 40 m and for 60 m. The
settled rule about rows that move sideways against the poles doesn't cover this, since they didn't
move against two of the three.

**What it did.** `12 missing, 12 new, 3 strained, 3 slipped`, with no row ambiguous. Ten flags of row
1 are paired with those of row 2. The drift is `106.51 m toward 069.9 degrees`, with a rotation of
3.220 degrees. The crew is sent to a squeeze of 49.70 m beside pole 3, and pole 1 is in no finding.
45 m and 55 m also give 12 missing and 12 new. So does 30 m, with the rows 30 m apart.

### Bug 3: flags in a smooth bend are called replanted, and aren't measured

**Input.** Row 1's flags 4 to 8 (east 180 to 420) move north by 2, 4, 5, 4 and 2 m.

**Right answer.** All five are "the row bends here", and flag 6 is the furthest out, by about 5 m. Its
length to row 2 shrank by 10%, and is listed. NOTES.md says that a replanted flag moved "without
[its] neighbors", and that "three or more that moved sideways together are a bend in the row, and
are still measured". See also rule 6.

**What it did.** Flag 6 is `1.06 m north`, `probably replanted`, which makes it look the least moved
of the five. The squeezes of 2 m and 4 m on each side are listed, but not the worst one, of 5 m.

It's worse in a short row. Take six flags a row, with pole 2 at (350, 25) and pole 3 at (150, 300),
and bow row 1 north by 0, 2.4, 3.6, 3.6, 2.4 and 0 m. Four of the six are `probably replanted`,
including the two that didn't move. No bend is listed, and nor are the two squeezes of 3.6 m.

### Bug 4: a straight row is cut up if the rows are staggered and close

**Input.** The poles are at (-50, 15), (1800, 15) and (900, 400). One row is 12 flags 150 m apart from
(0, 0), and the other is the same from (75, 30). Everything moves 100 m east, and the flags at
(75, 30) and (225, 30) are lost.

**Right answer.** Two rows of 12, with two flags missing and nothing else. Both rows are exactly
straight, and no flag moved against another.

**What it did.** It finds four rows, of 13, 3, 3 and 3 flags, and two flags in no row. Row 1 has
flags from both sides of the runway. It's called ambiguous, and isn't measured, because its
`flags are 53.85 m from their expected places as paired`, though each is exactly where expected.

With no flag lost, moving those at east 600, 750 and 900 north by 3 m lists none as out of line.
Nor does moving just the one at 1500. Both show only as strain and slip. The rows are cut up in the
same way with 100 m between flags and 20 m between rows.

### For the owner to decide

These follow README.md or NOTES.md, or the tests allow them, but they could hurt a crew.

1. **With two poles, a mix-up can be `All clear`.** Leave out pole 3, and exchange east and north in
   the later survey. The brief is `All clear`, with a drift of 507 m north-west and a rotation of 90
   degrees. Exchanging the two poles' numbers is `All clear` too, with 180 degrees. Should so large a
   rotation be something to check?
2. **A wide rift can make the pole beyond it look replanted.** In the six-flag runway of bug 3, open
   a rift of 120 m at east 270. Pole 2 is astray, so it's `probably replanted`, and no strain is
   listed. The other signs are 2 missing, 2 new and 2 beyond the poles. So a pole off each end doesn't
   ensure that a rift of two spacings is measured, or that its rows are ambiguous.
3. **A slab between two cracks reads as replanted flags.** Move the flags at east 240 and 300 of both
   rows 3 m east. All four are `probably replanted`, and no strain is listed, though both rows opened
   and closed by 3 m at the same places. A crack that slips 3 m before the last two flags also calls
   them replanted, but there the lengths to pole 2 show the slip.
4. **Slip that's spread out can be `All clear`.** Leave out pole 3, and move everything past east 420
   north by 2 m, rising evenly from east 180.
5. **A flag in no row is never "beyond the poles".** Add one at (900, 400), and the brief is
   `All clear`, though README.md says that a runway with flags beyond its poles never is.
6. **Settling one row can put the other in doubt.** Slide row 1 east by 30 m, and number its flag 5,
   as the report asks. Row 2, which didn't move, is now ambiguous, so the crew needs a second visit.
   Should the report ask for a flag in each row?
7. **A row that slid over two thirds of a spacing is measured from the wrong pairs.** Slide row 1 east
   by 45 m. It's 1 missing and 1 new, with strain that assumes a slide of 15 m west. Moving both rows
   30 m north gives 12 missing and 12 new. You've settled both, and I saw nothing worse.

## 2027-01-07, a second review, of commit 5231c6a

I looked where the first review didn't. I ran 12,000 made-up surveys with their lines in two orders,
and followed the report's advice to number a flag in about 1,100 ambiguous ones. I tried rows of
three to five, flags in groups, crossing runways, lead-in flags, a ring, extra flags planted between
others, and the time for seven layouts at three sizes. For the files, I tried pipes, a link, the same
survey twice, a file cut short or doubled, the program's own output, blank lines, quoted line
breaks, semicolons, feet, degrees and a full disk. Nothing panicked. I found five more bugs.

**The runway** is as above, and each later survey again has 100 m added to every east.

### Bug 5: with flags four abreast, the rows run across the runway, and a slide isn't ambiguous

**Input.** The poles are at (-50, 25), (1370, 25) and (660, 300). Eight straight rows have 12 flags
each, 120 m apart from east 0. They're at north -15, -10, -5, 0, 50, 55, 60 and 65.

**Right answer.** Eight rows of 12, since "longer rows get their flags first" (NOTES.md). With no
change it's `All clear`. If the flags slide 3 m east, they're all paired. If they slide 60 m, the
rows are ambiguous, by SPEC.md's last rule. With three abreast, no change is `All clear`, and a slide
of 60 m is `6 ambiguous`.

**What it did.** It finds 12 rows of 8, `running north`. With no change it's `12 beyond the poles`,
though a pole stands off each end. A slide of 3, 4, 10 or 60 m adds `96 missing, 96 new`, with no row
ambiguous. A crack that opens 4 m at east 400 makes eight flags missing and eight new. Unlike in
bug 4, nothing is staggered.

### Bug 6: the order of the lines decides whether flags are out of line

**Input.** On the runway, the flag at (420, 0) moves 2.9 m north, and the one at (480, 0) moves 1.7 m
north. Run it again with each row listed from east to west in the earlier file.

**Right answer.** Both are `probably replanted`, as each is if it moves alone. Both moved over
`--offset`, and the other ten didn't move at all. README.md says that the lines may be "in any order",
so only the flags' names should differ between the runs.

**What it did.** West to east, it's `2 strained, 1 slipped`, and no flag is out of line. East to west,
it's `2 out of line`, with no strain or slip. README.md allows two replanted flags to read as a crack,
but not the same positions to have two answers. Of 4,000 such runways, with two replanted flags or
with one and a crack or slip, reversing the lines changed some flag's status in 100.

### Bug 7: in a row of five, a flag that didn't move is blamed for two that did

**Input.** Take five flags a row, with pole 2 at (290, 25) and pole 3 at (120, 300). The flags at
(180, 0) and (240, 0) move 3 m north.

**Right answer.** Those two are 3 m north and `probably replanted`, by NOTES.md's rule for "one or two
flags that moved over `--offset` without their neighbors". Every other marker fits one shift exactly.

**What it did.** Neither is out of line. The only flag that is, is `row 1 flag 3 (line 7)`, as
`1.50 m south`, `probably replanted`. So the crew would move a sound flag. Unlike in bug 3, there's
no smooth bend.

### Bug 8: doubled flags make a large survey take minutes

**Input.** Two rows of 4,500 flags, spaced as on the runway, with pole 2 at (269990, 25). Every fifth
flag has a second one 2 m outside it, at north -2 or 52. That's 10,803 markers. Nothing else changes.

**Right answer.** `All clear` in seconds. README.md says that "ten thousand take up to about ten
seconds", and without the second flags it takes 3.3 s.

**What it did.** `All clear` after 252 s, in a release build. The time grows about as the cube: 0.34 s
for 1,083 markers and 17 s for 4,323, so a runway of ordinary size isn't hurt. Staggered rows are slow
too. With 4,000 flags at 100 m spacing, in two rows 15 m apart, it takes 46 s.

### Bug 9: a whole row's slide is described from one missing flag

**Input.** On the runway, all of row 1 slides 36 m east.

**Right answer.** The row is ambiguous. The 11 pairs in `--show pairs` are each 24 m from their
expected places, and would be 36 m if slid. The crew may number any of them. A slide of 30 m gets
that kind of advice: `number one of flags 1 to 11`.

**What it did.** The row is ambiguous, but the distances are the wrong way around:
`flags are 36.00 m from their expected places as paired, and 24.00 m if slid by one`. The advice is
`number one of flags 1 to 1`, and flag 1 is the one that it lists as missing. Slides of 31, 32, 34,
38 and 40 m go the same way.

### For the owner to decide

These too follow README.md or NOTES.md, but could hurt a crew.

8. **Numbering flags can hide a slip.** Leave out pole 3, and move everything past east 330 north by
   0.75 m. That's `2 slipped`. Number the flags at east 300 and 360 of both rows, as README.md advises
   at a rift, and it's `All clear`, since a length between two poles has no references. With those at
   240 and 420 numbered too, 1.5 m is `All clear`. Should a numbered flag stay in its row?
9. **Latitude and longitude can be `All clear`.** README.md rules them out, but nothing checks. A
   runway 220 m wide, with flags 300 m apart and a rift of 40 m, is `2 strained` in meters and
   `All clear` in degrees, with a drift of 0.01 m. The usual runway in degrees is refused, but only
   because two positions round to the same one. Should a survey under a meter across be refused?
10. **Numbering the flag that the report names may not settle a slide.** Put the poles at (-50, -20),
    (-50, 70) and (710, 25), and slide row 1 east by 30 m. It asks for `one of flags 1 to 11`. Number
    flag 1, and it's astray and `probably replanted`, and the row is still ambiguous. README.md warns
    of this only at a rift.
11. **Ditto marks in a column of notes drop a marker.** Put a lone `"` in an extra column on two
    consecutive lines. CSV reads that as one quoted cell, so the second line's marker isn't read,
    and there's no message. In the later survey, it's then listed as missing. Should a cell with a
    line break be refused?
