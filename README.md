# Flags on Moving Ice

`iceflags` tells the crew of an ice runway where to inspect it. The crew surveys the runway's
markers each season, and the ice carries all of them along in between. A few markers are numbered
poles, but most are flags that look alike, and some of those get lost or put back in the wrong
place.

The program compares two surveys. Starting from the poles, it works out which flag is which, and
separates the movement of the whole runway from local damage. It then lists the markers that are
missing, new or out of line, and the places where the ice stretched or slipped.

## Try it

Build the program and run it on the two example surveys, with the earlier one first.

    stet release -o out/iceflags
    out/iceflags example/2025.csv example/2026.csv

It prints this report.

    Overall movement
      Drift     161.53 m toward 306.5 degrees (north-west)
      Rotation  0.400 degrees counterclockwise

    Local stretching
      Along the rows  +0.05%, the median of 27 lengths
      Elsewhere       +0.00%, the median of 17 lengths

    Markers
      Before  3 poles, 38 flags
      After   3 poles, 37 flags
      Paired  3 poles, 36 flags

    Rows
      row 1  16 flags  running east from line 5 to line 20
      row 2  16 flags  running east from line 21 to line 36
      row 3  6 flags   running east from line 37 to line 42

    Ambiguous rows
      row 3  flags are 18.98 m from their expected places as paired, and 21.08 m if slid by one
             not measured; to settle it, number one of flags 1 to 5 in both surveys

    Missing markers
      row 1 flag 4 (line 8)    expected at 4296.45, 7475.69
      row 2 flag 15 (line 35)  expected at 5101.26, 7839.38

    New markers
      flag (line 20 of the later survey)  at 4702.20, 7530.72

    Out of line
      row 2 flag 6 (line 26)  3.17 m north  at 4423.97, 7590.59  probably replanted

    Unusual strain
      row 1 flag 10 (line 14) to row 1 flag 12 (line 16)
        stretched 1.38 m in 159.91 m (+0.86%), most just after row 1 flag 11 (line 15) (+1.20%)
        from 4746.26, 7643.02 to 4897.51, 7699.05
      row 2 flag 10 (line 30) to row 2 flag 12 (line 32)
        stretched 1.39 m in 160.18 m (+0.86%), most just after row 2 flag 11 (line 31) (+1.18%)
        from 4725.16, 7699.51 to 4876.66, 7755.65

    Sideways slip: none

The whole runway drifted about 160 m, which does it no harm. The crew should look for two lost
flags, check one new flag and one that's 3 m out of line, and inspect the ice that stretched between
flags 10 and 12 of both long rows. Row 3 slid about halfway from one flag to the next, so the
program can't tell which of its flags is which, and doesn't measure it.

The report names a flag by its row, its place in the row and its line in the earlier file. It gives
positions as east and north in the later survey.

## Words

- A **marker** is a numbered **pole** or an unnumbered **flag**. It's **paired** once it has been
  found in both surveys. Otherwise it's **missing** from the later one, or **new** in it.
- A **row** is three or more flags in a nearly straight line in the earlier survey. Its **spacing**
  is the step that they were planted at.
- The **drift** and the **rotation** are the movement of the whole runway.
- A **length** is the distance between two neighboring markers. **Strain** is a change in a length,
  and **slip** is one end of it moving sideways past the other.
- A **crack** is a break in the ice, and a **rift** is one that has opened wide.
- A flag is **out of line** if it moved against the rest of its row. If one or two flags moved
  without their neighbors, they were probably **replanted**, which means that someone put them back
  in another place, so nothing is measured to them. Three or more that moved sideways together are a
  **bend** in the row, and are still measured.
- A row is **ambiguous** if its flags could about as well be taken for their neighbors, as when it
  slid half a spacing or crosses a rift. Nothing is measured to such a row.
- A pole is **astray** if its distances to most of the other poles changed by over 20%. It's listed
  as out of line and probably replanted, and isn't used.
- A flag is **beyond the poles** if no pole stands further out along its row, so that a rift there
  could go unseen.

## Use it on your own runway

Put a pole off each end of the runway, and a third well off the line between those two. That's
advice, and the program only requires two poles that are in both surveys.

Save each survey as a CSV file with a line for each marker, in any order. Positions are meters on a
flat grid, and not latitude and longitude. `pole` is a pole's number, and is blank for a flag. Other
columns are ignored.

    pole,east,north
    1,4148.75,7265.40
    ,4200.12,7299.87

| Option | Default | Meaning |
|-|-|-|
| `--offset METERS` | 1 | A flag is out of line if it moved further than this against its row. |
| `--strain PERCENT` | 0.2 | A length is unusual if it changed by more than this, plus the noise. |
| `--noise METERS` | 0.1 | How much a length can change from survey error alone. At least 0.01. |
| `--slip METERS` | 0.5 | A length has to slip sideways by more than this to be listed. |
| `--show brief` | | Prints a verdict, the overall movement and just the sections that have entries. |
| `--show pairs` | | Prints a CSV of every marker: its status, its partner and its local movement. |
| `--show lengths` | | Prints a CSV of every length that was measured between neighbors, with its strain and its slip. |

To settle an ambiguous row, work out on the ground which flag is which, and give one of them an
unused pole number in both files. If a rift crosses the row, number the flag on each side of it.

The exit code is 0 whatever the findings, 1 for a mistake in a survey, 2 for a wrong command line or
a file that can't be read, and 3 if the output couldn't be written. A thousand markers take about a
tenth of a second, and ten thousand take up to about ten seconds.

## What's proved

These hold for any two surveys that are accepted. They start from the markers that were read, the
rows that were found and the place where each flag was expected, and end before anything is printed.
All of those steps are only tested, and so is giving each flag the right partner. So a proved length
can still be between wrongly paired flags. [Limits](#limits) has such cases.

### Pairing

- No marker is paired with two others. A pole pairs only with its own number, and a flag only with a
  flag. The matcher is held to this by a check each time it makes a pair.
- A pole whose number is in both surveys is always paired.
- The missing markers and the new ones are exactly those that weren't paired.
- A flag is only paired inside the area where it was looked for. That area's size is only tested.

### Strain and slip

- If every marker and its partner differ by the same shift and rotation, to within a millimeter on
  each axis, no strain or slip is found, whatever the options.
- Each measured length is between two paired markers, and is right to the millimeter.
- Along a row that isn't ambiguous, each paired flag is measured to the next, stepping over those
  that are called replanted. Which flags are called that is only tested, and so is which lengths are
  measured off the rows.
- Nothing is measured to a flag of an ambiguous row, or to a marker that's called replanted. This
  relies on no flag being in two rows, which is checked on every run.
- The stretches to inspect hold every measured length that changed by more than your limits, and no
  other.
- The slips to list hold every measured length whose offsets all go one way and are over both
  limits, and no other. Only tested: that a row's lengths are compared in order along it, each
  slip's size and direction, and joining slips into entries.

### Warnings

- A row should be ambiguous if sliding it by one flag fits about equally well. One case of that is
  proved: three consecutive flags are all paired, and each is at most twice as far from the next
  one's expected place as from its own. The rest is only tested: three that slid and weren't
  all paired, or that end the row, a whole row's slide, and a jump at a wide rift.
- When a row is ambiguous because it could be slid, the distance given for the slide is at most
  twice the one as paired, before rounding. That those two distances are right is only tested.
- The flags of a row that are found to be beyond the poles are exactly those more than 10 m before
  or past all the poles that count. Which poles count, and giving each end one line, are only
  tested.
- The brief picks each of its seven sections if there's a finding of that kind, and only then. So it
  drops no kind of finding, but it isn't proved that `All clear` means an undamaged runway. The
  verdict itself, with its counts, is only tested.

## What's only tested

These jobs are tested, and aren't proved:

- The program reads the files, fits the drift and words the output.
- It refuses surveys that are mixed up, and never calls a plain shift and rotation a mix-up.
- It finds the rows and their spacing.
- It gives each flag the right partner, even if a pole was replanted.
- It finds the flags that are out of line, even beside a crack, and tells a bend from replanting.

The tests use made-up runways whose true pairs are known. Those have stretch, shear, bends, noise,
cracks, slips, slides, rifts, gaps, bars of close flags, flags abreast, staggered rows, and lost and
replanted markers. The search for mix-ups, the matcher, the choice of neighbors, and the slips and
their entries are also compared with brute force. The report and the tables are compared with the
findings, and the brief with the report. The program hasn't been tried on a real survey.

`stet prove` checks the proofs, and `stet test --scripts` runs the tests. To change the program,
start with `compare` in [src/comparison.stet](src/comparison.stet), which runs each stage in turn.
[NOTES.md](NOTES.md) has the rules that it must keep.

## The brief

`--show brief` cuts the report down to send to the field. The other options, the refusals and the
exit codes are as for the report. This is the brief for a runway with one replanted flag.

    To check: 1 out of line

    Overall movement
      Drift     100.00 m toward 090.0 degrees (east)
      Rotation  none

    Out of line
      row 2 flag 4 (line 13)  3.00 m north  at 1280.00, 2063.00  probably replanted

After the verdict and the overall movement come those of these sections that have entries, exactly
as the report prints them. The verdict counts their entries, as in `To check: 2 missing, 1 new`.
With no entries, it reads `All clear`.

| Section | Its word in the verdict | One entry is |
|-|-|-|
| Ambiguous rows | `ambiguous` | a row |
| Beyond the poles | `beyond the poles` | a run of flags in one row |
| Missing markers | `missing` | a marker |
| New markers | `new` | a marker |
| Out of line | `out of line` | a marker |
| Unusual strain | `strained` | a stretch of one or more lengths |
| Sideways slip | `slipped` | a length, or a slip between two rows |

The first two are kept because damage there could go unseen. So a runway whose rows go beyond its
poles is never `All clear`.

## Poles

**Mixed-up surveys are refused.** The misfit of all the poles that are in both surveys is the root
mean square of the distances that are left after their best shift and rotation. If it's over 10 m,
each single exchange is tried in the later survey: east with north, or the numbers of two of those
poles. If any brings the misfit below a fifth of what it was, there's no report or table, the exit
code is 1, and the message names each one that does. The mistake may be in either file, and neither
is ever corrected.

    iceflags: the surveys look mixed up: check east and north, or poles 1 and 2

**One replanted pole of three or more doesn't mislead the pairing,** if nothing else moved. It shows
as strain and slip, or as out of line if it's astray. If it moved along a row by two thirds of a
spacing or more, that row may be called ambiguous, since a rift would look the same.

**Flags with no pole beyond them are listed,** since a wide rift there can look like lost flags and
new ones. Positions are taken in the earlier survey, along the line from a row's first flag to its
last. A flag is beyond the poles if it's more than 10 m before all of them, or more than 10 m past
all of them. Each paired pole counts, however far to the side, unless it's astray.

    Beyond the poles
      row 1  flag 1        a wide rift here could go unseen
      row 1  flags 7 to 8  a wide rift here could go unseen

Missing flags and those of ambiguous rows are listed too. Being listed changes no measurement and
neither CSV table. With no such flags, the report leaves the section out.

## Sideways slip

A crack that slips across the runway, or one row that slides past another, barely changes any
length. But it turns the lengths that cross it, against those around them.

A measured length's *turn* is its change of direction between the surveys. It's compared with its
*references*. For a length along a row, those are the ones just before and after it, or at an end
the next two, or as many as there are. For any other, they're the ones along a row that share a
marker with it. Its *offset* from each is its later length times the sine of its turn minus the
reference's. Counterclockwise is positive, and is called left: seen from either side of a crack, the
other side moved to the left.

If all its offsets have one sign, its *slip* is the one nearest zero. Otherwise it's zero, and isn't
listed. With no references it has none. A slip is unusual if every offset's size is over both of:

- `--slip`
- `--noise` times (1 + L/R), plus `--strain` percent of L, where L and R are the earlier lengths of
  it and that reference

The report ends with the unusual slips, in the order of `--show lengths`. Consecutive lengths
between the same two rows that slipped the same way are one entry.

    Sideways slip
      row 1 flag 4 (line 5) to row 1 flag 5 (line 6)
        slipped 1.80 m to the left
        from 280.00, 50.00 to 340.00, 51.80
      between rows 1 and 2: row 1 flag 6 (line 7) to row 1 flag 8 (line 9)
        slipped up to 2.40 m to the right, in 3 lengths
        from 400.00, 51.80 to 520.00, 51.80

A length can be both strained and slipped. Nothing is measured to an ambiguous row or a replanted
marker. In `--show lengths`, `slip` is signed, or blank with no references, and `slipped` says
whether it's unusual.

Where three or more flags on each side of a crack moved together, none of them is called replanted.
If a row's unusual slips all go one way, and cut it into pieces of three or more paired flags, bends
are judged in each piece as if it were a row.

## Limits

### The surveys

- A survey must be saved as UTF-8.
- Latitude and longitude aren't always refused, and can be `All clear` despite a rift.
- A lone `"` in another column, such as a ditto mark, starts a quoted cell. The markers from the
  next line to the next such mark are dropped with no message.
- A mix-up can go unnoticed with only two poles, or with poles nearly in a line, and be `All clear`
  with a large rotation. So can two mix-ups at once, since only single exchanges are tried.
- The time grows faster than the number of markers, most of all if many flags have a second one
  close beside them.

### Finding the rows

You can check the rows that were found under "Rows" in the report.

- The lines with the most flags are the rows. So rows run across a runway that has as many flags
  abreast as along it. Flags in clusters, or abreast at a slant, can also be put in the wrong rows.
- Long bars of close flags across the runway's thresholds can spoil the rows.
- Staggered rows that are less than about a tenth of a spacing apart can be taken for one row that
  zigzags. Ones that curve, are crookedly planted or overlap by only a few flags can be cut up.
- A flag that's in no row is never listed as beyond the poles.

### Choosing partners

- Rows that move sideways by over half the distance between them, and flags a meter or two apart,
  can be wrongly paired.
- Flags that slid over two thirds of a spacing can be taken for their neighbors, and measured so,
  with one flag missing and one new.
- A replanted pole can still give flags the wrong partners if there are only two poles, or if other
  markers moved by over a tenth as much.
- A wide rift can make the pole beyond it astray. It's then listed as replanted, and the rift may
  show only as missing and new flags.
- If a row slid by a half to two thirds of a spacing, its two distances can be given the wrong way
  around, and the flag to number can be one that's listed as missing. Any of the slid flags will do.
- Numbering a flag may not settle its row, at a rift or a slide, if it's so near most of the poles
  that it counts as astray. Settling one row can put the next in doubt, so number a flag in each.

### Bends, replanting and slip

- Where a bend and replanting can't be told apart, it's taken for a bend, and measured. So a
  replanted flag can show as a bend or as strain if its neighbors moved the same way, if it's near
  the end of a row that bends there, or if its row is short and also moved against the poles.
- Flags are judged against the rest of their row. So one or two can still be called replanted at
  a sharp corner of a bend, or where the row's end cuts off all but those of a bend.
- A bend in a row of three to five flags can still have a flag called replanted.
- Bends are given from the line that most of the row follows. In a short row, flags that stood still
  can be listed as the bend, and ones that moved can be left out.
- A crack that cuts off only a row's last one or two flags can read as replanted flags. So can a
  slab between two cracks with one or two flags of each row on it, and then no strain is listed.
- Slip that's spread over several spacings can go unseen, or read as a bend.
- A length between two poles has no references, so numbering the flags beside a crack can hide its
  slip.
- If a row's first or last length slips, the other lengths at its end flag have no other reference
  there. They can be listed too, as slipping the opposite way.
- Replanting is judged against a whole row's line, which a crack can tilt. So in such a row, a
  replanted flag's distance can be understated, and one that moved less than the crack did can read
  as slip or a bend. One that lands on the line of the crack's other side can be taken for sound,
  and its neighbor for replanted.
- Two replanted flags that happen to line up with a third can read as a crack. Whether they do can
  depend on which end of the row is listed first.

### Rifts with no pole beyond them

Across a rift of up to two spacings, with poles off both ends of the row, the tests find no flag
taken for another unless its row is ambiguous. Where a row has no pole close beyond the rift, that
can still happen, with no warning but any lines under "Beyond the poles", if:

- the rift is about a whole number of spacings wide, or flags at the rift or the row's end were lost
- the rift is in a gap so long that it splits the row in two
- the ice closed by two thirds of a spacing or more, instead of opening
- the rift is well over a spacing wide, and the only poles are far out to the sides
