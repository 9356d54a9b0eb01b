# Flags on Moving Ice

`iceflags` compares two surveys of the markers on an ice runway. Starting from a few numbered poles,
it fits the overall drift and rotation, pairs the look-alike flags, and measures between neighbors.
It lists missing and new markers, flags out of line, stretches of unusual strain, rows that are too
ambiguous to measure, and flags that the poles can't check.

    stet release -o out/iceflags
    out/iceflags example/2025.csv example/2026.csv

[example/report.txt](example/report.txt) is what that prints.

## Surveys

A survey is a CSV file with a line for each marker, in any order. Positions are meters on a flat
grid, and not latitude and longitude. `pole` is a pole's number, and is blank for a flag. At least
two poles have to be in both surveys. Other columns are ignored.

    pole,east,north
    1,4148.75,7265.40
    ,4200.12,7299.87

The rows are found from the earlier survey. The report names a marker by its row, its place in the
row and its line in the earlier file, and gives positions (east, north) in the later survey.

| Option | Default | Meaning |
|-|-|-|
| `--offset METERS` | 1 | A flag is out of line if it moved further than this against its row. |
| `--strain PERCENT` | 0.2 | A length is unusual if it changed by more than this, plus the noise. |
| `--noise METERS` | 0.1 | How much a length can change from survey error alone. At least 0.01. |
| `--show pairs` | | Prints a CSV of every marker: its status, its partner and its local movement. |
| `--show lengths` | | Prints a CSV of every length that was measured between neighbors. |

To settle an ambiguous row, work out on the ground which flag is which, and give one of them an
unused pole number in both files. If a rift crosses the row, number the flag on each side of it.

The exit code is 0 whatever the findings, 1 for a mistake in a survey, 2 for a wrong command line or
a file that can't be read, and 3 if the output couldn't be written. A thousand markers take about a
tenth of a second, and ten thousand take up to about ten seconds.

## Poles

Put a pole off each end of the runway, and a third well off the line between those two.

**Mixed-up surveys are refused.** The misfit of all the poles that are in both surveys is the root
mean square of the distances that are left after their best shift and rotation. If it's over 10 m,
each single exchange is tried in the later survey: east with north, or the numbers of two of those
poles. If any brings the misfit below a fifth of what it was, there's no report or table, the exit
code is 1, and the message names each one that does. The mistake may be in either file, and neither
is ever corrected.

    iceflags: the surveys look mixed up: check east and north, or poles 1 and 2

**Flags with no pole beyond them are listed,** since a wide rift there can look like lost flags and
new ones. Positions are taken in the earlier survey, along the line from a row's first flag to its
last. A flag is beyond the poles if it's more than 10 m before all of them, or more than 10 m past
all of them. Each paired pole counts, however far to the side, unless it's astray, which means that
its distances to most of the others changed by over 20%.

    Beyond the poles
      row 1  flag 1        a wide rift here could go unseen
      row 1  flags 7 to 8  a wide rift here could go unseen

Missing flags and those of ambiguous rows are listed too. Being listed changes no measurement and
neither CSV table. With no such flags, the report leaves the section out.

## What's proved

These hold for any two surveys that are accepted. They're about the comparison, from the markers
that were read to the findings. That good surveys are accepted, and that the findings are printed,
is only tested.

- No marker is paired with two others. A pole pairs only with its own number, and a flag only with a
  flag. The matcher is held to this by a check each time it makes a pair.
- A pole whose number is in both surveys is always paired.
- The missing markers and the new ones are exactly those that weren't paired.
- A flag is only paired inside the area where it was looked for. Where that area is, and that it
  reaches three quarters of a spacing, are only tested.
- If every marker and its partner differ by the same shift and rotation, to within a millimeter on
  each axis, there's no stretch to inspect, whatever the options. That the right flags get paired is
  only tested.
- Each length is between two paired markers, and is right to the millimeter. The stretches to
  inspect hold every length that changed by more than your limits, and no other.
- Along a row that isn't ambiguous, each paired flag is measured to the next, stepping over those
  that are called replanted. Choosing those, and the neighbors off the rows, is only tested.
- A row is ambiguous if three paired flags in a row each stand at most twice as far from where the
  next was expected as from their own places. Working out the expected places is only tested, and so
  are the other reasons for doubt: a whole row's slide, and a jump at a wide rift.
- When a row is ambiguous because it could be slid, the distances given for the slide add up to at
  most twice those as paired.
- Nothing is measured to a flag of an ambiguous row, or to a marker that's called replanted. This
  relies on no flag being in two rows, which is checked on every run.
- The flags of a row that are found to be beyond the poles are exactly those more than 10 m before
  or past all the poles that count. Choosing those poles, and giving each end one line, are only
  tested.

## What's only tested

Refusing mixed-up surveys and never one that was only shifted and rotated, the drift, finding the
rows and their spacing, choosing each flag's partner, flags out of line, reading the files and
wording the output. The tests use made-up runways whose true pairs are known, with stretch, shear,
bends, noise, cracks, rifts, gaps, bars of close flags, and lost and replanted flags. The search for
mix-ups, the matcher and the choice of neighbors are also compared with brute force, and the report
and the tables with the findings. It hasn't been tried on a real survey.

## Limits

- A mix-up can go unnoticed with only two poles, or with poles nearly in a line. So can two mix-ups
  at once, since only single exchanges are tried.
- Rows that move sideways by over half the distance between them, and flags a meter or two apart,
  can be wrongly paired.
- Numbering the flags beside a rift that's near most of the poles may not settle the row.
- A survey must be saved as UTF-8.

Across a rift of up to two spacings, with poles off both ends of the row, the tests find no flag
taken for another unless its row is ambiguous. Where a row has no pole close beyond the rift, that
can still happen, with no warning but any lines under "Beyond the poles", if:

- the rift is about a whole number of spacings wide, or flags at the rift or the row's end were lost
- the rift is in a gap so long that it splits the row in two
- the ice closed by two thirds of a spacing or more, instead of opening
- the rift is well over a spacing wide, and the only poles are far out to the sides
