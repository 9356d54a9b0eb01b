# Flags on Moving Ice

`iceflags` compares two surveys of the markers on an ice runway. Starting from a few numbered poles,
it fits the overall drift and rotation, pairs the look-alike flags, and measures between neighbors.
It lists missing and new markers, flags out of line, stretches of unusual strain, and rows that are
too ambiguous to measure.

    stet release -o out/iceflags
    out/iceflags example/2025.csv example/2026.csv

[example/report.txt](example/report.txt) is what that prints.

## Surveys

A survey is a CSV file with a line for each marker, in any order. Positions are meters on a flat
grid, and not latitude and longitude. `pole` is a pole's number, and is blank for a flag. At least
two poles have to be in both surveys. Other columns are ignored.

    pole,east,north
    1,4148.75,7265.40
    ,4200.12,7299.87

The rows are found from the earlier survey. The report names a marker by its row, its place in the
row and its line in the earlier file, and gives positions (east, north) in the later survey.

| Option | Default | Meaning |
|-|-|-|
| `--offset METERS` | 1 | A flag is out of line if it moved further than this against its row. |
| `--strain PERCENT` | 0.2 | A length is unusual if it changed by more than this, plus the noise. |
| `--noise METERS` | 0.1 | How much a length can change from survey error alone. At least 0.01. |
| `--show pairs` | | Prints a CSV of every marker: its status, its partner and its local movement. |
| `--show lengths` | | Prints a CSV of every length that was measured between neighbors. |

To settle an ambiguous row, work out on the ground which flag is which, and give one of them an
unused pole number in both files. If a rift crosses the row, number the flag on each side of it.

The exit code is 0 whatever the findings, 1 for a mistake in a survey, 2 for a wrong command line or
a file that can't be read, and 3 if the output couldn't be written. A thousand markers take about a
tenth of a second, and ten thousand take under ten seconds.

## What's proved

- No marker is paired with two others. A pole pairs only with its own number, and a flag only with a
  flag. The matcher is held to this by a check each time it makes a pair.
- A pole whose number is in both surveys is always paired.
- The missing markers and the new ones are exactly those that weren't paired.
- If two paired markers were only shifted and rotated, to within a millimeter on each axis, the
  length between them isn't unusual, whatever the options. That the right flags get paired is only
  tested.
- Each length is right to the millimeter. Every one that changed by more than the limit is in a
  stretch to inspect, and no other is. Choosing the neighbors is only tested.
- Given how far a row's flags are from their expected places, as paired and as slid, a slide that
  leaves them at most twice as far out in total is a close call. Working out those distances, and
  marking the row as ambiguous, are only tested.

## What's only tested

The drift, finding the rows, choosing each flag's partner, flags out of line, reading the files and
wording the output. The tests use made-up runways whose true pairs are known, with stretch, noise,
cracks, and lost and replanted flags. The matcher and the choice of neighbors are also compared with
brute force. It hasn't been tried on a real survey.
