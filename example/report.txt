Overall movement
  Drift     161.53 m toward 306.5 degrees (north-west)
  Rotation  0.400 degrees counterclockwise

Local stretching
  Along the rows  +0.05%, the median of 27 lengths
  Elsewhere       +0.00%, the median of 17 lengths

Markers
  Before  3 poles, 38 flags
  After   3 poles, 37 flags
  Paired  3 poles, 36 flags

Rows
  row 1  16 flags  running east from line 5 to line 20
  row 2  16 flags  running east from line 21 to line 36
  row 3  6 flags   running east from line 37 to line 42

Ambiguous rows
  row 3  flags are 18.98 m from their expected places as paired, and 21.08 m if slid by one
         not measured; to settle it, number one of flags 1 to 5 in both surveys

Missing markers
  row 1 flag 4 (line 8)    expected at 4296.45, 7475.69
  row 2 flag 15 (line 35)  expected at 5101.26, 7839.38

New markers
  flag (line 20 of the later survey)  at 4702.20, 7530.72

Out of line
  row 2 flag 6 (line 26)  3.17 m north  at 4423.97, 7590.59  probably replanted

Unusual strain
  row 1 flag 10 (line 14) to row 1 flag 12 (line 16)
    stretched 1.38 m in 159.91 m (+0.86%), most just after row 1 flag 11 (line 15) (+1.20%)
    from 4746.26, 7643.02 to 4897.51, 7699.05
  row 2 flag 10 (line 30) to row 2 flag 12 (line 32)
    stretched 1.39 m in 160.18 m (+0.86%), most just after row 2 flag 11 (line 31) (+1.18%)
    from 4725.16, 7699.51 to 4876.66, 7755.65

Sideways slip: none
