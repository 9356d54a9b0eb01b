// What the command prints about the movement, the rows and the poles.
import server/scenarios
import ./commands { shown, with_tool }
import ./runways {
  add_marker, bent, corner_runway, drifted, nudged, poles_at, rifted, row_of, three_pole_runway,
}
import ./survey { Marker }

test "reports the movement, the rows, and what's missing and new" with scenarios {
  with_tool(() => {
    before = poles_at([(-100.0, 0.0), (100.0, 0.0)]) + drifted(row_of(3, 50.0), -50.0)
    var after = drifted([4, 1, 0, 2].map(i => before[i]), 30.0, 40.0, -90.0)
    add_marker(edit after, 0.0, 0.0, 7)
    expect shown(before, after) == """
      Overall movement
        Drift     50.00 m toward 036.9 degrees (north-east)
        Rotation  90.000 degrees clockwise

      Local stretching
        Along the rows  +0.00%, the median of 1 length
        Elsewhere       +0.00%, the median of 2 lengths

      Markers
        Before  2 poles, 3 flags
        After   3 poles, 2 flags
        Paired  2 poles, 2 flags

      Rows
        row 1  3 flags  running east from line 4 to line 6

      Ambiguous rows: none

      Missing markers
        row 1 flag 2 (line 5)  expected at 30.00, 40.00

      New markers
        pole 7 (line 6 of the later survey)  at 0.00, 0.00

      Out of line: none

      Unusual strain: none

      Sideways slip: none

      """
  })
}

test "a runway that turned by a right angle isn't mixed up" with scenarios {
  with_tool(() => {
    before = corner_runway()
    after = drifted(before, 1000.0, 500.0, 90.0)
    expect shown(before, after) == """
      Overall movement
        Drift     1019.80 m toward 048.2 degrees (north-east)
        Rotation  90.000 degrees counterclockwise

      Local stretching
        Along the rows  +0.00%, the median of 14 lengths
        Elsewhere       +0.00%, the median of 12 lengths

      Markers
        Before  4 poles, 16 flags
        After   4 poles, 16 flags
        Paired  4 poles, 16 flags

      Rows
        row 1  8 flags  running east from line 2 to line 9
        row 2  8 flags  running east from line 10 to line 17

      Ambiguous rows: none

      Missing markers: none

      New markers: none

      Out of line: none

      Unusual strain: none

      Sideways slip: none

      """
  })
}

test "a middle pole that crossed the others' line by a meter isn't a mix-up" with scenarios {
  with_tool(() => {
    before = row_of(8) + poles_at([(-40.0, -50.0), (210.0, -49.5), (460.0, -50.0)])
    after = drifted(bent(before, 9, [-1.0]), 100.0, 50.0)
    expect shown(before, after) == """
      Overall movement
        Drift     111.76 m toward 063.5 degrees (north-east)
        Rotation  none

      Local stretching
        Along the rows  +0.00%, the median of 7 lengths
        Elsewhere       +0.74%, the median of 4 lengths

      Markers
        Before  3 poles, 8 flags
        After   3 poles, 8 flags
        Paired  3 poles, 8 flags

      Rows
        row 1  8 flags  running east from line 2 to line 9

      Ambiguous rows: none

      Missing markers: none

      New markers: none

      Out of line: none

      Unusual strain
        row 1 flag 4 (line 5) to pole 2 (line 11)
          stretched 0.86 m in 57.88 m (+1.48%)
          from 280.00, 50.00 to 310.00, -0.50
        row 1 flag 5 (line 6) to pole 2 (line 11)
          stretched 0.86 m in 57.88 m (+1.48%)
          from 340.00, 50.00 to 310.00, -0.50

      Sideways slip
        row 1 flag 4 (line 5) to pole 2 (line 11)
          slipped 0.52 m to the right
          from 280.00, 50.00 to 310.00, -0.50
        row 1 flag 5 (line 6) to pole 2 (line 11)
          slipped 0.52 m to the left
          from 340.00, 50.00 to 310.00, -0.50

      """
  })
}

test "a pole that was replanted a runway's width away shows as strain and slip" with scenarios {
  with_tool(() => {
    before = three_pole_runway()
    after = drifted(nudged(before, 0, 1, 0.0, 50.0), 100.0)
    expect shown(before, after, "--show brief") == """
      To check: 1 strained, 2 slipped

      Overall movement
        Drift     100.02 m toward 088.9 degrees (east)
        Rotation  0.774 degrees clockwise

      Unusual strain
        pole 1 (line 2) to row 1 flag 1 (line 5)
          stretched 34.24 m in 55.90 m (+61.25%)
          from 50.00, 75.00 to 100.00, 0.00

      Sideways slip
        pole 1 (line 2) to row 1 flag 1 (line 5)
          slipped 44.72 m to the right
          from 50.00, 75.00 to 100.00, 0.00
        pole 1 (line 2) to row 2 flag 1 (line 17)
          slipped 44.72 m to the right
          from 50.00, 75.00 to 100.00, 50.00

      """
  })
}

test "with all the poles at one end, every flag is listed as beyond them" with scenarios {
  with_tool(() => {
    poles = poles_at([(-40.0, -25.0), (-40.0, 85.0), (-120.0, 30.0)])
    before = row_of(8) + row_of(8, north: 60.0) + poles
    after = rifted(before, 210, 60)
    expect shown(before, after) == """
      Overall movement
        Drift     none
        Rotation  none

      Local stretching
        Along the rows  +0.00%, the median of 12 lengths
        Elsewhere       +0.00%, the median of 11 lengths

      Markers
        Before  3 poles, 16 flags
        After   3 poles, 16 flags
        Paired  3 poles, 14 flags

      Rows
        row 1  8 flags  running east from line 2 to line 9
        row 2  8 flags  running east from line 10 to line 17

      Ambiguous rows: none

      Beyond the poles
        row 1  flags 1 to 8  a wide rift here could go unseen
        row 2  flags 1 to 8  a wide rift here could go unseen

      Missing markers
        row 1 flag 5 (line 6)   expected at 240.00, 0.00
        row 2 flag 5 (line 14)  expected at 240.00, 60.00

      New markers
        flag (line 9 of the later survey)   at 480.00, 0.00
        flag (line 17 of the later survey)  at 480.00, 60.00

      Out of line: none

      Unusual strain: none

      Sideways slip: none

      """
  })
}

test "each end that's beyond the poles has a line, and a lost pole doesn't count" with scenarios {
  with_tool(() => {
    before = row_of(8) + poles_at([(69.0, -30.0), (349.0, -30.0), (460.0, -30.0)])
    after = drifted(before[..10], 100.0, 50.0)
    expect shown(before, after) == """
      Overall movement
        Drift     111.80 m toward 063.4 degrees (north-east)
        Rotation  none

      Local stretching
        Along the rows  +0.00%, the median of 7 lengths
        Elsewhere       +0.00%, the median of 4 lengths

      Markers
        Before  3 poles, 8 flags
        After   2 poles, 8 flags
        Paired  2 poles, 8 flags

      Rows
        row 1  8 flags  running east from line 2 to line 9

      Ambiguous rows: none

      Beyond the poles
        row 1  flag 1        a wide rift here could go unseen
        row 1  flags 7 to 8  a wide rift here could go unseen

      Missing markers
        pole 3 (line 12)  expected at 560.00, 20.00

      New markers: none

      Out of line: none

      Unusual strain: none

      Sideways slip: none

      """
  })
}

fn four_abreast() -> List<Marker> {
  three_pole_runway(12, 120.0, [-15.0, -10.0, -5.0, 0.0, 50.0, 55.0, 60.0, 65.0])
}

test "with flags four abreast, a crack is measured along each of the eight rows" with scenarios {
  with_tool(() => {
    after = drifted(rifted(four_abreast(), 400, 4), 100.0)
    expect shown(four_abreast(), after, "--show brief") == """
      To check: 8 strained

      Overall movement
        Drift     102.67 m toward 090.0 degrees (east)
        Rotation  0.001 degrees clockwise

      Unusual strain
        row 1 flag 4 (line 8) to row 1 flag 5 (line 9)
          stretched 4.00 m in 120.00 m (+3.33%)
          from 460.00, -15.00 to 584.00, -15.00
        row 2 flag 4 (line 20) to row 2 flag 5 (line 21)
          stretched 4.00 m in 120.00 m (+3.33%)
          from 460.00, -10.00 to 584.00, -10.00
        row 3 flag 4 (line 32) to row 3 flag 5 (line 33)
          stretched 4.00 m in 120.00 m (+3.33%)
          from 460.00, -5.00 to 584.00, -5.00
        row 4 flag 4 (line 44) to row 4 flag 5 (line 45)
          stretched 4.00 m in 120.00 m (+3.33%)
          from 460.00, 0.00 to 584.00, 0.00
        row 5 flag 4 (line 56) to row 5 flag 5 (line 57)
          stretched 4.00 m in 120.00 m (+3.33%)
          from 460.00, 50.00 to 584.00, 50.00
        row 6 flag 4 (line 68) to row 6 flag 5 (line 69)
          stretched 4.00 m in 120.00 m (+3.33%)
          from 460.00, 55.00 to 584.00, 55.00
        row 7 flag 4 (line 80) to row 7 flag 5 (line 81)
          stretched 4.00 m in 120.00 m (+3.33%)
          from 460.00, 60.00 to 584.00, 60.00
        row 8 flag 4 (line 92) to row 8 flag 5 (line 93)
          stretched 4.00 m in 120.00 m (+3.33%)
          from 460.00, 65.00 to 584.00, 65.00

      """
  })
}

test "flags four abreast are paired if they slid 8 m, and ambiguous if 60 m" with scenarios {
  with_tool(() => {
    before = four_abreast()
    after = drifted(nudged(before, 3, 99, 8.0, 0.0), 100.0)
    expect shown(before, after, "--show brief") == """
      To check: 6 strained, 6 slipped

      Overall movement
        Drift     107.76 m toward 090.0 degrees (east)
        Rotation  0.007 degrees counterclockwise

      Unusual strain
        pole 1 (line 2) to row 4 flag 1 (line 41)
          stretched 7.26 m in 55.90 m (+12.98%)
          from 50.00, 25.00 to 108.00, 0.00
        pole 1 (line 2) to row 5 flag 1 (line 53)
          stretched 7.26 m in 55.90 m (+12.98%)
          from 50.00, 25.00 to 108.00, 50.00
        pole 2 (line 3) to row 4 flag 12 (line 52)
          squeezed 7.02 m in 55.90 m (-12.57%)
          from 1470.00, 25.00 to 1428.00, 0.00
        pole 2 (line 3) to row 5 flag 12 (line 64)
          squeezed 7.02 m in 55.90 m (-12.57%)
          from 1470.00, 25.00 to 1428.00, 50.00
        pole 3 (line 4) to row 8 flag 6 (line 94)
          squeezed 1.85 m in 242.54 m (-0.76%)
          from 760.00, 300.00 to 708.00, 65.00
        pole 3 (line 4) to row 8 flag 7 (line 95)
          stretched 2.10 m in 242.54 m (+0.87%)
          from 760.00, 300.00 to 828.00, 65.00

      Sideways slip
        pole 1 (line 2) to row 4 flag 1 (line 41)
          slipped 3.58 m to the left
          from 50.00, 25.00 to 108.00, 0.00
        pole 1 (line 2) to row 5 flag 1 (line 53)
          slipped 3.58 m to the right
          from 50.00, 25.00 to 108.00, 50.00
        pole 2 (line 3) to row 4 flag 12 (line 52)
          slipped 3.58 m to the left
          from 1470.00, 25.00 to 1428.00, 0.00
        pole 2 (line 3) to row 5 flag 12 (line 64)
          slipped 3.58 m to the right
          from 1470.00, 25.00 to 1428.00, 50.00
        pole 3 (line 4) to row 8 flag 6 (line 94)
          slipped 7.75 m to the left
          from 760.00, 300.00 to 708.00, 65.00
        pole 3 (line 4) to row 8 flag 7 (line 95)
          slipped 7.75 m to the left
          from 760.00, 300.00 to 828.00, 65.00

      """
    expect shown(before, drifted(nudged(before, 3, 99, 60.0, 0.0), 100.0), "--show brief")
      .starts_with("To check: 8 ambiguous")
  })
}

test "staggered rows are whole, and two lost flags are all that there is to check" with scenarios {
  with_tool(() => {
    poles = poles_at([(-50.0, 15.0), (1800.0, 15.0), (900.0, 400.0)])
    before = poles + row_of(12, 150.0) + drifted(row_of(12, 150.0), 75.0, 30.0)
    after = drifted(before[..15] + before[17..], 100.0)
    expect shown(before, after, "--show brief") == """
      To check: 2 missing

      Overall movement
        Drift     100.00 m toward 090.0 degrees (east)
        Rotation  none

      Missing markers
        row 2 flag 1 (line 17)  expected at 175.00, 30.00
        row 2 flag 2 (line 18)  expected at 325.00, 30.00

      """
    expect shown(before, after, "--show report").contains("""
      Rows
        row 1  12 flags  running east from line 5 to line 16
        row 2  12 flags  running east from line 17 to line 28

      """)
  })
}

test "one of two close poles that moved 2 m shows as strain, and not as rotation" with scenarios {
  with_tool(() => {
    poles = poles_at([(-40.0, -10.0), (-40.0, 55.0)])
    before = poles + row_of(20, 150.0) + row_of(20, 150.0, 45.0)
    after = drifted(nudged(before, 0, 1, 2.0, 0.0), 100.0)
    expect shown(before, after, "--show brief") == """
      To check: 2 beyond the poles, 1 strained

      Overall movement
        Drift     100.05 m toward 090.0 degrees (east)
        Rotation  none

      Beyond the poles
        row 1  flags 1 to 20  a wide rift here could go unseen
        row 2  flags 1 to 20  a wide rift here could go unseen

      Unusual strain
        pole 1 (line 2) to row 1 flag 1 (line 4)
          squeezed 1.94 m in 41.23 m (-4.70%)
          from 62.00, -10.00 to 100.00, 0.00

      """
  })
}
