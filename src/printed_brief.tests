// What `--show brief` prints.
import vectors { vec2 }
import server/scenarios
import ./commands { shown, with_tool }
import ./runways {
  bent, corner_runway, cracked, drifted, flags_at, moved, nudged, poles_at, rifted, row_of,
  runway_among, with_row_slid_past, without,
}
import ./survey { Marker }

// The corner runway, with its first flag at (1000, 2000).
fn surveyed_runway(flags: Int = 8) -> List<Marker> { drifted(corner_runway(flags), 1000.0, 2000.0) }

test "the brief is all clear for a runway that only moved and turned" with scenarios {
  with_tool(() => {
    after = drifted(corner_runway(), 1270.0, 1860.0, 90.0)
    expect shown(surveyed_runway(), after, "--show brief") == """
      All clear

      Overall movement
        Drift     50.00 m toward 036.9 degrees (north-east)
        Rotation  90.000 degrees counterclockwise

      """
  })
}

// Every flag has a partner and nothing is measured, so the brief has no other entries.
test "a brief with an ambiguous row says so, and isn't all clear" with scenarios {
  with_tool(() => {
    before = poles_at([(-40.0, 60.0), (200.0, 60.0)]) + row_of(3, 50.0)
    expect shown(before, nudged(before, 2, 5, 24.0, 0.0), "--show brief") == """
      To check: 1 ambiguous

      Overall movement
        Drift     none
        Rotation  none

      Ambiguous rows
        row 1  flags are 24.00 m from their expected places as paired, and 26.00 m if slid by one
               not measured; to settle it, number one of flags 1 to 2 in both surveys

      """
  })
}

test "the brief lists the flags that are beyond the poles" with scenarios {
  with_tool(() => {
    survey = row_of(8) + poles_at([(69.0, -30.0), (349.0, -30.0)])
    expect shown(survey, survey, "--show brief") == """
      To check: 2 beyond the poles

      Overall movement
        Drift     none
        Rotation  none

      Beyond the poles
        row 1  flag 1        a wide rift here could go unseen
        row 1  flags 7 to 8  a wide rift here could go unseen

      """
  })
}

test "the brief counts and lists missing and new markers" with scenarios {
  with_tool(() => {
    after = drifted(without(surveyed_runway(), [2, 13]), 100.0) + flags_at([(1300.0, 2200.0)])
    expect shown(surveyed_runway(), after, "--show brief") == """
      To check: 2 missing, 1 new

      Overall movement
        Drift     100.00 m toward 090.0 degrees (east)
        Rotation  none

      Missing markers
        row 1 flag 3 (line 4)   expected at 1220.00, 2000.00
        row 2 flag 6 (line 15)  expected at 1400.00, 2060.00

      New markers
        flag (line 20 of the later survey)  at 1300.00, 2200.00

      """
  })
}

test "the brief lists a flag that's out of line" with scenarios {
  with_tool(() => {
    after = drifted(bent(surveyed_runway(), 11, [3.0]), 100.0)
    expect shown(surveyed_runway(), after, "--show brief") == """
      To check: 1 out of line

      Overall movement
        Drift     100.00 m toward 090.0 degrees (east)
        Rotation  none

      Out of line
        row 2 flag 4 (line 13)  3.00 m north  at 1280.00, 2063.00  probably replanted

      """
  })
}

test "the brief counts a stretch of several lengths once, and heeds --strain" with scenarios {
  with_tool(() => {
    after = moved(surveyed_runway(), at => {
      at + vec2(if at.x > 1270.0 { 101.5 } else if at.x > 1210.0 { 100.6 } else { 100.0 }, 0.0)
    })

    expect shown(surveyed_runway(), after, "--show brief") == """
      To check: 2 strained

      Overall movement
        Drift     100.66 m toward 090.0 degrees (east)
        Rotation  none

      Unusual strain
        row 1 flag 4 (line 5) to row 1 flag 6 (line 7)
          stretched 1.50 m in 120.00 m (+1.25%), most just after row 1 flag 5 (line 6) (+1.50%)
          from 1280.00, 2000.00 to 1401.50, 2000.00
        row 2 flag 4 (line 13) to row 2 flag 6 (line 15)
          stretched 1.50 m in 120.00 m (+1.25%), most just after row 2 flag 5 (line 14) (+1.50%)
          from 1280.00, 2060.00 to 1401.50, 2060.00

      """
    expect shown(surveyed_runway(), after, "--show brief --strain 2") == """
      All clear

      Overall movement
        Drift     100.66 m toward 090.0 degrees (east)
        Rotation  none

      """
  })
}

test "the brief counts a slip between two rows once" with scenarios {
  with_tool(() => {
    after = drifted(with_row_slid_past(), 1100.0, 2000.0)
    expect shown(surveyed_runway(), after, "--show brief") == """
      To check: 1 slipped

      Overall movement
        Drift     101.20 m toward 090.0 degrees (east)
        Rotation  0.083 degrees clockwise

      Sideways slip
        between rows 1 and 2: row 1 flag 1 (line 2) to row 1 flag 8 (line 9)
          slipped up to 2.40 m to the right, in 8 lengths
          from 1100.00, 2000.00 to 1520.00, 2000.00

      """
  })
}

test "the brief gives several kinds of finding in the report's order" with scenarios {
  with_tool(() => {
    broken = rifted(cracked(surveyed_runway(12), 1450.0, 1.8), 1450, 1)
    after = drifted(nudged(broken, 2, 3, 3.0, 0.0), 100.0) + flags_at([(1400.0, 2250.0)])
    expect shown(surveyed_runway(12), after, "--show brief") == """
      To check: 1 new, 1 out of line, 2 strained, 2 slipped

      Overall movement
        Drift     100.37 m toward 089.6 degrees (east)
        Rotation  0.170 degrees counterclockwise

      New markers
        flag (line 30 of the later survey)  at 1400.00, 2250.00

      Out of line
        row 1 flag 3 (line 4)  3.00 m east  at 1223.00, 2000.00  probably replanted

      Unusual strain
        row 1 flag 8 (line 9) to row 1 flag 9 (line 10)
          stretched 1.03 m in 60.00 m (+1.71%)
          from 1520.00, 2000.00 to 1581.00, 2001.80
        row 2 flag 8 (line 21) to row 2 flag 9 (line 22)
          stretched 1.03 m in 60.00 m (+1.71%)
          from 1520.00, 2060.00 to 1581.00, 2061.80

      Sideways slip
        row 1 flag 8 (line 9) to row 1 flag 9 (line 10)
          slipped 1.80 m to the left
          from 1520.00, 2000.00 to 1581.00, 2001.80
        row 2 flag 8 (line 21) to row 2 flag 9 (line 22)
          slipped 1.80 m to the left
          from 1520.00, 2060.00 to 1581.00, 2061.80

      """
  })
}

test "the brief heeds --offset, and lists a pole that's astray after the flags" with scenarios {
  with_tool(() => {
    before = runway_among([(-40.0, -25.0), (-40.0, 75.0), (700.0, -25.0), (700.0, 75.0)])
    after = drifted(nudged(bent(before, 20, [-0.8]), 1, 2, -400.0, 0.0), 100.0)
    expect shown(before, after, "--show brief --offset 0.5") == """
      To check: 2 out of line

      Overall movement
        Drift     100.00 m toward 090.0 degrees (east)
        Rotation  none

      Out of line
        row 2 flag 5 (line 22)  0.80 m south   at 340.00, 49.20   probably replanted
        pole 2 (line 3)         400.00 m west  at -340.00, 75.00  probably replanted

      """
  })
}
