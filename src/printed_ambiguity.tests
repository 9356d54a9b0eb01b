// What the command prints about ambiguous rows.
import server/scenarios
import ./commands { shown, with_tool }
import ./runways {
  drifted, nudged, poles_at, rifted, row_below_poles, row_found_at, row_of, runway_among,
  three_pole_runway,
}

test "an ambiguous row is reported, and so is the doubt about what's missing" with scenarios {
  with_tool(() => {
    output = shown(row_below_poles(), row_found_at([76.0, 126.0, 176.0, 26.0]))
    expect output.contains("""
      Ambiguous rows
        row 1  flags are 26.00 m from their expected places as paired, and 24.00 m if slid by one
               not measured; to settle it, number one of flags 1 to 2 in both surveys

      """)
    expect shown(row_below_poles(), row_found_at([74.0, 124.0]))
      .contains("row 1 flag 1 (line 4)  expected at 0.00, 0.00  uncertain: its row is ambiguous\n")
  })
}

test "three flags that slid 36 m of 60 leave their row ambiguous and unmeasured" with scenarios {
  with_tool(() => {
    before = three_pole_runway()
    first = each(5, 10)
    after = drifted(nudged(before, first + 2, first + 5, 36.0, 0.0), 100.0)
    expect shown(before, after, "--show brief").contains("""
      Ambiguous rows
        row 1  flags are 24.00 m from their expected places as paired, and 36.00 m if slid by one
               not measured; to settle it, number one of flags {first} to {first + 2} in both surveys

      """)
    expect shown(before, after, "--show lengths") == """
      from_line,to_line,row,before,after,change,percent,unusual,slip,slipped
      17,18,2,60.000,60.000,0.000,0.000,no,0.000,no
      18,19,2,60.000,60.000,0.000,0.000,no,0.000,no
      19,20,2,60.000,60.000,0.000,0.000,no,0.000,no
      20,21,2,60.000,60.000,0.000,0.000,no,0.000,no
      21,22,2,60.000,60.000,0.000,0.000,no,0.000,no
      22,23,2,60.000,60.000,0.000,0.000,no,0.000,no
      23,24,2,60.000,60.000,0.000,0.000,no,0.000,no
      24,25,2,60.000,60.000,0.000,0.000,no,0.000,no
      25,26,2,60.000,60.000,0.000,0.000,no,0.000,no
      26,27,2,60.000,60.000,0.000,0.000,no,0.000,no
      27,28,2,60.000,60.000,0.000,0.000,no,0.000,no
      2,17,,55.901,55.901,0.000,0.000,no,0.000,no
      3,28,,55.901,55.901,0.000,0.000,no,0.000,no
      4,22,,251.793,251.793,0.000,0.000,no,0.000,no
      4,23,,251.793,251.793,0.000,0.000,no,0.000,no

      """
  })
}

test "a row that crosses a wide rift is ambiguous, and the rift is still listed" with scenarios {
  with_tool(() => {
    before = poles_at([(-40.0, -25.0), (460.0, -25.0)]) + row_of(8)
    output = shown(before, rifted(before, 210, 45))
    expect output.contains("""
      Ambiguous rows
        row 1  its movement jumps by 60.00 m from row 1 flag 8 (line 11) to pole 2 (line 3)
               not measured; to settle it, number the flag on each side of any rift in both surveys

      """)
    expect output.contains("row 1 flag 5 (line 8)  expected at 240.00, 0.00  uncertain: its row")
    expect output.contains("pole 1 (line 2) to pole 2 (line 3)\n    stretched 45.00 m in 500.00 m")
  })
}

test "--show pairs marks what's in doubt" with scenarios {
  with_tool(() => {
    before = row_below_poles()
    expect shown(before, row_found_at([74.0, 124.0]), "--show pairs").contains(
      "\nmaybe missing,,1,1,4,0.000,0.000,,,,,\nambiguous,,1,2,5,50.000,0.000,4,74.000,0.000,,\n"
    )
    expect shown(before, row_found_at([24.0, 74.0, 124.0, -26.0]), "--show pairs")
      .ends_with("\nmaybe new,,,,,,,7,-26.000,0.000,,\n")
  })
}

test "the flags that a slide leaves missing and new are uncertain" with scenarios {
  with_tool(() => {
    before = three_pole_runway()
    after = drifted(nudged(before, 7, 10, 36.0, 0.0), 100.0)
    expect shown(before, after, "--show brief") == """
      To check: 1 ambiguous, 1 missing, 1 new

      Overall movement
        Drift     100.00 m toward 090.0 degrees (east)
        Rotation  none

      Ambiguous rows
        row 1  flags are 24.00 m from their expected places as paired, and 36.00 m if slid by one
               not measured; to settle it, number one of flags 5 to 7 in both surveys

      Missing markers
        row 1 flag 5 (line 9)  expected at 340.00, 0.00  uncertain: its row is ambiguous

      New markers
        flag (line 11 of the later survey)  at 496.00, 0.00  uncertain: its row is ambiguous

      """
  })
}

test "a wide rift with no pole beyond it makes both rows ambiguous" with scenarios {
  with_tool(() => {
    before = runway_among([(-40.0, -25.0), (-40.0, 75.0)])
    after = drifted(rifted(before, 390, 45), 100.0)
    expect shown(before, after, "--show brief") == """
      To check: 2 ambiguous, 2 beyond the poles, 2 missing, 2 new

      Overall movement
        Drift     100.00 m toward 090.0 degrees (east)
        Rotation  none

      Ambiguous rows
        row 1  its movement jumps by 15.00 m from row 1 flag 7 (line 10) to row 1 flag 9 (line 12)
               not measured; to settle it, number the flag on each side of any rift in both surveys
        row 2  its movement jumps by 15.00 m from row 2 flag 7 (line 22) to row 2 flag 9 (line 24)
               not measured; to settle it, number the flag on each side of any rift in both surveys

      Beyond the poles
        row 1  flags 1 to 12  a wide rift here could go unseen
        row 2  flags 1 to 12  a wide rift here could go unseen

      Missing markers
        row 1 flag 8 (line 11)  expected at 520.00, 0.00   uncertain: its row is ambiguous
        row 2 flag 8 (line 23)  expected at 520.00, 50.00  uncertain: its row is ambiguous

      New markers
        flag (line 15 of the later survey)  at 805.00, 0.00   uncertain: its row is ambiguous
        flag (line 27 of the later survey)  at 805.00, 50.00  uncertain: its row is ambiguous

      """
  })
}

test "a wide rift is measured once the flags beside it are numbered" with scenarios {
  with_tool(() => {
    var before = runway_among([(-40.0, -25.0), (-40.0, 75.0), (700.0, -25.0), (700.0, 75.0)])
    for i, flag in [9, 10, 21, 22] { before[flag].pole = u64(10 + i) }
    after = drifted(rifted(before, 330, 45), 100.0)
    expect shown(before, after, "--show brief") == """
      To check: 4 strained

      Overall movement
        Drift     122.50 m toward 090.0 degrees (east)
        Rotation  none

      Unusual strain
        row 1 flag 5 (line 10) to row 1 flag 6 (line 13)
          stretched 45.00 m in 180.00 m (+25.00%)
          from 340.00, 0.00 to 565.00, 0.00
        row 2 flag 5 (line 22) to row 2 flag 6 (line 25)
          stretched 45.00 m in 180.00 m (+25.00%)
          from 340.00, 50.00 to 565.00, 50.00
        pole 10 (line 11) to pole 11 (line 12)
          stretched 45.00 m in 60.00 m (+75.00%)
          from 400.00, 0.00 to 505.00, 0.00
        pole 12 (line 23) to pole 13 (line 24)
          stretched 45.00 m in 60.00 m (+75.00%)
          from 400.00, 50.00 to 505.00, 50.00

      """
  })
}
