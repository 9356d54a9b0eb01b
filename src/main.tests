// These tests run the real main on a simulated machine.
import vectors { vec2 }
import server/scenarios { CommandResult, run_command }
import ./geometry { meters }
import ./runways {
  add_marker, bent, corner_runway, cracked, drifted, flags_at, joined, moved, nudged, poles_at,
  rifted, row_of, three_pole_runway, without,
}

// Saves two surveys as a.csv and b.csv, and runs the command on them.
fn run_on(before: [Marker], after: [Marker], options: Str = "") -> CommandResult {
  scenarios.write_file("a.csv", file_of(before))
  scenarios.write_file("b.csv", file_of(after))
  run_command("a.csv b.csv {options}")
}

// Returns what's printed by a run that has to succeed.
fn shown(before: [Marker], after: [Marker], options: Str = "") -> Text {
  ran = run_on(before, after, options)
  expect ran.exit_code == 0 and ran.stderr.is_empty()
  ran.stdout
}

// The header is line 1, so the marker at index 0 is on line 2.
fn file_of(markers: [Marker]) -> Text {
  lines = markers.map(marker => {
    pole = marker.pole.map(number => "{number}") else ""
    "{pole},{meters(marker.at.east)},{meters(marker.at.north)}\n"
  })

  "pole,east,north\n{lines.join("")}"
}

fn with_tool(scene: fn()) { scenarios.run(main, autostart: false, scene) }

test "reports the movement, the rows, and what's missing and new" with scenarios {
  with_tool(() => {
    before = poles_at([(-100.0, 0.0), (100.0, 0.0)]) + drifted(row_of(3, 50.0), -50.0)
    var after = drifted([4, 1, 0, 2].map(i => before[i]), 30.0, 40.0, -90.0)
    add_marker(edit after, 0.0, 0.0, 7)
    expect shown(before, after) == """
      Overall movement
        Drift     50.00 m toward 036.9 degrees (north-east)
        Rotation  90.000 degrees clockwise

      Local stretching
        Along the rows  +0.00%, the median of 1 length
        Elsewhere       +0.00%, the median of 2 lengths

      Markers
        Before  2 poles, 3 flags
        After   3 poles, 2 flags
        Paired  2 poles, 2 flags

      Rows
        row 1  3 flags  running east from line 4 to line 6

      Ambiguous rows: none

      Missing markers
        row 1 flag 2 (line 5)  expected at 30.00, 40.00

      New markers
        pole 7 (line 6 of the later survey)  at 0.00, 0.00

      Out of line: none

      Unusual strain: none

      Sideways slip: none

      """
  })
}

// Two poles to the north, and then a row of flags that are 50 m apart.
fn row_below_poles(flags: Int = 3) -> List<Marker> {
  joined([poles_at([(0.0, 60.0), (200.0, 60.0)]), row_of(flags, 50.0)])
}

// Returns those two poles, and flags at these distances east on that row's line.
fn row_found_at(easts: [F64]) -> List<Marker> {
  row_below_poles(0) + flags_at(easts.map(east => (east, 0.0)))
}

test "an ambiguous row is reported, and so is the doubt about what's missing" with scenarios {
  with_tool(() => {
    output = shown(row_below_poles(), row_found_at([76.0, 126.0, 176.0, 26.0]))
    expect output.contains("""
      Ambiguous rows
        row 1  flags are 26.00 m from their expected places as paired, and 24.00 m if slid by one
               not measured; to settle it, number one of flags 1 to 2 in both surveys

      """)
    expect shown(row_below_poles(), row_found_at([74.0, 124.0]))
      .contains("row 1 flag 1 (line 4)  expected at 0.00, 0.00  uncertain: its row is ambiguous\n")
  })
}

test "a row that crosses a wide rift is ambiguous, and the rift is still listed" with scenarios {
  with_tool(() => {
    before = poles_at([(-40.0, -25.0), (460.0, -25.0)]) + row_of(8)
    output = shown(before, rifted(before, 210, 45))
    expect output.contains("""
      Ambiguous rows
        row 1  its movement jumps by 60.00 m from row 1 flag 8 (line 11) to pole 2 (line 3)
               not measured; to settle it, number the flag on each side of any rift in both surveys

      """)
    expect output.contains("row 1 flag 5 (line 8)  expected at 240.00, 0.00  uncertain: its row")
    expect output.contains("pole 1 (line 2) to pole 2 (line 3)\n    stretched 45.00 m in 500.00 m")
  })
}

test "a flag is out of line if it moved further than --offset" with scenarios {
  with_tool(() => {
    before = row_below_poles()
    after = bent(before, 3, [-2.0])
    expect shown(before, after).contains(
      "Out of line\n  row 1 flag 2 (line 5)  2.00 m south  at 50.00, -2.00  probably replanted\n"
    )
    expect shown(before, after, "--offset 2.5").contains("Out of line: none\n")
    expect run_on(before, after, "--offset 0").exit_code == 2
  })
}

// Pole 1, three flags at these distances east and pole 2, all in one line. Each pole is 50 m out.
fn row_between_poles(easts: [F64; 3]) -> List<Marker> {
  poles = poles_at([(easts[0] - 50.0, 0.0), (easts[2] + 50.0, 0.0)])
  poles[..1] + flags_at(easts.map(east => (east, 0.0))) + poles[1..]
}

test "strain is unusual if it's over --strain and --noise together" with scenarios {
  with_tool(() => {
    before = row_between_poles([0.0, 50.0, 100.0])
    after = row_between_poles([0.0, 49.7, 99.0])
    expect shown(before, after).ends_with("""
      Unusual strain
        row 1 flag 1 (line 3) to row 1 flag 3 (line 5)
          squeezed 1.00 m in 100.00 m (-1.00%), most just after row 1 flag 2 (line 4) (-1.40%)
          from 0.00, 0.00 to 99.00, 0.00

      Sideways slip: none

      """)
    expect shown(before, after, "--strain 1 --noise 0.199").contains("squeezed 0.70 m")
    expect shown(before, after, "--strain 1 --noise 0.2")
      .ends_with("strain: none\n\nSideways slip: none\n")
    expect run_on(before, after, "--noise 0").exit_code == 2
  })
}

test "--show pairs accounts for every marker" with scenarios {
  with_tool(() => {
    before = row_below_poles(4)
    after = drifted(bent(before[..5], 3, [-2.0]), 10.0) + flags_at([(500.0, 500.0)])
    expect shown(before, after, "--show pairs") == pairs_header + """
      paired,1,,,2,0.000,60.000,2,10.000,60.000,0.000,0.000
      paired,2,,,3,200.000,60.000,3,210.000,60.000,0.000,0.000
      paired,,1,1,4,0.000,0.000,4,10.000,0.000,0.000,0.000
      replanted,,1,2,5,50.000,0.000,5,60.000,-2.000,0.000,-2.000
      paired,,1,3,6,100.000,0.000,6,110.000,0.000,0.000,0.000
      missing,,1,4,7,150.000,0.000,,,,,
      new,,,,,,,7,500.000,500.000,,

      """
  })
}

const pairs_header = "status,pole,row,flag,before_line,before_east,before_north,"
  + "after_line,after_east,after_north,local_east,local_north\n"

test "--show pairs marks what's in doubt" with scenarios {
  with_tool(() => {
    before = row_below_poles()
    expect shown(before, row_found_at([74.0, 124.0]), "--show pairs").contains(
      "\nmaybe missing,,1,1,4,0.000,0.000,,,,,\nambiguous,,1,2,5,50.000,0.000,4,74.000,0.000,,\n"
    )
    expect shown(before, row_found_at([24.0, 74.0, 124.0, -26.0]), "--show pairs")
      .ends_with("\nmaybe new,,,,,,,7,-26.000,0.000,,\n")
  })
}

test "--show lengths has every length that was measured" with scenarios {
  with_tool(() => {
    before = row_between_poles([0.0, 50.0, 100.0])
    after = row_between_poles([0.0, 49.9, 99.0])
    expect shown(before, after, "--show lengths") == """
      from_line,to_line,row,before,after,change,percent,unusual,slip,slipped
      3,4,1,50.000,49.900,-0.100,-0.200,no,0.000,no
      4,5,1,50.000,49.100,-0.900,-1.800,yes,0.000,no
      2,3,,50.000,50.000,0.000,0.000,no,0.000,no
      5,6,,50.000,50.000,0.000,0.000,no,0.000,no

      """
  })
}

test "one shared pole isn't enough" with scenarios {
  with_tool(() => {
    before = poles_at([(0.0, 0.0), (9.0, 0.0)])
    var after = copy before
    after[1].pole = 3
    expect run_on(before, after) == CommandResult {
      exit_code: 1,
      stderr: "iceflags: at least two numbered poles must be in both surveys\n",
    }
  })
}

test "a mistake in a survey is reported with its file and line" with scenarios {
  with_tool(() => {
    before = poles_at([(0.0, 0.0)])
    expect run_on(before, before + poles_at([(5.0, 5.0)])) == CommandResult {
      exit_code: 1,
      stderr: "iceflags: b.csv: line 3: this pole's number is already used on line 2\n",
    }
  })
}

test "a missing file or operand exits with 2" with scenarios {
  with_tool(() => {
    expect run_command("x y")
      == CommandResult { exit_code: 2, stderr: "iceflags: x: no such file or folder\n" }
    expect run_command("x").exit_code == 2
  })
}

const example_before: [u8] = embed "../example/2025.csv"
const example_after: [u8] = embed "../example/2026.csv"
const example_report: [u8] = embed "../example/report.txt"

// The example was made with two lost flags, a new one, one replanted 3.2 m out of line, a zone that
// stretched by 1.38 m, and an apron row that slid 19 m of its 40 m spacing.
test "the example gives its report" with scenarios {
  files: [(Str, [u8]); 2] = [("2025.csv", example_before), ("2026.csv", example_after)]
  scenarios.run(main, autostart: false, files: files, () => {
    expect run_command("2025.csv 2026.csv").stdout.bytes == example_report
  })
}

fn mixed_up(to_check: Str) -> CommandResult {
  CommandResult { exit_code: 1, stderr: "iceflags: the surveys look mixed up: check {to_check}\n" }
}

test "a survey with east and north exchanged is refused, whatever is to be shown" with scenarios {
  with_tool(() => {
    after = moved(drifted(corner_runway(), 100.0, 50.0), at => vec2(at.y, at.x))
    for options in ["", "--show brief", "--show pairs", "--show lengths"] {
      expect run_on(corner_runway(), after, options) == mixed_up("east and north")
    }
  })
}

// Returns the corner runway after it has drifted, with two of its poles' numbers exchanged.
fn with_poles_exchanged(a: u64, b: u64) -> List<Marker> {
  drifted(corner_runway(), 100.0, 50.0).map(marker => Marker {
    ..marker,
    pole: if marker.pole == a { b } else if marker.pole == b { a } else { marker.pole },
  })
}

test "a survey with two poles' numbers exchanged is refused" with scenarios {
  with_tool(() => {
    before = corner_runway()
    expect run_on(before, with_poles_exchanged(1, 2)) == mixed_up("poles 1 and 2")
    expect run_on(before, with_poles_exchanged(1, 3)) == mixed_up("poles 1 and 3")
    expect run_on(before, with_poles_exchanged(1, 3), "--show brief") == mixed_up("poles 1 and 3")
  })
}

// Pole 3 is about as far from pole 1 as from pole 2, so exchanging those two mirrors the poles too.
test "the example is refused if east and north are exchanged in a header" with scenarios {
  with_tool(() => {
    scenarios.write_file("a.csv", example_before)
    scenarios.write_file("b.csv", example_after.replace("east,north", "north,east"))
    expect run_command("a.csv b.csv") == mixed_up("east and north, or poles 1 and 2")
  })
}

test "a runway that turned by a right angle isn't mixed up" with scenarios {
  with_tool(() => {
    before = corner_runway()
    after = drifted(before, 1000.0, 500.0, 90.0)
    expect shown(before, after) == """
      Overall movement
        Drift     1019.80 m toward 048.2 degrees (north-east)
        Rotation  90.000 degrees counterclockwise

      Local stretching
        Along the rows  +0.00%, the median of 14 lengths
        Elsewhere       +0.00%, the median of 12 lengths

      Markers
        Before  4 poles, 16 flags
        After   4 poles, 16 flags
        Paired  4 poles, 16 flags

      Rows
        row 1  8 flags  running east from line 2 to line 9
        row 2  8 flags  running east from line 10 to line 17

      Ambiguous rows: none

      Missing markers: none

      New markers: none

      Out of line: none

      Unusual strain: none

      Sideways slip: none

      """
  })
}

test "nor is one whose middle pole moved a meter, across the line of the others" with scenarios {
  with_tool(() => {
    before = row_of(8) + poles_at([(-40.0, -50.0), (210.0, -49.5), (460.0, -50.0)])
    after = drifted(bent(before, 9, [-1.0]), 100.0, 50.0)
    expect shown(before, after) == """
      Overall movement
        Drift     111.76 m toward 063.5 degrees (north-east)
        Rotation  none

      Local stretching
        Along the rows  +0.00%, the median of 7 lengths
        Elsewhere       +0.74%, the median of 4 lengths

      Markers
        Before  3 poles, 8 flags
        After   3 poles, 8 flags
        Paired  3 poles, 8 flags

      Rows
        row 1  8 flags  running east from line 2 to line 9

      Ambiguous rows: none

      Missing markers: none

      New markers: none

      Out of line: none

      Unusual strain
        row 1 flag 4 (line 5) to pole 2 (line 11)
          stretched 0.86 m in 57.88 m (+1.48%)
          from 280.00, 50.00 to 310.00, -0.50
        row 1 flag 5 (line 6) to pole 2 (line 11)
          stretched 0.86 m in 57.88 m (+1.48%)
          from 340.00, 50.00 to 310.00, -0.50

      Sideways slip
        row 1 flag 4 (line 5) to pole 2 (line 11)
          slipped 0.52 m to the right
          from 280.00, 50.00 to 310.00, -0.50
        row 1 flag 5 (line 6) to pole 2 (line 11)
          slipped 0.52 m to the left
          from 340.00, 50.00 to 310.00, -0.50

      """
  })
}

test "with all the poles at one end, every flag is listed as beyond them" with scenarios {
  with_tool(() => {
    poles = poles_at([(-40.0, -25.0), (-40.0, 85.0), (-120.0, 30.0)])
    before = row_of(8) + row_of(8, north: 60.0) + poles
    after = rifted(before, 210, 60)
    expect shown(before, after) == """
      Overall movement
        Drift     none
        Rotation  none

      Local stretching
        Along the rows  +0.00%, the median of 12 lengths
        Elsewhere       +0.00%, the median of 11 lengths

      Markers
        Before  3 poles, 16 flags
        After   3 poles, 16 flags
        Paired  3 poles, 14 flags

      Rows
        row 1  8 flags  running east from line 2 to line 9
        row 2  8 flags  running east from line 10 to line 17

      Ambiguous rows: none

      Beyond the poles
        row 1  flags 1 to 8  a wide rift here could go unseen
        row 2  flags 1 to 8  a wide rift here could go unseen

      Missing markers
        row 1 flag 5 (line 6)   expected at 240.00, 0.00
        row 2 flag 5 (line 14)  expected at 240.00, 60.00

      New markers
        flag (line 9 of the later survey)   at 480.00, 0.00
        flag (line 17 of the later survey)  at 480.00, 60.00

      Out of line: none

      Unusual strain: none

      Sideways slip: none

      """
  })
}

test "each end that's beyond the poles has a line, and a lost pole doesn't count" with scenarios {
  with_tool(() => {
    before = row_of(8) + poles_at([(69.0, -30.0), (349.0, -30.0), (460.0, -30.0)])
    after = drifted(before[..10], 100.0, 50.0)
    expect shown(before, after) == """
      Overall movement
        Drift     111.80 m toward 063.4 degrees (north-east)
        Rotation  none

      Local stretching
        Along the rows  +0.00%, the median of 7 lengths
        Elsewhere       +0.00%, the median of 4 lengths

      Markers
        Before  3 poles, 8 flags
        After   2 poles, 8 flags
        Paired  2 poles, 8 flags

      Rows
        row 1  8 flags  running east from line 2 to line 9

      Ambiguous rows: none

      Beyond the poles
        row 1  flag 1        a wide rift here could go unseen
        row 1  flags 7 to 8  a wide rift here could go unseen

      Missing markers
        pole 3 (line 12)  expected at 560.00, 20.00

      New markers: none

      Out of line: none

      Unusual strain: none

      Sideways slip: none

      """
  })
}

fn long_row_with_end_poles() -> List<Marker> {
  joined([row_of(12), poles_at([(-40.0, 7.0), (700.0, 7.0)])])
}

// The runway has turned right around. Flag 3 was replanted, and flag 7 was lost beside a crack.
test "--show lengths has each length's slip" with scenarios {
  with_tool(() => {
    damaged = bent(cracked(long_row_with_end_poles(), 330.0, -0.9), 2, [3.0])
    after = drifted(without(damaged, [6]), 900.0, 450.0, 180.0)
    stdout = """
      from_line,to_line,row,before,after,change,percent,unusual,slip,slipped
      2,3,1,60.000,60.000,0.000,0.000,no,0.000,no
      3,5,1,120.000,120.000,0.000,0.000,no,0.000,no
      5,6,1,60.000,60.000,0.000,0.000,no,0.000,no
      6,7,1,60.000,60.000,0.000,0.000,no,0.000,no
      7,9,1,120.000,120.003,0.003,0.003,no,-0.900,yes
      9,10,1,60.000,60.000,0.000,0.000,no,0.000,no
      10,11,1,60.000,60.000,0.000,0.000,no,0.000,no
      11,12,1,60.000,60.000,0.000,0.000,no,0.000,no
      12,13,1,60.000,60.000,0.000,0.000,no,0.000,no
      2,14,,40.607,40.607,0.000,0.000,no,0.000,no
      13,15,,40.607,40.607,0.000,0.000,no,0.000,no

      """
    expect shown(long_row_with_end_poles(), after, "--show lengths") == stdout
    expect shown(long_row_with_end_poles(), after, "--show lengths --slip 0.9")
      == stdout.replace("-0.900,yes", "-0.900,no")
  })
}

test "a length with no references has a blank slip" with scenarios {
  with_tool(() => {
    poles = poles_at([(0.0, 0.0), (50.0, 0.0)])
    expect shown(poles, poles, "--show lengths")
      .ends_with("slipped\n2,3,,50.000,50.000,0.000,0.000,no,,no\n")
  })
}

test "--slip is refused as --offset is" with scenarios {
  with_tool(() => {
    survey = corner_runway()
    expect run_on(survey, survey, "--slip 0").stderr.contains("more than 0")
    for meters in ["0", "-1", "0.0001", "far"] {
      stderr = run_on(survey, survey, "--offset {meters}").stderr.replace("--offset", "--slip")
      expect run_on(survey, survey, "--slip {meters}") == CommandResult { exit_code: 2, stderr }
    }
  })
}

test "a crack that slipped across the runway is listed in each row" with scenarios {
  with_tool(() => {
    after = drifted(cracked(corner_runway(), 210.0, 1.8), 100.0, 50.0)
    expect shown(corner_runway(), after) == """
      Overall movement
        Drift     112.21 m toward 063.0 degrees (north-east)
        Rotation  0.260 degrees counterclockwise

      Local stretching
        Along the rows  +0.00%, the median of 14 lengths
        Elsewhere       +0.00%, the median of 12 lengths

      Markers
        Before  4 poles, 16 flags
        After   4 poles, 16 flags
        Paired  4 poles, 16 flags

      Rows
        row 1  8 flags  running east from line 2 to line 9
        row 2  8 flags  running east from line 10 to line 17

      Ambiguous rows: none

      Missing markers: none

      New markers: none

      Out of line: none

      Unusual strain: none

      Sideways slip
        row 1 flag 4 (line 5) to row 1 flag 5 (line 6)
          slipped 1.80 m to the left
          from 280.00, 50.00 to 340.00, 51.80
        row 2 flag 4 (line 13) to row 2 flag 5 (line 14)
          slipped 1.80 m to the left
          from 280.00, 110.00 to 340.00, 111.80

      """
  })
}

// Returns the corner runway after row 2 and the poles beside it slid 2.4 m east.
fn with_row_slid_past() -> List<Marker> {
  moved(corner_runway(), at => if at.y > 30.0 { at + vec2(2.4, 0.0) } else { at })
}

test "a row that slid past the other is one entry" with scenarios {
  with_tool(() => {
    after = drifted(with_row_slid_past(), 100.0, 50.0)
    expect shown(corner_runway(), after).ends_with("""
      Out of line: none

      Unusual strain: none

      Sideways slip
        between rows 1 and 2: row 1 flag 1 (line 2) to row 1 flag 8 (line 9)
          slipped up to 2.40 m to the right, in 8 lengths
          from 100.00, 50.00 to 520.00, 50.00

      """)
  })
}

test "three flags that slipped out and back are still a bend" with scenarios {
  with_tool(() => {
    after = drifted(nudged(long_row_with_end_poles(), 4, 7, 0.0, 2.0), 100.0, 50.0)
    expect shown(long_row_with_end_poles(), after).ends_with("""
      Out of line
        row 1 flag 5 (line 6)  2.00 m north  at 340.00, 52.00  the row bends here
        row 1 flag 6 (line 7)  2.00 m north  at 400.00, 52.00  the row bends here
        row 1 flag 7 (line 8)  2.00 m north  at 460.00, 52.00  the row bends here

      Unusual strain: none

      Sideways slip
        row 1 flag 4 (line 5) to row 1 flag 5 (line 6)
          slipped 2.00 m to the left
          from 280.00, 50.00 to 340.00, 52.00
        row 1 flag 7 (line 8) to row 1 flag 8 (line 9)
          slipped 2.00 m to the right
          from 460.00, 52.00 to 520.00, 50.00

      """)
  })
}

test "a slip over --slip isn't listed unless it's over the noise and strain too" with scenarios {
  with_tool(() => {
    slipped = moved(corner_runway(), at => {
      if at.x > 210.0 {
        at + vec2(0.0, if at.y < 30.0 { 0.4 } else { 0.3 })
      } else {
        at
      }
    })

    after = drifted(slipped, 100.0, 50.0)
    expect shown(corner_runway(), after, "--slip 0.2").ends_with("""
      Out of line: none

      Unusual strain: none

      Sideways slip
        row 1 flag 4 (line 5) to row 1 flag 5 (line 6)
          slipped 0.40 m to the left
          from 280.00, 50.00 to 340.00, 50.40

      """)
  })
}

test "a runway that only turned has no slip, with the strictest options" with scenarios {
  with_tool(() => {
    after = moved(corner_runway(), at => at.rotate(vec2(-0.8, 0.6)) + vec2(900.0, 200.0))
    expect shown(corner_runway(), after, "--strain 0 --noise 0.01 --slip 0.001").ends_with("""
      Out of line: none

      Unusual strain: none

      Sideways slip: none

      """)
  })
}

// Row 2's flags are listed between row 1's, so the lengths between them are out of order.
test "an entry between rows has its largest slip, and the lower row's end flags" with scenarios {
  with_tool(() => {
    flags = row_of(5) + row_of(5, north: 70.0)
    before =
      [0, 5, 8, 7, 6, 9, 2, 1, 3, 4].map(i => flags[i]) + poles_at([(-40.0, -25.0), (280.0, -25.0)])
    var after = copy before
    for i, east in [-0.7, -0.9, -0.8] { after = nudged(after, 2 + i, 3 + i, east, 0.0) }
    expect shown(before, after).ends_with("""
      Sideways slip
        between rows 1 and 2: row 1 flag 2 (line 9) to row 1 flag 4 (line 10)
          slipped up to 0.90 m to the left, in 3 lengths
          from 60.00, 0.00 to 180.00, 0.00

      """)
  })
}

test "a crack that slipped 5 m puts no flag out of line" with scenarios {
  with_tool(() => {
    before = corner_runway(12)
    after = drifted(cracked(before, 330.0, -5.0), 100.0, 50.0)
    expect shown(before, after) == """
      Overall movement
        Drift     110.71 m toward 064.6 degrees (north-east)
        Rotation  0.516 degrees clockwise

      Local stretching
        Along the rows  +0.00%, the median of 22 lengths
        Elsewhere       +0.00%, the median of 16 lengths

      Markers
        Before  4 poles, 24 flags
        After   4 poles, 24 flags
        Paired  4 poles, 24 flags

      Rows
        row 1  12 flags  running east from line 2 to line 13
        row 2  12 flags  running east from line 14 to line 25

      Ambiguous rows: none

      Missing markers: none

      New markers: none

      Out of line: none

      Unusual strain: none

      Sideways slip
        row 1 flag 6 (line 7) to row 1 flag 7 (line 8)
          slipped 5.00 m to the right
          from 400.00, 50.00 to 460.00, 45.00
        row 2 flag 6 (line 19) to row 2 flag 7 (line 20)
          slipped 5.00 m to the right
          from 400.00, 110.00 to 460.00, 105.00

      """
  })
}

// The corner runway, with its first flag at (1000, 2000).
fn surveyed_runway(flags: Int = 8) -> List<Marker> { drifted(corner_runway(flags), 1000.0, 2000.0) }

test "the brief is all clear for a runway that only moved and turned" with scenarios {
  with_tool(() => {
    after = drifted(corner_runway(), 1270.0, 1860.0, 90.0)
    expect shown(surveyed_runway(), after, "--show brief") == """
      All clear

      Overall movement
        Drift     50.00 m toward 036.9 degrees (north-east)
        Rotation  90.000 degrees counterclockwise

      """
  })
}

test "the brief counts and lists missing and new markers" with scenarios {
  with_tool(() => {
    after = drifted(without(surveyed_runway(), [2, 13]), 100.0) + flags_at([(1300.0, 2200.0)])
    expect shown(surveyed_runway(), after, "--show brief") == """
      To check: 2 missing, 1 new

      Overall movement
        Drift     100.00 m toward 090.0 degrees (east)
        Rotation  none

      Missing markers
        row 1 flag 3 (line 4)   expected at 1220.00, 2000.00
        row 2 flag 6 (line 15)  expected at 1400.00, 2060.00

      New markers
        flag (line 20 of the later survey)  at 1300.00, 2200.00

      """
  })
}

test "the brief lists a flag that's out of line" with scenarios {
  with_tool(() => {
    after = drifted(bent(surveyed_runway(), 11, [3.0]), 100.0)
    expect shown(surveyed_runway(), after, "--show brief") == """
      To check: 1 out of line

      Overall movement
        Drift     100.00 m toward 090.0 degrees (east)
        Rotation  none

      Out of line
        row 2 flag 4 (line 13)  3.00 m north  at 1280.00, 2063.00  probably replanted

      """
  })
}

test "the brief counts a stretch of several lengths once, and heeds --strain" with scenarios {
  with_tool(() => {
    after = moved(surveyed_runway(), at => {
      at + vec2(if at.x > 1270.0 { 101.5 } else if at.x > 1210.0 { 100.6 } else { 100.0 }, 0.0)
    })

    expect shown(surveyed_runway(), after, "--show brief") == """
      To check: 2 strained

      Overall movement
        Drift     100.66 m toward 090.0 degrees (east)
        Rotation  none

      Unusual strain
        row 1 flag 4 (line 5) to row 1 flag 6 (line 7)
          stretched 1.50 m in 120.00 m (+1.25%), most just after row 1 flag 5 (line 6) (+1.50%)
          from 1280.00, 2000.00 to 1401.50, 2000.00
        row 2 flag 4 (line 13) to row 2 flag 6 (line 15)
          stretched 1.50 m in 120.00 m (+1.25%), most just after row 2 flag 5 (line 14) (+1.50%)
          from 1280.00, 2060.00 to 1401.50, 2060.00

      """
    expect shown(surveyed_runway(), after, "--show brief --strain 2") == """
      All clear

      Overall movement
        Drift     100.66 m toward 090.0 degrees (east)
        Rotation  none

      """
  })
}

test "the brief counts a slip between two rows once" with scenarios {
  with_tool(() => {
    after = drifted(with_row_slid_past(), 1100.0, 2000.0)
    expect shown(surveyed_runway(), after, "--show brief") == """
      To check: 1 slipped

      Overall movement
        Drift     101.20 m toward 090.0 degrees (east)
        Rotation  0.083 degrees clockwise

      Sideways slip
        between rows 1 and 2: row 1 flag 1 (line 2) to row 1 flag 8 (line 9)
          slipped up to 2.40 m to the right, in 8 lengths
          from 1100.00, 2000.00 to 1520.00, 2000.00

      """
  })
}

test "the brief gives several kinds of finding in the report's order" with scenarios {
  with_tool(() => {
    broken = rifted(cracked(surveyed_runway(12), 1450.0, 1.8), 1450, 1)
    after = drifted(nudged(broken, 2, 3, 3.0, 0.0), 100.0) + flags_at([(1400.0, 2250.0)])
    expect shown(surveyed_runway(12), after, "--show brief") == """
      To check: 1 new, 1 out of line, 2 strained, 2 slipped

      Overall movement
        Drift     100.37 m toward 089.6 degrees (east)
        Rotation  0.170 degrees counterclockwise

      New markers
        flag (line 30 of the later survey)  at 1400.00, 2250.00

      Out of line
        row 1 flag 3 (line 4)  3.00 m east  at 1223.00, 2000.00  probably replanted

      Unusual strain
        row 1 flag 8 (line 9) to row 1 flag 9 (line 10)
          stretched 1.03 m in 60.00 m (+1.71%)
          from 1520.00, 2000.00 to 1581.00, 2001.80
        row 2 flag 8 (line 21) to row 2 flag 9 (line 22)
          stretched 1.03 m in 60.00 m (+1.71%)
          from 1520.00, 2060.00 to 1581.00, 2061.80

      Sideways slip
        row 1 flag 8 (line 9) to row 1 flag 9 (line 10)
          slipped 1.80 m to the left
          from 1520.00, 2000.00 to 1581.00, 2001.80
        row 2 flag 8 (line 21) to row 2 flag 9 (line 22)
          slipped 1.80 m to the left
          from 1520.00, 2060.00 to 1581.00, 2061.80

      """
  })
}

// Every flag has a partner and nothing is measured, so the brief has no other entries.
test "a brief with an ambiguous row says so, and isn't all clear" with scenarios {
  with_tool(() => {
    before = poles_at([(-40.0, 60.0), (200.0, 60.0)]) + row_of(3, 50.0)
    expect shown(before, nudged(before, 2, 5, 24.0, 0.0), "--show brief") == """
      To check: 1 ambiguous

      Overall movement
        Drift     none
        Rotation  none

      Ambiguous rows
        row 1  flags are 24.00 m from their expected places as paired, and 26.00 m if slid by one
               not measured; to settle it, number one of flags 1 to 2 in both surveys

      """
  })
}

test "the brief lists the flags that are beyond the poles" with scenarios {
  with_tool(() => {
    survey = row_of(8) + poles_at([(69.0, -30.0), (349.0, -30.0)])
    expect shown(survey, survey, "--show brief") == """
      To check: 2 beyond the poles

      Overall movement
        Drift     none
        Rotation  none

      Beyond the poles
        row 1  flag 1        a wide rift here could go unseen
        row 1  flags 7 to 8  a wide rift here could go unseen

      """
  })
}

test "three flags that slid 36 m of 60 leave their row ambiguous and unmeasured" with scenarios {
  with_tool(() => {
    before = three_pole_runway()
    first = each(5, 10)
    after = drifted(nudged(before, first + 2, first + 5, 36.0, 0.0), 100.0)
    expect shown(before, after, "--show brief").contains("""
      Ambiguous rows
        row 1  flags are 24.00 m from their expected places as paired, and 36.00 m if slid by one
               not measured; to settle it, number one of flags {first} to {first + 2} in both surveys

      """)
    expect shown(before, after, "--show lengths") == """
      from_line,to_line,row,before,after,change,percent,unusual,slip,slipped
      17,18,2,60.000,60.000,0.000,0.000,no,0.000,no
      18,19,2,60.000,60.000,0.000,0.000,no,0.000,no
      19,20,2,60.000,60.000,0.000,0.000,no,0.000,no
      20,21,2,60.000,60.000,0.000,0.000,no,0.000,no
      21,22,2,60.000,60.000,0.000,0.000,no,0.000,no
      22,23,2,60.000,60.000,0.000,0.000,no,0.000,no
      23,24,2,60.000,60.000,0.000,0.000,no,0.000,no
      24,25,2,60.000,60.000,0.000,0.000,no,0.000,no
      25,26,2,60.000,60.000,0.000,0.000,no,0.000,no
      26,27,2,60.000,60.000,0.000,0.000,no,0.000,no
      27,28,2,60.000,60.000,0.000,0.000,no,0.000,no
      2,17,,55.901,55.901,0.000,0.000,no,0.000,no
      3,28,,55.901,55.901,0.000,0.000,no,0.000,no
      4,22,,251.793,251.793,0.000,0.000,no,0.000,no
      4,23,,251.793,251.793,0.000,0.000,no,0.000,no

      """
  })
}

test "a pole that was replanted a runway's width away shows as strain and slip" with scenarios {
  with_tool(() => {
    before = three_pole_runway()
    after = drifted(nudged(before, 0, 1, 0.0, 50.0), 100.0)
    expect shown(before, after, "--show brief") == """
      To check: 1 strained, 2 slipped

      Overall movement
        Drift     100.02 m toward 088.9 degrees (east)
        Rotation  0.774 degrees clockwise

      Unusual strain
        pole 1 (line 2) to row 1 flag 1 (line 5)
          stretched 34.24 m in 55.90 m (+61.25%)
          from 50.00, 75.00 to 100.00, 0.00

      Sideways slip
        pole 1 (line 2) to row 1 flag 1 (line 5)
          slipped 44.72 m to the right
          from 50.00, 75.00 to 100.00, 0.00
        pole 1 (line 2) to row 2 flag 1 (line 17)
          slipped 44.72 m to the right
          from 50.00, 75.00 to 100.00, 50.00

      """
  })
}

test "five flags in a smooth bend are all a bend, and the worst squeeze is listed" with scenarios {
  with_tool(() => {
    before = three_pole_runway()
    after = drifted(bent(before, 6, [2.0, 4.0, 5.0, 4.0, 2.0]), 100.0)
    expect shown(before, after, "--show pairs") == """
      status,pole,row,flag,before_line,before_east,before_north,after_line,after_east,after_north,local_east,local_north
      paired,1,,,2,-50.000,25.000,2,50.000,25.000,0.004,-0.768
      paired,2,,,3,710.000,25.000,3,810.000,25.000,0.004,-0.492
      paired,3,,,4,330.000,300.000,4,430.000,300.000,-0.096,-0.630
      paired,,1,1,5,0.000,0.000,5,100.000,0.000,0.013,-0.749
      paired,,1,2,6,60.000,0.000,6,160.000,0.000,0.013,-0.728
      paired,,1,3,7,120.000,0.000,7,220.000,0.000,0.013,-0.706
      out of line,,1,4,8,180.000,0.000,8,280.000,2.000,0.013,1.316
      out of line,,1,5,9,240.000,0.000,9,340.000,4.000,0.013,3.338
      out of line,,1,6,10,300.000,0.000,10,400.000,5.000,0.013,4.359
      out of line,,1,7,11,360.000,0.000,11,460.000,4.000,0.013,3.381
      out of line,,1,8,12,420.000,0.000,12,520.000,2.000,0.013,1.403
      paired,,1,9,13,480.000,0.000,13,580.000,0.000,0.013,-0.575
      paired,,1,10,14,540.000,0.000,14,640.000,0.000,0.013,-0.553
      paired,,1,11,15,600.000,0.000,15,700.000,0.000,0.013,-0.532
      paired,,1,12,16,660.000,0.000,16,760.000,0.000,0.013,-0.510
      paired,,2,1,17,0.000,50.000,17,100.000,50.000,-0.005,-0.749
      paired,,2,2,18,60.000,50.000,18,160.000,50.000,-0.005,-0.728
      paired,,2,3,19,120.000,50.000,19,220.000,50.000,-0.005,-0.706
      paired,,2,4,20,180.000,50.000,20,280.000,50.000,-0.005,-0.684
      paired,,2,5,21,240.000,50.000,21,340.000,50.000,-0.005,-0.662
      paired,,2,6,22,300.000,50.000,22,400.000,50.000,-0.005,-0.641
      paired,,2,7,23,360.000,50.000,23,460.000,50.000,-0.005,-0.619
      paired,,2,8,24,420.000,50.000,24,520.000,50.000,-0.005,-0.597
      paired,,2,9,25,480.000,50.000,25,580.000,50.000,-0.005,-0.575
      paired,,2,10,26,540.000,50.000,26,640.000,50.000,-0.005,-0.553
      paired,,2,11,27,600.000,50.000,27,700.000,50.000,-0.005,-0.532
      paired,,2,12,28,660.000,50.000,28,760.000,50.000,-0.005,-0.510

      """
    brief = shown(before, after, "--show brief")
    expect brief.contains(
      "row 1 flag 6 (line 10)  4.66 m north  at 400.00, 5.00  the row bends here"
    )
    expect brief.contains("(line 10) to row 2 flag 6 (line 22)\n    squeezed 5.00 m in 50.00 m")
  })
}

test "a short row that bowed is measured at every flag" with scenarios {
  with_tool(() => {
    before = three_pole_runway(flags: 6)
    after = drifted(bent(before, 3, [0.0, 2.4, 3.6, 3.6, 2.4, 0.0]), 100.0)
    expect shown(before, after, "--show lengths") == """
      from_line,to_line,row,before,after,change,percent,unusual,slip,slipped
      5,6,1,60.000,60.047,0.047,0.078,no,1.200,yes
      6,7,1,60.000,60.011,0.011,0.018,no,0.000,no
      7,8,1,60.000,60.000,0.000,0.000,no,0.000,no
      8,9,1,60.000,60.011,0.011,0.018,no,0.000,no
      9,10,1,60.000,60.047,0.047,0.078,no,-1.200,yes
      11,12,2,60.000,60.000,0.000,0.000,no,0.000,no
      12,13,2,60.000,60.000,0.000,0.000,no,0.000,no
      13,14,2,60.000,60.000,0.000,0.000,no,0.000,no
      14,15,2,60.000,60.000,0.000,0.000,no,0.000,no
      15,16,2,60.000,60.000,0.000,0.000,no,0.000,no
      2,5,,55.901,55.901,0.000,0.000,no,-2.234,yes
      2,11,,55.901,55.901,0.000,0.000,no,0.000,no
      3,10,,55.901,55.901,0.000,0.000,no,2.234,yes
      3,16,,55.901,55.901,0.000,0.000,no,0.000,no
      4,13,,251.793,251.793,0.000,0.000,no,0.000,no
      4,14,,251.793,251.793,0.000,0.000,no,0.000,no
      5,11,,50.000,50.000,0.000,0.000,no,0.000,no
      6,12,,50.000,47.600,-2.400,-4.800,yes,0.000,no
      7,13,,50.000,46.400,-3.600,-7.200,yes,0.000,no
      8,14,,50.000,46.400,-3.600,-7.200,yes,0.000,no
      9,15,,50.000,47.600,-2.400,-4.800,yes,0.000,no
      10,16,,50.000,50.000,0.000,0.000,no,0.000,no

      """
  })
}

fn four_abreast() -> List<Marker> {
  three_pole_runway(12, 120.0, [-15.0, -10.0, -5.0, 0.0, 50.0, 55.0, 60.0, 65.0])
}

test "with flags four abreast, a crack is measured along each of the eight rows" with scenarios {
  with_tool(() => {
    after = drifted(rifted(four_abreast(), 400, 4), 100.0)
    expect shown(four_abreast(), after, "--show brief") == """
      To check: 8 strained

      Overall movement
        Drift     102.67 m toward 090.0 degrees (east)
        Rotation  0.001 degrees clockwise

      Unusual strain
        row 1 flag 4 (line 8) to row 1 flag 5 (line 9)
          stretched 4.00 m in 120.00 m (+3.33%)
          from 460.00, -15.00 to 584.00, -15.00
        row 2 flag 4 (line 20) to row 2 flag 5 (line 21)
          stretched 4.00 m in 120.00 m (+3.33%)
          from 460.00, -10.00 to 584.00, -10.00
        row 3 flag 4 (line 32) to row 3 flag 5 (line 33)
          stretched 4.00 m in 120.00 m (+3.33%)
          from 460.00, -5.00 to 584.00, -5.00
        row 4 flag 4 (line 44) to row 4 flag 5 (line 45)
          stretched 4.00 m in 120.00 m (+3.33%)
          from 460.00, 0.00 to 584.00, 0.00
        row 5 flag 4 (line 56) to row 5 flag 5 (line 57)
          stretched 4.00 m in 120.00 m (+3.33%)
          from 460.00, 50.00 to 584.00, 50.00
        row 6 flag 4 (line 68) to row 6 flag 5 (line 69)
          stretched 4.00 m in 120.00 m (+3.33%)
          from 460.00, 55.00 to 584.00, 55.00
        row 7 flag 4 (line 80) to row 7 flag 5 (line 81)
          stretched 4.00 m in 120.00 m (+3.33%)
          from 460.00, 60.00 to 584.00, 60.00
        row 8 flag 4 (line 92) to row 8 flag 5 (line 93)
          stretched 4.00 m in 120.00 m (+3.33%)
          from 460.00, 65.00 to 584.00, 65.00

      """
  })
}

test "flags four abreast are paired if they slid 8 m, and ambiguous if 60 m" with scenarios {
  with_tool(() => {
    before = four_abreast()
    after = drifted(nudged(before, 3, 99, 8.0, 0.0), 100.0)
    expect shown(before, after, "--show brief") == """
      To check: 6 strained, 6 slipped

      Overall movement
        Drift     107.76 m toward 090.0 degrees (east)
        Rotation  0.007 degrees counterclockwise

      Unusual strain
        pole 1 (line 2) to row 4 flag 1 (line 41)
          stretched 7.26 m in 55.90 m (+12.98%)
          from 50.00, 25.00 to 108.00, 0.00
        pole 1 (line 2) to row 5 flag 1 (line 53)
          stretched 7.26 m in 55.90 m (+12.98%)
          from 50.00, 25.00 to 108.00, 50.00
        pole 2 (line 3) to row 4 flag 12 (line 52)
          squeezed 7.02 m in 55.90 m (-12.57%)
          from 1470.00, 25.00 to 1428.00, 0.00
        pole 2 (line 3) to row 5 flag 12 (line 64)
          squeezed 7.02 m in 55.90 m (-12.57%)
          from 1470.00, 25.00 to 1428.00, 50.00
        pole 3 (line 4) to row 8 flag 6 (line 94)
          squeezed 1.85 m in 242.54 m (-0.76%)
          from 760.00, 300.00 to 708.00, 65.00
        pole 3 (line 4) to row 8 flag 7 (line 95)
          stretched 2.10 m in 242.54 m (+0.87%)
          from 760.00, 300.00 to 828.00, 65.00

      Sideways slip
        pole 1 (line 2) to row 4 flag 1 (line 41)
          slipped 3.58 m to the left
          from 50.00, 25.00 to 108.00, 0.00
        pole 1 (line 2) to row 5 flag 1 (line 53)
          slipped 3.58 m to the right
          from 50.00, 25.00 to 108.00, 50.00
        pole 2 (line 3) to row 4 flag 12 (line 52)
          slipped 3.58 m to the left
          from 1470.00, 25.00 to 1428.00, 0.00
        pole 2 (line 3) to row 5 flag 12 (line 64)
          slipped 3.58 m to the right
          from 1470.00, 25.00 to 1428.00, 50.00
        pole 3 (line 4) to row 8 flag 6 (line 94)
          slipped 7.75 m to the left
          from 760.00, 300.00 to 708.00, 65.00
        pole 3 (line 4) to row 8 flag 7 (line 95)
          slipped 7.75 m to the left
          from 760.00, 300.00 to 828.00, 65.00

      """
    expect shown(before, drifted(nudged(before, 3, 99, 60.0, 0.0), 100.0), "--show brief")
      .starts_with("To check: 8 ambiguous")
  })
}

test "staggered rows are whole, and two lost flags are all that there is to check" with scenarios {
  with_tool(() => {
    poles = poles_at([(-50.0, 15.0), (1800.0, 15.0), (900.0, 400.0)])
    before = poles + row_of(12, 150.0) + drifted(row_of(12, 150.0), 75.0, 30.0)
    after = drifted(before[..15] + before[17..], 100.0)
    expect shown(before, after, "--show brief") == """
      To check: 2 missing

      Overall movement
        Drift     100.00 m toward 090.0 degrees (east)
        Rotation  none

      Missing markers
        row 2 flag 1 (line 17)  expected at 175.00, 30.00
        row 2 flag 2 (line 18)  expected at 325.00, 30.00

      """
    expect shown(before, after, "--show report").contains("""
      Rows
        row 1  12 flags  running east from line 5 to line 16
        row 2  12 flags  running east from line 17 to line 28

      """)
  })
}
