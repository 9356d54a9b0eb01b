// These tests run the real main on a simulated machine.
import server/scenarios { CommandResult, run_command }

// Runs the command on two surveys, which are given without their header.
fn run_on(before: Str, after: Str, options: Str = "") -> CommandResult {
  scenarios.write_file("a.csv", "pole,east,north\n{before}")
  scenarios.write_file("b.csv", "pole,east,north\n{after}")
  run_command("a.csv b.csv {options}")
}

fn with_tool(scene: fn()) { scenarios.run(main, autostart: false, scene) }

test "reports the movement, the rows, and what's missing and new" with scenarios {
  with_tool(() => {
    before = "1,-100,0\n2,100,0\n,-50,0\n,0,0\n,50,0\n"
    after = ",30,-10\n2,30,-60\n1,30,140\n,30,90\n7,0,0\n"
    expect run_on(before, after).stdout == """
      Overall movement
        Drift     50.00 m toward 036.9 degrees (north-east)
        Rotation  90.000 degrees clockwise

      Local stretching
        Along the rows  +0.00%, the median of 1 length
        Elsewhere       +0.00%, the median of 2 lengths

      Markers
        Before  2 poles, 3 flags
        After   3 poles, 2 flags
        Paired  2 poles, 2 flags

      Rows
        row 1  3 flags  running east from line 4 to line 6

      Ambiguous rows: none

      Missing markers
        row 1 flag 2 (line 5)  expected at 30.00, 40.00

      New markers
        pole 7 (line 6 of the later survey)  at 0.00, 0.00

      Out of line: none

      Unusual strain: none

      """
  })
}

test "an ambiguous row is reported, and so is the doubt about what's missing" with scenarios {
  with_tool(() => {
    poles = "1,0,60\n2,200,60\n"
    output = run_on("{poles},0,0\n,50,0\n,100,0\n", "{poles},76,0\n,126,0\n,176,0\n,26,0\n").stdout
    expect output.contains("""
      Ambiguous rows
        row 1  flags are 26.00 m from their expected places as paired, and 24.00 m if slid by one
               not measured; to settle it, number one of flags 1 to 2 in both surveys

      """)
    expect run_on("{poles},0,0\n,50,0\n,100,0\n", "{poles},74,0\n,124,0\n").stdout
      .contains("row 1 flag 1 (line 4)  expected at 0.00, 0.00  uncertain: its row is ambiguous\n")
  })
}

// A row of eight flags with a pole off each end, after a rift at east 210 has opened this far.
fn rifted_row(meters: Int) -> Text {
  flags = List.filled_by(8, flag => ",{flag * 60 + if flag >= 4 { meters } else { 0 }},0\n")
  "1,-40,-25\n2,{460 + meters},-25\n" + flags.join("")
}

test "a row that crosses a wide rift is ambiguous, and the rift is still listed" with scenarios {
  with_tool(() => {
    output = run_on(rifted_row(0), rifted_row(45)).stdout
    expect output.contains("""
      Ambiguous rows
        row 1  its movement jumps by 60.00 m from row 1 flag 8 (line 11) to pole 2 (line 3)
               not measured; to settle it, number the flag on each side of any rift in both surveys

      """)
    expect output.contains("row 1 flag 5 (line 8)  expected at 240.00, 0.00  uncertain: its row")
    expect output.contains("pole 1 (line 2) to pole 2 (line 3)\n    stretched 45.00 m in 500.00 m")
  })
}

test "a flag is out of line if it moved further than --offset" with scenarios {
  with_tool(() => {
    before = "1,0,60\n2,200,60\n,0,0\n,50,0\n,100,0\n"
    after = before.replace(",50,0", ",50,-2")
    expect run_on(before, after).stdout.contains(
      "Out of line\n  row 1 flag 2 (line 5)  2.00 m south  at 50.00, -2.00  probably replanted\n"
    )
    expect run_on(before, after, "--offset 2.5").stdout.contains("Out of line: none\n")
    expect run_on(before, after, "--offset 0").exit_code == 2
  })
}

test "strain is unusual if it's over --strain and --noise together" with scenarios {
  with_tool(() => {
    before = "1,-50,0\n,0,0\n,50,0\n,100,0\n2,150,0\n"
    after = "1,-50,0\n,0,0\n,49.7,0\n,99,0\n2,149,0\n"
    expect run_on(before, after).stdout.ends_with("""
      Unusual strain
        row 1 flag 1 (line 3) to row 1 flag 3 (line 5)
          squeezed 1.00 m in 100.00 m (-1.00%), most just after row 1 flag 2 (line 4) (-1.40%)
          from 0.00, 0.00 to 99.00, 0.00

      """)
    expect run_on(before, after, "--strain 1 --noise 0.199").stdout.contains("squeezed 0.70 m")
    expect run_on(before, after, "--strain 1 --noise 0.2").stdout.ends_with("strain: none\n")
    expect run_on(before, after, "--noise 0").exit_code == 2
  })
}

test "--show pairs accounts for every marker" with scenarios {
  with_tool(() => {
    before = "1,0,60\n2,200,60\n,0,0\n,50,0\n,100,0\n,150,0\n"
    after = "1,10,60\n2,210,60\n,10,0\n,60,-2\n,110,0\n,500,500\n"
    expect run_on(before, after, "--show pairs").stdout == pairs_header + """
      paired,1,,,2,0.000,60.000,2,10.000,60.000,0.000,0.000
      paired,2,,,3,200.000,60.000,3,210.000,60.000,0.000,0.000
      paired,,1,1,4,0.000,0.000,4,10.000,0.000,0.000,0.000
      replanted,,1,2,5,50.000,0.000,5,60.000,-2.000,0.000,-2.000
      paired,,1,3,6,100.000,0.000,6,110.000,0.000,0.000,0.000
      missing,,1,4,7,150.000,0.000,,,,,
      new,,,,,,,7,500.000,500.000,,

      """
  })
}

const pairs_header = "status,pole,row,flag,before_line,before_east,before_north,"
  + "after_line,after_east,after_north,local_east,local_north\n"

test "--show pairs marks what's in doubt" with scenarios {
  with_tool(() => {
    poles = "1,0,60\n2,200,60\n"
    before = "{poles},0,0\n,50,0\n,100,0\n"
    expect run_on(before, "{poles},74,0\n,124,0\n", "--show pairs").stdout.contains(
      "\nmaybe missing,,1,1,4,0.000,0.000,,,,,\nambiguous,,1,2,5,50.000,0.000,4,74.000,0.000,,\n"
    )
    expect run_on(before, "{poles},24,0\n,74,0\n,124,0\n,-26,0\n", "--show pairs").stdout
      .ends_with("\nmaybe new,,,,,,,7,-26.000,0.000,,\n")
  })
}

test "--show lengths has every length that was measured" with scenarios {
  with_tool(() => {
    before = "1,-50,0\n,0,0\n,50,0\n,100,0\n2,150,0\n"
    after = "1,-50,0\n,0,0\n,49.9,0\n,99,0\n2,149,0\n"
    expect run_on(before, after, "--show lengths").stdout == """
      from_line,to_line,row,before,after,change,percent,unusual
      3,4,1,50.000,49.900,-0.100,-0.200,no
      4,5,1,50.000,49.100,-0.900,-1.800,yes
      2,3,,50.000,50.000,0.000,0.000,no
      5,6,,50.000,50.000,0.000,0.000,no

      """
  })
}

test "one shared pole isn't enough" with scenarios {
  with_tool(() => {
    expect run_on("1,0,0\n2,9,0\n", "1,0,0\n3,9,0\n") == CommandResult {
      exit_code: 1,
      stderr: "iceflags: at least two numbered poles must be in both surveys\n",
    }
  })
}

test "a mistake in a survey is reported with its file and line" with scenarios {
  with_tool(() => {
    expect run_on("1,0,0\n", "1,0,0\n1,5,5\n") == CommandResult {
      exit_code: 1,
      stderr: "iceflags: b.csv: line 3: this pole's number is already used on line 2\n",
    }
  })
}

test "a missing file or operand exits with 2" with scenarios {
  with_tool(() => {
    expect run_command("x y")
      == CommandResult { exit_code: 2, stderr: "iceflags: x: no such file or folder\n" }
    expect run_command("x").exit_code == 2
  })
}

const example_before: [u8] = embed "../example/2025.csv"
const example_after: [u8] = embed "../example/2026.csv"
const example_report: [u8] = embed "../example/report.txt"

// The example was made with two lost flags, a new one, one replanted 3.2 m out of line, a zone that
// stretched by 1.38 m, and an apron row that slid 19 m of its 40 m spacing.
test "the example gives its report" with scenarios {
  files: [(Str, [u8]); 2] = [("2025.csv", example_before), ("2026.csv", example_after)]
  scenarios.run(main, autostart: false, files: files, () => {
    expect run_command("2025.csv 2026.csv").stdout.bytes == example_report
  })
}
