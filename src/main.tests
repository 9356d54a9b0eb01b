// The example, the options and the refusals. The files printed_*.tests have the rest of the output.
import vectors { vec2 }
import server/scenarios { CommandResult, run_command }
import ./commands { file_of, run_on, shown, with_tool }
import ./runways {
  bent, corner_runway, drifted, moved, poles_at, row_below_poles, row_between_poles,
  three_pole_runway,
}

const example_before: [u8] = embed "../example/2025.csv"
const example_after: [u8] = embed "../example/2026.csv"
const example_report: [u8] = embed "../example/report.txt"

// The example was made with two lost flags, a new one, one replanted 3.2 m out of line, a zone that
// stretched by 1.38 m, and an apron row that slid 19 m of its 40 m spacing.
test "the example gives its report" with scenarios {
  files: [(Str, [u8]); 2] = [("2025.csv", example_before), ("2026.csv", example_after)]
  scenarios.run(main, autostart: false, files: files, () => {
    expect run_command("2025.csv 2026.csv").stdout.bytes == example_report
  })
}

test "a flag is out of line if it moved further than --offset" with scenarios {
  with_tool(() => {
    before = row_below_poles()
    after = bent(before, 3, [-2.0])
    expect shown(before, after).contains(
      "Out of line\n  row 1 flag 2 (line 5)  2.00 m south  at 50.00, -2.00  probably replanted\n"
    )
    expect shown(before, after, "--offset 2.5").contains("Out of line: none\n")
    expect run_on(before, after, "--offset 0").exit_code == 2
  })
}

test "strain is unusual if it's over --strain and --noise together" with scenarios {
  with_tool(() => {
    before = row_between_poles([0.0, 50.0, 100.0])
    after = row_between_poles([0.0, 49.7, 99.0])
    expect shown(before, after).ends_with("""
      Unusual strain
        row 1 flag 1 (line 3) to row 1 flag 3 (line 5)
          squeezed 1.00 m in 100.00 m (-1.00%), most just after row 1 flag 2 (line 4) (-1.40%)
          from 0.00, 0.00 to 99.00, 0.00

      Sideways slip: none

      """)
    expect shown(before, after, "--strain 1 --noise 0.199").contains("squeezed 0.70 m")
    expect shown(before, after, "--strain 1 --noise 0.2")
      .ends_with("strain: none\n\nSideways slip: none\n")
    expect run_on(before, after, "--noise 0").exit_code == 2
  })
}

test "--slip is refused as --offset is" with scenarios {
  with_tool(() => {
    survey = corner_runway()
    expect run_on(survey, survey, "--slip 0").stderr.contains("more than 0")
    for meters in ["0", "-1", "0.0001", "far"] {
      stderr = run_on(survey, survey, "--offset {meters}").stderr.replace("--offset", "--slip")
      expect run_on(survey, survey, "--slip {meters}") == CommandResult { exit_code: 2, stderr }
    }
  })
}

test "a spreadsheet's file is read, with its lines and columns in another order" with scenarios {
  with_tool(() => {
    scenarios.write_file("a.csv", file_of(three_pole_runway(flags: 5)))
    scenarios.write_file(
      "b.csv",
      "\u{feff}"
        + """
          North,Note,East,Pole
          50,,340,
          50,,280,
          50,,220,
          50,,160,
          50,"bent, red",100,
          0,,340,
          0,,280,
          0,,220,
          0,,160,
          0,,100,
          300,,220,03
          25,,390,02
          25,,50,01
          ,,,

          """.replace("\n", "\r\n"),
    )
    stdout = """
      All clear

      Overall movement
        Drift     100.00 m toward 090.0 degrees (east)
        Rotation  none

      """
    expect run_command("a.csv b.csv --show brief") == CommandResult { exit_code: 0, stdout }
  })
}

test "a missing file or operand exits with 2" with scenarios {
  with_tool(() => {
    expect run_command("x y")
      == CommandResult { exit_code: 2, stderr: "iceflags: x: no such file or folder\n" }
    expect run_command("x").exit_code == 2
  })
}

test "a mistake in a survey is reported with its file and line" with scenarios {
  with_tool(() => {
    before = poles_at([(0.0, 0.0)])
    expect run_on(before, before + poles_at([(5.0, 5.0)])) == CommandResult {
      exit_code: 1,
      stderr: "iceflags: b.csv: line 3: this pole's number is already used on line 2\n",
    }
  })
}

test "one shared pole isn't enough" with scenarios {
  with_tool(() => {
    before = poles_at([(0.0, 0.0), (9.0, 0.0)])
    var after = copy before
    after[1].pole = 3
    expect run_on(before, after) == CommandResult {
      exit_code: 1,
      stderr: "iceflags: at least two numbered poles must be in both surveys\n",
    }
  })
}

test "a survey in feet is refused, with a hint about the units" with scenarios {
  with_tool(() => {
    before = three_pole_runway()
    expect run_on(before, moved(drifted(before, 100.0), at => at / 0.3048)) == CommandResult {
      exit_code: 1,
      stderr: "iceflags: the distances between the poles don't agree: check their numbers and the units\n",
    }
  })
}

fn mixed_up(to_check: Str) -> CommandResult {
  CommandResult { exit_code: 1, stderr: "iceflags: the surveys look mixed up: check {to_check}\n" }
}

test "a survey with east and north exchanged is refused, whatever is to be shown" with scenarios {
  with_tool(() => {
    after = moved(drifted(corner_runway(), 100.0, 50.0), at => vec2(at.y, at.x))
    for options in ["", "--show brief", "--show pairs", "--show lengths"] {
      expect run_on(corner_runway(), after, options) == mixed_up("east and north")
    }
  })
}

// Returns the corner runway after it has drifted, with two of its poles' numbers exchanged.
fn with_poles_exchanged(a: u64, b: u64) -> List<Marker> {
  drifted(corner_runway(), 100.0, 50.0).map(marker => Marker {
    ..marker,
    pole: if marker.pole == a { b } else if marker.pole == b { a } else { marker.pole },
  })
}

test "a survey with two poles' numbers exchanged is refused" with scenarios {
  with_tool(() => {
    before = corner_runway()
    expect run_on(before, with_poles_exchanged(1, 2)) == mixed_up("poles 1 and 2")
    expect run_on(before, with_poles_exchanged(1, 3)) == mixed_up("poles 1 and 3")
    expect run_on(before, with_poles_exchanged(1, 3), "--show brief") == mixed_up("poles 1 and 3")
  })
}

// Pole 3 is about as far from pole 1 as from pole 2, so exchanging those two mirrors the poles too.
test "the example is refused if east and north are exchanged in a header" with scenarios {
  with_tool(() => {
    scenarios.write_file("a.csv", example_before)
    scenarios.write_file("b.csv", example_after.replace("east,north", "north,east"))
    expect run_command("a.csv b.csv") == mixed_up("east and north, or poles 1 and 2")
  })
}
