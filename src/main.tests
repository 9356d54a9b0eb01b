// These tests run the real main on a simulated machine.
import server/scenarios { CommandResult, run_command }

// Runs the command on two surveys, which are given without their header.
fn run_on(before: Str, after: Str, options: Str = "") -> CommandResult {
  scenarios.write_file("a.csv", "pole,east,north\n{before}")
  scenarios.write_file("b.csv", "pole,east,north\n{after}")
  run_command("a.csv b.csv {options}")
}

fn with_tool(scene: fn()) { scenarios.run(main, autostart: false, scene) }

test "reports the drift and the rotation" with scenarios {
  with_tool(() => {
    expect run_on("1,-50,0\n2,50,0\n", "2,30,-10\n1,30,90\n").stdout == """
      Overall movement
        Drift     50.00 m toward 036.9 degrees (north-east)
        Rotation  90.000 degrees clockwise

      Rows: none

      """
  })
}

test "one shared pole isn't enough" with scenarios {
  with_tool(() => {
    expect run_on("1,0,0\n2,9,0\n", "1,0,0\n3,9,0\n") == CommandResult {
      exit_code: 1,
      stderr: "iceflags: at least two numbered poles must be in both surveys\n",
    }
  })
}

test "a mistake in a survey is reported with its file and line" with scenarios {
  with_tool(() => {
    expect run_on("1,0,0\n", "1,0,0\n1,5,5\n") == CommandResult {
      exit_code: 1,
      stderr: "iceflags: b.csv: line 3: this pole's number is already used on line 2\n",
    }
  })
}

test "a missing file or operand exits with 2" with scenarios {
  with_tool(() => {
    expect run_command("x y")
      == CommandResult { exit_code: 2, stderr: "iceflags: x: no such file or folder\n" }
    expect run_command("x").exit_code == 2
  })
}
