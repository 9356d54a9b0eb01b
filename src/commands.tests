// Runs the real main on a simulated machine, for main.tests and the tests of what it prints.
import server/scenarios { CommandResult, run_command }
import ./geometry { meters }
import ./main
import ./survey { Marker }

pub fn with_tool(scene: fn()) { scenarios.run(main.main, autostart: false, scene) }

// Saves two surveys as a.csv and b.csv, and runs the command on them.
pub fn run_on(before: [Marker], after: [Marker], options: Str = "") -> CommandResult {
  scenarios.write_file("a.csv", file_of(before))
  scenarios.write_file("b.csv", file_of(after))
  run_command("a.csv b.csv {options}")
}

// Returns what's printed by a run that has to succeed.
pub fn shown(before: [Marker], after: [Marker], options: Str = "") -> Text {
  ran = run_on(before, after, options)
  expect ran.exit_code == 0 and ran.stderr.is_empty()
  ran.stdout
}

// The header is line 1, so the marker at index 0 is on line 2.
pub fn file_of(markers: [Marker]) -> Text {
  lines = markers.map(marker => {
    pole = marker.pole.map(number => "{number}") else ""
    "{pole},{meters(marker.at.east)},{meters(marker.at.north)}\n"
  })

  "pole,east,north\n{lines.join("")}"
}
