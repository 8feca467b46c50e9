// Runs the real main on a simulated machine. Most of the tests that do are in commands/.
import server/scenarios { CommandResult, run_command, start_command }
import ./samples

pub const every_command: List<Text> = [
  "check r --parent P",
  "group r --parent P --on 2024-01-01",
  "explain r A --parent P --on 2024-01-01",
  "interests r --parent P --on 2024-01-01",
]

// Runs a scene with these files in the folder r.
pub fn with_files(files: Files, scene: fn()) {
  sheets: List<(Str, [u8])> = [
    ("r/companies.csv", files.companies.bytes),
    ("r/thresholds.csv", files.thresholds.bytes),
    ("r/classes.csv", files.classes.bytes),
    ("r/holdings.csv", files.holdings.bytes),
    ("r/statuses.csv", files.statuses.bytes),
  ]

  scenarios.run(main, autostart: false, files: sheets, scene)
}

// Runs one command with these files in the folder r.
pub fn run_on(files: Files, command: Str) -> CommandResult {
  var result = CommandResult {}
  with_files(files, () => { result = run_command(command) })
  result
}

pub fn prints(lines: Str) -> CommandResult { CommandResult { stdout: "{lines}\n" } }

pub fn finds(lines: Str) -> CommandResult { CommandResult { exit_code: 1, stdout: "{lines}\n" } }

pub fn warns(lines: Str, warnings: Str) -> CommandResult {
  CommandResult { ..finds(lines), stderr: "{warnings}\n" }
}

pub fn refuses(message: Str) -> CommandResult {
  CommandResult { exit_code: 2, stderr: "ownership: {message}\n" }
}

test "a reader that goes away ends the tool with 141" with scenarios {
  with_files(samples.example(), () => {
    process = start_command("group r --parent MT --on 2023-07-01")
    process.close_output()
    expect process.wait_for_exit(1m) == 141
  })
}
