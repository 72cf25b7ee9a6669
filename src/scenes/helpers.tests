// What the tests in this folder share. They run the real main on a simulated machine, where the
// store is the folder lab.
import server/scenarios { CommandResult, read_file_bytes, run_command, write_file }
import ../main

pub fn with_machine(scene: fn()) { scenarios.run(main.main, autostart: false, scene) }

// The memory table is tiny, so that every other write flushes it.
pub fn succeed(commands: [Str]) {
  for command in commands {
    expect run_command("lab --table-size 2 {command}").exit_code == 0
  }
}

pub fn text_of(lines: [Text]) -> Text { lines.map(line => "{line}\n").join("") }

pub fn printed(stdout: Str) -> CommandResult { CommandResult { stdout } }

pub fn complained(exit_code: Int, message: Str) -> CommandResult {
  CommandResult { exit_code, stderr: "specimens: {message}\n" }
}

// How a batch ends if it has refused a line.
pub fn partly_refused(answers: [Text]) -> CommandResult {
  CommandResult { exit_code: 1, stdout: text_of(answers) }
}

pub const wrong_words = "expected record SPECIMEN STRENGTH STRETCH, correct SPECIMEN STRENGTH STRETCH [because REASON] or withdraw SPECIMEN because REASON"

pub fn already_had(specimen: Str, number: Int) -> Text {
  "{specimen} already had that change, as revision {number} (give a new reason to make it again)"
}

pub const listing_and_histories: List<Text> = ["lab list", "lab history A1", "lab history B2"]

pub fn log_in(folder: Str) -> List<u8> {
  read_file_bytes("{folder}/results.log") else panic("the store has a log")
}

pub fn expect_every_command_refuses(damaged_log: [u8], specimen: Str) {
  write_file("lab/results.log", damaged_log)
  for command in [
    "get {specimen}",
    "history {specimen}",
    "list",
    "record Z 9 9",
    "correct {specimen} 9 9",
    "withdraw {specimen} because bent",
    "rename {specimen} Z because mistyped",
    "batch",
  ] {
    outcome = run_command("lab {command}", input: "record Z 9 9\n")
    expect outcome.exit_code == 3 and outcome.stdout == ""
    expect outcome.stderr.starts_with("specimens: the store is damaged: lab/results.log can't be")
  }

  expect log_in("lab") == damaged_log
}
