// These start the real main on a simulated machine, and run commands there. The tests that do so
// are in commands/, with a file for each subject.
import server/scenarios { CommandResult, run_command }
import ./commands/helpers/folders { Files }

pub fn on_machine(files: Files, scene: fn()) {
  scenarios.run(main, autostart: false, files: borrowed(files), scene)
}

// The same, but no query prints its `work` line.
pub fn on_machine_without_work(files: Files, scene: fn()) {
  scenarios.run(main_without_work, autostart: false, files: borrowed(files), scene)
}

fn borrowed(files: Files) -> List<(Str, [u8])> { files.map(file => (file.0[..], file.1[..])) }

// Prints all but a query's `work` line.
type WithoutWork {}

WithoutWork is Console {
  fn print(self, line: Str) {
    if not line.starts_with("work ") { Console.print(line) }
  }

  forward line
}

fn main_without_work() -> u8 {
  with Console = WithoutWork {} { main() }
}

pub fn output_of(command: Str) -> Text {
  outcome = run_command(command)
  expect outcome.exit_code == 0 and outcome.stderr == ""
  outcome.stdout
}

// `command` is what follows the store's name, so that one command can be tried on several stores.
pub fn run_on(store: Str, command: Str) -> CommandResult { run_command("{store} {command}") }

pub fn expect_error(command: Str, exit_code: u8, message: Str) {
  expect run_command(command) == CommandResult { exit_code, stderr: "bestfew: {message}\n" }
}
