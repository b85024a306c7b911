// Ways to disturb a command at each of its file operations.
import sim
import server/scenarios { CommandResult, check_all_or_nothing, check_concurrent, run_command }
import ../../main { run_on }
import ./folders { Files, copy_store, files_of, remove_all }
import ./shops { full_reads }

// An edit succeeds even if it can't reclaim space, so which of these are left may vary.
const pages_files: List<Text> = ["shop/pages-0", "shop/pages-1", "shop/pages-2"]

// Tries a kill, a power cut and a failing disk at each file operation of an edit to the shop.
pub fn expect_all_or_nothing(command: Str) {
  check_all_or_nothing("shop {command}", reads: on_shop(full_reads), ignored_files: pages_files)
}

// Runs two commands on the shop at once, with each in turn as the one that's paused. The commands
// in `reads` then have to print what they would if one had run after the other.
pub fn expect_turns_taken(first: Str, second: Str, reads: [Text]) {
  (paused, other) = each((first, second), (second, first))
  check_concurrent("shop {paused}", "shop {other}", reads: on_shop(reads))
}

pub fn on_shop(commands: [Text]) -> List<Text> { commands.map(command => "shop {command}") }

// Tries the command again and again, with `interrupt` before each of its file operations in turn.
pub fn at_each_operation<T>(
  command: Str,
  prepare: fn(),
  interrupt: concurrent fn() -> T,
  verify: fn(CommandResult, T),
) {
  var operation = 1
  loop {
    prepare()
    (result, interruption) =
      sim.pause_at_file_operation(operation, 1m, () => run_command(command), _ => interrupt())
    verify(result, interruption else break)
    operation += 1
  }

  expect operation > 1
}

// What the command prints and leaves if it has a copy of this store to itself.
pub fn outcome_alone(folder: Str, command: Str) -> (CommandResult, Files) {
  remove_all(["alone"])
  copy_store(folder, "alone")
  (run_on("alone", command), files_of("alone"))
}
