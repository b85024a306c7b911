// A damaged file gives an error, and never a wrong answer (rule 6 in NOTES.md).
import server/scenarios { CommandResult, read_file_bytes, run_command, write_file }
import ../main { output_of, run_on }
import ./helpers/folders { copy_store }
import ./helpers/shops {
  Change, best_five, filtered_tops, full_reads, old_pages, pinned_top, with_shop,
}

type Damage = flip(bit: u8) | zero_from_here | cut_off_here

// A position that's past the end of the file wraps around.
fn damage_file(path: Str, position: Size, damage: Damage) {
  var data = read_file_bytes(path) else panic("the store has both files")
  (at, size) = (position % data.size, data.size)
  if damage is :flip(bit) { data[at] ^= 1 << (bit % 8) } else { data.truncate(at) }
  if damage is :zero_from_here { data.grow_to(size, 0) }
  write_file(path, data)
}

// Runs a command on the damaged shop. It has to report the damage and print nothing else, or else
// print what it does for the sound copy.
fn expect_error_or_same(command: Str) {
  outcome = run_on("shop", command)
  if outcome.exit_code == 4 {
    expect outcome.stdout == "" and outcome.stderr.starts_with("bestfew: the store is damaged: ")
    return
  }

  sound = run_on("sound", command)
  expect (outcome.exit_code, outcome.stdout) == (sound.exit_code, sound.stdout)
}

test "damage to an old store's products or indexes is noticed" with scenarios {
  with_shop(:old_format, () => {
    damage_file("shop/pages-1", each(old_pages.size - 1, 300), :flip(0))
    expect run_command("shop check").exit_code == 4
  })
}

// This is the test in which `check` has to notice the damage, wherever it is.
test "a damaged byte gives an error, and never a wrong answer" (
  is_in_manifest: Bool,
  position: u16,
  bit: u8,
) with scenarios {
  with_shop(:large, () => {
    // This leaves two segments and some dead rows, but no garbage, which `check` doesn't read.
    _ = output_of("shop load big_sale.csv")
    expect output_of("shop check") == "ok: 70 products\n"
    query = "shop top rating=10 discount=1 -n 2 --lookup-cost 1"
    right_answer = output_of(query)

    damage_file(if is_in_manifest { "shop/manifest" } else { "shop/pages-1" }, position, :flip(bit))
    expect run_command("shop check").exit_code == 4
    outcome = run_command(query)
    expect (outcome.exit_code, outcome.stdout) == (4, "")
      or outcome == CommandResult { stdout: right_answer }
  })
}

test "no command gives a wrong answer from a damaged file, even after an edit" (
  is_in_manifest: Bool,
  position: u16,
  damage: Damage,
  change: Change,
) with scenarios {
  set_time_limit(120s)
  with_shop(:layered, () => {
    copy_store("shop", "sound")

    // Generated numbers tend to be small, so a prime spreads them over the file.
    path = if is_in_manifest { "shop/manifest" } else { "shop/pages-0" }
    damage_file(path, Int(position) * 7919, damage)
    gets = [0, 4, 20, 40, 70, 119, 500].map(id => "get {id}")
    queries = gets + [best_five, pinned_top] + filtered_tops + full_reads
    for command in queries + [change.arguments] + queries { expect_error_or_same(command) }
  })
}
