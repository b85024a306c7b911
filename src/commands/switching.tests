// A command keeps to one store while its path is switched to another (rules 6 and 7 in NOTES.md).
import file_details
import io
import system
import server/scenarios { CommandResult, main_host, run_command }
import ../main { output_of }
import ./helpers/folders { Files, copy_store, files_of, remove_all }
import ./helpers/shops { Change, every_command, with_shop }
import ./helpers/interruptions { at_each_operation, outcome_alone }

// How `live` comes to be the store `new`, in place of the store `old`.
type Switch = link | link_above | move

// With `link_above`, the stores are one folder further down.
fn Switch.store_in(self, folder: Str) -> Text {
  if self is :link_above { "{folder}/store" } else { folder }
}

// The old store starts as a copy of `shop`, and the new one as a copy of `rebuilt`.
fn Switch.prepare(self) {
  remove_all(["live", "old", "new"])
  copy_store("shop", @store_in(if self is :move { "live" } else { "old" }))
  copy_store("rebuilt", @store_in("new"))
  if self is not :move {
    main_host().run_function(() => file_details.make_symlink("old", "live"))
  }
}

fn Switch.make(self) {
  main_host().run_function(() => {
    if self is :move {
      io.rename("live", "old")
      io.rename("new", "live")
    } else {
      file_details.make_symlink("new", "next")
      io.rename("next", "live")
    }
  })
}

// Does what `flock live` does around the switch, unless it would have to wait. Returns the old
// store's files as they were then.
fn Switch.make_if_unlocked(self) -> Files? {
  live = @store_in("live")
  is_free = main_host().run_function(() => {
    _lock = io.lock(system.any_path(live), 0s) catch io.Error { reason: :busy, .. } { return false }
    true
  })

  if not is_free { return none }
  @make()
  files_of(@store_in("old"))
}

// Builds a store beside the layered shop, with other products in files of the same names.
fn rebuild_shop() {
  lines = List.filled_by(150, id => "{id + 1},{id % 9},{id % 4}\n").join("")
  _ = output_of("rebuilt create rating discount --page-entries 3")
  expect run_command("rebuilt load -", input: "id,rating,discount\n0,0,0\n{lines}").exit_code == 0
}

test "whenever the store is switched, a command uses one and leaves the other alone"
    with scenarios {
  set_time_limit(120s)
  (switch, command) = (each(Switch.all), each(every_command()))
  with_shop(:layered, () => {
    rebuild_shop()
    (on_old, on_new) = (outcome_alone("shop", command), outcome_alone("rebuilt", command))
    allowed = [(on_old.0, on_old.1, files_of("rebuilt")), (on_new.0, files_of("shop"), on_new.1)]
    live = switch.store_in("live")
    at_each_operation(
      "{live} {command}",
      () => switch.prepare(),
      () => switch.make(),
      (result, _) => {
        expect allowed.has((result, files_of(switch.store_in("old")), files_of(live)))
      },
    )
  })
}

test "no edit goes into a store that was retired between edits" with scenarios {
  set_time_limit(120s)
  (switch, change) = (each(Switch.all), each(Change.put, Change.compact))
  with_shop(:layered, () => {
    rebuild_shop()
    var switches = 0
    at_each_operation(
      "{switch.store_in("live")} {change.arguments}",
      () => switch.prepare(),
      () => switch.make_if_unlocked(),
      (result, retired) => {
        expect result == CommandResult {}
        if retired is some(files) {
          expect files_of(switch.store_in("old")) == files
          switches += 1
        }
      },
    )

    expect switches > 1
  })
}

// `rm -r old` takes one file at a time, so a command that has it open may find any part of it.
test "a command doesn't blame the store if the one it has open is retired and removed"
    with scenarios {
  set_time_limit(120s)
  (switch, gone) = (each(Switch.link, Switch.move), each("pages-", "manifest"))
  command = each("get 4", "check", Change.put.arguments, Change.compact.arguments)
  with_shop(:layered, () => {
    rebuild_shop()
    (on_old, on_new) = (outcome_alone("shop", command), outcome_alone("rebuilt", command))
    at_each_operation(
      "live {command}",
      () => switch.prepare(),
      () => {
        switch.make()
        main_host().run_function(
          () => for name in io.list_names("old") {
            if name.starts_with(gone) { io.remove("old/{name}") }
          }
        )
      },
      (result, _) => {
        if files_of("live") != files_of("rebuilt") {
          expect (result, files_of("live")) == on_new
        } else {
          expect result == on_old.0
            or result == on_new.0
            or (result.exit_code, result.stdout) == (3, "")
        }
      },
    )
  })
}
