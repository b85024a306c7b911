// These tests run the real main on a simulated machine.
import file_details
import random
import sim
import server/scenarios {
  CommandResult, check_concurrent, main_host, read_file_bytes, run_command, write_file,
}
import ./commands/helpers/folders { Files, copy_store, files_of, link_store, remove_all }
import ./commands/helpers/shops { Change, Shop, best_five, every_command, with_shop }
import ./commands/helpers/interruptions { at_each_operation, expect_all_or_nothing, outcome_alone }

pub fn on_machine(files: Files, scene: fn()) {
  scenarios.run(main, autostart: false, files: borrowed(files), scene)
}

// The same, but no query prints its `work` line.
pub fn on_machine_without_work(files: Files, scene: fn()) {
  scenarios.run(main_without_work, autostart: false, files: borrowed(files), scene)
}

fn borrowed(files: Files) -> List<(Str, [u8])> { files.map(file => (file.0[..], file.1[..])) }

// Prints all but a query's `work` line.
type WithoutWork {}

WithoutWork is Console {
  fn print(self, line: Str) {
    if not line.starts_with("work ") { Console.print(line) }
  }

  forward line
}

fn main_without_work() -> u8 {
  with Console = WithoutWork {} { main() }
}

pub fn output_of(command: Str) -> Text {
  outcome = run_command(command)
  expect outcome.exit_code == 0 and outcome.stderr == ""
  outcome.stdout
}

// `command` is what follows the store's name, so that one command can be tried on several stores.
pub fn run_on(store: Str, command: Str) -> CommandResult { run_command("{store} {command}") }

pub fn expect_error(command: Str, exit_code: u8, message: Str) {
  expect run_command(command) == CommandResult { exit_code, stderr: "bestfew: {message}\n" }
}

// Most are small loads that differ, so that two stores would add different pages at the same place.
fn any_change(edit rng: random.Rng) -> Text {
  if rng.below(3) == 0 { return Change.all[rng.below(Change.all.size)].arguments }
  lines = List.filled_by(4, _ => "{rng.below(150)},{rng.below(9)},{rng.below(99)}\n").join("")
  write_file("drawn.csv", "id,rating,discount\n{lines}")
  "load drawn.csv"
}

// Each linked store has a twin that shares nothing, and that gets the same commands.
test "stores that share files answer just as separate copies do" (seed: u64) with scenarios {
  set_time_limit(120s)
  with_shop(each(Shop.empty, Shop.layered, Shop.old_format), () => {
    copy_store("shop", "linked0")
    copy_store("shop", "separate0")
    var rng = random.new(seed), stores = 1
    for _ in 0..12 {
      at = rng.below(stores)
      if stores == 1 or rng.below(4) == 0 {
        link_store("linked{at}", "linked{stores}")
        copy_store("separate{at}", "separate{stores}")
        stores += 1
        continue
      }

      change = any_change(edit rng)
      expect run_on("linked{at}", change) == run_on("separate{at}", change)
      for other in 0..stores {
        for command in ["check", "dump", best_five] {
          expect run_on("linked{other}", command) == run_on("separate{other}", command)
        }
      }
    }
  })
}

test "whatever fails, an edit changes no file of a linked copy" with scenarios {
  set_time_limit(120s)
  (kind, change) = (
    each(Shop.empty, Shop.layered, Shop.old_format),
    each(Change.put, Change.merge_segments, Change.compact),
  )
  with_shop(kind, () => {
    link_store("shop", "copy")
    before = files_of("copy")
    simulate(() => { _ = run_on("shop", change.arguments) })
    expect files_of("copy") == before
  })
}

// The program used to add to a shared file, so one store may have pages past the other's end.
test "whatever fails, an edit keeps the pages that a linked store has added" with scenarios {
  set_time_limit(120s)
  with_shop(:layered, () => {
    earlier = read_file_bytes("shop/manifest") else panic("the store has a manifest")
    _ = output_of("shop {Change.merge_segments.arguments}")
    link_store("shop", "copy")
    main_host().run_function(() => io.save("copy/manifest", earlier))
    before = files_of("shop")
    simulate(() => { _ = run_on("copy", "load bargains.csv") })
    expect files_of("shop") == before
    expect output_of("copy check") == "ok: 120 products\n"
  })
}

test "whatever fails, an edit to a linked store is made whole or not at all" with scenarios {
  set_time_limit(120s)
  change = each(Change.put, Change.merge_segments)
  with_shop(:layered, () => {
    link_store("shop", "copy")
    expect_all_or_nothing(change.arguments)
  })
}

test "linked stores can be edited and read at the same time" with scenarios {
  set_time_limit(120s)
  change = each(Change.put, Change.merge_segments, Change.compact)
  edit_shop = "shop {change.arguments}"
  on_copy = each("copy load bargains.csv", "copy dump")
  (paused, other) = each((edit_shop[..], on_copy), (on_copy, edit_shop[..]))
  with_shop(:layered, () => {
    link_store("shop", "copy")
    check_concurrent(paused, other, reads: ["shop check", "shop dump", "copy check", "copy dump"])
  })
}

test "a store can be created and edited by a name that ends in a dot" with scenarios {
  on_machine([], () => {
    header = "id,rating,discount,in_stock\n"
    lines = "1,48,10,1\n2,45,30,1\n3,50,40,1\n4,40,5,1\n5,10,0,1\n6,30,20,1\n"
    write_file("p.csv", "{header}{lines}")
    expect output_of("outlet/. create rating discount in_stock") == ""
    expect output_of("outlet/. load p.csv") == ""
    expect output_of("outlet/. put 3 in_stock=0") == ""
    expect output_of("./outlet/./. remove 2 99") == "removed 1 product\n"
    expect output_of("outlet/. compact") == ""
    expect output_of("outlet dump")
      == "{header}1,48,10,1\n3,50,40,0\n4,40,5,1\n5,10,0,1\n6,30,20,1\n"
    expect output_of("outlet/. top rating=3 discount=2 --where in_stock=1 --pin 3,5 -n 3 --brief")
      == "pinned id=5 score=30\nwinner id=1 score=164\nwinner id=4 score=130\n"
    expect_error("nowhere/. put 1 rating=1", 1, "there's no store in that folder")
  })
}

const spellings: List<Text> = [
  "place/.",
  "place/",
  "place/./",
  "place//.",
  "./place/./.",
  "shop/../place/.",
]

type Place = nothing | empty_folder | store | link_to_store

// Runs the command on a fresh place. Returns its result, and the files that are then there.
fn outcome_at(place: Place, spelling: Str, command: Str) -> (CommandResult, Files?) {
  remove_all(["place", "target"])
  match place {
    :nothing => {}
    :empty_folder => main_host().run_function(() => io.make_folders("place"))
    :store => copy_store("shop", "place")
    :link_to_store => {
      copy_store("shop", "target")
      main_host().run_function(() => file_details.make_symlink("target", "place"))
    }
  }

  result = run_on(spelling, command)
  (
    result,
    if main_host().run_function(() => io.exists("place")) { files_of("place") } else { none },
  )
}

test "a command does the same however its folder's name is spelled" with scenarios {
  set_time_limit(120s)
  (place, command) = (each(Place.all), each(every_command()))
  with_shop(:layered, () => {
    expected = outcome_at(place, "place", command)
    for spelling in spellings { expect outcome_at(place, spelling, command) == expected }
  })
}

// How `live` comes to be the store `new`, in place of the store `old`.
type Switch = link | link_above | move

// With `link_above`, the stores are one folder further down.
fn Switch.store_in(self, folder: Str) -> Text {
  if self is :link_above { "{folder}/store" } else { folder }
}

// The old store starts as a copy of `shop`, and the new one as a copy of `rebuilt`.
fn Switch.prepare(self) {
  remove_all(["live", "old", "new"])
  copy_store("shop", @store_in(if self is :move { "live" } else { "old" }))
  copy_store("rebuilt", @store_in("new"))
  if self is not :move {
    main_host().run_function(() => file_details.make_symlink("old", "live"))
  }
}

fn Switch.make(self) {
  main_host().run_function(() => {
    if self is :move {
      io.rename("live", "old")
      io.rename("new", "live")
    } else {
      file_details.make_symlink("new", "next")
      io.rename("next", "live")
    }
  })
}

// Builds a store beside the layered shop, with other products in files of the same names.
fn rebuild_shop() {
  lines = List.filled_by(150, id => "{id + 1},{id % 9},{id % 4}\n").join("")
  _ = output_of("rebuilt create rating discount --page-entries 3")
  expect run_command("rebuilt load -", input: "id,rating,discount\n0,0,0\n{lines}").exit_code == 0
}

test "whenever the store is switched, a command uses one and leaves the other alone"
    with scenarios {
  set_time_limit(120s)
  (switch, command) = (each(Switch.all), each(every_command()))
  with_shop(:layered, () => {
    rebuild_shop()
    (on_old, on_new) = (outcome_alone("shop", command), outcome_alone("rebuilt", command))
    allowed = [(on_old.0, on_old.1, files_of("rebuilt")), (on_new.0, files_of("shop"), on_new.1)]
    live = switch.store_in("live")
    at_each_operation(
      "{live} {command}",
      () => switch.prepare(),
      () => switch.make(),
      (result, _) => {
        expect allowed.has((result, files_of(switch.store_in("old")), files_of(live)))
      },
    )
  })
}

// Does what `flock live` does around the switch, unless it would have to wait. Returns the old
// store's files as they were then.
fn Switch.make_if_unlocked(self) -> Files? {
  live = @store_in("live")
  is_free = main_host().run_function(() => {
    _lock = io.lock(system.any_path(live), 0s) catch io.Error { reason: :busy, .. } { return false }
    true
  })

  if not is_free { return none }
  @make()
  files_of(@store_in("old"))
}

test "no edit goes into a store that was retired between edits" with scenarios {
  set_time_limit(120s)
  (switch, change) = (each(Switch.all), each(Change.put, Change.compact))
  with_shop(:layered, () => {
    rebuild_shop()
    var switches = 0
    at_each_operation(
      "{switch.store_in("live")} {change.arguments}",
      () => switch.prepare(),
      () => switch.make_if_unlocked(),
      (result, retired) => {
        expect result == CommandResult {}
        if retired is some(files) {
          expect files_of(switch.store_in("old")) == files
          switches += 1
        }
      },
    )

    expect switches > 1
  })
}

// `rm -r old` takes one file at a time, so a command that has it open may find any part of it.
test "a command doesn't blame the store if the one it has open is retired and removed"
    with scenarios {
  set_time_limit(120s)
  (switch, gone) = (each(Switch.link, Switch.move), each("pages-", "manifest"))
  command = each("get 4", "check", Change.put.arguments, Change.compact.arguments)
  with_shop(:layered, () => {
    rebuild_shop()
    (on_old, on_new) = (outcome_alone("shop", command), outcome_alone("rebuilt", command))
    at_each_operation(
      "live {command}",
      () => switch.prepare(),
      () => {
        switch.make()
        main_host().run_function(
          () => for name in io.list_names("old") {
            if name.starts_with(gone) { io.remove("old/{name}") }
          }
        )
      },
      (result, _) => {
        if files_of("live") != files_of("rebuilt") {
          expect (result, files_of("live")) == on_new
        } else {
          expect result == on_old.0
            or result == on_new.0
            or (result.exit_code, result.stdout) == (3, "")
        }
      },
    )
  })
}

// Each is a later version of a feed in which every value was 1999.
type Export = same_size | longer | shorter | malformed | malformed_header

fn feed_of(value: Str, count: Int = 600) -> Text {
  "id,rating,discount\n{List.filled_by(count, id => "{id},{value},{value}\n").join("")}"
}

fn Export.text(self) -> Text {
  match self {
    :same_size => feed_of("2000")
    :longer => feed_of("1999", 700)
    :shorter => feed_of("20")
    :malformed => feed_of("none")
    :malformed_header => feed_of("2000").replace("id", "no")
  }
}

// The feed is long enough to take several reads.
test "whenever its file is rewritten, a load takes one version whole or saves nothing"
    with scenarios {
  set_time_limit(120s)
  (first, second) = (feed_of("1999"), each(Export.all).text())
  (before, after) = each((first, second), (second, first))
  with_shop(:small, () => {
    undisturbed = [before, after].map(version => {
      write_file("feed.csv", version)
      outcome_alone("shop", "load feed.csv")
    })

    var refusals = 0
    at_each_operation(
      "live load feed.csv",
      () => {
        remove_all(["live"])
        copy_store("shop", "live")
        write_file("feed.csv", before)
      },
      () => write_file("feed.csv", after),
      (result, _) => {
        if result.exit_code == 3 {
          expect result.stderr.contains("feed.csv") and files_of("live") == files_of("shop")
          refusals += 1
        } else {
          expect undisturbed.has((result, files_of("live")))
        }
      },
    )

    expect refusals > 1
  })
}
