// These tests run the real main on a simulated machine.
import file_details
import random
import sim
import server/scenarios {
  CommandResult, check_all_or_nothing, check_concurrent, main_host, read_file_bytes, run_command,
  write_file,
}
import ./commands/helpers/folders { Files, copy_store, files_of, link_store, remove_all }
import ./commands/helpers/shops {
  Change, Shop, best_five, every_command, filtered_tops, full_reads, old_pages, pinned_top,
  products, sale, with_products, with_shop,
}
import ./commands/helpers/interruptions {
  at_each_operation, expect_all_or_nothing, expect_turns_taken, on_shop, outcome_alone,
}

pub fn on_machine(files: Files, scene: fn()) {
  scenarios.run(main, autostart: false, files: borrowed(files), scene)
}

// The same, but no query prints its `work` line.
fn on_machine_without_work(files: Files, scene: fn()) {
  scenarios.run(main_without_work, autostart: false, files: borrowed(files), scene)
}

fn borrowed(files: Files) -> List<(Str, [u8])> { files.map(file => (file.0[..], file.1[..])) }

// Prints all but a query's `work` line.
type WithoutWork {}

WithoutWork is Console {
  fn print(self, line: Str) {
    if not line.starts_with("work ") { Console.print(line) }
  }

  forward line
}

fn main_without_work() -> u8 {
  with Console = WithoutWork {} { main() }
}

pub fn output_of(command: Str) -> Text {
  outcome = run_command(command)
  expect outcome.exit_code == 0 and outcome.stderr == ""
  outcome.stdout
}

// `command` is what follows the store's name, so that one command can be tried on several stores.
pub fn run_on(store: Str, command: Str) -> CommandResult { run_command("{store} {command}") }

fn expect_error(command: Str, exit_code: u8, message: Str) {
  expect run_command(command) == CommandResult { exit_code, stderr: "bestfew: {message}\n" }
}

const old_products = """
  id,rating,discount
  -13,5,10
  -6,3,20
  1,1,0
  8,6,9223372036854775807
  22,2,0
  29,0,10
  36,5,20
  43,3,0
  50,1,10
  57,6,20
  64,4,0

  """

test "products can be added, changed and removed" with scenarios {
  with_shop(:small, () => {
    expect output_of("shop get 2") == "rating=4 discount=30\n"
    expect output_of("shop put 2 discount=-7") == ""
    expect output_of("shop get 2") == "rating=4 discount=-7\n"
    expect output_of("shop remove 2 2 99") == "removed 1 product\n"
    expect_error("shop get 2", 1, "there's no product 2")
  })
}

test "a load changes the columns that it has, or nothing if a line is wrong" with scenarios {
  with_shop(:small, () => {
    expect run_command("shop load -", input: "id,rating\n1,0\n2\n")
      == CommandResult { exit_code: 1, stderr: "bestfew: line 3: expected 2 cells\n" }
    expect run_command("shop load missing.csv").exit_code == 3
    expect output_of("shop dump") == products

    expect run_command("shop load -", input: sale) == CommandResult {}
    expect output_of("shop dump") == "id,rating,discount\n1,5,40\n2,4,30\n3,3,10\n4,1,50\n"
  })
}

test "top prints the winners, the bounds and the work" with scenarios {
  with_shop(:small, () => {
    expect output_of("shop top rating=10 discount=1 -n 1") == """
      winner id=2 score=70
      bound unseen id=2 score=70
      bound seen id=1 score=50
      work reads=3/8 lookups=0

      """
    expect output_of("shop top discount=-1") == """
      winner id=1 score=0
      winner id=4 score=-5
      winner id=3 score=-10
      winner id=2 score=-30
      bound unseen none
      bound seen none
      work reads=4/4 lookups=0

      """
    expect run_command("shop top rating=2147483648").exit_code == 2
    expect run_command("shop top rating=1 -n 0").exit_code == 2
    expect run_command("shop top rating=1 --lookup-cost 0").exit_code == 2
  })
}

test "a brief top prints only the winners" with scenarios {
  with_shop(:small, () => {
    expect output_of("shop top rating=10 discount=1 -n 2 --brief")
      == "winner id=2 score=70\nwinner id=1 score=50\n"
  })
}

test "a request that doesn't fit the store is refused" with scenarios {
  with_shop(:small, () => {
    expect_error("shop create a", 1, "that folder isn't empty")
    expect_error(
      "new create id",
      1,
      "can't name a measure id: use letters, digits and _, but not id",
    )
    expect_error("none get 1", 1, "there's no store in that folder")
    expect_error("none remove 1", 1, "there's no store in that folder")
    expect_error("shop put 1 price=3", 1, "there's no measure named price")
    expect_error("shop put 1 rating=3 rating=4", 1, "the measure rating is named twice")
    expect_error("shop put 9 rating=3", 1, "product 9 is new, so it needs a value for discount")
    expect run_command("shop put 1 rating=4.5").exit_code == 2
    expect run_command("shop put 1 rating=9223372036854775808").exit_code == 2
  })
}

test "a file needs no final line ending, a product needs every measure, and a weight has 32 bits"
    with scenarios {
  on_machine([], () => {
    write_file("p.csv", "id,rating,discount\n1,48,10\n2,45,30\n3,30,0\n4,48,5\n-5,20,15")
    expect output_of("shop create rating discount") == ""
    expect output_of("shop load p.csv") == ""
    expect output_of("shop top rating=1 -n 2") == """
      winner id=1 score=48
      winner id=4 score=48
      bound unseen id=4 score=48
      bound seen none
      work reads=2/5 lookups=0

      """
    expect output_of("shop put 3 rating=49") == ""
    expect output_of("shop top rating=2 discount=-1 -n 9") == """
      winner id=3 score=98
      winner id=4 score=91
      winner id=1 score=86
      winner id=2 score=60
      winner id=-5 score=25
      bound unseen none
      bound seen none
      work reads=5/10 lookups=0

      """
    expect_error("shop put 6 rating=50", 1, "product 6 is new, so it needs a value for discount")
    too_heavy = run_command("shop top rating=2147483648")
    expect (too_heavy.exit_code, too_heavy.stdout) == (2, "") and too_heavy.stderr.contains("32")
    expect output_of("shop dump")
      == "id,rating,discount\n-5,20,15\n1,48,10\n2,45,30\n3,49,0\n4,48,5\n"
  })
}

const mall_products = """
  id,rating,discount,price,in_stock,category
  1,48,10,999,1,3
  2,45,30,1000,1,3
  3,50,40,2500,0,3
  4,40,5,5000,1,7
  5,49,0,5001,1,7
  -6,45,30,3000,1,12
  7,30,20,4000,1,9
  8,47,26,1500,1,10
  9,20,-5,2000,1,19

  """

test "dump prints its header and the matching products" with scenarios {
  with_products("mall", mall_products, () => {
    header = "id,rating,discount,price,in_stock,category\n"
    expect output_of("mall dump --where price=3000.. --except category=9")
      == "{header}-6,45,30,3000,1,12\n4,40,5,5000,1,7\n5,49,0,5001,1,7\n"
    expect output_of("mall dump --where id=..3 --except id=2 --where id=0.. --except in_stock=0")
      == "{header}1,48,10,999,1,3\n"
    expect output_of("mall dump --where id=1 --except id=1") == header
  })
}

test "top ranks only the matching products" with scenarios {
  with_products("mall", mall_products, () => {
    best = "mall top rating=3 discount=2"
    expect output_of("{best} --where in_stock=1 --where price=1000..5000 -n 4 --brief") == """
      winner id=-6 score=195
      winner id=2 score=195
      winner id=8 score=193
      winner id=4 score=130

      """
    picky = "--where category=10..19,3,12 --except id=2,-6,99 --except discount=-9..-3"
    expect output_of("{best} {picky} --brief")
      == "winner id=3 score=230\nwinner id=8 score=193\nwinner id=1 score=164\n"
    expect output_of("mall top rating=0 --where category=7.. --except id=4 -n 2 --brief")
      == "winner id=-6 score=0\nwinner id=5 score=0\n"
  })
}

test "conditions that contradict each other leave no winner and no bound" with scenarios {
  with_products("mall", mall_products, () => {
    query = "mall top price=1 --where price=..2999 --where price=3000.."
    expect output_of("{query} --brief") == ""
    expect output_of(query).starts_with("bound unseen none\nbound seen none\nwork reads=0/9 ")
  })
}

test "the total of reads takes in each filtered measure's index once" with scenarios {
  with_products("mall", mall_products, () => {
    filter = "--where price=0.. --except price=7 --where rating=0.. --except id=1"
    expect output_of("mall top rating=1 discount=1 {filter}").contains("/27 ")
    expect output_of("mall top price=1 rating=0 {filter}").contains("/18 ")
    expect output_of("mall top price=0 {filter}").contains("/27 ")
  })
}

test "a sold-out product is gone from the next query, and a restocked one is back" with scenarios {
  with_products("mall", mall_products, () => {
    query = "mall top rating=1 --where in_stock=1 -n 1 --brief"
    expect output_of(query) == "winner id=5 score=49\n"
    _ = output_of("mall put 5 in_stock=0")
    expect output_of(query) == "winner id=1 score=48\n"
    _ = output_of("mall put 3 in_stock=1")
    expect output_of(query) == "winner id=3 score=50\n"
  })
}

test "a filter works on a store in the old format, and writes nothing" with scenarios {
  with_shop(:old_format, () => {
    before = files_of("shop")
    filter = "--where rating=5.. --except id=8,36"
    expect output_of("shop top discount=1 {filter} --brief")
      == "winner id=57 score=20\nwinner id=-13 score=10\n"
    expect output_of("shop dump {filter}") == "id,rating,discount\n-13,5,10\n57,6,20\n"
    expect files_of("shop") == before
  })
}

test "an unknown name or a bad set is quoted, and nothing is printed" with scenarios {
  with_products("mall", mall_products, () => {
    command = "mall {each("dump", "top rating=1")} {each("--where", "--except")}"
    expect_error("{command} color=2", 1, "there's no measure named color")
    long = "={"12,".repeat(1000)}9..8"
    for set in ["=5000..1000", "=", "=1,,2", "=..", "=9223372036854775808", "", long[..]] {
      outcome = run_command("{command} price{set} --where color=2")
      expect (outcome.exit_code, outcome.stdout) == (2, "")
        and outcome.stderr.contains("price{set}")
    }
  })
}

const front_products = """
  id,rating,discount,in_stock
  1,48,10,1
  2,45,30,1
  3,50,40,0
  4,40,5,1
  5,10,0,1
  -6,45,30,1
  7,30,20,1
  8,47,26,1

  """

test "pinned products come first, in the order that they were given" with scenarios {
  with_products("front", front_products, () => {
    best = "front top rating=3 discount=2"
    expect output_of("{best} --pin 5,2 -n 4 --brief") == """
      pinned id=5 score=30
      pinned id=2 score=195
      winner id=3 score=230
      winner id=-6 score=195

      """
    expect output_of("{best} --pin 7,99,-6 --pin 7,4 -n 5 --brief") == """
      pinned id=7 score=130
      pinned id=-6 score=195
      pinned id=4 score=130
      winner id=3 score=230
      winner id=2 score=195

      """
    expect output_of("{best} --where in_stock=1 --pin 5 -n 3 --brief")
      == "pinned id=5 score=30\nwinner id=-6 score=195\nwinner id=2 score=195\n"
    expect output_of("front top discount=-1 --pin 3 --brief") == """
      pinned id=3 score=-40
      winner id=5 score=0
      winner id=4 score=-5
      winner id=1 score=-10
      winner id=7 score=-20
      winner id=8 score=-26
      winner id=-6 score=-30
      winner id=2 score=-30

      """
  })
}

test "the bounds leave out the pinned products, and the work counts them" with scenarios {
  with_products("front", front_products, () => {
    expect output_of("front top rating=1 --pin -6,3 -n 3") == """
      pinned id=-6 score=45
      pinned id=3 score=50
      winner id=1 score=48
      bound unseen none
      bound seen id=8 score=47
      work reads=0/8 lookups=8

      """
  })
}

test "a pin that's gone or fails the filter takes no place" with scenarios {
  with_products("front", front_products, () => {
    query = "front top rating=1 -n 2"
    expect output_of("{query} --pin 99") == output_of(query)
    expect output_of("{query} --pin 3 {each("--where in_stock=1", "--except id=3")} --brief")
      == "winner id=1 score=48\nwinner id=8 score=47\n"
    _ = output_of("front remove 3")
    expect output_of("{query} --pin 3 --brief") == "winner id=1 score=48\nwinner id=8 score=47\n"
  })
}

test "pins work on a store in the old format, and write nothing" with scenarios {
  with_shop(:old_format, () => {
    before = files_of("shop")
    expect output_of("shop top rating=1 --pin 29,8,9 -n 4 --brief") == """
      pinned id=29 score=0
      pinned id=8 score=6
      winner id=57 score=6
      winner id=-13 score=5

      """
    expect files_of("shop") == before
  })
}

test "the different pins have to leave a place for a winner, even if they're gone" with scenarios {
  with_products("front", front_products, () => {
    message = "--pin has to leave a place for a winner, but it takes"
    expect_error("front top rating=1 --pin 1,2 -n 2", 2, "{message} 2 and -n is 2")
    expect_error("none top color=1 --pin 97 --pin 98,99 -n 2", 2, "{message} 3 and -n is 2")
    twenty = List.filled_by(20, id => "{id}").join(",")
    expect_error("front top rating=1 --pin {twenty}", 2, "{message} 20 and -n is 20")
    expect output_of("front top rating=1 --pin 1,01 --pin 1 -n 2 --brief")
      == "pinned id=1 score=48\nwinner id=3 score=50\n"
  })
}

test "a bad list of pins is quoted, and nothing is printed" with scenarios {
  with_products("front", front_products, () => {
    long = "{"12,".repeat(1000)}x"
    for list in ["1..3", "", ",", "1,", "1,,2", "1.5", "-x", "9223372036854775808", long[..]] {
      expect_error(
        "front top color=1 --pin 4 --pin '{list}'",
        2,
        "--pin \"{list}\" has to be a list of 64-bit identifiers, as in 17,42",
      )
    }
  })
}

test "whatever fails, a store is created whole or not at all" with scenarios {
  on_machine([], () => {
    check_all_or_nothing("shop create rating", reads: ["shop get 1"])
  })
}

test "whatever fails, an edit is made whole or not at all" with scenarios {
  set_time_limit(120s)
  command = each("put 2 rating=0 discount=1", "remove 2 3", "load sale.csv")
  with_shop(:small, () => expect_all_or_nothing(command))
}

test "whatever fails, an edit that keeps the older segments is made whole or not at all"
    with scenarios {
  set_time_limit(120s)
  command = each("put 2 rating=0 discount=1", "remove 2 3", "load big_sale.csv")
  with_shop(:large, () => expect_all_or_nothing(command))
}

// After this, one more load of big_sale.csv makes most of the file garbage.
fn build_up_garbage() {
  for _ in 0..3 { _ = output_of("shop load big_sale.csv") }
  expect read_file_bytes("shop/pages-1") is not none
}

test "whatever fails, compaction loses nothing" with scenarios {
  set_time_limit(120s)
  with_shop(:large, () => {
    build_up_garbage()
    expect_all_or_nothing("compact")
  })
}

// The edit succeeds even if it can't compact, and then a query has dead rows to read as well.
test "whatever fails, an edit that goes on to compact loses nothing" with scenarios {
  set_time_limit(120s)
  on_machine_without_work(Shop.large.files(), () => {
    Shop.large.build()
    build_up_garbage()
    expect_all_or_nothing("load big_sale.csv")
  })
}

test "edits compact the store as garbage builds up" with scenarios {
  with_shop(:large, () => {
    build_up_garbage()
    _ = output_of("shop load big_sale.csv")
    expect read_file_bytes("shop/pages-1") is none and read_file_bytes("shop/pages-2") is not none
  })
}

test "a store in the old format is read as it is, and converted by its next edit" with scenarios {
  with_shop(:old_format, () => {
    for is_converted in [false, true] {
      expect output_of("shop dump") == old_products
      expect output_of("shop get 57") == "rating=6 discount=20\n"
      expect output_of("shop check") == "ok: 11 products\n"
      expect output_of("shop top rating=3 discount=-1 -n 2")
        .starts_with("winner id=64 score=12\nwinner id=43 score=9\nbound ")
      expect (read_file_bytes("shop/pages-1") is none) == is_converted
      _ = output_of(each("shop put 1 rating=1", "shop compact"))
    }
  })
}

test "whatever fails, an old store is converted whole or not at all" with scenarios {
  with_shop(:old_format, () => { expect_all_or_nothing("put 1 rating=9") })
}

type Damage = flip(bit: u8) | zero_from_here | cut_off_here

// A position that's past the end of the file wraps around.
fn damage_file(path: Str, position: Size, damage: Damage) {
  var data = read_file_bytes(path) else panic("the store has both files")
  (at, size) = (position % data.size, data.size)
  if damage is :flip(bit) { data[at] ^= 1 << (bit % 8) } else { data.truncate(at) }
  if damage is :zero_from_here { data.grow_to(size, 0) }
  write_file(path, data)
}

test "damage to an old store's products or indexes is noticed" with scenarios {
  with_shop(:old_format, () => {
    damage_file("shop/pages-1", each(old_pages.size - 1, 300), :flip(0))
    expect run_command("shop check").exit_code == 4
  })
}

// This is the test in which `check` has to notice the damage, wherever it is.
test "a damaged byte gives an error, and never a wrong answer" (
  is_in_manifest: Bool,
  position: u16,
  bit: u8,
) with scenarios {
  with_shop(:large, () => {
    // This leaves two segments and some dead rows, but no garbage, which `check` doesn't read.
    _ = output_of("shop load big_sale.csv")
    expect output_of("shop check") == "ok: 70 products\n"
    query = "shop top rating=10 discount=1 -n 2 --lookup-cost 1"
    right_answer = output_of(query)

    damage_file(if is_in_manifest { "shop/manifest" } else { "shop/pages-1" }, position, :flip(bit))
    expect run_command("shop check").exit_code == 4
    outcome = run_command(query)
    expect (outcome.exit_code, outcome.stdout) == (4, "")
      or outcome == CommandResult { stdout: right_answer }
  })
}

// Runs a command on the damaged shop. It has to report the damage and print nothing else, or else
// print what it does for the sound copy.
fn expect_error_or_same(command: Str) {
  outcome = run_on("shop", command)
  if outcome.exit_code == 4 {
    expect outcome.stdout == "" and outcome.stderr.starts_with("bestfew: the store is damaged: ")
    return
  }

  sound = run_on("sound", command)
  expect (outcome.exit_code, outcome.stdout) == (sound.exit_code, sound.stdout)
}

test "no command gives a wrong answer from a damaged file, even after an edit" (
  is_in_manifest: Bool,
  position: u16,
  damage: Damage,
  change: Change,
) with scenarios {
  set_time_limit(120s)
  with_shop(:layered, () => {
    copy_store("shop", "sound")

    // Generated numbers tend to be small, so a prime spreads them over the file.
    path = if is_in_manifest { "shop/manifest" } else { "shop/pages-0" }
    damage_file(path, Int(position) * 7919, damage)
    gets = [0, 4, 20, 40, 70, 119, 500].map(id => "get {id}")
    queries = gets + [best_five, pinned_top] + filtered_tops + full_reads
    for command in queries + [change.arguments] + queries { expect_error_or_same(command) }
  })
}

table Concurrent | arguments: Str {
  put_rating     | "put 2 rating=9"
  put_discount   | "put 2 discount=1"
  remove         | "remove 2 3"
  get            | "get 2"
}

test "two commands at once act as if one ran after the other" (
  first: Concurrent,
  second: Concurrent,
  is_large: Bool,
) with scenarios {
  shop = if is_large { Shop.large } else { Shop.small }
  with_shop(shop, () => {
    check_concurrent(
      "shop {first.arguments}",
      "shop {second.arguments}",
      reads: on_shop(full_reads),
    )
  })
}

test "a query during an edit or a compaction sees all of it or none" with scenarios {
  set_time_limit(120s)
  change = each(Change.all).arguments
  with_shop(:layered, () => expect_turns_taken(best_five, change, reads: ["check", "dump"]))
}

test "a filter sees the same moment of the store as the scores do" with scenarios {
  set_time_limit(120s)
  (top, change) = (each(filtered_tops), each(Change.put, Change.merge_segments).arguments)
  with_shop(:layered, () => expect_turns_taken(top, change, reads: ["dump"]))
}

test "the pins see the same moment of the store as the winners do" with scenarios {
  set_time_limit(120s)
  change = each(Change.put, Change.remove, Change.merge_segments).arguments
  with_shop(:layered, () => expect_turns_taken(pinned_top, change, reads: ["dump"]))
}

test "an edit isn't lost to a merge or a compaction at the same time" with scenarios {
  set_time_limit(120s)
  (put, change) = (Change.put.arguments, each(Change.merge_segments, Change.compact).arguments)
  with_shop(:layered, () => expect_turns_taken(put, change, reads: ["check", "dump"]))
}

// Most are small loads that differ, so that two stores would add different pages at the same place.
fn any_change(edit rng: random.Rng) -> Text {
  if rng.below(3) == 0 { return Change.all[rng.below(Change.all.size)].arguments }
  lines = List.filled_by(4, _ => "{rng.below(150)},{rng.below(9)},{rng.below(99)}\n").join("")
  write_file("drawn.csv", "id,rating,discount\n{lines}")
  "load drawn.csv"
}

// Each linked store has a twin that shares nothing, and that gets the same commands.
test "stores that share files answer just as separate copies do" (seed: u64) with scenarios {
  set_time_limit(120s)
  with_shop(each(Shop.empty, Shop.layered, Shop.old_format), () => {
    copy_store("shop", "linked0")
    copy_store("shop", "separate0")
    var rng = random.new(seed), stores = 1
    for _ in 0..12 {
      at = rng.below(stores)
      if stores == 1 or rng.below(4) == 0 {
        link_store("linked{at}", "linked{stores}")
        copy_store("separate{at}", "separate{stores}")
        stores += 1
        continue
      }

      change = any_change(edit rng)
      expect run_on("linked{at}", change) == run_on("separate{at}", change)
      for other in 0..stores {
        for command in ["check", "dump", best_five] {
          expect run_on("linked{other}", command) == run_on("separate{other}", command)
        }
      }
    }
  })
}

test "whatever fails, an edit changes no file of a linked copy" with scenarios {
  set_time_limit(120s)
  (kind, change) = (
    each(Shop.empty, Shop.layered, Shop.old_format),
    each(Change.put, Change.merge_segments, Change.compact),
  )
  with_shop(kind, () => {
    link_store("shop", "copy")
    before = files_of("copy")
    simulate(() => { _ = run_on("shop", change.arguments) })
    expect files_of("copy") == before
  })
}

// The program used to add to a shared file, so one store may have pages past the other's end.
test "whatever fails, an edit keeps the pages that a linked store has added" with scenarios {
  set_time_limit(120s)
  with_shop(:layered, () => {
    earlier = read_file_bytes("shop/manifest") else panic("the store has a manifest")
    _ = output_of("shop {Change.merge_segments.arguments}")
    link_store("shop", "copy")
    main_host().run_function(() => io.save("copy/manifest", earlier))
    before = files_of("shop")
    simulate(() => { _ = run_on("copy", "load bargains.csv") })
    expect files_of("shop") == before
    expect output_of("copy check") == "ok: 120 products\n"
  })
}

test "whatever fails, an edit to a linked store is made whole or not at all" with scenarios {
  set_time_limit(120s)
  change = each(Change.put, Change.merge_segments)
  with_shop(:layered, () => {
    link_store("shop", "copy")
    expect_all_or_nothing(change.arguments)
  })
}

test "linked stores can be edited and read at the same time" with scenarios {
  set_time_limit(120s)
  change = each(Change.put, Change.merge_segments, Change.compact)
  edit_shop = "shop {change.arguments}"
  on_copy = each("copy load bargains.csv", "copy dump")
  (paused, other) = each((edit_shop[..], on_copy), (on_copy, edit_shop[..]))
  with_shop(:layered, () => {
    link_store("shop", "copy")
    check_concurrent(paused, other, reads: ["shop check", "shop dump", "copy check", "copy dump"])
  })
}

test "a store can be created and edited by a name that ends in a dot" with scenarios {
  on_machine([], () => {
    header = "id,rating,discount,in_stock\n"
    lines = "1,48,10,1\n2,45,30,1\n3,50,40,1\n4,40,5,1\n5,10,0,1\n6,30,20,1\n"
    write_file("p.csv", "{header}{lines}")
    expect output_of("outlet/. create rating discount in_stock") == ""
    expect output_of("outlet/. load p.csv") == ""
    expect output_of("outlet/. put 3 in_stock=0") == ""
    expect output_of("./outlet/./. remove 2 99") == "removed 1 product\n"
    expect output_of("outlet/. compact") == ""
    expect output_of("outlet dump")
      == "{header}1,48,10,1\n3,50,40,0\n4,40,5,1\n5,10,0,1\n6,30,20,1\n"
    expect output_of("outlet/. top rating=3 discount=2 --where in_stock=1 --pin 3,5 -n 3 --brief")
      == "pinned id=5 score=30\nwinner id=1 score=164\nwinner id=4 score=130\n"
    expect_error("nowhere/. put 1 rating=1", 1, "there's no store in that folder")
  })
}

const spellings: List<Text> = [
  "place/.",
  "place/",
  "place/./",
  "place//.",
  "./place/./.",
  "shop/../place/.",
]

type Place = nothing | empty_folder | store | link_to_store

// Runs the command on a fresh place. Returns its result, and the files that are then there.
fn outcome_at(place: Place, spelling: Str, command: Str) -> (CommandResult, Files?) {
  remove_all(["place", "target"])
  match place {
    :nothing => {}
    :empty_folder => main_host().run_function(() => io.make_folders("place"))
    :store => copy_store("shop", "place")
    :link_to_store => {
      copy_store("shop", "target")
      main_host().run_function(() => file_details.make_symlink("target", "place"))
    }
  }

  result = run_on(spelling, command)
  (
    result,
    if main_host().run_function(() => io.exists("place")) { files_of("place") } else { none },
  )
}

test "a command does the same however its folder's name is spelled" with scenarios {
  set_time_limit(120s)
  (place, command) = (each(Place.all), each(every_command()))
  with_shop(:layered, () => {
    expected = outcome_at(place, "place", command)
    for spelling in spellings { expect outcome_at(place, spelling, command) == expected }
  })
}

// How `live` comes to be the store `new`, in place of the store `old`.
type Switch = link | link_above | move

// With `link_above`, the stores are one folder further down.
fn Switch.store_in(self, folder: Str) -> Text {
  if self is :link_above { "{folder}/store" } else { folder }
}

// The old store starts as a copy of `shop`, and the new one as a copy of `rebuilt`.
fn Switch.prepare(self) {
  remove_all(["live", "old", "new"])
  copy_store("shop", @store_in(if self is :move { "live" } else { "old" }))
  copy_store("rebuilt", @store_in("new"))
  if self is not :move {
    main_host().run_function(() => file_details.make_symlink("old", "live"))
  }
}

fn Switch.make(self) {
  main_host().run_function(() => {
    if self is :move {
      io.rename("live", "old")
      io.rename("new", "live")
    } else {
      file_details.make_symlink("new", "next")
      io.rename("next", "live")
    }
  })
}

// Builds a store beside the layered shop, with other products in files of the same names.
fn rebuild_shop() {
  lines = List.filled_by(150, id => "{id + 1},{id % 9},{id % 4}\n").join("")
  _ = output_of("rebuilt create rating discount --page-entries 3")
  expect run_command("rebuilt load -", input: "id,rating,discount\n0,0,0\n{lines}").exit_code == 0
}

test "whenever the store is switched, a command uses one and leaves the other alone"
    with scenarios {
  set_time_limit(120s)
  (switch, command) = (each(Switch.all), each(every_command()))
  with_shop(:layered, () => {
    rebuild_shop()
    (on_old, on_new) = (outcome_alone("shop", command), outcome_alone("rebuilt", command))
    allowed = [(on_old.0, on_old.1, files_of("rebuilt")), (on_new.0, files_of("shop"), on_new.1)]
    live = switch.store_in("live")
    at_each_operation(
      "{live} {command}",
      () => switch.prepare(),
      () => switch.make(),
      (result, _) => {
        expect allowed.has((result, files_of(switch.store_in("old")), files_of(live)))
      },
    )
  })
}

// Does what `flock live` does around the switch, unless it would have to wait. Returns the old
// store's files as they were then.
fn Switch.make_if_unlocked(self) -> Files? {
  live = @store_in("live")
  is_free = main_host().run_function(() => {
    _lock = io.lock(system.any_path(live), 0s) catch io.Error { reason: :busy, .. } { return false }
    true
  })

  if not is_free { return none }
  @make()
  files_of(@store_in("old"))
}

test "no edit goes into a store that was retired between edits" with scenarios {
  set_time_limit(120s)
  (switch, change) = (each(Switch.all), each(Change.put, Change.compact))
  with_shop(:layered, () => {
    rebuild_shop()
    var switches = 0
    at_each_operation(
      "{switch.store_in("live")} {change.arguments}",
      () => switch.prepare(),
      () => switch.make_if_unlocked(),
      (result, retired) => {
        expect result == CommandResult {}
        if retired is some(files) {
          expect files_of(switch.store_in("old")) == files
          switches += 1
        }
      },
    )

    expect switches > 1
  })
}

// `rm -r old` takes one file at a time, so a command that has it open may find any part of it.
test "a command doesn't blame the store if the one it has open is retired and removed"
    with scenarios {
  set_time_limit(120s)
  (switch, gone) = (each(Switch.link, Switch.move), each("pages-", "manifest"))
  command = each("get 4", "check", Change.put.arguments, Change.compact.arguments)
  with_shop(:layered, () => {
    rebuild_shop()
    (on_old, on_new) = (outcome_alone("shop", command), outcome_alone("rebuilt", command))
    at_each_operation(
      "live {command}",
      () => switch.prepare(),
      () => {
        switch.make()
        main_host().run_function(
          () => for name in io.list_names("old") {
            if name.starts_with(gone) { io.remove("old/{name}") }
          }
        )
      },
      (result, _) => {
        if files_of("live") != files_of("rebuilt") {
          expect (result, files_of("live")) == on_new
        } else {
          expect result == on_old.0
            or result == on_new.0
            or (result.exit_code, result.stdout) == (3, "")
        }
      },
    )
  })
}

// Each is a later version of a feed in which every value was 1999.
type Export = same_size | longer | shorter | malformed | malformed_header

fn feed_of(value: Str, count: Int = 600) -> Text {
  "id,rating,discount\n{List.filled_by(count, id => "{id},{value},{value}\n").join("")}"
}

fn Export.text(self) -> Text {
  match self {
    :same_size => feed_of("2000")
    :longer => feed_of("1999", 700)
    :shorter => feed_of("20")
    :malformed => feed_of("none")
    :malformed_header => feed_of("2000").replace("id", "no")
  }
}

// The feed is long enough to take several reads.
test "whenever its file is rewritten, a load takes one version whole or saves nothing"
    with scenarios {
  set_time_limit(120s)
  (first, second) = (feed_of("1999"), each(Export.all).text())
  (before, after) = each((first, second), (second, first))
  with_shop(:small, () => {
    undisturbed = [before, after].map(version => {
      write_file("feed.csv", version)
      outcome_alone("shop", "load feed.csv")
    })

    var refusals = 0
    at_each_operation(
      "live load feed.csv",
      () => {
        remove_all(["live"])
        copy_store("shop", "live")
        write_file("feed.csv", before)
      },
      () => write_file("feed.csv", after),
      (result, _) => {
        if result.exit_code == 3 {
          expect result.stderr.contains("feed.csv") and files_of("live") == files_of("shop")
          refusals += 1
        } else {
          expect undisturbed.has((result, files_of("live")))
        }
      },
    )

    expect refusals > 1
  })
}
