// Stores that share files by hard links act as separate ones (rule 7 in NOTES.md).
import io
import random
import sim
import server/scenarios { check_concurrent, main_host, read_file_bytes, write_file }
import ../main { output_of, run_on }
import ./helpers/folders { copy_store, files_of, link_store }
import ./helpers/shops { Change, Shop, best_five, with_shop }
import ./helpers/interruptions { expect_all_or_nothing }

// Most are small loads that differ, so that two stores would add different pages at the same place.
fn any_change(edit rng: random.Rng) -> Text {
  if rng.below(3) == 0 { return Change.all[rng.below(Change.all.size)].arguments }
  lines = List.filled_by(4, _ => "{rng.below(150)},{rng.below(9)},{rng.below(99)}\n").join("")
  write_file("drawn.csv", "id,rating,discount\n{lines}")
  "load drawn.csv"
}

// Each linked store has a twin that shares nothing, and that gets the same commands.
test "stores that share files answer just as separate copies do" (seed: u64) with scenarios {
  set_time_limit(120s)
  with_shop(each(Shop.empty, Shop.layered, Shop.old_format), () => {
    copy_store("shop", "linked0")
    copy_store("shop", "separate0")
    var rng = random.new(seed), stores = 1
    for _ in 0..12 {
      at = rng.below(stores)
      if stores == 1 or rng.below(4) == 0 {
        link_store("linked{at}", "linked{stores}")
        copy_store("separate{at}", "separate{stores}")
        stores += 1
        continue
      }

      change = any_change(edit rng)
      expect run_on("linked{at}", change) == run_on("separate{at}", change)
      for other in 0..stores {
        for command in ["check", "dump", best_five] {
          expect run_on("linked{other}", command) == run_on("separate{other}", command)
        }
      }
    }
  })
}

test "whatever fails, an edit changes no file of a linked copy" with scenarios {
  set_time_limit(120s)
  (kind, change) = (
    each(Shop.empty, Shop.layered, Shop.old_format),
    each(Change.put, Change.merge_segments, Change.compact),
  )
  with_shop(kind, () => {
    link_store("shop", "copy")
    before = files_of("copy")
    simulate(() => { _ = run_on("shop", change.arguments) })
    expect files_of("copy") == before
  })
}

// The program used to add to a shared file, so one store may have pages past the other's end.
test "whatever fails, an edit keeps the pages that a linked store has added" with scenarios {
  set_time_limit(120s)
  with_shop(:layered, () => {
    earlier = read_file_bytes("shop/manifest") else panic("the store has a manifest")
    _ = output_of("shop {Change.merge_segments.arguments}")
    link_store("shop", "copy")
    main_host().run_function(() => io.save("copy/manifest", earlier))
    before = files_of("shop")
    simulate(() => { _ = run_on("copy", "load bargains.csv") })
    expect files_of("shop") == before
    expect output_of("copy check") == "ok: 120 products\n"
  })
}

test "whatever fails, an edit to a linked store is made whole or not at all" with scenarios {
  set_time_limit(120s)
  change = each(Change.put, Change.merge_segments)
  with_shop(:layered, () => {
    link_store("shop", "copy")
    expect_all_or_nothing(change.arguments)
  })
}

test "linked stores can be edited and read at the same time" with scenarios {
  set_time_limit(120s)
  change = each(Change.put, Change.merge_segments, Change.compact)
  edit_shop = "shop {change.arguments}"
  on_copy = each("copy load bargains.csv", "copy dump")
  (paused, other) = each((edit_shop[..], on_copy), (on_copy, edit_shop[..]))
  with_shop(:layered, () => {
    link_store("shop", "copy")
    check_concurrent(paused, other, reads: ["shop check", "shop dump", "copy check", "copy dump"])
  })
}
