// Commands that run at the same time see no half of an edit, and lose none (rules 4 and 5 in
// NOTES.md).
import server/scenarios { check_concurrent }
import ./helpers/shops { Change, Shop, best_five, filtered_tops, full_reads, pinned_top, with_shop }
import ./helpers/interruptions { expect_turns_taken, on_shop }

table Concurrent | arguments: Str {
  put_rating     | "put 2 rating=9"
  put_discount   | "put 2 discount=1"
  remove         | "remove 2 3"
  get            | "get 2"
}

test "two commands at once act as if one ran after the other" (
  first: Concurrent,
  second: Concurrent,
  is_large: Bool,
) with scenarios {
  shop = if is_large { Shop.large } else { Shop.small }
  with_shop(shop, () => {
    check_concurrent(
      "shop {first.arguments}",
      "shop {second.arguments}",
      reads: on_shop(full_reads),
    )
  })
}

test "a query during an edit or a compaction sees all of it or none" with scenarios {
  set_time_limit(120s)
  change = each(Change.all).arguments
  with_shop(:layered, () => expect_turns_taken(best_five, change, reads: ["check", "dump"]))
}

test "a filter sees the same moment of the store as the scores do" with scenarios {
  set_time_limit(120s)
  (top, change) = (each(filtered_tops), each(Change.put, Change.merge_segments).arguments)
  with_shop(:layered, () => expect_turns_taken(top, change, reads: ["dump"]))
}

test "the pins see the same moment of the store as the winners do" with scenarios {
  set_time_limit(120s)
  change = each(Change.put, Change.remove, Change.merge_segments).arguments
  with_shop(:layered, () => expect_turns_taken(pinned_top, change, reads: ["dump"]))
}

test "an edit isn't lost to a merge or a compaction at the same time" with scenarios {
  set_time_limit(120s)
  (put, change) = (Change.put.arguments, each(Change.merge_segments, Change.compact).arguments)
  with_shop(:layered, () => expect_turns_taken(put, change, reads: ["check", "dump"]))
}
