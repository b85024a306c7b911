// An edit is whole and durable, whatever fails, and so is a compaction (rules 4 and 5 in NOTES.md).
import server/scenarios { check_all_or_nothing, read_file_bytes }
import ../main { on_machine, on_machine_without_work, output_of }
import ./helpers/shops { Shop, with_shop }
import ./helpers/interruptions { expect_all_or_nothing }

// After this, one more load of big_sale.csv makes most of the file garbage.
fn build_up_garbage() {
  for _ in 0..3 { _ = output_of("shop load big_sale.csv") }
  expect read_file_bytes("shop/pages-1") is not none
}

test "whatever fails, a store is created whole or not at all" with scenarios {
  on_machine([], () => {
    check_all_or_nothing("shop create rating", reads: ["shop get 1"])
  })
}

test "whatever fails, an edit is made whole or not at all" with scenarios {
  set_time_limit(120s)
  command = each("put 2 rating=0 discount=1", "remove 2 3", "load sale.csv")
  with_shop(:small, () => expect_all_or_nothing(command))
}

test "whatever fails, an edit that keeps the older segments is made whole or not at all"
    with scenarios {
  set_time_limit(120s)
  command = each("put 2 rating=0 discount=1", "remove 2 3", "load big_sale.csv")
  with_shop(:large, () => expect_all_or_nothing(command))
}

test "whatever fails, compaction loses nothing" with scenarios {
  set_time_limit(120s)
  with_shop(:large, () => {
    build_up_garbage()
    expect_all_or_nothing("compact")
  })
}

// The edit succeeds even if it can't compact, and then a query has dead rows to read as well.
test "whatever fails, an edit that goes on to compact loses nothing" with scenarios {
  set_time_limit(120s)
  on_machine_without_work(Shop.large.files(), () => {
    Shop.large.build()
    build_up_garbage()
    expect_all_or_nothing("load big_sale.csv")
  })
}

test "edits compact the store as garbage builds up" with scenarios {
  with_shop(:large, () => {
    build_up_garbage()
    _ = output_of("shop load big_sale.csv")
    expect read_file_bytes("shop/pages-1") is none and read_file_bytes("shop/pages-2") is not none
  })
}
