import random
import system { FakeDisk }
import ./editor { Editor, Row }
import ./samples { score_all }
import ./store { Refusal }

with Fs, Disk, FileInfo, FileControl = FakeDisk.new()

const names: List<Text> = ["rating", "freshness", "discount"]

fn shop_with(rows: [Row]) -> Snapshot {
  store.create("shop", names, 3)
  var editor = Editor.open("shop")
  editor.put(names, copy rows)
  Snapshot.open("shop")
}

fn expect_right(shop: Snapshot, rows: [Row], weights: [Weight], count: Count, cost: LookupCost) {
  // The terms aren't in the store's order.
  terms = List.filled_by(3, at => Term { measure: names[at], weight: weights[at] }).reversed()
  expect top(shop, terms, count, cost).answer.winners
    == score_all(rows.map(row => [row.id].list() + row.values), weights).first_items(count)
}

test "a query matches scoring every product, whatever the weights' signs" (seed: u64) {
  var rng = random.new(seed)
  spread = [2, 7, 1000][rng.below(3)]
  rows = List.filled_by(rng.below(50), at => Row {
    id: at * 37 % 101 - 50,
    values: List.filled_by(3, _ => rng.below(spread) - spread / 2),
  })

  shop = shop_with(rows)
  for cost in [1, 2, 5, 1000] {
    weights = List.filled_by(3, _ => Weight(rng.below(7) - 3))
    expect_right(shop, rows, weights, 1 + rng.below(15), cost)
  }
}

test "the largest values, weights, counts and identifiers rank exactly" {
  (low, high) = (Int.min_value(), Int.max_value())
  rows = [
    Row { id: high, values: [high, high, high] },
    Row { id: low, values: [low, low, low] },
    Row { id: 0, values: [high, high, high - 1] },
    Row { id: 1, values: [low, high, 0] },
  ]
  shop = shop_with(rows)
  weights = [each(i32.min_value(), i32.max_value()), i32.max_value(), each(i32.min_value(), 1)]
  for count in [1, 3, high] {
    for cost in [1, high] { expect_right(shop, rows, weights, count, cost) }
  }
}

test "a long run of ties is cut short, whatever the weight's sign" {
  shop = shop_with(List.filled_by(200, id => Row { id, values: [id % 2, 0, 0] }))
  report = top(shop, [Term { measure: "rating", weight: each(1, -1, 0) }], 5, 10)
  expect report.reads == 5 and report.lookups == 0 and report.entries == 200
}

test "an empty store has no winners, and still refuses an unknown measure" {
  shop = shop_with([])
  expect top(shop, [Term { measure: "rating", weight: 1 }], 5, 10).answer.winners.is_empty()
  expect top(shop, [Term { measure: "price", weight: 0 }], 5, 10) fails Refusal.unknown_measure(
    "price"
  )
}
