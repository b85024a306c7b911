import random
import system { FakeDisk }
import ./editor { Editor }
import ./samples { score_all }
import ./store { Refusal }

with Fs, Disk, FileInfo, FileControl = FakeDisk.new()

const names: List<Text> = ["rating", "freshness", "discount"]

fn shop_with(lines: [List<Int>]) -> Snapshot {
  store.create("shop", names, 3)
  var editor = Editor.open("shop")
  editor.put(names, Rows.of_lines(3, lines))
  Snapshot.open("shop")
}

fn expect_right(
  shop: Snapshot,
  lines: [List<Int>],
  weights: [Weight],
  count: Count,
  cost: LookupCost,
) {
  // The terms aren't in the store's order.
  terms = List.filled_by(3, at => Term { measure: names[at], weight: weights[at] }).reversed()
  (answer, ranking) = (top(shop, terms, count, cost).answer, score_all(lines, weights))
  expect answer.winners == ranking.first_items(count)

  bounds = [answer.unseen_bound, answer.seen_bound].filter_map(bound => bound)
  if ranking.get(count) is some(loser) { expect bounds.any(bound => not loser.is_ahead_of(bound)) }
  if count > ranking.size { expect bounds.is_empty() }
}

test "a query matches scoring every product, whatever the weights' signs" (seed: u64) {
  var rng = random.new(seed)
  spread = [2, 7, 1000][rng.below(3)]
  lines = List.filled_by(rng.below(50), at => {
    [at * 37 % 101 - 50].list() + List.filled_by(3, _ => rng.below(spread) - spread / 2)
  })

  shop = shop_with(lines)
  for cost in [1, 2, 5, 1000] {
    weights = List.filled_by(3, _ => Weight(rng.below(7) - 3))
    expect_right(shop, lines, weights, 1 + rng.below(15), cost)
  }
}

test "a query matches scoring every product, whatever edits came before" (seed: u64) {
  var rng = random.new(seed), model = Map<Int, List<Int>>()
  spread = [2, 7, 1000][rng.below(3)]
  store.create("shop", names, 3)
  for size in [400, 14, 4, 2, 1] {
    lines = List.filled_by(size, _ => {
      [rng.below(if size < 400 { 30 } else { 600 })].list()
        + List.filled_by(3, _ => rng.below(spread))
    })

    var editor = Editor.open("shop")
    editor.put(names, Rows.of_lines(3, lines))
    for line in lines { model[line[0]] = line }

    // A dead row matters most when it would have won.
    weights = List.filled_by(3, _ => Weight(rng.below(3) - 1))
    if rng.below(2) == 0 {
      winner = score_all(model.values(), weights)[0].id
      expect editor.remove([winner]) == 1
      model.swap_remove(winner)
    }

    count = [1, 5, 20, 1000][rng.below(4)]
    expect_right(
      Snapshot.open("shop"),
      model.values(),
      weights,
      count,
      [1, 20, 100_000][rng.below(3)],
    )
  }
}

test "the largest values, weights, counts and identifiers rank exactly" {
  (low, high) = (Int.min_value(), Int.max_value())
  lines: List<List<Int>> = [
    [high, high, high, high],
    [low, low, low, low],
    [0, high, high, high - 1],
    [1, low, high, 0],
  ]
  shop = shop_with(lines)
  weights = [each(i32.min_value(), i32.max_value()), i32.max_value(), each(i32.min_value(), 1)]
  for count in [1, 3, high] {
    for cost in [1, high] { expect_right(shop, lines, weights, count, cost) }
  }
}

test "a long run of ties is cut short, whatever the weight's sign" {
  shop = shop_with(List.filled_by(200, id => [id, id % 2, 0, 0].list()))
  report = top(shop, [Term { measure: "rating", weight: each(1, -1, 0) }], 5, 10)
  expect report.reads == 5 and report.lookups == 0 and report.entries == 200
}

test "the work counts the dead rows that were read" {
  _ = shop_with(List.filled_by(200, id => [id, -id, 0, 0].list()))
  var editor = Editor.open("shop")
  expect editor.remove(List.filled_by(10, id => id)) == 10
  report = top(Snapshot.open("shop"), [Term { measure: "rating", weight: each(1, 0) }], 5, 10)
  expect report.reads == 15 and report.entries == 200
}

test "an empty store has no winners, and still refuses an unknown measure" {
  shop = shop_with([])
  expect top(shop, [Term { measure: "rating", weight: 1 }], 5, 10).answer.winners.is_empty()
  expect top(shop, [Term { measure: "price", weight: 0 }], 5, 10) fails Refusal.unknown_measure(
    "price"
  )
}
