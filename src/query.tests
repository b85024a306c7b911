import random
import system { FakeDisk }
import ./catalog { Product }
import ./editor { Editor }
import ./index { PageEntries }
import ./number_set { NumberSet }
import ./refusal { Refusal }
import ./samples {
  Clause, any_clauses, any_edited_store, any_pins, any_rows, conditions_for, matching, put_lines,
  score_all, split_by_pins,
}
import ./store

with Fs, Disk, FileInfo, FileControl = FakeDisk.new()

const names: List<Text> = ["rating", "freshness", "discount"]

fn shop_with(lines: [List<Int>], page_entries: PageEntries = 3) -> Snapshot {
  store.create("shop", names, page_entries)
  put_lines(names, lines)
}

fn expect_right(
  shop: Snapshot,
  lines: [List<Int>],
  weights: [Weight],
  count: Count,
  cost: LookupCost,
  clauses: [Clause] = [],
  pins: [Id] = [],
) {
  // The weights aren't in the store's order.
  measures = shop.manifest.measures
  named = List
    .filled_by(weights.size, at => NamedWeight { measure: measures[at], weight: weights[at] })
    .reversed()
  report = top(shop, conditions_for(clauses, measures), named, count, cost, Set.of(pins))
  expect report.reads <= report.entries and report.lookups <= shop.manifest.row_count()
  (pinned, ranking) = split_by_pins(score_all(matching(lines, clauses), weights), pins)
  (answer, places) = (report.answer, count - pinned.size)
  expect report.pinned == pinned and answer.winners == ranking.first_items(places)

  bounds = [answer.unseen_bound, answer.seen_bound].filter_map(bound => bound)
  if ranking.get(places) is some(loser) { expect bounds.any(bound => not loser.is_ahead_of(bound)) }
  if places > ranking.size { expect bounds.is_empty() }
}

test "a query matches scoring every product, whatever the weights' signs" (seed: u64) {
  var rng = random.new(seed)
  spread = [2, 7, 1000][rng.below(3)]
  lines = List.filled_by(rng.below(50), at => {
    [at * 37 % 101 - 50].list() + List.filled_by(3, _ => rng.below(spread) - spread / 2)
  })

  shop = shop_with(lines)
  for cost in [1, 2, 5, 1000] {
    weights = List.filled_by(3, _ => Weight(rng.below(7) - 3))
    expect_right(shop, lines, weights, 1 + rng.below(15), cost)
  }
}

test "a query matches scoring every product, whatever edits came before" (seed: u64) {
  var rng = random.new(seed), model = Map<Int, List<Int>>()
  spread = [2, 7, 1000][rng.below(3)]
  store.create("shop", names, 3)
  for size in [400, 14, 4, 2, 1] {
    lines = List.filled_by(size, _ => {
      [rng.below(if size < 400 { 30 } else { 600 })].list()
        + List.filled_by(3, _ => rng.below(spread))
    })

    _ = put_lines(names, lines)
    for line in lines { model[line[0]] = line }

    // A dead row matters most when it would have won.
    weights = List.filled_by(3, _ => Weight(rng.below(3) - 1))
    if rng.below(2) == 0 {
      winner = score_all(model.values(), weights)[0].id
      var editor = Editor.open("shop")
      expect editor.remove([winner]) == 1
      model.swap_remove(winner)
    }

    count = [1, 5, 20, 1000][rng.below(4)]
    expect_right(
      Snapshot.open("shop"),
      model.values(),
      weights,
      count,
      [1, 20, 100_000][rng.below(3)],
    )
  }
}

test "a query matches scoring every product, when the winners are in several segments" (seed: u64) {
  var rng = random.new(seed)
  width = [1, 2, 3, 9][rng.below(4)]
  (shop, lines) = any_edited_store(edit rng, width, [2, 9, 100_000][rng.below(3)])
  for cost in [1, 20, 100_000] {
    weights = List.filled_by(width, _ => Weight(rng.below(5) - 2))
    expect_right(shop, lines, weights, 1 + rng.below([5, 60][rng.below(2)]), cost)
  }
}

// The pins are often among the best products, and may be missing or fail the filter. Half of the
// queries that have pins have no filter.
fn expect_any_queries_right(
  shop: Snapshot,
  lines: [List<Int>],
  edit rng: random.Rng,
  has_pins: Bool,
) {
  for cost in [1, 20, 20, 100_000] {
    weights = shop.manifest.measures.map(_ => [Weight(0), 0, 1, -1, 3][rng.below(5)])
    count = (if has_pins { 2 } else { 1 }) + rng.below([5, 60][rng.below(2)])
    ranked_ids = score_all(lines, weights).map(product => product.id)
    pins: List<Id> = if has_pins { any_pins(edit rng, ranked_ids, count) } else { [] }
    has_filter = not has_pins or rng.below(2) == 1
    clauses: List<Clause> = if has_filter { any_clauses(edit rng, lines) } else { [] }
    expect_right(shop, lines, weights, count, cost, clauses, pins)
  }
}

test "a filtered query matches scoring just the products that pass" (seed: u64) {
  var rng = random.new(seed)
  lines = any_rows(edit rng, 1 + rng.below([20, 700][rng.below(2)]), 3).lines()
  expect_any_queries_right(shop_with(lines), lines, edit rng, has_pins: false)
}

test "a filter sees the latest values, in stores with several segments and any width" (seed: u64) {
  var rng = random.new(seed)
  width = [1, 2, 3, 9][rng.below(4)]
  (shop, lines) = any_edited_store(edit rng, width, [2, 9, 100_000][rng.below(3)])
  expect_any_queries_right(shop, lines, edit rng, has_pins: false)
}

test "the pins lead the page, and the best of the others fill it" (seed: u64) {
  var rng = random.new(seed)
  lines = any_rows(edit rng, 1 + rng.below([20, 700][rng.below(2)]), 3).lines()
  expect_any_queries_right(shop_with(lines), lines, edit rng, has_pins: true)
}

test "a pin has its latest values, in stores with several segments and any width" (seed: u64) {
  var rng = random.new(seed)
  width = [1, 2, 3, 9][rng.below(4)]
  (shop, lines) = any_edited_store(edit rng, width, [2, 9, 100_000][rng.below(3)])
  expect_any_queries_right(shop, lines, edit rng, has_pins: true)
}

test "the largest values, weights, counts and identifiers rank exactly" {
  (low, high) = (Int.min_value(), Int.max_value())
  lines: List<List<Int>> = [
    [high, high, high, high],
    [low, low, low, low],
    [0, high, high, high - 1],
    [1, low, high, 0],
  ]
  shop = shop_with(lines)
  weights = [each(i32.min_value(), i32.max_value()), i32.max_value(), each(i32.min_value(), 1)]
  for count in [1, 3, high] {
    for cost in [1, high] { expect_right(shop, lines, weights, count, cost) }
  }

  for count in [3, high] {
    expect_right(shop, lines, weights, count, 1, pins: [high, low])
  }
}

test "a long run of ties is cut short, whatever the weight's sign" {
  shop = shop_with(List.filled_by(200, id => [id, id % 2, 0, 0].list()))
  report = top(shop, [], [NamedWeight { measure: "rating", weight: each(1, -1, 0) }], 5, 10)
  expect report.reads == 5 and report.lookups == 0 and report.entries == 200
}

fn condition(name: Str, set: Str) -> Condition {
  Condition { name, allowed: NumberSet.parse(set) else panic("the set is well formed") }
}

test "a weighed index is only read where its values pass the filter" {
  shop = shop_with(List.filled_by(900, id => [id, id, 0, 0].list()))
  named = [NamedWeight { measure: "rating", weight: each(1, -1) }]
  expect top(shop, [condition("rating", "50,200..700,800..801")], named, 5, 10).reads == 5
}

// Every product scores 4,000 by the first two measures. A thousand have no discount, and the others
// have one of 100.
fn large_shop() -> Snapshot {
  lines = List.filled_by(
    4000,
    at => [3 * at, at, 4000 - at, if at < 1000 { 0 } else { 1 + at % 100 }].list(),
  )
  shop_with(lines, page_entries: 64)
}

fn work_for(shop: Snapshot, conditions: [Condition], weights: [Weight]) -> (Size, Size) {
  named =
    List.filled_by(weights.size, at => NamedWeight { measure: names[at], weight: weights[at] })
  report = top(shop, conditions, named, 5, 20)
  (report.reads, report.lookups)
}

test "if few products pass one condition, only they are read and looked up" {
  shop = large_shop()
  conditions = [condition("rating", "500.."), condition("discount", "7")]
  expect work_for(shop, conditions, [1, 1]) == (30, 30)
  expect work_for(shop, conditions, [0]) == (35, 5)
  expect work_for(shop, [condition("discount", "101")], [1, 1]) == (0, 0)
  expect work_for(shop, [condition("discount", "7")], [0, 0, 1]) == (5, 5)
}

test "a list or a range of identifiers leads straight to its rows" {
  shop = large_shop()
  expect work_for(shop, [condition("id", "..3,4,300..330,11997..")], [1, 1]) == (0, 14)
  expect work_for(shop, [condition("id", "6000..")], [0]) == (5, 0)
  expect work_for(shop, [condition("id", "5,11997").negated()], [1]) == (6, 6)
}

test "a condition that most products pass is only tried on those that could win" {
  expect work_for(large_shop(), [condition("discount", "99").negated()], [1]) == (6, 6)
}

test "a condition's index takes the place of lookups that keep failing" {
  (reads, lookups) = work_for(large_shop(), [condition("discount", "1..")], [each(-1, 0)])
  expect 1005 <= reads <= 2005 and lookups < 600
}

test "a pin costs one lookup, and an index is only read for the places that are left" {
  _ = large_shop()
  shop = put_lines(["rating"], [[30, 0]])
  named = [NamedWeight { measure: "rating", weight: 1 }]

  // These are the worst, a recent one, a missing one and the best.
  for (pins, reads, lookups) in [
    ([0, 3], 3, 3),
    ([0, 30], 3, 2),
    ([0, 1], 4, 2),
    ([0, 11997], 4, 3),
  ] {
    report = top(shop, [], named, 5, 20, Set.of(pins))
    expect (report.reads, report.entries, report.lookups) == (reads, 4001, lookups)
  }
}

test "a pin that would have lost isn't taken for a product that's off the page" {
  // It comes first in one index, and every other product that's read wins.
  shop = shop_with(List.filled_by(100, id => [id, id, id, 0].list()) + [[500, 100, 0, 0].list()])
  named = names[..2].map(measure => NamedWeight { measure, weight: 1 })
  expect top(shop, [], named, 1, 20).answer.seen_bound == Scored { id: 500, score: 100 }
  expect top(shop, [], named, 2, 20, Set.of([500])).answer.seen_bound is none
}

// Products that all score 400, and that only a long search can tell apart.
fn close_products(first_id: Int, size: Int) -> List<List<Int>> {
  List.filled_by(size, at => [first_id + at, at, 400 - at, 0].list())
}

// Products that score over 1,000, and are best in both measures together.
fn clear_products(first_id: Int, size: Int) -> List<List<Int>> {
  List.filled_by(size, at => [first_id + at, 1000 + at, 1000 + at, 0].list())
}

fn shop_with_segments(older: [List<Int>], newer: [List<Int>]) -> Snapshot {
  _ = shop_with(older)
  shop = put_lines(names, newer)
  expect shop.manifest.segments.size == 2
  shop
}

fn top_three(shop: Snapshot) -> Report {
  top(shop, [], names[..2].map(measure => NamedWeight { measure, weight: 1 }), 3, 20)
}

test "a segment isn't read if another has every winner, whichever is older" {
  shop = if each(true, false) {
    shop_with_segments(close_products(0, 400), clear_products(1000, 40))
  } else {
    shop_with_segments(clear_products(0, 400), close_products(1000, 40))
  }

  expect top_three(shop).reads == 6
}

test "a segment isn't read if it could only lose a tie" {
  // Both of its indexes start with a long run of 5s, but no product has two.
  older = List.filled_by(400, at => [100 + at, at % 2 * 5, 5 - at % 2 * 5, 0].list())
  report = top_three(shop_with_segments(older, List.filled_by(40, id => [id, 5, 5, 0].list())))
  expect report.answer.winners.map(winner => winner.id) == [0, 1, 2] and report.reads == 3
}

fn top_one(lines: [List<Int>], cost: LookupCost) -> Report {
  top(shop_with(lines), [], names[..2].map(measure => NamedWeight { measure, weight: 1 }), 1, cost)
}

test "reading in place of lookups stops once the last rival is ruled out" {
  // Only 998 and 999 have the best rating, and they're 98th and 99th for freshness. Just before
  // them there come products whose rating is lower, but has the same code.
  lines = List.filled_by(1000, id => [id, id / 2 * 1000, (1900 - id) % 1000, 0].list())
  report = top_one(lines, 1_000_000)
  expect report.answer.winners == [Scored { id: 998, score: 499_902 }]
  expect report.reads == 200 and report.lookups == 0
}

test "reading in place of lookups doesn't make more of them necessary" {
  // The measures nearly cancel out, so most products are rivals until both indexes have shown them.
  report = top_one(List.filled_by(1000, id => [id, 10 * id, id * 37 % 10 - 10 * id, 0].list()), 20)
  expect report.reads == 2000 and report.lookups == 0
}

test "the work counts the dead rows that were read" {
  _ = shop_with(List.filled_by(200, id => [id, -id, 0, 0].list()))
  var editor = Editor.open("shop")
  expect editor.remove(List.filled_by(10, id => id)) == 10
  report =
    top(Snapshot.open("shop"), [], [NamedWeight { measure: "rating", weight: each(1, 0) }], 5, 10)
  expect report.reads == 15 and report.entries == 200
}

test "an empty store has no winners, and still refuses an unknown measure" {
  shop = shop_with([])
  expect top(shop, [], [NamedWeight { measure: "rating", weight: 1 }], 5, 10).answer.winners
    .is_empty()
  expect top(
    shop,
    [],
    [NamedWeight { measure: "price", weight: 0 }],
    5,
    10,
  ) fails Refusal.unknown_measure("price")
}

test "the recent products are true to what was put" {
  _ = shop_with(List.filled_by(40, id => [id, 1, 2, 3].list()))
  snapshot = put_lines(["discount"], [[9, -5], [7, 50]])
  recent = snapshot.manifest.recent
  products = [Product { id: 7, values: [1, 2, 50] }, Product { id: 9, values: [1, 2, -5] }]
  claim is_true_recent(recent, products)
}
