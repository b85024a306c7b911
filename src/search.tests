import random

// A catalog has a row for each product, with its points in each lane. Its position is its id.
type Catalog = List<List<Int>>

data Outcome { answer: Answer, reads: Int, lookups: Int }

fn lane_of(catalog: Catalog, lane: Int) -> List<(Id, Int)> {
  List.filled_by(catalog.size, id => (id, catalog[id][lane])).sorted_by(((id, n)) => (-n, id))
}

// Runs a search on lists in memory, and shows `watch` the search before each read.
fn run_watched(catalog: Catalog, count: Count, cost: LookupCost, watch: fn(Search)) -> Outcome {
  lanes = List.filled_by(catalog[0].size, lane => lane_of(catalog, lane))
  spans = lanes.map(lane => Span { floor: lane[lane.size - 1].1, ceiling: lane[0].1 })
  var search = Search.new(spans, count, cost), depths = List.filled(lanes.size, 0)
  loop {
    match search.next_step() {
      :read(lane) => {
        watch(search)
        match lanes[lane].get(depths[lane]) {
          some((id, points)) => search.record_entry(lane, id, points)
          none => search.record_end()
        }

        depths[lane] += 1
      }
      :look_up(id) => search.record_product(Product { id, points: catalog[id].map(n => Points(n)) })
      :stop(answer) => return Outcome { answer, reads: search.reads, lookups: search.lookups }
    }
  }
}

fn run(catalog: Catalog, count: Count, cost: LookupCost) -> Outcome {
  run_watched(catalog, count, cost, _ => {})
}

fn score_all(catalog: Catalog) -> List<Scored> {
  List
    .filled_by(catalog.size, id => Scored { id, score: catalog[id].sum() })
    .sorted_by(scored => (-scored.score, scored.id))
}

// Works out from scratch whether anything could displace the best `count` lower bounds.
fn could_be_displaced(evidence: Evidence, count: Count) -> Bool {
  seen = evidence.seen.keys()
    .filter_map(id => evidence.bounds(id))
    .sorted_by(bounds => (-bounds.lower.score, bounds.lower.id))
  last = seen.get(count - 1) else return evidence.unseen_bound() is not none
  (evidence.unseen_bound() is some(bound) and bound.is_ahead_of(last.lower))
    or seen[count..].any(bounds => bounds.upper.is_ahead_of(last.lower))
}

fn expect_right(catalog: Catalog, count: Count, cost: LookupCost) {
  answer = run_watched(catalog, count, cost, search => {
    expect could_be_displaced(search.evidence, count)
  }).answer

  ranking = score_all(catalog)
  expect answer.winners == ranking.first_items(count)
  if ranking.get(count) is some(best_loser) {
    bounds = [answer.unseen_bound, answer.seen_bound].filter_map(bound => bound)
    expect bounds.any(bound => not best_loser.is_ahead_of(bound))
    expect bounds.all(bound => not bound.is_ahead_of(ranking[count - 1]))
  }
}

fn random_catalog(seed: u64, size: Int, lanes: Int, spread: Int) -> Catalog {
  var rng = random.new(seed)
  List.filled_by(size, _ => List.filled_by(lanes, _ => rng.below(spread) - spread / 2))
}

test "every tiny catalog ranks as if all of it were scored, with no needless read" {
  for code in 0..729 {
    catalog = List.filled_by(3, id => List.filled_by(2, lane => code / 3.pow(2 * id + lane) % 3))
    for count in 1..=4 {
      for cost in [1, 100] { expect_right(catalog, count, cost) }
    }
  }
}

test "random catalogs rank as if all were scored, with no needless read" (seed: u64) {
  var rng = random.new(seed)
  spread = [2, 5, 1000][rng.below(3)]
  catalog = random_catalog(seed, 1 + rng.below(60), 1 + rng.below(5), spread)
  for cost in [1, 4, 1000] { expect_right(catalog, 1 + rng.below(12), cost) }
}

test "when everything ties, only the winners are read" {
  outcome = run(List.filled(1000, [7, 7, 7]), 20, 10)
  expect outcome.answer.winners.map(winner => winner.id) == List.filled_by(20, id => id)
  expect outcome.reads <= 3 * 20 and outcome.lookups == 0
}

test "lower bounds settle the winners, and only they are looked up" {
  // The second lane is in the opposite order, but is too small to matter.
  outcome = run(List.filled_by(1000, id => [id * 10_000, -id]), 5, 1_000_000)
  expect outcome.reads == 11 and outcome.lookups == 5
}

test "cheap lookups replace reads, and dear ones are avoided" {
  catalog = random_catalog(1, 2000, 3, 1000)
  (cheap, dear) = (run(catalog, 5, 1), run(catalog, 5, 1000))
  expect cheap.answer.winners == dear.answer.winners
  expect cheap.reads < 2000 and cheap.reads < dear.reads
  expect dear.lookups < 20 and dear.lookups < cheap.lookups
}
