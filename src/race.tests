import random
import system { FakeDisk }
import ./samples { any_edited_store, score_all }
import ./scores { Weight }
import ./snapshot { Snapshot }

with Fs, Disk, FileInfo, FileControl = FakeDisk.new()

fn start(shop: Snapshot, weights: [Weight], count: Count) -> Race {
  terms = List.filled_by(weights.size, column => Term { column, weight: weights[column] })
  recent = score_all(shop.manifest.recent.lines(), weights)
  Race.new(shop.reader, shop.manifest.segments, Scope {}, terms, recent, count)
}

// Runs a race on a store, and passes it to `inspect` before each round, with the best place that an
// unseen product of the chosen segment could have.
fn watch(shop: Snapshot, weights: [Weight], count: Count, inspect: fn(Race, Scored)) {
  var race = start(shop, weights, count)
  while race.next_turn(shop.reader) is some(at) {
    bound = race.searches[at].unseen_bound() else panic("it has entries left")
    unseen = race.searches[at].identified(shop.reader, bound)
    inspect(race, unseen)
    race.searches[at].read_round(shop.reader, count)
    race.look_up_promising(shop.reader, 20)
  }
}

fn any_weights(edit rng: random.Rng) -> List<Weight> {
  List.filled_by(1 + rng.below(3), _ => [Weight(1), 1, -1, 3][rng.below(4)])
}

test "no segment is read once the bounds of all of them shut out its unseen products" (seed: u64) {
  var rng = random.new(seed)
  weights = any_weights(edit rng)
  (shop, _) = any_edited_store(edit rng, weights.size, [2, 9, 100_000][rng.below(3)])
  ids = shop.manifest.segments.map(stored => stored.products.read_all(shop.reader).ids.list())
  for count in [1, 2 + rng.below(40)] {
    watch(shop, weights, count, (race, unseen) => {
      var floors = copy race.recent
      for at, search in race.searches {
        for row, id in ids[at] {
          if search.standings.span_of(row) is some(span) {
            floors.push(Scored { id, score: span.floor })
          }
        }
      }

      expect floors.count(floor => not unseen.is_ahead_of(floor)) < count
    })
  }
}

// With few values each has its own code, so a product's score is known as soon as it's seen.
test "no segment is read once it can only have products behind the true winners" (seed: u64) {
  var rng = random.new(seed)
  weights = any_weights(edit rng)
  (shop, lines) = any_edited_store(edit rng, weights.size, [2, 9, 200][rng.below(3)])
  ranking = score_all(lines, weights)
  for count in [1, 2 + rng.below(40)] {
    watch(shop, weights, count, (_, unseen) => {
      expect not ranking[count - 1].is_ahead_of(unseen)
    })
  }
}

// The plain version of `Race.run`, which tells a search about the others before every step.
fn Race.run_plainly(edit self, reader: Reader, lookup_cost: LookupCost) {
  loop {
    @informed = none
    at = @next_turn(reader) else break
    @searches[at].read_round(reader, @count)
    @look_up_promising(reader, lookup_cost)
  }

  for at in 0..@searches.size {
    @informed = none
    @inform(at)
    _ = @searches[at].finish(reader, lookup_cost)
  }
}

fn Race.work(self) -> List<(List<Int>, Size)> {
  @searches.map(search => (search.source.lanes.map(lane => lane.depth), search.lookups))
}

fn expect_same_work_as_plain_race(seed: u64) {
  var rng = random.new(seed)
  weights = any_weights(edit rng) + [1]
  (shop, _) = any_edited_store(edit rng, weights.size, 100_000)
  for count in 1..40 {
    var race = start(shop, weights, count), findings = Findings {}
    var plain = copy race
    lookup_cost = [1, 1, 20][rng.below(3)]
    race.run(shop.reader, lookup_cost, edit findings)
    plain.run_plainly(shop.reader, lookup_cost)
    expect race.work() == plain.work()
  }
}

test "no search does any work for lack of news from the others" (seed: u64) {
  expect_same_work_as_plain_race(seed)
}

// Few stores make a difference here, so these are kept.
test "early lookups are made, and the other searches hear of them" {
  expect_same_work_as_plain_race(each(u64(769448940211633430), 7658200749477715128))
}
