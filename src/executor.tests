import random
import system { FakeDisk }
import ./index { PageEntries }
import ./race { Race }
import ./rows { Rows }
import ./samples { any_filter, any_rows, score_all, take_out, written }
import ./scores { Weight }

with Fs, Disk, FileInfo, FileControl = FakeDisk.new()

// A segment that has been written, and the weights and filter to search it by.
type Trial {
  rows: Rows,
  weights: List<Weight>,
  segment: Segment,
  reader: Reader,
  scope: Scope = Scope {},
}

fn Trial.new(rows: Rows, weights: [Weight], page_entries: PageEntries = 16) -> Trial {
  (stored, reader) = written((edit writer) => segment.write(edit writer, rows, page_entries))
  Trial { rows, weights: copy weights, segment: stored, reader }
}

// Each product's values, at its identifier. Every measure has the weight 1.
fn Trial.of(values: [List<Int>]) -> Trial {
  lines = List.filled_by(values.size, id => [id].list() + values[id])
  Trial.new(Rows.of_lines(values[0].size, lines), values[0].map(_ => Weight(1)))
}

// Some are too wide for their indexes to carry codes, and some have more values than codes.
fn any_trial(edit rng: random.Rng) -> Trial {
  (size, width) = [(1 + rng.below(60), 1 + rng.below(5)), (40, 9), (700, 2), (500, 3)][rng.below(4)]
  weights = List.filled_by(width, _ => [Weight(1), 1, -1, 3, -1000][rng.below(5)])
  Trial.new(any_rows(edit rng, size, width), weights, [3, 16, 200][rng.below(3)])
}

// Removes a share of the products, and returns some of their scores as another segment's leaders.
fn Trial.move_some_out(edit self, edit rng: random.Rng) -> List<i128> {
  one_in = [2, 10][rng.below(2)]
  ids = @rows.ids.list().filter(_ => rng.below(one_in) == 0)
  moved = score_all(take_out(edit @segment, @reader, ids).lines(), @weights)
  moved.filter(_ => rng.below(2) == 0).map(product => product.score)
}

fn Trial.terms(self) -> List<Term> {
  List.filled_by(@weights.size, column => Term { column, weight: @weights[column] }).reversed()
}

fn Trial.run(self, count: Count, cost: LookupCost) -> Findings {
  var findings = Findings {}
  var race = Race.new(@reader, [@segment], @scope, @terms(), [], count)
  race.run(@reader, cost, edit findings)
  findings
}

fn Trial.start(self, count: Count) -> Search {
  Search.new(@reader, @segment, @scope, @terms(), count)
}

fn Trial.expect_right(self, count: Count, cost: LookupCost) {
  findings = @run(count, cost)
  ranking = score_all(@rows.lines(), @weights)
  expect findings.winners == ranking.first_items(count)
  if ranking.get(count) is some(best_loser) {
    bounds = [findings.unseen_bound, findings.seen_bound].filter_map(bound => bound)
    expect bounds.any(bound => not best_loser.is_ahead_of(bound))
    expect bounds.all(bound => not bound.is_ahead_of(ranking[count - 1]))
  }
}

// Reads an entry and examines it, whatever is known of its row.
fn Search.read_one(edit self, reader: Reader, lane: Int) {
  stretch = @source.next_stretch(reader, lane, 1)
  @examine(reader, lane, stretch.from, @span_at(lane, stretch.from))
  @advance_past(lane, stretch, stretch.from)
}

// The plain version of `read_entries`, which examines each entry and asks before every one.
fn Search.read_plainly(edit self, reader: Reader, lane: Int, entries: Int) {
  for _ in 0..entries {
    if @has_unseen_threat() { @read_one(reader, lane) }
  }
}

// Reads any lanes for any lengths, both ways, until no unseen product could win.
fn Trial.expect_no_needless_read(
  self,
  count: Count,
  edit rng: random.Rng,
  outsiders: [i128] = [],
  lookups_so_far: Size = 0,
) {
  var fast = @start(count)
  fast.set_outsiders(outsiders)
  fast.lookups = lookups_so_far
  fast.source.apply_checks(@reader, lookups_so_far)
  if fast.source.screen.has_few_candidates { fast.look_up_all_candidates(@reader) }
  var plain = copy fast
  while plain.has_unseen_threat() {
    (lane, entries) = (rng.below(@weights.size), [1, 5, 100][rng.below(3)])
    fast.read_entries(@reader, lane, entries)
    plain.read_plainly(@reader, lane, entries)
    expect fast.source.lane_reads() == plain.source.lane_reads()
      and fast.source.frontiers == plain.source.frontiers
    expect fast.standings.cutoff == plain.standings.cutoff
  }
}

test "every tiny catalog ranks as if all of it were scored, with no needless read" {
  set_time_limit(120s)
  var rng = random.new(1)
  for code in 0..729 {
    trial =
      Trial.of(List.filled_by(3, id => List.filled_by(2, lane => code / 3.pow(2 * id + lane) % 3)))
    for count in 1..=4 {
      for cost in [1, 100] { trial.expect_right(count, cost) }
      trial.expect_no_needless_read(count, edit rng)
    }
  }
}

test "random catalogs rank as if all were scored, with no needless read" (seed: u64) {
  var rng = random.new(seed)
  trial = any_trial(edit rng)
  for cost in [1, 20, Int.max_value()] {
    count = 1 + rng.below([12, 100][rng.below(2)])
    trial.expect_right(count, cost)
    trial.expect_no_needless_read(count, edit rng)
  }
}

test "dead rows and other segments' leaders cause no needless read" (seed: u64) {
  var rng = random.new(seed), trial = any_trial(edit rng)
  outsiders = trial.move_some_out(edit rng)
  for count in [1, 2 + rng.below(40)] { trial.expect_no_needless_read(count, edit rng, outsiders) }
}

test "a filter causes no needless read, whether its checks are pending or applied" (seed: u64) {
  var rng = random.new(seed), trial = any_trial(edit rng)
  trial.scope = Scope { filter: any_filter(edit rng, trial.rows) }
  outsiders = trial.move_some_out(edit rng).first_items(rng.below(10))
  for count in [1, 2 + rng.below(40)] {
    trial.expect_no_needless_read(count, edit rng, outsiders, lookups_so_far: 1_000_000)

    // With more rows, a check could come due on the way, and the plain version never applies one.
    if trial.rows.size() <= 500 { trial.expect_no_needless_read(count, edit rng, outsiders) }
  }
}

// Reads on past the rivals, and expects no needless read. A product that has no span when the
// unseen ones are shut out has lost, whatever is read later.
fn read_on(values: [List<Int>], count: Count) -> Search {
  trial = Trial.of(values)
  var search = trial.start(count)
  while search.has_unseen_threat() { search.read_round(trial.reader, count) }

  rows = List.filled_by(values.size, row => row)
  known = rows.filter(row => search.standings.span_of(row) is not none)
  best_dismissed = search.standings.best_dismissed
  var plain = copy search, turn = 0
  while known.any(row => plain.standings.is_rival(row))
      and plain.source.lane_reads() < 2 * values.size {
    if plain.source.lanes[turn % 2].entries_left() > 0 { plain.read_one(trial.reader, turn % 2) }
    turn += 1
  }

  search.read_past_rivals(trial.reader, Int.max_value())
  expect search.source.lane_reads() == plain.source.lane_reads()

  // A rival can only outlast the indexes if one of its entries had been sifted out or dismissed,
  // and so never narrowed its span.
  for row, pair in values {
    if search.standings.span_of(row) is some(span) and search.standings.is_rival(row) {
      expect span.floor < span.ceiling
      expect best_dismissed is some(loss) and pair.sum() <= loss.score
    }
  }

  search
}

fn independent_pairs(edit rng: random.Rng) -> List<List<Int>> {
  List.filled_by(600, _ => List.filled_by(2, _ => rng.below(1000)))
}

// In the first two shapes, a code's range is wide beside the gaps between the best scores.
fn any_pairs(edit rng: random.Rng) -> List<List<Int>> {
  match rng.below(3) {
    0 => List.filled_by(600, _ => [1000 * rng.below(400), rng.below(1000)].list())
    1 => List.filled_by(600, id => [10 * id, rng.below(30) - 10 * id].list())
    else => independent_pairs(edit rng)
  }
}

test "reading on past the rivals stops at the entry that rules out the last of them" (seed: u64) {
  var rng = random.new(seed)
  values = any_pairs(edit rng)
  for count in [1 + rng.below(19), 20 + rng.below(100)] { _ = read_on(values, count) }
}

test "reading on isn't kept up by products that it comes across" {
  var rng = random.new(each(u64(16426957178289769297), 10099327111188913781))
  values = independent_pairs(edit rng)
  expect read_on(values, 20 + rng.below(100)).standings.rival_count() == 0
}

test "reading on ends with the indexes, if only a lookup can rule a rival out" {
  var rng = random.new(each(u64(60), 99))
  values = any_pairs(edit rng)
  search = read_on(values, 20 + rng.below(100))
  expect search.source.lane_reads() == 1200 and search.standings.rival_count() > 0
}

test "every product is within the bounds that are kept for it, seen or not" (seed: u64) {
  var rng = random.new(seed)
  trial = any_trial(edit rng)
  scores = score_all(trial.rows.lines(), trial.weights).sorted_by(scored => scored.id)
  var search = trial.start(1 + rng.below(30))
  for _ in 0..6 {
    search.read_entries(trial.reader, rng.below(trial.weights.size), 1 + rng.below(80))
    bounds = [search.unseen_bound(), search.standings.best_dismissed].filter_map(bound => bound)
    for row, scored in scores {
      match search.standings.span_of(row) {
        some(span) => expect span.floor <= scored.score <= span.ceiling
        none =>
          expect bounds.any(bound => not ScoredRow { row, score: scored.score }.is_ahead_of(bound))
      }
    }
  }
}

test "when everything ties, only the winners are read" {
  findings = Trial.of(List.filled(1000, [7, 7, 7])).run(20, 10)
  expect findings.winners.map(winner => winner.id) == List.filled_by(20, id => id)
  expect findings.reads == 20 and findings.lookups == 0
}

test "lower bounds settle the winners, and only they are looked up" {
  // The second lane is in the opposite order, but is too small to matter.
  findings = Trial.of(List.filled_by(1000, id => [id * 10_000, -id])).run(5, 1_000_000)
  expect findings.reads == 7 and findings.lookups == 5
}

test "cheap lookups replace reads, and dear ones are avoided" {
  var rng = random.new(1)
  trial = Trial.of(List.filled_by(2000, _ => List.filled_by(3, _ => rng.below(1000))))
  (cheap, dear) = (trial.run(100, 1), trial.run(100, 100_000))
  expect cheap.winners == dear.winners
  expect cheap.reads < 2000 and cheap.reads < dear.reads
  expect dear.lookups < cheap.lookups
}
