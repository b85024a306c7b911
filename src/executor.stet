// The top-results executor, for one segment. It reads a lane for each measure that's weighed, and
// stops at the first entry after which nothing could displace its leaders.
//
// An entry gives one of a product's values exactly, and a range for each of the others. The product
// is then partly seen, until other lanes or a lookup give the rest. If a filter leaves only a few
// candidates, they're all looked up instead.
//
// This file has the reading. pace.stet says how far to read, and sifter.stet which entries to
// examine. The parts in executor/ narrow the spans, make the lookups and finish the search.
part executor/spans, executor/lookups, executor/finishing, proofs/executor

import ./answer { Count }
import ./catalog { Product, has_match, unstated_products }
import ./findings { Findings }
import ./lane { Stretch }
import ./pace { Pace }
import ./packed { first_where }
import ./page_file { Reader }
import ./row_scores { RowPlace, ScoredRow }
import ./scope { Scope }
import ./scores { Scored, Term }
import ./segment { Segment }
import ./sieve { Span, span_of }
import ./sifter { Sifter }
import ./sketch { Codebook }
import ./source { Source, are_query_reads_true, is_unread, is_unseen }
import ./standings { Record, Standings }

// How many index entries could be read for the price of one lookup.
pub type LookupCost = Int where it >= 1, "has to be at least 1"

pub type Search {
  pub readonly source: Source,
  pub readonly standings: Standings,
  sifter: Sifter,
  marks: List<ScoredRow>,  // The last entry that was examined in each lane.
  pub readonly lookups: Size = 0,
  has_met_all: Bool = false,  // Whether it has gone through the candidates, so that none is unseen.
}
  claim @marks.size == @source.terms.size and @sifter.suits(@source)
  // Each span that's kept holds its product's score.
  claim every row: Int {
    if @source.is_faithful and @standings.record(row) is some(record) {
      @view(row).agrees_with(record, @source.scope)
    }
  }
  // No row that a lane has passed is forgotten.
  claim if @source.is_faithful {
    every row, product in @source.products {
      @accounts_for(row) or is_unseen(product, row, @source.terms, @source.frontiers)
    }
  }
  claim if @has_met_all { @accounts_for_all() }
  claim every method { @source.continues(old @source) }
  // Only a false read clears the flag.
  claim every method {
    if succeeds and old @source.is_faithful and are_query_reads_true() { @source.is_faithful }
  }

pub fn Search.new(
  reader: Reader,
  segment: Segment,
  scope: Scope,
  terms: [Term],
  count: Count,
  products: ProofOnly<List<Product>> = unstated_products(),
) -> Search {
  claim if succeeds {
    result.source.scope == scope
      and result.source.terms == terms
      and result.source.products == products
  }

  claim if succeeds and are_query_reads_true() { result.source.is_faithful }

  source = Source.open(reader, segment, scope, terms, products)
  sifter = Sifter.new(source)
  Search { marks: copy source.frontiers, source, standings: Standings.new(count), sifter }
}

// Takes the lower bounds of the leaders everywhere else.
pub fn Search.set_outsiders(edit self, take floors: List<i128>) { @standings.set_outsiders(floors) }

// Returns the best place that a match could have if no lane has shown it, or none if there's no
// such product. To reach that score it has to match every lane's frontier, so its row comes after
// theirs. That lets a query stop in the middle of a long run of ties.
pub fn Search.unseen_bound(self) -> ScoredRow? {
  claim if @source.is_faithful and not @has_met_all {
    every row, product in @source.products {
      if product.is_match(@source.scope)
          and is_unseen(product, row, @source.terms, @source.frontiers) {
        RowPlace { row, score: product.score(@source.terms) }.is_within(result)
      }
    }
  }

  if @source.is_exhausted or @has_met_all { return none }
  var bound = ScoredRow { row: 0, score: 0 }
  for lane, frontier in @source.frontiers {
    invariant every row, product in @source.products {
      if product.is_match(@source.scope)
          and is_unseen(product, row, @source.terms, @source.frontiers) {
        RowPlace { row, score: product.score(@source.terms[..lane]) }.is_within(bound)
      }
    }

    bound = joined(bound, frontier)
  }

  bound
}

fn Search.frontier_apart_from(self, lane: Int) -> ScoredRow {
  var others = ScoredRow { row: 0, score: 0 }
  for at, frontier in @source.frontiers {
    if at != lane { others = joined(others, frontier) }
  }

  others
}

fn joined(first: ScoredRow, second: ScoredRow) -> ScoredRow {
  ScoredRow { row: max(first.row, second.row), score: first.score + second.score }
}

pub fn Search.has_unseen_threat(self) -> Bool {
  @unseen_bound() is some(bound) and @standings.beats_cutoff(bound)
}

// Reads some more of every lane, unless part of that is enough to shut out the unseen products.
pub fn Search.read_round(edit self, reader: Reader, count: Count) {
  pace = Pace.new(@source, @unseen_bound(), @standings.cutoff, count)
  for turn in 0..@source.lanes.size { @read_entries(reader, pace.lane(turn), pace.entries(turn)) }
}

// Reads this many of a lane's entries, unless fewer are enough to shut out the unseen products.
fn Search.read_entries(edit self, reader: Reader, lane: Int, entries: Int) {
  end = @source.lanes[lane].reads() + min(entries, @source.lanes[lane].entries_left())
  while @source.lanes[lane].reads() < end and @has_unseen_threat() {
    if @source.screen.is_next_due(@lookups) {
      @source.apply_checks(reader, @lookups)
      if @source.screen.has_few_candidates { @look_up_all_candidates(reader) }
      continue
    }

    stretch = @source.next_stretch(reader, lane, end - @source.lanes[lane].reads())
    @sifter.sift(@source, lane, stretch, @standings.best_dismissed)
    @read_survivors(reader, lane, stretch)
  }
}

// Reads the stretch as far as it's needed.
fn Search.read_survivors(edit self, reader: Reader, lane: Int, stretch: Stretch) {
  proved require @source.can_trust_stretch(lane, stretch) and @has_sifted(lane, stretch, 0)
  claim @source.continues(old @source)

  others = @frontier_apart_from(lane)
  var examined = 0
  while @sifter.survivors.get(examined) is some(at) and @leaves_threat(others, lane, at) {
    invariant @source.has_lanes_of(old @source) and @has_sifted(lane, stretch, examined)

    @examine_survivor(reader, lane, at)
    examined += 1
  }

  // The last entry to be read may be a survivor too. Asking about all that are left spares a proof
  // that they're in order.
  last = @last_needed(others, lane, stretch, examined)
  frontier = @source.entry_at(lane, last)
  for next in examined..@sifter.survivors.size {
    invariant if @source.is_faithful {
      every at in stretch.from..stretch.to {
        @accounts_for(@source.entry(lane, at).row)
          or frontier.place().beats(@source.entry(lane, at))
          or @sifter.survivors[next..].has(at)
      }
    }

    at = @sifter.survivors[next]
    if not frontier.is_ahead_of(@source.entry_at(lane, at)) { @examine_survivor(reader, lane, at) }
  }

  @advance_past(lane, stretch, last)
}

// Returns the position of the first entry that leaves no threat, or else of the stretch's last.
// Only a survivor can move the cutoff, so that can be found by halving, between two of them.
fn Search.last_needed(self, others: ScoredRow, lane: Int, stretch: Stretch, examined: Int) -> Int {
  reading = @source.lanes[lane]
  last = reading.depth + (stretch.to - stretch.from) - 1
  end = reading.position_at(last)
  if @leaves_threat(others, lane, end) { return end }
  from = if examined > 0 {
    reading.depth_of(@sifter.survivors[examined - 1])
  } else {
    reading.depth
  }

  reading.position_at(
    first_where(from, last, depth => not @leaves_threat(others, lane, reading.position_at(depth)))
  )
}

fn Search.advance_past(edit self, lane: Int, stretch: Stretch, last: Int) {
  require stretch.from <= last < stretch.to
  proved require @source.can_trust_stretch(lane, stretch)
  proved require if @source.is_faithful {
    every at in stretch.from..stretch.to {
      @accounts_for(@source.entry(lane, at).row)
        or @source.entry(lane, last).beats(@source.entry(lane, at))
    }
  }

  claim @source.continues(old @source)

  @source.advance_past(lane, stretch, last)
}

// Whether an unseen product could still win, once the lane is read as far as this entry.
inline fn Search.leaves_threat(self, others: ScoredRow, lane: Int, at: Int) -> Bool {
  @standings.beats_cutoff(joined(others, @source.entry_at(lane, at)))
}
