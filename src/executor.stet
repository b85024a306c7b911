// The top-results executor, for one segment. It reads a lane for each measure that's weighed, and
// stops at the first entry after which nothing could displace its leaders.
//
// An entry gives one of a product's values exactly, and a range for each of the others. The product
// is then partly seen, until other lanes or a lookup give the rest. If a filter leaves only a few
// candidates, they're all looked up instead.
part proofs/executor

import ./answer { Count }
import ./catalog { Product, has_match, unstated_products }
import ./findings { Findings }
import ./lane { Stretch }
import ./pace { Pace }
import ./packed { first_where }
import ./page_file { Reader }
import ./row_scores { RowPlace, ScoredRow }
import ./scope { Scope }
import ./scores { Scored, Term }
import ./segment { Segment }
import ./sieve { Span, span_of }
import ./sifter { Sifter }
import ./sketch { Codebook }
import ./source { Source, are_query_reads_true, is_unread, is_unseen }
import ./standings { Record, Standings }

// How many index entries could be read for the price of one lookup.
pub type LookupCost = Int where it >= 1, "has to be at least 1"

pub type Search {
  pub readonly source: Source,
  pub readonly standings: Standings,
  sifter: Sifter,
  marks: List<ScoredRow>,  // The last entry that was examined in each lane.
  pub readonly lookups: Size = 0,
  has_met_all: Bool = false,  // Whether it has gone through the candidates, so that none is unseen.
}
  claim @marks.size == @source.terms.size and @sifter.suits(@source)
  // Each span that's kept holds its product's score.
  claim every row: Int {
    if @source.is_faithful and @standings.record(row) is some(record) {
      @view(row).agrees_with(record, @source.scope)
    }
  }
  // No row that a lane has passed is forgotten.
  claim if @source.is_faithful {
    every row, product in @source.products {
      @accounts_for(row) or is_unseen(product, row, @source.terms, @source.frontiers)
    }
  }
  claim if @has_met_all { @accounts_for_all() }
  claim every method { @source.continues(old @source) }
  // Only a false read clears the flag.
  claim every method {
    if succeeds and old @source.is_faithful and are_query_reads_true() { @source.is_faithful }
  }

pub fn Search.new(
  reader: Reader,
  segment: Segment,
  scope: Scope,
  terms: [Term],
  count: Count,
  products: ProofOnly<List<Product>> = unstated_products(),
) -> Search {
  claim if succeeds {
    result.source.scope == scope
      and result.source.terms == terms
      and result.source.products == products
  }

  claim if succeeds and are_query_reads_true() { result.source.is_faithful }

  source = Source.open(reader, segment, scope, terms, products)
  sifter = Sifter.new(source)
  Search { marks: copy source.frontiers, source, standings: Standings.new(count), sifter }
}

// Takes the lower bounds of the leaders everywhere else.
pub fn Search.set_outsiders(edit self, take floors: List<i128>) { @standings.set_outsiders(floors) }

// Returns the best place that a match could have if no lane has shown it, or none if there's no
// such product. To reach that score it has to match every lane's frontier, so its row comes after
// theirs. That lets a query stop in the middle of a long run of ties.
pub fn Search.unseen_bound(self) -> ScoredRow? {
  claim if @source.is_faithful and not @has_met_all {
    every row, product in @source.products {
      if product.is_match(@source.scope)
          and is_unseen(product, row, @source.terms, @source.frontiers) {
        RowPlace { row, score: product.score(@source.terms) }.is_within(result)
      }
    }
  }

  if @source.is_exhausted or @has_met_all { return none }
  var bound = ScoredRow { row: 0, score: 0 }
  for lane, frontier in @source.frontiers {
    invariant every row, product in @source.products {
      if product.is_match(@source.scope)
          and is_unseen(product, row, @source.terms, @source.frontiers) {
        RowPlace { row, score: product.score(@source.terms[..lane]) }.is_within(bound)
      }
    }

    bound = joined(bound, frontier)
  }

  bound
}

fn Search.frontier_apart_from(self, lane: Int) -> ScoredRow {
  var others = ScoredRow { row: 0, score: 0 }
  for at, frontier in @source.frontiers {
    if at != lane { others = joined(others, frontier) }
  }

  others
}

fn joined(first: ScoredRow, second: ScoredRow) -> ScoredRow {
  ScoredRow { row: max(first.row, second.row), score: first.score + second.score }
}

pub fn Search.has_unseen_threat(self) -> Bool {
  @unseen_bound() is some(bound) and @standings.beats_cutoff(bound)
}

// Reads some more of every lane, unless part of that is enough to shut out the unseen products.
pub fn Search.read_round(edit self, reader: Reader, count: Count) {
  pace = Pace.new(@source, @unseen_bound(), @standings.cutoff, count)
  for turn in 0..@source.lanes.size { @read_entries(reader, pace.lane(turn), pace.entries(turn)) }
}

// Looks up the last leaders while their exact scores might shut out a product that ranks at
// `unseen`, and the lookups have cost less than the reads. If that's another segment's row, a tie
// with it is only a guess, which can't change the winners.
pub fn Search.look_up_promising(
  edit self,
  reader: Reader,
  unseen: ScoredRow,
  lookup_cost: LookupCost,
) {
  while @lookups < @source.lane_reads() / lookup_cost and @promising_leader(unseen) is some(row) {
    @look_up(reader, row)
  }
}

fn Search.promising_leader(self, unseen: ScoredRow) -> Int? {
  last = try @standings.last_leader()
  upper = ScoredRow { row: last.row, score: (try @standings.span_of(last.row)).ceiling }
  if unseen.is_ahead_of(last) and upper.is_ahead_of(unseen) { last.row } else { none }
}

// Reads this many of a lane's entries, unless fewer are enough to shut out the unseen products.
fn Search.read_entries(edit self, reader: Reader, lane: Int, entries: Int) {
  end = @source.lanes[lane].reads() + min(entries, @source.lanes[lane].entries_left())
  while @source.lanes[lane].reads() < end and @has_unseen_threat() {
    if @source.screen.is_next_due(@lookups) {
      @source.apply_checks(reader, @lookups)
      if @source.screen.has_few_candidates { @look_up_all_candidates(reader) }
      continue
    }

    stretch = @source.next_stretch(reader, lane, end - @source.lanes[lane].reads())
    @sifter.sift(@source, lane, stretch, @standings.best_dismissed)
    @read_survivors(reader, lane, stretch)
  }
}

// Meets every candidate that no lane has shown. None is unseen after that, so the reading ends.
fn Search.look_up_all_candidates(edit self, reader: Reader) {
  var from = 0
  while @source.next_candidate(from) is some(row) {
    invariant if @source.is_faithful {
      every done in 0..min(from, @source.products.size) { @accounts_for(done) }
    }

    if @standings.span_of(row) is none and not @source.is_dead(row) {
      @meet_by_lookup(reader, row, none)
    }

    from = row + 1
  }

  @has_met_all = true
}

// Reads the stretch as far as it's needed.
fn Search.read_survivors(edit self, reader: Reader, lane: Int, stretch: Stretch) {
  proved require @source.can_trust_stretch(lane, stretch) and @has_sifted(lane, stretch, 0)
  claim @source.continues(old @source)

  others = @frontier_apart_from(lane)
  var examined = 0
  while @sifter.survivors.get(examined) is some(at) and @leaves_threat(others, lane, at) {
    invariant @source.has_lanes_of(old @source) and @has_sifted(lane, stretch, examined)

    @examine_survivor(reader, lane, at)
    examined += 1
  }

  // The last entry to be read may be a survivor too. Asking about all that are left spares a proof
  // that they're in order.
  last = @last_needed(others, lane, stretch, examined)
  frontier = @source.entry_at(lane, last)
  for next in examined..@sifter.survivors.size {
    invariant if @source.is_faithful {
      every at in stretch.from..stretch.to {
        @accounts_for(@source.entry(lane, at).row)
          or frontier.place().beats(@source.entry(lane, at))
          or @sifter.survivors[next..].has(at)
      }
    }

    at = @sifter.survivors[next]
    if not frontier.is_ahead_of(@source.entry_at(lane, at)) { @examine_survivor(reader, lane, at) }
  }

  @advance_past(lane, stretch, last)
}

// Returns the position of the first entry that leaves no threat, or else of the stretch's last.
// Only a survivor can move the cutoff, so that can be found by halving, between two of them.
fn Search.last_needed(self, others: ScoredRow, lane: Int, stretch: Stretch, examined: Int) -> Int {
  reading = @source.lanes[lane]
  last = reading.depth + (stretch.to - stretch.from) - 1
  end = reading.position_at(last)
  if @leaves_threat(others, lane, end) { return end }
  from = if examined > 0 {
    reading.depth_of(@sifter.survivors[examined - 1])
  } else {
    reading.depth
  }

  reading.position_at(
    first_where(from, last, depth => not @leaves_threat(others, lane, reading.position_at(depth)))
  )
}

fn Search.advance_past(edit self, lane: Int, stretch: Stretch, last: Int) {
  require stretch.from <= last < stretch.to
  proved require @source.can_trust_stretch(lane, stretch)
  proved require if @source.is_faithful {
    every at in stretch.from..stretch.to {
      @accounts_for(@source.entry(lane, at).row)
        or @source.entry(lane, last).beats(@source.entry(lane, at))
    }
  }

  claim @source.continues(old @source)

  @source.advance_past(lane, stretch, last)
}

// Whether an unseen product could still win, once the lane is read as far as this entry.
inline fn Search.leaves_threat(self, others: ScoredRow, lane: Int, at: Int) -> Bool {
  @standings.beats_cutoff(joined(others, @source.entry_at(lane, at)))
}

inline fn Search.code_span(self, lane: Int, code: u8) -> Span {
  require 0 <= lane < @source.terms.size
  spec term = @source.terms[lane]
  spec codebook = @source.codebooks[lane]
  claim every product: Product {
    if codebook.is_in_order() and codebook.covers(code, product.value(term.column)) {
      result.floor == coded_floor(product, term, codebook)
        and result.ceiling == coded_ceiling(product, term, codebook)
    }
  }

  span_of(@source.codebooks[lane], @source.terms[lane].weight, code, code)
}

// The sieve is coarse, so this first repeats its test exactly.
fn Search.examine_survivor(edit self, reader: Reader, lane: Int, at: Int) {
  proved require @source.can_trust_entry(lane, at)
  claim @only_learned_from(old self)
  claim if succeeds and @source.is_faithful { @accounts_for(@source.entry(lane, at).row) }

  span = @span_at(lane, at)
  if not (@standings.best_dismissed is some(loss) and span.ceiling < loss.score) {
    @examine(reader, lane, at, span)
  }
}

// Records what an entry says about its product.
fn Search.examine(edit self, reader: Reader, lane: Int, at: Int, span: Span) {
  proved require @source.can_trust_entry(lane, at) and @is_span_of_entry(span, lane, at)
  claim @only_learned_from(old self)
  claim if succeeds and @source.is_faithful { @accounts_for(@source.entry(lane, at).row) }

  entry = @source.entry_at(lane, at)
  if not @marks[lane].is_ahead_of(entry) { panic("a lane's entries are examined once, in order") }
  row = entry.row

  // Moving the mark keeps the spans of the other rows true.
  prove every other: Int, kept: Span {
    if @view(other).fits(kept) { @view(other).marked(lane, entry).fits(kept) }
  } by {
    marking_keeps_fit(@view(other), lane, entry)
  }

  if @standings.span_of(row) is some(known) {
    if known.floor != known.ceiling {
      // The exact points take the place of what the product's code for this measure had said.
      code = @source.codebooks[lane].code_for(@source.lanes[lane].page.value(at))
      coded = @code_span(lane, code)
      narrower = Span {
        floor: known.floor - coded.floor + entry.score,
        ceiling: known.ceiling - coded.ceiling + entry.score,
      }

      proof if @source.is_faithful {
        narrowing_keeps_fit(@view(row), lane, entry, known, narrower)
      }

      @standings.narrow(row, narrower)
    }
  } else if @source.screen.is_candidate(row) and not @source.is_dead(row) {
    // Only a row that's known to match gets a span, so no other can raise the cutoff.
    upper = ScoredRow { row, score: span.ceiling }
    if not @source.screen.needs_lookups() {
      @standings.meet(row, span)
    } else if @standings.beats_cutoff(upper) {
      @meet_by_lookup(reader, row, span)
    } else {
      @standings.dismiss(upper)
    }
  }

  @marks[lane] = entry
}

// Takes up a live row that has no span, if it passes the filter. One that's met by its entry's span
// keeps a record even if it turns out to lose, so that the next lane doesn't look it up again.
fn Search.meet_by_lookup(edit self, reader: Reader, row: Int, span: Span?) {
  proved require @is_new_and_live(row)
  proved require if @source.is_faithful and span is some(known) {
    @source.product(row).score(@source.terms) <= known.ceiling
  }

  claim @only_learned_from(old self)
  claim if succeeds and @source.is_faithful { @accounts_for(row) }

  @lookups += 1
  product = @source.fetch_match(reader, row) else return
  @standings.meet(row, span else Span { floor: product.score, ceiling: product.score })
  if @standings.span_of(row) is not none { @standings.settle(row, product) }
}

// What an entry says about its product's score, by itself.
inline fn Search.span_at(self, lane: Int, at: Int) -> Span {
  proved require @source.can_trust_entry(lane, at)
  claim @is_span_of_entry(result, lane, at)

  entry = @source.entry_at(lane, at)
  spec view = @view(entry.row).marked(lane, entry)
  var span = Span { floor: entry.score, ceiling: entry.score }
  for other in 0..@source.lanes.size {
    invariant if @source.is_faithful {
      early = if lane >= other { entry.score } else { 0 }
      span.floor <= view.floors(other) + early and view.ceilings(other) + early <= span.ceiling
    }

    if other == lane { continue }
    coded = @code_span(other, @source.code_at(lane, at, other))
    span = Span { floor: span.floor + coded.floor, ceiling: span.ceiling + coded.ceiling }
  }

  proof span_holds_score(view, span)
  span
}

// Ends the search, once no unseen product could win.
pub fn Search.finish(edit self, reader: Reader, lookup_cost: LookupCost) -> Findings {
  claim if succeeds and result.is_faithful {
    result.are_true_of(@source.products, @source.scope, @source.terms)
  }

  claim if succeeds { result.is_faithful == @source.is_faithful }

  // Whatever else it reads, no product that has already lost costs it any more work.
  claim @standings.has_no_new_row_since(old @standings)

  @read_past_rivals(reader, lookup_cost)
  @look_up_the_rest(reader)
  @findings(reader)
}

fn Search.findings(edit self, reader: Reader) -> Findings {
  claim if succeeds and result.is_faithful {
    result.are_true_of(@source.products, @source.scope, @source.terms)
  }

  claim if succeeds { result.is_faithful == @source.is_faithful }

  (outcome, unseen) = (@standings.outcome(), @unseen_bound())
  prove if @source.is_faithful {
    every row, product in @source.products {
      place = RowPlace { row, score: product.score(@source.terms) }
      not product.is_match(@source.scope)
        or outcome.leaders.any(leader => leader.place() == product.place(@source.terms))
        or place.is_within(outcome.best_loser)
        or place.is_within(unseen)
    }
  } by {
    prove every row: Int, span: Span {
      if @view(row).fits(span) { @source.product(row).score(@source.terms) <= span.ceiling }
    } by {
      span_holds_score(@view(row), span)
    }
  }

  prove if @source.is_faithful {
    every leader in outcome.leaders {
      has_match(@source.products, @source.scope, @source.terms, leader.place())
    }
  }

  seen_bound = @identified_bound(reader, outcome.best_loser)
  unseen_bound = @identified_bound(reader, unseen)
  Findings {
    winners: take outcome.leaders,
    unseen_bound,
    seen_bound,
    reads: @source.lane_reads() + @source.screen.reads,
    lookups: @lookups,
    is_faithful: @source.is_faithful,
  }
}

fn Search.identified_bound(edit self, reader: Reader, bound: ScoredRow?) -> Scored? {
  claim if succeeds and @source.is_faithful {
    every row, product in @source.products {
      if (RowPlace { row, score: product.score(@source.terms) }).is_within(bound) {
        product.place(@source.terms).is_within(result)
      }
    }
  }

  @identified(reader, try bound)
}

// Once only partly seen products could displace a leader, they're looked up. But if reading all
// that's left would cost less than that, this reads on until they're ruled out.
fn Search.read_past_rivals(edit self, reader: Reader, lookup_cost: LookupCost) {
  claim @standings.has_no_new_row_since(old @standings)

  entries_left = @source.lanes.sum(lane => lane.entries_left())
  if @standings.rival_count() <= entries_left / lookup_cost { return }

  // The unseen products have lost, though the codes in their entries may be too wide to show it.
  if @unseen_bound() is some(unseen) { @standings.dismiss(unseen) }
  while @source.lanes.any(lane => lane.entries_left() > 0) {
    for lane in 0..@source.lanes.size {
      if not @standings.has_rival() { return }
      if @source.lanes[lane].entries_left() > 0 { @narrow_by_next(reader, lane) }
    }
  }
}

// Reads one entry, which only matters if its row has a span.
fn Search.narrow_by_next(edit self, reader: Reader, lane: Int) {
  require 0 <= lane < @source.lanes.size
  proved require @accounts_for_all()
  claim @accounts_for_all() and @standings.has_no_new_row_since(old @standings)

  stretch = @source.next_stretch(reader, lane, 1)
  at = stretch.from
  if stretch.to != at + 1 { panic("a stretch keeps to its limit") }
  if @standings.span_of(@source.entry_at(lane, at).row) is not none {
    @examine(reader, lane, at, @span_at(lane, at))
  }

  @advance_past(lane, stretch, at)
}

// Looks up the leaders and their rivals. Taking the best first rules out some of the others, but
// if there are more of them than pages, it's better to read each page once.
fn Search.look_up_the_rest(edit self, reader: Reader) {
  var open = @standings.open_bounds()
  if open.size > @source.page_count() {
    open.sort_by_int(bound => bound.row)
  } else {
    open.sort_with((first, second) => first.is_ahead_of(second))
  }

  for bound in open {
    if @standings.could_win(bound.row) { @look_up(reader, bound.row) }
  }
}

// Fetching just a winner's identifier doesn't count as a lookup.
fn Search.look_up(edit self, reader: Reader, row: Int) {
  product = @source.fetch(reader, row)
  exact = Span { floor: product.score, ceiling: product.score }
  if @standings.span_of(row) != exact { @lookups += 1 }
  @standings.settle(row, product)
}

// How many of the leaders are sure to rank no worse than a place that has its identifier.
pub fn Search.leaders_level_with(edit self, reader: Reader, place: Scored) -> Size {
  floors = @standings.leader_floors()
  tied = floors.filter(floor => floor.score == place.score).sorted_by(floor => floor.row)
  floors.count(floor => floor.score > place.score)
    + first_where(0, tied.size, at => @identified(reader, tied[at]).id > place.id)
}

// Gives a place its row's identifier, which ranks it among other segments' products too.
pub fn Search.identified(edit self, reader: Reader, place: ScoredRow) -> Scored {
  Scored { id: @source.fetch_id(reader, place.row), score: place.score }
}
