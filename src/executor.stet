// The top-results executor, for one segment. It reads a lane for each measure that's weighed, and
// stops at the first entry after which nothing could displace its leaders.
//
// An entry gives one of a product's values exactly, and a range for each of the others. The product
// is then partly seen, until other lanes or a lookup give the rest.
import ./answer { Count }
import ./catalog { Product, unstated }
import ./lane { Stretch }
import ./packed { first_where }
import ./page_file { Reader }
import ./scores { Scored, Term, best_of }
import ./segment { Segment }
import ./sieve { Sieve, Span, span_of }
import ./source { Source }
import ./standings { Standings }

// How many index entries could be read for the price of one lookup.
pub type LookupCost = Int where it >= 1, "has to be at least 1"

// What's known of the products so far. Each one is among the winners, or is no better than one of
// the bounds.
pub data Findings {
  winners: List<Scored> = [],  // Best first.
  unseen_bound: Scored? = none,
  seen_bound: Scored? = none,
  reads: Size = 0,
  lookups: Size = 0,
}

// Adds products whose scores are exact, and keeps the best `count`.
pub fn Findings.add_scored(edit self, take scored: List<Scored>, count: Count) {
  @winners.append(scored)
  @winners.sort_with((first, second) => first.is_ahead_of(second))
  if @winners.get(count) is some(loser) { @seen_bound = best_of(@seen_bound, loser) }
  @winners.truncate(count)
}

// Adds what a search has found, once no unseen product could win.
pub fn Findings.finish(
  edit self,
  reader: Reader,
  edit search: Search,
  count: Count,
  lookup_cost: LookupCost,
) {
  search.read_past_rivals(reader, lookup_cost)
  search.look_up_the_rest(reader)

  outcome = search.standings.outcome()
  if outcome.best_loser is some(bound) {
    @seen_bound = best_of(@seen_bound, search.identified(reader, bound))
  }

  if search.unseen_bound() is some(bound) {
    @unseen_bound = best_of(@unseen_bound, search.identified(reader, bound))
  }

  @add_scored(outcome.leaders, count)
  @reads += search.reads()
  @lookups += search.lookups
}

// Within a search, a place's `id` is a row.
pub type Search {
  source: Source,
  pub standings: Standings,
  sieve: Sieve,
  survivors: List<Int> = [],
  pub readonly lookups: Size = 0,
}

pub fn Search.new(
  reader: Reader,
  segment: Segment,
  terms: [Term],
  count: Count,
  products: ProofOnly<List<Product>> = unstated(),
) -> Search {
  source = Source.open(reader, segment, terms, products)
  var sieve = Sieve.new()
  for at, term in terms {
    sieve.add_measure(source.codebooks[at], term.weight, source.ceilings[at])
  }

  Search { source, standings: Standings.new(count), sieve }
}

fn Search.reads(self) -> Int { @source.lanes.sum(lane => lane.depth) }

// Returns the best place that a product could have if no lane has shown it, or none if there's no
// such product. To reach that score it has to match every lane's frontier, so its row comes after
// theirs. That lets a query stop in the middle of a long run of ties.
pub fn Search.unseen_bound(self) -> Scored? {
  if @source.is_exhausted { return none }
  joined(@frontier_apart_from(0), @source.frontiers[0])
}

fn Search.frontier_apart_from(self, lane: Int) -> Scored {
  var others = Scored { id: 0, score: 0 }
  for at, frontier in @source.frontiers {
    if at != lane { others = joined(others, frontier) }
  }

  others
}

fn joined(first: Scored, second: Scored) -> Scored {
  Scored { id: max(first.id, second.id), score: first.score + second.score }
}

pub fn Search.has_unseen_threat(self) -> Bool {
  @unseen_bound() is some(bound) and @standings.beats_cutoff(bound)
}

// In each round, the lane that's lowering the unseen bound fastest takes a long stride, and the
// others take one that's this many times shorter.
const pace_ratio = 64

// Strides grow quickly while a round's overhead matters more than choosing its lane well.
fn stride_after(reads: Int) -> Int { max(min(3 * reads, 2048), reads / 3) }

// Reads some more of every lane, unless part of that is enough to shut out the unseen products.
pub fn Search.read_round(edit self, reader: Reader, count: Count) {
  (steepest, stride) = (@steepest_lane(), max(count, stride_after(@reads())))
  for turn in 0..@source.lanes.size {
    entries = if turn == 0 { stride } else { stride.ceil_div(pace_ratio) }
    @read_entries(reader, (steepest + turn) % @source.lanes.size, entries)
  }
}

// Chooses the lane that could take the most off the unseen bound for each entry that's read.
fn Search.steepest_lane(self) -> Int {
  needed = match (@unseen_bound(), @standings.cutoff) {
    (some(bound), some(cutoff)) => F64(bound.score - cutoff.score + 1)
    else => F64.infinity()
  }

  var steepest = 0, best_slope = 0.0
  for at, lane in @source.lanes {
    descended = F64(@source.ceilings[at] - @source.frontiers[at].score)
    var pages = 0
    while lane.milestone(pages) is some(milestone) {
      gain = F64(@source.terms[at].weight).abs() * F64(milestone.descent) - descended
      slope = min(gain, needed) / F64(milestone.entries)
      if slope > best_slope { (steepest, best_slope) = (at, slope) }
      if gain >= needed { break }
      pages += 1 + pages / 2
    }
  }

  steepest
}

// Looks up the last leaders while their exact scores might shut out a product that ranks at
// `unseen`, and the lookups have cost less than the reads.
pub fn Search.look_up_promising(
  edit self,
  reader: Reader,
  unseen: Scored,
  lookup_cost: LookupCost,
) {
  while @lookups < @reads() / lookup_cost and @promising_leader(unseen) is some(row) {
    @look_up(reader, row)
  }
}

fn Search.promising_leader(self, unseen: Scored) -> Int? {
  last = try @standings.last_leader()
  upper = Scored { id: last.id, score: (try @standings.span_of(last.id)).ceiling }
  if unseen.is_ahead_of(last) and upper.is_ahead_of(unseen) { last.id } else { none }
}

// Reads this many of a lane's entries, unless fewer are enough to shut out the unseen products.
fn Search.read_entries(edit self, reader: Reader, lane: Int, entries: Int) {
  end = @source.lanes[lane].depth + min(entries, @source.lanes[lane].entries_left())
  while @source.lanes[lane].depth < end and @has_unseen_threat() {
    stretch = @source.next_stretch(reader, lane, end - @source.lanes[lane].depth)
    @sift(lane, stretch)
    @read_survivors(lane, stretch)
  }
}

// Lists the entries, in ranking order, that could be better than a product which has already lost.
// The bound for that one holds for all the others.
fn Search.sift(edit self, lane: Int, stretch: Stretch) {
  Stretch { from, to, is_falling } = stretch
  @survivors.clear()
  if @best_loss() is some(loss) {
    scale = @source.ceilings.sum() - loss
    best = @source.entry_at(lane, stretch.best())
    allowance = scale - (@source.ceilings[lane] - best.score)
    if allowance < 0 { return }
    @sieve.begin(to - from, allowance, scale)
    for other in 0..@source.lanes.size {
      if other == lane { continue }
      if @source.carried_codes(lane, other) is some(codes) {
        @sieve.add_codes(other, codes[from..to])
      } else {
        @sieve.add_codes(
          other,
          List.filled_by(to - from, at => @source.code_at(lane, from + at, other)),
        )
      }
    }

    @sieve.list_survivors(from, edit @survivors)
  } else {
    for at in from..to { @survivors.push(at) }
  }

  if is_falling {
    @survivors.sort_by(at => ~@source.lanes[lane].page.value(at))
  }
}

fn Search.best_loss(self) -> i128? { @standings.best_dismissed?.score }

// Reads the stretch as far as it's needed. Only a survivor can move the cutoff, so the place to
// stop can be found by halving, between two of them.
fn Search.read_survivors(edit self, lane: Int, stretch: Stretch) {
  others = @frontier_apart_from(lane)
  var examined = 0
  while @survivors.get(examined) is some(at) and @leaves_threat(others, lane, at) {
    @examine_survivor(lane, at)
    examined += 1
  }

  start = @source.lanes[lane].depth
  var last = start + (stretch.to - stretch.from) - 1
  if not @leaves_threat(others, lane, @source.lanes[lane].position_at(last)) {
    from = if examined > 0 { @source.lanes[lane].depth_of(@survivors[examined - 1]) } else { start }
    last = first_where(from, last, depth => {
      not @leaves_threat(others, lane, @source.lanes[lane].position_at(depth))
    })
  }

  at = @source.lanes[lane].position_at(last)
  if @survivors.get(examined) == at { @examine_survivor(lane, at) }
  @source.advance_past(lane, at)
}

// Whether an unseen product could still win, once the lane is read as far as this entry.
inline fn Search.leaves_threat(self, others: Scored, lane: Int, at: Int) -> Bool {
  @standings.beats_cutoff(joined(others, @source.entry_at(lane, at)))
}

inline fn Search.code_span(self, term: Int, code: Int) -> Span {
  span_of(@source.codebooks[term], @source.terms[term].weight, code, code)
}

// The sieve is coarse, so this first repeats its test exactly.
fn Search.examine_survivor(edit self, lane: Int, at: Int) {
  span = @span_at(lane, at)
  if not (@best_loss() is some(loss) and span.ceiling < loss) { @examine(lane, at, span) }
}

// Records what an entry says about its product.
fn Search.examine(edit self, lane: Int, at: Int, span: Span) {
  Scored { id: row, score: points } = @source.entry_at(lane, at)
  if @standings.span_of(row) is some(known) {
    if known.floor == known.ceiling { return }

    // The exact points take the place of what the product's code for this measure had said.
    code = @source.codebooks[lane].highs.count_below(@source.lanes[lane].page.value(at))
    coded = @code_span(lane, code)
    @standings.narrow(row, Span {
      floor: known.floor - coded.floor + points,
      ceiling: known.ceiling - coded.ceiling + points,
    })
  } else if not @source.is_dead(row) {
    @standings.meet(row, span)
  }
}

// What an entry says about its product's score, by itself.
inline fn Search.span_at(self, lane: Int, at: Int) -> Span {
  points = @source.entry_at(lane, at).score
  var span = Span { floor: points, ceiling: points }
  for other in 0..@source.lanes.size {
    if other == lane { continue }
    coded = @code_span(other, @source.code_at(lane, at, other))
    span = Span { floor: span.floor + coded.floor, ceiling: span.ceiling + coded.ceiling }
  }

  span
}

// Once only partly seen products could displace a leader, they're looked up. But if reading all
// that's left would cost less than that, this reads on until they're ruled out.
fn Search.read_past_rivals(edit self, reader: Reader, lookup_cost: LookupCost) {
  entries_left = @source.lanes.sum(lane => lane.entries_left())
  if @standings.rival_count() <= entries_left / lookup_cost { return }
  while @source.lanes.any(lane => lane.entries_left() > 0) {
    for lane in 0..@source.lanes.size {
      if not @standings.has_rival() { return }
      if @source.lanes[lane].entries_left() > 0 { @read_one(reader, lane) }
    }
  }
}

fn Search.read_one(edit self, reader: Reader, lane: Int) {
  at = @source.next_stretch(reader, lane, 1).from
  @examine(lane, at, @span_at(lane, at))
  @source.advance_past(lane, at)
}

// Looks up the leaders and their rivals. Taking the best first rules out some of the others, but
// if there are more of them than pages, it's better to read each page once.
fn Search.look_up_the_rest(edit self, reader: Reader) {
  var open = @standings.open_bounds()
  if open.size > @source.page_count() {
    open.sort_by_int(bound => bound.id)
  } else {
    open.sort_with((first, second) => first.is_ahead_of(second))
  }

  for bound in open {
    if @standings.could_win(bound.id) { @look_up(reader, bound.id) }
  }
}

// Fetching just a winner's identifier doesn't count as a lookup.
fn Search.look_up(edit self, reader: Reader, row: Int) {
  product = @source.fetch(reader, row)
  exact = Span { floor: product.score, ceiling: product.score }
  if @standings.span_of(row) != exact { @lookups += 1 }
  @standings.settle(row, product)
}

// How many of the leaders are sure to rank no worse than a place that has its identifier.
pub fn Search.leaders_level_with(edit self, reader: Reader, place: Scored) -> Size {
  floors = @standings.leader_floors()
  tied = floors.filter(floor => floor.score == place.score).sorted_by(floor => floor.id)
  floors.count(floor => floor.score > place.score)
    + first_where(0, tied.size, at => @identified(reader, tied[at]).id > place.id)
}

// Gives a place its row's identifier, which ranks it among other segments' products too.
pub fn Search.identified(edit self, reader: Reader, place: Scored) -> Scored {
  Scored { id: @source.fetch_id(reader, place.id), score: place.score }
}
