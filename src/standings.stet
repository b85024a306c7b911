// The bounds of the products that a search has partly seen in one segment, and which of them lead.
//
// The claims say that no bound is lost or altered. Which rows lead only steers the search, since
// `answer.justify` checks the winners against the bounds.
import ./answer { Count }
import ./row_scores { RowPlace, ScoredRow, best_row_of }
import ./scores { Id, Scored }
import ./sieve { Span }

// A product scores within `span`. Its identifier is known once it has been looked up.
data Candidate { span: Span, id: Id? = none, is_leader: Bool = false }

fn Candidate.upper_bound(self, row: Int) -> ScoredRow { ScoredRow { row, score: @span.ceiling } }

// Stands for the row of a leader from another segment. That's its lower bound: it may lose any tie.
const elsewhere = Int.max_value()

pub type Standings {
  count: Count,
  seen: Map<Int, Candidate> = Map(),

  // These two have the best `count` lower bounds between them, each with its worst on top. A
  // leader's may be out of date, unless it's on top. The outsiders are in other segments.
  leaders: Heap<ScoredRow> = Heap(),
  outsiders: Heap<i128> = Heap(),

  // The worst of those, or none while there's a free place. It only ever improves.
  pub readonly cutoff: ScoredRow? = none,
  challengers: List<Int> = [],  // Includes each seen row that could still displace a leader.

  // The best upper bound among the products that had lost by the time that they were seen.
  pub readonly best_dismissed: ScoredRow? = none,
}

fn is_worse(first: ScoredRow, second: ScoredRow) -> Bool { second.is_ahead_of(first) }

fn is_lower(first: i128, second: i128) -> Bool { first < second }

pub fn Standings.new(count: Count) -> Standings {
  claim every row: Int { result.record(row) is none }

  Standings { count }
}

pub inline fn Standings.beats_cutoff(self, place: ScoredRow) -> Bool {
  cutoff = @cutoff else return true
  place.is_ahead_of(cutoff)
}

// Returns none for a row that hasn't been seen, or was dismissed.
pub fn Standings.span_of(self, row: Int) -> Span? { @seen.get(row)?.span }

// What's known of a row that has a span.
pub spec data Record { span: Span, id: Id? }

pub spec fn Standings.record(self, row: Int) -> Record? {
  if @seen.get(row) is some(candidate) {
    Record { span: candidate.span, id: candidate.id }
  } else {
    none
  }
}

pub spec fn Standings.has_bounds_of(self, before: Standings) -> Bool {
  @best_dismissed == before.best_dismissed and every row: Int { @record(row) == before.record(row) }
}

// Whether only this row's record has changed, and all that was dismissed is still within a bound.
pub spec fn Standings.has_other_bounds_of(self, before: Standings, row: Int) -> Bool {
  (before.best_dismissed is none
      or (before.best_dismissed is some(bound) and bound.place().is_within(@best_dismissed)))
    and every other: Int { other == row or @record(other) == before.record(other) }
}

// Only a row that has a record can be a leader or a rival.
pub spec fn Standings.has_no_new_row_since(self, before: Standings) -> Bool {
  every row: Int { @record(row) is none or before.record(row) is not none }
}

// Records a row that has no span yet.
pub fn Standings.meet(edit self, row: Int, span: Span) {
  claim @has_other_bounds_of(old self, row)
  claim @record(row) == Record { span, id: none }
    or (@record(row) == (old self).record(row)
      and RowPlace { row, score: span.ceiling }.is_within(@best_dismissed))

  upper = ScoredRow { row, score: span.ceiling }
  if not @beats_cutoff(upper) {
    @dismiss(upper)
    return
  }

  lower = ScoredRow { row, score: span.floor }
  is_leader = @beats_cutoff(lower)
  @seen[row] = Candidate { span, is_leader }
  if is_leader { @promote(lower) } else { @challengers.push(row) }
}

// Gives up on rows that have no span, and are no better than this.
pub fn Standings.dismiss(edit self, upper: ScoredRow) {
  @best_dismissed = best_row_of(@best_dismissed, upper)
}

// Gives a row a span that's within its last one.
pub fn Standings.narrow(edit self, row: Int, span: Span) {
  claim @has_other_bounds_of(old self, row)
  claim (old self).record(row) is some(before) and @record(row) == Record { span, id: before.id }

  lower = ScoredRow { row, score: span.floor }
  is_ahead = @beats_cutoff(lower)
  edit candidate = @seen.get(row) else panic("only a row that has a span can be narrowed")
  candidate.span = span
  if candidate.is_leader {
    @refresh_cutoff()
  } else if is_ahead {
    candidate.is_leader = true
    @promote(lower)
  }
}

// Records a direct lookup.
pub fn Standings.settle(edit self, row: Int, product: Scored) {
  claim @has_other_bounds_of(old self, row) and (old self).record(row) is not none
  claim @record(row)
    == Record { span: Span { floor: product.score, ceiling: product.score }, id: product.id }

  @narrow(row, Span { floor: product.score, ceiling: product.score })
  edit candidate = @seen.get(row) else panic("it was just narrowed")
  candidate.id = product.id
}

// Takes the lower bounds of the leaders everywhere else, in place of the last ones.
pub fn Standings.set_outsiders(edit self, take floors: List<i128>) {
  claim @has_bounds_of(old self)

  if @cutoff is some(cutoff) { floors.retain(floor => floor >= cutoff.score) }
  @outsiders = Heap.of(floors, is_lower)
  @refresh_cutoff()
  while @leaders.size + @outsiders.size > @count {
    if @cutoff?.row == elsewhere {
      @outsiders.pop(is_lower)
    } else if @leaders.pop(is_worse) is some(last) {
      @demote(last.row)
    }

    @refresh_cutoff()
  }
}

// The lower bounds of this segment's leaders, in no order.
pub fn Standings.leader_floors(self) -> List<ScoredRow> {
  @leaders.unordered().map(leader => ScoredRow { row: leader.row, score: @floor_of(leader.row) })
}

fn Standings.floor_of(self, row: Int) -> i128 {
  @span_of(row)?.floor else panic("a leader has been seen")
}

fn Standings.promote(edit self, lower: ScoredRow) {
  claim @has_bounds_of(old self)

  if @cutoff is some(last) and last.row != elsewhere {
    @demote(@leaders.replace_first(lower, is_worse).row)
  } else {
    if @cutoff is not none { @outsiders.pop(is_lower) }
    @leaders.push(lower, is_worse)
  }

  @refresh_cutoff()
}

fn Standings.demote(edit self, row: Int) {
  claim @has_bounds_of(old self)

  edit candidate = @seen.get(row) else panic("a leader has been seen")
  candidate.is_leader = false
  @challengers.push(row)
}

fn Standings.refresh_cutoff(edit self) {
  var last: ScoredRow? = none
  while @leaders.peek() is some(leader) {
    current = ScoredRow { row: leader.row, score: @floor_of(leader.row) }
    last = current
    if current == leader { break }
    @leaders.replace_first(current, is_worse)
  }

  if @outsiders.peek() is some(score) and not (last is some(own) and own.score < score) {
    last = ScoredRow { row: elsewhere, score }
  }

  @cutoff = if @leaders.size + @outsiders.size < @count { none } else { last }
}

// The lower bound of the last of this segment's leaders, or none while there's a free place.
pub fn Standings.last_leader(self) -> ScoredRow? {
  if @cutoff is none { none } else { try @leaders.peek() }
}

// Whether the candidate is a leader, or could still beat the cutoff and become one.
inline fn Standings.is_contender(self, row: Int, candidate: Candidate) -> Bool {
  candidate.is_leader or @beats_cutoff(candidate.upper_bound(row))
}

// Whether it's a contender that isn't a leader.
inline fn Standings.is_rival_candidate(self, row: Int, candidate: Candidate) -> Bool {
  not candidate.is_leader and @is_contender(row, candidate)
}

pub fn Standings.is_rival(self, row: Int) -> Bool {
  @seen.get(row) is some(candidate) and @is_rival_candidate(row, candidate)
}

// Upper bounds only fall and the cutoff only rises, so a challenger that's ruled out can be
// forgotten. That makes this cheap enough to ask before every step.
pub fn Standings.has_rival(edit self) -> Bool {
  claim @has_bounds_of(old self)

  while @challengers.last() is some(row) {
    if @is_rival(row) { return true }
    @challengers.pop()
  }

  false
}

pub fn Standings.rival_count(self) -> Size {
  @seen.count((row, candidate) => @is_rival_candidate(row, candidate))
}

pub fn Standings.could_win(self, row: Int) -> Bool {
  @seen.get(row) is some(candidate) and @is_contender(row, candidate)
}

// The upper bounds of the rows that could win, and haven't been looked up.
pub fn Standings.open_bounds(self) -> List<ScoredRow> {
  @seen.filter_map((row, candidate) => {
    is_open = candidate.id is none and @is_contender(row, candidate)
    if is_open { candidate.upper_bound(row) } else { none }
  })
}

// The leaders, by their identifiers and in no order, and the best upper bound of any other row.
pub data Outcome { leaders: List<Scored>, best_loser: ScoredRow? }

pub spec fn Outcome.accounts_for(self, row: Int, record: Record) -> Bool {
  (record.id is some(id) and @leaders.has(Scored { id, score: record.span.ceiling }))
    or RowPlace { row, score: record.span.ceiling }.is_within(@best_loser)
}

pub spec fn Standings.has_looked_up(self, product: Scored) -> Bool {
  any row: Int {
    @record(row) is some(record)
      and record.id == product.id
      and record.span.ceiling == product.score
  }
}

pub fn Standings.outcome(self) -> Outcome {
  claim if @best_dismissed is some(bound) { bound.place().is_within(result.best_loser) }
  claim every row: Int {
    if @record(row) is some(record) { result.accounts_for(row, record) }
  }

  claim every leader in result.leaders { @has_looked_up(leader) }

  var outcome = Outcome { leaders: [], best_loser: @best_dismissed }
  for row, candidate in @seen {
    invariant every done: Int {
      if @record(done) is some(record) and not _rest.has(done) {
        outcome.accounts_for(done, record)
      }
    }

    if candidate.is_leader {
      id = candidate.id else panic("every leader is looked up before the search ends")
      outcome.leaders.push(Scored { id, score: candidate.span.ceiling })
    } else {
      outcome.best_loser = best_row_of(outcome.best_loser, candidate.upper_bound(row))
    }
  }

  outcome
}
