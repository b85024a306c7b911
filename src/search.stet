// The top-results executor. It does no I/O: it asks for one step at a time, and is told the result.
//
// Its choices only affect how much is read. The answer itself comes from `justify`.
import sorted
import ./answer { Answer, Count, justify }
import ./evidence { Bounds, Evidence, Product, Span }
import ./leaders { Leaders }
import ./scores { Id, Points, Scored }

// How many index entries could be read for the price of one lookup.
pub type LookupCost = Int where it >= 1, "has to be at least 1"

pub type Step = read(lane: Size) | look_up(Id) | stop(Answer)

pub type Search {
  pub readonly evidence: Evidence,
  pub readonly reads: Size = 0,
  pub readonly lookups: Size = 0,
  count: Count,
  lookup_cost: LookupCost,
  leaders: Leaders,
  challengers: List<Id> = [],  // Includes each seen product that could still displace a leader.
  planned: List<Id> = [],      // Lookups to make, from last to first.
  next_plan_at: Size = 0,      // In reads.
  is_decided: Bool = false,    // The leaders have won, though their order may not be known yet.
}

pub fn Search.new(spans: [Span], count: Count, lookup_cost: LookupCost) -> Search {
  require spans.size > 0

  Search { evidence: Evidence.new(spans), count, lookup_cost, leaders: Leaders.new(count) }
}

pub fn Search.next_step(edit self) -> Step {
  claim identical(@evidence, old @evidence)
  claim every product: Product {
    if result is :stop(answer) and @evidence.allows(product) { answer.is_fair_to(product, @count) }
  }

  if not @is_decided {
    if not @has_unseen_threat() and not @has_seen_threat() {
      (@is_decided, @planned) = (true, @leaders.ids())
    } else if @reads >= @next_plan_at {
      @plan_lookups()
    }
  }

  while @planned.pop() is some(id) {
    if @is_open(@bounds_of(id)) { return :look_up(id) }
  }

  // The lanes are read in step.
  if not @is_decided { return :read(@reads % @evidence.lane_count()) }
  :stop(justify(@evidence, @leaders.ids(), @count) else panic("the search stopped too soon"))
}

// Answers a `read` step with the lane's next entry.
pub fn Search.record_entry(edit self, lane: Size, id: Id, points: Points) {
  before = @evidence.bounds(id)?.lower
  @evidence.record_entry(lane, id, points)
  @reads += 1
  @update_leaders(id, before)
}

// Answers a `read` step if the lane has no more entries.
pub fn Search.record_end(edit self) { @evidence.record_end() }

// Answers a `look_up` step.
pub fn Search.record_product(edit self, product: Product) {
  before = @evidence.bounds(product.id)?.lower
  @evidence.record_product(product)
  @lookups += 1
  @update_leaders(product.id, before)
}

fn Search.update_leaders(edit self, id: Id, before: Scored?) {
  if @leaders.raise(before, @bounds_of(id).lower) is some(outsider) { @challengers.push(outsider) }
}

fn Search.bounds_of(self, id: Id) -> Bounds {
  @evidence.bounds(id) else panic("the search only tracks products that it has seen")
}

fn Search.beats_cutoff(self, place: Scored) -> Bool {
  cutoff = @leaders.cutoff() else return true
  place.is_ahead_of(cutoff)
}

// Whether a lookup could tell us something about the winners or their order.
fn Search.is_open(self, bounds: Bounds) -> Bool {
  not bounds.is_exact() and @beats_cutoff(bounds.upper)
}

// Whether the product isn't a leader, but could become one.
fn Search.is_rival(self, bounds: Bounds) -> Bool {
  cutoff = @leaders.cutoff() else return false
  cutoff.is_ahead_of(bounds.lower) and bounds.upper.is_ahead_of(cutoff)
}

fn Search.has_unseen_threat(self) -> Bool {
  @evidence.unseen_bound() is some(bound) and @beats_cutoff(bound)
}

// Upper bounds only fall and the cutoff only rises, so a challenger that's ruled out can be
// forgotten. That makes this cheap enough to ask before every step.
fn Search.has_seen_threat(edit self) -> Bool {
  while @challengers.last() is some(id) {
    if @is_rival(@bounds_of(id)) { return true }
    _ = @challengers.pop()
  }

  false
}

// Chooses between looking up and reading deeper, until the next plan. A plan visits every seen
// product, so plans get further apart as the search goes on.
fn Search.plan_lookups(edit self) {
  var open = List<Scored>(), rivals = 0
  for id, _ in @evidence.seen {
    bounds = @bounds_of(id)
    if @is_open(bounds) { open.push(bounds.upper) }
    if @is_rival(bounds) { rivals += 1 }
  }

  // Neither way is always cheaper, so each gets the same budget, and the lookups go to the products
  // with the most potential. But once only a few rivals are left, lookups finish the job.
  budget = @reads / @lookup_cost
  can_finish = rivals <= budget and not @has_unseen_threat()
  allowed = if can_finish { open.size } else { max(budget - @lookups, 0) }
  chosen = sorted.smallest(open, allowed, (a, b) => a.is_ahead_of(b))
  @planned = chosen.reversed().map(scored => scored.id)
  @next_plan_at = @reads + @reads / 4 + 1
}
