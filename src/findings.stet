// What a query has found out about some of a store's products.
import ./answer { Count }
import ./catalog { Catalog, Product, has_match }
import ./scope { Scope }
import ./scores { Place, Scored, Term, best_of }

pub data Findings {
  winners: List<Scored> = [],
  unseen_bound: Scored? = none,
  seen_bound: Scored? = none,
  reads: Size = 0,
  lookups: Size = 0,
  is_faithful: ProofOnly<Bool> = proof_only(true),  // Whether every Source behind them was.
}

// The place is a winner's, or is no better than one of the bounds.
pub spec fn Findings.covers(self, place: Place) -> Bool {
  @winners.any(winner => winner.place() == place)
    or place.is_within(@unseen_bound)
    or place.is_within(@seen_bound)
}

// They cover every matching product, and each winner is one of those, with its true score.
pub spec fn Findings.are_true_of(self, products: [Product], scope: Scope, terms: [Term]) -> Bool {
  (every place: Place {
    @covers(place) or not has_match(products, scope, terms, place)
  }) and every winner in @winners { has_match(products, scope, terms, winner.place()) }
}

// The same, for the recent products and the first `segments` segments.
pub spec fn Findings.are_true_so_far(
  self,
  catalog: Catalog,
  segments: Int,
  scope: Scope,
  terms: [Term],
) -> Bool {
  (every place: Place {
    @covers(place) or not catalog.ranks(segments, scope, terms, place)
  }) and every winner in @winners { catalog.ranks(segments, scope, terms, winner.place()) }
}

// Adds the findings about some other products, and keeps the best `count` winners, in order.
pub fn Findings.add(edit self, take other: Findings, count: Count) {
  spec added = old other
  claim every place: Place {
    if (old self).covers(place) or added.covers(place) { @covers(place) }
  }

  claim every winner in @winners { (old @winners).has(winner) or added.winners.has(winner) }
  claim @is_faithful == (old @is_faithful and added.is_faithful)

  if other.unseen_bound is some(bound) { @unseen_bound = best_of(@unseen_bound, bound) }
  if other.seen_bound is some(bound) { @seen_bound = best_of(@seen_bound, bound) }
  @winners.append(take other.winners)
  @keep_best(count)
  @reads += other.reads
  @lookups += other.lookups
  @is_faithful = proof_only(@is_faithful and added.is_faithful)
}

fn Findings.keep_best(edit self, count: Count) {
  claim every place: Place {
    if (old self).covers(place) { @covers(place) }
  }

  claim every winner in @winners { (old @winners).has(winner) }

  @winners.sort_with((first, second) => first.is_ahead_of(second))
  if @winners.get(count) is some(loser) { @seen_bound = best_of(@seen_bound, loser) }
  @winners.truncate(count)
}
