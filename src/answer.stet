// A query's answer, and the check that the evidence justifies it.
import ./evidence { Evidence, Product, is_upper_bound }
import ./scores { Id, Scored, best_of }

// How many winners to find.
pub type Count = Int where it >= 1, "has to be at least 1"

// The winners come best first. Each bound is the best place that a product which lost could have,
// or none if there's no such product.
pub type Answer {
  pub readonly winners: List<Scored> = [],
  pub readonly unseen_bound: Scored? = none,
  pub readonly seen_bound: Scored? = none,
}

// The answer when there are no products.
pub fn Answer.empty() -> Answer { Answer {} }

spec fn is_in_order(winners: [Scored]) -> Bool {
  every at in 1..winners.size {
    (first, second) = (winners[at - 1], winners[at])
    first.score > second.score or (first.score == second.score and first.id < second.id)
  }
}

spec fn beats(winner: Scored, product: Product) -> Bool {
  score = product.points.sum()
  winner.score > score or (winner.score == score and winner.id < product.id)
}

// The product wins with its true score. Or else every place went to a better one, and it's within
// one of the bounds.
pub spec fn Answer.is_fair_to(self, product: Product, count: Int) -> Bool {
  if @winners.any(winner => winner.id == product.id) {
    every winner in @winners {
      winner.id != product.id or winner.score == product.points.sum()
    }
  } else {
    @winners.size == count
      and @winners.all(winner => beats(winner, product))
      and ((@unseen_bound is some(unseen) and is_upper_bound(unseen, product))
        or (@seen_bound is some(seen) and is_upper_bound(seen, product)))
  }
}

// Returns the answer that has these winners, or none unless the evidence shows that they're the
// best `count` products, in order. Nothing else makes an Answer that has winners.
pub fn justify(evidence: Evidence, ids: [Id], count: Count) -> Answer? {
  claim if result is some(answer) {
    answer.winners.size <= count
      and is_in_order(answer.winners)
      and every winner in answer.winners { evidence.seen.has(winner.id) }
  }

  claim every product: Product {
    if result is some(answer) and evidence.allows(product) { answer.is_fair_to(product, count) }
  }

  // The bounds justify stopping: neither is ahead of a winner.
  claim if result is some(answer) {
    every winner in answer.winners {
      not (answer.unseen_bound is some(unseen) and unseen.is_ahead_of(winner))
        and not (answer.seen_bound is some(seen) and seen.is_ahead_of(winner))
    }
  }

  if ids.size > count { return none }
  winners = try exact_scores(evidence, ids)
  for at in 1..winners.size {
    if not winners[at - 1].is_ahead_of(winners[at]) { return none }
  }

  unseen_bound = evidence.unseen_bound()
  seen_bound = best_of_the_rest(evidence, Set.of(ids))
  if not is_shut_out(unseen_bound, winners, count) { return none }
  if not is_shut_out(seen_bound, winners, count) { return none }
  Answer { winners, unseen_bound, seen_bound }
}

fn is_shut_out(bound: Scored?, winners: [Scored], count: Count) -> Bool {
  rival = bound else return true
  winners.size == count and not winners.any(winner => rival.is_ahead_of(winner))
}

// Returns none unless every one of the scores is known exactly.
fn exact_scores(evidence: Evidence, ids: [Id]) -> List<Scored>? {
  claim if result is some(scores) {
    scores.size == ids.size
      and every at, scored in scores { scored.id == ids[at] and evidence.seen.has(scored.id) }
  }

  claim every product: Product {
    if result is some(scores) and evidence.allows(product) {
      every scored in scores {
        scored.id != product.id or scored.score == product.points.sum()
      }
    }
  }

  var scores = List<Scored>()
  for id in ids {
    bounds = try evidence.bounds(id)
    if not bounds.is_exact() { return none }
    scores.push(bounds.lower)
  }

  scores
}

// Returns the best upper bound among the products that were seen and didn't win.
fn best_of_the_rest(evidence: Evidence, winners: Set<Id>) -> Scored? {
  claim every product: Product {
    if evidence.allows(product) and evidence.seen.has(product.id) and not winners.has(product.id) {
      result is some(bound) and is_upper_bound(bound, product)
    }
  }

  var best: Scored? = none
  for id, _ in evidence.seen {
    invariant every product: Product {
      if evidence.allows(product)
          and evidence.seen.has(product.id)
          and not winners.has(product.id)
          and not _rest.has(product.id) {
        best is some(bound) and is_upper_bound(bound, product)
      }
    }

    if not winners.has(id) and evidence.bounds(id) is some(bounds) {
      best = best_of(best, bounds.upper)
    }
  }

  best
}
