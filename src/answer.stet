// A query's answer, and the check that its bounds justify it.
import ./scores { Scored }

// How many winners to find.
pub type Count = Int where it >= 1, "has to be at least 1"

// The winners come best first. Each bound is the best place that a product which lost could have,
// or none if there's no such product.
pub type Answer {
  pub readonly winners: List<Scored>,
  pub readonly unseen_bound: Scored?,
  pub readonly seen_bound: Scored?,
}

spec fn is_in_order(winners: [Scored]) -> Bool {
  every at in 1..winners.size {
    (first, second) = (winners[at - 1], winners[at])
    first.score > second.score or (first.score == second.score and first.id < second.id)
  }
}

spec fn beats(winner: Scored, product: Scored) -> Bool {
  winner.score > product.score or (winner.score == product.score and winner.id < product.id)
}

// Whether `bound` is at least as good as the product's true place.
spec fn is_within(bound: Scored?, product: Scored) -> Bool {
  bound is some(place) and not beats(product, place)
}

// The product wins with its true score. Or else every place went to a better one, and it's within
// one of the bounds.
spec fn Answer.is_fair_to(self, product: Scored, count: Int) -> Bool {
  @winners.has(product)
    or (@winners.size == count
      and @winners.all(winner => beats(winner, product))
      and (is_within(@unseen_bound, product) or is_within(@seen_bound, product)))
}

// Returns the answer that has these winners, or none unless they're in order and the bounds shut
// out every other product. Nothing else makes an Answer.
pub fn justify(
  take winners: List<Scored>,
  unseen_bound: Scored?,
  seen_bound: Scored?,
  count: Count,
) -> Answer? {
  claim if result is some(answer) {
    answer.winners == winners and answer.winners.size <= count and is_in_order(answer.winners)
  }

  claim every product: Scored {
    if result is some(answer)
        and (winners.has(product)
          or is_within(unseen_bound, product)
          or is_within(seen_bound, product)) {
      answer.is_fair_to(product, count)
    }
  }

  // The bounds justify stopping: neither is ahead of a winner.
  claim if result is some(answer) {
    every winner in answer.winners {
      not (answer.unseen_bound is some(unseen) and unseen.is_ahead_of(winner))
        and not (answer.seen_bound is some(seen) and seen.is_ahead_of(winner))
    }
  }

  if winners.size > count { return none }
  for at in 1..winners.size {
    if not winners[at - 1].is_ahead_of(winners[at]) { return none }
  }

  if not is_shut_out(unseen_bound, winners, count) { return none }
  if not is_shut_out(seen_bound, winners, count) { return none }
  Answer { winners, unseen_bound, seen_bound }
}

fn is_shut_out(bound: Scored?, winners: [Scored], count: Count) -> Bool {
  rival = bound else return true
  winners.size == count and not winners.any(winner => rival.is_ahead_of(winner))
}
