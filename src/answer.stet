// A query's answer, and the check that its bounds justify it.
import ./scores { Place, Scored }

// How many winners to find.
pub type Count = Int where it >= 1, "has to be at least 1"

// The winners come best first. Each bound is the best place that a product which lost could have,
// or none if there's no such product.
pub type Answer {
  pub readonly winners: List<Scored>,
  pub readonly unseen_bound: Scored?,
  pub readonly seen_bound: Scored?,
}
  claim is_in_order(@winners)
  // The bounds justify stopping: neither is ahead of a winner.
  claim every winner in @winners {
    not (@unseen_bound is some(unseen) and unseen.is_ahead_of(winner))
      and not (@seen_bound is some(seen) and seen.is_ahead_of(winner))
  }

spec fn is_in_order(winners: [Scored]) -> Bool {
  every at in 1..winners.size {
    (first, second) = (winners[at - 1], winners[at])
    first.score > second.score or (first.score == second.score and first.id < second.id)
  }
}

pub proof fn order_is_strict(winners: [Scored], earlier: Int, later: Int) {
  require is_in_order(winners) and 0 <= earlier < later < winners.size
  claim winners[earlier].place().beats(winners[later].place())

  if earlier + 1 < later { order_is_strict(winners, earlier, later - 1) }
}

// The product wins with its true score. Or else every place went to a better one, and it's within
// one of the bounds.
pub spec fn Answer.is_fair_to(self, product: Place, count: Int) -> Bool {
  @winners.any(winner => winner.place() == product)
    or (@winners.size == count
      and @winners.all(winner => winner.place().beats(product))
      and (product.is_within(@unseen_bound) or product.is_within(@seen_bound)))
}

// Returns the answer that has these winners, or none unless they're in order and the bounds shut
// out every other product. Nothing else makes an Answer.
pub fn justify(
  take winners: List<Scored>,
  unseen_bound: Scored?,
  seen_bound: Scored?,
  count: Count,
) -> Answer? {
  claim if result is some(answer) { answer.winners == winners and answer.winners.size <= count }

  claim every product: Place {
    if result is some(answer)
        and (winners.any(winner => winner.place() == product)
          or product.is_within(unseen_bound)
          or product.is_within(seen_bound)) {
      answer.is_fair_to(product, count)
    }
  }

  if winners.size > count { return none }
  for at in 1..winners.size {
    if not winners[at - 1].is_ahead_of(winners[at]) { return none }
  }

  if not is_shut_out(unseen_bound, winners, count) { return none }
  if not is_shut_out(seen_bound, winners, count) { return none }
  Answer { winners, unseen_bound, seen_bound }
}

fn is_shut_out(bound: Scored?, winners: [Scored], count: Count) -> Bool {
  rival = bound else return true
  winners.size == count and not winners.any(winner => rival.is_ahead_of(winner))
}
