// The products that have the best lower bounds, which are a query's current winners.
import sorted { SortedSet }
import ./answer { Count }
import ./scores { Id, Scored }

// A key that sorts in ranking order.
type Place = (i128, Id)

fn place_of(scored: Scored) -> Place { (-scored.score, scored.id) }

pub type Leaders { count: Count, places: SortedSet<Place> }

pub fn Leaders.new(count: Count) -> Leaders { Leaders { count, places: SortedSet.new() } }

// The lower bound of the last leader, or none while there's a free place. It only ever improves.
pub fn Leaders.cutoff(self) -> Scored? {
  if @places.size() < @count { return none }
  (negated_score, id) = try @places.last()
  Scored { id, score: -negated_score }
}

// Best first.
pub fn Leaders.ids(self) -> List<Id> { @places.keys().map(((_, id)) => id) }

// Notes that a product's lower bound has risen, from `before` if it had one. Returns the product
// that this leaves newly outside the leaders: the one that was pushed out, or a newcomer that
// didn't get in.
pub fn Leaders.raise(edit self, before: Scored?, lower: Scored) -> Id? {
  if @cutoff() is some(cutoff) and cutoff.is_ahead_of(lower) {
    return if before is none { lower.id } else { none }
  }

  if before is some(earlier) { _ = @places.remove(place_of(earlier)) }
  _ = @places.add(place_of(lower))
  if @places.size() <= @count { return none }
  (_, pushed_out) = try @places.pop_last()
  pushed_out
}

test "the leaders follow the best lower bounds" {
  var leaders = Leaders.new(2)
  expect leaders.raise(none, Scored { id: 1, score: 5 }) is none
  expect leaders.cutoff() is none
  expect leaders.raise(none, Scored { id: 2, score: 5 }) is none
  expect leaders.raise(none, Scored { id: 3, score: 5 }) == 3
  expect leaders.raise(Scored { id: 3, score: 5 }, Scored { id: 3, score: 6 }) == 2
  expect leaders.raise(Scored { id: 1, score: 5 }, Scored { id: 1, score: 7 }) is none
  expect leaders.ids() == [1, 3] and leaders.cutoff() == Scored { id: 3, score: 6 }
}
