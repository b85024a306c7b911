// Scores, and the order in which products rank.

pub type Id = Int
pub type Weight = i32

// A measure, and its weight, which isn't 0.
pub data Term { column: Int, weight: Weight }

// What one measure adds to a score: a weight times a value. A sum of these fits in an i128 unless
// there are billions of measures.
pub type Points = i128 where -(1 << 94) <= it <= 1 << 94

pub fn points_for(weight: Weight, value: Int) -> Points {
  claim never panics
  claim result == Int(weight) * value

  i128(weight) * value
}

// A place in the ranking. Within a segment, a search uses a ScoredRow instead.
pub data Scored { id: Id, score: i128 }

// A higher score ranks first, and a tie goes to the lower identifier.
pub fn Scored.is_ahead_of(self, other: Scored) -> Bool {
  @score > other.score or (@score == other.score and @id < other.id)
}

// Returns the one that ranks first.
pub fn best_of(best: Scored?, other: Scored) -> Scored {
  if best is some(current) and current.is_ahead_of(other) { current } else { other }
}

// A place in the ranking, for claims. Its score can be of any size.
pub spec data Place { id: Int, score: Int }

pub spec fn Scored.place(self) -> Place { Place { id: @id, score: @score } }

pub spec fn Place.beats(self, other: Place) -> Bool {
  @score > other.score or (@score == other.score and @id < other.id)
}

// Whether there's a bound, and it's at least as good as this place.
pub spec fn Place.is_within(self, bound: Scored?) -> Bool {
  bound is some(limit) and not @beats(limit.place())
}

// Two different products are never level, so there's only one right order.
claim every a: Scored, b: Scored { a == b or a.is_ahead_of(b) != b.is_ahead_of(a) }

test "a higher score wins, and then a lower identifier" {
  expect Scored { id: 9, score: 2 }.is_ahead_of(Scored { id: 1, score: 1 })
  expect Scored { id: 1, score: 2 }.is_ahead_of(Scored { id: 9, score: 2 })
  expect not Scored { id: 1, score: 2 }.is_ahead_of(Scored { id: 1, score: 2 })
}

test "the largest weight and value multiply exactly" {
  expect "{points_for(i32.min_value(), Int.min_value())}" == "19807040628566084398385987584"
}
