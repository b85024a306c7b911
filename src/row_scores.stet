// Places in the ranking within one segment, where a product is known by its row. An index doesn't
// have the identifiers, but rows are in their order, so a tie goes the same way by either.

// It's also an index's entry, with that measure's points as the score.
pub data ScoredRow { row: Int, score: i128 }

pub fn ScoredRow.is_ahead_of(self, other: ScoredRow) -> Bool {
  @score > other.score or (@score == other.score and @row < other.row)
}

// Returns the one that ranks first.
pub fn best_row_of(best: ScoredRow?, other: ScoredRow) -> ScoredRow {
  if best is some(current) and current.is_ahead_of(other) { current } else { other }
}

// A ScoredRow for claims. Its score can be of any size.
pub spec data RowPlace { row: Int, score: Int }

pub spec fn ScoredRow.place(self) -> RowPlace { RowPlace { row: @row, score: @score } }

pub spec fn RowPlace.beats(self, other: RowPlace) -> Bool {
  @score > other.score or (@score == other.score and @row < other.row)
}

// Whether there's a bound, and it's at least as good as this place.
pub spec fn RowPlace.is_within(self, bound: ScoredRow?) -> Bool {
  bound is some(limit) and not @beats(limit.place())
}

// Two different places are never level.
claim every a: ScoredRow, b: ScoredRow { a == b or a.is_ahead_of(b) != b.is_ahead_of(a) }

test "a higher score wins, and then a lower row" {
  expect ScoredRow { row: 9, score: 2 }.is_ahead_of(ScoredRow { row: 1, score: 1 })
  expect ScoredRow { row: 1, score: 2 }.is_ahead_of(ScoredRow { row: 9, score: 2 })
  expect not ScoredRow { row: 1, score: 2 }.is_ahead_of(ScoredRow { row: 1, score: 2 })
}
