import random

fn between(floor: Int, ceiling: Int) -> Span { Span { floor, ceiling } }

test "the leaders follow the best lower bounds" {
  var standings = Standings.new(2)
  standings.meet(1, between(5, 9))
  expect standings.cutoff is none
  standings.meet(2, between(5, 5))
  standings.meet(3, between(5, 6))
  expect standings.cutoff == ScoredRow { row: 2, score: 5 } and standings.has_rival()

  standings.settle(3, Scored { id: 30, score: 6 })
  standings.settle(1, Scored { id: 10, score: 7 })
  expect standings.cutoff == ScoredRow { row: 3, score: 6 } and not standings.has_rival()
  expect standings.outcome() == Outcome {
    leaders: [Scored { id: 10, score: 7 }, Scored { id: 30, score: 6 }],
    best_loser: ScoredRow { row: 2, score: 5 },
  }
}

test "a winner from another segment shuts out lower scores, but no tie" {
  var standings = Standings.new(1)
  standings.set_outsiders([5])
  standings.meet(8, between(0, 4))
  standings.meet(9, between(0, 5))
  expect not standings.could_win(8) and standings.could_win(9)
}

test "the cutoff and the rivals are what sorting every bound would give" (seed: u64) {
  var rng = random.new(seed), spans = Map<Int, Span>()
  count = 1 + rng.below(5)
  var standings = Standings.new(count), outsiders = List.filled(rng.below(7), i128(-1))
  standings.set_outsiders(outsiders)
  for _ in 0..60 {
    row = rng.below(20)
    if rng.below(8) == 0 {
      for edit floor in outsiders { floor += rng.below(4) }
      standings.set_outsiders(outsiders)
    } else if standings.span_of(row) is some(span) {
      floor = min(span.floor + rng.below(4), span.ceiling)
      narrower = Span { floor, ceiling: max(span.ceiling - rng.below(4), floor) }
      spans[row] = narrower
      standings.narrow(row, narrower)
    } else if not spans.has(row) {
      span = between(rng.below(10), 9 + rng.below(5))
      spans[row] = span
      standings.meet(row, span)
    }

    floors = spans.map((seen, span) => ScoredRow { row: seen, score: span.floor })
      + outsiders.map(score => ScoredRow { row: elsewhere, score })
    ranked = floors.sorted_by(floor => (-floor.score, floor.row))
    expect standings.cutoff == ranked.get(count - 1)
    expect standings.has_rival()
      == (standings.cutoff is some(last) and ranked[count..].any(floor => {
        spans.get(floor.row) is some(span)
          and ScoredRow { row: floor.row, score: span.ceiling }.is_ahead_of(last)
      }))
  }
}
