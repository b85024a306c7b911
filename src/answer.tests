import ./evidence { Span }

// Product 5 is known to score 18. Product 2 has 10 in the first lane, and is unknown in the second.
fn part_way() -> Evidence {
  var evidence = Evidence.new([Span { floor: 0, ceiling: 10 }, Span { floor: 0, ceiling: 9 }])
  evidence.record_entry(0, 2, 10)
  evidence.record_entry(1, 5, 9)
  evidence.record_entry(0, 5, 9)
  evidence
}

test "a winner is refused while a partly seen product could beat it" {
  expect justify(part_way(), [5], 1) is none
}

test "a winner is refused while a partly seen product could tie with a lower identifier" {
  var evidence = part_way()
  evidence.record_entry(1, 1, 8)
  expect justify(evidence, [5], 1) is none

  evidence.record_entry(1, 6, 7)
  expect justify(evidence, [5], 1) == Answer {
    winners: [Scored { id: 5, score: 18 }],
    unseen_bound: Scored { id: 6, score: 16 },
    seen_bound: Scored { id: 1, score: 17 },
  }
}

test "a winner is refused while an unseen product could beat it" {
  var evidence = part_way()
  evidence.record_product(Product { id: 2, points: [10, 1] })
  expect justify(evidence, [5], 1) is not none
  expect justify(evidence, [5, 2], 2) is none
}

test "winners have to be exact, in order, and as many as were asked for or exist" {
  var evidence = part_way()
  evidence.record_end()
  expect justify(evidence, [5, 2], 2) is none

  evidence.record_entry(1, 2, 1)
  expect justify(evidence, [5, 2], each(2, 3)) is not none
  expect justify(evidence, [2, 5], 2) is none
  expect justify(evidence, [5, 5], 2) is none
  expect justify(evidence, [5, 2], 1) is none
  expect justify(evidence, [5], 2) is none
  expect justify(evidence, [5, 2, 8], 3) is none
}
