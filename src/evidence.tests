fn two_lanes() -> Evidence {
  Evidence.new([Span { floor: 1, ceiling: 10 }, Span { floor: -5, ceiling: 20 }])
}

fn Evidence.score_range(self, id: Id) -> (i128, i128)? {
  bounds = try @bounds(id)
  (bounds.lower.score, bounds.upper.score)
}

test "a partly seen product's bounds narrow as the lanes are read" {
  var evidence = two_lanes()
  expect evidence.bounds(7) is none

  evidence.record_entry(0, 7, 10)
  expect evidence.score_range(7) == (5, 30)
  evidence.record_entry(1, 3, 20)
  evidence.record_entry(1, 4, 12)
  expect evidence.score_range(7) == (5, 22)
  evidence.record_entry(1, 7, 2)
  expect evidence.score_range(7) == (12, 12)
}

test "a lookup gives the exact score" {
  var evidence = two_lanes()
  evidence.record_entry(0, 7, 10)
  evidence.record_product(Product { id: 7, points: [10, -1] })
  expect evidence.score_range(7) == (9, 9)
}

test "an unseen product can at best match every frontier, and come after them" {
  var evidence = two_lanes()
  evidence.record_entry(0, 7, 10)
  evidence.record_entry(1, 3, 20)
  expect evidence.unseen_bound() == Scored { id: 7, score: 30 }

  evidence.record_end()
  expect evidence.unseen_bound() is none
}

test "a score is exact without a lookup once the lane that lacks it is down to its floor" {
  var evidence = two_lanes()
  evidence.record_entry(0, 7, 10)
  evidence.record_entry(1, 3, -5)
  expect evidence.bounds(7)?.is_exact() == true
}
