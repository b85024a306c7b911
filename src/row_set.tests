import random

test "a set has just its own rows, whether they're few, many or bunched" (seed: u64) {
  var rng = random.new(seed)
  (limit, one_in) = (1 + rng.below(300), [1, 2, 20, 1000][rng.below(4)])
  from = [0, limit * 9 / 10][rng.below(2)]
  rows = List.filled_by(limit, row => row).filter(row => row >= from and rng.below(one_in) == 0)
  set = RowSet.of_bytes(limit, rows.size, copy RowSet.of(limit, rows).as_bytes())
  expect set.list() == rows
  for row in 0..limit { expect set.has(row) == rows.has(row) }
}
