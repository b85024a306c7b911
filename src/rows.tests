import random
import ./samples { any_numbers }

// The plain version of Rows: each identifier's line.
type Model = Map<Id, List<Int>>

fn any_lines(edit rng: random.Rng, size: Int, id_count: Int) -> List<List<Int>> {
  (first, second) = (any_numbers(edit rng, size), any_numbers(edit rng, size))
  List.filled_by(size, at => [rng.below(id_count) - 9, first[at], second[at]].list())
}

fn model_of(lines: [List<Int>]) -> Model { Map.of(lines, line => (line[0], copy line)) }

test "lines are sorted by identifier, and the last of a repeated one counts" (seed: u64) {
  var rng = random.new(seed)
  size = [0, 1, 50, block_lines, block_lines + 1][rng.below(5)]
  lines = any_lines(edit rng, size, [30, 1 << 50][rng.below(2)])
  expect Rows.of_lines(2, lines).lines() == model_of(lines).values().sorted()
}

test "a merge drops some rows, and adds or replaces others" (seed: u64) {
  var rng = random.new(seed)
  older = Rows.of_lines(2, any_lines(edit rng, rng.below(30), 40))
  newer = Rows.of_lines(2, any_lines(edit rng, rng.below(30), 40))
  dropped = List.filled_by(older.size(), row => row).filter(_ => rng.below(4) == 0)

  var model = model_of(older.lines())
  for row in dropped { model.swap_remove(older.ids.get(row)) }
  for line in newer.lines() { model[line[0]] = line }
  expect older.merged(dropped, newer).lines() == model.values().sorted()
}

test "an update changes only its own rows and columns" {
  var rows = Rows.of_lines(2, [[1, 10, 11], [2, 20, 21], [3, 30, 31]])
  rows.update([1], Rows.of_lines(1, [[3, -5], [1, 1 << 62]]))
  expect rows.lines() == [[1, 10, 1 << 62], [2, 20, 21], [3, 30, -5]]

  unknown = each(0, 4)
  expect rows.update([0], Rows.of_lines(1, [[2, 0], [9, 0], [unknown, 0]])) fails UnknownId { .. }
  expect rows.values_at(1) == [20, 21]
}
