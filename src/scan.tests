import random
import system { FakeDisk }
import ./tree { Change }
import ./tree_helpers { updated }

with Fs, Disk, FileInfo, FileControl = FakeDisk.new()

fn scanned(keys: [Key], direction: Direction) -> List<Key> {
  index = updated(Tree {}, keys.sorted().map(key => Change { key, row: some([]) }))
  var reader = Reader.open("pages"), scan = Scan.new(index, direction), found = List<Key>()
  while scan.next(edit reader) is some(key) { found.push(key) }
  expect scan.next(edit reader) is none
  found
}

fn expect_both_orders(keys: [Key]) {
  expect scanned(keys, :lowest_first) == keys.sorted_by(key => (key.value, key.id))
  expect scanned(keys, :highest_first) == keys.sorted_by(key => (-i128(key.value), key.id))
}

test "equal values come by rising identifier from either end" (seed: u64) {
  var rng = random.new(seed)
  spread = [1, 3, 12, 1000][rng.below(4)]
  expect_both_orders(List.filled_by(rng.below(50), id => Key { value: rng.below(spread), id }))
}

test "the largest and smallest numbers are ordinary keys" {
  extremes = [Int.min_value(), 0, Int.max_value()]
  expect_both_orders(extremes.flat_map(value => extremes.map(id => Key { value, id })))
}
