import random
import system { FakeDisk }
import ./tree_helpers { updated }

with Fs, Disk, FileInfo, FileControl = FakeDisk.new()

fn key_for(n: Int) -> Key { Key { value: n / 10, id: n % 10 } }

fn Tree.entries(self) -> List<(Key, List<Int>)> {
  var entries = List<(Key, List<Int>)>()
  @each_leaf(Reader.open("pages"), leaf => {
    expect 1 <= leaf.keys.size <= 3
    for at, key in leaf.keys { entries.push((key, copy leaf.row(at))) }
  })

  entries
}

test "a tree agrees with a plain map, and its old versions stay as they were" (seed: u64) {
  var rng = random.new(seed), tree = updated(Tree {}, []), model = Map<Key, List<Int>>()
  for round in 0..6 {
    // Some rounds mostly fill the tree, and others mostly empty it.
    (percent_touched, percent_removed) = ([3, 30, 100][rng.below(3)], [0, 50, 95][rng.below(3)])
    var changes = List<Change>()
    for n in 0..60 {
      if rng.below(100) >= percent_touched { continue }
      row: List<Int>? = if rng.below(100) < percent_removed { none } else { [n, round] }
      changes.push(Change { key: key_for(n), row })
      if row is some(cells) { model[key_for(n)] = cells } else { model.swap_remove(key_for(n)) }
    }

    (earlier, earlier_entries) = (tree, tree.entries())
    tree = updated(tree, changes)
    expect tree.entries() == model.map((key, row) => (key, copy row)).sorted()
    expect earlier.entries() == earlier_entries

    var reader = Reader.open("pages")
    for n in -1..61 {
      expect tree.get(edit reader, key_for(n)) == model.get(key_for(n))
    }
  }
}

test "removing every key leaves no root" {
  full = updated(Tree {}, List.filled_by(30, n => Change { key: key_for(n), row: some([n]) }))
  empty = updated(full, List.filled_by(30, n => Change { key: key_for(n), row: none }))
  expect empty == Tree {}
}

test "one change rewrites only a path through the tree" {
  tree = updated(Tree {}, List.filled_by(729, n => Change { key: key_for(n), row: some([n]) }))
  before = Fs.files["pages"].size
  _ = updated(tree, [Change { key: key_for(300), row: some([0]) }])
  expect Fs.files["pages"].size - before < before / 20
}

test "a copy has the same entries, however many batches it takes" {
  size = each(0, 1, 192, 500)
  tree = updated(Tree {}, List.filled_by(size, n => Change { key: key_for(n), row: some([n, -n]) }))
  var builder = Builder.new(Writer.open("pages", Fs.files["pages"].size), 3)
  packed = builder.copy_tree(Reader.open("pages"), tree)
  _ = builder.finish()
  expect packed.entries() == tree.entries()
}
