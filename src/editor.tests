import random
import system { FakeDisk }

with Fs, Disk, FileInfo, FileControl = FakeDisk.new()

fn put(names: [Text], rows: [Row]) {
  var editor = Editor.open("shop")
  editor.put(names, copy rows)
}

fn remove(ids: [Id]) -> Size {
  var editor = Editor.open("shop")
  editor.remove(ids)
}

fn compact() {
  var editor = Editor.open("shop")
  editor.compact()
}

// The products and every index hold just what the model does.
fn expect_store_holds(model: Map<Id, List<Int>>) {
  var snapshot = Snapshot.open("shop")
  expect snapshot.manifest.product_count == model.size
  for id in 0..25 { expect snapshot.get(id) == model.get(id) }
  for column, measure in snapshot.manifest.measures {
    var keys = List<Key>()
    measure.index.each_leaf(snapshot.reader, leaf => keys.extend(leaf.keys))
    expect keys == model.map((id, values) => Key { value: values[column], id }).sorted()
  }
}

test "every edit reaches every index" (seed: u64) {
  store.create("shop", ["a", "b"], 3)
  var rng = random.new(seed), model = Map<Id, List<Int>>()
  for _ in 0..8 {
    ids = List.filled_by(rng.below(15), _ => rng.below(25))
    match rng.below(4) {
      0 => {
        rows = ids.map(id => Row { id, values: [rng.below(5) - 2, rng.below(100)] })
        put(["b", "a"], rows)
        for row in rows { model[row.id] = row.values.reversed() }
      }
      1 => {
        rows = ids.filter(id => model.has(id)).map(id => Row { id, values: [rng.below(5)] })
        put(["b"], rows)
        for row in rows { model[row.id][1] = row.values[0] }
      }
      2 => compact()
      else => expect remove(ids) == ids.count(id => model.swap_remove(id) is not none)
    }

    expect_store_holds(model)
  }
}

test "a new product needs every measure, or none of the edit is made" {
  store.create("shop", ["a", "b"], 3)
  put(["a", "b"], [Row { id: 1, values: [5, 6] }])
  expect put(
    ["a"],
    [Row { id: 1, values: [7] }, Row { id: 2, values: [8] }],
  ) fails Refusal.incomplete_product(2, "b")
  expect_store_holds(Map.of_pairs([(1, [5, 6])]))
}

test "a snapshot doesn't see later edits, and outlives its file" {
  store.create("shop", ["a"], 3)
  put(["a"], [Row { id: 1, values: [5] }])
  var snapshot = Snapshot.open("shop")
  put(["a"], [Row { id: 1, values: [6] }])
  compact()
  expect snapshot.get(1) == [5]
}

test "compaction removes the older pages files, and nothing else" {
  store.create("shop", ["a"], 3)
  compact()
  for name in ["pages-0", "pages-00", "pages-2", "notes"] { Fs.files["shop/{name}"] = [1] }
  compact()
  expect io.list_names("shop") == ["manifest", "notes", "pages-00", "pages-2"]
}

test "a compaction that runs out of room gives the room back" {
  store.create("shop", ["a"], 3)
  put(["a"], List.filled_by(20, id => Row { id, values: [id] }))
  Fs.free_bytes = 50
  expect compact() fails io.Error { reason: :full, .. }
  expect io.list_names("shop") == ["manifest", "pages-0"]
}

test "a file that an interrupted compaction left is removed without another" {
  store.create("shop", ["a"], 3)
  compact()
  Fs.files["shop/pages-0"] = [1]
  var editor = Editor.open("shop")
  editor.reclaim_space()
  expect io.list_names("shop") == ["manifest", "pages-1"]
}
