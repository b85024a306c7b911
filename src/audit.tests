import system { FakeDisk }
import ./editor { Editor, Row }

with Fs, Disk, FileInfo, FileControl = FakeDisk.new()

fn after_putting(id: Int, values: [Int]) -> Snapshot {
  var editor = Editor.open("shop")
  editor.put(["a", "b"], [Row { id, values }])
  Snapshot.open("shop")
}

test "a tree that missed an edit is noticed" {
  store.create("shop", ["a", "b"], 3)
  first = after_putting(1, [5, 6])
  var changed = after_putting(1, [5, 7]), added = after_putting(2, [5, 7])
  expect check(changed) succeeds
  expect check(added) succeeds

  changed.manifest.measures[1] = first.manifest.measures[1]
  expect check(changed) fails Damaged { detail: "the index of b doesn't match the products" }
  added.manifest.products = first.manifest.products
  expect check(added) fails Damaged { detail: "the products don't match the manifest" }
}
