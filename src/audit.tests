import system { FakeDisk }
import ./samples { put_lines }
import ./store

with Fs, Disk, FileInfo, FileControl = FakeDisk.new()

test "an index or a segment that missed an edit is noticed" {
  store.create("shop", ["a", "b"], 3)
  loaded = put_lines(["a", "b"], List.filled_by(100, id => [id, 0, 0].list()))
  first = put_lines(["a", "b"], List.filled_by(4, id => [id, 5, 6 + id].list()))
  var changed = put_lines(["a", "b"], List.filled_by(4, id => [id, 5, 9 - id].list()))
  expect check(changed) succeeds

  (column, name) = each((0, "a"), (1, "b"))
  changed.manifest.segments[1].indexes[column] = first.manifest.segments[1].indexes[column]
  expect check(changed) fails Damaged(damage) and damage == mismatch(name)
  changed.manifest.segments[0] = loaded.manifest.segments[0]
  expect check(changed) fails Damaged { detail: "the products don't match the manifest" }
}

test "damage anywhere in a wide store is noticed" (position: u16) {
  names = List.filled_by(9, at => "m{at}")
  store.create("shop", names, 3)
  expect check(put_lines(names, List.filled_by(5, id => List.filled(10, id)))) succeeds

  at = Int(position) % Fs.files["shop/pages-0"].size
  Fs.files["shop/pages-0"][at] ^= 1
  expect check(Snapshot.open("shop")) fails Damaged { .. }
}
