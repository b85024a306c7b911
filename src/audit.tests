import system { FakeDisk }
import ./editor { Editor }

with Fs, Disk, FileInfo, FileControl = FakeDisk.new()

fn after_putting(lines: [List<Int>]) -> Snapshot {
  var editor = Editor.open("shop")
  editor.put(["a", "b"], Rows.of_lines(2, lines))
  Snapshot.open("shop")
}

test "an index or a segment that missed an edit is noticed" {
  store.create("shop", ["a", "b"], 3)
  loaded = after_putting(List.filled_by(100, id => [id, 0, 0].list()))
  first = after_putting(List.filled_by(4, id => [id, 5, 6 + id].list()))
  var changed = after_putting(List.filled_by(4, id => [id, 5, 9 - id].list()))
  expect check(changed) succeeds

  (column, name) = each((0, "a"), (1, "b"))
  changed.manifest.segments[1].indexes[column] = first.manifest.segments[1].indexes[column]
  expect check(changed) fails Damaged(damage) and damage == mismatch(name)
  changed.manifest.segments[0] = loaded.manifest.segments[0]
  expect check(changed) fails Damaged { detail: "the products don't match the manifest" }
}

test "damage anywhere in a wide store is noticed" (position: u16) {
  names = List.filled_by(9, at => "m{at}")
  store.create("shop", names, 3)
  var editor = Editor.open("shop")
  editor.put(names, Rows.of_lines(9, List.filled_by(5, id => List.filled(10, id))))
  expect check(Snapshot.open("shop")) succeeds

  at = Int(position) % Fs.files["shop/pages-0"].size
  Fs.files["shop/pages-0"][at] ^= 1
  expect check(Snapshot.open("shop")) fails Damaged { .. }
}
