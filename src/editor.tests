import file_details
import random
import system { FakeDisk }
import unix
import ./audit
import ./page_file { Damaged }

with Fs, Disk, FileInfo, FileControl = FakeDisk.new()

fn put(names: [Text], lines: [List<Int>]) {
  var editor = Editor.open("shop")
  editor.put(names, Rows.of_lines(names.size, lines))
}

fn remove(ids: [Id]) -> Size {
  var editor = Editor.open("shop")
  editor.remove(ids)
}

fn compact() {
  var editor = Editor.open("shop")
  editor.compact()
}

// The products and every index hold just what the model does.
fn expect_store_holds(model: Map<Id, List<Int>>, ids: [Id] = [1, 2]) {
  snapshot = Snapshot.open("shop")
  expect snapshot.manifest.product_count() == model.size
  for id in ids { expect snapshot.get(id) == model.get(id) }
  lines = model.map((id, values) => [id].list() + values).sorted()
  expect snapshot.products_from(0).lines() == lines
  expect audit.check(snapshot) succeeds
}

// The edits to a larger store leave it with several segments, dead rows and recent products.
test "every edit reaches every index" (seed: u64) {
  store.create("shop", ["a", "b"], 3)
  var rng = random.new(seed), model = Map<Id, List<Int>>()
  for id in 0..[0, 150][rng.below(2)] { model[id] = [id % 7, id % 3] }
  put(["a", "b"], model.map((id, values) => [id].list() + values))
  for _ in 0..8 {
    ids = List.filled_by(rng.below([3, 15][rng.below(2)]), _ => rng.below(25) - 5)
    match rng.below(7) {
      0 | 1 => {
        lines = ids.map(id => [id, rng.below(5) - 2, rng.below(100)].list())
        put(["b", "a"], lines)
        for line in lines { model[line[0]] = line[1..].reversed() }
      }
      2 | 3 => {
        lines = ids.filter(id => model.has(id)).map(id => [id, rng.below(5)].list())
        put(["b"], lines)
        for line in lines { model[line[0]][1] = line[1] }
      }
      4 => compact()
      else => expect remove(ids) == ids.count(id => model.swap_remove(id) is not none)
    }

    expect_store_holds(model, List.filled_by(25, at => at - 5))
  }
}

test "a small edit writes no pages, and many of them leave few segments and little garbage" {
  store.create("shop", ["a"], 8)
  put(["a"], List.filled_by(400, id => [id, id].list()))
  size = Fs.files["shop/pages-0"].size
  for id in 0..250 {
    var editor = Editor.open("shop")
    if id < 100 { editor.put(["a"], Rows.of_lines(1, [[id, 0]])) } else { _ = editor.remove([id]) }
    editor.reclaim_space()

    manifest = editor.snapshot.manifest
    expect id > 0 or Fs.files["shop/pages-0"].size == size
    expect manifest.segments.size <= 3 and manifest.recent.size() <= 8
    expect manifest.garbage_bytes() <= manifest.size / 2
    expect manifest.segments.sum(stored => stored.dead_count()) <= 110
  }
}

test "a new product needs every measure, or none of the edit is made" {
  store.create("shop", ["a", "b"], 3)
  put(["a", "b"], [[1, 5, 6]])
  expect put(["a"], [[1, 7], [2, 8]]) fails Refusal.incomplete_product(2, "b")
  expect_store_holds(Map.of_pairs([(1, [5, 6])]))
}

test "an edit or a compaction never copies a damaged byte under a fresh checksum" {
  set_time_limit(120s)
  store.create("shop", ["a"], 3)
  var model = Map.of_pairs(List.filled_by(40, id => (id, [id % 3].list())))
  put(["a"], model.map((id, values) => [id].list() + values))
  put(["a"], List.filled_by(4, id => [id, 7].list()))
  for id in 0..4 { model[id] = [7] }
  expect Snapshot.open("shop").manifest.segments.map(stored => stored.dead_count()) == [4, 0]

  // These two copy every product, and so all that says which are live.
  is_compaction = each(true, false)
  if not is_compaction { model[9] = [8] }
  sound = copy Fs.files
  var refusals = 0
  for at in 0..sound["shop/pages-0"].size {
    Fs.files = copy sound
    Fs.files["shop/pages-0"][at] ^= 1 << (at % 8)
    (if is_compaction { compact() } else { put(["a"], [[9, 8]]) }) catch Damaged(_) {
      expect Fs.files["shop/manifest"] == sound["shop/manifest"]
      refusals += 1
      continue
    }

    // The damage was in an index, which is made again from the products.
    expect_store_holds(model)
  }

  expect 0 < refusals < sound["shop/pages-0"].size
}

test "a snapshot doesn't see later edits, and outlives its file" {
  store.create("shop", ["a"], 3)
  put(["a"], [[1, 5]])
  snapshot = Snapshot.open("shop")
  put(["a"], [[1, 6]])
  compact()
  expect snapshot.get(1) == [5]
}

test "compaction removes the older pages files, and nothing else" {
  store.create("shop", ["a"], 3)
  put(["a"], [[1, 5]])
  compact()
  for name in ["pages-0", "pages-00", "pages-2", "notes"] { Fs.files["shop/{name}"] = [1] }
  compact()
  expect io.list_names("shop") == ["manifest", "notes", "pages-00", "pages-2"]
}

test "a compaction that runs out of room gives the room back" {
  store.create("shop", ["a"], 3)
  put(["a"], List.filled_by(20, id => [id, id].list()))
  Fs.free_bytes = 50
  expect compact() fails io.Error { reason: :full, .. }
  expect io.list_names("shop") == ["manifest", "pages-0"]
}

test "a load that runs out of room leaves enough for a put" {
  store.create("shop", ["a"], 3)
  put(["a"], List.filled_by(400, id => [id, id].list()))
  Fs.free_bytes = 500
  expect put(["a"], List.filled_by(40, id => [id, -id].list())) fails io.Error { reason: :full, .. }
  expect put(["a"], [[1, 7]]) succeeds
}

// Each of these saves a store of 60 products in a different way.
table Way          | edited: Size {
  in_the_manifest  | 1
  in_a_new_segment | 5
  in_a_new_file    | 30
}

fn edit_by(way: Way) {
  put(["a"], List.filled_by(way.edited, id => [id, -1].list()))
}

fn with_sixty_products() {
  store.create("shop", ["a"], 3)
  put(["a"], List.filled_by(60, id => [id, id].list()))
}

test "wherever an edit runs out of room, it leaves the files as they were" {
  with_sixty_products()
  if each(false, true) { link_copy() }
  (way, before) = (each(Way.all), copy Fs.files)
  var room = 0
  loop {
    Fs.free_bytes = room
    edit_by(way) catch io.Error { reason: :full, .. } {
      expect Fs.files == before
      room += 1
      continue
    }

    break
  }

  expect room > 0 and Snapshot.open("shop").get(0) == [-1]
}

test "a file that an interrupted compaction left is removed without another" {
  store.create("shop", ["a"], 3)
  put(["a"], [[1, 5]])
  compact()
  Fs.files["shop/pages-0"] = [1]
  var editor = Editor.open("shop")
  editor.reclaim_space()
  expect io.list_names("shop") == ["manifest", "pages-1"]
}

fn metadata_of(name: Str) -> unix.Metadata {
  file_details.metadata("shop/{name}", follow: true) else panic("the store has that file")
}

test "a private store is still private after a compaction" {
  with_sixty_products()
  for name in io.list_names("shop") { file_details.chmod("shop/{name}", 0o600) }
  compact()
  expect metadata_of("manifest").mode == 0o600 and metadata_of("pages-1").mode == 0o600
}

// Does what `cp -al shop copy` does.
fn link_copy() {
  io.make_folders("copy")
  for name in io.list_names("shop") { file_details.make_hard_link("shop/{name}", "copy/{name}") }
}

test "after a linked copy, only the first edit needs a new file" {
  store.create("shop", ["a"], 3)
  put(["a"], List.filled_by(400, id => [id, id].list()))
  link_copy()
  edit_by(each(Way.in_the_manifest, Way.in_a_new_segment))
  own = metadata_of("pages-1")
  edit_by(each(Way.in_the_manifest, Way.in_a_new_segment))
  expect Snapshot.open("shop").manifest.generation == 1 and own.is_same_file(metadata_of("pages-1"))
}

test "no edit changes who may use the store's files" {
  with_sixty_products()
  (mode, user, group) = (each(0o600, 0o664), each(0, 1000), each(0, 50))
  for name in io.list_names("shop") {
    file_details.chown("shop/{name}", user, group)
    file_details.chmod("shop/{name}", mode)
  }

  if each(false, true) { link_copy() }
  Fs.default_umask = each(0, 0o077)
  if each(false, true) { Fs.files["shop/pages-1"] = [1] }  // An edit that was killed left this.
  edit_by(each(Way.all))
  for name in ["manifest", pages_name(Snapshot.open("shop").manifest.generation)] {
    file = metadata_of(name)
    expect (file.mode, file.user, file.group) == (mode, user, group)
  }
}
