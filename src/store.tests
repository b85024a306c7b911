import random
import system { FakeDisk }
import ./samples { any_edited_store, any_pins }

with Fs, Disk, FileInfo, FileControl = FakeDisk.new()

test "a new store has its measures and no products" {
  create("shop", ["rating", "discount"], 3)
  snapshot = Snapshot.open("shop")
  expect snapshot.get(1) is none
  expect snapshot.columns_of(["discount", "rating"]) == [1, 0]
  expect snapshot.columns_of(["price"]) fails Refusal.unknown_measure("price")
  expect snapshot.columns_of(["rating", "rating"]) fails Refusal.repeated_measure("rating")
}

test "measures need distinct, plain names" {
  expect create("shop", ["a", "a"], 3) fails Refusal.repeated_measure("a")
  expect create("shop", ["a b"], 3) fails Refusal.bad_measure_name("a b")
  expect Snapshot.open("shop") fails Refusal.not_a_store
}

test "creating a store never replaces anything" {
  name = each("manifest", "pages-0", "notes.txt")
  Fs.files["shop/{name}"] = [1]
  expect create("shop", ["a"], 3) fails Refusal.folder_in_use
}

test "a store without its pages is damaged" {
  create("shop", ["a"], 3)
  io.remove("shop/pages-0")
  expect Snapshot.open("shop") fails Damaged { detail: "pages-0 is missing" }
}

test "getting several products gives the latest values of those that are there" (seed: u64) {
  var rng = random.new(seed)
  width = [1, 3, 9][rng.below(3)]
  (shop, lines) = any_edited_store(edit rng, width, 1000)
  for count in [1, 5, 2000] {
    ids = Set.of(any_pins(edit rng, lines.map(line => line[0]), count))
    expect shop.get_all(ids).lines() == lines.filter(line => ids.has(line[0])).sorted()
  }
}

fn products_of(rows: Rows, dead: [Int]) -> List<Product> {
  List.filled_by(rows.size(), row => {
    Product { id: rows.ids.get(row), values: rows.values_at(row), is_live: not dead.has(row) }
  })
}

// This is the very condition of `are_gets_true`, so the proofs about pins apply to real stores.
test "getting several products is faithful to those in the segments" (seed: u64) {
  var rng = random.new(seed)
  (shop, lines) = any_edited_store(edit rng, 2, 1000)
  catalog = Catalog {
    recent: products_of(shop.manifest.recent, []),
    segments: List.filled_by(shop.manifest.segments.size, at => {
      (rows, dead) = shop.read_segment(at)
      products_of(rows, dead)
    }),
  }

  ids = Set.of(
    any_pins(edit rng, lines.map(line => line[0]), 30) + [shop.manifest.recent.ids.get(0)]
  )
  found = shop.get_all(ids)
  claim shop.is_true_get(catalog, ids, found)
}
