import random
import system { FakeDisk }
import ./samples { any_edited_store, any_pins }

with Fs, Disk, FileInfo, FileControl = FakeDisk.new()

test "a store without its pages is damaged" {
  store.create("shop", ["a"], 3)
  io.remove("shop/pages-0")
  expect Snapshot.open("shop") fails Damaged { detail: "pages-0 is missing" }
}

test "getting several products gives the latest values of those that are there" (seed: u64) {
  var rng = random.new(seed)
  width = [1, 3, 9][rng.below(3)]
  (shop, lines) = any_edited_store(edit rng, width, 1000)
  for count in [1, 5, 2000] {
    ids = Set.of(any_pins(edit rng, lines.map(line => line[0]), count))
    expect shop.get_all(ids).lines() == lines.filter(line => ids.has(line[0])).sorted()
  }
}

fn products_of(rows: Rows, dead: [Int]) -> List<Product> {
  List.filled_by(rows.size(), row => {
    Product { id: rows.ids.get(row), values: rows.values_at(row), is_live: not dead.has(row) }
  })
}

// This is the very condition of `are_gets_true`, so the proofs about pins apply to real stores.
test "getting several products is faithful to those in the segments" (seed: u64) {
  var rng = random.new(seed)
  (shop, lines) = any_edited_store(edit rng, 2, 1000)
  catalog = Catalog {
    recent: products_of(shop.manifest.recent, []),
    segments: List.filled_by(shop.manifest.segments.size, at => {
      (rows, dead) = shop.read_segment(at)
      products_of(rows, dead)
    }),
  }

  ids = Set.of(
    any_pins(edit rng, lines.map(line => line[0]), 30) + [shop.manifest.recent.ids.get(0)]
  )
  found = shop.get_all(ids)
  claim shop.is_true_get(catalog, ids, found)
}
