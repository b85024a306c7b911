// What the claims suppose of a snapshot's reads. That real reads are like this is only tested.
part of snapshot

pub spec fn Snapshot.are_gets_true(self, catalog: Catalog) -> Bool {
  every Snapshot.get_all(_, ids) returned found { @is_true_get(catalog, ids, found) }
}

// What `get_all` has to return: just the live products that have these identifiers.
pub spec fn Snapshot.is_true_get(self, catalog: Catalog, ids: Set<Id>, found: Rows) -> Bool {
  end = @manifest.segments.size
  found.is_sound(@manifest.measures.size)
    and (every row in 0..found.ids.size {
      ids.has(found.ids.number(row))
        and (is_live_in(catalog.recent, found, row)
          or any at in 0..end { is_live_in(catalog.segment(at), found, row) })
    })
    and are_all_found(catalog.recent, ids, found)
    and every at in 0..end { are_all_found(catalog.segment(at), ids, found) }
}

spec fn is_live_in(products: [Product], found: Rows, row: Int) -> Bool {
  any product in products { product.is_live and found.is_product(row, product) }
}

spec fn are_all_found(products: [Product], ids: Set<Id>, found: Rows) -> Bool {
  every product in products {
    not (product.is_live and ids.has(product.id))
      or any row in 0..found.ids.size { found.is_product(row, product) }
  }
}

// The catalog has each product in one place. The recent products agree with it, and so has every
// segment that's been read so far.
pub spec fn Snapshot.are_gathers_true(self, catalog: Catalog) -> Bool {
  width = @manifest.measures.size
  catalog.has_each_once(@manifest.segments.size)
    and is_true_read(catalog.recent, @manifest.recent, [], width)
    and every Snapshot.read_segment(_, at) returned got {
      is_true_read(catalog.segment(at), got.0, got.1, width)
    }
}

// The rows are these products, and `dead` lists just the ones that aren't live.
pub spec fn is_true_read(products: [Product], rows: Rows, dead: [Int], width: Int) -> Bool {
  rows.is_sound(width)
    and rows.holds(products)
    and is_rising(dead)
    and every row, product in products { dead.has(row) != product.is_live }
}

proof fn read_cells(products: [Product], rows: Rows, dead: [Int], width: Int, cell: Cell) {
  claim if is_true_read(products, rows, dead, width) {
    rows.has_kept(dead, cell) == has_cell(products, [], cell)
  }
}
