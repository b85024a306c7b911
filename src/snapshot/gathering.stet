// Gathers products from a snapshot's segments and from its recent ones.
part of snapshot

// Returns the product's value of each measure.
pub fn Snapshot.get(self, id: Id) -> List<Int>? {
  if @manifest.recent.ids.find(id) is some(row) { return @manifest.recent.values_at(row) }
  for stored in @manifest.segments {
    (found, _) = stored.find_live(@reader, Packed.of_list([id]))
    if found.size() > 0 { return found.values_at(0) }
  }

  none
}

// Returns the products that have these identifiers. A segment's dead rows are only read once.
pub fn Snapshot.get_all(self, ids: Set<Id>) -> Rows {
  (recent, width) = (@manifest.recent, @manifest.measures.size)
  if ids.is_empty() { return Rows.empty(width) }
  var lines = ids.filter_map(id => recent.line_at(try recent.ids.find(id)))
  rising = Packed.of_list(ids.keys().sorted())
  for stored in @manifest.segments { lines.append(stored.find_live(@reader, rising).0.lines()) }
  Rows.of_lines(width, lines)
}

// Returns the recent products, and the live ones of the segments from `first` on.
pub fn Snapshot.products_from(self, first: Int) -> Rows { @gather(first, unstated_catalog()).0 }

// Does the same, and says whether all that it read agreed with the catalog.
pub fn Snapshot.gather(self, first: Int, catalog: ProofOnly<Catalog>) -> (Rows, ProofOnly<Bool>) {
  require 0 <= first <= @manifest.segments.size
  spec end = @manifest.segments.size
  spec width = @manifest.measures.size
  claim if succeeds and @are_gathers_true(catalog) { result.1 }
  claim if succeeds and result.1 { result.0.is_sound(width) and catalog.has_each_once(end) }
  claim every cell: Cell {
    if succeeds and result.1 { result.0.has(cell) == catalog.has(first, end, cell) }
  }

  var rows = copy @manifest.recent
  var is_faithful: ProofOnly<Bool> =
    proof_only(catalog.has_each_once(end) and is_true_read(catalog.recent, rows, [], width))
  prove every cell: Cell {
    if is_faithful { rows.has(cell) == has_cell(catalog.recent, [], cell) }
  } by {
    read_cells(catalog.recent, rows, [], width, cell)
  }

  for at in reverse first..@manifest.segments.size {
    invariant if @are_gathers_true(catalog) { is_faithful }
    invariant if is_faithful { rows.is_sound(width) and catalog.has_each_once(end) }
    invariant every cell: Cell {
      if is_faithful { rows.has(cell) == catalog.has(at, end, cell) }
    }

    (older, dead) = @read_segment(at)
    spec products = catalog.segment(at)
    is_faithful = proof_only(is_faithful and is_true_read(products, older, dead, width))
    prove every cell: Cell {
      if is_faithful { older.has_kept(dead, cell) == has_cell(products, [], cell) }
    }

    // No product that's live here is in a newer place too, so the merge replaces nothing.
    prove every id: Id { rows.has_id(id) == rows.has(id_cell(id)) }
    prove every cell: Cell {
      if has_cell(products, [], cell) { has_cell(products, [], id_cell(cell.id)) }
    }

    prove every cell: Cell {
      if is_faithful and has_cell(products, [], cell) { not rows.has_id(cell.id) }
    }

    rows = older.merged(dead, rows)
  }

  (rows, is_faithful)
}

// Returns all of a segment's rows, and lists those that are dead.
fn Snapshot.read_segment(self, at: Int) -> (Rows, List<Int>) {
  stored = @manifest.segments[at]
  (stored.products.read_all(@reader), stored.dead_rows(@reader).list())
}
