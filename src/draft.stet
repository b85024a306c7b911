// What a manifest will say once an edit is saved. An edit takes the products that it touches out of
// their segments, and changes them as recent ones.
//
// As in a query, `catalog` is what the store is supposed to have held before, and `is_faithful`
// says that every read has agreed with that. Neither is ever worked out.
import ./catalog { Catalog, Cell, Product, has_cell, id_cell }
import ./manifest { Contents }
import ./packed { Packed }
import ./page_file { Reader }
import ./rows { Rows, are_distinct, is_change, is_changed }
import ./scores { Id }
import ./snapshot { Snapshot }

pub type Draft {
  pub readonly next: Contents,
  catalog: ProofOnly<Catalog>,
  pub readonly is_faithful: ProofOnly<Bool>,
}
  // No product is live in two places.
  claim if @is_faithful {
    @next.recent.is_sound(@width()) and @catalog.has_each_once(@next.segments.size)
  }
  claim every at in 0..@next.segments.size {
    every id: Id {
      not (@is_faithful and @keeps(at, id_cell(id)) and @next.recent.has(id_cell(id)))
    }
  }
  // Only a false read clears the flag.
  claim every method {
    if old @is_faithful and are_finds_true() { @is_faithful }
  }

pub spec fn Draft.width(self) -> Int { @next.measures.size }

// Whether a product that's still live in this segment has the cell.
spec fn Draft.keeps(self, at: Int, cell: Cell) -> Bool {
  @next.segments.get(at) is some(stored) and has_cell(@catalog.segment(at), stored.newly_dead, cell)
}

// Whether a live product has the cell.
pub spec fn Draft.has(self, cell: Cell) -> Bool {
  @next.recent.has(cell) or any at in 0..@next.segments.size { @keeps(at, cell) }
}

// Whether its segments are the first of these, unchanged but for their newly dead rows.
pub spec fn Draft.has_segments_of(self, manifest: Contents) -> Bool {
  every at, stored in @next.segments {
    manifest.segments.get(at) is some(other)
      and stored.has_pages_of(other)
      and stored.dead == other.dead
  }
}

// Every search of a segment so far has agreed with the catalog.
spec fn are_finds_true() -> Bool {
  every Draft.find_live(draft, _, at, ids) returned found {
    draft.next.segments.get(at) is some(stored)
      and found.0.is_sound(draft.width())
      and is_true_find(draft.catalog.segment(at), stored.newly_dead, ids, found.0, found.1)
  }
}

// All that an edit has read so far has agreed with the catalog. Each edit claims that its draft is
// then faithful, so a slip that cleared the flag can't leave the other claims empty.
pub spec fn are_edit_reads_true(snapshot: Snapshot, catalog: Catalog) -> Bool {
  snapshot.are_gathers_true(catalog)
    and lists_no_live_row(snapshot.manifest, catalog)
    and are_finds_true()
}

spec fn Draft.continues(self, before: Draft) -> Bool {
  @catalog == before.catalog
    and @next.measures == before.next.measures
    and @next.segments.size == before.next.segments.size
    and @has_segments_of(before.next)
    and (before.is_faithful or not @is_faithful)
}

// Starts with the store's products as they are. It keeps the oldest `kept` segments, and those of
// the others become recent.
pub fn Draft.new(snapshot: Snapshot, kept: Size, catalog: ProofOnly<Catalog>) -> Draft {
  require kept <= snapshot.manifest.segments.size
  claim if succeeds and are_edit_reads_true(snapshot, catalog) { result.is_faithful }
  claim if succeeds {
    result.next.measures == snapshot.manifest.measures and result.has_segments_of(snapshot.manifest)
  }

  claim every cell: Cell {
    if succeeds and result.is_faithful {
      result.has(cell) == catalog.has(0, snapshot.manifest.segments.size, cell)
    }
  }

  current = snapshot.manifest
  (recent, is_gathered) = snapshot.gather(kept, catalog)
  next = Contents {
    measures: copy current.measures,
    page_entries: current.page_entries,
    segments: copy current.segments[..kept],
    recent,
    generation: current.generation,
    size: current.size,
  }

  Draft {
    next,
    catalog,
    is_faithful: proof_only(is_gathered and lists_no_live_row(current, catalog)),
  }
}

spec fn lists_no_live_row(manifest: Contents, catalog: Catalog) -> Bool {
  every at, stored in manifest.segments {
    every row, product in catalog.segment(at) {
      not (product.is_live and stored.newly_dead.has(row))
    }
  }
}

pub fn Draft.into_contents(take self) -> Contents { take @next }

// Sets these columns of each product in `changes`. Unless that's all of them, it fails with
// UnknownId for a product that's new.
pub fn Draft.put(edit self, reader: Reader, columns: [Int], take changes: Rows) {
  require changes.is_well_formed(columns.size)
  proved require are_distinct(columns, @width())
  spec given = old changes
  claim @continues(old self)
  claim every cell: Cell {
    if succeeds and @is_faithful and 0 <= cell.column < @width() {
      @has(cell)
        == if is_changed(columns, given, cell) {
          is_change(columns, given, cell)
        } else {
          (old self).has(cell)
        }
    }
  }

  @take_out(reader, changes.ids)
  if @unnamed_column(columns) is none {
    @next.recent = @next.recent.merged([], changes.arranged(columns, @next.measures.size))
  } else {
    @next.recent.update(columns, changes)
  }
}

// Returns the first column that isn't one of these.
pub fn Draft.unnamed_column(self, columns: [Int]) -> Int? {
  claim if result is none {
    every column in 0..@width() { columns.has(column) }
  }

  for column in 0..@next.measures.size {
    if not columns.has(column) { return column }
  }

  none
}

// Returns how many of the products were there.
pub fn Draft.remove(edit self, reader: Reader, ids: [Id]) -> Size {
  claim @continues(old self)
  claim every cell: Cell {
    if succeeds and @is_faithful {
      @has(cell) == ((old self).has(cell) and not ids.has(cell.id))
    }
  }

  unwanted = Set.of(ids)
  @take_out(reader, Packed.of_list(unwanted.keys().sorted()))
  prove every at in 0..@next.segments.size {
    every cell: Cell { not (@is_faithful and @keeps(at, cell) and ids.has(cell.id)) }
  }

  rows = @next.recent.rows_of(unwanted)
  @next.recent = @next.recent.merged(rows, Rows.empty(@next.measures.size))
  rows.size
}

// Makes the products that have these rising identifiers recent.
fn Draft.take_out(edit self, reader: Reader, ids: Packed) {
  claim @continues(old self)
  claim every cell: Cell {
    if @is_faithful { @has(cell) == (old self).has(cell) }
  }

  claim every at in 0..@next.segments.size {
    every cell: Cell {
      not (succeeds and @is_faithful and @keeps(at, cell) and ids.has(cell.id))
    }
  }

  for at in 0..@next.segments.size { @take_out_of(reader, at, ids) }
}

fn Draft.take_out_of(edit self, reader: Reader, at: Int, ids: Packed) {
  require 0 <= at < @next.segments.size
  spec before = old self
  claim @continues(before)
  claim every cell: Cell {
    if @is_faithful { @has(cell) == before.has(cell) }
  }

  claim every cell: Cell {
    not (succeeds and @is_faithful and @keeps(at, cell) and ids.has(cell.id))
  }

  claim every other in 0..@next.segments.size {
    other == at or @next.segments[other] == before.next.segments[other]
  }

  (found, rows) = @find_live(reader, at, ids)
  spec products = @catalog.segment(at)
  spec dead = @next.segments[at].newly_dead
  is_faithful: ProofOnly<Bool> = proof_only(
    @is_faithful and found.is_sound(@width()) and is_true_find(products, dead, ids, found, rows)
  )
  prove every cell: Cell {
    if is_faithful {
      found.has(cell) == (before.keeps(at, cell) and ids.has(cell.id))
    }
  } by {
    found_cells(products, dead, ids, found, rows, cell)
  }

  // No product that was found is recent already, so the merge replaces nothing.
  prove every cell: Cell {
    if before.keeps(at, cell) { before.keeps(at, id_cell(cell.id)) }
  }

  prove every cell: Cell {
    if before.next.recent.has(cell) { before.next.recent.has(id_cell(cell.id)) }
  }

  prove every id: Id { found.has_id(id) == found.has(id_cell(id)) }
  prove every cell: Cell {
    if is_faithful and before.next.recent.has(cell) { not found.has_id(cell.id) }
  }

  @next.segments[at].list_as_dead(rows)
  prove every cell: Cell {
    if is_faithful {
      has_cell(products, @next.segments[at].newly_dead, cell)
        == (before.keeps(at, cell) and not ids.has(cell.id))
    }
  }

  spec taken = found
  @next.recent = @next.recent.merged([], found)
  prove every cell: Cell {
    if is_faithful {
      @next.recent.has(cell) == (taken.has(cell) or before.next.recent.has(cell))
    }
  }

  @is_faithful = is_faithful
}

// This is here for `are_finds_true`, which has to compare each result with the catalog. A claim
// only sees a call's arguments, and a segment doesn't know its place in that.
fn Draft.find_live(self, reader: Reader, at: Int, ids: Packed) -> (Rows, List<Int>) {
  @next.segments[at].find_live(reader, ids)
}

// What `Segment.find_live` has to return: just the rows that are live and wanted, and their
// products.
pub spec fn is_true_find(
  products: [Product],
  newly_dead: [Int],
  ids: Packed,
  found: Rows,
  rows: [Int],
) -> Bool {
  found.ids.size == rows.size
    and (every at, row in rows {
      products.get(row) is some(product) and found.is_product(at, product)
    })
    and every row, product in products {
      rows.has(row) == (product.is_live and not newly_dead.has(row) and ids.has(product.id))
    }
}

proof fn found_cells(
  products: [Product],
  dead: [Int],
  ids: Packed,
  found: Rows,
  rows: [Int],
  cell: Cell,
) {
  claim if is_true_find(products, dead, ids, found, rows) {
    found.has(cell) == (has_cell(products, dead, cell) and ids.has(cell.id))
  }
}
