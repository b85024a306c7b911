// A store is a folder with a manifest and a file of pages. This module creates one and reads it.
//
// A command opens the folder once and finds each file in it, so it keeps to one store even if
// that's moved, or its path is switched to another.
import file_trees
import io
import ./catalog { Catalog, Cell, Product, has_cell, id_cell, unstated_catalog }
import ./index { PageEntries, default_page_entries }
import ./legacy
import ./manifest { Decoded, Contents, is_measure_name }
import ./packed { Packed }
import ./page_file { Damaged, Reader }
import ./refusal { Refusal }
import ./rows { Rows, are_distinct, is_rising }
import ./scores { Id }

pub fn pages_name(generation: Size) -> Text { "pages-{generation}" }

// Returns none unless the file is a pages file.
pub fn generation_of(name: Str) -> Size? {
  generation = try Size.of(try (try name.strip_prefix("pages-")).to_int())
  if pages_name(generation) == name { generation } else { none }
}

pub fn create(path: Path, names: [Text], page_entries: PageEntries) {
  for at, name in names {
    if not is_measure_name(name) { fail Refusal.bad_measure_name(name) }
    if names[..at].has(name) { fail Refusal.repeated_measure(name) }
  }

  io.make_folders(path)
  (folder, _lock) = lock_folder(path)
  if not folder.list().all(entry => is_left_by_create(entry.name, entry.stat.size)) {
    fail Refusal.folder_in_use
  }

  folder.save(pages_name(0), [])
  folder.save("manifest", Contents.new(names, page_entries).encode())
}

fn is_left_by_create(name: Str, size: Size) -> Bool {
  file_trees.is_unfinished(name) or (name == pages_name(0) and size == 0)
}

// Waits until no other edit has the folder. If `path` is switched to another meanwhile, it waits
// for that one instead.
pub fn lock_folder(path: Path) -> (io.Folder, io.Lock) {
  loop {
    folder = io.Folder.open_to_edit(path) catch io.Error { reason: :missing, .. } {
      fail Refusal.not_a_store
    }

    lock = folder.lock()
    if is_at(folder, path) { return (folder, lock) }
  }
}

fn is_at(folder: io.Folder, path: Path) -> Bool {
  io.stat(path) is some(there) and folder.stat() is some(opened) and opened.is_same_file(there)
}

// The store as it was at one moment. Later edits don't show in it, and don't wait for it.
//
// If it's in the legacy format, it has no segments and all of its products count as recent.
pub type Snapshot {
  pub manifest: Contents,
  pub reader: Reader,
  pub legacy: legacy.Manifest? = none,
}

pub fn Snapshot.open(path: Path) -> Snapshot {
  folder = io.Folder.open_to_read(path) catch io.Error { reason: :missing, .. } {
    fail Refusal.not_a_store
  }

  Snapshot.of(folder, path)
}

// `path` is what the folder was opened by. If that has been switched, the folder may be in the
// middle of being removed, so a file that it lacks says nothing about the store that's there now.
pub fn Snapshot.of(folder: io.Folder, path: Path) -> Snapshot {
  read_snapshot(folder) catch e {
    if not is_at(folder, path) { fail io.error(path, :changed) }
    fail e
  }
}

fn read_snapshot(folder: io.Folder) -> Snapshot {
  var current = read_manifest(folder)
  loop {
    name = pages_name(current.generation())
    reader = Reader.open(folder, name) catch io.Error { reason: :missing, .. } {
      // A compaction may have moved the store to a new file since the manifest was read.
      latest = read_manifest(folder)
      if latest.generation() == current.generation() {
        fail Damaged { detail: "{name} is missing" }
      }

      current = latest
      continue
    }

    return match take current {
      :current(manifest) => Snapshot { manifest, reader }
      :legacy(trees) => Snapshot { manifest: converted(trees, reader), reader, legacy: trees }
    }
  }
}

fn converted(trees: legacy.Manifest, reader: Reader) -> Contents {
  is_default = trees.page_entries == legacy.default_page_entries
  Contents {
    measures: trees.measures.map(measure => measure.name),
    page_entries: if is_default { default_page_entries } else { trees.page_entries },
    recent: trees.read_products(reader),
    generation: trees.generation,
    size: trees.size,
  }
}

fn read_manifest(folder: io.Folder) -> Decoded {
  data = folder.read("manifest") catch io.Error { reason: :missing, .. } {
    fail Refusal.not_a_store
  }

  manifest.decode(data)
}

// Returns each named measure's position in a product's row.
pub fn Snapshot.columns_of(self, names: [Text]) -> List<Int> {
  claim if succeeds {
    result.size == names.size and are_distinct(result, @manifest.measures.size)
  }

  claim if succeeds {
    every at, column in result { @manifest.measures.find(names[at]) == column }
  }

  var columns = List<Int>()
  for name in names {
    column = @manifest.measures.find(name) else fail Refusal.unknown_measure(name)
    if columns.has(column) { fail Refusal.repeated_measure(name) }
    columns.push(column)
  }

  columns
}

// Returns the product's value of each measure.
pub fn Snapshot.get(self, id: Id) -> List<Int>? {
  if @manifest.recent.ids.find(id) is some(row) { return @manifest.recent.values_at(row) }
  for stored in @manifest.segments {
    (found, _) = stored.find_live(@reader, Packed.of_list([id]))
    if found.size() > 0 { return found.values_at(0) }
  }

  none
}

// Returns the products that have these identifiers. A segment's dead rows are only read once.
pub fn Snapshot.get_all(self, ids: Set<Id>) -> Rows {
  (recent, width) = (@manifest.recent, @manifest.measures.size)
  if ids.is_empty() { return Rows.empty(width) }
  var lines = ids.filter_map(id => recent.line_at(try recent.ids.find(id)))
  rising = Packed.of_list(ids.keys().sorted())
  for stored in @manifest.segments { lines.append(stored.find_live(@reader, rising).0.lines()) }
  Rows.of_lines(width, lines)
}

pub spec fn Snapshot.are_gets_true(self, catalog: Catalog) -> Bool {
  every Snapshot.get_all(_, ids) returned found { @is_true_get(catalog, ids, found) }
}

// What `get_all` has to return: just the live products that have these identifiers.
pub spec fn Snapshot.is_true_get(self, catalog: Catalog, ids: Set<Id>, found: Rows) -> Bool {
  end = @manifest.segments.size
  found.is_sound(@manifest.measures.size)
    and (every row in 0..found.ids.size {
      ids.has(found.ids.number(row))
        and (is_live_in(catalog.recent, found, row)
          or any at in 0..end { is_live_in(catalog.segment(at), found, row) })
    })
    and are_all_found(catalog.recent, ids, found)
    and every at in 0..end { are_all_found(catalog.segment(at), ids, found) }
}

pub spec fn is_live_in(products: [Product], found: Rows, row: Int) -> Bool {
  any product in products { product.is_live and found.is_product(row, product) }
}

pub spec fn are_all_found(products: [Product], ids: Set<Id>, found: Rows) -> Bool {
  every product in products {
    not (product.is_live and ids.has(product.id))
      or any row in 0..found.ids.size { found.is_product(row, product) }
  }
}

// Returns the recent products, and the live ones of the segments from `first` on.
pub fn Snapshot.products_from(self, first: Int) -> Rows { @gather(first, unstated_catalog()).0 }

// Does the same, and says whether all that it read agreed with the catalog.
pub fn Snapshot.gather(self, first: Int, catalog: ProofOnly<Catalog>) -> (Rows, ProofOnly<Bool>) {
  require 0 <= first <= @manifest.segments.size
  spec end = @manifest.segments.size
  spec width = @manifest.measures.size
  claim if succeeds and @are_gathers_true(catalog) { result.1 }
  claim if succeeds and result.1 { result.0.is_sound(width) and catalog.has_each_once(end) }
  claim every cell: Cell {
    if succeeds and result.1 { result.0.has(cell) == catalog.has(first, end, cell) }
  }

  var rows = copy @manifest.recent
  var is_faithful: ProofOnly<Bool> =
    proof_only(catalog.has_each_once(end) and is_true_read(catalog.recent, rows, [], width))
  prove every cell: Cell {
    if is_faithful { rows.has(cell) == has_cell(catalog.recent, [], cell) }
  } by {
    read_cells(catalog.recent, rows, [], width, cell)
  }

  for at in reverse first..@manifest.segments.size {
    invariant if @are_gathers_true(catalog) { is_faithful }
    invariant if is_faithful { rows.is_sound(width) and catalog.has_each_once(end) }
    invariant every cell: Cell {
      if is_faithful { rows.has(cell) == catalog.has(at, end, cell) }
    }

    (older, dead) = @read_segment(at)
    spec products = catalog.segment(at)
    is_faithful = proof_only(is_faithful and is_true_read(products, older, dead, width))
    prove every cell: Cell {
      if is_faithful { older.has_kept(dead, cell) == has_cell(products, [], cell) }
    }

    // No product that's live here is in a newer place too, so the merge replaces nothing.
    prove every id: Id { rows.has_id(id) == rows.has(id_cell(id)) }
    prove every cell: Cell {
      if has_cell(products, [], cell) { has_cell(products, [], id_cell(cell.id)) }
    }

    prove every cell: Cell {
      if is_faithful and has_cell(products, [], cell) { not rows.has_id(cell.id) }
    }

    rows = older.merged(dead, rows)
  }

  (rows, is_faithful)
}

// Returns all of a segment's rows, and lists those that are dead.
fn Snapshot.read_segment(self, at: Int) -> (Rows, List<Int>) {
  stored = @manifest.segments[at]
  (stored.products.read_all(@reader), stored.dead_rows(@reader).list())
}

// The catalog has each product in one place. The recent products agree with it, and so has every
// segment that's been read so far.
pub spec fn Snapshot.are_gathers_true(self, catalog: Catalog) -> Bool {
  width = @manifest.measures.size
  catalog.has_each_once(@manifest.segments.size)
    and is_true_read(catalog.recent, @manifest.recent, [], width)
    and every Snapshot.read_segment(_, at) returned got {
      is_true_read(catalog.segment(at), got.0, got.1, width)
    }
}

// The rows are these products, and `dead` lists just the ones that aren't live.
pub spec fn is_true_read(products: [Product], rows: Rows, dead: [Int], width: Int) -> Bool {
  rows.is_sound(width)
    and rows.holds(products)
    and is_rising(dead)
    and every row, product in products { dead.has(row) != product.is_live }
}

proof fn read_cells(products: [Product], rows: Rows, dead: [Int], width: Int, cell: Cell) {
  claim if is_true_read(products, rows, dead, width) {
    rows.has_kept(dead, cell) == has_cell(products, [], cell)
  }
}
