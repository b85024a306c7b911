// A store is a folder with a manifest and a file of pages. This module creates one and reads it.
import file_trees
import io
import ./index { PageEntries, default_page_entries }
import ./legacy
import ./manifest { Decoded, Contents, is_measure_name }
import ./packed { Packed }
import ./page_file { Damaged, Reader }
import ./rows { Rows }
import ./scores { Id }

// A request that doesn't fit the store. Nothing was changed.
pub type Refusal =
  | not_a_store
  | folder_in_use
  | bad_measure_name(Text)
  | unknown_measure(Text)
  | repeated_measure(Text)
  | incomplete_product(id: Id, measure: Text)
  | unknown_product(Id)

pub fn pages_name(generation: Size) -> Text { "pages-{generation}" }

// Returns none unless the file is a pages file.
pub fn generation_of(name: Str) -> Size? {
  generation = try Size.of(try (try name.strip_prefix("pages-")).to_int())
  if pages_name(generation) == name { generation } else { none }
}

pub fn create(folder: Path, names: [Text], page_entries: PageEntries) {
  for at, name in names {
    if not is_measure_name(name) { fail Refusal.bad_measure_name(name) }
    if names[..at].has(name) { fail Refusal.repeated_measure(name) }
  }

  io.make_folders(folder)
  _lock = io.lock("{folder}/")
  if not io.list(folder).all(entry => is_left_by_create(entry.name, entry.stat.size)) {
    fail Refusal.folder_in_use
  }

  io.save("{folder}/{pages_name(0)}", [])
  io.save("{folder}/manifest", Contents.new(names, page_entries).encode())
}

fn is_left_by_create(name: Str, size: Size) -> Bool {
  file_trees.is_unfinished(name) or (name == pages_name(0) and size == 0)
}

// The store as it was at one moment. Later edits don't show in it, and don't wait for it.
//
// If it's in the legacy format, it has no segments and all of its products count as recent.
pub type Snapshot {
  pub manifest: Contents,
  pub reader: Reader,
  pub legacy: legacy.Manifest? = none,
}

pub fn Snapshot.open(folder: Path) -> Snapshot {
  var current = read_manifest(folder)
  loop {
    name = pages_name(current.generation())
    reader = Reader.open("{folder}/{name}") catch io.Error { reason: :missing, .. } {
      // A compaction may have moved the store to a new file since the manifest was read.
      latest = read_manifest(folder)
      if latest.generation() == current.generation() {
        fail Damaged { detail: "{name} is missing" }
      }

      current = latest
      continue
    }

    return match take current {
      :current(manifest) => Snapshot { manifest, reader }
      :legacy(trees) => Snapshot { manifest: converted(trees, reader), reader, legacy: trees }
    }
  }
}

fn converted(trees: legacy.Manifest, reader: Reader) -> Contents {
  is_default = trees.page_entries == legacy.default_page_entries
  Contents {
    measures: trees.measures.map(measure => measure.name),
    page_entries: if is_default { default_page_entries } else { trees.page_entries },
    recent: trees.read_products(reader),
    generation: trees.generation,
    size: trees.size,
  }
}

fn read_manifest(folder: Path) -> Decoded {
  data = io.read("{folder}/manifest") catch io.Error { reason: :missing, .. } {
    fail Refusal.not_a_store
  }

  manifest.decode(data)
}

// Returns each named measure's position in a product's row.
pub fn Snapshot.columns_of(self, names: [Text]) -> List<Int> {
  claim if succeeds { result.size == names.size }
  claim if succeeds {
    every at, column in result { @manifest.measures.find(names[at]) == column }
  }

  var columns = List<Int>()
  for name in names {
    column = @manifest.measures.find(name) else fail Refusal.unknown_measure(name)
    if columns.has(column) { fail Refusal.repeated_measure(name) }
    columns.push(column)
  }

  columns
}

// Returns the product's value of each measure.
pub fn Snapshot.get(self, id: Id) -> List<Int>? {
  if @manifest.recent.ids.find(id) is some(row) { return @manifest.recent.values_at(row) }
  for stored in @manifest.segments {
    (found, _) = stored.find_live(@reader, Packed.of_list([id]))
    if found.size() > 0 { return found.values_at(0) }
  }

  none
}

// Returns the recent products, and the live ones of the segments from `first` on.
pub fn Snapshot.products_from(self, first: Int) -> Rows {
  var rows = copy @manifest.recent
  for stored in reverse @manifest.segments[first..] {
    rows = stored.products.read_all(@reader).merged(stored.dead_rows(@reader).list(), rows)
  }

  rows
}
