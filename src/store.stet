// A store is a folder with a manifest and a file of pages. This module creates one and reads it.
import file_trees
import io
import ./manifest { Manifest, Measure, is_measure_name }
import ./page_file { Damaged }
import ./pages { Key, Reader }
import ./scores { Id }
import ./tree { PageEntries }

// A request that doesn't fit the store. Nothing was changed.
pub type Refusal =
  | not_a_store
  | folder_in_use
  | bad_measure_name(Text)
  | unknown_measure(Text)
  | repeated_measure(Text)
  | incomplete_product(id: Id, measure: Text)
  | unknown_product(Id)

pub fn pages_name(generation: Size) -> Text { "pages-{generation}" }

// Returns none unless the file is a pages file.
pub fn generation_of(name: Str) -> Size? {
  generation = try Size.of(try (try name.strip_prefix("pages-")).to_int())
  if pages_name(generation) == name { generation } else { none }
}

// The tree of products is ordered by identifier alone.
pub fn product_key(id: Id) -> Key { Key { value: 0, id } }

pub fn create(folder: Path, names: [Text], page_entries: PageEntries) {
  for at, name in names {
    if not is_measure_name(name) { fail Refusal.bad_measure_name(name) }
    if names[..at].has(name) { fail Refusal.repeated_measure(name) }
  }

  io.make_folders(folder)
  _lock = io.lock("{folder}/")
  if not io.list(folder).all(entry => is_left_by_create(entry.name, entry.stat.size)) {
    fail Refusal.folder_in_use
  }

  io.save("{folder}/{pages_name(0)}", [])
  measures = names.map(name => Measure { name })
  io.save("{folder}/manifest", Manifest { measures, page_entries }.encode())
}

fn is_left_by_create(name: Str, size: Size) -> Bool {
  file_trees.is_unfinished(name) or (name == pages_name(0) and size == 0)
}

// The store as it was at one moment. Later edits don't show in it, and don't wait for it.
pub type Snapshot { pub manifest: Manifest, pub reader: Reader }

pub fn Snapshot.open(folder: Path) -> Snapshot {
  var current = read_manifest(folder)
  loop {
    name = pages_name(current.generation)
    reader = Reader.open("{folder}/{name}") catch io.Error { reason: :missing, .. } {
      // A compaction may have moved the store to a new file since the manifest was read.
      latest = read_manifest(folder)
      if latest.generation == current.generation { fail Damaged { detail: "{name} is missing" } }
      current = latest
      continue
    }

    return Snapshot { manifest: current, reader }
  }
}

fn read_manifest(folder: Path) -> Manifest {
  data = io.read("{folder}/manifest") catch io.Error { reason: :missing, .. } {
    fail Refusal.not_a_store
  }

  manifest.decode(data)
}

// Returns each named measure's position in a product's row.
pub fn Snapshot.columns_of(self, names: [Text]) -> List<Int> {
  var columns = List<Int>()
  for name in names {
    column = @manifest.measures.find_where(measure => measure.name == name)
      else fail Refusal.unknown_measure(name)
    if columns.has(column) { fail Refusal.repeated_measure(name) }
    columns.push(column)
  }

  columns
}

// Returns the product's value of each measure.
pub fn Snapshot.get(edit self, id: Id) -> List<Int>? {
  @manifest.products.get(edit @reader, product_key(id))
}
