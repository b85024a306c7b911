// Opens a store for reading.
part snapshot/gathering, proofs/snapshot

import io
import ./catalog { Catalog, Cell, Product, has_cell, id_cell, unstated_catalog }
import ./index { default_page_entries }
import ./legacy
import ./manifest { Contents, Decoded }
import ./packed { Packed }
import ./page_file { Damaged, Reader }
import ./refusal { Refusal }
import ./rows { Rows, are_distinct, is_rising }
import ./scores { Id }
import ./store { is_at, pages_name }

// The store as it was at one moment. Later edits don't show in it, and don't wait for it.
//
// If it's in the legacy format, it has no segments and all of its products count as recent.
pub type Snapshot {
  pub manifest: Contents,
  pub reader: Reader,
  pub legacy: legacy.Manifest? = none,
}

pub fn Snapshot.open(path: Path) -> Snapshot {
  folder = io.Folder.open_to_read(path) catch io.Error { reason: :missing, .. } {
    fail Refusal.not_a_store
  }

  Snapshot.of(folder, path)
}

// `path` is what the folder was opened by. If that has been switched, the folder may be in the
// middle of being removed, so a file that it lacks says nothing about the store that's there now.
pub fn Snapshot.of(folder: io.Folder, path: Path) -> Snapshot {
  read_snapshot(folder) catch e {
    if not is_at(folder, path) { fail io.error(path, :changed) }
    fail e
  }
}

fn read_snapshot(folder: io.Folder) -> Snapshot {
  var current = read_manifest(folder)
  loop {
    name = pages_name(current.generation())
    reader = Reader.open(folder, name) catch io.Error { reason: :missing, .. } {
      // A compaction may have moved the store to a new file since the manifest was read.
      latest = read_manifest(folder)
      if latest.generation() == current.generation() {
        fail Damaged { detail: "{name} is missing" }
      }

      current = latest
      continue
    }

    return match take current {
      :current(manifest) => Snapshot { manifest, reader }
      :legacy(trees) => Snapshot { manifest: converted(trees, reader), reader, legacy: trees }
    }
  }
}

fn converted(trees: legacy.Manifest, reader: Reader) -> Contents {
  is_default = trees.page_entries == legacy.default_page_entries
  Contents {
    measures: trees.measures.map(measure => measure.name),
    page_entries: if is_default { default_page_entries } else { trees.page_entries },
    recent: trees.read_products(reader),
    generation: trees.generation,
    size: trees.size,
  }
}

fn read_manifest(folder: io.Folder) -> Decoded {
  data = folder.read("manifest") catch io.Error { reason: :missing, .. } {
    fail Refusal.not_a_store
  }

  manifest.decode(data)
}

// Returns each named measure's position in a product's row.
pub fn Snapshot.columns_of(self, names: [Text]) -> List<Int> {
  claim if succeeds {
    result.size == names.size and are_distinct(result, @manifest.measures.size)
  }

  claim if succeeds {
    every at, column in result { @manifest.measures.find(names[at]) == column }
  }

  var columns = List<Int>()
  for name in names {
    column = @manifest.measures.find(name) else fail Refusal.unknown_measure(name)
    if columns.has(column) { fail Refusal.repeated_measure(name) }
    columns.push(column)
  }

  columns
}
