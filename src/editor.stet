// Changes a store. An edit adds pages for the products and for each index, syncs them, and then
// replaces the manifest. Until that last step nothing refers to the new pages.
import io
import ./manifest { Manifest }
import ./pages { Key, Writer }
import ./scores { Id }
import ./store { Refusal, Snapshot, generation_of, pages_name, product_key }
import ./tree { Builder, Change }

// New values for some of a product's measures.
pub data Row { id: Id, values: List<Int> }

// A product's values on each side of an edit, or none where it doesn't exist.
data Revision { id: Id, before: List<Int>?, after: List<Int>? }

// Other editors wait until this one is dropped.
pub unique type Editor { folder: Path, lock: io.Lock, snapshot: Snapshot }

pub fn Editor.open(folder: Path) -> Editor {
  lock = io.lock("{folder}/") catch io.Error { reason: :missing, .. } { fail Refusal.not_a_store }
  Editor { folder, lock, snapshot: Snapshot.open(folder) }
}

// Sets the named measures of each row's product, which is added if it's new. If rows repeat an
// identifier, the last one counts.
pub fn Editor.put(edit self, names: [Text], take rows: List<Row>) {
  require rows.all(row => row.values.size == names.size)

  columns = @snapshot.columns_of(names)
  width = @snapshot.manifest.measures.size
  unnamed = @snapshot.manifest.measures.first_where(measure => not names.has(measure.name))?.name
  rows.sort_by_int(row => row.id)

  var revisions = List<Revision>()
  for at, row in rows {
    if rows.get(at + 1)?.id == row.id { continue }
    before = @snapshot.get(row.id)
    if before is none and unnamed is some(name) { fail Refusal.incomplete_product(row.id, name) }

    var after = copy before else List.filled(width, 0)
    for position, column in columns { after[column] = row.values[position] }
    revisions.push(Revision { id: row.id, before, after })
  }

  @apply(revisions)
}

// Returns how many of the products were there.
pub fn Editor.remove(edit self, ids: [Id]) -> Size {
  var revisions = List<Revision>()
  for id in Set.of(ids).keys().sorted() {
    if @snapshot.get(id) is some(before) { revisions.push(Revision { id, before, after: none }) }
  }

  @apply(revisions)
  revisions.size
}

// The revisions are in order of identifier.
fn Editor.apply(edit self, revisions: [Revision]) {
  // The manifest is replaced just once, and only when the pages that it names are durable.
  claim io.save.calls.size <= 1
  claim before io.save(_, _) { io.File.sync returned _ }
  claim if succeeds { io.save returned _ }

  var next = copy @snapshot.manifest
  var builder = @builder_for(next)

  // allow(slow-guard): one pass over the changes is cheap, and unsorted ones would spoil a tree.
  next.products = builder.update(@snapshot.reader, next.products, product_changes(revisions))
  for column, edit measure in next.measures {
    // allow(slow-guard): the same.
    measure.index =
      builder.update(@snapshot.reader, measure.index, index_changes(revisions, column))
  }

  next.product_count += revisions.count(revision => revision.before is none)
  next.product_count -= revisions.count(revision => revision.after is none)
  next.garbage_bytes += builder.replaced_bytes
  next.size = builder.finish()

  // This is saved even if nothing changed. An earlier run may have been killed when the same edit
  // was visible, but not yet durable.
  io.save("{@folder}/manifest", next.encode())
  @snapshot.manifest = next
}

// Compacts the store if most of its file is garbage, so that copying never costs more than the
// edits that made it necessary. Otherwise it just clears up after an interrupted compaction.
pub fn Editor.reclaim_space(edit self) {
  is_mostly_garbage = @snapshot.manifest.garbage_bytes > @snapshot.manifest.size / 2
  if is_mostly_garbage { @compact() } else { @remove_older_files() }
}

// Moves the trees to a new file, and removes the old one. Queries that have it open can finish.
pub fn Editor.compact(edit self) {
  claim before io.save(_, _) { io.File.sync returned _ }

  generation = @snapshot.manifest.generation + 1
  next = @copy_trees(generation) catch e {
    io.remove("{@folder}/{pages_name(generation)}")  // The disk may be full.
    fail e
  }

  io.save("{@folder}/manifest", next.encode())
  @snapshot = Snapshot.open(@folder)
  @remove_older_files()
}

// Returns the manifest for the copies, once they're durable.
fn Editor.copy_trees(self, generation: Size) -> Manifest {
  var next = Manifest { ..@snapshot.manifest, generation, size: 0, garbage_bytes: 0 }
  var builder = @builder_for(next)
  next.products = builder.copy_tree(@snapshot.reader, next.products)
  for edit measure in next.measures {
    measure.index = builder.copy_tree(@snapshot.reader, measure.index)
  }

  next.size = builder.finish()
  next
}

fn Editor.remove_older_files(self) {
  for name in io.list_names(@folder) {
    if generation_of(name) is some(older) and older < @snapshot.manifest.generation {
      io.sync(@folder)  // Until then, a power cut could bring back a manifest that names this file.
      io.remove("{@folder}/{name}")
    }
  }
}

fn Editor.builder_for(self, next: Manifest) -> Builder {
  Builder.new(Writer.open("{@folder}/{pages_name(next.generation)}", next.size), next.page_entries)
}

fn product_changes(revisions: [Revision]) -> List<Change> {
  revisions.filter_map(revision => {
    if revision.before == revision.after { return none }
    Change { key: product_key(revision.id), row: revision.after }
  })
}

fn index_changes(revisions: [Revision], column: Int) -> List<Change> {
  var changes = List<Change>()
  for revision in revisions {
    before = revision.before.map(values => values[column])
    after = revision.after.map(values => values[column])
    if before == after { continue }
    if before is some(value) {
      changes.push(Change { key: Key { value, id: revision.id }, row: none })
    }

    if after is some(value) {
      changes.push(Change { key: Key { value, id: revision.id }, row: some([]) })
    }
  }

  // The sort is stable, so equal values stay in order of identifier.
  changes.sort_by_int(change => change.key.value)
  changes
}
