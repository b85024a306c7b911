// Changes a store. An edit makes a Draft, and saves its recent products in the manifest or as a new
// segment. It syncs any pages that it adds, and then replaces the manifest. Until that last step,
// nothing refers to them.
import io
import ./catalog { Catalog, Cell, unstated_catalog }
import ./draft { Draft, are_edit_reads_true }
import ./manifest { Contents }
import ./page_file { Writer, are_writes_synced }
import ./refusal { Refusal }
import ./rows { Rows, UnknownId }
import ./scores { Id }
import ./segment
import ./snapshot { Snapshot }
import ./store { generation_of, pages_name }

// A segment is merged into a new one unless it's more than this many times as large. That keeps
// them few, since a query searches each.
const size_ratio = 8

// It's also rewritten once more than one row in this many is dead.
const dead_ratio = 4

// About how many numbers the manifest may have for recent products. Every command reads them.
const recent_cells = 2048

// Other editors wait until this one is dropped.
pub unique type Editor { path: Path, folder: io.Folder, lock: io.Lock, snapshot: Snapshot }

pub fn Editor.open(path: Path) -> Editor {
  (folder, lock) = store.lock_folder(path)
  snapshot = Snapshot.of(folder, path)
  Editor { path, folder, lock, snapshot }
}

// Whether the store had the cell before the edit. `catalog` is only for claims, which hold for any.
spec fn had(snapshot: Snapshot, catalog: Catalog, cell: Cell) -> Bool {
  catalog.has(0, snapshot.manifest.segments.size, cell)
}

// Sets the named measures of each product in `changes`, which is added if it's new.
pub fn Editor.put(
  edit self,
  names: [Text],
  take changes: Rows,
  catalog: ProofOnly<Catalog> = unstated_catalog(),
) {
  spec given = old changes
  spec snapshot = old @snapshot

  // What's saved has the new values in place of the old, and every other value as it was.
  claim if succeeds { Editor.commit returned _ }
  claim before Editor.commit(_, saved) { saved.has_segments_of(old @snapshot.manifest) }
  claim before Editor.commit(_, saved) {
    every id: Id, measure: Text, value: Int {
      if saved.is_faithful and snapshot.manifest.measures.find(measure) is some(column) {
        saved.has(Cell { id, column, value })
          == if given.has_id(id) and names.find(measure) is some(at) {
            given.has(Cell { id, column: at, value })
          } else {
            had(snapshot, catalog, Cell { id, column, value })
          }
      }
    }
  }

  // True reads are enough for that.
  claim before Editor.commit(_, saved) {
    if are_edit_reads_true(old @snapshot, catalog) { saved.is_faithful }
  }

  columns = @snapshot.columns_of(names)
  var draft = Draft.new(@snapshot, segments_to_keep(@snapshot.manifest, changes.size()), catalog)

  // allow(slow-guard): One pass over the identifiers spares a proof of the sort that ordered them.
  draft.put(@snapshot.reader, columns, changes) catch UnknownId { id } {
    unnamed = draft.unnamed_column(columns) else panic("a product with every measure can be added")
    fail Refusal.incomplete_product(id, draft.next.measures[unnamed])
  }

  @commit(draft)
}

// Returns how many of the products were there.
pub fn Editor.remove(
  edit self,
  ids: [Id],
  catalog: ProofOnly<Catalog> = unstated_catalog(),
) -> Size {
  // What's saved has none of these products, and all of the others as they were.
  claim if succeeds { Editor.commit returned _ }
  claim before Editor.commit(_, saved) { saved.has_segments_of(old @snapshot.manifest) }
  claim before Editor.commit(_, saved) {
    every cell: Cell {
      if saved.is_faithful {
        saved.has(cell) == (had(old @snapshot, catalog, cell) and not ids.has(cell.id))
      }
    }
  }

  // True reads are enough for that.
  claim before Editor.commit(_, saved) {
    if are_edit_reads_true(old @snapshot, catalog) { saved.is_faithful }
  }

  var draft = Draft.new(@snapshot, segments_to_keep(@snapshot.manifest, Set.of(ids).size), catalog)
  removed = draft.remove(@snapshot.reader, ids)
  @commit(draft)
  removed
}

// How many of the oldest segments an edit of `edited` products leaves where they are.
fn segments_to_keep(current: Contents, edited: Size) -> Size {
  segments = current.segments
  var kept = segments.find_where(stored => stored.dead_count() * dead_ratio > stored.size())
    else segments.size
  var moving = edited + current.recent.size() + segments[kept..].sum(stored => stored.size())
  while kept > 0 and segments[kept - 1].size() <= size_ratio * moving {
    kept -= 1
    moving += segments[kept].size()
  }

  kept
}

// Whether the manifest is small enough to save as it is. Recent products have to be few beside
// those that are indexed.
fn is_compact(next: Contents) -> Bool {
  limit = min(next.page_entries, recent_cells / (next.measures.size + 1))
  not next.segments.is_empty()
    and next.recent.size() <= limit
    and next.segments.all(stored => stored.newly_dead.size <= limit)
}

fn Editor.commit(edit self, take draft: Draft) {
  // The manifest is replaced just once, and only when any pages that were added are durable.
  claim io.Folder.save.calls.size <= 1
  claim before io.Folder.save(_, _, _) { Writer.open never called or io.File.sync returned _ }
  claim before io.Folder.save(_, _, _) { are_writes_synced() }
  claim if succeeds { io.Folder.save returned _ }

  // It has the draft's segments. The draft's recent products are in it, or in one more segment.
  spec drafted = old draft.next
  claim before io.Folder.save(_, _, data) {
    last Contents.encode returned encoded and encoded == data
  }

  claim before Contents.encode(saved) {
    (saved.segments == drafted.segments and saved.recent == drafted.recent)
      or is_written_out(saved, drafted)
  }

  var next = draft.into_contents()

  // The store moves to a new file if nothing in this one is kept, or if it's shared. Queries that
  // have the old one open can finish.
  kept_bytes = if next.segments.is_empty() { 0 } else { next.size }
  is_moving = kept_bytes < next.size or @snapshot.reader.is_shared()
  if is_moving {
    (next.generation, next.size) = (next.generation + 1, kept_bytes)
  }

  {
    if is_moving { @create_next_file(kept_bytes) }
    if not is_compact(next) { @add_pages(edit next) }

    // This is saved even if nothing changed. An earlier run may have been killed when the same edit
    // was visible, but not yet durable.
    @folder.save("manifest", next.encode())
  } catch e {
    @give_back_room() catch _ {}  // The first failure is the one to report.
    fail e
  }

  if is_moving { @snapshot = Snapshot.of(@folder, @path) } else { @snapshot.manifest = next }
}

// The new file starts with `kept_bytes` of the old one. It gets that one's owner and permissions,
// as a saved manifest does.
fn Editor.create_next_file(self, kept_bytes: Size) {
  generation = @snapshot.manifest.generation
  name = pages_name(generation + 1)
  @folder.remove(name, durable: false)  // An edit that was killed may have left one.
  _ = @folder.create_new(name, replacing: pages_name(generation))
  if kept_bytes == 0 { return }
  var writer = Writer.open(@folder, name, 0)
  writer.copy_start_of(@snapshot.reader, kept_bytes)
  _ = writer.finish()
}

// Removes the pages that a failed edit wrote, which may have filled the disk. The manifest is read
// again, since a save that fails may still have replaced it.
fn Editor.give_back_room(self) {
  snapshot = Snapshot.of(@folder, @path)
  saved = snapshot.manifest
  @folder.remove(pages_name(saved.generation + 1))
  if snapshot.reader.is_shared() { return }
  _ = Writer.open(@folder, pages_name(saved.generation), saved.size)  // This cuts off the rest.
}

spec fn is_written_out(saved: Contents, drafted: Contents) -> Bool {
  kept = drafted.segments.size
  saved.recent.ids.size == 0
    and saved.segments.size == kept + Int(drafted.recent.ids.size > 0)
    and (every at in 0..kept { saved.segments[at].has_pages_of(drafted.segments[at]) })
    and (drafted.recent.ids.size == 0 or any segment.write(_, rows, _) returned added {
      rows == drafted.recent and added == saved.segments[kept]
    })
}

// Moves the recent products and the newly dead rows from the manifest to the file.
fn Editor.add_pages(self, edit next: Contents) {
  claim if succeeds { io.File.sync returned _ and are_writes_synced() }
  claim if succeeds { is_written_out(next, old next) }

  var writer = Writer.open(@folder, pages_name(next.generation), next.size)
  for edit stored in next.segments { stored.save_dead_rows(@snapshot.reader, edit writer) }
  rows = replace(edit next.recent, Rows.empty(next.measures.size))
  if rows.size() > 0 {
    next.segments.push(segment.write(edit writer, rows, next.page_entries))
  }

  next.size = writer.finish()
}

// Compacts the store if most of its file is garbage, so that copying never costs more than the
// edits that made it necessary. Otherwise it just removes any file that the store has left.
pub fn Editor.reclaim_space(edit self) {
  is_mostly_garbage = @snapshot.manifest.garbage_bytes() > @snapshot.manifest.size / 2
  if is_mostly_garbage { @compact() } else { @remove_older_files() }
}

// Moves all the products to one segment in a new file, and removes the old file.
pub fn Editor.compact(edit self, catalog: ProofOnly<Catalog> = unstated_catalog()) {
  // What's saved has every product as it was.
  claim before Editor.commit(_, saved) {
    every cell: Cell {
      if saved.is_faithful { saved.has(cell) == had(old @snapshot, catalog, cell) }
    }
  }

  // True reads are enough for that.
  claim before Editor.commit(_, saved) {
    if are_edit_reads_true(old @snapshot, catalog) { saved.is_faithful }
  }

  @commit(Draft.new(@snapshot, 0, catalog))
  @remove_older_files()
}

fn Editor.remove_older_files(self) {
  for name in @folder.list_names() {
    if generation_of(name) is some(older) and older < @snapshot.manifest.generation {
      @folder.sync()  // Until then, a power cut could bring back a manifest that names this file.
      @folder.remove(name)
    }
  }
}
