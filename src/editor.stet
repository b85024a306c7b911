// Changes a store. An edit takes the products that it touches out of their segments, changes them,
// and saves them as recent ones or as a new segment. It syncs any pages that it adds, and then
// replaces the manifest. Until that last step, nothing refers to them.
import io
import ./manifest { Contents }
import ./packed { Packed }
import ./page_file { Writer }
import ./rows { Rows, UnknownId }
import ./scores { Id }
import ./segment
import ./store { Refusal, Snapshot, generation_of, pages_name }

// A segment is merged into a new one unless it's more than this many times as large. That keeps
// them few, since a query searches each.
const size_ratio = 8

// It's also rewritten once more than one row in this many is dead.
const dead_ratio = 4

// About how many numbers the manifest may have for recent products. Every command reads them.
const recent_cells = 2048

// Other editors wait until this one is dropped.
pub unique type Editor { folder: Path, lock: io.Lock, snapshot: Snapshot }

pub fn Editor.open(folder: Path) -> Editor {
  lock = io.lock("{folder}/") catch io.Error { reason: :missing, .. } { fail Refusal.not_a_store }
  Editor { folder, lock, snapshot: Snapshot.open(folder) }
}

// Sets the named measures of each product in `changes`, which is added if it's new.
pub fn Editor.put(edit self, names: [Text], take changes: Rows) {
  require changes.columns.size == names.size

  columns = @snapshot.columns_of(names)
  var next = @draft_for(changes.ids)
  if next.measures.first_where(name => not names.has(name)) is some(unnamed) {
    next.recent.update(columns, changes) catch UnknownId { id } {
      fail Refusal.incomplete_product(id, unnamed)
    }
  } else {
    var ordered = List.filled(columns.size, Packed.empty())
    for at, values in take changes.columns { ordered[columns[at]] = values }
    next.recent = next.recent.merged([], Rows { ids: take changes.ids, columns: ordered })
  }

  @commit(next)
}

// Returns how many of the products were there.
pub fn Editor.remove(edit self, ids: [Id]) -> Size {
  distinct = Set.of(ids).keys().sorted()
  var next = @draft_for(Packed.of_list(distinct))
  rows = distinct.filter_map(id => next.recent.ids.find(id))
  next.recent = next.recent.merged(rows, Rows.empty(next.measures.size))
  @commit(next)
  rows.size
}

// Returns a manifest for the same products, in which any that have these rising identifiers are
// recent. So are those of the segments that are due to be merged.
fn Editor.draft_for(self, ids: Packed) -> Contents {
  var next = @draft_keeping(segments_to_keep(@snapshot.manifest, ids.size))
  for edit stored in next.segments {
    next.recent = next.recent.merged([], stored.take_out(@snapshot.reader, ids))
  }

  next
}

fn Editor.draft_keeping(self, kept: Int) -> Contents {
  current = @snapshot.manifest
  Contents {
    ..Contents.new(current.measures, current.page_entries),
    segments: copy current.segments[..kept],
    recent: @snapshot.products_from(kept),
    generation: current.generation,
    size: current.size,
  }
}

// How many of the oldest segments an edit of `edited` products leaves where they are.
fn segments_to_keep(current: Contents, edited: Size) -> Int {
  segments = current.segments
  var kept = segments.find_where(stored => stored.dead_count() * dead_ratio > stored.size())
    else segments.size
  var moving = edited + current.recent.size() + segments[kept..].sum(stored => stored.size())
  while kept > 0 and segments[kept - 1].size() <= size_ratio * moving {
    kept -= 1
    moving += segments[kept].size()
  }

  kept
}

// Whether the manifest is small enough to save as it is. Recent products have to be few beside
// those that are indexed.
fn is_compact(next: Contents) -> Bool {
  limit = min(next.page_entries, recent_cells / (next.measures.size + 1))
  not next.segments.is_empty()
    and next.recent.size() <= limit
    and next.segments.all(stored => stored.newly_dead.size <= limit)
}

fn Editor.commit(edit self, take next: Contents) {
  // The manifest is replaced just once, and only when any pages that were added are durable.
  claim io.save.calls.size <= 1
  claim before io.save(_, _) { Writer.open never called or io.File.sync returned _ }
  claim if succeeds { io.save returned _ }

  // If nothing in the file is kept, the store moves to a new one. Queries that have the old one
  // open can finish.
  is_moving = next.segments.is_empty() and next.size > 0
  if is_moving { (next.generation, next.size) = (next.generation + 1, 0) }
  if not is_compact(next) {
    path: Path = "{@folder}/{pages_name(next.generation)}"
    @add_pages(path, edit next) catch e {
      if is_moving { io.remove(path) }  // The disk may be full.
      fail e
    }
  }

  // This is saved even if nothing changed. An earlier run may have been killed when the same edit
  // was visible, but not yet durable.
  io.save("{@folder}/manifest", next.encode())
  if is_moving { @snapshot = Snapshot.open(@folder) } else { @snapshot.manifest = next }
}

// Moves the recent products and the newly dead rows from the manifest to the file.
fn Editor.add_pages(self, path: Path, edit next: Contents) {
  claim if succeeds { io.File.sync returned _ }

  var writer = Writer.open(path, next.size)
  for edit stored in next.segments { stored.save_dead_rows(@snapshot.reader, edit writer) }
  rows = replace(edit next.recent, Rows.empty(next.measures.size))
  if rows.size() > 0 {
    next.segments.push(segment.write(edit writer, rows, next.page_entries))
  }

  next.size = writer.finish()
}

// Compacts the store if most of its file is garbage, so that copying never costs more than the
// edits that made it necessary. Otherwise it just removes any file that the store has left.
pub fn Editor.reclaim_space(edit self) {
  is_mostly_garbage = @snapshot.manifest.garbage_bytes() > @snapshot.manifest.size / 2
  if is_mostly_garbage { @compact() } else { @remove_older_files() }
}

// Moves all the products to one segment in a new file, and removes the old file.
pub fn Editor.compact(edit self) {
  @commit(@draft_keeping(0))
  @remove_older_files()
}

fn Editor.remove_older_files(self) {
  for name in io.list_names(@folder) {
    if generation_of(name) is some(older) and older < @snapshot.manifest.generation {
      io.sync(@folder)  // Until then, a power cut could bring back a manifest that names this file.
      io.remove("{@folder}/{name}")
    }
  }
}
