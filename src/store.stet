// A store is a folder with a manifest and a file of pages. This module creates and locks one.
//
// A command opens the folder once and finds each file in it, so it keeps to one store even if
// that's moved, or its path is switched to another.
import file_trees
import io
import ./index { PageEntries }
import ./manifest { Contents, is_measure_name }
import ./refusal { Refusal }

pub fn pages_name(generation: Size) -> Text { "pages-{generation}" }

// Returns none unless the file is a pages file.
pub fn generation_of(name: Str) -> Size? {
  generation = try Size.of(try (try name.strip_prefix("pages-")).to_int())
  if pages_name(generation) == name { generation } else { none }
}

pub fn create(path: Path, names: [Text], page_entries: PageEntries) {
  for at, name in names {
    if not is_measure_name(name) { fail Refusal.bad_measure_name(name) }
    if names[..at].has(name) { fail Refusal.repeated_measure(name) }
  }

  io.make_folders(path)
  (folder, _lock) = lock_folder(path)
  if not folder.list().all(entry => is_left_by_create(entry.name, entry.stat.size)) {
    fail Refusal.folder_in_use
  }

  folder.save(pages_name(0), [])
  folder.save("manifest", Contents.new(names, page_entries).encode())
}

fn is_left_by_create(name: Str, size: Size) -> Bool {
  file_trees.is_unfinished(name) or (name == pages_name(0) and size == 0)
}

// Waits until no other edit has the folder. If `path` is switched to another meanwhile, it waits
// for that one instead.
pub fn lock_folder(path: Path) -> (io.Folder, io.Lock) {
  loop {
    folder = io.Folder.open_to_edit(path) catch io.Error { reason: :missing, .. } {
      fail Refusal.not_a_store
    }

    lock = folder.lock()
    if is_at(folder, path) { return (folder, lock) }
  }
}

// Whether the path still leads to the folder.
pub fn is_at(folder: io.Folder, path: Path) -> Bool {
  io.stat(path) is some(there) and folder.stat() is some(opened) and opened.is_same_file(there)
}
