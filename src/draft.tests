import random
import system { FakeDisk }
import ./page_file { Writer }
import ./samples { any_rows, any_segment_of, here }
import ./snapshot { is_true_read }

with Fs, Disk, FileInfo, FileControl = FakeDisk.new()

// These are the very conditions of `are_edit_reads_true`, so the proofs apply to real segments.
test "an edit's reads are faithful to the products that were written" (seed: u64) {
  var rng = random.new(seed)
  width = 1 + rng.below(3)
  rows = any_rows(edit rng, 1 + rng.below(100), width)
  (unsaved, reader, products) = any_segment_of(edit rng, rows, 16)
  var stored = unsaved
  if rng.below(2) == 0 {
    var writer = Writer.open(here(), "pages", stored.byte_size)
    stored.save_dead_rows(reader, edit writer)
    _ = writer.finish()
  }

  (all, dead) = (stored.products.read_all(reader), stored.dead_rows(reader).list())
  expect all.lines() == rows.lines()
  claim is_true_read(products, all, dead, width)
  catalog = Catalog { segments: [copy products] }
  names = List.filled_by(width, column => "m{column}")
  claim catalog.has_each_once(1)
    and lists_no_live_row(Contents { ..Contents.new(names, 16), segments: [stored] }, catalog)

  // Some of these aren't there.
  ids = Set.of(rows.ids.list().filter(_ => rng.below(3) == 0).map(id => id + rng.below(2)))
  wanted = Packed.of_list(ids.keys().sorted())
  (found, found_rows) = stored.find_live(reader, wanted)
  claim found.is_sound(width)
    and is_true_find(products, stored.newly_dead, wanted, found, found_rows)
}
