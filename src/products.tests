import random
import system { FakeDisk }
import ./samples { any_rows, written }

with Fs, Disk, FileInfo, FileControl = FakeDisk.new()

fn stored(rows: Rows) -> (Products, Reader) {
  written((edit writer) => {
    _ = writer.add_record("something before")
    write(edit writer, rows)
  })
}

test "products read back all together, or one at a time" (seed: u64) {
  var rng = random.new(seed)
  rows = any_rows(edit rng, [1, page_rows, 100][rng.below(3)], 2)
  (products, reader) = stored(rows)
  expect products.read_all(reader).lines() == rows.lines()

  var cursor = Cursor.new(products)
  for _ in 0..20 {
    row = rng.below(rows.size())
    cursor.move_to(reader, row)
    expect rows.line_at(row) == [cursor.id(), cursor.value(0), cursor.value(1)]
  }
}

test "products are found by identifier, in order, whether few or many are wanted" {
  // These take more than one chunk.
  rows = Rows.of_lines(1, List.filled_by(6000, row => [3 * row, row << 50].list()))
  (products, reader) = stored(rows)
  expect products.read_all(reader) == rows

  for step in [1, 50, 2881, 20_000] {
    ids = List.filled_by(20_000 / step, at => at * step - 1)
    var found = List<(Int, List<Int>)>()
    products.find_all(reader, Packed.of_list(ids), (row, line) => found.push((row, copy line)))
    expect found == ids.filter_map(id => rows.ids.find(id)).map(row => (row, rows.line_at(row)))
  }
}
