import system { FakeDisk }
import ./samples { here, take_out }

with Fs, Disk, FileInfo, FileControl = FakeDisk.new()

// Row n has the identifier 10 * n.
fn sample(width: Size) -> Rows {
  Rows.of_lines(width, List.filled_by(50, row => List.filled_by(width + 1, at => (10 - at) * row)))
}

test "a product is taken out only once, whether or not its row was saved as dead" {
  var writer = Writer.open(here(), "pages", 0)
  var segment = write(edit writer, sample(1), 3)
  _ = writer.finish()
  reader = Reader.open(here(), "pages")

  expect take_out(edit segment, reader, [5, 30, 490]).lines() == [[30, 27], [490, 441]]
  if each(false, true) { segment.save_dead_rows(reader, edit writer) }
  expect writer.finish() == segment.used_bytes()

  expect take_out(edit segment, reader, [0, 30]).lines() == [[0, 0]]
  expect segment.dead_rows(reader).list() == [0, 3, 49] and segment.live_count() == 47
}

test "a wide segment takes room in proportion to its measures" {
  sizes = [20, 40].map(width => {
    var writer = Writer.open(here(), "pages", 0)
    write(edit writer, sample(width), 100).byte_size
  })

  expect 10 * sizes[1] < 23 * sizes[0]
}
