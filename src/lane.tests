import random
import system { FakeDisk }
import ./index { Builder, PageEntries }
import ./packed { Packed }
import ./samples { any_numbers, written }
import ./sketch { CodeGrid, Sketch }

with Fs, Disk, FileInfo, FileControl = FakeDisk.new()

// Reads the whole index in stretches of any length, some of which are left part-way. Returns each
// entry's value and row.
fn scanned(
  values: [Int],
  direction: Direction,
  page_entries: PageEntries,
  edit rng: random.Rng,
) -> List<(Int, Int)> {
  packed = Packed.of_list(values)
  Sketch { codebook, codes } = Sketch.of(packed)
  var builder = Builder.new(page_entries, 5), grid = CodeGrid.new(values.size, 2)
  grid.set_column(1, codes)
  (link, reader) = written((edit writer) => builder.write(edit writer, packed, codebook, grid, [1]))

  var lane = Lane.new(Index.read_from(reader, link), direction), found = List<(Int, Int)>()
  while lane.entries_left() > 0 {
    limit = [1, 2, 7, Int.max_value()][rng.below(4)]
    stretch = lane.next_stretch(reader, limit)
    Stretch { from, to, is_falling } = stretch
    expect 1 <= to - from <= limit and lane.page.size <= page_entries

    var positions = List.filled_by(to - from, at => from + at)
    if is_falling { positions.sort_by(at => ~lane.page.value(at)) }
    positions.truncate(1 + rng.below(2 * positions.size))
    for at in positions {
      expect lane.depth_of(at) == found.size and lane.position_at(found.size) == at
      expect lane.page.codes(0)[at] == codes[lane.page.row(at)]
      found.push((lane.page.value(at), lane.page.row(at)))
    }

    lane.advance_past(stretch, positions[positions.size - 1])
    expect lane.depth == found.size
  }

  expect lane.best_value() == found[0].0
  found
}

fn expect_both_orders(values: [Int], page_entries: PageEntries, edit rng: random.Rng) {
  entries = List.filled_by(values.size, row => (values[row], row))
  expect scanned(values, :lowest_first, page_entries, edit rng) == entries.sorted()
  expect scanned(values, :highest_first, page_entries, edit rng)
    == entries.sorted_by(((value, row)) => (-i128(value), row))
}

test "equal values come by rising row from either end" (seed: u64) {
  var rng = random.new(seed)
  values = any_numbers(edit rng, 1 + rng.below(60))
  expect_both_orders(values, [3, 10, Int.max_value()][rng.below(3)], edit rng)
}

test "the largest and smallest numbers are ordinary values" {
  var rng = random.new(1)
  expect_both_orders([Int.min_value(), 0, Int.max_value()].repeat(3), each(3, 4, 9), edit rng)
}
