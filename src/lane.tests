import random
import system { FakeDisk }
import ./index { Builder, PageEntries }
import ./packed { Packed }
import ./samples { any_item, any_numbers, written }
import ./sketch { CodeGrid, Sketch }

with Fs, Disk, FileInfo, FileControl = FakeDisk.new()

// Reads the whole lane in stretches of any length, some of which are left part-way. Returns each
// entry's value and row.
fn scanned(
  values: [Int],
  direction: Direction,
  page_entries: PageEntries,
  edit rng: random.Rng,
  allowed: NumberSet?,
) -> List<(Int, Int)> {
  packed = Packed.of_list(values)
  Sketch { codebook, codes } = Sketch.of(packed)
  var builder = Builder.new(page_entries, 5), grid = CodeGrid.new(values.size, 2)
  grid.set_column(1, codes)
  (link, reader) = written((edit writer) => builder.write(edit writer, packed, codebook, grid, [1]))

  var lane = Lane.new(Index.read_from(reader, link), direction), found = List<(Int, Int)>()
  if allowed is some(set) { lane.keep_to(reader, lane.index.positions_of(reader, set)) }
  while lane.entries_left() > 0 {
    limit = [1, 2, 7, Int.max_value()][rng.below(4)]
    stretch = lane.next_stretch(reader, limit)
    Stretch { from, to, is_falling } = stretch
    expect 1 <= to - from <= limit and lane.page.size <= page_entries

    var positions = List.filled_by(to - from, at => from + at)
    if is_falling { positions.sort_by(at => ~lane.page.value(at)) }
    positions.truncate(1 + rng.below(2 * positions.size))
    for at in positions {
      depth = found.size + lane.skipped
      expect lane.depth_of(at) == depth and lane.position_at(depth) == at
      expect lane.page.codes(0)[at] == codes[lane.page.row(at)]
      found.push((lane.page.value(at), lane.page.row(at)))
    }

    lane.advance_past(stretch, positions[positions.size - 1])
    expect lane.reads() == found.size and (lane.skipped == 0 or allowed is not none)
  }

  if found.first() is some(first) { expect lane.best_value == first.0 }
  found
}

fn expect_both_orders(
  values: [Int],
  page_entries: PageEntries,
  edit rng: random.Rng,
  allowed: NumberSet? = none,
) {
  entries = List
    .filled_by(values.size, row => (values[row], row))
    .filter(((value, _)) => allowed?.has(value) != false)
  expect scanned(values, :lowest_first, page_entries, edit rng, allowed) == entries.sorted()
  expect scanned(values, :highest_first, page_entries, edit rng, allowed)
    == entries.sorted_by(((value, row)) => (-i128(value), row))
}

test "equal values come by rising row from either end" (seed: u64) {
  var rng = random.new(seed)
  values = any_numbers(edit rng, 1 + rng.below(60))
  expect_both_orders(values, [3, 10, Int.max_value()][rng.below(3)], edit rng)
}

test "a lane that's kept to some values has just their entries, in the same order" (seed: u64) {
  var rng = random.new(seed)
  values = any_numbers(edit rng, 1 + rng.below(60))
  set = NumberSet.of(List.filled_by(rng.below(5), _ => any_item(edit rng, values)))
  for allowed in [set, set.complement()] {
    expect_both_orders(values, [3, 10, Int.max_value()][rng.below(3)], edit rng, allowed)
  }
}

test "the largest and smallest numbers are ordinary values" {
  var rng = random.new(1)
  expect_both_orders([Int.min_value(), 0, Int.max_value()].repeat(3), each(3, 4, 9), edit rng)
}
