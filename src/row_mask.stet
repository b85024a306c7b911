// A set of a segment's rows, with a bit for each.
import ./number_set { NumberSet }

pub type RowMask { words: List<u64> }

// It's empty, and has room for the rows below `size`.
pub fn RowMask.new(size: Size) -> RowMask {
  claim every row: Int { not result.holds(row) }

  RowMask { words: List.filled(size.ceil_div(64), 0) }
}

pub fn RowMask.of(size: Size, rows: NumberSet) -> RowMask {
  var mask = RowMask.new(size)
  for range in rows.ranges {
    for at in range.low / 64..=range.high / 64 {
      (first, last) = (max(range.low - 64 * at, 0), min(range.high - 64 * at, 63))
      mask.words[at] |= (~u64(0) <<% first) & (~u64(0) >> (63 - last))
    }
  }

  mask
}

pub spec fn RowMask.holds(self, row: Int) -> Bool {
  row >= 0 and @words.get(row / 64) is some(word) and has_bit(word, row % 64)
}

pub inline fn RowMask.has(self, row: Size) -> Bool {
  claim result == @holds(row)

  @words.get(row / 64) is some(word) and (word >> (row % 64)) & 1 == 1
}

pub inline fn RowMask.add(edit self, row: Size) {
  claim every other: Int { @holds(other) == (other == row or (old self).holds(other)) }

  @words[row / 64] |= u64(1) << (row % 64)
}

pub fn RowMask.add_all(edit self, other: RowMask) {
  require other.words.size == @words.size
  claim every row: Int { @holds(row) == ((old self).holds(row) or other.holds(row)) }

  for at in 0..@words.size { @words[at] |= other.words[at] }
}

// Changes it to all the other rows below `size`, which is what it has room for.
pub fn RowMask.invert(edit self, size: Size) {
  for edit word in @words { word = ~word }
  if size % 64 > 0 { @words[size / 64] &= (u64(1) << (size % 64)) - 1 }
}

pub fn RowMask.count(self) -> Int { @words.sum(word => word.count_ones()) }

test "a mask has the rows that were added, and then all the others" {
  size = each(64, 70, 128)
  var mask = RowMask.new(size), other = RowMask.new(size)
  mask.add(0)
  other.add(size - 1)
  mask.add_all(other)
  expect List.filled_by(200, row => row).filter(row => mask.has(row)) == [0, size - 1]

  mask.invert(size)
  expect mask.count() == size - 2 and mask.has(1) and not mask.has(0) and not mask.has(size)
}
