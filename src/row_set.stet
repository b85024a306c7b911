// A set of a segment's rows, which is small on disk and is searched just as it was read.
//
// The rows are divided into buckets by their high bits, with a few members in each. The set is
// where each bucket starts, and then each member's low bits.
import ./packed { Packing, first_where, padding }

pub type RowSet {
  low_bits: Int,
  starts: Packing,
  lows: Packing,
  bucket_count: Size,
  content: List<u8>,
}

// `limit` is how many rows the segment has, and `content` is what `as_bytes` gave.
pub fn RowSet.of_bytes(limit: Size, count: Size, take content: List<u8>) -> RowSet {
  low_bits = (limit / max(count, 1)).bit_width() + 2
  content.grow_by(padding, 0)
  RowSet {
    low_bits,
    starts: Packing.new(0, count),
    lows: Packing.new(0, (1 << low_bits) - 1),
    bucket_count: (limit >> low_bits) + 1,
    content,
  }
}

// The rows have to be rising, and below `limit`.
pub fn RowSet.of(limit: Size, rows: [Int]) -> RowSet {
  shape = RowSet.of_bytes(limit, rows.size, [])
  var content = List<u8>()
  shape.starts.append(edit content, shape.bucket_count + 1, bucket => {
    first_where(0, rows.size, at => rows[at] >> shape.low_bits >= bucket)
  })

  shape.lows.append(edit content, rows.size, at => rows[at] & shape.lows.high)
  RowSet.of_bytes(limit, rows.size, content)
}

pub fn RowSet.as_bytes(self) -> [u8] { @content[..@content.size - padding] }

inline fn RowSet.start_of(self, bucket: Int) -> Int { @starts.get(@content, bucket) }

inline fn RowSet.low_at(self, at: Int) -> Int {
  @lows.get(@content[@starts.byte_size(@bucket_count + 1)..], at)
}

pub fn RowSet.has(self, row: Int) -> Bool {
  (bucket, low) = (row >> @low_bits, row & @lows.high)
  end = @start_of(bucket + 1)
  at = first_where(@start_of(bucket), end, member => @low_at(member) >= low)
  at < end and @low_at(at) == low
}

// In order.
pub fn RowSet.list(self) -> List<Int> {
  var rows = List<Int>()
  for bucket in 0..@bucket_count {
    for at in @start_of(bucket)..@start_of(bucket + 1) {
      rows.push((bucket << @low_bits) + @low_at(at))
    }
  }

  rows
}
