// One-byte codes that each stand for a range of a measure's values. An index keeps the codes of a
// product's other measures beside its entry, so reading the entry bounds the whole score closely.
//
// The choice of ranges only affects how close those bounds are.
import ./packed { Packed, Packing, distance, first_where, prefetch_steps }

pub const code_count = 256

// The lowest and the highest value that has each code. Both lists are sorted.
pub data Codebook { lows: Packed, highs: Packed }

pub spec fn Codebook.covers(self, code: Int, value: Int) -> Bool {
  0 <= code < code_count and @lows.number(code) <= value <= @highs.number(code)
}

// Each code's range is above those of the codes before it, or is the same.
pub spec fn Codebook.is_in_order(self) -> Bool { @is_in_order_below(code_count) }

spec fn Codebook.is_in_order_below(self, end: Int) -> Bool {
  every later in 0..end {
    (low, high) = (@lows.number(later), @highs.number(later))
    low <= high and every code in 0..later {
      @highs.number(code) < low or (@lows.number(code) == low and @highs.number(code) == high)
    }
  }
}

pub fn Codebook.check_order(self) -> Bool {
  claim if result { @is_in_order() }

  for later in 0..code_count {
    invariant @is_in_order_below(later)

    (low, high) = (@lows.get(later), @highs.get(later))
    if low > high { return false }
    if later == 0 { continue }
    before = (@lows.get(later - 1), @highs.get(later - 1))
    if before.1 >= low and before != (low, high) { return false }
  }

  true
}

// The range of the code that stands for a value. If none does, it's just that value.
pub spec fn Codebook.range_around(self, value: Int) -> (Int, Int) {
  opaque

  claim result.0 <= value <= result.1
  claim every code in 0..code_count {
    if @is_in_order() and @covers(code, value) {
      result == (@lows.number(code), @highs.number(code))
    }
  }

  code =
    range_list(0, code_count).first_where(each => @covers(each, value)) else return (value, value)
  (@lows.number(code), @highs.number(code))
}

// Returns a code that stands for a value that the measure has.
pub fn Codebook.code_for(self, value: Int) -> u8 {
  claim @covers(result, value)

  code = u8(@highs.count_below(value))
  if not (@lows.get(code) <= value <= @highs.get(code)) { panic("every value has a code") }
  code
}

pub data Sketch { codebook: Codebook, codes: List<u8> }

pub fn Sketch.of(values: Packed) -> Sketch {
  require values.size > 0
  claim result.codes.size == values.size and result.codebook.is_in_order()
  claim every row, code in result.codes { result.codebook.covers(code, values.number(row)) }

  codes = codes_for(values, cuts_for(values))
  var lows = [Int.max_value(); code_count], highs = [Int.min_value(); code_count]
  for row, code in codes {
    invariant every done in 0..row {
      lows[codes[done]] <= values.number(done) <= highs[codes[done]]
    }

    value = values.get(row)
    if value < lows[code] { lows[code] = value }
    if value > highs[code] { highs[code] = value }
  }

  // A code that no value has takes the range of the next one in use, or else of the last.
  var used = codes.max() else panic("there's a value")
  for code in reverse 0..code_count {
    invariant every row, each in codes { lows[each] <= values.number(row) <= highs[each] }

    if lows[code] <= highs[code] { used = u8(code) }
    (lows[code], highs[code]) = (lows[used], highs[used])
  }

  codebook = Codebook { lows: Packed.of_list(lows), highs: Packed.of_list(highs) }
  if not codebook.check_order() { panic("a higher value never has a lower code") }
  Sketch { codebook, codes }
}

// Where each code's range starts, as a distance from the packing's low end.
type Cuts = [u64; code_count]

// Looking codes up is quicker than searching for them, if the table isn't longer than the values.
fn codes_for(values: Packed, cuts: Cuts) -> List<u8> {
  claim result.size == values.size

  last_cut = cuts[code_count - 1]
  if last_cut >= u64(values.size) {
    return List.filled_by(values.size, row => code_of(cuts, values.offset_at(row)))
  }

  var by_offset = List<u8>()
  for code in 1..code_count { by_offset.grow_to(Int(cuts[code]), u8(code - 1)) }
  by_offset.push(code_count - 1)
  List.filled_by(values.size, row => by_offset[Int(min(values.offset_at(row), last_cut))])
}

// Returns the last code whose range starts at or below the offset.
inline fn code_of(cuts: Cuts, offset: u64) -> u8 {
  var code = u8(0)
  for bit in reverse 0..8 { code |= u8(Int(cuts[code | (1 << bit)] <= offset) << bit) }
  code
}

// How many columns' codes fit in a word.
pub const max_grid_width = 8

// Several columns' codes, a row at a time, so that one read of memory gets all of a row's.
pub type CodeGrid { width: Int, codes: List<u8> }

pub fn CodeGrid.new(size: Size, width: Size) -> CodeGrid {
  require width <= max_grid_width

  CodeGrid { width, codes: List.filled(size * width + max_grid_width, 0) }
}

pub fn CodeGrid.set_column(edit self, column: Int, codes: [u8]) {
  for row, code in codes { @codes[row * @width + column] = code }
}

// Adds these rows' codes to `out`, for one column after another.
pub fn CodeGrid.append_for(self, rows: [u32], columns: [Int], edit out: List<u8>) {
  words = List.filled_by(rows.size, step => {
    if rows.get(step + prefetch_steps) is some(later) { @codes.prefetch(later * @width) }
    @codes.load_le64(rows[step] * @width)
  })

  for column in columns {
    start = out.size
    out.grow_by(words.size, 0)
    copy_byte(words, 8 * column, edit out[start..])
  }
}

simd fn copy_byte(words: [u64], shift: Int, edit out: [u8]) {
  require out.size == words.size, 0 <= shift < 64

  for at in 0..words.size { out[at] = u8.wrap(words[at] >> shift) }
}

const sample_size = 4096

// Some neighbors in the sorted sample. `slack` is how much they'd lose in all by sharing a code.
data Group { from: Int, to: Int, slack: F64 }

fn Group.new(sample: [u64], from: Int, to: Int) -> Group {
  Group { from, to, slack: F64(to - from) * F64(sample[to - 1] - sample[from]) }
}

// A value that the sample has this often is common.
const common_run = 16

// Returns some of the values in order, as distances from the packing's low end. It adds the lowest
// distance, and the one after each common value, so that a rare value can't widen a common one's
// range just because the sample missed it.
fn sample_of(values: Packed) -> List<u64> {
  size = min(values.size, sample_size)
  var sample = List.filled_by(size, at => values.offset_at(at * values.size / size)).sorted()
  if size == values.size { return sample }
  highest = distance(values.packing.low, values.packing.high)
  after_common = sample
    .chunks_by(offset => offset)
    .filter_map(run => if run.size >= common_run and run[0] < highest { run[0] + 1 } else { none })
  sample.push(0)
  sample.append(after_common)
  sample.sorted()
}

fn cuts_for(values: Packed) -> Cuts {
  sample = sample_of(values)
  var groups = [Group.new(sample, 0, sample.size)].list()
  while groups.size < code_count {
    // Most splits halve a range. The others halve a crowd, or a few far-off values would leave
    // all the rest with one code.
    by_crowd = groups.size % 4 == 0
    at = groups.find_max_by(group => {
      if by_crowd and group.slack > 0.0 { F64(group.to - group.from) } else { group.slack }
    }) else panic("there's always a group")

    Group { from, to, slack } = groups[at]
    if slack == 0.0 { break }
    (low, high) = (sample[from], sample[to - 1])
    limit = if by_crowd { min(sample[(from + to) / 2], high - 1) } else { low + (high - low) / 2 }
    split = first_where(from, to, position => sample[position] > limit)
    groups[at] = Group.new(sample, from, split)
    groups.insert(at + 1, Group.new(sample, split, to))
  }

  // A few groups are spread out, so that a code's top bits are enough to tell them apart.
  spread = 8 - (groups.size - 1).bit_width()
  var cuts: Cuts = [0; code_count]
  for code, edit cut in cuts {
    group = min(code >> spread, groups.size - 1)
    if group > 0 { cut = sample[groups[group].from] }
  }

  cuts
}
