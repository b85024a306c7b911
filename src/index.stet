// A measure's sorted index. Its entries are in order of value, and then of row. A page has their
// values, then their rows, and then a list of their codes for each column that it carries.
//
// A run of equal values is either inside one page, or has pages to itself. That lets it be read by
// rising row from either end of the index.
import bytes { Bytes }
import ./number_set { NumberSet }
import ./ordering { sort_positions }
import ./packed { Packed, Packing, first_where }
import ./page_file { Damaged, Link, Reader, Writer, seal_bytes }
import ./row_mask { RowMask }
import ./sketch { CodeGrid, Codebook }

// The most entries in a page.
pub type PageEntries = Int where it >= 3, "has to be at least 3"

pub const default_page_entries = 2048

// Where an index's pages are, and what's in them. `starts` and `offsets` end with one more number,
// for where the last page ends.
pub data Index {
  starts: Packed,   // How many entries come before each page.
  offsets: Packed,  // Where each page is in the file.
  lows: Packed,     // Each page's first value.
  highs: Packed,    // Each page's last value.
  salt: u32,
  codebook: Codebook,  // For this measure's codes.
}

pub Index is Bytes { is_saved = true }

// Writes indexes one after another, in the same memory.
pub type Builder { page_entries: PageEntries, salt: u32, order: List<u32> = [] }

pub fn Builder.new(page_entries: PageEntries, salt: u32) -> Builder {
  Builder { page_entries, salt }
}

// Adds the index of these values, whose entries carry their rows' codes for the `carried` columns.
pub fn Builder.write(
  edit self,
  edit writer: Writer,
  values: Packed,
  codebook: Codebook,
  codes: CodeGrid,
  carried: [Int],
) -> Link {
  sort_positions(values, edit @order)
  row_packing = packing_for_rows(values.size)
  var starts = [0].list(), offsets = [Int(writer.end())].list()
  var lows = List<Int>(), highs = List<Int>(), start = 0
  while start < values.size {
    rows = @order[start..page_end(values, @order, start, @page_entries)]
    packing = Packing.new(values.get(rows[0]), values.get(rows[rows.size - 1]))
    writer.add_page(@salt, (edit page) => {
      packing.append(edit page, rows.size, at => values.get_at_step(rows, at))
      row_packing.append(edit page, rows.size, at => rows[at])
      if not carried.is_empty() { codes.append_for(rows, carried, edit page) }
    })

    start += rows.size
    starts.push(start)
    offsets.push(writer.end())
    lows.push(packing.low)
    highs.push(packing.high)
  }

  writer.add_record(bytes.encode(Index {
    starts: Packed.of_list(starts),
    offsets: Packed.of_list(offsets),
    lows: Packed.of_list(lows),
    highs: Packed.of_list(highs),
    salt: @salt,
    codebook,
  }))
}

fn packing_for_rows(size: Size) -> Packing { Packing.new(0, size - 1) }

fn page_end(values: Packed, order: [u32], start: Int, page_entries: PageEntries) -> Int {
  end = start + min(page_entries, order.size - start)
  first = values.get(order[start])
  if start > 0 and values.get(order[start - 1]) == first {
    return first_where(start, end, at => values.get(order[at]) > first)
  }

  if end == order.size { return end }
  next = values.get(order[end])
  if next == first { end } else { first_where(start, end, at => values.get(order[at]) == next) }
}

pub fn Index.read_from(reader: Reader, link: Link) -> Index {
  bytes.try_decode<Index>(reader.read_record(link))
    else fail Damaged { detail: "the index at byte {link.at} can't be decoded" }
}

pub fn Index.page_count(self) -> Size { @lows.size }

// In entries.
pub fn Index.size(self) -> Int { @starts.get(@page_count()) }

// Returns where the entries that have these values are. It only reads the pages in which a range
// starts or ends.
pub fn Index.positions_of(self, reader: Reader, values: NumberSet) -> NumberSet {
  values.positions_in(@size(), edges => @count_below(reader, edges))
}

fn Index.count_below(self, reader: Reader, values: [Int]) -> List<Int> {
  var page = Page.empty(), loaded: Int? = none
  values.map(value => {
    number = @highs.count_below(value)
    start = @starts.get(number)
    if number == @page_count() or @lows.get(number) >= value { return start }
    if loaded != number { page.load(reader, self, number) }
    loaded = number
    start + first_where(0, page.size, at => page.value(at) >= value)
  })
}

// Returns the rows of the entries at these positions.
pub fn Index.rows_at(self, reader: Reader, positions: NumberSet) -> RowMask {
  var rows = RowMask.new(@size()), page = Page.empty(), start = 0
  for range in positions.ranges {
    var from = range.low
    while from <= range.high {
      if from >= start + page.size {
        number = @starts.count_below(from + 1) - 1
        page.load(reader, self, number)
        start = @starts.get(number)
      }

      to = min(range.high + 1, start + page.size)
      for at in from - start..to - start { rows.add(page.row(at)) }
      from = to
    }
  }

  rows
}

// A page as it was read. The next one is read into the same memory.
pub type Page {
  pub readonly size: Int = 0,  // In entries.
  values: Packing = Packing.new(0, 0),
  rows: Packing = Packing.new(0, 0),
  rows_at: Int = 0,
  codes_at: Int = 0,
  content: List<u8> = [],
}

pub fn Page.empty() -> Page { Page {} }

pub fn Page.load(edit self, reader: Reader, index: Index, number: Int) {
  at = index.offsets.get(number)
  reader.read_pages(at, index.offsets.get(number + 1) - at, 1, index.salt, edit @content)
  @size = index.starts.get(number + 1) - index.starts.get(number)
  @values = Packing.new(index.lows.get(number), index.highs.get(number))
  @rows = packing_for_rows(index.size())
  @rows_at = @values.byte_size(@size)
  @codes_at = @rows_at + @rows.byte_size(@size)
}

// These three say what `value`, `row` and `codes` return.
pub spec fn Page.value_at(self, at: Int) -> Int { @values.number(@content, at) }

pub spec fn Page.row_at(self, at: Int) -> Int {
  if 0 <= @rows_at <= @content.size { @rows.number(@content[@rows_at..], at) } else { -1 }
}

pub spec fn Page.code_at(self, list: Int, at: Int) -> u8 {
  @content.get(@codes_at + list * @size + at) else 0
}

pub inline fn Page.value(self, at: Int) -> Int {
  claim result == @value_at(at)

  @values.get(@content, at)
}

pub inline fn Page.row(self, at: Int) -> Int {
  claim result == @row_at(at)

  @rows.get(@content[@rows_at..], at)
}

// Each entry's code from one of the lists that the index carries.
pub inline fn Page.codes(self, list: Int) -> [u8] {
  claim every at, code in result { code == @code_at(list, at) }

  @content[@codes_at + list * @size..][..@size]
}

// The positions that have the same value as this one, from the first to just past the last.
pub fn Page.run_around(self, at: Int) -> (Int, Int) {
  if @values.bits == 0 { return (0, @size) }
  value = @value(at)
  (
    first_where(0, at, other => @value(other) == value),
    first_where(at, @size, other => @value(other) > value),
  )
}
