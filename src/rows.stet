// Products in memory, in order of identifier, with a packed column for each measure.
import ./ordering { sort_positions }
import ./packed { Packed, Packing }
import ./scores { Id }

pub data Rows { ids: Packed, columns: List<Packed> }

pub fn Rows.empty(width: Size) -> Rows {
  Rows { ids: Packed.empty(), columns: List.filled(width, Packed.empty()) }
}

// Each line is an identifier and then `width` values.
pub fn Rows.of_lines(width: Size, lines: [List<Int>]) -> Rows {
  var collector = Collector.new(width)
  for line in lines { collector.add(line) }
  collector.finish()
}

pub fn Rows.size(self) -> Size { @ids.size }

pub fn Rows.values_at(self, row: Int) -> List<Int> { @columns.map(column => column.get(row)) }

pub fn Rows.line_at(self, row: Int) -> List<Int> { [@ids.get(row)].list() + @values_at(row) }

pub fn Rows.lines(self) -> List<List<Int>> { List.filled_by(@size(), row => @line_at(row)) }

// Returns these rows, apart from those at the rising positions in `dropped`, together with the
// `newer` ones, which replace any that have the same identifier.
pub fn Rows.merged(take self, dropped: [Int], take newer: Rows) -> Rows {
  if @size() == 0 { return newer }
  if newer.size() == 0 and dropped.is_empty() { return self }

  // The newer rows are numbered on from the last of these.
  var picks = List<u32>(), next_newer = 0, next_dropped = 0
  picks.reserve_exact(@size() - dropped.size + newer.size())
  for row in 0..@size() {
    if dropped.get(next_dropped) == row {
      next_dropped += 1
      continue
    }

    id = @ids.get(row)
    while next_newer < newer.size() and newer.ids.get(next_newer) < id {
      picks.push(u32(@size() + next_newer))
      next_newer += 1
    }

    if next_newer == newer.size() or newer.ids.get(next_newer) != id { picks.push(u32(row)) }
  }

  for row in next_newer..newer.size() { picks.push(u32(@size() + row)) }
  @ids = pick(@ids, newer.ids, picks)
  for at, edit column in @columns { column = pick(column, newer.columns[at], picks) }
  self
}

fn covering(first: Packed, second: Packed) -> Packing {
  if second.size == 0 { first.packing } else { first.packing.union(second.packing) }
}

fn pick(first: Packed, second: Packed, picks: [u32]) -> Packed {
  Packed.within(picks.size, covering(first, second), at => {
    row = Int(picks[at])
    if row < first.size { first.get(row) } else { second.get(row - first.size) }
  })
}

pub data UnknownId { id: Id }

// Sets these columns to the values in `changes`. If that has products that aren't here, it changes
// nothing and fails with the lowest.
pub fn Rows.update(edit self, columns: [Int], take changes: Rows) {
  // The changed rows are numbered on from the last of these.
  var picks = List.filled_by(@size(), row => u32(row)), row = 0
  for at in 0..changes.size() {
    id = changes.ids.get(at)
    while row < @size() and @ids.get(row) < id { row += 1 }
    if row == @size() or @ids.get(row) != id { fail UnknownId { id } }
    picks[row] = u32(@size() + at)
  }

  for at, column in columns {
    @columns[column] = pick(@columns[column], changes.columns[at], picks)
  }
}

// This is small enough that a block is still in the fastest cache when it's packed.
const block_lines = 512

// Gathers products in any order. It packs them a block at a time, so they never take much more
// memory than the result does.
pub type Collector {
  cells: List<Int> = [],       // The lines that aren't in a block yet.
  blocks: List<List<Packed>>,  // For the identifiers, and then for each measure.
  size: Size = 0,
}

pub fn Collector.new(width: Size) -> Collector { Collector { blocks: List.filled(width + 1, []) } }

// A line is an identifier and then its values.
pub inline fn Collector.add(edit self, line: [Int]) {
  require line.size == @blocks.size

  @cells.extend(line)
  @size += 1
  if @size % block_lines == 0 { @pack_block() }
}

fn Collector.pack_block(edit self) {
  stride = @blocks.size
  for column, edit blocks in @blocks {
    blocks.push(Packed.fitted(@cells.size / stride, line => @cells[line * stride + column]))
  }

  @cells.clear()
}

// If an identifier repeats, its last line counts.
pub fn Collector.finish(take self) -> Rows {
  if @size == 0 { return Rows.empty(@blocks.size - 1) }
  if not @cells.is_empty() { @pack_block() }

  unsorted = Packed.joined(@blocks.remove(0))
  var order = List<u32>()
  sort_positions(unsorted, edit order)
  var ids = unsorted.select(order), kept = 0
  for at in 0..order.size {
    order[kept] = order[at]
    kept += Int(at + 1 == ids.size or ids.get(at + 1) != ids.get(at))
  }

  if kept < order.size {
    order.truncate(kept)
    ids = unsorted.select(order)
  }

  var columns = List<Packed>()
  for blocks in take @blocks { columns.push(Packed.joined(blocks).select(order)) }
  Rows { ids, columns }
}
