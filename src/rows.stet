// Products in memory, in order of identifier, with a packed column for each measure.
part proofs/rows

import ./catalog { Cell, Product }
import ./ordering { sort_positions }
import ./packed { Packed, Packing }
import ./scores { Id, Scored, Term, points_for }

pub data Rows { ids: Packed, columns: List<Packed> }

pub fn Rows.empty(width: Size) -> Rows {
  Rows { ids: Packed.empty(), columns: List.filled(width, Packed.empty()) }
}

// Each line is an identifier and then `width` values.
pub fn Rows.of_lines(width: Size, lines: [List<Int>]) -> Rows {
  var collector = Collector.new(width)
  for line in lines { collector.add(line) }
  collector.finish()
}

pub fn Rows.size(self) -> Size { @ids.size }

pub fn Rows.values_at(self, row: Int) -> List<Int> { @columns.map(column => column.get(row)) }

pub fn Rows.line_at(self, row: Int) -> List<Int> { [@ids.get(row)].list() + @values_at(row) }

pub fn Rows.lines(self) -> List<List<Int>> { List.filled_by(@size(), row => @line_at(row)) }

pub inline fn Rows.score_at(self, row: Int, terms: [Term]) -> Scored {
  claim every product: Product {
    if @is_product(row, product) { result.place() == product.place(terms) }
  }

  var score = i128(0)
  for at, term in terms {
    invariant every product: Product {
      if @is_product(row, product) { score == product.score(terms[..at]) }
    }

    score += points_for(term.weight, @columns[term.column].get(row))
  }

  Scored { id: @ids.get(row), score }
}

pub spec fn Rows.value(self, row: Int, column: Int) -> Int {
  if @columns.get(column) is some(values) { values.number(row) } else { 0 }
}

pub spec fn Rows.has_at(self, row: Int, cell: Cell) -> Bool {
  @ids.number(row) == cell.id and @value(row, cell.column) == cell.value
}

pub spec fn Rows.has(self, cell: Cell) -> Bool {
  any row in 0..@ids.size { @has_at(row, cell) }
}

pub spec fn Rows.has_id(self, id: Int) -> Bool { @ids.has(id) }

pub spec fn Rows.is_product(self, row: Int, product: Product) -> Bool {
  product.id == @ids.number(row)
    and product.values.size == @columns.size
    and every column, values in @columns { product.values[column] == values.number(row) }
}

// Whether the rows are just these products.
pub spec fn Rows.holds(self, products: [Product]) -> Bool {
  products.size == @ids.size and every row, product in products { @is_product(row, product) }
}

// Every column has every row, and the identifiers rise, so that no product is here twice.
pub spec fn Rows.is_sound(self, width: Int) -> Bool {
  @columns.size == width
    and (every values in @columns { values.size == @ids.size })
    and every row in 0..@ids.size {
      every lower in 0..row { @ids.number(lower) < @ids.number(row) }
    }
}

// Tests at run time what `is_sound` states.
pub fn Rows.is_well_formed(self, width: Int) -> Bool {
  claim if result { @is_sound(width) }

  for row in 1..@size() {
    invariant every done in 0..min(row, @ids.size) {
      every lower in 0..done { @ids.number(lower) < @ids.number(done) }
    }

    if @ids.get(row - 1) >= @ids.get(row) { return false }
  }

  @columns.size == width and @columns.all(values => values.size == @size())
}

// Returns the rows that have these identifiers.
pub fn Rows.rows_of(self, ids: Set<Id>) -> List<Int> {
  claim is_rising(result)
  claim every row in 0..@ids.size { result.has(row) == ids.has(@ids.number(row)) }

  var rows = List<Int>()
  for row in 0..@size() {
    if ids.has(@ids.get(row)) { rows.push(row) }
  }

  rows
}

// Moves each column to its position in `columns`, which has all those below `width`.
pub fn Rows.arranged(take self, columns: [Int], width: Size) -> Rows {
  proved require @is_sound(columns.size) and are_distinct(columns, width)
  proved require every column in 0..width { columns.has(column) }
  spec given = old self
  claim result.ids == given.ids and result.is_sound(width)
  claim every cell: Cell {
    if 0 <= cell.column < width { result.has(cell) == is_change(columns, given, cell) }
  }

  var ordered = List.filled(width, Packed.empty())
  for at, values in take @columns {
    invariant ordered.size == width
      and every done in 0..at { ordered[columns[done]] == given.columns[done] }

    ordered[columns[at]] = values
  }

  Rows { ids: take @ids, columns: ordered }
}

pub spec fn is_rising(rows: [Int]) -> Bool {
  every at in 0..rows.size {
    0 <= rows[at] and every lower in 0..at { rows[lower] < rows[at] }
  }
}

// Returns these rows, apart from those at the rising positions in `dropped`, together with the
// `newer` ones, which replace any that have the same identifier.
pub fn Rows.merged(take self, dropped: [Int], take newer: Rows) -> Rows {
  spec older = old self
  spec added = old newer
  spec is_valid =
    older.is_sound(older.columns.size) and added.is_sound(older.columns.size) and is_rising(dropped)
  claim if is_valid { result.is_sound(older.columns.size) }
  claim every cell: Cell {
    if is_valid {
      result.has(cell)
        == (added.has(cell) or (not added.has_id(cell.id) and older.has_kept(dropped, cell)))
    }
  }

  if @size() == 0 { return newer }
  if newer.size() == 0 and dropped.is_empty() { return self }
  picks = @merge_order(dropped, newer)
  @ids = pick(@ids, newer.ids, picks)
  for at, edit column in @columns { column = pick(column, newer.columns[at], picks) }

  proof if is_valid { picked_rows_are_merged(self, older, dropped, added, picks) }
  self
}

pub spec fn Rows.has_kept(self, dropped: [Int], cell: Cell) -> Bool {
  any row in 0..@ids.size { @has_at(row, cell) and not dropped.has(row) }
}

// Lists the rows of a merge in order. The newer rows are numbered on from the last of these.
fn Rows.merge_order(self, dropped: [Int], newer: Rows) -> List<u32> {
  spec is_valid = @is_sound(@columns.size) and newer.is_sound(@columns.size) and is_rising(dropped)
  claim if is_valid {
    is_merged_up_to(result, self, dropped, newer, @ids.size, newer.ids.size)
  }

  var picks = List<u32>(), next_newer = 0, next_dropped = 0
  picks.reserve_exact(@size() - dropped.size + newer.size())
  for row in 0..@size() {
    invariant 0 <= next_newer <= newer.ids.size and 0 <= next_dropped <= dropped.size
    invariant if is_valid {
      (every at in 0..dropped.size { (at < next_dropped) == (dropped[at] < row) })
        and is_merged_up_to(picks, self, dropped, newer, row, next_newer)
    }

    if dropped.get(next_dropped) == row {
      next_dropped += 1
      continue
    }

    id = @ids.get(row)
    while next_newer < newer.size() and newer.ids.get(next_newer) < id {
      invariant if is_valid {
        is_merged_up_to(picks, self, dropped, newer, row, next_newer)
      }

      picks.push(u32(@size() + next_newer))
      next_newer += 1
    }

    if next_newer == newer.size() or newer.ids.get(next_newer) != id { picks.push(u32(row)) }
  }

  for row in next_newer..newer.size() {
    invariant if is_valid { is_merged_up_to(picks, self, dropped, newer, @ids.size, row) }

    picks.push(u32(@size() + row))
  }

  picks
}

fn covering(first: Packed, second: Packed) -> Packing {
  if second.size == 0 { first.packing } else { first.packing.union(second.packing) }
}

fn pick(first: Packed, second: Packed, picks: [u32]) -> Packed {
  claim if picks.all(row => row < first.size + second.size) {
    is_picked(result, first, second, picks)
  }

  Packed.within(picks.size, covering(first, second), at => {
    row = Int(picks[at])
    if row < first.size { first.get(row) } else { second.get(row - first.size) }
  })
}

pub data UnknownId { id: Id }

// Whether an edit that sets these columns to the values in `changes` sets this cell's.
pub spec fn is_changed(columns: [Int], changes: Rows, cell: Cell) -> Bool {
  columns.has(cell.column) and changes.has_id(cell.id)
}

// Whether it sets it to this value.
pub spec fn is_change(columns: [Int], changes: Rows, cell: Cell) -> Bool {
  any at, column in columns {
    column == cell.column and changes.has(Cell { ..cell, column: at })
  }
}

pub spec fn are_distinct(columns: [Int], width: Int) -> Bool {
  every at, column in columns {
    0 <= column < width and every lower in 0..at { columns[lower] != column }
  }
}

// Sets these columns to the values in `changes`. If that has products that aren't here, it changes
// nothing and fails with the lowest.
pub fn Rows.update(edit self, columns: [Int], changes: Rows) {
  spec before = old self
  spec is_valid = before.is_sound(before.columns.size)
    and changes.is_sound(columns.size)
    and are_distinct(columns, before.columns.size)
  claim @ids == before.ids and (succeeds or self == before)
  claim if succeeds and is_valid { @is_sound(before.columns.size) }
  claim every cell: Cell {
    if succeeds and is_valid {
      @has(cell)
        == if is_changed(columns, changes, cell) {
          is_change(columns, changes, cell)
        } else {
          before.has(cell)
        }
    }
  }

  picks = @update_order(changes)
  for at, column in columns {
    invariant if is_valid {
      (every done in 0..at {
        is_picked(
          @columns[columns[done]],
          before.columns[columns[done]],
          changes.columns[done],
          picks,
        )
      })
        and every other in 0..@columns.size {
          columns[..at].has(other) or @columns[other] == before.columns[other]
        }
    }

    @columns[column] = pick(@columns[column], changes.columns[at], picks)
  }

  prove every cell: Cell {
    if is_valid {
      @has(cell)
        == if is_changed(columns, changes, cell) {
          is_change(columns, changes, cell)
        } else {
          before.has(cell)
        }
    }
  } by {
    picked_columns_are_updated(self, before, columns, changes, picks, cell)
  }
}

// For each row, picks itself or its change. Those are numbered on from the last of these.
fn Rows.update_order(self, changes: Rows) -> List<u32> {
  spec is_valid = @is_sound(@columns.size) and changes.is_sound(changes.columns.size)
  claim if succeeds and is_valid { is_updated_up_to(result, self, changes, changes.ids.size) }

  var picks = List.filled_by(@size(), row => u32(row)), row = 0
  for at in 0..changes.size() {
    id = changes.ids.get(at)
    while row < @size() and @ids.get(row) < id { row += 1 }
    if row == @size() or @ids.get(row) != id { fail UnknownId { id } }
    picks[row] = u32(@size() + at)
  }

  picks
}

// This is small enough that a block is still in the fastest cache when it's packed.
const block_lines = 512

// Gathers products in any order. It packs them a block at a time, so they never take much more
// memory than the result does.
pub type Collector {
  cells: List<Int> = [],       // The lines that aren't in a block yet.
  blocks: List<List<Packed>>,  // For the identifiers, and then for each measure.
  size: Size = 0,
}

pub fn Collector.new(width: Size) -> Collector { Collector { blocks: List.filled(width + 1, []) } }

// A line is an identifier and then its values.
pub inline fn Collector.add(edit self, line: [Int]) {
  require line.size == @blocks.size

  @cells.extend(line)
  @size += 1
  if @size % block_lines == 0 { @pack_block() }
}

fn Collector.pack_block(edit self) {
  stride = @blocks.size
  for column, edit blocks in @blocks {
    blocks.push(Packed.fitted(@cells.size / stride, line => @cells[line * stride + column]))
  }

  @cells.clear()
}

// If an identifier repeats, its last line counts.
pub fn Collector.finish(take self) -> Rows {
  if @size == 0 { return Rows.empty(@blocks.size - 1) }
  if not @cells.is_empty() { @pack_block() }

  unsorted = Packed.joined(@blocks.remove(0))
  var order = List<u32>()
  sort_positions(unsorted, edit order)
  var ids = unsorted.select(order), kept = 0
  for at in 0..order.size {
    order[kept] = order[at]
    kept += Int(at + 1 == ids.size or ids.get(at + 1) != ids.get(at))
  }

  if kept < order.size {
    order.truncate(kept)
    ids = unsorted.select(order)
  }

  var columns = List<Packed>()
  for blocks in take @blocks { columns.push(Packed.joined(blocks).select(order)) }
  Rows { ids, columns }
}
