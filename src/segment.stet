// Some products, and a sorted index of them for each measure. A segment's pages never change. When
// a product is changed or removed, its row is only listed as dead.
import ./index { Builder, Index, PageEntries }
import ./lane { Direction, Lane }
import ./packed { Packed }
import ./page_file { Link, Reader, Writer }
import ./products { Products }
import ./row_set { RowSet }
import ./rows { Collector, Rows }
import ./sketch { CodeGrid, Sketch, max_grid_width }

// With up to this many measures, each index carries the codes of all the others. That takes room
// by the square of their number, so a wider store keeps one list for each measure, in row order.
const max_carrying_width = max_grid_width

pub data Segment {
  products: Products,
  indexes: List<Link>,
  code_lists: List<Link>,  // Empty if the indexes carry the codes.
  byte_size: Size,         // Of those three.
  dead: SavedRows? = none,
  newly_dead: List<Int> = [],  // More dead rows, in order, which are too few to write out yet.
}

// Where a RowSet is in the file.
pub data SavedRows { count: Size, link: Link }

pub fn write(edit writer: Writer, rows: Rows, page_entries: PageEntries) -> Segment {
  require rows.size() > 0

  // The products and every index are written from these same rows, each index from its own column.
  claim if succeeds {
    any products.write(_, written) returned stored { written == rows and stored == result.products }
  }

  claim if succeeds {
    result.indexes.size == rows.columns.size and are_indexes_of(result.indexes, rows)
  }

  claim if succeeds { result.dead is none and result.newly_dead.is_empty() }

  start = writer.end()
  stored = products.write(edit writer, rows)
  var builder = Builder.new(page_entries, stored.salt)
  var indexes = List<Link>(), code_lists = List<Link>()
  width = rows.columns.size
  if width <= max_carrying_width {
    var grid = CodeGrid.new(rows.size(), width)
    codebooks = List.filled_by(width, column => {
      Sketch { codebook, codes } = Sketch.of(rows.columns[column])
      grid.set_column(column, codes)
      codebook
    })

    for column, values in rows.columns {
      invariant indexes.size == column and are_indexes_of(indexes, rows)

      others = List.filled_by(width, other => other).filter(other => other != column)
      indexes.push(builder.write(edit writer, values, codebooks[column], grid, others))
    }
  } else {
    for column, values in rows.columns {
      invariant indexes.size == column and are_indexes_of(indexes, rows)

      sketch = Sketch.of(values)
      code_lists.push(writer.add_record(sketch.codes))
      indexes.push(builder.write(edit writer, values, sketch.codebook, CodeGrid.new(0, 0), []))
    }
  }

  Segment { products: stored, indexes, code_lists, byte_size: writer.end() - start }
}

spec fn are_indexes_of(indexes: [Link], rows: Rows) -> Bool {
  every column, index in indexes {
    any Builder.write(values: values) returned link {
      link == index and rows.columns.get(column) == values
    }
  }
}

pub fn Segment.size(self) -> Size { @products.size }

pub fn Segment.dead_count(self) -> Size { (@dead?.count else 0) + @newly_dead.size }

pub fn Segment.live_count(self) -> Size { @size() - @dead_count() }

// How much of the file it uses.
pub fn Segment.used_bytes(self) -> Size { @byte_size + (@dead?.link.size else 0) }

pub fn Segment.lane(self, reader: Reader, column: Int, direction: Direction) -> Lane {
  Lane.new(Index.read_from(reader, @indexes[column]), direction)
}

// Which of the lists of codes in the pages of one column's index is for the other column.
pub fn carried_list(index_column: Int, other: Int) -> Int { other - Int(other > index_column) }

pub type DeadRows { saved: RowSet, unsaved: RowSet }

pub fn Segment.dead_rows(self, reader: Reader) -> DeadRows {
  saved = match @dead {
    some(rows) => RowSet.of_bytes(@size(), rows.count, reader.read_record(rows.link))
    none => RowSet.of(@size(), [])
  }

  DeadRows { saved, unsaved: RowSet.of(@size(), @newly_dead) }
}

pub fn DeadRows.has(self, row: Int) -> Bool { @saved.has(row) or @unsaved.has(row) }

// In order.
pub fn DeadRows.list(self) -> List<Int> { (@saved.list() + @unsaved.list()).sorted() }

// Returns the live products that have these rising identifiers, and their rows.
pub fn Segment.find_live(self, reader: Reader, ids: Packed) -> (Rows, List<Int>) {
  dead = @dead_rows(reader)
  var found = Collector.new(@indexes.size), rows = List<Int>()
  @products.find_all(reader, ids, (row, line) => {
    if dead.has(row) { return }
    found.add(line)
    rows.push(row)
  })

  (found.finish(), rows)
}

pub fn Segment.list_as_dead(edit self, rows: [Int]) {
  claim every row: Int {
    @newly_dead.has(row) == ((old @newly_dead).has(row) or rows.has(row))
  }

  @newly_dead.extend(rows)
  @newly_dead.sort()
}

pub spec fn Segment.has_pages_of(self, other: Segment) -> Bool {
  @products == other.products and @indexes == other.indexes and @code_lists == other.code_lists
}

// Moves the newly dead rows out of the Segment and into the file.
pub fn Segment.save_dead_rows(edit self, reader: Reader, edit writer: Writer) {
  claim @has_pages_of(old self)

  if @newly_dead.is_empty() { return }
  all = @dead_rows(reader).list()
  link = writer.add_record(RowSet.of(@size(), all).as_bytes())
  (@dead, @newly_dead) = (SavedRows { count: all.size, link }, [])
}
