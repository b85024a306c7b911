// Products on disk, in order of identifier. A product's *row* is its position in that order.
//
// The pages are small and all of one size, so a row is one short read away, with no tree above it.
// Each has a slice of every packed column.
import crc
import ./number_set { NumberSet }
import ./packed { Packed, Packing, first_where, padding }
import ./page_file { Reader, Writer, seal_bytes }
import ./rows { Rows }
import ./scores { Id }

// This is a multiple of 8, so that a page has whole bytes of each column.
const page_rows = 32

// How much to read at once when most pages are wanted.
const chunk_bytes = 48 << 10

pub data Products {
  at: Size,
  size: Size,               // In rows.
  packings: List<Packing>,  // For the identifiers, and then for each measure.
  salt: u32,                // A checksum of all the rows, which seeds each page's.
}

fn slice_bytes(packing: Packing) -> Size { packing.byte_size(page_rows) }

pub fn write(edit writer: Writer, rows: Rows) -> Products {
  var salt = crc.crc32c(0, rows.ids.as_bytes())
  for column in rows.columns { salt = crc.crc32c(salt, column.as_bytes()) }
  at = writer.end()
  for number in 0..rows.size().ceil_div(page_rows) {
    writer.add_page(salt, (edit page) => {
      add_slice(edit page, rows.ids, number)
      for column in rows.columns { add_slice(edit page, column, number) }
    })
  }

  packings = [rows.ids.packing].list() + rows.columns.map(column => column.packing)
  Products { at, size: rows.size(), packings, salt }
}

fn add_slice(edit page: List<u8>, column: Packed, number: Int) {
  size = slice_bytes(column.packing)
  end = page.size + size
  page.extend(column.as_bytes()[number * size..].first_items(size))
  page.grow_to(end, 0)
}

pub fn Products.page_count(self) -> Size { @size.ceil_div(page_rows) }

fn Products.page_bytes(self) -> Size { @packings.sum(packing => slice_bytes(packing)) + seal_bytes }

fn Products.chunk_pages(self) -> Size { chunk_bytes.ceil_div(@page_bytes()) }

pub fn Products.read_all(self, reader: Reader) -> Rows {
  var cursor = Cursor.new(self), columns = @packings.map(_ => List<u8>())
  for at, edit column in columns {
    column.reserve_exact(@page_count() * slice_bytes(@packings[at]) + padding)
  }

  while cursor.to_page < @page_count() {
    cursor.load(reader, cursor.to_page, min(cursor.to_page + @chunk_pages(), @page_count()))
    for at, edit column in columns {
      size = slice_bytes(@packings[at])
      for page in cursor.from_page..cursor.to_page { column.extend(cursor.slice(page, at)[..size]) }
    }
  }

  var packed = List.filled_by(columns.size, at => {
    columns[at].truncate(@packings[at].byte_size(@size))
    Packed.of_bytes(@size, @packings[at], columns[at].take())
  })

  ids = packed.remove(0)
  Rows { ids, columns: packed }
}

// Reads single products, and keeps the pages that it read last.
pub type Cursor {
  pub readonly products: Products,
  starts: List<Size>,  // Where each column's slice is in a page.
  page_bytes: Size,
  row: Int = 0,
  from_page: Int = 0,
  to_page: Int = 0,
  content: List<u8> = [],
}

pub fn Cursor.new(products: Products) -> Cursor {
  var starts: List<Size> = [0]
  for at, packing in products.packings { starts.push(starts[at] + slice_bytes(packing)) }
  Cursor { products, starts, page_bytes: products.page_bytes() }
}

fn Cursor.load(edit self, reader: Reader, from_page: Int, to_page: Int) {
  (@from_page, @to_page) = (from_page, from_page)  // It has no pages if the read fails.
  at = @products.at + from_page * @page_bytes
  reader.read_pages(at, @page_bytes, to_page - from_page, @products.salt, edit @content)
  @to_page = to_page
}

pub fn Cursor.move_to(edit self, reader: Reader, row: Int) {
  require 0 <= row < @products.size

  page = row / page_rows
  if not (@from_page <= page < @to_page) { @load(reader, page, page + 1) }
  @row = row
}

pub fn Cursor.id(self) -> Id { @cell(@row, 0) }

pub fn Cursor.value(self, column: Int) -> Int { @cell(@row, column + 1) }

inline fn Cursor.cell(self, row: Int, at: Int) -> Int {
  @products.packings[at].get(@slice(row / page_rows, at), row % page_rows)
}

// The content from the start of a page's slice of a column.
inline fn Cursor.slice(self, page: Int, at: Int) -> [u8] {
  require @from_page <= page < @to_page

  @content[(page - @from_page) * @page_bytes + @starts[at]..]
}

// Calls `found` with the row and the line of each product that has one of these rising identifiers.
pub fn Products.find_all(self, reader: Reader, ids: Packed, found: fn(Int, [Int])) {
  var line = List.filled(@packings.size, 0)
  @seek_all(reader, ids, (cursor, row, is_there) => {
    if not is_there { return }
    for column, edit cell in line { cell = cursor.cell(row, column) }
    found(row, line)
  })
}

// Returns the rows that have these identifiers.
pub fn Products.rows_of(self, reader: Reader, ids: NumberSet) -> NumberSet {
  ids.positions_in(@size, edges => {
    var rows = List<Int>()
    @seek_all(reader, Packed.of_list(edges), (_, row, _) => rows.push(row))
    rows
  })
}

// For each of these rising identifiers in turn, calls `visit` with how many products have a lower
// one, and whether the next row has this one. If so, that row is in the cursor's pages.
inline fn Products.seek_all(self, reader: Reader, ids: Packed, visit: fn(Cursor, Int, Bool)) {
  var cursor = Cursor.new(self)
  var parts = [Part { from_page: 0, to_page: @page_count(), from_id: 0, to_id: ids.size }].list()
  while parts.pop() is some(part) {
    (pages, wanted) = (part.to_page - part.from_page, part.to_id - part.from_id)
    if pages == 0 or wanted == 0 { continue }

    // A read costs about as much as copying 16 more pages.
    if pages > min(@chunk_pages(), 16 * wanted) {
      page = part.from_page + pages / 2
      cursor.move_to(reader, page * page_rows)
      split = first_where(part.from_id, part.to_id, at => ids.get(at) >= cursor.id())
      parts.push(Part { ..part, from_page: page, from_id: split })
      parts.push(Part { ..part, to_page: page, to_id: split })
      continue
    }

    cursor.load(reader, part.from_page, part.to_page)
    (first_row, end_row) = (part.from_page * page_rows, min(part.to_page * page_rows, @size))
    for at in part.from_id..part.to_id {
      id = ids.get(at)
      row = first_where(first_row, end_row, other => cursor.cell(other, 0) >= id)
      visit(cursor, row, row < end_row and cursor.cell(row, 0) == id)
    }
  }
}

// These identifiers can only be in these pages.
data Part { from_page: Int, to_page: Int, from_id: Int, to_id: Int }
