// A file of tree pages. Pages are only ever added, so a link stays good for as long as the file.
import bytes { Bytes }
import crc
import io
import ./page_file { Damaged }

// An index's entry. Keys sort by value, and then by identifier.
pub data Key { value: Int, id: Int }
pub Key is Ordered

// The checksum is kept in the link and not in the page, so that a page which is whole but in the
// wrong place is noticed too.
pub data Link { at: Size, size: Size, checksum: u32 }

pub data Child { first: Key, link: Link }

// Each key has a row of cells, and all of a tree's rows have the same width.
pub data Leaf { keys: List<Key> = [], cells: List<Int> = [] }

pub type Page = leaf(Leaf) | branch(List<Child>)
pub Page is Bytes { is_saved = true }

pub fn Leaf.row(self, at: Int) -> [Int] {
  width = @cells.size / @keys.size
  @cells[at * width..(at + 1) * width]
}

pub fn Leaf.push(edit self, key: Key, row: [Int]) {
  @keys.push(key)
  @cells.extend(row)
}

pub type Reader { file: io.File, cache: Map<Link, Frozen<Page>> = Map() }

pub fn Reader.open(path: Path) -> Reader { Reader { file: io.open(path) } }

// Reads a page without keeping it, for a pass that visits each page once.
pub fn Reader.read(self, link: Link) -> Page {
  data = @file.read_exact(link.at, link.size) else fail @damaged(link, "is cut short")
  if crc.crc32c(0, data) != link.checksum { fail @damaged(link, "has the wrong checksum") }
  bytes.try_decode<Page>(data) else fail @damaged(link, "can't be decoded")
}

// Reads a page at most once for each Reader.
pub fn Reader.read_cached(edit self, link: Link) -> Frozen<Page> {
  if @cache.get(link) is some(page) { return page }
  page = Frozen.of(@read(link))
  @cache[link] = page
  page
}

fn Reader.damaged(self, link: Link, problem: Str) -> Damaged {
  Damaged { detail: "the page at byte {link.at} of {@file.name} {problem}" }
}

const buffer_bytes = 1 << 20

pub type Writer { file: io.File, end: Size, buffer: List<u8> = [] }

// Opens the file to add pages at `end`. Anything past that was left by an edit that didn't finish,
// and is cut off, since after a failed sync those bytes can't be trusted even if they're rewritten.
pub fn Writer.open(path: Path, end: Size) -> Writer {
  file = io.open_to_write(path, create: end == 0)
  size = file.size()
  if size < end { fail Damaged { detail: "{file.name} is cut short" } }
  if size > end { file.resize(end) }
  Writer { file, end }
}

pub fn Writer.add(edit self, page: Page) -> Link {
  data = bytes.encode(page)
  link = Link { at: @end, size: data.size, checksum: crc.crc32c(0, data) }
  @buffer.extend(data)
  @end += data.size
  if @buffer.size >= buffer_bytes { @flush() }
  link
}

// Makes the pages durable, and returns where they end.
pub fn Writer.finish(edit self) -> Size {
  claim if succeeds { io.File.sync returned _ }

  @flush()
  @file.sync()
  @end
}

fn Writer.flush(edit self) {
  @file.write_at(@end - @buffer.size, @buffer)
  @buffer.clear()
}
