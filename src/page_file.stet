// A file that's only ever added to, so whatever refers to a part of it stays good. Every byte is
// under a checksum, in one of two ways:
// - A *record* is reached by a Link, which has its checksum.
// - A *page* is found by its position, and ends with its own. That's seeded with the position and
//   with a salt from the page's owner, so a page that's whole but in the wrong place is noticed.
import crc
import file_details
import io
import ./packed { padding }

pub data Damaged { detail: Text }

pub data Link { at: Size, size: Size, checksum: u32 }

pub const seal_bytes = 4

fn seal_for(content: [u8], at: Int, salt: u32) -> u32 { crc.crc32c(salt ^ u32.wrap(at), content) }

pub type Reader { file: io.File }

pub fn Reader.open(folder: io.Folder, name: Str) -> Reader { Reader { file: folder.open(name) } }

// Whether the file has another name, as it does after `cp -al`. Another store may then be using it,
// so it mustn't be added to or cut.
pub fn Reader.is_shared(self) -> Bool { file_details.metadata_of(@file).links > 1 }

// The result has room for a packed list's padding.
pub fn Reader.read_record(self, link: Link) -> List<u8> {
  claim if succeeds { crc.crc32c(0, result) == link.checksum }

  var record = List.filled(link.size + padding, u8(0))
  record.truncate(link.size)
  @fill(link.at, edit record)
  if crc.crc32c(0, record) != link.checksum { fail @damaged(link.at, "has the wrong checksum") }
  record
}

// Reads `count` pages of `size` bytes each, with their seals, into the start of `buffer`. That
// grows if it has to, so that padding follows them.
pub fn Reader.read_pages(self, at: Int, size: Int, count: Int, salt: u32, edit buffer: List<u8>) {
  claim if succeeds {
    every page in 0..count { is_sealed(buffer, page * size, size, at, salt) }
  }

  buffer.grow_to(size * count + padding, 0)
  @fill(at, edit buffer[..size * count])
  for page in 0..count {
    invariant every done in 0..page { is_sealed(buffer, done * size, size, at, salt) }

    (start, end) = (page * size, (page + 1) * size - seal_bytes)
    if buffer.load_le32(end) != seal_for(buffer[start..end], at + start, salt) {
      fail @damaged(at + start, "has the wrong checksum")
    }
  }
}

// Whether the page at `start` of a buffer that was read from `at` ends with its own checksum.
spec fn is_sealed(buffer: [u8], start: Int, size: Int, at: Int, salt: u32) -> Bool {
  end = start + size - seal_bytes
  0 <= start <= end <= buffer.size - seal_bytes
    and buffer.load_le32(end) == crc.crc32c(salt ^ u32.wrap(at + start), buffer[start..end])
}

fn Reader.fill(self, at: Int, edit into: [u8]) {
  if @file.read_at(at, edit into) < into.size { fail @damaged(at, "is cut short") }
}

fn Reader.damaged(self, at: Int, problem: Str) -> Damaged {
  Damaged { detail: "the page at byte {at} of {@file.name} {problem}" }
}

// This is small enough to stay in the processor's cache until it's written.
const buffer_bytes = 256 << 10

pub type Writer { file: io.File, flushed: Size, buffer: List<u8> = [] }

// Opens the file to add to it at `end`. Anything past that was left by an edit that didn't finish,
// and is cut off, since after a failed sync those bytes can't be trusted even if they're rewritten.
pub fn Writer.open(folder: io.Folder, name: Str, end: Size) -> Writer {
  file = folder.open_to_write(name, create: end == 0)
  size = file.size()
  if size < end { fail Damaged { detail: "{file.name} is cut short" } }
  if size > end { file.resize(end) }
  Writer { file, flushed: end }
}

pub fn Writer.end(self) -> Size { @flushed + @buffer.size }

pub fn Writer.add_record(edit self, record: [u8]) -> Link {
  link = Link { at: @end(), size: record.size, checksum: crc.crc32c(0, record) }
  @buffer.extend(record)
  if @buffer.size >= buffer_bytes { @flush() }
  link
}

// Seals and adds whatever `append` puts on the end of the list.
pub inline fn Writer.add_page(edit self, salt: u32, append: fn(edit List<u8>)) {
  start = @buffer.size
  append(edit @buffer)
  @buffer.put_le32(seal_for(@buffer[start..], @flushed + start, salt))
  if @buffer.size >= buffer_bytes { @flush() }
}

// Starts the file with the first `size` bytes of another. They keep their places and their
// checksums, so whatever referred to them still does, and any damage is still noticed.
pub fn Writer.copy_start_of(edit self, reader: Reader, size: Size) {
  require @end() == 0

  reader.file.read_with(max_bytes: size, chunk => {
    @buffer.extend(chunk)
    if @buffer.size >= buffer_bytes { @flush() }
  })
}

pub spec fn are_writes_synced() -> Bool {
  after io.File.write_at(_, _, _) returned _ { io.File.sync returned _ }
}

// Makes everything durable, and returns where it ends.
pub fn Writer.finish(edit self) -> Size {
  claim if succeeds {
    io.File.sync returned _ and are_writes_synced() and @buffer.is_empty()
  }

  @flush()
  @file.sync()
  @flushed
}

fn Writer.flush(edit self) {
  @file.write_at(@flushed, @buffer)
  @flushed += @buffer.size
  @buffer.clear()
}
