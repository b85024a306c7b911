import system { FakeDisk }
import ./samples { here }

with Fs, Disk, FileInfo, FileControl = FakeDisk.new()

const salt = 77
const page_size = 3 + seal_bytes

// Adds two pages and then a record.
fn add_samples(edit writer: Writer) -> Link {
  for text in ["one", "two"] { writer.add_page(salt, (edit page) => page.extend(text)) }
  writer.add_record("record")
}

fn append(end: Size) -> Link {
  var writer = Writer.open(here(), "pages", end)
  link = add_samples(edit writer)
  expect writer.finish() == link.at + link.size
  link
}

fn read_samples(reader: Reader, link: Link) -> List<u8> {
  var buffer = List<u8>()
  reader.read_pages(link.at - 2 * page_size, page_size, 2, salt, edit buffer)
  concat([buffer[..3], buffer[page_size..page_size + 3], reader.read_record(link)])
}

test "pages and records read back as they were written" {
  first = append(0)
  second = append(first.at + first.size)
  expect read_samples(Reader.open(here(), "pages"), each(first, second)) == "onetworecord".bytes
}

test "a writer cuts off what an unfinished edit left" {
  _ = append(0)
  size = Fs.files["pages"].size
  Fs.files["pages"].extend(List.filled(500, u8(9)))
  _ = append(size)
  expect Fs.files["pages"].size == 2 * size
}

test "a change to any byte is noticed" {
  link = append(0)
  at = each(0..link.at + link.size)
  Fs.files["pages"][at] ^= 1
  expect read_samples(Reader.open(here(), "pages"), link) fails Damaged { .. }
}

test "a whole page is refused if it's in the wrong place, or has another owner" {
  link = append(0)
  var buffer = List<u8>()
  expect Reader.open(here(), "pages")
    .read_pages(0, page_size, 1, salt + 1, edit buffer) fails Damaged { .. }

  Fs.files["pages"].copy_items(0, page_size, page_size)
  expect read_samples(Reader.open(here(), "pages"), link) fails Damaged { .. }
}

test "a file that's cut short is neither read nor added to" {
  link = append(0)
  Fs.files["pages"].truncate(link.at + link.size - 1)
  expect Reader.open(here(), "pages").read_record(link) fails Damaged { .. }
  expect append(link.at + link.size) fails Damaged { .. }
}
