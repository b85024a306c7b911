import system { FakeDisk }

with Fs, Disk, FileInfo, FileControl = FakeDisk.new()

fn sample(id: Int) -> Page {
  :leaf(Leaf { keys: [Key { value: -3, id }], cells: [1, 1 << 40] })
}

fn append(page: Page, end: Size) -> Link {
  var writer = Writer.open("pages", end)
  link = writer.add(page)
  expect writer.finish() == link.at + link.size
  link
}

test "pages read back as they were written" {
  first = append(sample(1), 0)
  branch = Page.branch([Child { first: Key { value: -3, id: 1 }, link: first }])
  second = append(branch, first.size)
  var reader = Reader.open("pages")
  expect reader.read(first) == sample(1) and reader.read_cached(second).value == branch
}

test "a writer cuts off what an unfinished edit left" {
  first = append(sample(1), 0)
  Fs.files["pages"].extend(List.filled(500, u8(9)))
  second = append(sample(2), first.size)
  expect Fs.files["pages"].size == first.size + second.size
}

test "a change to any byte of a page is noticed" {
  link = append(sample(1), 0)
  at = each(0..link.size)
  Fs.files["pages"][at] ^= 1
  expect Reader.open("pages").read(link) fails Damaged { .. }
}

test "a file that's cut short is neither read nor added to" {
  link = append(sample(1), 0)
  Fs.files["pages"].truncate(link.size - 1)
  expect Reader.open("pages").read(link) fails Damaged { .. }
  expect append(sample(2), link.size) fails Damaged { .. }
}
