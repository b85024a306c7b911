// The small file that says what a store holds. It names the root of every tree, so replacing it
// changes them all at once.
import bytes { Bytes }
import crc
import ./page_file { Damaged }
import ./tree { PageEntries, Tree }

const name_characters = ascii_set_where(c => c is 'a'..='z' | 'A'..='Z' | '0'..='9' | '_')

// A name goes unquoted in `name=value` and in a CSV header, where `id` is the identifier's column.
pub fn is_measure_name(name: Str) -> Bool {
  not name.is_empty() and name != "id" and name.bytes.all(byte => name_characters.has(byte))
}

pub data Measure { name: Text, index: Tree = Tree {} }

pub data Manifest {
  measures: List<Measure>,
  page_entries: PageEntries,
  products: Tree = Tree {},  // A row for each product, with its value of each measure.
  product_count: Size = 0,
  generation: Size = 0,     // Which pages file the trees are in.
  size: Size = 0,           // How much of that file is committed.
  garbage_bytes: Size = 0,  // How much of that is no longer in any tree.
}

pub Manifest is Bytes { is_saved = true }

pub fn Manifest.encode(self) -> List<u8> {
  body = bytes.encode(self)
  concat([crc.crc32c(0, body).be_bytes(), body])
}

pub fn decode(data: [u8]) -> Manifest {
  if data.size < 4 or data.be32(0) != crc.crc32c(0, data[4..]) {
    fail Damaged { detail: "the manifest has the wrong checksum" }
  }

  bytes.try_decode<Manifest>(data[4..])
    else fail Damaged { detail: "the manifest can't be decoded" }
}

test "a manifest reads back, unless any byte is changed or cut off" {
  manifest = Manifest { measures: [Measure { name: "rating" }], page_entries: 3, size: 70 }
  var data = manifest.encode()
  expect decode(data) == manifest

  at = each(0..data.size)
  expect decode(data[..at]) fails Damaged { .. }
  data[at] ^= 1
  expect decode(data) fails Damaged { .. }
}

test is_measure_name {
  "Rating_2" => true
  ""         => false
  "id"       => false
  "a=b"      => false
  "a,b"      => false
}
