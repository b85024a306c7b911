// The small file that says what a store holds. It names every segment and its dead rows, so
// replacing it changes the products and all their indexes at once.
import bytes { Bytes }
import crc
import ./index { PageEntries }
import ./legacy
import ./page_file { Damaged }
import ./rows { Rows }
import ./segment { Segment }

const name_characters = ascii_set_where(c => c is 'a'..='z' | 'A'..='Z' | '0'..='9' | '_')

// A name goes unquoted in `name=value` and in a CSV header, where `id` is the identifier's column.
pub fn is_measure_name(name: Str) -> Bool {
  not name.is_empty() and name != "id" and name.bytes.all(byte => name_characters.has(byte))
}

// What a manifest says. Each product is either recent, or is live in just one segment.
pub data Contents {
  measures: List<Text>,
  page_entries: PageEntries,
  segments: List<Segment> = [],  // Oldest first, which is also largest first.
  recent: Rows,                  // The last few products to be edited, too few to index yet.
  generation: Size = 0,          // Which pages file the segments are in.
  size: Size = 0,                // How much of that file is committed.
}

pub Contents is Bytes { is_saved = true }

pub fn Contents.new(measures: [Text], page_entries: PageEntries) -> Contents {
  Contents { measures: copy measures, page_entries, recent: Rows.empty(measures.size) }
}

pub fn Contents.product_count(self) -> Size {
  @recent.size() + @segments.sum(stored => stored.live_count())
}

// This counts dead rows too.
pub fn Contents.row_count(self) -> Size { @recent.size() + @segments.sum(stored => stored.size()) }

// How much of the committed file is no longer in use.
pub fn Contents.garbage_bytes(self) -> Size { @size - @segments.sum(stored => stored.used_bytes()) }

// The checksum's seed tells the formats apart.
const current_seed = 2
const legacy_seed = 0

pub fn Contents.encode(self) -> List<u8> {
  body = bytes.encode(self)
  concat([crc.crc32c(current_seed, body).be_bytes(), body])
}

pub type Decoded = current(Contents) | legacy(legacy.Manifest)

pub fn Decoded.generation(self) -> Size {
  match self {
    :current(manifest) => manifest.generation
    :legacy(manifest) => manifest.generation
  }
}

pub fn decode(data: [u8]) -> Decoded {
  if is_sealed_with(current_seed, data) {
    :current(bytes.try_decode<Contents>(data[4..]) else fail damage("can't be decoded"))
  } else if is_sealed_with(legacy_seed, data) {
    :legacy(bytes.try_decode<legacy.Manifest>(data[4..]) else fail damage("can't be decoded"))
  } else {
    fail damage("has the wrong checksum")
  }
}

fn is_sealed_with(seed: u32, data: [u8]) -> Bool {
  data.size >= 4 and data.be32(0) == crc.crc32c(seed, data[4..])
}

fn damage(problem: Str) -> Damaged { Damaged { detail: "the manifest {problem}" } }

test "a manifest reads back, unless any byte is changed or cut off" {
  manifest = Contents { ..Contents.new(["rating"], 3), size: 70 }
  var data = manifest.encode()
  expect decode(data) == :current(manifest)

  at = each(0..data.size)
  expect decode(data[..at]) fails Damaged { .. }
  data[at] ^= 1
  expect decode(data) fails Damaged { .. }
}

test is_measure_name {
  "Rating_2" => true
  ""         => false
  "id"       => false
  "a=b"      => false
  "a,b"      => false
}
