// Reads a store that an earlier version wrote, which has a B+ tree for the products and one for
// each measure. Nothing writes this format any more.
import bytes { Bytes }
import ./index { PageEntries }
import ./page_file { Damaged, Link, Reader }
import ./rows { Collector, Rows }

// Keys sort by value, and then by identifier. In the tree of products, every value is 0.
data Key { value: Int, id: Int }
Key is Ordered

data Child { first: Key, link: Link }

// Each key has a row of cells, and all of a tree's rows have the same width.
data Leaf { keys: List<Key> = [], cells: List<Int> = [] }

type Page = leaf(Leaf) | branch(List<Child>)
Page is Bytes { is_saved = true }

pub data Tree { root: Link? = none }

pub data Measure { name: Text, index: Tree = Tree {} }

pub data Manifest {
  measures: List<Measure>,
  page_entries: PageEntries,
  products: Tree = Tree {},
  product_count: Size = 0,
  generation: Size = 0,
  size: Size = 0,
  garbage_bytes: Size = 0,
}

pub Manifest is Bytes { is_saved = true }

// What `--page-entries` was by default.
pub const default_page_entries = 256

pub fn Manifest.read_products(self, reader: Reader) -> Rows {
  width = @measures.size
  var collector = Collector.new(width), line = List.filled(width + 1, 0)
  @products.each_leaf(reader, leaf => {
    if leaf.cells.size != leaf.keys.size * width { fail mismatch() }
    for at, key in leaf.keys {
      line[0] = key.id
      line[1..].copy_from(leaf.cells.chunk(at, width))
      collector.add(line)
    }
  })

  rows = collector.finish()
  if rows.size() != @product_count { fail mismatch() }
  rows
}

fn mismatch() -> Damaged { Damaged { detail: "the products don't match the manifest" } }

pub fn Manifest.is_index_right(self, reader: Reader, column: Int, rows: Rows) -> Bool {
  var keys = List<Key>()
  @measures[column].index.each_leaf(reader, leaf => keys.extend(leaf.keys))
  values = rows.columns[column]
  keys
    == List
      .filled_by(rows.size(), row => Key { value: values.get(row), id: rows.ids.get(row) })
      .sorted()
}

// Visits the leaves in order.
fn Tree.each_leaf<E>(self, reader: Reader, visit: fn(Leaf) fails E) {
  var waiting = List<Link>()
  if @root is some(root) { waiting.push(root) }
  while waiting.pop() is some(link) {
    page = bytes.try_decode<Page>(reader.read_record(link))
      else fail Damaged { detail: "the page at byte {link.at} can't be decoded" }
    match page {
      :leaf(leaf) => visit(leaf)
      :branch(children) => for child in reverse children { waiting.push(child.link) }
    }
  }
}
