// Reads every page that's in use, and checks that the indexes agree with the products.
import ./index { Index, Page }
import ./packed { Packed }
import ./page_file { Damaged, Reader }
import ./rows { Rows }
import ./segment { Segment, carried_list }
import ./sketch { Codebook }
import ./snapshot { Snapshot }

pub fn check(snapshot: Snapshot) {
  manifest = snapshot.manifest

  // There are fewer than this if a product is live in two places.
  ids = snapshot.products_from(0).ids
  if ids.size != manifest.product_count() or not is_rising(ids) {
    fail Damaged { detail: "the products don't match the manifest" }
  }

  if snapshot.legacy is some(trees) {
    for column, name in manifest.measures {
      if not trees.is_index_right(snapshot.reader, column, manifest.recent) { fail mismatch(name) }
    }
  }

  for stored in manifest.segments {
    rows = stored.products.read_all(snapshot.reader)
    indexes = stored.indexes.map(link => Index.read_from(snapshot.reader, link))
    for column, name in manifest.measures {
      index = indexes[column]
      if not index.codebook.check_order()
          or not has_right_entries(snapshot.reader, index, rows.columns[column]) {
        fail mismatch(name)
      }
    }

    for column, name in manifest.measures {
      if not has_right_codes(snapshot.reader, stored, indexes, rows, column) { fail mismatch(name) }
    }
  }
}

fn mismatch(name: Str) -> Damaged {
  Damaged { detail: "the index of {name} doesn't match the products" }
}

fn is_rising(numbers: Packed) -> Bool {
  for at in 1..numbers.size {
    if numbers.get(at - 1) >= numbers.get(at) { return false }
  }

  true
}

// Whether the index has each row once, with its value, and in order.
fn has_right_entries(reader: Reader, index: Index, values: Packed) -> Bool {
  var page = Page.empty(), last = (Int.min_value(), -1)
  for number in 0..index.page_count() {
    page.load(reader, index, number)
    for at in 0..page.size {
      entry = (page.value(at), page.row(at))
      if entry <= last or entry.1 >= values.size or values.get(entry.1) != entry.0 { return false }
      last = entry
    }
  }

  index.size() == values.size
}

// Whether each code that's kept with a column's index stands for its product's value.
fn has_right_codes(
  reader: Reader,
  stored: Segment,
  indexes: [Index],
  rows: Rows,
  column: Int,
) -> Bool {
  if stored.code_lists.get(column) is some(link) {
    codes = reader.read_record(link)
    for row, code in codes {
      if not covers(indexes[column].codebook, code, rows.columns[column].get(row)) { return false }
    }

    return true
  }

  var page = Page.empty()
  for number in 0..indexes[column].page_count() {
    page.load(reader, indexes[column], number)
    for other, values in rows.columns {
      if other == column { continue }
      for at, code in page.codes(carried_list(column, other)) {
        if not covers(indexes[other].codebook, code, values.get(page.row(at))) { return false }
      }
    }
  }

  true
}

fn covers(codebook: Codebook, code: u8, value: Int) -> Bool {
  codebook.lows.get(code) <= value <= codebook.highs.get(code)
}
