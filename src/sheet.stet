// Products as CSV: a header of `id` and some measures, and then a line for each product.
import csv
import ./editor { Row }
import ./store { Snapshot }

pub data Sheet { measures: List<Text>, rows: List<Row> }
pub data BadLine { line: Size, problem: Text }

pub fn parse(text: Str) -> Sheet {
  var reader = csv.reader(text, ',')
  if not advance(edit reader) or reader.row.first() != "id" {
    fail BadLine { line: reader.line, problem: "the header has to start with id" }
  }

  var sheet = Sheet { measures: copy reader.row[1..], rows: [] }
  while advance(edit reader) {
    if reader.row.size != sheet.measures.size + 1 {
      fail BadLine { line: reader.line, problem: "expected {sheet.measures.size + 1} cells" }
    }

    values = List.filled_by(sheet.measures.size, at => number_at(reader, at + 1))
    sheet.rows.push(Row { id: number_at(reader, 0), values })
  }

  sheet
}

fn advance(edit reader: csv.Reader) -> Bool {
  reader.next() catch e { fail BadLine { line: e.line, problem: "{e.kind.message()}" } }
}

fn number_at(reader: csv.Reader, at: Int) -> Int {
  reader.row[at].trim().to_int() else fail BadLine {
    line: reader.line,
    problem: "cell {at + 1} isn't a whole number of at most 64 bits",
  }
}

// Writes every product in order of identifier, a piece at a time.
pub fn write<E>(snapshot: Snapshot, add: fn([u8]) fails E) {
  add("id,{snapshot.manifest.measures.map(measure => measure.name).join(",")}\n")
  snapshot.manifest.products.each_leaf(snapshot.reader, leaf => {
    var lines = ""
    for at, key in leaf.keys {
      lines.add("{key.id}")
      for value in leaf.row(at) { lines.add(",{value}") }
      lines.push('\n')
    }

    add(lines)
  })
}

test "a sheet may have quotes, blank lines, spaces and Windows line endings" {
  expect parse("id,a,\"b\"\r\n\r\n7, -1,\"2\"")
    == Sheet { measures: ["a", "b"], rows: [Row { id: 7, values: [-1, 2] }] }
}

test "a mistake is reported with its line" {
  expect parse(each("", "a,id\n")) fails BadLine { line: 1, .. }
  bad_line = each("1", "1,2,3", "1,", "x,2", "1,2.5", "1,9223372036854775808", "1,\"2")
  expect parse("id,a\n5,5\n{bad_line}\n") fails BadLine { line: 3, .. }
}
