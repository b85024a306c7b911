import random
import system { FakeDisk }

with Fs, Disk, FileInfo, FileControl = FakeDisk.new()

fn read_text(text: Str) -> Sheet {
  Fs.files["sheet.csv"] = copy text.bytes
  read_from(io.reader("sheet.csv"))
}

test "a sheet may have quotes, blank lines, spaces and Windows line endings" {
  expect read_text("id,a,\"b\"\r\n\r\n7, -1,\"2\"")
    == Sheet { measures: ["a", "b"], rows: Rows.of_lines(2, [[7, -1, 2]]) }
}

test "a mistake is reported with its line" {
  expect read_text(each("", "a,id\n")) fails BadLine { line: 1, .. }
  bad_line = each("1", "1,2,3", "1,", "x,2", "1,2.5", "1,9223372036854775808", "1,\"2")
  expect read_text("id,a\n5,5\n{bad_line}\n") fails BadLine { line: 3, .. }
}

const odd_cells: List<Text> = [
  "",
  "-",
  "--1",
  "+5",
  " 5",
  "5 ",
  "\"5\"",
  "\"5\n\"",
  "\"5",
  "5\r",
  "5\n",
  "5,5",
  "5:",
  "/5",
  "é",
  "\u{feff}5",
  "-0",
  "000000000000000000000007",
  "9223372036854775807",
  "9223372036854775808",
  "-9223372036854775808",
  "-9223372036854775809",
  "18446744073709551617",
]

const headers: List<Text> = [
  "id,a,b",
  "id,a,b",
  "\u{feff}id,a,b",
  "\"id\",\"a\",b",
  "\nid,a,b",
  "id,\"a\n\",b",
  "id,a,b\r",
  "a,id,b",
]

fn any_cell(edit rng: random.Rng) -> Text {
  if rng.below(80) == 0 { return odd_cells[rng.below(odd_cells.size)] }
  digits = List.filled_by(1 + rng.below(19), _ => "{rng.below(9)}").join("")
  if rng.below(4) == 0 { "-{digits}" } else { digits }
}

fn outcome_of<E>(parser: fn() -> Sheet fails BadLine | E) -> (Sheet?, BadLine?) {
  (parser(), none) catch BadLine(bad) { (none, bad) }
}

test "the fast path gives the same rows and mistakes as the csv library alone" (seed: u64) {
  var rng = random.new(seed)
  ending = ["\n", "\r\n"][rng.below(2)]
  lines = List.filled_by(rng.below(40), _ => List.filled_by(3, _ => any_cell(edit rng)).join(","))
  header = headers[rng.below(headers.size)]
  text = "{header}{ending}{lines.join(ending)}{ending.repeat(rng.below(3))}"
  expect outcome_of(() => read_text(text)) == outcome_of(() => parse(text))
}

test "a header needs no line ending" {
  text = each("id", "id,a", "id,a\r", "id,\"a")
  expect outcome_of(() => read_text(text)) == outcome_of(() => parse(text))
}

test "a sheet is read whole though it comes in many pieces" {
  lines = List.filled_by(2000, at => [at * 7919, -at].list())
  text = "id,a\n{lines.map(line => "{line[0]},{line[1]}\n").join("")}"
  expect read_text(text).rows.lines() == lines
  expect read_text("{text}1,x\n") fails BadLine { line: 2002, .. }
}
