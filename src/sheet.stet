// Products as CSV: a header of `id` and some measures, and then a line for each product.
//
// Lines that have only numbers and commas are parsed here as they arrive. From the first line that
// has anything else, the rest is left to the csv library, which also words every mistake.
import csv
import io
import ./filter { Check, row_passes }
import ./rows { Collector, Rows }

pub data Sheet { measures: List<Text>, rows: Rows }
pub data BadLine { line: Size, problem: Text }

// Reads the file at `path`, or else standard input. If that's a file whose size or time changes
// meanwhile, this fails with `changed`, whatever the mix of its versions looked like.
pub fn read_unchanged(path: Path?) -> Sheet {
  file = if path is some(named) { io.open(named) } else { io.open_stdin() }
  before = version_of(file)
  sheet = read_from(if file is some(opened) { opened.reader() } else { io.stdin() }) catch e {
    if version_of(file) != before { fail changed(path) }
    fail e
  }

  if version_of(file) != before { fail changed(path) }
  sheet
}

// Returns none for a pipe or a terminal. Standard input may be a file even if it couldn't be opened
// as one, as when a script has read its first line.
fn version_of(file: io.File?) -> io.Stat? {
  stat = if file is some(opened) { opened.stat() } else { try io.stat("/dev/stdin") }
  if stat.kind is :file { stat } else { none }
}

fn changed(path: Path?) -> io.Error {
  if path is some(named) { return io.error(named, :changed) }
  note = " ({io.real_path("/dev/stdin")})" catch _ { "" }  // It may have no name any more.
  io.Error { path: "standard input{note}", reason: :changed }
}

fn read_from(take input: io.Reader) -> Sheet {
  header_size = first_line_size(edit input)
  measures = header_of(input.buffered()[..header_size].utf8_lossy()) catch _ {
    // The header may yet be good, if it isn't all on the first line.
    return parse(input.read_all().into_text_lossy())
  }

  input.skip(header_size)
  var collector = Collector.new(measures.size), lines = 1
  margin = line_margin(measures.size)
  while input.fill(margin) >= margin {
    plain = add_plain_lines(edit collector, measures.size, input.buffered())
    if plain.lines == 0 { break }
    input.skip(plain.bytes)
    lines += plain.lines
  }

  // The blank line keeps a byte-order mark from being skipped as if it began the file.
  rest = concat(["\n", input.read_all()]).into_text_lossy()
  var reader = csv.reader(rest, ',')
  add_csv_lines(edit collector, measures.size, edit reader) catch bad {
    fail BadLine { line: bad.line + lines - 1, problem: bad.problem }
  }

  Sheet { measures, rows: collector.finish() }
}

// Parses any sheet, with the csv library alone.
fn parse(text: Str) -> Sheet {
  var reader = csv.reader(text, ',')
  measures = read_header(edit reader)
  var collector = Collector.new(measures.size)
  add_csv_lines(edit collector, measures.size, edit reader)
  Sheet { measures, rows: collector.finish() }
}

// Buffers the first line, and returns its size with its ending.
fn first_line_size(edit input: io.Reader) -> Size {
  loop {
    if input.buffered().find('\n') is some(at) { return at + 1 }
    had = input.buffered().size
    if input.fill(2 * had + 1) == had { return had }
  }
}

fn header_of(line: Str) -> List<Text> {
  var reader = csv.reader(line, ',')
  read_header(edit reader)
}

fn read_header(edit reader: csv.Reader) -> List<Text> {
  if not advance(edit reader) or reader.row.first() != "id" {
    fail BadLine { line: reader.line, problem: "the header has to start with id" }
  }

  copy reader.row[1..]
}

fn add_csv_lines(edit collector: Collector, width: Size, edit reader: csv.Reader) {
  var line = List.filled(width + 1, 0)
  while advance(edit reader) {
    if reader.row.size != line.size {
      fail BadLine { line: reader.line, problem: "expected {line.size} cells" }
    }

    for at in 1..line.size { line[at] = number_at(reader, at) }
    line[0] = number_at(reader, 0)
    collector.add(line)
  }
}

fn advance(edit reader: csv.Reader) -> Bool {
  reader.next() catch e { fail BadLine { line: e.line, problem: "{e.kind.message()}" } }
}

fn number_at(reader: csv.Reader, at: Int) -> Int {
  reader.row[at].trim().to_int() else fail BadLine {
    line: reader.line,
    problem: "cell {at + 1} isn't a whole number of at most 64 bits",
  }
}

// A sign, three words of digits, and a line ending.
const cell_margin = 1 + 24 + 2

// How far past the start of a line `add_plain_lines` may look.
fn line_margin(width: Size) -> Size { (width + 1) * cell_margin }

data Progress { lines: Size = 0, bytes: Size = 0 }

// Adds lines until one isn't plain, or starts too near the end of the text.
fn add_plain_lines(edit collector: Collector, width: Size, text: [u8]) -> Progress {
  var done = Progress {}, line = List.filled(width + 1, 0)
  while done.bytes + line_margin(width) <= text.size {
    var at = done.bytes
    for cell, edit number in line {
      (parsed, end) = plain_number(text, at) else return done
      number = parsed
      at = end + 1
      if cell < width {
        if text[end] != ',' { return done }
      } else if text[end] != '\n' {
        if text[end] != '\r' or text[at] != '\n' { return done }
        at += 1
      }
    }

    collector.add(line)
    done = Progress { lines: done.lines + 1, bytes: at }
  }

  done
}

const powers_of_ten: [u64; 9] = [
  1, 10, 100, 1000, 10_000, 100_000, 1_000_000, 10_000_000, 100_000_000,
]

// Returns the number at `from` and where it ends, or none unless it's up to 19 digits that fit in
// an Int, with or without a minus sign.
inline fn plain_number(text: [u8], from: Int) -> (Int, Int)? {
  is_negative = text[from] == '-'
  start = if is_negative { from + 1 } else { from }
  var (magnitude, digits) = leading_digits(text.load_le64(start))
  if digits == 0 { return none }
  if digits == 8 {
    (middle, more) = leading_digits(text.load_le64(start + 8))
    (magnitude, digits) = (magnitude * powers_of_ten[more] + middle, 8 + more)
    if more == 8 {
      (last, yet_more) = leading_digits(text.load_le64(start + 16))
      if yet_more > 3 { return none }
      (magnitude, digits) = (magnitude * powers_of_ten[yet_more] + last, 16 + yet_more)
    }
  }

  number = try Int.of(magnitude)
  (if is_negative { -number } else { number }, start + digits)
}

// Returns the value of the digits that begin these 8 bytes, and how many they are.
inline fn leading_digits(word: u64) -> (u64, Int) {
  values = word ^ 0x3030_3030_3030_3030

  // A byte's top bit is set here if it's over 9. A carry only spoils the bytes after such a one.
  others = (values | (values +% 0x7676_7676_7676_7676)) & 0x8080_8080_8080_8080
  count = others.trailing_zeros() / 8
  if count == 0 { return (0, 0) }

  // Each step joins neighboring fields, and shifts or masks away what it doesn't need.
  ones = values <<% (64 - 8 * count)
  hundreds = ((ones *% (1 + (10 << 8))) >> 8) & 0x00ff_00ff_00ff_00ff
  myriads = ((hundreds *% (1 + (100 << 16))) >> 16) & 0x0000_ffff_0000_ffff
  ((myriads *% (1 + (10_000 << 32))) >> 32, count)
}

// Writes the products that match the filter, in order of identifier and a piece at a time.
pub fn write<E>(measures: [Text], rows: Rows, filter: [Check], add: fn([u8]) fails E) {
  add("id,{measures.join(",")}\n")
  var line = ""
  for row in 0..rows.size() {
    if not row_passes(rows, row, filter) { continue }
    line.clear()
    line.add("{rows.ids.get(row)}")
    for column in rows.columns { line.add(",{column.get(row)}") }
    line.push('\n')
    add(line)
  }
}
