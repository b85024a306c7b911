// Generated data, slow models and other helpers for the modules' tests.
import io
import random
import ./catalog { Product }
import ./editor { Editor }
import ./filter { Check, Condition, filter_for }
import ./index { PageEntries }
import ./number_set { NumberSet, Range }
import ./packed { Packed }
import ./page_file { Reader, Writer }
import ./rows { Rows }
import ./scores { Scored, Weight }
import ./segment { Segment }
import ./snapshot { Snapshot }
import ./store

// Numbers of one of the shapes that a measure may have.
pub fn any_numbers(edit rng: random.Rng, size: Int) -> List<Int> {
  shape = rng.below(8)
  List.filled_by(size, at => match shape {
    0 => rng.below(2)
    1 => rng.below(7) - 3
    2 => rng.below(1000)
    3 => rng.below(1_000_000) - 500_000
    4 => if rng.below(2) == 0 { 0 } else { 500 * rng.below(17) }  // A long run of ties.
    5 => rng.below(1 << (1 + rng.below(61)))                      // A long tail.
    6 => if rng.below(30) == 0 { any_extreme(edit rng) } else { rng.below(600) }
    else => 1000 - at / 3
  })
}

fn any_extreme(edit rng: random.Rng) -> Int {
  if rng.below(2) == 0 { Int.min_value() + rng.below(2) } else { Int.max_value() - rng.below(2) }
}

// Different identifiers, in no order.
pub fn any_ids(edit rng: random.Rng, size: Int) -> List<Int> {
  (first, gap) = ([0, -50, Int.min_value()][rng.below(3)], [1, 3, 1 << 40][rng.below(3)])
  var ids = List.filled_by(size, at => first + at * gap + rng.below(gap))
  rng.shuffle(edit ids)
  ids
}

pub fn any_rows(edit rng: random.Rng, size: Int, width: Int) -> Rows {
  columns =
    [any_ids(edit rng, size)].list() + List.filled_by(width, _ => any_numbers(edit rng, size))
  Rows.of_lines(width, List.filled_by(size, row => columns.map(column => column[row])))
}

// Makes one edit to the store `shop`, and returns it as it then is. Each line is an identifier and
// its values for the named measures.
pub fn put_lines(names: [Text], lines: [List<Int>]) -> Snapshot {
  var editor = Editor.open("shop")
  editor.put(names, Rows.of_lines(names.size, lines))
  Snapshot.open("shop")
}

// Makes a store that has two or three segments, dead rows and a recent product. Its values are
// below `spread`, and each edit's may all be higher than the others'. Returns its live lines too.
pub fn any_edited_store(
  edit rng: random.Rng,
  width: Int,
  spread: Int,
) -> (Snapshot, List<List<Int>>) {
  names = List.filled_by(width, column => "m{column}")
  store.create("shop", names, [3, 8][rng.below(2)])
  var editor = Editor.open("shop"), lines = Map<Int, List<Int>>()
  for size in [[300, 30, 1].list(), [720, 85, 10, 1].list()][rng.below(2)] {
    first_id = [0, 0, -500][rng.below(3)]
    var ids = List.filled_by(max(2 * size, 60), at => first_id + at)
    rng.shuffle(edit ids)
    low = [0, 0, spread / 2][rng.below(3)]
    changes = ids[..size].map(id => {
      [id].list() + List.filled_by(width, _ => low + rng.below(spread - low))
    })

    editor.put(names, Rows.of_lines(width, changes))
    for line in changes { lines[line[0]] = line }
    if size >= 300 {
      expect editor.remove(ids[..12]) == 12
      for id in ids[..12] { lines.swap_remove(id) }
    }
  }

  snapshot = Snapshot.open("shop")
  expect snapshot.manifest.segments.size >= 2 and snapshot.manifest.recent.size() == 1
  (snapshot, lines.values())
}

// The spec's definition: score every product, and break ties by identifier. Each line is an
// identifier and its values.
pub fn score_all(lines: [List<Int>], weights: [Weight]) -> List<Scored> {
  var ranking = List<Scored>()
  for line in lines {
    var score = i128(0)
    for at, weight in weights { score += i128(weight) * i128(line[at + 1]) }
    ranking.push(Scored { id: line[0], score })
  }

  ranking.sorted_by(scored => (-scored.score, scored.id))
}

// The plain version of a page: the pins that are in the ranking, and then all the others.
pub fn split_by_pins(ranking: [Scored], pins: [Int]) -> (List<Scored>, List<Scored>) {
  pinned = pins.flat_map(id => ranking.filter(product => product.id == id))
  (pinned, ranking.filter(product => not pins.has(product.id)))
}

// A `--where` or an `--except`, on one of a line's numbers.
pub data Clause { position: Int, items: List<Range>, is_except: Bool = false }

// The plain version of a filter: a line has to be in an item of each `--where`, and in no item of
// any `--except`.
pub fn matching(lines: [List<Int>], clauses: [Clause]) -> List<List<Int>> {
  lines.filter(line => clauses.all(clause => {
    clause.items.any(item => item.low <= line[clause.position] <= item.high) != clause.is_except
  }))
}

// Up to three clauses, whose items end at or beside these lines' numbers.
pub fn any_clauses(edit rng: random.Rng, lines: [List<Int>]) -> List<Clause> {
  List.filled_by(rng.below(4), _ => {
    position = rng.below(lines[0].size)
    numbers = lines.map(line => line[position])
    items = match rng.below(3) {
      0 => List.filled_by(1 + rng.below(lines.size), _ => only(any_near(edit rng, numbers)))
      else => List.filled_by(1 + rng.below(3), _ => any_item(edit rng, numbers))
    }

    Clause { position, items, is_except: rng.below(3) == 0 }
  })
}

pub fn only(number: Int) -> Range { Range { low: number, high: number } }

pub fn any_item(edit rng: random.Rng, numbers: [Int]) -> Range {
  (first, second) = (any_near(edit rng, numbers), any_near(edit rng, numbers))
  match rng.below(6) {
    0 => only(first)
    1 => Range { low: first, high: Int.max_value() }
    2 => Range { low: Int.min_value(), high: first }
    else => Range { low: min(first, second), high: max(first, second) }
  }
}

fn any_near(edit rng: random.Rng, numbers: [Int]) -> Int {
  numbers[rng.below(numbers.size)] +% [-1, 0, 0, 0, 1][rng.below(5)]
}

// Fewer than `count` different identifiers, at or beside these. Half of the time, they're drawn
// from just the first few.
pub fn any_pins(edit rng: random.Rng, ids: [Int], count: Int) -> List<Int> {
  numbers = if rng.below(2) == 0 { ids } else { ids.first_items(count) }
  Set.of(List.filled_by(rng.below(count), _ => any_near(edit rng, numbers))).keys()
}

pub fn conditions_for(clauses: [Clause], measures: [Text]) -> List<Condition> {
  clauses.map(clause => {
    name = if clause.position == 0 { "id" } else { measures[clause.position - 1] }
    condition = Condition { name, allowed: NumberSet.of(clause.items) }
    if clause.is_except { condition.negated() } else { condition }
  })
}

pub fn filter_of(clauses: [Clause], width: Int) -> List<Check> {
  measures = List.filled_by(width, column => "m{column}")
  filter_for(conditions_for(clauses, measures), measures)
}

pub fn any_filter(edit rng: random.Rng, rows: Rows) -> List<Check> {
  filter_of(any_clauses(edit rng, rows.lines()), rows.columns.size)
}

// Returns a segment's live products that have these rising identifiers, and lists them as dead.
pub fn take_out(edit stored: Segment, reader: Reader, ids: [Int]) -> Rows {
  (found, rows) = stored.find_live(reader, Packed.of_list(ids))
  stored.list_as_dead(rows)
  found
}

// Writes the rows as a segment, and lists about a fifth of them as dead. Returns the products that
// it's then supposed to hold too.
pub fn any_segment_of(
  edit rng: random.Rng,
  rows: Rows,
  page_entries: PageEntries,
) -> (Segment, Reader, List<Product>) {
  (whole, reader) = written((edit writer) => segment.write(edit writer, rows, page_entries))
  var stored = whole
  removed = rows.ids.list().filter(_ => rng.below(5) == 0)
  _ = take_out(edit stored, reader, removed)
  products = rows.lines().map(line => {
    Product { id: line[0], values: copy line[1..], is_live: not removed.has(line[0]) }
  })

  (stored, reader, products)
}

pub fn here() -> io.Folder { io.Folder.open_to_edit(".") }

// Makes a new file with whatever `add` writes, and opens it to read.
pub fn written<T, E>(add: fn(edit Writer) -> T fails E) -> (T, Reader) {
  var writer = Writer.open(here(), "pages", 0)
  added = add(edit writer)
  _ = writer.finish()
  (added, Reader.open(here(), "pages"))
}
