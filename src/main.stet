// The command that drives a store.
import cli
import io
import system
import ./answer { Count }
import ./audit
import ./editor { Editor }
import ./filter { Condition, filter_for }
import ./index { PageEntries, default_page_entries }
import ./number_set { NumberSet }
import ./page_file { Damaged, Reader, Writer }
import ./executor { LookupCost }
import ./query { NamedWeight }
import ./refusal { Refusal }
import ./rows { Rows }
import ./scores { Id, Scored, Weight }
import ./sheet { BadLine }
import ./snapshot { Snapshot }
import ./store

// A new command can't go around the code that the other claims are about. Only a commit replaces a
// manifest. Pages are only read by the two calls that test their checksums, and by the one that
// copies them along with those checksums.
claim never uses io.Folder.save except [Editor.commit, store.create]
claim never uses io.File.read_at except [Reader.read_record, Reader.read_pages]
claim never uses io.File.read_with except [Writer.copy_start_of]

// A path may lead to another store each time that it's followed. So a store's files are only
// reached through a folder that's open, and no folder is opened once a file in one has been read.
claim before io.Folder.open_to_read(_) { io.Folder.read never called }
claim before io.Folder.open_to_edit(_) { io.Folder.read never called }

claim never uses files except [
  io.Folder.open_to_read,
  io.Folder.open_to_edit,
  io.make_folders,
  io.stat,
  io.Folder.create_new,
  io.Folder.list,
  io.Folder.list_names,
  io.Folder.lock,
  io.Folder.open,
  io.Folder.open_to_write,
  io.Folder.read,
  io.Folder.remove,
  io.Folder.save,
  io.Folder.stat,
  io.Folder.sync,
  io.File.read_at,
  io.File.read_with,
  io.File.resize,
  io.File.size,
  io.File.sync,
  io.File.write_at,
  Reader.is_shared,
  sheet.read_unchanged,
]

// Keeps products in a folder with a sorted index for each measure, and finds the best few by any
// weights without scoring them all.
data Options { store: cli.File, command: Command }

Options is cli.Cli { store as "STORE", command as "COMMAND" }

type Command =
  | create(measures: Names, CreateOptions)  // make an empty store
  | put(id: Id, values: Assignments)  // add or change a product, as in: put 7 rating=450
  | load(file: cli.FileOrDash)  // add or change the products in a CSV file, as one edit
  | remove(ids: Ids)  // remove products
  | get(id: Id)  // print a product
  | dump(FilterOptions)  // print the products as CSV
  | top(weights: Weights, TopOptions, FilterOptions)  // find the best, as in: top rating=5 price=-1
  | check  // verify every page, and that the indexes agree
  | compact  // reclaim the space of old pages now

data CreateOptions {
  page_entries: PageEntries = default_page_entries,  // how many entries a page of an index holds
}

data TopOptions {
  count: Count = 20,             // how many products to print
  pins: List<cli.AnyText>,       // put these products first, as in 17,42
  lookup_cost: LookupCost = 20,  // how many index entries cost as much to read as one lookup
  brief: Bool,                   // print only the products
}

TopOptions is cli.Cli { count as "-n --count", pins as "--pin IDS" }

type BadPins = not_ids(list: Text) | too_many(pins: Size, count: Count)

// Each identifier is where it first appears.
fn TopOptions.pinned_ids(self) -> Set<Id> {
  claim if succeeds { result.size < @count }

  var ids = Set<Id>()
  for list in @pins.map(given => given.text()) {
    for item in list.split(',') { ids.add(item.to_int() else fail BadPins.not_ids(list)) }
  }

  if ids.size >= @count { fail BadPins.too_many(ids.size, @count) }
  ids
}

// These are read later, since the messages from `cli` wouldn't quote a bad one.
data FilterOptions {
  wanted: List<Text>,    // keep the products whose id or measure is in a set, such as 7,10..50,99..
  unwanted: List<Text>,  // leave out the products whose id or measure is in a set
}

FilterOptions is cli.Cli {
  wanted as "--where NAME=SET", unwanted as "--except NAME=SET"
}

data BadCondition { text: Text }

fn FilterOptions.conditions(self) -> List<Condition> {
  @wanted.map(text => parse_condition(text))
    + @unwanted.map(text => parse_condition(text).negated())
}

fn parse_condition(text: Str) -> Condition {
  (name, some(set)) = text.cut('=') else fail BadCondition { text }
  Condition { name, allowed: NumberSet.parse(set) else fail BadCondition { text } }
}

type Names = List<Text> where it.size > 0
type Ids = List<Id> where it.size > 0
type Assignments = List<Assignment> where it.size > 0

type Weights = Assignments
  where it.all(weight => Weight.of(weight.number) is not none), "have to fit in 32 bits"

data Assignment { name: Text, number: Int }

Assignment is Shown, FromText {
  misfit = "has to be MEASURE=NUMBER, with a whole number of at most 64 bits"

  fn text(self) -> Text { "{@name}={@number}" }

  fn read(text: Str) -> Assignment? {
    (name, digits) = text.cut('=')
    Assignment { name, number: try (try digits).to_int() }
  }
}

// `add` writes to standard output, in order with the lines that are printed.
fn run(folder: Path, command: Command, add: fn([u8]) fails io.Error) {
  match command {
    :create(measures, options) => store.create(folder, measures, options.page_entries)
    :put(id, values) => edit_store(folder, (edit editor) => {
      line = [id].list() + values.map(value => value.number)
      editor.put(values.map(value => value.name), Rows.of_lines(values.size, [line]))
    })
    :load(file) => load(folder, file.path())
    :remove(ids) => edit_store(folder, (edit editor) => {
      Console.print("removed {editor.remove(ids).with_noun("product", "products")}")
    })
    :get(id) => print_product(folder, id)
    :dump(filtering) => {
      conditions = filtering.conditions()
      snapshot = Snapshot.open(folder)
      filter = filter_for(conditions, snapshot.manifest.measures)
      rows = snapshot.products_from(0)
      sheet.write(snapshot.manifest.measures, rows, filter, add)
    }
    :top(weights, options, filtering) => print_top(folder, filtering.conditions(), weights, options)
    :check => {
      snapshot = Snapshot.open(folder)
      audit.check(snapshot)
      Console.print("ok: {snapshot.manifest.product_count().with_noun("product", "products")}")
    }
    :compact => {
      var editor = Editor.open(folder)
      editor.compact()
    }
  }
}

// The edit is already saved when space is reclaimed, so a failure there is only a warning.
fn edit_store<E>(folder: Path, change: fn(edit Editor) fails E) {
  var editor = Editor.open(folder)
  change(edit editor)
  editor.reclaim_space() catch e {
    Log.line("bestfew: the edit is saved, but reclaiming space failed: {e}")
  }
}

// The input is read before the store is locked, so that a slow pipe holds up no other edit.
fn load(folder: Path, file: Path?) {
  var loaded = sheet.read_unchanged(file)
  edit_store(folder, (edit editor) => {
    rows = replace(edit loaded.rows, Rows.empty(0))  // The editor would otherwise get a copy.
    editor.put(loaded.measures, rows)
  })
}

fn print_product(folder: Path, id: Id) {
  snapshot = Snapshot.open(folder)
  values = snapshot.get(id) else fail Refusal.unknown_product(id)
  measures = snapshot.manifest.measures
  Console.print(List.filled_by(values.size, at => "{measures[at]}={values[at]}").join(" "))
}

fn print_top(folder: Path, conditions: [Condition], weights: Weights, options: TopOptions) {
  pins = options.pinned_ids()
  snapshot = Snapshot.open(folder)
  named = weights.map(weight => NamedWeight { measure: weight.name, weight: Weight(weight.number) })
  report = query.top(snapshot, conditions, named, options.count, options.lookup_cost, pins)
  for product in report.pinned { Console.print("pinned {describe(product)}") }
  for winner in report.answer.winners { Console.print("winner {describe(winner)}") }
  if options.brief { return }
  Console.print("bound unseen {describe(report.answer.unseen_bound)}")
  Console.print("bound seen {describe(report.answer.seen_bound)}")
  Console.print("work reads={report.reads}/{report.entries} lookups={report.lookups}")
}

fn describe(place: Scored?) -> Text {
  if place is some(scored) { "id={scored.id} score={scored.score}" } else { "none" }
}

fn explain(refusal: Refusal) -> LogLine {
  match refusal {
    :not_a_store => "there's no store in that folder"
    :folder_in_use => "that folder isn't empty"
    :bad_measure_name(name) => "can't name a measure {name}: use letters, digits and _, but not id"
    :unknown_measure(name) => "there's no measure named {name}"
    :repeated_measure(name) => "the measure {name} is named twice"
    :incomplete_product(id, name) => "product {id} is new, so it needs a value for {name}"
    :unknown_product(id) => "there's no product {id}"
  }
}

// A LogLine's own quoting would cut a long list short, maybe before its fault.
fn quoted(text: Str) -> LogLine { system.unquoted_line("\"{text}\"") }

fn BadCondition.message(self) -> LogLine {
  "{quoted(@text)} has to be NAME=SET, with 64-bit numbers or rising ranges, as in id=7,10..50"
}

fn BadPins.message(self) -> LogLine {
  match self {
    :not_ids(list) => "--pin {quoted(list)} has to be a list of 64-bit identifiers, as in 17,42"
    :too_many(pins, count) =>
      "--pin has to leave a place for a winner, but it takes {pins} and -n is {count}"
  }
}

fn main() -> u8 {
  options = cli.read<Options>("bestfew") catch e { return cli.report(e) }

  // This fails if any output was lost, even a line that was printed.
  io.with_stdout(add => run(options.store.path(), options.command, add)) catch e {
    return match e {
      Refusal(refusal) => io.report(1, "bestfew: {explain(refusal)}")
      BadLine(bad) => io.report(1, "bestfew: line {bad.line}: {system.unquoted_line(bad.problem)}")
      BadCondition(bad) => io.report(2, "bestfew: {bad.message()}")
      BadPins(bad) => io.report(2, "bestfew: {bad.message()}")
      io.Error(error) => io.report(3, "bestfew: {error}")
      Damaged(damage) =>
        io.report(4, "bestfew: the store is damaged: {system.unquoted_line(damage.detail)}")
    }
  }

  0
}
