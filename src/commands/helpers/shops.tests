// The stores that the tests start from, and the commands that several of them try.
import server/scenarios
import ../../main { on_machine, output_of }
import ./folders { Files }

// Each shop is a store in the folder `shop`, with a rating and a discount for each product.
pub type Shop =
  | empty
  | small  // Each of its indexes has two pages. Every edit rewrites it.
  | large  // A put only changes its manifest, and a load of big_sale.csv adds a segment.
  | layered  // It has two segments, a recent product, and dead rows in both files, but no garbage.
  | old_format  // The program wrote it when it kept B+ trees.

// Starts a machine that has the shop, and the CSV files that tests load into it.
pub fn with_shop(shop: Shop, scene: fn()) {
  on_machine(shop.files(), () => {
    shop.build()
    scene()
  })
}

pub fn Shop.files(self) -> Files {
  match self {
    :small => [csv_file("products.csv", products), csv_file("sale.csv", sale)]
    :large => Shop.small.files() + large_sheets()
    :empty | :layered => layered_sheets()
    :old_format =>
      layered_sheets() + [("shop/manifest", copy old_manifest), ("shop/pages-1", copy old_pages)]
  }
}

pub fn Shop.build(self) {
  if self is not :old_format {
    _ = output_of("shop create rating discount --page-entries 3")
  }

  edits: List<Text> = match self {
    :empty | :old_format => []
    :small => ["load products.csv"]
    :large => ["load products.csv", "load more.csv"]
    :layered => ["load all.csv", "load bargains.csv", "put 20 rating=7"]
  }

  for command in edits { _ = output_of("shop {command}") }
  if self is :layered {
    expect output_of("shop top rating=1 -n 200").ends_with("work reads=129/130 lookups=1\n")
  }
}

// The small shop's products, and a change to them.
pub const products = "id,rating,discount\n1,5,0\n2,4,30\n3,3,10\n4,1,5\n"
pub const sale = "id,discount\n4,50\n1,40\n"

const old_manifest: [u8] = embed "../../old_store/manifest"
pub const old_pages: [u8] = embed "../../old_store/pages-1"

fn large_sheets() -> Files {
  lines = List.filled_by(66, at => "{at + 5},{at % 5},{at % 3 * 10}\n").join("")
  [
    csv_file("more.csv", "id,rating,discount\n{lines}"),
    csv_file("big_sale.csv", "{sale}9,0\n70,5\n"),
  ]
}

fn layered_sheets() -> Files {
  lines = List.filled_by(120, id => "{id},{id % 5},{id % 7 * 5}\n").join("")
  bargains = List.filled_by(9, id => "{id},{20 + 4 * id}\n").join("")
  [
    csv_file("all.csv", "id,rating,discount\n{lines}"),
    csv_file("bargains.csv", "id,discount\n{bargains}"),
    csv_file("sale.csv", "id,discount\n4,0\n8,0\n14,70\n70,90\n"),
  ]
}

fn csv_file(name: Str, text: Str) -> (Text, List<u8>) { (name, copy text.bytes) }

// Starts a machine that has a store of these products, with the measures in their header.
pub fn with_products(store: Str, csv: Str, scene: fn()) {
  on_machine([csv_file("p.csv", csv)], () => {
    measures = csv.lines()[0].trim_prefix("id,").replace(",", " ")
    options = each("", " --page-entries 3")  // Its indexes have one page each, or else several.
    expect output_of("{store} create {measures}{options}") == ""
    expect output_of("{store} load p.csv") == ""
    scene()
  })
}

// Changes to the layered shop. Each one changes the winners of `best_five`, unless it's a
// compaction.
pub table Change | arguments: Str {
  put            | "put 2 rating=9 discount=99"
  remove         | "remove 4 20 34"
  merge_segments | "load sale.csv"
  rewrite        | "load all.csv"
  compact        | "compact"
}

pub const best_five = "top rating=10 discount=1 -n 5 --lookup-cost 1"

// These look rows up, read a filtered measure's index, and seek identifiers.
pub const filtered_tops: List<Text> = [
  "top rating=10 discount=1 -n 5 --where rating=2.. --except id=34",
  "top rating=1 -n 5 --where discount=30..",
  "top discount=1 -n 5 --where id=2..14,70",
]

// These pins are in each of the segments and among the recent products, and one is missing.
pub const pinned_top = "top rating=10 discount=1 -n 8 --pin 70,4,500,20,2"

// One of each command, and of each way to save an edit.
pub fn every_command() -> List<Text> {
  ["create a", "get 4", "dump", "check", best_five, pinned_top].map(x => copy x)
    + Change.all.map(change => copy change.arguments)
}

// Between them, these read the products and the whole of each index. Everything wins, since the
// bounds for products that lose depend on how the store is divided into segments.
pub const full_reads: List<Text> = ["check", "dump", "top rating=1 -n 99", "top discount=1 -n 99"]
