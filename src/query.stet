// Runs the executor on a store, by doing the reads and lookups that it asks for.
import ./answer { Answer, Count }
import ./evidence { Product, Span }
import ./page_file { Damaged }
import ./pages { Reader }
import ./scan { Direction, Scan }
import ./scores { Id, Points, Weight, points_for }
import ./search { LookupCost, Search }
import ./store { Snapshot }
import ./tree { Tree }

pub data Term { measure: Text, weight: Weight }

// The answer, and the work that it took. `entries` is how many reads it would take to see it all.
pub data Report { answer: Answer, reads: Size = 0, entries: Size = 0, lookups: Size = 0 }

// A tree that's read in ranking order.
data Lane { tree: Tree, column: Int, weight: Weight }

pub fn top(
  edit snapshot: Snapshot,
  terms: [Term],
  count: Count,
  lookup_cost: LookupCost,
) -> Report {
  lanes = lanes_for(snapshot, terms)
  if snapshot.manifest.product_count == 0 { return Report { answer: Answer.empty() } }

  var search = Search.new(lanes.map(lane => lane.span(edit snapshot.reader)), count, lookup_cost)
  var scans = lanes.map(lane => Scan.new(lane.tree, lane.direction()))
  loop {
    match search.next_step() {
      :read(at) => match scans[at].next(edit snapshot.reader) {
        some(key) => search.record_entry(at, key.id, points_for(lanes[at].weight, key.value))
        none => search.record_end()
      }
      :look_up(id) => search.record_product(look_up(edit snapshot, lanes, id))
      :stop(answer) => {
        entries = lanes.size * snapshot.manifest.product_count
        return Report { answer, reads: search.reads, entries, lookups: search.lookups }
      }
    }
  }
}

fn lanes_for(snapshot: Snapshot, terms: [Term]) -> List<Lane> {
  var lanes = List<Lane>()
  for at, column in snapshot.columns_of(terms.map(term => term.measure)) {
    (tree, weight) = (snapshot.manifest.measures[column].index, terms[at].weight)
    if weight != 0 { lanes.push(Lane { tree, column, weight }) }
  }

  // With no weights every product scores 0, so the ranking is the tree of products itself.
  if lanes.is_empty() {
    lanes.push(Lane { tree: snapshot.manifest.products, column: 0, weight: 0 })
  }

  lanes
}

fn Lane.direction(self) -> Direction {
  if @weight > 0 { :highest_first } else { :lowest_first }
}

fn Lane.span(self, edit reader: Reader) -> Span {
  low = @points_at_end(edit reader, :lowest_first)
  high = @points_at_end(edit reader, :highest_first)
  Span { floor: min(low, high), ceiling: max(low, high) }
}

fn Lane.points_at_end(self, edit reader: Reader, end: Direction) -> Points {
  var scan = Scan.new(@tree, end)
  key = scan.next(edit reader) else fail Damaged { detail: "an index is empty" }
  points_for(@weight, key.value)
}

fn look_up(edit snapshot: Snapshot, lanes: [Lane], id: Id) -> Product {
  values = snapshot.get(id) else fail Damaged { detail: "product {id} is only in an index" }
  Product { id, points: lanes.map(lane => points_for(lane.weight, values[lane.column])) }
}
