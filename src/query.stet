// Finds a store's best products, by running the executor on each of its segments.
import ./answer { Answer, Count, justify }
import ./executor { Findings, LookupCost }
import ./page_file { Reader, Writer }
import ./products { Cursor }
import ./rows { Collector }
import ./scores { Scored, Weight, best_of }
import ./segment { Segment }
import ./store { Snapshot }

pub data Term { measure: Text, weight: Weight }

// The answer, and the work that it took. `entries` is how many reads it would take to see it all.
pub data Report { answer: Answer, reads: Size, entries: Size, lookups: Size }

pub fn top(snapshot: Snapshot, terms: [Term], count: Count, lookup_cost: LookupCost) -> Report {
  var weighed = List<executor.Term>()
  for at, column in snapshot.columns_of(terms.map(term => term.measure)) {
    if terms[at].weight != 0 {
      weighed.push(executor.Term { column, weight: terms[at].weight })
    }
  }

  var findings = Findings {}
  (segments, reader) = segments_of(snapshot)
  for stored in segments {
    if weighed.is_empty() {
      add_lowest_ids(edit findings, reader, stored, count)
    } else {
      findings.search(reader, stored, weighed, count, lookup_cost)
    }
  }

  Findings { winners, unseen_bound, seen_bound, reads, lookups } = take findings
  answer =
    justify(winners, unseen_bound, seen_bound, count) else panic("the search stopped too soon")
  Report { answer, reads, entries: max(weighed.size, 1) * snapshot.manifest.product_count, lookups }
}

// Copies the tree of products into a segment in memory.
fn segments_of(snapshot: Snapshot) -> (List<Segment>, Reader) {
  var collector = Collector.new(snapshot.manifest.measures.size), writer = Writer.in_memory()
  snapshot.manifest.products.each_leaf(snapshot.reader, leaf => {
    for at, key in leaf.keys { collector.add([key.id].list() + leaf.row(at)) }
  })

  rows = collector.finish()
  var segments = List<Segment>()
  if rows.size() > 0 {
    segments.push(segment.write(edit writer, rows, snapshot.manifest.page_entries))
  }

  (segments, writer.into_reader())
}

// With no weights every product scores 0, so the ranking is the order of the rows.
fn add_lowest_ids(edit findings: Findings, reader: Reader, stored: Segment, count: Count) {
  dead = stored.dead_rows(reader)
  var cursor = Cursor.new(stored.products), lowest = List<Scored>()
  for row in 0..stored.size() {
    if dead.has(row) { continue }
    if lowest.size == count {
      findings.unseen_bound = best_of(findings.unseen_bound, lowest[count - 1])
      break
    }

    cursor.move_to(reader, row)
    lowest.push(Scored { id: cursor.id(), score: 0 })
  }

  findings.reads += lowest.size
  findings.add_scored(lowest, count)
}
