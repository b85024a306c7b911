// Finds a store's best products, among its recent ones and in all of its segments.
import sorted
import ./answer { Answer, Count, justify }
import ./executor { Findings, LookupCost }
import ./page_file { Reader }
import ./products { Cursor }
import ./race { Race }
import ./rows { Rows }
import ./scores { Scored, Weight, best_of, points_for }
import ./segment { Segment }
import ./store { Snapshot }

pub data Term { measure: Text, weight: Weight }

// The answer, and the work that it took. `entries` is how many reads it would take to see it all.
// Both count dead rows, which cost as much to read as live ones.
pub data Report { answer: Answer, reads: Size, entries: Size, lookups: Size }

pub fn top(snapshot: Snapshot, terms: [Term], count: Count, lookup_cost: LookupCost) -> Report {
  var weighed = List<scores.Term>()
  for at, column in snapshot.columns_of(terms.map(term => term.measure)) {
    if terms[at].weight != 0 {
      weighed.push(scores.Term { column, weight: terms[at].weight })
    }
  }

  var findings = Findings {}
  add_recent(edit findings, snapshot.manifest.recent, weighed, count)
  reader = snapshot.reader
  segments = snapshot.manifest.segments
  if weighed.is_empty() {
    for stored in segments { add_lowest_ids(edit findings, reader, stored, count) }
  } else {
    var race = Race.new(reader, segments, weighed, findings.winners, count)
    race.run(reader, lookup_cost, edit findings)
  }

  Findings { winners, unseen_bound, seen_bound, reads, lookups } = take findings
  answer =
    justify(winners, unseen_bound, seen_bound, count) else panic("the search stopped too soon")
  Report { answer, reads, entries: max(weighed.size, 1) * snapshot.manifest.row_count(), lookups }
}

// These are in no index, so each one is looked up.
fn add_recent(edit findings: Findings, recent: Rows, terms: [scores.Term], count: Count) {
  scored = List.filled_by(recent.size(), row => Scored {
    id: recent.ids.get(row),
    score: terms.sum(term => i128(points_for(term.weight, recent.columns[term.column].get(row)))),
  })

  // The best loser gives the bound for the others.
  best = sorted.smallest(scored, min(count, scored.size) + 1, (a, b) => a.is_ahead_of(b))
  findings.add_scored(best, count)
  findings.lookups += scored.size
}

// With no weights every product scores 0, so the ranking is the order of the rows.
fn add_lowest_ids(edit findings: Findings, reader: Reader, stored: Segment, count: Count) {
  dead = stored.dead_rows(reader)
  var cursor = Cursor.new(stored.products), lowest = List<Scored>()
  for row in 0..stored.size() {
    if lowest.size == count {
      findings.unseen_bound = best_of(findings.unseen_bound, lowest[count - 1])
      break
    }

    findings.reads += 1
    if dead.has(row) { continue }
    cursor.move_to(reader, row)
    lowest.push(Scored { id: cursor.id(), score: 0 })
  }

  findings.add_scored(lowest, count)
}
