// Finds a store's best products, among its recent ones and in all of its segments.
import sorted
import ./answer { Answer, Count, justify }
import ./catalog { Catalog, Product, has_live, unstated_catalog }
import ./executor { LookupCost }
import ./findings { Findings }
import ./page_file { Reader }
import ./race { Race }
import ./rows { Rows }
import ./scores { Place, Scored, Weight, points_for }
import ./segment { Segment }
import ./source { Source, are_reads_true }
import ./store { Snapshot }

pub data Term { measure: Text, weight: Weight }

// The answer, and the work that it took. `entries` is how many reads it would take to see it all.
// Both count dead rows, which cost as much to read as live ones.
pub data Report {
  answer: Answer,
  reads: Size,
  entries: Size,
  lookups: Size,
  is_faithful: ProofOnly<Bool>,  // Whether all that was read agreed with the catalog.
}

// The terms, with each measure's column in place of its name.
spec fn by_column(terms: [Term], measures: [Text]) -> [scores.Term] {
  terms.map(term => scores.Term {
    column: measures.find(term.measure) else -1,
    weight: term.weight,
  })
}

// The manifest's recent rows are just these products.
spec fn is_true_recent(recent: Rows, products: [Product]) -> Bool {
  recent.holds(products) and products.all(product => product.is_live)
}

// `catalog` is what the store is supposed to hold. It's only for the claims, which hold for any.
pub fn top(
  snapshot: Snapshot,
  terms: [Term],
  count: Count,
  lookup_cost: LookupCost,
  catalog: ProofOnly<Catalog> = unstated_catalog(),
) -> Report {
  spec segment_count = snapshot.manifest.segments.size
  spec mix = by_column(terms, snapshot.manifest.measures)

  // There are no more winners than were asked for. Each is a live product, with its true score.
  claim if succeeds { result.answer.winners.size <= count }
  claim if succeeds and result.is_faithful {
    every winner in result.answer.winners { catalog.ranks(segment_count, mix, winner.place()) }
  }

  // Every other live product is behind all `count` of the winners, and is within a bound.
  claim every product: Place {
    if succeeds and result.is_faithful and catalog.ranks(segment_count, mix, product) {
      result.answer.is_fair_to(product, count)
    }
  }

  // True reads are enough for those two.
  claim if succeeds
      and is_true_recent(snapshot.manifest.recent, catalog.recent)
      and are_reads_true() {
    result.is_faithful
  }

  weighed = weigh(snapshot, terms)
  found = find(snapshot, weighed, count, lookup_cost, catalog)

  Findings { winners, unseen_bound, seen_bound, reads, lookups, is_faithful } = take found
  answer =
    justify(winners, unseen_bound, seen_bound, count) else panic("the search stopped too soon")
  entries = max(weighed.size, 1) * snapshot.manifest.row_count()
  Report { answer, reads, entries, lookups, is_faithful }
}

// Returns the terms that affect a score.
fn weigh(snapshot: Snapshot, terms: [Term]) -> List<scores.Term> {
  spec mix = by_column(terms, snapshot.manifest.measures)
  claim if succeeds {
    every product: Product { product.score(result) == product.score(mix) }
  }

  var weighed = List<scores.Term>()
  for at, column in snapshot.columns_of(terms.map(term => term.measure)) {
    if terms[at].weight != 0 {
      weighed.push(scores.Term { column, weight: terms[at].weight })
    }
  }

  weighed
}

fn find(
  snapshot: Snapshot,
  terms: [scores.Term],
  count: Count,
  lookup_cost: LookupCost,
  catalog: ProofOnly<Catalog>,
) -> Findings {
  claim if succeeds and result.is_faithful {
    result.are_true_so_far(catalog, snapshot.manifest.segments.size, terms)
  }

  claim if succeeds
      and is_true_recent(snapshot.manifest.recent, catalog.recent)
      and are_reads_true() {
    result.is_faithful
  }

  var findings = Findings {}
  findings.add(
    score_recent(snapshot.manifest.recent, terms, count, proof_only(catalog.recent)),
    count,
  )
  (reader, segments) = (snapshot.reader, snapshot.manifest.segments)
  if terms.is_empty() {
    for at, stored in segments {
      findings.add(lowest_ids(reader, stored, count, proof_only(catalog.segment(at))), count)
    }
  } else {
    var race = Race.new(reader, segments, terms, findings.winners, count, catalog)
    race.run(reader, lookup_cost, edit findings)
  }

  findings
}

// These are in no index, so each one is looked up.
fn score_recent(
  recent: Rows,
  terms: [scores.Term],
  count: Count,
  products: ProofOnly<List<Product>>,
) -> Findings {
  claim if result.is_faithful { result.are_true_of(products, terms) }
  claim if is_true_recent(recent, products) { result.is_faithful }

  var scored = List<Scored>()
  for row in 0..recent.size() {
    invariant scored.size == row
    invariant if recent.holds(products) {
      every done in 0..row { scored[done].place() == products[done].place(terms) }
    }

    var score = i128(0)
    for at, term in terms {
      invariant if recent.holds(products) { score == products[row].score(terms[..at]) }

      score += points_for(term.weight, recent.columns[term.column].get(row))
    }

    scored.push(Scored { id: recent.ids.get(row), score })
  }

  // The best loser gives the bound for the others.
  best = sorted.smallest(scored, min(count, scored.size) + 1, (a, b) => a.is_ahead_of(b))
  seen_bound: Scored? = best.get(count)
  Findings {
    winners: scored.filter(product => if seen_bound is some(loser) {
      product.is_ahead_of(loser)
    } else {
      true
    }),
    seen_bound,
    lookups: scored.size,
    is_faithful: proof_only(is_true_recent(recent, products)),
  }
}

// With no weights every product scores 0, so the ranking is the order of the rows.
fn lowest_ids(
  reader: Reader,
  stored: Segment,
  count: Count,
  products: ProofOnly<List<Product>>,
) -> Findings {
  claim if succeeds and result.is_faithful { result.are_true_of(products, []) }
  claim if succeeds and are_reads_true() { result.is_faithful }

  var source = Source.open(reader, stored, [], products), winners = List<Scored>(), row = 0
  while row < source.size() and winners.size < count {
    invariant if are_reads_true() { source.is_faithful }
    invariant if source.is_faithful {
      (every done, product in products {
        done >= row
          or not product.is_live
          or winners.any(winner => winner.place() == product.place([]))
      })
        and (every winner in winners { has_live(products, [], winner.place()) })
        and (winners.last() is none
          or (winners.last() is some(last)
            and last.score == 0
            and every later in row..products.size { last.id < products[later].id }))
    }

    if not source.is_dead(row) { winners.push(source.fetch(reader, row)) }
    row += 1
  }

  unseen_bound: Scored? = if row < source.size() { winners[count - 1] } else { none }
  Findings { winners, unseen_bound, reads: row, is_faithful: source.is_faithful }
}
