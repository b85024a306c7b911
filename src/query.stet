// Finds a store's best matching products, among its recent ones and in all of its segments.
import sorted
import ./answer { Answer, Count, justify }
import ./catalog { Catalog, Product, has_match, unstated_catalog }
import ./executor { LookupCost }
import ./filter { Check, Condition, by_field, filter_for, leaving_out, row_passes }
import ./findings { Findings }
import ./page_file { Reader }
import ./race { Race }
import ./rows { Rows }
import ./scores { Id, Place, Scored, Weight, points_for }
import ./segment { Segment }
import ./source { Source, are_reads_true }
import ./store { Snapshot }

pub data Term { measure: Text, weight: Weight }

// A page, and the work that it took. `entries` is how many reads it would take to see it all.
// Both count dead rows, which cost as much to read as live ones.
pub data Report {
  pinned: List<Scored>,  // These lead the page, and the answer is about all the other products.
  answer: Answer,
  reads: Size,
  entries: Size,
  lookups: Size,
  is_faithful: ProofOnly<Bool>,  // Whether all that was read agreed with the catalog.
}

// The terms, with each measure's column in place of its name.
spec fn by_column(terms: [Term], measures: [Text]) -> [scores.Term] {
  terms.map(term => scores.Term {
    column: measures.find(term.measure) else -1,
    weight: term.weight,
  })
}

// The manifest's recent rows are just these products.
spec fn is_true_recent(recent: Rows, products: [Product]) -> Bool {
  recent.holds(products) and products.all(product => product.is_live)
}

// `catalog` is what the store is supposed to hold. It's only for the claims, which hold for any.
pub fn top(
  snapshot: Snapshot,
  conditions: [Condition],
  terms: [Term],
  count: Count,
  lookup_cost: LookupCost,
  pins: Set<Id> = Set(),
  catalog: ProofOnly<Catalog> = unstated_catalog(),
) -> Report {
  require pins.size < count
  spec segment_count = snapshot.manifest.segments.size
  spec mix = by_column(terms, snapshot.manifest.measures)
  spec wanted = by_field(conditions, snapshot.manifest.measures)

  // The page has no more products than were asked for. Each winner is a live product that passes
  // every condition, with its true score.
  claim if succeeds { result.pinned.size + result.answer.winners.size <= count }
  claim if succeeds and result.is_faithful {
    every winner in result.answer.winners {
      catalog.ranks(segment_count, wanted, mix, winner.place())
    }
  }

  // A matching product that isn't a pin wins. Or else it's behind all of the winners, which fill
  // the page, and is within a bound.
  claim every product: Place {
    if succeeds and result.is_faithful and catalog.ranks(segment_count, wanted, mix, product) {
      pins.has(product.id) or result.answer.is_fair_to(product, count - result.pinned.size)
    }
  }

  // True reads are enough for those two.
  claim if succeeds
      and is_true_recent(snapshot.manifest.recent, catalog.recent)
      and are_reads_true() {
    result.is_faithful
  }

  weighed = weigh(snapshot, terms)
  filter = filter_for(conditions, snapshot.manifest.measures)
  held = snapshot.get_all(pins)
  pinned = score_pins(held, filter, weighed, pins)
  places = count - pinned.size
  found =
    find(snapshot, leaving_out(filter, held.ids.list()), weighed, places, lookup_cost, catalog)

  Findings { winners, unseen_bound, seen_bound, reads, lookups, is_faithful } = take found
  answer =
    justify(winners, unseen_bound, seen_bound, places) else panic("the search stopped too soon")
  only_filtered = filter.count(check => {
    check.field is :measure(column) and not weighed.any(term => term.column == column)
  })

  entries = (max(weighed.size, 1) + only_filtered) * snapshot.manifest.row_count()

  // The recent products have all been counted already.
  pin_lookups = held.ids.list().count(id => snapshot.manifest.recent.ids.find(id) is none)
  Report { pinned, answer, reads, entries, lookups: lookups + pin_lookups, is_faithful }
}

// Returns the products that lead the page, in the order of the pins. One that fails the filter is
// passed over, or it would cost a matching product its place.
fn score_pins(held: Rows, filter: [Check], terms: [scores.Term], pins: Set<Id>) -> List<Scored> {
  var pinned = List<Scored>()
  for id in pins {
    row = held.ids.find(id) else continue
    if row_passes(held, row, filter) { pinned.push(score_row(held, row, terms)) }
  }

  pinned
}

inline fn score_row(rows: Rows, row: Int, terms: [scores.Term]) -> Scored {
  claim every product: Product {
    if rows.is_product(row, product) { result.place() == product.place(terms) }
  }

  var score = i128(0)
  for at, term in terms {
    invariant every product: Product {
      if rows.is_product(row, product) { score == product.score(terms[..at]) }
    }

    score += points_for(term.weight, rows.columns[term.column].get(row))
  }

  Scored { id: rows.ids.get(row), score }
}

// Returns the terms that affect a score.
fn weigh(snapshot: Snapshot, terms: [Term]) -> List<scores.Term> {
  spec mix = by_column(terms, snapshot.manifest.measures)
  claim if succeeds {
    every product: Product { product.score(result) == product.score(mix) }
  }

  var weighed = List<scores.Term>()
  for at, column in snapshot.columns_of(terms.map(term => term.measure)) {
    if terms[at].weight != 0 {
      weighed.push(scores.Term { column, weight: terms[at].weight })
    }
  }

  weighed
}

fn find(
  snapshot: Snapshot,
  filter: [Check],
  terms: [scores.Term],
  count: Count,
  lookup_cost: LookupCost,
  catalog: ProofOnly<Catalog>,
) -> Findings {
  claim if succeeds and result.is_faithful {
    result.are_true_so_far(catalog, snapshot.manifest.segments.size, filter, terms)
  }

  claim if succeeds
      and is_true_recent(snapshot.manifest.recent, catalog.recent)
      and are_reads_true() {
    result.is_faithful
  }

  var findings = Findings {}
  findings.add(
    score_recent(snapshot.manifest.recent, filter, terms, count, proof_only(catalog.recent)),
    count,
  )
  (reader, segments) = (snapshot.reader, snapshot.manifest.segments)
  if terms.is_empty() {
    for at, stored in segments {
      findings.add(
        lowest_ids(reader, stored, filter, count, proof_only(catalog.segment(at))),
        count,
      )
    }
  } else {
    var race = Race.new(reader, segments, filter, terms, findings.winners, count, catalog)
    race.run(reader, lookup_cost, edit findings)
  }

  findings
}

// These are in no index, so each one is looked up.
fn score_recent(
  recent: Rows,
  filter: [Check],
  terms: [scores.Term],
  count: Count,
  products: ProofOnly<List<Product>>,
) -> Findings {
  claim if result.is_faithful { result.are_true_of(products, filter, terms) }
  claim if is_true_recent(recent, products) { result.is_faithful }

  var scored = List<Scored>()
  for row in 0..recent.size() {
    invariant every place: Place {
      if is_true_recent(recent, products) {
        scored.any(each => each.place() == place)
          == has_match(products[..row], filter, terms, place)
      }
    }

    if row_passes(recent, row, filter) { scored.push(score_row(recent, row, terms)) }
  }

  // The best loser gives the bound for the others.
  best = sorted.smallest(scored, min(count, scored.size) + 1, (a, b) => a.is_ahead_of(b))
  seen_bound: Scored? = best.get(count)
  Findings {
    winners: scored.filter(product => if seen_bound is some(loser) {
      product.is_ahead_of(loser)
    } else {
      true
    }),
    seen_bound,
    lookups: recent.size(),
    is_faithful: proof_only(is_true_recent(recent, products)),
  }
}

// With no weights every product scores 0, so the ranking is the order of the rows.
fn lowest_ids(
  reader: Reader,
  stored: Segment,
  filter: [Check],
  count: Count,
  products: ProofOnly<List<Product>>,
) -> Findings {
  claim if succeeds and result.is_faithful { result.are_true_of(products, filter, []) }
  claim if succeeds and are_reads_true() { result.is_faithful }

  var source = Source.open(reader, stored, filter, [], products)
  var winners = List<Scored>(), row = 0, reads = 0, lookups = 0
  while row < source.size() and winners.size < count {
    invariant if are_reads_true() { source.is_faithful }
    invariant if source.is_faithful {
      (every done, product in products {
        done >= row
          or not product.is_match(filter)
          or winners.any(winner => winner.place() == product.place([]))
      })
        and (every winner in winners { has_match(products, filter, [], winner.place()) })
        and (winners.last() is none
          or (winners.last() is some(last)
            and last.score == 0
            and every later in row..products.size { last.id < products[later].id }))
    }

    source.apply_checks(reader, lookups)
    row = source.next_candidate(row) else source.size()
    if row == source.size() { break }
    reads += 1
    if not source.is_dead(row) {
      lookups += Int(source.screen.needs_lookups())
      if source.fetch_match(reader, row) is some(product) { winners.push(product) }
    }

    row += 1
  }

  unseen_bound: Scored? = if row < source.size() { winners[count - 1] } else { none }
  Findings {
    winners,
    unseen_bound,
    reads: reads + source.screen.reads,
    lookups,
    is_faithful: source.is_faithful,
  }
}
