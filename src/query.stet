// Finds a store's best matching products, among its recent ones and in all of its segments.
import sorted
import ./answer { Answer, Count, justify, order_is_strict }
import ./catalog { Catalog, Product, has_match, one_place_each, unstated_catalog }
import ./executor { LookupCost }
import ./filter { Condition, by_field, filter_for }
import ./findings { Findings }
import ./head { Head, are_in_order_of }
import ./page_file { Reader }
import ./race { Race }
import ./rows { Rows }
import ./scope { Scope }
import ./scores { Id, Place, Scored, Term, Weight }
import ./segment { Segment }
import ./snapshot { Snapshot }
import ./source { Source, are_query_reads_true }

// A weight as the command line gives it.
pub data NamedWeight { measure: Text, weight: Weight }

// A page, and the work that it took. `entries` is how many reads it would take to see it all.
// Both count dead rows, which cost as much to read as live ones.
pub data Report {
  pinned: List<Scored>,  // These lead the page, and the answer is about all the other products.
  answer: Answer,
  reads: Size,
  entries: Size,
  lookups: Size,
  is_faithful: ProofOnly<Bool>,  // Whether all that was read agreed with the catalog.
}

// The weights, with each measure's column in place of its name.
spec fn by_column(weights: [NamedWeight], measures: [Text]) -> [Term] {
  weights.map(named => Term { column: measures.find(named.measure) else -1, weight: named.weight })
}

// The manifest's recent rows are just these products.
spec fn is_true_recent(recent: Rows, products: [Product]) -> Bool {
  recent.holds(products) and products.all(product => product.is_live)
}

spec fn has_no_repeat(page: [Scored]) -> Bool {
  every at, product in page {
    every earlier in 0..at { page[earlier].id != product.id }
  }
}

// `catalog` is what the store is supposed to hold. It's only for the claims, which hold for any.
pub fn top(
  snapshot: Snapshot,
  conditions: [Condition],
  weights: [NamedWeight],
  count: Count,
  lookup_cost: LookupCost,
  pins: Set<Id> = Set(),
  catalog: ProofOnly<Catalog> = unstated_catalog(),
) -> Report {
  require pins.size < count
  spec segment_count = snapshot.manifest.segments.size
  spec mix = by_column(weights, snapshot.manifest.measures)
  spec wanted = Scope { filter: by_field(conditions, snapshot.manifest.measures) }

  // The page has no more products than were asked for. Each winner is a live product that passes
  // every condition, with its true score.
  claim if succeeds { result.pinned.size + result.answer.winners.size <= count }
  claim if succeeds and result.is_faithful {
    every winner in result.answer.winners {
      catalog.ranks(segment_count, wanted, mix, winner.place())
    }
  }

  // The pinned products are just the matching ones that have those identifiers, with their true
  // scores and in the order of the pins. None of them is a winner too.
  claim every product: Place {
    if succeeds and result.is_faithful {
      result.pinned.any(pin => pin.place() == product)
        == (pins.has(product.id) and catalog.ranks(segment_count, wanted, mix, product))
    }
  }

  claim if succeeds { are_in_order_of(result.pinned, pins) }
  claim if succeeds and result.is_faithful {
    every winner in result.answer.winners { not pins.has(winner.id) }
  }

  // No product is on the page twice, unless it's in the store twice.
  claim if succeeds and result.is_faithful and catalog.has_distinct_ids(segment_count) {
    has_no_repeat(result.pinned + result.answer.winners)
  }

  // A matching product that isn't a pin wins. Or else it's behind all of the winners, which fill
  // the page, and is within a bound.
  claim every product: Place {
    if succeeds and result.is_faithful and catalog.ranks(segment_count, wanted, mix, product) {
      pins.has(product.id) or result.answer.is_fair_to(product, count - result.pinned.size)
    }
  }

  // True reads are enough for all of those.
  claim if succeeds
      and is_true_recent(snapshot.manifest.recent, catalog.recent)
      and snapshot.are_gets_true(catalog)
      and are_query_reads_true() {
    result.is_faithful
  }

  weighed = weigh(snapshot, weights)
  filter = filter_for(conditions, snapshot.manifest.measures)
  head = Head.look_up(snapshot, filter, weighed, pins, catalog)
  places = count - head.pinned.size
  found = find(snapshot, head.others, weighed, places, lookup_cost, catalog)

  Findings { winners, unseen_bound, seen_bound, reads, lookups, is_faithful } = take found
  answer =
    justify(winners, unseen_bound, seen_bound, places) else panic("the search stopped too soon")
  proof if is_faithful and catalog.has_distinct_ids(segment_count) {
    winners_differ(answer, catalog, segment_count, head.others, weighed)
  }

  only_filtered = filter.count(check => {
    check.field is :measure(column) and not weighed.any(term => term.column == column)
  })

  entries = (max(weighed.size, 1) + only_filtered) * snapshot.manifest.row_count()
  Report {
    pinned: head.pinned,
    answer,
    reads,
    entries,
    lookups: lookups + head.lookups,
    is_faithful: proof_only(is_faithful and head.is_faithful),
  }
}

proof fn winners_differ(
  answer: Answer,
  catalog: Catalog,
  segments: Int,
  scope: Scope,
  terms: [Term],
) {
  require catalog.has_distinct_ids(segments)
  require every winner in answer.winners { catalog.ranks(segments, scope, terms, winner.place()) }
  claim has_no_repeat(answer.winners)

  prove every at, winner in answer.winners {
    every earlier in 0..at { answer.winners[earlier].id != winner.id }
  } by {
    order_is_strict(answer.winners, earlier, at)
    one_place_each(catalog, segments, scope, terms, answer.winners[earlier].place(), winner.place())
  }
}

// Returns the terms that affect a score.
fn weigh(snapshot: Snapshot, weights: [NamedWeight]) -> List<Term> {
  spec mix = by_column(weights, snapshot.manifest.measures)
  claim if succeeds {
    every product: Product { product.score(result) == product.score(mix) }
  }

  var weighed = List<Term>()
  for at, column in snapshot.columns_of(weights.map(named => named.measure)) {
    if weights[at].weight != 0 { weighed.push(Term { column, weight: weights[at].weight }) }
  }

  weighed
}

fn find(
  snapshot: Snapshot,
  scope: Scope,
  terms: [Term],
  count: Count,
  lookup_cost: LookupCost,
  catalog: ProofOnly<Catalog>,
) -> Findings {
  claim if succeeds and result.is_faithful {
    result.are_true_so_far(catalog, snapshot.manifest.segments.size, scope, terms)
  }

  claim if succeeds
      and is_true_recent(snapshot.manifest.recent, catalog.recent)
      and are_query_reads_true() {
    result.is_faithful
  }

  var findings = Findings {}
  findings.add(
    score_recent(snapshot.manifest.recent, scope, terms, count, proof_only(catalog.recent)),
    count,
  )
  (reader, segments) = (snapshot.reader, snapshot.manifest.segments)
  if terms.is_empty() {
    for at, stored in segments {
      findings.add(lowest_ids(reader, stored, scope, count, proof_only(catalog.segment(at))), count)
    }
  } else {
    var race = Race.new(reader, segments, scope, terms, findings.winners, count, catalog)
    race.run(reader, lookup_cost, edit findings)
  }

  findings
}

// These are in no index, so each one is looked up.
fn score_recent(
  recent: Rows,
  scope: Scope,
  terms: [Term],
  count: Count,
  products: ProofOnly<List<Product>>,
) -> Findings {
  claim if result.is_faithful { result.are_true_of(products, scope, terms) }
  claim if is_true_recent(recent, products) { result.is_faithful }

  var scored = List<Scored>()
  for row in 0..recent.size() {
    invariant every place: Place {
      if is_true_recent(recent, products) {
        scored.any(each => each.place() == place) == has_match(products[..row], scope, terms, place)
      }
    }

    if scope.admits_row(recent, row) { scored.push(recent.score_at(row, terms)) }
  }

  // The best loser gives the bound for the others.
  best = sorted.smallest(scored, min(count, scored.size) + 1, (a, b) => a.is_ahead_of(b))
  seen_bound: Scored? = best.get(count)
  Findings {
    winners: scored.filter(product => if seen_bound is some(loser) {
      product.is_ahead_of(loser)
    } else {
      true
    }),
    seen_bound,
    lookups: recent.size(),
    is_faithful: proof_only(is_true_recent(recent, products)),
  }
}

// With no weights every product scores 0, so the ranking is the order of the rows.
fn lowest_ids(
  reader: Reader,
  stored: Segment,
  scope: Scope,
  count: Count,
  products: ProofOnly<List<Product>>,
) -> Findings {
  claim if succeeds and result.is_faithful { result.are_true_of(products, scope, []) }
  claim if succeeds and are_query_reads_true() { result.is_faithful }

  var source = Source.open(reader, stored, scope, [], products)
  var winners = List<Scored>(), row = 0, reads = 0, lookups = 0
  while row < source.size() and winners.size < count {
    invariant if are_query_reads_true() { source.is_faithful }
    invariant if source.is_faithful {
      (every done, product in products {
        done >= row
          or not product.is_match(scope)
          or winners.any(winner => winner.place() == product.place([]))
      })
        and (every winner in winners { has_match(products, scope, [], winner.place()) })
        and (winners.last() is none
          or (winners.last() is some(last)
            and last.score == 0
            and every later in row..products.size { last.id < products[later].id }))
    }

    source.apply_checks(reader, lookups)
    row = source.next_candidate(row) else source.size()
    if row == source.size() { break }
    reads += 1
    if not source.is_dead(row) {
      lookups += Int(source.screen.needs_lookups())
      if source.fetch_match(reader, row) is some(product) { winners.push(product) }
    }

    row += 1
  }

  unseen_bound: Scored? = if row < source.size() { winners[count - 1] } else { none }
  Findings {
    winners,
    unseen_bound,
    reads: reads + source.screen.reads,
    lookups,
    is_faithful: source.is_faithful,
  }
}
