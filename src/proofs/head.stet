// Why the head of a page has just the matching pins, with their true scores.
part of head

pub spec fn are_in_order_of(pinned: [Scored], pins: Set<Id>) -> Bool {
  every at, product in pinned {
    pins.position(product.id) is some(position) and every earlier in 0..at {
      pins.position(pinned[earlier].id) is some(before) and before < position
    }
  }
}

spec fn has_score(scores: Map<Id, i128>, place: Place) -> Bool {
  scores.get(place.id) is some(score) and score == place.score
}

// They're the true scores of just the matching products among the rows before `end`.
spec fn are_scores_of(
  scores: Map<Id, i128>,
  found: Rows,
  end: Int,
  filter: [Check],
  terms: [Term],
) -> Bool {
  (every id: Id {
    not scores.has(id) or any row in 0..end { found.ids.number(row) == id }
  })
    and every row in 0..end {
      every product: Product {
        if found.is_product(row, product) {
          match scores.get(product.id) {
            some(score) => passes(product, filter) and score == product.score(terms)
            none => not passes(product, filter)
          }
        }
      }
    }
}

// The matching pins are just the products that have scores, and were all found.
proof fn pins_are_found(
  snapshot: Snapshot,
  catalog: Catalog,
  pins: Set<Id>,
  found: Rows,
  filter: [Check],
  terms: [Term],
  scores: Map<Id, i128>,
) {
  spec end = snapshot.manifest.segments.size

  require snapshot.is_true_get(catalog, pins, found)
  require are_scores_of(scores, found, found.ids.size, filter, terms)

  claim every place: Place {
    has_score(scores, place)
      == (pins.has(place.id) and catalog.ranks(end, Scope { filter }, terms, place))
  } by {
    scores_are_true(snapshot, catalog, pins, found, filter, terms, scores, place)
  }

  claim every place: Place {
    if catalog.ranks(end, Scope { filter }, terms, place) {
      found.has_id(place.id) == pins.has(place.id)
    }
  }
}

proof fn scores_are_true(
  snapshot: Snapshot,
  catalog: Catalog,
  pins: Set<Id>,
  found: Rows,
  filter: [Check],
  terms: [Term],
  scores: Map<Id, i128>,
  place: Place,
) {
  spec end = snapshot.manifest.segments.size

  require snapshot.is_true_get(catalog, pins, found)
  require are_scores_of(scores, found, found.ids.size, filter, terms)

  claim has_score(scores, place)
    == (pins.has(place.id) and catalog.ranks(end, Scope { filter }, terms, place))

  scores_agree(catalog.recent, pins, found, filter, terms, scores, place)
  prove every at in 0..end {
    agrees_at(scores, place, catalog.segment(at), pins, found, filter, terms)
  }
}

// A pinned match among these products has its score, and a score for one of them is a match's.
spec fn agrees_at(
  scores: Map<Id, i128>,
  place: Place,
  products: [Product],
  pins: Set<Id>,
  found: Rows,
  filter: [Check],
  terms: [Term],
) -> Bool {
  (has_score(scores, place)
      or not (pins.has(place.id) and has_match(products, Scope { filter }, terms, place)))
    and every row in 0..found.ids.size {
      if has_score(scores, place)
          and found.ids.number(row) == place.id
          and is_live_in(products, found, row) {
        has_match(products, Scope { filter }, terms, place)
      }
    }
}

proof fn scores_agree(
  products: [Product],
  pins: Set<Id>,
  found: Rows,
  filter: [Check],
  terms: [Term],
  scores: Map<Id, i128>,
  place: Place,
) {
  require are_all_found(products, pins, found)
  require are_scores_of(scores, found, found.ids.size, filter, terms)
  claim agrees_at(scores, place, products, pins, found, filter, terms)
}
