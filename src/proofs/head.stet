// Why the head of a page has just the matching pins, with their true scores.
part of head

pub spec fn are_in_order_of(pinned: [Scored], pins: Set<Id>) -> Bool {
  every at, product in pinned {
    pins.position(product.id) is some(position) and every earlier in 0..at {
      pins.position(pinned[earlier].id) is some(before) and before < position
    }
  }
}

spec fn has_score(scores: Map<Id, i128>, place: Place) -> Bool {
  scores.get(place.id) is some(score) and score == place.score
}

// They're the true scores of just the matching products among the rows before `end`.
spec fn are_scores_of(
  scores: Map<Id, i128>,
  found: Rows,
  end: Int,
  filter: [Check],
  terms: [Term],
) -> Bool {
  (every id: Id {
    not scores.has(id) or any row in 0..end { found.ids.number(row) == id }
  })
    and every row in 0..end {
      every product: Product {
        if found.is_product(row, product) {
          match scores.get(product.id) {
            some(score) => passes(product, filter) and score == product.score(terms)
            none => not passes(product, filter)
          }
        }
      }
    }
}

// The matching pins are just the products that have scores, and were all found.
proof fn pins_are_found(
  snapshot: Snapshot,
  catalog: Catalog,
  pins: Set<Id>,
  found: Rows,
  filter: [Check],
  terms: [Term],
  scores: Map<Id, i128>,
) {
  spec end = snapshot.manifest.segments.size

  require snapshot.is_true_get(catalog, pins, found)
  require are_scores_of(scores, found, found.ids.size, filter, terms)

  claim every place: Place {
    has_score(scores, place)
      == (pins.has(place.id) and catalog.ranks(end, Scope { filter }, terms, place))
  }

  claim every place: Place {
    if catalog.ranks(end, Scope { filter }, terms, place) {
      found.has_id(place.id) == pins.has(place.id)
    }
  }
}
