// The pinned products at the head of a page.
import ./catalog { Catalog, Product, has_match }
import ./filter { Check, leaving_out, passes, row_passes }
import ./rows { Rows }
import ./scores { Id, Place, Scored, Term }
import ./snapshot { Snapshot, are_all_found, is_live_in }

pub data Head {
  pinned: List<Scored>,
  others: List<Check>,  // The filter for the rest of the page.
  lookups: Size,        // This leaves out the recent products, which every query counts anyway.
  is_faithful: ProofOnly<Bool>,
}

pub spec fn are_in_order_of(pinned: [Scored], pins: Set<Id>) -> Bool {
  every at, product in pinned {
    pins.position(product.id) is some(position) and every earlier in 0..at {
      pins.position(pinned[earlier].id) is some(before) and before < position
    }
  }
}

pub fn Head.look_up(
  snapshot: Snapshot,
  filter: [Check],
  terms: [Term],
  pins: Set<Id>,
  catalog: ProofOnly<Catalog>,
) -> Head {
  spec end = snapshot.manifest.segments.size
  claim if succeeds {
    result.pinned.size <= pins.size and are_in_order_of(result.pinned, pins)
  }

  // The matching products are split between the head and the rest of the page.
  claim every place: Place {
    if succeeds and result.is_faithful {
      result.pinned.any(pin => pin.place() == place)
        == (pins.has(place.id) and catalog.ranks(end, filter, terms, place))
    }
  }

  claim every place: Place {
    if succeeds and result.is_faithful {
      catalog.ranks(end, result.others, terms, place)
        == (not pins.has(place.id) and catalog.ranks(end, filter, terms, place))
    }
  }

  claim if succeeds and snapshot.are_gets_true(catalog) { result.is_faithful }

  found = snapshot.get_all(pins)
  ids = found.ids.list()
  (scores, others) = (score_matches(found, filter, terms), leaving_out(filter, ids))
  is_faithful: ProofOnly<Bool> = proof_only(snapshot.is_true_get(catalog, pins, found))
  prove every place: Place {
    if is_faithful {
      has_score(scores, place) == (pins.has(place.id) and catalog.ranks(end, filter, terms, place))
    }
  } by {
    scores_are_true(snapshot, catalog, pins, found, filter, terms, scores, place)
  }

  prove every place: Place {
    if is_faithful and catalog.ranks(end, filter, terms, place) {
      ids.has(place.id) == pins.has(place.id)
    }
  }

  Head {
    pinned: in_order_of(pins, scores),
    others,
    lookups: ids.count(id => snapshot.manifest.recent.ids.find(id) is none),
    is_faithful,
  }
}

spec fn has_score(scores: Map<Id, i128>, place: Place) -> Bool {
  scores.get(place.id) is some(score) and score == place.score
}

// Returns the products that are pinned, in the order of the pins.
fn in_order_of(pins: Set<Id>, scores: Map<Id, i128>) -> List<Scored> {
  claim result.size <= pins.size and are_in_order_of(result, pins)
  claim every place: Place {
    result.any(pin => pin.place() == place) == (pins.has(place.id) and has_score(scores, place))
  }

  var pinned = List<Scored>()
  for at in 0..pins.size {
    invariant every place: Place {
      pinned.any(pin => pin.place() == place)
        == (has_score(scores, place)
          and pins.position(place.id) is some(position)
          and position < at)
    }

    id = pins.key_at(at)
    if scores.get(id) is some(score) { pinned.push(Scored { id, score }) }
  }

  pinned
}

// A pin that fails the filter is left out, or it would cost a matching product its place.
fn score_matches(found: Rows, filter: [Check], terms: [Term]) -> Map<Id, i128> {
  claim if found.is_sound(found.columns.size) {
    are_scores_of(result, found, found.ids.size, filter, terms)
  }

  var scores = Map<Id, i128>()
  for row in 0..found.size() {
    invariant if found.is_sound(found.columns.size) {
      are_scores_of(scores, found, row, filter, terms)
    }

    if row_passes(found, row, filter) {
      scores[found.ids.get(row)] = found.score_at(row, terms).score
    }
  }

  scores
}

// They're the true scores of just the matching products among the rows before `end`.
spec fn are_scores_of(
  scores: Map<Id, i128>,
  found: Rows,
  end: Int,
  filter: [Check],
  terms: [Term],
) -> Bool {
  (every id: Id {
    not scores.has(id) or any row in 0..end { found.ids.number(row) == id }
  })
    and every row in 0..end {
      every product: Product {
        if found.is_product(row, product) {
          match scores.get(product.id) {
            some(score) => passes(product, filter) and score == product.score(terms)
            none => not passes(product, filter)
          }
        }
      }
    }
}

proof fn scores_are_true(
  snapshot: Snapshot,
  catalog: Catalog,
  pins: Set<Id>,
  found: Rows,
  filter: [Check],
  terms: [Term],
  scores: Map<Id, i128>,
  place: Place,
) {
  spec end = snapshot.manifest.segments.size

  require snapshot.is_true_get(catalog, pins, found)
  require are_scores_of(scores, found, found.ids.size, filter, terms)

  claim has_score(scores, place)
    == (pins.has(place.id) and catalog.ranks(end, filter, terms, place))

  scores_agree(catalog.recent, pins, found, filter, terms, scores, place)
  prove every at in 0..end {
    agrees_at(scores, place, catalog.segment(at), pins, found, filter, terms)
  }
}

// A pinned match among these products has its score, and a score for one of them is a match's.
spec fn agrees_at(
  scores: Map<Id, i128>,
  place: Place,
  products: [Product],
  pins: Set<Id>,
  found: Rows,
  filter: [Check],
  terms: [Term],
) -> Bool {
  (has_score(scores, place)
      or not (pins.has(place.id) and has_match(products, filter, terms, place)))
    and every row in 0..found.ids.size {
      if has_score(scores, place)
          and found.ids.number(row) == place.id
          and is_live_in(products, found, row) {
        has_match(products, filter, terms, place)
      }
    }
}

proof fn scores_agree(
  products: [Product],
  pins: Set<Id>,
  found: Rows,
  filter: [Check],
  terms: [Term],
  scores: Map<Id, i128>,
  place: Place,
) {
  require are_all_found(products, pins, found)
  require are_scores_of(scores, found, found.ids.size, filter, terms)
  claim agrees_at(scores, place, products, pins, found, filter, terms)
}
