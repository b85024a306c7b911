// The pinned products at the head of a page.
part proofs/head

import ./catalog { Catalog, Product }
import ./filter { Check, passes, row_passes }
import ./rows { Rows }
import ./scope { Scope }
import ./scores { Id, Place, Scored, Term }
import ./snapshot { Snapshot }

pub data Head {
  pinned: List<Scored>,
  others: Scope,  // The products that the rest of the page is chosen from.
  lookups: Size,  // This leaves out the recent products, which every query counts anyway.
  is_faithful: ProofOnly<Bool>,
}

pub fn Head.look_up(
  snapshot: Snapshot,
  filter: [Check],
  terms: [Term],
  pins: Set<Id>,
  catalog: ProofOnly<Catalog>,
) -> Head {
  spec end = snapshot.manifest.segments.size
  claim if succeeds {
    result.pinned.size <= pins.size and are_in_order_of(result.pinned, pins)
  }

  // The matching products are split between the head and the rest of the page.
  claim every place: Place {
    if succeeds and result.is_faithful {
      result.pinned.any(pin => pin.place() == place)
        == (pins.has(place.id) and catalog.ranks(end, Scope { filter }, terms, place))
    }
  }

  claim every place: Place {
    if succeeds and result.is_faithful {
      catalog.ranks(end, result.others, terms, place)
        == (not pins.has(place.id) and catalog.ranks(end, Scope { filter }, terms, place))
    }
  }

  claim if succeeds and snapshot.are_gets_true(catalog) { result.is_faithful }

  found = snapshot.get_all(pins)
  ids = found.ids.list()
  (scores, others) = (score_matches(found, filter, terms), Scope.new(filter, ids))
  is_faithful: ProofOnly<Bool> = proof_only(snapshot.is_true_get(catalog, pins, found))
  proof if is_faithful {
    pins_are_found(snapshot, catalog, pins, found, filter, terms, scores)
  }

  Head {
    pinned: in_order_of(pins, scores),
    others,
    lookups: ids.count(id => snapshot.manifest.recent.ids.find(id) is none),
    is_faithful,
  }
}

// Returns the products that are pinned, in the order of the pins.
fn in_order_of(pins: Set<Id>, scores: Map<Id, i128>) -> List<Scored> {
  claim result.size <= pins.size and are_in_order_of(result, pins)
  claim every place: Place {
    result.any(pin => pin.place() == place) == (pins.has(place.id) and has_score(scores, place))
  }

  var pinned = List<Scored>()
  for at in 0..pins.size {
    invariant every place: Place {
      pinned.any(pin => pin.place() == place)
        == (has_score(scores, place)
          and pins.position(place.id) is some(position)
          and position < at)
    }

    id = pins.key_at(at)
    if scores.get(id) is some(score) { pinned.push(Scored { id, score }) }
  }

  pinned
}

// A pin that fails the filter is left out, or it would cost a matching product its place.
fn score_matches(found: Rows, filter: [Check], terms: [Term]) -> Map<Id, i128> {
  claim if found.is_sound(found.columns.size) {
    are_scores_of(result, found, found.ids.size, filter, terms)
  }

  var scores = Map<Id, i128>()
  for row in 0..found.size() {
    invariant if found.is_sound(found.columns.size) {
      are_scores_of(scores, found, row, filter, terms)
    }

    if row_passes(found, row, filter) {
      scores[found.ids.get(row)] = found.score_at(row, terms).score
    }
  }

  scores
}
