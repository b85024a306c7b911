// The products as they really are, and their true scores. The claims about queries and edits are
// stated in these terms. No command works any of this out.
import ./scope { Scope }
import ./scores { Id, Place, Term }

// A row of a segment, or a recent product. A row is dead if its product was changed or removed.
pub data Product { id: Id, values: List<Int>, is_live: Bool = true }

pub spec fn Product.value(self, column: Int) -> Int { @values.get(column) else 0 }

pub spec fn Product.points(self, term: Term) -> Int { Int(term.weight) * @value(term.column) }

pub spec fn Product.score(self, terms: [Term]) -> Int { terms.sum(term => @points(term)) }

pub spec fn Product.place(self, terms: [Term]) -> Place { Place { id: @id, score: @score(terms) } }

pub spec fn Product.is_match(self, scope: Scope) -> Bool { @is_live and scope.admits(self) }

// Whether one of the matching products has this identifier and this score.
pub spec fn has_match(products: [Product], scope: Scope, terms: [Term], place: Place) -> Bool {
  any product in products { product.is_match(scope) and product.place(terms) == place }
}

// One value of one product.
pub data Cell { id: Id, column: Int, value: Int }

// Every product has this cell, as it's 0 in any column that isn't a measure's.
pub spec fn id_cell(id: Id) -> Cell { Cell { id, column: -1, value: 0 } }

pub spec fn Product.has(self, cell: Cell) -> Bool {
  @id == cell.id and @value(cell.column) == cell.value
}

// Whether a live product has the cell, apart from those in the `dropped` rows.
pub spec fn has_cell(products: [Product], dropped: [Int], cell: Cell) -> Bool {
  any row, product in products {
    product.is_live and not dropped.has(row) and product.has(cell)
  }
}

// All of a store's products, where its manifest says that they are.
pub data Catalog { recent: List<Product> = [], segments: List<List<Product>> = [] }

pub spec fn Catalog.segment(self, at: Int) -> [Product] { @segments.get(at) else [] }

// Whether a match has this place, among the recent products or in the first `segments` segments.
pub spec fn Catalog.ranks(self, segments: Int, scope: Scope, terms: [Term], place: Place) -> Bool {
  has_match(@recent, scope, terms, place)
    or any at in 0..segments { has_match(@segment(at), scope, terms, place) }
}

// Whether a live product has the cell, among the recent ones or in the segments from `first` to
// `end`.
pub spec fn Catalog.has(self, first: Int, end: Int, cell: Cell) -> Bool {
  has_cell(@recent, [], cell) or any at in first..end { has_cell(@segment(at), [], cell) }
}

// No product is live in two of the first `segments` segments, or in one of them and the recent
// ones.
pub spec fn Catalog.has_each_once(self, segments: Int) -> Bool {
  every at in 0..segments {
    every id: Id {
      if has_cell(@segment(at), [], id_cell(id)) {
        not has_cell(@recent, [], id_cell(id))
          and every older in 0..at { not has_cell(@segment(older), [], id_cell(id)) }
      }
    }
  }
}

// The same, and none is listed twice in one of those places.
pub spec fn Catalog.has_distinct_ids(self, segments: Int) -> Bool {
  @has_each_once(segments)
    and are_ids_distinct(@recent)
    and every at in 0..segments { are_ids_distinct(@segment(at)) }
}

spec fn are_ids_distinct(products: [Product]) -> Bool {
  every row, product in products {
    every lower in 0..row { products[lower].id != product.id }
  }
}

pub proof fn one_place_each(
  catalog: Catalog,
  segments: Int,
  scope: Scope,
  terms: [Term],
  first: Place,
  second: Place,
) {
  require catalog.has_distinct_ids(segments)
  require catalog.ranks(segments, scope, terms, first)
  require catalog.ranks(segments, scope, terms, second)
  claim first.id != second.id or first == second

  prove every at in 0..segments {
    if has_match(catalog.segment(at), scope, terms, first) {
      has_cell(catalog.segment(at), [], id_cell(first.id))
    }
  }
}

// These are for a caller that makes no claim. What it passes has no effect on the run.
pub fn unstated_catalog() -> ProofOnly<Catalog> { proof_only(Catalog {}) }

pub fn unstated_products() -> ProofOnly<List<Product>> { proof_only([]) }
