// The products as they really are, and their true scores. The claims about queries are stated in
// these terms. No query works any of this out.
import ./scores { Id, Place, Term }

// A row of a segment, or a recent product. A row is dead if its product was changed or removed.
pub data Product { id: Id, values: List<Int>, is_live: Bool = true }

pub spec fn Product.value(self, column: Int) -> Int { @values.get(column) else 0 }

pub spec fn Product.points(self, term: Term) -> Int { Int(term.weight) * @value(term.column) }

pub spec fn Product.score(self, terms: [Term]) -> Int { terms.sum(term => @points(term)) }

pub spec fn Product.place(self, terms: [Term]) -> Place { Place { id: @id, score: @score(terms) } }

// Whether one of the live products has this identifier and this score.
pub spec fn has_live(products: [Product], terms: [Term], place: Place) -> Bool {
  any product in products { product.is_live and product.place(terms) == place }
}

// For a caller that makes no claim. What it passes has no effect on the run.
pub fn unstated<T>() -> ProofOnly<List<T>> { proof_only([]) }
