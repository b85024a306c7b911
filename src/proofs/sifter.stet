// Why a product whose deficits add up to too much has lost.
part of sifter

// How far a product's points are below the ceilings of the first `lanes` lanes, apart from `own`.
spec fn deficit_of(source: Source, product: Product, own: Int, lanes: Int) -> Int {
  if not (0 < lanes <= source.terms.size) { return 0 }
  lane = lanes - 1
  deficit = if lane == own { 0 } else { source.ceilings[lane] - product.points(source.terms[lane]) }
  deficit_of(source, product, own, lane) + deficit
}

proof fn deficits_add_up(source: Source, product: Product, own: Int, lanes: Int) {
  require 0 <= lanes <= source.terms.size, 0 <= own < source.terms.size
  require every lane, term in source.terms { product.points(term) <= source.ceilings[lane] }

  spec own_deficit = if own < lanes {
    source.ceilings[own] - product.points(source.terms[own])
  } else {
    0
  }

  claim deficit_of(source, product, own, lanes) >= 0
  claim deficit_of(source, product, own, lanes) + own_deficit
    == source.ceilings[..lanes].sum() - product.score(source.terms[..lanes])

  if lanes > 0 { deficits_add_up(source, product, own, lanes - 1) }
}
