// Why a search's bounds hold.
part of executor

// The fewest and the most points that a product's code for one measure allows it.
spec fn coded_floor(product: Product, term: Term, codebook: Codebook) -> Int {
  opaque

  claim result <= product.points(term)

  (low, high) = codebook.range_around(product.value(term.column))
  Int(term.weight) * if term.weight < 0 { high } else { low }
}

spec fn coded_ceiling(product: Product, term: Term, codebook: Codebook) -> Int {
  opaque

  claim result >= product.points(term)

  (low, high) = codebook.range_around(product.value(term.column))
  Int(term.weight) * if term.weight < 0 { low } else { high }
}

// What a search can know of one product's points in each lane.
spec data View {
  product: Product,
  row: Int,
  terms: [Term],
  codebooks: [Codebook],
  marks: [ScoredRow],
}

spec fn Search.view(self, row: Int) -> View {
  View {
    product: @source.product(row),
    row,
    terms: @source.terms,
    codebooks: @source.codebooks,
    marks: @marks,
  }
}

spec fn View.marked(self, lane: Int, mark: ScoredRow) -> View {
  if 0 <= lane < @marks.size {
    View { ..self, marks: @marks.with_item_at(lane, mark) }
  } else {
    self
  }
}

// Until a lane's mark has passed the product, its points there may only be known by their code.
spec fn View.is_coded(self, lane: Int) -> Bool {
  0 <= lane < min(@terms.size, min(@codebooks.size, @marks.size))
    and is_unread(@product, @row, @terms[lane], @marks[lane])
}

spec fn View.points(self, lane: Int) -> Int {
  if @terms.get(lane) is some(term) { @product.points(term) } else { 0 }
}

spec fn View.floor(self, lane: Int) -> Int {
  if @is_coded(lane) {
    coded_floor(@product, @terms[lane], @codebooks[lane])
  } else {
    @points(lane)
  }
}

spec fn View.ceiling(self, lane: Int) -> Int {
  if @is_coded(lane) {
    coded_ceiling(@product, @terms[lane], @codebooks[lane])
  } else {
    @points(lane)
  }
}

spec fn View.floors(self, lanes: Int) -> Int { range_list(0, lanes).sum(lane => @floor(lane)) }

spec fn View.ceilings(self, lanes: Int) -> Int { range_list(0, lanes).sum(lane => @ceiling(lane)) }

// The span is wide enough for each lane that's still coded to narrow it once.
spec fn View.fits(self, span: Span) -> Bool {
  opaque

  span.floor <= @floors(@terms.size) and @ceilings(@terms.size) <= span.ceiling
}

proof fn first_lanes_hold_score(view: View, lanes: Int) {
  require 0 <= lanes <= view.terms.size
  claim view.floors(lanes) <= view.product.score(view.terms[..lanes]) <= view.ceilings(lanes)

  if lanes > 0 { first_lanes_hold_score(view, lanes - 1) }
}

proof fn span_holds_score(view: View, span: Span) {
  claim if view.fits(span) { span.floor <= view.product.score(view.terms) <= span.ceiling }

  first_lanes_hold_score(view, view.terms.size)
}

// Moving one lane's mark changes only that lane's part of a sum.
proof fn marking_changes_one_lane(view: View, lane: Int, mark: ScoredRow) {
  require 0 <= lane < view.terms.size

  spec after = view.marked(lane, mark)
  spec lanes = view.terms.size
  claim after.floors(lanes) - after.floor(lane) == view.floors(lanes) - view.floor(lane)
  claim after.ceilings(lanes) - after.ceiling(lane) == view.ceilings(lanes) - view.ceiling(lane)

  sum_differs_at(range_list(0, lanes), lane, at => after.floor(at), at => view.floor(at))
  sum_differs_at(range_list(0, lanes), lane, at => after.ceiling(at), at => view.ceiling(at))
}

proof fn marking_keeps_fit(view: View, lane: Int, mark: ScoredRow) {
  require 0 <= lane < view.terms.size, view.marks.size == view.terms.size
  require view.marks[lane].place().beats(mark.place())
  claim every span: Span {
    if view.fits(span) { view.marked(lane, mark).fits(span) }
  }

  marking_changes_one_lane(view, lane, mark)
}

// When the mark moves to the product itself, its points can take the place of its code's.
proof fn narrowing_keeps_fit(view: View, lane: Int, mark: ScoredRow, span: Span, narrower: Span) {
  require view.is_coded(lane), mark.row == view.row, mark.score == view.points(lane)
  claim if view.fits(span)
      and narrower.floor == span.floor - view.floor(lane) + mark.score
      and narrower.ceiling == span.ceiling - view.ceiling(lane) + mark.score {
    view.marked(lane, mark).fits(narrower)
  }

  marking_changes_one_lane(view, lane, mark)
}

// The record is of a matching product. It has its exact score, or else a span that fits.
spec fn View.agrees_with(self, record: Record, scope: Scope) -> Bool {
  @product.is_match(scope)
    and (record.id is none or record.id == @product.id)
    and (record.span.floor == @product.score(@terms) == record.span.ceiling
      or (record.id is none and @fits(record.span)))
}

// The row is no match or has a record, or else the bound for those that were dismissed covers it.
spec fn is_accounted_for(standings: Standings, source: Source, row: Int) -> Bool {
  source.products.get(row) is some(product)
    and (not product.is_match(source.scope)
      or standings.record(row) is not none
      or RowPlace { row, score: product.score(source.terms) }.is_within(standings.best_dismissed))
}

spec fn Search.accounts_for(self, row: Int) -> Bool { is_accounted_for(@standings, @source, row) }

spec fn Search.accounts_for_all(self) -> Bool {
  not @source.is_faithful or every row in 0..@source.products.size { @accounts_for(row) }
}

// It has read no more entries, and has lost track of no row.
spec fn Search.only_learned_from(self, before: Search) -> Bool {
  @source.has_lanes_of(before.source)
    and @sifter.survivors == before.sifter.survivors
    and (not @source.is_faithful
      or every row: Int { @accounts_for(row) or not before.accounts_for(row) })
}

spec fn Search.is_new_and_live(self, row: Int) -> Bool {
  @standings.record(row) is none and (not @source.is_faithful or @source.product(row).is_live)
}

// Whether the span fits the entry's product, once its lane's mark has moved to it.
spec fn Search.is_span_of_entry(self, span: Span, lane: Int, at: Int) -> Bool {
  every entry: ScoredRow {
    if @source.is_faithful and entry.place() == @source.entry(lane, at) {
      @view(entry.row).marked(lane, entry).fits(span)
        and span.floor <= @source.product(entry.row).score(@source.terms) <= span.ceiling
    }
  }
}

// Each of the stretch's entries is accounted for, or is among the survivors from `first` on.
spec fn Search.has_sifted(self, lane: Int, stretch: Stretch, first: Int) -> Bool {
  0 <= first <= @sifter.survivors.size
    and (every at in @sifter.survivors { stretch.from <= at < stretch.to })
    and (not @source.is_faithful or every at in stretch.from..stretch.to {
      @accounts_for(@source.entry(lane, at).row) or @sifter.survivors[first..].has(at)
    })
}
