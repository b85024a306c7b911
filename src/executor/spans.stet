// Works out the span of a product's score from its entries, and narrows it with each one.
part of executor

// The sieve is coarse, so this first repeats its test exactly.
fn Search.examine_survivor(edit self, reader: Reader, lane: Int, at: Int) {
  proved require @source.can_trust_entry(lane, at)
  claim @only_learned_from(old self)
  claim if succeeds and @source.is_faithful { @accounts_for(@source.entry(lane, at).row) }

  span = @span_at(lane, at)
  if not (@standings.best_dismissed is some(loss) and span.ceiling < loss.score) {
    @examine(reader, lane, at, span)
  }
}

// Records what an entry says about its product.
fn Search.examine(edit self, reader: Reader, lane: Int, at: Int, span: Span) {
  proved require @source.can_trust_entry(lane, at) and @is_span_of_entry(span, lane, at)
  claim @only_learned_from(old self)
  claim if succeeds and @source.is_faithful { @accounts_for(@source.entry(lane, at).row) }

  entry = @source.entry_at(lane, at)
  if not @marks[lane].is_ahead_of(entry) { panic("a lane's entries are examined once, in order") }
  row = entry.row

  // Moving the mark keeps the spans of the other rows true.
  prove every other: Int, kept: Span {
    if @view(other).fits(kept) { @view(other).marked(lane, entry).fits(kept) }
  } by {
    marking_keeps_fit(@view(other), lane, entry)
  }

  if @standings.span_of(row) is some(known) {
    if known.floor != known.ceiling {
      // The exact points take the place of what the product's code for this measure had said.
      code = @source.codebooks[lane].code_for(@source.lanes[lane].page.value(at))
      coded = @code_span(lane, code)
      narrower = Span {
        floor: known.floor - coded.floor + entry.score,
        ceiling: known.ceiling - coded.ceiling + entry.score,
      }

      proof if @source.is_faithful {
        narrowing_keeps_fit(@view(row), lane, entry, known, narrower)
      }

      @standings.narrow(row, narrower)
    }
  } else if @source.screen.is_candidate(row) and not @source.is_dead(row) {
    // Only a row that's known to match gets a span, so no other can raise the cutoff.
    upper = ScoredRow { row, score: span.ceiling }
    if not @source.screen.needs_lookups() {
      @standings.meet(row, span)
    } else if @standings.beats_cutoff(upper) {
      @meet_by_lookup(reader, row, span)
    } else {
      @standings.dismiss(upper)
    }
  }

  @marks[lane] = entry
}

// What an entry says about its product's score, by itself.
inline fn Search.span_at(self, lane: Int, at: Int) -> Span {
  proved require @source.can_trust_entry(lane, at)
  claim @is_span_of_entry(result, lane, at)

  entry = @source.entry_at(lane, at)
  spec view = @view(entry.row).marked(lane, entry)
  var span = Span { floor: entry.score, ceiling: entry.score }
  for other in 0..@source.lanes.size {
    invariant if @source.is_faithful {
      early = if lane >= other { entry.score } else { 0 }
      span.floor <= view.floors(other) + early and view.ceilings(other) + early <= span.ceiling
    }

    if other == lane { continue }
    coded = @code_span(other, @source.code_at(lane, at, other))
    span = Span { floor: span.floor + coded.floor, ceiling: span.ceiling + coded.ceiling }
  }

  proof span_holds_score(view, span)
  span
}

inline fn Search.code_span(self, lane: Int, code: u8) -> Span {
  require 0 <= lane < @source.terms.size
  spec term = @source.terms[lane]
  spec codebook = @source.codebooks[lane]
  claim every product: Product {
    if codebook.is_in_order() and codebook.covers(code, product.value(term.column)) {
      result.floor == coded_floor(product, term, codebook)
        and result.ceiling == coded_ceiling(product, term, codebook)
    }
  }

  span_of(@source.codebooks[lane], @source.terms[lane].weight, code, code)
}
