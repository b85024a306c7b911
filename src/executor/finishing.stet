// Settles the leaders against their rivals once no unseen product could win, and reports them.
part of executor

// Ends the search, once no unseen product could win.
pub fn Search.finish(edit self, reader: Reader, lookup_cost: LookupCost) -> Findings {
  claim if succeeds and result.is_faithful {
    result.are_true_of(@source.products, @source.scope, @source.terms)
  }

  claim if succeeds { result.is_faithful == @source.is_faithful }

  // Whatever else it reads, no product that has already lost costs it any more work.
  claim @standings.has_no_new_row_since(old @standings)

  @read_past_rivals(reader, lookup_cost)
  @look_up_the_rest(reader)
  @findings(reader)
}

fn Search.findings(edit self, reader: Reader) -> Findings {
  claim if succeeds and result.is_faithful {
    result.are_true_of(@source.products, @source.scope, @source.terms)
  }

  claim if succeeds { result.is_faithful == @source.is_faithful }

  (outcome, unseen) = (@standings.outcome(), @unseen_bound())
  prove if @source.is_faithful {
    every row, product in @source.products {
      place = RowPlace { row, score: product.score(@source.terms) }
      not product.is_match(@source.scope)
        or outcome.leaders.any(leader => leader.place() == product.place(@source.terms))
        or place.is_within(outcome.best_loser)
        or place.is_within(unseen)
    }
  } by {
    prove every row: Int, span: Span {
      if @view(row).fits(span) { @source.product(row).score(@source.terms) <= span.ceiling }
    } by {
      span_holds_score(@view(row), span)
    }
  }

  prove if @source.is_faithful {
    every leader in outcome.leaders {
      has_match(@source.products, @source.scope, @source.terms, leader.place())
    }
  }

  seen_bound = @identified_bound(reader, outcome.best_loser)
  unseen_bound = @identified_bound(reader, unseen)
  Findings {
    winners: take outcome.leaders,
    unseen_bound,
    seen_bound,
    reads: @source.lane_reads() + @source.screen.reads,
    lookups: @lookups,
    is_faithful: @source.is_faithful,
  }
}

fn Search.identified_bound(edit self, reader: Reader, bound: ScoredRow?) -> Scored? {
  claim if succeeds and @source.is_faithful {
    every row, product in @source.products {
      if (RowPlace { row, score: product.score(@source.terms) }).is_within(bound) {
        product.place(@source.terms).is_within(result)
      }
    }
  }

  @identified(reader, try bound)
}

// Once only partly seen products could displace a leader, they're looked up. But if reading all
// that's left would cost less than that, this reads on until they're ruled out.
fn Search.read_past_rivals(edit self, reader: Reader, lookup_cost: LookupCost) {
  claim @standings.has_no_new_row_since(old @standings)

  entries_left = @source.lanes.sum(lane => lane.entries_left())
  if @standings.rival_count() <= entries_left / lookup_cost { return }

  // The unseen products have lost, though the codes in their entries may be too wide to show it.
  if @unseen_bound() is some(unseen) { @standings.dismiss(unseen) }
  while @source.lanes.any(lane => lane.entries_left() > 0) {
    for lane in 0..@source.lanes.size {
      if not @standings.has_rival() { return }
      if @source.lanes[lane].entries_left() > 0 { @narrow_by_next(reader, lane) }
    }
  }
}

// Reads one entry, which only matters if its row has a span.
fn Search.narrow_by_next(edit self, reader: Reader, lane: Int) {
  require 0 <= lane < @source.lanes.size
  proved require @accounts_for_all()
  claim @accounts_for_all() and @standings.has_no_new_row_since(old @standings)

  stretch = @source.next_stretch(reader, lane, 1)
  at = stretch.from
  if stretch.to != at + 1 { panic("a stretch keeps to its limit") }
  if @standings.span_of(@source.entry_at(lane, at).row) is not none {
    @examine(reader, lane, at, @span_at(lane, at))
  }

  @advance_past(lane, stretch, at)
}

// Looks up the leaders and their rivals. Taking the best first rules out some of the others, but
// if there are more of them than pages, it's better to read each page once.
fn Search.look_up_the_rest(edit self, reader: Reader) {
  var open = @standings.open_bounds()
  if open.size > @source.page_count() {
    open.sort_by_int(bound => bound.row)
  } else {
    open.sort_with((first, second) => first.is_ahead_of(second))
  }

  for bound in open {
    if @standings.could_win(bound.row) { @look_up(reader, bound.row) }
  }
}
