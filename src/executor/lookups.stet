// Fetches a row's values or its identifier directly, in place of reading on in the lanes.
part of executor

// Looks up the last leaders while their exact scores might shut out a product that ranks at
// `unseen`, and the lookups have cost less than the reads. If that's another segment's row, a tie
// with it is only a guess, which can't change the winners.
pub fn Search.look_up_promising(
  edit self,
  reader: Reader,
  unseen: ScoredRow,
  lookup_cost: LookupCost,
) {
  while @lookups < @source.lane_reads() / lookup_cost and @promising_leader(unseen) is some(row) {
    @look_up(reader, row)
  }
}

fn Search.promising_leader(self, unseen: ScoredRow) -> Int? {
  last = try @standings.last_leader()
  upper = ScoredRow { row: last.row, score: (try @standings.span_of(last.row)).ceiling }
  if unseen.is_ahead_of(last) and upper.is_ahead_of(unseen) { last.row } else { none }
}

// Meets every candidate that no lane has shown. None is unseen after that, so the reading ends.
fn Search.look_up_all_candidates(edit self, reader: Reader) {
  var from = 0
  while @source.next_candidate(from) is some(row) {
    invariant if @source.is_faithful {
      every done in 0..min(from, @source.products.size) { @accounts_for(done) }
    }

    if @standings.span_of(row) is none and not @source.is_dead(row) {
      @meet_by_lookup(reader, row, none)
    }

    from = row + 1
  }

  @has_met_all = true
}

// Takes up a live row that has no span, if it passes the filter. One that's met by its entry's span
// keeps a record even if it turns out to lose, so that the next lane doesn't look it up again.
fn Search.meet_by_lookup(edit self, reader: Reader, row: Int, span: Span?) {
  proved require @is_new_and_live(row)
  proved require if @source.is_faithful and span is some(known) {
    @source.product(row).score(@source.terms) <= known.ceiling
  }

  claim @only_learned_from(old self)
  claim if succeeds and @source.is_faithful { @accounts_for(row) }

  @lookups += 1
  product = @source.fetch_match(reader, row) else return
  @standings.meet(row, span else Span { floor: product.score, ceiling: product.score })
  if @standings.span_of(row) is not none { @standings.settle(row, product) }
}

// Fetching just a winner's identifier doesn't count as a lookup.
fn Search.look_up(edit self, reader: Reader, row: Int) {
  product = @source.fetch(reader, row)
  exact = Span { floor: product.score, ceiling: product.score }
  if @standings.span_of(row) != exact { @lookups += 1 }
  @standings.settle(row, product)
}

// How many of the leaders are sure to rank no worse than a place that has its identifier.
pub fn Search.leaders_level_with(edit self, reader: Reader, place: Scored) -> Size {
  floors = @standings.leader_floors()
  tied = floors.filter(floor => floor.score == place.score).sorted_by(floor => floor.row)
  floors.count(floor => floor.score > place.score)
    + first_where(0, tied.size, at => @identified(reader, tied[at]).id > place.id)
}

// Gives a place its row's identifier, which ranks it among other segments' products too.
pub fn Search.identified(edit self, reader: Reader, place: ScoredRow) -> Scored {
  Scored { id: @source.fetch_id(reader, place.row), score: place.score }
}
