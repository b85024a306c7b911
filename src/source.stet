// All that a query reads from one segment. This is where the proofs about queries stop.
//
// `products` is what the segment is supposed to hold, by row, and `is_faithful` says that every
// read so far has agreed with that. Neither is ever worked out. The claims here and in the executor
// hold for any `products` at all, so long as the reads are true to them. `are_query_reads_true`
// says what that takes, and that they are is only tested.
import ./catalog { Product }
import ./lane { Lane, Stretch }
import ./page_file { Reader }
import ./products { Cursor }
import ./row_scores { RowPlace, ScoredRow }
import ./scope { Scope }
import ./scores { Id, Scored, Term, points_for }
import ./screen { Failures, Screen }
import ./segment { DeadRows, Segment, carried_list }
import ./sketch { Codebook }

// Each term has a lane. In an entry or a frontier, `score` is that term's points.
pub type Source {
  pub readonly scope: Scope,
  pub readonly terms: List<Term>,
  pub readonly lanes: List<Lane>,
  pub readonly codebooks: List<Codebook>,
  pub readonly ceilings: List<i128>,        // Each lane's best points.
  pub readonly frontiers: List<ScoredRow>,  // The last entry that was read from each.
  pub readonly is_exhausted: Bool = false,  // Whether a lane has been read to its end.
  pub readonly screen: Screen,
  code_lists: List<List<u8>>,  // Each term's codes by row, unless the lanes carry them.
  dead: DeadRows,
  cursor: Cursor,
  pub readonly products: ProofOnly<List<Product>>,
  pub readonly is_faithful: ProofOnly<Bool> = proof_only(false),
}
  claim @lanes.size == @terms.size and @codebooks.size == @terms.size
  claim @ceilings.size == @terms.size and @frontiers.size == @terms.size
  claim if @is_faithful { @is_true_segment(@products) }
  claim if @is_faithful { @screen.is_true_to(@products, @scope) }
  claim if @is_faithful and @is_exhausted { has_seen_all(@products, @scope, @terms, @frontiers) }

// The rows are in order of identifier, just the right ones are dead, and no match is over a
// ceiling.
pub spec fn Source.is_true_segment(self, products: [Product]) -> Bool {
  products.size == @cursor.products.size
    and (every row in 0..products.size {
      every lower in 0..row { products[lower].id < products[row].id }
    })
    and (every row, product in products {
      if @dead.has(row) returns is_dead { is_dead != product.is_live }
    })
    and (every codebook in @codebooks { codebook.is_in_order() })
    and @ceilings.size == @terms.size
    and every product in products {
      not product.is_match(@scope)
        or every lane, term in @terms { product.points(term) <= @ceilings[lane] }
    }
}

// Whether a lane that's been read as far as `frontier` has yet to reach this product's row.
pub spec fn is_unread(product: Product, row: Int, term: Term, frontier: ScoredRow) -> Bool {
  frontier.place().beats(RowPlace { row, score: product.points(term) })
}

pub spec fn is_unseen(product: Product, row: Int, terms: [Term], frontiers: [ScoredRow]) -> Bool {
  frontiers.size == terms.size
    and every lane, term in terms { is_unread(product, row, term, frontiers[lane]) }
}

pub spec fn has_seen_all(
  products: [Product],
  scope: Scope,
  terms: [Term],
  frontiers: [ScoredRow],
) -> Bool {
  opaque

  every row, product in products {
    not (product.is_match(scope) and is_unseen(product, row, terms, frontiers))
  }
}

// The entry at a position in the lane's page.
pub spec fn Source.entry(self, lane: Int, at: Int) -> RowPlace {
  page = @lanes[lane].page
  RowPlace { row: page.row_at(at), score: Int(@terms[lane].weight) * page.value_at(at) }
}

pub spec fn Source.product(self, row: Int) -> Product {
  @products.get(row) else Product { id: 0, values: [], is_live: false }
}

// The product that an entry is for.
pub spec fn Source.product_at(self, lane: Int, at: Int) -> Product {
  @product(@entry(lane, at).row)
}

pub spec fn Source.is_match_at(self, lane: Int, at: Int) -> Bool {
  @product_at(lane, at).is_match(@scope)
}

// The code that the entry has for another term's measure.
pub spec fn Source.code(self, lane: Int, at: Int, other: Int) -> u8 {
  page = @lanes[lane].page
  if @code_lists.get(other) is some(codes) { return codes.get(page.row_at(at)) else 0 }
  page.code_at(carried_list(@terms[lane].column, @terms[other].column), at)
}

// The entry has its product's value, and its codes stand for that product's other values.
pub spec fn Source.is_true_entry(self, products: [Product], lane: Int, at: Int) -> Bool {
  products.get(@entry(lane, at).row) is some(product)
    and @lanes[lane].page.value_at(at) == product.value(@terms[lane].column)
    and every other in 0..@terms.size {
      other == lane
        or @codebooks[other].covers(@code(lane, at, other), product.value(@terms[other].column))
    }
}

// The entries are true, and none has more points than the best one. They skip no unread match.
pub spec fn Source.is_true_stretch(self, products: [Product], lane: Int, stretch: Stretch) -> Bool {
  every at in stretch.from..stretch.to {
    @is_true_entry(products, lane, at)
      and @entry(lane, at).score <= @entry(lane, stretch.best()).score
      and every row, product in products {
        not product.is_match(@scope)
          or not is_unread(product, row, @terms[lane], @frontiers[lane])
          or @entry(lane, at).beats(RowPlace { row, score: product.points(@terms[lane]) })
          or any shown in stretch.from..stretch.to { @entry(lane, shown).row == row }
      }
  }
}

// The lane exists, and the entry or the stretch is true unless some read wasn't.
pub spec fn Source.can_trust_entry(self, lane: Int, at: Int) -> Bool {
  0 <= lane < @terms.size and (not @is_faithful or @is_true_entry(@products, lane, at))
}

pub spec fn Source.can_trust_stretch(self, lane: Int, stretch: Stretch) -> Bool {
  0 <= lane < @terms.size and (not @is_faithful or @is_true_stretch(@products, lane, stretch))
}

// The source has just been opened on these products, and has seen none that match.
pub spec fn Source.is_true_start(self, products: [Product]) -> Bool {
  @is_true_segment(products)
    and (not @is_exhausted or has_seen_all(products, @scope, @terms, @frontiers))
    and every row, product in products {
      not product.is_match(@scope) or is_unseen(product, row, @terms, @frontiers)
    }
}

// The row that was looked up last has this product's values.
pub spec fn Source.is_true_lookup(self, product: Product) -> Bool {
  (every term in @terms { @is_true_value(product, term.column) }) and every check in @scope.filter {
    if check.field is :measure(column) { @is_true_value(product, column) }
  }
}

spec fn Source.is_true_value(self, product: Product, column: Int) -> Bool {
  if @cursor.value(column) returns value { value == product.value(column) }
}

// Every read so far, from any source, has agreed with that source's products. This doesn't mention
// `is_faithful`. A query claims that it's then faithful, so a slip that cleared the flag can't
// leave the other claims empty.
pub spec fn are_query_reads_true() -> Bool {
  (every Source.open(_, _, _, _, products) returned source { source.is_true_start(products) })
    and (every Source.next_stretch(source, _, lane, _) returned stretch {
      0 <= lane < source.terms.size and source.is_true_stretch(source.products, lane, stretch)
    })
    and (every Source.advance_past(source, _, _, _) returned _ {
      not source.is_exhausted
        or has_seen_all(source.products, source.scope, source.terms, source.frontiers)
    })
    and (every Source.read_failures(source, _) returned failures {
      source.screen.are_true_failures(source.products, failures)
    })
    and (every Source.fetch_id(source, _, row) returned id { source.products.get(row)?.id == id })
    and every Source.fetch(source, _, row) returned _ { source.is_true_lookup(source.product(row)) }
}

// Whether this is the same source, with no more trust in it than before.
pub spec fn Source.continues(self, before: Source) -> Bool {
  @scope == before.scope
    and @terms == before.terms
    and @codebooks == before.codebooks
    and @ceilings == before.ceilings
    and @products == before.products
    and (before.is_faithful or not @is_faithful)
}

// The same, and its lanes are where they were.
pub spec fn Source.has_lanes_of(self, before: Source) -> Bool {
  @continues(before)
    and @lanes == before.lanes
    and @frontiers == before.frontiers
    and @code_lists == before.code_lists
}

pub fn Source.open(
  reader: Reader,
  segment: Segment,
  scope: Scope,
  terms: [Term],
  products: ProofOnly<List<Product>>,
) -> Source {
  claim if succeeds {
    result.scope == scope and result.terms == terms and result.products == products
  }

  claim if succeeds and result.is_true_start(products) { result.is_faithful }
  claim if succeeds and result.is_faithful {
    every row, product in products {
      not product.is_match(scope) or is_unseen(product, row, terms, result.frontiers)
    }
  }

  screen = Screen.open(reader, segment, scope, terms)
  lanes = terms.map(term => {
    var lane = segment.lane(
      reader,
      term.column,
      if term.weight > 0 { :highest_first } else { :lowest_first },
    )
    if screen.positions_in(term.column) is some(positions) { lane.keep_to(reader, positions) }
    lane
  })

  ceilings =
    List.filled_by(terms.size, at => i128(points_for(terms[at].weight, lanes[at].best_value)))
  var source = Source {
    scope: copy scope,
    terms: copy terms,
    codebooks: lanes.map(lane => copy lane.index.codebook),
    is_exhausted: lanes.any(lane => lane.entries_left() == 0),
    lanes,
    frontiers: ceilings.map(score => ScoredRow { row: -1, score }),
    ceilings,
    screen,
    code_lists: terms.filter_map(
      term => reader.read_record(try segment.code_lists.get(term.column))
    ),
    dead: segment.dead_rows(reader),
    cursor: Cursor.new(segment.products),
    products,
  }

  source.is_faithful = proof_only(source.is_true_start(products))
  source
}

// In rows.
pub fn Source.size(self) -> Size { @cursor.products.size }

pub fn Source.page_count(self) -> Size { @cursor.products.page_count() }

pub fn Source.lane_reads(self) -> Int { @lanes.sum(lane => lane.reads()) }

pub fn Source.is_dead(self, row: Int) -> Bool {
  claim if @is_faithful and @products.get(row) is some(product) { result != product.is_live }

  @dead.has(row)
}

// Returns from 1 to `limit` of a lane's next entries. They don't count as read until
// `advance_past`.
pub fn Source.next_stretch(edit self, reader: Reader, lane: Int, limit: Int) -> Stretch {
  claim @continues(old self) and @frontiers == old @frontiers
  claim if succeeds and @is_faithful { @is_true_stretch(@products, lane, result) }
  claim if succeeds and old @is_faithful and @is_true_stretch(@products, lane, result) {
    @is_faithful
  }

  stretch = @lanes[lane].next_stretch(reader, limit)
  @is_faithful = proof_only(@is_faithful and @is_true_stretch(@products, lane, stretch))
  stretch
}

// Counts the lane as read up to and including the stretch's entry at this position.
pub fn Source.advance_past(edit self, lane: Int, stretch: Stretch, at: Int) {
  claim @continues(old self)
  claim @frontiers.size == old @frontiers.size
  claim @frontiers[lane].place() == (old self).entry(lane, at)
  claim every other in 0..@terms.size {
    other == lane or @frontiers[other] == (old @frontiers)[other]
  }

  @frontiers[lane] = @entry_at(lane, at)
  @lanes[lane].advance_past(stretch, at)
  if @lanes[lane].entries_left() == 0 { @is_exhausted = true }

  // A lane lists every row that matches.
  @is_faithful = proof_only(
    @is_faithful and (not @is_exhausted or has_seen_all(@products, @scope, @terms, @frontiers))
  )
}

pub inline fn Source.entry_at(self, lane: Int, at: Int) -> ScoredRow {
  claim result.place() == @entry(lane, at)

  page = @lanes[lane].page
  ScoredRow { row: page.row(at), score: points_for(@terms[lane].weight, page.value(at)) }
}

pub inline fn Source.code_at(self, lane: Int, at: Int, other: Int) -> u8 {
  claim result == @code(lane, at, other)

  page = @lanes[lane].page
  if @code_lists.get(other) is some(codes) { return codes[page.row(at)] }
  page.codes(carried_list(@terms[lane].column, @terms[other].column))[at]
}

// Returns a page's codes for another term's measure, or none if the lanes don't carry them.
pub inline fn Source.carried_codes(self, lane: Int, other: Int) -> [u8]? {
  claim if result is some(codes) {
    every at, code in codes { code == @code(lane, at, other) }
  }

  if not @code_lists.is_empty() { return none }
  @lanes[lane].page.codes(carried_list(@terms[lane].column, @terms[other].column))
}

pub fn Source.fetch_id(edit self, reader: Reader, row: Int) -> Id {
  claim @has_lanes_of(old self)
  claim if succeeds and @is_faithful { @products.get(row)?.id == result }

  @cursor.move_to(reader, row)
  id = @cursor.id()
  @is_faithful = proof_only(@is_faithful and @products.get(row)?.id == id)
  id
}

// Looks a row up directly, and scores it.
pub fn Source.fetch(edit self, reader: Reader, row: Int) -> Scored {
  claim @has_lanes_of(old self)
  claim if succeeds and @is_faithful {
    @products.get(row) is some(product) and result.place() == product.place(@terms)
  }

  claim if succeeds
      and old @is_faithful
      and are_query_reads_true()
      and @is_true_lookup(@product(row)) {
    @is_faithful
  }

  id = @fetch_id(reader, row)
  var score = i128(0)
  for at, term in @terms {
    invariant if old @is_faithful and are_query_reads_true() and @is_true_lookup(@product(row)) {
      @is_faithful
    }

    // The score so far is the product's, by the terms that have been read.
    invariant if @is_faithful {
      @products.get(row)?.id == id and score == @product(row).score(@terms[..at])
    }

    value = @cursor.value(term.column)
    @is_faithful = proof_only(@is_faithful and value == @product(row).value(term.column))
    score += points_for(term.weight, value)
  }

  Scored { id, score }
}

// Does the same as `fetch`, but returns none if the row fails the filter or is pinned.
pub fn Source.fetch_match(edit self, reader: Reader, row: Int) -> Scored? {
  claim @has_lanes_of(old self)
  claim if succeeds and old @is_faithful and are_query_reads_true() { @is_faithful }
  claim if succeeds and @is_faithful {
    @products.get(row) is some(product) and match result {
      some(scored) => @scope.admits(product) and scored.place() == product.place(@terms)
      none => not @scope.admits(product)
    }
  }

  scored = @fetch(reader, row)
  @is_faithful = proof_only(@is_faithful and @is_true_lookup(@product(row)))
  passes_filter = @scope.filter.all(check => match check.field {
    :id => check.allowed.has(scored.id)
    :measure(column) => check.allowed.has(@cursor.value(column))
  })

  if passes_filter and not @scope.is_pinned(scored.id) { return scored }
  @screen.rule_out(row)
  none
}

// Applies each of the screen's checks that's due after this many lookups.
pub fn Source.apply_checks(edit self, reader: Reader, lookups: Int) {
  claim @has_lanes_of(old self)
  claim if succeeds and old @is_faithful and are_query_reads_true() { @is_faithful }

  while @screen.is_next_due(lookups) {
    failures = @read_failures(reader)
    @is_faithful = proof_only(@is_faithful and @screen.are_true_failures(@products, failures))
    @screen.apply_next(failures)
  }
}

// This is here for `are_query_reads_true`, which has to compare each result with the products. A
// claim only sees a call's arguments, and the screen doesn't have them.
fn Source.read_failures(self, reader: Reader) -> Failures { @screen.read_failures(reader) }

// Returns the first candidate from this row on.
pub fn Source.next_candidate(self, from: Int) -> Int? {
  claim if result is some(row) { from <= row < @size() }
  claim if @is_faithful {
    every row, product in @products {
      if from <= row < (result else @products.size) { not @scope.admits(product) }
    }
  }

  for row in from..@size() {
    if @screen.is_candidate(row) { return row }
  }

  none
}
