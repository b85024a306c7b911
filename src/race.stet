// Searches all of a store's segments in step. The next round always goes to the segment that could
// have the best unseen product, so none is read for long while another has the winners.
import ./answer { Count }
import ./catalog { Catalog, unstated_catalog }
import ./executor { LookupCost, Search }
import ./findings { Findings }
import ./page_file { Reader }
import ./scope { Scope }
import ./scores { Scored, Term }
import ./segment { Segment }
import ./source { are_query_reads_true }

pub type Race {
  pub readonly searches: List<Search>,
  recent: List<Scored>,  // The best of the products that are in no segment.
  count: Count,
  running: List<Int>,     // The searches that may still have an unseen product that could win.
  informed: Int? = none,  // The search that knows the others' leaders as they are now.
  pub readonly catalog: ProofOnly<Catalog>,
  pub readonly scope: ProofOnly<Scope>,
  pub readonly terms: ProofOnly<List<Term>>,
}
  claim are_searches_of(@searches, @catalog, @scope, @terms)
  claim every method {
    @searches.size == old @searches.size
      and @catalog == old @catalog
      and @scope == old @scope
      and @terms == old @terms
  }
  // Only a false read clears a search's flag.
  claim every method {
    if succeeds and are_faithful(old @searches) and are_query_reads_true() {
      are_faithful(@searches)
    }
  }

spec fn are_faithful(searches: [Search]) -> Bool {
  every search in searches { search.source.is_faithful }
}

spec fn are_searches_of(searches: [Search], catalog: Catalog, scope: Scope, terms: [Term]) -> Bool {
  every at, search in searches {
    search.source.products == catalog.segment(at)
      and search.source.scope == scope
      and search.source.terms == terms
  }
}

pub fn Race.new(
  reader: Reader,
  segments: [Segment],
  scope: Scope,
  terms: [Term],
  recent: [Scored],
  count: Count,
  catalog: ProofOnly<Catalog> = unstated_catalog(),
) -> Race {
  claim if succeeds {
    result.searches.size == segments.size
      and result.catalog == catalog
      and result.scope == scope
      and result.terms == terms
  }

  claim if succeeds and are_query_reads_true() { are_faithful(result.searches) }

  var searches = List<Search>()
  for at, stored in segments {
    searches.push(Search.new(reader, stored, scope, terms, count, proof_only(catalog.segment(at))))
  }

  running = List.filled_by(segments.size, at => at)
  Race {
    searches,
    recent: copy recent,
    count,
    running,
    catalog,
    scope: proof_only(scope),
    terms: proof_only(terms),
  }
}

// Runs every search to its end, and adds what they've found.
pub fn Race.run(edit self, reader: Reader, lookup_cost: LookupCost, edit findings: Findings) {
  proved require if findings.is_faithful { findings.are_true_so_far(@catalog, 0, @scope, @terms) }
  claim if succeeds and findings.is_faithful {
    findings.are_true_so_far(@catalog, @searches.size, @scope, @terms)
  }

  claim if succeeds
      and old findings.is_faithful
      and are_faithful(old @searches)
      and are_query_reads_true() {
    findings.is_faithful
  }

  while @next_turn(reader) is some(at) {
    invariant if are_faithful(old @searches) and are_query_reads_true() { are_faithful(@searches) }

    @searches[at].read_round(reader, @count)
    @look_up_promising(reader, lookup_cost)
  }

  for at in 0..@searches.size {
    invariant if are_faithful(old @searches) and are_query_reads_true() {
      are_faithful(@searches) and findings.is_faithful == old findings.is_faithful
    }

    // The findings are true of the searches that have been added so far.
    invariant if findings.is_faithful { findings.are_true_so_far(@catalog, at, @scope, @terms) }

    @inform(at)
    findings.add(@searches[at].finish(reader, lookup_cost), @count)
  }
}

// Returns the search to read from, or none if no unseen product could win.
fn Race.next_turn(edit self, reader: Reader) -> Int? {
  loop {
    at = try @front_runner(reader)
    @inform(at)
    if @searches[at].has_unseen_threat() and not @loses_tie(reader, at) { return at }
    @running.retain(other => other != at)
  }
}

// Returns the running search that has the best unseen bound.
fn Race.front_runner(edit self, reader: Reader) -> Int? {
  bounds = @running.filter_map(at => (at, try @searches[at].unseen_bound()))
  highest = try bounds.map(((_, bound)) => bound.score).max()
  tied = bounds.filter(((_, bound)) => bound.score == highest)
  if tied is [(at, _)] { return at }
  (try tied.map(((at, bound)) => (@searches[at].identified(reader, bound).id, at)).min()).1
}

// Tells a search about the leaders everywhere else.
fn Race.inform(edit self, at: Int) {
  if @informed == at { return }
  var floors = @recent.map(product => product.score)
  for other, search in @searches {
    if other != at {
      floors.append(search.standings.leader_floors().map(floor => floor.score))
    }
  }

  @searches[at].set_outsiders(floors)
  @informed = at
}

// Rows can't be compared between segments, so a search supposes that it may win any tie with an
// outsider. If that's all that its unseen products can hope for, this asks for the identifiers.
fn Race.loses_tie(edit self, reader: Reader, at: Int) -> Bool {
  bound = @searches[at].unseen_bound() else return false
  if @searches[at].standings.cutoff?.score != bound.score { return false }
  place = @searches[at].identified(reader, bound)
  var level = @recent.count(product => not place.is_ahead_of(product))
  for edit search in @searches { level += search.leaders_level_with(reader, place) }
  level >= @count
}

fn Race.look_up_promising(edit self, reader: Reader, lookup_cost: LookupCost) {
  front = @front_runner(reader) else return
  unseen = @searches[front].unseen_bound() else return
  for at, edit search in @searches {
    lookups = search.lookups
    search.look_up_promising(reader, unseen, lookup_cost)
    if search.lookups > lookups and @informed != at { @informed = none }
  }
}
