// Keeps track of which of a segment's rows could still be in scope. Those are its *candidates*.
//
// A check is *pending* at first, and a row has to be looked up to try it. That's cheapest if most
// rows pass. A check can also be *applied* to all the rows at once, from its measure's index or the
// order of the identifiers. That's done straight away if few rows pass it, and otherwise once the
// lookups have cost as much.
import ./catalog { Product }
import ./filter { Check, passes }
import ./index { Index }
import ./number_set { NumberSet }
import ./page_file { Reader }
import ./products { Products }
import ./row_mask { RowMask }
import ./scope { Scope }
import ./scores { Term }
import ./segment { Segment }

// Taking just the rows of this many entries is about as slow as one lookup.
const entries_per_lookup = 256

// Finding the rows in a range of identifiers is about as slow as this many lookups.
const lookups_per_range = 2

// This many lookups take too little time to be worth saving.
const free_lookups = 512

// Where the rows that pass a check are listed.
type Listing = entries(Index, positions: NumberSet) | ids

data Pending {
  check: Check,
  listing: Listing,
  passing: Int,  // No more rows pass it than this.
  due: Int,      // It's applied after this many lookups.
}

pub type Screen {
  products: Products,
  pending: List<Pending>,  // The next one to apply is last.
  ruled_out: RowMask,
  pub readonly has_few_candidates: Bool = false,
  pub readonly reads: Int = 0,
}

// Whether the product is a candidate, and passes the pending checks.
pub spec fn Screen.lets_through(self, row: Int, product: Product) -> Bool {
  not @ruled_out.holds(row) and every waiting in @pending { waiting.check.is_passed_by(product) }
}

pub spec fn Screen.is_true_to(self, products: [Product], scope: Scope) -> Bool {
  every row, product in products { @lets_through(row, product) == scope.admits(product) }
}

// The fewer rows match, the deeper a search has to read to find them. Up to about this many, it's
// quicker to look them all up.
fn few_rows(size: Size) -> Int { 4 * size.isqrt() }

pub fn Screen.open(reader: Reader, segment: Segment, scope: Scope, terms: [Term]) -> Screen {
  claim if succeeds {
    every row: Int, product: Product { result.lets_through(row, product) == scope.admits(product) }
  }

  var pending = plan_filter(reader, segment, scope.filter, terms)

  // The pinned rows are ruled out before anything else, so that no bound stands for one of them and
  // no lookups are spent on avoiding them.
  if scope.pinned is some(ids) {
    unpinned = Check { field: :id, allowed: ids.complement() }
    pending.push(Pending { check: unpinned, listing: :ids, passing: segment.size(), due: 0 })
  }

  Screen {
    products: segment.products,
    pending,
    ruled_out: RowMask.new(if scope.admits_all() { 0 } else { segment.size() }),
  }
}

// Puts the check that's due soonest last, or of two, the one that fewer rows pass.
fn plan_filter(reader: Reader, segment: Segment, filter: [Check], terms: [Term]) -> List<Pending> {
  claim if succeeds {
    every product: Product {
      passes(product, filter) == every waiting in result { waiting.check.is_passed_by(product) }
    }
  }

  var pending = filter.map(check => plan(reader, segment, check, terms))
  pending.sort_by(waiting => (-waiting.due, -waiting.passing))
  pending
}

fn plan(reader: Reader, segment: Segment, check: Check, terms: [Term]) -> Pending {
  claim if succeeds { result.check == check }

  size = segment.size()
  :measure(column) = check.field else return plan_for_ids(check, size)
  index = Index.read_from(reader, segment.indexes[column])
  positions = index.positions_of(reader, check.allowed)
  passing = Int(positions.count())

  // If nothing else is weighed, the search only comes to rows that pass, and the best come first.
  is_ranked = terms is [term] and term.column == column
  due = if passing <= few_rows(size) and not is_ranked {
    0
  } else {
    free_lookups + min(passing, size - passing) / entries_per_lookup
  }

  Pending { check, listing: :entries(index, positions), passing, due }
}

// Counting the rows that pass would cost as much as applying the check. But no two have the same
// identifier, so the set's own size gives limits. It's only put off if most rows are sure to pass.
fn plan_for_ids(check: Check, size: Size) -> Pending {
  refused = check.allowed.complement()
  due = if refused.count() < size / 2 {
    free_lookups + lookups_per_range * refused.ranges.size
  } else {
    0
  }

  Pending { check, listing: :ids, passing: Int(min(check.allowed.count(), size)), due }
}

// Where the entries that pass are in a measure's index, if a check of that measure is pending.
pub fn Screen.positions_in(self, column: Int) -> NumberSet? {
  waiting = try @pending.first_where(each => each.check.field == :measure(column))
  if waiting.listing is :entries(_, positions) { positions } else { none }
}

// Whether only a lookup can tell that a candidate is in scope.
pub fn Screen.needs_lookups(self) -> Bool { not @pending.is_empty() }

pub inline fn Screen.is_candidate(self, row: Int) -> Bool { not @ruled_out.has(row) }

pub fn Screen.rule_out(edit self, row: Int) {
  claim every other: Int, product: Product {
    @lets_through(other, product) == (other != row and (old self).lets_through(other, product))
  }

  @ruled_out.add(row)
}

// Whether the next check is worth applying, after this many lookups.
pub fn Screen.is_next_due(self, lookups: Int) -> Bool {
  @pending.last() is some(next) and next.due <= lookups and not @has_few_candidates
}

// The rows that fail a check, and how many entries were read to find them.
pub data Failures { rows: RowMask, reads: Int }

// They're just the rows whose products fail the next check.
pub spec fn Screen.are_true_failures(self, products: [Product], failures: Failures) -> Bool {
  @pending.last() is some(next) and every row, product in products {
    failures.rows.holds(row) != next.check.is_passed_by(product)
  }
}

// Finds the rows that fail the next check.
pub fn Screen.read_failures(self, reader: Reader) -> Failures {
  next = @pending.last() else panic("a check is due")
  match next.listing {
    :entries(index, positions) => failures_in(reader, index, positions)
    :ids => {
      failing = @products.rows_of(reader, next.check.allowed.complement())
      Failures { rows: RowMask.of(@products.size, failing), reads: 0 }
    }
  }
}

// Reads the entries that pass, or the others if they're fewer.
fn failures_in(reader: Reader, index: Index, passing: NumberSet) -> Failures {
  (size, count) = (index.size(), Int(passing.count()))
  if count > size / 2 {
    return Failures { rows: index.rows_at(reader, passing.others_below(size)), reads: size - count }
  }

  var rows = index.rows_at(reader, passing)
  rows.invert(size)
  Failures { rows, reads: count }
}

pub fn Screen.apply_next(edit self, failures: Failures) {
  claim every row: Int, product: Product {
    if (old @pending).last() is some(next)
        and failures.rows.holds(row) != next.check.is_passed_by(product) {
      @lets_through(row, product) == (old self).lets_through(row, product)
    }
  }

  @pending.pop()
  @ruled_out.add_all(failures.rows)
  @reads += failures.reads
  @has_few_candidates = @products.size - @ruled_out.count() <= few_rows(@products.size)
}
