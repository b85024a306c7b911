import random
import system { FakeDisk }
import ./catalog { unstated_products }
import ./samples { any_filter, any_rows, any_segment_of }
import ./scores { Weight }

with Fs, Disk, FileInfo, FileControl = FakeDisk.new()

// These are the very conditions of `are_query_reads_true`, so the proofs apply to real segments.
test "every read is faithful to the products that were written" (seed: u64) {
  set_time_limit(120s)
  var rng = random.new(seed)
  (size, width) = match rng.below(12) {
    0 => (300, 2)     // These can have more values than codes.
    1 | 2 => (20, 9)  // These are too wide to carry codes.
    else => (1 + rng.below(40), 1 + rng.below(4))
  }

  rows = any_rows(edit rng, size, width)
  page_entries = [3, 16][rng.below(2)]
  (stored, reader, products) = any_segment_of(edit rng, rows, page_entries)
  terms = List
    .filled_by(width, column => Term { column, weight: [Weight(1), -1, 37][rng.below(3)] })
    .reversed()
  scope = if each(false, true) { Scope { filter: any_filter(edit rng, rows) } } else { Scope {} }
  var source = Source.open(reader, stored, scope, terms, unstated_products())
  claim source.is_true_start(products)
  for row, product in products {
    fetched = source.fetch(reader, row)
    expect fetched.id == product.id
    claim source.is_true_lookup(product) and fetched.place() == product.place(terms)
  }

  while source.screen.needs_lookups() {
    failures = source.read_failures(reader)
    claim source.screen.are_true_failures(products, failures)
    source.screen.apply_next(failures)
  }

  lane = rng.below(width)
  while not source.is_exhausted {
    stretch = source.next_stretch(reader, lane, [1, 5, 100][rng.below(3)])
    claim source.is_true_stretch(products, lane, stretch)
    source.advance_past(lane, stretch, stretch.from + rng.below(stretch.to - stretch.from))
  }

  claim has_seen_all(products, scope, terms, source.frontiers)
}
