// Reads an index from either end, in the order that its entries rank: by value, and equal values by
// rising row in both directions. An entry's *depth* is how many come before it in that order.
import ./index { Index, Page }
import ./packed { distance, first_where }
import ./page_file { Reader }

pub type Direction = lowest_first | highest_first

pub type Lane {
  pub readonly index: Index,
  pub readonly direction: Direction,
  pub readonly page: Page = Page.empty(),
  pub readonly depth: Int = 0,  // How many entries have been read.
  page_depth: Int = 0,          // The depth of the first entry that's read from `page`.
  pages_read: Int = 0,
}

pub fn Lane.new(take index: Index, direction: Direction) -> Lane { Lane { index, direction } }

pub fn Lane.entries_left(self) -> Int { @index.size() - @depth }

// The next entries to read are at these positions in the page. If `is_falling`, they're whole runs
// of equal values, which rank from the last run to the first. Otherwise they rank as they lie.
pub data Stretch { from: Int, to: Int, is_falling: Bool = false }

// Where an entry with the best value is.
pub fn Stretch.best(self) -> Int {
  if @is_falling { @to - 1 } else { @from }
}

// Returns from 1 to `limit` of the next entries. They don't count as read until `advance_past`.
pub fn Lane.next_stretch(edit self, reader: Reader, limit: Int) -> Stretch {
  require limit > 0, @entries_left() > 0

  if @depth == @page_depth + @page.size {
    @page.load(reader, @index, @next_page())
    (@page_depth, @pages_read) = (@depth, @pages_read + 1)
  }

  from = @position_at(@depth)
  if @direction is :lowest_first {
    return Stretch { from, to: from + min(limit, @page.size - from) }
  }

  (start, end) = @page.run_around(from)
  if from > start or start == 0 or end - start >= limit {
    return Stretch { from, to: from + min(limit, end - from) }
  }

  // A run that doesn't fit is left for next time.
  first = if limit >= end { 0 } else { @page.run_around(end - limit - 1).1 }
  Stretch { from: first, to: end, is_falling: true }
}

// From the highest end, the pages of one long run are still read from first to last.
fn Lane.next_page(self) -> Int {
  if @direction is :lowest_first { return @pages_read }
  mirrored = @index.page_count() - 1 - @pages_read
  value = @index.highs.get(mirrored)
  first = @index.highs.count_below(value)
  end = first_where(mirrored, @index.page_count(), page => @index.highs.get(page) > value)
  first + (end - 1 - mirrored)
}

// Counts the entries as read, up to and including the one at this position in the stretch.
pub fn Lane.advance_past(edit self, stretch: Stretch, at: Int) {
  require stretch.from <= at < stretch.to

  @depth = 1 + if stretch.is_falling { @depth_of(at) } else { @depth + (at - stretch.from) }
}

// Where the entry at this depth is in the page.
pub fn Lane.position_at(self, depth: Int) -> Int {
  if @direction is :lowest_first { return depth - @page_depth }
  mirrored = @page.size - 1 - (depth - @page_depth)
  (start, end) = @page.run_around(mirrored)
  start + (end - 1 - mirrored)
}

pub fn Lane.depth_of(self, position: Int) -> Int {
  if @direction is :lowest_first { return @page_depth + position }
  (start, end) = @page.run_around(position)
  @page_depth + (@page.size - end) + (position - start)
}

// The value that ranks first.
pub fn Lane.best_value(self) -> Int {
  match @direction {
    :lowest_first => @index.lows.get(0)
    :highest_first => @index.highs.get(@index.page_count() - 1)
  }
}

// About how many entries it takes to finish some page, and how far that is from the best value.
pub data Milestone { entries: Int, descent: u64 }

// Looks past this many pages, from the directory alone. Returns none if the index ends first.
pub fn Lane.milestone(self, pages: Int) -> Milestone? {
  is_in_page = @depth < @page_depth + @page.size
  ahead = @pages_read - Int(is_in_page) + pages
  if ahead >= @index.page_count() { return none }
  (depth, descent) = match @direction {
    :lowest_first =>
      (@index.starts.get(ahead + 1), distance(@best_value(), @index.highs.get(ahead)))
    :highest_first => {
      page = @index.page_count() - 1 - ahead
      (@index.size() - @index.starts.get(page), distance(@index.lows.get(page), @best_value()))
    }
  }

  Milestone { entries: max(depth - @depth, 1), descent }
}
