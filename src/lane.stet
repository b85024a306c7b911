// Reads an index from either end, in the order that its entries rank: by value, and equal values by
// rising row in both directions. An entry's *depth* is how many come before it in that order.
//
// A lane can be kept to some of the entries, and then it skips the others.
import ./index { Index, Page }
import ./number_set { NumberSet }
import ./packed { distance, first_where }
import ./page_file { Reader }

pub type Direction = lowest_first | highest_first

pub type Lane {
  pub readonly index: Index,
  pub readonly direction: Direction,
  pub readonly page: Page = Page.empty(),
  pub readonly depth: Int = 0,  // How many entries have been read or skipped.
  page_depth: Int = 0,          // The depth of the first entry that's read from `page`.
  pages_passed: Int = 0,
  windows: List<Window>,  // The entries to read, with the next ones last.
  size: Int,              // How many entries it reads in all.
  skipped: Int = 0,
  pub readonly best_value: Int,  // No entry that it reads has a better one.
}

// The entries from one depth to just before another.
data Window { from: Int, to: Int }

pub fn Lane.new(take index: Index, direction: Direction) -> Lane {
  size = index.size()
  best_value = match direction {
    :lowest_first => index.lows.get(0)
    :highest_first => index.highs.get(index.page_count() - 1)
  }

  Lane { index, direction, windows: [Window { from: 0, to: size }], size, best_value }
}

// Keeps a new lane to these positions in the index, which mustn't split a run of equal values.
pub fn Lane.keep_to(edit self, reader: Reader, positions: NumberSet) {
  require @pages_passed == 0

  end = @index.size()
  @windows = match @direction {
    :lowest_first =>
      positions.ranges.reversed().map(range => Window { from: range.low, to: range.high + 1 })
    :highest_first =>
      positions.ranges.map(range => Window { from: end - 1 - range.high, to: end - range.low })
  }

  @size = Int(positions.count())
  if @size == 0 { return }
  first = @next_stretch(reader, 1).from
  @best_value = @page.value(first)
}

pub fn Lane.reads(self) -> Int { @depth - @skipped }

pub fn Lane.entries_left(self) -> Int { @size - @reads() }

// The next entries to read are at these positions in the page. If `is_falling`, they're whole runs
// of equal values, which rank from the last run to the first. Otherwise they rank as they lie.
pub data Stretch { from: Int, to: Int, is_falling: Bool = false }

// Where an entry with the best value is.
pub fn Stretch.best(self) -> Int {
  if @is_falling { @to - 1 } else { @from }
}

// Returns from 1 to `limit` of the next entries. They don't count as read until `advance_past`.
pub fn Lane.next_stretch(edit self, reader: Reader, limit: Int) -> Stretch {
  require limit > 0, @entries_left() > 0

  window = @enter_window()
  if @depth >= @page_depth + @page.size { @load_page(reader) }
  @stretch_of(min(limit, window.to - @depth))
}

// Skips to the next entry that's to be read, and returns its window.
fn Lane.enter_window(edit self) -> Window {
  if @windows.last()?.to == @depth { @windows.pop() }
  window = @windows.last() else panic("there are entries left")
  gap = max(window.from - @depth, 0)
  (@depth, @skipped) = (@depth + gap, @skipped + gap)
  window
}

// Moves on to the page that has the entry at `depth`.
fn Lane.load_page(edit self, reader: Reader) {
  var start = @page_depth + @page.size
  if @depth > start { (@pages_passed, start) = @pages_before_run() }
  @page.load(reader, @index, @next_page())
  (@page_depth, @pages_passed) = (start, @pages_passed + 1)
}

// How many whole pages come before the run that starts at `depth`, and how many entries they have.
fn Lane.pages_before_run(self) -> (Int, Int) {
  starts = @index.starts
  if @direction is :lowest_first {
    pages = starts.count_below(@depth + 1) - 1
    return (pages, starts.get(pages))
  }

  pages_left = starts.count_below(@index.size() - @depth)
  (@index.page_count() - pages_left, @index.size() - starts.get(pages_left))
}

fn Lane.stretch_of(self, limit: Int) -> Stretch {
  from = @position_at(@depth)
  if @direction is :lowest_first {
    return Stretch { from, to: from + min(limit, @page.size - from) }
  }

  (start, end) = @page.run_around(from)
  if from > start or start == 0 or end - start >= limit {
    return Stretch { from, to: from + min(limit, end - from) }
  }

  // A run that doesn't fit is left for next time.
  first = if limit >= end { 0 } else { @page.run_around(end - limit - 1).1 }
  Stretch { from: first, to: end, is_falling: true }
}

// From the highest end, the pages of one long run are still read from first to last.
fn Lane.next_page(self) -> Int {
  if @direction is :lowest_first { return @pages_passed }
  mirrored = @index.page_count() - 1 - @pages_passed
  value = @index.highs.get(mirrored)
  first = @index.highs.count_below(value)
  end = first_where(mirrored, @index.page_count(), page => @index.highs.get(page) > value)
  first + (end - 1 - mirrored)
}

// Counts the entries as read, up to and including the one at this position in the stretch.
pub fn Lane.advance_past(edit self, stretch: Stretch, at: Int) {
  require stretch.from <= at < stretch.to

  @depth = 1 + if stretch.is_falling { @depth_of(at) } else { @depth + (at - stretch.from) }
}

// Where the entry at this depth is in the page.
pub fn Lane.position_at(self, depth: Int) -> Int {
  if @direction is :lowest_first { return depth - @page_depth }
  mirrored = @page.size - 1 - (depth - @page_depth)
  (start, end) = @page.run_around(mirrored)
  start + (end - 1 - mirrored)
}

pub fn Lane.depth_of(self, position: Int) -> Int {
  if @direction is :lowest_first { return @page_depth + position }
  (start, end) = @page.run_around(position)
  @page_depth + (@page.size - end) + (position - start)
}

// About how many entries it takes to finish some page, and how far that is from the best value.
pub data Milestone { entries: Int, descent: u64 }

// Looks past this many pages, from the directory alone. Returns none if the index ends first.
pub fn Lane.milestone(self, pages: Int) -> Milestone? {
  is_in_page = @depth < @page_depth + @page.size
  ahead = @pages_passed - Int(is_in_page) + pages
  if ahead >= @index.page_count() { return none }
  (depth, descent) = match @direction {
    :lowest_first => (@index.starts.get(ahead + 1), distance(@best_value, @index.highs.get(ahead)))
    :highest_first => {
      page = @index.page_count() - 1 - ahead
      (@index.size() - @index.starts.get(page), distance(@index.lows.get(page), @best_value))
    }
  }

  Milestone { entries: max(depth - @depth, 1), descent }
}
