// Sets of whole numbers, which are kept as ranges.

// It includes both of its ends.
pub data Range { low: Int, high: Int }

pub spec fn is_in_any(ranges: [Range], number: Int) -> Bool {
  any range in ranges { range.low <= number <= range.high }
}

pub type NumberSet { pub readonly ranges: List<Range> }
  claim are_in_order(@ranges)

// None is empty, and each is above all those before it.
spec fn are_in_order(ranges: [Range]) -> Bool {
  every at, range in ranges {
    range.low <= range.high and every lower in 0..at { ranges[lower].high < range.low }
  }
}

pub spec fn NumberSet.holds(self, number: Int) -> Bool { is_in_any(@ranges, number) }

// The ranges may overlap, be empty, and come in any order.
pub fn NumberSet.of(ranges: [Range]) -> NumberSet {
  claim every number: Int { result.holds(number) == is_in_any(ranges, number) }

  rising = ranges.sorted_by(range => range.low)
  var joined = List<Range>()
  for at, range in rising {
    invariant every done in joined {
      every later in at..rising.size { done.low <= rising[later].low }
    }

    invariant every number: Int { is_in_any(joined, number) == is_in_any(rising[..at], number) }

    if range.low > range.high { continue }
    if joined.last() is some(last) and range.low <= i128(last.high) + 1 {
      joined[joined.size - 1] = Range { low: last.low, high: max(last.high, range.high) }
    } else {
      joined.push(range)
    }
  }

  NumberSet { ranges: joined }
}

// Reads items such as `7`, `10..50`, `10..` and `..50`, with commas between them.
pub fn NumberSet.parse(text: Str) -> NumberSet? {
  var ranges = List<Range>()
  for item in text.split(',') { ranges.push(try parse_range(item)) }
  NumberSet.of(ranges)
}

fn parse_range(item: Str) -> Range? {
  (first, rest) = item.cut_text("..")
  last = rest else first
  if first.is_empty() and last.is_empty() { return none }
  low = if first.is_empty() { Int.min_value() } else { try first.to_int() }
  high = if last.is_empty() { Int.max_value() } else { try last.to_int() }
  if low <= high { Range { low, high } } else { none }
}

pub fn NumberSet.has(self, number: Int) -> Bool {
  claim result == @holds(number)

  at = @ranges.partition_point(range => range.high < number)
  @ranges.get(at) is some(range) and range.low <= number
}

// Returns all the other numbers of 64 bits.
pub fn NumberSet.complement(self) -> NumberSet {
  claim every number in Int.min_value()..=Int.max_value() { result.holds(number) != @holds(number) }

  var gaps = List<Range>(), low = Int.min_value()
  for range in @ranges {
    if low < range.low { gaps.push(Range { low, high: range.low - 1 }) }
    if range.high == Int.max_value() { return NumberSet { ranges: gaps } }
    low = range.high + 1
  }

  gaps.push(Range { low, high: Int.max_value() })
  NumberSet { ranges: gaps }
}

// Returns the other positions in a list of this size.
pub fn NumberSet.others_below(self, size: Int) -> NumberSet {
  outside = [Range { low: Int.min_value(), high: -1 }, Range { low: size, high: Int.max_value() }]
  NumberSet.of(@ranges + outside).complement()
}

// How many numbers it has.
pub fn NumberSet.count(self) -> i128 { @ranges.sum(range => i128(range.high) - range.low + 1) }

// Returns the positions that its numbers have in a sorted list of this size. `count_below` is given
// some rising numbers, and says how many in the list are below each.
pub fn NumberSet.positions_in<E>(
  self,
  size: Int,
  count_below: fn([Int]) -> List<Int> fails E,
) -> NumberSet {
  var edges = List<Int>()
  for range in @ranges {
    edges.push(range.low)
    if range.high < Int.max_value() { edges.push(range.high + 1) }
  }

  counts = count_below(edges) + [size]
  NumberSet.of(List.filled_by(@ranges.size, at => Range {
    low: counts[2 * at],
    high: counts[2 * at + 1] - 1,
  }))
}
