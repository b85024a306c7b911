import random

const lowest = Int.min_value()
const highest = Int.max_value()

fn ends_of(text: Str) -> List<(Int, Int)>? {
  (try NumberSet.parse(text)).ranges.map(range => (range.low, range.high))
}

test "items may be numbers or ranges, overlap, and come in any order" {
  expect ends_of("7") == [(7, 7)]
  expect ends_of("10..19,3,12,-9..-3,20,5..5") == [(-9, -3), (3, 3), (5, 5), (10, 20)]
  expect ends_of("10..,..-50") == [(lowest, -50), (10, highest)]
  expect ends_of("{highest},{lowest}") == [(lowest, lowest), (highest, highest)]
  expect ends_of("3..,..5,{highest}..,..{lowest}") == [(lowest, highest)]
}

test "a set can't be empty, or have an item that's empty, backward or too large" {
  for text in ["", ",", "1,", ",1", "1,,2", "..", "1,..", "5..4", "-3..-9"] {
    expect NumberSet.parse(text) is none
  }

  for text in ["9223372036854775808", "-9223372036854775809..", "1...5", "1..2..3", "1.5", "1, 2"] {
    expect NumberSet.parse(text) is none
  }
}

test "a set has just its ranges' numbers, and its complement has the others" (seed: u64) {
  var rng = random.new(seed)
  numbers = [lowest, lowest + 1, highest - 1, highest].list() + List.filled_by(20, at => at - 10)
  ranges = List.filled_by(rng.below(6), _ => {
    Range { low: numbers[rng.below(numbers.size)], high: numbers[rng.below(numbers.size)] }
  })

  set = NumberSet.of(ranges)
  for number in numbers {
    expect set.has(number) == ranges.any(range => range.low <= number <= range.high)
    expect set.complement().has(number) != set.has(number)
  }
}
