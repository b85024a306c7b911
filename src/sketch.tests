import random
import ./samples { any_numbers }

// Returns how wide each value's range is.
fn widths(values: [Int]) -> List<u64> {
  Sketch { codebook, codes } = Sketch.of(Packed.of_list(values))
  expect codebook.lows.list().is_sorted() and codebook.highs.list().is_sorted()
  List.filled_by(values.size, at => {
    (low, high) = (codebook.lows.get(codes[at]), codebook.highs.get(codes[at]))
    expect low <= values[at] <= high
    distance(low, high)
  })
}

test "every value is within its code's range" (seed: u64) {
  var rng = random.new(seed)
  _ = widths(any_numbers(edit rng, [1, 5, 300, 5000][rng.below(4)]))
}

test "a measure with few values has a code for each" (values: List<Int>) {
  if values.is_empty() { return }
  expect widths(values.first_items(code_count)).all(width => width == 0)
}

test "ranges that overlap or are out of order are noticed" {
  sound = Packed.of_list(List.filled_by(code_count, code => code / 2 * 10))
  expect Codebook { lows: sound, highs: sound }.check_order()

  var highs = sound.list()
  highs[101] = each(499, 510)
  expect not Codebook { lows: sound, highs: Packed.of_list(highs) }.check_order()
}

test "an outlier leaves the other ranges narrow" {
  values = List.filled_by(3000, at => if at == 0 { Int.max_value() } else { at })
  expect widths(values).all(width => width <= 32)
}

test "a stray value that isn't sampled doesn't widen a common one's range" {
  var values = List.filled_by(2 * sample_size, at => at / 2 % 2)
  (values[1], values[3]) = (11, -11)
  expect widths(values).all(width => width == 0)
}
