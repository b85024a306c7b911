import random
import ./samples { any_numbers }

fn expect_like_plain_sort(numbers: [Int]) {
  var order: List<u32> = [7, 7, 7]
  sort_positions(Packed.of_list(numbers), edit order)
  expect order == List.filled_by(numbers.size, at => u32(at)).sorted_by(at => numbers[at])
}

test "any short list sorts as the plain sort does it" (numbers: List<Int>) {
  expect_like_plain_sort(numbers)
}

test "long lists sort as the plain sort does it, however they're spread" (seed: u64) {
  var rng = random.new(seed)
  expect_like_plain_sort(any_numbers(edit rng, [40, 700, 3000][rng.below(3)]))
}
