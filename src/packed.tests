import random

test "any numbers read back as they were" (numbers: List<Int>) {
  expect Packed.of_list(numbers).list() == numbers
}

test "numbers of every width read back, from any low end" {
  var rng = random.new(1)
  for bits in 0..=64 {
    for low in [Int.min_value(), -1] {
      high = Int(min(i128(low) + (i128(1) << bits) - 1, Int.max_value()))
      numbers =
        List.filled_by(19, _ => [low, high, low / 2 + high / 2][rng.below(3)].clamp(low, high))
      packed = Packed.of_list(numbers)
      expect packed.list() == numbers
      expect Packed.of_bytes(19, packed.packing, copy packed.as_bytes()) == packed
    }
  }
}

test "numbers take only the bits that their range needs" {
  expect Packed.of_list(List.filled(80, 1 << 60)).as_bytes().size == 0
  expect Packed.of_list(List.filled_by(80, at => 1000 + at % 5)).as_bytes().size == 30
}

test "a sorted list can be searched" (numbers: List<i8>, wanted: i8) {
  sorted = numbers.map(number => Int(number)).sorted()
  expect Packed.of_list(sorted).count_below(wanted) == sorted.count(number => number < wanted)
  expect Packed.of_list(sorted).find(wanted) == sorted.find(wanted)
}

test "a loose packing is tightened" (numbers: List<Int>) {
  packed =
    Packed.within(numbers.size, Packing.new(Int.min_value(), Int.max_value()), at => numbers[at])
  expect packed.list() == numbers
    and packed.as_bytes().size == Packed.of_list(numbers).as_bytes().size
}
