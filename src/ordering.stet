// Sorts a packed list's positions by their numbers, highest digit first. It moves only the
// positions, so it needs little memory beyond its result.
import ./packed { Packed }

const max_digit_bits = 12

// A group this small is left to insertion sort.
const small_group = 16

// The numbers of about this many positions can wait in the cache.
const cached_positions = 1024

// Sets `order` to the positions by rising number. Those of equal numbers stay in order.
pub fn sort_positions(numbers: Packed, edit order: List<u32>) {
  order.truncate(numbers.size)
  order.grow_to(numbers.size, 0)
  var spare = List<u32>()
  digit = Digit.highest(numbers.packing.bits, numbers.size)
  ends = distribute(numbers, digit, at => u32(at), edit order)
  finish_groups(numbers, digit.shift, ends, edit order, edit spare)
}

data Digit { shift: Int, bits: Int }

// The top of the `bits` that are still unsorted, wide enough to give most numbers their own group.
fn Digit.highest(bits: Int, size: Size) -> Digit {
  width = min(bits, min(size.bit_width() + 1, max_digit_bits))
  Digit { shift: bits - width, bits: width }
}

// Fills `out` with the positions, grouped by one digit, and returns where each group ends.
inline fn distribute(
  numbers: Packed,
  digit: Digit,
  position_at: fn(Int) -> u32,
  edit out: [u32],
) -> List<u32> {
  mask = (u64(1) << digit.bits) - 1
  var next = List.filled(1 << digit.bits, u32(0))
  for at in 0..out.size {
    next[Int((numbers.offset_at(position_at(at)) >> digit.shift) & mask)] += 1
  }

  var start = u32(0)
  for edit slot in next { (slot, start) = (start, start + slot) }
  for at in 0..out.size {
    position = position_at(at)
    edit slot = next[Int((numbers.offset_at(position) >> digit.shift) & mask)]
    out[slot] = position
    slot += 1
  }

  next
}

// Sorts each group, whose numbers differ only in their lowest `bits`.
fn finish_groups(
  numbers: Packed,
  bits: Int,
  ends: [u32],
  edit order: [u32],
  edit spare: List<u32>,
) {
  if bits == 0 { return }
  var start = 0, small_from = 0
  for end in ends {
    if end - start > small_group {
      insertion_sort(numbers, edit order[small_from..start])
      sort_group(numbers, bits, edit order[start..end], edit spare)
      small_from = end
    }

    start = end
  }

  insertion_sort(numbers, edit order[small_from..])
}

fn sort_group(numbers: Packed, bits: Int, edit group: [u32], edit spare: List<u32>) {
  spare.clear()
  spare.extend(group)
  for position in group.first_items(cached_positions) { numbers.prefetch(position) }
  digit = Digit.highest(bits, group.size)
  ends = distribute(numbers, digit, at => spare[at], edit group)
  finish_groups(numbers, digit.shift, ends, edit group, edit spare)
}

fn insertion_sort(numbers: Packed, edit order: [u32]) {
  var highest = u64(0)
  for from in 0..order.size {
    position = order[from]
    number = numbers.offset_at(position)
    if number >= highest {
      highest = number
      continue
    }

    var at = from
    while at > 0 and numbers.offset_at(order[at - 1]) > number {
      order[at] = order[at - 1]
      at -= 1
    }

    order[at] = position
  }
}
