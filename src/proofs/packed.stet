// Why a packed number reads back as it was written.
part of packed

// Whether the `bits` bits from `start` on are those of `offset`, which has no others.
spec fn has_field(bytes: [u8], start: Int, bits: Int, offset: u64) -> Bool {
  offset <= low_bits.low_mask(bits) and 0 <= start and every at in start..start + bits {
    low_bits.bit_at(bytes, at) == Int(has_bit(offset, at - start))
  }
}

// Whether `word` has just the bits of the last byte that come before `bit`.
spec fn has_unfinished_byte(word: u64, bytes: [u8], bit: Int) -> Bool {
  every at in 0..64 {
    Int(has_bit(word, at))
      == if at < bit % 8 { low_bits.bit_at(bytes, bit - bit % 8 + at) } else { 0 }
  }
}

// Any field starts early enough in its first byte to fit in one word.
spec fn fits_a_word(start: Int, bits: Int) -> Bool {
  0 <= start and 1 <= bits and start % 8 + bits <= 64
}

proof fn masks_are_right(bits: Bits) { claim masks[bits] == low_bits.low_mask(bits) }

proof fn masked_bits(word: u64, bits: Int, at: Int) {
  require 0 <= bits <= 64, 0 <= at < 64
  claim has_bit(word & low_bits.low_mask(bits), at) == (has_bit(word, at) and at < bits)
  claim if word <= low_bits.low_mask(bits) and at >= bits { not has_bit(word, at) }
}

proof fn bits_decide_word(first: u64, second: u64) {
  claim if every at in 0..64 { has_bit(first, at) == has_bit(second, at) } {
    first == second
  } by bits
}

proof fn field_reads_back(packing: Packing, bytes: [u8], at: Int, number: Int) {
  require Int.min_value() <= number <= Int.max_value()
  require 0 <= at, at * packing.bits / 8 + 8 <= bytes.size
  require has_field(bytes, at * packing.bits, packing.bits, distance(packing.low, number))
  claim packing.number(bytes, at) == number

  start = at * packing.bits
  word = bytes.load_le64(start / 8) >> (start % 8)
  offset = distance(packing.low, number)
  low_bits.shifted_load_matches(bytes, start)
  prove every bit in 0..64 {
    has_bit(word & masks[packing.bits], bit) == has_bit(offset, bit)
  } by {
    masked_bits(offset, packing.bits, bit)
  }

  bits_decide_word(word & masks[packing.bits], offset)
}
