// Lists of whole numbers that take only as many bits as their range needs. They have the same
// bytes in memory and on disk, so any one number can be read without decoding the others.
part proofs/packed

import bytes { Bytes }
import cursor/low_bits

// A number is read with one load of 8 bytes, so that many have to follow the last one.
pub const padding = 8

// A number may start at any bit of its first byte, which leaves it 56 bits of a load for sure.
type Bits = Int where 0 <= it <= 56 or it == 64

const masks = low_bit_masks()

fn low_bit_masks() -> [u64; 65] {
  var by_width = [u64(0); 65]
  for bits in 1..=64 { by_width[bits] = ~u64(0) >> (64 - bits) }
  by_width
}

// How numbers from `low` to `high` are stored: each as its distance from `low`.
pub type Packing { pub readonly low: Int, pub readonly high: Int, pub readonly bits: Bits }

pub Packing is Bytes

pub fn Packing.new(low: Int, high: Int) -> Packing {
  require low <= high

  bits = distance(low, high).bit_width()
  Packing { low, high, bits: if bits > 56 { 64 } else { bits } }
}

// The tightest packing for these numbers.
pub inline fn Packing.fitting(size: Size, number_at: fn(Int) -> Int) -> Packing {
  claim result.bits > 0 or every at in 0..size { number_at(at) == result.low }

  if size == 0 { return Packing.new(0, 0) }
  var low = Int.max_value(), high = Int.min_value()
  for at in 0..size {
    invariant every done in 0..at { low <= number_at(done) <= high }

    number = number_at(at)
    (low, high) = (min(low, number), max(high, number))
  }

  Packing.new(low, high)
}

pub fn Packing.union(self, other: Packing) -> Packing {
  Packing.new(min(@low, other.low), max(@high, other.high))
}

// The distance up from one Int to another may not fit in an Int, but is exact modulo 2^64.
pub inline fn distance(low: Int, high: Int) -> u64 { u64.wrap(high) -% u64.wrap(low) }

// How many bytes `size` numbers take, without padding.
pub fn Packing.byte_size(self, size: Size) -> Size { (size * @bits + 7) / 8 }

// Returns a number's distance from `low`.
pub inline fn Packing.offset_at(self, bytes: [u8], at: Int) -> u64 {
  bit = at * @bits
  (bytes.load_le64(bit >> 3) >> (bit & 7)) & masks[@bits]
}

// What `get` returns.
pub spec fn Packing.number(self, bytes: [u8], at: Int) -> Int {
  opaque

  claim Int.min_value() <= result <= Int.max_value()

  bit = at * @bits
  if bit < 0 or (bit >> 3) + 8 > bytes.size { return 0 }
  @low +% Int.wrap((bytes.load_le64(bit >> 3) >> (bit & 7)) & masks[@bits])
}

pub inline fn Packing.get(self, bytes: [u8], at: Int) -> Int {
  claim result == @number(bytes, at)

  @low +% Int.wrap(@offset_at(bytes, at))
}

// Adds the numbers to `out`, without padding.
pub inline fn Packing.append(self, edit out: List<u8>, size: Size, number_at: fn(Int) -> Int) {
  claim out.size == old out.size + @byte_size(size)
  claim if (old out).is_empty() and @bits > 0 {
    every at in 0..size {
      has_field(out, at * @bits, @bits, distance(@low, number_at(at)))
    }
  }

  if @bits == 0 { return }
  start = out.size
  out.grow_by(@byte_size(size) + padding, 0)
  var word = u64(0), bit = 0
  for at in 0..size {
    invariant out.size == start + @byte_size(size) + padding
    invariant bit == at * @bits and has_unfinished_byte(word, out[start..], bit)
    invariant every done in 0..at {
      done * @bits + @bits <= bit
        and has_field(out[start..], done * @bits, @bits, distance(@low, number_at(done)))
    }

    word = write_field(edit out[start..], bit, @bits, distance(@low, number_at(at)), word)
    bit += @bits
  }

  out.truncate(out.size - padding)
}

// Writes a field after the bits in `unfinished`, and returns those of the byte that it ends in.
inline fn write_field(
  edit bytes: [u8],
  start: Int,
  bits: Bits,
  offset: u64,
  unfinished: u64,
) -> u64 {
  proved require fits_a_word(start, bits) and has_unfinished_byte(unfinished, bytes, start)
  claim every at in 0..start { low_bits.bit_at(bytes, at) == low_bits.bit_at(old bytes, at) }
  claim has_field(bytes, start, bits, offset) and has_unfinished_byte(result, bytes, start + bits)

  if offset > masks[bits] { panic("a number is outside its packing") }
  proof masks_are_right(bits)
  word = unfinished | (offset <<% (start & 7))

  prove every at in bits..64 { not has_bit(offset, at) }
  bytes.store_le64(start >> 3, word)
  proof low_bits.stored_word_matches(word, bytes, start / 8)

  whole_bits = ((start & 7) + bits) & ~7

  if bits == 64 { 0 } else { word >> (whole_bits & 63) }
}

pub type Packed { pub readonly size: Size, pub readonly packing: Packing, bytes: List<u8> }
  claim @bytes.size == (@size * @packing.bits + 7) / 8 + padding

pub Packed is Bytes

pub fn Packed.empty() -> Packed { Packed.of_list([]) }

// A packing of no bits takes every number to be its `low`, and doesn't ask for them.
pub inline fn Packed.of(size: Size, packing: Packing, number_at: fn(Int) -> Int) -> Packed {
  claim result.size == size
  claim every at in 0..size {
    result.number(at) == if packing.bits > 0 { number_at(at) } else { packing.low }
  }

  var bytes = List<u8>()
  bytes.reserve_exact(packing.byte_size(size) + padding)
  packing.append(edit bytes, size, number_at)
  packed = Packed.of_bytes(size, packing, bytes)
  prove every at in 0..size {
    packed.number(at) == if packing.bits > 0 { number_at(at) } else { packing.low }
  } by {
    field_reads_back(
      packing,
      packed.bytes,
      at,
      if packing.bits > 0 { number_at(at) } else { packing.low },
    )
  }

  packed
}

// Asks for each number twice, to find the tightest packing first.
pub inline fn Packed.fitted(size: Size, number_at: fn(Int) -> Int) -> Packed {
  claim result.size == size and every at in 0..size { result.number(at) == number_at(at) }

  Packed.of(size, Packing.fitting(size, number_at), number_at)
}

// Usually asks for each number once. They have to fit `packing`, and are packed again if fewer bits
// will do.
pub inline fn Packed.within(size: Size, packing: Packing, number_at: fn(Int) -> Int) -> Packed {
  claim result.size == size and every at in 0..size { result.number(at) == number_at(at) }

  if packing.bits == 0 { return Packed.fitted(size, number_at) }
  Packed.of(size, packing, number_at).tightened()
}

fn Packed.tightened(take self) -> Packed {
  claim result.size == old @size
    and every at in 0..result.size { result.number(at) == (old self).number(at) }

  tight = Packing.fitting(@size, at => @get(at))
  if tight.bits == @packing.bits { self } else { Packed.of(@size, tight, at => @get(at)) }
}

pub fn Packed.of_list(numbers: [Int]) -> Packed {
  claim result.size == numbers.size and every at, number in numbers { result.number(at) == number }

  Packed.fitted(numbers.size, at => numbers[at])
}

// Takes what `Packing.append` wrote.
pub fn Packed.of_bytes(size: Size, packing: Packing, take bytes: List<u8>) -> Packed {
  require bytes.size == packing.byte_size(size)

  bytes.grow_by(padding, 0)
  Packed { size, packing, bytes }
}

// Without padding.
pub fn Packed.as_bytes(self) -> [u8] { @bytes[..@packing.byte_size(@size)] }

pub spec fn Packed.number(self, at: Int) -> Int { @packing.number(@bytes, at) }

pub spec fn Packed.has(self, number: Int) -> Bool {
  any at in 0..@size { @number(at) == number }
}

pub inline fn Packed.get(self, at: Int) -> Int {
  require 0 <= at < @size
  claim result == @number(at)
  claim never panics

  @packing.get(@bytes, at)
}

// Returns a number's distance from the packing's `low`.
pub inline fn Packed.offset_at(self, at: Int) -> u64 {
  require 0 <= at < @size

  @packing.offset_at(@bytes, at)
}

pub fn Packed.list(self) -> List<Int> { List.filled_by(@size, at => @get(at)) }

// How many steps ahead to ask for memory that's read in no order.
pub const prefetch_steps = 32

pub inline fn Packed.prefetch(self, at: Int) { @bytes.prefetch((at * @packing.bits) >> 3) }

// Returns the number at `positions[step]`, for a loop that takes each step in turn.
pub inline fn Packed.get_at_step(self, positions: [u32], step: Int) -> Int {
  if positions.get(step + prefetch_steps) is some(later) { @prefetch(later) }
  @get(positions[step])
}

// Returns the numbers at these positions.
pub fn Packed.select(self, positions: [u32]) -> Packed {
  Packed.of(positions.size, @packing, step => @get_at_step(positions, step))
}

// Puts lists end to end. All but the last have to fill whole bytes, as any multiple of 8 does.
pub fn Packed.joined(take parts: List<Packed>) -> Packed {
  require parts.size > 0, parts[..parts.size - 1].all(part => part.size % 8 == 0)

  var packing: Packing = parts[0].packing, bytes = List<u8>()
  for part in parts { packing = packing.union(part.packing) }
  size = parts.sum(part => part.size)
  bytes.reserve_exact(packing.byte_size(size) + padding)
  for part in take parts { packing.append(edit bytes, part.size, at => part.get(at)) }
  Packed.of_bytes(size, packing, bytes)
}

// For a sorted list, returns how many of its numbers are below `number`.
pub fn Packed.count_below(self, number: Int) -> Int {
  first_where(0, @size, at => @get(at) >= number)
}

// For a sorted list, returns where `number` is.
pub fn Packed.find(self, number: Int) -> Int? {
  at = @count_below(number)
  if at < @size and @get(at) == number { at } else { none }
}

// Returns the first position in `from..to` that passes, or `to`. Once one passes, all the later
// ones have to.
pub inline fn first_where<E>(from: Int, to: Int, passes: fn(Int) -> Bool fails E) -> Int {
  if from >= to { return from }

  // The answer is from `low` to `low + size`. The steps have no branch to mispredict.
  var low = from, size = to - from
  while size > 1 {
    half = size / 2
    low += half * Int(not passes(low + half - 1))
    size -= half
  }

  low + Int(not passes(low))
}
