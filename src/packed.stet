// Lists of whole numbers that take only as many bits as their range needs. They have the same
// bytes in memory and on disk, so any one number can be read without decoding the others.

import bytes { Bytes }

// A number is read with one load of 8 bytes, so that many have to follow the last one.
pub const padding = 8

// A number may start at any bit of its first byte, which leaves it 56 bits of a load for sure.
type Bits = Int where 0 <= it <= 56 or it == 64

const masks = low_bit_masks()

fn low_bit_masks() -> [u64; 65] {
  var by_width = [u64(0); 65]
  for bits in 1..=64 { by_width[bits] = ~u64(0) >> (64 - bits) }
  by_width
}

// How numbers from `low` to `high` are stored: each as its distance from `low`.
pub type Packing { pub readonly low: Int, pub readonly high: Int, pub readonly bits: Bits }

pub Packing is Bytes

pub fn Packing.new(low: Int, high: Int) -> Packing {
  require low <= high

  bits = distance(low, high).bit_width()
  Packing { low, high, bits: if bits > 56 { 64 } else { bits } }
}

// The tightest packing for these numbers.
pub inline fn Packing.fitting(size: Size, number_at: fn(Int) -> Int) -> Packing {
  if size == 0 { return Packing.new(0, 0) }
  var low = Int.max_value(), high = Int.min_value()
  for at in 0..size {
    number = number_at(at)
    (low, high) = (min(low, number), max(high, number))
  }

  Packing.new(low, high)
}

pub fn Packing.union(self, other: Packing) -> Packing {
  Packing.new(min(@low, other.low), max(@high, other.high))
}

// The distance up from one Int to another may not fit in an Int, but is exact modulo 2^64.
pub inline fn distance(low: Int, high: Int) -> u64 { u64.wrap(high) -% u64.wrap(low) }

// How many bytes `size` numbers take, without padding.
pub fn Packing.byte_size(self, size: Size) -> Size { (size * @bits + 7) / 8 }

// Returns a number's distance from `low`.
pub inline fn Packing.offset_at(self, bytes: [u8], at: Int) -> u64 {
  bit = at * @bits
  (bytes.load_le64(bit >> 3) >> (bit & 7)) & masks[@bits]
}

// What `get` returns.
pub spec fn Packing.number(self, bytes: [u8], at: Int) -> Int {
  opaque

  claim Int.min_value() <= result <= Int.max_value()

  bit = at * @bits
  if bit < 0 or (bit >> 3) + 8 > bytes.size { return 0 }
  @low +% Int.wrap((bytes.load_le64(bit >> 3) >> (bit & 7)) & masks[@bits])
}

pub inline fn Packing.get(self, bytes: [u8], at: Int) -> Int {
  claim result == @number(bytes, at)

  @low +% Int.wrap(@offset_at(bytes, at))
}

// Adds the numbers to `out`, without padding.
pub inline fn Packing.append(self, edit out: List<u8>, size: Size, number_at: fn(Int) -> Int) {
  if @bits == 0 { return }
  start = out.size
  out.grow_by(@byte_size(size) + padding, 0)
  edit room = out[start..]
  var word = u64(0), bit = 0
  for at in 0..size {
    offset = distance(@low, number_at(at))
    if offset > masks[@bits] { panic("a number is outside its packing") }
    word |= offset <<% (bit & 7)
    room.store_le64(bit >> 3, word)
    whole_bits = ((bit & 7) + @bits) & ~7
    word = if @bits == 64 { 0 } else { word >> (whole_bits & 63) }
    bit += @bits
  }

  out.truncate(out.size - padding)
}

pub type Packed { pub readonly size: Size, pub readonly packing: Packing, bytes: List<u8> }

pub Packed is Bytes

pub fn Packed.empty() -> Packed { Packed.of_list([]) }

pub inline fn Packed.of(size: Size, packing: Packing, number_at: fn(Int) -> Int) -> Packed {
  var bytes = List<u8>()
  bytes.reserve_exact(packing.byte_size(size) + padding)
  packing.append(edit bytes, size, number_at)
  Packed.of_bytes(size, packing, bytes)
}

// Asks for each number twice, to find the tightest packing first.
pub inline fn Packed.fitted(size: Size, number_at: fn(Int) -> Int) -> Packed {
  Packed.of(size, Packing.fitting(size, number_at), number_at)
}

// Asks for each number once. They have to fit `packing`, and are packed again if fewer bits will
// do.
pub inline fn Packed.within(size: Size, packing: Packing, number_at: fn(Int) -> Int) -> Packed {
  var low = packing.high, high = packing.low
  loose = Packed.of(size, packing, at => {
    number = number_at(at)
    (low, high) = (min(low, number), max(high, number))
    number
  })

  if size == 0 or packing.bits == 0 or Packing.new(low, high).bits == packing.bits { return loose }
  Packed.of(size, Packing.new(low, high), at => loose.get(at))
}

pub fn Packed.of_list(numbers: [Int]) -> Packed { Packed.fitted(numbers.size, at => numbers[at]) }

// Takes what `Packing.append` wrote.
pub fn Packed.of_bytes(size: Size, packing: Packing, take bytes: List<u8>) -> Packed {
  require bytes.size == packing.byte_size(size)

  bytes.grow_by(padding, 0)
  Packed { size, packing, bytes }
}

// Without padding.
pub fn Packed.as_bytes(self) -> [u8] { @bytes[..@packing.byte_size(@size)] }

pub spec fn Packed.number(self, at: Int) -> Int { @packing.number(@bytes, at) }

pub inline fn Packed.get(self, at: Int) -> Int {
  require 0 <= at < @size
  claim result == @number(at)

  @packing.get(@bytes, at)
}

// Returns a number's distance from the packing's `low`.
pub inline fn Packed.offset_at(self, at: Int) -> u64 {
  require 0 <= at < @size

  @packing.offset_at(@bytes, at)
}

pub fn Packed.list(self) -> List<Int> { List.filled_by(@size, at => @get(at)) }

// How many steps ahead to ask for memory that's read in no order.
pub const prefetch_steps = 32

pub inline fn Packed.prefetch(self, at: Int) { @bytes.prefetch((at * @packing.bits) >> 3) }

// Returns the number at `positions[step]`, for a loop that takes each step in turn.
pub inline fn Packed.get_at_step(self, positions: [u32], step: Int) -> Int {
  if positions.get(step + prefetch_steps) is some(later) { @prefetch(later) }
  @get(positions[step])
}

// Returns the numbers at these positions.
pub fn Packed.select(self, positions: [u32]) -> Packed {
  Packed.of(positions.size, @packing, step => @get_at_step(positions, step))
}

// Puts lists end to end. All but the last have to fill whole bytes, as any multiple of 8 does.
pub fn Packed.joined(take parts: List<Packed>) -> Packed {
  require parts.size > 0, parts[..parts.size - 1].all(part => part.size % 8 == 0)

  var packing: Packing = parts[0].packing, bytes = List<u8>()
  for part in parts { packing = packing.union(part.packing) }
  size = parts.sum(part => part.size)
  bytes.reserve_exact(packing.byte_size(size) + padding)
  for part in take parts { packing.append(edit bytes, part.size, at => part.get(at)) }
  Packed.of_bytes(size, packing, bytes)
}

// For a sorted list, returns how many of its numbers are below `number`.
pub fn Packed.count_below(self, number: Int) -> Int {
  first_where(0, @size, at => @get(at) >= number)
}

// For a sorted list, returns where `number` is.
pub fn Packed.find(self, number: Int) -> Int? {
  at = @count_below(number)
  if at < @size and @get(at) == number { at } else { none }
}

// Returns the first position in `from..to` that passes, or `to`. Once one passes, all the later
// ones have to.
pub inline fn first_where<E>(from: Int, to: Int, passes: fn(Int) -> Bool fails E) -> Int {
  if from >= to { return from }

  // The answer is from `low` to `low + size`. The steps have no branch to mispredict.
  var low = from, size = to - from
  while size > 1 {
    half = size / 2
    low += half * Int(not passes(low + half - 1))
    size -= half
  }

  low + Int(not passes(low))
}
