// Rules out most of a page's entries with a few vector instructions, before any exact arithmetic.
//
// A code's *deficit* is how far its best points are below the best that its measure has. The sieve
// adds up an entry's deficits in single bytes, always rounding down, and drops the entry only if
// that's more than a product could afford. So it may keep a loser, but never drops a contender.
import masks
import ./scores { Points, Weight, points_for }
import ./sketch { Codebook }

// The least and the most points that a product may have for a measure, or for several.
pub data Span { floor: i128, ceiling: i128 }

pub inline fn span_between(weight: Weight, low: Int, high: Int) -> Span {
  claim every value: Int {
    if low <= value <= high { result.floor <= Int(weight) * value <= result.ceiling }
  }

  (at_low, at_high) = (points_for(weight, low), points_for(weight, high))
  if weight < 0 {
    Span { floor: at_high, ceiling: at_low }
  } else {
    Span { floor: at_low, ceiling: at_high }
  }
}

// The span of the codes from `first` to `last`.
pub inline fn span_of(codebook: Codebook, weight: Weight, first: Int, last: Int) -> Span {
  span_between(weight, codebook.lows.get(first), codebook.highs.get(last))
}

// Codes that share their top 6 bits share a deficit, since a table of 64 bytes fits in registers.
type Deficits = [u8; 64]

// One of these for each measure that's weighed.
data Mesh { exact: [i128; 64], rounded: Deficits = [0; 64] }

pub type Sieve {
  meshes: List<Mesh> = [],
  shift: Int = -1,  // The rounded deficits are in units of 2 to this power.
  sums: List<u8> = [],
  limit: u8 = 0,
}

pub fn Sieve.new() -> Sieve { Sieve {} }

pub fn Sieve.add_measure(edit self, codebook: Codebook, weight: Weight) {
  best = span_of(codebook, weight, 0, 255).ceiling
  var exact = [i128(0); 64]
  for top in 0..64 {
    exact[top] = best - span_of(codebook, weight, 4 * top, 4 * top + 3).ceiling
  }

  @meshes.push(Mesh { exact })
  @shift = -1
}

// Starts on `size` entries, each of which can afford deficits of `allowance` in all. The units only
// change with `scale`, which is at least that.
pub fn Sieve.begin(edit self, size: Size, allowance: i128, scale: i128) {
  require 0 <= allowance <= scale

  var shift = max(@shift, 0)
  while scale >> shift >= 255 { shift += 1 }
  while shift > 0 and scale >> (shift - 1) < 255 { shift -= 1 }
  if shift != @shift {
    @shift = shift
    for edit mesh in @meshes {
      for top in 0..64 { mesh.rounded[top] = u8(min(mesh.exact[top] >> shift, 255)) }
    }
  }

  @limit = u8(allowance >> shift)
  @sums.clear()
  @sums.grow_by(size, 0)
}

// Counts the entries' deficits in one measure.
pub fn Sieve.add_codes(edit self, measure: Int, codes: [u8]) {
  add_deficits(@meshes[measure].rounded, codes, edit @sums)
}

simd fn add_deficits(deficits: Deficits, codes: [u8], edit sums: [u8]) {
  require codes.size == sums.size

  for at in 0..codes.size { sums[at] = sums[at].saturating_add(deficits[codes[at] >> 2]) }
}

// Adds the positions of the entries that are left, which are counted from `first`.
pub simd fn Sieve.list_survivors(self, first: Int, edit survivors: List<Int>) {
  var at: Size = 0
  while at + 64 <= @sums.size {
    block = @sums[at..at + 64]
    var left = masks.bitmask_x64(lane => block[lane] <= @limit)
    while left != 0 {
      survivors.push(first + at + masks.first_set_bit(left))
      left = masks.clear_first_set_bit(left)
    }

    at += 64
  }

  for rest in at..@sums.size {
    if @sums[rest] <= @limit { survivors.push(first + rest) }
  }
}
