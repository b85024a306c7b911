// Rules out most of a page's entries with a few vector instructions, before any exact arithmetic.
//
// A code's *deficit* is how far its best points are below the best that its measure has. The sieve
// adds up an entry's deficits in single bytes, always rounding down, and drops the entry only if
// that's more than a product could afford. So it may keep a loser, but never drops a contender.
import masks
import ./scores { Points, Weight, points_for }
import ./sketch { Codebook }

// The least and the most points that a product may have for a measure, or for several.
pub data Span { floor: i128, ceiling: i128 }

pub inline fn span_between(weight: Weight, low: Int, high: Int) -> Span {
  claim every value: Int {
    if low <= value <= high { result.floor <= Int(weight) * value <= result.ceiling }
  }

  (at_low, at_high) = (points_for(weight, low), points_for(weight, high))
  if weight < 0 {
    Span { floor: at_high, ceiling: at_low }
  } else {
    Span { floor: at_low, ceiling: at_high }
  }
}

// The span of the codes from `first` to `last`.
pub inline fn span_of(codebook: Codebook, weight: Weight, first: Int, last: Int) -> Span {
  span_between(weight, codebook.lows.get(first), codebook.highs.get(last))
}

// Codes that share their top 6 bits share a deficit, since a table of 64 bytes fits in registers.
type Deficits = [u8; 64]

// One of these for each measure that's weighed.
data Mesh { exact: [i128; 64], rounded: Deficits = [0; 64] }

spec fn Mesh.is_rounded_down(self, shift: Int) -> Bool {
  shift < 0 or every top in 0..64 { @rounded[top] * (1 << shift) <= @exact[top] }
}

pub type Sieve {
  meshes: List<Mesh> = [],
  shift: Int = -1,  // The rounded deficits are in units of 2 to this power.
  sums: List<u8> = [],
  limit: u8 = 0,
}
  claim every mesh in @meshes { mesh.is_rounded_down(@shift) }

pub fn Sieve.new() -> Sieve {
  claim result.deficits().is_empty()

  Sieve {}
}

// For each measure, the deficit of each 4 codes.
pub spec fn Sieve.deficits(self) -> [[i128; 64]] { @meshes.map(mesh => mesh.exact) }

// No code's deficit is more than a value that has the code is below the `best` points.
pub spec fn are_deficits_fair(
  deficits: [i128; 64],
  codebook: Codebook,
  weight: Weight,
  best: Int,
) -> Bool {
  every code: u8, value: Int {
    if codebook.covers(code, value) and Int(weight) * value <= best {
      deficits[code / 4] <= best - Int(weight) * value
    }
  }
}

// How many entries it has begun on.
pub spec fn Sieve.size(self) -> Int {
  if @shift < 0 { -1 } else { @sums.size }
}

spec fn Sieve.unit(self) -> Int { 1 << max(@shift, 0) }

// What it has counted against an entry.
pub spec fn Sieve.counted(self, at: Int) -> Int { (@sums.get(at) else 0) * @unit() }

// It only drops an entry that it has counted this much against.
pub spec fn Sieve.too_much(self) -> Int { (@limit + 1) * @unit() }

pub fn Sieve.add_measure(edit self, codebook: Codebook, weight: Weight, best: i128) {
  claim @deficits().size == (old self).deficits().size + 1
  claim (old self).deficits().is_prefix_of(@deficits())
  claim if codebook.is_in_order() {
    are_deficits_fair(@deficits()[@deficits().size - 1], codebook, weight, best)
  }

  var exact = [i128(0); 64]
  for top in 0..64 {
    invariant every code: u8, value: Int {
      if codebook.is_in_order()
          and code / 4 < top
          and codebook.covers(code, value)
          and Int(weight) * value <= best {
        exact[code / 4] <= best - Int(weight) * value
      }
    }

    // A code's range may reach past the best value that a filter allows.
    exact[top] = max(best - span_of(codebook, weight, 4 * top, 4 * top + 3).ceiling, 0)
  }

  @meshes.push(Mesh { exact })
  @shift = -1
}

// Starts on `size` entries, each of which can afford deficits of `allowance` in all. The units only
// change with `scale`, which is at least that.
pub fn Sieve.begin(edit self, size: Size, allowance: i128, scale: i128) {
  require 0 <= allowance <= scale
  claim @deficits() == (old self).deficits() and @size() == size and @too_much() > allowance
  claim every at in 0..size { @counted(at) == 0 }

  var shift = max(@shift, 0)
  while scale >> shift >= 255 { shift += 1 }
  while shift > 0 and scale >> (shift - 1) < 255 { shift -= 1 }
  if shift != @shift {
    @shift = shift
    for edit mesh in @meshes { mesh.round_down(shift) }
  }

  @limit = u8(allowance >> shift)
  @sums.clear()
  @sums.grow_by(size, 0)
}

fn Mesh.round_down(edit self, shift: Int) {
  claim @exact == old @exact and @is_rounded_down(shift)

  for top in 0..64 { @rounded[top] = u8(min(@exact[top] >> shift, 255)) }
}

// Counts the entries' deficits in one measure.
pub fn Sieve.add_codes(edit self, measure: Int, codes: [u8]) {
  proved require @size() >= 0
  claim @deficits() == (old self).deficits() and 0 <= measure < @deficits().size
  claim @size() == (old self).size() == codes.size and @too_much() == (old self).too_much()
  claim every at, code in codes {
    @counted(at) <= (old self).counted(at) + @deficits()[measure][code / 4]
  }

  add_deficits(@meshes[measure].rounded, codes, edit @sums)
}

simd fn add_deficits(deficits: Deficits, codes: [u8], edit sums: [u8]) {
  require codes.size == sums.size
  claim every at, code in codes { sums[at] <= (old sums)[at] + deficits[code / 4] }

  for at in 0..codes.size { sums[at] = sums[at].saturating_add(deficits[codes[at] >> 2]) }
}

// Adds the positions of the entries that are left, which are counted from `first`.
pub simd fn Sieve.list_survivors(self, first: Int, edit survivors: List<Int>) {
  proved require @size() >= 0
  claim every at in 0..@size() { @counted(at) >= @too_much() or survivors.has(first + at) }
  claim every at in survivors { (old survivors).has(at) or first <= at < first + @size() }

  var at: Size = 0
  while at + 64 <= @sums.size {
    block = @sums[at..at + 64]
    var left = masks.bitmask_x64(lane => block[lane] <= @limit)
    while left != 0 {
      invariant every lane in 0..64 {
        @sums[at + lane] > @limit or has_bit(left, lane) or survivors.has(first + at + lane)
      }

      survivors.push(first + at + masks.first_set_bit(left))
      left = masks.clear_first_set_bit(left)
    }

    at += 64
  }

  for rest in at..@sums.size {
    if @sums[rest] <= @limit { survivors.push(first + rest) }
  }
}
