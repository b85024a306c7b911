import random
import ./packed { Packed }
import ./samples { any_numbers }
import ./sketch { Sketch }

// Sifts the rows of some columns once for each allowance.
fn sift(columns: [List<Int>], weights: [Weight], allowances: [i128]) -> List<List<Int>> {
  sketches = columns.map(values => Sketch.of(Packed.of_list(values)))
  var sieve = Sieve.new()
  for at, sketch in sketches {
    best = span_of(sketch.codebook, weights[at], 0, 255).ceiling
    sieve.add_measure(sketch.codebook, weights[at], best)
  }

  allowances.map(allowance => {
    sieve.begin(columns[0].size, allowance, allowance)
    for at, sketch in sketches { sieve.add_codes(at, sketch.codes) }
    var survivors = List<Int>()
    sieve.list_survivors(0, edit survivors)
    survivors
  })
}

test "a row that can afford its true deficits always survives" (seed: u64) {
  var rng = random.new(seed)
  size = 1 + rng.below(200)
  columns = List.filled_by(1 + rng.below(3), _ => any_numbers(edit rng, size))
  weights = columns.map(_ => [Weight(1), -1, 37, i32.min_value(), i32.max_value()][rng.below(5)])
  var deficits = List.filled(size, i128(0))
  for at, values in columns {
    points = values.map(value => i128(weights[at]) * value)
    best = points.max() else panic("there's a row")
    for row, edit deficit in deficits { deficit += best - points[row] }
  }

  allowances = List.filled_by(5, _ => deficits[rng.below(size)])
  for at, survivors in sift(columns, weights, allowances) {
    for row, deficit in deficits { expect deficit > allowances[at] or survivors.has(row) }
  }
}

test "the rows that are well behind are dropped" {
  values = List.filled_by(150, row => row % 50)
  expect sift([values], [10], [9]) == [[49, 99, 149]]
  expect sift([values], [-10], [10]) == [[0, 1, 50, 51, 100, 101]]
}
