import random

fn integers(rows: [List<Int>]) -> List<List<Integer>> {
  rows.map(row => row.map(cell => Integer.from_int(cell)))
}

test "the determinant counts the rows that no step changes" {
  expect determinant(integers([[7]])) == Integer.from_int(7)
  expect determinant(integers([[100, -20], [-70, 100]])) == Integer.from_int(8600)
  expect determinant(integers([[2, 0, -1], [0, 3, 0], [-1, 0, 5]])) == Integer.from_int(27)
}

test "equations that were made from an answer give it back, however sparse they are" (seed: u64) {
  var rng = random.new(seed)
  size = 1 + rng.below(9)
  sparseness = 1 + rng.below(4)
  unknowns = List.filled_by(size, _ => rng.below(2000) - 1000)
  rows = List.filled_by(size, at => {
    var row = List.filled_by(size, _ => {
      if rng.below(sparseness) == 0 { -rng.below(1_000_000_000_000) } else { 0 }
    })

    row[at] = 1 + rng.below(3) - row.sum()
    var sum = 0
    for column, factor in row { sum += factor * unknowns[column] }
    row + [sum]
  })

  expect solve(integers(rows)) == unknowns.map(unknown => Integer.from_int(unknown))
}
