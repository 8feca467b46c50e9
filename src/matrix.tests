import random

fn numbers(cells: [Int]) -> List<Integer> { cells.map(cell => Integer.from_int(cell)) }
fn integers(rows: [List<Int>]) -> List<List<Integer>> { rows.map(row => numbers(row)) }

test "the determinant counts the rows that no step changes" {
  expect determinant(integers([[7]])) == Integer.from_int(7)
  expect determinant(integers([[100, -20], [-70, 100]])) == Integer.from_int(8600)
  expect determinant(integers([[2, 0, -1], [0, 3, 0], [-1, 0, 5]])) == Integer.from_int(27)
}

test "equations that were made from an answer give it back, however sparse they are" (seed: u64) {
  var rng = random.new(seed)
  size = 1 + rng.below(9)
  sparseness = 1 + rng.below(4)
  unknowns = List.filled_by(size, _ => rng.below(2000) - 1000)
  square = List.filled_by(size, at => {
    var row = List.filled_by(size, _ => {
      if rng.below(sparseness) == 0 { -rng.below(1_000_000_000_000) } else { 0 }
    })

    row[at] = 1 + rng.below(3) - row.sum()
    row
  })

  sums = square.map(row => List.filled_by(size, at => row[at] * unknowns[at]).sum())
  expect solve(integers(square), numbers(sums))
    == Solution { numerators: numbers(unknowns), denominator: Integer.from_int(1) }
}

test "if any unknown isn't whole, they're all put over the determinant" {
  expect solve(integers([[100, -20], [-70, 100]]), numbers([1, 0]))
    == Solution { numerators: numbers([100, 70]), denominator: Integer.from_int(8600) }
  expect solve(integers([[2, 0], [0, 3]]), numbers([1, 3]))
    == Solution { numerators: numbers([3, 6]), denominator: Integer.from_int(6) }
}

// Each row has a cell this many steps on from the diagonal, for each of `steps`.
fn circle(size: Size, steps: [Int]) -> List<List<Integer>> {
  var square = List.filled(size, List.filled(size, 0))
  for at in 0..size {
    for step in steps { square[at][(at + step) % size] = 1 }
  }

  integers(square)
}

test "a small circle or a plain ring is quick, but not a large tangle" {
  expect is_quick(circle(40, List.filled_by(40, step => step)))
  expect is_quick(circle(600, [0, 1]))
  expect not is_quick(circle(50, List.filled_by(50, step => step)))
  expect not is_quick(circle(500, [0, 1, 7, 31, 101, 211]))
}
