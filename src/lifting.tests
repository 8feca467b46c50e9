import random

fn integers(numbers: [Int]) -> List<Integer> { numbers.map(number => Integer.from_int(number)) }

fn solved(square: [List<Int>], sums: [Int]) -> Text {
  solution = solve(square.map(row => integers(row)), integers(sums))
  "{solution.numerators.map(numerator => "{numerator}").join(" ")} over {solution.denominator}"
}

test "the unknowns share a denominator, even if the first needs only part of it" {
  expect solved([[7]], [-3]) == "-3 over 7"
  expect solved([[100, -20], [-70, 100]], [1, 0]) == "10 7 over 860"
  expect solved([[2, 0, 0], [0, 3, 0], [0, 0, 4]], [1, 1, 1]) == "6 4 3 over 12"
  expect solved([[2, -1], [-1, 2]], [0, 0]) == "0 0 over 1"
}

test "another base is found if a pivot is a multiple of the first" {
  square =
    each([[first_base, -1], [-1, 1]], [[1, -1], [-1, 1 + 3 * first_base]]).map(row => integers(row))
  expect Triangles(square).base < first_base
  expect fits(square, integers([5, 2]))
}

fn fits(square: [List<Integer>], sums: [Integer]) -> Bool {
  solution = solve(square, sums)
  for at, row in square {
    var sum = Integer.from_int(0)
    for column, factor in row { sum = sum.add(factor.mul(solution.numerators[column])) }
    if sum != sums[at].mul(solution.denominator) { return false }
  }

  solution.denominator.sign() > 0
}

// Returns a number of either sign, with up to this many factors of up to a million.
fn drawn(edit rng: random.Rng, factors: Int) -> Integer {
  var number = Integer.from_int(rng.below(7) - 3)
  for _ in 0..rng.below(factors + 1) { number = number.mul_int(1 + rng.below(1_000_000)) }
  number
}

test "the answer fits its equations, however sparse they are and however long their numbers" (
  seed: u64,
) {
  var rng = random.new(seed)
  size = 1 + rng.below(9)
  sparseness = 1 + rng.below(4)
  length = rng.below(6)
  square = List.filled_by(size, at => {
    var row = List.filled_by(size, _ => {
      if rng.below(sparseness) == 0 { drawn(edit rng, length) } else { Integer.from_int(0) }
    })

    // A diagonal that outweighs the rest of its row keeps every pivot from being 0.
    row[at] = total_size(row).add_int(1)
    row
  })

  common = drawn(edit rng, 9)
  expect fits(square, List.filled_by(size, _ => drawn(edit rng, 3 * length).mul(common)))
}
