// Solves linear equations exactly, by Dixon's lifting. They're eliminated just once, modulo a
// number that fits in a word, and that gives the answer a digit at a time, with that number as the
// base. So the elimination never meets the long numbers that make matrix.stet slow on a large
// tangle.
//
// No rows are swapped, so no square at a matrix's top left may have a determinant of 0.
import big { Integer }
import ./matrix { Solution }

// This is a prime. It's small enough that an i128 holds the sum of a row's products of two digits.
const first_base = 1_125_899_906_842_597

// Each row has a factor for each unknown, and they add up to its item in `sums`. The denominator is
// above 0.
pub fn solve(square: [List<Integer>], sums: [Integer]) -> Solution {
  // The work grows with the square of the sums' length, and they often have most of it in common.
  var common = big.Nat.zero()
  for sum in sums { common = common.gcd(sum.magnitude) }
  scale = if common.is_zero() { Integer.from_int(1) } else { common.to_integer() }
  reduced = sums.map(sum => divide(sum, scale).quotient)

  // By Cramer's rule, no denominator is above the first of these, and no numerator above the
  // second.
  var largest_denominator = Integer.from_int(1)
  for row in square {
    largest_denominator = largest_denominator.mul(total_size(row))
  }

  largest_numerator = largest_denominator.mul(total_size(reduced))

  // No two such fractions are alike modulo anything larger than this.
  enough = largest_numerator.mul(largest_denominator).mul_int(2)
  (unknowns, modulus) = lift(square, reduced, enough)

  // Once the first unknown has given its denominator, the others have little to add to it.
  var numerators = List<Integer>(), denominator = Integer.from_int(1)
  for unknown in unknowns {
    (above, below) = as_fraction(unknown.mul(denominator), modulus, largest_numerator)
    if below != Integer.from_int(1) {
      for edit numerator in numerators { numerator = numerator.mul(below) }
      denominator = denominator.mul(below)
    }

    numerators.push(above)
  }

  Solution { numerators: numerators.map(numerator => numerator.mul(scale)), denominator }
}

fn total_size(numbers: [Integer]) -> Integer {
  var total = Integer.from_int(0)
  for number in numbers { total = total.add(number.abs()) }
  total
}

// Returns the unknowns modulo a number that's above `enough`, and that number.
fn lift(
  square: [List<Integer>],
  take rests: List<Integer>,
  enough: Integer,
) -> (List<Integer>, Integer) {
  triangles = Triangles(square)
  base = Integer.from_int(triangles.base)
  columns =
    square.map(row => List.filled_by(row.size, at => at).filter(at => not row[at].is_zero()))
  var unknowns = List.filled(square.size, Integer.from_int(0)), place = Integer.from_int(1)
  while place.compare(enough) <= 0 {
    // The digits are those that clear the last digit of each sum, which then moves down a place.
    parts = rests.map(rest => divide(rest, base))
    digits = triangles.solve(parts.map(part => as_digit(part.remainder)))
    for at, part in parts {
      var carried = copy part.remainder
      for column in columns[at] {
        carried = carried.sub(square[at][column].mul_int(digits[column]))
      }

      rests[at] = part.quotient.add(divide(carried, base).quotient)
      unknowns[at] = unknowns[at].add(place.mul_int(digits[at]))
    }

    place = place.mul(base)
  }

  (unknowns, place)
}

// A cell that isn't 0.
data Cell { column: Size, digit: Int }

// A row after the elimination. `lower` has how much of each earlier row was taken from it, and
// `upper` has what's left of it beyond the diagonal.
data Row { lower: List<Cell>, pivots_inverse: Int, upper: List<Cell> }

// A matrix that's been eliminated modulo `base`.
type Triangles { base: Int, rows: List<Row> }

// Any base will do, unless it has a factor in common with a pivot.
fn Triangles.new(square: [List<Integer>]) -> Triangles {
  var base = first_base
  loop {
    if eliminate(square, base) is some(rows) { return Triangles { base, rows } }
    base -= 2
  }
}

// Returns none if a pivot has no inverse.
fn eliminate(square: [List<Integer>], base: Int) -> List<Row>? {
  modulus = Integer.from_int(base)
  var rows = List<Row>()
  for at, given in square {
    var cells = given.map(cell => i128(as_digit(divide(cell, modulus).remainder)))
    var lower = List<Cell>(), upper = List<Cell>()
    for column, above in rows {
      digit = modulo(i128(modulo(cells[column], base)) * above.pivots_inverse, base)
      if digit == 0 { continue }
      lower.push(Cell { column, digit })
      for cell in above.upper { cells[cell.column] -= i128(digit) * cell.digit }
    }

    for column in at + 1..cells.size {
      digit = modulo(cells[column], base)
      if digit != 0 { upper.push(Cell { column, digit }) }
    }

    rows.push(Row { lower, pivots_inverse: try inverse(modulo(cells[at], base), base), upper })
  }

  rows
}

fn Triangles.solve(self, take digits: List<Int>) -> List<Int> {
  for at, row in @rows {
    digits[at] = modulo(digits[at] - weighed(row.lower, digits), @base)
  }

  for at, row in reverse @rows {
    rest = modulo(digits[at] - weighed(row.upper, digits), @base)
    digits[at] = modulo(i128(rest) * row.pivots_inverse, @base)
  }

  digits
}

fn weighed(cells: [Cell], digits: [Int]) -> i128 {
  cells.sum(cell => i128(cell.digit) * digits[cell.column])
}

// If a digit has an inverse, then it's the same as 1 over that.
fn inverse(digit: Int, base: Int) -> Int? {
  (above, below) = as_fraction(Integer.from_int(digit), Integer.from_int(base), Integer.from_int(1))
  if above.is_zero() { none } else { modulo(as_digit(below) * above.sign(), base) }
}

// Returns a fraction that's the same as `number` modulo `modulus`, by running Euclid's algorithm
// until its numerator is small enough. Its denominator is above 0.
fn as_fraction(
  number: Integer,
  modulus: Integer,
  largest_numerator: Integer,
) -> (Integer, Integer) {
  var above = divide(number, modulus).remainder, below = Integer.from_int(1)
  var last_above = copy modulus, last_below = Integer.from_int(0)
  while above.compare(largest_numerator) > 0 {
    step = divide(last_above, above)
    next_below = last_below.sub(step.quotient.mul(below))
    last_above = replace(edit above, step.remainder)
    last_below = replace(edit below, next_below)
  }

  (above.mul_int(below.sign()), below.abs())
}

fn modulo(number: i128, base: Int) -> Int { Int(number.floor_mod(base)) }
fn as_digit(number: Integer) -> Int { number.to_int() else panic("it's no more than the base") }

fn divide(number: Integer, divisor: Integer) -> big.Division {
  number.div_rem_floor(divisor) else panic("no divisor is 0")
}
