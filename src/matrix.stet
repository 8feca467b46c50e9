// Solves linear equations exactly, in whole numbers, by Bareiss's elimination.
//
// No rows are swapped, so no square at a matrix's top left may have a determinant of 0.
import big { Integer }

pub data Solution { numerators: List<Integer>, denominator: Integer }

// This is a little more than a circle of 40 needs if they all hold one another.
const slight_work_per_row = 100_000

// Whether the elimination would take little time, or less than lifting.stet would. It fills in
// cells that were 0, and each step makes them longer, so changing one costs about the square of the
// number of steps so far. Lifting costs a few times the square of the size, for each row.
pub fn is_quick(square: [List<Integer>]) -> Bool {
  allowed = square.size * max(slight_work_per_row, square.size * square.size)
  var filled = square.map(row => row.map(cell => not cell.is_zero())), work = 0
  for step in 0..filled.size {
    for below in step + 1..filled.size {
      if not filled[below][step] { continue }
      for column in step + 1..filled.size {
        if filled[step][column] { filled[below][column] = true }
        if filled[below][column] { work += (step + 1) * (step + 1) }
      }

      if work > allowed { return false }
    }
  }

  true
}

pub fn determinant(take square: List<List<Integer>>) -> Integer { eliminate(edit square) }

// Each row has a factor for each unknown, and they add up to its item in `sums`. The denominator is
// 1 if the unknowns are whole, and otherwise the determinant.
pub fn solve(square: [List<Integer>], sums: [Integer]) -> Solution {
  var rows = List.filled_by(square.size, at => square[at] + [sums[at]])
  last_pivot = eliminate(edit rows)
  if substitute(rows) is some(numerators) {
    return Solution { numerators, denominator: Integer.from_int(1) }
  }

  for edit row in rows { row[square.size] = row[square.size].mul(last_pivot) }
  numerators = substitute(rows) else panic("the determinant is a denominator of every unknown")
  Solution { numerators, denominator: last_pivot }
}

// Works up through triangular rows that each end with their sum. Returns none if an unknown isn't
// whole.
fn substitute(rows: [List<Integer>]) -> List<Integer>? {
  size = rows.size
  var unknowns = List.filled(size, Integer.from_int(0))
  for at, row in reverse rows {
    var rest = copy row[size]
    for column in at + 1..size {
      if not row[column].is_zero() { rest = rest.sub(row[column].mul(unknowns[column])) }
    }

    unknowns[at] = try whole_quotient(rest, row[at])
  }

  unknowns
}

// Makes the rows triangular, and returns the determinant. What's left below the diagonal means
// nothing.
fn eliminate(edit rows: [List<Integer>]) -> Integer {
  // The textbook scales every row at every step. To keep a sparse matrix quick, a row is left alone
  // until it's needed, and `scales` has the pivot of the last step that changed it.
  var pivot = Integer.from_int(1)
  var scales = List.filled(rows.size, pivot)
  for step in 0..rows.size {
    if scales[step] != pivot {
      for edit cell in rows[step][step..] { cell = divide_exactly(cell.mul(pivot), scales[step]) }
    }

    above = copy rows[step]
    pivot = above[step]
    for below in step + 1..rows.size {
      edit row = rows[below]
      if row[step].is_zero() { continue }
      for column in step + 1..row.size {
        crossed = row[column].mul(pivot).sub(row[step].mul(above[column]))
        row[column] = divide_exactly(crossed, scales[below])
      }

      scales[below] = pivot
    }
  }

  pivot
}

fn whole_quotient(number: Integer, divisor: Integer) -> Integer? {
  division = number.div_rem_floor(divisor) else panic("no pivot is 0")
  if division.remainder.is_zero() { division.quotient } else { none }
}

fn divide_exactly(number: Integer, divisor: Integer) -> Integer {
  whole_quotient(number, divisor) else panic("each division comes out whole")
}
