// Works out the parent's exact interest in every company, looking through the members that hold it.
import big { Integer }
import graph { Graph }
import ./equity { Equity }
import ./matrix
import ./register { CompanyId }
import ./trail { Trail }

// An interest for each company. They share a denominator, so they add up with no common factors to
// find, which would be slow in a long chain.
pub data Fractions { numerators: List<Integer>, denominator: Integer }

// `equities` has one for each company, and none may have more of its equity held than there is.
pub fn solve(equities: [Equity], parent: CompanyId) -> Fractions {
  // The smallest answer gives nothing to a company that the parent's equity doesn't lead to. The
  // rest have only one answer, so none of their matrices has a determinant of 0.
  trail = Trail.follow(equities, List.filled_by(equities.size, id => id == parent))
  circles = holders_first(equities, parent)
    .filter(circle => { circle[0] != parent and trail.has(circle[0]) })

  var denominator = Integer.from_int(1)
  for circle in circles {
    denominator = denominator.mul(matrix.determinant(factors(equities, circle)))
  }

  var numerators = List.filled(equities.size, Integer.from_int(0))
  numerators[parent] = denominator
  for circle in circles {
    // The circle's own numerators are still 0, so these sums have just what comes from outside it.
    var rows = factors(equities, circle)
    for at, id in circle { rows[at].push(passed_on(equities[id], numerators)) }
    for at, numerator in matrix.solve(rows) { numerators[circle[at]] = numerator }
  }

  Fractions { numerators, denominator }
}

// Splits the companies into circles that hold one another, each after those that hold its equity.
// Most are a single company.
fn holders_first(equities: [Equity], parent: CompanyId) -> List<List<Int>> {
  holders = Graph.filled_by(equities.size, (edit edges, id) => {
    if id == parent { return }
    for portion in equities[id].portions { edges.add(portion.holder) }
  })

  holders.strongly_connected_components().to_lists()
}

// A row for each of a circle's companies, with its equity, less what each of the others holds of
// it.
fn factors(equities: [Equity], circle: [Int]) -> List<List<Integer>> {
  circle.map(id => {
    equity = equities[id]
    circle.map(holder => {
      Integer.from_i128((if holder == id { equity.total } else { 0 }) - equity.held_by(holder))
    })
  })
}

// Each portion of a company's equity, times its holder's numerator.
fn passed_on(equity: Equity, numerators: [Integer]) -> Integer {
  var sum = Integer.from_int(0)
  for portion in equity.portions {
    sum = sum.add(numerators[portion.holder].mul(Integer.from_i128(portion.equity)))
  }

  sum
}
