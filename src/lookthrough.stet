// Works out the parent's exact interest in every company, looking through the members that hold it.
import big { Integer }
import graph { Graph }
import ./equity { Equity, Portion }
import ./lifting
import ./matrix
import ./register { CompanyId }
import ./trail { Trail, circles_stay_off, is_closed }

part proofs/lookthrough

// An interest for each company. They share a denominator, so they add up with no common factors to
// find, which would be slow in a long chain.
pub data Fractions { numerators: List<Integer>, denominator: Integer }

pub spec fn Fractions.above(self, id: Int) -> Int { @numerators.get(id)?.value() else 0 }
pub spec fn Fractions.below(self) -> Int { @denominator.value() }

// Whether the parent has all of itself, nothing is negative, and every other company's interest is
// the sum of each holder's fraction of its equity, times the interest in that holder.
pub spec fn Fractions.fits(self, equities: [Equity], parent: CompanyId) -> Bool {
  @numerators.size == equities.size
    and @below() > 0
    and @above(parent) == @below()
    and every id, equity in equities {
      @above(id) >= 0
        and (id == parent
          or equity.total * @above(id)
            == equity.portions.sum(portion => portion.equity * @above(portion.holder)))
    }
}

pub spec fn Fractions.is_smallest(self, equities: [Equity], parent: CompanyId) -> Bool {
  @fits(equities, parent) and every other: Fractions {
    if other.fits(equities, parent) {
      every id in 0..equities.size { @above(id) * other.below() <= other.above(id) * @below() }
    }
  }
}

// Whether it gives nothing to companies whose equity the group only holds through one another.
pub spec fn Fractions.skips_circles(self, equities: [Equity], parent: CompanyId) -> Bool {
  every circle: List<CompanyId> {
    if is_closed(circle, equities) and not circle.has(parent) {
      every id in circle { @above(id) == 0 }
    }
  }
}

// `equities` has one for each company.
pub fn solve(equities: [Equity], parent: CompanyId) -> Fractions {
  require parent < equities.size
  proved require every equity in equities { equity.rest() >= 0 }
  claim result.is_smallest(equities, parent) and result.skips_circles(equities, parent)

  // The smallest answer gives nothing to a company that the parent's equity doesn't lead to. The
  // rest have only one answer, so none of their matrices has a determinant of 0.
  starts = List.filled_by(equities.size, id => id == parent)
  trail = Trail.follow(equities, starts)
  answer = propose(equities, parent, trail)
  if not answer.passes_check(equities, parent, trail) { panic("the interests fit their sums") }
  prove every other: Fractions {
    if other.fits(equities, parent) {
      every id in 0..equities.size {
        answer.above(id) * other.below() <= other.above(id) * answer.below()
      }
    }
  } by {
    no_answer_is_smaller(equities, parent, starts, trail, answer, other)
  }

  prove every circle: List<CompanyId> {
    if is_closed(circle, equities) and not circle.has(parent) {
      every id in circle { not trail.has(id) }
    }
  } by {
    circles_stay_off(trail, equities, starts, circle)
  }

  answer
}

// The elimination isn't proved, so its answer is put back into every sum.
fn Fractions.passes_check(self, equities: [Equity], parent: CompanyId, trail: Trail) -> Bool {
  require parent < equities.size == @numerators.size
  claim if result { @fits(equities, parent) and @keeps_to(trail, equities.size) }

  if @denominator.sign() <= 0 or @numerators[parent] != @denominator { return false }
  for id, equity in equities {
    numerator = @numerators[id]
    if numerator.sign() < 0 or not (trail.has(id) or numerator.is_zero()) { return false }
    if id == parent { continue }
    if numerator.mul(Integer.from_i128(equity.total)) != passed_on(equity, @numerators) {
      return false
    }
  }

  true
}

spec fn Fractions.keeps_to(self, trail: Trail, count: Size) -> Bool {
  every id in 0..count { trail.has(id) or @above(id) == 0 }
}

fn propose(equities: [Equity], parent: CompanyId, trail: Trail) -> Fractions {
  circles =
    holders_first(equities, parent).filter(circle => circle[0] != parent and trail.has(circle[0]))

  // Starting from a multiple of a circle's determinant keeps its numerators whole. If that would be
  // slow to find, the circle is solved by lifting, and everything so far is scaled to suit.
  is_quick = circles.map(circle => matrix.is_quick(factors(equities, circle)))
  var denominator = Integer.from_int(1)
  for at, circle in circles {
    if is_quick[at] {
      denominator = denominator.mul(matrix.determinant(factors(equities, circle)))
    }
  }

  var numerators = List.filled(equities.size, Integer.from_int(0))
  numerators[parent] = denominator
  for position, circle in circles {
    // The circle's own numerators are still 0, so these sums have just what comes from outside it.
    sums = circle.map(id => passed_on(equities[id], numerators))
    var rows = factors(equities, circle)
    found = if is_quick[position] {
      for at, sum in sums { rows[at].push(sum) }
      matrix.solve(rows)
    } else {
      solution = lifting.solve(rows, sums)
      for edit numerator in numerators { numerator = numerator.mul(solution.denominator) }
      solution.numerators
    }

    for at, numerator in found { numerators[circle[at]] = numerator }
  }

  Fractions { denominator: numerators[parent], numerators }
}

// Splits the companies into circles that hold one another, each after those that hold its equity.
// Most are a single company.
fn holders_first(equities: [Equity], parent: CompanyId) -> List<List<Int>> {
  holders = Graph.filled_by(equities.size, (edit edges, id) => {
    if id == parent { return }
    for portion in equities[id].portions { edges.add(portion.holder) }
  })

  holders.strongly_connected_components().to_lists()
}

// A row for each of a circle's companies, with its equity, less what each of the others holds of
// it.
fn factors(equities: [Equity], circle: [Int]) -> List<List<Integer>> {
  circle.map(id => {
    equity = equities[id]
    circle.map(holder => {
      Integer.from_i128((if holder == id { equity.total } else { 0 }) - equity.held_by(holder))
    })
  })
}

// Each portion of a company's equity, times its holder's numerator.
fn passed_on(equity: Equity, numerators: [Integer]) -> Integer {
  claim result.value() == equity.portions.sum(
    portion => portion.equity * (numerators.get(portion.holder)?.value() else 0)
  )

  var sum = Integer.from_int(0)
  for portion in equity.portions {
    sum = sum.add(numerators[portion.holder].mul(Integer.from_i128(portion.equity)))
  }

  sum
}
