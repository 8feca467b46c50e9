// Works out the parent's exact interest in every company, looking through the members that hold it.
import big { Integer }
import graph { Graph }
import ./equity { Equity, Portion }
import ./lifting
import ./matrix { Solution }
import ./register { CompanyId }
import ./trail { Trail, circles_stay_off, is_closed }

part proofs/lookthrough

// An interest for each company. They share a denominator, so they add up with no common factors to
// find, which would be slow in a long chain.
pub data Fractions { numerators: List<Integer>, denominator: Integer }

pub spec fn Fractions.above(self, id: Int) -> Int { @numerators.get(id)?.value() else 0 }
pub spec fn Fractions.below(self) -> Int { @denominator.value() }

// Whether the parent has all of itself, nothing is negative, and every other company's interest is
// the sum of each holder's fraction of its equity, times the interest in that holder.
pub spec fn Fractions.fits(self, equities: [Equity], parent: CompanyId) -> Bool {
  @numerators.size == equities.size
    and @below() > 0
    and @above(parent) == @below()
    and every id, equity in equities {
      @above(id) >= 0
        and (id == parent
          or equity.total * @above(id)
            == equity.portions.sum(portion => portion.equity * @above(portion.holder)))
    }
}

pub spec fn Fractions.is_smallest(self, equities: [Equity], parent: CompanyId) -> Bool {
  @fits(equities, parent) and every other: Fractions {
    if other.fits(equities, parent) {
      every id in 0..equities.size { @above(id) * other.below() <= other.above(id) * @below() }
    }
  }
}

// Whether it gives nothing to companies whose equity the group only holds through one another.
pub spec fn Fractions.skips_circles(self, equities: [Equity], parent: CompanyId) -> Bool {
  every circle: List<CompanyId> {
    if is_closed(circle, equities) and not circle.has(parent) {
      every id in circle { @above(id) == 0 }
    }
  }
}

// `equities` has one for each company.
pub fn solve(equities: [Equity], parent: CompanyId) -> Fractions {
  require parent < equities.size
  proved require every equity in equities { equity.rest() >= 0 }
  claim result.is_smallest(equities, parent) and result.skips_circles(equities, parent)

  // The smallest answer gives nothing to a company that the parent's equity doesn't lead to. The
  // rest have only one answer, so none of their matrices has a determinant of 0.
  starts = List.filled_by(equities.size, id => id == parent)
  trail = Trail.follow(equities, starts)
  answer = propose(equities, parent, trail)
  if not answer.passes_check(equities, parent, trail) { panic("the interests fit their sums") }
  prove every other: Fractions {
    if other.fits(equities, parent) {
      every id in 0..equities.size {
        answer.above(id) * other.below() <= other.above(id) * answer.below()
      }
    }
  } by {
    no_answer_is_smaller(equities, parent, starts, trail, answer, other)
  }

  prove every circle: List<CompanyId> {
    if is_closed(circle, equities) and not circle.has(parent) {
      every id in circle { not trail.has(id) }
    }
  } by {
    circles_stay_off(trail, equities, starts, circle)
  }

  answer
}

// The solvers aren't proved, so their answer is put back into every sum.
fn Fractions.passes_check(self, equities: [Equity], parent: CompanyId, trail: Trail) -> Bool {
  require parent < equities.size == @numerators.size
  claim if result { @fits(equities, parent) and @keeps_to(trail, equities.size) }

  if @denominator.sign() <= 0 or @numerators[parent] != @denominator { return false }
  for id, equity in equities {
    numerator = @numerators[id]
    if numerator.sign() < 0 or not (trail.has(id) or numerator.is_zero()) { return false }
    if id == parent { continue }
    if numerator.mul(Integer.from_i128(equity.total)) != passed_on(equity, @numerators) {
      return false
    }
  }

  true
}

spec fn Fractions.keeps_to(self, trail: Trail, count: Size) -> Bool {
  every id in 0..count { trail.has(id) or @above(id) == 0 }
}

// Solves one circle at a time. The parent has all of itself, so its numerator is the denominator.
fn propose(equities: [Equity], parent: CompanyId, trail: Trail) -> Fractions {
  circles = holders_first(equities, parent)
    .filter(members => members[0] != parent and trail.has(members[0]))
    .map(members => Circle(equities, members))

  var numerators = List.filled(equities.size, Integer.from_int(0))
  numerators[parent] = first_denominator(circles)
  for circle in circles {
    solution = circle.solve(equities, numerators)

    // If the circle's numerators aren't whole, everything so far is scaled until they are.
    if solution.denominator != Integer.from_int(1) {
      for edit numerator in numerators { numerator = numerator.mul(solution.denominator) }
    }

    for at, numerator in take solution.numerators { numerators[circle.members[at]] = numerator }
  }

  Fractions { denominator: numerators[parent], numerators }
}

// Starting from 1 would give the same interests, but a long chain would be slow to scale at every
// link. A circle needs no scaling if the denominator already has its determinant as a factor.
fn first_denominator(circles: [Circle]) -> Integer {
  var product = Integer.from_int(1)
  for circle in circles {
    if circle.determinant is some(determinant) { product = product.mul(determinant) }
  }

  product
}

// Companies that hold one another. `determinant` is none if they're too tangled to eliminate.
type Circle { members: List<Int>, square: List<List<Integer>>, determinant: Integer? }

fn Circle.new(equities: [Equity], members: [Int]) -> Circle {
  square = factors(equities, members)
  determinant: Integer? = if matrix.is_quick(square) { matrix.determinant(square) } else { none }
  Circle { members, square, determinant }
}

// Returns the members' numerators, given those of every company that holds them from outside.
fn Circle.solve(self, equities: [Equity], numerators: [Integer]) -> Solution {
  // The members' own numerators are still 0, so these sums have just what comes from outside.
  sums = @members.map(id => passed_on(equities[id], numerators))
  if @determinant is none { lifting.solve(@square, sums) } else { matrix.solve(@square, sums) }
}

// Splits the companies into circles that hold one another, each after those that hold its equity.
// Most are a single company.
fn holders_first(equities: [Equity], parent: CompanyId) -> List<List<Int>> {
  holders = Graph.filled_by(equities.size, (edit edges, id) => {
    if id == parent { return }
    for portion in equities[id].portions { edges.add(portion.holder) }
  })

  holders.strongly_connected_components().to_lists()
}

// A row for each of a circle's companies, with its equity, less what each of the others holds of
// it.
fn factors(equities: [Equity], circle: [Int]) -> List<List<Integer>> {
  circle.map(id => {
    equity = equities[id]
    circle.map(holder => {
      Integer.from_i128((if holder == id { equity.total } else { 0 }) - equity.held_by(holder))
    })
  })
}

// Each portion of a company's equity, times its holder's numerator.
fn passed_on(equity: Equity, numerators: [Integer]) -> Integer {
  claim result.value() == equity.portions.sum(
    portion => portion.equity * (numerators.get(portion.holder)?.value() else 0)
  )

  var sum = Integer.from_int(0)
  for portion in equity.portions {
    sum = sum.add(numerators[portion.holder].mul(Integer.from_i128(portion.equity)))
  }

  sum
}
