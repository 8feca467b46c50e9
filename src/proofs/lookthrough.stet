// Lemmas to show that an answer which keeps to the parent's trail is the smallest that fits.
part of lookthrough

// The gaps between two answers fit the same sums, with a gap of 0 for the parent. So the largest
// gap can't be above 0, or it would have to run all the way back to the parent.
proof fn no_answer_is_smaller(
  equities: [Equity],
  parent: CompanyId,
  starts: [Bool],
  trail: Trail,
  answer: Fractions,
  other: Fractions,
) {
  require every equity in equities { equity.rest() >= 0 }
  require trail.is_from(equities, starts)
    and every id, is_start in starts { is_start == (id == parent) }
  require answer.fits(equities, parent) and answer.keeps_to(trail, equities.size)
  require other.fits(equities, parent)
  claim every id in 0..equities.size {
    answer.above(id) * other.below() <= other.above(id) * answer.below()
  }

  widest = widest_gap(answer, other, equities.size)
  if widest == 0 { return }
  prove every id, equity in equities {
    if id != parent {
      equity.total * gap(answer, other, id) == gap_passed_on(equity.portions, answer, other)
    }
  } by {
    gaps_add_up(equity.portions, answer, other)
  }

  prove every id in 0..equities.size { gap(answer, other, id) < widest } by {
    if trail.steps[id] is some(step) {
      gaps_are_narrower(equities, parent, starts, trail, answer, other, widest, step + 1)
    }
  }
}

spec fn gap(answer: Fractions, other: Fractions, id: Int) -> Int {
  answer.above(id) * other.below() - other.above(id) * answer.below()
}

spec fn widest_gap(answer: Fractions, other: Fractions, count: Int) -> Int {
  claim result >= 0 and every id in 0..count { gap(answer, other, id) <= result }
  claim result == 0 or any id in 0..count { gap(answer, other, id) == result }
  decreases count

  if count <= 0 { return 0 }
  max(widest_gap(answer, other, count - 1), gap(answer, other, count - 1))
}

spec fn gap_passed_on(portions: [Portion], answer: Fractions, other: Fractions) -> Int {
  portions.sum(portion => portion.equity * gap(answer, other, portion.holder))
}

proof fn gaps_add_up(portions: [Portion], answer: Fractions, other: Fractions) {
  claim gap_passed_on(portions, answer, other)
    == portions.sum(portion => portion.equity * answer.above(portion.holder)) * other.below()
      - portions.sum(portion => portion.equity * other.above(portion.holder)) * answer.below()
  decreases portions.size

  if portions.size > 0 { gaps_add_up(portions[..portions.size - 1], answer, other) }
}

proof fn gaps_are_narrower(
  equities: [Equity],
  parent: CompanyId,
  starts: [Bool],
  trail: Trail,
  answer: Fractions,
  other: Fractions,
  widest: Int,
  step: Int,
) {
  require step >= 0 and widest > 0 and gap(answer, other, parent) == 0
  require trail.is_from(equities, starts)
    and every id, is_start in starts { is_start == (id == parent) }
  require every id, equity in equities {
    equity.rest() >= 0
      and equity.portions.all(portion => gap(answer, other, portion.holder) <= widest)
      and (id == parent
        or equity.total * gap(answer, other, id) == gap_passed_on(equity.portions, answer, other))
  }

  claim every id: CompanyId {
    if trail.had_before(id, step) { gap(answer, other, id) < widest }
  }

  decreases step

  if step == 0 { return }
  gaps_are_narrower(equities, parent, starts, trail, answer, other, widest, step - 1)
  prove every id: CompanyId {
    if trail.had_before(id, step) and id != parent { gap(answer, other, id) < widest }
  } by {
    one_narrow_holder_is_enough(equities[id], answer, other, id, widest)
  }
}

proof fn one_narrow_holder_is_enough(
  equity: Equity,
  answer: Fractions,
  other: Fractions,
  id: Int,
  widest: Int,
) {
  require widest > 0 and equity.rest() >= 0
  require equity.total * gap(answer, other, id) == gap_passed_on(equity.portions, answer, other)
  require equity.portions.all(portion => gap(answer, other, portion.holder) <= widest)
  require equity.portions.any(portion => gap(answer, other, portion.holder) < widest)
  claim gap(answer, other, id) < widest

  passed_on_is_narrower(equity.portions, answer, other, widest)
}

proof fn passed_on_is_narrower(
  portions: [Portion],
  answer: Fractions,
  other: Fractions,
  widest: Int,
) {
  require portions.all(portion => gap(answer, other, portion.holder) <= widest)
  claim gap_passed_on(portions, answer, other) <= widest * portions.sum(portion => portion.equity)
  claim if portions.any(portion => gap(answer, other, portion.holder) < widest) {
    gap_passed_on(portions, answer, other) < widest * portions.sum(portion => portion.equity)
  }

  decreases portions.size

  if portions.size > 0 {
    passed_on_is_narrower(portions[..portions.size - 1], answer, other, widest)
  }
}
