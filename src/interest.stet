// The parent's interest in each company on one day, or the reason why it can't be known.
import big { Integer }
import ./equity { Equity, equity_held, equity_on, portions_of }
import ./lookthrough { Fractions }
import ./period { Day }
import ./register { Company, CompanyId, ShareClass }
import ./standing { is_inside }
import ./survey { Survey }
import ./trail { Trail, is_closed }

part proofs/interest

// A percentage has four decimal places, so 100% is this many of the last.
pub const whole = 1_000_000
pub type Millionths = Int where 0 <= it <= whole

pub type Figures =
  | known(direct: Millionths, interest: Millionths)  // Both are rounded down.
  | overallocated
  | no_equity
  | depends_on(CompanyId)

// Whether a company's own rows leave its figures unknown.
spec fn is_at_fault(survey: Survey, id: CompanyId) -> Bool {
  company = survey.register.companies.get(id) else return false
  id != survey.parent
    and (has_excess(company, survey.day) or equity_on(company, id, survey.day) == 0)
}

spec fn has_excess(company: Company, day: Day) -> Bool {
  any class in company.classes {
    class.is_overallocated_on(day) and match class.issue_on(day) {
      some(issue) => issue.votes_per_share > 0 or issue.equity_per_share > 0
      none => true
    }
  }
}

// Whether the parent or another member holds some of a company's equity.
spec fn holds_equity(survey: Survey, holder: CompanyId, id: CompanyId) -> Bool {
  company = survey.register.companies.get(id) else return false
  id != survey.parent
    and holder != id
    and is_inside(survey.register, survey.parent, survey.day, holder)
    and equity_held(company, holder, survey.day) > 0
}

spec fn are_equities_for(equities: [Equity], survey: Survey) -> Bool {
  equities.size == survey.register.companies.size
    and every id, company in survey.register.companies {
      if id == survey.parent {
        equities[id] == Equity {}
      } else {
        equities[id].is_for(company, id, survey.group, survey.day)
      }
    }
}

// Takes the blank companies out of the sums.
spec fn without_blanks(equities: [Equity], blank: Trail) -> [Equity] {
  List.filled_by(equities.size, id => if blank.has(id) { Equity {} } else { equities[id] })
}

pub type Interests {
  pub readonly survey: read Survey,
  equities: List<Equity>,
  blank: Trail,  // These companies have a note in place of their figures.
  exact: Fractions,
}
  claim are_equities_for(@equities, @survey)
  claim @blank.is_from(@equities, List.filled_by(@equities.size, id => is_at_fault(@survey, id)))
  claim @exact.is_smallest(without_blanks(@equities, @blank), @survey.parent)
  claim @exact.skips_circles(without_blanks(@equities, @blank), @survey.parent)

pub fn Interests.new(survey: Survey) -> Interests {
  claim identical(result.survey, survey)

  companies = survey.register.companies

  // Shares held in the parent change nothing.
  equities = List.filled_by(companies.size, id => {
    if id == survey.parent {
      Equity {}
    } else {
      Equity(companies[id], id, survey.group, survey.day)
    }
  })

  blank = Trail.follow(equities, List.filled_by(companies.size, id => {
    id != survey.parent
      and (overallocates_votes_or_equity(companies[id], survey.day) or equities[id].total == 0)
  }))

  known = List.filled_by(companies.size, id => if blank.has(id) { Equity {} } else { equities[id] })
  prove known == without_blanks(equities, blank)
  Interests { survey, equities, blank, exact: lookthrough.solve(known, survey.parent) }
}

fn overallocates_votes_or_equity(company: Company, day: Day) -> Bool {
  claim result == has_excess(company, day)

  company.classes.any(class => class.is_overallocated_on(day) and not carries_nothing(class, day))
}

fn carries_nothing(class: ShareClass, day: Day) -> Bool {
  class.issue_on(day) is some(issue) and issue.votes_per_share == 0 and issue.equity_per_share == 0
}

pub fn Interests.figures(self, id: CompanyId) -> Figures {
  require id != @survey.parent and id < @survey.register.companies.size
  spec company = @survey.register.companies[id]
  spec total = equity_on(company, id, @survey.day)

  // The note is the first that applies.
  claim (result is :known(_, _)) == not @blank.has(id)
  claim (result is :overallocated) == has_excess(company, @survey.day)
  claim (result is :no_equity) == (total == 0 and not has_excess(company, @survey.day))
  claim if result is :depends_on(first) {
    holds_equity(@survey, first, id) and @blank.has(first) and every earlier in 0..first {
      not (holds_equity(@survey, earlier, id) and @blank.has(earlier))
    }
  }

  claim if result is :known(direct, interest) {
    parents_part = equity_held(company, @survey.parent, @survey.day)
    is_rounded_down(interest, @exact.above(id), @exact.below())
      and (not @survey.group.has(@survey.parent) or is_rounded_down(direct, parents_part, total))
  }

  equity = @equities[id]
  if overallocates_votes_or_equity(@survey.register.companies[id], @survey.day) {
    return :overallocated
  }

  if equity.total == 0 { return :no_equity }
  proof holders_have_portions(self, id)
  holders = equity.portions.map(portion => portion.holder)
  prove every holder: CompanyId { holders.has(holder) == holds_equity(@survey, holder, id) }
  if holders.filter(holder => @blank.has(holder)).min() is some(first) { return :depends_on(first) }

  held = equity.held_by(@survey.parent)
  direct = round_down(Integer.from_i128(held), Integer.from_i128(equity.total))
  :known(direct, round_down(@exact.numerators[id], @exact.denominator))
}

spec fn is_rounded_down(millionths: Int, part: Int, total: Int) -> Bool {
  millionths * total <= part * 1_000_000 < (millionths + 1) * total
}

fn round_down(part: Integer, total: Integer) -> Millionths {
  require total.sign() > 0
  claim is_rounded_down(result, part.value(), total.value())

  division = part.mul_int(whole).div_rem_floor(total) else panic("a total isn't 0")
  division.quotient.to_int() else panic("a part is no more than its total")
}

spec fn is_listed(survey: Survey, id: CompanyId) -> Bool {
  company = survey.register.companies.get(id) else return false
  id != survey.parent
    and company.exists_on(survey.day)
    and any class in company.classes, holding in class.holdings {
      holding.is_held_on(survey.day)
        and holding.holder != id
        and (holding.holder == survey.parent
          or is_inside(survey.register, survey.parent, survey.day, holding.holder)
          or is_inside(survey.register, survey.parent, survey.day, holding.voter_on(survey.day)))
    }
}

// Returns the companies that get a line of the report.
pub fn listed(survey: Survey) -> List<CompanyId> {
  claim every id: CompanyId { result.has(id) == is_listed(survey, id) }
  claim result.sorted((a, b) => a < b)

  var ids = List<CompanyId>()
  for id, company in survey.register.companies {
    if id == survey.parent or not company.exists_on(survey.day) { continue }
    if not survey.group_rows(id).is_empty() { ids.push(id) }
  }

  ids
}
