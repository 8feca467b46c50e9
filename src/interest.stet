// The parent's interest in each company on one day, or the reason why it can't be known.
import big { Integer }
import ./equity { Equity, is_group_holding }
import ./lookthrough { Fractions }
import ./period { Day }
import ./register { Company, CompanyId, ShareClass }
import ./survey { Survey }
import ./trail { Trail }

// A percentage has four decimal places, so 100% is this many of the last.
pub const whole = 1_000_000
pub type Millionths = Int where 0 <= it <= whole

pub type Figures =
  | known(direct: Millionths, interest: Millionths)  // Both are rounded down.
  | overallocated
  | no_equity
  | depends_on(CompanyId)

pub type Interests {
  pub readonly survey: read Survey,
  equities: List<Equity>,
  blank: Trail,
  exact: Fractions,
}

pub fn Interests.new(survey: Survey) -> Interests {
  companies = survey.register.companies

  // Shares held in the parent change nothing.
  equities = List.filled_by(companies.size, id => {
    if id == survey.parent {
      Equity {}
    } else {
      Equity(companies[id], id, survey.group, survey.day)
    }
  })

  blank = Trail.follow(equities, List.filled_by(companies.size, id => {
    id != survey.parent and (is_overallocated(companies[id], survey.day) or equities[id].total == 0)
  }))

  known = List.filled_by(companies.size, id => if blank.has(id) { Equity {} } else { equities[id] })
  Interests { survey, equities, blank, exact: lookthrough.solve(known, survey.parent) }
}

fn is_overallocated(company: Company, day: Day) -> Bool {
  company.classes.any(class => class.is_overallocated_on(day) and not carries_nothing(class, day))
}

fn carries_nothing(class: ShareClass, day: Day) -> Bool {
  class.issue_on(day) is some(issue) and issue.votes_per_share == 0 and issue.equity_per_share == 0
}

pub fn Interests.figures(self, id: CompanyId) -> Figures {
  require id != @survey.parent

  equity = @equities[id]
  if is_overallocated(@survey.register.companies[id], @survey.day) { return :overallocated }
  if equity.total == 0 { return :no_equity }
  holders = equity.portions.map(portion => portion.holder)
  if holders.filter(holder => @blank.has(holder)).min() is some(first) { return :depends_on(first) }

  held = equity.held_by(@survey.parent)
  direct = round_down(Integer.from_i128(held), Integer.from_i128(equity.total))
  :known(direct, round_down(@exact.numerators[id], @exact.denominator))
}

fn round_down(part: Integer, total: Integer) -> Millionths {
  division = part.mul_int(whole).div_rem_floor(total) else panic("a total isn't 0")
  division.quotient.to_int() else panic("a part is no more than its total")
}

// Returns the companies that exist, other than the parent, and in which the group holds shares.
pub fn listed(survey: Survey) -> List<CompanyId> {
  var ids = List<CompanyId>()
  for id, company in survey.register.companies {
    if id == survey.parent or not company.exists_on(survey.day) { continue }
    if not group_rows(survey, id).is_empty() { ids.push(id) }
  }

  ids
}

// Returns the rows of the day's holdings in a company by the parent and other members, ascending.
pub fn group_rows(survey: Survey, id: CompanyId) -> List<Int> {
  survey.register.companies[id].classes
    .flat_map(class => class.holdings)
    .filter(holding => is_group_holding(holding, survey.group, id, survey.day))
    .map(holding => holding.row)
    .sorted()
}
