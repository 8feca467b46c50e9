// How much equity one company has on one day, and who in the group holds it.
import ./ballot { shares_held }
import ./control { Group }
import ./period { Day }
import ./register { Company, CompanyId, Holding, ShareClass }

// What one row of holdings.csv is worth.
pub data Portion { holder: CompanyId, equity: i128 } where equity > 0

// `portions` are held by the parent and other members. Shares without equity are left out.
pub data Equity { total: i128 = 0, portions: List<Portion> = [] }

spec fn class_equity(class: ShareClass, issuer: CompanyId, day: Day) -> Int {
  issue = class.issue_on(day) else return 0
  (issue.shares - shares_held(class.holdings, issuer, day)) * issue.equity_per_share
}

spec fn class_equity_held(class: ShareClass, holder: CompanyId, day: Day) -> Int {
  issue = class.issue_on(day) else return 0
  shares_held(class.holdings, holder, day) * issue.equity_per_share
}

// A company's equity on a day, according to the register.
pub spec fn equity_on(company: Company, id: CompanyId, day: Day) -> Int {
  company.classes.sum(class => class_equity(class, id, day))
}

// How much of it is in one holder's name.
pub spec fn equity_held(company: Company, holder: CompanyId, day: Day) -> Int {
  company.classes.sum(class => class_equity_held(class, holder, day))
}

pub spec fn portions_of(portions: [Portion], holder: CompanyId) -> Int {
  portions.sum(portion => if portion.holder == holder { portion.equity } else { 0 })
}

pub spec fn Equity.is_for(self, company: Company, id: CompanyId, group: Group, day: Day) -> Bool {
  @total == equity_on(company, id, day) and every holder: CompanyId {
    portions_of(@portions, holder)
      == if holder != id and group.has(holder) { equity_held(company, holder, day) } else { 0 }
  }
}

// How much of the equity the group doesn't hold.
pub spec fn Equity.rest(self) -> Int { @total - @portions.sum(portion => portion.equity) }

// Whether no more of a class's equity is held than there is.
pub spec fn is_covered(class: ShareClass, day: Day) -> Bool {
  issue = class.issue_on(day) else return true
  issue.equity_per_share == 0 or shares_allocated(class.holdings, day) <= issue.shares
}

spec fn shares_allocated(holdings: [Holding], day: Day) -> Int {
  holdings.sum(holding => if holding.period.covers(day) { holding.shares } else { 0 })
}

// Whether this is one of a day's holdings in a company by the parent or another member.
fn is_group_holding(holding: Holding, group: Group, issuer: CompanyId, day: Day) -> Bool {
  holding.is_held_on(day) and holding.holder != issuer and group.has(holding.holder)
}

pub fn Equity.new(company: Company, id: CompanyId, group: Group, day: Day) -> Equity {
  claim result.is_for(company, id, group, day)
  claim if company.classes.all(class => is_covered(class, day)) { result.rest() >= 0 }

  var equity = Equity {}
  for class in company.classes { equity.add_class(class, id, group, day) }

  equity
}

fn Equity.add_class(edit self, class: ShareClass, issuer: CompanyId, group: Group, day: Day) {
  claim @total == old @total + class_equity(class, issuer, day)
  claim every holder: CompanyId {
    held = if holder != issuer and group.has(holder) {
      class_equity_held(class, holder, day)
    } else {
      0
    }

    portions_of(@portions, holder) == portions_of(old @portions, holder) + held
  }

  claim if is_covered(class, day) { @rest() >= (old self).rest() }

  issue = class.issue_on(day) else return
  if issue.equity_per_share == 0 { return }

  @total += i128(issue.shares) * issue.equity_per_share
  for done, holding in class.holdings {
    invariant every holder: CompanyId {
      shares = if holder != issuer and group.has(holder) {
        shares_held(class.holdings[..done], holder, day)
      } else {
        0
      }

      portions_of(@portions, holder)
        == portions_of(old @portions, holder) + shares * issue.equity_per_share
    }

    invariant @rest()
      >= (old self).rest()
        + (issue.shares - shares_allocated(class.holdings[..done], day)) * issue.equity_per_share

    equity = i128(holding.shares) * issue.equity_per_share
    if is_group_holding(holding, group, issuer, day) {
      @portions.push(Portion { holder: holding.holder, equity })
    } else if holding.holder == issuer and holding.is_held_on(day) {
      @total -= equity
    }
  }
}

pub fn Equity.held_by(self, holder: CompanyId) -> i128 {
  claim result == portions_of(@portions, holder)

  @portions.sum(portion => if portion.holder == holder { portion.equity } else { 0 })
}

pub proof fn agreements_move_no_equity(
  company: Company,
  other: Company,
  id: CompanyId,
  holder: CompanyId,
  day: Day,
) {
  require company.is_same_but_for_agreements(other)
  claim equity_on(company, id, day) == equity_on(other, id, day)
  claim equity_held(company, holder, day) == equity_held(other, holder, day)
}
