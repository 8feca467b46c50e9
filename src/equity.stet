// How much equity one company has on one day, and who in the group holds it.
import ./control { Group }
import ./period { Day }
import ./register { Company, CompanyId, Holding, ShareClass }

// What one row of holdings.csv is worth.
pub data Portion { holder: CompanyId, equity: i128 } where equity > 0

// `portions` are held by the parent and other members. Shares without equity are left out.
pub data Equity { total: i128 = 0, portions: List<Portion> = [] }

// Whether this is one of a day's holdings in a company by the parent or another member.
pub fn is_group_holding(holding: Holding, group: Group, issuer: CompanyId, day: Day) -> Bool {
  holding.is_held_on(day) and holding.holder != issuer and group.has(holding.holder)
}

pub fn Equity.new(company: Company, id: CompanyId, group: Group, day: Day) -> Equity {
  var equity = Equity {}
  for class in company.classes { equity.add_class(class, id, group, day) }
  equity
}

fn Equity.add_class(edit self, class: ShareClass, issuer: CompanyId, group: Group, day: Day) {
  issue = class.issue_on(day) else return
  if issue.equity_per_share == 0 { return }

  @total += i128(issue.shares) * issue.equity_per_share
  for holding in class.holdings {
    equity = i128(holding.shares) * issue.equity_per_share
    if is_group_holding(holding, group, issuer, day) {
      @portions.push(Portion { holder: holding.holder, equity })
    } else if holding.holder == issuer and holding.is_held_on(day) {
      @total -= equity
    }
  }
}

pub fn Equity.held_by(self, holder: CompanyId) -> i128 {
  @portions.sum(portion => if portion.holder == holder { portion.equity } else { 0 })
}
