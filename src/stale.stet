// Finds the holdings that outlast their holder, or the company that they're in.
import ./period { Day, Period }
import ./register { Company, CompanyId, Holding, Register }

// `dissolved` is either the holder or the company.
pub data StaleStake {
  company: CompanyId,
  class: Size,
  holding: Holding,
  dissolved: CompanyId,
  period: Period,
}

pub fn find(register: Register, window: Period) -> List<StaleStake> {
  var found = List<StaleStake>()
  for id, company in register.companies {
    for at, class in company.classes {
      for holding in class.holdings {
        parties: List<CompanyId> = if holding.holder == id { [id] } else { [holding.holder, id] }
        for party in parties {
          period = stale_period(holding, register.companies[party], window) else continue
          found.push(StaleStake { company: id, class: at, holding, dissolved: party, period })
        }
      }
    }
  }

  found
}

fn stale_period(holding: Holding, party: Company, window: Period) -> Period? {
  claim every day: Day {
    (result is some(period) and period.covers(day))
      == (window.covers(day) and holding.is_held_on(day) and not party.exists_on(day))
  }

  dissolved = try party.dissolved
  if holding.shares == 0 or dissolved >= window.last { return none }
  afterward = Period { first: max(dissolved + 1, window.first), last: window.last }
  holding.period.overlap(afterward)
}

test "a holding may last until the day of the dissolution, and is stale from the next" {
  party = Company { code: "A", name: "", row: 2, dissolved: 50 }
  window = Period { first: 0, last: 99 }
  holding = Holding { holder: 0, shares: 1, period: Period { first: 10, last: 60 }, row: 2 }
  expect stale_period(holding, party, window) == Period { first: 51, last: 60 }
  expect stale_period(holding, Company { ..party, dissolved: 5 }, window) == holding.period
  expect stale_period(holding, Company { ..party, dissolved: each(60, 99) }, window) is none
  expect stale_period(Holding { ..holding, shares: 0 }, party, window) is none
}
