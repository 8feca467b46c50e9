// Finds the holdings that outlast their holder, or the company that they're in.
import ./period { Day, Period }
import ./register { Company, CompanyId, Holding, Register }

// `dissolved` is either the holder or the company.
pub data StaleStake {
  company: CompanyId,
  class: Size,
  holding: Holding,
  dissolved: CompanyId,
  period: Period,
}

// Whether a holding in the company `id` is still held after its holder or that company is gone.
pub spec fn outlasts(
  register: Register,
  id: CompanyId,
  holding: Holding,
  party: CompanyId,
  day: Day,
) -> Bool {
  (party == id or party == holding.holder)
    and holding.is_held_on(day)
    and party < register.companies.size
    and not register.companies[party].exists_on(day)
}

pub spec fn is_stale(
  register: Register,
  id: CompanyId,
  at: Size,
  holding: Holding,
  party: CompanyId,
  day: Day,
) -> Bool {
  id < register.companies.size
    and at < register.companies[id].classes.size
    and register.companies[id].classes[at].holdings.has(holding)
    and outlasts(register, id, holding, party, day)
}

pub spec fn reports(
  found: [StaleStake],
  id: CompanyId,
  at: Size,
  holding: Holding,
  party: CompanyId,
  day: Day,
) -> Bool {
  found.any(finding => {
    finding.company == id
      and finding.class == at
      and finding.holding == holding
      and finding.dissolved == party
      and finding.period.covers(day)
  })
}

// Whether `found` has just the stale stakes in the classes that come before this one.
spec fn is_done_before(
  found: [StaleStake],
  register: Register,
  window: Period,
  next_id: Int,
  next_at: Int,
) -> Bool {
  every id: CompanyId, at: Size, holding: Holding, party: CompanyId, day: Day {
    is_done = id < next_id or (id == next_id and at < next_at)
    reports(found, id, at, holding, party, day)
      == (is_done and window.covers(day) and is_stale(register, id, at, holding, party, day))
  }
}

pub fn find(register: Register, window: Period) -> List<StaleStake> {
  // Every holding is reported on each day that it's stale, and nothing else is.
  claim every id: CompanyId, at: Size, holding: Holding, party: CompanyId, day: Day {
    reports(result, id, at, holding, party, day)
      == (window.covers(day) and is_stale(register, id, at, holding, party, day))
  }

  var found = List<StaleStake>()
  for id, company in register.companies {
    for at, class in company.classes {
      invariant is_done_before(found, register, window, id, at)

      found.append(find_in_class(register, id, at, class.holdings, window))
    }
  }

  found
}

fn find_in_class(
  register: Register,
  id: CompanyId,
  at: Size,
  holdings: [Holding],
  window: Period,
) -> List<StaleStake> {
  claim every other_id: CompanyId, other_at: Size, holding: Holding, party: CompanyId, day: Day {
    reports(result, other_id, other_at, holding, party, day)
      == (other_id == id
        and other_at == at
        and window.covers(day)
        and holdings.has(holding)
        and outlasts(register, id, holding, party, day))
  }

  var found = List<StaleStake>()
  for holding in holdings {
    parties: List<CompanyId> = if holding.holder == id { [id] } else { [holding.holder, id] }
    for party in parties {
      period = stale_period(holding, register.companies[party], window) else continue
      found.push(StaleStake { company: id, class: at, holding, dissolved: party, period })
    }
  }

  found
}

fn stale_period(holding: Holding, party: Company, window: Period) -> Period? {
  claim every day: Day {
    (result is some(period) and period.covers(day))
      == (window.covers(day) and holding.is_held_on(day) and not party.exists_on(day))
  }

  dissolved = try party.dissolved
  if holding.shares == 0 or dissolved >= window.last { return none }
  afterward = Period { first: max(dissolved + 1, window.first), last: window.last }
  holding.period.overlap(afterward)
}

pub proof fn agreements_change_no_stale_stake(
  register: Register,
  other: Register,
  party: CompanyId,
  day: Day,
) {
  require register.is_same_but_for_agreements(other)
  claim every id, company in register.companies, at, class in company.classes, place, holding in class.holdings {
    is_stale(register, id, at, holding, party, day)
      == is_stale(other, id, at, other.companies[id].classes[at].holdings[place], party, day)
  }
}

test "a holding may last until the day of the dissolution, and is stale from the next" {
  party = Company { code: "A", name: "", row: 2, dissolved: 50 }
  window = Period { first: 0, last: 99 }
  holding = Holding { holder: 0, shares: 1, period: Period { first: 10, last: 60 }, row: 2 }
  expect stale_period(holding, party, window) == Period { first: 51, last: 60 }
  expect stale_period(holding, Company { ..party, dissolved: 5 }, window) == holding.period
  expect stale_period(holding, Company { ..party, dissolved: each(60, 99) }, window) is none
  expect stale_period(Holding { ..holding, shares: 0 }, party, window) is none
}
