// Finds the days on which more shares of a class are held than were issued.
import ./period { Dated, Day, Period, record }
import ./register { CompanyId, Holding, Issue, Register, ShareClass }

// `issue` is none if the class isn't in issue.
pub data Totals { allocated: i128, issue: Issue? }

pub data Overallocation {
  company: CompanyId,
  class: Size,
  period: Period,
  totals: List<Dated<Totals>>,
  holdings: List<Holding>,
}

pub spec fn is_overallocated(register: Register, id: CompanyId, at: Size, day: Day) -> Bool {
  id < register.companies.size
    and at < register.companies[id].classes.size
    and register.companies[id].classes[at].is_overallocated_on(day)
}

pub spec fn reports(found: [Overallocation], id: CompanyId, at: Size, day: Day) -> Bool {
  found.any(finding => finding.company == id and finding.class == at and finding.period.covers(day))
}

// Whether `found` has just the overallocations of the classes that come before this one.
spec fn is_done_before(
  found: [Overallocation],
  register: Register,
  window: Period,
  next_id: Int,
  next_at: Int,
) -> Bool {
  every id: CompanyId, at: Size, day: Day {
    is_done = id < next_id or (id == next_id and at < next_at)
    reports(found, id, at, day)
      == (is_done and window.covers(day) and is_overallocated(register, id, at, day))
  }
}

pub fn find(register: Register, window: Period) -> List<Overallocation> {
  // Every class is reported on each day that it's overallocated, and nothing else is.
  claim every id: CompanyId, at: Size, day: Day {
    reports(result, id, at, day) == (window.covers(day) and is_overallocated(register, id, at, day))
  }

  var found = List<Overallocation>()
  for id, company in register.companies {
    for at, class in company.classes {
      invariant is_done_before(found, register, window, id, at)

      spec before = found
      periods = overallocated_periods(class, window)
      for done, period in periods {
        invariant every other_id: CompanyId, other_at: Size, day: Day {
          reports(found, other_id, other_at, day)
            == (reports(before, other_id, other_at, day)
              or (other_id == id
                and other_at == at
                and periods[..done].any(earlier => earlier.covers(day))))
        }

        holdings = class.holdings.filter(holding => {
          holding.shares > 0 and holding.period.overlap(period) is not none
        })

        totals = totals_during(class, period)
        found.push(Overallocation { company: id, class: at, period, totals, holdings })
      }
    }
  }

  found
}

fn overallocated_periods(class: ShareClass, window: Period) -> List<Period> {
  claim every day: Day {
    result.any(period => period.covers(day))
      == (window.covers(day) and class.is_overallocated_on(day))
  }

  var periods = List<Period>(), first: Day = window.first
  loop {
    invariant window.covers(first)
    invariant every day: Day {
      periods.any(period => period.covers(day))
        == (window.first <= day < first and class.is_overallocated_on(day))
    }

    last = min(class.steady_until(first), window.last)
    prove every day: Day {
      if first <= day <= last {
        class.is_overallocated_on(day) == class.is_overallocated_on(first)
      }
    }

    if class.is_overallocated_on(first) { add_period(edit periods, Period { first, last }) }
    if last == window.last { return periods }
    first = last + 1
  }
}

// Joins the period to the one before, if they touch.
fn add_period(edit periods: List<Period>, next: Period) {
  claim every day: Day {
    periods.any(period => period.covers(day))
      == (next.covers(day) or (old periods).any(period => period.covers(day)))
  }

  if edit periods.last() is some(latest) and latest.last + 1 == next.first {
    latest = Period { first: latest.first, last: next.last }
  } else {
    periods.push(next)
  }
}

fn totals_during(class: ShareClass, period: Period) -> List<Dated<Totals>> {
  var history = List<Dated<Totals>>(), first: Day = period.first
  loop {
    last = min(class.steady_until(first), period.last)
    totals = Totals { allocated: class.allocated_on(first), issue: class.issue_on(first) }
    record(edit history, Period { first, last }, totals)
    if last == period.last { return history }
    first = last + 1
  }
}

pub proof fn agreements_change_no_overallocation(
  register: Register,
  other: Register,
  id: CompanyId,
  at: Size,
  day: Day,
) {
  require register.is_same_but_for_agreements(other)
  claim is_overallocated(register, id, at, day) == is_overallocated(other, id, at, day)
}
