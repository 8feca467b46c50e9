// Finds the days on which more shares of a class are held than were issued.
import ./period { Dated, Day, Period, record }
import ./register { CompanyId, Holding, Issue, Register, ShareClass }

// `issue` is none if the class isn't in issue.
pub data Totals { allocated: i128, issue: Issue? }

pub data Overallocation {
  company: CompanyId,
  class: Size,
  period: Period,
  totals: List<Dated<Totals>>,
  holdings: List<Holding>,
}

pub fn find(register: Register, window: Period) -> List<Overallocation> {
  var found = List<Overallocation>()
  for id, company in register.companies {
    for at, class in company.classes {
      for period in overallocated_periods(class, window) {
        holdings = class.holdings.filter(holding => {
          holding.shares > 0 and holding.period.overlap(period) is not none
        })

        totals = totals_during(class, period)
        found.push(Overallocation { company: id, class: at, period, totals, holdings })
      }
    }
  }

  found
}

fn overallocated_periods(class: ShareClass, window: Period) -> List<Period> {
  claim every day: Day {
    result.any(period => period.covers(day))
      == (window.covers(day) and class.is_overallocated_on(day))
  }

  var periods = List<Period>(), first: Day = window.first
  loop {
    invariant window.covers(first)
    invariant every day: Day {
      periods.any(period => period.covers(day))
        == (window.first <= day < first and class.is_overallocated_on(day))
    }

    last = min(class.steady_until(first), window.last)
    prove every day: Day {
      if first <= day <= last {
        class.is_overallocated_on(day) == class.is_overallocated_on(first)
      }
    }

    if class.is_overallocated_on(first) { add_period(edit periods, Period { first, last }) }
    if last == window.last { return periods }
    first = last + 1
  }
}

// Joins the period to the one before, if they touch.
fn add_period(edit periods: List<Period>, next: Period) {
  claim every day: Day {
    periods.any(period => period.covers(day))
      == (next.covers(day) or (old periods).any(period => period.covers(day)))
  }

  if edit periods.last() is some(latest) and latest.last + 1 == next.first {
    latest = Period { first: latest.first, last: next.last }
  } else {
    periods.push(next)
  }
}

fn totals_during(class: ShareClass, period: Period) -> List<Dated<Totals>> {
  var history = List<Dated<Totals>>(), first: Day = period.first
  loop {
    last = min(class.steady_until(first), period.last)
    totals = Totals { allocated: class.allocated_on(first), issue: class.issue_on(first) }
    record(edit history, Period { first, last }, totals)
    if last == period.last { return history }
    first = last + 1
  }
}
