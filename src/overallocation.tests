import ./period { end_of_time }
import ./register { Shares }

const all_days = Period { first: 0, last: end_of_time }

// 100 shares are in issue from day 10 to day 99. Each holding is (shares, first day, last day).
fn class_with(holdings: [(Shares, Day, Day)]) -> ShareClass {
  issue = Issue { shares: 100, votes_per_share: 1, period: Period { first: 10, last: 99 }, row: 2 }
  ShareClass {
    name: "ordinary",
    issues: [issue],
    holdings: holdings.map(((shares, first, last)) => {
      Holding { holder: 0, shares, period: Period { first, last }, row: 2 }
    }),
  }
}

fn days(holdings: [(Shares, Day, Day)], window: Period = all_days) -> List<(Day, Day)> {
  overallocated_periods(class_with(holdings), window).map(period => (period.first, period.last))
}

test "a transfer is sound unless both sides hold the shares on the same day" {
  expect days([(100, 10, 49), (100, 50, 99)]).is_empty()
  expect days([(100, 10, 50), (100, 50, 99)]) == [(50, 50)]
}

test "shares can't be held while their class isn't in issue" {
  expect days([(1, 5, end_of_time)]) == [(5, 9), (100, end_of_time)]
  expect days([(1, 5, end_of_time)], Period { first: 7, last: 100 }) == [(7, 9), (100, 100)]
}

test "an unbroken run of days is one finding, even if the excess changes" {
  holdings: List<(Shares, Day, Day)> = [(100, 10, 99), (1, 20, 29), (1, 30, 39), (5, 40, 49)]
  expect days(holdings) == [(20, 49)]

  totals = totals_during(class_with(holdings), Period { first: 20, last: 49 })
  expect totals.map(run => (run.period.last, run.value.allocated)) == [(39, 101), (49, 105)]
}
