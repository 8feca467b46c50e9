import ./period { Period }
import ./register { EquityPerShare, Issue, Shares, max_equity_per_share, max_shares }

const issuer = 1
const outsider = 3
const ten_days = Period { first: 1, last: 10 }

fn class(
  issued: Shares,
  equity_per_share: EquityPerShare,
  held: [(CompanyId, Shares)],
) -> ShareClass {
  ShareClass {
    name: "ordinary",
    issues: [
      Issue { shares: issued, votes_per_share: 0, equity_per_share, period: ten_days, row: 2 },
    ],
    holdings: held.map(((holder, shares)) => Holding { holder, shares, period: ten_days, row: 2 }),
  }
}

fn equity_of(classes: [ShareClass], day: Day) -> Equity {
  company = Company { code: "A", name: "", row: 2, classes }
  Equity(company, issuer, Group { rounds: [0, 1, 1, none] }, day)
}

test "each class has its own weight, and only a company's own shares leave its total" {
  classes = [
    class(100, 1, [(issuer, 20), (0, 30), (outsider, 5), (2, 0)]),
    class(10, 10, [(2, 4), (0, 1)]),
    class(500, 0, [(2, 500)]),
  ]

  equity = equity_of(classes, each(1, 10))
  expect equity.total == 180
  expect equity.portions.map(portion => (portion.holder, portion.equity))
    == [(0, 30), (2, 40), (0, 10)]
  expect equity.held_by(0) == 40 and equity.held_by(outsider) == 0
}

test "there's no equity before or after its dates" {
  expect equity_of([class(100, 1, [(0, 60), (issuer, 1)])], each(0, 11)) == Equity {}
}

test "the largest numbers are counted exactly" {
  equity = equity_of([class(max_shares, max_equity_per_share, [(issuer, 1)])], 1)
  expect equity.total == 999_999_999_999_999_000_000_000
}
