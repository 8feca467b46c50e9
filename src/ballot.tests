import ./period { Period }
import ./register { Shares, VotesPerShare, max_shares, max_votes_per_share }

const issuer = 0
const ten_days = Period { first: 1, last: 10 }

fn class(
  issued: Shares,
  votes_per_share: VotesPerShare,
  held: [(CompanyId, Shares)],
) -> ShareClass {
  ShareClass {
    name: "ordinary",
    issues: [Issue { shares: issued, votes_per_share, period: ten_days, row: 2 }],
    holdings: held.map(((holder, shares)) => Holding { holder, shares, period: ten_days, row: 2 }),
  }
}

fn company(classes: [ShareClass]) -> Company { Company { code: "A", name: "", row: 2, classes } }

test "each class has its own votes, and a company's own shares have none" {
  classes = [
    class(100, 1, [(issuer, 20), (1, 30)]),
    class(10, 10, [(2, 4)]),
    class(500, 0, [(1, 500)]),
  ]

  ballot = Ballot(company(classes), issuer, each(1, 10))
  expect ballot.total == 180
  expect ballot.stakes.map(stake => (stake.holder, stake.votes)) == [(1, 30), (2, 40)]
  expect ballot.own_stakes.map(stake => stake.shares) == [20]
  expect ballot.overallocated_classes.is_empty()
}

test "nothing votes before or after its dates" {
  expect Ballot(company([class(100, 1, [(1, 60)])]), issuer, each(0, 11)) == Ballot {}
}

test "a company has votes on the day of its dissolution, and none after it" {
  dissolved = Company { ..company([class(100, 1, [(1, 60)])]), dissolved: 5 }
  expect Ballot(dissolved, issuer, 5).total == 100
  expect Ballot(dissolved, issuer, 6) == Ballot {}
}

test "holding too many of its own shares doesn't shrink a company's other classes" {
  ballot = Ballot(company([class(100, 1, [(issuer, 150)]), class(80, 1, [])]), issuer, 1)
  expect ballot.total == 80 and ballot.overallocated_classes == [0]
}

test "the largest numbers are counted exactly" {
  ballot = Ballot(company([class(max_shares, max_votes_per_share, [(issuer, 1)])]), issuer, 1)
  expect ballot.total == 999_999_999_999_999_000_000_000
}
