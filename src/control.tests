import ./register { Shares }

const majority = Threshold { numerator: 1, denominator: 2, is_inclusive: false }

// Each company has 100 votes, and each holding is (holder, company, votes). The parent is 0.
fn ballots_of(count: Size, holdings: [(CompanyId, CompanyId, Shares)]) -> List<Ballot> {
  var ballots = List.filled(count, Ballot { total: 100 })
  for (holder, company, shares) in holdings {
    stake = Stake {
      class: 0,
      row: 2,
      holder,
      shares,
      voter: holder,
      agreement: :unsigned,
      votes: shares,
    }

    ballots[company].stakes.push(stake)
  }

  ballots
}

fn rounds(count: Size, holdings: [(CompanyId, CompanyId, Shares)]) -> List<Size?> {
  Group.grow(ballots_of(count, holdings), 0, majority).rounds
}

test "control passes down a chain whole, without multiplying percentages" {
  expect rounds(4, [(0, 3, 51), (3, 2, 51), (2, 1, 51)]) == [0, 3, 2, 1]
}

test "votes are pooled, but only among companies that are inside" {
  expect rounds(3, [(0, 1, 51), (0, 2, 26), (1, 2, 25)]) == [0, 1, 2]
  expect rounds(3, [(0, 1, 50), (0, 2, 26), (1, 2, 25)]) == [0, none, none]
}

test "two companies that own each other stay outside" {
  expect rounds(3, [(0, 1, 40), (0, 2, 40), (1, 2, 60), (2, 1, 60)]) == [0, none, none]
}

test "a circle that the parent really controls is inside, and doesn't rest on itself" {
  ballots = ballots_of(3, [(0, 1, 51), (2, 1, 49), (1, 2, 100), (2, 0, 90)])
  group = Group.grow(ballots, 0, majority)
  expect group.rounds == [0, 1, 2]
  expect ballots[1].stakes.map(stake => group.rests_on(1, stake)) == [true, false]
  expect group.votes(ballots[1].stakes) == 100
}

test "there is no group without the parent" {
  expect Group.grow(ballots_of(2, [(0, 1, 100)]), none, majority).rounds == [none, none]
}
