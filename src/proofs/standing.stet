// Lemmas that tie the definitions in standing.stet to the group that the code grows.
part of standing

// A group that's grown from a day's ballots has just the companies that are inside on that day.
pub proof fn grown_group_is_right(
  group: Group,
  ballots: [Ballot],
  register: Register,
  parent: CompanyId,
  day: Day,
) {
  require are_ballots_on(ballots, register, day) and is_grown(group, ballots, register, parent, day)
  claim every id: CompanyId { group.has(id) == is_inside(register, parent, day, id) }

  prove every id: CompanyId, steps: Size {
    if is_reached(register, parent, day, id, steps) { group.has(id) }
  } by {
    reached_are_members(group, ballots, register, parent, day, steps)
  }

  prove every id: CompanyId {
    if group.has(id) { is_inside(register, parent, day, id) }
  } by {
    if group.rounds.get(id) is some(some(round)) {
      members_are_reached(group, ballots, register, parent, day, round)
    }
  }
}

proof fn reached_are_members(
  group: Group,
  ballots: [Ballot],
  register: Register,
  parent: CompanyId,
  day: Day,
  steps: Int,
) {
  require are_ballots_on(ballots, register, day) and is_grown(group, ballots, register, parent, day)
  require steps >= 0
  claim every id: CompanyId {
    if is_reached(register, parent, day, id, steps) { group.has(id) }
  }

  decreases steps

  if steps == 0 { return }
  reached_are_members(group, ballots, register, parent, day, steps - 1)

  // So the group has all the votes that the next step uses, and leaves out nobody that they
  // control.
  prove every ballot in ballots {
    votes_reached(ballot.stakes, register, parent, day, steps - 1) <= pooled(group, ballot.stakes)
  }
}

proof fn members_are_reached(
  group: Group,
  ballots: [Ballot],
  register: Register,
  parent: CompanyId,
  day: Day,
  round: Int,
) {
  require are_ballots_on(ballots, register, day) and is_grown(group, ballots, register, parent, day)
  require round >= 0
  claim every id: CompanyId {
    if group.rounds.get(id) is some(some(joined)) and joined <= round {
      is_reached(register, parent, day, id, round)
    }
  }

  decreases round

  if round > 0 {
    members_are_reached(group, ballots, register, parent, day, round - 1)
  }

  prove every id, ballot in ballots {
    if group.rounds[id] is some(joined) and joined <= round {
      pooled_before(group, ballot.stakes, joined)
        <= if round == 0 {
          0
        } else {
          votes_reached(ballot.stakes, register, parent, day, round - 1)
        }
    }
  }
}

spec fn votes_reached(
  stakes: [Stake],
  register: Register,
  parent: CompanyId,
  day: Day,
  steps: Int,
) -> Int {
  stakes.sum(stake => {
    if is_reached(register, parent, day, stake.voter, steps) { stake.votes } else { 0 }
  })
}

proof fn circle_is_not_reached(
  register: Register,
  parent: CompanyId,
  day: Day,
  circle: [CompanyId],
  steps: Int,
) {
  require steps >= 0 and not circle.has(parent) and needs_its_own_votes(circle, register, day)
  claim every id in circle { not is_reached(register, parent, day, id, steps) }
  decreases steps

  if steps == 0 { return }
  circle_is_not_reached(register, parent, day, circle, steps - 1)
  prove every id, company in register.companies {
    stakes = stakes_on(company, id, day)
    votes_reached(stakes, register, parent, day, steps - 1) <= votes_from_outside(circle, stakes)
  }
}

proof fn equity_changes_no_step(
  register: Register,
  other: Register,
  parent: CompanyId,
  day: Day,
  steps: Int,
) {
  require steps >= 0 and register.is_reweighted(other)
  claim every id: CompanyId {
    is_reached(register, parent, day, id, steps) == is_reached(other, parent, day, id, steps)
  }

  decreases steps

  if steps == 0 { return }
  equity_changes_no_step(register, other, parent, day, steps - 1)

  prove every id, company in register.companies {
    stakes_on(company, id, day) == stakes_on(other.companies[id], id, day)
      and total_on(company, id, day) == total_on(other.companies[id], id, day)
  } by {
    equity_changes_no_ballot(company, other.companies[id], id, day)
  }
}
