// Where a company stands on one day, defined from the register alone. Nothing here runs: it's what
// the claims about the group and the findings are measured against.
import ./ballot { Ballot, Stake, equity_changes_no_ballot, stakes_on, total_on }
import ./control { Group, is_complete, is_founded, pooled, pooled_before }
import ./period { Day }
import ./register { CompanyId, Register }
import ./threshold { reaches }

part proofs/standing

// Whether control reaches a company in at most this many steps from the parent.
pub spec fn is_reached(
  register: Register,
  parent: CompanyId,
  day: Day,
  id: CompanyId,
  steps: Int,
) -> Bool {
  decreases steps

  company = register.companies.get(id) else return false
  if id == parent { return company.exists_on(day) }
  if steps <= 0 { return false }
  votes = stakes_on(company, id, day).sum(stake => {
    if is_reached(register, parent, day, stake.voter, steps - 1) { stake.votes } else { 0 }
  })

  reaches(register.scale.control.threshold, votes, total_on(company, id, day))
}

// Whether a company is the parent, or is controlled by it.
pub spec fn is_inside(register: Register, parent: CompanyId, day: Day, id: CompanyId) -> Bool {
  any steps: Size { is_reached(register, parent, day, id, steps) }
}

// The votes that the whole group has in a company.
pub spec fn group_votes(register: Register, parent: CompanyId, day: Day, id: CompanyId) -> Int {
  company = register.companies.get(id) else return 0
  stakes_on(company, id, day).sum(stake => {
    if is_inside(register, parent, day, stake.voter) { stake.votes } else { 0 }
  })
}

// The position in the scale of the strictest status that the group's votes give a company.
pub spec fn status_on(register: Register, parent: CompanyId, day: Day, id: CompanyId) -> Int? {
  company = try register.companies.get(id)
  votes = group_votes(register, parent, day, id)
  total = total_on(company, id, day)
  register.scale.statuses.find_where(status => reaches(status.threshold, votes, total))
}

pub spec fn are_ballots_on(ballots: [Ballot], register: Register, day: Day) -> Bool {
  ballots.size == register.companies.size
    and every id, company in register.companies { ballots[id].is_for(company, id, day) }
}

// Whether a group was grown from these ballots, with the register's parent and threshold.
pub spec fn is_grown(
  group: Group,
  ballots: [Ballot],
  register: Register,
  parent: CompanyId,
  day: Day,
) -> Bool {
  company = register.companies.get(parent) else return false
  control = register.scale.control.threshold
  group.has(parent) == company.exists_on(day)
    and is_founded(group, ballots, parent, control)
    and is_complete(group, ballots, control)
}

// A slip in these definitions would pass into every claim that uses them. So the lemmas below
// say what they must never allow.
pub proof fn the_dissolved_stay_outside(
  register: Register,
  parent: CompanyId,
  day: Day,
  id: CompanyId,
) {
  require id < register.companies.size and not register.companies[id].exists_on(day)
  claim not is_inside(register, parent, day, id) and status_on(register, parent, day, id) is none
}

// Companies that fall short of control even with every vote that's cast outside them aren't inside.
pub proof fn circles_stay_outside(
  register: Register,
  parent: CompanyId,
  day: Day,
  circle: [CompanyId],
) {
  require not circle.has(parent) and needs_its_own_votes(circle, register, day)
  claim every id in circle { not is_inside(register, parent, day, id) }

  prove every id in circle, steps: Size { not is_reached(register, parent, day, id, steps) } by {
    circle_is_not_reached(register, parent, day, circle, steps)
  }
}

spec fn needs_its_own_votes(circle: [CompanyId], register: Register, day: Day) -> Bool {
  every id, company in register.companies {
    if circle.has(id) {
      votes = votes_from_outside(circle, stakes_on(company, id, day))
      not reaches(register.scale.control.threshold, votes, total_on(company, id, day))
    }
  }
}

spec fn votes_from_outside(circle: [CompanyId], stakes: [Stake]) -> Int {
  stakes.sum(stake => if circle.has(stake.voter) { 0 } else { stake.votes })
}

pub proof fn equity_changes_no_standing(
  register: Register,
  other: Register,
  parent: CompanyId,
  day: Day,
) {
  require register.is_reweighted(other)
  claim every id: CompanyId {
    is_inside(register, parent, day, id) == is_inside(other, parent, day, id)
  }

  claim every id: CompanyId {
    status_on(register, parent, day, id) == status_on(other, parent, day, id)
  }

  prove every id, company in register.companies {
    stakes_on(company, id, day) == stakes_on(other.companies[id], id, day)
      and total_on(company, id, day) == total_on(other.companies[id], id, day)
  } by {
    equity_changes_no_ballot(company, other.companies[id], id, day)
  }

  prove every id: CompanyId, steps: Size {
    is_reached(register, parent, day, id, steps) == is_reached(other, parent, day, id, steps)
  } by {
    equity_changes_no_step(register, other, parent, day, steps)
  }
}
