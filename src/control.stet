// Grows the controlled group outward from the parent, a round at a time. The parent is in round 0,
// and a company joins when those from earlier rounds have enough of its votes between them. So the
// result doesn't depend on the order of the rows, and a circle can't vote itself in.
import ./ballot { Ballot, Stake }
import ./register { CompanyId }
import ./threshold { Threshold, Votes, reaches }

// For each company, the round in which it joined, or none if it's outside the group.
pub data Group { rounds: List<Size?> }

pub fn Group.has(self, company: CompanyId) -> Bool { @rounds.get(company) is some(some(_)) }

fn Group.had_before(self, company: CompanyId, round: Int) -> Bool {
  @rounds.get(company) is some(some(joined)) and joined < round
}

// The votes that the whole group has.
pub fn Group.votes(self, stakes: [Stake]) -> Votes {
  claim result == pooled(self, stakes)

  stakes.sum(stake => if @has(stake.voter) { stake.votes } else { 0 })
}

// Whether control of the company rests on this stake in it. One whose voter joined no earlier than
// the company did can't be relied on, since the voter may be inside only through the company.
pub fn Group.rests_on(self, company: CompanyId, stake: Stake) -> Bool {
  @rounds.get(company) is some(some(round)) and @had_before(stake.voter, round)
}

pub spec fn pooled(group: Group, stakes: [Stake]) -> Int {
  stakes.sum(stake => if group.has(stake.voter) { stake.votes } else { 0 })
}

pub spec fn pooled_before(group: Group, stakes: [Stake], round: Int) -> Int {
  stakes.sum(stake => if group.had_before(stake.voter, round) { stake.votes } else { 0 })
}

// Every member but the parent is controlled by members that joined before it.
pub spec fn is_founded(
  group: Group,
  ballots: [Ballot],
  parent: CompanyId?,
  control: Threshold,
) -> Bool {
  group.rounds.size == ballots.size and every id, ballot in ballots {
    if group.rounds[id] is some(round) and parent != id {
      reaches(control, pooled_before(group, ballot.stakes, round), ballot.total)
    }
  }
}

// No company that the group could control is left outside.
pub spec fn is_complete(group: Group, ballots: [Ballot], control: Threshold) -> Bool {
  every id, ballot in ballots {
    if not group.has(id) {
      not reaches(control, pooled(group, ballot.stakes), ballot.total)
    }
  }
}

// `ballots` has one for each company. `parent` is none once it has been dissolved.
pub fn Group.grow(ballots: [Ballot], parent: CompanyId?, control: Threshold) -> Group {
  require if parent is some(id) { id < ballots.size }
  claim if parent is some(id) { result.has(id) }
  claim is_founded(result, ballots, parent, control)
  claim is_complete(result, ballots, control)

  // The stakes that control is said to rest on are enough by themselves.
  claim every id, ballot in ballots {
    if result.has(id) and parent != id {
      votes = ballot.stakes.sum(stake => if result.rests_on(id, stake) { stake.votes } else { 0 })
      reaches(control, votes, ballot.total)
    }
  }

  var group = Group { rounds: List<Size?>.filled(ballots.size, none) }
  if parent is some(id) { group.rounds[id] = 0 }

  var round: Size = 1
  loop {
    invariant is_founded(group, ballots, parent, control)
    invariant every joined in group.rounds {
      if joined is some(earlier) { earlier < round }
    }

    next = group.next_round(ballots, control, round)
    if next == group { return group }
    group = next
    round += 1
  }
}

// Returns the group together with every company that it can control directly.
fn Group.next_round(self, ballots: [Ballot], control: Threshold, round: Size) -> Group {
  require @rounds.size == ballots.size

  rounds = List.filled_by(ballots.size, id => {
    ballot = ballots[id]
    joins = not @has(id) and control.is_met(@votes(ballot.stakes), ballot.total)
    if joins { round } else { @rounds[id] }
  })

  Group { rounds }
}
