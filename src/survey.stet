// The group as it stands on one day, which can be moved forward from change to change.
import ./ballot { Ballot, same_rows_same_ballot }
import ./control { Group, pooled, pooled_before }
import ./period { Day }
import ./register { Company, CompanyId, Holding, Register }
import ./standing {
  are_ballots_on, group_votes, grown_group_is_right, is_grown, is_inside, status_on,
}

pub type Survey {
  pub readonly register: read Register,
  pub readonly parent: CompanyId,
  pub readonly day: Day,
  pub readonly ballots: List<Ballot>,
  pub readonly group: Group,
  last_steady_days: List<Day>,  // Each company's ballot is good through its day here.
}
  claim @parent < @register.companies.size

  // The ballots are the register's for the day, however the survey came to it.
  claim are_ballots_on(@ballots, @register, @day)
  claim @last_steady_days.size == @register.companies.size
    and every id, company in @register.companies {
      stands_through(company, @day, @last_steady_days[id])
    }

  // The group is grown from them, so it has just the companies that are inside on that day.
  claim is_grown(@group, @ballots, @register, @parent, @day)
  claim every id: CompanyId { @group.has(id) == is_inside(@register, @parent, @day, id) }

pub spec fn stands_through(company: Company, first: Day, last: Day) -> Bool {
  first <= last and every day: Day {
    if first <= day <= last { company.is_same_on(first, day) }
  }
}

pub fn Survey.new(register: Register, parent: CompanyId, day: Day) -> Survey {
  claim identical(result.register, register) and result.parent == parent and result.day == day

  ballots = List.filled_by(register.companies.size, id => Ballot(register.companies[id], id, day))
  group = grow_group(register, parent, day, ballots)
  last_steady_days = register.companies.map(company => company.steady_until(day))
  Survey { register, parent, day, ballots, group, last_steady_days }
}

// Returns the last day on which everything in the register still stands as it does now.
pub fn Survey.steady_until(self) -> Day {
  claim result >= @day
  claim every company in @register.companies { stands_through(company, @day, result) }

  @last_steady_days.min() else panic("a register has at least its parent")
}

// Every company stands where it does now for as long as no row begins or ends.
pub proof fn standings_last(survey: Survey, later: Day) {
  require every company in survey.register.companies { company.is_same_on(survey.day, later) }
  claim every id: CompanyId {
    is_inside(survey.register, survey.parent, later, id)
      == is_inside(survey.register, survey.parent, survey.day, id)
  }

  claim every id: CompanyId {
    status_on(survey.register, survey.parent, later, id)
      == status_on(survey.register, survey.parent, survey.day, id)
  }

  register = survey.register
  prove every id, company in register.companies {
    survey.ballots[id].is_for(company, id, later)
  } by {
    same_rows_same_ballot(company, id, survey.day, later)
  }

  grown_group_is_right(survey.group, survey.ballots, register, survey.parent, later)
  prove every id: CompanyId {
    group_votes(register, survey.parent, later, id)
      == group_votes(register, survey.parent, survey.day, id)
  }
}

pub fn Survey.advance_to(edit self, day: Day) {
  require day >= @day
  claim identical(@register, old @register) and @parent == old @parent and @day == day

  register = @register
  for id, company in register.companies {
    invariant @ballots.size == register.companies.size == @last_steady_days.size
    invariant every other, listed in register.companies {
      as_of = if other < id { day } else { @day }
      @ballots[other].is_for(listed, other, as_of)
        and stands_through(listed, as_of, @last_steady_days[other])
    }

    if @last_steady_days[id] >= day {
      proof same_rows_same_ballot(company, id, @day, day)
      prove stands_through(company, day, @last_steady_days[id])
      continue
    }

    @ballots[id] = Ballot(company, id, day)
    @last_steady_days[id] = company.steady_until(day)
  }

  @day = day
  @group = grow_group(register, @parent, day, @ballots)
}

// Any other dissolved company stays outside because it has no votes to be controlled by.
fn grow_group(register: Register, parent: CompanyId, day: Day, ballots: [Ballot]) -> Group {
  proved require are_ballots_on(ballots, register, day)
  claim is_grown(result, ballots, register, parent, day)
  claim every id: CompanyId { result.has(id) == is_inside(register, parent, day, id) } by {
    grown_group_is_right(result, ballots, register, parent, day)
  }

  living_parent: CompanyId? = if register.companies[parent].exists_on(day) { parent } else { none }
  Group.grow(ballots, living_parent, register.scale.control.threshold)
}

// Returns the position in the scale of the status that the group's votes give a company.
pub fn Survey.earned_status(self, company: CompanyId) -> Size? {
  claim result == status_on(@register, @parent, @day, company)

  // The status found never contradicts "controlled" or "not controlled".
  claim if company != @parent {
    (result is some(at) and @register.scale.statuses[at].is_control) == @group.has(company)
  }

  ballot = @ballots[company]
  prove pooled(@group, ballot.stakes) == group_votes(@register, @parent, @day, company)
  prove if @group.rounds[company] is some(round) {
    pooled_before(@group, ballot.stakes, round) <= pooled(@group, ballot.stakes)
  }

  @register.scale.earned(@group.votes(ballot.stakes), ballot.total)
}

// Returns the numbers of the day's rows in a company that the parent or a member holds or votes,
// ascending. This reads the holdings and not the ballot, which leaves out a class that has no
// issued total or no votes.
pub fn Survey.group_rows(self, id: CompanyId) -> List<Int> {
  claim result.is_empty() == @register.companies[id].classes.all(class => {
    class.holdings.all(holding => not @holds_or_votes(holding, id))
  })

  var rows = List<Int>()
  for class in @register.companies[id].classes {
    for holding in class.holdings {
      if @holds_or_votes(holding, id) { rows.push(holding.row) }
    }
  }

  rows.sort()
  rows
}

// Shares that a company holds in itself count for nobody. A dissolved parent is outside the group,
// but shares may still be in its name.
fn Survey.holds_or_votes(self, holding: Holding, issuer: CompanyId) -> Bool {
  holding.is_held_on(@day)
    and holding.holder != issuer
    and (holding.holder == @parent
      or @group.has(holding.holder)
      or @group.has(holding.voter_on(@day)))
}

// Returns the controlled companies, each after all those that its control rests on.
pub fn Survey.members(self) -> List<CompanyId> {
  claim every id: CompanyId {
    result.count_of(id)
      == if id != @parent and is_inside(@register, @parent, @day, id) { 1 } else { 0 }
  }

  claim every at, member in result, later in result[at..] {
    every stake in @ballots[member].stakes {
      if @group.rests_on(member, stake) { stake.voter != later }
    }
  }

  var members = List<CompanyId>()
  for id in 0..@ballots.size {
    invariant every other: CompanyId {
      members.count_of(other)
        == if other < id and other != @parent and @group.has(other) { 1 } else { 0 }
    }

    if @group.has(id) and id != @parent { members.push(id) }
  }

  members.sorted_by(id => @group.rounds[id] else panic("a member has joined"))
}
