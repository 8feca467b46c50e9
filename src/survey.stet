// The group as it stands on one day, which can be moved forward from change to change.
import ./ballot { Ballot }
import ./control { Group }
import ./period { Day }
import ./register { CompanyId, Register }

pub type Survey {
  pub readonly register: read Register,
  pub readonly parent: CompanyId,
  pub readonly day: Day,
  pub readonly ballots: List<Ballot>,
  pub readonly group: Group,
  last_steady_days: List<Day>,  // Each company's ballot is good through its day here.
}

pub fn Survey.new(register: Register, parent: CompanyId, day: Day) -> Survey {
  ballots = List.filled_by(register.companies.size, id => Ballot(register.companies[id], id, day))
  group = grow_group(register, parent, day, ballots)
  last_steady_days = register.companies.map(company => company.steady_until(day))
  Survey { register, parent, day, ballots, group, last_steady_days }
}

// Returns the last day on which everything in the register still stands as it does now.
pub fn Survey.steady_until(self) -> Day {
  @last_steady_days.min() else panic("a register has at least its parent")
}

pub fn Survey.advance_to(edit self, day: Day) {
  require day >= @day

  register = @register
  for id, company in register.companies {
    if @last_steady_days[id] >= day { continue }
    @ballots[id] = Ballot(company, id, day)
    @last_steady_days[id] = company.steady_until(day)
  }

  @day = day
  @group = grow_group(register, @parent, day, @ballots)
}

// Any other dissolved company stays outside because it has no votes to be controlled by.
fn grow_group(register: Register, parent: CompanyId, day: Day, ballots: [Ballot]) -> Group {
  living_parent: CompanyId? = if register.companies[parent].exists_on(day) { parent } else { none }
  Group.grow(ballots, living_parent, register.scale.control.threshold)
}

// Returns the position in the scale of the status that the group's votes give a company.
pub fn Survey.earned_status(self, company: CompanyId) -> Size? {
  ballot = @ballots[company]
  @register.scale.earned(@group.votes(ballot.stakes), ballot.total)
}

// Returns the controlled companies, each after all those that its control rests on.
pub fn Survey.members(self) -> List<CompanyId> {
  var members = List<CompanyId>()
  for id in 0..@ballots.size {
    if @group.has(id) and id != @parent { members.push(id) }
  }

  members.sorted_by(id => @group.rounds[id] else panic("a member has joined"))
}
