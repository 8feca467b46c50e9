// The group as it stands on one day.
import ./ballot { Ballot }
import ./control { Group }
import ./period { Day }
import ./register { CompanyId, Register }

pub type Survey {
  pub readonly register: read Register,
  pub readonly parent: CompanyId,
  pub readonly day: Day,
  pub readonly ballots: List<Ballot>,
  pub readonly group: Group,
}

pub fn Survey.new(register: Register, parent: CompanyId, day: Day) -> Survey {
  ballots = List.filled_by(register.companies.size, id => Ballot(register.companies[id], id, day))
  group = grow_group(register, parent, day, ballots)
  Survey { register, parent, day, ballots, group }
}

// Any other dissolved company stays outside because it has no votes to be controlled by.
fn grow_group(register: Register, parent: CompanyId, day: Day, ballots: [Ballot]) -> Group {
  living_parent: CompanyId? = if register.companies[parent].exists_on(day) { parent } else { none }
  Group.grow(ballots, living_parent, register.scale.control.threshold)
}

// Returns the position in the scale of the status that the group's votes give a company.
pub fn Survey.earned_status(self, company: CompanyId) -> Size? {
  ballot = @ballots[company]
  @register.scale.earned(@group.votes(ballot.stakes), ballot.total)
}

// Returns the controlled companies, each after all those that its control rests on.
pub fn Survey.members(self) -> List<CompanyId> {
  var members = List<CompanyId>()
  for id in 0..@ballots.size {
    if @group.has(id) and id != @parent { members.push(id) }
  }

  members.sorted_by(id => @group.rounds[id] else panic("a member has joined"))
}
