// The rows behind a count of votes, and behind the control of the companies that cast them.
import ./ballot { ClassInIssue, Stake, stakes_on, total_on }
import ./control { pooled_before }
import ./register { CompanyId }
import ./standing { group_votes }
import ./survey { Survey }
import ./threshold { Votes, reaches }

// A stake is `later` if its company was already controlled by the time that its voter was.
pub table Role | is_counted: Bool {
  pooled       | true
  later        | true
  outside      | false
  dissolved    | false
}

pub data Entry { stake: Stake, role: Role }

// The group's votes in one company, with all the rows that are needed to count them again by hand.
pub data Count {
  company: CompanyId,
  votes: Votes,
  total: Votes,
  entries: List<Entry>,
  own_stakes: List<Stake>,
  issues: List<ClassInIssue>,
  overallocated_classes: List<Size>,
}

// Whether a count has the register's total, and only stakes that the register has on that day. None
// may be listed twice, and its votes have to be those of the stakes that it counts.
spec fn Count.is_from(self, survey: Survey, id: CompanyId) -> Bool {
  company = survey.register.companies.get(id) else return false
  @company == id
    and @total == total_on(company, id, survey.day)
    and @entries.all(entry => stakes_on(company, id, survey.day).has(entry.stake))
    and @votes == @entries.sum(entry => if entry.role.is_counted { entry.stake.votes } else { 0 })
    and every stake: Stake {
      @entries.count(entry => entry.stake == stake)
        <= stakes_on(company, id, survey.day).count(held => held == stake)
    }
}

// Whether the stakes that are listed with no reservation are enough for control, and are all voted
// by companies that joined earlier.
spec fn Count.establishes_control(self, survey: Survey) -> Bool {
  votes = @entries.sum(entry => if entry.role == :pooled { entry.stake.votes } else { 0 })
  reaches(survey.register.scale.control.threshold, votes, @total)
    and @entries.all(entry => entry.role != :pooled or survey.group.rests_on(@company, entry.stake))
}

// Counts all of the group's votes in a company.
pub fn full_count(survey: Survey, company: CompanyId) -> Count {
  claim result.is_from(survey, company)
  claim result.votes == group_votes(survey.register, survey.parent, survey.day, company)
  claim if survey.group.has(company) and company != survey.parent {
    result.establishes_control(survey)
  }

  // A row that's signed over is always listed, whether or not its agreement still stands.
  claim every stake in survey.ballots[company].stakes {
    if stake.agreement != :unsigned { result.entries.any(entry => entry.stake == stake) }
  }

  entries = survey.ballots[company].stakes.filter_map(stake => {
    Entry { stake, role: try role(survey, company, stake) }
  })

  prove if survey.group.rounds[company] is some(round) {
    entries.sum(entry => if entry.role == :pooled { entry.stake.votes } else { 0 })
      == pooled_before(survey.group, survey.ballots[company].stakes, round)
  }

  prove every stake: Stake {
    entries.count(entry => entry.stake == stake)
      <= survey.ballots[company].stakes.count(held => held == stake)
  }

  count_of(survey, company, entries)
}

// Counts only the votes that establish control of a member.
pub fn founding_count(survey: Survey, member: CompanyId) -> Count {
  claim result.is_from(survey, member)
  claim if survey.group.has(member) and member != survey.parent {
    result.establishes_control(survey)
  }

  stakes = survey.ballots[member].stakes.filter(stake => survey.group.rests_on(member, stake))
  count_of(survey, member, stakes.map(stake => Entry { stake, role: :pooled }))
}

fn count_of(survey: Survey, company: CompanyId, take entries: List<Entry>) -> Count {
  ballot = survey.ballots[company]
  Count {
    company,
    votes: entries.sum(entry => if entry.role.is_counted { entry.stake.votes } else { 0 }),
    total: ballot.total,
    entries,
    own_stakes: ballot.own_stakes,
    issues: ballot.issues,
    overallocated_classes: ballot.overallocated_classes,
  }
}

// Returns none for a stranger's stake. An outside voter is only worth a mention if the office
// might have expected its votes to count, or has recorded an agreement on the row.
fn role(survey: Survey, company: CompanyId, stake: Stake) -> Role? {
  if survey.group.has(stake.voter) {
    is_later = survey.group.has(company) and not survey.group.rests_on(company, stake)
    return if is_later { :later } else { :pooled }
  }

  voter = survey.register.companies[stake.voter]
  if not voter.exists_on(survey.day) { return :dissolved }
  if stake.agreement != :unsigned { return :outside }
  if voter.declaration_on(survey.day)?.status is not none { :outside } else { none }
}

// Whether a company's count, or a link's part in it, depends on this stake's voter being inside.
spec fn is_relied_on(survey: Survey, company: CompanyId, link: CompanyId, stake: Stake) -> Bool {
  if link == company { survey.group.has(stake.voter) } else { survey.group.rests_on(link, stake) }
}

// Whether every voter that a link relies on is the parent or is among these links.
spec fn is_traced(survey: Survey, company: CompanyId, link: CompanyId, links: [CompanyId]) -> Bool {
  link < survey.ballots.size and every stake in survey.ballots[link].stakes {
    if is_relied_on(survey, company, link, stake) {
      stake.voter == survey.parent or links.has(stake.voter)
    }
  }
}

// Returns the members that link a company's counted voters back to the parent, nearest first.
pub fn chain(survey: Survey, company: CompanyId) -> List<CompanyId> {
  claim every link in result {
    survey.group.has(link) and link != survey.parent and link != company
  }

  // The chain never stops short of the parent.
  claim every link in [company] + result { is_traced(survey, company, link, [company] + result) }

  var links: List<CompanyId> = [company]
  var seen = Set.of([company, survey.parent]), next = 0
  while links.get(next) is some(link) {
    invariant 0 <= next <= links.size and links.size > 0 and links[0] == company
    invariant every id: CompanyId { seen.has(id) == (id == survey.parent or links.has(id)) }
    invariant every at in 1..links.size {
      survey.group.has(links[at]) and links[at] != survey.parent and links[at] != company
    }

    invariant every at in 0..next { is_traced(survey, company, links[at], links) }

    spec before = links
    for done, stake in survey.ballots[link].stakes {
      invariant before.is_prefix_of(links)
      invariant every id: CompanyId { seen.has(id) == (id == survey.parent or links.has(id)) }
      invariant every at in 1..links.size {
        survey.group.has(links[at]) and links[at] != survey.parent and links[at] != company
      }

      invariant every earlier in survey.ballots[link].stakes[..done] {
        if is_relied_on(survey, company, link, earlier) { seen.has(earlier.voter) }
      }

      is_needed = if link == company {
        survey.group.has(stake.voter)
      } else {
        survey.group.rests_on(link, stake)
      }

      if is_needed and not seen.has(stake.voter) {
        seen.add(stake.voter)
        links.push(stake.voter)
      }
    }

    next += 1
  }

  prove links == [company] + links[1..]
  copy links[1..]
}
