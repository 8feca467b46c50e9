// The rows behind a count of votes, and behind the control of the companies that cast them.
import ./ballot { ClassInIssue, Stake }
import ./register { CompanyId }
import ./survey { Survey }
import ./threshold { Votes }

// A stake is `later` if its company was already controlled by the time that its holder was.
pub table Role | is_counted: Bool {
  pooled       | true
  later        | true
  outside      | false
  dissolved    | false
}

pub data Entry { stake: Stake, role: Role }

// The group's votes in one company, with all the rows that are needed to count them again by hand.
pub data Count {
  company: CompanyId,
  votes: Votes,
  total: Votes,
  entries: List<Entry>,
  own_stakes: List<Stake>,
  issues: List<ClassInIssue>,
  overallocated_classes: List<Size>,
}

// Counts all of the group's votes in a company.
pub fn full_count(survey: Survey, company: CompanyId) -> Count {
  entries = survey.ballots[company].stakes.filter_map(stake => {
    Entry { stake, role: try role(survey, company, stake) }
  })

  count_of(survey, company, entries)
}

// Counts only the votes that establish control of a member.
pub fn founding_count(survey: Survey, member: CompanyId) -> Count {
  stakes = survey.ballots[member].stakes.filter(stake => survey.group.rests_on(member, stake))
  count_of(survey, member, stakes.map(stake => Entry { stake, role: :pooled }))
}

fn count_of(survey: Survey, company: CompanyId, take entries: List<Entry>) -> Count {
  ballot = survey.ballots[company]
  Count {
    company,
    votes: entries.sum(entry => if entry.role.is_counted { entry.stake.votes } else { 0 }),
    total: ballot.total,
    entries,
    own_stakes: ballot.own_stakes,
    issues: ballot.issues,
    overallocated_classes: ballot.overallocated_classes,
  }
}

// Returns none for a stranger's stake. An outside holder is only worth a mention if the office
// might have expected its votes to count.
fn role(survey: Survey, company: CompanyId, stake: Stake) -> Role? {
  if survey.group.has(stake.holding.holder) {
    is_later = survey.group.has(company) and not survey.group.rests_on(company, stake)
    return if is_later { :later } else { :pooled }
  }

  holder = survey.register.companies[stake.holding.holder]
  if not holder.exists_on(survey.day) { return :dissolved }
  if holder.declaration_on(survey.day)?.status is not none { :outside } else { none }
}

// Returns the members that link a company's counted holders back to the parent, nearest first.
pub fn chain(survey: Survey, company: CompanyId) -> List<CompanyId> {
  var links: List<CompanyId> = [company]
  var seen = Set.of([company, survey.parent]), next = 0
  while links.get(next) is some(link) {
    for stake in survey.ballots[link].stakes {
      holder = stake.holding.holder
      is_needed = if link == company {
        survey.group.has(holder)
      } else {
        survey.group.rests_on(link, stake)
      }

      if is_needed and not seen.has(holder) {
        seen.add(holder)
        links.push(holder)
      }
    }

    next += 1
  }

  copy links[1..]
}
