// Who has how many of one company's votes on one day.
import ./period { Day }
import ./register { AgreementState, Company, CompanyId, Holding, Issue, ShareClass, Shares }
import ./threshold { Votes }

// Each `class` is a position in the company's classes. A stake is a row of holdings.csv as it
// stands that day. A long check keeps millions of them, so they leave out the row's dates.
pub data Stake {
  class: Size,
  row: Int,
  holder: CompanyId,
  shares: Shares,
  voter: CompanyId,
  agreement: AgreementState,
  votes: Votes,
} where votes >= 0

pub data ClassInIssue { class: Size, issue: Issue }

// Classes without votes are left out.
pub data Ballot {
  total: Votes = 0,
  stakes: List<Stake> = [],      // These are held by other companies.
  own_stakes: List<Stake> = [],  // The company holds these in itself, so they have no votes.
  issues: List<ClassInIssue> = [],
  overallocated_classes: List<Size> = [],
}

pub spec fn shares_held(holdings: [Holding], holder: CompanyId, day: Day) -> Int {
  holdings.sum(holding => {
    if holding.holder == holder and holding.period.covers(day) { holding.shares } else { 0 }
  })
}

// Nobody votes the shares that a company holds in itself, even if they're signed over.
spec fn shares_voted(holdings: [Holding], voter: CompanyId, issuer: CompanyId, day: Day) -> Int {
  holdings.sum(holding => {
    is_voted = holding.holder != issuer and holding.voter_on(day) == voter
    if is_voted and holding.period.covers(day) { holding.shares } else { 0 }
  })
}

spec fn votes_cast(class: ShareClass, voter: CompanyId, issuer: CompanyId, day: Day) -> Int {
  issue = class.issue_on(day) else return 0
  shares_voted(class.holdings, voter, issuer, day) * issue.votes_per_share
}

// The votes of all the shares that others hold in a company. Agreements play no part in this.
spec fn votes_held(class: ShareClass, issuer: CompanyId, day: Day) -> Int {
  issue = class.issue_on(day) else return 0
  shares_of_others(class.holdings, issuer, day) * issue.votes_per_share
}

spec fn shares_of_others(holdings: [Holding], issuer: CompanyId, day: Day) -> Int {
  holdings.sum(holding => {
    if holding.holder != issuer and holding.period.covers(day) { holding.shares } else { 0 }
  })
}

spec fn votes_outstanding(class: ShareClass, issuer: CompanyId, day: Day) -> Int {
  issue = class.issue_on(day) else return 0
  max(issue.shares - shares_held(class.holdings, issuer, day), 0) * issue.votes_per_share
}

spec fn votes_of(stakes: [Stake], voter: CompanyId) -> Int {
  stakes.sum(stake => if stake.voter == voter { stake.votes } else { 0 })
}

spec fn stakes_among(
  holdings: [Holding],
  at: Size,
  issue: Issue,
  issuer: CompanyId,
  day: Day,
) -> [Stake] {
  holdings
    .filter(holding => holding.is_held_on(day) and holding.holder != issuer)
    .map(holding => Stake {
      class: at,
      row: holding.row,
      holder: holding.holder,
      shares: holding.shares,
      voter: holding.voter_on(day),
      agreement: holding.agreement_on(day),
      votes: holding.shares * issue.votes_per_share,
    })
}

spec fn class_stakes(class: ShareClass, at: Size, issuer: CompanyId, day: Day) -> [Stake] {
  issue = class.issue_on(day) else return []
  if issue.votes_per_share == 0 { [] } else { stakes_among(class.holdings, at, issue, issuer, day) }
}

// The stakes in the first `count` of these classes.
spec fn stakes_in(classes: [ShareClass], count: Size, issuer: CompanyId, day: Day) -> [Stake] {
  if count == 0 or count > classes.size { return [] }
  stakes_in(classes, count - 1, issuer, day)
    + class_stakes(classes[count - 1], count - 1, issuer, day)
}

// The rows that give others votes in a company on a day, according to the register.
pub spec fn stakes_on(company: Company, id: CompanyId, day: Day) -> [Stake] {
  if company.exists_on(day) {
    stakes_in(company.classes, company.classes.size, id, day)
  } else {
    []
  }
}

// A company's votes outstanding on a day, according to the register.
pub spec fn total_on(company: Company, id: CompanyId, day: Day) -> Int {
  if company.exists_on(day) {
    company.classes.sum(class => votes_outstanding(class, id, day))
  } else {
    0
  }
}

pub spec fn Ballot.is_for(self, company: Company, id: CompanyId, day: Day) -> Bool {
  @stakes == stakes_on(company, id, day) and @total == total_on(company, id, day)
}

// A dissolved company has no votes at all.
pub fn Ballot.new(company: Company, id: CompanyId, day: Day) -> Ballot {
  claim result.is_for(company, id, day)
  claim if not company.exists_on(day) { result.total == 0 and result.stakes.is_empty() }
  claim if company.exists_on(day) {
    result.total == company.classes.sum(class => votes_outstanding(class, id, day))
  }

  claim every voter: CompanyId {
    if company.exists_on(day) {
      votes_of(result.stakes, voter)
        == company.classes.sum(class => votes_cast(class, voter, id, day))
    }
  }

  // Between them, the voters have each row's votes just once.
  claim if company.exists_on(day) {
    result.stakes.sum(stake => stake.votes)
      == company.classes.sum(class => votes_held(class, id, day))
  }

  // Its own shares never vote, whoever they're signed over to.
  claim every stake in result.stakes { stake.holder != id }

  var ballot = Ballot {}
  if not company.exists_on(day) { return ballot }
  for at, class in company.classes { ballot.add_class(class, at, id, day) }
  ballot
}

fn Ballot.add_class(edit self, class: ShareClass, at: Size, issuer: CompanyId, day: Day) {
  claim @total == old @total + votes_outstanding(class, issuer, day)
  claim @stakes == old @stakes + class_stakes(class, at, issuer, day)
  claim every voter: CompanyId {
    votes_of(@stakes, voter) == votes_of(old @stakes, voter) + votes_cast(class, voter, issuer, day)
  }

  claim @stakes.sum(stake => stake.votes)
    == (old @stakes).sum(stake => stake.votes) + votes_held(class, issuer, day)

  claim if (old @stakes).all(stake => stake.holder != issuer) {
    @stakes.all(stake => stake.holder != issuer)
  }

  if class.issue_on(day)?.votes_per_share == 0 { return }
  if class.is_overallocated_on(day) { @overallocated_classes.push(at) }

  // Shares of a class that isn't in issue carry no votes.
  issue = class.issue_on(day) else return
  @issues.push(ClassInIssue { class: at, issue })

  var own_shares: i128 = 0
  for done, holding in class.holdings {
    invariant own_shares == shares_held(class.holdings[..done], issuer, day)
    invariant every voter: CompanyId {
      shares = shares_voted(class.holdings[..done], voter, issuer, day)
      votes_of(@stakes, voter) == votes_of(old @stakes, voter) + shares * issue.votes_per_share
    }

    invariant @stakes.sum(stake => stake.votes)
      == (old @stakes).sum(stake => stake.votes)
        + shares_of_others(class.holdings[..done], issuer, day) * issue.votes_per_share

    if not holding.is_held_on(day) { continue }
    stake = Stake {
      class: at,
      row: holding.row,
      holder: holding.holder,
      shares: holding.shares,
      voter: holding.voter_on(day),
      agreement: holding.agreement_on(day),
      votes: i128(holding.shares) * issue.votes_per_share,
    }

    if holding.holder == issuer {
      own_shares += holding.shares
      @own_stakes.push(Stake { ..stake, voter: issuer, agreement: :unsigned, votes: 0 })
    } else {
      @stakes.push(stake)
    }
  }

  // If the company holds more of a class than it issued, that takes no votes from its other
  // classes.
  if own_shares < issue.shares {
    @total += (issue.shares - own_shares) * issue.votes_per_share
  }
}

// A ballot stays good for as long as none of its company's rows begins, ends or changes its voter.
pub proof fn same_rows_same_ballot(company: Company, id: CompanyId, day: Day, other: Day) {
  require company.is_same_on(day, other)
  claim stakes_on(company, id, day) == stakes_on(company, id, other)
  claim total_on(company, id, day) == total_on(company, id, other)

  prove every at, class in company.classes {
    class_stakes(class, at, id, day) == class_stakes(class, at, id, other)
      and votes_outstanding(class, id, day) == votes_outstanding(class, id, other)
  } by {
    same_rows_same_class(class, at, id, day, other)
  }

  prove every count in 0..=company.classes.size {
    stakes_in(company.classes, count, id, day) == stakes_in(company.classes, count, id, other)
  }
}

proof fn same_rows_same_class(class: ShareClass, at: Size, id: CompanyId, day: Day, other: Day) {
  require class.is_same_on(day, other)
  claim class_stakes(class, at, id, day) == class_stakes(class, at, id, other)
  claim votes_outstanding(class, id, day) == votes_outstanding(class, id, other)

  if class.issue_on(day) is some(issue) {
    same_rows_same_stakes(class.holdings, at, issue, id, day, other)
  }
}

proof fn same_rows_same_stakes(
  holdings: [Holding],
  at: Size,
  issue: Issue,
  id: CompanyId,
  day: Day,
  other: Day,
) {
  require every holding in holdings { holding.is_same_on(day, other) }
  claim stakes_among(holdings, at, issue, id, day) == stakes_among(holdings, at, issue, id, other)
  decreases holdings.size

  if holdings.size > 0 {
    same_rows_same_stakes(holdings[..holdings.size - 1], at, issue, id, day, other)
  }
}

pub proof fn equity_changes_no_ballot(company: Company, other: Company, id: CompanyId, day: Day) {
  require company.is_reweighted(other)
  claim stakes_on(company, id, day) == stakes_on(other, id, day)
  claim total_on(company, id, day) == total_on(other, id, day)

  prove every at, class in company.classes {
    class_stakes(class, at, id, day) == class_stakes(other.classes[at], at, id, day)
      and votes_outstanding(class, id, day) == votes_outstanding(other.classes[at], id, day)
  }
}
