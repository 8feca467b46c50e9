// Who has how many of one company's votes on one day.
import ./period { Day }
import ./register { Company, CompanyId, Holding, Issue, ShareClass }
import ./threshold { Votes }

// Each `class` is a position in the company's classes.
pub data Stake { class: Size, holding: Holding, votes: Votes } where votes >= 0
pub data ClassInIssue { class: Size, issue: Issue }

// Classes without votes are left out.
pub data Ballot {
  total: Votes = 0,
  stakes: List<Stake> = [],      // These are held by other companies.
  own_stakes: List<Stake> = [],  // The company holds these in itself, so they have no votes.
  issues: List<ClassInIssue> = [],
  overallocated_classes: List<Size> = [],
}

spec fn shares_held(holdings: [Holding], holder: CompanyId, day: Day) -> Int {
  holdings.sum(holding => {
    if holding.holder == holder and holding.period.covers(day) { holding.shares } else { 0 }
  })
}

spec fn votes_held(class: ShareClass, holder: CompanyId, day: Day) -> Int {
  issue = class.issue_on(day) else return 0
  shares_held(class.holdings, holder, day) * issue.votes_per_share
}

spec fn votes_outstanding(class: ShareClass, issuer: CompanyId, day: Day) -> Int {
  issue = class.issue_on(day) else return 0
  max(issue.shares - shares_held(class.holdings, issuer, day), 0) * issue.votes_per_share
}

spec fn votes_of(stakes: [Stake], holder: CompanyId) -> Int {
  stakes.sum(stake => if stake.holding.holder == holder { stake.votes } else { 0 })
}

// A dissolved company has no votes at all.
pub fn Ballot.new(company: Company, id: CompanyId, day: Day) -> Ballot {
  claim if not company.exists_on(day) { result.total == 0 and result.stakes.is_empty() }
  claim if company.exists_on(day) {
    result.total == company.classes.sum(class => votes_outstanding(class, id, day))
  }

  claim every holder: CompanyId {
    if company.exists_on(day) and holder != id {
      votes_of(result.stakes, holder)
        == company.classes.sum(class => votes_held(class, holder, day))
    }
  }

  // A company never votes on itself.
  claim every stake in result.stakes { stake.holding.holder != id }

  var ballot = Ballot {}
  if not company.exists_on(day) { return ballot }
  for at, class in company.classes { ballot.add_class(class, at, id, day) }
  ballot
}

fn Ballot.add_class(edit self, class: ShareClass, at: Size, issuer: CompanyId, day: Day) {
  claim @total == old @total + votes_outstanding(class, issuer, day)
  claim every holder: CompanyId {
    votes_of(@stakes, holder)
      == votes_of(old @stakes, holder)
        + if holder == issuer { 0 } else { votes_held(class, holder, day) }
  }

  claim if (old @stakes).all(stake => stake.holding.holder != issuer) {
    @stakes.all(stake => stake.holding.holder != issuer)
  }

  if class.issue_on(day)?.votes_per_share == 0 { return }
  if class.is_overallocated_on(day) { @overallocated_classes.push(at) }

  // Shares of a class that isn't in issue carry no votes.
  issue = class.issue_on(day) else return
  @issues.push(ClassInIssue { class: at, issue })

  var own_shares: i128 = 0
  for done, holding in class.holdings {
    invariant own_shares == shares_held(class.holdings[..done], issuer, day)
    invariant every holder: CompanyId {
      shares = if holder == issuer { 0 } else { shares_held(class.holdings[..done], holder, day) }
      votes_of(@stakes, holder) == votes_of(old @stakes, holder) + shares * issue.votes_per_share
    }

    if not holding.is_held_on(day) { continue }
    if holding.holder == issuer {
      own_shares += holding.shares
      @own_stakes.push(Stake { class: at, holding, votes: 0 })
    } else {
      @stakes.push(Stake {
        class: at,
        holding,
        votes: i128(holding.shares) * issue.votes_per_share,
      })
    }
  }

  // If the company holds more of a class than it issued, that takes no votes from its other
  // classes.
  if own_shares < issue.shares {
    @total += (issue.shares - own_shares) * issue.votes_per_share
  }
}
