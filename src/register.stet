// What the group office has recorded. Each `row` is the number that a spreadsheet shows beside the
// record, so that a finding can point to it.
import ./period { Day, Period, end_of_time }
import ./scale { Scale }

// These are far beyond any real company's, and keep every count of votes or equity inside an i128.
pub const max_shares = 1_000_000_000_000_000
pub const max_votes_per_share = 1_000_000_000
pub const max_equity_per_share = 1_000_000_000

pub type Shares = Int where 0 <= it <= max_shares
pub type VotesPerShare = Int where 0 <= it <= max_votes_per_share
pub type EquityPerShare = Int where 0 <= it <= max_equity_per_share

// A position in `Register.companies`.
pub type CompanyId = Size

pub data Register { companies: List<Company>, scale: Scale }

// A company still exists on the day that it's `dissolved`. Its declarations never overlap.
pub data Company {
  code: Text,
  name: Text,
  row: Int,
  dissolved: Day? = none,
  classes: List<ShareClass> = [],
  declarations: List<Declaration> = [],
}

// A class's issues never overlap. Its holdings add up, even if they have the same holder.
pub data ShareClass { name: Text, issues: List<Issue> = [], holdings: List<Holding> = [] }

pub data Issue {
  shares: Shares,
  votes_per_share: VotesPerShare,
  equity_per_share: EquityPerShare = 1,  // This is each share's weight in the profits.
  period: Period,
  row: Int,
}

pub data Holding {
  holder: CompanyId,
  shares: Shares,
  period: Period,
  row: Int,
  agreement: Agreement? = none,
}

// A holding's votes are signed over to `voter`. `last` is the last day on which both it and the
// holder exist.
pub data Agreement { voter: CompanyId, last: Day }

// Where a holding's agreement stands on one day. A lapsed one has the company that used to vote it.
pub type AgreementState = unsigned | standing | lapsed(CompanyId)

// `status` is a position in the scale, or none for a company that's declared to have no status.
pub data Declaration { status: Size?, period: Period, row: Int }

pub fn Company.exists_on(self, day: Day) -> Bool { not (@dissolved is some(last) and last < day) }

pub fn Company.declaration_on(self, day: Day) -> Declaration? {
  @declarations.first_where(declaration => declaration.period.covers(day))
}

pub fn ShareClass.issue_on(self, day: Day) -> Issue? {
  @issues.first_where(issue => issue.period.covers(day))
}

// A row of no shares is a closed account, and holds nothing.
pub fn Holding.is_held_on(self, day: Day) -> Bool { @shares > 0 and @period.covers(day) }

pub fn Holding.voter_on(self, day: Day) -> CompanyId {
  if @agreement is some(agreement) and day <= agreement.last { agreement.voter } else { @holder }
}

pub fn Holding.agreement_on(self, day: Day) -> AgreementState {
  agreement = @agreement else return :unsigned
  if day <= agreement.last { :standing } else { :lapsed(agreement.voter) }
}

pub fn ShareClass.issued_on(self, day: Day) -> Shares { @issue_on(day)?.shares else 0 }

pub fn ShareClass.allocated_on(self, day: Day) -> i128 {
  @holdings.sum(holding => if holding.period.covers(day) { i128(holding.shares) } else { 0 })
}

pub fn ShareClass.is_overallocated_on(self, day: Day) -> Bool {
  @allocated_on(day) > @issued_on(day)
}

pub spec fn Holding.is_same_on(self, day: Day, other: Day) -> Bool {
  @period.covers(day) == @period.covers(other)
    and @voter_on(day) == @voter_on(other)
    and @agreement_on(day) == @agreement_on(other)
}

// Whether the same rows and agreements stand on both days.
pub spec fn ShareClass.is_same_on(self, day: Day, other: Day) -> Bool {
  @issues.all(issue => issue.period.covers(day) == issue.period.covers(other))
    and @holdings.all(holding => holding.is_same_on(day, other))
}

pub spec fn Company.is_same_on(self, day: Day, other: Day) -> Bool {
  @exists_on(day) == @exists_on(other)
    and @classes.all(class => class.is_same_on(day, other))
    and @declarations.all(listed => listed.period.covers(day) == listed.period.covers(other))
}

// Whether the rows are the same, apart from their equity.
pub spec fn ShareClass.is_reweighted(self, other: ShareClass) -> Bool {
  @holdings == other.holdings and @issues.size == other.issues.size and every at, issue in @issues {
    other.issues[at] == Issue { ..issue, equity_per_share: other.issues[at].equity_per_share }
  }
}

pub spec fn Company.is_reweighted(self, other: Company) -> Bool {
  @dissolved == other.dissolved
    and @classes.size == other.classes.size
    and every at, class in @classes { class.is_reweighted(other.classes[at]) }
}

pub spec fn Register.is_reweighted(self, other: Register) -> Bool {
  @scale == other.scale
    and @companies.size == other.companies.size
    and every id, company in @companies { company.is_reweighted(other.companies[id]) }
}

pub spec fn ShareClass.is_same_but_for_agreements(self, other: ShareClass) -> Bool {
  @issues == other.issues
    and @holdings.size == other.holdings.size
    and every at, holding in @holdings {
      other.holdings[at] == Holding { ..holding, agreement: other.holdings[at].agreement }
    }
}

pub spec fn Company.is_same_but_for_agreements(self, other: Company) -> Bool {
  @dissolved == other.dissolved
    and @classes.size == other.classes.size
    and every at, class in @classes { class.is_same_but_for_agreements(other.classes[at]) }
}

pub spec fn Register.is_same_but_for_agreements(self, other: Register) -> Bool {
  @companies.size == other.companies.size
    and every id, company in @companies { company.is_same_but_for_agreements(other.companies[id]) }
}

// Returns the last day before the row next begins or ends, or its agreement lapses.
fn Holding.steady_until(self, day: Day) -> Day {
  claim result >= day
  claim every later: Day {
    if day <= later <= result { @is_same_on(day, later) }
  }

  last = @period.steady_until(day)
  if @agreement is some(agreement) and day <= agreement.last {
    min(last, agreement.last)
  } else {
    last
  }
}

// Returns the last day before one of the class's rows next begins, ends or changes its voter.
pub fn ShareClass.steady_until(self, day: Day) -> Day {
  claim result >= day
  claim every issue in @issues { result <= issue.period.steady_until(day) }
  claim every holding in @holdings { result <= holding.steady_until(day) }

  var last = end_of_time
  for issue in @issues { last = min(last, issue.period.steady_until(day)) }
  for holding in @holdings { last = min(last, holding.steady_until(day)) }
  last
}

// Returns the last day before anything that's recorded about the company next changes.
pub fn Company.steady_until(self, day: Day) -> Day {
  claim result >= day
  claim every later: Day {
    if day <= later <= result { @is_same_on(day, later) }
  }

  var last = end_of_time
  if @dissolved is some(dissolved) and day <= dissolved { last = dissolved }
  for class in @classes { last = min(last, class.steady_until(day)) }
  for declaration in @declarations { last = min(last, declaration.period.steady_until(day)) }
  last
}
