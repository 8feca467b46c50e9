// A slow, plain model of the spec, on small random registers. It calls none of the program's code.
import random
import ./load { Files }

pub const company_count = 5  // Company 0 is the parent.
pub const class_count = 2

// Days are those of January 1970, from 0. Nothing changes after this one, so it stands for
// "onward".
pub const last_day = 9

// Rows are numbered from 2, after the heading.
pub const first_row = 2

pub data Days { first: Int, last: Int }

pub data IssueRow {
  company: Int,
  class: Int,
  votes_each: Int,
  equity_each: Int = 1,
  issued: Int,
  days: Days,
}

pub data HoldingRow {
  holder: Int,
  company: Int,
  class: Int,
  shares: Int,
  days: Days,
  voted_by: Int? = none,
}

pub data StatusRow { company: Int, status: Text, days: Days }

pub table Rule | wording: Str {
  majority     | "more than 50%"
  half         | "at least 50%"
  two_thirds   | "at least 2/3"
}

pub data World {
  rule: Rule,
  dissolved: List<Int?> = [],
  issues: List<IssueRow> = [],
  holdings: List<HoldingRow> = [],
  statuses: List<StatusRow> = [],
}

pub fn Days.has(self, day: Int) -> Bool { @first <= day <= @last }

fn random_days(edit rng: random.Rng) -> Days {
  first = if rng.below(2) == 0 { 0 } else { rng.below(last_day) }
  last = if rng.below(2) == 0 { last_day } else { first + rng.below(last_day - first) }
  Days { first, last }
}

// Returns one period or two that don't overlap, and that usually cover every day.
fn random_history(edit rng: random.Rng) -> List<Days> {
  cut = rng.below(last_day - 2)
  match rng.below(6) {
    0 => [random_days(edit rng)]
    1 | 2 => [Days { first: cut + 1 + rng.below(2), last: last_day }, Days { first: 0, last: cut }]
    else => [Days { first: 0, last: last_day }]
  }
}

// Names a voter on about a third of the rows. It may be the holder, and a company's own shares may
// have one too.
fn World.add_agreements(edit self, edit rng: random.Rng) {
  for edit row in @holdings {
    voter = rng.below(company_count)
    is_allowed = voter != row.company or voter == row.holder
    if rng.below(5) < 2 and is_allowed { row.voted_by = voter }
  }
}

// The same seed gives the same rows, with agreements or without.
pub fn World.random(seed: u64, has_agreements: Bool = false) -> World {
  var rng = random.new(seed)
  var world = World { rule: Rule.all[rng.below(3)] }
  for company in 0..company_count {
    world.dissolved.push(if rng.below(6) == 0 { rng.below(last_day) } else { none })
    for class in 0..class_count {
      for days in random_history(edit rng) {
        votes_each = if class == 0 { 1 } else { [0, 0, 1, 3][rng.below(4)] }
        world.issues.push(IssueRow { company, class, votes_each, issued: rng.below(7), days })
      }
    }

    for days in random_history(edit rng) {
      status = ["whole", "subsidiary", "associate", "none"][rng.below(4)]
      world.statuses.push(StatusRow { company, status, days })
    }
  }

  for _ in 0..rng.below(25) {
    world.holdings.push(HoldingRow {
      holder: rng.below(company_count),
      company: rng.below(company_count),
      class: rng.below(3) / 2,
      shares: rng.below(5),
      days: random_days(edit rng),
    })
  }

  for edit issue in world.issues { issue.equity_each = [0, 1, 1, 2][rng.below(4)] }
  if has_agreements { world.add_agreements(edit rng) }
  world
}

// Most random registers are overallocated somewhere, which hides the interests. This one has more
// holdings, and nearly always issues enough shares for them on one day, often with none to spare.
pub fn World.random_tangle(seed: u64, day: Int, has_agreements: Bool = false) -> World {
  var world = World.random(seed), rng = random.new(~seed)
  days = Days { first: 0, last: last_day }
  for company in 1..company_count {
    // An earlier company holds a large stake, and any company a small one.
    for (holder, most) in [(rng.below(company), 30), (rng.below(company_count), 6)] {
      world.holdings.push(HoldingRow { holder, company, class: 0, shares: rng.below(most), days })
    }
  }

  for at in 0..world.issues.size {
    issue = copy world.issues[at]
    if not issue.days.has(day) or rng.below(20) == 0 { continue }
    world.issues[at].issued += world.excess(issue.company, issue.class, day) + rng.below(4) / 2
  }

  if has_agreements { world.add_agreements(edit rng) }
  world
}

pub fn date(day: Int?) -> Text {
  if day is some(n) and n < last_day { "1970-01-0{n + 1}" } else { "" }
}

fn Days.cells(self) -> Text { "{date(@first)},{date(@last)}" }
fn sheet(heading: Str, rows: [Text]) -> Text { "{heading}\n{rows.join("\n")}" }

pub fn World.files(self) -> Files {
  companies = List.filled_by(company_count, id => "C{id},,{date(@dissolved[id])}")
  Files {
    companies: sheet("company,name,dissolved", companies),
    thresholds: sheet("status,votes,control", [
      "associate,at least 25%,no",
      "whole,at least 100%,yes",
      "subsidiary,{@rule.wording},yes",
    ]),
    classes: sheet(
      "company,class,votes_per_share,issued,from,to,equity_per_share",
      @issues.map(row => {
        "C{row.company},{row.class},{row.votes_each},{row.issued},{row.days.cells()},{row.equity_each}"
      }),
    ),
    holdings: sheet("holder,company,class,shares,from,to,voted_by", @holdings.map(row => {
      voter = row.voted_by.map(id => "C{id}") else ""
      "C{row.holder},C{row.company},{row.class},{row.shares},{row.days.cells()},{voter}"
    })),
    statuses: sheet("company,status,from,to", @statuses.map(row => {
      "C{row.company},{row.status},{row.days.cells()}"
    })),
  }
}

pub fn World.is_gone(self, company: Int, day: Int) -> Bool {
  @dissolved[company] is some(last) and day > last
}

pub fn World.issue(self, company: Int, class: Int, day: Int) -> IssueRow? {
  @issues.first_where(row => row.company == company and row.class == class and row.days.has(day))
}

pub fn World.excess(self, company: Int, class: Int, day: Int) -> Int {
  held =
    @holdings.filter(row => row.company == company and row.class == class and row.days.has(day))
  held.sum(row => row.shares) - (@issue(company, class, day)?.issued else 0)
}

pub fn World.voter(self, row: HoldingRow, day: Int) -> Int {
  named = row.voted_by else return row.holder
  if row.holder == row.company { return row.holder }
  if @is_gone(row.holder, day) or @is_gone(named, day) { row.holder } else { named }
}

pub fn World.votes_of(self, row: HoldingRow, day: Int) -> Int {
  if row.holder == row.company or not row.days.has(day) { return 0 }
  if @is_gone(row.holder, day) or @is_gone(row.company, day) { return 0 }
  row.shares * (@issue(row.company, row.class, day)?.votes_each else 0)
}

pub fn World.total_votes(self, company: Int, day: Int) -> Int {
  var total = 0
  for issue in @issues {
    if issue.company != company or not issue.days.has(day) { continue }
    var shares = issue.issued
    for row in @holdings {
      is_own = row.holder == company and row.company == company
      if is_own and row.class == issue.class and row.days.has(day) { shares -= row.shares }
    }

    if shares > 0 { total += shares * issue.votes_each }
  }

  total
}

pub fn World.is_enough(self, votes: Int, total: Int) -> Bool {
  total > 0 and match @rule {
    :majority => 2 * votes > total
    :half => 2 * votes >= total
    :two_thirds => 3 * votes >= 2 * total
  }
}

// A set of companies is an Int with a bit for each.
pub fn is_in(set: Int, company: Int) -> Bool { ((set >> company) & 1) == 1 }

pub fn World.pooled(self, set: Int, company: Int, day: Int) -> Int {
  @holdings.sum(row => if row.company == company and is_in(set, @voter(row, day)) {
    @votes_of(row, day)
  } else {
    0
  })
}

// This doesn't grow anything. The group is what's common to every set that has the parent and
// controls nobody beyond itself.
pub fn World.group(self, day: Int) -> Int {
  var common = (1 << company_count) - 1
  for set in 1..(1 << company_count) by 2 {
    var is_closed = true
    for company in 0..company_count {
      if is_in(set, company) { continue }
      if @is_enough(@pooled(set, company, day), @total_votes(company, day)) { is_closed = false }
    }

    if is_closed { common = common & set }
  }

  common
}

pub fn World.status(self, group: Int, company: Int, day: Int) -> Text {
  votes = @pooled(group, company, day)
  total = @total_votes(company, day)
  if is_in(group, company) {
    return if votes >= total { "whole" } else { "subsidiary" }
  }

  if total > 0 and 4 * votes >= total { "associate" } else { "none" }
}

pub fn World.declared(self, company: Int, day: Int) -> Text {
  @statuses.first_where(row => row.company == company and row.days.has(day))?.status else "none"
}

pub fn World.declaring_row(self, company: Int, day: Int) -> Int? {
  first_row + try @statuses.find_where(row => row.company == company and row.days.has(day))
}

// Returns how many steps of control a company is from the parent, or none if it's outside the
// group.
pub fn World.distance(self, company: Int, day: Int) -> Int? {
  var set = 1
  for steps in 0..company_count {
    if is_in(set, company) { return steps }
    inside = set
    for other in 0..company_count {
      if @is_enough(@pooled(inside, other, day), @total_votes(other, day)) {
        set = set | (1 << other)
      }
    }
  }

  none
}
