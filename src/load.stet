// Builds a Register from the office's files, or refuses them with everything that's wrong.
import ./period { Day, end_of_time }
import ./register {
  Agreement, Company, CompanyId, Declaration, Holding, Issue, Register, ShareClass,
  max_equity_per_share, max_shares, max_votes_per_share,
}
import ./scale { Scale, Status }
import ./sheet { BadRow, Row, Sheet }
import ./threshold { Threshold }

pub data Files { companies: Text, thresholds: Text, classes: Text, holdings: Text, statuses: Text }
pub data Refused { complaints: List<Text> }

// The office may declare this in place of a status.
const no_status = "none"

// A file is only read once those that it refers to are sound, so one mistake isn't reported again
// for each row that depends on it.
pub fn load(files: Files) -> Register {
  var draft = Draft {}
  refuse_any(
    Sheet.companies.each_row(files.companies, row => draft.add_company(row))
      + Sheet.thresholds.each_row(files.thresholds, row => draft.add_status(row))
  )

  scale = make_scale(draft.statuses)
  refuse_any(Sheet.classes.each_row(files.classes, row => draft.add_issue(row)))
  refuse_any(
    Sheet.holdings.each_row(files.holdings, row => draft.add_holding(row))
      + Sheet.statuses.each_row(files.statuses, row => draft.add_declaration(row, scale))
  )

  Register { companies: take draft.companies, scale }
}

fn refuse_any(take complaints: List<Text>) {
  if not complaints.is_empty() { fail Refused { complaints } }
}

fn make_scale(statuses: [Status]) -> Scale {
  Scale(statuses) catch e {
    complaint = match e {
      :no_control => "{Sheet.thresholds.file_name()}: no status has \"yes\" under control"
      :same_threshold(first, second) =>
        "{Sheet.thresholds.place(second.row)}: the threshold is the same as in row {first.row}"
      :control_is_easier(controlling, other) =>
        "{Sheet.thresholds.place(other.row)}: this doesn't mean control, but the lower threshold "
          + "in row {controlling.row} does"
    }

    fail Refused { complaints: [complaint] }
  }
}

type Draft {
  companies: List<Company> = [],
  ids: Map<Text, CompanyId> = Map(),
  statuses: List<Status> = [],
}

fn Draft.company_id(self, row: Row, column: Str) -> CompanyId {
  @ids.get(row.text(column))
    else fail row.invalid(column, "listed in {Sheet.companies.file_name()}")
}

fn Draft.add_company(edit self, row: Row) {
  code = row.text("company")
  if @ids.get(code) is some(id) {
    fail BadRow { message: "\"{code}\" is already in row {@companies[id].row}" }
  }

  dissolved = row.optional_day("dissolved")
  @ids[code] = @companies.size
  @companies.push(Company { code, name: row.cell("name"), row: row.number, dissolved })
}

fn Draft.add_status(edit self, row: Row) {
  name = row.text("status")
  if name == no_status {
    fail BadRow { message: "\"{name}\" is kept for a company with no status" }
  }

  if @statuses.first_where(status => status.name == name) is some(earlier) {
    fail BadRow { message: "\"{name}\" is already in row {earlier.row}" }
  }

  wording = row.text("votes")
  threshold = Threshold.parse(wording.lower_ascii()) else fail row.invalid(
    "votes",
    `like "more than 50%" or "at least 2/3", need some votes, and be possible to meet`,
  )

  is_control = match row.text("control").lower_ascii() {
    "yes" => true
    "no" => false
    else => fail row.invalid("control", "yes or no")
  }

  @statuses.push(Status { name, threshold, wording, is_control, row: row.number })
}

fn Draft.add_issue(edit self, row: Row) {
  id = @company_id(row, "company")
  name = row.text("class")
  issue = Issue {
    votes_per_share: row.whole_number("votes_per_share", max_votes_per_share),
    equity_per_share: row.optional_whole_number("equity_per_share", max_equity_per_share) else 1,
    shares: row.whole_number("issued", max_shares),
    period: row.period(),
    row: row.number,
  }

  edit classes = @companies[id].classes
  edit class = classes.first_where(listed => listed.name == name)
    else return classes.push(ShareClass { name, issues: [issue] })

  for earlier in class.issues {
    both = earlier.period.overlap(issue.period) else continue
    fail BadRow { message: "row {earlier.row} also gives this class's total {both.text()}" }
  }

  class.issues.push(issue)
}

fn Draft.add_holding(edit self, row: Row) {
  holder = @company_id(row, "holder")
  id = @company_id(row, "company")
  agreement = @agreement(row, holder, id)
  name = row.text("class")
  edit class = @companies[id].classes.first_where(listed => listed.name == name)
    else fail row.invalid(
      "class",
      "listed for {row.cell("company")} in {Sheet.classes.file_name()}",
    )

  shares = row.whole_number("shares", max_shares)
  class.holdings.push(Holding { holder, shares, period: row.period(), row: row.number, agreement })
}

fn Draft.agreement(self, row: Row, holder: CompanyId, issuer: CompanyId) -> Agreement? {
  require holder < @companies.size
  spec is_signed = row.is_filled("voted_by") and @ids.get(row.cell("voted_by")) != holder

  // An agreement is with the company in the cell, and stands just while both parties exist.
  claim if succeeds { (result is not none) == is_signed }
  claim if succeeds and result is some(agreement) {
    @ids.get(row.cell("voted_by")) == agreement.voter
      and agreement.voter != issuer
      and every day: Day {
        (day <= agreement.last)
          == (@companies[holder].exists_on(day) and @companies[agreement.voter].exists_on(day))
      }
  }

  if not row.is_filled("voted_by") { return none }
  voter = @company_id(row, "voted_by")
  if voter == holder { return none }
  if voter == issuer {
    fail row.invalid("voted_by", "a company other than the one whose shares they are")
  }

  holders_last = @companies[holder].dissolved else end_of_time
  voters_last = @companies[voter].dissolved else end_of_time
  Agreement { voter, last: min(holders_last, voters_last) }
}

fn Draft.add_declaration(edit self, row: Row, scale: Scale) {
  id = @company_id(row, "company")
  name = row.text("status")
  status = scale.statuses.find_where(listed => listed.name == name)
  if status is none and name != no_status {
    fail row.invalid("status", "\"{no_status}\" or listed in {Sheet.thresholds.file_name()}")
  }

  period = row.period()
  edit declarations = @companies[id].declarations
  for earlier in declarations {
    both = earlier.period.overlap(period) else continue
    fail BadRow { message: "row {earlier.row} also gives this company's status {both.text()}" }
  }

  declarations.push(Declaration { status, period, row: row.number })
}
