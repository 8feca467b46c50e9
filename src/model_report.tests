// What the reports should say about one of the model's registers on one day, without dates or
// percentages. Like the model, it calls none of the program's code.
//
// Each paragraph is a line of the report, together with the rows that are indented below it.
import ./model { HoldingRow, World, class_count, company_count, date, first_row, is_in }

fn many(number: Int, noun: Str) -> Text { "{number} {noun}{if number == 1 { "" } else { "s" }}" }

fn worded(world: World, status: Str) -> Text {
  match status {
    "whole" => "whole (at least 100%)"
    "subsidiary" => "subsidiary ({world.rule.wording})"
    "associate" => "associate (at least 25%)"
    else => "no status"
  }
}

fn dissolution(world: World, company: Int) -> Text {
  place = "companies.csv row {company + first_row}"
  "C{company} was dissolved on {date(world.dissolved[company])} ({place})"
}

fn holding_line(at: Int, row: HoldingRow) -> Text {
  shares = many(row.shares, "{row.class} share")
  "    holdings.csv row {at + first_row}: C{row.holder} holds {shares}"
}

fn is_member(world: World, company: Int, day: Int) -> Bool {
  is_in(world.group(day), company) and not world.is_gone(company, day)
}

// Whether the voter was inside the group before the company that it votes in.
fn is_founding(world: World, row: HoldingRow, day: Int) -> Bool {
  world.distance(world.voter(row, day), day) is some(voter)
    and world.distance(row.company, day) is some(company)
    and voter < company
}

// Returns the holdings in a company that carry votes, or would if their holder could cast them.
fn voting_rows(world: World, company: Int, day: Int) -> List<(Int, HoldingRow)> {
  var rows = List<(Int, HoldingRow)>()
  for class in 0..class_count {
    if (world.issue(company, class, day)?.votes_each else 0) == 0 { continue }
    for at, row in world.holdings {
      is_held = row.shares > 0 and row.days.has(day)
      if (row.company, row.class) == (company, class) and is_held { rows.push((at, row)) }
    }
  }

  rows
}

// Words the row's agreement, or returns "" if it has none or its holder is dissolved.
fn agreement(world: World, row: HoldingRow, day: Int) -> Text {
  named = row.voted_by else return ""
  if named == row.holder or world.is_gone(row.holder, day) { return "" }
  if not world.is_gone(named, day) { return ", voted by C{named}" }
  ", no longer voted by C{named} (dissolved {date(world.dissolved[named])})"
}

// Returns none for a holding that the count should leave out.
fn effect(world: World, row: HoldingRow, day: Int) -> Text? {
  voter = world.voter(row, day)
  if is_member(world, voter, day) {
    votes = many(world.votes_of(row, day), "vote")
    is_later = is_member(world, row.company, day) and not is_founding(world, row, day)
    return if is_later { "{votes}, though control doesn't rest on them" } else { votes }
  }

  if world.is_gone(voter, day) { return "not counted: {dissolution(world, voter)}" }
  if agreement(world, row, day) == "" and world.declared(voter, day) == "none" { return none }
  "not counted: C{voter} is outside the group"
}

fn count(world: World, opening: Str, company: Int, day: Int, is_link: Bool) -> Text {
  var issues = "", own = "", others = "", warnings = "", votes = 0
  for at, issue in world.issues {
    if issue.company != company or not issue.days.has(day) or issue.votes_each == 0 { continue }
    shares = many(issue.issued, "{issue.class} share")
    each_has = many(issue.votes_each, "vote")
    issues += "\n    classes.csv row {at + first_row}: {shares} issued, {each_has} each"
  }

  for (at, row) in voting_rows(world, company, day) {
    if row.holder == company {
      own += "\n{holding_line(at, row)} in itself, left out of the total"
    } else if not is_link or is_founding(world, row, day) {
      voter = world.voter(row, day)
      voted_by = agreement(world, row, day)
      others += "\n{holding_line(at, row)}{voted_by}, {effect(world, row, day) else continue}"
      if is_member(world, voter, day) { votes += world.votes_of(row, day) }
    }
  }

  for class in 0..class_count {
    if world.excess(company, class, day) > 0 and world.issue(company, class, day)?.votes_each != 0 {
      warnings += "\n    Warning: its {class} shares are overallocated, so this count may be wrong."
    }
  }

  total = many(world.total_votes(company, day), "vote")
  "  {opening} {votes} of {total}{issues}{own}{others}{warnings}"
}

// Returns the company's own count, and then one for each member between it and the parent.
fn counts(world: World, company: Int, day: Int) -> List<Text> {
  var needed = Set.of([company])
  for _ in 0..company_count {
    for link in needed.keys() {
      for (_, row) in voting_rows(world, link, day) {
        voter = world.voter(row, day)
        is_counted = link == company and is_member(world, voter, day)
        if is_counted or is_founding(world, row, day) { needed.add(voter) }
      }
    }
  }

  links = needed.keys().filter(link => link != company and link != 0)
  [count(world, "The group holds", company, day, is_link: false)]
    + links.map(link => count(world, "C{link} is controlled through", link, day, is_link: true))
}

fn misclassification(world: World, company: Int, day: Int) -> List<Text> {
  declared = if world.declaring_row(company, day) is some(row) {
    "{worded(world, world.declared(company, day))}, in statuses.csv row {row}"
  } else {
    "nothing in statuses.csv"
  }

  opening: List<Text> = ["MISCLASSIFIED: C{company}", "  Declared: {declared}"]
  if world.is_gone(company, day) {
    return opening + ["  Found: no status, since {dissolution(world, company)}"]
  }

  status = worded(world, world.status(world.group(day), company, day))
  control = if is_member(world, company, day) { "controlled" } else { "not controlled" }
  opening + ["  Found: {status}, {control}"] + counts(world, company, day)
}

fn overallocation(world: World, company: Int, class: Int, day: Int) -> List<Text> {
  excess = world.excess(company, class, day)
  var totals = "  {many(excess, "share")} held, but classes.csv gives no issued total"
  for at, issue in world.issues {
    if (issue.company, issue.class) == (company, class) and issue.days.has(day) {
      totals = "  {many(issue.issued + excess, "share")} held, {excess} more than the "
        + "{issue.issued} issued (classes.csv row {at + first_row})"
    }
  }

  var paragraphs: List<Text> = ["OVERALLOCATED: {class} shares of C{company}", totals]
  for at, row in world.holdings {
    if (row.company, row.class) == (company, class) and row.shares > 0 and row.days.has(day) {
      paragraphs.push(holding_line(at, row))
    }
  }

  paragraphs
}

// Returns the paragraphs of each finding that `check` should have for a day.
pub fn check(world: World, day: Int) -> List<List<Text>> {
  var findings = List<List<Text>>()
  for company in 0..company_count {
    status = world.status(world.group(day), company, day)
    if company != 0 and world.declared(company, day) != status {
      findings.push(misclassification(world, company, day))
    }

    for class in 0..class_count {
      if world.excess(company, class, day) > 0 {
        findings.push(overallocation(world, company, class, day))
      }
    }

    for at, row in world.holdings {
      is_party = company == row.holder or company == row.company
      if is_party and world.is_gone(company, day) and row.shares > 0 and row.days.has(day) {
        title = "STALE: the stake of C{row.holder} in C{row.company}"
        findings.push([title, "  {dissolution(world, company)}", holding_line(at, row)])
      }
    }
  }

  findings
}

fn standing(world: World, company: Int, day: Int) -> Text {
  "C{company}: {worded(world, world.status(world.group(day), company, day))}"
}

fn warnings_of_left_out(world: World, day: Int) -> List<Text> {
  var lines = List<Text>()
  for company in 0..company_count {
    if world.is_gone(company, day) or is_member(world, company, day) { continue }
    held = world.holdings.filter(row => {
      row.company == company and row.shares > 0 and row.days.has(day)
    })

    is_held = held.any(row => row.holder == 0 or is_member(world, row.holder, day))
    is_voted = held.any(row => is_member(world, world.voter(row, day), day))
    if not is_held and not is_voted { continue }
    for class in 0..class_count {
      if world.excess(company, class, day) <= 0 { continue }
      reason = match world.issue(company, class, day)?.votes_each {
        none => "classes.csv gives no issued total for its {class} shares"
        some(0) => continue
        else => "its {class} shares are overallocated"
      }

      lines.push("Warning: C{company} is left out, but {reason}.")
    }
  }

  lines
}

// Returns the warnings that `group` and `interests` share.
pub fn warnings_of_dissolved_holders(world: World, day: Int) -> List<Text> {
  var lines = List<Text>()
  for at, row in world.holdings {
    if row.shares == 0 or not row.days.has(day) or not world.is_gone(row.holder, day) { continue }
    if row.company == 0 or world.is_gone(row.company, day) { continue }
    lines.push(
      "Warning: holdings.csv row {at + first_row}: C{row.holder} was dissolved on "
        + "{date(world.dissolved[row.holder])}, but still holds shares in C{row.company}."
    )
  }

  lines
}

// Returns the paragraphs of each section of `group`, with those nearest to the parent first.
pub fn group(world: World, day: Int) -> List<List<Text>> {
  var members = List<List<Text>>()
  for distance in 1..company_count {
    for company in 0..company_count {
      if world.distance(company, day) != distance { continue }
      members.push([standing(world, company, day), counts(world, company, day)[0]])
    }
  }

  controlled = if members.size == 1 { "1 company" } else { "{members.size} companies" }
  var opening: List<Text> = ["On 1970-01-{(day + 1).zero_pad(2)}, C0 controls {controlled}."]
  if world.is_gone(0, day) { opening.push("{dissolution(world, 0)}.") }
  members.insert(0, opening)
  warnings = warnings_of_left_out(world, day) + warnings_of_dissolved_holders(world, day)
  if warnings.is_empty() { members } else { members + [warnings] }
}

// Returns the paragraphs of `explain`.
pub fn explain(world: World, company: Int, day: Int) -> List<Text> {
  opening = "On 1970-01-{(day + 1).zero_pad(2)}, C{company}"
  if world.is_gone(company, day) {
    return ["{opening} no longer exists: {dissolution(world, company)}."]
  }

  if company == 0 { return ["{opening} is the parent."] }
  verb = if is_member(world, company, day) { "is" } else { "is not" }
  ["{opening} {verb} controlled by C0.", standing(world, company, day)]
    + counts(world, company, day)
}
