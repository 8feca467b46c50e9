// What `interests` should print for one of the model's registers. Like the model, it calls none of
// the program's code.
import ./model { World, class_count, company_count, first_row, is_in }

// The equity in a company that's in one holder's name.
fn held(world: World, holder: Int, company: Int, day: Int) -> Int {
  world.holdings
    .filter(row => row.holder == holder and row.company == company and row.days.has(day))
    .sum(row => row.shares * (world.issue(company, row.class, day)?.equity_each else 0))
}

fn equity(world: World, company: Int, day: Int) -> Int {
  issues = world.issues.filter(row => row.company == company and row.days.has(day))
  issues.sum(row => row.issued * row.equity_each) - held(world, company, company, day)
}

fn own_note(world: World, company: Int, day: Int) -> Text {
  for class in 0..class_count {
    issue = world.issue(company, class, day)
    is_idle = issue?.votes_each == 0 and issue?.equity_each == 0
    if world.excess(company, class, day) > 0 and not is_idle { return "overallocated" }
  }

  if equity(world, company, day) == 0 { "no equity" } else { "" }
}

fn notes_on(world: World, group: Int, day: Int) -> List<Text> {
  var notes = List<Text>.filled(company_count, "")
  for _ in 0..=company_count {
    for company in 1..company_count {
      var note = own_note(world, company, day)
      for member in 1..company_count {
        is_blank = member != company and is_in(group, member) and notes[member] != ""
        if note == "" and is_blank and held(world, member, company, day) > 0 {
          note = "depends on C{member}"
        }
      }

      notes[company] = note
    }
  }

  notes
}

fn determinant(rows: [List<Int>]) -> Int {
  first = rows.first() else return 1
  var sum = 0
  for at, cell in first {
    if cell == 0 { continue }
    minor = determinant(rows[1..].map(row => row[..at] + row[at + 1..]))
    sum += if at % 2 == 0 { cell * minor } else { -cell * minor }
  }

  sum
}

// The factors of one company's sum, which has to come to 0.
fn equation(world: World, group: Int, company: Int, day: Int) -> List<Int> {
  List.filled_by(company_count, holder => {
    if holder == company { return equity(world, company, day) }
    if is_in(group, holder) { -held(world, holder, company, day) } else { 0 }
  })
}

// This follows no trail from the parent, and looks for no circles. It tries setting each set of
// companies to 0, solves for the rest by Cramer's rule, and takes the least of the answers that
// fit.
fn millionths(world: World, group: Int, notes: [Text], day: Int) -> List<Int> {
  equations = List.filled_by(company_count, company => equation(world, group, company, day))
  var least = List.filled(company_count, Int.max_value())
  for zeros in 0..(1 << company_count) by 2 {
    rows = List.filled_by(company_count, company => {
      if company != 0 and notes[company] == "" and not is_in(zeros, company) {
        return equations[company]
      }

      List.filled_by(company_count, column => if column == company { 1 } else { 0 })
    })

    below = determinant(rows)
    if below == 0 { continue }
    above = List.filled_by(company_count, company => {
      var replaced = copy rows
      for at in 0..company_count {
        replaced[at][company] = if at == 0 { 1 } else { 0 }
      }

      determinant(replaced)
    })

    var fits = true
    for company in 1..company_count {
      var sum = 0
      for at, factor in equations[company] { sum += factor * above[at] }
      if notes[company] == "" and sum != 0 { fits = false }
    }

    if not fits { continue }
    for at in 0..company_count { least[at] = min(least[at], above[at] * 1_000_000 / below) }
  }

  least
}

fn percent(millionths: Int) -> Text {
  digits = millionths.zero_pad(5)
  "{digits[..digits.size - 4]}.{digits[digits.size - 4..]}"
}

// Returns the lines below the heading.
pub fn lines(world: World, day: Int) -> List<Text> {
  group = world.group(day)
  notes = notes_on(world, group, day)
  interests = millionths(world, group, notes, day)
  var lines = List<Text>()
  for company in 1..company_count {
    var rows = List<Text>()
    for at, row in world.holdings {
      is_held = row.company == company and row.shares > 0 and row.days.has(day)
      is_groups = is_in(group, row.holder) or is_in(group, world.voter(row, day))
      if is_held and row.holder != company and is_groups { rows.push("{at + first_row}") }
    }

    if rows.is_empty() or world.is_gone(company, day) { continue }
    is_member = is_in(group, company)
    total = world.total_votes(company, day)
    var line = "C{company},,{world.status(group, company, day)},"
    line += if is_member { "yes," } else { "no," }
    if total > 0 {
      line += percent(world.pooled(group, company, day) * 1_000_000 / total)
    }

    if notes[company] == "" {
      direct = held(world, 0, company, day) * 1_000_000 / equity(world, company, day)
      line += ",{percent(direct)},{percent(interests[company])},"
      if is_member { line += percent(1_000_000 - interests[company]) }
    } else {
      line += ",,,"
    }

    lines.push("{line},{rows.join(" ")},{notes[company]}")
  }

  lines
}
