// Compares the findings with the model's, by day and by run, starting from the text of the files.
import ./check_report
import ./evidence { Count }
import ./load { load }
import ./model { World, class_count, company_count, first_row, is_in, last_day }
import ./period { Dated, end_of_time, start_of_time }
import ./samples
import ./sheet { Sheet }

const all_days = Period { first: start_of_time, last: end_of_time }

fn modeled(world: World, day: Int) -> List<Text> {
  var lines = List<Text>()
  group = world.group(day)
  for company in 0..company_count {
    declared = world.declared(company, day)
    status = world.status(group, company, day)
    if company != 0 and declared != status {
      lines.push("{company} is {status}, not {declared}, controlled: {is_in(group, company)}")
    }

    for class in 0..class_count {
      excess = world.excess(company, class, day)
      if excess <= 0 { continue }
      lines.push("{company} has {excess} too many of class {class}")
      for at, row in world.holdings {
        if (row.company, row.class) == (company, class) and row.shares > 0 and row.days.has(day) {
          lines.push("row {at + first_row} is in an excess")
        }
      }
    }

    for at, row in world.holdings {
      is_party = company == row.holder or company == row.company
      if is_party and world.is_gone(company, day) and row.shares > 0 and row.days.has(day) {
        lines.push("row {at + first_row} outlasts {company}")
      }
    }
  }

  lines.sorted()
}

fn value_on<T: Copy>(history: [Dated<T>], day: Int) -> T {
  runs = history.filter(run => run.period.covers(day))
  expect runs.size == 1
  runs[0].value
}

fn reported(register: Register, findings: Findings, day: Int) -> List<Text> {
  var lines = List<Text>()
  for finding in findings.misclassified {
    if not finding.period.covers(day) { continue }
    status = status_name(register, finding.mismatch.earned)
    declared = status_name(register, finding.mismatch.declaration?.status)
    is_controlled = finding.mismatch.is_controlled
    lines.push("{finding.company} is {status}, not {declared}, controlled: {is_controlled}")
  }

  for finding in findings.overallocated {
    if not finding.period.covers(day) { continue }
    totals = value_on(finding.totals, day)
    excess = totals.allocated - (totals.issue?.shares else 0)
    lines.push("{finding.company} has {excess} too many of class {finding.class}")
    for holding in finding.holdings {
      if holding.period.covers(day) { lines.push("row {holding.row} is in an excess") }
    }
  }

  for finding in findings.stale {
    if finding.period.covers(day) {
      lines.push("row {finding.holding.row} outlasts {finding.dissolved}")
    }
  }

  lines.sorted()
}

fn status_name(register: Register, status: Size?) -> Text {
  register.scale.statuses[status else return "none"].name
}

test "the findings are exactly the model's, on every day" (seed: u64, is_narrowed: Bool) {
  world = World.random(seed, has_agreements: each(false, true))
  register = load(world.files())
  window = if is_narrowed { Period { first: 3, last: 6 } } else { all_days }
  findings = Findings(register, 0, window)
  for day in -1..=last_day {
    expected: List<Text> = if window.covers(day) { modeled(world, day) } else { [] }
    expect reported(register, findings, day) == expected
  }

  expect reported(register, findings, end_of_time) == reported(register, findings, last_day)
}

// Returns what's wrong on a day, in words that stay the same for as long as one finding should
// last.
fn modeled_subjects(world: World, day: Int) -> List<Text> {
  var subjects = List<Text>()
  group = world.group(day)
  for company in 0..company_count {
    status = world.status(group, company, day)
    is_gone = world.is_gone(company, day)
    if company != 0 and world.declared(company, day) != status {
      row = world.declaring_row(company, day) else 0
      subjects.push("{company} is {status}, against row {row}, dissolved: {is_gone}")
    }

    for class in 0..class_count {
      if world.excess(company, class, day) > 0 { subjects.push("{company} class {class}") }
    }

    for at, row in world.holdings {
      is_party = company == row.holder or company == row.company
      if is_party and is_gone and row.shares > 0 and row.days.has(day) {
        subjects.push("row {at + first_row} outlasts {company}")
      }
    }
  }

  subjects
}

// Returns each subject with the first and last days of each of its unbroken runs.
fn modeled_runs(world: World, first: Int, last: Int) -> List<(Text, Int, Int)> {
  var runs = List<(Text, Int, Int)>()
  for day in first..=last {
    for subject in modeled_subjects(world, day) {
      if edit runs.first_where(listed => listed.0 == subject and listed.2 == day - 1) is some(run) {
        run.2 = day
      } else {
        runs.push((subject, day, day))
      }
    }
  }

  runs.sorted()
}

fn reported_run(take subject: Text, period: Period) -> (Text, Int, Int) {
  (subject, period.first, if period.last == end_of_time { last_day } else { period.last })
}

fn reported_runs(register: Register, findings: Findings) -> List<(Text, Int, Int)> {
  misclassified = findings.misclassified.map(finding => {
    status = status_name(register, finding.mismatch.earned)
    row = finding.mismatch.declaration?.row else 0
    is_gone = finding.mismatch.is_dissolved
    subject = "{finding.company} is {status}, against row {row}, dissolved: {is_gone}"
    reported_run(subject, finding.period)
  })

  overallocated = findings.overallocated.map(finding => {
    reported_run("{finding.company} class {finding.class}", finding.period)
  })

  stale = findings.stale.map(finding => {
    reported_run("row {finding.holding.row} outlasts {finding.dissolved}", finding.period)
  })

  (misclassified + overallocated + stale).sorted()
}

// Some of what matters is rare, such as a new row that declares the same wrong status. So
// this always tries the same registers, however few inputs a quick run would generate.
test "each finding begins and ends where the model's does, and cites the row for those days" {
  has_agreements = each(false, true)
  for seed in 0..100 {
    world = World.random(u64(seed), has_agreements)
    register = load(world.files())
    expect reported_runs(register, Findings(register, 0, all_days))
      == modeled_runs(world, 0, last_day)

    window = Period { first: seed % 4, last: 3 + seed % 5 }
    expect reported_runs(register, Findings(register, 0, window))
      == modeled_runs(world, window.first, window.last)
  }
}

fn counted_rows(count: Count) -> List<Int> {
  count.entries.filter(entry => entry.role.is_counted).map(entry => entry.stake.row)
}

test "the holdings that a finding lists are enough, with no others, to establish it" (seed: u64) {
  world = World.random(seed, has_agreements: each(false, true))
  for finding in Findings(load(world.files()), 0, all_days).misclassified {
    for day in 0..=last_day {
      if not finding.period.covers(day) or finding.mismatch.is_dissolved { continue }
      count = value_on(finding.counts, day)
      var rows = counted_rows(count)
      for _, history in finding.chain {
        for run in history {
          if run.period.covers(day) { rows.append(counted_rows(run.value)) }
        }
      }

      // A company's own shares stay, since they set its total.
      own_shares = world.holdings.filter(row => row.holder == row.company)
      var trimmed = World { ..world, holdings: own_shares }
      for row in Set.of(rows) { trimmed.holdings.push(world.holdings[row - first_row]) }

      group = trimmed.group(day)
      expect is_in(group, finding.company) == finding.mismatch.is_controlled
      expect trimmed.pooled(group, finding.company, day) == count.votes
      expect world.pooled(world.group(day), finding.company, day) == count.votes
      expect world.total_votes(finding.company, day) == count.total
    }
  }
}

test "the random registers often have long chains of control" {
  var long_chains = 0
  for seed in 0..200 {
    findings = Findings(load(World.random(u64(seed)).files()), 0, all_days)
    if findings.misclassified.any(finding => finding.chain.size >= 2) { long_chains += 1 }
  }

  expect long_chains >= 20
}

test "a damaged file is checked or refused, and never crashes the program" (
  position: u16,
  replacement: Char?,
) {
  var files = samples.example()
  edit text = match each(Sheet.all) {
    :companies => files.companies
    :thresholds => files.thresholds
    :classes => files.classes
    :holdings => files.holdings
    :statuses => files.statuses
  }

  at = Int(position) % text.size
  text = if replacement is some(char) { "{text[..at]}{char}{text[at + 1..]}" } else { text[..at] }
  register = load(files) catch e {
    expect not e.complaints.is_empty()
    return
  }

  if register.companies.is_empty() { return }
  expect check_report.write(register, Findings(register, 0, all_days)).contains("Checked ")
}
