// Reads the report's text back a day at a time, and compares it with the model.
import ./load { load }
import ./model { World, first_row, is_in, last_day }
import ./model_report
import ./period { Period, end_of_time, start_of_time }
import ./printed

// The same registers are tried on every run, so that a quick one can't miss the rarer cases.
const seeds = 60

fn report_on(world: World) -> Text {
  register = load(world.files())
  write(register, Findings(register, 0, Period { first: start_of_time, last: end_of_time }))
}

fn findings_on(report: Str, day: Int) -> List<List<Text>> {
  printed.sections_on(report, day).filter(section => not section[0].starts_with("Checked "))
}

// The order of a chain depends on the days before, and the examples in commands/check.tests have
// it.
fn in_any_order(findings: [List<Text>]) -> List<Text> {
  findings.map(paragraphs => paragraphs.sorted().join("\n")).sorted()
}

test "the report says just what the model does about each day, row for row" {
  has_agreements = each(false, true)
  for seed in 0..seeds {
    world = World.random(u64(seed), has_agreements)
    report = report_on(world)
    for day in 0..=last_day {
      expect in_any_order(findings_on(report, day)) == in_any_order(model_report.check(world, day))
    }
  }
}

test "a finding has no line about days outside it" {
  has_agreements = each(false, true)
  for seed in 0..seeds {
    for section in report_on(World.random(u64(seed), has_agreements)).split_text("\n\n") {
      lines = section.lines()
      (_, days) = printed.cut_days(lines[0]) else continue
      for line in lines[1..] {
        (_, own) = printed.cut_days(line) else continue

        // A holding is printed with all of its own days.
        if line.starts_with("    holdings.csv") {
          expect own.first <= days.last and days.first <= own.last
        } else {
          expect days.first <= own.first and own.last <= days.last
        }
      }
    }
  }
}

// Returns the rows of holdings.csv that are printed with votes, and with no reservation.
fn rows_relied_on(paragraphs: [Text]) -> Set<Int> {
  Set.of(paragraphs.join("\n").lines().filter_map(line => {
    rest = try line.strip_prefix("    holdings.csv row ")
    if line.ends_with(" vote") or line.ends_with(" votes") {
      rest.cut(':').0.to_int()
    } else {
      none
    }
  }))
}

test "the rows that are printed under a finding of control establish it by themselves" {
  has_agreements = each(false, true)
  var tried = 0
  for seed in 0..seeds {
    world = World.random(u64(seed), has_agreements)
    report = report_on(world)
    for day in 0..=last_day {
      for finding in findings_on(report, day) {
        if not finding.any(line => line.ends_with(", controlled")) { continue }
        company = finding[0].trim_prefix("MISCLASSIFIED: C").to_int() else panic("it has a title")

        // A company's own shares stay, since they set its total.
        own_shares = world.holdings.filter(row => row.holder == row.company)
        var trimmed = World { ..world, holdings: own_shares }
        for row in rows_relied_on(finding) {
          trimmed.holdings.push(world.holdings[row - first_row])
        }

        expect is_in(trimmed.group(day), company)
        tried += 1
      }
    }
  }

  expect tried >= 200
}

test "those registers bring out every kind of line" {
  reports = List.filled_by(seeds, seed => report_on(World.random(u64(seed))))
  wording = each(
    "is controlled through",
    "though control doesn't rest on them",
    "is outside the group",
    "not counted: C1 was dissolved",
    "in itself",
    "Warning:",
    "Declared: nothing",
    "Found: no status, since",
    "gives no issued total",
    "STALE:",
  )

  expect reports.count(report => report.contains(wording)) >= 3
}

test "with agreements, they bring out every kind of line that names a voter" {
  reports = List.filled_by(seeds, seed => report_on(World.random(u64(seed), has_agreements: true)))

  // A lapsed agreement on a row that control doesn't rest on is too rare, so
  // commands/lapsed_agreements.tests has one.
  (wording, ending) = each(
    (", voted by ", " votes"),
    (", voted by ", "though control doesn't rest on them"),
    (", voted by ", "is outside the group"),
    (", no longer voted by ", " votes"),
    (", no longer voted by ", "is outside the group"),
  )

  expect reports.count(report => {
    report.lines().any(line => line.contains(wording) and line.ends_with(ending))
  }) >= 3
}

fn excess_and_stale(world: World) -> List<Text> {
  report_on(world)
    .split_text("\n\n")
    .filter(section => section.starts_with("OVERALLOCATED: ") or section.starts_with("STALE: "))
    .map(section => "{section}")
}

test "agreements change no word of an overallocation or a stale stake" (seed: u64) {
  expect excess_and_stale(World.random(seed, has_agreements: true))
    == excess_and_stale(World.random(seed))
}
