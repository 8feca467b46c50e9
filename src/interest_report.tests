// Compares the text of the report with the model's, starting from the text of the files.
import ./check_report
import ./findings { Findings }
import ./group_report
import ./load { load }
import ./model { World, company_count, last_day }
import ./model_interest
import ./period { Period }

// Returns the report's lines, once they've been compared.
fn compared(world: World, day: Int) -> List<Text> {
  if world.is_gone(0, day) { return [] }
  register = load(world.files())
  report = write(Survey(register, 0, day))
  expected = model_interest.lines(world, day)
  expect report.text.lines()[1..].join("\n") == expected.join("\n")
  expect report.has_notes == expected.any(line => not line.ends_with(","))
  expected
}

test "the report is the model's, cell for cell" (seed: u64) {
  day = Int(seed % (last_day + 1))
  has_agreements = each(false, true)
  _ = compared(World.random(seed, has_agreements), day)
  _ = compared(World.random_tangle(seed, day, has_agreements), day)
}

// Whether two members with figures hold one another's equity.
fn has_circle(world: World, lines: [Text], day: Int) -> Bool {
  links = world.holdings.filter(row => {
    is_known = lines.any(line => {
      line.starts_with("C{row.company},") and line.contains(",yes,") and line.ends_with(",")
    })

    has_equity = world.issue(row.company, row.class, day)?.equity_each != 0
    is_known and has_equity and row.holder != row.company and row.shares > 0 and row.days.has(day)
  })

  links.any(link => links.any(back => back.holder == link.company and back.company == link.holder))
}

// The same registers are tried on every run, so that a quick one can't miss the rarer cases.
test "the report is the model's on registers that have circles and every kind of note" {
  has_agreements = each(false, true)
  var lines = List<Text>(), circles = 0
  for seed in 0..400 {
    day = seed % (last_day + 1)
    world = World.random_tangle(u64(seed), day, has_agreements)
    printed = compared(world, day)
    if has_circle(world, printed, day) { circles += 1 }
    lines.append(printed)
  }

  expect circles >= 40
  for note in ["overallocated", "no equity", "depends on"] {
    expect lines.count(line => line.contains(note)) >= 20
  }
}

// Returns all that the other commands print, and each company's status, control and votes.
fn apart_from_equity(world: World, day: Int) -> List<Text> {
  register = load(world.files())
  survey = Survey(register, 0, day)
  findings = Findings(register, 0, Period { first: 0, last: last_day })
  [check_report.write(register, findings), group_report.list_group(survey)]
    + List.filled_by(company_count, id => group_report.explain(survey, id))
    + write(survey).text.lines().map(line => line.split(',').list()[..5].join(","))
}

test "equity changes no other report, and nobody's status or votes" (seed: u64) {
  day = Int(seed % (last_day + 1))
  world = World.random_tangle(seed, day, has_agreements: each(false, true))
  var plain = copy world
  for edit issue in plain.issues { issue.equity_each = 1 }
  expect apart_from_equity(world, day) == apart_from_equity(plain, day)
}

test "agreements that leave the same members change nobody's interest" {
  var tried = 0
  for seed in 0..200 {
    day = seed % (last_day + 1)
    plain = load(World.random_tangle(u64(seed), day).files())
    signed = load(World.random_tangle(u64(seed), day, has_agreements: true).files())
    before = Survey(plain, 0, day)
    after = Survey(signed, 0, day)
    if before.members().is_empty() or before.members().sorted() != after.members().sorted() {
      continue
    }

    for id in 1..company_count {
      expect Interests(after).figures(id) == Interests(before).figures(id)
    }

    tried += 1
  }

  expect tried >= 40
}
