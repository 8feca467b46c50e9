// Reads the text of the reports on one day, and compares it with the model.
import ./load { load }
import ./model { World, company_count, date, last_day }
import ./model_report
import ./printed

// The same registers are tried on every run, so that a quick one can't miss the rarer cases.
const seeds = 60

test "group lists just the model's members, nearest first, row for row" {
  has_agreements = each(false, true)
  for seed in 0..seeds {
    world = World.random(u64(seed), has_agreements)
    register = load(world.files())
    for day in 0..=last_day {
      report = list_group(Survey(register, 0, day))
      expect printed.sections_on(report, day) == model_report.group(world, day)
    }
  }
}

test "an issued total that lapses never shortens the list without a warning" {
  has_agreements = each(false, true)
  var shortened = 0
  for seed in 0..seeds {
    world = World.random(u64(seed), has_agreements)
    register = load(world.files())
    members = Survey(register, 0, last_day).members()
    for at, issue in world.issues {
      if not issue.days.has(last_day) { continue }
      var lapsed = copy world
      lapsed.issues[at].days.last = last_day - 1
      lapsed_register = load(lapsed.files())
      survey = Survey(lapsed_register, 0, last_day)
      if members.all(id => survey.group.has(id)) { continue }
      shortened += 1
      expect list_group(survey).contains("\nWarning: C{issue.company} is left out, but ")
    }
  }

  expect shortened >= 20
}

// This has no agreements, since one that lapses may rightly hand its votes back to an outsider.
test "a dissolved member never takes another off the list without a warning" {
  var shortened = 0
  for seed in 0..seeds {
    world = World.random_tangle(u64(seed), last_day)
    register = load(world.files())
    members = Survey(register, 0, last_day).members()
    for gone in members {
      var merged = copy world
      merged.dissolved[gone] = last_day - 1
      merged_register = load(merged.files())
      survey = Survey(merged_register, 0, last_day)
      if members.all(id => id == gone or survey.group.has(id)) { continue }
      shortened += 1
      expect list_group(survey).lines().any(line => {
        line.starts_with("Warning: ") and line.contains(" C{gone} was dissolved ")
      })
    }
  }

  expect shortened >= 20
}

test "explain gives the model's verdict and its whole chain, row for row" {
  has_agreements = each(false, true)
  for seed in 0..seeds {
    world = World.random(u64(seed), has_agreements)
    register = load(world.files())
    for day in 0..=last_day {
      survey = Survey(register, 0, day)
      for company in 0..company_count {
        paragraphs = printed.sections_on(explain(survey, company), day).flat_map(section => section)
        expect paragraphs.sorted() == model_report.explain(world, company, day).sorted()
      }
    }
  }
}

test "a row's votes never change hands without a line that names the dissolution" {
  var moved = 0
  for seed in 0..seeds {
    world = World.random_tangle(u64(seed), last_day, has_agreements: true)
    register = load(world.files())
    for day in 1..=last_day {
      before = Survey(register, 0, day - 1)
      survey = Survey(register, 0, day)
      for company, ballot in survey.ballots {
        if company == 0 { continue }
        for stake in ballot.stakes {
          earlier = before.ballots[company].stakes.first_where(held => held.row == stake.row)
          if earlier is none or earlier?.voter == stake.voter { continue }
          moved += 1
          expect explain(survey, company).lines().any(line => {
            line.starts_with("    holdings.csv row {stake.row}: ")
              and line.contains("dissolved")
              and line.contains(date(day - 1))
          })
        }
      }
    }
  }

  expect moved >= 20
}
