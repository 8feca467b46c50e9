// Compares the log with evidence that's gathered afresh for each company on each day.
import random
import ./load { load }
import ./model { Days, HoldingRow, IssueRow, World, company_count, last_day }

// The same registers are tried on every run, so that a quick one can't miss the rarer cases.
const seeds = 200

// Each company has two stakes that change hands once, so control often moves higher up a chain.
fn restructured(edit rng: random.Rng) -> World {
  var world = World { rule: :majority, dissolved: List<Int?>.filled(company_count, none) }
  for company in 1..company_count {
    every_day = Days { first: 0, last: last_day }
    world.issues.push(IssueRow { company, class: 0, votes_each: 1, issued: 10, days: every_day })
    for (shares, holders) in [(6, company), (3, company_count)] {
      sold = rng.below(last_day - 1)
      for days in [Days { first: 0, last: sold }, Days { first: sold + 1, last: last_day }] {
        holder = rng.below(holders)
        world.holdings.push(HoldingRow { holder, company, class: 0, shares, days })
      }
    }
  }

  world
}

test "the log has just what counting and tracing again each day would give" {
  has_agreements = each(false, true)
  var changed_above = 0
  for seed in 0..seeds {
    var rng = random.new(u64(seed))
    world = if seed % 2 == 0 {
      World.random(u64(seed), has_agreements)
    } else {
      restructured(edit rng)
    }

    register = load(world.files())
    var log = EvidenceLog(company_count)
    var counts = List.filled(company_count, List<Dated<Count>>())
    var chains = List.filled(company_count, Map<CompanyId, List<Dated<Count>>>())
    for day in 0..=last_day {
      survey = Survey(register, 0, day)
      span = Period { first: day, last: day }
      for company in 1..company_count {
        // A company is only logged while it's misclassified, so its days can have gaps.
        if rng.below(5) == 0 { continue }
        log.add(survey, company, span)
        record(edit counts[company], span, evidence.full_count(survey, company))
        for link in evidence.chain(survey, company) {
          edit history = chains[company].get_or_insert(link, [])
          record(edit history, span, evidence.founding_count(survey, link))
        }

        if changes_at(log.chains[company], span) and not changes_at(counts[company], span) {
          changed_above += 1
        }
      }
    }

    all_days = Period { first: 0, last: last_day }
    for company in 1..company_count {
      expect log.counts_during(company, all_days) == counts[company]
      expect log.chain_during(company, all_days) == chains[company]
      expect log.chain_during(company, all_days).keys() == chains[company].keys()
    }
  }

  // The hard case is a chain that changes while the company's own count doesn't.
  expect changed_above >= 50
}
