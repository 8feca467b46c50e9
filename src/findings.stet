// Everything that's wrong with a register during some period.
import ./misclassification { Misclassification, is_misclassified }
import ./overallocation { Overallocation, is_overallocated }
import ./period { Day, Period }
import ./register { CompanyId, Holding, Register }
import ./stale { StaleStake, is_stale }

pub data Findings {
  misclassified: List<Misclassification>,
  overallocated: List<Overallocation>,
  stale: List<StaleStake>,
}

// Whether nothing is wrong with the register on any of these days.
pub spec fn is_sound(register: Register, parent: CompanyId, window: Period) -> Bool {
  every day: Day, id: CompanyId {
    if window.covers(day) {
      not is_misclassified(register, parent, day, id)
        and (every at: Size { not is_overallocated(register, id, at, day) })
        and every at: Size, holding: Holding, party: CompanyId {
          not is_stale(register, id, at, holding, party, day)
        }
    }
  }
}

pub fn Findings.new(register: Register, parent: CompanyId, window: Period) -> Findings {
  claim result.misclassified == misclassification.find(register, parent, window)
  claim result.overallocated == overallocation.find(register, window)
  claim result.stale == stale.find(register, window)

  // A faulty register never passes, and a sound one always does.
  claim result.is_empty() == is_sound(register, parent, window)

  findings = Findings {
    misclassified: misclassification.find(register, parent, window),
    overallocated: overallocation.find(register, window),
    stale: stale.find(register, window),
  }

  prove if findings.misclassified.first() is some(finding) {
    misclassification.reports(findings.misclassified, finding.company, finding.period.first)
  }

  prove if findings.overallocated.first() is some(finding) {
    overallocation.reports(
      findings.overallocated, finding.company, finding.class, finding.period.first,
    )
  }

  prove if findings.stale.first() is some(finding) {
    stale.reports(
      findings.stale, finding.company, finding.class, finding.holding, finding.dissolved,
      finding.period.first,
    )
  }

  findings
}

spec fn Findings.is_empty(self) -> Bool {
  @misclassified.is_empty() and @overallocated.is_empty() and @stale.is_empty()
}

pub fn Findings.count(self) -> Int { @misclassified.size + @overallocated.size + @stale.size }
