// Everything that's wrong with a register during some period.
import ./misclassification { Misclassification }
import ./overallocation { Overallocation }
import ./period { Period }
import ./register { CompanyId, Register }
import ./stale { StaleStake }

pub data Findings {
  misclassified: List<Misclassification>,
  overallocated: List<Overallocation>,
  stale: List<StaleStake>,
}

pub fn Findings.new(register: Register, parent: CompanyId, window: Period) -> Findings {
  Findings {
    misclassified: misclassification.find(register, parent, window),
    overallocated: overallocation.find(register, window),
    stale: stale.find(register, window),
  }
}

pub fn Findings.count(self) -> Int { @misclassified.size + @overallocated.size + @stale.size }
