// Everything that's wrong with a register during some period.
import ./overallocation { Overallocation }
import ./period { Period }
import ./register { Register }
import ./stale { StaleStake }

pub data Findings { overallocated: List<Overallocation>, stale: List<StaleStake> }

pub fn Findings.new(register: Register, window: Period) -> Findings {
  Findings {
    overallocated: overallocation.find(register, window),
    stale: stale.find(register, window),
  }
}

pub fn Findings.count(self) -> Int { @overallocated.size + @stale.size }
