// Follows equity down from some companies, to all those whose equity they hold, however indirectly.
import ./equity { Equity }
import ./register { CompanyId }

// For each company, how many holdings away from a start it is, or none if the trail misses it.
pub data Trail { steps: List<Size?> }

pub fn Trail.has(self, company: CompanyId) -> Bool { @steps.get(company) is some(some(_)) }

// `equities` and `starts` have one item for each company.
pub fn Trail.follow(equities: [Equity], starts: [Bool]) -> Trail {
  require starts.size == equities.size

  var trail = Trail { steps: List.filled_by(starts.size, id => if starts[id] { 0 } else { none }) }
  var step: Size = 1
  loop {
    next = trail.next_step(equities, step)
    if next == trail { return trail }
    trail = next
    step += 1
  }
}

fn Trail.next_step(self, equities: [Equity], step: Size) -> Trail {
  require @steps.size == equities.size

  steps = List.filled_by(equities.size, id => {
    joins = not @has(id) and equities[id].portions.any(portion => @has(portion.holder))
    if joins { step } else { @steps[id] }
  })

  Trail { steps }
}
