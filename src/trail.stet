// Follows equity down from some companies, to all those whose equity they hold, however indirectly.
import ./equity { Equity }
import ./register { CompanyId }

// For each company, how many holdings away from a start it is, or none if the trail misses it.
pub data Trail { steps: List<Size?> }

pub fn Trail.has(self, company: CompanyId) -> Bool { @steps.get(company) is some(some(_)) }

pub spec fn Trail.had_before(self, company: CompanyId, step: Int) -> Bool {
  @steps.get(company) is some(some(joined)) and joined < step
}

// Each company on it is a start, or has a holder that's nearer to one. So a circle can't put itself
// on the trail.
spec fn Trail.is_founded(self, equities: [Equity], starts: [Bool]) -> Bool {
  @steps.size == equities.size == starts.size and every id, equity in equities {
    match @steps[id] {
      some(step) => starts[id] or equity.portions.any(portion => @had_before(portion.holder, step))
      none => not starts[id]
    }
  }
}

// Whether it has just the companies that these starts lead to.
pub spec fn Trail.is_from(self, equities: [Equity], starts: [Bool]) -> Bool {
  @is_founded(equities, starts) and every id, equity in equities {
    if equity.portions.any(portion => @has(portion.holder)) { @has(id) }
  }
}

// `equities` and `starts` have one item for each company.
pub fn Trail.follow(equities: [Equity], starts: [Bool]) -> Trail {
  require starts.size == equities.size
  claim result.is_from(equities, starts)

  var trail = Trail { steps: List.filled_by(starts.size, id => if starts[id] { 0 } else { none }) }
  var step: Size = 1
  loop {
    // No step adds a company without a reason, and the last one finds nobody left to add.
    invariant trail.is_founded(equities, starts)
    invariant every joined in trail.steps {
      if joined is some(earlier) { earlier < step }
    }

    next = trail.next_step(equities, step)
    if next == trail { return trail }
    trail = next
    step += 1
  }
}

fn Trail.next_step(self, equities: [Equity], step: Size) -> Trail {
  require @steps.size == equities.size

  steps = List.filled_by(equities.size, id => {
    joins = not @has(id) and equities[id].portions.any(portion => @has(portion.holder))
    if joins { step } else { @steps[id] }
  })

  Trail { steps }
}

// Whether every portion of these companies' equity is held by one of them.
pub spec fn is_closed(circle: [CompanyId], equities: [Equity]) -> Bool {
  every id, equity in equities {
    if circle.has(id) { equity.portions.all(portion => circle.has(portion.holder)) }
  }
}

pub proof fn circles_stay_off(
  trail: Trail,
  equities: [Equity],
  starts: [Bool],
  circle: [CompanyId],
) {
  require trail.is_from(equities, starts) and is_closed(circle, equities)
  require every id, is_start in starts { not (is_start and circle.has(id)) }
  claim every id in circle { not trail.has(id) }

  prove every id in circle { not trail.has(id) } by {
    if trail.steps.get(id) is some(some(step)) {
      none_joined_before(trail, equities, starts, circle, step + 1)
    }
  }
}

proof fn none_joined_before(
  trail: Trail,
  equities: [Equity],
  starts: [Bool],
  circle: [CompanyId],
  step: Int,
) {
  require step >= 0 and trail.is_from(equities, starts) and is_closed(circle, equities)
  require every id, is_start in starts { not (is_start and circle.has(id)) }
  claim every id in circle { not trail.had_before(id, step) }
  decreases step

  if step > 0 {
    none_joined_before(trail, equities, starts, circle, step - 1)
  }
}
