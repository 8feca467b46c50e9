// Finds the days on which a company's declared status isn't the one that the group's votes give it.
import ./evidence { Count }
import ./evidence_log { EvidenceLog }
import ./period { Dated, Day, Period }
import ./register { CompanyId, Declaration, Register }
import ./standing { is_inside, status_on }
import ./survey { Survey, standings_last, stands_through }

part proofs/misclassification

// `earned` is a position in the scale.
pub data Mismatch {
  declaration: Declaration?,
  earned: Size?,
  is_controlled: Bool,
  is_dissolved: Bool,
}

// One finding lasts as long as its mismatch does, though the holdings behind it may change.
// `chain` has the counts that establish control of each member between it and the parent.
pub data Misclassification {
  company: CompanyId,
  mismatch: Mismatch,
  period: Period,
  counts: List<Dated<Count>> = [],
  chain: Map<CompanyId, List<Dated<Count>>> = Map(),
}

pub spec fn is_misclassified(
  register: Register,
  parent: CompanyId,
  day: Day,
  id: CompanyId,
) -> Bool {
  company = register.companies.get(id) else return false
  id != parent and company.declaration_on(day)?.status != status_on(register, parent, day, id)
}

// Whether all that a mismatch says is true of a company on a day.
pub spec fn Mismatch.is_true(
  self,
  register: Register,
  parent: CompanyId,
  day: Day,
  id: CompanyId,
) -> Bool {
  company = register.companies.get(id) else return false
  is_misclassified(register, parent, day, id)
    and @declaration == company.declaration_on(day)
    and @earned == status_on(register, parent, day, id)
    and @is_controlled == is_inside(register, parent, day, id)
    and @is_dissolved == not company.exists_on(day)
}

pub spec fn Misclassification.is_true(self, register: Register, parent: CompanyId) -> Bool {
  every day: Day {
    if @period.covers(day) { @mismatch.is_true(register, parent, day, @company) }
  }
}

pub spec fn reports(found: [Misclassification], id: CompanyId, day: Day) -> Bool {
  found.any(finding => finding.company == id and finding.period.covers(day))
}

// Whether a finding comes before another, and couldn't have been joined to it.
spec fn Misclassification.precedes(self, next: Misclassification) -> Bool {
  if @company != next.company { return @company < next.company }
  @period.last < next.period.first
    and (@period.last + 1 < next.period.first or @mismatch != next.mismatch)
}

pub spec fn are_in_order(found: [Misclassification]) -> Bool {
  every later in 0..found.size, earlier in 0..later { found[earlier].precedes(found[later]) }
}

// Returns the findings in the order of the companies, and then by date.
pub fn find(register: Register, parent: CompanyId, window: Period) -> List<Misclassification> {
  // Every company is reported on each day that it's misclassified, and nothing else is.
  claim every id: CompanyId, day: Day {
    reports(result, id, day) == (window.covers(day) and is_misclassified(register, parent, day, id))
  }

  // Each finding is right on all of its days, and no two of them overlap or could be joined.
  claim every finding in result { finding.is_true(register, parent) }
  claim are_in_order(result)

  var by_company = List.filled(register.companies.size, List<Misclassification>())
  var survey = Survey(register, parent, window.first)
  var log = EvidenceLog(register.companies.size)
  loop {
    invariant identical(survey.register, register)
      and survey.parent == parent
      and window.covers(survey.day)
    invariant by_company.size == register.companies.size
    invariant every id, history in by_company {
      is_history(history, register, parent, id, window.first, survey.day)
    }

    span = Period { first: survey.day, last: min(survey.steady_until(), window.last) }
    for company in 0..register.companies.size {
      invariant by_company.size == register.companies.size
      invariant every id, history in by_company {
        is_history(
          history,
          register,
          parent,
          id,
          window.first,
          if id < company { span.last + 1 } else { span.first },
        )
      }

      spec before = by_company[company]
      proof span_is_uniform(survey, company, span)
      mismatch = find_mismatch(survey, company) else continue

      edit history = by_company[company]
      extend_history(edit history, company, mismatch, span)
      log.add(survey, company, span)
      proof history_grows(before, history, register, parent, company, window.first, mismatch, span)
    }

    if span.last == window.last { break }
    survey.advance_to(span.last + 1)
  }

  var found = List<Misclassification>()
  for done, history in take by_company {
    invariant every finding in found {
      finding.company < done and finding.is_true(register, parent)
    }

    invariant are_in_order(found)
    invariant every id: CompanyId, day: Day {
      reports(found, id, day)
        == (id < done and window.covers(day) and is_misclassified(register, parent, day, id))
    }

    found.append(history)
  }

  add_evidence(edit found, log)
  found
}

// A company with no declaration is taken to be declared as having no status.
fn find_mismatch(survey: Survey, id: CompanyId) -> Mismatch? {
  claim (result is not none) == is_misclassified(survey.register, survey.parent, survey.day, id)
  claim if result is some(mismatch) {
    mismatch.is_true(survey.register, survey.parent, survey.day, id)
  }

  if id == survey.parent { return none }

  company = survey.register.companies[id]
  declaration = company.declaration_on(survey.day)
  earned = survey.earned_status(id)
  if declaration?.status == earned { return none }
  Mismatch {
    declaration,
    earned,
    is_controlled: survey.group.has(id),
    is_dissolved: not company.exists_on(survey.day),
  }
}

fn extend_history(
  edit history: List<Misclassification>,
  company: CompanyId,
  mismatch: Mismatch,
  span: Period,
) {
  claim is_extended(old history, history, company, mismatch, span)

  if edit history.last() is some(latest)
      and latest.period.last + 1 == span.first
      and latest.mismatch == mismatch {
    latest.period = Period { first: latest.period.first, last: span.last }
  } else {
    history.push(Misclassification { company, mismatch, period: span })
  }
}

fn add_evidence(edit found: List<Misclassification>, log: EvidenceLog) {
  claim found.size == old found.size
  claim every at, finding in found {
    before = (old found)[at]
    finding.company == before.company
      and finding.mismatch == before.mismatch
      and finding.period == before.period
  }

  for edit finding in found {
    finding.counts = log.counts_during(finding.company, finding.period)
    finding.chain = log.chain_during(finding.company, finding.period)
  }
}
