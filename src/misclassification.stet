// Finds the days on which a company's declared status isn't the one that the group's votes give it.
import ./evidence { Count }
import ./period { Dated, Period, record }
import ./register { CompanyId, Declaration, Register }
import ./survey { Survey }

// `earned` is a position in the scale.
pub data Mismatch {
  declaration: Declaration?,
  earned: Size?,
  is_controlled: Bool,
  is_dissolved: Bool,
}

// One finding lasts as long as its mismatch does, though the holdings behind it may change.
// `chain` has the counts that establish control of each member between it and the parent.
pub data Misclassification {
  company: CompanyId,
  mismatch: Mismatch,
  period: Period,
  counts: List<Dated<Count>> = [],
  chain: Map<CompanyId, List<Dated<Count>>> = Map(),
}

// Returns the findings in the order of the companies, and then by date.
pub fn find(register: Register, parent: CompanyId, window: Period) -> List<Misclassification> {
  var by_company = List.filled(register.companies.size, List<Misclassification>())
  var survey = Survey(register, parent, window.first)
  loop {
    span = Period { first: survey.day, last: min(survey.steady_until(), window.last) }
    for company in 0..register.companies.size {
      mismatch = find_mismatch(survey, company) else continue
      edit history = by_company[company]
      extend_history(edit history, company, mismatch, span)
      add_evidence(edit history[history.size - 1], survey, span)
    }

    if span.last == window.last { break }
    survey.advance_to(span.last + 1)
  }

  var found = List<Misclassification>()
  for history in take by_company { found.append(history) }
  found
}

// A company with no declaration is taken to be declared as having no status.
fn find_mismatch(survey: Survey, id: CompanyId) -> Mismatch? {
  if id == survey.parent { return none }

  company = survey.register.companies[id]
  declaration = company.declaration_on(survey.day)
  earned = survey.earned_status(id)
  if declaration?.status == earned { return none }
  Mismatch {
    declaration,
    earned,
    is_controlled: survey.group.has(id),
    is_dissolved: not company.exists_on(survey.day),
  }
}

fn extend_history(
  edit history: List<Misclassification>,
  company: CompanyId,
  mismatch: Mismatch,
  span: Period,
) {
  if edit history.last() is some(latest)
      and latest.period.last + 1 == span.first
      and latest.mismatch == mismatch {
    latest.period = Period { first: latest.period.first, last: span.last }
  } else {
    history.push(Misclassification { company, mismatch, period: span })
  }
}

fn add_evidence(edit finding: Misclassification, survey: Survey, span: Period) {
  record(edit finding.counts, span, evidence.full_count(survey, finding.company))
  for link in evidence.chain(survey, finding.company) {
    edit counts = finding.chain.get_or_insert(link, [])
    record(edit counts, span, evidence.founding_count(survey, link))
  }
}
