// Lemmas on how one company's findings grow, a span of days at a time.
part of misclassification

// Whether these are one company's findings from the day `first` up to, but not including, `end`.
spec fn is_history(
  history: [Misclassification],
  register: Register,
  parent: CompanyId,
  id: CompanyId,
  first: Day,
  end: Int,
) -> Bool {
  history.all(
    finding => finding.company == id
      and finding.period.last < end
      and finding.is_true(register, parent)
  )
    and are_in_order(history)
    and every day: Day {
      reports(history, id, day)
        == (first <= day < end and is_misclassified(register, parent, day, id))
    }
}

// What's true of a company on a survey's day is true for as long as no row begins or ends.
proof fn span_is_uniform(survey: Survey, id: CompanyId, span: Period) {
  require span.first == survey.day and id < survey.register.companies.size
  require every company in survey.register.companies {
    stands_through(company, span.first, span.last)
  }

  claim every day: Day {
    if span.covers(day) {
      is_misclassified(survey.register, survey.parent, day, id)
          == is_misclassified(survey.register, survey.parent, survey.day, id)
        and every mismatch: Mismatch {
          mismatch.is_true(survey.register, survey.parent, day, id)
            == mismatch.is_true(survey.register, survey.parent, survey.day, id)
        }
    }
  } by {
    standings_last(survey, day)
  }
}

// Whether `after` is `before` with this span added, as a new finding or as more days of the last.
spec fn is_extended(
  before: [Misclassification],
  after: [Misclassification],
  id: CompanyId,
  mismatch: Mismatch,
  span: Period,
) -> Bool {
  latest = after.last() else return false
  if latest.mismatch != mismatch or latest.period.last != span.last { return false }
  if before.last() is some(previous)
      and previous.period.last + 1 == span.first
      and previous.mismatch == mismatch {
    identical(after[..after.size - 1], before[..before.size - 1])
      and latest.company == previous.company
      and latest.period.first == previous.period.first
  } else {
    identical(after[..after.size - 1], before)
      and latest.company == id
      and latest.period.first == span.first
  }
}

proof fn history_grows(
  before: [Misclassification],
  after: [Misclassification],
  register: Register,
  parent: CompanyId,
  id: CompanyId,
  first: Day,
  mismatch: Mismatch,
  span: Period,
) {
  require first <= span.first and is_history(before, register, parent, id, first, span.first)
  require every day: Day {
    if span.covers(day) { mismatch.is_true(register, parent, day, id) }
  }

  require is_extended(before, after, id, mismatch, span)
  claim is_history(after, register, parent, id, first, span.last + 1)
}
