// Lemmas about which figures are blank, and which interests are 0.
part of interest

proof fn holders_have_portions(interests: Interests, id: CompanyId) {
  require id < interests.equities.size
  claim every holder: CompanyId {
    holds_equity(interests.survey, holder, id)
      == interests.equities[id].portions.any(portion => portion.holder == holder)
  }
}

// A slip in interest.stet's rules would pass into the claims that use them. So these lemmas say
// what must never happen. A line of holders has companies that each hold some of the next one's
// equity.
spec fn is_line_of_holders(survey: Survey, line: [CompanyId]) -> Bool {
  every at in 1..line.size { holds_equity(survey, line[at - 1], line[at]) }
}

// No figures are known anywhere below a company that has an overallocated class.
pub proof fn nothing_rests_on_an_excess(interests: Interests, line: [CompanyId]) {
  require line.size > 0 and is_line_of_holders(interests.survey, line)
  require line[0] != interests.survey.parent and line[0] < interests.survey.register.companies.size
  require has_excess(interests.survey.register.companies[line[0]], interests.survey.day)
  claim every id in line { interests.blank.has(id) }

  prove every at in 1..line.size {
    if interests.blank.has(line[at - 1]) { interests.blank.has(line[at]) }
  } by {
    holders_have_portions(interests, line[at])
  }

  prove every at in 0..line.size { interests.blank.has(line[at]) }
}

// Companies whose equity the group only holds through one another give the parent no interest.
pub proof fn circles_create_nothing(interests: Interests, circle: List<CompanyId>) {
  require not circle.has(interests.survey.parent)
  require every id in circle, holder: CompanyId {
    if holds_equity(interests.survey, holder, id) { circle.has(holder) }
  }

  claim every id in circle { interests.exact.above(id) == 0 }

  known = without_blanks(interests.equities, interests.blank)
  prove every id, equity in known {
    if circle.has(id) { equity.portions.all(portion => circle.has(portion.holder)) }
  } by {
    holders_have_portions(interests, id)
  }
}
