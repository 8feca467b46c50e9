// The reports on a single day: the whole group, or one company's place in it.
import ./evidence
import ./page { Page, dissolution, share_of_votes }
import ./period { day_text }
import ./register { CompanyId }
import ./survey { Survey }
import ./warnings

pub fn list_group(survey: Survey) -> Text {
  var page = Page(survey.register)
  parent = survey.register.companies[survey.parent]
  members = survey.members()
  controlled = members.size.with_noun("company", "companies")
  page.line(0, "On {day_text(survey.day)}, {page.title(survey.parent)} controls {controlled}.")
  if not parent.exists_on(survey.day) { page.line(0, "{dissolution(parent)}.") }
  for member in members {
    page.line(0, "")
    add_standing(edit page, survey, member)
  }

  warned = warnings.for_group(survey)
  if warned.is_empty() { page.text } else { "{page.text}\n{warned}" }
}

pub fn explain(survey: Survey, id: CompanyId) -> Text {
  var page = Page(survey.register)
  company = survey.register.companies[id]
  opening = "On {day_text(survey.day)}, {page.title(id)}"
  if not company.exists_on(survey.day) {
    page.line(0, "{opening} no longer exists: {dissolution(company)}.")
    return page.text
  }

  if id == survey.parent {
    page.line(0, "{opening} is the parent.")
    return page.text
  }

  verb = if survey.group.has(id) { "is" } else { "is not" }
  page.line(0, "{opening} {verb} controlled by {page.title(survey.parent)}.")
  page.line(0, "")
  add_standing(edit page, survey, id)
  for link in evidence.chain(survey, id) {
    count = evidence.founding_count(survey, link)
    page.line(1, "{page.code(link)} is controlled through {share_of_votes(count)}")
    page.count_rows(2, count)
  }

  page.text
}

fn add_standing(edit page: Page, survey: Survey, id: CompanyId) {
  count = evidence.full_count(survey, id)
  page.line(0, "{page.title(id)}: {page.status(survey.earned_status(id))}")
  page.line(1, "The group holds {share_of_votes(count)}")
  page.count_rows(2, count)
}
