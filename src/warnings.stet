// Words the warnings that the list of `group` or `interests` may be short, one to a line.
import ./omission
import ./page { Page, dissolution_date }
import ./sheet { Sheet }
import ./stranded
import ./survey { Survey }

pub fn for_group(survey: Survey) -> Text { of_omissions(survey) + of_stranded_holdings(survey) }
pub fn for_interests(survey: Survey) -> Text { of_stranded_holdings(survey) }

fn of_omissions(survey: Survey) -> Text {
  var page = Page(survey.register)
  for found in omission.find(survey) {
    class = survey.register.companies[found.company].classes[found.class]
    reason = if class.issue_on(survey.day) is none {
      "{Sheet.classes.file_name()} gives no issued total for its {class.name} shares"
    } else {
      "its {class.name} shares are overallocated"
    }

    page.line(0, "Warning: {page.title(found.company)} is left out, but {reason}.")
  }

  page.text
}

fn of_stranded_holdings(survey: Survey) -> Text {
  var page = Page(survey.register)
  for found in stranded.find(survey.register, survey.parent, survey.day) {
    holder = found.holding.holder
    date = dissolution_date(survey.register.companies[holder])
    page.line(
      0,
      "Warning: {Sheet.holdings.place(found.holding.row)}: {page.title(holder)} was dissolved on "
        + "{date}, but still holds shares in {page.title(found.company)}.",
    )
  }

  page.text
}
