// Words the findings, each with its dates and rows.
import ./findings { Findings }
import ./misclassification { Misclassification }
import ./overallocation { Overallocation, Totals }
import ./page { Page, amount, dissolution, share_of_votes }
import ./register { Holding, Register, ShareClass }
import ./sheet { Sheet }
import ./stale { StaleStake }

pub fn write(register: Register, findings: Findings) -> Text {
  var page = Page(register)
  for finding in findings.misclassified { add_misclassification(edit page, finding) }
  for finding in findings.overallocated { add_overallocation(edit page, finding) }
  for finding in findings.stale { add_stale_stake(edit page, finding) }

  page.line(0, summary(register, findings))
  page.text
}

// This gives the register's size, so that a clean report on an empty export doesn't reassure.
fn summary(register: Register, findings: Findings) -> Text {
  companies = register.companies.size.with_noun("company", "companies")
  holdings = register.companies.sum(company => company.classes.sum(class => class.holdings.size))
  checked = "Checked {companies} and {amount(holdings, "holding")}"
  if findings.count() == 0 { return "{checked}: no findings." }
  "{checked}: {amount(findings.count(), "finding")} ({findings.misclassified.size} misclassified, "
    + "{findings.overallocated.size} overallocated, {findings.stale.size} stale)."
}

fn add_misclassification(edit page: Page, finding: Misclassification) {
  register = page.register
  mismatch = finding.mismatch
  page.line(0, "MISCLASSIFIED: {page.title(finding.company)}, {finding.period.text()}")
  declared = if mismatch.declaration is some(declaration) {
    "{page.status(declaration.status)}, in {Sheet.statuses.place(declaration.row)}"
  } else {
    "nothing in {Sheet.statuses.file_name()}"
  }

  page.line(1, "Declared: {declared}")
  if mismatch.is_dissolved {
    page.line(1, "Found: no status, since {dissolution(register.companies[finding.company])}")
    page.line(0, "")
    return
  }

  control = if mismatch.is_controlled { "controlled" } else { "not controlled" }
  page.line(1, "Found: {page.status(mismatch.earned)}, {control}")
  for count in finding.counts {
    page.line(1, "The group holds {share_of_votes(count.value)} {count.period.text()}")
    page.count_rows(2, count.value)
  }

  for link, counts in finding.chain {
    for count in counts {
      share = share_of_votes(count.value)
      page.line(1, "{page.code(link)} is controlled through {share} {count.period.text()}")
      page.count_rows(2, count.value)
    }
  }

  page.line(0, "")
}

fn add_overallocation(edit page: Page, finding: Overallocation) {
  register = page.register
  class = register.companies[finding.company].classes[finding.class]
  subject = "{class.name} shares of {page.title(finding.company)}"
  page.line(0, "OVERALLOCATED: {subject}, {finding.period.text()}")
  for totals in finding.totals {
    page.line(1, "{excess(totals.value)}, {totals.period.text()}")
  }

  for holding in finding.holdings { add_holding(edit page, class, holding) }
  page.line(0, "")
}

fn excess(totals: Totals) -> Text {
  held = "{amount(totals.allocated, "share")} held"
  issue = totals.issue else return "{held}, but {Sheet.classes.file_name()} gives no issued total"
  "{held}, {(totals.allocated - issue.shares).text().with_commas()} more than the "
    + "{issue.shares.with_commas()} issued ({Sheet.classes.place(issue.row)})"
}

fn add_stale_stake(edit page: Page, finding: StaleStake) {
  register = page.register
  subject = "{page.title(finding.holding.holder)} in {page.title(finding.company)}"
  page.line(0, "STALE: the stake of {subject}, {finding.period.text()}")
  page.line(1, dissolution(register.companies[finding.dissolved]))
  add_holding(
    edit page,
    register.companies[finding.company].classes[finding.class],
    finding.holding,
  )
  page.line(0, "")
}

fn add_holding(edit page: Page, class: ShareClass, holding: Holding) {
  stake = "{page.code(holding.holder)} holds {amount(holding.shares, "{class.name} share")}"
  page.line(2, "{Sheet.holdings.place(holding.row)}: {stake} {holding.period.text()}")
}
