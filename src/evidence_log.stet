// The evidence behind the misclassifications, over time. Many findings rest on the same members, so
// a member is counted once for all of them, and a chain is only traced again when a count changes.
import ./evidence { Count }
import ./period { Dated, Period, during, record }
import ./register { CompanyId }
import ./survey { Survey }

// Each list has a history for each company, with just the days that some finding needs.
pub type EvidenceLog {
  full_counts: List<List<Dated<Count>>>,
  founding_counts: List<List<Dated<Count>>>,
  chains: List<List<Dated<List<CompanyId>>>>,
}

pub fn EvidenceLog.new(companies: Size) -> EvidenceLog {
  EvidenceLog {
    full_counts: List.filled(companies, List<Dated<Count>>()),
    founding_counts: List.filled(companies, List<Dated<Count>>()),
    chains: List.filled(companies, List<Dated<List<CompanyId>>>()),
  }
}

// Logs a company's count and its chain, for a span of days on which the survey stands. Spans have
// to come in order.
pub fn EvidenceLog.add(edit self, survey: Survey, company: CompanyId, span: Period) {
  record(edit @full_counts[company], span, evidence.full_count(survey, company))
  links = @unchanged_chain(survey, company, span) else @new_chain(survey, company, span)
  record(edit @chains[company], span, links)
}

// A chain follows the voters in the company's count and in those of its links. So it's the same
// as on the day before if all of those counts are.
fn EvidenceLog.unchanged_chain(
  edit self,
  survey: Survey,
  company: CompanyId,
  span: Period,
) -> List<CompanyId>? {
  if changes_at(@full_counts[company], span) { return none }
  previous = @chains[company].last() else panic("a chain is logged with each count")
  for link in previous.value {
    add_link(edit @founding_counts[link], survey, link, span)
    if changes_at(@founding_counts[link], span) { return none }
  }

  previous.value
}

fn EvidenceLog.new_chain(
  edit self,
  survey: Survey,
  company: CompanyId,
  span: Period,
) -> List<CompanyId> {
  links = evidence.chain(survey, company)
  for link in links { add_link(edit @founding_counts[link], survey, link, span) }
  links
}

fn add_link(edit counts: List<Dated<Count>>, survey: Survey, link: CompanyId, span: Period) {
  if counts.last() is some(latest) and latest.period.last == span.last { return }
  record(edit counts, span, evidence.founding_count(survey, link))
}

// Whether what was just logged for this span differs from the day before, or follows a gap.
fn changes_at<T>(history: [Dated<T>], span: Period) -> Bool {
  history[history.size - 1].period.first == span.first
}

pub fn EvidenceLog.counts_during(self, company: CompanyId, period: Period) -> List<Dated<Count>> {
  during(@full_counts[company], period)
}

// Returns the counts of each link, on just the days that it's in the company's chain.
pub fn EvidenceLog.chain_during(
  self,
  company: CompanyId,
  period: Period,
) -> Map<CompanyId, List<Dated<Count>>> {
  var chain = Map<CompanyId, List<Dated<Count>>>()
  for links in during(@chains[company], period) {
    for link in links.value {
      edit counts = chain.get_or_insert(link, [])
      for count in during(@founding_counts[link], links.period) {
        record(edit counts, count.period, count.value)
      }
    }
  }

  chain
}
