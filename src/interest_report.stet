// The parent's interest in each company, as CSV.
import ./evidence
import ./interest { Figures, Interests, whole }
import ./register { CompanyId }
import ./survey { Survey }
import ./warnings

// The lines of `warnings` are no part of the CSV.
pub data Report { text: Text, has_notes: Bool, warnings: Text }

pub fn write(survey: Survey) -> Report {
  interests = Interests(survey)
  var text = "company,name,status,controlled,votes,direct,interest,minority,rows,note\n"
  var has_notes = false
  for id in interest.listed(survey) {
    figures = interests.figures(id)
    if figures is not :known(_, _) { has_notes = true }
    text.add("{cells(survey, id, figures).map(cell => quoted(cell)).join(",")}\n")
  }

  Report { text, has_notes, warnings: warnings.for_interests(survey) }
}

fn cells(survey: Survey, id: CompanyId, figures: Figures) -> List<Text> {
  register = survey.register
  company = register.companies[id]
  status = survey.earned_status(id).map(at => register.scale.statuses[at].name) else "none"
  is_controlled = survey.group.has(id)
  count = evidence.full_count(survey, id)
  votes = if count.total == 0 { "" } else { percentage(count.votes * whole / count.total) }
  shares: List<Text> = if figures is :known(direct, interest) {
    minority = if is_controlled { percentage(whole - interest) } else { "" }
    [percentage(direct), percentage(interest), minority]
  } else {
    ["", "", ""]
  }

  rows = survey.group_rows(id).map(row => "{row}").join(" ")
  note = match figures {
    :known(_, _) => ""
    :overallocated => "overallocated"
    :no_equity => "no equity"
    :depends_on(holder) => "depends on {register.companies[holder].code}"
  }

  controlled = if is_controlled { "yes" } else { "no" }
  [company.code, company.name, status, controlled, votes] + shares + [rows, note]
}

fn percentage(millionths: i128) -> Text {
  "{millionths / 10_000}.{Int(millionths % 10_000).zero_pad(4)}"
}

// The csv package would also quote a cell that begins with a byte-order mark.
fn quoted(cell: Str) -> Text {
  if not cell.bytes.any(byte => byte is ',' | '"' | '\n' | '\r') { return cell }
  "\"{cell.replace("\"", "\"\"")}\""
}

expect percentage(0) == "0.0000"
expect percentage(10_001) == "1.0001"
expect percentage(1_400_000) == "140.0000"
expect quoted("\u{feff}=a b;\t'") == "\u{feff}=a b;\t'"
expect quoted("a,b") == `"a,b"`
expect quoted(`a"b`) == `"a""b"`
expect quoted("a\nb") == "\"a\nb\""
expect quoted("a\rb") == "\"a\rb\""
