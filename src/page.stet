// A report's text, and the wording that all of the reports share.
import printf
import ./ballot { Stake }
import ./evidence { Count, Entry }
import ./period { day_text }
import ./register { Company, CompanyId, Register }
import ./sheet { Sheet }
import ./threshold { Votes }

pub type Page { pub readonly register: read Register, pub readonly text: Text }

pub fn Page.new(register: Register) -> Page { Page { register, text: "" } }

// Every line goes through here, so that a name in the register can't forge a line of the report.
pub fn Page.line(edit self, depth: Size, line: Str) {
  @text.add("{"  ".repeat(depth)}{printf.replace_control_chars(line)}\n")
}

pub fn Page.code(self, id: CompanyId) -> Text { @register.companies[id].code }

pub fn Page.title(self, id: CompanyId) -> Text {
  company = @register.companies[id]
  if company.name.is_empty() { company.code } else { "{company.name} ({company.code})" }
}

// Words a position in the scale, as in "associate (at least 20%)".
pub fn Page.status(self, position: Size?) -> Text {
  status = @register.scale.statuses[position else return "no status"]
  "{status.name} ({status.wording})"
}

pub fn dissolution_date(company: Company) -> Text {
  day_text(company.dissolved else panic("only a dissolved company is described as one"))
}

pub fn dissolution(company: Company) -> Text {
  place = Sheet.companies.place(company.row)
  "{company.code} was dissolved on {dissolution_date(company)} ({place})"
}

pub fn amount(number: i128, noun: Str) -> Text {
  "{number.text().with_commas()} {noun}{if number == 1 { "" } else { "s" }}"
}

// This never rounds up, and says if it rounded down, so it can't seem to contradict a threshold.
fn percentage(votes: Votes, total: Votes) -> Text {
  require total > 0

  hundredths = votes * 10_000 / total
  digits = "{hundredths / 100}.{Int(hundredths % 100).zero_pad(2)}".without_trailing_zeros()
  if votes * 10_000 % total == 0 { "{digits}%" } else { "just over {digits}%" }
}

pub fn share_of_votes(count: Count) -> Text {
  remark = if count.total == 0 {
    "none are outstanding"
  } else {
    percentage(count.votes, count.total)
  }

  "{count.votes.text().with_commas()} of {amount(count.total, "vote")} ({remark})"
}

pub fn Page.count_rows(edit self, depth: Size, count: Count) {
  register = @register
  company = register.companies[count.company]
  for listed in count.issues {
    shares = amount(listed.issue.shares, "{company.classes[listed.class].name} share")
    votes = amount(listed.issue.votes_per_share, "vote")
    @line(depth, "{Sheet.classes.place(listed.issue.row)}: {shares} issued, {votes} each")
  }

  for stake in count.own_stakes {
    shares = amount(stake.shares, "{company.classes[stake.class].name} share")
    place = Sheet.holdings.place(stake.row)
    @line(depth, "{place}: {company.code} holds {shares} in itself, left out of the total")
  }

  for entry in count.entries { @line(depth, @entry_text(company, entry)) }
  for class in count.overallocated_classes {
    name = company.classes[class].name
    @line(depth, "Warning: its {name} shares are overallocated, so this count may be wrong.")
  }
}

fn Page.entry_text(self, company: Company, entry: Entry) -> Text {
  stake = entry.stake
  holder = @register.companies[stake.holder]
  place = Sheet.holdings.place(stake.row)
  shares = amount(stake.shares, "{company.classes[stake.class].name} share")
  votes = amount(stake.votes, "vote")
  effect = match entry.role {
    :pooled => votes
    :later => "{votes}, though control doesn't rest on them"
    :outside => "not counted: {@register.companies[stake.voter].code} is outside the group"
    :dissolved => return "{place}: {holder.code} holds {shares}, not counted: {dissolution(holder)}"
  }

  "{place}: {holder.code} holds {shares}{@agreement_text(stake)}, {effect}"
}

// This is for a holder that still exists, whose agreement only lapses if its voter is dissolved.
fn Page.agreement_text(self, stake: Stake) -> Text {
  match stake.agreement {
    :unsigned => ""
    :standing => ", voted by {@register.companies[stake.voter].code}"
    :lapsed(id) => {
      former = @register.companies[id]
      ", no longer voted by {former.code} (dissolved {dissolution_date(former)})"
    }
  }
}

expect percentage(1, 2) == "50%"
expect percentage(101, 200) == "50.5%"
expect percentage(500_001, 1_000_000) == "just over 50%"
expect percentage(999_999, 1_000_000) == "just over 99.99%"
expect percentage(0, 7) == "0%"
expect percentage(7, 7) == "100%"
