// The command line. Only this module reads files or prints.
import cli
import io
import printf
import time
import ./check_report
import ./findings { Findings, is_sound }
import ./group_report
import ./interest_report
import ./load { Files, Refused, load }
import ./page { dissolution }
import ./period { Day, Period, end_of_time, start_of_time }
import ./register { CompanyId, Register }
import ./sheet { Sheet }
import ./survey { Survey }

// Checks a corporate group's share register. FOLDER holds companies.csv, thresholds.csv,
// classes.csv, holdings.csv and statuses.csv.
type Command =
  | check(folder: cli.File, Days)  // report misclassified companies, excess shares and stale stakes
  | group(folder: cli.File, OneDay)  // list the controlled companies, and the holdings in each
  | explain(folder: cli.File, company: Text, OneDay)  // show why a company is controlled, or isn't
  | interests(folder: cli.File, OneDay)  // list the parent's interest in each company, as CSV

data Days {
  parent: Text,      // the company at the head of the group
  from: time.Date?,  // the first day to check, as YYYY-MM-DD (default: the earliest)
  to: time.Date?,    // the last day to check (default: no end)
} where not (from is some(first) and to is some(last) and last < first), "--to is before --from"

data OneDay {
  parent: Text,   // the company at the head of the group
  on: time.Date,  // the day, as YYYY-MM-DD
}

Command is cli.Cli

Days is cli.Cli {
  parent as "--parent COMPANY", from as "--from DATE", to as "--to DATE"
}

OneDay is cli.Cli { parent as "--parent COMPANY", on as "--on DATE" }

const exit_findings: u8 = 1
const exit_refused: u8 = 2
const exit_output_lost: u8 = 3

type Outcome { report: Text, warnings: Text = "", exit_code: u8 = 0 }

fn read_sheet(folder: Path, sheet: Sheet) -> Text {
  io.read_text("{folder}/{sheet.file_name()}") catch e {
    fail Refused { complaints: [e.unquoted()] }
  }
}

fn read_register(folder: Path) -> Register {
  load(Files {
    companies: read_sheet(folder, :companies),
    thresholds: read_sheet(folder, :thresholds),
    classes: read_sheet(folder, :classes),
    holdings: read_sheet(folder, :holdings),
    statuses: read_sheet(folder, :statuses),
  })
}

fn find_company(register: Register, code: Str) -> CompanyId {
  claim succeeds == register.companies.any(company => company.code == code)
  claim if succeeds { register.companies[result].code == code }

  register.companies.find_where(company => company.code == code)
    else fail Refused { complaints: ["\"{code}\" isn't listed in {Sheet.companies.file_name()}"] }
}

fn survey_on(register: Register, options: OneDay) -> Survey {
  claim if succeeds {
    identical(result.register, register)
      and register.companies[result.parent].code == options.parent
      and result.day == options.on.day_number()
  }

  Survey(register, find_company(register, options.parent), options.on.day_number())
}

fn Days.window(self) -> Period {
  claim every day: Day {
    is_early = @from is some(first) and day < first.day_number()
    is_late = @to is some(last) and day > last.day_number()
    result.covers(day) == not (is_early or is_late)
  }

  Period { first: @from?.day_number() else start_of_time, last: @to?.day_number() else end_of_time }
}

fn check(register: Register, options: Days) -> Outcome {
  claim succeeds == register.companies.any(company => company.code == options.parent)
  claim if succeeds {
    result.exit_code
      == if is_sound(register, find_company(register, options.parent), options.window()) {
        0
      } else {
        1
      }
  }

  findings = Findings(register, find_company(register, options.parent), options.window())
  exit_code: u8 = if findings.count() > 0 { exit_findings } else { 0 }
  Outcome { report: check_report.write(register, findings), exit_code }
}

fn list_interests(register: Register, options: OneDay) -> Outcome {
  survey = survey_on(register, options)
  parent = register.companies[survey.parent]
  if not parent.exists_on(survey.day) { fail Refused { complaints: [dissolution(parent)] } }
  report = interest_report.write(survey)
  exit_code: u8 = if report.has_notes or not report.warnings.is_empty() { exit_findings } else { 0 }
  Outcome { report: report.text, warnings: report.warnings, exit_code }
}

fn run(command: Command) -> Outcome {
  match command {
    :check(folder, options) => check(read_register(folder.path()), options)
    :group(folder, options) => {
      register = read_register(folder.path())
      Outcome { report: group_report.list_group(survey_on(register, options)) }
    }
    :explain(folder, company, options) => {
      register = read_register(folder.path())
      survey = survey_on(register, options)
      Outcome { report: group_report.explain(survey, find_company(register, company)) }
    }
    :interests(folder, options) => list_interests(read_register(folder.path()), options)
  }
}

fn main() -> u8 {
  command = cli.read<Command>("ownership") catch e { return cli.report(e) }
  outcome = run(command) catch e {
    for complaint in e.complaints {
      io.print_error("ownership: {printf.replace_control_chars(complaint)}")
    }

    return exit_refused
  }

  // These come first, since a reader that stops early ends the program.
  for warning in outcome.warnings.lines() { io.print_error(warning) }
  io.with_stdout(add => add(outcome.report)) catch e {
    return io.report(exit_output_lost, "ownership: the report is incomplete: {e}")
  }

  outcome.exit_code
}
