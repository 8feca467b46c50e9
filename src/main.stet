// The command line. Only this module reads files or prints.
import cli
import io
import printf
import time
import ./group_report
import ./load { Files, Refused, load }
import ./register { CompanyId, Register }
import ./sheet { Sheet }
import ./survey { Survey }

// Checks a corporate group's share register. FOLDER holds companies.csv, thresholds.csv,
// classes.csv, holdings.csv and statuses.csv.
type Command =
  | group(folder: cli.File, OneDay)  // list the controlled companies, and the holdings in each
  | explain(folder: cli.File, company: Text, OneDay)  // show why a company is controlled, or isn't

data OneDay {
  parent: Text,   // the company at the head of the group
  on: time.Date,  // the day, as YYYY-MM-DD
}

Command is cli.Cli
OneDay is cli.Cli { parent as "--parent COMPANY", on as "--on DATE" }

const exit_refused: u8 = 2
const exit_output_lost: u8 = 3

fn read_sheet(folder: Path, sheet: Sheet) -> Text {
  io.read_text("{folder}/{sheet.file_name()}") catch e {
    fail Refused { complaints: [e.unquoted()] }
  }
}

fn read_register(folder: Path) -> Register {
  load(Files {
    companies: read_sheet(folder, :companies),
    thresholds: read_sheet(folder, :thresholds),
    classes: read_sheet(folder, :classes),
    holdings: read_sheet(folder, :holdings),
    statuses: read_sheet(folder, :statuses),
  })
}

fn find_company(register: Register, code: Str) -> CompanyId {
  register.companies.find_where(company => company.code == code)
    else fail Refused { complaints: ["\"{code}\" isn't listed in {Sheet.companies.file_name()}"] }
}

fn survey_on(register: Register, options: OneDay) -> Survey {
  Survey(register, find_company(register, options.parent), options.on.day_number())
}

fn run(command: Command) -> Text {
  match command {
    :group(folder, options) => {
      register = read_register(folder.path())
      group_report.list_group(survey_on(register, options))
    }
    :explain(folder, company, options) => {
      register = read_register(folder.path())
      group_report.explain(survey_on(register, options), find_company(register, company))
    }
  }
}

fn main() -> u8 {
  command = cli.read<Command>("ownership") catch e { return cli.report(e) }
  report = run(command) catch e {
    for complaint in e.complaints {
      io.print_error("ownership: {printf.replace_control_chars(complaint)}")
    }

    return exit_refused
  }

  io.with_stdout(add => add(report)) catch e {
    return io.report(exit_output_lost, "ownership: the report is incomplete: {e}")
  }

  0
}
