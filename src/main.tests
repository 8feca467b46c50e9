// These tests run the real main on a simulated machine.
import server/scenarios { CommandResult, run_command, start_command, write_file }
import ./samples

// Runs a scene with these files in the folder r.
pub fn with_files(files: Files, scene: fn()) {
  sheets: List<(Str, [u8])> = [
    ("r/companies.csv", files.companies.bytes),
    ("r/thresholds.csv", files.thresholds.bytes),
    ("r/classes.csv", files.classes.bytes),
    ("r/holdings.csv", files.holdings.bytes),
    ("r/statuses.csv", files.statuses.bytes),
  ]

  scenarios.run(main, autostart: false, files: sheets, scene)
}

// Runs one command with these files in the folder r.
pub fn run_on(files: Files, command: Str) -> CommandResult {
  var result = CommandResult {}
  with_files(files, () => { result = run_command(command) })
  result
}

fn with_example(scene: fn()) { with_files(samples.example(), scene) }

pub fn prints(lines: Str) -> CommandResult { CommandResult { stdout: "{lines}\n" } }

pub fn finds(lines: Str) -> CommandResult { CommandResult { exit_code: 1, stdout: "{lines}\n" } }

pub fn warns(lines: Str, warnings: Str) -> CommandResult {
  CommandResult { ..finds(lines), stderr: "{warnings}\n" }
}

pub fn refuses(message: Str) -> CommandResult {
  CommandResult { exit_code: 2, stderr: "ownership: {message}\n" }
}

test "bad input is refused with exit code 2, and no report" with scenarios {
  with_example(() => {
    expect run_command("group x --parent MT --on 2023-07-01")
      == refuses("x/companies.csv: no such file or folder")
    expect run_command("group r --parent ZZ --on 2023-07-01")
      == refuses(`"ZZ" isn't listed in companies.csv`)
    expect run_command("group r --parent MT --on 2023-02-29").exit_code == 2
    write_file("r/holdings.csv", samples.example().holdings + "MT,AL,ordinary,,2020-01-01,")
    expect run_command("group r --parent MT --on 2023-07-01")
      == refuses("holdings.csv row 15: shares is blank")
  })
}

test "check names every bad row, and a cell can't forge a complaint" with scenarios {
  with_example(() => {
    bad_rows = "MT,AL,ordinary,1,2020-01-01,open\n\"X\nY\",AL,ordinary,1,2020-01-01,"
    write_file("r/holdings.csv", samples.example().holdings + bad_rows)
    expect run_command("check r --parent MT") == refuses("""
      holdings.csv row 15: to is "open", but must be a date such as 2026-03-31
      ownership: holdings.csv row 16: holder is "X\u{fffd}Y", but must be listed in companies.csv
      """)
  })
}

test "a file that isn't UTF-8 refuses the register, whichever it is" with scenarios {
  with_example(() => {
    path = "r/{each(Sheet.all).file_name()}"
    write_file(path, [u8(0xff)])
    checked = run_command("check r --parent MT")
    expect checked.exit_code == 2 and checked.stdout == ""
    expect checked.stderr.starts_with("ownership: {path}: ")
  })
}

test "a reader that goes away ends the tool with 141" with scenarios {
  with_example(() => {
    process = start_command("group r --parent MT --on 2023-07-01")
    process.close_output()
    expect process.wait_for_exit(1m) == 141
  })
}

// Alpha is declared a subsidiary and Beta an associate, and each has issued 1,000 shares.
fn write_alpha_and_beta(holdings: Str) {
  write_file("r/companies.csv", "company,name,dissolved\nP,Parent,\nA,Alpha,\nB,Beta,\nX,Outside,")
  write_file(
    "r/thresholds.csv",
    "status,votes,control\nsubsidiary,more than 50%,yes\nassociate,at least 20%,no",
  )
  write_classes("A,ord,1,1000,2020-01-01,\nB,ord,1,1000,2020-01-01,")
  write_file("r/holdings.csv", "{holdings}\n")
  write_file(
    "r/statuses.csv",
    "company,status,from,to\nA,subsidiary,2020-01-01,\nB,associate,2020-01-01,",
  )
}

fn write_classes(rows: Str) {
  write_file("r/classes.csv", "company,class,votes_per_share,issued,from,to\n{rows}\n")
}

fn refuses_ditto(place: Str) -> CommandResult {
  refuses("{place}: a lone quote may be a ditto mark, which joins this row to the next")
}

test "ditto marks that would swallow a holding refuse the register" with scenarios {
  with_example(() => {
    write_alpha_and_beta(holdings: """
      holder,company,class,shares,from,to,note
      P,A,ord,1000,2020-01-01,,bought
      P,B,ord,300,2020-01-01,,"
      A,B,ord,300,2020-01-01,,"
      """)
    command = each("check r", "group r --on 2024-06-30", "explain r B --on 2024-06-30")
    expect run_command("{command} --parent P") == refuses_ditto("holdings.csv row 3")
  })
}

test "ditto marks in the middle of their rows refuse the register" with scenarios {
  with_example(() => {
    write_alpha_and_beta(holdings: """
      holder,company,class,shares,from,to
      P,A,ord,1000,2020-01-01,
      P,B,ord,300,2020-01-01,
      """)
    rows: List<Text> = [
      `company,status,source,from,to`,
      `A,subsidiary,minutes,2020-01-01,2021-12-31`,
      `A,subsidiary," ,2022-01-01,`,
      `B,associate,",2022-01-01,`,
    ]

    write_file("r/statuses.csv", "{rows.join("\r\n")}\r\n")
    expect run_command("group r --parent P --on 2024-06-30") == refuses_ditto("statuses.csv row 3")
  })
}

test "a note may have several lines, begin with a comma, or be a quote" with scenarios {
  with_example(() => {
    rows: List<Text> = [
      `holder,company,class,shares,from,to,note`,
      `P,A,ord,1000,2020-01-01,,"bought in lots 1, 2, 3, 4, 5, 6, 7,`,
      `see the minutes"`,
      `P,B,ord,300,2020-01-01,,", as above"`,
      `P,B,ord,300,2020-01-01,,""""`,
    ]

    write_alpha_and_beta(holdings: rows.join("\n"))
    expect run_command("check r --parent P") == finds("""
      MISCLASSIFIED: Beta (B), from 2020-01-01 onward
        Declared: associate (at least 20%), in statuses.csv row 3
        Found: subsidiary (more than 50%), controlled
        The group holds 600 of 1,000 votes (60%) from 2020-01-01 onward
          classes.csv row 3: 1,000 ord shares issued, 1 vote each
          holdings.csv row 3: P holds 300 ord shares, 300 votes
          holdings.csv row 4: P holds 300 ord shares, 300 votes

      Checked 4 companies and 3 holdings: 1 finding (1 misclassified, 0 overallocated, 0 stale).
      """)
  })
}

// The example's thresholds are kept, and nothing is declared.
fn write_register(companies: Str, classes: Str, holdings: Str) {
  write_file("r/companies.csv", "company,name,dissolved\n{companies}\n")
  write_file("r/classes.csv", "{classes}\n")
  write_file("r/holdings.csv", "holder,company,class,shares,from,to\n{holdings}\n")
  write_file("r/statuses.csv", "company,status,from,to\n")
}

test "equity that can't be understood refuses the register in every command" with scenarios {
  with_example(() => {
    write_register(
      companies: """
        P,Parent,
        A,Alpha,
        """,
      classes: """
        company,class,votes_per_share,issued,from,to,equity_per_share
        A,ord,1,100,2020-01-01,,0.5
        """,
      holdings: """
        P,A,ord,100,2020-01-01,
        """,
    )
    command = each(
      "check r",
      "group r --on 2024-12-31",
      "explain r A --on 2024-12-31",
      "interests r --on 2024-12-31",
    )

    expect run_command("{command} --parent P") == refuses(
      `classes.csv row 2: equity_per_share is "0.5", but must be a whole number in plain digits, `
        + "up to 1,000,000,000"
    )
  })
}

// Writes a register whose holdings each end with a cell for `voted_by`.
fn write_agreements(companies: Str, classes: Str, holdings: Str, statuses: Str = "") {
  write_file("r/companies.csv", "company,name,dissolved\n{companies}")
  write_classes(classes)
  write_file("r/holdings.csv", "holder,company,class,shares,from,to,voted_by\n{holdings}")
  write_file("r/statuses.csv", "company,status,from,to\n{statuses}")
}

test "a voter that's unlisted, or is the company itself, is refused in every command"
    with scenarios {
  with_example(() => {
    (voter, expected) = each(
      ("Z", "listed in companies.csv"),
      ("A", "a company other than the one whose shares they are"),
    )

    write_agreements(
      companies: """
        P,Parent,
        A,Alpha,
        X,Partner,
        """,
      classes: "A,ord,1,100,2020-01-01,",
      holdings: """
        P,A,ord,45,2020-01-01,,
        X,A,ord,10,2020-01-01,,{voter}
        """,
    )
    command = each(
      "check r",
      "group r --on 2024-06-30",
      "explain r A --on 2024-06-30",
      "interests r --on 2024-06-30",
    )

    expect run_command("{command} --parent P")
      == refuses("holdings.csv row 3: voted_by is \"{voter}\", but must be {expected}")
  })
}

const every_command: List<Text> = [
  "check r --parent P",
  "group r --parent P --on 2024-01-01",
  "explain r A --parent P --on 2024-01-01",
  "interests r --parent P --on 2024-01-01",
]

test "a misspelled heading for the voter is refused in every command" with scenarios {
  with_example(() => {
    write_agreements("P,Parent,\nA,Alpha,\nX,Bank,", "A,ord,1,100,2020-01-01,", holdings: "")
    write_file(
      "r/holdings.csv",
      """
        holder,company,class,shares,from,to,Voted By
        P,A,ord,60,2020-01-01,,X
        """,
    )
    expect run_command(each(every_command))
      == refuses(`holdings.csv: the heading "Voted By" must be spelled "voted_by"`)
  })
}

test "a misspelled heading for equity is refused in every command" with scenarios {
  with_example(() => {
    write_register(
      companies: "P,Parent,\nA,Alpha,\nX,Bank,",
      classes: """
        company,class,votes_per_share,issued,from,to,Equity per-share
        A,ord,1,100,2020-01-01,,1
        A,deferred,0,900,2020-01-01,,0
        """,
      holdings: "P,A,ord,60,2020-01-01,",
    )
    expect run_command(each(every_command))
      == refuses(`classes.csv: the heading "Equity per-share" must be spelled "equity_per_share"`)
  })
}

test "a heading with more words, or in another file, is still a spare column" with scenarios {
  with_example(() => {
    write_agreements("P,Parent,\nA,Alpha,\nX,Bank,", "A,ord,1,100,2020-01-01,", holdings: "")
    write_file(
      "r/holdings.csv",
      """
        holder,company,class,shares,from,to,VOTED_BY,voted by note
        P,A,ord,40,2020-01-01,,,
        X,A,ord,10,2020-01-01,,P,deed of 2020
        A,A,ord,20,2020-01-01,,P,
        """,
    )
    write_file(
      "r/statuses.csv",
      """
        company,status,from,to,Voted By
        A,subsidiary,2020-01-01,,the board
        """,
    )
    expect run_command("group r --parent P --on 2024-01-01") == prints("""
      On 2024-01-01, Parent (P) controls 1 company.

      Alpha (A): subsidiary (more than 50%)
        The group holds 50 of 80 votes (62.5%)
          classes.csv row 2: 100 ord shares issued, 1 vote each
          holdings.csv row 4: A holds 20 ord shares in itself, left out of the total
          holdings.csv row 2: P holds 40 ord shares, 40 votes
          holdings.csv row 3: X holds 10 ord shares, voted by P, 10 votes
      """)
  })
}

test "a voter must be listed even on a row of no shares" with scenarios {
  with_example(() => {
    write_agreements(
      companies: "P,Parent,\nA,Alpha,\nX,Bank,",
      classes: "A,ord,1,100,2020-01-01,",
      holdings: "P,A,ord,60,2020-01-01,,\nX,A,ord,0,2020-01-01,,Q",
      statuses: "A,subsidiary,2020-01-01,",
    )
    expect run_command("check r --parent P")
      == refuses(`holdings.csv row 3: voted_by is "Q", but must be listed in companies.csv`)
  })
}
