// Runs the commands on files that they have to refuse, and on odd ones that they have to accept.
import server/scenarios { CommandResult, run_command, write_file }
import /src/main { every_command, finds, prints, refuses, run_on, with_files }
import /src/samples
import /src/sheet { Sheet }

with scenarios

test "a file is read as a spreadsheet saves it, with its columns in any order" {
  rows: List<Text> = [
    "\u{feff}Note, Company ,HOLDER,class,shares,from,to,note",
    "first,A,P,ord,200,2020-01-01,,",
    ",,,,,,,",
    "",
    ",B,A,ord, 250 ,2020-01-01,,second",
    ",G,P,ord,199,2020-01-01,,",
  ]

  files = samples.files(
    companies: """
      company,name,dissolved
      P,Parent,
      A,Alpha,
      B,Beta,
      G,Gamma,
      """,
    classes: """
      company,class,votes_per_share,issued,from,to
      A,ord,1,300,2020-01-01,
      B,ord,1,300,2020-01-01,
      G,ord,1,300,2020-01-01,
      """,
    holdings: "{rows.join("\r\n")}\r\n",
    thresholds: """
      status,votes,control
      associate,at least 20%,no
      subsidiary,at least 2/3,yes
      """,
  )

  expect run_on(files, "group r --parent P --on 2024-01-01") == prints("""
    On 2024-01-01, Parent (P) controls 2 companies.

    Alpha (A): subsidiary (at least 2/3)
      The group holds 200 of 300 votes (just over 66.66%)
        classes.csv row 2: 300 ord shares issued, 1 vote each
        holdings.csv row 2: P holds 200 ord shares, 200 votes

    Beta (B): subsidiary (at least 2/3)
      The group holds 250 of 300 votes (just over 83.33%)
        classes.csv row 3: 300 ord shares issued, 1 vote each
        holdings.csv row 5: A holds 250 ord shares, 250 votes
    """)
}

test "bad input is refused with exit code 2, and no report" {
  var files = samples.example()
  expect run_on(files, "group x --parent MT --on 2023-07-01")
    == refuses("x/companies.csv: no such file or folder")
  expect run_on(files, "group r --parent ZZ --on 2023-07-01")
    == refuses(`"ZZ" isn't listed in companies.csv`)
  expect run_on(files, "group r --parent MT --on 2023-02-29").exit_code == 2
  files.holdings += "MT,AL,ordinary,,2020-01-01,"
  expect run_on(files, "group r --parent MT --on 2023-07-01")
    == refuses("holdings.csv row 15: shares is blank")
}

test "a file that isn't UTF-8 refuses the register, whichever it is" {
  with_files(samples.example(), () => {
    path = "r/{each(Sheet.all).file_name()}"
    write_file(path, [u8(0xff)])
    checked = run_command("check r --parent MT")
    expect checked.exit_code == 2 and checked.stdout == ""
    expect checked.stderr.starts_with("ownership: {path}: ")
  })
}

test "check names every bad row, and a cell can't forge a complaint" {
  bad_rows = "MT,AL,ordinary,1,2020-01-01,open\n\"X\nY\",AL,ordinary,1,2020-01-01,"
  var files = samples.example()
  files.holdings += bad_rows
  expect run_on(files, "check r --parent MT") == refuses("""
    holdings.csv row 15: to is "open", but must be a date such as 2026-03-31
    ownership: holdings.csv row 16: holder is "X\u{fffd}Y", but must be listed in companies.csv
    """)
}

test "equity that can't be understood refuses the register in every command" {
  files = samples.files(
    companies: """
      company,name,dissolved
      P,Parent,
      A,Alpha,
      """,
    classes: """
      company,class,votes_per_share,issued,from,to,equity_per_share
      A,ord,1,100,2020-01-01,,0.5
      """,
    holdings: """
      holder,company,class,shares,from,to
      P,A,ord,100,2020-01-01,
      """,
  )

  expect run_on(files, each(every_command)) == refuses(
    `classes.csv row 2: equity_per_share is "0.5", but must be a whole number in plain digits, `
      + "up to 1,000,000,000"
  )
}

test "a voter that's unlisted, or is the company itself, is refused in every command" {
  (voter, expected) = each(
    ("Z", "listed in companies.csv"),
    ("A", "a company other than the one whose shares they are"),
  )

  files = samples.files(
    companies: """
      company,name,dissolved
      P,Parent,
      A,Alpha,
      X,Partner,
      """,
    classes: """
      company,class,votes_per_share,issued,from,to
      A,ord,1,100,2020-01-01,
      """,
    holdings: """
      holder,company,class,shares,from,to,voted_by
      P,A,ord,45,2020-01-01,,
      X,A,ord,10,2020-01-01,,{voter}
      """,
  )

  expect run_on(files, each(every_command))
    == refuses("holdings.csv row 3: voted_by is \"{voter}\", but must be {expected}")
}

test "a voter must be listed even on a row of no shares" {
  files = samples.files(
    companies: """
      company,name,dissolved
      P,Parent,
      A,Alpha,
      X,Bank,
      """,
    classes: """
      company,class,votes_per_share,issued,from,to
      A,ord,1,100,2020-01-01,
      """,
    holdings: """
      holder,company,class,shares,from,to,voted_by
      P,A,ord,60,2020-01-01,,
      X,A,ord,0,2020-01-01,,Q
      """,
    statuses: """
      company,status,from,to
      A,subsidiary,2020-01-01,
      """,
  )

  expect run_on(files, "check r --parent P")
    == refuses(`holdings.csv row 3: voted_by is "Q", but must be listed in companies.csv`)
}

test "a misspelled heading for the voter is refused in every command" {
  files = samples.files(
    companies: """
      company,name,dissolved
      P,Parent,
      A,Alpha,
      X,Bank,
      """,
    classes: """
      company,class,votes_per_share,issued,from,to
      A,ord,1,100,2020-01-01,
      """,
    holdings: """
      holder,company,class,shares,from,to,Voted By
      P,A,ord,60,2020-01-01,,X
      """,
  )

  expect run_on(files, each(every_command))
    == refuses(`holdings.csv: the heading "Voted By" must be spelled "voted_by"`)
}

test "a misspelled heading for equity is refused in every command" {
  files = samples.files(
    companies: """
      company,name,dissolved
      P,Parent,
      A,Alpha,
      X,Bank,
      """,
    classes: """
      company,class,votes_per_share,issued,from,to,Equity per-share
      A,ord,1,100,2020-01-01,,1
      A,deferred,0,900,2020-01-01,,0
      """,
    holdings: """
      holder,company,class,shares,from,to
      P,A,ord,60,2020-01-01,
      """,
  )

  expect run_on(files, each(every_command))
    == refuses(`classes.csv: the heading "Equity per-share" must be spelled "equity_per_share"`)
}

test "a heading is refused for a column that's repeated, misspelled or missing" {
  (headings, cells, complaints) = each(
    ("to,voted_by,Voted_By", ",,", "holdings.csv line 1: two columns have the same name"),
    (
      "until,Voted By",
      ",",
      """
        holdings.csv: the heading "Voted By" must be spelled "voted_by"
        ownership: holdings.csv: there is no column called "to"
        """,
    ),
  )

  files = samples.files(
    companies: """
      company,name,dissolved
      P,,
      A,,
      """,
    classes: """
      company,class,votes_per_share,issued,from,to
      A,ord,1,100,2020-01-01,
      """,
    holdings: """
      holder,company,class,shares,from,{headings}
      P,A,ord,60,2020-01-01,{cells}
      """,
  )

  expect run_on(files, "check r --parent P") == refuses(complaints)
}

test "a heading with more words, or in another file, is still a spare column" {
  files = samples.files(
    companies: """
      company,name,dissolved
      P,Parent,
      A,Alpha,
      X,Bank,
      """,
    classes: """
      company,class,votes_per_share,issued,from,to
      A,ord,1,100,2020-01-01,
      """,
    holdings: """
      holder,company,class,shares,from,to,VOTED_BY,voted by note
      P,A,ord,40,2020-01-01,,,
      X,A,ord,10,2020-01-01,,P,deed of 2020
      A,A,ord,20,2020-01-01,,P,
      """,
    statuses: """
      company,status,from,to,Voted By
      A,subsidiary,2020-01-01,,the board
      """,
  )

  expect run_on(files, "group r --parent P --on 2024-01-01") == prints("""
    On 2024-01-01, Parent (P) controls 1 company.

    Alpha (A): subsidiary (more than 50%)
      The group holds 50 of 80 votes (62.5%)
        classes.csv row 2: 100 ord shares issued, 1 vote each
        holdings.csv row 4: A holds 20 ord shares in itself, left out of the total
        holdings.csv row 2: P holds 40 ord shares, 40 votes
        holdings.csv row 3: X holds 10 ord shares, voted by P, 10 votes
    """)
}

fn refuses_ditto(place: Str) -> CommandResult {
  refuses("{place}: a lone quote may be a ditto mark, which joins this row to the next")
}

test "ditto marks that would swallow a holding refuse the register" {
  files = samples.alpha_and_beta(holdings: """
    holder,company,class,shares,from,to,note
    P,A,ord,1000,2020-01-01,,bought
    P,B,ord,300,2020-01-01,,"
    A,B,ord,300,2020-01-01,,"
    """)
  expect run_on(files, each(every_command)) == refuses_ditto("holdings.csv row 3")
}

test "ditto marks in the middle of their rows refuse the register" {
  var files = samples.alpha_and_beta(holdings: """
    holder,company,class,shares,from,to
    P,A,ord,1000,2020-01-01,
    P,B,ord,300,2020-01-01,
    """)
  rows: List<Text> = [
    `company,status,source,from,to`,
    `A,subsidiary,minutes,2020-01-01,2021-12-31`,
    `A,subsidiary," ,2022-01-01,`,
    `B,associate,",2022-01-01,`,
  ]

  files.statuses = "{rows.join("\r\n")}\r\n"
  expect run_on(files, "group r --parent P --on 2024-06-30") == refuses_ditto("statuses.csv row 3")
}

test "a note may have several lines, begin with a comma, or be a quote" {
  rows: List<Text> = [
    `holder,company,class,shares,from,to,note`,
    `P,A,ord,1000,2020-01-01,,"bought in lots 1, 2, 3, 4, 5, 6, 7,`,
    `see the minutes"`,
    `P,B,ord,300,2020-01-01,,", as above"`,
    `P,B,ord,300,2020-01-01,,""""`,
  ]

  files = samples.alpha_and_beta(holdings: rows.join("\n"))
  expect run_on(files, "check r --parent P") == finds("""
    MISCLASSIFIED: Beta (B), from 2020-01-01 onward
      Declared: associate (at least 20%), in statuses.csv row 3
      Found: subsidiary (more than 50%), controlled
      The group holds 600 of 1,000 votes (60%) from 2020-01-01 onward
        classes.csv row 3: 1,000 ord shares issued, 1 vote each
        holdings.csv row 3: P holds 300 ord shares, 300 votes
        holdings.csv row 4: P holds 300 ord shares, 300 votes

    Checked 4 companies and 3 holdings: 1 finding (1 misclassified, 0 overallocated, 0 stale).
    """)
}
