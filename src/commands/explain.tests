// Runs `explain`, from its command line to its report.
import server/scenarios
import /src/main { prints, run_on }
import /src/samples

with scenarios

test "explain traces control to the parent, or shows what wasn't counted" {
  files = samples.example()
  expect run_on(files, "explain r HF --parent MT --on 2023-06-30") == prints("""
    On 2023-06-30, Harbour Foods (HF) is controlled by Marlowe Trading (MT).

    Harbour Foods (HF): subsidiary (more than 50%)
      The group holds 800 of 1,000 votes (80%)
        classes.csv row 6: 100 founder shares issued, 10 votes each
        holdings.csv row 10: MS holds 70 founder shares, 700 votes
        holdings.csv row 11: OF holds 10 founder shares, 100 votes
      MS is controlled through 1,000 of 1,000 votes (100%)
        classes.csv row 2: 1,000 ordinary shares issued, 1 vote each
        holdings.csv row 2: MT holds 1,000 ordinary shares, 1,000 votes
      OF is controlled through 10 of 10 votes (100%)
        classes.csv row 9: 10 ordinary shares issued, 1 vote each
        holdings.csv row 14: MT holds 10 ordinary shares, 10 votes
    """)
  expect run_on(files, "explain r AL --parent MT --on 2023-06-30") == prints("""
    On 2023-06-30, Alder Logistics (AL) is not controlled by Marlowe Trading (MT).

    Alder Logistics (AL): associate (at least 20%)
      The group holds 40 of 100 votes (40%)
        classes.csv row 4: 100 ordinary shares issued, 1 vote each
        holdings.csv row 6: MT holds 40 ordinary shares, 40 votes
        holdings.csv row 7: BW holds 60 ordinary shares, not counted: BW is outside the group
    """)
  expect run_on(files, "explain r MT --parent MT --on 2023-06-30")
    == prints("On 2023-06-30, Marlowe Trading (MT) is the parent.")
  expect run_on(files, "explain r OF --parent MT --on 2023-07-01").stdout
    .contains("no longer exists")
  expect run_on(files, "explain r NP --parent MT --on 2023-07-01").stdout
    .contains("0 of 0 votes (none are outstanding)")
}

test "explain follows a chain to the parent, nearest first" {
  files = samples.backward_chain()
  expect run_on(files, "explain r A --parent P --on 2020-01-01") == prints("""
    On 2020-01-01, A is controlled by P.

    A: subsidiary (more than 50%)
      The group holds 60 of 100 votes (60%)
        classes.csv row 2: 100 common shares issued, 1 vote each
        holdings.csv row 2: B holds 60 common shares, 60 votes
      B is controlled through 100 of 100 votes (100%)
        classes.csv row 3: 100 common shares issued, 1 vote each
        holdings.csv row 4: C holds 100 common shares, 100 votes
      C is controlled through 80 of 100 votes (80%)
        classes.csv row 4: 100 common shares issued, 1 vote each
        holdings.csv row 5: P holds 80 common shares, 80 votes
    """)
}

test "control that rests on overallocated shares carries a warning" {
  var files = samples.example()
  files.holdings += "MT,AL,ordinary,40,2020-01-01,"
  warning = "Warning: its ordinary shares are overallocated, so this count may be wrong."
  expect run_on(files, "explain r BW --parent MT --on 2023-07-01").stdout.ends_with("{warning}\n")
  expect run_on(files, "explain r AL --parent MT --on 2023-07-01").stdout
    .contains("140 of 100 votes (140%)")
}

test "explain says just that a dissolved company no longer exists" {
  files = samples.files(
    companies: """
      company,name,dissolved
      P,Parent,
      A,Alpha,2023-12-31
      """,
    classes: """
      company,class,votes_per_share,issued,from,to
      A,ord,1,100,2020-01-01,
      """,
    holdings: """
      holder,company,class,shares,from,to
      P,A,ord,60,2020-01-01,2023-12-31
      """,
  )

  expect run_on(files, "explain r A --parent P --on 2024-01-01") == prints(
    "On 2024-01-01, Alpha (A) no longer exists: A was dissolved on 2023-12-31 (companies.csv row 3)."
  )
}
