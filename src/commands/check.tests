// Runs `check`, from its command line to its report and exit code.
import server/scenarios
import /src/load { Files }
import /src/main { finds, prints, run_on }
import /src/samples

with scenarios

test "check reports each finding with its dates and rows" {
  files = samples.example()
  expect run_on(files, "check r --parent MT") == finds("""
    MISCLASSIFIED: Kestrel Metals (KM), from 2022-04-01 onward
      Declared: associate (at least 20%), in statuses.csv row 3
      Found: subsidiary (more than 50%), controlled
      The group holds 520 of 1,000 votes (52%) from 2022-04-01 onward
        classes.csv row 3: 1,100 ordinary shares issued, 1 vote each
        holdings.csv row 4: KM holds 100 ordinary shares in itself, left out of the total
        holdings.csv row 3: MT holds 300 ordinary shares, 300 votes
        holdings.csv row 5: MS holds 220 ordinary shares, 220 votes
      MS is controlled through 1,000 of 1,000 votes (100%) from 2022-04-01 onward
        classes.csv row 2: 1,000 ordinary shares issued, 1 vote each
        holdings.csv row 2: MT holds 1,000 ordinary shares, 1,000 votes

    MISCLASSIFIED: Alder Logistics (AL), from 2020-01-01 onward
      Declared: subsidiary (more than 50%), in statuses.csv row 4
      Found: associate (at least 20%), not controlled
      The group holds 40 of 100 votes (40%) from 2020-01-01 onward
        classes.csv row 4: 100 ordinary shares issued, 1 vote each
        holdings.csv row 6: MT holds 40 ordinary shares, 40 votes
        holdings.csv row 7: BW holds 60 ordinary shares, not counted: BW is outside the group

    OVERALLOCATED: preferred shares of Harbour Foods (HF), from 2024-03-15 to 2024-03-31
      6,000 shares held, 1,000 more than the 5,000 issued (classes.csv row 7), from 2024-03-15 to 2024-03-31
        holdings.csv row 12: NP holds 5,000 preferred shares from 2020-01-01 onward
        holdings.csv row 13: MT holds 1,000 preferred shares from 2024-03-15 onward

    STALE: the stake of Old Fleet (OF) in Harbour Foods (HF), from 2023-07-01 onward
      OF was dissolved on 2023-06-30 (companies.csv row 8)
        holdings.csv row 11: OF holds 10 founder shares from 2020-01-01 onward

    Checked 8 companies and 13 holdings: 4 findings (2 misclassified, 1 overallocated, 1 stale).
    """)
}

test "check keeps to the days that it's given" {
  files = samples.example()
  expect run_on(files, "check r --parent MT --to 2019-12-31")
    == prints("Checked 8 companies and 13 holdings: no findings.")
  one_day = run_on(files, "check r --parent MT --from 2024-03-31 --to 2024-03-31")
  expect one_day.stdout.contains("preferred shares of Harbour Foods (HF), on 2024-03-31\n")
  backward = run_on(files, "check r --parent MT --from 2024-03-31 --to 2024-03-30")
  expect backward.exit_code == 2 and backward.stderr.contains("--to is before --from")
}

test "--from and --to cut the days of every kind of finding, but not those of its rows" {
  files = samples.files(
    companies: """
      company,name,dissolved
      P,Parent,
      A,Alpha,
      D,Delta,2023-06-30
      X,Partner,
      """,
    classes: """
      company,class,votes_per_share,issued,from,to
      A,ord,1,100,2020-01-01,2023-08-31
      A,ord,1,105,2023-09-01,
      D,ord,1,100,2020-01-01,
      """,
    holdings: """
      holder,company,class,shares,from,to
      P,A,ord,60,2020-01-01,
      X,A,ord,40,2020-01-01,
      X,A,ord,10,2023-01-01,2024-03-31
      P,D,ord,100,2020-01-01,
      """,
    statuses: """
      company,status,from,to
      A,subsidiary,2020-01-01,
      D,wholly owned,2020-01-01,
      """,
  )

  expect run_on(files, "check r --parent P --from 2023-03-01 --to 2023-12-31") == finds("""
    MISCLASSIFIED: Delta (D), from 2023-07-01 to 2023-12-31
      Declared: wholly owned (at least 100%), in statuses.csv row 3
      Found: no status, since D was dissolved on 2023-06-30 (companies.csv row 4)

    OVERALLOCATED: ord shares of Alpha (A), from 2023-03-01 to 2023-12-31
      110 shares held, 10 more than the 100 issued (classes.csv row 2), from 2023-03-01 to 2023-08-31
      110 shares held, 5 more than the 105 issued (classes.csv row 3), from 2023-09-01 to 2023-12-31
        holdings.csv row 2: P holds 60 ord shares from 2020-01-01 onward
        holdings.csv row 3: X holds 40 ord shares from 2020-01-01 onward
        holdings.csv row 4: X holds 10 ord shares from 2023-01-01 to 2024-03-31

    STALE: the stake of Parent (P) in Delta (D), from 2023-07-01 to 2023-12-31
      D was dissolved on 2023-06-30 (companies.csv row 4)
        holdings.csv row 5: P holds 100 ord shares from 2020-01-01 onward

    Checked 4 companies and 4 holdings: 3 findings (1 misclassified, 1 overallocated, 1 stale).
    """)
}

test "any one kind of finding is enough for exit code 1" {
  // KM is left undeclared for one day, and MS is overallocated on another.
  var files = samples.example()
  files.statuses = files.statuses
    .replace("AL,subsidiary", "AL,associate")
    .replace(
      "KM,associate,2020-01-01,",
      "KM,associate,2020-01-01,2022-03-31\nKM,subsidiary,2022-04-02,",
    )
  files.holdings += "NP,MS,ordinary,1,2021-01-01,2021-01-01"

  (day, exit_code, summary) = each(
    ("2020-01-01", u8(0), "no findings"),
    ("2021-01-01", u8(1), "1 finding (0 misclassified, 1 overallocated, 0 stale)"),
    ("2022-04-01", u8(1), "1 finding (1 misclassified, 0 overallocated, 0 stale)"),
    ("2023-07-01", u8(1), "1 finding (0 misclassified, 0 overallocated, 1 stale)"),
  )

  checked = run_on(files, "check r --parent MT --from {day} --to {day}")
  expect checked.exit_code == exit_code
  expect checked.stdout.ends_with("Checked 8 companies and 14 holdings: {summary}.\n")
}

test "a stake in a dissolved company is stale too" {
  var files = samples.example()
  files.holdings += "NP,OF,ordinary,1,2025-01-01,"
  report = run_on(files, "check r --parent MT").stdout
  expect report.contains("Northern Pension Fund (NP) in Old Fleet (OF), from 2025-01-01 onward")
  expect report.contains("1 share held, but classes.csv gives no issued total, from 2025-01-01")
}

test "a status can be missing, or outlast its company" {
  files = Files {
    ..samples.example(),
    statuses: "company,status,from,to\nOF,wholly owned,2020-01-01,",
  }

  report = run_on(files, "check r --parent MT").stdout
  expect report.starts_with("""
    MISCLASSIFIED: Marlowe Shipping (MS), from 2020-01-01 onward
      Declared: nothing in statuses.csv
      Found: wholly owned (at least 100%), controlled
    """)
  expect report.contains("""
    MISCLASSIFIED: Old Fleet (OF), from 2023-07-01 onward
      Declared: wholly owned (at least 100%), in statuses.csv row 2
      Found: no status, since OF was dissolved on 2023-06-30 (companies.csv row 8)
    """)
}

test "each finding has its own row, all of its counts and its whole chain" {
  statuses = """
    company,status,from,to
    A,associate,2020-01-01,2021-12-31
    A,associate,2022-01-01,
    B,wholly owned,2020-01-01,
    C,subsidiary,2020-01-01,2021-06-30
    C,wholly owned,2021-07-01,
    """
  files = Files { ..samples.backward_chain(), statuses }
  expect run_on(files, "check r --parent P") == finds("""
    MISCLASSIFIED: A, from 2020-01-01 to 2021-12-31
      Declared: associate (at least 20%), in statuses.csv row 2
      Found: subsidiary (more than 50%), controlled
      The group holds 60 of 100 votes (60%) from 2020-01-01 to 2020-12-31
        classes.csv row 2: 100 common shares issued, 1 vote each
        holdings.csv row 2: B holds 60 common shares, 60 votes
      The group holds 70 of 100 votes (70%) from 2021-01-01 to 2021-12-31
        classes.csv row 2: 100 common shares issued, 1 vote each
        holdings.csv row 3: B holds 70 common shares, 70 votes
      B is controlled through 100 of 100 votes (100%) from 2020-01-01 to 2021-12-31
        classes.csv row 3: 100 common shares issued, 1 vote each
        holdings.csv row 4: C holds 100 common shares, 100 votes
      C is controlled through 80 of 100 votes (80%) from 2020-01-01 to 2021-06-30
        classes.csv row 4: 100 common shares issued, 1 vote each
        holdings.csv row 5: P holds 80 common shares, 80 votes
      C is controlled through 90 of 100 votes (90%) from 2021-07-01 to 2021-12-31
        classes.csv row 4: 100 common shares issued, 1 vote each
        holdings.csv row 6: P holds 90 common shares, 90 votes

    MISCLASSIFIED: A, from 2022-01-01 onward
      Declared: associate (at least 20%), in statuses.csv row 3
      Found: subsidiary (more than 50%), controlled
      The group holds 70 of 100 votes (70%) from 2022-01-01 onward
        classes.csv row 2: 100 common shares issued, 1 vote each
        holdings.csv row 3: B holds 70 common shares, 70 votes
      B is controlled through 100 of 100 votes (100%) from 2022-01-01 onward
        classes.csv row 3: 100 common shares issued, 1 vote each
        holdings.csv row 4: C holds 100 common shares, 100 votes
      C is controlled through 90 of 100 votes (90%) from 2022-01-01 onward
        classes.csv row 4: 100 common shares issued, 1 vote each
        holdings.csv row 6: P holds 90 common shares, 90 votes

    Checked 4 companies and 6 holdings: 2 findings (2 misclassified, 0 overallocated, 0 stale).
    """)
}

test "shares count twice unless the seller's row ends before the buyer's begins" {
  holdings = """
    holder,company,class,shares,from,to
    P,A,ord,1000,2020-01-01,
    P,B,ord,300,2020-01-01,2023-05-01
    A,B,ord,300,2023-05-01,
    """
  files = samples.alpha_and_beta(holdings)
  expect run_on(files, "check r --parent P") == finds("""
    MISCLASSIFIED: Beta (B), on 2023-05-01
      Declared: associate (at least 20%), in statuses.csv row 3
      Found: subsidiary (more than 50%), controlled
      The group holds 600 of 1,000 votes (60%) on 2023-05-01
        classes.csv row 3: 1,000 ord shares issued, 1 vote each
        holdings.csv row 3: P holds 300 ord shares, 300 votes
        holdings.csv row 4: A holds 300 ord shares, 300 votes
      A is controlled through 1,000 of 1,000 votes (100%) on 2023-05-01
        classes.csv row 2: 1,000 ord shares issued, 1 vote each
        holdings.csv row 2: P holds 1,000 ord shares, 1,000 votes

    Checked 4 companies and 3 holdings: 1 finding (1 misclassified, 0 overallocated, 0 stale).
    """)
  mended =
    samples.alpha_and_beta(holdings.replace("2020-01-01,2023-05-01", "2020-01-01,2023-04-30"))
  expect run_on(mended, "check r --parent P")
    == prints("Checked 4 companies and 3 holdings: no findings.")
}
