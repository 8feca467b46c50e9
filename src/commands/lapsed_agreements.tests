// Runs the commands once an agreement's holder or voter has been dissolved.
import server/scenarios
import /src/main { finds, prints, run_on }
import /src/samples

with scenarios

test "an agreement lapses once its holder or its voter is dissolved" {
  files = samples.files(
    companies: """
      company,name,dissolved
      P,Parent,
      A,Alpha,
      B,Beta,
      X,Partner,2022-12-31
      Y,Bank,2021-12-31
      """,
    classes: """
      company,class,votes_per_share,issued,from,to
      A,ord,1,100,2020-01-01,
      B,ord,1,100,2020-01-01,
      """,
    holdings: """
      holder,company,class,shares,from,to,voted_by
      P,A,ord,45,2020-01-01,,
      X,A,ord,10,2020-01-01,,P
      P,B,ord,100,2020-01-01,,Y
      """,
    statuses: """
      company,status,from,to
      A,subsidiary,2020-01-01,
      B,wholly owned,2020-01-01,
      """,
  )

  expect run_on(files, "check r --parent P") == finds("""
    MISCLASSIFIED: Alpha (A), from 2023-01-01 onward
      Declared: subsidiary (more than 50%), in statuses.csv row 2
      Found: associate (at least 20%), not controlled
      The group holds 45 of 100 votes (45%) from 2023-01-01 onward
        classes.csv row 2: 100 ord shares issued, 1 vote each
        holdings.csv row 2: P holds 45 ord shares, 45 votes
        holdings.csv row 3: X holds 10 ord shares, not counted: X was dissolved on 2022-12-31 (companies.csv row 5)

    MISCLASSIFIED: Beta (B), from 2020-01-01 to 2021-12-31
      Declared: wholly owned (at least 100%), in statuses.csv row 3
      Found: no status, not controlled
      The group holds 0 of 100 votes (0%) from 2020-01-01 to 2021-12-31
        classes.csv row 3: 100 ord shares issued, 1 vote each
        holdings.csv row 4: P holds 100 ord shares, voted by Y, not counted: Y is outside the group

    STALE: the stake of Partner (X) in Alpha (A), from 2023-01-01 onward
      X was dissolved on 2022-12-31 (companies.csv row 5)
        holdings.csv row 3: X holds 10 ord shares from 2020-01-01 onward

    Checked 5 companies and 3 holdings: 3 findings (2 misclassified, 0 overallocated, 1 stale).
    """)
}

test "a row whose voter is dissolved is still listed, and says why its votes went back" {
  files = samples.files(
    companies: """
      company,name,dissolved
      P,Parent,
      A,Alpha,
      B,Beta,
      M,Nominee,2023-06-30
      X,Bank,2023-06-30
      Y,Partner,
      """,
    classes: """
      company,class,votes_per_share,issued,from,to
      A,ord,1,100,2020-01-01,
      B,ord,1,100,2020-01-01,
      M,ord,1,100,2020-01-01,
      """,
    holdings: """
      holder,company,class,shares,from,to,voted_by
      P,A,ord,60,2020-01-01,,X
      P,B,ord,45,2020-01-01,,
      Y,B,ord,10,2020-01-01,,M
      P,M,ord,100,2020-01-01,2023-06-30,
      """,
    statuses: """
      company,status,from,to
      B,subsidiary,2020-01-01,
      M,wholly owned,2020-01-01,2023-06-30
      """,
  )

  expect run_on(files, "check r --parent P") == finds("""
    MISCLASSIFIED: Alpha (A), from 2023-07-01 onward
      Declared: nothing in statuses.csv
      Found: subsidiary (more than 50%), controlled
      The group holds 60 of 100 votes (60%) from 2023-07-01 onward
        classes.csv row 2: 100 ord shares issued, 1 vote each
        holdings.csv row 2: P holds 60 ord shares, no longer voted by X (dissolved 2023-06-30), 60 votes

    MISCLASSIFIED: Beta (B), from 2023-07-01 onward
      Declared: subsidiary (more than 50%), in statuses.csv row 2
      Found: associate (at least 20%), not controlled
      The group holds 45 of 100 votes (45%) from 2023-07-01 onward
        classes.csv row 3: 100 ord shares issued, 1 vote each
        holdings.csv row 3: P holds 45 ord shares, 45 votes
        holdings.csv row 4: Y holds 10 ord shares, no longer voted by M (dissolved 2023-06-30), not counted: Y is outside the group

    Checked 6 companies and 4 holdings: 2 findings (2 misclassified, 0 overallocated, 0 stale).
    """)
}

test "a lapsed agreement is named in a chain, but not on a dissolved holder's row or own shares" {
  files = samples.files(
    companies: """
      company,name,dissolved
      P,Parent,
      A,Alpha,
      B,Beta,
      X,Bank,2023-06-30
      Y,Partner,2023-09-30
      """,
    classes: """
      company,class,votes_per_share,issued,from,to
      A,ord,1,100,2020-01-01,
      B,ord,1,100,2020-01-01,
      """,
    holdings: """
      holder,company,class,shares,from,to,voted_by
      P,A,ord,60,2020-01-01,,X
      A,B,ord,60,2020-01-01,,
      B,B,ord,20,2020-01-01,,X
      Y,B,ord,10,2020-01-01,,X
      """,
  )

  expect run_on(files, "explain r B --parent P --on 2024-01-01") == prints("""
    On 2024-01-01, Beta (B) is controlled by Parent (P).

    Beta (B): subsidiary (more than 50%)
      The group holds 60 of 80 votes (75%)
        classes.csv row 3: 100 ord shares issued, 1 vote each
        holdings.csv row 4: B holds 20 ord shares in itself, left out of the total
        holdings.csv row 3: A holds 60 ord shares, 60 votes
        holdings.csv row 5: Y holds 10 ord shares, not counted: Y was dissolved on 2023-09-30 (companies.csv row 6)
      A is controlled through 60 of 100 votes (60%)
        classes.csv row 2: 100 ord shares issued, 1 vote each
        holdings.csv row 2: P holds 60 ord shares, no longer voted by X (dissolved 2023-06-30), 60 votes
    """)
}

test "an agreement on a company's own shares lapses without starting a new count" {
  files = samples.files(
    companies: """
      company,name,dissolved
      P,,
      A,,
      X,,2023-06-30
      """,
    classes: """
      company,class,votes_per_share,issued,from,to
      A,ord,1,100,2020-01-01,
      """,
    holdings: """
      holder,company,class,shares,from,to,voted_by
      P,A,ord,60,2020-01-01,,
      A,A,ord,20,2020-01-01,,X
      """,
  )

  expect run_on(files, "check r --parent P") == finds("""
    MISCLASSIFIED: A, from 2020-01-01 onward
      Declared: nothing in statuses.csv
      Found: subsidiary (more than 50%), controlled
      The group holds 60 of 80 votes (75%) from 2020-01-01 onward
        classes.csv row 2: 100 ord shares issued, 1 vote each
        holdings.csv row 3: A holds 20 ord shares in itself, left out of the total
        holdings.csv row 2: P holds 60 ord shares, 60 votes

    Checked 3 companies and 2 holdings: 1 finding (1 misclassified, 0 overallocated, 0 stale).
    """)
}

test "a lapsed agreement is named on a row that control doesn't rest on" {
  files = samples.files(
    companies: """
      company,name,dissolved
      P,,
      A,,
      B,,
      X,,2023-06-30
      """,
    classes: """
      company,class,votes_per_share,issued,from,to
      A,ord,1,100,2020-01-01,
      B,ord,1,100,2020-01-01,
      """,
    holdings: """
      holder,company,class,shares,from,to,voted_by
      P,A,ord,60,2020-01-01,,
      A,B,ord,60,2020-01-01,,
      B,A,ord,10,2020-01-01,,X
      """,
  )

  expect run_on(files, "explain r A --parent P --on 2023-07-01").stdout.contains(
    "    holdings.csv row 4: B holds 10 ord shares, no longer voted by X (dissolved 2023-06-30), "
      + "10 votes, though control doesn't rest on them\n"
  )
}

test "a lapsed row whose votes went back to an outsider is in a count, but not in a chain" {
  files = samples.files(
    companies: """
      company,name,dissolved
      P,Parent,
      A,Alpha,
      B,Beta,
      M,Nominee,2023-06-30
      Y,Partner,
      """,
    classes: """
      company,class,votes_per_share,issued,from,to
      A,ord,1,100,2020-01-01,
      B,ord,1,100,2020-01-01,
      M,ord,1,100,2020-01-01,
      """,
    holdings: """
      holder,company,class,shares,from,to,voted_by
      P,A,ord,60,2020-01-01,,
      Y,A,ord,10,2020-01-01,,M
      A,B,ord,60,2020-01-01,,
      Y,B,ord,10,2020-01-01,,M
      P,M,ord,100,2020-01-01,2023-06-30,
      """,
  )

  expect run_on(files, "explain r B --parent P --on 2024-01-01") == prints("""
    On 2024-01-01, Beta (B) is controlled by Parent (P).

    Beta (B): subsidiary (more than 50%)
      The group holds 60 of 100 votes (60%)
        classes.csv row 3: 100 ord shares issued, 1 vote each
        holdings.csv row 4: A holds 60 ord shares, 60 votes
        holdings.csv row 5: Y holds 10 ord shares, no longer voted by M (dissolved 2023-06-30), not counted: Y is outside the group
      A is controlled through 60 of 100 votes (60%)
        classes.csv row 2: 100 ord shares issued, 1 vote each
        holdings.csv row 2: P holds 60 ord shares, 60 votes
    """)
}
