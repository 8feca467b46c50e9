// Runs `group` and `interests` on registers that may leave their lists short.
import server/scenarios
import /src/main { finds, prints, run_on, warns }
import /src/samples

with scenarios

test "group warns of a company that it leaves out once its issued total has lapsed" {
  files = samples.files(
    companies: """
      company,name,dissolved
      P,Parent,
      A,Alpha,
      B,Beta,
      X,Outside,
      """,
    classes: """
      company,class,votes_per_share,issued,from,to
      A,ord,1,1000,2020-01-01,2023-12-31
      B,ord,1,1000,2020-01-01,
      """,
    holdings: """
      holder,company,class,shares,from,to
      P,A,ord,1000,2020-01-01,
      A,B,ord,600,2020-01-01,
      """,
    statuses: """
      company,status,from,to
      A,subsidiary,2020-01-01,
      B,associate,2020-01-01,
      """,
    thresholds: samples.without_wholly_owned,
  )

  expect run_on(files, "group r --parent P --on 2023-12-31") == prints("""
    On 2023-12-31, Parent (P) controls 2 companies.

    Alpha (A): subsidiary (more than 50%)
      The group holds 1,000 of 1,000 votes (100%)
        classes.csv row 2: 1,000 ord shares issued, 1 vote each
        holdings.csv row 2: P holds 1,000 ord shares, 1,000 votes

    Beta (B): subsidiary (more than 50%)
      The group holds 600 of 1,000 votes (60%)
        classes.csv row 3: 1,000 ord shares issued, 1 vote each
        holdings.csv row 3: A holds 600 ord shares, 600 votes
    """)
  expect run_on(files, "group r --parent P --on 2024-06-30") == prints("""
    On 2024-06-30, Parent (P) controls 0 companies.

    Warning: Alpha (A) is left out, but classes.csv gives no issued total for its ord shares.
    """)
}

// Alpha is a member, Delta is dissolved, the group holds nothing in Epsilon, and Phi's
// overallocated class has no votes. So those four get no warning.
test "group's warnings come last, in the order of the companies and their classes" {
  files = samples.files(
    companies: """
      company,name,dissolved
      P,Parent,
      G,Gamma,
      A,Alpha,
      B,,
      D,Delta,2023-12-31
      E,Epsilon,
      F,Phi,
      X,Outside,
      """,
    classes: """
      company,class,votes_per_share,issued,from,to
      A,ord,1,1000,2020-01-01,
      B,ord,1,100,2020-01-01,
      G,ord,1,100,2020-01-01,
      G,founder,10,10,2020-01-01,2024-06-29
      G,pref,0,10,2020-01-01,
      D,ord,1,100,2020-01-01,2023-12-31
      E,ord,1,100,2020-01-01,2023-12-31
      F,ord,1,100,2020-01-01,
      F,pref,0,10,2020-01-01,
      """,
    holdings: """
      holder,company,class,shares,from,to
      P,A,ord,1000,2020-01-01,
      X,A,ord,1,2020-01-01,
      P,B,ord,60,2020-01-01,
      B,B,ord,100,2020-01-01,
      X,G,founder,10,2020-01-01,
      A,G,ord,40,2020-01-01,
      X,G,ord,61,2020-01-01,
      X,G,pref,11,2020-01-01,
      P,D,ord,100,2020-01-01,
      G,E,ord,100,2020-01-01,
      P,E,ord,0,2020-01-01,
      P,F,ord,30,2020-01-01,
      P,F,pref,11,2020-01-01,
      """,
    statuses: """
      company,status,from,to
      A,subsidiary,2020-01-01,
      B,associate,2020-01-01,
      """,
    thresholds: samples.without_wholly_owned,
  )

  expect run_on(files, "group r --parent P --on 2024-06-30") == prints("""
    On 2024-06-30, Parent (P) controls 1 company.

    Alpha (A): subsidiary (more than 50%)
      The group holds 1,000 of 1,000 votes (100%)
        classes.csv row 2: 1,000 ord shares issued, 1 vote each
        holdings.csv row 2: P holds 1,000 ord shares, 1,000 votes
        Warning: its ord shares are overallocated, so this count may be wrong.

    Warning: Gamma (G) is left out, but its ord shares are overallocated.
    Warning: Gamma (G) is left out, but classes.csv gives no issued total for its founder shares.
    Warning: B is left out, but its ord shares are overallocated.
    """)
}

test "shares without votes, or in a dissolved parent's name, are enough for a warning" {
  files = samples.files(
    companies: """
      company,name,dissolved
      P,,2023-12-31
      A,,
      B,,
      X,,
      """,
    classes: """
      company,class,votes_per_share,issued,from,to
      A,pref,0,10,2020-01-01,
      A,ord,1,0,2020-01-01,
      """,
    holdings: """
      holder,company,class,shares,from,to
      P,A,pref,1,2020-01-01,
      X,A,ord,1,2020-01-01,
      """,
    statuses: """
      company,status,from,to
      A,subsidiary,2020-01-01,
      B,associate,2020-01-01,
      """,
    thresholds: samples.without_wholly_owned,
  )

  expect run_on(files, "group r --parent P --on 2023-12-31") == prints("""
    On 2023-12-31, P controls 0 companies.

    Warning: A is left out, but its ord shares are overallocated.
    """)
  expect run_on(files, "group r --parent P --on 2024-01-01") == prints("""
    On 2024-01-01, P controls 0 companies.
    P was dissolved on 2023-12-31 (companies.csv row 2).

    Warning: A is left out, but its ord shares are overallocated.
    Warning: holdings.csv row 2: P was dissolved on 2023-12-31, but still holds shares in A.
    """)
}

test "a row of any class is enough for a warning and a line, unless it's the company's own" {
  files = samples.files(
    companies: """
      company,name,dissolved
      P,Parent,
      A,Alpha,
      B,Beta,
      G,Gamma,
      X,Partner,
      """,
    classes: """
      company,class,votes_per_share,issued,from,to
      A,ord,1,100,2020-01-01,2023-12-31
      A,pref,0,100,2020-01-01,
      B,ord,1,100,2020-01-01,
      G,ord,1,100,2020-01-01,
      """,
    holdings: """
      holder,company,class,shares,from,to,voted_by
      X,A,ord,1,2020-01-01,,
      X,A,pref,1,2020-01-01,,P
      P,B,ord,101,2020-01-01,,X
      G,G,ord,101,2020-01-01,,P
      """,
  )

  expect run_on(files, "group r --parent P --on 2024-12-31") == prints("""
    On 2024-12-31, Parent (P) controls 0 companies.

    Warning: Alpha (A) is left out, but classes.csv gives no issued total for its ord shares.
    Warning: Beta (B) is left out, but its ord shares are overallocated.
    """)
  expect run_on(files, "interests r --parent P --on 2024-12-31") == finds("""
    company,name,status,controlled,votes,direct,interest,minority,rows,note
    A,Alpha,none,no,,,,,3,overallocated
    B,Beta,none,no,0.0000,,,,4,overallocated
    """)
}

test "group ends with a warning of each holding that a dissolved company still has" {
  files = samples.files(
    companies: """
      company,name,dissolved
      P,Parent,
      A,Alpha,2023-06-30
      B,Beta,
      C,Gamma,
      D,Delta,
      E,Old Fleet,2022-12-31
      X,Bank,2024-01-01
      """,
    classes: """
      company,class,votes_per_share,issued,from,to
      P,ord,1,100,2020-01-01,
      A,ord,1,100,2020-01-01,
      B,ord,1,100,2020-01-01,
      C,ord,1,100,2020-01-01,
      C,pref,0,50,2020-01-01,
      D,ord,1,100,2020-01-01,2022-12-31
      E,ord,1,100,2020-01-01,
      """,
    holdings: """
      holder,company,class,shares,from,to
      P,A,ord,100,2020-01-01,2023-06-30
      A,C,pref,50,2020-01-01,
      A,B,ord,60,2020-01-01,
      P,C,ord,60,2020-01-01,
      X,C,ord,40,2020-01-01,
      P,D,ord,60,2020-01-01,
      A,P,ord,5,2020-01-01,
      A,E,ord,100,2020-01-01,
      E,B,ord,0,2020-01-01,
      E,B,ord,10,2020-01-01,2023-12-31
      """,
  )

  expect run_on(files, "group r --parent P --on 2024-01-01") == prints("""
    On 2024-01-01, Parent (P) controls 1 company.

    Gamma (C): subsidiary (more than 50%)
      The group holds 60 of 100 votes (60%)
        classes.csv row 5: 100 ord shares issued, 1 vote each
        holdings.csv row 5: P holds 60 ord shares, 60 votes

    Warning: Delta (D) is left out, but classes.csv gives no issued total for its ord shares.
    Warning: holdings.csv row 3: Alpha (A) was dissolved on 2023-06-30, but still holds shares in Gamma (C).
    Warning: holdings.csv row 4: Alpha (A) was dissolved on 2023-06-30, but still holds shares in Beta (B).
    """)
}

test "interests warns of a dissolved holder's shares on standard error, and exits with 1" {
  files = samples.files(
    companies: """
      company,name,dissolved
      P,Parent,
      A,Alpha,2023-06-30
      B,Beta,
      C,Gamma,
      """,
    classes: """
      company,class,votes_per_share,issued,from,to
      A,ord,1,100,2020-01-01,
      B,ord,1,100,2020-01-01,
      C,ord,1,100,2020-01-01,
      """,
    holdings: """
      holder,company,class,shares,from,to
      P,A,ord,100,2020-01-01,2023-06-30
      A,B,ord,60,2020-01-01,
      P,C,ord,60,2020-01-01,
      A,C,ord,40,2020-01-01,
      """,
  )

  expect run_on(files, "interests r --parent P --on 2024-01-01")
    == warns(
      lines: """
        company,name,status,controlled,votes,direct,interest,minority,rows,note
        C,Gamma,subsidiary,yes,60.0000,60.0000,60.0000,40.0000,4,
        """,
      warnings: """
        Warning: holdings.csv row 3: Alpha (A) was dissolved on 2023-06-30, but still holds shares in Beta (B).
        Warning: holdings.csv row 5: Alpha (A) was dissolved on 2023-06-30, but still holds shares in Gamma (C).
        """,
    )
}

test "a name can't forge a warning on standard error" {
  files = samples.files(
    companies: "company,name,dissolved\nP,,\nA,\"A\nB\u{1b}[2J\",2023-06-30\nB,,",
    classes: """
      company,class,votes_per_share,issued,from,to
      B,ord,1,100,2020-01-01,
      """,
    holdings: """
      holder,company,class,shares,from,to
      A,B,ord,60,2020-01-01,
      """,
  )

  expect run_on(files, "interests r --parent P --on 2024-12-31") == warns(
    lines: "company,name,status,controlled,votes,direct,interest,minority,rows,note",
    warnings: "Warning: holdings.csv row 2: A\u{fffd}B\u{fffd}[2J (A) was dissolved on 2023-06-30, "
      + "but still holds shares in B.",
  )
}
