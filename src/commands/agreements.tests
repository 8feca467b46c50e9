// Runs the commands on registers in which votes are signed over, while the agreements stand.
import server/scenarios
import /src/main { finds, prints, run_on }
import /src/samples

with scenarios

test "votes that are signed over to the parent count from the day of their row" {
  files = samples.files(
    companies: """
      company,name,dissolved
      P,Parent,
      A,Alpha,
      X,Partner,
      """,
    classes: """
      company,class,votes_per_share,issued,from,to
      A,ord,1,100,2020-01-01,
      """,
    holdings: """
      holder,company,class,shares,from,to,voted_by
      P,A,ord,45,2020-01-01,,P
      X,A,ord,10,2020-01-01,2021-12-31,
      X,A,ord,10,2022-01-01,,P
      """,
    statuses: """
      company,status,from,to
      A,subsidiary,2020-01-01,
      """,
  )

  expect run_on(files, "check r --parent P") == finds("""
    MISCLASSIFIED: Alpha (A), from 2020-01-01 to 2021-12-31
      Declared: subsidiary (more than 50%), in statuses.csv row 2
      Found: associate (at least 20%), not controlled
      The group holds 45 of 100 votes (45%) from 2020-01-01 to 2021-12-31
        classes.csv row 2: 100 ord shares issued, 1 vote each
        holdings.csv row 2: P holds 45 ord shares, 45 votes

    Checked 3 companies and 3 holdings: 1 finding (1 misclassified, 0 overallocated, 0 stale).
    """)
}

test "votes that are signed away are listed, but not counted" {
  files = samples.files(
    companies: """
      company,name,dissolved
      P,Parent,
      A,Alpha,
      X,Partner,
      Y,Bank,
      """,
    classes: """
      company,class,votes_per_share,issued,from,to
      A,ord,1,100,2020-01-01,
      """,
    holdings: """
      holder,company,class,shares,from,to,voted_by
      P,A,ord,40,2020-01-01,,
      X,A,ord,40,2020-01-01,,
      P,A,ord,20,2020-01-01,,Y
      """,
  )

  expect run_on(files, "explain r A --parent P --on 2024-06-30") == prints("""
    On 2024-06-30, Alpha (A) is not controlled by Parent (P).

    Alpha (A): associate (at least 20%)
      The group holds 40 of 100 votes (40%)
        classes.csv row 2: 100 ord shares issued, 1 vote each
        holdings.csv row 2: P holds 40 ord shares, 40 votes
        holdings.csv row 4: P holds 20 ord shares, voted by Y, not counted: Y is outside the group
    """)
}

test "a chain follows the voter, and not the holder" {
  files = samples.files(
    companies: """
      company,name,dissolved
      P,Parent,
      A,Alpha,
      B,Beta,
      G,Gamma,
      X,Partner,
      """,
    classes: """
      company,class,votes_per_share,issued,from,to
      A,ord,1,100,2020-01-01,
      B,ord,1,100,2020-01-01,
      G,ord,1,100,2020-01-01,
      """,
    holdings: """
      holder,company,class,shares,from,to,voted_by
      P,A,ord,45,2020-01-01,,
      X,A,ord,10,2020-01-01,,P
      P,B,ord,100,2020-01-01,,
      B,G,ord,30,2020-01-01,,A
      X,G,ord,25,2020-01-01,,A
      """,
  )

  expect run_on(files, "explain r G --parent P --on 2024-06-30") == prints("""
    On 2024-06-30, Gamma (G) is controlled by Parent (P).

    Gamma (G): subsidiary (more than 50%)
      The group holds 55 of 100 votes (55%)
        classes.csv row 4: 100 ord shares issued, 1 vote each
        holdings.csv row 5: B holds 30 ord shares, voted by A, 30 votes
        holdings.csv row 6: X holds 25 ord shares, voted by A, 25 votes
      A is controlled through 55 of 100 votes (55%)
        classes.csv row 2: 100 ord shares issued, 1 vote each
        holdings.csv row 2: P holds 45 ord shares, 45 votes
        holdings.csv row 3: X holds 10 ord shares, voted by P, 10 votes
    """)
}

test "agreements give a company's own shares no votes, and don't let a circle in" {
  files = samples.files(
    companies: """
      company,name,dissolved
      P,Parent,
      A,Alpha,
      B,Beta,
      """,
    classes: """
      company,class,votes_per_share,issued,from,to
      A,ord,1,100,2020-01-01,
      B,ord,1,100,2020-01-01,
      """,
    holdings: """
      holder,company,class,shares,from,to,voted_by
      P,A,ord,30,2020-01-01,,
      A,A,ord,40,2020-01-01,,P
      P,A,ord,30,2020-01-01,,B
      P,B,ord,100,2020-01-01,,A
      """,
  )

  expect run_on(files, "explain r A --parent P --on 2024-06-30") == prints("""
    On 2024-06-30, Alpha (A) is not controlled by Parent (P).

    Alpha (A): associate (at least 20%)
      The group holds 30 of 60 votes (50%)
        classes.csv row 2: 100 ord shares issued, 1 vote each
        holdings.csv row 3: A holds 40 ord shares in itself, left out of the total
        holdings.csv row 2: P holds 30 ord shares, 30 votes
        holdings.csv row 4: P holds 30 ord shares, voted by B, not counted: B is outside the group
    """)
}

test "group counts an agreement toward status, and warns of a company that it only votes in" {
  files = samples.files(
    companies: """
      company,name,dissolved
      P,Parent,
      A,Alpha,
      B,Beta,
      G,Gamma,
      X,Partner,
      """,
    classes: """
      company,class,votes_per_share,issued,from,to
      A,ord,1,100,2020-01-01,
      B,ord,1,100,2020-01-01,
      G,ord,1,100,2020-01-01,2023-12-31
      """,
    holdings: """
      holder,company,class,shares,from,to,voted_by
      P,A,ord,60,2020-01-01,,
      A,B,ord,60,2020-01-01,,
      X,A,ord,40,2020-01-01,,B
      X,G,ord,70,2020-01-01,,A
      """,
  )

  expect run_on(files, "group r --parent P --on 2024-06-30") == prints("""
    On 2024-06-30, Parent (P) controls 2 companies.

    Alpha (A): wholly owned (at least 100%)
      The group holds 100 of 100 votes (100%)
        classes.csv row 2: 100 ord shares issued, 1 vote each
        holdings.csv row 2: P holds 60 ord shares, 60 votes
        holdings.csv row 4: X holds 40 ord shares, voted by B, 40 votes, though control doesn't rest on them

    Beta (B): subsidiary (more than 50%)
      The group holds 60 of 100 votes (60%)
        classes.csv row 3: 100 ord shares issued, 1 vote each
        holdings.csv row 3: A holds 60 ord shares, 60 votes

    Warning: Gamma (G) is left out, but classes.csv gives no issued total for its ord shares.
    """)
}

test "interests lists the rows that the group holds or votes, and equity stays with the holder" {
  files = samples.files(
    companies: """
      company,name,dissolved
      P,Parent,
      A,Alpha,
      B,Beta,
      G,Gamma,
      X,Partner,
      Y,Bank,
      """,
    classes: """
      company,class,votes_per_share,issued,from,to
      A,ord,1,100,2020-01-01,
      B,ord,1,100,2020-01-01,
      G,ord,1,100,2020-01-01,
      """,
    holdings: """
      holder,company,class,shares,from,to,voted_by
      P,A,ord,45,2020-01-01,,
      X,A,ord,10,2020-01-01,,P
      X,B,ord,60,2020-01-01,,A
      A,G,ord,80,2020-01-01,,Y
      B,G,ord,20,2020-01-01,,
      """,
  )

  expect run_on(files, "interests r --parent P --on 2024-06-30") == prints("""
    company,name,status,controlled,votes,direct,interest,minority,rows,note
    A,Alpha,subsidiary,yes,55.0000,45.0000,45.0000,55.0000,2 3,
    B,Beta,subsidiary,yes,60.0000,0.0000,0.0000,100.0000,4,
    G,Gamma,associate,no,20.0000,0.0000,36.0000,,5 6,
    """)
}
