// Runs the commands on companies that hold one another.
import server/scenarios
import /src/main { prints, run_on }
import /src/samples

with scenarios

test "interests makes all the sums in a circle hold at once" {
  files = samples.files(
    companies: """
      company,name,dissolved
      P,Parent,
      A,Alpha,
      B,Beta,
      G,Gamma,
      D,Delta,
      """,
    classes: """
      company,class,votes_per_share,issued,from,to
      P,ord,1,100,2020-01-01,
      A,ord,1,100,2020-01-01,
      B,ord,1,100,2020-01-01,
      G,ord,1,100,2020-01-01,
      D,ord,1,100,2020-01-01,
      """,
    holdings: """
      holder,company,class,shares,from,to
      P,A,ord,60,2020-01-01,
      B,A,ord,20,2020-01-01,
      A,B,ord,70,2020-01-01,
      D,G,ord,40,2020-01-01,
      P,G,ord,60,2020-01-01,
      G,D,ord,100,2020-01-01,
      A,P,ord,10,2020-01-01,
      """,
  )

  expect run_on(files, "interests r --parent P --on 2024-12-31") == prints("""
    company,name,status,controlled,votes,direct,interest,minority,rows,note
    A,Alpha,subsidiary,yes,80.0000,60.0000,69.7674,30.2326,2 3,
    B,Beta,subsidiary,yes,70.0000,0.0000,48.8372,51.1628,4,
    G,Gamma,wholly owned,yes,100.0000,60.0000,100.0000,0.0000,5 6,
    D,Delta,wholly owned,yes,100.0000,0.0000,100.0000,0.0000,7,
    """)
}

test "a circle that the parent has no equity in gives it no interest" {
  files = samples.files(
    companies: """
      company,name,dissolved
      P,Parent,
      A,Alpha,
      B,Beta,
      G,Gamma,
      """,
    classes: """
      company,class,votes_per_share,issued,from,to,equity_per_share
      A,golden,1,1,2020-01-01,,0
      A,ord,0,100,2020-01-01,,1
      B,ord,1,100,2020-01-01,,1
      G,ord,1,100,2020-01-01,,1
      """,
    holdings: """
      holder,company,class,shares,from,to
      P,A,golden,1,2020-01-01,
      B,A,ord,100,2020-01-01,
      A,B,ord,100,2020-01-01,
      B,G,ord,75,2020-01-01,
      P,G,ord,25,2020-01-01,
      """,
  )

  expect run_on(files, "interests r --parent P --on 2024-12-31") == prints("""
    company,name,status,controlled,votes,direct,interest,minority,rows,note
    A,Alpha,wholly owned,yes,100.0000,0.0000,0.0000,100.0000,2 3,
    B,Beta,wholly owned,yes,100.0000,0.0000,0.0000,100.0000,4,
    G,Gamma,wholly owned,yes,100.0000,25.0000,25.0000,75.0000,5 6,
    """)
}

test "an interest in a circle may fall on a printed place, or just short of one" {
  files = samples.files(
    companies: """
      company,name,dissolved
      P,Parent,
      A,,
      B,,
      C,,
      D,,
      E,,
      F,,
      """,
    classes: """
      company,class,votes_per_share,issued,from,to
      A,ord,1,100,2020-01-01,
      B,ord,1,100,2020-01-01,
      C,ord,1,1000000000000000,2020-01-01,
      D,ord,1,1000000000000000,2020-01-01,
      E,ord,1,3,2020-01-01,
      F,ord,1,7,2020-01-01,
      """,
    holdings: """
      holder,company,class,shares,from,to
      P,A,ord,60,2020-01-01,
      B,A,ord,20,2020-01-01,
      P,B,ord,60,2020-01-01,
      A,B,ord,20,2020-01-01,
      P,C,ord,600000000000000,2020-01-01,
      D,C,ord,200000000000000,2020-01-01,
      P,D,ord,600000000000000,2020-01-01,
      C,D,ord,199999999999999,2020-01-01,
      P,E,ord,2,2020-01-01,
      F,E,ord,1,2020-01-01,
      E,F,ord,7,2020-01-01,
      """,
  )

  expect run_on(files, "interests r --parent P --on 2024-01-01") == prints("""
    company,name,status,controlled,votes,direct,interest,minority,rows,note
    A,,subsidiary,yes,80.0000,60.0000,75.0000,25.0000,2 3,
    B,,subsidiary,yes,80.0000,60.0000,75.0000,25.0000,4 5,
    C,,subsidiary,yes,80.0000,60.0000,74.9999,25.0001,6 7,
    D,,subsidiary,yes,79.9999,60.0000,74.9999,25.0001,8 9,
    E,,wholly owned,yes,100.0000,66.6666,100.0000,0.0000,10 11,
    F,,wholly owned,yes,100.0000,0.0000,100.0000,0.0000,12,
    """)
}
