// Runs the commands on companies that hold one another.
import server/scenarios
import /src/load { Files }
import /src/main { prints, run_on }
import /src/samples

with scenarios

test "two companies that own each other aren't controlled for that alone" {
  files = samples.files(
    companies: """
      company,name,dissolved
      P,Parent,
      A,Alpha,
      B,Beta,
      """,
    classes: """
      company,class,votes_per_share,issued,from,to
      A,ord,1,100,2020-01-01,
      B,ord,1,100,2020-01-01,
      """,
    holdings: """
      holder,company,class,shares,from,to
      P,A,ord,40,2020-01-01,
      P,B,ord,40,2020-01-01,
      A,B,ord,60,2020-01-01,
      B,A,ord,60,2020-01-01,
      """,
    statuses: """
      company,status,from,to
      A,associate,2020-01-01,
      B,associate,2020-01-01,
      """,
  )

  expect run_on(files, "check r --parent P")
    == prints("Checked 3 companies and 4 holdings: no findings.")
}

test "interests makes all the sums in a circle hold at once" {
  files = samples.files(
    companies: """
      company,name,dissolved
      P,Parent,
      A,Alpha,
      B,Beta,
      G,Gamma,
      D,Delta,
      """,
    classes: """
      company,class,votes_per_share,issued,from,to
      P,ord,1,100,2020-01-01,
      A,ord,1,100,2020-01-01,
      B,ord,1,100,2020-01-01,
      G,ord,1,100,2020-01-01,
      D,ord,1,100,2020-01-01,
      """,
    holdings: """
      holder,company,class,shares,from,to
      P,A,ord,60,2020-01-01,
      B,A,ord,20,2020-01-01,
      A,B,ord,70,2020-01-01,
      D,G,ord,40,2020-01-01,
      P,G,ord,60,2020-01-01,
      G,D,ord,100,2020-01-01,
      A,P,ord,10,2020-01-01,
      """,
  )

  expect run_on(files, "interests r --parent P --on 2024-12-31") == prints("""
    company,name,status,controlled,votes,direct,interest,minority,rows,note
    A,Alpha,subsidiary,yes,80.0000,60.0000,69.7674,30.2326,2 3,
    B,Beta,subsidiary,yes,70.0000,0.0000,48.8372,51.1628,4,
    G,Gamma,wholly owned,yes,100.0000,60.0000,100.0000,0.0000,5 6,
    D,Delta,wholly owned,yes,100.0000,0.0000,100.0000,0.0000,7,
    """)
}

test "a circle that the parent has no equity in gives it no interest" {
  files = samples.files(
    companies: """
      company,name,dissolved
      P,Parent,
      A,Alpha,
      B,Beta,
      G,Gamma,
      """,
    classes: """
      company,class,votes_per_share,issued,from,to,equity_per_share
      A,golden,1,1,2020-01-01,,0
      A,ord,0,100,2020-01-01,,1
      B,ord,1,100,2020-01-01,,1
      G,ord,1,100,2020-01-01,,1
      """,
    holdings: """
      holder,company,class,shares,from,to
      P,A,golden,1,2020-01-01,
      B,A,ord,100,2020-01-01,
      A,B,ord,100,2020-01-01,
      B,G,ord,75,2020-01-01,
      P,G,ord,25,2020-01-01,
      """,
  )

  expect run_on(files, "interests r --parent P --on 2024-12-31") == prints("""
    company,name,status,controlled,votes,direct,interest,minority,rows,note
    A,Alpha,wholly owned,yes,100.0000,0.0000,0.0000,100.0000,2 3,
    B,Beta,wholly owned,yes,100.0000,0.0000,0.0000,100.0000,4,
    G,Gamma,wholly owned,yes,100.0000,25.0000,25.0000,75.0000,5 6,
    """)
}

test "an interest in a circle may fall on a printed place, or just short of one" {
  files = samples.files(
    companies: """
      company,name,dissolved
      P,Parent,
      A,,
      B,,
      C,,
      D,,
      E,,
      F,,
      """,
    classes: """
      company,class,votes_per_share,issued,from,to
      A,ord,1,100,2020-01-01,
      B,ord,1,100,2020-01-01,
      C,ord,1,1000000000000000,2020-01-01,
      D,ord,1,1000000000000000,2020-01-01,
      E,ord,1,3,2020-01-01,
      F,ord,1,7,2020-01-01,
      """,
    holdings: """
      holder,company,class,shares,from,to
      P,A,ord,60,2020-01-01,
      B,A,ord,20,2020-01-01,
      P,B,ord,60,2020-01-01,
      A,B,ord,20,2020-01-01,
      P,C,ord,600000000000000,2020-01-01,
      D,C,ord,200000000000000,2020-01-01,
      P,D,ord,600000000000000,2020-01-01,
      C,D,ord,199999999999999,2020-01-01,
      P,E,ord,2,2020-01-01,
      F,E,ord,1,2020-01-01,
      E,F,ord,7,2020-01-01,
      """,
  )

  expect run_on(files, "interests r --parent P --on 2024-01-01") == prints("""
    company,name,status,controlled,votes,direct,interest,minority,rows,note
    A,,subsidiary,yes,80.0000,60.0000,75.0000,25.0000,2 3,
    B,,subsidiary,yes,80.0000,60.0000,75.0000,25.0000,4 5,
    C,,subsidiary,yes,80.0000,60.0000,74.9999,25.0001,6 7,
    D,,subsidiary,yes,79.9999,60.0000,74.9999,25.0001,8 9,
    E,,wholly owned,yes,100.0000,66.6666,100.0000,0.0000,10 11,
    F,,wholly owned,yes,100.0000,0.0000,100.0000,0.0000,12,
    """)
}

// Five others hold each of C0 to C89, which is too tangled to eliminate. A and B hold one another
// above that circle, and D and E below it.
fn tangle_between_pairs() -> Files {
  var companies = "company,name,dissolved\nP,,\nA,,\nB,,\n"
  var classes = "company,class,votes_per_share,issued,from,to\n"
  var stakes: List<(Text, Text, Int)> = [("P", "A", 60), ("B", "A", 20), ("A", "B", 70)]
  for code in ["A", "B", "D", "E", "G"] { classes.add("{code},ord,1,100,2020-01-01,\n") }
  for at in 0..90 {
    companies.add("C{at},,\n")
    classes.add("C{at},ord,1,{1000 + at},2020-01-01,\n")
    stakes.push((if at % 2 == 0 { "P" } else { "A" }, "C{at}", 700))
    for step in [1, 7, 19, 31, 47] { stakes.push(("C{(at + step) % 90}", "C{at}", 40)) }
  }

  companies.add("D,,\nE,,\nG,,\n")
  stakes.append([("C0", "D", 60), ("E", "D", 30), ("D", "E", 80), ("E", "G", 25), ("B", "G", 5)])
  rows = stakes.map(((holder, company, shares)) => "{holder},{company},ord,{shares},2020-01-01,\n")
  samples.files(companies, classes, "holder,company,class,shares,from,to\n{rows.join("")}")
}

test "interests pass from a small circle through a large tangle to another" {
  ran = run_on(tangle_between_pairs(), "interests r --parent P --on 2024-01-01")
  expect ran.exit_code == 0 and ran.stderr == ""
  expect ran.stdout.ends_with("""
    C89,,subsidiary,yes,82.6446,0.0000,59.6976,40.3024,539 540 541 542 543 544,
    D,,subsidiary,yes,90.0000,0.0000,65.2728,34.7272,545 546,
    E,,subsidiary,yes,80.0000,0.0000,52.2182,47.7818,547,
    G,,associate,no,30.0000,0.0000,15.4964,,548 549,

    """)

  interests = """
    69.7674 48.8372 82.6788 64.9081 82.4823 64.7415 82.2869 64.5795 82.0947 64.4143
    81.9009 64.2513 81.7090 64.0904 81.5391 63.9437 81.3479 63.7818 81.1576 63.6231
    80.9696 63.4627 80.7812 63.3055 80.5952 63.1490 80.4302 63.0067 80.2440 62.8505
    80.0696 62.7028 79.8856 62.5467 79.7021 62.3944 79.5213 62.2421 79.3607 62.1039
    79.1795 61.9535 79.0205 61.8175 78.8609 61.9428 78.8869 61.7923 78.7087 61.6400
    78.5298 61.4887 78.3518 61.3414 78.2061 61.2143 78.0293 61.0660 77.8543 60.9195
    77.6998 61.0442 77.7273 60.8952 77.5523 60.7491 77.3990 60.6165 77.2253 60.4706
    77.0534 60.3257 76.9013 60.4510 76.9304 60.3043 76.7584 60.1594 76.5977 60.0216
    76.4272 59.8781 76.2584 59.7353 76.1091 59.8610 76.1400 59.7178 75.9815 59.5825
    75.8233 59.6976 65.2728 52.2182 15.4964
    """
  expect ran.stdout.lines()[1..].map(line => "{line.split(',').list()[6]}")
    == interests.words().map(interest => "{interest}")
}
