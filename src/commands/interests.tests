// Runs `interests`. The tests of its warnings are in warnings.tests.
import server/scenarios
import /src/main { finds, prints, refuses, run_on, warns }
import /src/model { World, date, last_day }
import /src/model_interest
import /src/model_report
import /src/samples

with scenarios

test "interests gives the example's figures and warning, as README.md shows them" {
  expect run_on(samples.example(), "interests r --parent MT --on 2024-01-01")
    == warns(
      lines: """
        company,name,status,controlled,votes,direct,interest,minority,rows,note
        MS,Marlowe Shipping,wholly owned,yes,100.0000,100.0000,100.0000,0.0000,2,
        KM,Kestrel Metals,subsidiary,yes,52.0000,30.0000,52.0000,48.0000,3 5,
        AL,Alder Logistics,associate,no,40.0000,40.0000,40.0000,,6,
        BW,Birch Warehousing,associate,no,40.0000,40.0000,40.0000,,8,
        HF,Harbour Foods,subsidiary,yes,70.0000,0.0000,1.3725,98.6275,10,
        """,
      warnings: """
        Warning: holdings.csv row 11: Old Fleet (OF) was dissolved on 2023-06-30, but still holds shares in Harbour Foods (HF).
        """,
    )
}

test "interests looks through members, but not through an associate" {
  files = samples.files(
    companies: """
      company,name,dissolved
      P,Parent,
      A,Alpha,
      B,Beta,
      G,"Gamma, ""Old"" & Sons",
      D,,
      E,Epsilon,
      F,Phi,
      """,
    classes: """
      company,class,votes_per_share,issued,from,to
      A,ord,1,1000,2020-01-01,
      B,ord,1,500,2020-01-01,
      G,ord,1,900,2020-01-01,
      D,ord,1,100,2020-01-01,
      E,ord,1,100,2020-01-01,
      F,ord,1,100,2020-01-01,
      """,
    holdings: """
      holder,company,class,shares,from,to
      P,A,ord,600,2020-01-01,
      A,B,ord,500,2020-01-01,
      B,G,ord,300,2020-01-01,
      G,D,ord,90,2020-01-01,
      P,D,ord,10,2020-01-01,
      G,E,ord,100,2020-01-01,
      P,F,ord,100,2020-01-01,2024-12-30
      """,
  )

  expect run_on(files, "interests r --parent P --on 2024-12-31") == prints("""
    company,name,status,controlled,votes,direct,interest,minority,rows,note
    A,Alpha,subsidiary,yes,60.0000,60.0000,60.0000,40.0000,2,
    B,Beta,wholly owned,yes,100.0000,0.0000,60.0000,40.0000,3,
    G,"Gamma, ""Old"" & Sons",associate,no,33.3333,0.0000,20.0000,,4,
    D,,none,no,10.0000,10.0000,10.0000,,6,
    """)
}

test "interests weighs each class as that day's row does" {
  files = samples.files(
    companies: """
      company,name,dissolved
      P,Parent,
      A,Alpha,
      B,Beta,
      O,Old Fleet,2023-06-30
      """,
    classes: """
      company,class,votes_per_share,issued,from,to,equity_per_share
      A,founder,10,100,2020-01-01,,
      A,ord,1,1000,2020-01-01,2023-12-31,1
      A,ord,1,1000,2024-01-01,,2
      A,pref,0,5000,2020-01-01,,0
      B,unit,0,10,2020-01-01,,5
      O,ord,1,10,2020-01-01,,
      """,
    holdings: """
      holder,company,class,shares,from,to
      P,A,pref,5000,2020-01-01,
      P,A,ord,100,2020-01-01,
      A,A,ord,100,2020-01-01,
      O,A,ord,300,2020-01-01,
      P,A,founder,100,2020-01-01,
      A,B,unit,5,2020-01-01,
      P,O,ord,10,2020-01-01,
      """,
  )

  expect run_on(files, "interests r --parent P --on 2024-12-31")
    == warns(
      lines: """
        company,name,status,controlled,votes,direct,interest,minority,rows,note
        A,Alpha,subsidiary,yes,57.8947,15.7894,15.7894,84.2106,2 3 6,
        B,Beta,none,no,,0.0000,7.8947,,7,
        """,
      warnings: """
        Warning: holdings.csv row 5: Old Fleet (O) was dissolved on 2023-06-30, but still holds shares in Alpha (A).
        """,
    )
}

test "a class that ends with no recorded holders is taken as redeemed" {
  files = samples.files(
    companies: """
      company,name,dissolved
      P,,
      A,,
      """,
    classes: """
      company,class,votes_per_share,issued,from,to
      A,ord,1,100,2020-01-01,
      A,deferred,0,900,2020-01-01,2022-12-31
      """,
    holdings: """
      holder,company,class,shares,from,to
      P,A,ord,60,2020-01-01,
      """,
  )

  (day, figures) =
    each(("2022-12-31", "6.0000,6.0000,94.0000"), ("2023-01-01", "60.0000,60.0000,40.0000"))

  expect run_on(files, "interests r --parent P --on {day}") == prints("""
    company,name,status,controlled,votes,direct,interest,minority,rows,note
    A,,subsidiary,yes,60.0000,{figures},2,
    """)
}

test "interests is exact with the largest numbers" {
  files = samples.files(
    companies: """
      company,name,dissolved
      P,Parent,
      A,Alpha,
      B,Beta,
      """,
    classes: """
      company,class,votes_per_share,issued,from,to,equity_per_share
      A,ord,1,1000000000000000,2020-01-01,,1000000000
      A,tiny,0,1,2020-01-01,,1
      B,ord,1,1000000000000000,2020-01-01,,1000000000
      """,
    holdings: """
      holder,company,class,shares,from,to
      P,A,ord,1000000000000000,2020-01-01,
      A,B,ord,500000000000000,2020-01-01,
      """,
  )

  expect run_on(files, "interests r --parent P --on 2024-12-31") == prints("""
    company,name,status,controlled,votes,direct,interest,minority,rows,note
    A,Alpha,wholly owned,yes,100.0000,99.9999,99.9999,0.0001,2,
    B,Beta,associate,no,50.0000,0.0000,49.9999,,3,
    """)
}

test "interests says why a figure can't be known, and exits with 1" {
  files = samples.files(
    companies: """
      company,name,dissolved
      P,Parent,
      G,Gamma,
      B,Beta,
      A,Alpha,
      N,Nominal,
      L,Lapsed,
      S,Sound,
      X,Outsider,
      """,
    classes: """
      company,class,votes_per_share,issued,from,to,equity_per_share
      A,ord,1,100,2020-01-01,,
      B,ord,1,100,2020-01-01,,
      G,ord,1,100,2020-01-01,,
      N,ord,1,2,2020-01-01,,0
      L,ord,1,100,2020-01-01,2023-12-31,
      S,ord,1,100,2020-01-01,,
      S,pref,0,10,2020-01-01,,0
      """,
    holdings: """
      holder,company,class,shares,from,to
      P,A,ord,80,2020-01-01,
      X,A,ord,30,2020-01-01,
      A,B,ord,100,2020-01-01,
      A,G,ord,10,2020-01-01,
      B,G,ord,20,2020-01-01,
      P,N,ord,2,2020-01-01,
      P,L,ord,100,2020-01-01,
      P,S,ord,70,2020-01-01,
      A,S,pref,20,2020-01-01,
      L,S,ord,30,2020-01-01,
      """,
  )

  expect run_on(files, "interests r --parent P --on 2024-12-31") == finds("""
    company,name,status,controlled,votes,direct,interest,minority,rows,note
    G,Gamma,associate,no,30.0000,,,,5 6,depends on B
    B,Beta,wholly owned,yes,100.0000,,,,4,depends on A
    A,Alpha,subsidiary,yes,80.0000,,,,2,overallocated
    N,Nominal,wholly owned,yes,100.0000,,,,7,no equity
    L,Lapsed,none,no,,,,,8,overallocated
    S,Sound,subsidiary,yes,70.0000,70.0000,70.0000,30.0000,9 10,
    """)
}

test "interests quotes a code wherever it's printed, and shows votes as recorded" {
  files = samples.files(
    companies: "company,name,dissolved\nP,,\n\"A,1\",\"Two\nlines\",\nB,,",
    classes: """
      company,class,votes_per_share,issued,from,to
      "A,1",ord,1,10,2020-01-01,
      B,ord,1,10,2020-01-01,
      """,
    holdings: """
      holder,company,class,shares,from,to
      P,"A,1",ord,14,2020-01-01,
      "A,1",B,ord,1,2020-01-01,
      """,
  )

  expect run_on(files, "interests r --parent P --on 2024-12-31") == finds("""
    company,name,status,controlled,votes,direct,interest,minority,rows,note
    "A,1","Two
    lines",wholly owned,yes,140.0000,,,,2,overallocated
    B,,none,no,10.0000,,,,3,"depends on A,1"
    """)
  expect run_on(files, "interests r --parent B --on 2024-12-31")
    == prints("company,name,status,controlled,votes,direct,interest,minority,rows,note")
}

test "interests refuses a parent that's dissolved or isn't listed" {
  files = samples.files(
    companies: """
      company,name,dissolved
      P,Parent,2024-12-30
      A,Alpha,
      """,
    classes: """
      company,class,votes_per_share,issued,from,to,equity_per_share
      A,ord,1,100,2020-01-01,,1
      """,
    holdings: """
      holder,company,class,shares,from,to
      P,A,ord,100,2020-01-01,
      """,
  )

  expect run_on(files, "interests r --parent P --on 2024-12-31")
    == refuses("P was dissolved on 2024-12-30 (companies.csv row 2)")
  expect run_on(files, "interests r --parent P --on 2024-12-30").exit_code == 0
  expect run_on(files, "interests r --parent ZZ --on 2024-12-30")
    == refuses(`"ZZ" isn't listed in companies.csv`)
}

// The same registers are tried on every run, so that a quick one can't miss the rarer cases.
test "interests has the model's lines, warnings and exit code" {
  var warned_without_notes = 0
  for seed in 0..100 {
    day = seed % last_day
    world = World.random_tangle(u64(seed), day, has_agreements: seed % 2 == 0)
    if world.is_gone(0, day) { continue }

    lines = model_interest.lines(world, day)
    warnings = model_report.warnings_of_dissolved_holders(world, day)
    has_notes = lines.any(line => not line.ends_with(","))
    if not has_notes and not warnings.is_empty() { warned_without_notes += 1 }

    ran = run_on(world.files(), "interests r --parent C0 --on {date(day)}")
    expect ran.stdout.lines()[1..].join("\n") == lines.join("\n")
    expect ran.stderr == warnings.map(line => "{line}\n").join("")
    expect ran.exit_code == if has_notes or not warnings.is_empty() { 1 } else { 0 }
  }

  expect warned_without_notes >= 10
}
