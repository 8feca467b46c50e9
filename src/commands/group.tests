// Runs `group`. The tests of its warnings are in warnings.tests.
import server/scenarios
import /src/main { prints, run_on }
import /src/samples

with scenarios

test "group lists each controlled company after those that control it" {
  files = samples.example()
  expect run_on(files, "group r --parent MT --on 2023-07-01") == prints("""
    On 2023-07-01, Marlowe Trading (MT) controls 3 companies.

    Marlowe Shipping (MS): wholly owned (at least 100%)
      The group holds 1,000 of 1,000 votes (100%)
        classes.csv row 2: 1,000 ordinary shares issued, 1 vote each
        holdings.csv row 2: MT holds 1,000 ordinary shares, 1,000 votes

    Kestrel Metals (KM): subsidiary (more than 50%)
      The group holds 520 of 1,000 votes (52%)
        classes.csv row 3: 1,100 ordinary shares issued, 1 vote each
        holdings.csv row 4: KM holds 100 ordinary shares in itself, left out of the total
        holdings.csv row 3: MT holds 300 ordinary shares, 300 votes
        holdings.csv row 5: MS holds 220 ordinary shares, 220 votes

    Harbour Foods (HF): subsidiary (more than 50%)
      The group holds 700 of 1,000 votes (70%)
        classes.csv row 6: 100 founder shares issued, 10 votes each
        holdings.csv row 10: MS holds 70 founder shares, 700 votes
        holdings.csv row 11: OF holds 10 founder shares, not counted: OF was dissolved on 2023-06-30 (companies.csv row 8)

    Warning: holdings.csv row 11: Old Fleet (OF) was dissolved on 2023-06-30, but still holds shares in Harbour Foods (HF).
    """)
  expect run_on(files, "group r --parent OF --on 2023-07-01") == prints("""
    On 2023-07-01, Old Fleet (OF) controls 0 companies.
    OF was dissolved on 2023-06-30 (companies.csv row 8).

    Warning: holdings.csv row 11: Old Fleet (OF) was dissolved on 2023-06-30, but still holds shares in Harbour Foods (HF).
    """)
}

test "group follows control and not the rows, and marks a stake in a controller" {
  files = samples.backward_chain()
  expect run_on(files, "group r --parent P --on 2022-01-01") == prints("""
    On 2022-01-01, P controls 3 companies.

    C: wholly owned (at least 100%)
      The group holds 100 of 100 votes (100%)
        classes.csv row 4: 100 common shares issued, 1 vote each
        holdings.csv row 6: P holds 90 common shares, 90 votes
        holdings.csv row 7: A holds 10 common shares, 10 votes, though control doesn't rest on them

    B: wholly owned (at least 100%)
      The group holds 100 of 100 votes (100%)
        classes.csv row 3: 100 common shares issued, 1 vote each
        holdings.csv row 4: C holds 100 common shares, 100 votes

    A: subsidiary (more than 50%)
      The group holds 70 of 100 votes (70%)
        classes.csv row 2: 100 common shares issued, 1 vote each
        holdings.csv row 3: B holds 70 common shares, 70 votes
    """)
}

test "a name can't forge a line of the report" {
  var files = samples.example()
  files.companies += "X,\"A\nB\u{1b}[2J\","
  expect run_on(files, "group r --parent X --on 2023-07-01") == prints("""
    On 2023-07-01, A\u{fffd}B\u{fffd}[2J (X) controls 0 companies.

    Warning: holdings.csv row 11: Old Fleet (OF) was dissolved on 2023-06-30, but still holds shares in Harbour Foods (HF).
    """)
}
