// These tests run the real main on a simulated machine.
import server/scenarios { CommandResult, run_command, start_command, write_file }
import ./samples

// Runs a test's commands with the example register in the folder r.
fn with_example(scene: fn()) {
  example = samples.example()
  files: List<(Str, [u8])> = [
    ("r/companies.csv", example.companies.bytes),
    ("r/thresholds.csv", example.thresholds.bytes),
    ("r/classes.csv", example.classes.bytes),
    ("r/holdings.csv", example.holdings.bytes),
    ("r/statuses.csv", example.statuses.bytes),
  ]

  scenarios.run(main, autostart: false, files: files, scene)
}

fn prints(lines: Str) -> CommandResult { CommandResult { stdout: "{lines}\n" } }

fn finds(lines: Str) -> CommandResult { CommandResult { exit_code: 1, stdout: "{lines}\n" } }

fn refuses(message: Str) -> CommandResult {
  CommandResult { exit_code: 2, stderr: "ownership: {message}\n" }
}

test "check reports each finding with its dates and rows" with scenarios {
  with_example(() => {
    expect run_command("check r --parent MT") == finds("""
      MISCLASSIFIED: Kestrel Metals (KM), from 2022-04-01 onward
        Declared: associate (at least 20%), in statuses.csv row 3
        Found: subsidiary (more than 50%), controlled
        The group holds 520 of 1,000 votes (52%) from 2022-04-01 onward
          classes.csv row 3: 1,100 ordinary shares issued, 1 vote each
          holdings.csv row 4: KM holds 100 ordinary shares in itself, left out of the total
          holdings.csv row 3: MT holds 300 ordinary shares, 300 votes
          holdings.csv row 5: MS holds 220 ordinary shares, 220 votes
        MS is controlled through 1,000 of 1,000 votes (100%) from 2022-04-01 onward
          classes.csv row 2: 1,000 ordinary shares issued, 1 vote each
          holdings.csv row 2: MT holds 1,000 ordinary shares, 1,000 votes

      MISCLASSIFIED: Alder Logistics (AL), from 2020-01-01 onward
        Declared: subsidiary (more than 50%), in statuses.csv row 4
        Found: associate (at least 20%), not controlled
        The group holds 40 of 100 votes (40%) from 2020-01-01 onward
          classes.csv row 4: 100 ordinary shares issued, 1 vote each
          holdings.csv row 6: MT holds 40 ordinary shares, 40 votes
          holdings.csv row 7: BW holds 60 ordinary shares, not counted: BW is outside the group

      OVERALLOCATED: preferred shares of Harbour Foods (HF), from 2024-03-15 to 2024-03-31
        6,000 shares held, 1,000 more than the 5,000 issued (classes.csv row 7), from 2024-03-15 to 2024-03-31
          holdings.csv row 12: NP holds 5,000 preferred shares from 2020-01-01 onward
          holdings.csv row 13: MT holds 1,000 preferred shares from 2024-03-15 onward

      STALE: the stake of Old Fleet (OF) in Harbour Foods (HF), from 2023-07-01 onward
        OF was dissolved on 2023-06-30 (companies.csv row 8)
          holdings.csv row 11: OF holds 10 founder shares from 2020-01-01 onward

      Checked 8 companies and 13 holdings: 4 findings (2 misclassified, 1 overallocated, 1 stale).
      """)
  })
}

test "check keeps to the days that it's given" with scenarios {
  with_example(() => {
    expect run_command("check r --parent MT --to 2019-12-31")
      == prints("Checked 8 companies and 13 holdings: no findings.")
    one_day = run_command("check r --parent MT --from 2024-03-31 --to 2024-03-31")
    expect one_day.stdout.contains("preferred shares of Harbour Foods (HF), on 2024-03-31\n")
    backward = run_command("check r --parent MT --from 2024-03-31 --to 2024-03-30")
    expect backward.exit_code == 2 and backward.stderr.contains("--to is before --from")
  })
}

test "a stake in a dissolved company is stale too" with scenarios {
  with_example(() => {
    write_file("r/holdings.csv", samples.example().holdings + "NP,OF,ordinary,1,2025-01-01,")
    report = run_command("check r --parent MT").stdout
    expect report.contains("Northern Pension Fund (NP) in Old Fleet (OF), from 2025-01-01 onward")
    expect report.contains("1 share held, but classes.csv gives no issued total, from 2025-01-01")
  })
}

test "a status can be missing, or outlast its company" with scenarios {
  with_example(() => {
    write_file("r/statuses.csv", "company,status,from,to\nOF,wholly owned,2020-01-01,")
    report = run_command("check r --parent MT").stdout
    expect report.starts_with("""
      MISCLASSIFIED: Marlowe Shipping (MS), from 2020-01-01 onward
        Declared: nothing in statuses.csv
        Found: wholly owned (at least 100%), controlled
      """)
    expect report.contains("""
      MISCLASSIFIED: Old Fleet (OF), from 2023-07-01 onward
        Declared: wholly owned (at least 100%), in statuses.csv row 2
        Found: no status, since OF was dissolved on 2023-06-30 (companies.csv row 8)
      """)
  })
}

test "group lists each controlled company after those that control it" with scenarios {
  with_example(() => {
    expect run_command("group r --parent MT --on 2023-07-01") == prints("""
      On 2023-07-01, Marlowe Trading (MT) controls 3 companies.

      Marlowe Shipping (MS): wholly owned (at least 100%)
        The group holds 1,000 of 1,000 votes (100%)
          classes.csv row 2: 1,000 ordinary shares issued, 1 vote each
          holdings.csv row 2: MT holds 1,000 ordinary shares, 1,000 votes

      Kestrel Metals (KM): subsidiary (more than 50%)
        The group holds 520 of 1,000 votes (52%)
          classes.csv row 3: 1,100 ordinary shares issued, 1 vote each
          holdings.csv row 4: KM holds 100 ordinary shares in itself, left out of the total
          holdings.csv row 3: MT holds 300 ordinary shares, 300 votes
          holdings.csv row 5: MS holds 220 ordinary shares, 220 votes

      Harbour Foods (HF): subsidiary (more than 50%)
        The group holds 700 of 1,000 votes (70%)
          classes.csv row 6: 100 founder shares issued, 10 votes each
          holdings.csv row 10: MS holds 70 founder shares, 700 votes
          holdings.csv row 11: OF holds 10 founder shares, not counted: OF was dissolved on 2023-06-30 (companies.csv row 8)
      """)
    expect run_command("group r --parent OF --on 2023-07-01") == prints("""
      On 2023-07-01, Old Fleet (OF) controls 0 companies.
      OF was dissolved on 2023-06-30 (companies.csv row 8).
      """)
  })
}

test "explain traces control to the parent, or shows what wasn't counted" with scenarios {
  with_example(() => {
    expect run_command("explain r HF --parent MT --on 2023-06-30") == prints("""
      On 2023-06-30, Harbour Foods (HF) is controlled by Marlowe Trading (MT).

      Harbour Foods (HF): subsidiary (more than 50%)
        The group holds 800 of 1,000 votes (80%)
          classes.csv row 6: 100 founder shares issued, 10 votes each
          holdings.csv row 10: MS holds 70 founder shares, 700 votes
          holdings.csv row 11: OF holds 10 founder shares, 100 votes
        MS is controlled through 1,000 of 1,000 votes (100%)
          classes.csv row 2: 1,000 ordinary shares issued, 1 vote each
          holdings.csv row 2: MT holds 1,000 ordinary shares, 1,000 votes
        OF is controlled through 10 of 10 votes (100%)
          classes.csv row 9: 10 ordinary shares issued, 1 vote each
          holdings.csv row 14: MT holds 10 ordinary shares, 10 votes
      """)
    expect run_command("explain r AL --parent MT --on 2023-06-30") == prints("""
      On 2023-06-30, Alder Logistics (AL) is not controlled by Marlowe Trading (MT).

      Alder Logistics (AL): associate (at least 20%)
        The group holds 40 of 100 votes (40%)
          classes.csv row 4: 100 ordinary shares issued, 1 vote each
          holdings.csv row 6: MT holds 40 ordinary shares, 40 votes
          holdings.csv row 7: BW holds 60 ordinary shares, not counted: BW is outside the group
      """)
    expect run_command("explain r MT --parent MT --on 2023-06-30")
      == prints("On 2023-06-30, Marlowe Trading (MT) is the parent.")
    expect run_command("explain r OF --parent MT --on 2023-07-01").stdout
      .contains("no longer exists")
    expect run_command("explain r NP --parent MT --on 2023-07-01").stdout.contains("0 of 0 votes")
  })
}

test "control that rests on overallocated shares carries a warning" with scenarios {
  with_example(() => {
    write_file("r/holdings.csv", samples.example().holdings + "MT,AL,ordinary,40,2020-01-01,")
    warning = "Warning: its ordinary shares are overallocated, so this count may be wrong."
    expect run_command("explain r BW --parent MT --on 2023-07-01").stdout.ends_with("{warning}\n")
  })
}

test "a name can't forge a line of the report" with scenarios {
  with_example(() => {
    write_file("r/companies.csv", samples.example().companies + "X,\"A\nB\u{1b}[2J\",")
    expect run_command("group r --parent X --on 2023-07-01")
      == prints("On 2023-07-01, A\u{fffd}B\u{fffd}[2J (X) controls 0 companies.")
  })
}

test "bad input is refused with exit code 2, and no report" with scenarios {
  with_example(() => {
    expect run_command("group x --parent MT --on 2023-07-01")
      == refuses("x/companies.csv: no such file or folder")
    expect run_command("group r --parent ZZ --on 2023-07-01")
      == refuses(`"ZZ" isn't listed in companies.csv`)
    expect run_command("group r --parent MT --on 2023-02-29").exit_code == 2
    write_file("r/holdings.csv", samples.example().holdings + "MT,AL,ordinary,,2020-01-01,")
    expect run_command("group r --parent MT --on 2023-07-01")
      == refuses("holdings.csv row 15: shares is blank")
  })
}

test "a reader that goes away ends the tool with 141" with scenarios {
  with_example(() => {
    process = start_command("group r --parent MT --on 2023-07-01")
    process.close_output()
    expect process.wait_for_exit(1m) == 141
  })
}
