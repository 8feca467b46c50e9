# ownership

Checks a corporate group's share register. It grows the controlled group outward from the parent,
pooling the votes of the companies already inside, and reports these, with their dates and rows:

- **Misclassified companies,** whose declared status isn't the one that the group's votes give them.
- **Overallocated shares,** where more of a class is held than was issued.
- **Stale stakes,** held by a dissolved company or in one.

It also lists the parent's interest in each company's profits, through chains and circles of members.

## Running it

Build it with `stet build`, which writes tmp/main, and try it on the register in example/:

    tmp/main check example --parent MT
    tmp/main check example --parent MT --from 2024-01-01 --to 2024-12-31
    tmp/main group example --parent MT --on 2024-01-01
    tmp/main explain example AL --parent MT --on 2024-01-01
    tmp/main interests example --parent MT --on 2024-01-01

`check` covers every day, past and future, unless you narrow it. `group` lists the companies that
are controlled on one day, and `explain` shows why one of them is, or isn't. The first finding is:

    MISCLASSIFIED: Kestrel Metals (KM), from 2022-04-01 onward
      Declared: associate (at least 20%), in statuses.csv row 3
      Found: subsidiary (more than 50%), controlled
      The group holds 520 of 1,000 votes (52%) from 2022-04-01 onward
        classes.csv row 3: 1,100 ordinary shares issued, 1 vote each
        holdings.csv row 4: KM holds 100 ordinary shares in itself, left out of the total
        holdings.csv row 3: MT holds 300 ordinary shares, 300 votes
        holdings.csv row 5: MS holds 220 ordinary shares, 220 votes
      MS is controlled through 1,000 of 1,000 votes (100%) from 2022-04-01 onward
        classes.csv row 2: 1,000 ordinary shares issued, 1 vote each
        holdings.csv row 2: MT holds 1,000 ordinary shares, 1,000 votes

`group` ends with warnings if its list may be short:

    Warning: Alpha (A) is left out, but classes.csv gives no issued total for its ord shares.
    Warning: Gamma (G) is left out, but its ord shares are overallocated.
    Warning: holdings.csv row 3: Omega (O) was dissolved on 2023-06-30, but still holds shares in Beta (B).

The first two kinds are for each company that exists that day and is outside the group, though the
parent or a member holds or votes shares of any class in it. It gets a line for each class that's
overallocated, whoever holds it, unless that day's row gives the class no votes. The lines follow the
order of companies.csv, and then of classes.csv. Whatever such a company controls may be missing too,
with no line of its own.

The last kind follows those, in row order. It's for each of that day's holdings, of any class, whose
holder no longer exists, and whose company exists and isn't the parent. It doesn't matter who was or
is a member. `interests` prints these too, on standard error. No warning changes a list or a figure,
or the exit code of `group`.

The exit code is 0 if all is well, 1 if `check` has findings or `interests` has a note or a warning,
2 if the command or the register is refused, and 3 if the report couldn't be written.

## Interests

`interests` prints CSV, with a line for each company but the parent that exists that day, and has
shares of any class held or voted by the parent or a member. It refuses a dissolved parent.

    company,name,status,controlled,votes,direct,interest,minority,rows,note
    MS,Marlowe Shipping,wholly owned,yes,100.0000,100.0000,100.0000,0.0000,2,
    KM,Kestrel Metals,subsidiary,yes,52.0000,30.0000,52.0000,48.0000,3 5,
    AL,Alder Logistics,associate,no,40.0000,40.0000,40.0000,,6,

A company's equity is its issued shares times their `equity_per_share`, less those that it holds in
itself. The parent's interest in it is the fraction of that equity which the parent holds, plus each
other member's fraction times the parent's interest in that member. Companies outside the group pass
nothing on, and shares held in the parent change nothing. Where members hold one another, it's the
smallest answer that fits all of those sums. Percentages are rounded down to four places.

| Column | What it has |
|-|-|
| status, controlled | The status found, or `none`, and `yes` or `no`. |
| votes | The group's percentage of the votes, or blank if none are outstanding. |
| direct | The percentage of the equity that the parent itself holds. |
| minority | 100 less the printed `interest`, or blank if the company isn't controlled. |
| rows | The rows of holdings.csv with that day's holdings in it that the parent or a member holds or votes, apart from its own shares. |

If `direct`, `interest` and `minority` can't be known, they're blank, and `note` has the first of:

1. `overallocated`: one of its classes is, unless that day's row gives it neither votes nor equity.
2. `no equity`: its equity is 0.
3. `depends on X`: X is the first other member in companies.csv that holds some of its equity, and
   whose own figures are blank.

## The register

A register is a folder of five CSV files in UTF-8. Each needs all of these columns, in any order,
and may have others.

| File | Columns | One row for each |
|-|-|-|
| companies.csv | company, name, dissolved | company or outside shareholder. `company` is the code that the other files use. `name` and `dissolved` may be blank. |
| thresholds.csv | status, votes, control | status. `votes` is like `more than 50%` or `at least 2/3`, and `control` is `yes` or `no`. |
| classes.csv | company, class, votes_per_share, issued, from, to | share class, and another whenever its issued total, votes or equity change. |
| holdings.csv | holder, company, class, shares, from, to | holding. A holder's rows for the same day add up. |
| statuses.csv | company, status, from, to | declared status, which is one from thresholds.csv or `none`. |

classes.csv may also have a column `equity_per_share`, which is each share's weight in the profits
while that row stands. It's a whole number from 0 to 1,000,000,000, and a blank cell or a missing
column means 1. It never changes who is controlled, or any company's status.

holdings.csv may also have a column `voted_by`, for votes that are signed over by agreement. A code
there gives the row's votes to that company, so they count for the group just when it's the parent
or a member. A blank cell, a missing column or the holder's own code changes nothing. Any other code
must be listed, and can't be the company whose shares they are. On days after the holder or the voter
is dissolved, the votes go back to the holder. Counts and chains follow the voter, and name both
companies. If the voter is dissolved and the holder still exists, they say so:

    holdings.csv row 3: X holds 10 ord shares, voted by P, 10 votes
    holdings.csv row 4: P holds 20 ord shares, voted by Y, not counted: Y is outside the group
    holdings.csv row 5: P holds 60 ord shares, no longer voted by Z (dissolved 2023-06-30), 60 votes

Status goes by votes alone, even "wholly owned", and equity stays with the holder. Shares that a
company holds in itself have no votes to sign over. For an agreement that begins or ends while the
shares are held, split the holding into two rows.

A register is refused if a heading in holdings.csv is `voted_by` but for its white space, hyphens and
underscores, as `Voted By` is. That holds even if the column is empty, or the right heading is there
too, and likewise for `equity_per_share` in classes.csv. Case doesn't matter in a heading. The rule
has a limit: other misspellings, such as `voter` or `equity_per_shares`, are still spare columns, and
are ignored without a word.

Dates are like 2026-03-31. `from` and `to` are both included, and a blank `to` means that the row
still stands. `dissolved` is the last day on which the company existed. Numbers are plain digits.

If a class's last row ends and nobody is recorded as holding it, it's taken as redeemed. Its votes and
equity leave the company's totals, with no finding, warning or note.

When shares change hands, end the seller's row on the day before the buyer's begins. If both rows
have the same day, the shares count twice on it, which can show a day of control that never was.

A note may have several lines, but don't type a lone `"` as a ditto mark, since CSV reads everything
up to the next quote as one cell. So a register is refused if any cell has a line break in it and
begins, after any spaces, with a line break or a comma. That includes headings and spare columns,
though blank rows are still skipped. The rule has a limit: other stray quotes that pair up, such as
`"bought` on one row and `sold"` on the next, can still join two rows.

A company earns the strictest status whose threshold the group's votes meet. It's controlled if they
meet the lowest threshold that has `yes` under `control`. NOTES.md has the finer rules.

## What's proved, and what's tested

The proofs cover the work between reading the files and wording the report, for any register, parent
and days. They take the rows as they were read, so shares that are overallocated or entered twice
still count. src/standing.stet defines control and status for them.

Proved about votes and control:
- A holding's votes are exactly its shares times their class's votes. They count just once, for the
  company that votes them that day.
- Shares that a company holds in itself count for nobody, even if they're signed over, and are left
  out of its total.
- The group on a day is exactly the companies that control reaches from the parent, by that day's
  rows and the office's threshold. Thresholds are compared without rounding.
- Companies that could only be controlled through one another's votes all stay outside, and so does
  a dissolved company.
- The status found is the strictest that the group's votes meet. It's one that means control just
  when the company is controlled.
- Changing shares' equity never changes who is controlled, or any company's status.
- Changing agreements never changes a company's equity or how much of it anyone holds, and never adds
  or removes an overallocation or a stale stake. It can still change the parent's interest, by
  changing who is a member.

Proved about `check`:
- It finds every misclassified company, overallocated class and stale stake, on exactly the days that
  it's wrong within `--from` and `--to`, and nothing else.
- A misclassification has the right declaring row, status and control for all of its days. No two
  for one company overlap, or could have been joined.
- Its verdict is 0 if nothing is wrong on those days, and otherwise 1.

Proved about `group` and `explain`:
- `group` lists each controlled company once, after those that its control rests on.
- It warns of exactly the companies and classes described above, once each and in that order. None of
  those companies is controlled.
- It warns of exactly the dissolved holders' rows described above, once each and in row order.
  `interests` finds its warnings in the same way. That both print them all is only tested.
- A count of votes lists only that day's holdings, none of them twice, and the ones that it counts add
  up to its figure.
- The count of all the group's votes in a company lists every row that's signed over, even once its
  agreement has lapsed, apart from own shares and classes without votes or an issued total.
- The holdings that control is said to rest on are enough by themselves, and their voters joined the
  group before the company did.
- The chain in `explain` has every member that the count relies on, back to the parent.

`check` uses the same counts and chains. That it puts the right ones under each finding, on the right
days, is only tested.

Proved about `interests`:
- It lists exactly the companies described above, in the order of companies.csv.
- A company's equity, and how much of it each member holds, are those of that day's rows.
- Figures are blank just when one of the three notes applies, and the note is the first that does.
- An `overallocated` company has blank figures. If it's a member, so has each company whose equity it
  holds, directly or through other members. But its overallocation can also put another company
  wrongly inside or outside the group, and that alone brings the other company no note.
- `direct` is the exact fraction rounded down.

Checked on every run of `interests`:
- Each `interest` is the exact one rounded down, and a circle never creates an interest that the
  parent's own equity doesn't lead to. The arithmetic isn't proved. Instead the program puts its
  answer back into every sum, and stops if one doesn't hold, or if a figure is outside 0 to 100%. It's
  proved that an answer which passes is the right one. That it always passes is only tested.

Only tested:
- Reading the files, and refusing bad ones, including those with ditto marks or a misspelled heading.
  Two parts are proved:
  - A row runs between the dates in its cells, and has no end if `to` is blank.
  - An agreement is with the company in `voted_by`, never the one whose shares they are, and lapses
    once the holder or the voter is dissolved.
- The short definitions that the proofs share with the code: whether a row stands or a company exists
  on a day, who votes a row, which issued total and declaration apply, and whether a class is
  overallocated.
- A count's lines on issued totals, own shares, other outside voters and overallocation, and that a
  row's votes never change hands without a line that names the dissolution.
- The totals and rows under an overallocation, and that an overallocation or a stale stake is one
  finding for each unbroken run of days.
- Which of its two forms a warning of a company that's left out takes, and that an issued total which
  lapses never shortens the list without a warning.
- That, without agreements, a member's dissolution never takes another off the list without a warning.
- The `votes` percentage, `minority` and `rows` of `interests`, and refusing a dissolved parent.
- Running the right command, all of the wording, printing it, and exiting with the verdict.

The tests compare the findings, and where each begins and ends, with a plain day-by-day model on
random registers, with agreements and without. They also read back the text of all four reports, and
compare it with the model row for row. The rows that `check` prints under a finding of control must
be enough by themselves.

Array bounds and overflow are checked at run time. It isn't proved that a run ends, or that it never
stops at one of those checks.

Checking 1,000 companies with 20,000 holdings over 25 years takes about 2 seconds. If all of them are
misclassified throughout, it takes about 20 seconds and 750 MB of memory, and the report is 290 MB,
since each finding lists its whole chain. A link's rows are listed again whenever one changes, so 100
findings below a company that was bought in 1,000 lots take 6 GB. `--from` and `--to` cut that down.
Outside shareholders add to the time too: 2,000 of them take about a second, and 20,000 about 25.

`interests` takes about 0.3 seconds on a chain of 1,000 companies with 20,000 holdings, the largest
numbers and a circle of 40, and about 2 seconds if they're all in such circles. 500 companies of up to
100 million shares, each held by up to ten members, took at most about 2 seconds in each pattern that
was tried. A circle's time grows with about the cube of its size. Memory grows with the square of the
group's size, to about 500 MB for 20,000 companies of 1,000 shares each.
