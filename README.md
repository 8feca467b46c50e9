# ownership

Checks a corporate group's share register. It grows the controlled group outward from the parent,
pooling the votes of the companies already inside, and reports these, with their dates and rows:

- **Misclassified companies,** whose declared status isn't the one that the group's votes give them.
- **Overallocated shares,** where more of a class is held than was issued.
- **Stale stakes,** held by a dissolved company or in one.

## Running it

Build it with `stet build`, which writes tmp/main, and try it on the register in example/:

    tmp/main check example --parent MT
    tmp/main check example --parent MT --from 2024-01-01 --to 2024-12-31
    tmp/main group example --parent MT --on 2024-01-01
    tmp/main explain example AL --parent MT --on 2024-01-01

`check` covers every day, past and future, unless you narrow it. `group` lists the companies that
are controlled on one day, and `explain` shows why one of them is, or isn't. The first finding is:

    MISCLASSIFIED: Kestrel Metals (KM), from 2022-04-01 onward
      Declared: associate (at least 20%), in statuses.csv row 3
      Found: subsidiary (more than 50%), controlled
      The group holds 520 of 1,000 votes (52%) from 2022-04-01 onward
        classes.csv row 3: 1,100 ordinary shares issued, 1 vote each
        holdings.csv row 4: KM holds 100 ordinary shares in itself, left out of the total
        holdings.csv row 3: MT holds 300 ordinary shares, 300 votes
        holdings.csv row 5: MS holds 220 ordinary shares, 220 votes
      MS is controlled through 1,000 of 1,000 votes (100%) from 2022-04-01 onward
        classes.csv row 2: 1,000 ordinary shares issued, 1 vote each
        holdings.csv row 2: MT holds 1,000 ordinary shares, 1,000 votes

The exit code is 0 if all is well, 1 if `check` has findings, 2 if the command or the register is
refused, and 3 if the report couldn't be written.

## The register

A register is a folder of five CSV files in UTF-8. Each needs all of these columns, in any order,
and may have others.

| File | Columns | One row for each |
|-|-|-|
| companies.csv | company, name, dissolved | company or outside shareholder. `company` is the code that the other files use. `name` and `dissolved` may be blank. |
| thresholds.csv | status, votes, control | status. `votes` is like `more than 50%` or `at least 2/3`, and `control` is `yes` or `no`. |
| classes.csv | company, class, votes_per_share, issued, from, to | share class, and another whenever its issued total or its votes change. |
| holdings.csv | holder, company, class, shares, from, to | holding. A holder's rows for the same day add up. |
| statuses.csv | company, status, from, to | declared status, which is one from thresholds.csv or `none`. |

Dates are like 2026-03-31. `from` and `to` are both included, and a blank `to` means that the row
still stands. `dissolved` is the last day on which the company existed. Numbers are plain digits.

A company earns the strictest status whose threshold the group's votes meet. It's controlled if they
meet the lowest threshold that has `yes` under `control`. NOTES.md has the finer rules.

## What's proved, and what's tested

Proved, for any records once they've been read:
- A company's votes on a day are its shares times their class's votes, exactly. Those that it holds
  in itself count for nobody, and are left out of its total.
- Given those votes, each company in the group is controlled by members that joined before it, and
  no company that the group could control is left out. Thresholds are compared without rounding.
- Companies that could only be controlled through one another's votes all stay outside.
- The stakes that a company's control is taken to rest on meet the threshold by themselves.
- The days found for a class are exactly those on which its holdings exceed its issued total. The
  days found for a holding are exactly those on which it outlasts a given dissolved company.

Only tested: reading the files, finding a class's issued total for a day, ranking the statuses and
comparing them with the declared ones, carrying counts forward from day to day, following the chain
of holdings back to the parent, and collecting and printing the findings. The findings are compared
with a plain day-by-day model on random registers, where the holdings that a finding lists must also
be enough to establish it. Array bounds and overflow are checked at run time.

Checking 1,000 companies with 20,000 holdings over 25 years takes about 2 seconds. It takes about 20
if a hundred of them, deep in the group, are misclassified throughout.
