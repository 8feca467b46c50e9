# ownership

This command checks the share register of a corporate group. It grows the controlled group outward
from the parent, pooling the votes of the companies that are already inside, which are its members.
Then it reports three kinds of fault, with their dates and rows:

- A company is **misclassified** if its declared status isn't the one that the group's votes give it.
- A class of shares is **overallocated** if more of it is held than was issued.
- A stake is **stale** if it's held by a dissolved company, or in one.

It can also list the group, explain one company's place in it, and work out the parent's interest in
each company's profits.

## Checking a register

Run `stet build`, which writes tmp/main. Then check the register in example/, whose parent is MT:

    $ tmp/main check example --parent MT
    MISCLASSIFIED: Kestrel Metals (KM), from 2022-04-01 onward
      Declared: associate (at least 20%), in statuses.csv row 3
      Found: subsidiary (more than 50%), controlled
      The group holds 520 of 1,000 votes (52%) from 2022-04-01 onward
        classes.csv row 3: 1,100 ordinary shares issued, 1 vote each
        holdings.csv row 4: KM holds 100 ordinary shares in itself, left out of the total
        holdings.csv row 3: MT holds 300 ordinary shares, 300 votes
        holdings.csv row 5: MS holds 220 ordinary shares, 220 votes
      MS is controlled through 1,000 of 1,000 votes (100%) from 2022-04-01 onward
        classes.csv row 2: 1,000 ordinary shares issued, 1 vote each
        holdings.csv row 2: MT holds 1,000 ordinary shares, 1,000 votes

    MISCLASSIFIED: Alder Logistics (AL), from 2020-01-01 onward
      Declared: subsidiary (more than 50%), in statuses.csv row 4
      Found: associate (at least 20%), not controlled
      The group holds 40 of 100 votes (40%) from 2020-01-01 onward
        classes.csv row 4: 100 ordinary shares issued, 1 vote each
        holdings.csv row 6: MT holds 40 ordinary shares, 40 votes
        holdings.csv row 7: BW holds 60 ordinary shares, not counted: BW is outside the group

    OVERALLOCATED: preferred shares of Harbour Foods (HF), from 2024-03-15 to 2024-03-31
      6,000 shares held, 1,000 more than the 5,000 issued (classes.csv row 7), from 2024-03-15 to 2024-03-31
        holdings.csv row 12: NP holds 5,000 preferred shares from 2020-01-01 onward
        holdings.csv row 13: MT holds 1,000 preferred shares from 2024-03-15 onward

    STALE: the stake of Old Fleet (OF) in Harbour Foods (HF), from 2023-07-01 onward
      OF was dissolved on 2023-06-30 (companies.csv row 8)
        holdings.csv row 11: OF holds 10 founder shares from 2020-01-01 onward

    Checked 8 companies and 13 holdings: 4 findings (2 misclassified, 1 overallocated, 1 stale).
    $ echo $?
    1

`check` covers every day, past and future, unless you narrow it, as with `--from 2024-01-01 --to
2024-12-31`. The exit code is 0 if all is well and 1 if there are findings. Any command exits with 2
if it or the register is refused, and with 3 if its report couldn't be written.

## Laying out a register

A register is a folder of five CSV files in UTF-8. Each needs all of these columns, in any order, and
may have others. Case doesn't matter in a heading.

| File | Columns | What a row is |
|-|-|-|
| companies.csv | company, name, dissolved | It's a company or an outside shareholder. `company` is the code that the other files use. `name` and `dissolved` may be blank. |
| thresholds.csv | status, votes, control | It's a status. `votes` is like `more than 50%` or `at least 2/3`, and `control` is `yes` or `no`. |
| classes.csv | company, class, votes_per_share, issued, from, to | It's a share class. Start another whenever its issued total, votes or equity change. |
| holdings.csv | holder, company, class, shares, from, to | It's a holding. A holder's rows for the same day add up. |
| statuses.csv | company, status, from, to | It's a declared status, which is one from thresholds.csv or `none`. |

Dates are like 2026-03-31, and numbers are plain digits. `from` and `to` are both included, and a
blank `to` means that the row still stands. `dissolved` is the last day on which the company existed.

A company earns the strictest status whose threshold the group's votes meet. It's controlled if they
meet the lowest threshold that has `yes` under `control`.

Two more columns are optional:
- `equity_per_share` in classes.csv is each share's weight in the profits. It's a whole number from 0
  to 1,000,000,000, and is 1 if it isn't given.
- `voted_by` in holdings.csv is the code of a company that has the row's votes by agreement. The
  equity stays with the holder, and the votes go back once either of them is dissolved. If an
  agreement begins or ends while the shares are held, split the holding into two rows.

## The other commands

`group` lists the companies that are controlled on one day, and `explain` shows why one of them is, or
isn't:

    tmp/main group example --parent MT --on 2024-01-01
    tmp/main explain example AL --parent MT --on 2024-01-01

`group` ends with warnings if its list may be short, though it still exits with 0. It warns if the
group has a stake in a company that's left out and has overallocated shares, and if a dissolved company
still holds shares in another.

`interests` prints CSV, with a line for each company in which the group holds or votes shares:

    $ tmp/main interests example --parent MT --on 2024-01-01
    Warning: holdings.csv row 11: Old Fleet (OF) was dissolved on 2023-06-30, but still holds shares in Harbour Foods (HF).
    company,name,status,controlled,votes,direct,interest,minority,rows,note
    MS,Marlowe Shipping,wholly owned,yes,100.0000,100.0000,100.0000,0.0000,2,
    KM,Kestrel Metals,subsidiary,yes,52.0000,30.0000,52.0000,48.0000,3 5,
    AL,Alder Logistics,associate,no,40.0000,40.0000,40.0000,,6,
    BW,Birch Warehousing,associate,no,40.0000,40.0000,40.0000,,8,
    HF,Harbour Foods,subsidiary,yes,70.0000,0.0000,1.3725,98.6275,10,
    $ echo $?
    1

The warning goes to standard error. The exit code is 1 if there's a warning or a note, and otherwise 0.

`votes` is the group's percentage of the votes, and `direct` is the percentage of the equity that the
parent itself holds. `interest` adds what it holds through other members, even around a circle, and
`minority` is the rest of a controlled company. `rows` lists the group's rows in holdings.csv. If the
figures can't be known, `note` says `overallocated`, `no equity` or `depends on X`.

NOTES.md has the finer rules of all four commands.

## Limits

- **End a seller's row on the day before the buyer's begins.** Otherwise the shares count twice on
  that day, which can show control that never was. Nothing warns of it unless the class is then
  overallocated.
- **Spell the optional headings exactly.** A register is refused if a heading differs from one only in
  its white space, hyphens and underscores, as `Voted By` does. But other misspellings, such as `voter`
  or `equity_per_shares`, are taken for spare columns, and are ignored without a word.
- **Don't type a lone `"` as a ditto mark,** since CSV reads everything up to the next quote as one
  cell. A register is refused if such marks may have joined two rows. But other stray quotes that pair
  up, such as `"bought` on one row and `sold"` on the next, can still do so unnoticed.
- **A class that ends is taken as redeemed** if nobody is recorded as holding it. Its votes and equity
  leave the company's totals, with no finding, warning or note.
- **`check` takes longer the more it has to say.** A sound register of 1,000 companies with 20,000
  holdings over 25 years takes about 2 seconds. If they're all misclassified throughout, it takes about
  20 seconds and 750 MB of memory, and the report is 290 MB, since each finding lists its whole chain.
  A link's rows are listed again whenever one changes, so 100 findings below a company that was bought
  in 1,000 lots take 6 GB. `--from` and `--to` cut that down. Outside shareholders add to the time too:
  2,000 of them take about a second, and 20,000 about 25.
- **`interests` takes longer on large circles,** with about the cube of their size. A chain of 1,000
  companies with 20,000 holdings takes about 0.3 seconds, or about 2 if they're all in circles of 40.
  With 500 companies of up to 100 million shares, each held by up to ten members, no pattern that was
  tried took more than a few seconds. Memory grows with the square of the group's size, to about 500 MB
  for 20,000 companies of 1,000 shares each.

## What's proved, and what's only tested

The proofs cover the work between reading the files and wording the report, for any register, parent
and days. They take the rows as they were read, so shares that are entered twice still count.

These are proved about votes and control:
- A holding's votes are exactly its shares times their class's votes, and count just once, for the
  company that votes them that day. A company's own shares count for nobody, and leave its total.
- The group is exactly the companies that control reaches from the parent, with no rounding. Companies
  that could only be controlled through one another's votes stay outside, and so does a dissolved one.
- The status found is the strictest that the group's votes meet, and means control just when the
  company is controlled.
- Equity never changes control or status. Agreements never change who holds equity, or add or remove
  an overallocation or a stale stake, though they can change an interest by changing who is a member.

These are proved about `check`, `group` and `explain`:
- `check` finds every fault on exactly the days that it's wrong, and nothing else. Its verdict is 0
  just when there's none. A misclassification has the right declaring row, status and control for all
  of its days, and no two for one company overlap or could have been joined.
- `group` lists each controlled company once, after those that its control rests on. It finds exactly
  the warnings that NOTES.md describes, once each and in order, and so does `interests`.
- A count lists only that day's holdings, none of them twice, and those that it counts add up to its
  figure. A company's own count has every row with votes that's signed over, even after a lapse.
- The holdings that control is said to rest on are enough by themselves, and their voters joined the
  group first. A chain has every member that the count relies on, back to the parent.

These are proved about `interests`:
- It lists exactly the companies that NOTES.md describes, in order, and takes their equity from that
  day's rows. `direct` is the exact fraction rounded down.
- Figures are blank just when a note applies, and the note is the first that does. A member that's
  noted as `overallocated` blanks every company whose equity it holds, even through other members. But
  it can also put a company wrongly inside or outside the group, and that alone brings no note.

The arithmetic of `interest` isn't proved, but is checked on every run. The program puts its answer
back into every sum, and stops if one doesn't hold, or if a figure is outside 0 to 100%. It's proved
that an answer which passes is exact, and that no circle has created an interest from nothing. That it
always passes is only tested.

Everything else is only tested, much of it by comparing all four reports with a plain day-by-day model
on random registers. In particular:
- Reading and refusing files is only tested, though it's proved that a row's dates and its agreement
  are those in its cells.
- The proofs share some short definitions with the code, so only tests check those. They say whether a
  row or an agreement stands, whether a company exists, who votes a row, which issued total and
  declaration apply, and whether a class is overallocated.
- Only tests check that each finding has the right counts, chains, totals and rows under it, and that
  an overallocation or a stale stake is one finding for each unbroken run of days.
- A count's other lines are only tested, and so are the `votes`, `minority` and `rows` of `interests`.
- The wording is only tested, and so are printing every warning, exiting with the right code, and the
  time that a run takes.

Array bounds and overflow are checked at run time. It isn't proved that a run ends, or that it never
stops at one of those checks.
