# Reviews

## 2027-01-07, at f289028

One bug, which is about time. No wrong answer, panic or lost row was found, apart from the known gaps
that are listed for the owner below.

### What was tried
- 10,000 random registers against a separate model, written from the spec and the tickets. They had
  circles, agreements, dissolutions, own shares, ties, lapsed classes and very large numbers. `check`,
  `group` and `interests` agreed on all of them, and each finding of control had enough rows.
- Odd thresholds, dates, numbers, names and folder names. Byte-order marks, line endings, other
  encodings, notes of several lines, ditto marks, and files that are empty, doubled or cut short. A
  folder behind a link, and output that can't be written.
- Large registers: circles, trees with cross-holdings, long runs of purchases and many outsiders.

### Bug 1: `interests` takes minutes when a few hundred members hold one another
Input: a parent P and 500 companies, C0 to C499, each declared a subsidiary. Ci has 10,000,000 +
7,919 × i shares of one class, with one vote each. P holds 9,000,000 of them, and the five companies
numbered i + 1, 7, 31, 101 and 211 (modulo 500) hold 100,000 each. That's 3,000 holdings, all from
2020-01-01. Use example/thresholds.csv, and run `interests FOLDER --parent P --on 2024-01-01`.

Right answer: the same figures (94.4803 for C0, 67.7227 for C499), in seconds. SPEC.md's trading
house has "hundreds of subsidiaries that hold shares in one another". `check` reads this register in
under 0.1 seconds, and a short script confirmed all 500 figures to four places in 0.04.

What it did: it printed the right figures after 159 seconds, with nothing before then. With random
holders and issued totals of 1 to 100 million shares, it was slower still:

| Companies | Other members that hold each | Seconds |
|-|-|-|
| 400 | 3 | 43 |
| 300 | 10 | 59 |
| 500 | 5 | 359 |
| 500 | 10 | stopped at 450 |

Some runs shared the machine's four cores. A tree of 500 with two small cross-holdings in each took
24 seconds, and with one it took 0.2. The ticket's own target, a circle of 40, isn't in question.
README.md did say that large circles are slow, but gave 8 seconds for one of 400.

### For the owner to decide
Each of these was seen. They look deliberate, but could hurt a user. A has 100 shares in all but 4.

1. **A misspelled optional heading gives a wrong answer, with no warning.** P holds 60 of A, signed
   over to the outsider X under the heading `Voted By`. `group` lists A as controlled, and exits with
   0. Likewise, under `equity per share`, 900 more shares of weight 0 get a weight of 1, and
   `interests` gives 6% for 60%. Should a heading that's this close be refused?
2. **Some ditto marks still swallow a row.** Give one holding the note `" (same deal)` and the next
   the note `"`, or give both `"""`. The second holding vanishes, and `group` leaves out the company
   that it controls, with no warning. That's within the limit which the owner accepted for stray
   quotes, but rule 7 in NOTES.md says "never". Should the rule or the refusal change?
3. **`interests` can give a wrong figure with no note on its line.** P holds 60 of A and 10 of B's
   100, and A holds 60 of B. If A's issued total has lapsed, A's line says `overallocated`, but B's
   says not controlled and 10%, where it should be 46% once A is mended. The owner has settled that
   notes follow equity alone. The exit code is 1, so only someone who reads B's line alone is misled.
4. **A small register can make a report of gigabytes.** P holds 60% of a company, and buys 10 more
   shares on each of 1,000 days. That company wholly owns 100 others, each declared a subsidiary. For
   these 1,101 holdings and 100 findings, `check` took 5.9 GB of memory and 19 seconds, and printed 50
   million lines (2.9 GB). Half as many purchases cost a quarter as much. The owner asked for whole
   chains, but should a chain list every earlier purchase again after each new one?
5. **`interests` passes on formulas and control characters.** A name of `=1+1`, or one with a terminal
   escape, is printed as it is. That matters if names come from outside the office.
6. **Votes can change hands with no line to say why.** P's 60 of A are voted by X, which is then
   dissolved. `check` finds A controlled from the next day, but mentions neither X nor the agreement.
7. **A file that's cut short may be accepted.** If the cut falls just before the last row's `to`, the
   holding never ends. If it falls inside a number in the last column, 60 shares become 6. The only
   sign is the missing line break at the end, which sound files may lack too.

Also seen, and already accepted by the owner: a transfer on one day counts twice, repeated rows add
up, and many outside shareholders are slow (75 seconds for 100,000).

## 2027-01-07, at 7f03d3a

No new bug. The code hasn't changed since the review above, and its bug 1 is still there: the same
register took 165 seconds.

### What was tried
- 6,000 random registers against a new model, for `explain` and for `check` with and without `--from`
  and `--to`. It compared every day of each finding, every line of each count and chain, and the totals
  and rows under each overallocation. The files had shuffled rows and columns, blank rows, padded cells
  and notes of several lines, so the row numbers were tried too. All agreed.
- The command line: repeated and empty options, the first and last possible days, codes such as `help`
  and `-h`, a subsidiary or a dissolved company as the parent, closed or full outputs, and the output of
  `interests` in place of companies.csv. A CSV file that's a link out of its folder is refused.
- Rules that meet: an agreement whose holder is dissolved, own shares that are signed over or exceed the
  issued total, lapsed classes, a wholly owned circle, and names with line breaks or direction marks.
- Other large shapes. 500 companies with 20 holders each took 5 seconds to check, or 13 if none was
  declared. A row a month for each stake in 500 companies, 300,000 in all, took 3. `interests` on 20,000
  small stakes in listed companies took 3 seconds and 1.5 GB, where README.md's smaller ones take 500 MB.

### For the owner to decide
Each of these was seen. None breaks a written rule, but each could hurt a user. The numbers carry on
from the list above. Companies have 100 shares in 8 to 10.

8. **A dissolved member takes its branch out of `group` and `interests`, with no warning.** P owns A, and
   A holds 60 of B. A is dissolved on 2023-06-30, as in a merger, but its stake in B isn't ended. On
   2024-01-01, `group` says only "P controls 0 companies", `interests` prints only its heading, and both
   exit with 0. `check` does report the stale stake. An earlier ticket wanted `group` to say when its list
   may be short. Should a stale stake bring a warning too?
9. **A lapsed class goes unnoticed if its holders aren't recorded.** P holds 60 of A. A also has 900
   shares without votes, which nobody is recorded as holding, and whose row in classes.csv ends on
   2022-12-31 with no next one. P's interest goes from 6% to 60% with no note, and `check` finds nothing.
   If those shares have votes, `group` lists A with no warning. It looks just like a redemption.
   Should a class that has ended need a row of 0 issued shares?
10. **`explain` can say "not controlled" with no hint of why.** P holds 60 of A, A holds 60 of B, and A's
    issued total has lapsed. If A has no declared status, `explain` on B gives "0 of 100 votes", and
    names neither A nor its holding. Should it list an outside holder that the group has shares in?
11. **Transfers on one day can make a report of gigabytes.** P holds 2,000,000 of A's 3,000,000 shares,
    and 10,000 outsiders hold 100 each. 4,000 of them sell to newcomers, each on a different day, and the
    seller's row ends on the day that the buyer's begins. README.md warns against that, but an export may
    do it throughout. Each of the 4,000 findings lists all 10,000 holders, so `check` took 7 GB of memory
    and 17 seconds, and printed 3.1 GB, from 14,001 holdings. Should a finding point to the rows that
    begin or end with it?
12. **`check` is slow if stakes have a row for every day.** P holds 600,000 + d of the 1,000,000 shares in
    each of 100 subsidiaries, with one row for each day d of 9,000. Those 900,000 sound rows took 77
    seconds, and half as many days took 19. A short script checked the same totals in 3. It isn't counted
    as a bug, since an office is unlikely to keep 25 years of daily rows, and one year by `--from` and
    `--to` took 4 seconds. Could the register come from a custodian's daily statements?
