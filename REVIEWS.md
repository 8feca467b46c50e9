# Reviews

## 2027-01-07, at f289028

One bug, which is about time. No wrong answer, panic or lost row was found, apart from the known gaps
that are listed for the owner below.

### What was tried
- 10,000 random registers against a separate model, written from the spec and the tickets. They had
  circles, agreements, dissolutions, own shares, ties, lapsed classes and very large numbers. `check`,
  `group` and `interests` agreed on all of them, and each finding of control had enough rows.
- Odd thresholds, dates, numbers, names and folder names. Byte-order marks, line endings, other
  encodings, notes of several lines, ditto marks, and files that are empty, doubled or cut short. A
  folder behind a link, and output that can't be written.
- Large registers: circles, trees with cross-holdings, long runs of purchases and many outsiders.

### Bug 1: `interests` takes minutes when a few hundred members hold one another
Input: a parent P and 500 companies, C0 to C499, each declared a subsidiary. Ci has 10,000,000 +
7,919 × i shares of one class, with one vote each. P holds 9,000,000 of them, and the five companies
numbered i + 1, 7, 31, 101 and 211 (modulo 500) hold 100,000 each. That's 3,000 holdings, all from
2020-01-01. Use example/thresholds.csv, and run `interests FOLDER --parent P --on 2024-01-01`.

Right answer: the same figures (94.4803 for C0, 67.7227 for C499), in seconds. SPEC.md's trading
house has "hundreds of subsidiaries that hold shares in one another". `check` reads this register in
under 0.1 seconds, and a short script confirmed all 500 figures to four places in 0.04.

What it did: it printed the right figures after 159 seconds, with nothing before then. With random
holders and issued totals of 1 to 100 million shares, it was slower still:

| Companies | Other members that hold each | Seconds |
|-|-|-|
| 400 | 3 | 43 |
| 300 | 10 | 59 |
| 500 | 5 | 359 |
| 500 | 10 | stopped at 450 |

Some runs shared the machine's four cores. A tree of 500 with two small cross-holdings in each took
24 seconds, and with one it took 0.2. The ticket's own target, a circle of 40, isn't in question.
README.md did say that large circles are slow, but gave 8 seconds for one of 400.

### For the owner to decide
Each of these was seen. They look deliberate, but could hurt a user. A has 100 shares in all but 4.

1. **A misspelled optional heading gives a wrong answer, with no warning.** P holds 60 of A, signed
   over to the outsider X under the heading `Voted By`. `group` lists A as controlled, and exits with
   0. Likewise, under `equity per share`, 900 more shares of weight 0 get a weight of 1, and
   `interests` gives 6% for 60%. Should a heading that's this close be refused?
2. **Some ditto marks still swallow a row.** Give one holding the note `" (same deal)` and the next
   the note `"`, or give both `"""`. The second holding vanishes, and `group` leaves out the company
   that it controls, with no warning. That's within the limit which the owner accepted for stray
   quotes, but rule 7 in NOTES.md says "never". Should the rule or the refusal change?
3. **`interests` can give a wrong figure with no note on its line.** P holds 60 of A and 10 of B's
   100, and A holds 60 of B. If A's issued total has lapsed, A's line says `overallocated`, but B's
   says not controlled and 10%, where it should be 46% once A is mended. The owner has settled that
   notes follow equity alone. The exit code is 1, so only someone who reads B's line alone is misled.
4. **A small register can make a report of gigabytes.** P holds 60% of a company, and buys 10 more
   shares on each of 1,000 days. That company wholly owns 100 others, each declared a subsidiary. For
   these 1,101 holdings and 100 findings, `check` took 5.9 GB of memory and 19 seconds, and printed 50
   million lines (2.9 GB). Half as many purchases cost a quarter as much. The owner asked for whole
   chains, but should a chain list every earlier purchase again after each new one?
5. **`interests` passes on formulas and control characters.** A name of `=1+1`, or one with a terminal
   escape, is printed as it is. That matters if names come from outside the office.
6. **Votes can change hands with no line to say why.** P's 60 of A are voted by X, which is then
   dissolved. `check` finds A controlled from the next day, but mentions neither X nor the agreement.
7. **A file that's cut short may be accepted.** If the cut falls just before the last row's `to`, the
   holding never ends. If it falls inside a number in the last column, 60 shares become 6. The only
   sign is the missing line break at the end, which sound files may lack too.

Also seen, and already accepted by the owner: a transfer on one day counts twice, repeated rows add
up, and many outside shareholders are slow (75 seconds for 100,000).
