# Notes

## Open questions about the spec
There are none.

## Rules that must always hold
1. A company is controlled exactly when the parent and the companies already inside the group have
   enough of its votes between them, by the office's own threshold. Nothing else decides it, so with a
   threshold of 40% it doesn't matter that an outsider holds the other 60%.
2. Companies that own each other never count as controlled merely because of that circle.
3. Votes are counted exactly, in whole shares, and no row's votes count for two companies at once.
   They're its voter's while an agreement stands, and otherwise its holder's.
4. Shares that a company holds in itself count neither for anyone nor in its total. `voted_by` is
   accepted on them, but nobody votes them. Their line names no voter, and the cell brings no warning
   from `group` and nothing in `interests`.
5. Every finding of control lists the holdings that establish it, all the way back to the parent.
6. Every misclassified company, overallocated class and stale stake is reported, with exactly the
   days on which it's wrong, even if that's one day. Nothing else is reported.
7. A register with a row that can't be understood is refused. It's never checked without that row.
8. Ditto marks that are each a lone `"` in a cell never make a row vanish from a register that is then
   checked. Other stray quotes that pair up, such as `" (same deal)` and `"`, or `"""` twice, still can.
   A register is refused if any cell, even a heading or a spare one, has a line break (LF or CR) and
   begins, after any other white space, with a line break or a comma. Any other cell may have several
   lines. A row of only white space is still blank, so two lines with just a `"` on each are skipped.
9. `group` warns of each company that exists, is outside the group, and has shares of any class held
   or voted by the parent or a member, once for each of its overallocated classes, unless that day's
   row gives the class no votes. Both it and `interests` warn once of each holding, of any class, that
   stands that day, whose holder no longer exists, and whose company exists and isn't the parent.
   They warn of nothing else, and no warning changes a figure or who is controlled.
10. Every interest shown is the exact one rounded down, and lies between 0 and 100%. A circle never
    creates an interest that the parent's own equity doesn't lead to.
11. No interest is shown that rests on an overallocated class, in the company itself or in a member
    through which its equity is held.
12. Equity never changes who is controlled, or any company's status.
13. An agreement never moves equity, and never adds or removes an overallocation or a stale stake.

## Other rules

### Reading the register
- Row numbers are a spreadsheet's, so they count the heading. Blank rows are skipped, even above it.
  Any other row must have as many cells as the heading. A column that's read may only appear once.
- Codes, classes and statuses must match exactly, in case too. Spaces around a cell or a heading are
  dropped, but a space outside a cell's quotes isn't valid CSV, and is refused.
- A misspelled optional heading is refused only in its own file, but even if its column is empty or
  the right heading is there too. Unicode's soft, plain and non-breaking hyphens are hyphens in it,
  but its dashes aren't.
- A register is refused if it names an unlisted company, class or status, lists a company or a status
  twice, or gives two issued totals for a class, or two statuses for a company, on the same day.
- `voted_by` changes nothing if it's blank or the holder's own code. Any other code must be listed, and
  can't be the company whose shares they are, even on a row of 0 shares or one that has ended.
- Thresholds are refused if two are equal, none means control, one that doesn't mean control is above
  one that does, or one is "at least 0%" or can't be met.
- To keep the arithmetic exact, a row may have up to 10^15 shares, and a share up to 10^9 votes. A
  percentage has up to four decimal places, and a fraction's terms go up to 1,000,000.
- A holding of 0 shares is accepted and ignored. Identical holdings add up, as two purchases on one
  day would.

### Votes and status
- A company with no declared status on a day is taken to be declared `none`. The parent's own status
  isn't checked.
- A company with no votes outstanding has no status and isn't controlled.
- Status goes by votes alone, even "wholly owned". A subsidiary's shares in its controller count
  toward it, but never establish control.
- Overallocated shares vote as recorded, and each count that rests on them carries a warning. But
  shares that are held while their class has no issued total, which are overallocated too, carry no
  votes.
- Issued shares that nobody is recorded as holding aren't a finding, and stay in the total.
- An agreement covers just its own row, so a voter's other agreements don't pass those votes on.
- A dissolved company has no status, is outside the group, and casts no votes, so nothing is
  controlled once the parent is dissolved. Shares that are still in its name stay in their company's
  total, and count toward overallocation. Those of a dissolved parent still count as the parent's
  under rule 9, and are warned of like any other dissolved holder's. `interests` refuses a
  dissolved parent.

### What the reports list
- One finding covers an unbroken run of days. A misclassification starts anew when the declaring row
  or the status found changes, or the company is dissolved. `--from` and `--to` cut a finding's days.
- Only a dissolution makes a stake stale, and never its age. A holding whose holder and company are
  both dissolved is two findings, one for each.
- The rows under an overallocation or a stale stake name only their holder.
- A count lists a row that's voted from outside the group only if it has an agreement, standing or
  lapsed, or its holder has a declared status or is dissolved. Classes without votes are left out of
  counts.
- A chain lists only the rows that control rests on. So it leaves out a row that an outsider votes,
  even a lapsed one whose voter was once a member. The company's own count lists that row.
- Counts and chains follow a row's voter, and its line names both companies, as in "X holds 10 ord
  shares, voted by P". Once the voter is dissolved, even if that was before the row began, it says "no
  longer voted by P", with the date. Once the holder is dissolved, it names no voter.
- The percentages in counts are only for reading. They're rounded down to two places, and then say
  "just over".
- The warnings of companies that are left out follow the order of companies.csv, and then of
  classes.csv. Each says whether the class has no issued total, or is otherwise overallocated, whoever
  holds it. What such a company controls gets no warning of its own. The warnings of dissolved holders
  come last, in row order, whoever was or is a member.

### Interests
- Each company but the parent gets a line, in the order of companies.csv, if it exists that day and the
  parent or a member holds or votes shares of any class in it, apart from its own. `rows` lists just
  those holdings.
- A company's equity is its issued shares times their `equity_per_share`, less those that it holds in
  itself. The parent's interest is the fraction of that which it holds, plus each other member's
  fraction times the parent's interest in that member. In a circle, it's the smallest answer that fits
  all of those sums. Outsiders pass nothing on, and shares held in the parent change nothing.
- Percentages are rounded down to four places. `minority` is 100 less the printed `interest`, and is
  blank if the company isn't controlled. `votes` is blank if none are outstanding, and can be above 100
  if a class is overallocated. `status` is the one that was found, or `none`.
- A note blanks `direct`, `interest` and `minority`, and is the first of these that applies. It's
  `overallocated` if one of the company's classes is, unless that day's row gives it neither votes nor
  equity. It's `no equity` if its equity is 0. It's `depends on X` if X is the first other member in
  companies.csv that holds some of its equity, and whose own figures are blank.
- The notes follow equity alone, even where an overallocated class decides who is a member. A member
  whose figures are blank blanks those of each company whose equity it holds, even if the parent has
  no equity in that member. In a circle, two companies' notes may each name the other.
- The parent's figures are never blank, so its own overallocated classes put a note on nobody.
- Codes, names and statuses are printed as the register has them, even one that has control
  characters, or that a spreadsheet would take for a formula. A lone CR is a line break, and is quoted.
- `interests` answers within ten seconds for 500 companies of up to 100 million shares, each held by
  up to ten members, in any pattern.
