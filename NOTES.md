# Notes

## Open questions about the spec
The spec is a brief, so these were decided without the owner.
- **Is the last day of a row included?** Here it is, and a company still exists on the date of its
  dissolution. An office that dates the seller's end and the buyer's start on the same day will see
  one day of overallocation.
- **Do overallocated shares vote?** Nothing says which row is wrong, so they all count as recorded,
  and each count that rests on them carries a warning.
- **What is a stale stake?** Here it's a holding by a dissolved company, or in one. Age alone
  doesn't make a holding stale.
- **Do the shares that a subsidiary holds in its own controller vote?** Here they do, since the spec
  excludes only those that a company holds in itself. They can't establish control, but once control
  stands without them, they count toward a higher status such as "wholly owned".

## Rules that must always hold
1. A company is controlled exactly when the parent and the companies already inside the group hold
   enough of its votes between them, by the office's own threshold.
2. Companies that own each other never count as controlled merely because of that circle.
3. Votes are counted exactly, in whole shares. Shares that a company holds in itself count neither
   for anyone nor in its total.
4. Every finding of control lists the holdings that establish it, all the way back to the parent.
5. Every misclassified company, overallocated class and stale stake is reported, with exactly the
   days on which it's wrong, even if that's one day. Nothing else is reported.
6. A register with a row that can't be understood is refused. It's never checked without that row.
