# Notes

## Rules that must always hold
1. Two entries never share a day, own or carried, if one follows the other along a chain of consecutive
   sentences. Under `one_case`, they share one only if `count_of` makes them counts of one case. Nothing else
   keeps two entries from sharing a day.
2. A transfer between jails on one date counts as one day, under every rule for partial days.
3. Every day that's held on a case or offered to it is either credited to it, or listed with the true reason
   that it couldn't be.
4. A case is credited only with days that were held on it, or offered to it from its offense date on, and never
   with more than its term.
5. No date is credited that's after the hearing, or is the first day of the sentences.
6. A case that's short of its term loses a day only to a case that's ahead of it in the court's order. A day
   that it's only offered may also be lost to another case's own credit.
7. A worksheet without the line about trading has the best totals.
8. Carrying never changes a sentence's own days, and never makes one end later than with no carrying.
9. A sentence runs for its term less its credit, and starts as soon as those that it follows have ended.
10. Each overlap, spare date, date held before an offense and count on no stay, as README.md defines them, is
    flagged exactly once, and nothing else is flagged as one.
11. Neither a flag nor an explained gap ever changes a credit or an end date.
12. The printed worksheet has the same rows, counts and dates as the one that was prepared. It shows every date
    from the first booking up to the hearing as in custody, explained, excluded or flagged.
13. Once it's read, a docket is refused for just the reasons in README.md.

## Other rules
Counting days:
- The rule for partial days looks at a date's custody in all jails and on all cases together. If the date counts,
  it counts for every case that was held on during any of it.
- Hours go by the wall clock, with no allowance for time zones or daylight saving.
- If the hearing date can earn credit, a stay that's still open is taken to last to the end of it.

Names:
- Jails' names are compared without regard to case or outer spaces. Case numbers must match exactly.
- `count_of` isn't followed from entry to entry. If B is a count of A, and C is a count of B, then C is in a
  different case from A and B.

Which dates a case gets:
- A case takes its earliest days first, and gives up its latest in a trade. Those dates stand wherever they give
  the best totals.
- Where they don't, that case and all that compete with it get new dates. Of the days that are open to just the
  same cases, each gets one run. In the credit order, each prefers the days that begin earliest.
- If an offered day counts toward several cases that can't share it with the receiver, the reason names one that
  was held on that date, before one that it was carried to.

The sentences' dates:
- A month from a date that the next month lacks runs up to that month's last day, so a month from January 31 is
  28 days in an ordinary year.
- An end date is the last date served. A sentence that credit covers ends at the hearing, or when the sentences
  that it follows do.

Flags:
- The line about trading is about the court's own credit order. If the search can't make sure of the opposite
  order's totals, the flag for that order goes by the ones that it found.
