# Notes

## Open questions
None.

## Rules that must always hold
1. A day is never credited twice along a chain of consecutive sentences, even to counts of one case. Under
   `one_case`, it's never credited to two entries that aren't counts of one case. Both hold whether it's
   carried or not.
2. A transfer between jails on one date counts as one day: not two, and not none.
3. Every day held on a case is either credited to it, or listed with the true reason it couldn't be.
4. A case is credited only with days held on it or carried to it, and never with more than its term.
5. A sentence runs for its term less its credit, and starts as soon as those it follows have ended.
6. Every date from the first booking up to the hearing is printed as in custody, explained, excluded or
   flagged.
7. A case that's short of its term loses a day only to a case that's ahead of it in the court's order.
   A day that it's only offered may also be lost to another case's own credit.
8. No date is credited that's after the hearing, or is the first day of the sentences.
9. The printed worksheet has the same rows, counts and dates as the one that was prepared.
10. Every overlap of a stay and an explained gap, as README.md defines it, is flagged exactly once, and
    no other date is flagged as one.
11. An explained gap never changes a credit or an end date.
12. Once it's read, a docket is refused for just the reasons in README.md. One is a booking, or the start
    of an excluded period, whose year is more than 100 before the hearing's.
13. Carrying never changes a sentence's own days, and never makes one end later than with no carrying.
14. A day is carried only if it was offered, and never from before the offense. Every other offer is
    listed with its true reason.
15. A date is flagged as spare exactly if it's spare on some case, no case got it, and some sentence
    still has days left and no offense date after it.
16. A count never loses a day to another count of its case, own or carried, unless one follows the other.
17. On a docket with no `count_of`, every entry is a separate case.
18. A worksheet without the line about trading has the best totals.
19. Every date that a case was held on before its offense is flagged exactly once, and no other date is
    flagged so. The flag changes no credit or date.
20. A sentenced count is flagged exactly if no stay names it, and some stay names another count of its
    case. That flag changes no credit or date either.

## Other rules
- An entry in `cases` has at most one sentence, so each count has its own entry. Where a rule doesn't
  speak of counts, "a case" is one entry.
- `count_of` isn't followed from entry to entry. If B is a count of A, and C is a count of B, then C is
  in a different case from A and B.
- Spare days pass to another sentence only by `carry_from` or `along_chain`.
- If an offered day counts toward several cases that can't share it with the receiver, the reason names
  one that was held on that date, before one that it was carried to.
- The line about trading is about the court's own credit order. If the search can't make sure of the
  opposite order's totals, the flag for that order goes by the ones that it found.
- Good time, parole, suspended terms and life terms are left out.
- A transfer date is never dropped as partial.
- The time from the last release to the hearing is a gap.
- Each `to` is a release, even if the same jail books the defendant on the next date.
- Months and years are measured from where the sentence would begin with no credit, never from the
  booking.
- Shared days follow the court's credit order, even if another order would end custody sooner.
- A case takes its earliest days first, and gives up its latest in a trade. Those dates stand wherever
  they give the best totals.
- Where they don't, that case and all that compete with it get new dates. Of the days that are open to
  just the same cases, each gets one run. In the credit order, each prefers the days that begin earliest.
- The partial-day rule looks at a date's custody in all jails and on all cases together. If the date
  counts, it counts for every case that was held on during any of it.
- Hours go by the wall clock, with no allowance for time zones or daylight saving.
- Jails' names are compared without regard to case or outer spaces. Case numbers must match exactly.
- A month from a date that the next month lacks runs up to that month's last day, so a month from
  January 31 is 28 days in an ordinary year.
- An end date is the last date served. A sentence that credit covers ends at the hearing, or when the
  sentences that it follows do.
- A stay with a date after the hearing is refused, and so is a term that reaches the end of 9999.
- An excluded period also explains a gap.
- If the hearing date can earn credit, a stay that's still open is taken to last to the end of it.
