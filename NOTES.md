# Notes

## Open questions
SPEC.md is a short brief, so these were decided without the owner. A court should confirm them.

- **Can a case have several sentences?** Here it has at most one. Enter each count as its own case.
- **Does spare credit pass to a consecutive sentence on a case that the defendant wasn't held on?**
  Here it doesn't. The spare days are listed as not credited.
- **Does a transfer date count even if the partial-day rule would drop it?** Here it always counts,
  since SPEC.md makes no exception.
- **Is the time from the last release to the hearing a gap?** Here it is, since a missing booking
  there would cost the defendant days.
- **Are good time, parole, suspended terms and life terms wanted?** They're left out.

## Rules that must always hold
1. A day is never credited twice along a chain of consecutive sentences.
2. A transfer between jails on one date counts as one day: not two, and not none.
3. Every day held on a case is either credited to it, or listed with the true reason it couldn't be.
4. A case is credited only with days held on it, and never with more than its term.
5. A sentence runs for its term less its credit, and starts as soon as those it follows have ended.
6. Every date from the first booking up to the hearing is in custody, explained, or flagged.
