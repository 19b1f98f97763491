CREDIT FOR DAYS SERVED
Defendant:  Pat Doe
Hearing:    2026-06-01
In custody: 120 days (90 credited, 30 not credited)
Final date: 2026-06-01

FOR THE JUDGE
Custody overlaps an explained gap: 2026-02-24 to 2026-05-31 (97 days).

SENTENCES
Case  Sentence  Days  Credit  Left  Begins       Ends
A     90 days     90      90     0  time served  2026-06-01

DAYS IN CUSTODY
From        To          Days  Held on  Outcome
2026-02-02  2026-05-02    90  A        credited
2026-05-03  2026-05-31    29  A        not credited: other days cover the whole term
2026-06-01  2026-06-01     1  A        not credited: sentences begin on the hearing date

EXPLAINED GAPS
2026-02-24 to 2026-05-31 (97 days): on bond

EXCLUDED DATES
None.

LOCAL RULES
Any part of a date in custody counts as a day. A transfer date is one day.
Concurrent sentences can share a day. Consecutive sentences can't.
Cases are credited in order, from the first to the last.
Sentences begin on the hearing date, so it earns no credit.
