CREDIT FOR DAYS SERVED
Defendant:  Pat Doe
Hearing:    2026-06-01
In custody: 148 days (147 credited, 1 not credited)
Final date: 2026-08-06

FOR THE JUDGE
None.

SENTENCES
Case  Sentence          Days  Credit  Left  Begins       Ends
A     30 days             30      30     0  time served  2026-06-01
B     6 months after A   184     117    67  2026-06-01   2026-08-06

DAYS IN CUSTODY
From        To          Days  Held on  Outcome
2026-01-05  2026-02-03    30  A        credited
2026-02-04  2026-05-31   117  A        not credited: other days cover the whole term
                              A        carried to B
2026-06-01  2026-06-01     1  A        not credited: sentences begin on the hearing date

EXPLAINED GAPS
None.

EXCLUDED DATES
None.

LOCAL RULES
Any part of a date in custody counts as a day. A transfer date is one day.
Concurrent sentences can share a day. Consecutive sentences can't.
Cases are credited in order, from the first to the last.
Sentences begin on the hearing date, so it earns no credit.
Spare days carry over along a chain of consecutive sentences.
