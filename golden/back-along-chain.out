CREDIT FOR DAYS SERVED
Defendant:  Pat Doe
Hearing:    2026-05-31
In custody: 31 days (31 credited, 0 not credited)
Final date: 2026-06-10

FOR THE JUDGE
None.

SENTENCES
Case  Sentence         Days  Credit  Left  Begins       Ends
A     20 days            20      10    10  2026-06-01   2026-06-10
B     10 days after A    10      10     0  time served  2026-06-10
C     5 days after B      5       5     0  time served  2026-06-10
D     12 days            12       6     6  2026-06-01   2026-06-06

DAYS IN CUSTODY
From        To          Days  Held on  Outcome
2026-05-01  2026-05-05     5  C        credited
2026-05-06  2026-05-15    10  C        not credited: other days cover the whole term
                              C        not carried to A: before its offense on 2026-05-16
                              C        carried to B
2026-05-16  2026-05-25    10  C        not credited: other days cover the whole term
                              C        carried to A
                              C        not carried to B: other days cover the whole term
2026-05-26  2026-05-31     6  D        credited

EXPLAINED GAPS
None.

EXCLUDED DATES
None.

LOCAL RULES
Any part of a date in custody counts as a day. A transfer date is one day.
Concurrent sentences can share a day. Consecutive sentences can't.
Cases are credited in order, from the last to the first.
The hearing date can earn credit, and sentences begin the day after.
Spare days carry over along a chain of consecutive sentences.
