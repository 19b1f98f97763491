CREDIT FOR DAYS SERVED
Defendant:  Pat Doe
Hearing:    2026-05-21
In custody: 21 days (20 credited, 1 not credited)
Final date: 2026-06-09

FOR THE JUDGE
None.

SENTENCES
Case  Sentence         Days  Credit  Left  Begins       Ends
A     30 days            30      10    20  2026-05-21   2026-06-09
B     10 days after A    10      10     0  time served  2026-06-09
C     25 days            25      20     5  2026-05-21   2026-05-25
D     none

DAYS IN CUSTODY
From        To          Days  Held on  Outcome
2026-05-01  2026-05-10    10  B        credited
                              D        not credited: no sentence in this case
                              D        not carried to A: already counted toward B
                              D        carried to C
2026-05-11  2026-05-20    10  D        not credited: no sentence in this case
                              D        carried to A
                              D        carried to C
2026-05-21  2026-05-21     1  D        not credited: no sentence in this case

EXPLAINED GAPS
None.

EXCLUDED DATES
None.

LOCAL RULES
Any part of a date in custody counts as a day. A transfer date is one day.
Concurrent sentences can share a day. Consecutive sentences can't.
Cases are credited in order, from the first to the last.
Sentences begin on the hearing date, so it earns no credit.
