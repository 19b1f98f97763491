CREDIT FOR DAYS SERVED
Defendant:  Pat Doe
Hearing:    2026-06-01
In custody: 93 days (92 credited, 1 not credited)
Final date: 2026-06-28

FOR THE JUDGE
None.

SENTENCES
Case  Sentence  Days  Credit  Left  Begins      Ends
7a    120 days   120      92    28  2026-06-01  2026-06-28
7b    120 days   120      92    28  2026-06-01  2026-06-28
Counts of CR-7: 7a, 7b.

DAYS IN CUSTODY
From        To          Days  Held on  Outcome
2026-03-01  2026-05-31    92  7a       credited
                              7b       credited
2026-06-01  2026-06-01     1  7a       not credited: sentences begin on the hearing date
                              7b       not credited: sentences begin on the hearing date

EXPLAINED GAPS
None.

EXCLUDED DATES
None.

LOCAL RULES
Any part of a date in custody counts as a day. A transfer date is one day.
A day is credited to one case only, even if sentences are concurrent.
Cases are credited in order, from the first to the last.
Sentences begin on the hearing date, so it earns no credit.
