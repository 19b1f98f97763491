CREDIT FOR DAYS SERVED
Defendant:  Pat Doe
Hearing:    2026-06-01
In custody: 0 days (0 credited, 0 not credited)
Final date: 2026-07-10

FOR THE JUDGE
None.

SENTENCES
Case  Sentence         Days  Credit  Left  Begins      Ends
A     30 days            30       0    30  2026-06-01  2026-06-30
X     none
B     10 days after A    10       0    10  2026-07-01  2026-07-10

DAYS IN CUSTODY
None.

EXPLAINED GAPS
None.

EXCLUDED DATES
None.

LOCAL RULES
Any part of a date in custody counts as a day. A transfer date is one day.
Concurrent sentences can share a day. Consecutive sentences can't.
Cases are credited in order, from the first to the last.
Sentences begin on the hearing date, so it earns no credit.
