CREDIT FOR DAYS SERVED
Defendant:  Pat Doe
Hearing:    2026-06-01
In custody: 95 days (92 credited, 3 not credited)
Final date: 2026-09-28

FOR THE JUDGE
Spare days that an order could carry over: 2026-02-26 to 2026-02-28 (3 days).
Held on TR-2 before its offense: 2026-02-26 to 2026-02-26 (1 day).
Count 7b is on no stay, though another count of CR-7 is.

SENTENCES
Case  Sentence  Days  Credit  Left  Begins      Ends
CR-7  120 days   120      92    28  2026-06-01  2026-06-28
7b    120 days   120       0   120  2026-06-01  2026-09-28
7c    none
9a    10 days     10       0    10  2026-06-01  2026-06-10
9b    10 days     10       0    10  2026-06-01  2026-06-10
TR-2  none
Counts of CR-7: CR-7, 7b, 7c.
Counts of CR-9: 9a, 9b.

DAYS IN CUSTODY
From        To          Days  Held on  Outcome
2026-02-26  2026-02-28     3  TR-2     not credited: no sentence in this case
2026-03-01  2026-05-31    92  CR-7     credited

EXPLAINED GAPS
None.

EXCLUDED DATES
None.

LOCAL RULES
Any part of a date in custody counts as a day. A transfer date is one day.
A day is credited to one case only, even if sentences are concurrent.
Cases are credited in order, from the first to the last.
Sentences begin on the hearing date, so it earns no credit.
