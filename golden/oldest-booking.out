CREDIT FOR DAYS SERVED
Defendant:  Pat Doe
Hearing:    2026-12-31
In custody: 2 days (2 credited, 0 not credited)
Final date: 2027-01-27

FOR THE JUDGE
Unexplained gap in custody: 1926-01-03 to 2026-12-30 (36,887 days).

SENTENCES
Case  Sentence  Days  Credit  Left  Begins      Ends
A     30 days     30       2    28  2026-12-31  2027-01-27

DAYS IN CUSTODY
From        To          Days  Held on  Outcome
1926-01-01  1926-01-02     2  A        credited

EXPLAINED GAPS
None.

EXCLUDED DATES
None.

LOCAL RULES
Any part of a date in custody counts as a day. A transfer date is one day.
Concurrent sentences can share a day. Consecutive sentences can't.
Cases are credited in order, from the first to the last.
Sentences begin on the hearing date, so it earns no credit.
