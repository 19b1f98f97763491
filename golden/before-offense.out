CREDIT FOR DAYS SERVED
Defendant:  Pat Doe
Hearing:    2025-01-31
In custody: 397 days (365 credited, 32 not credited)
Final date: 2025-01-31

FOR THE JUDGE
Held on A before its offense: 2024-01-01 to 2024-12-30 (365 days).

SENTENCES
Case  Sentence  Days  Credit  Left  Begins       Ends
A     365 days   365     365     0  time served  2025-01-31

DAYS IN CUSTODY
From        To          Days  Held on  Outcome
2024-01-01  2024-12-30   365  A        credited
2024-12-31  2025-01-30    31  A        not credited: other days cover the whole term
2025-01-31  2025-01-31     1  A        not credited: sentences begin on the hearing date

EXPLAINED GAPS
None.

EXCLUDED DATES
None.

LOCAL RULES
Any part of a date in custody counts as a day. A transfer date is one day.
Concurrent sentences can share a day. Consecutive sentences can't.
Cases are credited in order, from the first to the last.
Sentences begin on the hearing date, so it earns no credit.
