CREDIT FOR DAYS SERVED
Defendant:  Pat Doe
Hearing:    2026-06-01
In custody: 8 days (4 credited, 4 not credited)
Final date: 2026-06-26

FOR THE JUDGE
Unexplained gap in custody: 2026-05-04 to 2026-05-09 (6 days).
Unexplained gap in custody: 2026-05-12 to 2026-05-14 (3 days).
Unexplained gap in custody: 2026-05-16 to 2026-05-19 (4 days).
Unexplained gap in custody: 2026-05-21 to 2026-05-24 (4 days).
Unexplained gap in custody: 2026-05-26 to 2026-05-31 (6 days).

SENTENCES
Case  Sentence  Days  Credit  Left  Begins      Ends
A     30 days     30       4    26  2026-06-01  2026-06-26

DAYS IN CUSTODY
From        To          Days  Held on  Outcome
2026-05-01  2026-05-01     1  A        not credited: partial day under the local rule
2026-05-02  2026-05-02     1  A        credited
2026-05-03  2026-05-03     1  A        not credited: partial day under the local rule
2026-05-10  2026-05-11     2  A        credited
2026-05-15  2026-05-15     1  A        not credited: partial day under the local rule
2026-05-20  2026-05-20     1  A        credited
2026-05-25  2026-05-25     1  A        not credited: partial day under the local rule

EXPLAINED GAPS
None.

EXCLUDED DATES
None.

LOCAL RULES
A date counts if the defendant was held for at least 8 hours. A transfer date is one day.
Concurrent sentences can share a day. Consecutive sentences can't.
Cases are credited in order, from the first to the last.
Sentences begin on the hearing date, so it earns no credit.
