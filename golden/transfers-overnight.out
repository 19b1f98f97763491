CREDIT FOR DAYS SERVED
Defendant:  Pat Doe
Hearing:    2026-06-01
In custody: 32 days (30 credited, 2 not credited)
Final date: 2026-07-30

FOR THE JUDGE
None.

SENTENCES
Case  Sentence  Days  Credit  Left  Begins      Ends
A     90 days     90      30    60  2026-06-01  2026-07-30

DAYS IN CUSTODY
From        To          Days  Held on  Outcome
2026-05-01  2026-05-19    19  A        credited
2026-05-20  2026-05-20     1  A        not credited: partial day under the local rule
2026-05-21  2026-05-31    11  A        credited
2026-06-01  2026-06-01     1  A        not credited: sentences begin on the hearing date

EXPLAINED GAPS
None.

EXCLUDED DATES
None.

LOCAL RULES
A date counts if the defendant was still held when it ended. A transfer date is one day.
Concurrent sentences can share a day. Consecutive sentences can't.
Cases are credited in order, from the first to the last.
Sentences begin on the hearing date, so it earns no credit.
