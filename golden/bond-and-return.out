CREDIT FOR DAYS SERVED
Defendant:  Pat Doe
Hearing:    2026-06-01
In custody: 35 days (32 credited, 3 not credited)
Final date: 2026-07-28

FOR THE JUDGE
None.

SENTENCES
Case  Sentence  Days  Credit  Left  Begins      Ends
A     90 days     90      32    58  2026-06-01  2026-07-28

DAYS IN CUSTODY
From        To          Days  Held on  Outcome
2026-02-02  2026-02-23    22  A        credited
2026-05-20  2026-05-24     5  A        credited
2026-05-25  2026-05-26     2  A        not credited: excluded (older sentence)
2026-05-27  2026-05-31     5  A        credited
2026-06-01  2026-06-01     1  A        not credited: sentences begin on the hearing date

EXPLAINED GAPS
2026-02-23 to 2026-05-20 (87 days): on bond

EXCLUDED DATES
2026-05-25 to 2026-05-26 (2 days): older sentence

LOCAL RULES
Any part of a date in custody counts as a day. A transfer date is one day.
Concurrent sentences can share a day. Consecutive sentences can't.
Cases are credited in order, from the first to the last.
Sentences begin on the hearing date, so it earns no credit.
