CREDIT FOR DAYS SERVED
Defendant:  Alex Rivera
Hearing:    2026-06-01
In custody: 74 days (70 credited, 4 not credited)
Final date: 2026-10-22

FOR THE JUDGE
Unexplained gap in custody: 2026-04-23 to 2026-05-03 (11 days).
Spare days that an order could carry over: 2026-04-20 to 2026-04-22 (3 days).

SENTENCES
Case    Sentence               Days  Credit  Left  Begins       Ends
CR-101  30 days                  30      30     0  time served  2026-06-01
CR-102  6 months after CR-101   184      40   144  2026-06-01   2026-10-22
CR-103  90 days                  90      28    62  2026-06-01   2026-08-01
TR-7    none

DAYS IN CUSTODY
From        To          Days  Held on  Outcome
2026-02-02  2026-02-04     3  CR-101   credited
2026-02-05  2026-03-03    27  CR-101   credited
                              CR-102   not credited: already counted toward CR-101
2026-03-04  2026-03-15    12  CR-101   not credited: other days cover the whole term
                              CR-102   credited
2026-04-20  2026-04-22     3  TR-7     not credited: no sentence in this case
2026-05-04  2026-05-31    28  CR-102   credited
                              CR-103   credited
2026-06-01  2026-06-01     1  CR-102   not credited: sentences begin on the hearing date
                              CR-103   not credited: sentences begin on the hearing date

EXPLAINED GAPS
2026-03-16 to 2026-04-19 (35 days): released on bond

EXCLUDED DATES
None.

LOCAL RULES
Any part of a date in custody counts as a day. A transfer date is one day.
Concurrent sentences can share a day. Consecutive sentences can't.
Cases are credited in order, from the first to the last.
Sentences begin on the hearing date, so it earns no credit.
