CREDIT FOR DAYS SERVED
Defendant:  Pat Doe
Hearing:    2026-06-01
In custody: 148 days (107 credited, 41 not credited)
Final date: 2026-08-15

FOR THE JUDGE
Spare days that an order could carry over: 2026-04-01 to 2026-04-02 (2 days).

SENTENCES
Case  Sentence  Days  Credit  Left  Begins      Ends
A     none
B     6 months   183     107    76  2026-06-01  2026-08-15
C     90 days     90      59    31  2026-06-01  2026-07-01
TR-7  none

DAYS IN CUSTODY
From        To          Days  Held on  Outcome
2026-01-05  2026-01-31    27  A        not credited: no sentence in this case
                              A        not carried to B: before its offense on 2026-02-01
2026-02-01  2026-02-28    28  A        not credited: no sentence in this case
                              A        carried to B
2026-03-01  2026-03-10    10  A        not credited: no sentence in this case
2026-03-11  2026-03-30    20  A        not credited: no sentence in this case
                              A        carried to B
2026-03-31  2026-03-31     1  A        not credited: no sentence in this case
2026-04-01  2026-04-02     2  TR-7     not credited: no sentence in this case
2026-04-03  2026-04-03     1  B        credited
                              C        credited
                              TR-7     not credited: no sentence in this case
2026-04-04  2026-05-31    58  B        credited
                              C        credited
2026-06-01  2026-06-01     1  B        not credited: sentences begin on the hearing date
                              C        not credited: sentences begin on the hearing date

EXPLAINED GAPS
None.

EXCLUDED DATES
2026-03-01 to 2026-03-10 (10 days): older sentence

LOCAL RULES
A date counts if the defendant was still held when it ended. A transfer date is one day.
Concurrent sentences can share a day. Consecutive sentences can't.
Cases are credited in order, from the first to the last.
Sentences begin on the hearing date, so it earns no credit.
