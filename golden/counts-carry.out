CREDIT FOR DAYS SERVED
Defendant:  Pat Doe
Hearing:    2026-06-01
In custody: 32 days (31 credited, 1 not credited)
Final date: 2026-07-10

FOR THE JUDGE
Count 7b is on no stay, though another count of CR-7 is.

SENTENCES
Case  Sentence  Days  Credit  Left  Begins      Ends
TR-2  none
7a    60 days     60      31    29  2026-06-01  2026-06-29
7b    60 days     60      20    40  2026-06-01  2026-07-10
7c    30 days     30      11    19  2026-06-01  2026-06-19
CR-9  15 days     15       0    15  2026-06-01  2026-06-15
Counts of CR-7: 7a, 7b, 7c.

DAYS IN CUSTODY
From        To          Days  Held on  Outcome
2026-05-01  2026-05-20    20  TR-2     not credited: no sentence in this case
                              TR-2     carried to 7a
                              TR-2     carried to 7b
                              TR-2     not carried to CR-9: already counted toward 7a
2026-05-21  2026-05-31    11  7a       credited
                              7c       credited
2026-06-01  2026-06-01     1  7a       not credited: sentences begin on the hearing date
                              7c       not credited: sentences begin on the hearing date

EXPLAINED GAPS
None.

EXCLUDED DATES
None.

LOCAL RULES
Any part of a date in custody counts as a day. A transfer date is one day.
A day is credited to one case only, even if sentences are concurrent.
Cases are credited in order, from the first to the last.
Sentences begin on the hearing date, so it earns no credit.
