CREDIT FOR DAYS SERVED
Defendant:  Pat Doe
Hearing:    2025-03-02
In custody: 60 days (60 credited, 0 not credited)
Final date: 2025-03-02

FOR THE JUDGE
None.

SENTENCES
Case  Sentence  Days  Credit  Left  Begins       Ends
A     10 days     10      10     0  time served  2025-03-02
B     40 days     40      40     0  time served  2025-03-02
7a    10 days     10      10     0  time served  2025-03-02
7b    10 days     10      10     0  time served  2025-03-02
Counts of CR-7: 7a, 7b.

DAYS IN CUSTODY
From        To          Days  Held on  Outcome
2025-01-01  2025-01-10    10  A        not credited: other days cover the whole term
                              7a       credited
                              7b       credited
2025-01-11  2025-02-09    30  B        credited
                              7a       not credited: other days cover the whole term
2025-02-10  2025-02-19    10  A        not credited: other days cover the whole term
                              B        credited
                              7b       not credited: other days cover the whole term
2025-02-20  2025-03-01    10  A        credited
                              B        not credited: other days cover the whole term
                              7b       not credited: other days cover the whole term

EXPLAINED GAPS
None.

EXCLUDED DATES
None.

LOCAL RULES
Any part of a date in custody counts as a day. A transfer date is one day.
A day is credited to one case only, even if sentences are concurrent.
Cases are credited in order, from the first to the last.
Sentences begin on the hearing date, so it earns no credit.
