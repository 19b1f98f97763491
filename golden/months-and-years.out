CREDIT FOR DAYS SERVED
Defendant:  Pat Doe
Hearing:    2028-01-31
In custody: 11 days (10 credited, 1 not credited)
Final date: 2029-03-23

FOR THE JUDGE
None.

SENTENCES
Case  Sentence                Days  Credit  Left  Begins      Ends
A     1 month                   29      10    19  2028-01-31  2028-02-18
B     1 year after A           365       0   365  2028-02-19  2029-02-17
C     1 year 2 months 3 days   428      10   418  2028-01-31  2029-03-23

DAYS IN CUSTODY
From        To          Days  Held on  Outcome
2028-01-21  2028-01-30    10  A        credited
                              B        not credited: already counted toward A
                              C        credited
2028-01-31  2028-01-31     1  A        not credited: sentences begin on the hearing date
                              B        not credited: sentences begin on the hearing date
                              C        not credited: sentences begin on the hearing date

EXPLAINED GAPS
None.

EXCLUDED DATES
None.

LOCAL RULES
Any part of a date in custody counts as a day. A transfer date is one day.
Concurrent sentences can share a day. Consecutive sentences can't.
Cases are credited in order, from the first to the last.
Sentences begin on the hearing date, so it earns no credit.
