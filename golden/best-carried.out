CREDIT FOR DAYS SERVED
Defendant:  Pat Doe
Hearing:    2026-05-31
In custody: 150 days (150 credited, 0 not credited)
Final date: 2026-05-31

FOR THE JUDGE
None.

SENTENCES
Case  Sentence  Days  Credit  Left  Begins       Ends
7a    60 days     60      60     0  time served  2026-05-31
B     30 days     30      30     0  time served  2026-05-31
9a    30 days     30      30     0  time served  2026-05-31
9b    30 days     30      30     0  time served  2026-05-31
7b    60 days     60      60     0  time served  2026-05-31
C     30 days     30      30     0  time served  2026-05-31
X1    none
X2    none
X3    none
X4    none
X5    none
Counts of CR-7: 7a, 7b.
Counts of CR-9: 9a, 9b.

DAYS IN CUSTODY
From        To          Days  Held on  Outcome
2026-01-01  2026-01-30    30  X1       not credited: no sentence in this case
                              X1       not carried to B: other days cover the whole term
                              X1       carried to 9a
                              X1       carried to 9b
2026-01-31  2026-03-01    30  X2       not credited: no sentence in this case
                              X2       not carried to 7a: other days cover the whole term
                              X2       carried to B
                              X2       not carried to 9b: other days cover the whole term
2026-03-02  2026-03-31    30  X3       not credited: no sentence in this case
                              X3       carried to 7a
                              X3       not carried to B: other days cover the whole term
                              X3       not carried to 9a: other days cover the whole term
                              X3       carried to 7b
2026-04-01  2026-04-30    30  X4       not credited: no sentence in this case
                              X4       not carried to B: other days cover the whole term
                              X4       not carried to 9a: other days cover the whole term
                              X4       not carried to 7b: other days cover the whole term
                              X4       carried to C
2026-05-01  2026-05-30    30  X5       not credited: no sentence in this case
                              X5       carried to 7a
                              X5       not carried to 9a: other days cover the whole term
                              X5       not carried to 9b: other days cover the whole term
                              X5       carried to 7b
                              X5       not carried to C: other days cover the whole term

EXPLAINED GAPS
None.

EXCLUDED DATES
None.

LOCAL RULES
Any part of a date in custody counts as a day. A transfer date is one day.
A day is credited to one case only, even if sentences are concurrent.
Cases are credited in order, from the first to the last.
Sentences begin on the hearing date, so it earns no credit.
