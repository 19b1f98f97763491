CREDIT FOR DAYS SERVED
Defendant:  Pat Doe
Hearing:    2026-05-21
In custody: 21 days (20 credited, 1 not credited)
Final date: 2026-07-09

FOR THE JUDGE
Crediting the cases in the opposite order would end custody sooner, on 2026-07-05.

SENTENCES
Case  Sentence  Days  Credit  Left  Begins       Ends
X     none
Y     none
A     10 days     10      10     0  time served  2026-05-21
B     60 days     60      10    50  2026-05-21   2026-07-09

DAYS IN CUSTODY
From        To          Days  Held on  Outcome
2026-05-01  2026-05-04     4  X        not credited: no sentence in this case
                              X        carried to A
                              X        not carried to B: already counted toward A
2026-05-05  2026-05-14    10  X        not credited: no sentence in this case
                              X        not carried to A: other days cover the whole term
                              X        carried to B
2026-05-15  2026-05-20     6  Y        not credited: no sentence in this case
                              Y        carried to A
2026-05-21  2026-05-21     1  Y        not credited: no sentence in this case

EXPLAINED GAPS
None.

EXCLUDED DATES
None.

LOCAL RULES
Any part of a date in custody counts as a day. A transfer date is one day.
A day is credited to one case only, even if sentences are concurrent.
Cases are credited in order, from the first to the last.
Sentences begin on the hearing date, so it earns no credit.
