CREDIT FOR DAYS SERVED
Defendant:  Pat Doe
Hearing:    2026-06-01
In custody: 13 days (13 credited, 0 not credited)
Final date: 2026-08-29

FOR THE JUDGE
Unexplained gap in custody: 2026-05-21 to 2026-05-31 (11 days).
Custody overlaps an explained gap: 2026-05-05 to 2026-05-12 (8 days).
Custody overlaps an explained gap: 2026-05-18 to 2026-05-18 (1 day).
Crediting the cases in the opposite order would end custody sooner, on 2026-08-16.

SENTENCES
Case  Sentence  Days  Credit  Left  Begins      Ends
A     30 days     30      13    17  2026-06-01  2026-06-17
B     90 days     90       0    90  2026-06-01  2026-08-29

DAYS IN CUSTODY
From        To          Days  Held on  Outcome
2026-05-01  2026-05-12    12  A        credited
                              B        not credited: already counted toward A
2026-05-18  2026-05-18     1  A        credited
                              B        not credited: already counted toward A

EXPLAINED GAPS
2026-05-09 to 2026-05-20 (12 days): on bond
2026-05-05 to 2026-05-10 (6 days): in treatment

EXCLUDED DATES
None.

LOCAL RULES
Any part of a date in custody counts as a day. A transfer date is one day.
A day is credited to one case only, even if sentences are concurrent.
Cases are credited in order, from the first to the last.
Sentences begin on the hearing date, so it earns no credit.
