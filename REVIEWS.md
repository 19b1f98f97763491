# Reviews
The owner has answered questions 1 to 12 below, which describe the program as it was. The days that were lost
in 1, 2 and 12 are now given, the slips in 3 and 5 are flagged, and the one in 10 is refused. README.md has
advice for 11. On the others, the program's behavior stands.

## 2027-01-08, at f540d55
**No bug found.** Several gaps that README.md or NOTES.md names can hurt a defendant, and are listed below.

### What was tried
- 200,000 drawn dockets of 3 to 6 entries and up to 7 days, mixing counts, chains, carrying, offense dates
  and both orders, against an independent full search. Own and carried totals matched on all but two, which
  lost a day to gap 1 or 2. On a tenth of them the flag for the opposite order was checked, and was right.
- 30,000 dockets whose counts are always held together, against the same docket with one entry for each
  case. All matched. Also some 300,000 built from a known answer, which showed the size of gaps 1 and 2.
- Odd dates, times, terms and rules, repeated fields, blank names, control characters, and the years 0000
  and 9999. A file cut short, a link, a folder, a full disk, and the program's own JSON as its input.
- The given cases, and a caller in another project. A hundred counts took up to 3 s, and 300 up to 16 s.

### For the owner to decide
In these examples the rule is `one_case` (but for gap 2), and 7a and 7b are counts of CR-7. Stays follow
each other from 2025-01-01, and the hearing is the day after the last. Except in gap 2, FOR THE JUDGE says
"None."

1. **With counts, a missed trade can add weeks in custody. Must the search be exact, or warn the judge?**
   You accepted a limited search where chains branch. NOTES.md extends that to counts, though their ticket
   says that each "trades as before", and `one_case` used to be exact.
   - Input: A, 7a, 7b, B and C, all concurrent. B is 60 days, and the others 90. The stays are 60 days on
     A, 7a, 7b and C; 30 on A, 7b and B; 90 on A, 7a, B and C; 60 on 7b, B and C; and 90 on A, 7a, 7b and C.
   - Best answer: all are time served on 2025-11-27. A takes the first two stays, C the third and B the
     fourth, and 7a and 7b share the fifth.
   - The program gives C 46 days, so custody ends on 2026-01-09, with 44 days to serve.
   - Of dockets built so that the days just cover every term, 81 of 10,000 with 2 to 4 cases fell short,
     and 116 of 219 with 3 to 10 cases. These are hard on purpose, and some do get the flag for the opposite
     order. None fell short where each case's counts were listed together and held on the same dates.
2. **Where chains branch, misses grow quickly with the number of sentences. Is that still acceptable?**
   NOTES.md's example loses 15 days, as it says. Of 5,000 dockets built in the same way, 19 fell short with
   five sentences, by up to 39 days. With eight sentences 690 did, by up to 110 days.
3. **Should a count that's left out of `held_on` be flagged?** Entries CR-7 and 7b are 120 days each, and a
   stay of 92 days is held on `CR-7`. That names the entry and not the whole case, so 7b gets nothing, has no
   row under DAYS IN CUSTODY, and ends 92 days later. The ticket asks for this, but it's an easy slip. So is
   a stray space in `count_of`, which costs the same 92 days and prints a second "Counts of" line.
4. **Should counts move onto the same days, to free days that the judge ordered carried?** 7a, 7b and B are
   30 days each, and B carries from 7a. The stays are 30 days on 7a, and 30 on 7a and 7b. 7a keeps the first
   and 7b the second, so B gets nothing. If the counts shared the second, B would be time served. The rule
   that carrying never changes a case's own days forbids that.
5. **Should credit from before a case's own offense be flagged?** A is 365 days, with an offense on
   2024-12-31 and a stay of 30 days. With the booking mistyped as 2024-01-01, 335 days left become time
   served. README.md warns that a near slip isn't caught, but here the docket has enough to show it.
6. **Should consecutive counts share a day?** This is NOTES.md's open question. With 7b after 7a, 120 days
   each and 92 days held on both, 7b gets nothing. That agrees with SPEC.md, and I'd keep it.
7. **Should LOCAL RULES mention counts?** It prints "A day is credited to one case only" on a page where two
   rows under "Case" have the same day. The ticket's cases require those words.

## 2027-01-08, second review, at 137241f
**No bug found.** This one looked where the first didn't. Questions 1 to 7 still stand, and five more are below.

### What was tried
- 20,000 drawn dockets with times of day, all three partial-day rules, transfers, gaps, exclusions, and terms
  in months from month ends and leap days, against an independent model. Creditable dates, gaps, overlaps,
  terms, Begins and Ends dates and the page's day counts all matched. Reordering or repeating stays and the
  names in lists changed nothing, and nor did adding an idle count.
- The tickets' promises to keep earlier answers, on 20,000 dockets each, against builds of 014d705 (before
  counts) and b67e82e (before carrying). The output was the same, apart from the new flag for spare days.
- 10,000 dockets of up to nine cases and twenty stays of up to 90 days, on one chain or under `one_case`
  without counts, in both orders, with own or carried days. Every total was the best possible.
- Some 66,000 dockets under `one_case`, with and without their `count_of`. Entering it never made custody end
  later without a flag, and never gave totals that are worse by the credit order.
- Speed, on 3,200 dockets of up to 36 entries, 150 stays and four years, and by a search for slow ones. The
  slowest took about 2 s.
- A byte-order mark with CRLF, UTF-16, Latin-1, the same docket twice in a file, deep nesting and huge terms.
  From another project, 300 dockets and their worksheets were written as JSON and read back unchanged.

### For the owner to decide
The program follows the written rules in each of these, and FOR THE JUDGE says "None." Where no dates are given,
stays follow each other from 2025-01-01, the hearing is the day after the last, and sentences are concurrent.

8. **Should the judge be told when an order that's neither of the two would end custody sooner?** Under
   `one_case`, A, B and C are 90, 365 and 90 days, and a stay of 90 days is held on all three. Neither credit
   order gives B a day, so custody ends on 2026-03-31. With the days on B it would end 90 days sooner. The
   flag for the opposite order exists to catch this, but misses a long sentence in the middle of the list.
9. **Should spare days be flagged even if a concurrent sentence got them?** Under the default rules, A is 60
   days, B is 365, X is dismissed, and a stay of 60 days is held on A and X. An order carrying X to B would
   move the final date from 2026-03-01 to 2025-12-31. The ticket flags only dates that no case got, so the
   judge isn't told.
10. **Should an excluded period with a mistyped year be refused, as a booking is?** A is 180 days, the stay
    runs from 2026-02-01 to the hearing on 2026-06-01, and 2026-05-01 to 2026-05-10 is excluded. With its start
    typed as 0026-05-01, the credit falls from 110 days to 21, and custody ends 89 days later. The rows do say
    "excluded". You ruled out a limit for these periods, but this slip is the one that hurts the defendant.
11. **Should a transfer that crosses midnight cost a day?** Under `overnight`, City releases the defendant on
    2026-05-10 at 23:30, and County books them at 00:30. May 10 is dropped as a partial day, though they were
    presumably in a van. README.md's remedy, entering one stay, speaks only of time in one jail.
12. **A trade that's found over days can be missed over months. Does that change your answer to 1 and 2?**
    The first review's full search used at most seven days, so its rate of misses says little about real
    terms. Of 100,000 such small dockets, 77 got worse totals when every stay and term was made 30 times as
    long. All had five or six entries.
    - Input: under `one_case`, A and B are 60 days, C is 30, and 7a and 7b, counts of CR-7, are 90 and 60.
      The stays are 60 days on B, 7a and 7b; 30 on all five; 30 on A, B and 7b; and 60 on A, C and 7a.
    - Best answer: 7b gets 30 days, and the others keep their totals. B takes the third stay and half of the
      first, and the counts share its other half. A takes the second and half of the fourth, and C the rest.
    - The program gives 7b one day. It finds the best answer if every number is divided by 30.
