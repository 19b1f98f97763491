# Reviews

## 2027-01-08, at f540d55
**No bug found.** Several gaps that README.md or NOTES.md names can hurt a defendant, and are listed below.

### What was tried
- 200,000 drawn dockets of 3 to 6 entries and up to 7 days, mixing counts, chains, carrying, offense dates
  and both orders, against an independent full search. Own and carried totals matched on all but two, which
  lost a day to gap 1 or 2. On a tenth of them the flag for the opposite order was checked, and was right.
- 30,000 dockets whose counts are always held together, against the same docket with one entry for each
  case. All matched. Also some 300,000 built from a known answer, which showed the size of gaps 1 and 2.
- Odd dates, times, terms and rules, repeated fields, blank names, control characters, and the years 0000
  and 9999. A file cut short, a link, a folder, a full disk, and the program's own JSON as its input.
- The given cases, and a caller in another project. A hundred counts took up to 3 s, and 300 up to 16 s.

### For the owner to decide
In these examples the rule is `one_case` (but for gap 2), and 7a and 7b are counts of CR-7. Stays follow
each other from 2025-01-01, and the hearing is the day after the last. Except in gap 2, FOR THE JUDGE says
"None."

1. **With counts, a missed trade can add weeks in custody. Must the search be exact, or warn the judge?**
   You accepted a limited search where chains branch. NOTES.md extends that to counts, though their ticket
   says that each "trades as before", and `one_case` used to be exact.
   - Input: A, 7a, 7b, B and C, all concurrent. B is 60 days, and the others 90. The stays are 60 days on
     A, 7a, 7b and C; 30 on A, 7b and B; 90 on A, 7a, B and C; 60 on 7b, B and C; and 90 on A, 7a, 7b and C.
   - Best answer: all are time served on 2025-11-27. A takes the first two stays, C the third and B the
     fourth, and 7a and 7b share the fifth.
   - The program gives C 46 days, so custody ends on 2026-01-09, with 44 days to serve.
   - Of dockets built so that the days just cover every term, 81 of 10,000 with 2 to 4 cases fell short,
     and 116 of 219 with 3 to 10 cases. These are hard on purpose, and some do get the flag for the opposite
     order. None fell short where each case's counts were listed together and held on the same dates.
2. **Where chains branch, misses grow quickly with the number of sentences. Is that still acceptable?**
   NOTES.md's example loses 15 days, as it says. Of 5,000 dockets built in the same way, 19 fell short with
   five sentences, by up to 39 days. With eight sentences 690 did, by up to 110 days.
3. **Should a count that's left out of `held_on` be flagged?** Entries CR-7 and 7b are 120 days each, and a
   stay of 92 days is held on `CR-7`. That names the entry and not the whole case, so 7b gets nothing, has no
   row under DAYS IN CUSTODY, and ends 92 days later. The ticket asks for this, but it's an easy slip. So is
   a stray space in `count_of`, which costs the same 92 days and prints a second "Counts of" line.
4. **Should counts move onto the same days, to free days that the judge ordered carried?** 7a, 7b and B are
   30 days each, and B carries from 7a. The stays are 30 days on 7a, and 30 on 7a and 7b. 7a keeps the first
   and 7b the second, so B gets nothing. If the counts shared the second, B would be time served. The rule
   that carrying never changes a case's own days forbids that.
5. **Should credit from before a case's own offense be flagged?** A is 365 days, with an offense on
   2024-12-31 and a stay of 30 days. With the booking mistyped as 2024-01-01, 335 days left become time
   served. README.md warns that a near slip isn't caught, but here the docket has enough to show it.
6. **Should consecutive counts share a day?** This is NOTES.md's open question. With 7b after 7a, 120 days
   each and 92 days held on both, 7b gets nothing. That agrees with SPEC.md, and I'd keep it.
7. **Should LOCAL RULES mention counts?** It prints "A day is credited to one case only" on a page where two
   rows under "Case" have the same day. The ticket's cases require those words.
