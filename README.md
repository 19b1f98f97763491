# Credit for Days Served

Before a sentencing hearing, a clerk has to work out how many days the defendant has already served, and
which sentences those days count toward. This program does that under a court's own rules. The clerk writes
a *docket*, which lists the cases, their sentences and the stays in jail. The program prints a *worksheet*,
which gives each case's credit and end date, and says why any day wasn't credited. It also flags what the
judge should look at, such as a gap in custody that nothing explains. **Its end dates ignore good time,
parole, and suspended and life terms.**

It's a command, and also [a library](#the-library) for other Stet programs. The rules for counting and
sharing days are [proved](#whats-proved) for every docket, so that no day counts twice along consecutive
sentences, for instance. That no other way of sharing the days would give [better totals](#the-best-totals)
is [only tested](#whats-only-tested), and so is the printing.

## Making a worksheet
Pat Doe was held on two cases for 25 days in May. On June 1 the judge imposes 10 days on the first, and then
60 days on the second. To get the worksheet, run this in the project's folder:

```sh
stet build
tmp/main - <<'END'
{
  "defendant": "Pat Doe",
  "hearing": "2026-06-01",
  "cases": [
    {"number": "CR-1", "sentence": {"term": {"days": 10}}},
    {"number": "CR-2", "sentence": {"term": {"days": 60}, "consecutive_to": ["CR-1"]}}
  ],
  "custody": [
    {"jail": "County", "from": "2026-05-01", "to": "2026-05-25", "held_on": ["CR-1", "CR-2"]}
  ]
}
END
```

The first line builds the program, and is needed only once. The rest prints this:

```text
CREDIT FOR DAYS SERVED
Defendant:  Pat Doe
Hearing:    2026-06-01
In custody: 25 days (25 credited, 0 not credited)
Final date: 2026-07-15

FOR THE JUDGE
Unexplained gap in custody: 2026-05-26 to 2026-05-31 (6 days).

SENTENCES
Case  Sentence            Days  Credit  Left  Begins       Ends
CR-1  10 days               10      10     0  time served  2026-06-01
CR-2  60 days after CR-1    60      15    45  2026-06-01   2026-07-15

DAYS IN CUSTODY
From        To          Days  Held on  Outcome
2026-05-01  2026-05-10    10  CR-1     credited
                              CR-2     not credited: already counted toward CR-1
2026-05-11  2026-05-25    15  CR-1     not credited: other days cover the whole term
                              CR-2     credited

EXPLAINED GAPS
None.

EXCLUDED DATES
None.

LOCAL RULES
Any part of a date in custody counts as a day. A transfer date is one day.
Concurrent sentences can share a day. Consecutive sentences can't.
Cases are credited in order, from the first to the last.
Sentences begin on the hearing date, so it earns no credit.
```

The first 10 days cover CR-1. They can't count again toward CR-2, which follows it, so CR-2 gets the other
15 and has 45 left to serve. Nothing in the docket says where Pat was after May 25, so the judge is told, in
case a stay is missing.

The `-` has the program read the docket from standard input. Usually you'll save the docket in a file and
give its name instead. For example, `tmp/main examples/rivera.json` reads [a fuller
docket](examples/rivera.json), and prints [its worksheet](examples/rivera.txt).

With `--json`, the worksheet is printed as JSON. There, each date has one outcome for each case, in the
order of `cases`, and an outcome names another case by its position in that list, from 0.

The program exits with 1 if [the docket is refused](#why-a-docket-is-refused), with 2 if the file can't be
read or an option is wrong, and with 3 if output was lost.

## The docket
A docket is written in JSON, and has these fields.

| Field | What to enter |
|-|-|
| `defendant`, `hearing` | A name, and the date of sentencing. |
| `cases` | Each case's `number`, and any `count_of`, `offense_date` and `sentence`, in the order imposed. Give each count its own entry, with its case's name in `count_of`. A sentence has a `term` of `years`, `months` and `days`. It runs together with the others, unless it's `consecutive_to` cases above it. Its `carry_from` lists any other cases, above or below, whose spare days the judge orders carried to it. |
| `custody` | Each stay's `jail`, `from`, `to` and `held_on`. Write `2026-03-01` or `2026-03-01 14:30`. Leave out `to` if the defendant is still held. Stays may overlap, and be in any order. If a hold begins or ends partway through a stay, enter an overlapping stay for it, since each `to` is read as a release. |
| `explained_gaps` | Optional. `from`, `to` and `reason` for time out of custody, such as on bond. |
| `excluded` | Optional. The same, for dates that earn no credit, such as those spent on an older sentence. |
| `rules` | Optional. The court's [local rules](#local-rules). |

Each `to` is a release, even if the same jail books the defendant on the next date. **Under `overnight`,
that costs a day:** a stay that ends on May 10 and another that begins on May 11 lose May 10. So enter
unbroken time in one jail as one stay. Enter a transfer across midnight with no time between its stays:
if one jail's release is at 23:30 on May 10, and the next one's booking is at 00:30, begin the second stay
at `2026-05-10 23:30`.

Months and years are measured from where the sentence would begin with no credit, never from the booking.
Someone who's held for all of February 2026, and given a month on March 1, has 28 days of credit against
a term of 31, and three days left to serve.

## Local rules
The docket's `rules` can set any of these. The first choice of each is the default.

| Rule | Choices |
|-|-|
| `partial_days` | `"any_part"` of a date counts as a day. `"overnight"` counts it if the defendant was still held when it ended. `{"minimum_hours": 8}` counts it with that many hours in custody, and needs times on every stay. A date with a release from one jail and a booking into another is never dropped as partial. |
| `shared_credit` | `"each_concurrent"` sentence gets a day that was held on several cases, or just `"one_case"` does, whose counts can share it. |
| `credit_order` | Cases take their days `"first_to_last"` or `"last_to_first"`. A case trades a shared day for another if that lets the next case have it. |
| `credit_hearing_day` | With `false`, sentences begin on the hearing date. With `true`, it can earn credit, and they begin the day after. |
| `spare_days` | A sentence carries spare days `"by_order"` alone, from its `carry_from`. With `"along_chain"`, it also carries from every sentence that it follows or that follows it, directly or not. |

## Why a docket is refused
A docket that's refused gets no worksheet, but a message that says what to correct. Entries are numbered
from 0, so `custody[2]` is the third stay.

It's refused as it's being read if it isn't JSON, lacks a field that it needs, or has one that's unknown, such
as a misspelled rule. The same goes for a value that makes no sense, such as a date that doesn't exist, a blank
name, a term of no days, a stay on no case, a period that ends before it begins, or `minimum_hours` over 24.

Once it's been read, it's refused for each of these, and for nothing else:
- A case is listed twice, or has an offense date after the hearing.
- A sentence follows anything but a sentence above it, carries from anything but another case, or would
  reach the end of 9999 with no credit.
- A stay names an unknown case, ends before it begins, has a date after the hearing, is booked beyond the
  limit of 100 years, or lacks times that the rules need.
- An excluded period begins beyond the limit of 100 years.

That limit goes by the years' numbers: the hearing's year less the year of the `from` can't be over 100. For a
hearing in 2026, all of 1926 is accepted and all of 1925 is refused. Explained gaps have no such limit.

The limit catches 0026 for 2026, but **a nearer slip, such as 2016, isn't refused**. A stay is flagged if it
reaches back before a case's `offense_date`, so enter that where it's known. An excluded period with such a
slip, or with a `to` that's too late, can cost credit with no flag, so check its dates on the worksheet.

## Counts of one case
Entries with the same `count_of`, such as `"CR-7"`, are counts of one case. So is an entry with no
`count_of` whose number is that name, though there needn't be one. Names match exactly, and can't be blank.

Even under `one_case`, a date that one count gets is still open to the others, as an own day or a carried
one, up to each one's term. A count must still be held on that date, or be offered it. **Counts never
share a day if one is consecutive to the other,** directly or not.

In every other way a count is treated as a case, here and below. `held_on`, `consecutive_to` and
`carry_from` name it by its own number, and it takes its turn and trades by its own place in the credit
order. If several counts have a date that another case loses, the reason names one of them.

Whatever the rules, the SENTENCES table is followed by a line for each name that's given as a `count_of`,
such as `Counts of CR-7: 7a, 7b.` It lists all of that case's counts, sentenced or not, in the order of
`cases`. The lines go in the order of their first counts, and aren't in the JSON.

## Carrying spare days
1. Each case takes its own days first, as if nothing were carried. A carried day never displaces one.
2. A date is spare on a case if it was held on that case, isn't credited to it, and the case has no
   sentence or its own days cover its term. A date that can earn no credit is never spare.
3. A sentence is offered each date that it wasn't held on and that's spare on a case it carries from. If
   there are several, the first in `cases` is named. Offers aren't passed on.
4. Sentences take offered days up to their terms, in the credit order, earliest first, sharing and
   trading them like other days. `shared_credit` and chains apply between own and carried days too.
5. Nothing from before a case's `offense_date` is carried to it. Its own days aren't affected.

Carried days count wherever credit does. Each offer adds a row after that date's usual rows, with its
source under "Held on", and says the first of these that's true:

| On the page | The receiver's outcome in the JSON |
|-|-|
| carried to B | `{"carried_from":0}` |
| not carried to B: before its offense on 2026-02-01 | `{"not_carried":{"from":0,"reason":"before_offense"}}` |
| not carried to B: other days cover the whole term | The same, with `"term_covered"` |
| not carried to B: already counted toward C | The same, with `{"credited_to":2}` |

## The best totals
The best totals give the first sentence in the credit order as many days as the rules allow, then the second
as many as it can have without lowering the first's total, and so on. Own days are settled first, and then
carried ones. Neither credit order is sure to give the earliest possible release.

A docket of up to eight sentences and eight stays always gets the best totals, within seconds, however long
its terms and stays. A larger one gets them too, or else the judge is told:

    Trading days between cases might give more credit.

That line means that the search reached its limit before it could make sure. It can appear only with chains
that branch, or with counts under `one_case`, and never if every term is covered.

## Flags for the judge
The worksheet lists these in order, with one line for an unbroken run of dates. The JSON and the library's
`Worksheet` give each case by its position. The JSON always has each field but the last.

| Flag | Field | What it holds |
|-|-|-|
| Unexplained gaps | `unexplained_gaps` | Each run's `from` and `to`, in date order. |
| Custody during an explained gap | `overlaps` | The same. |
| Spare days | `unused_days` | The same. |
| Trading might give more credit | `may_miss_credit` | `true` or `false`. |
| Custody before an offense | `held_before_offense` | Each run's `case`, `from` and `to`, by case and then by date. |
| A count on no stay | `counts_on_no_stay` | The counts, in the order of `cases`. |
| The opposite credit order would end custody sooner | `sooner_in_opposite_order` | That order's final date, if it's earlier. |

A date between the first booking and the hearing is an unexplained gap if no stay, explained gap or excluded
period covers it. That includes the time after the last release.

A spare date is flagged if no case got it, while some sentence still has days left and no offense date
after it. All such dates are flagged, even if they're more than the days left.

A date is an overlap if a stay and an explained gap both cover it, as when a `to` was forgotten. A stay
with no `to` runs through the hearing date. The docket can't show which entry is wrong, so **the stay
still earns its credit**, and someone has to check it. Times of day, local rules and excluded periods
neither raise this flag nor silence it.

Bonding out and coming back are ordinary. A stay and a gap don't overlap on a date that's both the stay's
release and the gap's first date, or both its booking and the gap's last. Another stay or gap can still
make that date an overlap.

Every date that a case was held on before its `offense_date` is flagged, whether or not the case is sentenced
or the date earns credit. Either date may be the wrong one, so **the stay still earns its credit**.

A sentenced count is flagged if no stay names it, and some stay names another count of its case, whatever
the local rules. The flag gives it no days. **A count that's missing from only some stays isn't caught.**

## The library
Add it to a Stet project with `stet add DIR court/credit`, where DIR is this folder. credit.stet has all
that a caller can use, and none of it does input or output. Build a `Docket` or read one, and pass it to
`credit.prepare` for the worksheet as data, or to `credit.text` for the printed page.

```stet
import court/credit { Docket }

pub fn credits(source: [u8]) -> List<Text> {
  sheet = credit.prepare(Docket.read(source))
  sheet.cases.map(line => "{line.number}: {line.credit} days")
}
```

## What's proved
Stet's prover has shown that each statement here holds for every docket that gets an answer, and not just
for examples. The proofs are about `prepare`, from a `Docket` that's been read to the `Worksheet` that it
returns. They rely on Stet's calendar, and on its way of comparing jails' names. **They don't show that the
totals are [the best](#the-best-totals).** That's only tested.

Refusing a docket:
- Once it's been read, a docket is refused for each of [the reasons listed above](#why-a-docket-is-refused),
  and for nothing else.

Counting days:
- Each date from the first booking to the hearing appears once, however many jails it was spent in,
  and no other date does. None is beyond the limit of 100 years.
- Each day held on a case is credited to it or has a reason, and the reason is true.
- A date is dropped as a partial day only if the court's rule drops it, and such a date is never
  credited. The date of a transfer, or one in the middle of a stay, is never dropped that way.
- A case's credit is its own days, each of which was held on it, plus the days carried to it. That's never
  more than its term. None of those days is excluded, and all are before the date on which sentences begin.

Sharing days:
- No day is credited to two sentences along a chain of consecutive ones, carried or not.
- Under `one_case`, no day is credited to two entries unless they're counts of one case. So with no
  `count_of`, a day goes to one entry at most.
- A date that one count has stays open to its case's other counts, unless one follows the other. Counts
  that were held on different dates can still compete for the days that another case can give up.
- If a case's own days are short of its term, it has every day held on it that could earn credit, except
  those that went to a case ahead of it in the credit order that can't share them. The reason names that case.
- A trade lowers no case's total.

Carrying spare days:
- A day is carried only if it was offered, and never from before the offense. Every offer is listed under
  its first source, and one that isn't carried has the first reason that's true.
- A sentence with days left gets every day that it's offered from its offense date on, unless a case that
  can't share the day has it. That case has it as an own day, or is ahead in the credit order.
- Carrying never changes a case's own days, and never makes a sentence end later.

The sentences' dates:
- A term's months and years go by the calendar, from where it would begin with no credit. They come to
  28 to 31 days a month, and 365 or 366 a year.
- A sentence begins when the last of those that it follows has ended, or else with the first sentences.
  No date is served on two sentences along a chain.
- A sentence runs for its term less its credit. It has no Begins date exactly if credit covers the term.
- `final_date` is the latest end date.
- Adding, removing or changing an explained gap never changes a case's credit or its dates.

Flags for the judge:
- A date between the first booking and the hearing is flagged as a gap exactly if no stay,
  explanation or exclusion covers it.
- A date is flagged as an overlap, or as spare, exactly if [the rules above](#flags-for-the-judge) say so.
  No date between an explained gap's first and last is credited without a flag.
- Each run of such dates is flagged once, at its full length and in date order.
- A date is flagged as before a case's offense exactly if a stay on that case covers it, and it's before the
  `offense_date`. Each run is flagged once, at its full length, by case and then by date. No case is credited
  with a day from before its offense without that flag.
- A count is flagged as on no stay exactly if the rules above say so, once and in the order of `cases`.
- The line about trading never appears if every term is covered.
- If the opposite order is flagged, the date that's given is earlier than `final_date`.

## What's only tested
These are checked on examples, and on dockets that are drawn at random, so a rare docket could still go wrong.
- Tests check how a docket is read, which entry a refusal names, how jails' names match, and the exit codes.
- Drawn dockets are printed as text and as JSON, and read back. Their rows, counts, dates and flags are
  compared with the worksheet. Each date from the first booking up to the hearing has to be on the page, and
  the lists of counts have to match the docket. The example at the top of this page is run as it's shown.
- A worksheet without the line about trading has the best totals. They're compared with a full search, in
  both orders, on drawn inputs of up to eight entries and a few days, with chains, counts or both. Dockets
  with longer stays are built from a known answer, with own days or carried ones.
- Small dockets never get that line, and nor do those without counts or branching chains. Dockets of eight
  sentences and eight stays are timed with a century in custody.
- Tests check which of its own or offered days a case takes, and that the exact search moves none unless a
  total improves.
- `count_of` changes nothing but its own flag and list under `each_concurrent`, or if no case has two counts.
- The opposite order is flagged whenever it ends custody sooner, and with that order's final date.
- The flags for custody before an offense and for a count on no stay change no credit or date.
- No docket causes a panic or an endless search. Two conditions that should always hold are checked on every
  run: credit never pushes a sentence off the calendar, and the days that the exact search chooses keep the
  rules of credit.

## Finding your way in the code
Start at `prepare` in src/worksheet.stet. Its claims follow [What's proved](#whats-proved), heading by heading,
and its body takes a docket through these modules of src/. [NOTES.md](NOTES.md) has the rules that any change
has to keep.

| Job | Modules |
|-|-|
| Reading and checking a docket | `docket` and `stamp` |
| Working out the days, the terms and who can't share a day | `custody`, `schedule` and `chains`, which `eligibility` puts together |
| Assigning own days, and then carried ones | `carrying` runs `assignment` for each, and a `ledger` records the result |
| Trading days, which decides most dates | `trades`, which tries its moves in a `trial`, on `piles` of like days |
| Finding any totals that the trades missed | `best` and `integer_program` |
| Making the worksheet's lines | `day_lines` and `case_lines` |
| Flagging things for the judge | `slips` and `missed_credit`, which share `date_runs` |
| Stating and proving the rules | `promises`, and the files in src/proofs/ |
| Printing, and the command | `report` and `main` |

A module's tests are beside it, in a .tests file. golden/ has dockets with the output that's expected of them,
and test/ has scripts that run the built program. To check a change, run `stet prove --thorough`, and then
`stet test --thorough --scripts`.
