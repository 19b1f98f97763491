# Credit for Days Served

Assigns the days that a defendant has spent in custody to concurrent and consecutive sentences, under
a court's own rules. The worksheet gives each case's credit and end date, says why any day wasn't
credited, and flags unexplained gaps for the judge.

    stet build
    tmp/main examples/rivera.json           # prints examples/rivera.txt
    tmp/main --json examples/rivera.json

`-` reads standard input. It exits with 1 if the docket is refused, 2 if it can't be read or an option
is wrong, and 3 if output was lost. In the JSON, each date has one outcome for each case, in the order
of `cases`, and `credited_to` is a position in that list, from 0.

## The docket
Start from [examples/rivera.json](examples/rivera.json).

| Field | What to enter |
|-|-|
| `defendant`, `hearing` | A name, and the date of sentencing. |
| `cases` | Each case's `number` and any `sentence`, in the order imposed. A sentence has a `term` of `years`, `months` and `days`. It runs together with the others, unless it's `consecutive_to` cases above it. |
| `custody` | Each stay's `jail`, `from`, `to` and `held_on`. Write `2026-03-01` or `2026-03-01 14:30`. Leave out `to` if the defendant is still held. Stays may overlap, and be in any order. |
| `explained_gaps` | Optional. `from`, `to` and `reason` for time out of custody, such as on bond. |
| `excluded` | Optional. The same, for dates that earn no credit, such as those spent on an older sentence. |
| `rules` | Optional. See below, where the first choice of each is the default. |

| Rule | Choices |
|-|-|
| `partial_days` | `"any_part"` of a date counts as a day. `"overnight"` counts it if the defendant was still held when it ended. `{"minimum_hours": 8}` counts it with that many hours in custody, and needs times on every stay. A date with a release from one jail and a booking into another always counts. |
| `shared_credit` | `"each_concurrent"` sentence gets a day that was held on several cases, or just `"one_case"` does. |
| `credit_order` | Cases take their days `"first_to_last"` or `"last_to_first"`. A case trades a shared day for another if that lets the next case have it. |
| `credit_hearing_day` | With `false`, sentences begin on the hearing date. With `true`, it can earn credit, and they begin the day after. |

## The library
Everything in src/ but main.stet is the library, and it does no input or output. Build a `Docket`
(src/docket.stet) or read one, and pass it to `worksheet.prepare`. `report.text` formats the result.

```stet
import ./docket { Docket }
import ./worksheet

pub fn credits(source: [u8]) -> List<Text> {
  sheet = worksheet.prepare(Docket.read(source))
  sheet.cases.map(line => "{line.number}: {line.credit} days")
}
```

## What's proved
Of every worksheet that `prepare` returns:
- No day is credited to two sentences along a chain, or to any two cases under `one_case`.
- Each date from the first booking to the hearing appears once, however many jails it was spent in.
  The date of a transfer, or one in the middle of a stay, is never dropped as a partial day.
- Each day held on a case is credited to it or has a reason, and the reason is true. Whether any other
  date is a partial day is only tested.
- A case's credit is the number of days marked as credited to it. It was held on each of them, none is
  excluded or is the date on which sentences begin, and the credit is no more than the term.
- A case's end date is its term less its credit, counted from the hearing or from the end of the last
  sentence that it follows. Turning months and years into days is only tested.
- A date between the first booking and the hearing is flagged as a gap exactly if no stay,
  explanation or exclusion covers it.

## What's only tested
- Reading and refusing a docket, matching jails' names, the Begins date, the final date, the flag about
  the opposite order, the printed text and JSON, and that no docket causes a panic.
- Along a single chain, no other assignment credits more days. This is compared with a full search.

Where chains branch, the search for trades can miss one that needs several cases to move at once, and
neither credit order is sure to give the earliest possible release. All that's proved still holds.
