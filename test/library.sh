#!/bin/sh
# Another project has to be able to add the library, and call it as README.md shows.
set -e
library=$(cd "$(dirname "$0")/.." && pwd)

stet new caller tool empty
cd caller
stet add "$library" court/credit
sed -n '/^```stet$/,/^```$/p' "$library/README.md" | grep -v '^```' > src/sample.stet
cp "$library/examples/rivera.json" src/
cat > src/sample.tests <<'END'
const example: [u8] = embed "rivera.json"

expect credits(example) == ["CR-101: 30 days", "CR-102: 40 days", "CR-103: 28 days", "TR-7: 0 days"]
expect credit.prepare(Docket.read(example)).overlaps == []
expect credit.prepare(Docket.read(example)).unused_days.size == 1

test "a caller can carry spare days, and read what became of each offer" {
  var entered = Docket.read(example)
  entered.rules.spare_days = credit.SpareDays.along_chain
  entered.cases[2].offense_date = entered.hearing
  for edit case in entered.cases {
    if edit case.sentence is some(sentence) { sentence.carry_from = ["TR-7"] }
  }

  sheet = credit.prepare(entered)
  too_early = credit.NotCarried { from: 3, reason: credit.NotCarriedReason.before_offense }
  expect sheet.days.count(day => day.outcomes[1..3] == [:carried_from(3), :not_carried(too_early)]) == 3
  expect sheet.cases[1].credit == 43 and sheet.unused_days == []
}

test "a caller can enter the counts of one case" {
  var entered = Docket.read(example)
  entered.rules.shared_credit = :one_case
  sentence = credit.Sentence { term: credit.Term { days: 5 } }
  entered.cases = [
    credit.Case { number: "7", sentence },
    credit.Case { number: "7b", count_of: "7", sentence },
  ]
  for edit span in entered.custody { span.held_on = ["7", "7b"] }

  expect credit.prepare(entered).days.count(day => day.outcomes == [:credited, :credited]) == 5
  expect credit.text(entered).contains("\nCounts of 7: 7, 7b.\n")
}

test "a caller is told of the clerk's slips, and whether credit may be missing" {
  var entered = Docket.read(example)
  booking = entered.custody[0].from.date
  entered.cases[0].offense_date = booking.plus_days(1)
  sentence = credit.Sentence { term: credit.Term { days: 5 } }
  entered.cases.push(credit.Case { number: "101b", count_of: "CR-101", sentence })

  sheet = credit.prepare(entered)
  early = credit.HeldBeforeOffense { case: 0, from: booking, to: booking }
  expect sheet.held_before_offense == [early]
  expect sheet.counts_on_no_stay == [4]
  expect not sheet.may_miss_credit
}
END
stet test src/sample.stet
