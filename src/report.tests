import ./date_runs { DateRun }
import ./samples { docket_of, period, sentenced, stay }
import ./slips

fn printed(entered: Docket) -> Text { text(entered, worksheet.prepare(entered)) }

test "the local rules are stated, with the days that they and the exclusions cost" {
  rules = Rules {
    partial_days: :minimum_hours(8),
    shared_credit: :one_case,
    credit_hearing_day: true,
  }

  var entered = docket_of([sentenced("A", 9)], [stay("2026-05-29 23:00", "", ["A"])], rules)
  entered.excluded.push(period("2026-05-30", "2026-05-31", "contempt"))

  page = printed(entered)
  expect page.contains("4 days (1 credited, 3 not credited)")
  expect page.contains("2026-05-29     1  A        not credited: partial day under the local rule")
  expect page.contains("2026-05-31     2  A        not credited: excluded (contempt)")
  expect page.contains(each("at least 8 hours", "one case only", "begin the day after"))
}

test "an exclusion that accounts for a gap is shown to the judge" {
  spans = [stay("2026-03-01", "2026-03-10", ["A"]), stay("2026-05-20", "", ["A"])]
  var entered = docket_of([sentenced("A", 90)], spans)
  entered.excluded.push(period("2026-03-11", "2026-05-19", "in state prison"))
  expect printed(entered).contains("2026-03-11 to 2026-05-19 (70 days): in state prison\n")
}

test "an empty section says so" { expect printed(docket_of([], [])).count("\nNone.\n") == 5 }

test "a name or a reason can't add lines to the worksheet" {
  forged = "x\nFinal date: today"
  var entered = docket_of([sentenced(forged, 9)], [stay("2026-05-30", "", [forged])])
  entered.defendant = forged
  entered.cases[0].count_of = forged
  entered.cases[0].offense_date = entered.hearing
  entered.cases.push(samples.count_of(forged, sentenced("{forged} too", 9)))
  entered.excluded.push(period("2026-05-30", "2026-05-30", forged))
  entered.explained_gaps.push(period("2026-05-01", "2026-05-02", forged))
  expect printed(entered).count("\nFinal date") == 1
}

expect term_text(Term { years: 1, months: 2, days: 1 }) == "1 year 2 months 1 day"

test "a sooner end by the opposite order is flagged" {
  entered = docket_of(
    [sentenced("A", 30), sentenced("B", 5)],
    [stay("2026-05-27", "", ["A", "B"])],
    Rules { shared_credit: :one_case, credit_order: :last_to_first },
  )
  expect printed(entered).contains(each("sooner, on 2026-06-25.", "from the last to the first"))
}

test "a case's own entry can be its first count, unless it's a count of another" {
  cases = [
    Case { number: "B" },
    Case { number: "1", count_of: "A" },
    Case { number: "alone" },
    Case { number: "A", count_of: "B" },
    Case { number: "C", count_of: "C" },
  ]
  expect printed(docket_of(cases, []))
    .contains("none\nCounts of B: B, A.\nCounts of A: 1.\nCounts of C: C.\n\n")
}

test "the line about trading and the slips come after spare days, and before the opposite order" {
  day = samples.date("2026-05-01")
  entered = docket_of([sentenced("A", 30), samples.count_of("A", sentenced("B", 30))], [])
  sheet = Worksheet {
    ..worksheet.prepare(entered),
    unused_days: [DateRun { from: day, to: day }],
    may_miss_credit: true,
    held_before_offense: [slips.HeldBeforeOffense { case: 0, from: day, to: day }],
    counts_on_no_stay: [1],
    sooner_in_opposite_order: entered.hearing,
  }

  expect flags(entered, sheet).lines() == [
    "Spare days that an order could carry over: 2026-05-01 to 2026-05-01 (1 day).",
    "Trading days between cases might give more credit.",
    "Held on A before its offense: 2026-05-01 to 2026-05-01 (1 day).",
    "Count B is on no stay, though another count of A is.",
    "Crediting the cases in the opposite order would end custody sooner, on 2026-06-01.",
  ]
}
