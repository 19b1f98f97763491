import ./day_lines { Outcome }
import ./docket { Case, Rules }
import ./samples { count_of, date, docket_of, held_in_turn, period, sentenced, stay }

fn summary(entered: Docket) -> List<Text> {
  prepare(entered).cases.map(line => {
    ends = line.ends else return "{line.number} {line.credit}"
    "{line.number} {line.credit} {ends}"
  })
}

// Twenty days on both cases.
fn both_held(cases: [Case], rules: Rules = Rules {}) -> Docket {
  docket_of(cases, [stay("2026-05-12", "", ["A", "B"])], rules)
}

test "concurrent sentences each get the days, unless the rules give a day to one case" {
  cases = [sentenced("A", 30), sentenced("B", 60)]
  expect summary(both_held(cases)) == ["A 20 2026-06-10", "B 20 2026-07-10"]
  expect summary(both_held(cases, Rules { shared_credit: :one_case }))
    == ["A 20 2026-06-10", "B 0 2026-07-30"]
}

test "consecutive sentences get the days once between them" {
  expect summary(both_held([sentenced("A", 30), sentenced("B", 60, ["A"])]))
    == ["A 20 2026-06-10", "B 0 2026-08-09"]
  expect summary(both_held([sentenced("A", 15), sentenced("B", 60, ["A"])]))
    == ["A 15 2026-06-01", "B 5 2026-07-25"]
}

test "the final date is the latest end, wherever its case is in the docket" {
  cases = [
    sentenced("A", 25),
    sentenced("B", 20, ["A"]),
    sentenced("C", 40, ["B"]),
    sentenced("D", 3),
    Case { number: "E" },
  ]
  sheet = prepare(docket_of(cases, [stay("2026-05-12", "", ["B"])]))

  // B is served by its credit, so C begins as soon as A ends.
  expect sheet.cases.map(line => line.begins)
    == [date("2026-06-01"), none, date("2026-06-26"), date("2026-06-01"), none]
  expect sheet.cases[1].ends == date("2026-06-25")
  expect sheet.final_date() == date("2026-08-04")
}

test "credit doesn't change how long a consecutive month is" {
  month = docket.Sentence { term: docket.Term { months: 1 }, consecutive_to: ["A"] }
  sheet = prepare(both_held([sentenced("A", 30), Case { number: "B", sentence: month }]))

  // It begins in June, but would have begun in July.
  expect sheet.cases[1].begins == date("2026-06-11")
  expect sheet.cases[1].term_days == 31
}

test "all of February in custody doesn't cover a month that's imposed on March 1" {
  month = Case { number: "A", sentence: docket.Sentence { term: docket.Term { months: 1 } } }
  entered = docket_of([month], [stay("2026-02-01", "", ["A"])])
  expect summary(Docket { ..entered, hearing: date("2026-03-01") }) == ["A 28 2026-03-03"]
}

test "a transfer from one case's jail to another's is one day along a chain" {
  spans = [
    stay("2026-05-01", "2026-05-03", ["A"], jail: "City"),
    stay("2026-05-03", "2026-05-05", ["B"]),
  ]
  expect summary(docket_of([sentenced("A", 10), sentenced("B", 10, ["A"])], spans))
    == ["A 3 2026-06-07", "B 2 2026-06-15"]
}

test "each day that isn't credited has its reason" {
  var entered = docket_of(
    [sentenced("A", 1), sentenced("B", 9, ["A"]), Case { number: "C" }],
    [stay("2026-05-28", "2026-05-31", ["A", "B"]), stay("2026-06-01", "", ["B", "C"])],
    Rules { partial_days: :overnight },
  )
  entered.excluded.push(period("2026-05-30", "2026-05-30", "contempt"))

  excluded = Outcome.not_credited(:barred(:excluded("contempt")))
  partial = Outcome.not_credited(:barred(:partial_day))
  days = prepare(entered).days
  expect days.size == 5 and days[0].date == date("2026-05-28")
  expect days[0].outcomes == [:credited, :not_credited(:credited_to(0)), :not_held]
  expect days[1].outcomes == [:not_credited(:term_covered), :credited, :not_held]
  expect days[2].outcomes == [excluded, excluded, :not_held]
  expect days[3].outcomes == [partial, partial, :not_held]
  expect days[4].outcomes
    == [:not_held, :not_credited(:barred(:hearing_day)), :not_credited(:no_sentence)]
}

test "a stay that's still open is listed up to the hearing, and no further" {
  credit_hearing_day = each(false, true)
  spans = [stay("2026-05-31", "", ["A"])]
  sheet = prepare(docket_of([sentenced("A", 30)], spans, Rules { credit_hearing_day }))
  expect sheet.days.map(day => day.date) == [date("2026-05-31"), date("2026-06-01")]
  expect sheet.cases[0].credit == if credit_hearing_day { 2 } else { 1 }
}

test "with no custody, the whole term is left" {
  entered = docket_of([sentenced("A", 30), Case { number: "B" }], [])
  expect summary(entered) == ["A 0 2026-06-30", "B 0"]
  expect prepare(entered).final_date() == date("2026-06-30")
  expect prepare(docket_of([], [])).final_date() is none
}

expect prepare(docket_of([], [stay("2026-05-01", "", ["A"])])) fails :unknown_case(0, "A")

test "the judge is told when the opposite order would end custody sooner" {
  cases = [sentenced("A", 20), sentenced("long", 30), sentenced("B", 31, ["A", "long"])]
  forward = prepare(both_held(cases))
  expect forward.final_date() == date("2026-07-31")
  expect forward.sooner_in_opposite_order == date("2026-07-11")

  backward = prepare(both_held(cases, Rules { credit_order: :last_to_first }))
  expect backward.final_date() == date("2026-07-11")
  expect backward.sooner_in_opposite_order is none
}

test "where chains branch, a case doesn't lose a day to those that are behind it in the order" {
  cases = [
    sentenced("A", 3),
    sentenced("B", 1),
    sentenced("C", 1, ["A", "B"]),
    sentenced("D", 3),
    sentenced("E", 2, ["C", "D"]),
  ]
  spans = [
    stay("2026-05-01", "2026-05-01", ["A", "B", "C", "D", "E"]),
    stay("2026-05-02", "2026-05-02", ["C", "E"]),
    stay("2026-05-03", "2026-05-03", ["D", "E"]),
  ]
  sheet = prepare(docket_of(cases, spans, Rules { credit_order: :last_to_first }))

  // D's trade moves E off the first day. C comes before B and A, so it has that day.
  expect sheet.cases.map(line => line.credit) == [0, 0, 1, 1, 2]
  expect sheet.days[0].outcomes[each(0, 1)] == :not_credited(:credited_to(2))
}

// The last stay has no release.
fn still_held(take entered: Docket) -> Docket {
  entered.custody[entered.custody.size - 1].to = none
  entered
}

test "two sentences that follow a third both get the days that it can do without" {
  cases = [sentenced("A", 60), sentenced("B", 90, ["A"]), sentenced("C", 90, ["A"])]
  expect summary(still_held(held_in_turn(cases, [(30, "A B C"), (30, "A C"), (30, "A B")])))
    == ["A 60 2026-06-01", "B 30 2026-07-30", "C 30 2026-07-30"]
}

test "two sentences share their days, so that the one that follows both gets the rest" {
  cases = [sentenced("A", 30), sentenced("B", 30), sentenced("C", 60, ["A", "B"])]
  expect summary(still_held(held_in_turn(cases, [(30, "B C"), (30, "A C"), (30, "A B C")])))
    == ["A 30 2026-06-01", "B 30 2026-06-01", "C 60 2026-06-01"]
}

test "the order doesn't change when a single chain ends" {
  expect prepare(both_held([
    sentenced("A", 15),
    sentenced("B", 60, ["A"]),
  ])).sooner_in_opposite_order is none
}

test "JSON that was written before the later flags were added still reads" {
  expect json.decode<Worksheet>(
    each(
      `{"cases":[],"days":[],"unexplained_gaps":[]}`,
      `{"cases":[],"days":[],"unexplained_gaps":[],"overlaps":[]}`,
      `{"cases":[],"days":[],"unexplained_gaps":[],"overlaps":[],"unused_days":[]}`,
    )
  ) == prepare(docket_of([], []))
}

fn unused(entered: Docket) -> List<Text> {
  prepare(entered).unused_days.map(run => "{run.from} {run.to}")
}

test "days beyond a term are flagged, while another sentence has days left" {
  spans = [stay("2026-01-05", "", ["A"])]
  expect unused(docket_of([sentenced("A", 30), sentenced("B", 184, ["A"])], spans))
    == ["2026-02-04 2026-05-31"]
  expect unused(docket_of([sentenced("A", 30), Case { number: "B" }], spans)) == []
}

test "a date on a dismissed case is flagged, unless it earns nothing or another case got it" {
  var entered = docket_of(
    [Case { number: "A" }, sentenced("B", 30)],
    [
      stay("2026-05-01", "2026-05-10", ["A"]),
      stay("2026-05-06", "2026-05-07", ["B"]),
      stay("2026-05-31", "", ["A"]),
    ],
    Rules { partial_days: :overnight },
  )
  entered.excluded.push(period("2026-05-03", "2026-05-03", "contempt"))
  expect unused(entered) == [
    "2026-05-01 2026-05-02",
    "2026-05-04 2026-05-05",
    "2026-05-08 2026-05-09",
    "2026-05-31 2026-05-31",
  ]
}

test "an offer names the first source in the docket, and isn't passed on" {
  cases = [
    Case { number: "A" },
    Case { number: "B" },
    sentenced("C", 1, carry_from: ["B", "A"]),
    sentenced("D", 9, carry_from: ["C"]),
  ]
  days = prepare(both_held(cases)).days
  expect days[0].outcomes[2..] == [:carried_from(0), :not_held]
  expect days[1].outcomes[2..]
    == [:not_carried(NotCarried { from: 0, reason: :term_covered }), :not_held]
}

test "a day that a case lost to a rival isn't spare while that case has days left" {
  cases = [sentenced("A", 30), sentenced("B", 30, ["A"]), sentenced("C", 30, carry_from: ["B"])]
  expect summary(both_held(cases)) == ["A 20 2026-06-10", "B 0 2026-07-10", "C 0 2026-06-30"]
}

test "a case's own days stay where they are, even if a trade would let a day be carried" {
  cases = [sentenced("A", 1), sentenced("B", 1, ["A"], ["C"]), Case { number: "C" }]
  spans = [stay("2026-05-30", "", ["A"]), stay("2026-05-30", "2026-05-30", ["C"])]
  credit_order = each(docket.CreditOrder.all)
  sheet = prepare(docket_of(cases, spans, Rules { credit_order }))
  expect sheet.days[0].outcomes[..2]
    == [:credited, :not_carried(NotCarried { from: 2, reason: :credited_to(0) })]
}

test "an offense date leaves a case its own days, and a spare day on that date is flagged" {
  late = Case { ..sentenced("B", 30), offense_date: date("2026-05-20") }
  entered = docket_of(
    [Case { number: "A" }, late],
    [stay("2026-05-01", "2026-05-05", ["B"]), stay("2026-05-19", "2026-05-21", ["A"])],
  )
  expect summary(entered) == ["A 0", "B 5 2026-06-25"]
  expect unused(entered) == ["2026-05-20 2026-05-21"]
}

test "the local rule carries nothing to a concurrent sentence, even under one_case" {
  cases = [sentenced("A", 30), sentenced("B", 1, ["A"]), sentenced("C", 30, ["A"])]
  rules = Rules { spare_days: :along_chain, shared_credit: each(docket.SharedCredit.all) }
  sheet = prepare(docket_of(cases, [stay("2026-05-12", "", ["B"])], rules))
  expect sheet.cases.map(line => line.credit) == [19, 1, 0]
  expect sheet.days.all(day => day.outcomes[2] is :not_held)
}

test "counts of one case share their days up to their terms, unless they're consecutive" {
  rules = Rules { shared_credit: each(docket.SharedCredit.all) }
  first = count_of("X", sentenced("A", 15))
  expect summary(both_held([first, count_of("X", sentenced("B", 60))], rules))
    == ["A 15 2026-06-01", "B 20 2026-07-10"]
  expect summary(both_held([first, count_of("X", sentenced("B", 60, ["A"]))], rules))
    == ["A 15 2026-06-01", "B 5 2026-07-25"]
}

test "one count's own day goes to another that's offered it, unless they're consecutive" {
  cases = [
    count_of("X", sentenced("A", 30)),
    Case { number: "B" },
    count_of("X", sentenced("offered", 30, carry_from: ["B"])),
    count_of("X", sentenced("consecutive", 30, ["A"], ["B"])),
    count_of("X", sentenced("not offered", 30)),
  ]
  rules = Rules { shared_credit: :one_case, credit_order: each(docket.CreditOrder.all) }
  expect prepare(both_held(cases, rules)).cases.map(line => line.credit) == [20, 0, 20, 0, 0]
}
