import ./samples { docket_of, period, sentenced, stay }

const entered = `{"defendant": "Pat Doe", "hearing": "2026-06-01",`
  + `"rules": {"partial_days": {"minimum_hours": 8}},`
  + `"cases": [{"number": "A", "sentence": {"term": {"days": 30}}}],`
  + `"custody": [{"jail": "County", "from": "2026-05-01 09:00", "held_on": ["A"]}]}`

test "a docket is read from JSON" {
  expect Docket.read(entered)
    == docket_of([sentenced("A", 30)], [stay("2026-05-01 09:00", "", ["A"])], Rules {
      partial_days: :minimum_hours(8),
    })

  Docket.read(entered).check()
}

test "a misspelled field or a value out of range is refused" {
  (good, bad) = each(
    ("partial_days", "partial_day"),
    (": 8", ": 25"),
    (": 30", ": 0"),
    (": 30", ": -1"),
    ("Pat Doe", " "),
    (`["A"]`, "[]"),
  )
  expect Docket.read(entered.replace(good, bad)) fails json.Error { .. }
}

test "a case can't be listed twice" {
  expect docket_of([sentenced("A", 1), sentenced("A", 2)], []).check() fails :repeated_case("A")
}

test "a sentence can't follow itself, a later one, an unsentenced case or an unknown one" {
  followed = each("B", "C", "A", "Z")
  cases = [Case { number: "A" }, sentenced("B", 1, [followed]), sentenced("C", 1)]
  expect docket_of(cases, []).check() fails :follows_no_earlier_sentence("B", _)
}

test "a sentence can carry from any case in the docket but its own" {
  above = Case { number: "A" }
  below = sentenced("C", 1)
  docket_of([above, sentenced("B", 1, carry_from: ["C", "A", "A"]), below], []).check()

  source = each("B", "a", "Z")
  expect docket_of([above, sentenced("B", 1, carry_from: ["A", source]), below], [])
    .check() fails :carries_from_no_other_case("B", _)
}

fn check_stay(from: Str, to: Str, held_on: Str = "A", rules: Rules = Rules {}) {
  docket_of([sentenced("A", 1)], [stay(from, to, [held_on])], rules).check()
}

test "a stay names a known case, runs forward and stops by the hearing" {
  expect check_stay("2026-05-01", "", "a") fails :unknown_case(0, "a")
  expect check_stay("2026-05-02", "2026-05-01") fails :released_before_booking(0)
  expect check_stay("2026-05-01 10:00", "2026-05-01 09:59") fails :released_before_booking(0)
  expect check_stay("2026-06-02", "") fails :after_hearing(0)
  expect check_stay("2026-05-01", "2062-05-02") fails :after_hearing(0)
  check_stay("2026-06-01 10:00", "2026-06-01")
}

test "the limit of 100 years goes by the years' numbers, and isn't for explained gaps" {
  check_stay("1926-01-01", "")
  expect check_stay("1925-12-31", each("", "2026-05-01")) fails :booked_too_long_ago(0)

  always = period("0000-01-01", "9999-12-31", "mistyped")
  oldest = period("1926-01-01", "9999-12-31", "older sentence")
  Docket { ..docket_of([], []), explained_gaps: [always], excluded: [oldest] }.check()
  expect Docket {
    ..docket_of([], []),
    excluded: [oldest, always],
  }.check() fails :excluded_too_long_ago(1)
}

test "hours are never guessed" {
  rules = Rules { partial_days: :minimum_hours(8) }
  expect check_stay("2026-05-01", "", rules: rules) fails :needs_times(0)
  expect check_stay("2026-05-01 10:00", "2026-05-03", rules: rules) fails :needs_times(0)
}

test "each refusal names the entry that's at fault" {
  (problem, message) = each(
    (Problem.repeated_case("A"), "case A is listed twice"),
    (Problem.follows_no_earlier_sentence("B", "A"), "case B is consecutive to A, which isn't"),
    (Problem.carries_from_no_other_case("B", "X"), "case B carries from X, which isn't another"),
    (Problem.offense_after_hearing("B"), "case B has an offense date after the hearing"),
    (Problem.unknown_case(2, "A"), "custody[2] is held on A, which isn't"),
    (Problem.released_before_booking(2), "custody[2] ends before it begins"),
    (Problem.after_hearing(2), "custody[2] has a date after the hearing"),
    (Problem.booked_too_long_ago(2), "custody[2] begins more than 100 years before the hearing"),
    (Problem.needs_times(2), "custody[2] needs times of day"),
    (Problem.excluded_too_long_ago(2), "excluded[2] begins more than 100 years before the hearing"),
    (Problem.past_the_calendar("A"), "case A would run to the end of the year 9999"),
  )
  expect "{problem}".starts_with(message)
}

test "the cases take their turns from either end of the docket" {
  expect CreditOrder.first_to_last.turns(3) == [0, 1, 2]
  expect CreditOrder.last_to_first.turns(3) == [2, 1, 0]
  expect each(CreditOrder.all).turns(0) == []
}
