import ./docket { Rules, Sentence }
import ./samples { date, docket_of, sentenced }

fn days_in(term: Term, hearing: Str) -> Size {
  cases = [Case { number: "A", sentence: Sentence { term } }]
  term_days(Docket { ..docket_of(cases, []), hearing: date(hearing) })[0]
}

test "months and years go by the calendar" {
  expect days_in(Term { years: 1 }, "2026-06-01") == 365
  expect days_in(Term { years: 1 }, "2027-06-01") == 366
  expect days_in(Term { years: 1 }, "2028-02-29") == 365
  expect days_in(Term { months: 1 }, "2026-01-31") == 28
  expect days_in(Term { months: 11, days: 29 }, "2026-01-01") == 363
  expect days_in(Term { months: 1, days: 1 }, "2026-01-31") == 29
  expect days_in(Term { years: 1, months: 1 }, "2028-02-29") == 394
  expect days_in(Term { months: 14 }, "2098-12-31") == 424
}

test "a consecutive term is measured from where it would begin" {
  second = Case {
    number: "B",
    sentence: Sentence { term: Term { months: 1 }, consecutive_to: ["A"] },
  }

  cases = [sentenced("A", 30), second, Case { number: "C" }]
  expect term_days(docket_of(cases, [])) == [30, 31, 0]
}

test "a term that runs off the calendar is refused" {
  term =
    each(Term { years: 8000 }, Term { days: 1 << 56 }, Term { years: 1 << 56, months: 1 << 56 })
  expect days_in(term, "2026-06-01") fails :past_the_calendar("A")
}

test "a term may end on the last date but one" {
  expect days_in(Term { days: 30 }, "9999-12-01") == 30
  expect days_in(
    each(Term { days: 31 }, Term { months: 1 }),
    "9999-12-01",
  ) fails :past_the_calendar("A")
}

test "a sentence waits for the last of those that it follows" {
  cases = [sentenced("A", 9), sentenced("B", 9), sentenced("C", 9, ["A", "B"]), sentenced("D", 9)]
  expect lay_out(cases, [3, 7, 2, 1]).map(slot => slot.wait) == [0, 0, 7, 0]
}

test "the hearing date is either credit or the first day of the sentence" {
  slot = Slot { wait: 0, days: 10 }
  expect first_date(docket_of([], []), slot) == date("2026-06-01")
  expect last_date(docket_of([], []), slot) == date("2026-06-10")

  credited = docket_of([], [], Rules { credit_hearing_day: true })
  expect first_date(credited, slot) == date("2026-06-02")
  expect last_date(credited, slot) == date("2026-06-11")
}

test "a sentence of time served ends at the hearing" (credit_hearing_day: Bool) {
  entered = docket_of([], [], Rules { credit_hearing_day })
  expect first_date(entered, Slot { wait: 0, days: 0 }) is none
  expect last_date(entered, Slot { wait: 0, days: 0 }) == date("2026-06-01")
}
