import ./docket { Rules }
import ./samples { date, docket_of, period, sentenced, stay }

const every_rule: List<PartialDays> = [:any_part, :overnight, :minimum_hours(8), :minimum_hours(24)]

// The days of May that count.
fn counted(spans: [Span], partial_days: PartialDays) -> List<Int> {
  days = calendar(docket_of([sentenced("A", 1)], spans, Rules { partial_days }))
  days.filter(day => day.bar is none).map(day => Int(day.date.day))
}

test "each rule treats the first and last dates of a stay in its own way" {
  spans = [stay("2026-05-01 22:00", "2026-05-03 08:00", ["A"])]
  expect counted(spans, :any_part) == [1, 2, 3]
  expect counted(spans, :overnight) == [1, 2]
  expect counted(spans, :minimum_hours(8)) == [2, 3]
  expect counted(spans, :minimum_hours(9)) == [2]
}

test "a stay of no length, or a release at midnight, counts only where any part of a date does" {
  spans = [
    stay("2026-05-01 09:00", "2026-05-01 09:00", ["A"]),
    stay("2026-05-03 00:00", "2026-05-04 00:00", ["A"]),
  ]
  expect counted(spans, :any_part) == [1, 3, 4]
  expect counted(spans, each(PartialDays.overnight, :minimum_hours(1), :minimum_hours(24))) == [3]
}

test "a date that's one minute short of the hours doesn't count" {
  expect counted([stay("2026-05-01 16:01", "2026-05-02 07:59", ["A"])], :minimum_hours(8)) == []
  expect counted([stay("2026-05-01 16:00", "2026-05-02 08:00", ["A"])], :minimum_hours(8)) == [1, 2]
}

test "a transfer is one day under every rule, however short the two stays" {
  spans = [
    stay("2026-05-02 20:00", "2026-05-02 21:00", ["A"]),
    stay("2026-05-02 01:00", "2026-05-02 02:00", ["A"], jail: "City"),
  ]
  expect counted(spans, each(every_rule)) == [2]
}

test "a return to the same jail isn't a transfer, but its hours add up" {
  spans = [
    stay("2026-05-02 01:00", "2026-05-02 02:00", ["A"], jail: "COUNTY "),
    stay("2026-05-02 20:00", "2026-05-02 21:00", ["A"]),
  ]
  expect counted(spans, :minimum_hours(2)) == [2]
  expect counted(spans, :minimum_hours(3)) == []
}

test "a release is one even if the same jail books the defendant on the next date" {
  spans = [stay("2026-05-09", "2026-05-10", ["A"]), stay("2026-05-11", "2026-05-12", ["A"])]
  expect counted(spans, :overnight) == [9, 11]
}

test "hours that are recorded twice count once" {
  span = stay("2026-05-02 01:00", "2026-05-02 06:00", ["A"])
  expect counted([span, span], :minimum_hours(8)) == []
}

test "the hearing date counts only if the rules say so" (credit_hearing_day: Bool) {
  spans = [stay("2026-06-01", "", ["A"])]
  days = calendar(docket_of([sentenced("A", 1)], spans, Rules { credit_hearing_day }))
  expect days.size == 1
  expect days[0].bar == if credit_hearing_day { none } else { :hearing_day }
}

test "a date has the holds of every span that touches it, and any exclusion" {
  var entered = docket_of(
    [sentenced("A", 1), sentenced("B", 1)],
    [stay("2026-05-29", "2026-05-30", ["B"]), stay("2026-05-28", "2026-05-29", ["A"])],
  )
  entered.excluded.push(period("2026-05-30", "2026-05-30", "older sentence"))
  expect calendar(entered)[..3] == [
    Day { date: date("2026-05-28"), is_held_on: [true, false], bar: none },
    Day { date: date("2026-05-29"), is_held_on: [true, true], bar: none },
    Day { date: date("2026-05-30"), is_held_on: [false, true], bar: :excluded("older sentence") },
  ]
}

expect calendar(docket_of([sentenced("A", 1)], [])) == []
