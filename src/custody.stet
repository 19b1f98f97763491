// Turns the jails' spans into one calendar, and decides which of its dates count as days served.
import time { Date }
import unicode
import ./docket { Docket, PartialDays, Span }
import ./stamp { minutes_per_day }

pub data Day {
  date: Date,
  is_held_on: List<Bool>,  // For each of the docket's cases.
  bar: Bar?,
}

// Why a date earns no credit on any case.
pub type Bar = hearing_day | excluded(Text) | partial_day

// Lists every date from the first booking to the hearing, whether or not it was spent in custody.
pub fn calendar(entered: Docket) -> List<Day> {
  // However many spans touch a date, it's here exactly once.
  claim every i, a in result {
    every j, b in result {
      if i < j { a.date < b.date }
    }
  }

  claim every date: Date {
    if is_in_calendar(entered, date) {
      any day in result { day.date == date }
    }
  }

  claim every day in result {
    is_in_calendar(entered, day.date) and describes(day, entered)
  }

  // `same_calendar` relies on this.
  claim result.size == dates_to_hearing(entered).size and every at, day in result {
    day.date == dates_to_hearing(entered)[at] and day.bar == bar_on(day.date, entered)
  }

  dates_to_hearing(entered).map(date => day_on(date, entered))
}

// Of the cases, the calendar depends only on their numbers.
pub proof fn same_calendar(a: Docket, b: Docket) {
  require a.hearing == b.hearing, a.custody == b.custody, a.excluded == b.excluded
  require a.rules.partial_days == b.rules.partial_days
  require a.rules.credit_hearing_day == b.rules.credit_hearing_day
  require a.cases.size == b.cases.size
  require every at, case in a.cases { case.number == b.cases[at].number }
  claim if calendar(a) returns first and calendar(b) returns second { first == second }

  if calendar(a) returns first and calendar(b) returns second {
    prove every at, day in first { day == second[at] }
  }
}

pub spec fn is_in_calendar(entered: Docket, date: Date) -> Bool {
  date <= entered.hearing and any span in entered.custody { span.from.date <= date }
}

pub spec fn touches(span: Span, date: Date) -> Bool {
  span.from.date <= date and not (span.to is some(release) and release.date < date)
}

pub spec fn was_held(entered: Docket, number: Text, date: Date) -> Bool {
  any span in entered.custody { touches(span, date) and span.held_on.has(number) }
}

// A date that's spent on a sentence, whether this hearing's or an older one, earns nothing.
pub spec fn earns_credit(entered: Docket, date: Date) -> Bool {
  (date != entered.hearing or entered.rules.credit_hearing_day)
    and (every period in entered.excluded { date < period.from or period.to < date })
    and is_day_served(entered, date)
}

pub spec fn is_barred(entered: Docket, date: Date, bar: Bar) -> Bool {
  match bar {
    :hearing_day => date == entered.hearing and not entered.rules.credit_hearing_day
    :excluded(reason) => any period in entered.excluded {
      period.from <= date <= period.to and period.reason == reason
    }
    :partial_day => not is_day_served(entered, date)
  }
}

// The rules for partial days, in the words of README.md.
pub spec fn is_day_served(entered: Docket, date: Date) -> Bool {
  opaque

  is_transfer_date(entered.custody, date) or match entered.rules.partial_days {
    :any_part => any span in entered.custody { touches(span, date) }
    :overnight => any span in entered.custody { touches(span, date) and span.to?.date != date }
    :minimum_hours(hours) => minutes_in_custody(entered.custody, date) >= hours * 60
  }
}

spec fn is_transfer_date(spans: [Span], date: Date) -> Bool {
  any left in spans {
    any reached in spans {
      left.to?.date == date
        and reached.from.date == date
        and unicode.name_key(left.jail) != unicode.name_key(reached.jail)
    }
  }
}

spec fn minutes_in_custody(spans: [Span], date: Date) -> Int {
  range_list(0, 24 * 60).count(minute => is_held_at(spans, date, minute))
}

// A stay has the minute of its booking, and not that of its release.
spec fn is_held_at(spans: [Span], date: Date, minute: Int) -> Bool {
  any span in spans {
    has_come(span.from, date, minute)
      and not (span.to is some(release) and has_come(release, date, minute))
  }
}

spec fn has_come(written: stamp.Stamp, date: Date, minute: Int) -> Bool {
  written.date < date or (written.date == date and (written.minute else 0) <= minute)
}

pub spec fn describes(day: Day, entered: Docket) -> Bool {
  (if day.bar is some(bar) {
    is_barred(entered, day.date, bar)
  } else {
    earns_credit(entered, day.date)
  })
    and day.is_held_on.size == entered.cases.size
    and every at, case in entered.cases {
      day.is_held_on[at] == was_held(entered, case.number, day.date)
    }
}

pub fn dates_to_hearing(entered: Docket) -> List<Date> {
  claim every date: Date { result.has(date) == is_in_calendar(entered, date) }
  claim every i, a in result {
    every j, b in result {
      if i < j { a < b }
    }
  }

  first = entered.custody.min_by(span => span.from.date.day_number()) else return []
  first.from.date.through(entered.hearing)
}

fn day_on(date: Date, entered: Docket) -> Day {
  claim result.date == date and describes(result, entered)
  claim result.bar == bar_on(date, entered)

  spans = spans_on(date, entered.custody)
  Day {
    date,
    is_held_on: entered.cases.map(case => spans.any(span => span.held_on.has(case.number))),
    bar: bar_on(date, entered),
  }
}

fn spans_on(date: Date, spans: [Span]) -> List<Span> { spans.filter(span => includes(span, date)) }

pub fn includes(span: Span, date: Date) -> Bool {
  span.from.date <= date <= (span.to?.date else date)
}

fn bar_on(date: Date, entered: Docket) -> Bar? {
  claim (result is none) == earns_credit(entered, date)
  claim if result is some(bar) { is_barred(entered, date, bar) }

  if date == entered.hearing and not entered.rules.credit_hearing_day { return :hearing_day }
  if entered.excluded.first_where(period => period.from <= date <= period.to) is some(period) {
    return :excluded(period.reason)
  }

  if counts_as_day(date, entered) { none } else { :partial_day }
}

fn counts_as_day(date: Date, entered: Docket) -> Bool {
  claim result == is_day_served(entered, date)

  // No local rule drops a date in the middle of a stay, or the date of a transfer.
  claim every span in entered.custody {
    if span.from.date < date and touches(span, date) and span.to?.date != date { result }
  }

  claim every left in entered.custody {
    every reached in entered.custody {
      if left.to?.date == date and reached.from.date == date {
        result or is_same_jail(left, reached)
      }
    }
  }

  spans = spans_on(date, entered.custody)
  if spans.any(span => span.from.date < date and outlasts(span, date)) { return true }
  if has_transfer(date, entered.custody) { return true }

  match entered.rules.partial_days {
    :any_part => not spans.is_empty()
    :overnight => spans.any(span => outlasts(span, date))
    :minimum_hours(hours) => minutes_held(spans, date) >= hours * 60
  }
}

fn outlasts(span: Span, date: Date) -> Bool {
  release = span.to else return true
  date < release.date
}

// A transfer is a release from one jail and a booking into another on the same date.
fn has_transfer(date: Date, spans: [Span]) -> Bool {
  spans.any(left => {
    left.to?.date == date
      and spans.any(reached => reached.from.date == date and not is_same_jail(left, reached))
  })
}

fn is_same_jail(a: Span, b: Span) -> Bool { unicode.name_key(a.jail) == unicode.name_key(b.jail) }

// Two jails' records may overlap, so this counts the date's minutes and not the spans' lengths.
fn minutes_held(spans: [Span], date: Date) -> Int {
  proved require every span in spans { touches(span, date) }
  claim result == minutes_in_custody(spans, date)

  var is_held = [false; minutes_per_day]
  for at, span in spans {
    invariant every minute, held in is_held { held == is_held_at(spans[..at], date, minute) }

    first = if span.from.date < date { 0 } else { time_of(span.from) }
    end = if span.to is some(to) and to.date == date { time_of(to) } else { minutes_per_day }
    for minute in first..end { is_held[minute] = true }
  }

  is_held.count(held => held)
}

fn time_of(written: stamp.Stamp) -> stamp.Minute {
  written.minute else panic("a checked docket has times wherever its rules count hours")
}
