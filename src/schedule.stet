// Lays the sentences out in time.
part proofs/schedule

import time { Date }
import ./chains { is_consecutive }
import ./docket { Case, Docket, Problem, Term }

// A sentence waits for those that it follows, and then runs. Both are counted in days.
pub data Slot { wait: Size, days: Size }

// Each sentence begins as soon as all those that it follows have ended.
pub spec fn is_in_turn(slots: [Slot], cases: [Case], at: Int) -> Bool {
  (every link in 0..at {
    if is_consecutive(cases[at], cases[link]) {
      slots[link].wait + slots[link].days <= slots[at].wait
    }
  })
    and (slots[at].wait == 0 or any link in 0..at {
      is_consecutive(cases[at], cases[link])
        and slots[link].wait + slots[link].days == slots[at].wait
    })
}

pub fn lay_out(cases: [Case], days_left: [Size]) -> List<Slot> {
  require days_left.size == cases.size
  claim result.size == cases.size
  claim every at, slot in result { slot.days == days_left[at] and is_in_turn(result, cases, at) }

  var slots = List<Slot>()
  for at, days in days_left {
    invariant slots.size == at
    invariant every done, slot in slots {
      slot.days == days_left[done] and is_in_turn(slots, cases, done)
    }

    slots.push(Slot { wait: next_wait(cases, slots), days })
  }

  slots
}

// The wait of the first case that has no slot yet.
fn next_wait(cases: [Case], slots: [Slot]) -> Size {
  ends = chains.links(cases, slots.size).map(link => slots[link].wait + slots[link].days)
  ends.max() else 0
}

// Each case's term in days, or 0 if it has no sentence. Months differ in length, so a term is
// measured where it would fall with no credit. Each day of credit then takes exactly one day off.
pub fn term_days(entered: Docket) -> List<Size> {
  claim succeeds == fits_the_calendar(entered)
  claim if succeeds {
    result.size == entered.cases.size
      and every at, days in result { is_length_of(days, entered, at) }
  }

  var slots = List<Slot>()
  for at, case in entered.cases {
    invariant slots.size == at

    // No sentence so far runs off the calendar.
    invariant every done in 0..at {
      ends_in_time(entered.cases[done], first_day(entered) + full_wait(entered, done, done))
    }

    // The slots so far are where the sentences would fall with no credit.
    invariant every done, slot in slots {
      slot.wait == full_wait(entered, done, done) and is_length_of(slot.days, entered, done)
    }

    wait = next_wait(entered.cases, slots)
    proof full_wait_is_latest_end(entered, slots, at)
    prove wait == full_wait(entered, at, at)
    days = measure(entered, case, wait) else fail Problem.past_the_calendar(case.number)
    slots.push(Slot { wait, days })
  }

  slots.map(slot => slot.days)
}

pub spec fn is_length_of(days: Int, entered: Docket, at: Int) -> Bool {
  opaque

  0 <= at < entered.cases.size
    and days == length_from(entered.cases[at], first_day(entered) + full_wait(entered, at, at))
    and is_plausible(days, entered.cases[at])
}

// With no credit, every sentence would still end before the last date of the year 9999.
pub spec fn fits_the_calendar(entered: Docket) -> Bool {
  opaque

  every at, case in entered.cases {
    ends_in_time(case, first_day(entered) + full_wait(entered, at, at))
  }
}

spec fn ends_in_time(case: Case, first: Int) -> Bool {
  if case.sentence is none { return true }
  days = length_from(case, first) else return false
  first + days <= time.epoch_day(Date { year: 9999, month: 12, day: 31 })
}

// Whatever the calendar does, a month is never less than 28 days or more than 31.
spec fn is_plausible(days: Int, case: Case) -> Bool {
  Term { years, months, days: extra } = case.sentence?.term else return days == 0
  365 * years + 28 * months <= days - extra <= 366 * years + 31 * months
}

// The day number of the date on which the first sentences begin.
spec fn first_day(entered: Docket) -> Int {
  time.epoch_day(entered.hearing) + if entered.rules.credit_hearing_day { 1 } else { 0 }
}

// How long a sentence would wait for those of the first `above` cases, if nothing were credited.
spec fn full_wait(entered: Docket, at: Int, above: Int) -> Int {
  decreases above
  claim result >= 0

  if not (0 < above <= at < entered.cases.size) { return 0 }
  link = above - 1
  others = full_wait(entered, at, link)
  if not is_consecutive(entered.cases[at], entered.cases[link]) { return others }
  wait = full_wait(entered, link, link)
  max(others, wait + (length_from(entered.cases[link], first_day(entered) + wait) else 0))
}

// A term has no length if its months run past the year 9999.
spec fn length_from(case: Case, first: Int) -> Int? {
  opaque

  term = case.sentence?.term else return 0
  (try months_after(time.date_of_epoch_day(first), term.years * 12 + term.months))
    - first
    + term.days
}

// The day number of the same day in a later month, or of its last day if it's too short.
spec fn months_after(begins: Date, count: Int) -> Int? {
  months = begins.month - 1 + count
  year = begins.year + months / 12
  if count < 0 or year > 9999 { return none }
  month = months % 12 + 1
  time.epoch_day(Date { year, month, day: min(begins.day, time.month_length(year, month)) })
}

// Returns none if the term runs off the end of the calendar.
fn measure(entered: Docket, case: Case, wait: Size) -> Size? {
  claim (result is not none) == ends_in_time(case, first_day(entered) + wait)
  claim if result is some(days) { days == length_from(case, first_day(entered) + wait) }
  claim if result is some(days) { is_plausible(days, case) }

  term: Term = case.sentence?.term else return 0
  begins = try date_at(entered, wait)
  proof months_are_plausible(begins, term.years, term.months)
  after_months = try begins.plus_months(term.years * 12 + term.months)
  time.days_between(begins, try after_months.plus_days(term.days))
}

// The date that's this many days after the first sentences begin.
fn date_at(entered: Docket, offset: Int) -> Date? {
  entered.hearing.plus_days(if entered.rules.credit_hearing_day { offset + 1 } else { offset })
}

// The first date still to be served, or none if credit covers the whole term.
pub fn first_date(entered: Docket, slot: Slot) -> Date? {
  claim is_first_date(result, entered, slot)

  if slot.days == 0 { return none }
  date_at(entered, slot.wait) else panic("credit never makes a measured sentence begin later")
}

pub spec fn is_first_date(begins: Date?, entered: Docket, slot: Slot) -> Bool {
  date = begins else return slot.days == 0
  slot.days > 0 and time.epoch_day(date) == first_day(entered) + slot.wait
}

// The last date to be served. A sentence never ends before the hearing that imposes it.
pub fn last_date(entered: Docket, slot: Slot) -> Date {
  claim is_last_date(result, entered, slot)

  if slot.wait + slot.days == 0 { return entered.hearing }
  date_at(entered, slot.wait + slot.days - 1)
    else panic("credit never makes a measured sentence end later")
}

pub spec fn is_last_date(date: Date, entered: Docket, slot: Slot) -> Bool {
  served_at_hearing = if entered.rules.credit_hearing_day { 0 } else { 1 }
  days_after_hearing = max(0, slot.wait + slot.days - served_at_hearing)
  date.day_number() == entered.hearing.day_number() + days_after_hearing
}
