// What the clerk enters: the cases, the time in custody and the court's local rules.
import json { Json }
import time { Date }
import ./stamp { Stamp }

pub data Docket {
  defendant: Name,
  hearing: Date,
  rules: Rules = Rules {},
  cases: List<Case>,  // In the order in which the sentences are imposed.
  custody: List<Span>,
  explained_gaps: List<Period> = [],  // Time out of custody that's accounted for, as by a bond.
  excluded: List<Period> = [],  // Time that earns no credit, as when serving an older sentence.
}

pub Docket is Json

pub type Name = Text where not it.is_blank(), "can't be blank"

// A case has no sentence if it was dismissed, is still pending or belongs to another court.
pub data Case {
  number: Name,
  count_of: Name? = none,  // The case that this entry is one count of. It needn't have an entry.
  offense_date: Date? = none,
  sentence: Sentence? = none,
}

// Entries are counts of one case exactly if this is the same for them.
pub fn Case.case_name(self) -> Str { @count_of else @number }

// Nothing from such a date is carried to the case, though its own days aren't affected.
pub fn Case.is_before_offense(self, date: Date) -> Bool {
  @offense_date is some(offense) and date < offense
}

// A sentence runs together with the others, except as `consecutive_to` says.
pub data Sentence {
  term: Term,
  consecutive_to: List<Name> = [],
  carry_from: List<Name> = [],  // The cases whose spare days the judge orders carried to it.
}

pub data Term { years: Size = 0, months: Size = 0, days: Size = 0 }
  where years > 0 or months > 0 or days > 0, "must be at least one day"

// One stay in one jail. With no `to`, the defendant is still there at the hearing.
pub data Span { jail: Name, from: Stamp, to: Stamp? = none, held_on: List<Name> }
  where not held_on.is_empty(), "must be held on at least one case"

// Both dates are included.
pub data Period { from: Date, to: Date, reason: Name } where from <= to, "ends before it begins"

pub data Rules {
  partial_days: PartialDays = :any_part,
  shared_credit: SharedCredit = :each_concurrent,
  credit_order: CreditOrder = :first_to_last,
  // If so, the sentences begin the day after. If not, the hearing date is their first day.
  credit_hearing_day: Bool = false,
  spare_days: SpareDays = :by_order,
}

// When a date that was only partly spent in custody counts as a day.
pub type PartialDays =
  | any_part
  | overnight  // The defendant was still held when the date ended.
  | minimum_hours(Hours)

pub type Hours = Int where 1 <= it <= 24

// Which sentences get a day that was held on several cases. Consecutive ones never share it.
// Under `one_case`, only the counts of one case do.
pub type SharedCredit = each_concurrent | one_case

// Which cases a sentence carries spare days from.
pub type SpareDays =
  | by_order     // Just those in its `carry_from`.
  | along_chain  // Also each that it follows or that follows it, directly or not.

// The order in which the docket's cases take their turns at the days that they can't share.
pub type CreditOrder = first_to_last | last_to_first

pub table CreditOrder.opposite(self) -> CreditOrder {
  :first_to_last => :last_to_first
  :last_to_first => :first_to_last
}

// Whether the case at position `a` in the docket has its turn before the one at `b`.
pub fn CreditOrder.puts_before(self, a: Int, b: Int) -> Bool {
  match self {
    :first_to_last => a < b
    :last_to_first => a > b
  }
}

// The positions of this many cases, in the order of their turns.
pub fn CreditOrder.turns(self, count: Size) -> List<Size> {
  claim every case in result { case < count }
  claim every case in 0..count { result.has(case) }
  claim every i, a in result {
    every j, b in result {
      if i < j { @puts_before(a, b) }
    }
  }

  List.filled_by(count, turn => Size(if self is :first_to_last { turn } else { count - 1 - turn }))
}

// An older booking or exclusion is taken for a mistyped year. Only the years' numbers are compared.
const max_years_before_hearing = 100

// Why no worksheet can be made. A span is given by its position in `custody`, and a period by its
// position in `excluded`.
pub type Problem =
  | repeated_case(Text)
  | follows_no_earlier_sentence(number: Text, followed: Text)
  | carries_from_no_other_case(number: Text, source: Text)
  | offense_after_hearing(Text)
  | unknown_case(span: Size, number: Text)
  | released_before_booking(span: Size)
  | after_hearing(span: Size)
  | booked_too_long_ago(span: Size)
  | needs_times(span: Size)
  | excluded_too_long_ago(period: Size)
  | past_the_calendar(Text)

pub Problem is Shown {
  fn text(self) -> Text {
    match self {
      :repeated_case(number) => "case {number} is listed twice"
      :follows_no_earlier_sentence(number, followed) =>
        "case {number} is consecutive to {followed}, which isn't a sentenced case listed above it"
      :carries_from_no_other_case(number, source) =>
        "case {number} carries from {source}, which isn't another case in cases"
      :offense_after_hearing(number) => "case {number} has an offense date after the hearing"
      :unknown_case(span, number) => "custody[{span}] is held on {number}, which isn't in cases"
      :released_before_booking(span) => "custody[{span}] ends before it begins"
      :after_hearing(span) =>
        "custody[{span}] has a date after the hearing (leave out \"to\" if still held)"
      :booked_too_long_ago(span) =>
        "custody[{span}] begins more than {max_years_before_hearing} years before the hearing"
      :needs_times(span) => "custody[{span}] needs times of day, since the rules count hours"
      :excluded_too_long_ago(period) =>
        "excluded[{period}] begins more than {max_years_before_hearing} years before the hearing"
      :past_the_calendar(number) => "case {number} would run to the end of the year 9999 or later"
    }
  }
}

// Reads a docket from JSON. An unknown field is refused, so a misspelled rule can't go unnoticed.
pub fn Docket.read(source: [u8]) -> Docket fails json.Error { json.decode_strict<Docket>(source) }

pub spec fn Docket.is_consistent(self) -> Bool {
  opaque

  (every at, case in @cases { is_valid_case(case, @cases[..at]) })
    and (every case in @cases { @is_valid_carrying(case) })
    and (every span in @custody { @is_valid_span(span) })
    and every period in @excluded { @hearing.year - period.from.year <= 100 }
}

spec fn is_valid_case(case: Case, above: [Case]) -> Bool {
  (every other in above { other.number != case.number })
    and if case.sentence is some(sentence) {
      every followed in sentence.consecutive_to {
        any other in above { other.number == followed and other.sentence is not none }
      }
    }
}

spec fn Docket.is_valid_carrying(self, case: Case) -> Bool {
  (case.offense_date else @hearing) <= @hearing
    and if case.sentence is some(sentence) {
      every source in sentence.carry_from {
        source != case.number and any other in @cases { other.number == source }
      }
    }
}

spec fn Docket.is_valid_span(self, span: Span) -> Bool {
  (every number in span.held_on {
    any case in @cases { case.number == number }
  })
    and @is_valid_stamp(span.from)
    and @hearing.year - span.from.date.year <= 100
    and if span.to is some(release) { @is_valid_stamp(release) and is_in_order(span.from, release) }
}

spec fn Docket.is_valid_stamp(self, written: Stamp) -> Bool {
  written.date <= @hearing
    and if @rules.partial_days is :minimum_hours(_) { written.minute is not none }
}

// A booking with no time may have been at the start of its date, and a release at the end.
spec fn is_in_order(booking: Stamp, release: Stamp) -> Bool {
  booking.date < release.date
    or (booking.date == release.date
      and (booking.minute else 0) <= (release.minute else stamp.minutes_per_day))
}

// Fails with the first entry that contradicts another.
pub fn Docket.check(self) fails Problem {
  claim succeeds == @is_consistent()

  for at, case in @cases { check_case(case, @cases[..at]) }
  for case in @cases { @check_carrying(case) }
  for at, span in @custody { @check_span(span, at) }
  for at, period in @excluded {
    if @is_too_long_ago(period.from) { fail Problem.excluded_too_long_ago(at) }
  }
}

fn Docket.is_too_long_ago(self, date: Date) -> Bool {
  @hearing.year - date.year > max_years_before_hearing
}

// A sentence can only follow one above it, which also rules out circles.
fn check_case(case: Case, above: [Case]) {
  claim succeeds == is_valid_case(case, above)

  if above.any(other => other.number == case.number) { fail Problem.repeated_case(case.number) }
  sentence = case.sentence else return
  for followed in sentence.consecutive_to {
    if not above.any(other => other.number == followed and other.sentence is not none) {
      fail Problem.follows_no_earlier_sentence(case.number, followed)
    }
  }
}

fn Docket.check_carrying(self, case: Case) {
  claim succeeds == @is_valid_carrying(case)

  if case.is_before_offense(@hearing) { fail Problem.offense_after_hearing(case.number) }
  sentence = case.sentence else return
  for source in sentence.carry_from {
    if source == case.number or not @cases.any(other => other.number == source) {
      fail Problem.carries_from_no_other_case(case.number, source)
    }
  }
}

fn Docket.check_span(self, span: Span, at: Size) {
  claim succeeds == @is_valid_span(span)

  for number in span.held_on {
    if not @cases.any(case => case.number == number) { fail Problem.unknown_case(at, number) }
  }

  @check_stamp(span.from, at)
  if @is_too_long_ago(span.from.date) { fail Problem.booked_too_long_ago(at) }

  release = span.to else return
  @check_stamp(release, at)
  if release.is_before(span.from) { fail Problem.released_before_booking(at) }
}

fn Docket.check_stamp(self, written: Stamp, span: Size) {
  if written.date > @hearing { fail Problem.after_hearing(span) }
  if @rules.partial_days is :minimum_hours(_) and written.minute is none {
    fail Problem.needs_times(span)
  }
}
