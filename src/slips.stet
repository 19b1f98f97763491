// The flags for what looks like a slip in the docket, in the order in which they're printed. They
// need only the docket, and change no credit. Each has its rule first, and then its code.
import time { Date }
import ./chains
import ./custody { is_in_calendar, touches, was_held }
import ./date_runs { DateRun, are_apart, is_flagged }
import ./docket { Case, Docket, Period, Span }

// Where nothing accounts for a date, a booking may be missing.
pub spec fn flags_unexplained_gaps(runs: [DateRun], entered: Docket) -> Bool {
  are_apart(runs) and every date: Date { is_flagged(runs, date) == is_unexplained(entered, date) }
}

// The hearing accounts for its own date.
spec fn is_unexplained(entered: Docket, date: Date) -> Bool {
  is_in_calendar(entered, date)
    and date != entered.hearing
    and (every span in entered.custody { not touches(span, date) })
    and (every period in entered.explained_gaps { date < period.from or period.to < date })
    and (every period in entered.excluded { date < period.from or period.to < date })
}

pub fn unexplained_gaps(entered: Docket) -> List<DateRun> {
  claim flags_unexplained_gaps(result, entered)

  dates = custody.dates_to_hearing(entered).filter(date => not is_accounted_for(date, entered))
  date_runs.join(dates)
}

fn is_accounted_for(date: Date, entered: Docket) -> Bool {
  date == entered.hearing
    or entered.custody.any(span => custody.includes(span, date))
    or entered.explained_gaps.any(period => period.from <= date <= period.to)
    or entered.excluded.any(period => period.from <= date <= period.to)
}

// Where a date is both in custody and out of it, a release may be missing.
pub spec fn flags_overlaps(runs: [DateRun], entered: Docket) -> Bool {
  are_apart(runs) and every date: Date { is_flagged(runs, date) == is_overlap(entered, date) }
}

// A stay and an explained gap both cover the date, and it isn't one on which the defendant left
// that stay for that gap, or came back from that gap to that stay.
spec fn is_overlap(entered: Docket, date: Date) -> Bool {
  any span in entered.custody {
    any period in entered.explained_gaps {
      span.from.date <= date <= (span.to?.date else entered.hearing)
        and period.from <= date <= period.to
        and not (span.to?.date == date and period.from == date)
        and not (span.from.date == date and period.to == date)
    }
  }
}

pub fn overlaps(entered: Docket) -> List<DateRun> {
  proved require entered.is_consistent()
  claim flags_overlaps(result, entered)

  date_runs.join(custody.dates_to_hearing(entered).filter(date => is_held_while_out(date, entered)))
}

fn is_held_while_out(date: Date, entered: Docket) -> Bool {
  // This saves trying every pair of a gap and a stay on a date out of custody.
  if not entered.custody.any(span => custody.includes(span, date)) { return false }

  entered.explained_gaps.any(period => {
    period.from <= date <= period.to and entered.custody.any(span => {
      custody.includes(span, date) and not is_leaving_or_returning(date, span, period)
    })
  })
}

// The date of bonding out, or of coming back, rightly belongs to both the stay and the gap.
fn is_leaving_or_returning(date: Date, span: Span, period: Period) -> Bool {
  (date == period.from and date == span.to?.date) or (date == period.to and date == span.from.date)
}

// A run of dates that a case was held on before its offense, as the worksheet lists it.
pub data HeldBeforeOffense { case: Size, from: Date, to: Date }

// Where a case was held on before its offense, either date may be mistyped. The list goes by case.
pub spec fn flags_custody_before_offenses(listed: [HeldBeforeOffense], entered: Docket) -> Bool {
  (every item in listed { item.case < entered.cases.size })
    and goes_by_case(listed)
    and every at in 0..entered.cases.size { flags_early_dates(runs_of(listed, at), entered, at) }
}

spec fn goes_by_case(listed: [HeldBeforeOffense]) -> Bool {
  every place in 1..listed.size { listed[place - 1].case <= listed[place].case }
}

pub spec fn runs_of(listed: [HeldBeforeOffense], at: Int) -> [DateRun] {
  listed.filter(item => item.case == at).map(item => DateRun { from: item.from, to: item.to })
}

spec fn flags_early_dates(runs: [DateRun], entered: Docket, at: Int) -> Bool {
  are_apart(runs) and every date: Date {
    is_flagged(runs, date) == is_held_too_early(entered, at, date)
  }
}

spec fn is_held_too_early(entered: Docket, at: Int, date: Date) -> Bool {
  entered.cases[at].offense_date is some(offense)
    and date < offense
    and was_held(entered, entered.cases[at].number, date)
}

pub fn held_before_offense(entered: Docket) -> List<HeldBeforeOffense> {
  proved require entered.is_consistent()
  claim flags_custody_before_offenses(result, entered)

  var listed = List<HeldBeforeOffense>()
  for case in 0..entered.cases.size { listed = with_runs(listed, case, early_dates(entered, case)) }

  listed
}

fn early_dates(entered: Docket, at: Size) -> List<DateRun> {
  proved require entered.is_consistent() and at < entered.cases.size
  claim flags_early_dates(result, entered, at)

  case = entered.cases[at]
  if case.offense_date is none { return [] }
  stays = entered.custody.filter(span => span.held_on.has(case.number))
  date_runs.join(custody.dates_to_hearing(entered).filter(date => {
    case.is_before_offense(date) and stays.any(span => custody.includes(span, date))
  }))
}

fn with_runs(
  take listed: List<HeldBeforeOffense>,
  case: Size,
  runs: [DateRun],
) -> List<HeldBeforeOffense> {
  proved require goes_by_case(listed) and every item in listed { item.case < case }
  claim goes_by_case(result) and every item in result { item.case <= case }
  claim runs_of(result, case) == runs
  claim every other in 0..case { runs_of(result, other) == runs_of(listed, other) }

  listed + runs.map(run => HeldBeforeOffense { case, from: run.from, to: run.to })
}

// Where a count is on none of its case's stays, it may have been left off them. Just those counts
// are listed, once each and in the docket's order.
pub spec fn flags_forgotten_counts(listed: [Size], entered: Docket) -> Bool {
  (every at in listed { at < entered.cases.size })
    and (every at, count in entered.cases { listed.has(at) == is_forgotten(entered, count) })
    and every place in 1..listed.size { listed[place - 1] < listed[place] }
}

spec fn is_forgotten(entered: Docket, count: Case) -> Bool {
  count.sentence is not none
    and (every span in entered.custody { not span.held_on.has(count.number) })
    and any other in entered.cases {
      chains.are_counts_of_one_case(count, other)
        and any span in entered.custody { span.held_on.has(other.number) }
    }
}

pub fn counts_on_no_stay(entered: Docket) -> List<Size> {
  claim flags_forgotten_counts(result, entered)

  held = entered.cases.filter(case => is_on_a_stay(case, entered))
  var listed = List<Size>()
  for at, count in entered.cases {
    invariant every done in listed { done < at }
    invariant every done in 0..at {
      listed.has(done) == is_forgotten(entered, entered.cases[done])
    }

    if count.sentence is not none
        and not is_on_a_stay(count, entered)
        and held.any(other => other.case_name() == count.case_name()) {
      listed.push(at)
    }
  }

  listed
}

fn is_on_a_stay(case: Case, entered: Docket) -> Bool {
  entered.custody.any(span => span.held_on.has(case.number))
}
