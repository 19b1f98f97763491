// Finds entries that are likely to be the clerk's slips. They're flagged, and change no credit.
import time { Date }
import ./chains
import ./custody { was_held }
import ./docket { Case, Docket }
import ./gaps { Gap }

// A run of dates that a case was held on before its offense. Both ends are included.
pub data HeldBeforeOffense { case: Size, from: Date, to: Date }

pub spec fn is_flagged(runs: [HeldBeforeOffense], at: Int, date: Date) -> Bool {
  any run in runs { run.case == at and run.from <= date <= run.to }
}

// Just those dates are flagged. The runs go by case and then by date, and no two of a case's meet.
pub spec fn flags_custody_before_offenses(runs: [HeldBeforeOffense], entered: Docket) -> Bool {
  (every run in runs { run.case < entered.cases.size })
    and are_in_order(runs)
    and every at in 0..entered.cases.size {
      every date: Date {
        is_flagged(runs, at, date) == is_held_too_early(entered, at, date)
      }
    }
}

spec fn is_held_too_early(entered: Docket, at: Int, date: Date) -> Bool {
  entered.cases[at].offense_date is some(offense)
    and date < offense
    and was_held(entered, entered.cases[at].number, date)
}

spec fn are_in_order(runs: [HeldBeforeOffense]) -> Bool {
  (every run in runs { run.from <= run.to }) and every at in 1..runs.size {
    runs[at - 1].case < runs[at].case
      or (runs[at - 1].case == runs[at].case
        and time.days_between(runs[at - 1].to, runs[at].from) > 1)
  }
}

pub fn held_before_offense(entered: Docket) -> List<HeldBeforeOffense> {
  proved require entered.is_consistent()
  claim flags_custody_before_offenses(result, entered)

  var runs = List<HeldBeforeOffense>()
  for case in 0..entered.cases.size {
    invariant every done in 0..case {
      every date: Date {
        is_flagged(runs, done, date) == is_held_too_early(entered, done, date)
      }
    }

    runs = with_runs(runs, case, early_dates(entered, case))
  }

  runs
}

fn early_dates(entered: Docket, at: Size) -> List<Gap> {
  proved require entered.is_consistent() and at < entered.cases.size
  claim gaps.are_apart(result)
  claim every date: Date {
    gaps.is_flagged(result, date) == is_held_too_early(entered, at, date)
  }

  case = entered.cases[at]
  if case.offense_date is none { return [] }
  stays = entered.custody.filter(span => span.held_on.has(case.number))
  gaps.join(custody.dates_to_hearing(entered).filter(date => {
    case.is_before_offense(date) and stays.any(span => custody.includes(span, date))
  }))
}

fn with_runs(
  take runs: List<HeldBeforeOffense>,
  case: Size,
  dates: [Gap],
) -> List<HeldBeforeOffense> {
  proved require are_in_order(runs) and gaps.are_apart(dates)
  proved require every run in runs { run.case < case }
  claim are_in_order(result) and every run in result { run.case <= case }
  claim every date: Date {
    is_flagged(result, case, date) == gaps.is_flagged(dates, date)
  }

  claim every other in 0..case {
    every date: Date {
      is_flagged(result, other, date) == is_flagged(runs, other, date)
    }
  }

  runs + dates.map(gap => HeldBeforeOffense { case, from: gap.from, to: gap.to })
}

// Just those counts are listed, once each and in the docket's order.
pub spec fn lists_forgotten_counts(listed: [Size], entered: Docket) -> Bool {
  (every at in listed { at < entered.cases.size })
    and (every at, count in entered.cases { listed.has(at) == is_forgotten(entered, count) })
    and every place in 1..listed.size { listed[place - 1] < listed[place] }
}

spec fn is_forgotten(entered: Docket, count: Case) -> Bool {
  count.sentence is not none
    and (every span in entered.custody { not span.held_on.has(count.number) })
    and any other in entered.cases {
      chains.are_counts_of_one_case(count, other)
        and any span in entered.custody { span.held_on.has(other.number) }
    }
}

pub fn counts_on_no_stay(entered: Docket) -> List<Size> {
  claim lists_forgotten_counts(result, entered)

  held = entered.cases.filter(case => is_on_a_stay(case, entered))
  var listed = List<Size>()
  for at, count in entered.cases {
    invariant every done in listed { done < at }
    invariant every done in 0..at {
      listed.has(done) == is_forgotten(entered, entered.cases[done])
    }

    if count.sentence is not none
        and not is_on_a_stay(count, entered)
        and held.any(other => other.case_name() == count.case_name()) {
      listed.push(at)
    }
  }

  listed
}

fn is_on_a_stay(case: Case, entered: Docket) -> Bool {
  entered.custody.any(span => span.held_on.has(case.number))
}
