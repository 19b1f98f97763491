// Finds entries that are likely to be the clerk's slips. They're flagged, and change no credit.
import time { Date }
import ./custody { was_held }
import ./docket { Docket }

// A run of dates that a case was held on before its offense. Both ends are included.
pub data HeldBeforeOffense { case: Size, from: Date, to: Date }

pub spec fn is_flagged(runs: [HeldBeforeOffense], at: Int, date: Date) -> Bool {
  any run in runs { run.case == at and run.from <= date <= run.to }
}

// Just those dates are flagged. The runs go by case and then by date, and no two of a case's meet.
pub spec fn flags_custody_before_offenses(runs: [HeldBeforeOffense], entered: Docket) -> Bool {
  (every run in runs { run.case < entered.cases.size })
    and are_in_order(runs)
    and every at in 0..entered.cases.size {
      every date: Date {
        is_flagged(runs, at, date) == is_held_too_early(entered, at, date)
      }
    }
}

spec fn is_held_too_early(entered: Docket, at: Int, date: Date) -> Bool {
  entered.cases[at].offense_date is some(offense)
    and date < offense
    and was_held(entered, entered.cases[at].number, date)
}

spec fn are_in_order(runs: [HeldBeforeOffense]) -> Bool {
  (every run in runs { run.from <= run.to }) and every at in 1..runs.size {
    runs[at - 1].case < runs[at].case
      or (runs[at - 1].case == runs[at].case
        and time.days_between(runs[at - 1].to, runs[at].from) > 1)
  }
}
