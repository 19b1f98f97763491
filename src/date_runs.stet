// A flag is given once for each unbroken run of dates, whether they're in custody or out of it.
import time { Date }

// Both ends are included.
pub type DateRun = Gap

// The library's callers know a run by this name, and see it if they print one. Use DateRun here.
pub data Gap { from: Date, to: Date }

pub spec fn is_flagged(runs: [DateRun], date: Date) -> Bool {
  any run in runs { run.from <= date <= run.to }
}

// The runs are in order, and no two overlap or meet. So each is flagged once, at its full length.
pub spec fn are_apart(runs: [DateRun]) -> Bool {
  (every run in runs { run.from <= run.to })
    and every at in 1..runs.size { time.days_between(runs[at - 1].to, runs[at].from) > 1 }
}

// Makes one run of each stretch of neighboring dates.
pub fn join(dates: [Date]) -> List<DateRun> {
  proved require every at in 1..dates.size { dates[at - 1] < dates[at] }
  claim are_apart(result)
  claim every date: Date { is_flagged(result, date) == dates.has(date) }

  var runs = List<DateRun>()
  for at, next in dates {
    invariant are_apart(runs)
    invariant if runs.last() is some(run) { at > 0 and run.to == dates[at - 1] }
    invariant every date: Date { is_flagged(runs, date) == dates[..at].has(date) }

    if runs.last() is some(run) and time.days_between(run.to, next) == 1 {
      runs[runs.size - 1].to = next
    } else {
      runs.push(DateRun { from: next, to: next })
    }
  }

  runs
}
