// The flags for credit that the defendant might be missing, in the order in which they're printed.
// They're found once the days have been assigned. Each has its rule first, and then its code.
import time { Date }
import ./carrying { Credits }
import ./case_lines { CaseLine }
import ./custody
import ./date_runs { DateRun, are_apart, is_flagged }
import ./day_lines { DayLine, shows_spare }
import ./docket { Docket }
import ./eligibility { has_cases_of }
import ./ledger { Ledger, Limits }
import ./promises { has_credit, is_spare }

// The judge should know of days that went to no case, while a sentence could still use them.
pub spec fn flags_unused_days(
  runs: [DateRun],
  days: [DayLine],
  lines: [CaseLine],
  entered: Docket,
) -> Bool {
  are_apart(runs) and every date: Date {
    is_flagged(runs, date)
      == any day in days { day.date == date and could_be_carried(day, lines, entered) }
  }
}

// The date is spare on some case and no case got it, though some sentence has days left and no
// offense date after it.
spec fn could_be_carried(day: DayLine, lines: [CaseLine], entered: Docket) -> Bool {
  (any at in 0..day.outcomes.size { is_spare(day, at, entered) })
    and not has_credit(day)
    and any at, line in lines {
      line.slot.days > 0 and (entered.cases[at].offense_date else day.date) <= day.date
    }
}

pub fn unused_days(
  entered: Docket,
  own: Ledger,
  days: [DayLine],
  lines: [CaseLine],
) -> List<DateRun> {
  proved require lines.size == entered.cases.size and own.totals.size == lines.size
  proved require own.holders.size == days.size
  proved require every i, a in days {
    every j, b in days {
      if i < j { a.date < b.date }
    }
  }

  proved require every at, day in days { shows_spare(day, own, at, entered) }
  claim flags_unused_days(result, days, lines, entered)

  var dates = List<Date>()
  for at, day in days {
    invariant every date: Date {
      dates.has(date)
        == any done in days[..at] { done.date == date and could_be_carried(done, lines, entered) }
    }

    if not day.outcomes.any(outcome => outcome.counts())
        and any case in 0..lines.size { own.is_spare(case, at) }
        and (any case, line in lines {
          line.slot.days > 0 and not entered.cases[case].is_before_offense(day.date)
        }) {
      dates.push(day.date)
    }
  }

  date_runs.join(dates)
}

// A search that couldn't make sure of the best totals matters only if some term isn't covered.
pub spec fn is_short_of_a_term(lines: [CaseLine]) -> Bool {
  any line in lines { line.credit < line.term_days }
}

pub fn trading_might_give_more(credits: Credits, lines: [CaseLine]) -> Bool {
  not credits.is_known_best and lines.any(line => line.slot.days > 0)
}

// Credit on a short sentence that runs beside a longer one brings release no nearer, though the
// same days might have on a sentence that follows. The judge is told of any date that's sooner.
pub spec fn ends_after(lines: [CaseLine], date: Date) -> Bool {
  any line in lines { line.ends is some(ends) and date < ends }
}

pub fn sooner_in_opposite_order(
  entered: Docket,
  calendar: [custody.Day],
  limits: Limits,
  lines: [CaseLine],
) -> Date? {
  proved require limits.is_sound() and has_cases_of(limits, entered)
  proved require limits.is_eligible.size == calendar.size
  claim if result is some(sooner) { ends_after(lines, sooner) }

  ends = try case_lines.latest_end(lines)
  order = entered.rules.credit_order.opposite()
  opposite = carrying.assign(entered.cases, entered.rules.spare_days, calendar, limits, order)
  would_end = try case_lines.latest_end(case_lines.of(entered, opposite))
  if would_end < ends { would_end } else { none }
}
