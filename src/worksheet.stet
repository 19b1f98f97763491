// Turns a docket into the worksheet for the hearing.
part proofs/worksheet, proofs/no_carrying, proofs/counts

import json { Json }
import time { Date }
import ./assignment
import ./carrying { Credits }
import ./case_lines { CaseLine }
import ./chains { are_rivals, follows }
import ./custody
import ./date_runs { DateRun, are_apart, is_flagged }
import ./day_lines { DayLine, NotCarried, day_line, matches_ledgers, shows_spare }
import ./docket { Docket }
import ./eligibility { has_cases_of, limits_of }
import ./ledger { Ledger, Limits }
import ./promises {
  accounts_for, accounts_for_offers, adds_up, carried_days, credits_no_chain_twice,
  credits_only_the_past, has_credit, is_latest_end, is_scheduled, is_spare, lists_each_date_once,
  serves_in_turn, serves_the_term,
}
import ./schedule { Slot }
import ./slips { HeldBeforeOffense }

// The fields with defaults are those that older JSON lacks.
pub data Worksheet {
  cases: List<CaseLine>,  // In the docket's order.
  days: List<DayLine>,    // Every date from the first booking to the hearing.
  unexplained_gaps: List<DateRun>,
  overlaps: List<DateRun> = [],     // Custody during an explained gap.
  unused_days: List<DateRun> = [],  // Spare days that an order could carry over.
  may_miss_credit: Bool = false,    // The search couldn't make sure that the totals are the best.
  held_before_offense: List<HeldBeforeOffense> = [],
  counts_on_no_stay: List<Size> = [],
  sooner_in_opposite_order: Date?,  // The final date by the other credit order, if it's earlier.
}

pub Worksheet is Json

pub fn prepare(entered: Docket) -> Worksheet fails docket.Problem {
  claim succeeds == (entered.is_consistent() and schedule.fits_the_calendar(entered))
  claim if succeeds { lists_each_date_once(result.days, entered) }
  claim if succeeds {
    every day in result.days { credits_no_chain_twice(day, entered) }
  }

  claim if succeeds {
    every day in result.days { accounts_for(day, entered) }
  }

  claim if succeeds {
    every day in result.days { accounts_for_offers(day, entered) }
  }

  // Whatever was mistyped, no worksheet reaches back more than a hundred years.
  claim if succeeds {
    every day in result.days { day.date.year >= entered.hearing.year - 100 }
  }

  // Nor does an entry that reaches back so far cost anyone a day.
  claim if succeeds {
    every period in entered.excluded { period.from.year >= entered.hearing.year - 100 }
  }

  claim if succeeds { credits_only_the_past(result.days, entered) }
  claim if succeeds { adds_up(result.cases, result.days) }
  claim if succeeds { is_scheduled(result.cases, entered) }
  claim if succeeds {
    serves_in_turn(result.cases, entered) and every line in result.cases { serves_the_term(line) }
  }

  claim if succeeds and result.sooner_in_opposite_order is some(sooner) {
    any line in result.cases { line.ends is some(ends) and sooner < ends }
  }

  claim if succeeds {
    slips.flags_unexplained_gaps(result.unexplained_gaps, entered)
  }

  claim if succeeds { slips.flags_overlaps(result.overlaps, entered) }
  claim if succeeds {
    flags_credit_while_out(result.days, result.overlaps, entered)
  }

  claim if succeeds { are_apart(result.unused_days) }
  claim if succeeds {
    every date: Date {
      is_flagged(result.unused_days, date) == any day in result.days {
        day.date == date and could_be_carried(day, result.cases, entered)
      }
    }
  }

  claim if succeeds and result.may_miss_credit {
    any line in result.cases { line.credit < line.term_days }
  }

  claim if succeeds {
    slips.flags_custody_before_offenses(result.held_before_offense, entered)
  }

  // Nobody is credited with a day from before the offense unless the judge is told.
  claim if succeeds {
    every day in result.days {
      flags_credit_before_offense(day, result.held_before_offense, entered)
    }
  }

  claim if succeeds {
    slips.flags_forgotten_counts(result.counts_on_no_stay, entered)
  }

  // A case's own days are just those that the search gives it before anything is carried.
  claim if succeeds {
    limits_of(entered, custody.calendar(entered)) returns alone
      and has_own_days(
        result.days,
        custody.calendar(entered),
        assignment.assign(alone, entered.rules.credit_order).ledger,
      )
  }

  entered.check()
  calendar = custody.calendar(entered)
  limits = limits_of(entered, calendar)
  rules = entered.rules
  credits = carrying.assign(entered.cases, rules.spare_days, calendar, limits, rules.credit_order)
  days = List.filled_by(calendar.size, day => day_line(entered, calendar[day], credits, day))

  // Without this step, the proof of `adds_up` takes a long search.
  prove every case, total in credits.own.totals {
    total == days.count(day => day.outcomes.get(case) is some(:credited))
  } by {
    counts_agree(days, credits.own.holders, case)
  }

  prove every case, total in credits.carried.totals { total == carried_days(days, case) } by {
    carried_counts_agree(days, credits.carried.holders, case)
  }

  cases = case_lines.of(entered, credits)
  proof dates_agree(cases, entered)
  overlaps = slips.overlaps(entered)
  proof credit_while_out_is_flagged(days, overlaps, entered)
  held_before_offense = slips.held_before_offense(entered)
  proof credit_before_offense_is_flagged(days, held_before_offense, entered)
  Worksheet {
    cases,
    days,
    unexplained_gaps: slips.unexplained_gaps(entered),
    overlaps,
    unused_days: unused_days(entered, credits.own, days, cases),
    may_miss_credit: not credits.is_known_best and cases.any(line => line.slot.days > 0),
    held_before_offense,
    counts_on_no_stay: slips.counts_on_no_stay(entered),
    sooner_in_opposite_order: sooner_in_opposite_order(
      entered, calendar, credits.own.limits, cases,
    ),
  }
}

// An explained gap never changes a credit or an end date.
pub proof fn explained_gaps_change_no_case(entered: Docket, explained_gaps: List<docket.Period>) {
  spec other = Docket { ..entered, explained_gaps }
  claim if prepare(entered) returns a and prepare(other) returns b { a.cases == b.cases }
}

// The last date that any sentence runs to, or none if there are no sentences.
pub fn Worksheet.final_date(self) -> Date? {
  claim is_latest_end(result, @cases)

  case_lines.latest_end(@cases)
}

// Credit on a short sentence that runs beside a longer one brings release no nearer, though the
// same days might have on a sentence that follows. The judge should know when that has happened.
fn sooner_in_opposite_order(
  entered: Docket,
  calendar: [custody.Day],
  limits: Limits,
  lines: [CaseLine],
) -> Date? {
  proved require limits.is_sound() and has_cases_of(limits, entered)
  proved require limits.is_eligible.size == calendar.size
  claim if result is some(sooner) {
    any line in lines { line.ends is some(ends) and sooner < ends }
  }

  ends = try case_lines.latest_end(lines)
  order = entered.rules.credit_order.opposite()
  opposite = carrying.assign(entered.cases, entered.rules.spare_days, calendar, limits, order)
  would_end = try case_lines.latest_end(case_lines.of(entered, opposite))
  if would_end < ends { would_end } else { none }
}

// The judge should know of days that went to no case, while a sentence could still use them.
fn unused_days(entered: Docket, own: Ledger, days: [DayLine], lines: [CaseLine]) -> List<DateRun> {
  proved require lines.size == entered.cases.size and own.totals.size == lines.size
  proved require own.holders.size == days.size
  proved require every i, a in days {
    every j, b in days {
      if i < j { a.date < b.date }
    }
  }

  proved require every at, day in days { shows_spare(day, own, at, entered) }
  claim are_apart(result)
  claim every date: Date {
    is_flagged(result, date)
      == any day in days { day.date == date and could_be_carried(day, lines, entered) }
  }

  var dates = List<Date>()
  for at, day in days {
    invariant every date: Date {
      dates.has(date)
        == any done in days[..at] { done.date == date and could_be_carried(done, lines, entered) }
    }

    if not day.outcomes.any(outcome => outcome.counts())
        and any case in 0..lines.size { own.is_spare(case, at) }
        and (any case, line in lines {
          line.slot.days > 0 and not entered.cases[case].is_before_offense(day.date)
        }) {
      dates.push(day.date)
    }
  }

  date_runs.join(dates)
}

// The date is spare on some case and no case got it, though some sentence has days left and no
// offense date after it.
spec fn could_be_carried(day: DayLine, lines: [CaseLine], entered: Docket) -> Bool {
  (any at in 0..day.outcomes.size { is_spare(day, at, entered) })
    and not has_credit(day)
    and any at, line in lines {
      line.slot.days > 0 and (entered.cases[at].offense_date else day.date) <= day.date
    }
}

// Nobody is credited with a day in the middle of an explained gap unless the judge is told.
spec fn flags_credit_while_out(days: [DayLine], overlaps: [DateRun], entered: Docket) -> Bool {
  every day in days {
    every period in entered.explained_gaps {
      if has_credit(day) and period.from < day.date < period.to { is_flagged(overlaps, day.date) }
    }
  }
}

spec fn flags_credit_before_offense(
  day: DayLine,
  runs: [HeldBeforeOffense],
  entered: Docket,
) -> Bool {
  every at, case in entered.cases {
    if day.outcomes.get(at) is some(:credited | :carried_from(_))
        and case.offense_date is some(offense)
        and day.date < offense {
      is_flagged(slips.runs_of(runs, at), day.date)
    }
  }
}

spec fn has_own_days(days: [DayLine], calendar: [custody.Day], own: Ledger) -> Bool {
  days.size == calendar.size and days.size == own.holders.size and every at, day in days {
    day.date == calendar[at].date and every case, outcome in day.outcomes {
      (outcome is :credited) == own.holders[at].has(case)
    }
  }
}
