// Turns a docket into the worksheet for the hearing.
part proofs/worksheet, proofs/no_carrying, proofs/counts

import json { Json }
import time { Date }
import ./assignment
import ./carrying { Credits }
import ./case_lines { CaseLine }
import ./chains { are_rivals, follows }
import ./custody
import ./date_runs { DateRun, are_apart, is_flagged }
import ./day_lines { DayLine, NotCarried, day_line, matches_ledgers, shows_spare }
import ./docket { Docket }
import ./eligibility { has_cases_of, limits_of }
import ./ledger { Ledger, Limits }
import ./missed_credit
import ./promises {
  accounts_for, accounts_for_offers, adds_up, carried_days, credits_no_chain_twice,
  credits_only_the_past, has_credit, is_latest_end, is_scheduled, is_spare, lists_each_date_once,
  serves_in_turn, serves_the_term,
}
import ./schedule { Slot }
import ./slips { HeldBeforeOffense }

// The fields with defaults are those that older JSON lacks.
pub data Worksheet {
  cases: List<CaseLine>,  // In the docket's order.
  days: List<DayLine>,    // Every date from the first booking to the hearing.
  unexplained_gaps: List<DateRun>,
  overlaps: List<DateRun> = [],     // Custody during an explained gap.
  unused_days: List<DateRun> = [],  // Spare days that an order could carry over.
  may_miss_credit: Bool = false,    // The search couldn't make sure that the totals are the best.
  held_before_offense: List<HeldBeforeOffense> = [],
  counts_on_no_stay: List<Size> = [],
  sooner_in_opposite_order: Date?,  // The final date by the other credit order, if it's earlier.
}

pub Worksheet is Json

pub fn prepare(entered: Docket) -> Worksheet fails docket.Problem {
  claim succeeds == (entered.is_consistent() and schedule.fits_the_calendar(entered))
  claim if succeeds { lists_each_date_once(result.days, entered) }
  claim if succeeds {
    every day in result.days { credits_no_chain_twice(day, entered) }
  }

  claim if succeeds {
    every day in result.days { accounts_for(day, entered) }
  }

  claim if succeeds {
    every day in result.days { accounts_for_offers(day, entered) }
  }

  // Whatever was mistyped, no worksheet reaches back more than a hundred years.
  claim if succeeds {
    every day in result.days { day.date.year >= entered.hearing.year - 100 }
  }

  // Nor does an entry that reaches back so far cost anyone a day.
  claim if succeeds {
    every period in entered.excluded { period.from.year >= entered.hearing.year - 100 }
  }

  claim if succeeds { credits_only_the_past(result.days, entered) }
  claim if succeeds { adds_up(result.cases, result.days) }
  claim if succeeds { is_scheduled(result.cases, entered) }
  claim if succeeds {
    serves_in_turn(result.cases, entered) and every line in result.cases { serves_the_term(line) }
  }

  claim if succeeds and result.sooner_in_opposite_order is some(sooner) {
    missed_credit.ends_after(result.cases, sooner)
  }

  claim if succeeds {
    slips.flags_unexplained_gaps(result.unexplained_gaps, entered)
  }

  claim if succeeds { slips.flags_overlaps(result.overlaps, entered) }
  claim if succeeds {
    flags_credit_while_out(result.days, result.overlaps, entered)
  }

  claim if succeeds {
    missed_credit.flags_unused_days(result.unused_days, result.days, result.cases, entered)
  }

  claim if succeeds and result.may_miss_credit { missed_credit.is_short_of_a_term(result.cases) }
  claim if succeeds {
    slips.flags_custody_before_offenses(result.held_before_offense, entered)
  }

  // Nobody is credited with a day from before the offense unless the judge is told.
  claim if succeeds {
    every day in result.days {
      flags_credit_before_offense(day, result.held_before_offense, entered)
    }
  }

  claim if succeeds {
    slips.flags_forgotten_counts(result.counts_on_no_stay, entered)
  }

  // A case's own days are just those that the search gives it before anything is carried.
  claim if succeeds {
    limits_of(entered, custody.calendar(entered)) returns alone
      and has_own_days(
        result.days,
        custody.calendar(entered),
        assignment.assign(alone, entered.rules.credit_order).ledger,
      )
  }

  entered.check()
  calendar = custody.calendar(entered)
  limits = limits_of(entered, calendar)
  rules = entered.rules
  credits = carrying.assign(entered.cases, rules.spare_days, calendar, limits, rules.credit_order)
  days = List.filled_by(calendar.size, day => day_line(entered, calendar[day], credits, day))

  // Without this step, the proof of `adds_up` takes a long search.
  prove every case, total in credits.own.totals {
    total == days.count(day => day.outcomes.get(case) is some(:credited))
  } by {
    counts_agree(days, credits.own.holders, case)
  }

  prove every case, total in credits.carried.totals { total == carried_days(days, case) } by {
    carried_counts_agree(days, credits.carried.holders, case)
  }

  cases = case_lines.of(entered, credits)
  proof dates_agree(cases, entered)
  overlaps = slips.overlaps(entered)
  proof credit_while_out_is_flagged(days, overlaps, entered)
  held_before_offense = slips.held_before_offense(entered)
  proof credit_before_offense_is_flagged(days, held_before_offense, entered)
  Worksheet {
    cases,
    days,
    unexplained_gaps: slips.unexplained_gaps(entered),
    overlaps,
    unused_days: missed_credit.unused_days(entered, credits.own, days, cases),
    may_miss_credit: missed_credit.trading_might_give_more(credits, cases),
    held_before_offense,
    counts_on_no_stay: slips.counts_on_no_stay(entered),
    sooner_in_opposite_order: missed_credit.sooner_in_opposite_order(
      entered, calendar, credits.own.limits, cases,
    ),
  }
}

// An explained gap never changes a credit or an end date.
pub proof fn explained_gaps_change_no_case(entered: Docket, explained_gaps: List<docket.Period>) {
  spec other = Docket { ..entered, explained_gaps }
  claim if prepare(entered) returns a and prepare(other) returns b { a.cases == b.cases }
}

// The last date that any sentence runs to, or none if there are no sentences.
pub fn Worksheet.final_date(self) -> Date? {
  claim is_latest_end(result, @cases)

  case_lines.latest_end(@cases)
}

// Nobody is credited with a day in the middle of an explained gap unless the judge is told.
spec fn flags_credit_while_out(days: [DayLine], overlaps: [DateRun], entered: Docket) -> Bool {
  every day in days {
    every period in entered.explained_gaps {
      if has_credit(day) and period.from < day.date < period.to { is_flagged(overlaps, day.date) }
    }
  }
}

spec fn flags_credit_before_offense(
  day: DayLine,
  runs: [HeldBeforeOffense],
  entered: Docket,
) -> Bool {
  every at, case in entered.cases {
    if day.outcomes.get(at) is some(:credited | :carried_from(_))
        and case.offense_date is some(offense)
        and day.date < offense {
      is_flagged(slips.runs_of(runs, at), day.date)
    }
  }
}

spec fn has_own_days(days: [DayLine], calendar: [custody.Day], own: Ledger) -> Bool {
  days.size == calendar.size and days.size == own.holders.size and every at, day in days {
    day.date == calendar[at].date and every case, outcome in day.outcomes {
      (outcome is :credited) == own.holders[at].has(case)
    }
  }
}
