// Turns a docket into the worksheet for the hearing.
part proofs/worksheet, proofs/counts, proofs/no_carrying, proofs/explained_gaps

import json { Json }
import time { Date }
import ./assignment
import ./carrying { Credits }
import ./case_lines { CaseLine }
import ./chains { follows }
import ./custody
import ./date_runs { DateRun }
import ./day_lines { DayLine, NotCarried, day_line }
import ./docket { Docket }
import ./eligibility { limits_of }
import ./missed_credit
import ./promises
import ./schedule { Slot }
import ./slips { HeldBeforeOffense }

// The fields with defaults are those that older JSON lacks.
pub data Worksheet {
  cases: List<CaseLine>,  // In the docket's order.
  days: List<DayLine>,    // Every date from the first booking to the hearing.
  unexplained_gaps: List<DateRun>,
  overlaps: List<DateRun> = [],     // Custody during an explained gap.
  unused_days: List<DateRun> = [],  // Spare days that an order could carry over.
  may_miss_credit: Bool = false,    // The search couldn't make sure that the totals are the best.
  held_before_offense: List<HeldBeforeOffense> = [],
  counts_on_no_stay: List<Size> = [],
  sooner_in_opposite_order: Date?,  // The final date by the other credit order, if it's earlier.
}

pub Worksheet is Json

// The claims follow "What's proved" in README.md, heading by heading.
pub fn prepare(entered: Docket) -> Worksheet fails docket.Problem {
  // Refusing a docket
  claim succeeds == (entered.is_consistent() and schedule.fits_the_calendar(entered))

  // Counting days
  claim if succeeds { promises.lists_each_date_once(result.days, entered) }
  claim if succeeds { promises.stays_within_a_century(result.days, entered) }
  claim if succeeds {
    every day in result.days { promises.accounts_for(day, entered) }
  }

  claim if succeeds { promises.adds_up(result.cases, result.days) }
  claim if succeeds { promises.credits_only_the_past(result.days, entered) }

  // Sharing days. `accounts_for` says whom a day can be lost to, and proofs/counts.stet has more.
  claim if succeeds {
    every day in result.days { promises.credits_no_chain_twice(day, entered) }
  }

  // Carrying spare days
  claim if succeeds {
    every day in result.days { promises.accounts_for_offers(day, entered) }
  }

  // A case's own days are just those that the search gives it before anything is carried. From
  // this, proofs/no_carrying.stet shows that carrying takes nothing away.
  claim if succeeds {
    limits_of(entered, custody.calendar(entered)) returns alone
      and day_lines.has_own_days(
        result.days,
        custody.calendar(entered),
        assignment.assign(alone, entered.rules.credit_order).ledger,
      )
  }

  // The sentences' dates. `final_date` below and proofs/explained_gaps.stet have the rest.
  claim if succeeds { promises.is_scheduled(result.cases, entered) }
  claim if succeeds { promises.serves_in_turn(result.cases, entered) }
  claim if succeeds {
    every line in result.cases { promises.serves_the_term(line) }
  }

  // Flags for the judge, in the order in which they're printed
  claim if succeeds {
    slips.flags_unexplained_gaps(result.unexplained_gaps, entered)
  }

  claim if succeeds {
    slips.flags_overlaps(result.overlaps, entered)
      and promises.flags_credit_while_out(result.days, result.overlaps, entered)
  }

  claim if succeeds {
    missed_credit.flags_unused_days(result.unused_days, result.days, result.cases, entered)
  }

  claim if succeeds and result.may_miss_credit { missed_credit.is_short_of_a_term(result.cases) }
  claim if succeeds {
    slips.flags_custody_before_offenses(result.held_before_offense, entered)
      and every day in result.days {
        promises.flags_credit_before_offense(day, result.held_before_offense, entered)
      }
  }

  claim if succeeds {
    slips.flags_forgotten_counts(result.counts_on_no_stay, entered)
  }

  claim if succeeds and result.sooner_in_opposite_order is some(sooner) {
    missed_credit.ends_after(result.cases, sooner)
  }

  entered.check()
  calendar = custody.calendar(entered)
  limits = limits_of(entered, calendar)
  rules = entered.rules
  credits = carrying.assign(entered.cases, rules.spare_days, calendar, limits, rules.credit_order)
  days = List.filled_by(calendar.size, day => day_line(entered, calendar[day], credits, day))

  // Without this step, the proof of `adds_up` takes a long search.
  proof days_match_totals(days, credits)
  cases = case_lines.of(entered, credits)
  proof dates_agree(cases, entered)
  overlaps = slips.overlaps(entered)
  proof credit_while_out_is_flagged(days, overlaps, entered)
  held_before_offense = slips.held_before_offense(entered)
  proof credit_before_offense_is_flagged(days, held_before_offense, entered)
  Worksheet {
    cases,
    days,
    unexplained_gaps: slips.unexplained_gaps(entered),
    overlaps,
    unused_days: missed_credit.unused_days(entered, credits.own, days, cases),
    may_miss_credit: missed_credit.trading_might_give_more(credits, cases),
    held_before_offense,
    counts_on_no_stay: slips.counts_on_no_stay(entered),
    sooner_in_opposite_order: missed_credit.sooner_in_opposite_order(
      entered, calendar, credits.own.limits, cases,
    ),
  }
}

// The last date that any sentence runs to, or none if there are no sentences.
pub fn Worksheet.final_date(self) -> Date? {
  claim promises.is_latest_end(result, @cases)

  case_lines.latest_end(@cases)
}
