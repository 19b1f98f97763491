// Each date's line on the worksheet: what became of it on each case, and why.
import time { Date }
import ./assignment
import ./carrying { Credits }
import ./custody { Bar }
import ./docket { Docket }
import ./eligibility { has_cases_of, has_day }
import ./ledger { Ledger }
import ./promises { accounts_for, accounts_for_offers, credits_no_chain_twice, is_spare }

// There's an outcome for each of the worksheet's cases.
pub data DayLine { date: Date, outcomes: List<Outcome> }

// The last two are for a date that wasn't held on the case, but was offered by another.
pub type Outcome =
  | not_held
  | credited
  | not_credited(Reason)
  | carried_from(case: Size)
  | not_carried(NotCarried)

// Whether the date counts toward the case's term, as its own day or as a carried one.
pub fn Outcome.counts(self) -> Bool { self is :credited | :carried_from(_) }

pub type Reason = no_sentence | barred(Bar) | term_covered | credited_to(case: Size)

pub data NotCarried { from: Size, reason: NotCarriedReason }

pub type NotCarriedReason = before_offense | term_covered | credited_to(case: Size)

// Reads one date's outcomes off the two ledgers. `day` is its position in the calendar.
pub fn day_line(entered: Docket, held: custody.Day, credits: Credits, day: Size) -> DayLine {
  proved require custody.describes(held, entered) and has_cases_of(credits.own.limits, entered)
  proved require day < credits.own.holders.size and has_day(credits.own.limits, day, held)
  proved require credits.is_sound(entered.cases, entered.rules.spare_days)
  proved require carrying.opens_offers(
    credits.carried.limits.is_eligible[day],
    credits.own,
    credits.sources,
    entered.cases,
    day,
    held.date,
  )
  proved require every case in 0..entered.cases.size {
    assignment.is_settled(credits.own, case, entered.rules.credit_order)
      and assignment.is_settled(credits.carried, case, entered.rules.credit_order)
  }

  claim result.date == held.date
  claim every case, outcome in result.outcomes { matches_ledgers(outcome, credits, case, day) }
  claim shows_spare(result, credits.own, day, entered)
  claim accounts_for(result, entered) and credits_no_chain_twice(result, entered)
  claim accounts_for_offers(result, entered)

  DayLine {
    date: held.date,
    outcomes: List.filled_by(
      entered.cases.size,
      case => outcome_of(entered, held, credits, case, day),
    ),
  }
}

fn outcome_of(
  entered: Docket,
  held: custody.Day,
  credits: Credits,
  case: Size,
  day: Size,
) -> Outcome {
  if credits.own.holders[day].has(case) { return :credited }
  if not held.is_held_on[case] { return outcome_of_offer(entered, held, credits, case, day) }
  if entered.cases[case].sentence is none { return :not_credited(:no_sentence) }
  if held.bar is some(bar) { return :not_credited(:barred(bar)) }
  order = entered.rules.credit_order
  if credits.own.has_room(case) and credits.own.rival_ahead_on(case, day, order) is some(rival) {
    return :not_credited(:credited_to(rival))
  }

  :not_credited(:term_covered)
}

fn outcome_of_offer(
  entered: Docket,
  held: custody.Day,
  credits: Credits,
  case: Size,
  day: Size,
) -> Outcome {
  from = carrying.offered_by(credits.own, credits.sources[case], case, day) else return :not_held
  if credits.carried.holders[day].has(case) { return :carried_from(from) }
  if entered.cases[case].is_before_offense(held.date) {
    return :not_carried(NotCarried { from, reason: :before_offense })
  }

  order = entered.rules.credit_order
  rival = credits.own.rival_on(case, day) else credits.carried.rival_ahead_on(case, day, order)
  if credits.carried.has_room(case) and rival is some(other) {
    return :not_carried(NotCarried { from, reason: :credited_to(other) })
  }

  :not_carried(NotCarried { from, reason: :term_covered })
}

pub spec fn matches_ledgers(outcome: Outcome, credits: Credits, case: Size, day: Size) -> Bool {
  (outcome is :credited) == credits.own.holders[day].has(case)
    and (outcome is :carried_from(_)) == credits.carried.holders[day].has(case)
    and match outcome {
      :not_credited(:term_covered) => not credits.own.has_room(case)
      :not_credited(:credited_to(_)) => credits.own.has_room(case)
      :not_carried(NotCarried { reason: :term_covered, .. }) => not credits.carried.has_room(case)
      :not_carried(NotCarried { reason: :credited_to(_), .. }) => credits.carried.has_room(case)
      else => true
    }
}

pub spec fn shows_spare(line: DayLine, own: Ledger, day: Size, entered: Docket) -> Bool {
  line.outcomes.size == own.totals.size and every case in 0..own.totals.size {
    is_spare(line, case, entered) == own.is_spare(case, day)
  }
}

pub spec fn has_own_days(days: [DayLine], calendar: [custody.Day], own: Ledger) -> Bool {
  days.size == calendar.size and days.size == own.holders.size and every at, day in days {
    day.date == calendar[at].date and every case, outcome in day.outcomes {
      (outcome is :credited) == own.holders[at].has(case)
    }
  }
}
