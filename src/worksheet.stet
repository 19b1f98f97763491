// Turns a docket into the worksheet for the hearing.
part proofs/worksheet, proofs/no_carrying, proofs/counts

import json { Json }
import time { Date }
import ./assignment
import ./carrying { Credits }
import ./chains { are_rivals, follows }
import ./custody { Bar, earns_credit, is_barred, is_in_calendar, was_held }
import ./date_runs { DateRun, are_apart, is_flagged }
import ./docket { Docket }
import ./ledger { Ledger, Limits }
import ./schedule { Slot }
import ./slips { HeldBeforeOffense }

// The fields with defaults are those that older JSON lacks.
pub data Worksheet {
  cases: List<CaseLine>,  // In the docket's order.
  days: List<DayLine>,    // Every date from the first booking to the hearing.
  unexplained_gaps: List<DateRun>,
  overlaps: List<DateRun> = [],     // Custody during an explained gap.
  unused_days: List<DateRun> = [],  // Spare days that an order could carry over.
  may_miss_credit: Bool = false,    // The search couldn't make sure that the totals are the best.
  held_before_offense: List<HeldBeforeOffense> = [],
  counts_on_no_stay: List<Size> = [],
  sooner_in_opposite_order: Date?,  // The final date by the other credit order, if it's earlier.
}

pub Worksheet is Json

pub data CaseLine {
  number: Text,
  term_days: Size,
  credit: Size,
  slot: Slot,     // What's left to serve.
  begins: Date?,  // None if nothing is left to serve.
  ends: Date?,    // None if there's no sentence.
}

// There's an outcome for each of the worksheet's cases.
pub data DayLine { date: Date, outcomes: List<Outcome> }

// The last two are for a date that wasn't held on the case, but was offered by another.
pub type Outcome =
  | not_held
  | credited
  | not_credited(Reason)
  | carried_from(case: Size)
  | not_carried(NotCarried)

// Whether the date counts toward the case's term, as its own day or as a carried one.
pub fn Outcome.counts(self) -> Bool { self is :credited | :carried_from(_) }

pub type Reason = no_sentence | barred(Bar) | term_covered | credited_to(case: Size)

pub data NotCarried { from: Size, reason: NotCarriedReason }

pub type NotCarriedReason = before_offense | term_covered | credited_to(case: Size)

pub fn prepare(entered: Docket) -> Worksheet fails docket.Problem {
  claim succeeds == (entered.is_consistent() and schedule.fits_the_calendar(entered))
  claim if succeeds { lists_each_date_once(result.days, entered) }
  claim if succeeds {
    every day in result.days { credits_no_chain_twice(day, entered) }
  }

  claim if succeeds {
    every day in result.days { accounts_for(day, entered) }
  }

  claim if succeeds {
    every day in result.days { accounts_for_offers(day, entered) }
  }

  // Whatever was mistyped, no worksheet reaches back more than a hundred years.
  claim if succeeds {
    every day in result.days { day.date.year >= entered.hearing.year - 100 }
  }

  // Nor does an entry that reaches back so far cost anyone a day.
  claim if succeeds {
    every period in entered.excluded { period.from.year >= entered.hearing.year - 100 }
  }

  claim if succeeds { credits_only_the_past(result.days, entered) }
  claim if succeeds { adds_up(result.cases, result.days) }
  claim if succeeds { is_scheduled(result.cases, entered) }
  claim if succeeds {
    serves_in_turn(result.cases, entered) and every line in result.cases { serves_the_term(line) }
  }

  claim if succeeds and result.sooner_in_opposite_order is some(sooner) {
    any line in result.cases { line.ends is some(ends) and sooner < ends }
  }

  claim if succeeds {
    slips.flags_unexplained_gaps(result.unexplained_gaps, entered)
  }

  claim if succeeds { slips.flags_overlaps(result.overlaps, entered) }
  claim if succeeds {
    flags_credit_while_out(result.days, result.overlaps, entered)
  }

  claim if succeeds { are_apart(result.unused_days) }
  claim if succeeds {
    every date: Date {
      is_flagged(result.unused_days, date) == any day in result.days {
        day.date == date and could_be_carried(day, result.cases, entered)
      }
    }
  }

  claim if succeeds and result.may_miss_credit {
    any line in result.cases { line.credit < line.term_days }
  }

  claim if succeeds {
    slips.flags_custody_before_offenses(result.held_before_offense, entered)
  }

  // Nobody is credited with a day from before the offense unless the judge is told.
  claim if succeeds {
    every day in result.days {
      flags_credit_before_offense(day, result.held_before_offense, entered)
    }
  }

  claim if succeeds {
    slips.flags_forgotten_counts(result.counts_on_no_stay, entered)
  }

  // A case's own days are just those that the search gives it before anything is carried.
  claim if succeeds {
    limits_of(entered, custody.calendar(entered)) returns alone
      and has_own_days(
        result.days,
        custody.calendar(entered),
        assignment.assign(alone, entered.rules.credit_order).ledger,
      )
  }

  entered.check()
  calendar = custody.calendar(entered)
  limits = limits_of(entered, calendar)
  rules = entered.rules
  credits = carrying.assign(entered.cases, rules.spare_days, calendar, limits, rules.credit_order)
  days = List.filled_by(calendar.size, day => day_line(entered, calendar[day], credits, day))

  // Without this step, the proof of `adds_up` takes a long search.
  prove every case, total in credits.own.totals {
    total == days.count(day => day.outcomes.get(case) is some(:credited))
  } by {
    counts_agree(days, credits.own.holders, case)
  }

  prove every case, total in credits.carried.totals { total == carried_days(days, case) } by {
    carried_counts_agree(days, credits.carried.holders, case)
  }

  cases = case_lines(entered, credits)
  proof dates_agree(cases, entered)
  overlaps = slips.overlaps(entered)
  proof credit_while_out_is_flagged(days, overlaps, entered)
  held_before_offense = slips.held_before_offense(entered)
  proof credit_before_offense_is_flagged(days, held_before_offense, entered)
  Worksheet {
    cases,
    days,
    unexplained_gaps: slips.unexplained_gaps(entered),
    overlaps,
    unused_days: unused_days(entered, credits.own, days, cases),
    may_miss_credit: not credits.is_known_best and cases.any(line => line.slot.days > 0),
    held_before_offense,
    counts_on_no_stay: slips.counts_on_no_stay(entered),
    sooner_in_opposite_order: sooner_in_opposite_order(
      entered, calendar, credits.own.limits, cases,
    ),
  }
}

// An explained gap never changes a credit or an end date.
pub proof fn explained_gaps_change_no_case(entered: Docket, explained_gaps: List<docket.Period>) {
  spec other = Docket { ..entered, explained_gaps }
  claim if prepare(entered) returns a and prepare(other) returns b { a.cases == b.cases }
}

// The last date that any sentence runs to, or none if there are no sentences.
pub fn Worksheet.final_date(self) -> Date? {
  claim is_latest_end(result, @cases)

  latest_end(@cases)
}

spec fn is_latest_end(latest: Date?, lines: [CaseLine]) -> Bool {
  date = latest else return every line in lines { line.ends is none }
  (any line in lines { line.ends == date }) and every line in lines {
    if line.ends is some(ends) { ends <= date }
  }
}

fn latest_end(lines: [CaseLine]) -> Date? {
  claim is_latest_end(result, lines)

  lines.filter_map(line => line.ends).max_by(date => date)
}

// Credit on a short sentence that runs beside a longer one brings release no nearer, though the
// same days might have on a sentence that follows. The judge should know when that has happened.
fn sooner_in_opposite_order(
  entered: Docket,
  calendar: [custody.Day],
  limits: Limits,
  lines: [CaseLine],
) -> Date? {
  proved require limits.is_sound() and has_cases_of(limits, entered)
  proved require limits.is_eligible.size == calendar.size
  claim if result is some(sooner) {
    any line in lines { line.ends is some(ends) and sooner < ends }
  }

  ends = try latest_end(lines)
  order = entered.rules.credit_order.opposite()
  opposite = carrying.assign(entered.cases, entered.rules.spare_days, calendar, limits, order)
  would_end = try latest_end(case_lines(entered, opposite))
  if would_end < ends { would_end } else { none }
}

// The judge should know of days that went to no case, while a sentence could still use them.
fn unused_days(entered: Docket, own: Ledger, days: [DayLine], lines: [CaseLine]) -> List<DateRun> {
  proved require lines.size == entered.cases.size and own.totals.size == lines.size
  proved require own.holders.size == days.size
  proved require every i, a in days {
    every j, b in days {
      if i < j { a.date < b.date }
    }
  }

  proved require every at, day in days { shows_spare(day, own, at, entered) }
  claim are_apart(result)
  claim every date: Date {
    is_flagged(result, date)
      == any day in days { day.date == date and could_be_carried(day, lines, entered) }
  }

  var dates = List<Date>()
  for at, day in days {
    invariant every date: Date {
      dates.has(date)
        == any done in days[..at] { done.date == date and could_be_carried(done, lines, entered) }
    }

    if not day.outcomes.any(outcome => outcome.counts())
        and any case in 0..lines.size { own.is_spare(case, at) }
        and (any case, line in lines {
          line.slot.days > 0 and not entered.cases[case].is_before_offense(day.date)
        }) {
      dates.push(day.date)
    }
  }

  date_runs.join(dates)
}

// The date is spare on some case and no case got it, though some sentence has days left and no
// offense date after it.
spec fn could_be_carried(day: DayLine, lines: [CaseLine], entered: Docket) -> Bool {
  (any at in 0..day.outcomes.size { is_spare(day, at, entered) })
    and not has_credit(day)
    and any at, line in lines {
      line.slot.days > 0 and (entered.cases[at].offense_date else day.date) <= day.date
    }
}

spec fn has_credit(day: DayLine) -> Bool {
  any outcome in day.outcomes { outcome is :credited | :carried_from(_) }
}

// The date could earn credit and was held on this case, which has no use for it.
spec fn is_spare(day: DayLine, at: Int, entered: Docket) -> Bool {
  earns_credit(entered, day.date)
    and day.outcomes.get(at) is some(:not_credited(:no_sentence | :term_covered))
}

spec fn shows_spare(line: DayLine, own: Ledger, day: Size, entered: Docket) -> Bool {
  line.outcomes.size == own.totals.size and every case in 0..own.totals.size {
    is_spare(line, case, entered) == own.is_spare(case, day)
  }
}

// The dates are in order, and are just those from the first booking to the hearing.
spec fn lists_each_date_once(days: [DayLine], entered: Docket) -> Bool {
  (every i, a in days {
    every j, b in days {
      if i < j { a.date < b.date }
    }
  })
    and (every day in days { is_in_calendar(entered, day.date) })
    and every date: Date {
      if is_in_calendar(entered, date) {
        any day in days { day.date == date }
      }
    }
}

// Every case has an outcome on this day, and it's true. A case that's short of its term loses a day
// only to a rival that's ahead of it in the court's order.
spec fn accounts_for(day: DayLine, entered: Docket) -> Bool {
  day.outcomes.size == entered.cases.size and every at, outcome in day.outcomes {
    (outcome is :credited | :not_credited(_))
        == was_held(entered, entered.cases[at].number, day.date)
      and match outcome {
        :not_held | :not_carried(_) => true
        :credited | :carried_from(_) => earns_credit(entered, day.date)
        :not_credited(:no_sentence) => entered.cases[at].sentence is none
        :not_credited(:barred(bar)) => is_barred(entered, day.date, bar)
        // `adds_up` says that the term is covered.
        :not_credited(:term_covered) =>
          entered.cases[at].sentence is not none and earns_credit(entered, day.date)
        :not_credited(:credited_to(other)) => day.outcomes.get(other) is some(:credited)
          and are_rivals(entered.cases, entered.rules.shared_credit, at, other)
          and if entered.rules.credit_order is :first_to_last { other < at } else { other > at }
      }
  }
}

// Every offer is listed, under its first source, and there are no others. It's carried or has the
// first reason that's true. `adds_up` says whether the term is covered.
spec fn accounts_for_offers(day: DayLine, entered: Docket) -> Bool {
  opaque

  day.outcomes.size == entered.cases.size
    and every at, outcome in day.outcomes { is_offer_true(outcome, day, at, entered) }
}

spec fn is_offer_true(outcome: Outcome, day: DayLine, at: Int, entered: Docket) -> Bool {
  is_too_early = entered.cases[at].offense_date is some(offense) and day.date < offense
  match outcome {
    :credited | :not_credited(_) => true
    :not_held => every source in 0..entered.cases.size { not offers(day, source, at, entered) }
    :carried_from(source) => offers_first(day, source, at, entered) and not is_too_early
    :not_carried(offer) => offers_first(day, offer.from, at, entered)
      and (offer.reason is :before_offense) == is_too_early
      and if offer.reason is :credited_to(other) {
        are_rivals(entered.cases, entered.rules.shared_credit, at, other)
          and match day.outcomes.get(other) {
            some(:credited) => true
            some(:carried_from(_)) => if entered.rules.credit_order is :first_to_last {
              other < at
            } else {
              other > at
            }
            else => false
          }
      }
  }
}

spec fn offers(day: DayLine, source: Int, receiver: Int, entered: Docket) -> Bool {
  carrying.carries_from(entered.cases, entered.rules.spare_days, receiver, source)
    and is_spare(day, source, entered)
}

spec fn offers_first(day: DayLine, source: Int, receiver: Int, entered: Docket) -> Bool {
  offers(day, source, receiver, entered)
    and every above in 0..source { not offers(day, above, receiver, entered) }
}

spec fn credits_no_chain_twice(day: DayLine, entered: Docket) -> Bool {
  every a, first in day.outcomes {
    every b, second in day.outcomes {
      if a != b
          and first is :credited | :carried_from(_)
          and second is :credited | :carried_from(_) {
        not follows(entered.cases, a, b)
          and (entered.rules.shared_credit is :each_concurrent
            or chains.are_counts_of_one_case(entered.cases[a], entered.cases[b]))
      }
    }
  }
}

// A stay that's still open earns nothing from the date on which the sentences begin.
spec fn credits_only_the_past(days: [DayLine], entered: Docket) -> Bool {
  every day in days {
    if has_credit(day) {
      day.date < entered.hearing
        or (day.date == entered.hearing and entered.rules.credit_hearing_day)
    }
  }
}

// Nobody is credited with a day in the middle of an explained gap unless the judge is told.
spec fn flags_credit_while_out(days: [DayLine], overlaps: [DateRun], entered: Docket) -> Bool {
  every day in days {
    every period in entered.explained_gaps {
      if has_credit(day) and period.from < day.date < period.to { is_flagged(overlaps, day.date) }
    }
  }
}

spec fn flags_credit_before_offense(
  day: DayLine,
  runs: [HeldBeforeOffense],
  entered: Docket,
) -> Bool {
  every at, case in entered.cases {
    if day.outcomes.get(at) is some(:credited | :carried_from(_))
        and case.offense_date is some(offense)
        and day.date < offense {
      is_flagged(slips.runs_of(runs, at), day.date)
    }
  }
}

// A case's own days are judged as if nothing were carried, and its offers by all of its credit.
spec fn adds_up(lines: [CaseLine], days: [DayLine]) -> Bool {
  every at, line in lines {
    line.credit == own_days(days, at) + carried_days(days, at) and every day in days {
      match day.outcomes.get(at) {
        some(:not_credited(:term_covered)) => own_days(days, at) == line.term_days
        some(:not_credited(:credited_to(_))) => own_days(days, at) < line.term_days
        some(:not_carried(NotCarried { reason: :term_covered, .. })) =>
          line.credit == line.term_days
        some(:not_carried(NotCarried { reason: :credited_to(_), .. })) =>
          line.credit < line.term_days
        else => true
      }
    }
  }
}

spec fn has_own_days(days: [DayLine], calendar: [custody.Day], own: Ledger) -> Bool {
  days.size == calendar.size and days.size == own.holders.size and every at, day in days {
    day.date == calendar[at].date and every case, outcome in day.outcomes {
      (outcome is :credited) == own.holders[at].has(case)
    }
  }
}

spec fn own_days(days: [DayLine], at: Int) -> Int {
  days.count(day => day.outcomes.get(at) is some(:credited))
}

spec fn carried_days(days: [DayLine], at: Int) -> Int {
  days.count(day => day.outcomes.get(at) is some(:carried_from(_)))
}

spec fn is_scheduled(lines: [CaseLine], entered: Docket) -> Bool {
  lines.size == entered.cases.size and every at, line in lines {
    line.number == entered.cases[at].number
      and schedule.is_length_of(line.term_days, entered, at)
      and line.credit + line.slot.days == line.term_days
      and schedule.is_in_turn(lines.map(other => other.slot), entered.cases, at)
      and schedule.is_first_date(line.begins, entered, line.slot)
      and (line.ends is none) == (entered.cases[at].sentence is none)
      and if line.ends is some(date) { schedule.is_last_date(date, entered, line.slot) }
  }
}

// Read from its dates alone, nobody serves a day more or less than the term that was imposed.
spec fn serves_the_term(line: CaseLine) -> Bool {
  begins = line.begins else return line.credit == line.term_days
  line.ends is some(ends) and line.credit + time.days_between(begins, ends) + 1 == line.term_days
}

// No date is served on two sentences of which one is consecutive to the other.
spec fn serves_in_turn(lines: [CaseLine], entered: Docket) -> Bool {
  every later, second in lines {
    every earlier, first in lines {
      if follows(entered.cases, later, earlier)
          and first.begins is not none
          and second.begins is some(begins) {
        first.ends is some(ends) and ends < begins
      }
    }
  }
}

spec fn has_cases_of(limits: Limits, entered: Docket) -> Bool {
  limits.terms.size == entered.cases.size and every a in 0..entered.cases.size {
    schedule.is_length_of(limits.terms[a], entered, a) and every b in 0..entered.cases.size {
      limits.is_rival[a][b] == are_rivals(entered.cases, entered.rules.shared_credit, a, b)
    }
  }
}

spec fn has_day(limits: Limits, day: Size, held: custody.Day) -> Bool {
  every case, is_eligible in limits.is_eligible[day] {
    is_eligible == (held.is_held_on[case] and held.bar is none)
  }
}

fn limits_of(entered: Docket, calendar: [custody.Day]) -> Limits {
  proved require every held in calendar { held.is_held_on.size == entered.cases.size }
  claim succeeds == schedule.fits_the_calendar(entered)
  claim if succeeds { result.is_sound() and has_cases_of(result, entered) }
  claim if succeeds {
    result.is_eligible.size == calendar.size
      and every day, held in calendar { has_day(result, day, held) }
  }

  Limits {
    terms: schedule.term_days(entered),
    is_eligible: calendar.map(day => day.is_held_on.map(is_held => is_held and day.bar is none)),
    is_rival: chains.rival_table(entered.cases, entered.rules.shared_credit),
  }
}

fn case_lines(entered: Docket, credits: Credits) -> List<CaseLine> {
  proved require has_cases_of(credits.own.limits, entered)
    and credits.is_sound(entered.cases, entered.rules.spare_days)
  claim is_scheduled(result, entered)
  claim every at, line in result {
    line.credit == credits.total(at) and line.term_days == credits.own.limits.terms[at]
  }

  terms = credits.own.limits.terms
  days_left = List.filled_by(terms.size, at => Size(terms[at] - credits.total(at)))
  slots = schedule.lay_out(entered.cases, days_left)
  List.filled_by(terms.size, at => CaseLine {
    number: entered.cases[at].number,
    term_days: terms[at],
    credit: credits.total(at),
    slot: slots[at],
    begins: schedule.first_date(entered, slots[at]),
    ends: if entered.cases[at].sentence is none {
      none
    } else {
      schedule.last_date(entered, slots[at])
    },
  })
}

spec fn matches_ledgers(outcome: Outcome, credits: Credits, case: Size, day: Size) -> Bool {
  (outcome is :credited) == credits.own.holders[day].has(case)
    and (outcome is :carried_from(_)) == credits.carried.holders[day].has(case)
    and match outcome {
      :not_credited(:term_covered) => not credits.own.has_room(case)
      :not_credited(:credited_to(_)) => credits.own.has_room(case)
      :not_carried(NotCarried { reason: :term_covered, .. }) => not credits.carried.has_room(case)
      :not_carried(NotCarried { reason: :credited_to(_), .. }) => credits.carried.has_room(case)
      else => true
    }
}

fn day_line(entered: Docket, held: custody.Day, credits: Credits, day: Size) -> DayLine {
  proved require custody.describes(held, entered) and has_cases_of(credits.own.limits, entered)
  proved require day < credits.own.holders.size and has_day(credits.own.limits, day, held)
  proved require credits.is_sound(entered.cases, entered.rules.spare_days)
  proved require carrying.opens_offers(
    credits.carried.limits.is_eligible[day],
    credits.own,
    credits.sources,
    entered.cases,
    day,
    held.date,
  )
  proved require every case in 0..entered.cases.size {
    assignment.is_settled(credits.own, case, entered.rules.credit_order)
      and assignment.is_settled(credits.carried, case, entered.rules.credit_order)
  }

  claim result.date == held.date
  claim every case, outcome in result.outcomes { matches_ledgers(outcome, credits, case, day) }
  claim shows_spare(result, credits.own, day, entered)
  claim accounts_for(result, entered) and credits_no_chain_twice(result, entered)
  claim accounts_for_offers(result, entered)

  DayLine {
    date: held.date,
    outcomes: List.filled_by(
      entered.cases.size,
      case => outcome_of(entered, held, credits, case, day),
    ),
  }
}

fn outcome_of(
  entered: Docket,
  held: custody.Day,
  credits: Credits,
  case: Size,
  day: Size,
) -> Outcome {
  if credits.own.holders[day].has(case) { return :credited }
  if not held.is_held_on[case] { return outcome_of_offer(entered, held, credits, case, day) }
  if entered.cases[case].sentence is none { return :not_credited(:no_sentence) }
  if held.bar is some(bar) { return :not_credited(:barred(bar)) }
  order = entered.rules.credit_order
  if credits.own.has_room(case) and credits.own.rival_ahead_on(case, day, order) is some(rival) {
    return :not_credited(:credited_to(rival))
  }

  :not_credited(:term_covered)
}

fn outcome_of_offer(
  entered: Docket,
  held: custody.Day,
  credits: Credits,
  case: Size,
  day: Size,
) -> Outcome {
  from = carrying.offered_by(credits.own, credits.sources[case], case, day) else return :not_held
  if credits.carried.holders[day].has(case) { return :carried_from(from) }
  if entered.cases[case].is_before_offense(held.date) {
    return :not_carried(NotCarried { from, reason: :before_offense })
  }

  order = entered.rules.credit_order
  rival = credits.own.rival_on(case, day) else credits.carried.rival_ahead_on(case, day, order)
  if credits.carried.has_room(case) and rival is some(other) {
    return :not_carried(NotCarried { from, reason: :credited_to(other) })
  }

  :not_carried(NotCarried { from, reason: :term_covered })
}
