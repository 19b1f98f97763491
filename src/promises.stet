// The rules that `worksheet.prepare` claims, under the headings that README.md gives them in
// "What's proved". Just which dates are flagged is stated beside each flag, in slips.stet and
// missed_credit.stet. None of this ever runs, and it's kept apart from the code that it judges.
import time { Date }
import ./carrying
import ./case_lines { CaseLine }
import ./chains { are_rivals, follows }
import ./custody { earns_credit, is_barred, is_in_calendar, was_held }
import ./date_runs { DateRun, is_flagged }
import ./day_lines { DayLine, NotCarried, Outcome }
import ./docket { Docket }
import ./schedule
import ./slips { HeldBeforeOffense }

// Counting days

// The dates are in order, and are just those from the first booking to the hearing.
pub spec fn lists_each_date_once(days: [DayLine], entered: Docket) -> Bool {
  (every i, a in days {
    every j, b in days {
      if i < j { a.date < b.date }
    }
  })
    and (every day in days { is_in_calendar(entered, day.date) })
    and every date: Date {
      if is_in_calendar(entered, date) {
        any day in days { day.date == date }
      }
    }
}

// Whatever was mistyped, no worksheet reaches back more than a hundred years. Nor does an exclusion
// that reaches back so far cost anyone a day.
pub spec fn stays_within_a_century(days: [DayLine], entered: Docket) -> Bool {
  (every day in days { day.date.year >= entered.hearing.year - 100 })
    and every period in entered.excluded { period.from.year >= entered.hearing.year - 100 }
}

// Every case has an outcome on this day, and it's true. A case that's short of its term loses a day
// only to a rival that's ahead of it in the court's order.
pub spec fn accounts_for(day: DayLine, entered: Docket) -> Bool {
  day.outcomes.size == entered.cases.size and every at, outcome in day.outcomes {
    (outcome is :credited | :not_credited(_))
        == was_held(entered, entered.cases[at].number, day.date)
      and match outcome {
        :not_held | :not_carried(_) => true
        :credited | :carried_from(_) => earns_credit(entered, day.date)
        :not_credited(:no_sentence) => entered.cases[at].sentence is none
        :not_credited(:barred(bar)) => is_barred(entered, day.date, bar)
        // `adds_up` says that the term is covered.
        :not_credited(:term_covered) =>
          entered.cases[at].sentence is not none and earns_credit(entered, day.date)
        :not_credited(:credited_to(other)) => day.outcomes.get(other) is some(:credited)
          and are_rivals(entered.cases, entered.rules.shared_credit, at, other)
          and if entered.rules.credit_order is :first_to_last { other < at } else { other > at }
      }
  }
}

// A case's own days are judged as if nothing were carried, and its offers by all of its credit.
pub spec fn adds_up(lines: [CaseLine], days: [DayLine]) -> Bool {
  every at, line in lines {
    line.credit == own_days(days, at) + carried_days(days, at) and every day in days {
      match day.outcomes.get(at) {
        some(:not_credited(:term_covered)) => own_days(days, at) == line.term_days
        some(:not_credited(:credited_to(_))) => own_days(days, at) < line.term_days
        some(:not_carried(NotCarried { reason: :term_covered, .. })) =>
          line.credit == line.term_days
        some(:not_carried(NotCarried { reason: :credited_to(_), .. })) =>
          line.credit < line.term_days
        else => true
      }
    }
  }
}

pub spec fn own_days(days: [DayLine], at: Int) -> Int {
  days.count(day => day.outcomes.get(at) is some(:credited))
}

pub spec fn carried_days(days: [DayLine], at: Int) -> Int {
  days.count(day => day.outcomes.get(at) is some(:carried_from(_)))
}

// A stay that's still open earns nothing from the date on which the sentences begin.
pub spec fn credits_only_the_past(days: [DayLine], entered: Docket) -> Bool {
  every day in days {
    if has_credit(day) {
      day.date < entered.hearing
        or (day.date == entered.hearing and entered.rules.credit_hearing_day)
    }
  }
}

pub spec fn has_credit(day: DayLine) -> Bool {
  any outcome in day.outcomes { outcome is :credited | :carried_from(_) }
}

// Sharing days

// No two sentences along a chain have this day, and under `one_case`, only counts of one case do.
pub spec fn credits_no_chain_twice(day: DayLine, entered: Docket) -> Bool {
  every a, first in day.outcomes {
    every b, second in day.outcomes {
      if a != b
          and first is :credited | :carried_from(_)
          and second is :credited | :carried_from(_) {
        not follows(entered.cases, a, b)
          and (entered.rules.shared_credit is :each_concurrent
            or chains.are_counts_of_one_case(entered.cases[a], entered.cases[b]))
      }
    }
  }
}

// Carrying spare days

// Every offer is listed, under its first source, and there are no others. It's carried or has the
// first reason that's true. `adds_up` says whether the term is covered.
pub spec fn accounts_for_offers(day: DayLine, entered: Docket) -> Bool {
  opaque

  day.outcomes.size == entered.cases.size
    and every at, outcome in day.outcomes { is_offer_true(outcome, day, at, entered) }
}

spec fn is_offer_true(outcome: Outcome, day: DayLine, at: Int, entered: Docket) -> Bool {
  is_too_early = entered.cases[at].offense_date is some(offense) and day.date < offense
  match outcome {
    :credited | :not_credited(_) => true
    :not_held => every source in 0..entered.cases.size { not offers(day, source, at, entered) }
    :carried_from(source) => offers_first(day, source, at, entered) and not is_too_early
    :not_carried(offer) => offers_first(day, offer.from, at, entered)
      and (offer.reason is :before_offense) == is_too_early
      and if offer.reason is :credited_to(other) {
        are_rivals(entered.cases, entered.rules.shared_credit, at, other)
          and match day.outcomes.get(other) {
            some(:credited) => true
            some(:carried_from(_)) => if entered.rules.credit_order is :first_to_last {
              other < at
            } else {
              other > at
            }
            else => false
          }
      }
  }
}

spec fn offers_first(day: DayLine, source: Int, receiver: Int, entered: Docket) -> Bool {
  offers(day, source, receiver, entered)
    and every above in 0..source { not offers(day, above, receiver, entered) }
}

spec fn offers(day: DayLine, source: Int, receiver: Int, entered: Docket) -> Bool {
  carrying.carries_from(entered.cases, entered.rules.spare_days, receiver, source)
    and is_spare(day, source, entered)
}

// The date could earn credit and was held on this case, which has no use for it.
pub spec fn is_spare(day: DayLine, at: Int, entered: Docket) -> Bool {
  earns_credit(entered, day.date)
    and day.outcomes.get(at) is some(:not_credited(:no_sentence | :term_covered))
}

// The sentences' dates

// Each term has its length by the calendar, and what's left of it is served as soon as it can be.
pub spec fn is_scheduled(lines: [CaseLine], entered: Docket) -> Bool {
  lines.size == entered.cases.size and every at, line in lines {
    line.number == entered.cases[at].number
      and schedule.is_length_of(line.term_days, entered, at)
      and line.credit + line.slot.days == line.term_days
      and schedule.is_in_turn(lines.map(other => other.slot), entered.cases, at)
      and schedule.is_first_date(line.begins, entered, line.slot)
      and (line.ends is none) == (entered.cases[at].sentence is none)
      and if line.ends is some(date) { schedule.is_last_date(date, entered, line.slot) }
  }
}

// Read from its dates alone, nobody serves a day more or less than the term that was imposed.
pub spec fn serves_the_term(line: CaseLine) -> Bool {
  begins = line.begins else return line.credit == line.term_days
  line.ends is some(ends) and line.credit + time.days_between(begins, ends) + 1 == line.term_days
}

// No date is served on two sentences of which one is consecutive to the other.
pub spec fn serves_in_turn(lines: [CaseLine], entered: Docket) -> Bool {
  every later, second in lines {
    every earlier, first in lines {
      if follows(entered.cases, later, earlier)
          and first.begins is not none
          and second.begins is some(begins) {
        first.ends is some(ends) and ends < begins
      }
    }
  }
}

pub spec fn is_latest_end(latest: Date?, lines: [CaseLine]) -> Bool {
  date = latest else return every line in lines { line.ends is none }
  (any line in lines { line.ends == date }) and every line in lines {
    if line.ends is some(ends) { ends <= date }
  }
}

// Flags for the judge

// Nobody is credited with a day in the middle of an explained gap unless the judge is told.
pub spec fn flags_credit_while_out(days: [DayLine], overlaps: [DateRun], entered: Docket) -> Bool {
  every day in days {
    every period in entered.explained_gaps {
      if has_credit(day) and period.from < day.date < period.to { is_flagged(overlaps, day.date) }
    }
  }
}

// Nor with a day from before the offense.
pub spec fn flags_credit_before_offense(
  day: DayLine,
  runs: [HeldBeforeOffense],
  entered: Docket,
) -> Bool {
  every at, case in entered.cases {
    if day.outcomes.get(at) is some(:credited | :carried_from(_))
        and case.offense_date is some(offense)
        and day.date < offense {
      is_flagged(slips.runs_of(runs, at), day.date)
    }
  }
}
