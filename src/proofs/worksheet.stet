// Lemmas for the claims on `prepare`.
part of worksheet

// The worksheet's days add up to the ledgers' totals.
proof fn days_match_totals(days: [DayLine], credits: Credits) {
  require days.size == credits.own.holders.size, days.size == credits.carried.holders.size
  require credits.carried.totals.size == credits.own.totals.size
  require every at, day in days {
    day.outcomes.size == credits.own.totals.size and every case, outcome in day.outcomes {
      day_lines.matches_ledgers(outcome, credits, case, at)
    }
  }

  claim every case, total in credits.own.totals { total == promises.own_days(days, case) }
  claim every case, total in credits.carried.totals { total == promises.carried_days(days, case) }
}

proof fn dates_agree(lines: [CaseLine], entered: Docket) {
  require promises.is_scheduled(lines, entered)
  claim every line in lines { promises.serves_the_term(line) }
  claim promises.serves_in_turn(lines, entered)

  prove every later, second in lines {
    every earlier, first in lines {
      if follows(entered.cases, later, earlier) {
        first.slot.wait + first.slot.days <= second.slot.wait
      }
    }
  } by {
    waits_for_chain(lines.map(line => line.slot), entered.cases, later, earlier)
  }
}

proof fn waits_for_chain(slots: [Slot], cases: [docket.Case], later: Int, earlier: Int) {
  require slots.size == cases.size,
    every at in 0..slots.size { schedule.is_in_turn(slots, cases, at) }
  decreases later
  claim if follows(cases, later, earlier) {
    slots[earlier].wait + slots[earlier].days <= slots[later].wait
  }

  prove every link in 0..later {
    if follows(cases, link, earlier) {
      slots[earlier].wait + slots[earlier].days <= slots[link].wait
    }
  } by {
    waits_for_chain(slots, cases, link, earlier)
  }
}

proof fn credit_while_out_is_flagged(days: [DayLine], overlaps: [DateRun], entered: Docket) {
  require every day in days {
    day.date <= entered.hearing and promises.accounts_for(day, entered)
  }

  require every day in days { promises.accounts_for_offers(day, entered) }
  require slips.flags_overlaps(overlaps, entered)
  claim promises.flags_credit_while_out(days, overlaps, entered)

  prove every day in days {
    if promises.has_credit(day) {
      any span in entered.custody { custody.touches(span, day.date) }
    }
  } by {
    credit_is_for_custody(day, entered)
  }
}

// A carried day was held on the case that it came from.
proof fn credit_is_for_custody(day: DayLine, entered: Docket) {
  require promises.accounts_for(day, entered) and promises.accounts_for_offers(day, entered)
  claim if promises.has_credit(day) {
    any span in entered.custody { custody.touches(span, day.date) }
  }
}

proof fn credit_before_offense_is_flagged(
  days: [DayLine],
  runs: [HeldBeforeOffense],
  entered: Docket,
) {
  require every day in days {
    promises.accounts_for(day, entered) and promises.accounts_for_offers(day, entered)
  }

  require slips.flags_custody_before_offenses(runs, entered)
  claim every day in days { promises.flags_credit_before_offense(day, runs, entered) }
}
