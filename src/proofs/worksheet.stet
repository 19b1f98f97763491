// Lemmas for the claims on `prepare`.
part of worksheet

proof fn counts_agree(days: [DayLine], holders: [List<Size>], case: Size) {
  require days.size == holders.size
  require every at, day in days {
    (day.outcomes.get(case) is some(:credited)) == holders[at].has(case)
  }

  claim days.count(day => day.outcomes.get(case) is some(:credited))
    == holders.count(cases => cases.has(case))
}

proof fn carried_counts_agree(days: [DayLine], holders: [List<Size>], case: Size) {
  require days.size == holders.size
  require every at, day in days {
    (day.outcomes.get(case) is some(:carried_from(_))) == holders[at].has(case)
  }

  claim carried_days(days, case) == holders.count(cases => cases.has(case))
}

proof fn dates_agree(lines: [CaseLine], entered: Docket) {
  require is_scheduled(lines, entered)
  claim every line in lines { serves_the_term(line) }
  claim serves_in_turn(lines, entered)

  prove every later, second in lines {
    every earlier, first in lines {
      if follows(entered.cases, later, earlier) {
        first.slot.wait + first.slot.days <= second.slot.wait
      }
    }
  } by {
    waits_for_chain(lines.map(line => line.slot), entered.cases, later, earlier)
  }
}

proof fn waits_for_chain(slots: [Slot], cases: [docket.Case], later: Int, earlier: Int) {
  require slots.size == cases.size,
    every at in 0..slots.size { schedule.is_in_turn(slots, cases, at) }
  decreases later
  claim if follows(cases, later, earlier) {
    slots[earlier].wait + slots[earlier].days <= slots[later].wait
  }

  prove every link in 0..later {
    if follows(cases, link, earlier) {
      slots[earlier].wait + slots[earlier].days <= slots[link].wait
    }
  } by {
    waits_for_chain(slots, cases, link, earlier)
  }
}

proof fn credit_while_out_is_flagged(days: [DayLine], overlaps: [DateRun], entered: Docket) {
  require every day in days { day.date <= entered.hearing and accounts_for(day, entered) }
  require every day in days { accounts_for_offers(day, entered) }
  require slips.flags_overlaps(overlaps, entered)
  claim flags_credit_while_out(days, overlaps, entered)

  prove every day in days {
    if has_credit(day) {
      any span in entered.custody { custody.touches(span, day.date) }
    }
  } by {
    credit_is_for_custody(day, entered)
  }
}

// A carried day was held on the case that it came from.
proof fn credit_is_for_custody(day: DayLine, entered: Docket) {
  require accounts_for(day, entered) and accounts_for_offers(day, entered)
  claim if has_credit(day) {
    any span in entered.custody { custody.touches(span, day.date) }
  }
}

proof fn credit_before_offense_is_flagged(
  days: [DayLine],
  runs: [HeldBeforeOffense],
  entered: Docket,
) {
  require every day in days {
    accounts_for(day, entered) and accounts_for_offers(day, entered)
  }

  require slips.flags_custody_before_offenses(runs, entered)
  claim every day in days { flags_credit_before_offense(day, runs, entered) }
}
