// Turns a docket into what the search needs: each case's term, its rivals and the days it may have.
import ./chains { are_rivals }
import ./custody
import ./docket { Docket }
import ./ledger { Limits }
import ./schedule

pub fn limits_of(entered: Docket, calendar: [custody.Day]) -> Limits {
  proved require every held in calendar { held.is_held_on.size == entered.cases.size }
  claim succeeds == schedule.fits_the_calendar(entered)
  claim if succeeds { result.is_sound() and has_cases_of(result, entered) }
  claim if succeeds {
    result.is_eligible.size == calendar.size
      and every day, held in calendar { has_day(result, day, held) }
  }

  Limits {
    terms: schedule.term_days(entered),
    is_eligible: calendar.map(day => day.is_held_on.map(is_held => is_held and day.bar is none)),
    is_rival: chains.rival_table(entered.cases, entered.rules.shared_credit),
  }
}

pub spec fn has_cases_of(limits: Limits, entered: Docket) -> Bool {
  limits.terms.size == entered.cases.size and every a in 0..entered.cases.size {
    schedule.is_length_of(limits.terms[a], entered, a) and every b in 0..entered.cases.size {
      limits.is_rival[a][b] == are_rivals(entered.cases, entered.rules.shared_credit, a, b)
    }
  }
}

pub spec fn has_day(limits: Limits, day: Size, held: custody.Day) -> Bool {
  every case, is_eligible in limits.is_eligible[day] {
    is_eligible == (held.is_held_on[case] and held.bar is none)
  }
}
