// Each case's line on the worksheet: its term, its credit, and the dates that it has left to serve.
import time { Date }
import ./carrying { Credits }
import ./docket { Docket }
import ./eligibility { has_cases_of }
import ./promises { is_latest_end, is_scheduled }
import ./schedule { Slot }

pub data CaseLine {
  number: Text,
  term_days: Size,
  credit: Size,
  slot: Slot,     // What's left to serve.
  begins: Date?,  // None if nothing is left to serve.
  ends: Date?,    // None if there's no sentence.
}

pub fn of(entered: Docket, credits: Credits) -> List<CaseLine> {
  proved require has_cases_of(credits.own.limits, entered)
    and credits.is_sound(entered.cases, entered.rules.spare_days)
  claim is_scheduled(result, entered)
  claim every at, line in result {
    line.credit == credits.total(at) and line.term_days == credits.own.limits.terms[at]
  }

  terms = credits.own.limits.terms
  days_left = List.filled_by(terms.size, at => Size(terms[at] - credits.total(at)))
  slots = schedule.lay_out(entered.cases, days_left)
  List.filled_by(terms.size, at => CaseLine {
    number: entered.cases[at].number,
    term_days: terms[at],
    credit: credits.total(at),
    slot: slots[at],
    begins: schedule.first_date(entered, slots[at]),
    ends: if entered.cases[at].sentence is none {
      none
    } else {
      schedule.last_date(entered, slots[at])
    },
  })
}

pub fn latest_end(lines: [CaseLine]) -> Date? {
  claim is_latest_end(result, lines)

  lines.filter_map(line => line.ends).max_by(date => date)
}
