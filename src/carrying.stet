// Carries spare days over to other sentences, once each case has taken its own days.
import time { Date }
import ./assignment { Assignment }
import ./chains { follows }
import ./custody { Day }
import ./docket { Case, CreditOrder, SpareDays }
import ./ledger { Ledger, Limits }

// All of a docket's credit. Carried days have a ledger to themselves, so no trade for one can move
// a case's own days.
pub data Credits {
  own: Ledger,
  sources: List<List<Size>>,  // By case, those that it carries from, in the docket's order.
  carried: Ledger,            // Its terms are what the cases' own days have left to serve.
  is_known_best: Bool,        // Both ledgers are known to have the best totals.
}

pub fn Credits.total(self, case: Size) -> Size { @own.totals[case] + @carried.totals[case] }

// The judge's order, or the local rule, gives this sentence the spare days of the case at `source`.
pub spec fn carries_from(cases: [Case], rule: SpareDays, case: Int, source: Int) -> Bool {
  opaque

  0 <= case < cases.size
    and 0 <= source < cases.size
    and cases[case].sentence is some(sentence)
    and ((any number in sentence.carry_from { number == cases[source].number })
      or (rule is :along_chain and (follows(cases, case, source) or follows(cases, source, case))))
}

pub spec fn lists_sources(sources: [Size], cases: [Case], rule: SpareDays, case: Int) -> Bool {
  (every source in sources {
    source < cases.size and carries_from(cases, rule, case, source)
  })
    and (every source in 0..cases.size {
      if carries_from(cases, rule, case, source) { sources.has(source) }
    })
    and every i, a in sources {
      every j, b in sources {
        if i < j { a < b }
      }
    }
}

// The two ledgers are of the same cases and days, and the second has just the room that's left.
pub spec fn Credits.is_sound(self, cases: [Case], rule: SpareDays) -> Bool {
  @own.totals.size == cases.size
    and @sources.size == cases.size
    and (every case, sources in @sources { lists_sources(sources, cases, rule, case) })
    and comes_after(@carried.limits, @own)
}

spec fn comes_after(limits: Limits, own: Ledger) -> Bool {
  limits.is_rival == own.limits.is_rival
    and limits.is_eligible.size == own.holders.size
    and limits.terms.size == own.totals.size
    and every case, left in limits.terms { left == own.limits.terms[case] - own.totals[case] }
}

// Whether `row` says which cases may have this day carried to them.
pub spec fn opens_offers(
  row: [Bool],
  own: Ledger,
  sources: [List<Size>],
  cases: [Case],
  day: Size,
  date: Date,
) -> Bool {
  every case, is_eligible in row {
    is_eligible
      == (not own.limits.is_eligible[day][case]
        and (any source in sources[case] { own.is_spare(source, day) })
        and (cases[case].offense_date else date) <= date
        and every holder in own.holders[day] { not own.limits.is_rival[case][holder] })
  }
}

pub fn assign(
  cases: [Case],
  rule: SpareDays,
  calendar: [Day],
  take limits: Limits,
  order: CreditOrder,
) -> Credits {
  proved require limits.is_sound() and limits.terms.size == cases.size
  proved require limits.is_eligible.size == calendar.size
  claim result.own == assignment.assign(limits, order).ledger
  claim result.own.limits == limits and result.is_sound(cases, rule)
  claim every day, row in result.carried.limits.is_eligible {
    opens_offers(row, result.own, result.sources, cases, day, calendar[day].date)
  }

  claim every case in 0..cases.size {
    assignment.is_settled(result.own, case, order)
      and assignment.is_settled(result.carried, case, order)
  }

  own = assignment.assign(limits, order)
  sources = sources_by_case(cases, rule)
  offers = limits_after(own.ledger, sources, cases, calendar)

  // Most dockets carry nothing, and needn't wait for a second search.
  carries = sources.any(from => not from.is_empty())
  carried = if carries {
    assignment.assign(offers, order)
  } else {
    Assignment { ledger: Ledger.new(offers), is_known_best: true }
  }

  Credits {
    own: own.ledger,
    sources,
    carried: carried.ledger,
    is_known_best: own.is_known_best and carried.is_known_best,
  }
}

fn sources_by_case(cases: [Case], rule: SpareDays) -> List<List<Size>> {
  claim result.size == cases.size
  claim every case, sources in result { lists_sources(sources, cases, rule, case) }

  is_after = chains.follows_table(cases)
  List.filled_by(cases.size, case => sources_of(cases, rule, is_after, case))
}

fn sources_of(cases: [Case], rule: SpareDays, is_after: [List<Bool>], case: Size) -> List<Size> {
  proved require case < cases.size and is_after.size == cases.size
  proved require chains.tabulates_follows(is_after, cases)
  claim lists_sources(result, cases, rule, case)

  sentence = cases[case].sentence else return []
  var found = List<Size>()
  for source, other in cases {
    invariant every done in found { done < source and carries_from(cases, rule, case, done) }

    // No source above this one was missed.
    invariant every done in 0..source {
      if carries_from(cases, rule, case, done) { found.has(done) }
    }

    is_in_chain = is_after[case][source] or is_after[source][case]
    if sentence.carry_from.has(other.number) or (rule is :along_chain and is_in_chain) {
      found.push(source)
    }
  }

  found
}

// The first of a case's sources that this day is spare on, unless it was held on the case itself.
pub fn offered_by(own: Ledger, sources: [Size], case: Size, day: Size) -> Size? {
  if own.limits.is_eligible[day][case] { return none }
  sources.first_where(source => own.is_spare(source, day))
}

// A case may take a day that it's offered, unless it's before its offense or is a rival's own.
fn limits_after(own: Ledger, sources: [List<Size>], cases: [Case], calendar: [Day]) -> Limits {
  proved require sources.size == own.totals.size and cases.size == own.totals.size
  proved require calendar.size == own.holders.size
  proved require every from in sources {
    every source in from { source < cases.size }
  }

  claim result.is_sound() and comes_after(result, own)
  claim every day, row in result.is_eligible {
    opens_offers(row, own, sources, cases, day, calendar[day].date)
  }

  Limits {
    terms: List.filled_by(sources.size, case => Size(own.limits.terms[case] - own.totals[case])),
    is_eligible: List.filled_by(own.holders.size, day => List.filled_by(sources.size, case => {
      offered_by(own, sources[case], case, day) is not none
        and not cases[case].is_before_offense(calendar[day].date)
        and own.rival_on(case, day) is none
    })),
    is_rival: own.limits.is_rival,
  }
}
