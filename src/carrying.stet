// Carries spare days over to other sentences, once each case has taken its own days.
import ./assignment
import ./chains
import ./custody { Day }
import ./docket { Case, CreditOrder, Docket }
import ./ledger { Ledger, Limits }

// Carried days have a ledger to themselves, so no trade for one can move a case's own days.
pub data Credits {
  own: Ledger,
  sources: List<List<Size>>,  // By case, those that it carries from, in the docket's order.
  carried: Ledger,            // Its terms are what the cases' own days have left to serve.
}

pub fn Credits.total(self, case: Size) -> Size { @own.totals[case] + @carried.totals[case] }

pub fn assign(
  entered: Docket,
  calendar: [Day],
  take limits: Limits,
  order: CreditOrder,
) -> Credits {
  own = assignment.assign(limits, order)
  sources = sources_by_case(entered)
  offers = limits_after(own, sources, entered.cases, calendar)

  // Most dockets carry nothing, and needn't wait for a second search.
  carries = sources.any(cases => not cases.is_empty())
  carried = if carries { assignment.assign(offers, order) } else { Ledger.new(offers) }
  Credits { own, sources, carried }
}

fn sources_by_case(entered: Docket) -> List<List<Size>> {
  is_after = chains.follows_table(entered.cases)
  List.filled_by(entered.cases.size, case => {
    sentence = entered.cases[case].sentence else return []
    var found = List<Size>()
    for source, other in entered.cases {
      is_in_chain = is_after[case][source] or is_after[source][case]
      if sentence.carry_from.has(other.number)
          or (entered.rules.spare_days is :along_chain and is_in_chain) {
        found.push(source)
      }
    }

    found
  })
}

// The first of a case's sources that this day is spare on, unless it was held on the case itself.
pub fn offered_by(own: Ledger, sources: [Size], case: Size, day: Size) -> Size? {
  if own.limits.is_eligible[day][case] { return none }
  sources.first_where(source => own.is_spare(source, day))
}

// A case may take a day that it's offered, unless it's before its offense or is a rival's own.
fn limits_after(own: Ledger, sources: [List<Size>], cases: [Case], calendar: [Day]) -> Limits {
  Limits {
    terms: List.filled_by(sources.size, case => Size(own.limits.terms[case] - own.totals[case])),
    is_eligible: List.filled_by(own.holders.size, day => List.filled_by(sources.size, case => {
      offered_by(own, sources[case], case, day) is not none
        and not cases[case].is_before_offense(calendar[day].date)
        and own.rival_on(case, day) is none
    })),
    is_rival: own.limits.is_rival,
  }
}
