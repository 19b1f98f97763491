// Inputs for the searches that share out days, and the slow way to find their best totals.
import random
import ./chains
import ./docket { CreditOrder }
import ./ledger { Limits }
import ./samples

// Up to eight entries, which may be chains that branch, counts, or both, and may have no sentence.
pub fn drawn_contest(edit rng: random.Rng, longest_term: Int, stays: Int) -> Limits {
  rule = docket.SharedCredit.all[rng.below(2)]
  var cases = List<docket.Case>()
  for at in 0..rng.between(3, 8) {
    followed = cases.filter(_ => rng.below(if rule is :one_case { 8 } else { 3 }) == 0)
    case = samples.sentenced("{at}", 1, followed.map(other => other.number[..]))
    cases.push(samples.count_of("case {rng.below(3)}", case))
  }

  Limits {
    terms: cases.map(_ => Size(rng.below(longest_term + 1))),
    is_eligible: List.filled_by(stays, _ => cases.map(_ => rng.below(3) > 0)),
    is_rival: chains.rival_table(cases, rule),
  }
}

// Every term and every day is repeated.
pub fn stretched(limits: Limits, times: Size) -> Limits {
  Limits {
    ..limits,
    terms: limits.terms.map(days => Size(days * times)),
    is_eligible: limits.is_eligible.flat_map(row => List.filled(times, row)),
  }
}

// Tries every way to share out the days, and returns the totals that most favor the cases that come
// first. They're listed in the court's order.
pub fn best_totals(limits: Limits, order: CreditOrder) -> List<Size> {
  cases = List.filled_by(limits.terms.size, case => case)
  var reachable = Set.of([List.filled(cases.size, Size(0))])
  for is_eligible in limits.is_eligible {
    before = reachable.keys()
    for mask in 0..1 << cases.size {
      takers = cases.filter(case => ((mask >> case) & 1) == 1)
      if takers.any(a => not is_eligible[a] or takers.any(b => limits.is_rival[a][b])) { continue }
      for totals in before {
        after = cases.map(case => Size(totals[case] + ((mask >> case) & 1)))
        if cases.all(case => after[case] <= limits.terms[case]) { reachable.add(after) }
      }
    }
  }

  reachable.keys().map(totals => in_order(totals, order)).sorted().last()
    else panic("crediting nothing is always possible")
}

pub fn in_order<T: Copy>(by_case: [T], order: CreditOrder) -> List<T> {
  if order is :first_to_last { copy by_case } else { by_case.reversed() }
}
