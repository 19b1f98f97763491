// Inputs for the searches that share out days, and the slow way to find their best totals.
import random { Rng }
import ./chains
import ./docket { Case, CreditOrder, SharedCredit }
import ./ledger { Limits }
import ./samples

// What makes drawn sentences rivals.
pub data Ties {
  rule: SharedCredit,
  chance_of_link: F64,  // That a sentence follows any one of those above it.
  case_count: Int = 3,  // Under `one_case`, the sentences are counts of up to this many cases.
}

// Each sentence is one day, so callers set the terms that they need.
pub fn drawn_cases(edit rng: Rng, count: Int, ties: Ties) -> List<Case> {
  var cases = List<Case>()
  for at in 0..count {
    followed = cases.filter(_ => rng.chance(ties.chance_of_link))
    var case = samples.sentenced("S{at}", 1, followed.map(other => other.number[..]))
    if ties.rule is :one_case { case.count_of = "CR-{rng.below(ties.case_count)}" }
    cases.push(case)
  }

  cases
}

pub type Contest =
  | five_in_chains  // Five sentences, whose chains usually branch.
  | five_counts     // Five concurrent counts of up to three cases.
  | up_to_eight     // Chains, counts or both, and some entries may have no sentence.

// Terms of up to three days, and days that most cases want. Unless it's given, there are one to
// six.
pub fn drawn_limits(edit rng: Rng, contest: Contest, days: Int? = none) -> Limits {
  in_chains = Ties { rule: :each_concurrent, chance_of_link: 1.0 / 3.0 }
  linked_counts = Ties { rule: :one_case, chance_of_link: 1.0 / 8.0 }
  (count, shortest_term, ties) = match contest {
    :five_in_chains => (5, 1, in_chains)
    :five_counts => (5, 1, Ties { rule: :one_case, chance_of_link: 0.0 })
    :up_to_eight => (rng.between(3, 8), 0, if rng.chance(0.5) { in_chains } else { linked_counts })
  }

  cases = drawn_cases(edit rng, count, ties)
  Limits {
    terms: cases.map(_ => Size(rng.between(shortest_term, 3))),
    is_eligible: List.filled_by(days else rng.between(1, 6), _ => cases.map(_ => rng.below(3) > 0)),
    is_rival: chains.rival_table(cases, ties.rule),
  }
}

// Every term and every day is repeated.
pub fn stretched(limits: Limits, times: Size) -> Limits {
  Limits {
    ..limits,
    terms: limits.terms.map(days => Size(days * times)),
    is_eligible: limits.is_eligible.flat_map(row => List.filled(times, row)),
  }
}

// Tries every way to share out the days, and returns the totals that most favor the cases that come
// first. They're listed in the court's order.
pub fn best_totals(limits: Limits, order: CreditOrder) -> List<Size> {
  cases = List.filled_by(limits.terms.size, case => case)
  var reachable = Set.of([List.filled(cases.size, Size(0))])
  for is_eligible in limits.is_eligible {
    before = reachable.keys()
    for mask in 0..1 << cases.size {
      takers = cases.filter(case => ((mask >> case) & 1) == 1)
      if takers.any(a => not is_eligible[a] or takers.any(b => limits.is_rival[a][b])) { continue }
      for totals in before {
        after = cases.map(case => Size(totals[case] + ((mask >> case) & 1)))
        if cases.all(case => after[case] <= limits.terms[case]) { reachable.add(after) }
      }
    }
  }

  reachable.keys().map(totals => in_order(totals, order)).sorted().last()
    else panic("crediting nothing is always possible")
}

pub fn in_order<T: Copy>(by_case: [T], order: CreditOrder) -> List<T> {
  if order is :first_to_last { copy by_case } else { by_case.reversed() }
}
