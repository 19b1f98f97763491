import random
import ./sample_limits { best_totals, drawn_limits, in_order }

// Trades seldom miss on so few days, so this begins with no credit at all.
test "the integer program finds the same totals as a full search" (seed: u64, order: CreditOrder) {
  var rng = random.new(seed)
  var ledger = Ledger.new(drawn_limits(edit rng, :up_to_eight))
  cases = in_order(List.filled_by(ledger.totals.size, case => Size(case)), order)
  if better_days(ledger, cases, usual_max_work) is some(days) { reassign(edit ledger, cases, days) }

  expect in_order(ledger.totals, order) == best_totals(ledger.limits, order)
}

// One case is the rival of all the others, which can share the only day.
fn star(count: Size) -> Ledger {
  Ledger.new(Limits {
    terms: List.filled(count, Size(1)),
    is_eligible: [List.filled(count, true)],
    is_rival: List.filled_by(count, a => List.filled_by(count, b => (a == 0) != (b == 0))),
  })
}

test "the limit on work is only for more than eight sentences, and reaching it changes no day" {
  var eight = star(8), nine = star(9)
  expect improve(edit eight, :first_to_last, max_work: 0) and eight.holders == [[0]]
  expect not improve(edit nine, :first_to_last, max_work: 0) and nine.holders == [[]]
  expect improve(edit nine, :first_to_last) and nine.holders == [[0]]
}
