import random
import ./sample_limits { best_totals, drawn_contest, in_order }

// Trades seldom miss on so few days, so this begins with no credit at all.
test "the integer program finds the same totals as a full search" (seed: u64, order: CreditOrder) {
  var rng = random.new(seed)
  var credits = Ledger.new(drawn_contest(edit rng, 3, rng.between(1, 6)))
  cases = in_order(List.filled_by(credits.totals.size, case => Size(case)), order)
  if better_days(credits, cases) is some(days) { reassign(edit credits, cases, days) }
  expect in_order(credits.totals, order) == best_totals(credits.limits, order)
}
