import random
import ./sample_limits { Contest, best_totals, drawn_limits, in_order, stretched }

const letters = "ABCDEF"

// Each day, and each group of rivals, is written as the letters of its cases.
fn limits_of(terms: [Size], rivals: [Str], days: [Str]) -> Limits {
  Limits {
    terms,
    is_eligible: days.map(day => List.filled_by(terms.size, case => day.has(letters[case]))),
    is_rival: List.filled_by(terms.size, a => List.filled_by(terms.size, b => {
      a != b and rivals.any(group => group.has(letters[a]) and group.has(letters[b]))
    })),
  }
}

fn assigned(
  terms: [Size],
  rivals: [Str],
  days: [Str],
  order: CreditOrder = :first_to_last,
) -> List<Text> {
  ledger = assign(limits_of(terms, rivals, days), order).ledger
  ledger.holders.map(cases => cases.sorted().map(case => "{Char(letters[case])}").join(""))
}

test "concurrent sentences each get a shared day, up to their terms" {
  expect assigned([1, 5], [], ["AB", "AB", "A"]) == ["AB", "B", ""]
}

test "days that the first sentence can't use carry over to the next" {
  expect assigned([2, 5], ["AB"], ["AB", "AB", "AB"]) == ["A", "A", "B"]
  expect assigned([2, 5], ["AB"], ["AB", "AB", "AB", "A"]) == ["A", "B", "B", "A"]
}

test "a sentence beside a chain shares with all of it" {
  expect assigned([1, 1, 5], ["AB"], ["ABC", "ABC"]) == ["AC", "BC"]
}

test "a sentence moves to a day of its own, so that the next can have the shared one" {
  expect assigned([1, 5], ["AB"], ["AB", "A"]) == ["B", "A"]
}

test "a trade can pass through several sentences" {
  expect assigned([1, 1, 1], ["ABC"], ["AC", "AB", "B"]) == ["C", "A", "B"]
}

test "concurrent sentences move together" {
  expect assigned([1, 1, 1], ["AC", "BC"], ["ABC", "AB"]) == ["C", "AB"]
}

test "a sentence moves so that the two that follow it can share a day" {
  expect assigned([1, 1, 1], ["AB", "AC"], ["ABC", "AB"]) == ["BC", "A"]
}

test "a sentence can be moved twice in one trade" {
  expect assigned([2, 2, 2, 2], ["AB", "AD", "CD"], ["ABD", "ABCD", "AB"]) == ["BD", "AC", "A"]
}

test "nobody moves if that wins nothing" {
  expect assigned([1, 1, 1], ["AC", "BC"], ["ABC", "A"]) == ["AB", ""]
}

test "a day that a trade frees goes to the case that's ahead in the court's order" {
  // Moving E frees the first day for C, though B and A would take it too.
  expect assigned([3, 1, 1, 3, 2], ["ACE", "BCE", "DE"], ["ABCDE", "CE", "DE"], :last_to_first)
    == ["CD", "E", "E"]

  // D and E both want the second day.
  expect assigned([2, 1, 1, 2, 1], ["ADE", "BCDE"], ["BD", "ADE", "ACD", "ABC"])
    == ["D", "D", "AC", "AB"]
}

type SmallTerm = Size where it <= 4

fn totals_of(limits: Limits, order: CreditOrder) -> List<Size> {
  found = assign(limits, order)
  expect found.is_known_best
  in_order(found.ledger.totals, order)
}

test "along a single chain, no other assignment does better" (
  terms: [SmallTerm; 4],
  days: [[Bool; 4]; 8],
) {
  limits = Limits { ..limits_of(terms, ["ABCD"], []), is_eligible: days.map(day => copy day[..]) }
  for order in CreditOrder.all {
    expect totals_of(limits, order) == best_totals(limits, order)
  }
}

test "along chains that run side by side, no other assignment does better" (
  seed: u64,
  order: CreditOrder,
) {
  var rng = random.new(seed)
  var limits = drawn_limits(edit rng, :five_in_chains)
  chain_of = limits.terms.map(_ => rng.below(2))
  for a, edit row in limits.is_rival {
    row = List.filled_by(row.size, b => a != b and chain_of[a] == chain_of[b])
  }

  expect totals_of(limits, order) == best_totals(limits, order)
}

// Whether some case is the rival of two others that can share a day.
fn branches(limits: Limits) -> Bool {
  cases = List.filled_by(limits.terms.size, case => case)
  cases.any(case => {
    rivals = cases.filter(other => limits.is_rival[case][other])
    rivals.any(a => rivals.any(b => a != b and not limits.is_rival[a][b]))
  })
}

test "chains branch exactly if a case has two rivals that can share a day" (seed: u64) {
  var rng = random.new(seed)
  limits = drawn_limits(edit rng, :five_in_chains)
  expect limits.has_branches() == branches(limits)
}

// So few days are seldom hard to share out, so each seed draws several inputs.
fn expect_best_totals(contest: Contest, seed: u64, order: CreditOrder) {
  var rng = random.new(seed)
  for _ in 0..8 {
    limits = drawn_limits(edit rng, contest)
    expect totals_of(limits, order) == best_totals(limits, order)
  }
}

test "with five sentences in chains, no other assignment does better" (
  seed: u64,
  order: CreditOrder,
) {
  expect_best_totals(:five_in_chains, seed, order)
}

test "with five counts of up to three cases, no other assignment does better" (
  seed: u64,
  order: CreditOrder,
) {
  expect_best_totals(:five_counts, seed, order)
}

test "a sentence gets its best total, however many sentences are behind it" (
  seed: u64,
  order: CreditOrder,
) {
  var rng = random.new(seed)
  var limits = drawn_limits(edit rng, :five_in_chains)
  best = best_totals(limits, order)

  // Drop the sentences from the back of the order, one by one.
  for turn, last in reverse in_order([0, 1, 2, 3, 4], order) {
    expect totals_of(limits, order)[..turn + 1] == best[..turn + 1]
    limits.terms[last] = 0
  }
}

test "with three sentences that branch, and any three days, no other assignment does better" {
  rivals = each(["AB", "AC"], ["AC", "BC"])
  holds = ["A", "B", "C", "AB", "AC", "BC", "ABC"]
  days = [each(holds), each(holds), each(holds)]
  for digits in 0..27 {
    terms = [1, 3, 9].map(place => Size(digits / place % 3 + 1))
    limits = limits_of(terms, rivals, days)
    for order in CreditOrder.all {
      expect totals_of(limits, order) == best_totals(limits, order)
    }
  }
}

test "longer stays and terms never do worse than the best for short ones, repeated" (
  seed: u64,
  order: CreditOrder,
) {
  var rng = random.new(seed)
  limits = drawn_limits(edit rng, :five_in_chains)
  times = rng.between(2, 30)
  expect totals_of(stretched(limits, times), order)
    >= best_totals(limits, order).map(total => Size(total * times))
}

test "with up to eight entries, no other assignment does better" (seed: u64, order: CreditOrder) {
  var rng = random.new(seed)
  limits = drawn_limits(edit rng, :up_to_eight)
  expect totals_of(limits, order) == best_totals(limits, order)
}

test "where trading finds the best totals, each case keeps the dates that it gave" (
  seed: u64,
  order: CreditOrder,
) {
  var rng = random.new(seed)
  limits = stretched(drawn_limits(edit rng, :up_to_eight, days: 8), rng.between(1, 6))
  traded = by_trading(limits, order)
  ledger = assign(limits, order).ledger
  expect in_order(ledger.totals, order) >= in_order(traded.totals, order)
  if ledger.totals == traded.totals { expect ledger.holders == traded.holders }
}

test "where trading misses, the days are in long runs, and a case beside the rest keeps its own" {
  rivals = ["ACDE", "BCDE"]
  limits =
    stretched(limits_of([2, 2, 1, 1, 1, 3], rivals, ["ADEF", "ACDE", "BCEF", "ABEF", "ABCDEF"]), 30)
  expect by_trading(limits, :first_to_last).totals == [60, 60, 30, 30, 15, 90]

  runs = assign(limits, :first_to_last).ledger.holders.chunks_by(cases => cases[..])
  expect runs.map(run => (run.size, run[0].sorted()))
    == [(30, [3, 5]), (30, [2]), (30, [4, 5]), (30, [0, 1, 5]), (30, [0, 1])]
}
