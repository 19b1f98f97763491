// Chooses the days that each case is credited with.
import ./best
import ./docket { CreditOrder }
import ./ledger { Ledger, Limits }
import ./trades

// If `is_best` is false, the totals may still be the best, but the search couldn't make sure.
pub data Assignment { credits: Ledger, is_best: Bool }

// Gives the first case in the order as many days as it can have, then the second as many as it can
// without lowering the first's total, and so on.
pub fn assign(take limits: Limits, order: CreditOrder) -> Assignment {
  proved require limits.is_sound()
  claim result.credits.limits == limits
  claim every case in 0..result.credits.totals.size { is_settled(result.credits, case, order) }

  var credits = by_trading(limits, order)
  if not credits.limits.has_branches() { return Assignment { credits, is_best: true } }
  is_best = best.improve(edit credits, order)

  // The best totals leave no day due, but that isn't proved of the search that finds them.
  settle(edit credits, order)
  Assignment { credits, is_best }
}

// The cases take turns, and each takes its earliest days and then trades for more. This decides
// their dates, unless it misses the best totals.
fn by_trading(take limits: Limits, order: CreditOrder) -> Ledger {
  proved require limits.is_sound()
  claim result.limits == limits
  claim every case in 0..result.totals.size { is_settled(result, case, order) }

  has_branches = limits.has_branches()
  var credits = Ledger.new(limits)
  count = credits.totals.size
  for turn in 0..count {
    case = case_on_turn(turn, count, order)
    take_due_days(edit credits, case, order)
    trades.trade_for(edit credits, case, :quick)
    if has_branches { trades.trade_for(edit credits, case, :thorough) }
  }

  // Where chains branch, a trade can free a day that a case was refused on its turn. It's still
  // that case's due, even if one that's behind it has taken the day since.
  settle(edit credits, order)
  credits
}

fn settle(edit credits: Ledger, order: CreditOrder) {
  claim credits.limits == old credits.limits
  claim every case in 0..credits.totals.size { is_settled(credits, case, order) }

  count = credits.totals.size
  for turn in 0..count {
    invariant credits.limits == old credits.limits
    invariant every done in 0..count {
      if order.puts_before(done, case_on_turn(turn, count, order)) {
        is_settled(credits, done, order)
      }
    }

    take_due_days(edit credits, case_on_turn(turn, count, order), order)
  }
}

fn case_on_turn(turn: Int, count: Size, order: CreditOrder) -> Int {
  match order {
    :first_to_last => turn
    :last_to_first => count - 1 - turn
  }
}

// The case's term is covered, or no day is left that it's due.
pub spec fn is_settled(credits: Ledger, case: Size, order: CreditOrder) -> Bool {
  credits.totals[case] == credits.limits.terms[case]
    or every day in 0..credits.holders.size { not is_due(credits, case, day, order) }
}

// A case is due any day that it's eligible for, unless a rival that's ahead of it has that day.
spec fn is_due(credits: Ledger, case: Size, day: Size, order: CreditOrder) -> Bool {
  credits.limits.is_eligible[day][case] and every holder in credits.holders[day] {
    holder != case
      and not (credits.limits.is_rival[case][holder] and order.puts_before(holder, case))
  }
}

fn take_due_days(edit credits: Ledger, case: Size, order: CreditOrder) {
  proved require case < credits.totals.size
  claim credits.limits == old credits.limits
  claim is_settled(credits, case, order)
  claim every other in 0..credits.totals.size {
    if order.puts_before(other, case) { trades.keeps_its_days(old credits, credits, other) }
  }

  for day in 0..credits.holders.size {
    invariant if credits.has_room(case) {
      every done in 0..day { not is_due(credits, case, done, order) }
    }

    invariant every other in 0..credits.totals.size {
      if order.puts_before(other, case) { trades.keeps_its_days(old credits, credits, other) }
    }

    if not credits.has_room(case) { return }
    if credits.wants(case, day) and credits.rival_ahead_on(case, day, order) is none {
      trades.take_from_rivals(edit credits, case, day)
    }
  }
}
