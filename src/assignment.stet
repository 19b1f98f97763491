// Chooses the days that each case is credited with. The search has two stages: the cases take turns
// and trade (trades.stet), and then an exact search finds any totals that they missed (best.stet).
import ./best
import ./docket { CreditOrder }
import ./ledger { Ledger, Limits, keeps_its_days }
import ./trades

// If `is_known_best` is false, the totals may still be the best, but the search couldn't make sure.
pub data Assignment { ledger: Ledger, is_known_best: Bool }

// Gives the first case in the order as many days as it can have, then the second as many as it can
// without lowering the first's total, and so on.
pub fn assign(take limits: Limits, order: CreditOrder) -> Assignment {
  proved require limits.is_sound()
  claim result.ledger.limits == limits
  claim every case in 0..result.ledger.totals.size { is_settled(result.ledger, case, order) }

  var ledger = by_trading(limits, order)
  if not ledger.limits.has_branches() { return Assignment { ledger, is_known_best: true } }
  is_known_best = best.improve(edit ledger, order)

  // The best totals leave no day due, but that isn't proved of the search that finds them.
  settle(edit ledger, order)
  Assignment { ledger, is_known_best }
}

// The cases take turns, and each takes its earliest days and then trades for more. This decides
// their dates, unless it misses the best totals.
fn by_trading(take limits: Limits, order: CreditOrder) -> Ledger {
  proved require limits.is_sound()
  claim result.limits == limits
  claim every case in 0..result.totals.size { is_settled(result, case, order) }

  has_branches = limits.has_branches()
  var ledger = Ledger.new(limits)
  for case in order.turns(ledger.totals.size) {
    take_due_days(edit ledger, case, order)
    trades.trade_for(edit ledger, case, :quick)
    if has_branches { trades.trade_for(edit ledger, case, :thorough) }
  }

  // Where chains branch, a trade can free a day that a case was refused on its turn. It's still
  // that case's due, even if one that's behind it has taken the day since.
  settle(edit ledger, order)
  ledger
}

// Each case in turn takes the days that it's due.
fn settle(edit ledger: Ledger, order: CreditOrder) {
  claim ledger.limits == old ledger.limits
  claim every case in 0..ledger.totals.size { is_settled(ledger, case, order) }

  turns = order.turns(ledger.totals.size)
  for turn, case in turns {
    invariant ledger.limits == old ledger.limits

    // No later turn unsettles a case that has had its own.
    invariant every done in turns[..turn] { is_settled(ledger, done, order) }

    spec before = ledger
    take_due_days(edit ledger, case, order)
    prove every done in turns[..turn] { is_settled(ledger, done, order) } by {
      stays_settled(before, ledger, done, case, order)
    }
  }
}

// What a case is due depends only on its own days and on those of the cases ahead of it.
proof fn stays_settled(before: Ledger, after: Ledger, case: Size, later: Size, order: CreditOrder) {
  require after.limits == before.limits, case < before.totals.size, order.puts_before(case, later)
  require every other in 0..before.totals.size {
    if order.puts_before(other, later) { keeps_its_days(before, after, other) }
  }

  claim if is_settled(before, case, order) { is_settled(after, case, order) }

  prove every day in 0..before.holders.size {
    if is_due(after, case, day, order) { is_due(before, case, day, order) }
  }
}

// The case's term is covered, or no day is left that it's due.
pub spec fn is_settled(ledger: Ledger, case: Size, order: CreditOrder) -> Bool {
  ledger.totals[case] == ledger.limits.terms[case]
    or every day in 0..ledger.holders.size { not is_due(ledger, case, day, order) }
}

// A case is due any day that it's eligible for, unless a rival that's ahead of it has that day.
spec fn is_due(ledger: Ledger, case: Size, day: Size, order: CreditOrder) -> Bool {
  ledger.limits.is_eligible[day][case] and every holder in ledger.holders[day] {
    holder != case
      and not (ledger.limits.is_rival[case][holder] and order.puts_before(holder, case))
  }
}

fn take_due_days(edit ledger: Ledger, case: Size, order: CreditOrder) {
  proved require case < ledger.totals.size
  claim ledger.limits == old ledger.limits
  claim is_settled(ledger, case, order)
  claim every other in 0..ledger.totals.size {
    if order.puts_before(other, case) { keeps_its_days(old ledger, ledger, other) }
  }

  for day in 0..ledger.holders.size {
    invariant if ledger.has_room(case) {
      every done in 0..day { not is_due(ledger, case, done, order) }
    }

    invariant every other in 0..ledger.totals.size {
      if order.puts_before(other, case) { keeps_its_days(old ledger, ledger, other) }
    }

    if not ledger.has_room(case) { return }
    if ledger.wants(case, day) and ledger.rival_ahead_on(case, day, order) is none {
      ledger.take_from_rivals(case, day)
    }
  }
}
