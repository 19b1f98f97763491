// Chooses the days that each case is credited with.
import ./docket { CreditOrder }
import ./ledger { Ledger, Limits }
import ./trades

// The cases take turns, and each takes as many days as it can without lowering an earlier one's
// total.
pub fn assign(take limits: Limits, order: CreditOrder) -> Ledger {
  proved require limits.is_sound()
  claim result.limits == limits
  claim every case in 0..result.totals.size { is_settled(result, case) }

  var credits = Ledger.new(limits)
  for turn in 0..credits.totals.size {
    case = match order {
      :first_to_last => turn
      :last_to_first => credits.totals.size - 1 - turn
    }

    take_open_days(edit credits, case)
    trades.trade_for(edit credits, case)
  }

  // Where chains branch, a trade can open a day to a case whose turn has passed.
  for case in 0..credits.totals.size {
    invariant every done in 0..case { is_settled(credits, done) }

    take_open_days(edit credits, case)
  }

  credits
}

// No day is left that the case could simply be given.
pub spec fn is_settled(credits: Ledger, case: Size) -> Bool {
  credits.totals[case] == credits.limits.terms[case]
    or every day in 0..credits.holders.size { credits.is_closed(case, day) }
}

fn take_open_days(edit credits: Ledger, case: Size) {
  proved require case < credits.totals.size
  claim credits.limits == old credits.limits
  claim is_settled(credits, case)
  claim every other in 0..credits.totals.size {
    if is_settled(old credits, other) { is_settled(credits, other) }
  }

  for day in 0..credits.holders.size {
    invariant if credits.has_room(case) {
      every done in 0..day { credits.is_closed(case, done) }
    }

    if credits.has_room(case) and credits.is_open(case, day) { credits.credit(case, day) }
  }
}
