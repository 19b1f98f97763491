// Compares the trades with a slow model, which reads every date and copies the ledger at each move.
// Dockets that get the best totals have to keep their dates, so the two must agree on every day.
import random
import ./sample_limits { drawn_limits, stretched }

fn trade_by_model(edit ledger: Ledger, case: Size, effort: Effort) {
  while ledger.has_room(case) {
    var search = Search {
      moves_left: List.filled(ledger.totals.size, effort.moves),
      dead_ends_left: effort.dead_ends,
    }

    if not win_by_model(edit ledger, edit search, case) { return }
  }
}

fn win_by_model(edit ledger: Ledger, edit search: Search, case: Size) -> Bool {
  for day in 0..ledger.holders.size {
    if ledger.is_open(case, day) {
      ledger.credit(case, day)
      return true
    }
  }

  search.moves_left[case] -= 1
  is_rival = copy ledger.limits.is_rival[case]
  var tried = List<(List<Size>, List<Bool>)>()
  for day in reverse 0..ledger.holders.size {
    if not ledger.wants(case, day)
        or ledger.holders[day].any(holder => is_rival[holder] and search.moves_left[holder] <= 0) {
      continue
    }

    likeness = (copy ledger.holders[day], copy ledger.limits.is_eligible[day])
    if tried.has(likeness) { continue }
    tried.push(likeness)
    ledger = after_trade(ledger, edit search, case, day) else continue
    search.moves_left[case] += 1
    return true
  }

  if search.dead_ends_left > 0 {
    search.dead_ends_left -= 1
    search.moves_left[case] += 1
  }

  false
}

fn after_trade(ledger: Ledger, edit search: Search, case: Size, day: Size) -> Ledger? {
  var traded = copy ledger
  traded.take_from_rivals(case, day)
  for rival, total in ledger.totals {
    while traded.totals[rival] < total {
      if not win_by_model(edit traded, edit search, rival) { return none }
    }
  }

  traded
}

test "trading by piles gives each case the same days as trading date by date" (seed: u64) {
  var rng = random.new(seed)
  var ledger =
    Ledger.new(stretched(drawn_limits(edit rng, :up_to_eight, days: 6), rng.between(1, 3)))
  var model = copy ledger
  for case in 0..ledger.totals.size {
    for effort in Effort.all {
      trade_for(edit ledger, case, effort)
      trade_by_model(edit model, case, effort)
      expect ledger.holders == model.holders
    }
  }
}
