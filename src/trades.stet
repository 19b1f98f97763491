// Wins more days for a case by moving its rivals to other days that they're eligible for.
//
// Say that Monday was held on A and B, Tuesday on A alone, and A's term is one day. If A keeps
// Monday, Tuesday is lost. If A moves to Tuesday, B can have Monday.
//
// This is the search for augmenting paths in a bipartite matching, so it loses no day along a
// single chain. Where chains branch, the problem is list coloring, and a trade may be missed.
import ./ledger { Ledger }

pub fn trade_for(edit credits: Ledger, case: Size) {
  proved require case < credits.totals.size
  claim loses_no_credit(old credits, credits)

  while credits.has_room(case) {
    var is_pinned = List.filled(credits.totals.size, false)
    if not win_a_day(edit credits, edit is_pinned, case) { return }
  }
}

spec fn loses_no_credit(before: Ledger, after: Ledger) -> Bool {
  after.limits == before.limits
    and every case in 0..before.totals.size { after.totals[case] >= before.totals[case] }
}

// Credits the case with one more day, or returns false and leaves the ledger as it was.
// A pinned case isn't asked to move: it's already looking for a day, or has looked in vain.
fn win_a_day(edit credits: Ledger, edit is_pinned: [Bool], case: Size) -> Bool {
  proved require case < credits.totals.size and credits.has_room(case)
  claim loses_no_credit(old credits, credits)

  if first_open_day(credits, case) is some(day) {
    credits.credit(case, day)
    return true
  }

  // Asking for the latest day first leaves the rivals their earliest days, in unbroken runs.
  is_pinned[case] = true
  for day in reverse 0..credits.holders.size {
    credits = after_trade(credits, edit is_pinned, case, day) else continue
    is_pinned[case] = false
    return true
  }

  false
}

fn first_open_day(credits: Ledger, case: Size) -> Size? {
  claim if result is some(day) {
    day < credits.holders.size and not credits.is_closed(case, day)
  }

  for day in 0..credits.holders.size {
    if credits.is_open(case, day) { return day }
  }

  none
}

// The ledger once the case has taken this day from its rivals, if each of them can win another.
// The day changes hands first, since a rival may need to share one that has just changed hands.
fn after_trade(credits: Ledger, edit is_pinned: [Bool], case: Size, day: Size) -> Ledger? {
  proved require case < credits.totals.size and day < credits.holders.size
  proved require credits.has_room(case)
  claim if result is some(traded) { loses_no_credit(credits, traded) }

  if not credits.wants(case, day) { return none }
  is_rival = credits.limits.is_rival[case]
  if credits.holders[day].any(holder => is_rival[holder] and is_pinned[holder]) { return none }

  var traded = copy credits
  take_from_rivals(edit traded, case, day)
  for rival, total in credits.totals {
    invariant traded.limits == credits.limits
    invariant every done in 0..rival { traded.totals[done] >= credits.totals[done] }

    while traded.totals[rival] < total {
      if not win_a_day(edit traded, edit is_pinned, rival) { return none }
    }
  }

  traded
}

pub fn take_from_rivals(edit credits: Ledger, case: Size, day: Size) {
  proved require case < credits.totals.size and day < credits.holders.size
  proved require credits.has_room(case) and credits.wants(case, day)
  claim credits.limits == old credits.limits
  claim credits.holders[day].has(case)
  claim every other in 0..credits.totals.size {
    if other != case
        and not (credits.limits.is_rival[case][other] and (old credits).holders[day].has(other)) {
      keeps_its_days(old credits, credits, other)
    }
  }

  while credits.rival_on(case, day) is some(rival) {
    invariant credits.has_room(case) and credits.wants(case, day)
    invariant credits.limits == old credits.limits
    invariant every holder in credits.holders[day] { (old credits).holders[day].has(holder) }
    invariant every other in 0..credits.totals.size {
      if not (credits.limits.is_rival[case][other] and (old credits).holders[day].has(other)) {
        keeps_its_days(old credits, credits, other)
      }
    }

    credits.withdraw(rival, day)
  }

  credits.credit(case, day)
}

pub spec fn keeps_its_days(before: Ledger, after: Ledger, case: Size) -> Bool {
  after.totals[case] == before.totals[case]
    and every day, cases in before.holders { after.holders[day].has(case) == cases.has(case) }
}
