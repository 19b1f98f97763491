// Wins more days for a case by moving its rivals to other days that they're eligible for.
//
// Say that Monday was held on A and B, Tuesday on A alone, and A's term is one day. If A keeps
// Monday, Tuesday is lost. If A moves to Tuesday, B can have Monday.
//
// The quick search is that for augmenting paths in a bipartite matching, so it loses no day along a
// single chain. Where chains branch, the problem is list coloring, which no known search solves
// both quickly and exactly. There a thorough search follows, and best.stet finds what it misses.
import ./ledger { Ledger }

// Without a limit on its dead ends, a search would take time that's exponential in the cases.
pub table Effort | moves: Int | dead_ends: Size {
  quick          | 1          | 0
  thorough       | 2          | 300
}

// A search for one more day.
type Search {
  // By case, how many more times it may be asked to move, within the moves that are under way.
  moves_left: List<Int>,
  // While this lasts, a case that has looked for a day in vain may be asked again. That helps only
  // where chains branch: a day that was closed to it in one trade can be open in another.
  dead_ends_left: Size,
}

pub fn trade_for(edit credits: Ledger, case: Size, effort: Effort) {
  proved require case < credits.totals.size
  claim loses_no_credit(old credits, credits)

  while credits.has_room(case) {
    var search = Search {
      moves_left: List.filled(credits.totals.size, effort.moves),
      dead_ends_left: effort.dead_ends,
    }

    if not win_a_day(edit credits, edit search, case) { return }
  }
}

spec fn loses_no_credit(before: Ledger, after: Ledger) -> Bool {
  after.limits == before.limits
    and every case in 0..before.totals.size { after.totals[case] >= before.totals[case] }
}

// Credits the case with one more day, or returns false and leaves the ledger as it was.
fn win_a_day(edit credits: Ledger, edit search: Search, case: Size) -> Bool {
  proved require case < credits.totals.size and credits.has_room(case)
  claim loses_no_credit(old credits, credits)

  if first_open_day(credits, case) is some(day) {
    credits.credit(case, day)
    return true
  }

  search.moves_left[case] -= 1
  var tried = List<Size>()

  // Asking for the latest day first leaves the rivals their earliest days, in unbroken runs.
  for day in reverse 0..credits.holders.size {
    if not search.may_ask_for(credits, case, day) { continue }
    if tried.find_last_where(other => are_alike(credits, day, other)) is not none { continue }
    tried.push(day)
    credits = after_trade(credits, edit search, case, day) else continue
    search.moves_left[case] += 1
    return true
  }

  if search.dead_ends_left > 0 {
    search.dead_ends_left -= 1
    search.moves_left[case] += 1
  }

  false
}

fn Search.may_ask_for(self, credits: Ledger, case: Size, day: Size) -> Bool {
  is_rival = credits.limits.is_rival[case]
  credits.wants(case, day)
    and credits.holders[day].all(holder => not is_rival[holder] or @moves_left[holder] > 0)
}

// A trade that fails for one of two such days would fail for the other.
fn are_alike(credits: Ledger, a: Size, b: Size) -> Bool {
  credits.holders[a] == credits.holders[b]
    and credits.limits.is_eligible[a] == credits.limits.is_eligible[b]
}

fn first_open_day(credits: Ledger, case: Size) -> Size? {
  claim if result is some(day) {
    day < credits.holders.size and not credits.is_closed(case, day)
  }

  for day in 0..credits.holders.size {
    if credits.is_open(case, day) { return day }
  }

  none
}

// The ledger once the case has taken this day from its rivals, if each of them can win another.
// The day changes hands first, since a rival may need to share one that has just changed hands.
fn after_trade(credits: Ledger, edit search: Search, case: Size, day: Size) -> Ledger? {
  proved require case < credits.totals.size and day < credits.holders.size
  proved require credits.has_room(case) and credits.wants(case, day)
  claim if result is some(traded) { loses_no_credit(credits, traded) }

  var traded = copy credits
  take_from_rivals(edit traded, case, day)
  for rival, total in credits.totals {
    invariant traded.limits == credits.limits

    // Each rival so far has won back what the trade took from it.
    invariant every done in 0..rival { traded.totals[done] >= credits.totals[done] }

    while traded.totals[rival] < total {
      if not win_a_day(edit traded, edit search, rival) { return none }
    }
  }

  traded
}

pub fn take_from_rivals(edit credits: Ledger, case: Size, day: Size) {
  proved require case < credits.totals.size and day < credits.holders.size
  proved require credits.has_room(case) and credits.wants(case, day)
  claim credits.limits == old credits.limits
  claim credits.holders[day].has(case)
  claim every other in 0..credits.totals.size {
    if other != case
        and not (credits.limits.is_rival[case][other] and (old credits).holders[day].has(other)) {
      keeps_its_days(old credits, credits, other)
    }
  }

  while credits.rival_on(case, day) is some(rival) {
    invariant credits.has_room(case) and credits.wants(case, day)
    invariant credits.limits == old credits.limits
    invariant every holder in credits.holders[day] { (old credits).holders[day].has(holder) }
    invariant every other in 0..credits.totals.size {
      if not (credits.limits.is_rival[case][other] and (old credits).holders[day].has(other)) {
        keeps_its_days(old credits, credits, other)
      }
    }

    credits.withdraw(rival, day)
  }

  credits.credit(case, day)
}

pub spec fn keeps_its_days(before: Ledger, after: Ledger, case: Size) -> Bool {
  after.totals[case] == before.totals[case]
    and every day, cases in before.holders { after.holders[day].has(case) == cases.has(case) }
}
