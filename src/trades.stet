// Wins more days for a case by moving its rivals to other days that they're eligible for.
//
// Say that Monday was held on A and B, Tuesday on A alone, and A's term is one day. If A keeps
// Monday, Tuesday is lost. If A moves to Tuesday, B can have Monday.
//
// The quick search is that for augmenting paths in a bipartite matching, so it loses no day along a
// single chain. Where chains branch, the problem is list coloring, which no known search solves
// both quickly and exactly. There a thorough search follows, and best.stet finds what it misses.
import ./ledger { Ledger }
import ./trial { Move, Trial, can_be_made, holders_after, total_after }

// How hard to look for one more day. The columns are where the two counts of a Search begin.
//
// With 2 moves, a case can be asked to move again within a trade that it has already moved in, as
// when it gives up one day to win two. 300 dead ends is a balance and not an exact bound: more find
// a few more trades, and with no limit the time would be exponential in the cases.
//
// The exact search doesn't make `thorough` a leftover. That moves no day unless a total improves,
// so these trades decide the dates that are printed, as in golden/thorough-trade.json. Dropping
// `thorough`, or moving either number up or down, gives some dockets other dates.
pub table Effort | moves: Int | dead_ends: Size {
  quick          | 1          | 0
  thorough       | 2          | 300
}

// A search for one more day.
type Search {
  // By case, how many more times it may be asked to move, within the moves that are under way.
  moves_left: List<Int>,
  // While this lasts, a case that has looked for a day in vain may be asked again. That helps only
  // where chains branch: a day that was closed to it in one trade can be open in another.
  dead_ends_left: Size,
}

// Wins the case all the days that this effort can find.
pub fn trade_for(edit ledger: Ledger, case: Size, effort: Effort) {
  proved require case < ledger.totals.size
  claim loses_no_credit(old ledger, ledger)

  moves = moves_for(ledger, case, effort)
  for at, move in moves {
    invariant has_had_moves(ledger, old ledger, moves[..at])

    ledger.take_from_rivals(move.case, move.day)
  }
}

spec fn has_had_moves(ledger: Ledger, start: Ledger, moves: [Move]) -> Bool {
  ledger.limits == start.limits
    and (every day, cases in ledger.holders { cases == holders_after(start, moves, day) })
    and every case, total in ledger.totals { total == total_after(start, moves, case) }
}

spec fn loses_no_credit(before: Ledger, after: Ledger) -> Bool {
  after.limits == before.limits
    and every case in 0..before.totals.size { after.totals[case] >= before.totals[case] }
}

// The moves that win the case one day after another, until it's covered or the search fails.
fn moves_for(ledger: Ledger, case: Size, effort: Effort) -> List<Move> {
  proved require case < ledger.totals.size
  claim can_be_made(ledger, result)
  claim every other, total in ledger.totals { total_after(ledger, result, other) >= total }

  if not ledger.has_room(case) { return [] }
  if every day in 0..ledger.holders.size { not ledger.wants(case, day) } { return [] }

  var trial = Trial.of(ledger)
  for reached in ledger.totals[case]..ledger.limits.terms[case] {
    invariant trial.start == ledger and trial.total(case) == reached

    // Each rival has won back whatever the trades so far took from it.
    invariant every other, total in ledger.totals { trial.total(other) >= total }

    var search = Search {
      moves_left: List.filled(ledger.totals.size, effort.moves),
      dead_ends_left: effort.dead_ends,
    }

    if not win_a_day(edit trial, edit search, case) { break }
  }

  trial.moves
}

// Gives the case one more day and leaves every other total as it was, or else returns false and
// keeps no move.
fn win_a_day(edit trial: Trial, edit search: Search, case: Size) -> Bool {
  proved require case < trial.start.totals.size
  proved require trial.total(case) < trial.start.limits.terms[case]
  claim trial.start == (old trial).start and (old trial).moves.is_prefix_of(trial.moves)
  claim if result {
    every other in 0..trial.start.totals.size {
      trial.total(other) == (old trial).total(other) + Int(other == case)
    }
  } else {
    trial.moves == (old trial).moves
  }

  if trial.piles.first_open_day(case) is some(day) {
    trial.make(Move { case, day })
    return true
  }

  search.moves_left[case] -= 1
  moves_before = trial.moves.size

  // Asking for the latest day first leaves the rivals their earliest days, in unbroken runs.
  for day in reverse trial.piles.last_wanted_days(case) {
    invariant trial.start == (old trial).start and trial.moves == (old trial).moves

    move = Move { case, day }
    rivals = trial.ousted_by(move)
    if rivals.any(rival => search.moves_left[rival] <= 0) { continue }

    // The day changes hands first, since a rival may need to share one that has just changed hands.
    trial.make(move)
    if win_a_day_each(edit trial, edit search, rivals) {
      search.moves_left[case] += 1
      return true
    }

    trial.undo_to(moves_before)
  }

  if search.dead_ends_left > 0 {
    search.dead_ends_left -= 1
    search.moves_left[case] += 1
  }

  false
}

// Stops at the first case that can't win one, and leaves the others' moves to be taken back.
fn win_a_day_each(edit trial: Trial, edit search: Search, cases: [Size]) -> Bool {
  proved require every case in cases {
    case < trial.start.totals.size
      and cases.count_of(case) == 1
      and trial.total(case) < trial.start.limits.terms[case]
  }

  claim trial.start == (old trial).start and (old trial).moves.is_prefix_of(trial.moves)
  claim if result {
    every case in 0..trial.start.totals.size {
      trial.total(case) == (old trial).total(case) + Int(cases.has(case))
    }
  }

  for at, case in cases {
    invariant every other in 0..trial.start.totals.size {
      trial.total(other) == (old trial).total(other) + Int(cases[..at].has(other))
    }

    if not win_a_day(edit trial, edit search, case) { return false }
  }

  true
}
