// Wins more days for a case by moving its rivals to other days that they're eligible for.
//
// Say that Monday was held on A and B, Tuesday on A alone, and A's term is one day. If A keeps
// Monday, Tuesday is lost. If A moves to Tuesday, B can have Monday.
//
// The quick search is that for augmenting paths in a bipartite matching, so it loses no day along a
// single chain. Where chains branch, the problem is list coloring, which no known search solves
// both quickly and exactly. There a thorough search follows, and best.stet finds what it misses.
import ./ledger { Ledger }
import ./piles { Move, Piles }

// How hard to look for one more day. The columns are where the two counts of a Search begin.
//
// With 2 moves, a case can be asked to move again within a trade that it has already moved in, as
// when it gives up one day to win two. 300 dead ends is a balance and not an exact bound: more find
// a few more trades, and with no limit the time would be exponential in the cases.
//
// The exact search doesn't make `thorough` a leftover. That moves no day unless a total improves,
// so these trades decide the dates that are printed, as in golden/thorough-trade.json. Dropping
// `thorough`, or moving either number up or down, gives some dockets other dates.
pub table Effort | moves: Int | dead_ends: Size {
  quick          | 1          | 0
  thorough       | 2          | 300
}

// A search for one more day.
type Search {
  // By case, how many more times it may be asked to move, within the moves that are under way.
  moves_left: List<Int>,
  // While this lasts, a case that has looked for a day in vain may be asked again. That helps only
  // where chains branch: a day that was closed to it in one trade can be open in another.
  dead_ends_left: Size,
}

pub fn trade_for(edit ledger: Ledger, case: Size, effort: Effort) {
  proved require case < ledger.totals.size
  claim loses_no_credit(old ledger, ledger)

  before = copy ledger.totals
  for move in moves_for(ledger, case, effort) {
    if not (ledger.has_room(move.case) and ledger.wants(move.case, move.day)) {
      panic("a move gives a case a day that it can use")
    }

    ledger.take_from_rivals(move.case, move.day)
  }

  if any other, total in before { ledger.totals[other] < total } {
    panic("each rival wins back what a trade took from it")
  }
}

spec fn loses_no_credit(before: Ledger, after: Ledger) -> Bool {
  after.limits == before.limits
    and every case in 0..before.totals.size { after.totals[case] >= before.totals[case] }
}

// The moves that win the case one day after another, until it's covered or the search fails.
fn moves_for(ledger: Ledger, case: Size, effort: Effort) -> List<Move> {
  if not ledger.has_room(case) { return [] }
  if every day in 0..ledger.holders.size { not ledger.wants(case, day) } { return [] }

  var piles = Piles.of(ledger.limits, ledger.holders)
  for _ in ledger.totals[case]..ledger.limits.terms[case] {
    var search = Search {
      moves_left: List.filled(ledger.totals.size, effort.moves),
      dead_ends_left: effort.dead_ends,
    }

    if not win_a_day(edit piles, edit search, case) { break }
  }

  piles.moves()
}

// Gives the case one more day, or returns false and leaves the piles as they were.
fn win_a_day(edit piles: Piles, edit search: Search, case: Size) -> Bool {
  if piles.first_open_day(case) is some(day) {
    piles.make(Move { case, day })
    return true
  }

  search.moves_left[case] -= 1
  moves_before = piles.move_count()

  // Asking for the latest day first leaves the rivals their earliest days, in unbroken runs.
  for day in reverse piles.last_wanted_days(case) {
    rivals = piles.rivals_on(case, day)
    if rivals.any(rival => search.moves_left[rival] <= 0) { continue }

    // The day changes hands first, since a rival may need to share one that has just changed hands.
    piles.make(Move { case, day })
    if rivals.all(rival => win_a_day(edit piles, edit search, rival)) {
      search.moves_left[case] += 1
      return true
    }

    piles.undo_to(moves_before)
  }

  if search.dead_ends_left > 0 {
    search.dead_ends_left -= 1
    search.moves_left[case] += 1
  }

  false
}
