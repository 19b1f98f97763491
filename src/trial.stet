// Tries moves out on a scratch copy of a ledger, where they're cheap to take back. Its claims tie
// the copy to the list of moves, so what's proved of a trial holds for the ledger too.
import ./ledger { Ledger, sharers }
import ./piles { Piles }

// The case takes the day from any rivals that have it.
pub data Move { case: Size, day: Size }

pub type Trial {
  pub readonly start: read Ledger,
  pub readonly moves: List<Move>,
  pub readonly piles: Piles,         // The days as the moves have left them.
  holders_before: List<List<Size>>,  // By move, the cases that had its day.
}
  claim @piles.limits == @start.limits and can_be_made(@start, @moves)
  claim every day, label in @piles.labels { label.holders == holders_after(@start, @moves, day) }
  claim @holders_before.size == @moves.size and every at, move in @moves {
    @holders_before[at] == holders_after(@start, @moves[..at], move.day)
  }

pub fn Trial.of(start: Ledger) -> Trial {
  claim result.start == start and result.moves.is_empty()

  Trial { start, moves: [], piles: Piles.of(start.limits, start.holders), holders_before: [] }
}

// The cases that the move would take its day from, in the docket's order.
pub fn Trial.ousted_by(self, move: Move) -> List<Size> {
  proved require move.case < @start.totals.size and move.day < @start.holders.size
  claim every case in result {
    case < @start.totals.size and case != move.case and result.count_of(case) == 1
  }

  claim every case in 0..@start.totals.size {
    result.has(case) == ousts(@start, @moves, move, case)
  }

  claim every case in result { @total(case) <= @start.limits.terms[case] } by {
    stays_within_term(@start, @moves, case)
  }

  @piles.labels[move.day].holders
    .filter(holder => @start.limits.is_rival[move.case][holder])
    .sorted()
}

pub fn Trial.make(edit self, move: Move) {
  proved require can_follow(@start, @moves, move)
  claim @start == old @start and @moves == old @moves + [move]
  claim every case in 0..@start.totals.size {
    @total(case)
      == (old self).total(case)
        + Int(case == move.case)
        - Int(ousts(@start, old @moves, move, case))
  }

  is_rival = @start.limits.is_rival[move.case]
  var holders = @piles.labels[move.day].holders.filter(holder => not is_rival[holder])
  holders.push(move.case)
  @holders_before.push(@piles.set_holders(move.day, holders))
  @moves.push(move)
}

// Takes back all but the first `count` moves.
pub fn Trial.undo_to(edit self, count: Size) {
  proved require count <= @moves.size
  claim @start == old @start and @moves == (old @moves)[..count]

  while @moves.size > count { @undo() }
}

fn Trial.undo(edit self) {
  proved require not @moves.is_empty()
  claim @start == old @start and @moves == (old @moves)[..(old @moves).size - 1]

  last = @moves.size - 1
  _ = @piles.set_holders(@moves.remove(last).day, @holders_before.remove(last))
}

pub spec fn Trial.total(self, case: Int) -> Int { total_after(@start, @moves, case) }

// The cases that would have this day, once the moves had been made on the ledger.
pub spec fn holders_after(start: Ledger, moves: [Move], day: Int) -> [Size] {
  decreases moves.size
  claim every holder in result { result.count_of(holder) == 1 }

  last = moves.last() else return start.holders.get(day) else []
  before = holders_after(start, moves[..moves.size - 1], day)
  if last.day != day or before.has(last.case) { return before }
  sharers(before, start.limits.is_rival.get(last.case) else []) + [last.case]
}

// The total that the case would have then.
pub spec fn total_after(start: Ledger, moves: [Move], case: Int) -> Int {
  decreases moves.size

  last = moves.last() else return start.totals.get(case) else 0
  earlier = moves[..moves.size - 1]
  total_after(start, earlier, case)
    + Int(case == last.case)
    - Int(ousts(start, earlier, last, case))
}

// After the earlier moves, this one takes its day from the case.
pub spec fn ousts(start: Ledger, earlier: [Move], move: Move, case: Int) -> Bool {
  start.limits.is_rival.get(move.case)?.get(case) == true
    and holders_after(start, earlier, move.day).has(case)
}

pub spec fn can_be_made(start: Ledger, moves: [Move]) -> Bool {
  every at, move in moves { can_follow(start, moves[..at], move) }
}

// After the earlier moves, the case has room for the day, is eligible for it and doesn't have it.
pub spec fn can_follow(start: Ledger, earlier: [Move], move: Move) -> Bool {
  move.case < start.totals.size
    and move.day < start.holders.size
    and total_after(start, earlier, move.case) < start.limits.terms[move.case]
    and start.limits.is_eligible[move.day][move.case]
    and not holders_after(start, earlier, move.day).has(move.case)
}

proof fn stays_within_term(start: Ledger, moves: [Move], case: Size) {
  require can_be_made(start, moves), case < start.totals.size
  decreases moves.size
  claim total_after(start, moves, case) <= start.limits.terms[case]

  if not moves.is_empty() { stays_within_term(start, moves[..moves.size - 1], case) }
}
