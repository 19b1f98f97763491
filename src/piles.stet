// A scratch copy of a ledger, for trying out trades. It keeps days that are alike in piles, so
// looking for a day or taking back a move costs about the same however long the stays were.
import sorted { SortedSet }
import ./ledger { Ledger, Limits }

// A trade that fails for one day with a label would fail for every other.
type Label {
  kind: Size,  // The first day that the same cases are eligible for.
  holders: List<Size>,
}

// The case takes the day from any rivals that have it.
pub data Move { case: Size, day: Size }

pub type Piles {
  limits: read Limits,
  labels: List<Label>,                 // By day.
  piles: Map<Label, SortedSet<Size>>,  // None is empty.
  history: List<(Move, Label)> = [],   // Each move, with the label that its day had before.
}

pub fn Piles.of(limits: Limits, holders: [List<Size>]) -> Piles {
  var labels = List<Label>(), piles = Map<Label, SortedSet<Size>>(), kinds = Map<List<Bool>, Size>()
  for day, row in limits.is_eligible {
    is_as_before = day > 0 and row == limits.is_eligible[day - 1]
    kind = if is_as_before { labels[day - 1].kind } else { kinds.get_or_insert(row, day) }
    labels.push(Label { kind, holders: holders[day] })
    _ = piles.get_or_insert_by(labels[day], () => SortedSet.new()).add(day)
  }

  Piles { limits, labels, piles }
}

// The earliest day that the case can have without taking it from a rival.
pub fn Piles.first_open_day(self, case: Size) -> Size? {
  var earliest: Size? = none
  for label, days in @piles {
    if @wants(case, label) and not label.holders.any(holder => @limits.is_rival[case][holder]) {
      first = days.first() else panic("no pile is empty")
      earliest = min(first, earliest else first)
    }
  }

  earliest
}

// The last day of each pile that the case is eligible for and doesn't have, in date order.
pub fn Piles.last_wanted_days(self, case: Size) -> List<Size> {
  var found = List<Size>()
  for label, days in @piles {
    if @wants(case, label) { found.push(days.last() else panic("no pile is empty")) }
  }

  found.sort()
  found
}

fn Piles.wants(self, case: Size, label: Label) -> Bool {
  @limits.is_eligible[label.kind][case] and not label.holders.has(case)
}

// The cases that have this day and can't share it with `case`, in the docket's order.
pub fn Piles.rivals_on(self, case: Size, day: Size) -> List<Size> {
  @labels[day].holders.filter(holder => @limits.is_rival[case][holder]).sorted()
}

pub fn Piles.make(edit self, move: Move) {
  var holders = @labels[move.day].holders.filter(holder => not @limits.is_rival[move.case][holder])
  holders.push(move.case)
  before = @relabel(move.day, Label { kind: @labels[move.day].kind, holders })
  @history.push((move, before))
}

pub fn Piles.moves(self) -> List<Move> { @history.map(((move, _)) => move) }

pub fn Piles.move_count(self) -> Size { @history.size }

// Takes back all but the first `count` moves.
pub fn Piles.undo_to(edit self, count: Size) {
  while @history.size > count and @history.pop() is some((move, before)) {
    _ = @relabel(move.day, before)
  }
}

// Returns the label that the day had.
fn Piles.relabel(edit self, day: Size, take label: Label) -> Label {
  _ = @piles.get_or_insert_by(label, () => SortedSet.new()).add(day)
  before = replace(edit @labels[day], label)
  edit pile = @piles.get(before) else panic("every day is in its label's pile")
  _ = pile.remove(day)
  if pile.is_empty() { _ = @piles.swap_remove(before) }
  before
}
