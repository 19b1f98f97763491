// Keeps days that are alike in piles, so that looking for a day to trade costs about the same
// however long the stays were.
import sorted { SortedMap }
import ./ledger { Limits }

// A trade that fails for one day with a label would fail for every other.
pub data Label {
  kind: Size,  // The first day that the same cases are eligible for.
  holders: List<Size>,
}

// A set of days in order. It isn't a SortedSet, because proofs can't see into those.
type Pile = SortedMap<Size, ()>

pub type Piles {
  pub readonly limits: read Limits,
  pub readonly labels: List<Label>,  // By day.
  piles: Map<Label, Pile>,           // None is empty.
}
  claim @labels.size == @limits.is_eligible.size and are_sorted(@piles, @labels, @limits)

// Each label has its day's kind, and a pile holds only days that have its label.
spec fn are_sorted(piles: Map<Label, Pile>, labels: [Label], limits: Limits) -> Bool {
  (every day, label in labels {
    label.kind <= day and limits.is_eligible[label.kind] == limits.is_eligible[day]
  })
    and every label, pile in piles {
      pile.is_valid()
        and every entry in pile.entries() { entry.key < labels.size and labels[entry.key] == label }
    }
}

pub fn Piles.of(limits: Limits, holders: [List<Size>]) -> Piles {
  proved require holders.size == limits.is_eligible.size
  claim result.limits == limits
  claim every day, label in result.labels { label.holders == holders[day] }

  var labels = List<Label>(), piles = Map<Label, Pile>(), kinds = Map<List<Bool>, Size>()
  for day, row in limits.is_eligible {
    invariant labels.size == day and are_sorted(piles, labels, limits)
    invariant every done, label in labels { label.holders == holders[done] }
    invariant every seen, kind in kinds { kind < day and limits.is_eligible[kind] == seen }

    is_as_before = day > 0 and row == limits.is_eligible[day - 1]
    kind = if is_as_before { labels[day - 1].kind } else { kinds.get_or_insert(row, day) }
    labels.push(Label { kind, holders: holders[day] })
    _ = piles.get_or_insert_by(labels[day], () => SortedMap.new()).put(day, ())
  }

  Piles { limits, labels, piles }
}

// The case is eligible for this day, and doesn't have it yet.
pub spec fn Piles.is_wanted(self, case: Size, day: Size) -> Bool {
  day < @labels.size
    and @limits.is_eligible[day].get(case) == true
    and not @labels[day].holders.has(case)
}

// The earliest day that the case can have without taking it from a rival.
pub fn Piles.first_open_day(self, case: Size) -> Size? {
  claim if result is some(day) {
    @is_wanted(case, day)
      and every holder in @labels[day].holders { not @limits.is_rival[case][holder] }
  }

  var earliest: Size? = none
  for label, days in @piles {
    if @wants(case, label) and not label.holders.any(holder => @limits.is_rival[case][holder]) {
      first = days.first()?.key else panic("no pile is empty")
      earliest = min(first, earliest else first)
    }
  }

  earliest
}

// The last day of each pile that the case is eligible for and doesn't have, in date order.
pub fn Piles.last_wanted_days(self, case: Size) -> List<Size> {
  claim every day in result { @is_wanted(case, day) }

  var found = List<Size>()
  for label, days in @piles {
    if @wants(case, label) { found.push(days.last()?.key else panic("no pile is empty")) }
  }

  found.sort()
  found
}

fn Piles.wants(self, case: Size, label: Label) -> Bool {
  @limits.is_eligible[label.kind][case] and not label.holders.has(case)
}

// Moves the day to the pile for these new holders, and returns those that it had.
pub fn Piles.set_holders(edit self, day: Size, take holders: List<Size>) -> List<Size> {
  proved require day < @labels.size and holders != @labels[day].holders
  claim @limits == old @limits
  claim result == (old @labels)[day].holders
  claim every at, label in @labels {
    label.holders == if at == day { old holders } else { (old @labels)[at].holders }
  }

  label = Label { kind: @labels[day].kind, holders }
  _ = @piles.get_or_insert_by(label, () => SortedMap.new()).put(day, ())
  before = replace(edit @labels[day], label)
  edit pile = @piles.get(before) else panic("every day is in its label's pile")
  _ = pile.remove(day)
  if pile.is_empty() { _ = @piles.swap_remove(before) }
  before.holders
}
