// Records which cases each day is credited to. Cases and days are known by their positions.
// The rules of credit are claims on the Ledger, so they hold however the days are chosen.

import ./docket { CreditOrder }

// What an assignment of days has to respect.
pub data Limits {
  terms: List<Size>,              // In days, by case. It's 0 for a case with no sentence.
  is_eligible: List<List<Bool>>,  // By day, and then by case.
  is_rival: List<List<Bool>>,     // By case, and then by case.
}

pub spec fn Limits.is_sound(self) -> Bool {
  @is_rival.size == @terms.size
    and (every row in @is_rival { row.size == @terms.size })
    and (every row in @is_eligible { row.size == @terms.size })
    and every a in 0..@terms.size {
      not @is_rival[a][a] and every b in 0..@terms.size { @is_rival[a][b] == @is_rival[b][a] }
    }
}

// Whether some case has two rivals that can share a day. If none has, the cases fall into separate
// chains, and two cases are rivals exactly if their chains have the same first case.
pub fn Limits.has_branches(self) -> Bool {
  firsts = List.filled_by(@is_rival.size, case => @is_rival[case][..case].find(true) else case)
  for a, row in @is_rival {
    for b in 0..a {
      if row[b] != (firsts[a] == firsts[b]) { return true }
    }
  }

  false
}

pub type Ledger {
  pub readonly limits: Limits,
  pub readonly holders: List<List<Size>>,  // By day, the cases that are credited with it.
  pub readonly totals: List<Size>,         // By case.
}
  claim @limits.is_sound()
  claim @holders.size == @limits.is_eligible.size and @totals.size == @limits.terms.size

  // A day goes only to cases that are eligible for it, and never to two rivals.
  claim every day, cases in @holders {
    every case in cases { case < @totals.size and @limits.is_eligible[day][case] }
  }
  claim every cases in @holders {
    every a in cases {
      every b in cases { not @limits.is_rival[a][b] }
    }
  }

  // No case has the same day twice.
  claim every cases in @holders {
    every case in cases { cases.count_of(case) == 1 }
  }

  // A case's total counts its days, and is never more than its term.
  claim every case, total in @totals {
    total == @holders.count(cases => cases.has(case)) and total <= @limits.terms[case]
  }

pub fn Ledger.new(take limits: Limits) -> Ledger {
  proved require limits.is_sound()
  claim result.limits == limits

  holders = List.filled(limits.is_eligible.size, List<Size>())
  totals = List.filled(limits.terms.size, Size(0))
  Ledger { limits, holders, totals }
}

pub fn Ledger.has_room(self, case: Size) -> Bool { @totals[case] < @limits.terms[case] }

// Whether the case is eligible for this day, and doesn't have it yet.
pub fn Ledger.wants(self, case: Size, day: Size) -> Bool {
  @limits.is_eligible[day][case] and not @holders[day].has(case)
}

// Whether the case has no use for this day, since it has no sentence or other days cover its term.
pub fn Ledger.is_spare(self, case: Size, day: Size) -> Bool {
  @wants(case, day) and not @has_room(case)
}

// A case that has this day, and can't share it with `case`.
pub fn Ledger.rival_on(self, case: Size, day: Size) -> Size? {
  @holders[day].first_where(holder => @limits.is_rival[case][holder])
}

// The same, for a rival that comes before `case` in the court's order.
pub fn Ledger.rival_ahead_on(self, case: Size, day: Size, order: CreditOrder) -> Size? {
  @holders[day].first_where(
    holder => @limits.is_rival[case][holder] and order.puts_before(holder, case)
  )
}

pub spec fn Ledger.is_closed(self, case: Size, day: Size) -> Bool {
  not @limits.is_eligible[day][case]
    or any holder in @holders[day] { holder == case or @limits.is_rival[case][holder] }
}

pub fn Ledger.is_open(self, case: Size, day: Size) -> Bool {
  claim result == not @is_closed(case, day)

  @wants(case, day) and @rival_on(case, day) is none
}

pub fn Ledger.credit(edit self, case: Size, day: Size) {
  proved require case < @totals.size and day < @holders.size
  proved require @has_room(case) and not @is_closed(case, day)
  claim @limits == old @limits
  claim @holders == (old @holders).with_item_at(day, (old @holders)[day] + [case])
  claim every other, total in @totals {
    total == (old @totals)[other] + if other == case { 1 } else { 0 }
  }

  @holders[day].push(case)
  @totals[case] += 1
}

pub fn Ledger.withdraw(edit self, case: Size, day: Size) {
  proved require day < @holders.size and @holders[day].has(case)
  claim @limits == old @limits
  claim @holders
    == (old @holders).with_item_at(day, (old @holders)[day].filter(holder => holder != case))
  claim every other, total in @totals {
    total == (old @totals)[other] - if other == case { 1 } else { 0 }
  }

  @holders[day].retain(holder => holder != case)
  @totals[case] -= 1
}

// Credits the day to this case, and withdraws it from any rivals that have it.
pub fn Ledger.take_from_rivals(edit self, case: Size, day: Size) {
  proved require case < @totals.size and day < @holders.size
  proved require @has_room(case) and @wants(case, day)
  spec had = (old @holders)[day]
  claim @limits == old @limits
  claim @holders == (old @holders).with_item_at(day, sharers(had, @limits.is_rival[case]) + [case])
  claim every other, total in @totals {
    total
      == (old @totals)[other]
        + Int(other == case)
        - Int(had.has(other) and @limits.is_rival[case][other])
  }

  claim every other in 0..@totals.size {
    if other != case and not (had.has(other) and @limits.is_rival[case][other]) {
      keeps_its_days(old self, self, other)
    }
  }

  while @rival_on(case, day) is some(rival) {
    invariant @limits == old @limits and @has_room(case) and @wants(case, day)
    invariant @holders == (old @holders).with_item_at(day, @holders[day])
    invariant sharers(@holders[day], @limits.is_rival[case]) == sharers(had, @limits.is_rival[case])
    invariant every other, total in @totals {
      total + Int(had.has(other)) == (old @totals)[other] + Int(@holders[day].has(other))
    }

    invariant every holder in @holders[day] { had.has(holder) }

    proof same_sharers_without(rival, @holders[day], @limits.is_rival[case])
    @withdraw(rival, day)
  }

  @credit(case, day)
}

// Those of a day's holders that can share it with a case, given that case's row of `is_rival`.
pub spec fn sharers(holders: [Size], is_rival: [Bool]) -> [Size] {
  holders.filter(holder => is_rival.get(holder) != true)
}

proof fn same_sharers_without(rival: Size, holders: [Size], is_rival: [Bool]) {
  require is_rival.get(rival) == true
  claim sharers(holders.filter(holder => holder != rival), is_rival) == sharers(holders, is_rival)
}

pub spec fn keeps_its_days(before: Ledger, after: Ledger, case: Size) -> Bool {
  after.totals[case] == before.totals[case]
    and every day, cases in before.holders { after.holders[day].has(case) == cases.has(case) }
}
