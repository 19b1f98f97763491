// Compares a docket's worksheet with the one that it would have if nothing were carried.
part of worksheet

// Carrying never changes a sentence's own days, and never makes one end later.
pub proof fn carrying_takes_nothing_away(entered: Docket, plain: Docket) {
  require is_without_carrying(plain, entered)
  claim if prepare(entered) returns a and prepare(plain) returns b {
    has_same_own_days(a.days, b.days) and ends_no_later(a.cases, b.cases)
  }

  custody.same_calendar(entered, plain)
  same_limits(entered, plain, custody.calendar(entered))
  if prepare(entered) returns a and prepare(plain) returns b {
    prove has_same_own_days(a.days, b.days)
    no_less_credit(a, b, entered, plain)
    no_later_ends(a.cases, b.cases, entered, plain)
  }
}

// `plain` is the same docket with no order and no local rule to carry days.
spec fn is_without_carrying(plain: Docket, entered: Docket) -> Bool {
  rules = docket.Rules { ..entered.rules, spare_days: :by_order }
  plain == Docket { ..entered, cases: plain.cases, rules }
    and chains.has_same_sentences(entered.cases, plain.cases)
    and every case in plain.cases {
      if case.sentence is some(sentence) { sentence.carry_from.size == 0 }
    }
}

spec fn has_same_own_days(a: [DayLine], b: [DayLine]) -> Bool {
  a.size == b.size and every at, day in a {
    day.date == b[at].date
      and day.outcomes.size == b[at].outcomes.size
      and every case, outcome in day.outcomes {
        (outcome is :credited) == (b[at].outcomes[case] is :credited)
      }
  }
}

spec fn ends_no_later(a: [CaseLine], b: [CaseLine]) -> Bool {
  a.size == b.size and every at, line in a {
    if line.ends is some(ends) { b[at].ends is some(other) and ends <= other }
  }
}

proof fn same_limits(entered: Docket, plain: Docket, calendar: [custody.Day]) {
  require is_without_carrying(plain, entered)
  require every held in calendar { held.is_held_on.size == entered.cases.size }
  claim if limits_of(entered, calendar) returns a and limits_of(plain, calendar) returns b {
    a == b
  }

  if limits_of(entered, calendar) returns a and limits_of(plain, calendar) returns b {
    // Terms are measured with no credit, so carrying can't change their lengths.
    prove every at, days in a.terms { days == b.terms[at] } by {
      schedule.same_length(entered, plain, at, days, b.terms[at])
    }

    prove every x in 0..entered.cases.size {
      every y in 0..entered.cases.size { a.is_rival[x][y] == b.is_rival[x][y] }
    } by {
      chains.same_chains(entered.cases, plain.cases, x, y)
    }
  }
}

proof fn no_less_credit(a: Worksheet, b: Worksheet, entered: Docket, plain: Docket) {
  require is_without_carrying(plain, entered), has_same_own_days(a.days, b.days)
  require a.cases.size == b.cases.size,
    promises.adds_up(a.cases, a.days),
    promises.adds_up(b.cases, b.days)
  require every day in b.days { promises.accounts_for_offers(day, plain) }
  claim every at, line in a.cases { line.credit >= b.cases[at].credit } by {
    prove every day in b.days { day.outcomes.get(at) is not some(:carried_from(_)) }
  }
}

proof fn no_later_ends(a: [CaseLine], b: [CaseLine], entered: Docket, plain: Docket) {
  require is_without_carrying(plain, entered),
    promises.is_scheduled(a, entered),
    promises.is_scheduled(b, plain)
  require every at, line in a { line.credit >= b[at].credit }
  claim ends_no_later(a, b)

  prove every at, line in a { line.slot.days <= b[at].slot.days } by {
    schedule.same_length(entered, plain, at, line.term_days, b[at].term_days)
  }

  prove every at, line in a { line.slot.wait <= b[at].slot.wait } by {
    schedule.waits_no_longer(
      a.map(other => other.slot),
      b.map(other => other.slot),
      entered.cases,
      plain.cases,
      at,
    )
  }
}
