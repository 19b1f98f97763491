// Short ways to write a docket in a test.
import random { Rng }
import time { Date }
import ./docket {
  Case, CreditOrder, Docket, PartialDays, SharedCredit, Period, Rules, Sentence, Span, Term,
}
import ./stamp { Stamp }

pub fn date(text: Str) -> Date { Date.parse(text) else panic("not a date") }

fn stamp_of(text: Str) -> Stamp { Stamp.read(text) else panic("not a stamp") }

// An empty `to` means that the defendant is still held.
pub fn stay(from: Str, to: Str, held_on: [Str], jail: Str = "County") -> Span {
  Span {
    jail,
    from: stamp_of(from),
    to: if to.is_empty() { none } else { stamp_of(to) },
    held_on: held_on.map(number => "{number}"),
  }
}

pub fn period(from: Str, to: Str, reason: Str) -> Period {
  Period { from: date(from), to: date(to), reason }
}

pub fn sentenced(number: Str, days: Size, follows: [Str] = [], carry_from: [Str] = []) -> Case {
  Case {
    number,
    sentence: Sentence {
      term: Term { days },
      consecutive_to: follows.map(other => "{other}"),
      carry_from: carry_from.map(other => "{other}"),
    },
  }
}

pub fn count_of(name: Str, case: Case) -> Case { Case { ..case, count_of: name } }

// The hearing is on 2026-06-01.
pub fn docket_of(cases: [Case], custody: [Span], rules: Rules = Rules {}) -> Docket {
  Docket { defendant: "Pat Doe", hearing: date("2026-06-01"), rules, cases, custody }
}

// Each stay is its days and the cases that it's held on. They follow each other up to the hearing.
pub fn held_in_turn(cases: [Case], stays: [(Int, Text)], rules: Rules = Rules {}) -> Docket {
  var entered = docket_of(cases, [], rules), back = stays.sum(held => held.0)
  for (days, numbers) in stays {
    entered.custody.push(
      stay("{before_hearing(back)}", "{before_hearing(back - days + 1)}", numbers.words().list())
    )
    back -= days
  }

  entered
}

fn before_hearing(days: Int) -> Date {
  date("2026-06-01").plus_days(-days) else panic("it's within a century of 2026")
}

// A docket that uses every field. Its dates are crowded into the two weeks before the hearing, but
// now and then one is years earlier.
pub fn drawn_docket(seed: u64) -> Docket {
  var rng = random.new(seed)
  rules = Rules {
    partial_days: pick(edit rng, [
      PartialDays.any_part,
      :overnight,
      :minimum_hours(1),
      :minimum_hours(12),
    ]),
    shared_credit: pick(edit rng, SharedCredit.all),
    credit_order: pick(edit rng, CreditOrder.all),
    credit_hearing_day: rng.chance(0.5),
  }

  var entered = docket_of([], [], rules)
  for at in 0..rng.between(1, 5) {
    entered.cases.push(drawn_case(edit rng, "CR-{at}", entered.cases))
  }

  for _ in 0..rng.below(5) { entered.custody.push(drawn_stay(edit rng, entered.cases)) }
  for at in 0..rng.below(3) {
    entered.explained_gaps.push(drawn_period(edit rng, "bond {at}"))
  }

  for at in 0..rng.below(3) {
    entered.excluded.push(drawn_period(edit rng, "contempt {at}"))
  }

  entered.rules.spare_days = pick(edit rng, docket.SpareDays.all)
  numbers = entered.cases.map(case => case.number)
  for at, edit case in entered.cases {
    if rng.chance(0.3) { case.offense_date = drawn_date(edit rng) }
    if edit case.sentence is some(sentence) {
      others = numbers.filter(number => number != numbers[at])
      sentence.carry_from = rng.sample(others, rng.between(0, others.size))
    }
  }

  // The first two names can be entries' numbers too.
  if rng.chance(0.5) {
    for edit case in entered.cases {
      if rng.chance(0.7) { case.count_of = pick(edit rng, ["CR-0", "CR-1", "CR-9"]) }
    }
  }

  entered
}

fn pick<T: Copy>(edit rng: Rng, choices: [T]) -> T { choices[rng.below(choices.size)] }

fn drawn_case(edit rng: Rng, number: Str, above: [Case]) -> Case {
  if rng.chance(0.15) { return Case { number } }
  term = if rng.chance(0.8) {
    Term { days: rng.between(1, 8) }
  } else {
    Term { years: rng.below(4), months: rng.between(1, 2), days: rng.below(3) }
  }

  followed = above.filter(case => case.sentence is not none and rng.chance(0.4))
  Case { number, sentence: Sentence { term, consecutive_to: followed.map(case => case.number) } }
}

fn drawn_stay(edit rng: Rng, cases: [Case]) -> Span {
  stamps = List
    .filled_by(2, _ => Stamp { date: drawn_date(edit rng), minute: rng.below(24 * 60) })
    .sorted_by(written => "{written}")
  Span {
    jail: pick(edit rng, ["City", "County"]),
    from: stamps[0],
    to: if rng.chance(0.25) { none } else { stamps[1] },
    held_on: rng.sample(cases, rng.between(1, cases.size)).map(case => case.number),
  }
}

fn drawn_period(edit rng: Rng, reason: Str) -> Period {
  from = drawn_date(edit rng)
  Period { from, to: from.plus_days(rng.below(3)) else panic("it's near 2026"), reason }
}

fn drawn_date(edit rng: Rng) -> Date {
  before_hearing(if rng.chance(0.01) { 1100 } else { rng.below(14) })
}
