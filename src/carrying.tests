// Compares drawn dockets' worksheets with a plain model of the rules for carrying, in README.md's
// words. The model begins from the worksheet of the same docket with no carrying.
import time
import ./day_lines { DayLine, NotCarried, Outcome }
import ./docket { Docket, Rules }
import ./samples { drawn_docket }
import ./worksheet { Worksheet, prepare }

fn without_carrying(entered: Docket) -> Docket {
  var plain = Docket { ..entered, rules: Rules { ..entered.rules, spare_days: :by_order } }
  for edit case in plain.cases {
    case.offense_date = none
    if edit case.sentence is some(sentence) { sentence.carry_from = [] }
  }

  plain
}

fn is_after(cases: [Case], later: Case, earlier: Case) -> Bool {
  later.sentence is some(sentence) and cases.any(link => {
    sentence.consecutive_to.has(link.number) and (link == earlier or is_after(cases, link, earlier))
  })
}

fn share_a_chain(cases: [Case], a: Int, b: Int) -> Bool {
  is_after(cases, cases[a], cases[b]) or is_after(cases, cases[b], cases[a])
}

fn cannot_share(entered: Docket, a: Int, b: Int) -> Bool {
  names = entered.cases.map(case => case.count_of else case.number)
  (entered.rules.shared_credit is :one_case and names[a] != names[b])
    or share_a_chain(entered.cases, a, b)
}

fn has_it(outcome: Outcome) -> Bool { outcome is :credited | :carried_from(_) }

// The cases that a date of the plain worksheet is spare on. A long sentence that's held on every
// case shows whether the date can earn credit.
fn spare_on(entered: Docket, plain: Worksheet) -> List<List<Size>> {
  long = prepare(Docket {
    ..entered,
    cases: [samples.sentenced("long", 9999)],
    custody: entered.custody.map(span => docket.Span { ..span, held_on: ["long"] }),
  })

  List.filled_by(plain.days.size, day => {
    List.filled_by(entered.cases.size, at => Size(at)).filter(at => {
      long.days[day].outcomes[0] is :credited
        and plain.days[day].outcomes[at] is :not_credited(_)
        and (entered.cases[at].sentence is none or plain.cases[at].slot.days == 0)
    })
  })
}

fn source_by_model(entered: Docket, at: Int, spare: [Size]) -> Size? {
  sentence = try entered.cases[at].sentence
  spare.first_where(source => {
    sentence.carry_from.has(entered.cases[source].number)
      or (entered.rules.spare_days is :along_chain and share_a_chain(entered.cases, at, source))
  })
}

fn is_too_early(case: Case, day: DayLine) -> Bool { day.date < (case.offense_date else day.date) }

test "carrying changes no case's own days, and makes no sentence end later" (seed: u64) {
  entered = drawn_docket(seed)
  sheet = prepare(entered)
  plain = prepare(without_carrying(entered))
  expect sheet.days.map(day => {
    day.outcomes.map(outcome => match outcome {
      :carried_from(_) | :not_carried(_) => Outcome.not_held
      else => outcome
    })
  }) == plain.days.map(day => day.outcomes)

  for at, line in sheet.cases {
    expect line.credit == sheet.days.count(day => has_it(day.outcomes[at]))
    expect (line.ends else entered.hearing) <= (plain.cases[at].ends else entered.hearing)
  }
}

test "each offer is carried or has the first reason that's true, and there are no others" (
  seed: u64,
) {
  entered = drawn_docket(seed)
  sheet = prepare(entered)
  plain = prepare(without_carrying(entered))
  spare = spare_on(entered, plain)
  for index, day in sheet.days {
    for at, outcome in day.outcomes {
      if plain.days[index].outcomes[at] is not :not_held { continue }
      from = source_by_model(entered, at, spare[index]) else {
        expect outcome is :not_held
        continue
      }

      rivals = List
        .filled_by(day.outcomes.size, other => Size(other))
        .filter(other => has_it(day.outcomes[other]) and cannot_share(entered, at, other))
      if is_too_early(entered.cases[at], day) {
        expect outcome == :not_carried(NotCarried { from, reason: :before_offense })
      } else if has_it(outcome) {
        expect outcome == :carried_from(from) and rivals.is_empty()
      } else if sheet.cases[at].slot.days == 0 {
        expect outcome == :not_carried(NotCarried { from, reason: :term_covered })
      } else {
        own = rivals.filter(other => day.outcomes[other] is :credited)
        ahead = rivals.filter(other => entered.rules.credit_order.puts_before(other, at))
        expect (if own.is_empty() { ahead } else { own }).any(other => {
          outcome == :not_carried(NotCarried { from, reason: :credited_to(other) })
        })
      }
    }
  }
}

test "a spare date is flagged exactly if no case got it and a sentence could" (seed: u64) {
  entered = drawn_docket(seed)
  sheet = prepare(entered)
  spare = spare_on(entered, prepare(without_carrying(entered)))
  var unused = List<time.Date>()
  for index, day in sheet.days {
    if spare[index].is_empty() or day.outcomes.any(has_it) { continue }
    for at, line in sheet.cases {
      if line.slot.days > 0 and not is_too_early(entered.cases[at], day) {
        unused.push_unique(day.date)
      }
    }
  }

  expect sheet.unused_days.flat_map(run => run.from.through(run.to)) == unused
}

test "an order to carry from every other case leaves no day flagged as spare" (seed: u64) {
  var entered = drawn_docket(seed)
  numbers = entered.cases.map(case => case.number)
  for at, edit case in entered.cases {
    if edit case.sentence is some(sentence) {
      sentence.carry_from = numbers.filter(number => number != numbers[at])
    }
  }

  expect prepare(entered).unused_days == []
}
