// Checks that a whole docket gets the best totals, as README.md defines them.
import random { Rng }
import ./chains
import ./docket { Case, Docket, Rules, Term }
import ./sample_limits { Ties, drawn_cases }
import ./samples { count_of, held_in_turn, sentenced }
import ./worksheet { prepare }

fn credits(entered: Docket) -> List<Size> { prepare(entered).cases.map(line => line.credit) }

const one_case = Rules { shared_credit: :one_case }

test "two counts move onto one stay, so that three other cases are all covered" {
  cases = [
    sentenced("A", 90),
    count_of("CR-7", sentenced("7a", 90)),
    count_of("CR-7", sentenced("7b", 90)),
    sentenced("B", 60),
    sentenced("C", 90),
  ]
  stays: List<(Int, Text)> = [
    (60, "A 7a 7b C"),
    (30, "A 7b B"),
    (90, "A 7a B C"),
    (60, "7b B C"),
    (90, "A 7a 7b C"),
  ]
  expect credits(held_in_turn(cases, stays, one_case)) == [90, 90, 90, 60, 90]
}

test "a trade that's found over days is found over months" {
  unit = each(1, 30)
  cases = [
    sentenced("A", 2 * unit),
    sentenced("B", 2 * unit),
    sentenced("C", unit),
    count_of("CR-7", sentenced("7a", 3 * unit)),
    count_of("CR-7", sentenced("7b", 2 * unit)),
  ]
  stays: List<(Int, Text)> = [
    (2 * unit, "B 7a 7b"),
    (unit, "A B C 7a 7b"),
    (unit, "A B 7b"),
    (2 * unit, "A C 7a"),
  ]
  expect credits(held_in_turn(cases, stays, one_case)) == [2 * unit, 2 * unit, unit, unit, unit]
}

test "the end of a chain that has two beginnings gets every day that the others can spare" {
  cases = [
    sentenced("A", 60),
    sentenced("B", 60),
    sentenced("C", 30, ["A", "B"]),
    sentenced("D", 30, ["C"]),
    sentenced("E", 30, ["D"]),
  ]
  stays: List<(Int, Text)> = [
    (30, "A D E"),
    (30, "A C D E"),
    (30, "B C E"),
    (30, "A B E"),
    (30, "A B C D E"),
  ]
  expect credits(held_in_turn(cases, stays)) == [60, 60, 30, 30, 30]
}

// Gives each stay to some sentences that can share it, and makes their terms just what they got. So
// the days can cover every term, but with none to spare.
fn just_covered(edit rng: Rng, sentences: Int, stays: Int, longest_stay: Int) -> Docket {
  rules = Rules {
    shared_credit: docket.SharedCredit.all[rng.below(2)],
    credit_order: docket.CreditOrder.all[rng.below(2)],
  }

  // Counts are seldom consecutive.
  rule = rules.shared_credit
  chance_of_link = if rule is :one_case { rng.float() / 8.0 } else { 3.0 / F64(sentences) }
  ties = Ties { rule, chance_of_link, case_count: sentences / 2 }
  var cases = drawn_cases(edit rng, sentences, ties), terms = List.filled(sentences, 0)
  is_rival = chains.rival_table(cases, rule)
  var held = List<(Int, Text)>()
  for _ in 0..stays {
    days = rng.between(1, longest_stay)
    held_on = rng.sample(List.filled_by(sentences, at => at), rng.between(2, sentences))
    for turn, at in held_on {
      if not held_on[..turn].any(other => is_rival[at][other]) { terms[at] += days }
    }

    held.push((days, held_on.map(at => cases[at].number).join(" ")))
  }

  // A sentence that got nothing can't just be dropped, since others may follow it.
  for at, edit case in cases {
    if terms[at] == 0 {
      terms[at] = 1
      held.push((1, case.number))
    }

    if edit case.sentence is some(sentence) { sentence.term = Term { days: terms[at] } }
  }

  held_in_turn(cases, held, rules)
}

// The same docket, but each stay is on a dismissed case that its sentences carry from.
fn all_carried(take entered: Docket) -> Docket {
  for at, edit span in entered.custody {
    for edit case in entered.cases {
      if span.held_on.has(case.number) and edit case.sentence is some(sentence) {
        sentence.carry_from.push("X{at}")
      }
    }

    entered.cases.push(Case { number: "X{at}" })
    span.held_on = ["X{at}"]
  }

  entered
}

test "if the days can cover every term they do, whether they're own or carried" (seed: u64) {
  var rng = random.new(seed)
  entered = just_covered(edit rng, rng.between(5, 8), rng.between(4, 8), 20)
  expect prepare(entered).cases.all(line => line.slot.days == 0)
  expect prepare(all_carried(entered)).cases.all(line => line.slot.days == 0)
}

test "a docket that's one day short has no line about trading, even with twelve sentences" (
  seed: u64,
) {
  var rng = random.new(seed)
  var entered = just_covered(edit rng, rng.between(5, 12), rng.between(4, 8), 5)
  last = if entered.rules.credit_order is :first_to_last { entered.cases.size - 1 } else { 0 }
  if edit entered.cases[last].sentence is some(sentence) { sentence.term.days += 1 }

  sheet = prepare(entered)
  expect not sheet.may_miss_credit
  expect every at, line in sheet.cases {
    line.slot.days <= if at == last { 1 } else { 0 }
  }
}

test "the days cover every term when the stays are many years long, too" {
  var rng = random.new(each(0..4))
  sheet = prepare(just_covered(edit rng, 8, 8, 4500))
  expect sheet.cases.all(line => line.slot.days == 0)
}
