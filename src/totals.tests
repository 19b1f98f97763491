// Checks that a whole docket gets the best totals, as README.md defines them.
import ./docket { Case, Docket, Rules }
import ./samples { count_of, date, docket_of, sentenced, stay }
import ./worksheet { prepare }

// Each stay is its days and the cases that it's held on. They follow each other up to the hearing.
fn held_in_turn(cases: [Case], stays: [(Int, Text)], rules: Rules = Rules {}) -> Docket {
  var entered = docket_of(cases, [], rules), back = stays.sum(held => held.0)
  for (days, numbers) in stays {
    entered.custody.push(stay(before(back), before(back - days + 1), numbers.words().list()))
    back -= days
  }

  entered
}

fn before(days: Int) -> Text {
  "{date("2026-06-01").plus_days(-days) else panic("it's within a century of 2026")}"
}

fn credits(entered: Docket) -> List<Size> { prepare(entered).cases.map(line => line.credit) }

const one_case = Rules { shared_credit: :one_case }

test "two counts move onto one stay, so that three other cases are all covered" {
  cases = [
    sentenced("A", 90),
    count_of("CR-7", sentenced("7a", 90)),
    count_of("CR-7", sentenced("7b", 90)),
    sentenced("B", 60),
    sentenced("C", 90),
  ]
  stays: List<(Int, Text)> = [
    (60, "A 7a 7b C"),
    (30, "A 7b B"),
    (90, "A 7a B C"),
    (60, "7b B C"),
    (90, "A 7a 7b C"),
  ]
  expect credits(held_in_turn(cases, stays, one_case)) == [90, 90, 90, 60, 90]
}

test "a trade that's found over days is found over months" {
  unit = each(1, 30)
  cases = [
    sentenced("A", 2 * unit),
    sentenced("B", 2 * unit),
    sentenced("C", unit),
    count_of("CR-7", sentenced("7a", 3 * unit)),
    count_of("CR-7", sentenced("7b", 2 * unit)),
  ]
  stays: List<(Int, Text)> = [
    (2 * unit, "B 7a 7b"),
    (unit, "A B C 7a 7b"),
    (unit, "A B 7b"),
    (2 * unit, "A C 7a"),
  ]
  expect credits(held_in_turn(cases, stays, one_case)) == [2 * unit, 2 * unit, unit, unit, unit]
}

test "the end of a chain that has two beginnings gets every day that the others can spare" {
  cases = [
    sentenced("A", 60),
    sentenced("B", 60),
    sentenced("C", 30, ["A", "B"]),
    sentenced("D", 30, ["C"]),
    sentenced("E", 30, ["D"]),
  ]
  stays: List<(Int, Text)> = [
    (30, "A D E"),
    (30, "A C D E"),
    (30, "B C E"),
    (30, "A B E"),
    (30, "A B C D E"),
  ]
  expect credits(held_in_turn(cases, stays)) == [60, 60, 30, 30, 30]
}
