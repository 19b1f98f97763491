// Tries the whole library on generated dockets, which crowd their stays into a few days.
import time { Date }
import ./day_lines
import ./docket { Case, Docket, PartialDays, Rules, Sentence, Span, Term }
import ./report
import ./samples { date, docket_of, drawn_docket }
import ./stamp { Stamp }
import ./worksheet { prepare }

const numbers: List<Text> = ["A", "B", "C"]
const day_count = 6  // The last is the hearing date.

type Hour = Int where 0 <= it < day_count * 24
type SomeCases = Int where 1 <= it <= 7  // A bit for each case.
type Days = Int where 0 <= it <= 4       // 0 stands for no sentence.

data Stay { hours: (Hour, Hour), is_released: Bool, is_in_city: Bool, cases: SomeCases }
data Charge { days: Days, follows: [Bool; 2] }

fn Stay.booked(self) -> Int { min(@hours.0, @hours.1) }

fn Stay.released(self) -> Int {
  if @is_released { max(@hours.0, @hours.1) } else { day_count * 24 }
}

fn date_of(day: Int) -> Date { date("2026-05-27").plus_days(day) else panic("it's in 2026") }
fn stamp_at(hour: Int) -> Stamp { Stamp { date: date_of(hour / 24), minute: hour % 24 * 60 } }

fn Stay.span(self) -> Span {
  Span {
    jail: if @is_in_city { "City" } else { "County" },
    from: stamp_at(@booked()),
    to: if @is_released { stamp_at(@released()) } else { none },
    held_on: [0, 1, 2].filter(case => ((@cases >> case) & 1) == 1).map(case => numbers[case]),
  }
}

fn generated(charges: [Charge; 3], stays: [Stay], rules: Rules) -> Docket {
  cases = List.filled_by(3, at => {
    charge = charges[at]
    if charge.days == 0 { return Case { number: numbers[at] } }
    links = [0, 1].filter(link => link < at and charge.follows[link] and charges[link].days > 0)
    consecutive_to = links.map(link => docket.Name(numbers[link]))
    Case {
      number: numbers[at],
      sentence: Sentence { term: Term { days: charge.days }, consecutive_to },
    }
  })

  docket_of(cases, stays.map(stay => stay.span()), rules)
}

// The rules for partial days, worked out hour by hour from the words of README.md.
fn counts_by_model(day: Int, stays: [Stay], rule: PartialDays) -> Bool {
  for left in stays {
    for reached in stays {
      is_same_date = left.released() / 24 == day and reached.booked() / 24 == day
      if is_same_date and left.is_in_city != reached.is_in_city { return true }
    }
  }

  is_held = List.filled_by(24, hour => {
    stays.any(stay => stay.booked() <= day * 24 + hour < stay.released())
  })

  match rule {
    :any_part => stays.any(stay => stay.booked() / 24 <= day <= stay.released() / 24)
    :overnight => is_held[23]
    :minimum_hours(hours) => is_held.count(held => held) >= hours
  }
}

test "a long chain gets each day that counts exactly once" (stays: [Stay; 3], rules: Rules) {
  chain = [
    samples.sentenced("A", 9),
    samples.sentenced("B", 9, ["A"]),
    samples.sentenced("C", 9, ["B"]),
  ]
  sheet = prepare(docket_of(chain, stays.map(stay => stay.span()), rules))

  first_day_of_sentence = if rules.credit_hearing_day { day_count } else { day_count - 1 }
  counted = List
    .filled_by(first_day_of_sentence, day => day)
    .filter(day => counts_by_model(day, stays, rules.partial_days))
  credited = sheet.days.filter(day => day.outcomes.has(:credited)).map(day => day.date)
  expect credited == counted.map(date_of)
  expect sheet.final_date() == date_of(first_day_of_sentence + 27 - counted.size - 1)
}

test "the order of the spans doesn't matter, and nor does entering them twice" (
  charges: [Charge; 3],
  stays: [Stay; 3],
  rules: Rules,
) {
  expect prepare(generated(charges, stays.reversed() + stays[..], rules))
    == prepare(generated(charges, stays, rules))
}

test "a transfer in the middle of a stay changes nothing" (
  charges: [Charge; 3],
  stays: [Stay; 2],
  rules: Rules,
) {
  var entered = generated(charges, stays, rules)
  whole = Span { ..entered.custody[0], from: stamp_at(5), to: stamp_at(100) }
  entered.custody[0] = whole
  before = prepare(entered)

  // It ends in the same jail as before, since that decides whether its last date is a transfer.
  entered.custody[0].to = stamp_at(25)
  entered.custody.push(Span { ..whole, jail: "State", from: stamp_at(47), to: stamp_at(73) })
  entered.custody.push(Span { ..whole, from: stamp_at(95) })
  expect prepare(entered) == before
}

test "the judge is told of the opposite order exactly when it ends custody sooner" (seed: u64) {
  entered = drawn_docket(seed)
  var reversed = copy entered
  reversed.rules.credit_order = if entered.rules.credit_order is :first_to_last {
    :last_to_first
  } else {
    :first_to_last
  }

  sheet = prepare(entered)
  if sheet.final_date() is some(ends)
      and prepare(reversed).final_date() is some(other)
      and other < ends {
    expect sheet.sooner_in_opposite_order == other
  } else {
    expect sheet.sooner_in_opposite_order is none
  }
}

test "an explained gap changes nothing but the flags for gaps and overlaps" (seed: u64) {
  entered = drawn_docket(seed)
  sheet = prepare(entered)
  without = prepare(Docket { ..entered, explained_gaps: [] })
  expect sheet.cases == without.cases and sheet.days == without.days
  expect sheet.sooner_in_opposite_order == without.sooner_in_opposite_order
}

test "with nothing to carry, an offense date changes nothing but flags" (seed: u64) {
  var entered = drawn_docket(seed)
  entered.rules.spare_days = :by_order
  for edit case in entered.cases {
    if edit case.sentence is some(sentence) { sentence.carry_from = [] }
  }

  sheet = prepare(entered)
  for edit case in entered.cases { case.offense_date = none }
  without = prepare(entered)
  expect sheet.cases == without.cases and sheet.days == without.days
}

test "a case with no rival takes its earliest days" (seed: u64) {
  var entered = drawn_docket(seed)
  entered.rules.shared_credit = :each_concurrent
  for edit case in entered.cases {
    if edit case.sentence is some(sentence) { sentence.consecutive_to = [] }
  }

  sheet = prepare(entered)
  for at, line in sheet.cases {
    usable = sheet.days
      .map(day => day.outcomes[at])
      .filter(outcome => outcome is :credited | :not_credited(:term_covered))
    expect usable.first_items(line.term_days).all(outcome => outcome is :credited)

    offered = sheet.days
      .map(day => day.outcomes[at])
      .filter(
        outcome => outcome is :carried_from(_)
          | :not_carried(day_lines.NotCarried { reason: :term_covered, .. })
      )
    left = line.term_days - usable.count(outcome => outcome is :credited)
    expect offered.first_items(left).all(outcome => outcome is :carried_from(_))
  }
}

test "count_of changes only its own flag under each_concurrent, or if no two entries share a name" (
  seed: u64,
) {
  var entered = drawn_docket(seed), plain = drawn_docket(seed)
  for edit case in plain.cases { case.count_of = none }
  if entered.rules.shared_credit is :one_case {
    for at, edit case in entered.cases { case.count_of = "case {at}" }
  }

  expect worksheet.Worksheet { ..prepare(entered), counts_on_no_stay: [] } == prepare(plain)
}

test "a second count that's just like the first gets as much credit, and costs no case any" (
  charges: [Charge; 3],
  stays: [Stay; 3],
  rules: Rules,
) {
  var entered = generated(charges, stays, Rules { ..rules, shared_credit: :one_case })
  for edit case in entered.cases {
    if edit case.sentence is some(sentence) { sentence.consecutive_to = [] }
  }

  var credits = prepare(entered).cases.map(line => line.credit)
  entered.cases.insert(1, Case { ..entered.cases[1], number: "B2", count_of: "B" })
  credits.insert(1, credits[1])
  for edit span in entered.custody {
    if span.held_on.has("B") { span.held_on.push("B2") }
  }

  expect prepare(entered).cases.map(line => line.credit) == credits
}

const example: [u8] = embed "../examples/rivera.json"

test "a mistyped docket is refused or worked out, and never panics" (position: u16, typed: u8) {
  var source = copy example
  source[Int(position) % source.size] = typed
  entered = Docket.read(source) catch _ { return }
  sheet = prepare(entered) catch _ { return }
  expect report.text(entered, sheet).starts_with("CREDIT FOR DAYS SERVED\n")
}

test "a hearing can be at either end of the calendar" (credit_hearing_day: Bool) {
  var entered = docket_of([samples.sentenced("A", 1)], [], Rules { credit_hearing_day })
  entered.hearing = date("9999-12-31")
  expect prepare(entered) fails :past_the_calendar("A")

  entered.hearing = date("0000-01-01")
  entered.custody.push(samples.stay("0000-01-01", "", ["A"]))
  expect prepare(entered).final_date() == entered.hearing
}

type DaysToSpare = Int where 0 <= it <= 12

test "credit never pushes a sentence off the end of the calendar" (
  charges: [Charge; 3],
  held: Stay,
  rules: Rules,
  spare: DaysToSpare,
) {
  last = date("9999-12-31")
  var entered = generated(charges, [held], rules)
  entered.hearing = last.plus_days(-spare) else panic("it's in 9999")
  entered.custody[0].from.date = entered.hearing.plus_days(-3) else panic("it's in 9999")
  entered.custody[0].to = none

  sheet = prepare(entered) catch :past_the_calendar(_) { return }
  expect sheet.cases.filter_map(line => line.ends).all(ends => entered.hearing <= ends < last)
}
