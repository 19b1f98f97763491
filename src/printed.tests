// Reads the printed worksheet of a drawn docket back, and compares it with the one that was
// prepared. Nothing here uses the report's own helpers or wording.
import json
import time { Date }
import ./day_lines { DayLine, Outcome }
import ./docket { Docket, Term }
import ./report
import ./samples { date, drawn_docket }
import ./worksheet { Worksheet, prepare }

// The lines under a title, or no lines if the section says that it has none.
fn section(entered: Docket, title: Str) -> List<Text> {
  page = report.text(entered, prepare(entered))
  [found] = page.split_text("\n\n").filter(part => part.starts_with("{title}\n")) else {
    panic("each section is printed once")
  }

  lines = found.lines()[1..].map(line => "{line}")
  expect not lines.is_empty()
  if lines == ["None."] { [] } else { lines }
}

// The cells that aren't blank, in each row below the titles.
fn table_rows(lines: [Text], columns: [Text]) -> List<List<Text>> {
  rows = lines.map(line => {
    line.split_text("  ").filter(cell => not cell.is_blank()).map(cell => "{cell.trim()}")
  })

  if rows.is_empty() { return [] }
  expect rows[0] == columns
  copy rows[1..]
}

fn counted(count: Int, unit: Str) -> Text {
  if count == 1 { "1 {unit}" } else { "{count.with_commas()} {unit}s" }
}

fn stretch(from: Date, to: Date) -> Text {
  "{from} to {to} ({counted(from.through(to).size, "day")})"
}

test "the heading counts the dates in custody, and gives the latest end date" (seed: u64) {
  entered = drawn_docket(seed)
  sheet = prepare(entered)
  held = sheet.days.count(day => {
    entered.custody.any(span => span.from.date <= day.date <= (span.to?.date else entered.hearing))
  })

  credited =
    sheet.days.count(day => day.outcomes.any(outcome => outcome is :credited | :carried_from(_)))
  split = "{credited.with_commas()} credited, {(held - credited).with_commas()} not credited"
  var lines: List<Text> = [
    "Defendant:  Pat Doe",
    "Hearing:    2026-06-01",
    "In custody: {counted(held, "day")} ({split})",
  ]
  ends = sheet.cases.filter_map(line => line.ends).map(end => "{end}").sorted()
  if ends.last() is some(latest) { lines.push("Final date: {latest}") }
  expect section(entered, "CREDIT FOR DAYS SERVED") == lines
}

test "the judge is shown each flag, explanation and exclusion, and no others" (seed: u64) {
  entered = drawn_docket(seed)
  sheet = prepare(entered)
  var flags =
    sheet.unexplained_gaps.map(gap => "Unexplained gap in custody: {stretch(gap.from, gap.to)}.")
  for overlap in sheet.overlaps {
    flags.push("Custody overlaps an explained gap: {stretch(overlap.from, overlap.to)}.")
  }

  for run in sheet.unused_days {
    flags.push("Spare days that an order could carry over: {stretch(run.from, run.to)}.")
  }

  if sheet.may_miss_credit {
    flags.push("Trading days between cases might give more credit.")
  }

  for run in sheet.held_before_offense {
    number = entered.cases[run.case].number
    flags.push("Held on {number} before its offense: {stretch(run.from, run.to)}.")
  }

  for at in sheet.counts_on_no_stay {
    count = entered.cases[at]
    name = count.count_of else count.number
    flags.push("Count {count.number} is on no stay, though another count of {name} is.")
  }

  if sheet.sooner_in_opposite_order is some(sooner) {
    flags.push("Crediting the cases in the opposite order would end custody sooner, on {sooner}.")
  }

  expect section(entered, "FOR THE JUDGE") == flags
  expect section(entered, "EXPLAINED GAPS")
    == entered.explained_gaps.map(gap => "{stretch(gap.from, gap.to)}: {gap.reason}")
  expect section(entered, "EXCLUDED DATES")
    == entered.excluded.map(period => "{stretch(period.from, period.to)}: {period.reason}")
}

test "every date from the first booking up to the hearing is somewhere on the page" (seed: u64) {
  entered = drawn_docket(seed)
  var shown = Set<Date>()
  for line in report.text(entered, prepare(entered)).lines() {
    if line.words().filter_map(word => Date.parse(word)) is [from, to] {
      shown.extend(from.through(to))
    }
  }

  for span in entered.custody {
    for day in span.from.date.through(entered.hearing) {
      expect day == entered.hearing or shown.has(day)
    }
  }
}

test "each date that a case was held on before its offense is on the page once, in order" (
  seed: u64,
) {
  entered = drawn_docket(seed)
  var early = List<(Text, Date)>()
  for case in entered.cases {
    offense = case.offense_date else continue
    held = entered.custody
      .filter(span => span.held_on.has(case.number))
      .flat_map(span => span.from.date.through(span.to?.date else entered.hearing))
    for day in Set.of(held).keys().sorted() {
      if day < offense { early.push((case.number, day)) }
    }
  }

  var shown = List<(Text, Date)>()
  for line in section(entered, "FOR THE JUDGE").filter(line => line.contains("its offense")) {
    words = line.words().list()
    [from, to] = words.filter_map(word => Date.parse(word)) else panic("it has two dates")
    shown.extend(from.through(to).map(day => ("{words[2]}", day)))
  }

  expect shown == early
}

test "each overlap in the docket is on the page once, and no other date is called one" (seed: u64) {
  entered = drawn_docket(seed)
  var overlaps = Set<Date>()
  for span in entered.custody {
    for gap in entered.explained_gaps {
      var both = span.from.date.through(span.to?.date else entered.hearing)
      both.retain(day => gap.from.through(gap.to).has(day))
      if span.to?.date == gap.from { both.retain(day => day != gap.from) }
      if span.from.date == gap.to { both.retain(day => day != gap.to) }
      overlaps.extend(both)
    }
  }

  var shown = List<Date>()
  for line in section(entered, "FOR THE JUDGE").filter(line => line.contains("overlaps")) {
    [from, to] = line.words().filter_map(word => Date.parse(word)) else panic("it has two dates")
    shown.extend(from.through(to))
  }

  expect shown == overlaps.keys().sorted()
}

fn read_term(text: Str) -> Term {
  words = text.words().list()
  amounts = ["year", "month", "day"].map(unit => {
    at = words.find_where(word => word.starts_with(unit)) else return 0
    words[at - 1].to_int() else panic("a unit follows its number")
  })

  Term { years: amounts[0], months: amounts[1], days: amounts[2] }
}

test "each case has a row, with its own sentence, counts and dates" (seed: u64) {
  entered = drawn_docket(seed)
  lines = section(entered, "SENTENCES").filter(line => not line.starts_with("Counts of "))
  rows = table_rows(lines, ["Case", "Sentence", "Days", "Credit", "Left", "Begins", "Ends"])
  expect rows.size == entered.cases.size
  for at, line in prepare(entered).cases {
    sentence = entered.cases[at].sentence else {
      expect rows[at] == [line.number, "none"]
      continue
    }

    [number, imposed, days, credit, left, begins, ends] = rows[at] else panic("a cell is missing")
    (term, followed) = imposed.cut_text(" after ")
    expect number == line.number and read_term(term) == sentence.term
    expect (followed else "") == sentence.consecutive_to.join(" and ")
    expect [days, credit, left] == ["{line.term_days}", "{line.credit}", "{line.slot.days}"]
    expect line.begins == if begins == "time served" { none } else { date(begins) }
    expect line.ends == date(ends)
  }
}

test "the sentences are followed by the counts of each case that a count_of names" (seed: u64) {
  entered = drawn_docket(seed)
  names = entered.cases.filter_map(case => case.count_of)
  var expected = List<Text>()
  for case in entered.cases {
    name = names.first_where(given => is_count_of(case, given)) else continue
    numbers = entered.cases.filter(other => is_count_of(other, name)).map(count => count.number)
    expected.push_unique("Counts of {name}: {numbers.join(", ")}.")
  }

  expect section(entered, "SENTENCES")[1 + entered.cases.size..] == expected
}

test "each sentenced count that's left off its case's stays is on the page, in order" (seed: u64) {
  entered = drawn_docket(seed)
  named = entered.custody.flat_map(span => span.held_on)
  var expected = List<Text>()
  for case in entered.cases {
    name = case.count_of else case.number
    if case.sentence is none or named.has(case.number) { continue }
    if entered.cases.any(other => is_count_of(other, name) and named.has(other.number)) {
      expected.push("Count {case.number} is on no stay, though another count of {name} is.")
    }
  }

  expect section(entered, "FOR THE JUDGE").filter(line => line.contains("no stay")) == expected
}

fn is_count_of(case: docket.Case, name: Str) -> Bool {
  if case.count_of is some(given) { given == name } else { case.number == name }
}

fn position(entered: Docket, number: Str) -> Size {
  entered.cases.find_where(case => case.number == number) else panic("{number} isn't a case")
}

// Returns the receiving case and its outcome, or none if the row isn't an offer.
fn read_offer(text: Str, from: Size, entered: Docket) -> (Size, Outcome)? {
  if text.strip_prefix("carried to ") is some(number) {
    return (position(entered, number), :carried_from(from))
  }

  (number, why) = (try text.strip_prefix("not carried to ")).cut_text(": ")
  receiver = position(entered, number)
  words = why else panic("{text} has no reason")
  reason: day_lines.NotCarriedReason = if words.strip_prefix("before its offense on ")
      is some(offense) {
    expect entered.cases[receiver].offense_date == date(offense)
    :before_offense
  } else if words.strip_prefix("already counted toward ") is some(other) {
    :credited_to(position(entered, other))
  } else {
    expect words == "other days cover the whole term"
    :term_covered
  }

  (receiver, :not_carried(day_lines.NotCarried { from, reason }))
}

fn read_outcome(text: Str, entered: Docket) -> Outcome {
  if text == "credited" { return :credited }
  reason = text.strip_prefix("not credited: ") else panic("{text} isn't an outcome")
  if reason.strip_prefix("already counted toward ") is some(number) {
    return :not_credited(:credited_to(position(entered, number)))
  }

  if reason.strip_prefix("excluded (") is some(why) {
    return :not_credited(:barred(:excluded(why.trim_suffix(")"))))
  }

  match reason {
    "no sentence in this case" => :not_credited(:no_sentence)
    "sentences begin on the hearing date" => :not_credited(:barred(:hearing_day))
    "partial day under the local rule" => :not_credited(:barred(:partial_day))
    "other days cover the whole term" => :not_credited(:term_covered)
    else => panic("{reason} isn't a reason")
  }
}

test "the rows of days in custody spell out each date's outcomes, once" (seed: u64) {
  entered = drawn_docket(seed)
  var days = List<DayLine>(), run_start = 0, last_place = 0
  lines = section(entered, "DAYS IN CUSTODY")
  for row in table_rows(lines, ["From", "To", "Days", "Held on", "Outcome"]) {
    if row is [from, to, count, _, _] {
      run_start = days.size
      last_place = -1
      for held in date(from).through(date(to)) {
        days.push(DayLine {
          date: held,
          outcomes: List.filled(entered.cases.size, Outcome.not_held),
        })
      }

      expect count.to_int() == days.size - run_start
    } else {
      expect row.size == 2
    }

    held_on = position(entered, row[row.size - 2])
    offer = read_offer(row[row.size - 1], held_on, entered)
    (case, outcome) = offer else (held_on, read_outcome(row[row.size - 1], entered))

    // The usual rows come first and then the offers, each in the order of the cases.
    place = if offer is none { case } else { entered.cases.size + case }
    expect place > last_place
    last_place = place
    for edit day in days[run_start..] {
      expect day.outcomes[case] is :not_held
      day.outcomes[case] = outcome
    }
  }

  expect days
    == prepare(entered).days.filter(day => day.outcomes.any(outcome => outcome != :not_held))
}

test "the local rules that are printed are the docket's" (seed: u64) {
  entered = drawn_docket(seed)
  rules = entered.rules
  lines = section(entered, "LOCAL RULES")
  [partial, shared, order, hearing, ..] = lines else panic("four rules are always printed")
  expect partial.contains(match rules.partial_days {
    :any_part => "Any part of a date"
    :overnight => "still held when it ended"
    :minimum_hours(hours) => "at least {counted(hours, "hour")}."
  })

  expect shared.contains("one case only") == (rules.shared_credit is :one_case)
  expect order.contains("from the last to the first") == (rules.credit_order is :last_to_first)
  expect hearing.contains("can earn credit") == rules.credit_hearing_day
  expect lines[4..].join("\n") == match rules.spare_days {
    :by_order => ""
    :along_chain => "Spare days carry over along a chain of consecutive sentences."
  }
}

test "a docket and its worksheet both read back from JSON" (seed: u64) {
  entered = drawn_docket(seed)
  expect Docket.read(json.encode(entered)) == entered
  expect json.decode<Worksheet>(json.encode(prepare(entered))) == prepare(entered)
}
