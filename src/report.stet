// Writes a worksheet as plain text, for the judge.
import printf
import time { Date }
import unicode
import ./case_lines { CaseLine }
import ./day_lines { Outcome }
import ./docket { Case, Docket, Period, Rules, Term }
import ./worksheet { Worksheet }

// `sheet` is the worksheet that was prepared from `entered`.
pub fn text(entered: Docket, sheet: Worksheet) -> Text {
  [
    section("CREDIT FOR DAYS SERVED", heading(entered, sheet)),
    section("FOR THE JUDGE", flags(entered, sheet)),
    section("SENTENCES", sentences(entered, sheet) + counts_text(entered.cases)),
    section("DAYS IN CUSTODY", days_in_custody(entered, sheet)),
    section("EXPLAINED GAPS", periods_text(entered.explained_gaps)),
    section("EXCLUDED DATES", periods_text(entered.excluded)),
    section("LOCAL RULES", local_rules(entered.rules)),
  ].join("\n")
}

fn section(title: Str, body: Str) -> Text {
  if body.is_empty() { "{title}\nNone.\n" } else { "{title}\n{body}" }
}

fn heading(entered: Docket, sheet: Worksheet) -> Text {
  held = sheet.days.count(day => day.outcomes.any(outcome => outcome is not :not_held))
  credited = sheet.days.count(day => day.outcomes.any(outcome => outcome.counts()))

  var lines = "Defendant:  {printf.replace_control_chars(entered.defendant)}\n"
  lines.add("Hearing:    {entered.hearing}\n")
  lines.add("In custody: {days(held)} ({credited.with_commas()} credited, ")
  lines.add("{(held - credited).with_commas()} not credited)\n")
  if sheet.final_date() is some(date) { lines.add("Final date: {date}\n") }
  lines
}

fn flags(entered: Docket, sheet: Worksheet) -> Text {
  var lines = ""
  for gap in sheet.unexplained_gaps {
    lines.add("Unexplained gap in custody: {dates(gap.from, gap.to)}.\n")
  }

  for overlap in sheet.overlaps {
    lines.add("Custody overlaps an explained gap: {dates(overlap.from, overlap.to)}.\n")
  }

  for run in sheet.unused_days {
    lines.add("Spare days that an order could carry over: {dates(run.from, run.to)}.\n")
  }

  if sheet.may_miss_credit {
    lines.add("Trading days between cases might give more credit.\n")
  }

  for run in sheet.held_before_offense {
    number = printf.replace_control_chars(sheet.cases[run.case].number)
    lines.add("Held on {number} before its offense: {dates(run.from, run.to)}.\n")
  }

  for at in sheet.counts_on_no_stay {
    count = entered.cases[at]
    line = "Count {count.number} is on no stay, though another count of {count.case_name()} is."
    lines.add(printf.replace_control_chars(line) + "\n")
  }

  if sheet.sooner_in_opposite_order is some(date) {
    lines.add("Crediting the cases in the opposite order would end custody sooner, on {date}.\n")
  }

  lines
}

fn sentences(entered: Docket, sheet: Worksheet) -> Text {
  titled_table(
    ["Case", "Sentence", "Days", "Credit", "Left", "Begins", "Ends"],
    List.filled_by(sheet.cases.size, at => sentence_row(entered.cases[at], sheet.cases[at])),
    [:left, :left, :right, :right, :right],
  )
}

fn sentence_row(case: Case, line: CaseLine) -> List<Text> {
  sentence = case.sentence else return [line.number, "none"]
  ends = line.ends else panic("a sentenced case has an end date")
  var imposed = term_text(sentence.term)
  if not sentence.consecutive_to.is_empty() {
    imposed.add(" after " + sentence.consecutive_to.join(" and "))
  }

  begins = if line.begins is some(date) { "{date}" } else { "time served" }
  [line.number, imposed, "{line.term_days}", "{line.credit}", "{line.slot.days}", begins, "{ends}"]
}

// There's a line for each name that's given as a `count_of`, in the order of their first counts.
fn counts_text(cases: [Case]) -> Text {
  var lines = ""
  for name, counts in cases.group_by(case => "{case.case_name()}") {
    if counts.all(count => count.count_of is none) { continue }
    numbers = counts.map(count => count.number).join(", ")
    lines.add(printf.replace_control_chars("Counts of {name}: {numbers}.") + "\n")
  }

  lines
}

fn term_text(term: Term) -> Text {
  var parts = List<Text>()
  if term.years > 0 { parts.push(term.years.with_noun("year", "years")) }
  if term.months > 0 { parts.push(term.months.with_noun("month", "months")) }
  if term.days > 0 { parts.push(days(term.days)) }
  parts.join(" ")
}

// Neighboring dates with the same outcomes share their rows. Only the first has the dates, so that
// the Days column adds up to the days in custody.
fn days_in_custody(entered: Docket, sheet: Worksheet) -> Text {
  var rows = List<List<Text>>()
  for run in sheet.days.chunks_by(day => day.outcomes[..]) {
    var when: List<Text> = ["{run[0].date}", "{run[run.size - 1].date}", "{run.size}"]
    for (held_on, words) in outcome_rows(run[0].outcomes, entered.cases) {
      rows.push(when + [sheet.cases[held_on].number, words])
      when = ["", "", ""]
    }
  }

  titled_table(["From", "To", "Days", "Held on", "Outcome"], rows, [:left, :left, :right])
}

// There's a row for each case that the date was held on, and then one for each offer.
fn outcome_rows(outcomes: [Outcome], cases: [Case]) -> List<(Size, Text)> {
  var held = List<(Size, Text)>(), offers = List<(Size, Text)>()
  for case, outcome in outcomes {
    match outcome {
      :not_held => {}
      :credited => held.push((case, "credited"))
      :not_credited(reason) => held.push((case, "not credited: {reason_text(reason, cases)}"))
      :carried_from(source) => offers.push((source, "carried to {cases[case].number}"))
      :not_carried(offer) =>
        offers.push((offer.from, not_carried(cases[case], offer.reason, cases)))
    }
  }

  held + offers
}

fn not_carried(receiver: Case, reason: day_lines.NotCarriedReason, cases: [Case]) -> Text {
  why = match reason {
    :before_offense => {
      offense = receiver.offense_date else panic("this reason is only given with an offense date")
      "before its offense on {offense}"
    }
    :term_covered => reason_text(:term_covered, cases)
    :credited_to(other) => reason_text(:credited_to(other), cases)
  }

  "not carried to {receiver.number}: {why}"
}

fn reason_text(reason: day_lines.Reason, cases: [Case]) -> Text {
  match reason {
    :no_sentence => "no sentence in this case"
    :barred(:hearing_day) => "sentences begin on the hearing date"
    :barred(:excluded(why)) => "excluded ({why})"
    :barred(:partial_day) => "partial day under the local rule"
    :term_covered => "other days cover the whole term"
    :credited_to(other) => "already counted toward {cases[other].number}"
  }
}

fn periods_text(periods: [Period]) -> Text {
  var lines = ""
  for period in periods {
    lines.add("{dates(period.from, period.to)}: {printf.replace_control_chars(period.reason)}\n")
  }

  lines
}

fn local_rules(rules: Rules) -> Text {
  partial_days = match rules.partial_days {
    :any_part => "Any part of a date in custody counts as a day."
    :overnight => "A date counts if the defendant was still held when it ended."
    :minimum_hours(hours) =>
      "A date counts if the defendant was held for at least {hours.with_noun("hour", "hours")}."
  }

  shared_credit = match rules.shared_credit {
    :each_concurrent => "Concurrent sentences can share a day. Consecutive sentences can't."
    :one_case => "A day is credited to one case only, even if sentences are concurrent."
  }

  credit_order = match rules.credit_order {
    :first_to_last => "Cases are credited in order, from the first to the last."
    :last_to_first => "Cases are credited in order, from the last to the first."
  }

  hearing_day = if rules.credit_hearing_day {
    "The hearing date can earn credit, and sentences begin the day after."
  } else {
    "Sentences begin on the hearing date, so it earns no credit."
  }

  spare_days = match rules.spare_days {
    :by_order => ""
    :along_chain => "Spare days carry over along a chain of consecutive sentences.\n"
  }

  "{partial_days} A transfer date is one day.\n{shared_credit}\n{credit_order}\n{hearing_day}\n"
    + spare_days
}

// With no rows, there are no titles either.
fn titled_table(titles: List<Text>, take rows: List<List<Text>>, aligned: [unicode.Align]) -> Text {
  if rows.is_empty() { return "" }
  rows.insert(0, titles)
  unicode.format_table(rows, aligned)
}

fn dates(from: Date, to: Date) -> Text {
  "{from} to {to} ({days(time.days_between(from, to) + 1)})"
}

fn days(count: Int) -> Text { count.with_noun("day", "days") }
