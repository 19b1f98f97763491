// Assigns the days spent in custody to sentences. This is the module that other projects import.
pub module

import ./src/case_lines
import ./src/custody
import ./src/date_runs
import ./src/day_lines
import ./src/docket
import ./src/report
import ./src/schedule
import ./src/slips
import ./src/stamp
import ./src/worksheet

// Works out each case's credit and end date, each date's outcomes, and the flags for the judge.
pub fn prepare(entered: Docket) -> Worksheet fails Problem {
  claim same as worksheet.prepare

  worksheet.prepare(entered)
}

// The same worksheet as plain text, for the judge.
pub fn text(entered: Docket) -> Text fails Problem { report.text(entered, prepare(entered)) }

// What the clerk enters.
pub type Docket = docket.Docket
pub type Name = docket.Name
pub type Case = docket.Case
pub type Sentence = docket.Sentence
pub type Term = docket.Term
pub type Span = docket.Span
pub type Stamp = stamp.Stamp
pub type Minute = stamp.Minute
pub type Period = docket.Period
pub type Rules = docket.Rules
pub type PartialDays = docket.PartialDays
pub type Hours = docket.Hours
pub type SharedCredit = docket.SharedCredit
pub type SpareDays = docket.SpareDays
pub type CreditOrder = docket.CreditOrder

// What comes back.
pub type Worksheet = worksheet.Worksheet
pub type CaseLine = case_lines.CaseLine
pub type Slot = schedule.Slot
pub type DayLine = day_lines.DayLine
pub type Outcome = day_lines.Outcome
pub type Reason = day_lines.Reason
pub type NotCarried = day_lines.NotCarried
pub type NotCarriedReason = day_lines.NotCarriedReason
pub type Bar = custody.Bar
pub type Gap = date_runs.Gap
pub type HeldBeforeOffense = slips.HeldBeforeOffense
pub type Problem = docket.Problem
