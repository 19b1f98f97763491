// Short ways to write a docket in a test.
import time { Date }
import ./docket { Case, Docket, Period, Rules, Sentence, Span, Term }
import ./stamp { Stamp }

pub fn date(text: Str) -> Date { Date.parse(text) else panic("not a date") }

fn stamp_of(text: Str) -> Stamp { Stamp.read(text) else panic("not a stamp") }

// An empty `to` means that the defendant is still held.
pub fn stay(from: Str, to: Str, held_on: [Str], jail: Str = "County") -> Span {
  Span {
    jail,
    from: stamp_of(from),
    to: if to.is_empty() { none } else { stamp_of(to) },
    held_on: held_on.map(number => "{number}"),
  }
}

pub fn period(from: Str, to: Str, reason: Str) -> Period {
  Period { from: date(from), to: date(to), reason }
}

pub fn sentenced(number: Str, days: Size, follows: [Str] = []) -> Case {
  Case {
    number,
    sentence: Sentence { term: Term { days }, consecutive_to: follows.map(other => "{other}") },
  }
}

// The hearing is on 2026-06-01.
pub fn docket_of(cases: [Case], custody: [Span], rules: Rules = Rules {}) -> Docket {
  Docket { defendant: "Pat Doe", hearing: date("2026-06-01"), rules, cases, custody }
}
