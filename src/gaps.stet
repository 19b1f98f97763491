// Finds the dates that nothing in the docket accounts for, where a booking may be missing, and
// those that it has both in and out of custody, where a release may be.
import time { Date }
import ./custody { is_in_calendar, touches }
import ./docket { Docket, Period, Span }

// A run of dates that's flagged as unexplained, as an overlap or as spare. Both ends are included.
pub data Gap { from: Date, to: Date }

pub spec fn is_flagged(gaps: [Gap], date: Date) -> Bool {
  any gap in gaps { gap.from <= date <= gap.to }
}

// The hearing accounts for its own date.
pub spec fn needs_flag(entered: Docket, date: Date) -> Bool {
  is_in_calendar(entered, date)
    and date != entered.hearing
    and (every span in entered.custody { not touches(span, date) })
    and (every period in entered.explained_gaps { date < period.from or period.to < date })
    and (every period in entered.excluded { date < period.from or period.to < date })
}

// A stay and an explained gap both cover the date, and it isn't one on which the defendant left
// that stay for that gap, or came back from that gap to that stay.
pub spec fn is_overlap(entered: Docket, date: Date) -> Bool {
  any span in entered.custody {
    any period in entered.explained_gaps {
      span.from.date <= date <= (span.to?.date else entered.hearing)
        and period.from <= date <= period.to
        and not (span.to?.date == date and period.from == date)
        and not (span.from.date == date and period.to == date)
    }
  }
}

// The gaps are in order, and no two overlap or meet. So each is flagged once, at its full length.
pub spec fn are_apart(gaps: [Gap]) -> Bool {
  (every gap in gaps { gap.from <= gap.to })
    and every at in 1..gaps.size { time.days_between(gaps[at - 1].to, gaps[at].from) > 1 }
}

pub fn unexplained(entered: Docket) -> List<Gap> {
  claim every date: Date { is_flagged(result, date) == needs_flag(entered, date) }
  claim are_apart(result)

  join(custody.dates_to_hearing(entered).filter(date => not is_accounted_for(date, entered)))
}

fn is_accounted_for(date: Date, entered: Docket) -> Bool {
  date == entered.hearing
    or entered.custody.any(span => custody.includes(span, date))
    or entered.explained_gaps.any(period => period.from <= date <= period.to)
    or entered.excluded.any(period => period.from <= date <= period.to)
}

pub fn overlaps(entered: Docket) -> List<Gap> {
  proved require entered.is_consistent()
  claim every date: Date { is_flagged(result, date) == is_overlap(entered, date) }
  claim are_apart(result)

  join(custody.dates_to_hearing(entered).filter(date => is_held_while_out(date, entered)))
}

fn is_held_while_out(date: Date, entered: Docket) -> Bool {
  // This saves trying every pair of a gap and a stay on a date out of custody.
  if not entered.custody.any(span => custody.includes(span, date)) { return false }

  entered.explained_gaps.any(period => {
    period.from <= date <= period.to and entered.custody.any(span => {
      custody.includes(span, date) and not is_leaving_or_returning(date, span, period)
    })
  })
}

// The date of bonding out, or of coming back, rightly belongs to both the stay and the gap.
fn is_leaving_or_returning(date: Date, span: Span, period: Period) -> Bool {
  (date == period.from and date == span.to?.date) or (date == period.to and date == span.from.date)
}

// Makes one gap of each run of neighboring dates.
pub fn join(dates: [Date]) -> List<Gap> {
  proved require every at in 1..dates.size { dates[at - 1] < dates[at] }
  claim are_apart(result)
  claim every date: Date { is_flagged(result, date) == dates.has(date) }

  var gaps = List<Gap>()
  for at, next in dates {
    invariant are_apart(gaps)
    invariant if gaps.last() is some(gap) { at > 0 and gap.to == dates[at - 1] }
    invariant every date: Date { is_flagged(gaps, date) == dates[..at].has(date) }

    if gaps.last() is some(gap) and time.days_between(gap.to, next) == 1 {
      gaps[gaps.size - 1].to = next
    } else {
      gaps.push(Gap { from: next, to: next })
    }
  }

  gaps
}
