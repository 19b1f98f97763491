// Lemmas for the claims about the length of a term.
part of schedule

proof fn full_wait_is_latest_end(entered: Docket, slots: [Slot], above: Int) {
  require 0 <= above <= slots.size < entered.cases.size
  require every done, slot in slots {
    slot.wait == full_wait(entered, done, done) and is_length_of(slot.days, entered, done)
  }

  spec wait = full_wait(entered, slots.size, above)
  claim every link in 0..above {
    if is_consecutive(entered.cases[slots.size], entered.cases[link]) {
      slots[link].wait + slots[link].days <= wait
    }
  }

  claim wait == 0 or any link in 0..above {
    is_consecutive(entered.cases[slots.size], entered.cases[link])
      and slots[link].wait + slots[link].days == wait
  }

  if above > 0 { full_wait_is_latest_end(entered, slots, above - 1) }
}

proof fn months_are_plausible(begins: Date, years: Int, months: Int) {
  require years >= 0 and months >= 0
  decreases years + months
  claim if months_after(begins, years * 12 + months) is some(day) {
    365 * years + 28 * months <= day - time.epoch_day(begins) <= 366 * years + 31 * months
  }

  if months > 0 {
    months_are_plausible(begins, years, months - 1)
    one_more_month(begins, years * 12 + months - 1)
  } else if years > 0 {
    months_are_plausible(begins, years - 1, 0)
    one_more_year(begins, years - 1)
  }
}

proof fn one_more_month(begins: Date, count: Int) {
  require count >= 0
  claim if months_after(begins, count + 1) is some(later) {
    months_after(begins, count) is some(day) and 28 <= later - day <= 31
  } by {
    time.year_length(begins.year + (begins.month - 1 + count) / 12)
  }
}

proof fn one_more_year(begins: Date, years: Int) {
  require years >= 0
  claim if months_after(begins, years * 12 + 12) is some(later) {
    months_after(begins, years * 12) is some(day) and 365 <= later - day <= 366
  } by {
    time.year_length(begins.year + years)
  }
}

// A term's length doesn't depend on what the docket says about carrying.
pub proof fn same_length(a: Docket, b: Docket, at: Int, days_in_a: Int, days_in_b: Int) {
  require chains.has_same_sentences(a.cases, b.cases)
  require a.hearing == b.hearing, a.rules.credit_hearing_day == b.rules.credit_hearing_day
  require is_length_of(days_in_a, a, at), is_length_of(days_in_b, b, at)
  claim days_in_a == days_in_b

  same_full_wait(a, b, at, at)
}

proof fn same_full_wait(a: Docket, b: Docket, at: Int, above: Int) {
  require chains.has_same_sentences(a.cases, b.cases), first_day(a) == first_day(b)
  decreases above
  claim full_wait(a, at, above) == full_wait(b, at, above)

  if 0 < above <= at < a.cases.size {
    same_full_wait(a, b, at, above - 1)
    same_full_wait(a, b, above - 1, above - 1)
  }
}

// If no sentence has more days left, none waits longer.
pub proof fn waits_no_longer(fewer: [Slot], more: [Slot], a: [Case], b: [Case], at: Int) {
  require chains.has_same_sentences(a, b), fewer.size == a.size, more.size == a.size
  require 0 <= at < a.size
  require every case in 0..a.size {
    is_in_turn(fewer, a, case) and is_in_turn(more, b, case) and fewer[case].days <= more[case].days
  }

  decreases at
  claim fewer[at].wait <= more[at].wait

  prove every link in 0..at {
    fewer[link].wait <= more[link].wait
      and is_consecutive(a[at], a[link]) == is_consecutive(b[at], b[link])
  } by {
    waits_no_longer(fewer, more, a, b, link)
  }
}
