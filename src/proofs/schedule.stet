// Lemmas for the claims about the length of a term.
part of schedule

proof fn full_wait_is_latest_end(entered: Docket, slots: [Slot], above: Int) {
  require 0 <= above <= slots.size < entered.cases.size
  require every done, slot in slots {
    slot.wait == full_wait(entered, done, done) and is_length_of(slot.days, entered, done)
  }

  spec wait = full_wait(entered, slots.size, above)
  claim every link in 0..above {
    if is_consecutive(entered.cases[slots.size], entered.cases[link]) {
      slots[link].wait + slots[link].days <= wait
    }
  }

  claim wait == 0 or any link in 0..above {
    is_consecutive(entered.cases[slots.size], entered.cases[link])
      and slots[link].wait + slots[link].days == wait
  }

  if above > 0 { full_wait_is_latest_end(entered, slots, above - 1) }
}

proof fn months_are_plausible(begins: Date, years: Int, months: Int) {
  require years >= 0 and months >= 0
  decreases years + months
  claim if months_after(begins, years * 12 + months) is some(day) {
    365 * years + 28 * months <= day - time.epoch_day(begins) <= 366 * years + 31 * months
  }

  if months > 0 {
    months_are_plausible(begins, years, months - 1)
    one_more_month(begins, years * 12 + months - 1)
  } else if years > 0 {
    months_are_plausible(begins, years - 1, 0)
    one_more_year(begins, years - 1)
  }
}

proof fn one_more_month(begins: Date, count: Int) {
  require count >= 0
  claim if months_after(begins, count + 1) is some(later) {
    months_after(begins, count) is some(day) and 28 <= later - day <= 31
  } by {
    time.year_length(begins.year + (begins.month - 1 + count) / 12)
  }
}

proof fn one_more_year(begins: Date, years: Int) {
  require years >= 0
  claim if months_after(begins, years * 12 + 12) is some(later) {
    months_after(begins, years * 12) is some(day) and 365 <= later - day <= 366
  } by {
    time.year_length(begins.year + years)
  }
}
