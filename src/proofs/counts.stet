// What `count_of` gives the counts of one case, and what holds without it.
part of worksheet

// A count never loses a day to another count of its case, unless one follows the other.
pub proof fn counts_share_their_days(entered: Docket, a: Size, b: Size) {
  require a < entered.cases.size, b < entered.cases.size
  require chains.are_counts_of_one_case(entered.cases[a], entered.cases[b])
  claim if prepare(entered) returns sheet {
    every day in sheet.days {
      if lost_to(day, a) == b { share_a_chain(entered, a, b) }
    }
  }

  // Under `one_case`, only a chain can keep a count from a date that another count has.
  claim if entered.rules.shared_credit is :one_case and prepare(entered) returns sheet {
    every day in sheet.days {
      if day.outcomes.get(b) is some(:credited | :carried_from(_))
          and lost_to(day, a) is some(other) {
        share_a_chain(entered, a, other)
      }
    }
  }
}

// With no `count_of`, every entry is a separate case, so `one_case` gives a day to just one.
pub proof fn entries_are_separate_without_count_of(entered: Docket, a: Size, b: Size) {
  require a < entered.cases.size, b < entered.cases.size, a != b
  require every case in entered.cases { case.count_of is none }
  claim if entered.is_consistent() {
    not chains.are_counts_of_one_case(entered.cases[a], entered.cases[b])
  }

  claim if entered.rules.shared_credit is :one_case and prepare(entered) returns sheet {
    every day in sheet.days {
      not (day.outcomes.get(a) is some(:credited | :carried_from(_))
        and day.outcomes.get(b) is some(:credited | :carried_from(_)))
    }
  }
}

// The case that this one's own or offered day was counted toward instead.
spec fn lost_to(day: DayLine, at: Int) -> Size? {
  match day.outcomes.get(at) {
    some(:not_credited(:credited_to(other))) => other
    some(:not_carried(NotCarried { reason: :credited_to(other), .. })) => other
    else => none
  }
}

spec fn share_a_chain(entered: Docket, a: Int, b: Int) -> Bool {
  follows(entered.cases, a, b) or follows(entered.cases, b, a)
}
