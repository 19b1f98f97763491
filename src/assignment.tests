const letters = "ABCDE"

// Each day, and each group of rivals, is written as the letters of its cases.
fn limits_of(terms: [Size], rivals: [Str], days: [Str]) -> Limits {
  Limits {
    terms,
    is_eligible: days.map(day => List.filled_by(terms.size, case => day.has(letters[case]))),
    is_rival: List.filled_by(terms.size, a => List.filled_by(terms.size, b => {
      a != b and rivals.any(group => group.has(letters[a]) and group.has(letters[b]))
    })),
  }
}

fn assigned(
  terms: [Size],
  rivals: [Str],
  days: [Str],
  order: CreditOrder = :first_to_last,
) -> List<Text> {
  credits = assign(limits_of(terms, rivals, days), order)
  credits.holders.map(cases => cases.sorted().map(case => "{Char(letters[case])}").join(""))
}

test "concurrent sentences each get a shared day, up to their terms" {
  expect assigned([1, 5], [], ["AB", "AB", "A"]) == ["AB", "B", ""]
}

test "days that the first sentence can't use carry over to the next" {
  expect assigned([2, 5], ["AB"], ["AB", "AB", "AB"]) == ["A", "A", "B"]
  expect assigned([2, 5], ["AB"], ["AB", "AB", "AB", "A"]) == ["A", "B", "B", "A"]
}

test "a sentence beside a chain shares with all of it" {
  expect assigned([1, 1, 5], ["AB"], ["ABC", "ABC"]) == ["AC", "BC"]
}

test "a sentence moves to a day of its own, so that the next can have the shared one" {
  expect assigned([1, 5], ["AB"], ["AB", "A"]) == ["B", "A"]
}

test "a trade can pass through several sentences" {
  expect assigned([1, 1, 1], ["ABC"], ["AC", "AB", "B"]) == ["C", "A", "B"]
}

test "concurrent sentences move together" {
  expect assigned([1, 1, 1], ["AC", "BC"], ["ABC", "AB"]) == ["C", "AB"]
}

test "a sentence moves so that the two that follow it can share a day" {
  expect assigned([1, 1, 1], ["AB", "AC"], ["ABC", "AB"]) == ["BC", "A"]
}

test "nobody moves if that wins nothing" {
  expect assigned([1, 1, 1], ["AC", "BC"], ["ABC", "A"]) == ["AB", ""]
}

test "a day that a trade frees goes to the case that's ahead in the court's order" {
  // Moving E frees the first day for C, though B and A would take it too.
  expect assigned([3, 1, 1, 3, 2], ["ACE", "BCE", "DE"], ["ABCDE", "CE", "DE"], :last_to_first)
    == ["CD", "E", "E"]

  // D and E both want the second day.
  expect assigned([2, 1, 1, 2, 1], ["ADE", "BCDE"], ["BD", "ADE", "ACD", "ABC"])
    == ["D", "D", "AC", "AB"]
}

type SmallTerm = Size where it <= 4

// Tries every way to share out the days, and returns the totals that most favor earlier cases.
fn best_totals(limits: Limits) -> List<Size> {
  cases = List.filled_by(limits.terms.size, case => case)
  var reachable = Set.of([List.filled(cases.size, Size(0))])
  for is_eligible in limits.is_eligible {
    before = reachable.keys()
    for mask in 0..1 << cases.size {
      takers = cases.filter(case => ((mask >> case) & 1) == 1)
      if takers.any(a => not is_eligible[a] or takers.any(b => limits.is_rival[a][b])) { continue }
      for totals in before {
        after = cases.map(case => Size(totals[case] + ((mask >> case) & 1)))
        if cases.all(case => after[case] <= limits.terms[case]) { reachable.add(after) }
      }
    }
  }

  reachable.keys().sorted().last() else panic("crediting nothing is always possible")
}

test "along a single chain, no other assignment does better" (
  terms: [SmallTerm; 4],
  days: [[Bool; 4]; 8],
) {
  limits = Limits { ..limits_of(terms, ["ABCD"], []), is_eligible: days.map(day => copy day[..]) }
  expect assign(limits, :first_to_last).totals == best_totals(limits)
}
