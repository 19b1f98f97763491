const letters = "ABCD"

// Each day, and each group of rivals, is written as the letters of its cases.
fn limits_of(terms: [Size], rivals: [Str], days: [Str]) -> Limits {
  Limits {
    terms,
    is_eligible: days.map(day => List.filled_by(terms.size, case => day.has(letters[case]))),
    is_rival: List.filled_by(terms.size, a => List.filled_by(terms.size, b => {
      a != b and rivals.any(group => group.has(letters[a]) and group.has(letters[b]))
    })),
  }
}

fn assigned(terms: [Size], rivals: [Str], days: [Str]) -> List<Text> {
  credits = assign(limits_of(terms, rivals, days))
  credits.holders.map(cases => cases.sorted().map(case => "{Char(letters[case])}").join(""))
}

test "concurrent sentences each get a shared day, up to their terms" {
  expect assigned([1, 5], [], ["AB", "AB", "A"]) == ["AB", "B", ""]
}

test "days that the first sentence can't use carry over to the next" {
  expect assigned([2, 5], ["AB"], ["AB", "AB", "AB", "A"]) == ["A", "A", "B", ""]
}

test "a sentence beside a chain shares with all of it" {
  expect assigned([1, 1, 5], ["AB"], ["ABC", "ABC"]) == ["AC", "BC"]
}
