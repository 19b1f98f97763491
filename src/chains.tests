import ./samples { count_of, sentenced }

// Each pair of rivals, by their numbers.
fn rivals(cases: [Case], rule: SharedCredit = :each_concurrent) -> List<Text> {
  var pairs = List<Text>()
  for a, row in rival_table(cases, rule) {
    for b in a..cases.size {
      if row[b] { pairs.push("{cases[a].number}{cases[b].number}") }
    }
  }

  pairs
}

test "the two ends of a chain are rivals too" {
  cases = [sentenced("A", 1), sentenced("B", 1, ["A"]), sentenced("C", 1, ["B"]), sentenced("D", 1)]
  expect rivals(cases) == ["AB", "AC", "BC"]
}

test "two sentences that follow the same one run together" {
  cases = [sentenced("A", 1), sentenced("B", 1, ["A"]), sentenced("C", 1, ["A"])]
  expect rivals(cases) == ["AB", "AC"]
  expect rivals(cases, :one_case) == ["AB", "AC", "BC"]
}

test "one sentence can follow several that run together" {
  cases = [sentenced("A", 1), sentenced("B", 1), sentenced("C", 1, ["A", "B"])]
  expect rivals(cases) == ["AC", "BC"]
}

test "under one_case, the counts of one case are rivals only of other cases" {
  cases = [count_of("X", sentenced("A", 1)), sentenced("B", 1), count_of("X", sentenced("C", 1))]
  expect rivals(cases, :one_case) == ["AB", "BC"]
}

test "counts along a chain are rivals, even if it passes through another case" {
  cases = [
    count_of("X", sentenced("A", 1)),
    sentenced("B", 1, ["A"]),
    count_of("X", sentenced("C", 1, ["B"])),
  ]
  expect rivals(cases, each(SharedCredit.all)) == ["AB", "AC", "BC"]
}

test "an entry's number names its case only if it has no count_of" {
  second = count_of("A", sentenced("B", 1))
  expect rivals([sentenced("A", 1), second], :one_case) == []
  expect rivals([count_of("A", sentenced("A", 1)), second], :one_case) == []
  expect rivals([count_of(each("X", "B"), sentenced("A", 1)), second], :one_case) == ["AB"]
}

test "a case's name has to match exactly" {
  cases = [count_of("X", sentenced("A", 1)), count_of(each("x", "X "), sentenced("B", 1))]
  expect rivals(cases, :one_case) == ["AB"]
}
