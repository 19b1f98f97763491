import ./samples { sentenced }

// Each pair of rivals, by their numbers.
fn rivals(cases: [Case], rule: SharedCredit = :each_concurrent) -> List<Text> {
  var pairs = List<Text>()
  for a, row in rival_table(cases, rule) {
    for b in a..cases.size {
      if row[b] { pairs.push("{cases[a].number}{cases[b].number}") }
    }
  }

  pairs
}

test "the two ends of a chain are rivals too" {
  cases = [sentenced("A", 1), sentenced("B", 1, ["A"]), sentenced("C", 1, ["B"]), sentenced("D", 1)]
  expect rivals(cases) == ["AB", "AC", "BC"]
}

test "two sentences that follow the same one run together" {
  cases = [sentenced("A", 1), sentenced("B", 1, ["A"]), sentenced("C", 1, ["A"])]
  expect rivals(cases) == ["AB", "AC"]
  expect rivals(cases, :one_case) == ["AB", "AC", "BC"]
}

test "one sentence can follow several that run together" {
  cases = [sentenced("A", 1), sentenced("B", 1), sentenced("C", 1, ["A", "B"])]
  expect rivals(cases) == ["AC", "BC"]
}
