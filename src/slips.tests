import ./samples { docket_of, period, sentenced, stay }

fn flagged(entered: Docket) -> List<Text> {
  unexplained_gaps(entered).map(gap => "{gap.from} {gap.to}")
}

fn with_stays(spans: [docket.Span]) -> Docket { docket_of([sentenced("A", 1)], spans) }

test "a single missing date is a gap, but a booking on the next date leaves none" {
  first = stay("2026-05-01", "2026-05-10", ["A"])
  expect flagged(with_stays([stay("2026-05-12", "", ["A"]), first])) == ["2026-05-11 2026-05-11"]
  expect flagged(with_stays([stay("2026-05-11", "", ["A"]), first])) == []
}

test "a short stay inside a long one leaves no gap" {
  spans = [stay("2026-05-01", "", ["A"]), stay("2026-05-03", "2026-05-04", ["A"])]
  expect flagged(with_stays(spans)) == []
}

test "what an explanation leaves over is still flagged, up to the day before the hearing" {
  var entered = with_stays([stay("2026-05-01", "2026-05-10", ["A"])])
  expect flagged(entered) == ["2026-05-11 2026-05-31"]
  entered.explained_gaps.push(period("2026-05-13", "2026-05-20", "bond"))
  expect flagged(entered) == ["2026-05-11 2026-05-12", "2026-05-21 2026-05-31"]
  entered.excluded.push(period("2026-05-21", "2026-07-01", "in prison"))
  expect flagged(entered) == ["2026-05-11 2026-05-12"]
}

expect flagged(with_stays([])) == []

// Each bond is given by its first and last dates.
fn overlapping(spans: [Span], bonds: [(Str, Str)]) -> List<Text> {
  var entered = with_stays(spans)
  for (from, to) in bonds { entered.explained_gaps.push(period(from, to, "bond")) }
  overlaps(entered).map(overlap => "{overlap.from} {overlap.to}")
}

test "a gap may begin on a release date and end on a booking date, but not a day beyond" {
  spans = [stay("2026-05-01", "2026-05-10", ["A"]), stay("2026-05-20", "", ["A"])]
  expect overlapping(spans, [("2026-05-10", "2026-05-20")]) == []
  expect overlapping(spans, [("2026-05-09", "2026-05-21")])
    == ["2026-05-09 2026-05-10", "2026-05-20 2026-05-21"]
}

test "a stay of one date overlaps a gap unless it's at one end of it" {
  spans = [stay("2026-05-10", "2026-05-10", ["A"])]
  expect overlapping(spans, [("2026-05-09", "2026-05-10"), ("2026-05-10", "2026-05-11")]) == []
  expect overlapping(spans, [("2026-05-09", "2026-05-11")]) == ["2026-05-10 2026-05-10"]
}

test "another stay or gap can make the date of bonding out an overlap" {
  first = stay("2026-05-01", "2026-05-10", ["A"])
  bond = ("2026-05-10", "2026-05-11")
  expect overlapping([first, stay("2026-05-10", "", ["A"])], [bond]) == ["2026-05-10 2026-05-11"]
  expect overlapping([first], [bond, ("2026-05-09", "2026-05-10")]) == ["2026-05-09 2026-05-10"]
}

test "an open stay covers the hearing date, which isn't a release, and no later one" {
  spans = [stay("2026-05-01", "", ["A"])]
  expect overlapping(spans, [("2026-06-01", "9999-12-31")]) == ["2026-06-01 2026-06-01"]
  expect overlapping(spans, [("2026-06-02", "9999-12-31")]) == []
}

expect overlapping([], [("2026-05-01", "2026-06-01")]) == []
