const example: [u8] = embed "examples/rivera.json"
const example_worksheet: Str = embed "examples/rivera.txt"

expect text(Docket.read(example)) == example_worksheet

test "a mistyped year is refused by both calls" {
  mistyped = Docket.read(example.replace("2026-05-04", "0026-05-04"))
  expect prepare(mistyped) fails :booked_too_long_ago(3)
  expect text(mistyped) fails :booked_too_long_ago(3)
}
