test "a stamp reads back as it was written" (written: Stamp) {
  expect Stamp.read("{written}") == written
}

test "the time follows a space or a T" {
  expect Stamp.read(each("2026-03-01 14:30", "2026-03-01T14:30"))?.minute == 870
}

test "a date or a time that doesn't exist or isn't whole is refused" {
  expect Stamp.read(each("", "2026-02-29", "3/1/2026")) is none
  expect Stamp.read("2026-03-01 " + each("", "24:00", "9:30", "09:30:15", "09:30Z")) is none
}
