fn in_utc(typed: Str, now: Str = "2027-03-03T09:00:00Z") -> Text {
  shown = LocalTime.read(typed) else panic("not a date and a time")
  "{moment_to_come(shown, time.parse(now) else panic("not a moment"), "up")}"
}

test "a time is read by the UK's clocks, in winter and in summer" {
  expect in_utc("2027-03-22T09:00") == "2027-03-22T09:00:00.000Z"
  expect in_utc("2027-04-03T18:00") == "2027-04-03T17:00:00.000Z"
  expect in_utc("2090-07-01T00:00") == "2090-06-30T23:00:00.000Z"
  expect in_utc("9999-12-31T23:59") == "9999-12-31T23:59:00.000Z"
}

test "a time that the clocks skip is refused" {
  expect in_utc("2027-03-28T00:59") == "2027-03-28T00:59:00.000Z"
  expect in_utc("2027-03-28T{each("01:00", "01:30", "01:59")}") fails e
    and e.message == "The clocks go forward that night, and skip that time."
  expect in_utc("2027-03-28T02:00") == "2027-03-28T01:00:00.000Z"
}

test "a time that the clocks repeat means the first, even once that has passed" {
  expect in_utc("2027-10-31T01:30") == "2027-10-31T00:30:00.000Z"
  expect in_utc("2027-10-31T02:00") == "2027-10-31T02:00:00.000Z"
  expect in_utc("2027-10-31T01:30", now: "2027-10-31T01:10:00Z") fails e
    and e.message == "That time has already passed."
}

test "a time has to be a whole minute, in the future" {
  expect in_utc("2027-03-03T09:01") == "2027-03-03T09:01:00.000Z"
  expect in_utc(each("2027-03-03T09:00", "2027-03-02T09:00", "0000-01-01T00:00")) fails e
    and e.message == "That time has already passed."
  expect in_utc(each("2027-03-22T09:00:30", "2027-03-22T09:00:00.001")) fails e
    and e.message == "Enter a date and a time, without seconds."
}
