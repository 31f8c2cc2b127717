test "a call on the edge of a week is in the later one, and one in the future is in the last" {
  now = Moment.epoch() + 24h * 365
  expect week_of(now + 24h * 30, now) == 7 and week_of(now - 168h * 8 - 1ms, now) is none
  age = each(1..8)
  expect week_of(now - 168h * age, now) == 8 - age
  expect week_of(now - 168h * age - 1ms, now) == 7 - age
}
