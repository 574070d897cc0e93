import time
import tzdata

fn at(text: Str) -> Moment { time.parse(text) else panic("the test's time is valid") }

test "a day runs from midnight to midnight at the office, even when the clocks change" {
  berlin = tzdata.load("Europe/Berlin") else panic("the zone exists")
  short_day = (at("2027-03-27T23:00:00Z"), at("2027-03-28T22:00:00Z"))
  expect day_around(at("2027-03-27T23:00:00Z"), berlin) == short_day
  expect day_around(at("2027-03-28T21:59:59.999Z"), berlin) == short_day
  expect day_around(at("2027-10-31T12:00:00Z"), berlin)
    == (at("2027-10-30T22:00:00Z"), at("2027-10-31T23:00:00Z"))
}
