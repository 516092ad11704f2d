fn day(text: Str) -> Date { Date.parse(text) else panic("that isn't a date") }

pub fn dates(starts: Str, ends: Str) -> Dates { Dates { starts: day(starts), ends: day(ends) } }

test "the first sprint starts next Monday, whichever day it's planned on" {
  expect first_dates(day(each("2027-03-01", "2027-03-07"))) == dates("2027-03-08", "2027-03-19")
}

test "a sprint's first and last days both count" {
  fortnight = dates("2027-03-08", "2027-03-19")
  expect fortnight.day_count() == 12 and fortnight.weekday_count() == 10
  expect dates("2027-03-06", "2027-03-06").weekday_count() == 0
}

test "a sprint isn't over while it's still its last day anywhere" {
  fortnight = dates("2027-03-08", "2027-03-19")
  expect not fortnight.are_over(day("2027-03-20").start_of_day() + 11h)
  expect fortnight.are_over(day("2027-03-20").start_of_day() + 12h)
}

test "the following sprint keeps the length and the weekday, and doesn't overlap" {
  expect dates("2027-03-08", "2027-03-19").following() == dates("2027-03-22", "2027-04-02")
  expect dates("2027-03-03", "2027-03-09").following() == dates("2027-03-10", "2027-03-16")
}
