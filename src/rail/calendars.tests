import time { Date }

fn day(text: Str) -> Day { Day.read(text) else panic("that's a date") }

fn calendar(first: Str, last: Str, take weekdays: Weekdays) -> Calendar {
  Calendar { first_day: day(first), last_day: day(last), weekdays }
}

expect Day.read("0000-12-31") is none and Day.read("2027-02-29") is none
expect day("0001-01-01").text() == "0001-01-01" and day("9999-12-31").text() == "9999-12-31"
expect weekday_of(day("2027-03-01").number) == :mon and day("2027-03-01").number == a_monday

test "a day reads back, and has the weekday that its date has" (number: DayNumber) {
  expect Day.read(Day { number }.text()) == Day { number }
  expect Int(weekday_of(number)) + 1 == Date.from_day_number(number).weekday()
}

test "calendars share a day only if a shared weekday falls on their shared dates" {
  march = calendar("2027-03-01", "2027-03-31", [:mon, :sat])
  expect march.first_shared_day(calendar("2027-03-30", "2027-04-30", [:mon, :sat])) is none
  expect march.first_shared_day(calendar("2027-03-01", "2027-03-31", [:sun])) is none
  expect march.first_shared_day(calendar("2027-03-23", "9999-12-31", [:mon])) == day("2027-03-29")
  expect march.first_shared_day(calendar("2027-02-01", "2027-03-01", [:mon])) == day("2027-03-01")
}

expect calendar("2027-03-02", "2027-03-01", [:mon, :tue]).is_empty()
expect calendar("2027-03-02", "2027-03-07", [:mon]).is_empty()
expect not calendar("2027-03-02", "2027-03-08", [:mon]).is_empty()
