import time { Date }
import ./samples { in_march, march }

fn day(text: Str) -> Day { Day.read(text) else panic("that's a date") }

fn calendar(first: Str, last: Str, take weekdays: Weekdays) -> Calendar {
  Calendar { first_day: day(first), last_day: day(last), weekdays }
}

expect Day.read("0000-12-31") is none and Day.read("2027-02-29") is none
expect day("0001-01-01").text() == "0001-01-01" and day("9999-12-31").text() == "9999-12-31"
expect weekday_of(day("2027-03-01").number) == :mon and day("2027-03-01").number == a_monday

test "a day reads back, and has the weekday that its date has" (number: DayNumber) {
  expect Day.read(Day { number }.text()) == Day { number }
  expect Int(weekday_of(number)) + 1 == Date.from_day_number(number).weekday()
}

test "calendars share a day only if a shared weekday falls on their shared dates" {
  march = calendar("2027-03-01", "2027-03-31", [:mon, :sat])
  expect march.first_shared_day(calendar("2027-03-30", "2027-04-30", [:mon, :sat])) is none
  expect march.first_shared_day(calendar("2027-03-01", "2027-03-31", [:sun])) is none
  expect march.first_shared_day(calendar("2027-03-23", "9999-12-31", [:mon])) == day("2027-03-29")
  expect march.first_shared_day(calendar("2027-02-01", "2027-03-01", [:mon])) == day("2027-03-01")
}

expect calendar("2027-03-02", "2027-03-01", [:mon, :tue]).is_empty()
expect calendar("2027-03-02", "2027-03-07", [:mon]).is_empty()
expect not calendar("2027-03-02", "2027-03-08", [:mon]).is_empty()

test "a weekly pattern takes one calendar, and a gap in it another" {
  weekends = [7, 13, 14, 20, 21, 27, 28].map(day => DayNumber(march(day)))
  expect covering(weekends) == [in_march(7, 28, [:sun, :sat])]
  expect covering(weekends[..3] + weekends[4..])
    == [in_march(7, 14, [:sun, :sat]), in_march(21, 28, [:sun, :sat])]
}

test "each day that's grouped is in one calendar, and no other day is in any" (chosen: List<Bool>) {
  var days = List<DayNumber>()
  for at, is_chosen in chosen {
    if is_chosen { days.push(march(at)) }
  }

  calendars = covering(days)
  for at in -7..chosen.size + 7 {
    expect calendars.count(calendar => calendar.covers(march(at)))
      == if chosen.get(at) == true { 1 } else { 0 }
  }
}
