// Days, and the date ranges and weekdays that schedules and promises apply on.
import json { Json }
import sql { Row }
import time { Date }

// These are 0001-01-01 and 9999-12-31. Postgres has no year 0.
pub const first_date = -719_162
pub const last_date = 2_932_896

// A count of days since 1970-01-01.
pub type DayNumber = Int where first_date <= it <= last_date

// A date, which is written as 2027-03-01. The rules do their arithmetic on its number.
pub data Day { number: DayNumber }

pub Day is Shown {
  fn text(self) -> Text { Date.from_day_number(@number).text() }
}

pub Day is FromText {
  misfit = "must be a date such as 2027-03-01"

  fn read(text: Str) -> Day? {
    date = try Date.parse(text)
    Day { number: try DayNumber.of(date.day_number()) }
  }
}

pub type Weekday = mon | tue | wed | thu | fri | sat | sun
pub Weekday is Json
pub Weekday is Row

// 2027-03-01.
const a_monday = 20_878

// It's a whole number of weeks from that weekday in the week of `a_monday`.
spec fn falls_on(day: Int, weekday: Weekday) -> Bool { (day - a_monday - Int(weekday)) % 7 == 0 }

pub fn weekday_of(day: Int) -> Weekday {
  claim every weekday: Weekday { (result == weekday) == falls_on(day, weekday) }

  match day.floor_mod(7) {
    0 => :thu
    1 => :fri
    2 => :sat
    3 => :sun
    4 => :mon
    5 => :tue
    else => :wed
  }
}

pub type Weekdays = List<Weekday> where it.size <= 7

// The days from `first_day` to `last_day`, including both, that fall on one of `weekdays`.
pub data Calendar is Json, Row {
  first_day: Day,
  last_day: Day,
  weekdays: Weekdays = [:mon, :tue, :wed, :thu, :fri, :sat, :sun],
}

pub fn Calendar.covers(self, day: Int) -> Bool {
  claim result
    == (not (day < @first_day.number or day > @last_day.number)
      and any weekday in @weekdays { falls_on(day, weekday) })

  @first_day.number <= day <= @last_day.number and @weekdays.has(weekday_of(day))
}

// Returns the first day that both calendars cover. Two can share dates and a weekday and still have
// none, if that weekday doesn't fall on the dates that they share.
pub fn Calendar.first_shared_day(self, other: Calendar) -> Day? {
  claim if result is some(shared) { @covers(shared.number) and other.covers(shared.number) }
  claim every day: Int {
    if @covers(day) and other.covers(day) { result is some(shared) and shared.number <= day }
  }

  first = max(@first_day.number, other.first_day.number)
  last = min(@last_day.number, other.last_day.number)

  // The weekdays repeat, so the first week decides.
  prove every day: Int {
    if @covers(day) and other.covers(day) {
      @covers(first + (day - first) % 7) and other.covers(first + (day - first) % 7)
    }
  }

  for day in first..min(first + 7, last + 1) {
    if @covers(day) and other.covers(day) { return Day { number: day } }
  }

  none
}

pub fn Calendar.is_empty(self) -> Bool {
  claim result == every day: Int { not @covers(day) }

  @first_shared_day(self) is none
}

// Returns this calendar with one later day added, if a calendar can have just those days.
fn Calendar.extended_to(self, day: DayNumber) -> Calendar? {
  claim if result is some(longer) {
    every other: Int { longer.covers(other) == (@covers(other) or other == day) }
  }

  (first, last) = (@first_day.number, @last_day.number)
  if not (first <= last < day <= last + 7) { return none }

  var longer = Calendar { ..copy self, last_day: Day { number: day } }
  if not @weekdays.has(weekday_of(day)) {
    // The new weekday would bring in the same day of the week before.
    if day - 7 >= first { return none }
    longer.weekdays.push(weekday_of(day))
  }

  for skipped in last + 1..day {
    if longer.covers(skipped) { return none }
  }

  longer
}

// Returns calendars that together have just these days. If the days are in order, a weekly pattern
// takes one calendar for as long as it lasts.
pub fn covering(days: [DayNumber]) -> List<Calendar> {
  claim every calendar in result {
    every day: DayNumber {
      if calendar.covers(day) { days.has(day) }
    }
  }

  claim every day in days {
    any calendar in result { calendar.covers(day) }
  }

  var calendars = List<Calendar>()
  for day in days {
    if calendars.last()?.extended_to(day) is some(longer) {
      calendars[calendars.size - 1] = longer
    } else {
      only = Day { number: day }
      calendars.push(Calendar { first_day: only, last_day: only, weekdays: [weekday_of(day)] })
    }
  }

  calendars
}

// Returns whether both lists have the same days, however those are shared among their calendars.
pub fn have_same_days(these: [Calendar], those: [Calendar]) -> Bool {
  claim result == every day: DayNumber { has_day(these, day) == has_day(those, day) }

  these == those or days_in(these) == days_in(those)
}

pub spec fn has_day(calendars: [Calendar], day: Int) -> Bool {
  any calendar in calendars { calendar.covers(day) }
}

fn days_in(calendars: [Calendar]) -> Set<Int> {
  claim every day: Int { result.has(day) == has_day(calendars, day) }

  var days = Set<Int>()
  for calendar in calendars {
    for day in calendar.first_day.number..calendar.last_day.number + 1 {
      if calendar.covers(day) { days.add(day) }
    }
  }

  days
}
