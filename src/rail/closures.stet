// A stretch of line that's closed for work, and when.
import json { Json }
import ./calendars { Calendar, DayNumber }
import ./schedules { Time, minutes_per_day }

// It's in force from `from` until `until`, which count from each of its days as a stop's times do.
pub data Closure is Json {
  id: Int,
  stations: Set<Text>,
  from: Time,
  until: Time,
  calendar: Calendar,
}

// On one of its days, it ends after `start` and begins before `end`. Those are minutes since 1970.
pub spec fn Closure.is_during(self, start: Int, end: Int) -> Bool {
  any day: Int {
    @calendar.covers(day)
      and start < day * 1440 + @until.minutes
      and day * 1440 + @from.minutes < end
  }
}

// It has begun by that minute since 1970, and hasn't ended.
pub spec fn Closure.is_in_force_at(self, minute: Int) -> Bool {
  any day: Int {
    @calendar.covers(day) and day * 1440 + @from.minutes <= minute < day * 1440 + @until.minutes
  }
}

// Returns whether it's in force at some time between the two midnights of a date.
pub fn Closure.is_in_force_on(self, date: DayNumber) -> Bool {
  claim if @from.minutes < @until.minutes { result == @is_during(date * 1440, (date + 1) * 1440) }

  (@calendar.covers(date) and @from.minutes < minutes_per_day)
    or (@calendar.covers(date - 1) and @until.minutes > minutes_per_day)
}
