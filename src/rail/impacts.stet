// The days on which an alteration breaks a connection.
//
// A promise may last for thousands of years, so this doesn't try each day. It cuts the promise into
// stretches in which no schedule begins or ends, and judges each stretch by its first week.
import ./calendars { Calendar, Day, DayNumber, Weekday, weekday_of }
import ./connections { Breach, Connection }
import ./trains { Train }

// A connection's two trains, before an alteration and after it.
pub data Case {
  connection: read Connection,
  old_feeder: read Train,
  old_onward: read Train,
  new_feeder: read Train,
  new_onward: read Train,
}

// `was_kept` is false if the connection was broken already, but in another way. That's worth
// reporting, since before a new season is published its trains don't run at all.
pub data Harm { breach: Breach, was_kept: Bool }

// `calendar` has operating days of the feeder.
pub data Impact { calendar: Calendar, harm: Harm }

fn Case.harm_on(self, day: Int) -> Harm? {
  if not @connection.promise.calendar.covers(day) { return none }
  breach = try @connection.breach_on(@new_feeder, @new_onward, day)
  was = @connection.breach_on(@old_feeder, @old_onward, day)
  if was == breach { none } else { Harm { breach, was_kept: was is none } }
}

pub fn Case.impacts(self) -> List<Impact> {
  var impacts = List<Impact>(), first: Int = @connection.promise.calendar.first_day.number
  while first <= @connection.promise.calendar.last_day.number {
    last = @end_of_stretch(first)
    impacts.append(@impacts_in_stretch(first, last))
    first = last + 1
  }

  impacts
}

fn Case.end_of_stretch(self, first: DayNumber) -> DayNumber {
  offset = @connection.promise.onward_day_offset
  var last: Int = @connection.promise.calendar.last_day.number
  last = steady_until(@old_feeder, first, last)
  last = steady_until(@new_feeder, first, last)
  last = steady_until(@old_onward, first + offset, last + offset) - offset
  steady_until(@new_onward, first + offset, last + offset) - offset
}

// Returns the last day, up to `limit`, before one of the train's schedules begins or has ended.
fn steady_until(train: Train, first: Int, limit: Int) -> Int {
  var last = limit
  for schedule in train.schedules {
    (begins, ends) = (schedule.calendar.first_day.number, schedule.calendar.last_day.number)
    if begins > first { last = min(last, begins - 1) }
    if ends >= first { last = min(last, ends) }
  }

  last
}

fn Case.impacts_in_stretch(self, first: DayNumber, last: DayNumber) -> List<Impact> {
  var impacts = List<Impact>()
  for day in first..min(first + 7, last + 1) {
    harm = @harm_on(day) else continue
    if impacts.find_where(impact => impact.harm == harm) is some(at) {
      impacts[at].calendar.weekdays.push(weekday_of(day))
    } else {
      calendar = Calendar {
        first_day: Day { number: first },
        last_day: Day { number: last },
        weekdays: [weekday_of(day)],
      }

      impacts.push(Impact { calendar, harm })
    }
  }

  impacts
}
