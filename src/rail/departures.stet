// When a train leaves a station.
import ./calendars { DayNumber }
import ./schedules { Stop, Time, is_journey, minutes_per_day }
import ./trains { Train }

// `position` is the stop's place in the schedule, and `onward` has the stops after it.
pub data Departure {
  operating_day: Int,
  time: Time,
  schedule_id: Int,
  is_bus: Bool,
  position: Size,
  onward: List<Stop>,
}

// Returns the date on which it happens, which after midnight isn't its operating day.
pub fn Departure.date(self) -> Int {
  claim result * 1440 <= @operating_day * 1440 + @time.minutes < (result + 1) * 1440

  @operating_day + @time.minutes / minutes_per_day
}

pub fn Departure.destination(self) -> Str {
  last = @onward.last() else panic("a journey's last stop has no departure")
  last.station
}

// The schedule that applies on that operating day has this departure from the station.
spec fn departs(train: Train, station: Str, operating_day: Int, position: Int, time: Time) -> Bool {
  train.schedule_on(operating_day) is some(schedule)
    and schedule.stops.get(position) is some(stop)
    and stop.station == station
    and stop.departure == some(time)
}

// Returns the departures of one run, on whichever date. A train on a loop may have several.
pub fn of_run(train: Train, station: Str, operating_day: Int) -> List<Departure> {
  claim every found in result {
    found.operating_day == operating_day
      and departs(train, station, operating_day, found.position, found.time)
  }

  // Each has the rest of its schedule, which on a journey that can be made includes a destination.
  claim every found in result {
    train.schedule_on(operating_day) is some(schedule)
      and found.schedule_id == schedule.id
      and found.is_bus == schedule.is_bus
      and found.onward == schedule.stops[found.position + 1..]
      and (not found.onward.is_empty() or not is_journey(schedule.stops))
  }

  claim every position: Int, time: Time {
    if departs(train, station, operating_day, position, time) {
      any found in result { found.position == position and found.time == time }
    }
  }

  schedule = train.schedule_on(operating_day) else return []
  var departures = List<Departure>()
  for position, stop in schedule.stops {
    if stop.station == station and stop.departure is some(time) {
      onward = copy schedule.stops[position + 1..]
      departures.push(Departure {
        operating_day,
        time,
        schedule_id: schedule.id,
        is_bus: schedule.is_bus,
        position,
        onward,
      })
    }
  }

  departures
}

// Returns the departures between the two midnights of a date, whenever the train set out.
pub fn on_date(train: Train, station: Str, date: DayNumber) -> List<Departure> {
  claim every found in result {
    departs(train, station, found.operating_day, found.position, found.time)
      and date * 1440 <= found.operating_day * 1440 + found.time.minutes < (date + 1) * 1440
  }

  claim every operating_day: Int, position: Int, time: Time {
    if departs(train, station, operating_day, position, time)
        and date * 1440 <= operating_day * 1440 + time.minutes < (date + 1) * 1440 {
      any found in result {
        found.operating_day == operating_day and found.position == position and found.time == time
      }
    }
  }

  both_runs = of_run(train, station, date - 1) + of_run(train, station, date)
  both_runs.filter(departure => departure.date() == date)
}
