// Short ways for tests to write days, stops and schedules.
import ./calendars { Calendar, Day, Weekday }
import ./closures { Closure }
import ./connections { Connection, DayOffset, Promise }
import ./schedules { Schedule, Stop, Time }
import ./trains { Train }

// March 2027 begins on a Monday.
pub fn march(day: Int) -> Int {
  first = Day.read("2027-03-01") else panic("that's a date")
  first.number + day - 1
}

pub fn in_march(first: Int, last: Int, weekdays: [Weekday] = Weekday.all) -> Calendar {
  Calendar {
    first_day: Day { number: march(first) },
    last_day: Day { number: march(last) },
    weekdays: copy weekdays,
  }
}

// Reads stops such as "A - 23:50, B 24:05 24:06, C 24:30 -". An empty text has none.
pub fn stops(text: Str) -> List<Stop> {
  if text.is_empty() { return [] }
  text.split(',').map(stop => {
    words = stop.words().list()
    Stop { station: words[0], arrival: Time.read(words[1]), departure: Time.read(words[2]) }
  })
}

pub fn schedule(calendar: Calendar, priority: Int, journey: Str) -> Schedule {
  Schedule { id: priority, train: "T1", calendar, priority, stops: stops(journey), is_bus: false }
}

pub fn train(schedules: [Schedule]) -> Train {
  var built = Train()
  for one in schedules { built.add(one) }
  built
}

// Reads stations such as "A B", and times such as "23:30 29:00".
pub fn closure(stations: Str, calendar: Calendar, times: Str) -> Closure {
  [from, until] = times.words().filter_map(Time.read) else panic("a closure has two times")
  Closure {
    id: 1,
    stations: Set.of(stations.words().map(code => copy code)),
    from,
    until,
    calendar,
  }
}

// From T1 to T2, with five minutes needed to change.
pub fn connection_at_b(calendar: Calendar, onward_day_offset: DayOffset) -> Connection {
  promise = Promise { station: "B", feeder: "T1", onward: "T2", calendar, onward_day_offset }
  Connection { id: 1, promise, transfer_minutes: 5, bus_minutes: 0 }
}
