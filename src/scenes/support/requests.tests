// The bodies of requests, and short ways to write them.
import json { Json }
import /src/rail/calendars { Calendar }
import /src/rail/samples
import /src/rail/schedules { Stop }

// A field that's none is left out.
pub data NewSchedule is Json {
  train: Text,
  calendar: Calendar,
  priority: Int,
  stops: List<Stop>,
  is_cancellation: Bool,
  is_bus: Bool?,
}

// `journey` is as samples.stops reads it, and an empty one cancels.
pub fn schedule(
  train: Str,
  calendar: Calendar,
  priority: Int,
  journey: Str,
  is_bus: Bool? = none,
) -> NewSchedule {
  stops = samples.stops(journey)
  NewSchedule { train, calendar, priority, stops, is_cancellation: journey.is_empty(), is_bus }
}

pub data NewClosure is Json { stations: List<Text>, from: Text, until: Text, calendar: Calendar }

// Reads stations such as "A B", and times such as "23:30 29:00".
pub fn closure(stations: Str, calendar: Calendar, times: Str) -> NewClosure {
  NewClosure {
    stations: stations.words().map(code => copy code),
    from: times[..5],
    until: times[6..],
    calendar,
  }
}

pub data Alteration is Json {
  title: Text = "Works",
  schedules: List<NewSchedule> = [],
  withdraws: List<Int> = [],
  closures: List<NewClosure> = [],
  reopens: List<Int> = [],
  cut_back: Bool = false,
}

pub fn adding(schedules: [NewSchedule]) -> Alteration { Alteration { schedules: copy schedules } }

pub fn withdrawing(ids: [Int]) -> Alteration { Alteration { withdraws: copy ids } }

pub data NewPromise is Json {
  station: Text,
  feeder: Text,
  onward: Text,
  calendar: Calendar,
  onward_day_offset: Int,
  longest_wait_minutes: Int?,
}

pub fn promise_at(
  station: Str,
  feeder: Str,
  onward: Str,
  calendar: Calendar,
  offset: Int = 0,
  longest_wait: Int? = none,
) -> NewPromise {
  NewPromise {
    station,
    feeder,
    onward,
    calendar,
    onward_day_offset: offset,
    longest_wait_minutes: longest_wait,
  }
}
