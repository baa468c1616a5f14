// Whether a promised connection holds on a day.
import json { Json }
import sql { Row }
import ./calendars { Calendar }
import ./codes { Code }
import ./schedules { Schedule, Stop, Time, minutes_per_day }
import ./trains { Train }

pub type TransferMinutes = Int where 0 <= it <= minutes_per_day
pub type BusMinutes = Int where 0 <= it <= minutes_per_day
pub type WaitMinutes = Int where 0 <= it <= minutes_per_day
pub type DayOffset = Int where -1 <= it <= 1

// Which of a train's arrivals at a station is meant, or which of its departures, counting from 1.
pub type Visit = Int where 1 <= it

// Passengers who arrive at `station` on the feeder are promised that they can catch the onward
// train.
pub data Promise is Json, Row {
  station: Code,
  feeder: Code,
  onward: Code,

  // The feeder's operating days.
  calendar: Calendar,

  // How many days after the feeder the onward train sets out. It has no default, since around
  // midnight a wrong guess would watch another day's train.
  onward_day_offset: DayOffset,

  // These matter only for a train that calls at the station more than once.
  feeder_visit: Visit = 1,
  onward_visit: Visit = 1,

  // From the feeder's arrival to the onward train's departure, so it includes the transfer time.
  longest_wait_minutes: WaitMinutes = 120,
}

// Why a connection is broken. The minutes to change are negative if the onward train leaves first.
pub type Breach =
  | feeder_does_not_run
  | feeder_does_not_stop
  | onward_does_not_run
  | onward_does_not_stop
  | too_little_time(minutes_to_change: Int, minutes_needed: Int)
  | too_long_a_wait(minutes_to_change: Int)

// A promise, with the time that it takes to change trains at its station, and to walk between the
// platforms and the bus stop.
pub data Connection is Row {
  id: Int,
  promise: Promise,
  transfer_minutes: TransferMinutes,
  bus_minutes: BusMinutes,
}

// How long it takes to change from one to the other.
spec fn Connection.minutes_needed(self, inbound: Schedule, outbound: Schedule) -> Int {
  match (inbound.is_bus, outbound.is_bus) {
    (false, false) | (true, true) => @transfer_minutes
    (false, true) | (true, false) => @transfer_minutes + @bus_minutes
  }
}

// Returns why the connection is broken on one of the feeder's operating days, or none if it's kept.
pub fn Connection.breach_on(self, feeder: Train, onward: Train, day: Int) -> Breach? {
  // It's kept exactly if both promised stops are made, at least the time needed apart and at most
  // the longest wait.
  claim (result is none)
    == (feeder.schedule_on(day) is some(inbound)
      and onward.schedule_on(day + @promise.onward_day_offset) is some(outbound)
      and arrivals(inbound, @promise.station).get(@promise.feeder_visit - 1) is some(arrival)
      and departures(outbound, @promise.station).get(@promise.onward_visit - 1) is some(departure)
      and day * 1440 + arrival.minutes + @minutes_needed(inbound, outbound)
        <= (day + @promise.onward_day_offset) * 1440 + departure.minutes
        <= day * 1440 + arrival.minutes + @promise.longest_wait_minutes)

  // If it's kept, nobody is stranded: there's a stop to get off at, and one to get on at, neither
  // too soon nor too late.
  claim if result is none {
    feeder.schedule_on(day) is some(inbound)
      and onward.schedule_on(day + @promise.onward_day_offset) is some(outbound)
      and any off in inbound.stops {
        any on in outbound.stops {
          off.station == @promise.station
            and on.station == @promise.station
            and off.arrival is some(arrival)
            and on.departure is some(departure)
            and @minutes_needed(inbound, outbound)
              <= @promise.onward_day_offset * 1440 + departure.minutes - arrival.minutes
              <= @promise.longest_wait_minutes
        }
      }
  }

  // A wait that's called too short is the real one, and so is the time that it's said to need.
  claim if result is some(:too_little_time(minutes, minutes_needed)) {
    feeder.schedule_on(day) is some(inbound)
      and onward.schedule_on(day + @promise.onward_day_offset) is some(outbound)
      and arrivals(inbound, @promise.station).get(@promise.feeder_visit - 1) is some(arrival)
      and departures(outbound, @promise.station).get(@promise.onward_visit - 1) is some(departure)
      and minutes == @promise.onward_day_offset * 1440 + departure.minutes - arrival.minutes
      and minutes_needed == @minutes_needed(inbound, outbound)
      and minutes < minutes_needed
  }

  // A wait that's called too long is the real one, and nothing else is wrong with the connection.
  claim if result is some(:too_long_a_wait(minutes)) {
    feeder.schedule_on(day) is some(inbound)
      and onward.schedule_on(day + @promise.onward_day_offset) is some(outbound)
      and arrivals(inbound, @promise.station).get(@promise.feeder_visit - 1) is some(arrival)
      and departures(outbound, @promise.station).get(@promise.onward_visit - 1) is some(departure)
      and minutes == @promise.onward_day_offset * 1440 + departure.minutes - arrival.minutes
      and minutes > @promise.longest_wait_minutes
      and minutes >= @minutes_needed(inbound, outbound)
  }

  inbound = feeder.schedule_on(day) else return :feeder_does_not_run
  @breach_between(inbound, onward.schedule_on(day + @promise.onward_day_offset))
}

// Returns the same, given the schedule that wins each train's day.
pub fn Connection.breach_between(self, inbound: Schedule, onward: read Schedule?) -> Breach? {
  if inbound.is_cancellation() { return :feeder_does_not_run }
  arrival = arrivals(inbound, @promise.station).get(@promise.feeder_visit - 1)
    else return :feeder_does_not_stop

  outbound = onward else return :onward_does_not_run
  if outbound.is_cancellation() { return :onward_does_not_run }
  departure = departures(outbound, @promise.station).get(@promise.onward_visit - 1)
    else return :onward_does_not_stop

  to_change = @promise.onward_day_offset * minutes_per_day + departure.minutes - arrival.minutes
  walk: Int = if inbound.is_bus == outbound.is_bus { 0 } else { @bus_minutes }
  needed = @transfer_minutes + walk
  if to_change < needed { return :too_little_time(to_change, needed) }
  if to_change > @promise.longest_wait_minutes { return :too_long_a_wait(to_change) }
  none
}

// Returns each train that's part of one of these connections, once.
pub fn trains_in(connections: [Connection]) -> List<Text> {
  claim every connection in connections {
    result.has(connection.promise.feeder) and result.has(connection.promise.onward)
  }

  var trains = Set<Text>()
  for connection in connections {
    trains.add(connection.promise.feeder)
    trains.add(connection.promise.onward)
  }

  trains.keys()
}

// How many times the train arrives at the station in these stops, and how many times it leaves.
spec fn arrival_count(stops: [Stop], station: Str) -> Int {
  stops.count(stop => stop.station == station and stop.arrival is not none)
}

spec fn departure_count(stops: [Stop], station: Str) -> Int {
  stops.count(stop => stop.station == station and stop.departure is not none)
}

fn arrivals(schedule: Schedule, station: Str) -> List<Time> {
  // It has each arrival at the station, in the order of the journey, and nothing else.
  claim result.size == arrival_count(schedule.stops, station)
  claim every at, stop in schedule.stops {
    if stop.station == station and stop.arrival is not none {
      result.get(arrival_count(schedule.stops[..at], station)) == stop.arrival
    }
  }

  schedule.stops.filter_map(stop => if stop.station == station { stop.arrival } else { none })
}

fn departures(schedule: Schedule, station: Str) -> List<Time> {
  claim result.size == departure_count(schedule.stops, station)
  claim every at, stop in schedule.stops {
    if stop.station == station and stop.departure is not none {
      result.get(departure_count(schedule.stops[..at], station)) == stop.departure
    }
  }

  schedule.stops.filter_map(stop => if stop.station == station { stop.departure } else { none })
}
