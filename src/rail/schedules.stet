// One version of a train: the days that it applies on, its priority and its stops.
import error
import json { Json }
import sql { Row }
import ./calendars { Calendar }
import ./codes { Code }

pub const minutes_per_day = 1440

pub type Minutes = Int where 0 <= it < 2 * minutes_per_day

// A time on an operating day, counted from the midnight that begins it. The hours go on past 24, so
// 24:15 is a quarter past the midnight that ends it, even at a train's first stop.
pub data Time { minutes: Minutes }

pub Time is Shown {
  fn text(self) -> Text {
    "{(@minutes / 60).zero_pad(2)}:{(@minutes % 60).zero_pad(2)}"
  }
}

pub Time is FromText {
  misfit = "must be a time from 00:00 to 47:59"

  fn read(text: Str) -> Time? {
    if text.size != 5 or text[2] != ':' { return none }
    (hour, minute) = (try text.bytes[..2].to_u64(), try text.bytes[3..].to_u64())
    if hour >= 48 or minute >= 60 { return none }
    Time { minutes: Int(hour * 60 + minute) }
  }
}

pub fn Time.on_the_clock(self) -> Time { Time { minutes: @minutes % minutes_per_day } }

pub data Stop is Json, Row { station: Code, arrival: Time? = none, departure: Time? = none }

// A higher number wins.
pub type Priority = Int where 0 <= it

// A schedule with no stops is a cancellation: where it wins, the train doesn't run.
pub data Schedule is Json {
  id: Int,
  train: Code,
  calendar: Calendar,
  priority: Priority,
  stops: List<Stop>,

  // A bus goes by road. In every other way it counts as a train, here and in the other modules.
  is_bus: Bool,
}

pub fn Schedule.is_cancellation(self) -> Bool { @stops.is_empty() }

pub table JourneyProblem | message: error.Sentence {
  too_few_stops          | "needs at least two stops"
  misplaced_times        | "needs just a departure at the first stop, just an arrival at the last, and both at the others"
  goes_back_in_time      | "must not go back in time, so write 24:10 for ten past midnight"
}

// If both times are given, the first isn't after the second.
spec fn in_order(earlier: Time?, later: Time?) -> Bool {
  if earlier is some(a) and later is some(b) { a.minutes <= b.minutes } else { true }
}

// A train could make these stops.
pub spec fn is_journey(stops: [Stop]) -> Bool {
  stops.size >= 2 and every at, stop in stops {
    (stop.arrival is none) == (at == 0)
      and (stop.departure is none) == (at == stops.size - 1)
      and in_order(stop.arrival, stop.departure)
      and (at == 0 or in_order(stops[at - 1].departure, stop.arrival))
  }
}

// Returns why no train could make these stops, or none if one could.
pub fn journey_problem(stops: [Stop]) -> JourneyProblem? {
  claim (result is none) == is_journey(stops)

  if stops.size < 2 { return :too_few_stops }

  var times = List<Int>()
  for at, stop in stops {
    // Each stop so far has put its arrival at 2 * i - 1, and its departure at 2 * i.
    invariant times.size == if at == stops.size { 2 * at - 2 } else { max(2 * at - 1, 0) }
    invariant every i in 0..at {
      stops[i].arrival?.minutes == times.get(2 * i - 1)
        and stops[i].departure?.minutes == times.get(2 * i)
    }

    (arrives, departs) = (stop.arrival is not none, stop.departure is not none)
    if arrives != (at > 0) or departs != (at < stops.size - 1) { return :misplaced_times }
    if stop.arrival is some(arrival) { times.push(arrival.minutes) }
    if stop.departure is some(departure) { times.push(departure.minutes) }
  }

  if not times.is_sorted() { return :goes_back_in_time }
  none
}
