// Which trains would run through work on the line. A leg runs from one stop to the next, and has
// the position of the first.
import ./calendars { Day, DayNumber }
import ./closures { Closure }
import ./schedules { Schedule, Stop, minutes_per_day }
import ./spans { Span }
import ./timetables { Timetable }
import ./trains { Train }

// ## The rule

// Both of the leg's stops are in one closure, which is in force while it's run on that operating
// day, or at its one time if it takes no minutes. A bus goes by road, so none of its legs is
// closed.
pub spec fn is_closed(closures: [Closure], schedule: Schedule, leg: Int, day: Int) -> Bool {
  not schedule.is_bus
    and schedule.stops.get(leg) is some(start)
    and schedule.stops.get(leg + 1) is some(end)
    and start.departure is some(leaves)
    and end.arrival is some(arrives)
    and any closure in closures {
      closure.stations.has(start.station)
        and closure.stations.has(end.station)
        and if leaves.minutes < arrives.minutes {
          closure.is_during(day * 1440 + leaves.minutes, day * 1440 + arrives.minutes)
        } else {
          closure.is_in_force_at(day * 1440 + leaves.minutes)
        }
    }
}

pub spec fn has_closed_leg(closures: [Closure], schedule: Schedule, day: Int) -> Bool {
  any leg in 0..schedule.stops.size - 1 { is_closed(closures, schedule, leg, day) }
}

// Only the schedule that wins the day counts.
pub spec fn is_obstructed(closures: [Closure], train: Train, day: Int) -> Bool {
  train.schedule_on(day) is some(schedule) and has_closed_leg(closures, schedule, day)
}

// No train sets out along a stretch, or is still on it, in a minute when it's closed.
pub proof fn keeps_trains_out(
  closures: [Closure],
  closure: Closure,
  schedule: Schedule,
  leg: Size,
  day: Int,
  minute: Int,
) {
  claim if closures.has(closure)
      and not schedule.is_bus
      and schedule.stops.get(leg) is some(start)
      and schedule.stops.get(leg + 1) is some(end)
      and closure.stations.has(start.station)
      and closure.stations.has(end.station)
      and start.departure is some(leaves)
      and end.arrival is some(arrives)
      and leaves.minutes <= arrives.minutes
      and (minute == leaves.minutes or leaves.minutes < minute < arrives.minutes)
      and closure.is_in_force_at(day * 1440 + minute) {
    has_closed_leg(closures, schedule, day)
  }
}

// ## One schedule
// Stations and times are compared once for each schedule, so that a day needs only calendars.

// No time reaches 48:00, so a run can meet only a closure of its own day or of one next to it.
type Offset = Int where -1 <= it <= 1

// A schedule's `legs` are closed on an operating day if the closure has the day `offset` after it.
data Block { closure: read Closure, offset: Offset, legs: List<Size> }

spec fn blocks_leg(blocks: [Block], leg: Size, day: DayNumber) -> Bool {
  any block in blocks {
    block.legs.has(leg) and block.closure.calendar.covers(day + block.offset)
  }
}

// A leg of no minutes counts as lasting for the minute in which it leaves.
fn is_in_the_way(closure: Closure, offset: Offset, stops: [Stop], leg: Size) -> Bool {
  stops.get(leg) is some(start)
    and stops.get(leg + 1) is some(end)
    and start.departure is some(leaves)
    and end.arrival is some(arrives)
    and leaves.minutes < offset * minutes_per_day + closure.until.minutes
    and max(arrives.minutes, leaves.minutes + 1) > offset * minutes_per_day + closure.from.minutes
    and closure.stations.has(start.station)
    and closure.stations.has(end.station)
}

fn legs_in_the_way(closure: Closure, offset: Offset, stops: [Stop]) -> List<Size> {
  claim every leg: Size {
    result.has(leg) == is_in_the_way(closure, offset, stops, leg)
  }

  var legs = List<Size>()
  for leg in 0..stops.size {
    invariant every other: Size {
      legs.has(other) == (other < leg and is_in_the_way(closure, offset, stops, other))
    }

    if is_in_the_way(closure, offset, stops, leg) { legs.push(leg) }
  }

  legs
}

spec fn is_true_of(block: Block, closures: [Closure], schedule: Schedule) -> Bool {
  every leg in block.legs {
    every day: DayNumber {
      if block.closure.calendar.covers(day + block.offset) {
        is_closed(closures, schedule, leg, day)
      }
    }
  }
}

fn blocks_of(closures: [Closure], schedule: Schedule) -> List<Block> {
  claim every leg: Size, day: DayNumber {
    if schedule.calendar.covers(day) {
      blocks_leg(result, leg, day) == is_closed(closures, schedule, leg, day)
    }
  }

  if schedule.is_bus { return [] }

  var blocks = List<Block>()
  for at, closure in closures {
    invariant every block in blocks { is_true_of(block, closures, schedule) }
    invariant every done in closures[..at] {
      every offset: Offset, leg: Size, day: DayNumber {
        if schedule.calendar.covers(day)
            and done.calendar.covers(day + offset)
            and is_in_the_way(done, offset, schedule.stops, leg) {
          blocks_leg(blocks, leg, day)
        }
      }
    }

    if closure.calendar.last_day.number < schedule.calendar.first_day.number - 1 { continue }
    if closure.calendar.first_day.number > schedule.calendar.last_day.number + 1 { continue }

    spec before = blocks
    for offset in -1..2 {
      invariant every block in blocks { is_true_of(block, closures, schedule) }
      invariant every block in before { blocks.has(block) }
      invariant every tried: Offset, leg: Size, day: DayNumber {
        if tried < offset
            and closure.calendar.covers(day + tried)
            and is_in_the_way(closure, tried, schedule.stops, leg) {
          blocks_leg(blocks, leg, day)
        }
      }

      legs = legs_in_the_way(closure, offset, schedule.stops)
      if not legs.is_empty() { blocks.push(Block { closure, offset, legs }) }
    }
  }

  blocks
}

// Returns whether each leg is closed on that operating day.
fn closed_legs(blocks: [Block], leg_count: Size, day: DayNumber) -> List<Bool> {
  claim result.size == leg_count
  claim every leg in 0..leg_count { result[leg] == blocks_leg(blocks, leg, day) }

  var closed = List.filled(leg_count, false)
  for block in blocks {
    if not block.closure.calendar.covers(day + block.offset) { continue }
    for leg in block.legs { closed[leg] = true }
  }

  closed
}

// ## A timetable

// Some closures, with the operating days on which they're to be checked, in order.
pub type Worksites { pub readonly closures: List<Closure>, pub readonly days: List<Int> }

spec fn has_days_around(days: Set<Int>, day: Int) -> Bool {
  days.has(day - 1) and days.has(day) and days.has(day + 1)
}

// A schedule may last for thousands of years, so this keeps only those of the span's days on
// which a train could meet a closure.
pub fn Worksites.new(take closures: List<Closure>, span: Span) -> Worksites {
  claim identical(result.closures, old closures)
  claim every day in result.days { span.first <= day <= span.last }

  // No train has a closed leg on a day that's left out.
  claim every schedule: Schedule, day: Int {
    if span.first <= day <= span.last and has_closed_leg(result.closures, schedule, day) {
      result.days.has(day)
    }
  }

  var days = Set<Int>()
  for at, closure in closures {
    invariant every done in closures[..at] {
      every day: DayNumber {
        if done.calendar.covers(day) { has_days_around(days, day) }
      }
    }

    spec before = days
    for day in closure.calendar.first_day.number..closure.calendar.last_day.number + 1 {
      invariant every other in before { days.has(other) }
      invariant every other: DayNumber {
        if other < day and closure.calendar.covers(other) { has_days_around(days, other) }
      }

      if closure.calendar.covers(day) { days.extend([day - 1, day, day + 1]) }
    }
  }

  Worksites { closures, days: days.keys().filter(day => span.first <= day <= span.last).sorted() }
}

// `closed` says which of the schedule's legs are closed on that operating day.
pub data ClosedRun { day: DayNumber, closed: List<Bool> }

// Returns the days on which the train runs a closed leg by this one of its schedules, in order.
pub fn Worksites.closed_runs(self, train: Train, schedule: Schedule) -> List<ClosedRun> {
  proved require train.schedules.has(schedule)
  claim every run in result {
    @days.has(run.day)
      and train.schedule_on(run.day) == some(schedule)
      and has_closed_leg(@closures, schedule, run.day)
      and run.closed.size == schedule.stops.size - 1
      and every leg, closed in run.closed { closed == is_closed(@closures, schedule, leg, run.day) }
  }

  claim every day in @days {
    if train.schedule_on(day) == some(schedule) and has_closed_leg(@closures, schedule, day) {
      any run in result { run.day == day }
    }
  }

  blocks = blocks_of(@closures, schedule)
  if blocks.is_empty() { return [] }

  var runs = List<ClosedRun>()
  for day in @days {
    // Schedules never tie, so the priority says which has won.
    if schedule.calendar.covers(day) and train.schedule_on(day)?.priority == schedule.priority {
      closed = closed_legs(blocks, schedule.stops.size - 1, day)
      if closed.has(true) { runs.push(ClosedRun { day, closed }) }
    }
  }

  runs
}

pub data Obstruction { train: Text, operating_day: Day }

// Returns one of the runs that have a closed leg, if there are any.
pub fn Worksites.obstruction_in(self, timetable: Timetable) -> Obstruction? {
  claim if result is some(found) {
    timetable.trains.get(found.train) is some(train)
      and is_obstructed(@closures, train, found.operating_day.number)
  }

  // A bus is never refused because of a closure.
  claim if result is some(found) {
    timetable.train(found.train).schedule_on(found.operating_day.number) is some(schedule)
      and not schedule.is_bus
  }

  claim if result is none {
    every _, train in timetable.trains {
      every day in @days { not is_obstructed(@closures, train, day) }
    }
  }

  for code, train in timetable.trains {
    for schedule in train.schedules {
      if @closed_runs(train, schedule).first() is some(run) {
        return Obstruction { train: code, operating_day: Day { number: run.day } }
      }
    }
  }

  none
}
