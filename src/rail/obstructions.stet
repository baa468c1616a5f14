// Which trains would run through work on the line. A leg runs from one stop to the next, and has
// the position of the first.
import ./calendars { Day, DayNumber }
import ./closures { Closure }
import ./schedules { Schedule, Stop, minutes_per_day }
import ./timetables { Timetable }
import ./trains { Train }

// ## The rule

// Both of the leg's stops are in one closure, which is in force while it's run on that operating
// day.
pub spec fn is_closed(closures: [Closure], stops: [Stop], leg: Int, day: Int) -> Bool {
  stops.get(leg) is some(start)
    and stops.get(leg + 1) is some(end)
    and start.departure is some(leaves)
    and end.arrival is some(arrives)
    and any closure in closures {
      closure.stations.has(start.station)
        and closure.stations.has(end.station)
        and closure.is_during(day * 1440 + leaves.minutes, day * 1440 + arrives.minutes)
    }
}

pub spec fn has_closed_leg(closures: [Closure], stops: [Stop], day: Int) -> Bool {
  any leg in 0..stops.size - 1 { is_closed(closures, stops, leg, day) }
}

// Only the schedule that wins the day counts.
pub spec fn is_obstructed(closures: [Closure], train: Train, day: Int) -> Bool {
  train.schedule_on(day) is some(schedule) and has_closed_leg(closures, schedule.stops, day)
}

// ## One schedule
// Stations and times are compared once for each schedule, so that a day needs only calendars.

// A schedule's `legs` are closed on an operating day if the closure has the day `offset` after it.
data Block { closure: read Closure, offset: Int, legs: List<Size> }

fn is_in_the_way(closure: Closure, offset: Int, start: Stop, end: Stop) -> Bool {
  start.departure is some(leaves)
    and end.arrival is some(arrives)
    and leaves.minutes < offset * minutes_per_day + closure.until.minutes
    and arrives.minutes > offset * minutes_per_day + closure.from.minutes
    and closure.stations.has(start.station)
    and closure.stations.has(end.station)
}

fn blocks_of(closures: [Closure], schedule: Schedule) -> List<Block> {
  var blocks = List<Block>()
  for closure in closures {
    if closure.calendar.last_day.number < schedule.calendar.first_day.number - 1 { continue }
    if closure.calendar.first_day.number > schedule.calendar.last_day.number + 1 { continue }

    // No time reaches 48:00, so no other of the closure's days can meet the run.
    for offset in -1..2 {
      var legs = List<Size>()
      for leg in 0..schedule.stops.size - 1 {
        if is_in_the_way(closure, offset, schedule.stops[leg], schedule.stops[leg + 1]) {
          legs.push(leg)
        }
      }

      if not legs.is_empty() { blocks.push(Block { closure, offset, legs }) }
    }
  }

  blocks
}

// Returns whether each leg is closed on that operating day.
fn closed_legs(blocks: [Block], leg_count: Size, day: DayNumber) -> List<Bool> {
  var closed = List.filled(leg_count, false)
  for block in blocks {
    if not block.closure.calendar.covers(day + block.offset) { continue }
    for leg in block.legs { closed[leg] = true }
  }

  closed
}

// ## A timetable

// Some closures, with the operating days on which they're to be checked, in order.
pub type Worksites { pub readonly closures: List<Closure>, pub readonly days: List<Int> }

// A schedule may last for thousands of years, so this keeps only those of the days `first` to
// `last` on which a train could meet a closure.
pub fn Worksites.new(take closures: List<Closure>, first: Int, last: Int) -> Worksites {
  var days = Set<Int>()
  for closure in closures {
    for day in closure.calendar.first_day.number..closure.calendar.last_day.number + 1 {
      if closure.calendar.covers(day) { days.extend([day - 1, day, day + 1]) }
    }
  }

  Worksites { closures, days: days.keys().filter(day => first <= day <= last).sorted() }
}

// `closed` says which of the schedule's legs are closed on that operating day.
pub data ClosedRun { day: DayNumber, closed: List<Bool> }

// Returns the days on which the train runs a closed leg by this one of its schedules, in order.
pub fn Worksites.closed_runs(self, train: Train, schedule: Schedule) -> List<ClosedRun> {
  blocks = blocks_of(@closures, schedule)
  if blocks.is_empty() { return [] }

  var runs = List<ClosedRun>()
  for day in @days {
    // Schedules never tie, so the priority says which has won.
    if schedule.calendar.covers(day) and train.schedule_on(day)?.priority == schedule.priority {
      closed = closed_legs(blocks, schedule.stops.size - 1, day)
      if closed.has(true) { runs.push(ClosedRun { day, closed }) }
    }
  }

  runs
}

pub data Obstruction { train: Text, operating_day: Day }

// Returns one of the runs that have a closed leg, if there are any.
pub fn Worksites.obstruction_in(self, timetable: Timetable) -> Obstruction? {
  for code, train in timetable.trains {
    for schedule in train.schedules {
      if @closed_runs(train, schedule).first() is some(run) {
        return Obstruction { train: code, operating_day: Day { number: run.day } }
      }
    }
  }

  none
}
