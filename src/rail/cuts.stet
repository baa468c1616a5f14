// Makes the schedules that take every train out of the work. stale_cuts.stet judges whether saved
// ones are still right.
//
// A run, which is one train on one day, gets to them in three steps:
// - It loses its closed legs, and each unbroken stretch that's left is a `Piece`.
// - Each piece is given the code that it's to run under, which makes it a `Part`.
// - The days on which a schedule has the same part are gathered into calendars, and a part with one
//   of those calendars, its stops and a priority is a `Cut`.
import ./calendars { Calendar, DayNumber }
import ./closures { Closure }
import ./codes { Code }
import ./obstructions { ClosedRun, Worksites, has_closed_leg, is_closed }
import ./pieces { Piece, is_same_leg }
import ./schedules { Priority, Schedule, Stop }
import ./timetables { Timetable }
import ./trains { Train }

// A schedule that has no id yet. With no stops, it cancels the train.
pub data Cut { train: Code, calendar: Calendar, priority: Priority, stops: List<Stop> }

// The first two name the train that can't be cut back.
pub type CannotCut = code_too_long(Code) | priority_too_high(Code) | too_many_schedules

// ## What cuts have to do

// On that day the cut is just above the schedule, under its code or one that's unused. Each of its
// legs is an open leg of the schedule.
pub spec fn stands_in(
  cut: Cut,
  schedule: Schedule,
  day: Int,
  closures: [Closure],
  timetable: Timetable,
) -> Bool {
  cut.priority == schedule.priority + 1
    and (cut.train == schedule.train or timetable.train(cut.train).schedule_on(day) is none)
    and every leg in 0..cut.stops.size - 1 {
      any was in 0..schedule.stops.size - 1 {
        is_same_leg(cut.stops, leg, schedule.stops, was)
          and not is_closed(closures, schedule, was, day)
      }
    }
}

// On each of the cut's days, it stands in for a run of this train that has a closed leg.
spec fn is_needed_by(cut: Cut, worksites: Worksites, timetable: Timetable, train: Train) -> Bool {
  every day: DayNumber {
    if cut.calendar.covers(day) {
      train.schedule_on(day) is some(schedule)
        and has_closed_leg(worksites.closures, schedule, day)
        and stands_in(cut, schedule, day, worksites.closures, timetable)
    }
  }
}

spec fn is_needed(cut: Cut, worksites: Worksites, timetable: Timetable) -> Bool {
  any _, train in timetable.trains { is_needed_by(cut, worksites, timetable, train) }
}

spec fn has_leg_of(cut: Cut, schedule: Schedule, was: Int) -> Bool {
  any leg in 0..cut.stops.size - 1 { is_same_leg(cut.stops, leg, schedule.stops, was) }
}

// On that day a cut outranks the schedule, and each of its open legs is in a cut.
spec fn is_replaced(cuts: [Cut], schedule: Schedule, day: Int, closures: [Closure]) -> Bool {
  (any cut in cuts {
    cut.calendar.covers(day) and cut.train == schedule.train and cut.priority > schedule.priority
  })
    and every was in 0..schedule.stops.size - 1 {
      is_closed(closures, schedule, was, day)
        or any cut in cuts { cut.calendar.covers(day) and has_leg_of(cut, schedule, was) }
    }
}

spec fn is_cleared(cuts: [Cut], worksites: Worksites, train: Train, schedule: Schedule) -> Bool {
  every day in worksites.days {
    if train.schedule_on(day) == some(schedule)
        and has_closed_leg(worksites.closures, schedule, day) {
      is_replaced(cuts, schedule, day, worksites.closures)
    }
  }
}

// ## Making them

// What one train does in place of a run. With no piece, it's cancelled.
data Part { train: Code, piece: Piece? }

// Returns the first code for a later piece that has no schedule on that day, and its number, which
// is above `after`.
fn free_code(timetable: Timetable, train: Code, day: Int, after: Int) -> (Code, Int) {
  claim if succeeds { timetable.train(result.0).schedule_on(day) is none }

  var number = after + 1
  loop {
    code = Code.of("{train}-{number}") else fail CannotCut.code_too_long(train)
    if timetable.train(code).schedule_on(day) is none { return (code, number) }
    number += 1
  }
}

// Its code is the train's or an unused one, and it has only open legs of the run.
spec fn Part.fits(self, timetable: Timetable, train: Code, run: ClosedRun) -> Bool {
  (@train == train or timetable.train(@train).schedule_on(run.day) is none)
    and if @piece is some(piece) {
      piece.first < piece.last <= run.closed.size
        and every leg in piece.first..piece.last { not run.closed[leg] }
    } else {
      true
    }
}

spec fn Part.has_leg(self, leg: Int) -> Bool {
  @piece is some(piece) and piece.first <= leg < piece.last
}

fn parts_of(timetable: Timetable, train: Code, run: ClosedRun) -> List<Part> {
  claim if succeeds {
    (every part in result { part.fits(timetable, train, run) })
      and (any part in result { part.train == train })
      and every leg, closed in run.closed {
        closed or any part in result { part.has_leg(leg) }
      }
  }

  left = pieces.left_by(run.closed)
  var parts: List<Part> = [Part { train, piece: left.first() }], last_number = 1
  for at in 1..left.size {
    invariant parts.size == at and parts[0].train == train
    invariant every i in 0..at { parts[i].piece == left.get(i) }

    (code, number) = free_code(timetable, train, run.day, last_number)
    parts.push(Part { train: code, piece: left[at] })
    last_number = number
  }

  parts
}

// The run's day is listed for the train itself, and for each of its open legs.
spec fn has_run(listed: Map<Part, List<DayNumber>>, train: Code, run: ClosedRun) -> Bool {
  (any part, days in listed { days.has(run.day) and part.train == train })
    and every leg, closed in run.closed {
      closed or any part, days in listed { days.has(run.day) and part.has_leg(leg) }
    }
}

// Each part is grouped by itself, so a piece that's the same every weekend takes one schedule, even
// if the train's other pieces vary.
fn days_by_part(
  timetable: Timetable,
  train: Code,
  runs: [ClosedRun],
) -> Map<Part, List<DayNumber>> {
  claim if succeeds {
    every part, days in result {
      every day in days {
        any run in runs { run.day == day and part.fits(timetable, train, run) }
      }
    }
  }

  claim if succeeds {
    every run in runs { has_run(result, train, run) }
  }

  var days = Map<Part, List<DayNumber>>()
  for at, run in runs {
    invariant every done in runs[..at] { has_run(days, train, done) }

    spec before = days
    parts = parts_of(timetable, train, run)
    for position, part in parts {
      invariant every other, known in before {
        every day in known { days.get(other) is some(now) and now.has(day) }
      }

      invariant every done in parts[..position] { days.get(done) is some(now) and now.has(run.day) }

      days.get_or_insert(part, []).push(run.day)
    }
  }

  days
}

fn Part.stops(self, whole: [Stop]) -> List<Stop> {
  if @piece is some(piece) { piece.cut_from(whole) } else { [] }
}

// The cut runs that part of the schedule on that day.
spec fn carries(cut: Cut, part: Part, schedule: Schedule, day: Int) -> Bool {
  cut.calendar.covers(day)
    and cut.train == part.train
    and cut.priority > schedule.priority
    and every was in 0..schedule.stops.size - 1 {
      if part.has_leg(was) { has_leg_of(cut, schedule, was) }
    }
}

// Returns the cuts for the days that this one of a train's schedules wins.
fn of_schedule(
  worksites: Worksites,
  timetable: Timetable,
  train: Train,
  schedule: Schedule,
  room: Int,
) -> List<Cut> {
  proved require train.schedules.has(schedule)
  claim if succeeds {
    every cut in result { is_needed_by(cut, worksites, timetable, train) }
  }

  claim if succeeds { is_cleared(result, worksites, train, schedule) }

  runs = worksites.closed_runs(train, schedule)
  if runs.is_empty() { return [] }

  // It won those days, so one above it wins them outright.
  priority = schedule.priority.checked_add(1) else fail CannotCut.priority_too_high(schedule.train)

  var cuts = List<Cut>()
  listed = days_by_part(timetable, schedule.train, runs)
  for part, days in listed {
    invariant every done, its_days in listed {
      _rest.has(done) or every day in its_days {
        any cut in cuts { carries(cut, done, schedule, day) }
      }
    }

    stops = part.stops(schedule.stops)
    grouped = calendars.covering(days)
    if cuts.size + grouped.size > room { fail CannotCut.too_many_schedules }
    added = grouped.map(calendar => Cut { train: part.train, calendar, priority, stops })
    prove every day in days {
      any cut in added { carries(cut, part, schedule, day) }
    }

    cuts.append(added)
  }

  prove every run in runs { is_replaced(cuts, schedule, run.day, worksites.closures) } by {
    prove has_run(listed, schedule.train, run)
    prove every was in 0..schedule.stops.size - 1 {
      run.closed[was] or any cut in cuts {
        cut.calendar.covers(run.day) and has_leg_of(cut, schedule, was)
      }
    }
  }

  cuts
}

// Fails if that takes more than `room` schedules. The timetable has to have every train whose code
// a later piece might take.
pub fn clearing(worksites: Worksites, timetable: Timetable, room: Size) -> List<Cut> {
  // A cut touches only runs that have a closed leg, and changes no time.
  claim if succeeds {
    every cut in result { is_needed(cut, worksites, timetable) }
  }

  // Every such run is replaced, and loses no open leg.
  claim if succeeds {
    every _, train in timetable.trains {
      every day in worksites.days {
        if train.schedule_on(day) is some(schedule)
            and has_closed_leg(worksites.closures, schedule, day) {
          is_replaced(result, schedule, day, worksites.closures)
        }
      }
    }
  }

  var cuts = List<Cut>()
  for _, train in timetable.trains {
    for at, schedule in train.schedules {
      invariant every done in train.schedules[..at] { is_cleared(cuts, worksites, train, done) }

      cuts.append(of_schedule(worksites, timetable, train, schedule, room - cuts.size))
    }
  }

  cuts
}
