// The schedules that take every train out of the work.
import ./calendars { Calendar, DayNumber }
import ./codes { Code }
import ./obstructions { ClosedRun, Worksites }
import ./pieces { Piece }
import ./schedules { Priority, Schedule, Stop }
import ./timetables { Timetable }
import ./trains { Train }

// A schedule that has no id yet.
pub data Cut { train: Code, calendar: Calendar, priority: Priority, stops: List<Stop> }

// The first two name the train that can't be cut back.
pub type CannotCut = code_too_long(Code) | priority_too_high(Code) | too_many_schedules

// What one train does in place of a run. With no piece, it's cancelled.
data Part { train: Code, piece: Piece? }

// Returns the first code for a later piece that has no schedule on that day, and its number, which
// is above `after`.
fn free_code(timetable: Timetable, train: Code, day: Int, after: Int) -> (Code, Int) {
  var number = after + 1
  loop {
    code = Code.of("{train}-{number}") else fail CannotCut.code_too_long(train)
    if timetable.train(code).schedule_on(day) is none { return (code, number) }
    number += 1
  }
}

fn parts_of(timetable: Timetable, train: Code, run: ClosedRun) -> List<Part> {
  left = pieces.left_by(run.closed)
  var parts: List<Part> = [Part { train, piece: left.first() }], last_number = 1
  for at in 1..left.size {
    (code, number) = free_code(timetable, train, run.day, last_number)
    parts.push(Part { train: code, piece: left[at] })
    last_number = number
  }

  parts
}

// Each part is grouped by itself, so a piece that's the same every weekend takes one schedule, even
// if the train's other pieces vary.
fn days_by_part(
  timetable: Timetable,
  train: Code,
  runs: [ClosedRun],
) -> Map<Part, List<DayNumber>> {
  var days = Map<Part, List<DayNumber>>()
  for run in runs {
    for part in parts_of(timetable, train, run) { days.get_or_insert(part, []).push(run.day) }
  }

  days
}

// Returns the cuts for the days that this one of a train's schedules wins.
fn of_schedule(
  worksites: Worksites,
  timetable: Timetable,
  train: Train,
  schedule: Schedule,
  room: Int,
) -> List<Cut> {
  runs = worksites.closed_runs(train, schedule)
  if runs.is_empty() { return [] }

  // It won those days, so one above it wins them outright.
  priority = schedule.priority.checked_add(1) else fail CannotCut.priority_too_high(schedule.train)

  var cuts = List<Cut>()
  for part, days in days_by_part(timetable, schedule.train, runs) {
    stops: List<Stop> = if part.piece is some(piece) { piece.cut_from(schedule.stops) } else { [] }
    for calendar in calendars.covering(days) {
      if cuts.size >= room { fail CannotCut.too_many_schedules }
      cuts.push(Cut { train: part.train, calendar, priority, stops })
    }
  }

  cuts
}

// Fails if that takes more than `room` schedules. The timetable has to have every train whose code
// a later piece might take.
pub fn clearing(worksites: Worksites, timetable: Timetable, room: Size) -> List<Cut> {
  var cuts = List<Cut>()
  for _, train in timetable.trains {
    for schedule in train.schedules {
      cuts.append(of_schedule(worksites, timetable, train, schedule, room - cuts.size))
    }
  }

  cuts
}
