// Which of a train's schedules applies on a day.
import ./calendars { Day }
import ./codes { Code }
import ./schedules { Schedule }

// Two schedules of `train` have this priority, and both cover `day`.
pub data Overlap { train: Code, priority: Int, day: Day }

// Neither schedule would win on that day.
pub spec fn tie_on(a: Schedule, b: Schedule, day: Int) -> Bool {
  a.priority == b.priority and a.calendar.covers(day) and b.calendar.covers(day)
}

// The schedules of one train.
pub type Train { pub readonly schedules: List<Schedule> = [] }
  // There's no day on which two of them tie.
  claim every i in 0..@schedules.size {
    every j in 0..i {
      every day: Int { not tie_on(@schedules[i], @schedules[j], day) }
    }
  }

pub fn Train.new() -> Train { Train {} }

pub fn Train.add(edit self, schedule: Schedule) {
  // It's refused exactly if it really ties with another.
  claim fails == (any other in old @schedules {
    any day: Int { tie_on(schedule, other, day) }
  })

  claim @schedules == if fails { old @schedules } else { old @schedules + [schedule] }

  for other in @schedules {
    if other.priority != schedule.priority { continue }
    if schedule.calendar.first_shared_day(other.calendar) is some(day) {
      fail Overlap { train: schedule.train, priority: schedule.priority, day }
    }
  }

  @schedules.push(schedule)
}

// Returns the schedule that applies on an operating day, which may be a cancellation.
pub fn Train.schedule_on(self, day: Int) -> read Schedule? {
  claim (result is none) == every schedule in @schedules { not schedule.calendar.covers(day) }
  claim if result is some(chosen) { @schedules.has(chosen) and chosen.calendar.covers(day) }

  // It beats every other outright, so the order in which they were added decides nothing.
  claim if result is some(chosen) {
    every other in @schedules {
      if other.calendar.covers(day) { other == chosen or other.priority < chosen.priority }
    }
  }

  var best: Size? = none
  for at, schedule in @schedules {
    if not schedule.calendar.covers(day) { continue }
    if best is some(leader) and @schedules[leader].priority > schedule.priority { continue }
    best = at
  }

  @schedules[try best]
}

// A train doesn't run on a day when it's cancelled or has no schedule.
pub fn Train.runs_on(self, day: Int) -> Bool {
  claim result == (@schedule_on(day) is some(chosen) and chosen.stops.size > 0)

  @schedule_on(day) is some(schedule) and not schedule.is_cancellation()
}

pub proof fn same_choice(a: Train, b: Train, day: Int) {
  require every schedule: Schedule {
    if schedule.calendar.covers(day) { a.schedules.has(schedule) == b.schedules.has(schedule) }
  }

  claim a.schedule_on(day) == b.schedule_on(day)
}
