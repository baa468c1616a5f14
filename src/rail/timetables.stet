// The schedules of several trains.
import ./schedules { Schedule }
import ./trains { Overlap, Train, tie_on }

pub type Timetable { pub readonly trains: Map<Text, Train> }

// Two of these are for the same train, and tie on some day.
pub spec fn has_tie(schedules: [Schedule]) -> Bool {
  any i in 0..schedules.size {
    any j in 0..i {
      schedules[i].train == schedules[j].train
        and any day: Int { tie_on(schedules[i], schedules[j], day) }
    }
  }
}

// Fails with a trains.Overlap if two schedules of a train tie.
pub fn Timetable.of(schedules: [Schedule]) -> Timetable {
  claim fails == has_tie(schedules)

  // Each train gets all of its own schedules, and no other train's.
  claim if succeeds {
    every code: Text, schedule: Schedule {
      result.train(code).schedules.has(schedule)
        == (schedules.has(schedule) and schedule.train == code)
    }
  }

  // A loop over `trains` finds the same.
  claim if succeeds {
    (every schedule in schedules { result.trains.has(schedule.train) })
      and every code, train in result.trains { train == result.train(code) }
  }

  var trains = Map<Text, Train>()
  for at, schedule in schedules {
    invariant not has_tie(schedules[..at])
    invariant every i in 0..at {
      trains.get(schedules[i].train) is some(train) and train.schedules.has(schedules[i])
    }

    invariant every code, train in trains {
      every held in train.schedules { held.train == code and schedules[..at].has(held) }
    }

    trains.get_or_insert(schedule.train, Train()).add(schedule)
  }

  Timetable { trains }
}

// These have to be from one revision.
pub fn Timetable.of_revision(published: [Schedule]) -> Timetable {
  Timetable.of(published) catch Overlap(_) { panic("no overlap is ever published") }
}

const unscheduled = Train()

// A train that the timetable doesn't name has no schedules.
pub fn Timetable.train(self, code: Str) -> read Train { @trains.get(code) else unscheduled }
