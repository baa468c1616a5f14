// The schedules of several trains.
import ./schedules { Schedule }
import ./trains { Train }

pub type Timetable { pub readonly trains: Map<Text, Train> }

// Fails with a trains.Overlap if two schedules of a train tie.
pub fn Timetable.of(schedules: [Schedule]) -> Timetable {
  var trains = Map<Text, Train>()
  for schedule in schedules { trains.get_or_insert(schedule.train, Train()).add(schedule) }
  Timetable { trains }
}

const unscheduled = Train()

// A train that the timetable doesn't name has no schedules.
pub fn Timetable.train(self, code: Str) -> read Train { @trains.get(code) else unscheduled }
