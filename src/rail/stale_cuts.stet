// Whether the cuts that a draft was saved with are still those that cuts.stet would make.
import ./calendars { Calendar, DayNumber }
import ./codes { Code }
import ./cuts { Cut, clearing, stands_in }
import ./obstructions { Worksites, has_closed_leg }
import ./schedules { Priority, Schedule, Stop }
import ./timetables { Timetable }

// Returns the cut that was saved as this schedule.
pub fn saved_as(schedule: Schedule) -> Cut {
  Schedule { train, calendar, priority, stops, .. } = schedule
  Cut { train, calendar, priority, stops }
}

// All of a cut but its days. Two lists of cuts are compared by the days that each working runs on.
data Working { train: Code, priority: Priority, stops: List<Stop> }

spec fn has_working(listed: [Cut], working: Working, day: Int) -> Bool {
  any cut in listed {
    Working { train: cut.train, priority: cut.priority, stops: cut.stops } == working
      and cut.calendar.covers(day)
  }
}

fn calendars_by_working(listed: [Cut]) -> Map<Working, List<Calendar>> {
  claim every working: Working, day: DayNumber {
    has_working(listed, working, day)
      == (result.get(working) is some(found) and calendars.has_day(found, day))
  }

  var grouped = Map<Working, List<Calendar>>()
  for cut in listed {
    Cut { train, calendar, priority, stops } = cut
    grouped.get_or_insert(Working { train, priority, stops }, []).push(calendar)
  }

  grouped
}

// Returns whether they have the same codes, priorities and stops on every day. Their calendars may
// differ, as they do once a train's schedule has been split in two.
pub fn are_alike(these: [Cut], those: [Cut]) -> Bool {
  claim result == every working: Working, day: DayNumber {
    has_working(these, working, day) == has_working(those, working, day)
  }

  (ours, theirs) = (calendars_by_working(these), calendars_by_working(those))
  ours.all((working, listed) => calendars.have_same_days(listed, theirs.get(working) else []))
    and theirs.all((working, listed) => ours.has(working) or calendars.have_same_days(listed, []))
}

// Cuts that are alike to those needed now touch only runs that have a closed leg now, and keep
// those runs' times. So they replace no bus. That goes for fresh cuts too, which are alike to
// themselves.
pub proof fn still_right(
  worksites: Worksites,
  published: [Schedule],
  room: Size,
  saved: [Cut],
  cut: Cut,
  day: DayNumber,
) {
  claim if Timetable.of(published) returns timetable
      and clearing(worksites, timetable, room) returns needed
      and are_alike(saved, needed)
      and saved.has(cut)
      and cut.calendar.covers(day) {
    (any _, train in timetable.trains {
      train.schedule_on(day) is some(schedule)
        and has_closed_leg(worksites.closures, schedule, day)
        and stands_in(cut, schedule, day, worksites.closures, timetable)
    }) and not (timetable.train(cut.train).schedule_on(day) is some(outranked) and outranked.is_bus)
  } by {
    if Timetable.of(published) returns timetable
        and clearing(worksites, timetable, room) returns needed
        and are_alike(saved, needed)
        and saved.has(cut)
        and cut.calendar.covers(day) {
      working = Working { train: cut.train, priority: cut.priority, stops: cut.stops }
      prove has_working(saved, working, day)
      prove has_working(needed, working, day)
    }
  }
}
