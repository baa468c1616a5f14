import ./closures { Closure }
import ./samples { closure, in_march, march, schedule, stops }
import ./spans { Span }

const stopping: Str =
  "A - 08:00, B 08:10 08:11, C 08:20 08:21, D 08:30 08:31, E 08:40 08:41, F 08:50 -"

fn cuts_in_march(published: [Schedule], closures: [Closure], room: Size = 100) -> List<Cut> {
  clearing(
    Worksites(copy closures, Span { first: march(1), last: march(31) }),
    Timetable.of(published),
    room,
  )
}

pub fn cut(train: Code, calendar: Calendar, journey: Str) -> Cut {
  Cut { train, calendar, priority: 1, stops: stops(journey) }
}

test "later pieces take the codes that are free on each day" {
  saturdays = in_march(6, 27, [:sat])
  taken = Schedule { ..schedule(in_march(27, 31), 9, ""), train: "T1-2" }
  closures = ["B C", "D E"].map(stations => closure(stations, saturdays, "08:00 12:00"))
  (middle, end) = ("C - 08:21, D 08:30 -", "E - 08:41, F 08:50 -")
  expect cuts_in_march([schedule(in_march(1, 31), 0, stopping), taken], closures) == [
    cut("T1", saturdays, "A - 08:00, B 08:10 -"),
    cut("T1-2", in_march(6, 20, [:sat]), middle),
    cut("T1-3", in_march(6, 20, [:sat]), end),
    cut("T1-3", in_march(27, 27, [:sat]), middle),
    cut("T1-4", in_march(27, 27, [:sat]), end),
  ]
}

test "weekends that are closed one at a time share their schedules, if there's room for those" {
  season = [schedule(in_march(1, 31), 0, stopping)]
  closures = [6, 13, 20].map(day => closure("B C", in_march(day, day + 1), "08:00 12:00"))
  expect cuts_in_march(season, closures, room: 2).map(found => found.calendar)
    == List.filled(2, in_march(6, 21, [:sat, :sun]))
  expect cuts_in_march(season, closures, room: 1) fails :too_many_schedules
}
