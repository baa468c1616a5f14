// The part of the railway that's loaded to answer a question.
import ./calendars { Calendar }
import ./connections { Promise }
import ./schedules { Schedule }

// These trains, on the days from `first_day` to `last_day`.
pub data Scope { trains: List<Text>, first_day: Int, last_day: Int }

pub spec fn Scope.meets(self, calendar: Calendar) -> Bool {
  calendar.first_day.number <= @last_day and @first_day <= calendar.last_day.number
}

// The proofs trust stored.stet to load just the schedules of which this is true.
pub spec fn Scope.takes_schedule(self, schedule: Schedule) -> Bool {
  @trains.has(schedule.train) and @meets(schedule.calendar)
}

// And just the promises of which this is.
pub spec fn Scope.takes_promise(self, promise: Promise) -> Bool {
  (@trains.has(promise.feeder) or @trains.has(promise.onward)) and @meets(promise.calendar)
}
