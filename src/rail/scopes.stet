// The part of the railway that's loaded to answer a question.
import ./connections { Promise }
import ./schedules { Schedule }
import ./spans { Span }

// These trains, on these days.
pub data Scope { trains: List<Text>, days: Span }

// The proofs trust stored.stet to load just the schedules of which this is true.
pub spec fn Scope.takes_schedule(self, schedule: Schedule) -> Bool {
  @trains.has(schedule.train) and @days.meets(schedule.calendar)
}

// And just the promises of which this is.
pub spec fn Scope.takes_promise(self, promise: Promise) -> Bool {
  (@trains.has(promise.feeder) or @trains.has(promise.onward)) and @days.meets(promise.calendar)
}
