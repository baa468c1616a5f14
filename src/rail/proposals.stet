// The timetable that an alteration would leave.
import ./closures { Closure }
import ./schedules { Schedule }
import ./scopes { Scope }
import ./timetables { Timetable, has_tie }
import ./trains { tie_on }

pub data Proposal {
  added: List<Schedule>,
  withdrawn: List<Schedule>,
  closures: List<Closure>,
  reopened: List<Closure>,
}

// It withdraws a schedule that isn't in the timetable.
pub data NotPublished {}

// Every schedule that it adds or withdraws is for one of these trains, and within these days.
pub spec fn Proposal.is_within(self, trains: [Text], first_day: Int, last_day: Int) -> Bool {
  every schedule in @added + @withdrawn {
    trains.has(schedule.train)
      and first_day <= schedule.calendar.first_day.number
      and schedule.calendar.last_day.number <= last_day
  }
}

// An alteration changes no schedule outside these trains and these days.
pub fn Proposal.reach(self) -> Scope {
  claim @is_within(result.trains, result.first_day, result.last_day)

  // So it takes in any schedule that could tie with a new one.
  claim every new in @added {
    every other: Schedule, day: Int {
      if other.train == new.train and tie_on(new, other, day) { result.takes_schedule(other) }
    }
  }

  var trains = Set<Text>(), first_day = Int.max_value(), last_day = Int.min_value()
  for schedule in @added + @withdrawn {
    trains.add(schedule.train)
    first_day = min(first_day, schedule.calendar.first_day.number)
    last_day = max(last_day, schedule.calendar.last_day.number)
  }

  // With no trains, any day will do.
  if trains.is_empty() { return Scope { trains: [], first_day: 0, last_day: 0 } }
  Scope { trains: trains.keys(), first_day, last_day }
}

pub spec fn Proposal.withdraws(self, schedule: Schedule) -> Bool {
  any gone in @withdrawn { gone.id == schedule.id }
}

// `published` has to have every published schedule within the alteration's reach. Fails with
// NotPublished or a trains.Overlap.
pub fn Proposal.applied_to(self, published: [Schedule]) -> Timetable {
  // It leaves what's added and what isn't withdrawn, and nothing else.
  claim if succeeds {
    every code: Text, schedule: Schedule {
      result.train(code).schedules.has(schedule)
        == (schedule.train == code
          and (@added.has(schedule) or (published.has(schedule) and not @withdraws(schedule))))
    }
  }

  // It's refused only for a schedule that isn't there to withdraw, or a tie in what it would leave.
  claim fails
    == ((any gone in @withdrawn { not published.any(schedule => schedule.id == gone.id) })
      or has_tie(published.filter(schedule => not @withdraws(schedule)) + @added))

  withdrawn = Set.of(@withdrawn.map(schedule => schedule.id))
  if not Set.of(published.map(schedule => schedule.id)).has_all(withdrawn) { fail NotPublished {} }
  kept = published.filter(schedule => not withdrawn.has(schedule.id))
  Timetable.of(kept + @added)
}

// Returns the closures that it would leave, of these and its own.
pub fn Proposal.closures_left(self, published: [Closure]) -> List<Closure> {
  claim every closure: Closure {
    result.has(closure)
      == (@closures.has(closure)
        or (published.has(closure) and not any gone in @reopened { gone.id == closure.id }))
  }

  reopened = Set.of(@reopened.map(closure => closure.id))
  published.filter(closure => not reopened.has(closure.id)) + @closures
}

// Returns the first and the last operating day on which it could put a train on a closed leg, or
// none if it only reopens. A closure can meet the trains of the day before and the day after.
pub fn Proposal.days_at_risk(self) -> (Int, Int)? {
  claim (result is none) == (@added.is_empty() and @withdrawn.is_empty() and @closures.is_empty())
  claim if result is some((first, last)) {
    (every schedule in @added + @withdrawn {
      first <= schedule.calendar.first_day.number and schedule.calendar.last_day.number <= last
    })
      and every closure in @closures {
        first < closure.calendar.first_day.number and closure.calendar.last_day.number < last
      }
  }

  calendars = (@added + @withdrawn).map(schedule => schedule.calendar)
    + @closures.map(closure => closure.calendar)
  first = try calendars.map(calendar => calendar.first_day.number).min()
  last = try calendars.map(calendar => calendar.last_day.number).max()
  (first - 1, last + 1)
}
