// The timetable that an alteration would leave.
import ./closures { Closure }
import ./schedules { Schedule }
import ./scopes { Scope }
import ./spans { Span }
import ./timetables { Timetable, has_tie }
import ./trains { tie_on }

pub data Proposal {
  added: List<Schedule>,
  withdrawn: List<Schedule>,
  closures: List<Closure>,
  reopened: List<Closure>,
}

// It withdraws a schedule that isn't in the timetable.
pub data NotPublished {}

// Every schedule that it adds or withdraws is in the scope, with `margin` days to spare at each
// end.
pub spec fn Proposal.is_within(self, scope: Scope, margin: Int) -> Bool {
  every schedule in @added + @withdrawn {
    scope.trains.has(schedule.train) and scope.days.contains(schedule.calendar, margin)
  }
}

// An alteration changes no schedule outside these trains and these days.
pub fn Proposal.reach(self) -> Scope {
  claim @is_within(result, margin: 0)

  // So it takes in any schedule that could tie with a new one.
  claim every new in @added {
    every other: Schedule, day: Int {
      if other.train == new.train and tie_on(new, other, day) { result.takes_schedule(other) }
    }
  }

  var trains = Set<Text>(), first = Int.max_value(), last = Int.min_value()
  for schedule in @added + @withdrawn {
    trains.add(schedule.train)
    first = min(first, schedule.calendar.first_day.number)
    last = max(last, schedule.calendar.last_day.number)
  }

  // With no trains, any day will do.
  if trains.is_empty() { return Scope { trains: [], days: Span.of_day(0) } }
  Scope { trains: trains.keys(), days: Span { first, last } }
}

pub spec fn Proposal.withdraws(self, schedule: Schedule) -> Bool {
  any gone in @withdrawn { gone.id == schedule.id }
}

// `published` has to have every published schedule within the alteration's reach. Fails with
// NotPublished or a trains.Overlap.
pub fn Proposal.applied_to(self, published: [Schedule]) -> Timetable {
  // It leaves what's added and what isn't withdrawn, and nothing else.
  claim if succeeds {
    every code: Text, schedule: Schedule {
      result.train(code).schedules.has(schedule)
        == (schedule.train == code
          and (@added.has(schedule) or (published.has(schedule) and not @withdraws(schedule))))
    }
  }

  // It's refused only for a schedule that isn't there to withdraw, or a tie in what it would leave.
  claim fails
    == ((any gone in @withdrawn { not published.any(schedule => schedule.id == gone.id) })
      or has_tie(published.filter(schedule => not @withdraws(schedule)) + @added))

  withdrawn = Set.of(@withdrawn.map(schedule => schedule.id))
  if not Set.of(published.map(schedule => schedule.id)).has_all(withdrawn) { fail NotPublished {} }
  kept = published.filter(schedule => not withdrawn.has(schedule.id))
  Timetable.of(kept + @added)
}

// Returns the closures that it would leave, of these and its own.
pub fn Proposal.closures_left(self, published: [Closure]) -> List<Closure> {
  claim every closure: Closure {
    result.has(closure)
      == (@closures.has(closure)
        or (published.has(closure) and not any gone in @reopened { gone.id == closure.id }))
  }

  reopened = Set.of(@reopened.map(closure => closure.id))
  published.filter(closure => not reopened.has(closure.id)) + @closures
}

// Returns the operating days on which it could put a train on a closed leg, or
// none if it only reopens. A closure can meet the trains of the day before and the day after.
pub fn Proposal.days_at_risk(self) -> Span? {
  claim (result is none) == (@added.is_empty() and @withdrawn.is_empty() and @closures.is_empty())
  claim if result is some(days) {
    (every schedule in @added + @withdrawn { days.contains(schedule.calendar, margin: 0) })
      and every closure in @closures { days.contains(closure.calendar, margin: 1) }
  }

  calendars = (@added + @withdrawn).map(schedule => schedule.calendar)
    + @closures.map(closure => closure.calendar)
  first = try calendars.map(calendar => calendar.first_day.number).min()
  last = try calendars.map(calendar => calendar.last_day.number).max()
  Span { first, last }.widened(1)
}
