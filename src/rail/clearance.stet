// Why it's enough to look for closed legs in the part of the railway that an alteration touches.
import ./closures { Closure }
import ./obstructions { Worksites, has_closed_leg, is_closed, is_obstructed }
import ./proposals { Proposal }
import ./schedules { Schedule, Stop }
import ./scopes { Scope }
import ./timetables { Timetable }
import ./trains { same_choice }

// One of its legs is between two of the closure's stations.
spec fn passes(stops: [Stop], closure: Closure) -> Bool {
  any leg in 0..stops.size - 1 {
    closure.stations.has(stops[leg].station) and closure.stations.has(stops[leg + 1].station)
  }
}

spec fn may_meet(closure: Closure, stops: [Stop], day: Int) -> Bool {
  passes(stops, closure)
    and closure.calendar.first_day.number - 1 <= day <= closure.calendar.last_day.number + 1
}

// Leaving out closures that can't meet a run opens none of its legs.
proof fn still_closed(all: [Closure], kept: [Closure], schedule: Schedule, day: Int) {
  require every one in all { kept.has(one) or not may_meet(one, schedule.stops, day) }
  claim if has_closed_leg(all, schedule, day) { has_closed_leg(kept, schedule, day) }
}

// If a train had no closed leg on a day, and none is found in what's loaded, it still has none.
pub proof fn stays_clear(
  all_closures: [Closure],
  all_schedules: [Schedule],
  proposal: Proposal,
  scope: Scope,
  nearby: [Closure],
  published: [Schedule],
  code: Text,
  day: Int,
) {
  // The scope has the alteration's days and trains, and the trains that pass its closures.
  require proposal.days_at_risk() == some(scope.days)
  require proposal.is_within(scope, margin: 0)
  require every one in all_schedules {
    if scope.days.meets(one.calendar) and any new in proposal.closures { passes(one.stops, new) } {
      scope.trains.has(one.train)
    }
  }

  // The database returned what it was asked for, and an id names one schedule.
  require every one: Closure {
    not all_closures.has(one)
      or nearby.has(one)
      or one.calendar.first_day.number > scope.days.last + 1
      or one.calendar.last_day.number < scope.days.first - 1
  }

  require every one: Schedule {
    published.has(one) == (all_schedules.has(one) and scope.takes_schedule(one))
  }

  require every one in all_schedules {
    if proposal.withdraws(one) { proposal.withdrawn.has(one) }
  }

  claim if Timetable.of(all_schedules) returns before
      and proposal.applied_to(all_schedules) returns after
      and proposal.applied_to(published) returns loaded
      and proposal.closures_left(all_closures) returns all_left
      and proposal.closures_left(nearby) returns left
      and Worksites(left, scope.days) returns worksites
      and not is_obstructed(all_closures, before.train(code), day)
      and worksites.obstruction_in(loaded) returns found
      and found is none {
    not is_obstructed(all_left, after.train(code), day)
  } by {
    if Timetable.of(all_schedules) returns before
        and proposal.applied_to(all_schedules) returns after
        and proposal.applied_to(published) returns loaded
        and proposal.closures_left(all_closures) returns all_left
        and proposal.closures_left(nearby) returns left
        and Worksites(left, scope.days) returns worksites
        and worksites.obstruction_in(loaded) returns found
        and found is none
        and after.train(code).schedule_on(day) is some(schedule) {
      if scope.trains.has(code) and scope.days.first <= day <= scope.days.last {
        // This run was checked, against every closure that could meet it.
        same_choice(loaded.train(code), after.train(code), day)

        still_closed(all_left, worksites.closures, schedule, day)
        prove not has_closed_leg(worksites.closures, schedule, day)
      } else {
        // It's the run that it was, and no new closure can meet it.
        same_choice(before.train(code), after.train(code), day)
        prove every new in proposal.closures { not may_meet(new, schedule.stops, day) }
        prove every one in all_left {
          all_closures.has(one) or not may_meet(one, schedule.stops, day)
        }

        still_closed(all_left, all_closures, schedule, day)
      }
    }
  }
}
