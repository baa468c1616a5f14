// Every connection that an alteration breaks. A railway is too large to load for each report, so
// this says which part of it is needed, and proves that the rest would make no difference.
import ./calendars { DayNumber }
import ./connections { Connection, Promise }
import ./impacts { Case, Harm, Impact }
import ./proposals { Proposal }
import ./schedules { Schedule }
import ./scopes { Scope }
import ./timelines { Timeline }
import ./timetables { Timetable }
import ./trains { same_choice }

// ## What to load
// A promise goes by the feeder's days, and the onward train may be a day to either side. So the
// promises at risk reach one day further than the alteration, and their schedules two.

pub spec fn has_promises_at_risk(scope: Scope, proposal: Proposal) -> Bool {
  proposal.is_within(scope, margin: 1)
}

pub fn promises_at_risk(proposal: Proposal) -> Scope {
  claim has_promises_at_risk(result, proposal)

  Scope { trains, days } = proposal.reach()
  Scope { trains, days: days.widened(1) }
}

pub spec fn has_schedules_needed(scope: Scope, proposal: Proposal, promised: [Connection]) -> Bool {
  proposal.is_within(scope, margin: 2) and every connection in promised {
    scope.trains.has(connection.promise.feeder) and scope.trains.has(connection.promise.onward)
  }
}

pub fn schedules_needed(proposal: Proposal, promised: [Connection]) -> Scope {
  claim has_schedules_needed(result, proposal, promised)

  Scope { trains, days } = proposal.reach()
  Scope { trains: trains + connections.trains_in(promised), days: days.widened(2) }
}

// ## The report

// The feeder runs in neither timetable, and the onward train only in the second.
spec fn forgets_feeder(before: Timetable, after: Timetable, promise: Promise, day: Int) -> Bool {
  not before.train(promise.feeder).runs_on(day)
    and not after.train(promise.feeder).runs_on(day)
    and not before.train(promise.onward).runs_on(day + promise.onward_day_offset)
    and after.train(promise.onward).runs_on(day + promise.onward_day_offset)
}

// The connection is promised on that day and left broken. It wasn't broken in that way before, or
// else its feeder has been forgotten.
spec fn is_harmed(
  before: Timetable,
  after: Timetable,
  connection: Connection,
  day: Int,
  harm: Harm,
) -> Bool {
  (feeder, onward) = (connection.promise.feeder, connection.promise.onward)
  was = connection.breach_on(before.train(feeder), before.train(onward), day)
  connection.promise.calendar.covers(day)
    and connection.breach_on(after.train(feeder), after.train(onward), day) == some(harm.breach)
    and (was != some(harm.breach) or forgets_feeder(before, after, connection.promise, day))
    and harm.was_kept == (was is none)
}

spec fn tells(
  report: [(Connection, Impact)],
  connection: Connection,
  day: Int,
  harm: Harm,
) -> Bool {
  any entry in report {
    entry.0 == connection and entry.1.calendar.covers(day) and entry.1.harm == harm
  }
}

fn timelines_in(timetable: Timetable, codes: [Text]) -> Map<Text, Timeline> {
  claim every code in codes {
    result.get(code) is some(timeline) and timeline.train == timetable.train(code)
  }

  var by_code = Map<Text, Timeline>()
  for code in codes { by_code[code] = Timeline(timetable.train(code)) }
  by_code
}

// Returns which of these connections are broken in going from one timetable to the other, and when.
fn between(
  before: Timetable,
  after: Timetable,
  promised: [Connection],
) -> List<(Connection, Impact)> {
  claim every connection: Connection, day: Int, harm: Harm {
    tells(result, connection, day, harm)
      == (promised.has(connection) and is_harmed(before, after, connection, day, harm))
  }

  codes = connections.trains_in(promised)
  (was, now) = (timelines_in(before, codes), timelines_in(after, codes))
  promised.flat_map(connection => {
    (feeder, onward) = (connection.promise.feeder, connection.promise.onward)
    case = Case {
      connection,
      old_feeder: was[feeder],
      old_onward: was[onward],
      new_feeder: now[feeder],
      new_onward: now[onward],
    }

    prove case.old_feeder.train == before.train(feeder)
      and case.old_onward.train == before.train(onward)
    prove case.new_feeder.train == after.train(feeder)
      and case.new_onward.train == after.train(onward)
    case.impacts().map(impact => (copy connection, copy impact))
  })
}

// Returns the connections that it breaks, and when. Fails as `Proposal.applied_to` does.
pub fn of(
  proposal: Proposal,
  promised: [Connection],
  published: [Schedule],
) -> List<(Connection, Impact)> {
  between(Timetable.of_revision(published), proposal.applied_to(published), promised)
}

// ## Why that's enough

// The connection depends on this schedule, on that one of the feeder's days.
spec fn bears_on(schedule: Schedule, promise: Promise, day: Int) -> Bool {
  (schedule.train == promise.feeder and schedule.calendar.covers(day))
    or (schedule.train == promise.onward
      and schedule.calendar.covers(day + promise.onward_day_offset))
}

// Two timetables that agree on the schedules that bear on a connection give it the same verdict.
proof fn same_verdict(a: Timetable, b: Timetable, connection: Connection, day: DayNumber) {
  spec feeder = connection.promise.feeder
  spec onward = connection.promise.onward
  spec onward_day = day + connection.promise.onward_day_offset

  require every code: Text, schedule: Schedule {
    if schedule.train != code or bears_on(schedule, connection.promise, day) {
      a.train(code).schedules.has(schedule) == b.train(code).schedules.has(schedule)
    }
  }

  claim connection.breach_on(a.train(feeder), a.train(onward), day)
    == connection.breach_on(b.train(feeder), b.train(onward), day)
  claim a.train(feeder).runs_on(day) == b.train(feeder).runs_on(day)
  claim a.train(onward).runs_on(onward_day) == b.train(onward).runs_on(onward_day)

  same_choice(a.train(feeder), b.train(feeder), day)
  same_choice(a.train(onward), b.train(onward), onward_day)
}

// The report on the part that's loaded has just the harm that's done to the whole railway.
pub proof fn misses_nothing(
  all_connections: [Connection],
  all_schedules: [Schedule],
  proposal: Proposal,
  at_risk: Scope,
  promised: [Connection],
  needed: Scope,
  published: [Schedule],
  connection: Connection,
  day: Int,
  harm: Harm,
) {
  require has_promises_at_risk(at_risk, proposal), has_schedules_needed(needed, proposal, promised)

  // The database returned what it was asked for, and an id names one schedule.
  require every one: Connection {
    promised.has(one) == (all_connections.has(one) and at_risk.takes_promise(one.promise))
  }

  require every one: Schedule {
    published.has(one) == (all_schedules.has(one) and needed.takes_schedule(one))
  }

  require every one in all_schedules {
    if proposal.withdraws(one) { proposal.withdrawn.has(one) }
  }

  claim if of(proposal, promised, published) returns report
      and Timetable.of(all_schedules) returns before
      and proposal.applied_to(all_schedules) returns after {
    tells(report, connection, day, harm)
      == (all_connections.has(connection) and is_harmed(before, after, connection, day, harm))
  } by {
    if Timetable.of(all_schedules) returns before
        and proposal.applied_to(all_schedules) returns after
        and Timetable.of(published) returns loaded_before
        and proposal.applied_to(published) returns loaded_after
        and connection.promise.calendar.covers(day) {
      if any schedule in proposal.added + proposal.withdrawn {
        bears_on(schedule, connection.promise, day)
      } {
        // The alteration touches this day, so the promise and all that it depends on were loaded.
        prove at_risk.takes_promise(connection.promise)
        if promised.has(connection) {
          // This is what the two days to either side are for.
          prove every schedule: Schedule {
            if bears_on(schedule, connection.promise, day) { needed.takes_schedule(schedule) }
          }

          same_verdict(loaded_before, before, connection, day)
          same_verdict(loaded_after, after, connection, day)
        }
      } else {
        // It doesn't. Schedules may be missing here, but the same ones are missing before and
        // after.
        same_verdict(before, after, connection, day)
        same_verdict(loaded_before, loaded_after, connection, day)
      }
    }
  }
}
