// What an alteration would do to the published timetable.
import error
import sql
import server/db { Tx }
import server/http { SignedIn }
import ./access { Promises }
import ./rail/connections { Connection }
import ./rail/impacts { Case, Impact }
import ./rail/schedules { Schedule }
import ./rail/timetables { Timetable }
import ./rail/trains { Overlap }
import ./stored

pub data Proposal { added: List<Schedule>, withdrawn: List<Schedule> }

pub fn read(edit tx: Tx, caller: SignedIn<Text>, alteration_id: Int) -> Proposal {
  Proposal {
    added: stored.schedules(edit tx, access.schedules_in(caller, alteration_id)),
    withdrawn: stored.schedules(edit tx, access.schedules_withdrawn_by(caller, alteration_id)),
  }
}

// An alteration changes nothing outside these trains and these days.
data Reach { trains: List<Text>, first_day: Int, last_day: Int }

fn Proposal.reach(self) -> Reach {
  var trains = Set<Text>(), first_day = Int.max_value(), last_day = Int.min_value()
  for schedule in @added + @withdrawn {
    trains.add(schedule.train)
    first_day = min(first_day, schedule.calendar.first_day.number)
    last_day = max(last_day, schedule.calendar.last_day.number)
  }

  if trains.is_empty() { panic("an empty alteration is refused on entry") }
  Reach { trains: trains.keys(), first_day, last_day }
}

// Fails with 409 unless it could be published on top of that revision.
pub fn Proposal.check_against(self, edit tx: Tx, revision: Int) {
  reach = @reach()
  _ = @applied_to(
    stored.published(edit tx, revision, reach.trains, reach.first_day, reach.last_day)
  )
}

// Returns which of these promises it breaks if it's published on top of that revision, and when.
// Fails as `check_against` does.
pub fn Proposal.impacts(
  self,
  edit tx: Tx,
  revision: Int,
  promises: sql.Rows<Promises>,
) -> List<(Connection, Impact)> {
  reach = @reach()

  // A promise goes by the feeder's days, and the onward train may be a day to either side. So the
  // promises at risk reach one day further than the alteration, and their schedules two.
  at_risk = promises.where("feeder = any({reach.trains}) or onward = any({reach.trains})")
  promised = stored.connections(edit tx, at_risk, reach.first_day - 1, reach.last_day + 1)
  trains = reach.trains + connections.trains_in(promised)
  published = stored.published(edit tx, revision, trains, reach.first_day - 2, reach.last_day + 2)

  // Further out these two lack schedules, but they lack the same ones, so no impact is found there.
  (before, after) = (stored.as_timetable(published), @applied_to(published))
  promised.flat_map(connection => {
    (feeder, onward) = (connection.promise.feeder, connection.promise.onward)
    case = Case {
      connection,
      old_feeder: before.train(feeder),
      old_onward: before.train(onward),
      new_feeder: after.train(feeder),
      new_onward: after.train(onward),
    }

    case.impacts().map(impact => (copy connection, copy impact))
  })
}

// `published` has to have every published schedule within the alteration's reach.
fn Proposal.applied_to(self, published: [Schedule]) -> Timetable {
  withdrawn = Set.of(@withdrawn.map(schedule => schedule.id))
  kept = published.filter(schedule => not withdrawn.has(schedule.id))
  if published.size - kept.size != withdrawn.size { fail not_published() }
  Timetable.of(kept + @added) catch overlap { fail overlap_error(overlap) }
}

pub fn not_published() -> error.Error {
  error.conflict("it withdraws a schedule that isn't in the timetable", code: "not_published")
}

// The train is a Code, so its name is safe to log and to send back.
fn overlap_error(overlap: Overlap) -> error.Error {
  Overlap { train, priority, day } = overlap
  error.conflict(
    error.any_text("train {train} would have two schedules of priority {priority} on {day}"),
    code: "overlap",
  )
}
