// What an alteration would do to the published timetable.
import error
import server/db { Tx }
import server/http { SignedIn }
import ./access
import ./rail/schedules { Schedule }
import ./rail/timetables { Timetable }
import ./rail/trains { Overlap }
import ./stored

pub data Proposal { added: List<Schedule>, withdrawn: List<Schedule> }

pub fn read(edit tx: Tx, caller: SignedIn<Text>, alteration_id: Int) -> Proposal {
  Proposal {
    added: stored.schedules(edit tx, access.schedules_in(caller, alteration_id)),
    withdrawn: stored.schedules(edit tx, access.schedules_withdrawn_by(caller, alteration_id)),
  }
}

// An alteration changes nothing outside these trains and these days.
data Reach { trains: List<Text>, first_day: Int, last_day: Int }

fn Proposal.reach(self) -> Reach {
  var trains = Set<Text>(), first_day = Int.max_value(), last_day = Int.min_value()
  for schedule in @added + @withdrawn {
    trains.add(schedule.train)
    first_day = min(first_day, schedule.calendar.first_day.number)
    last_day = max(last_day, schedule.calendar.last_day.number)
  }

  if trains.is_empty() { panic("an empty alteration is refused on entry") }
  Reach { trains: trains.keys(), first_day, last_day }
}

// Fails with 409 unless it could be published on top of that revision.
pub fn Proposal.check_against(self, edit tx: Tx, revision: Int) {
  reach = @reach()
  _ = @applied_to(
    stored.published(edit tx, revision, reach.trains, reach.first_day, reach.last_day)
  )
}

// `published` has to have every published schedule within the alteration's reach.
fn Proposal.applied_to(self, published: [Schedule]) -> Timetable {
  withdrawn = Set.of(@withdrawn.map(schedule => schedule.id))
  kept = published.filter(schedule => not withdrawn.has(schedule.id))
  if published.size - kept.size != withdrawn.size { fail not_published() }
  Timetable.of(kept + @added) catch overlap { fail overlap_error(overlap) }
}

pub fn not_published() -> error.Error {
  error.conflict("it withdraws a schedule that isn't in the timetable", code: "not_published")
}

// The train is a Code, so its name is safe to log and to send back.
fn overlap_error(overlap: Overlap) -> error.Error {
  Overlap { train, priority, day } = overlap
  error.conflict(
    error.any_text("train {train} would have two schedules of priority {priority} on {day}"),
    code: "overlap",
  )
}
