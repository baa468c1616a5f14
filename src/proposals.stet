// What an alteration would do to the published timetable.
import error
import server/db { Tx }
import server/http { SignedIn }
import ./access
import ./rail/schedules { Schedule }
import ./rail/timetables { Timetable }
import ./rail/trains { Overlap }
import ./stored

pub data Proposal { added: List<Schedule> }

pub fn read(edit tx: Tx, caller: SignedIn<Text>, alteration_id: Int) -> Proposal {
  Proposal { added: stored.schedules(edit tx, access.schedules_in(caller, alteration_id)) }
}

// Fails with 409 unless it could be published on top of that revision.
pub fn Proposal.check_against(self, edit tx: Tx, revision: Int) {
  first = @added.map(schedule => schedule.calendar.first_day.number).min() else return
  last = @added.map(schedule => schedule.calendar.last_day.number).max() else return
  altered = @added.map(schedule => schedule.train)
  published = stored.published(edit tx, revision, altered, first, last)
  _ = Timetable.of(published + @added) catch overlap { fail overlap_error(overlap) }
}

// The train is a Code, so its name is safe to log and to send back.
fn overlap_error(overlap: Overlap) -> error.Error {
  Overlap { train, priority, day } = overlap
  error.conflict(
    error.any_text("train {train} would have two schedules of priority {priority} on {day}"),
    code: "overlap",
  )
}
