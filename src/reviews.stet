// Loads what's needed to judge an alteration against the published timetable.
import error
import sql
import server/db { Tx }
import server/http { SignedIn }
import ./access { Promises }
import ./rail/connections { Connection }
import ./rail/impacts { Case, Impact }
import ./rail/proposals { NotPublished, Proposal }
import ./rail/schedules { Schedule }
import ./rail/scopes { Scope }
import ./rail/timetables { Timetable }
import ./rail/trains { Overlap }
import ./stored

pub fn read(edit tx: Tx, caller: SignedIn<Text>, alteration_id: Int) -> Proposal {
  Proposal {
    added: stored.schedules(edit tx, access.schedules_in(caller, alteration_id)),
    withdrawn: stored.schedules(edit tx, access.schedules_withdrawn_by(caller, alteration_id)),
  }
}

// Fails with 409 unless it could be published on top of that revision.
pub fn check_against(edit tx: Tx, proposal: Proposal, revision: Int) {
  _ = applied(proposal, stored.published(edit tx, revision, proposal.reach()))
}

// Returns which of these promises it breaks if it's published on top of that revision, and when.
// Fails as `check_against` does.
pub fn impacts(
  edit tx: Tx,
  proposal: Proposal,
  revision: Int,
  promises: sql.Rows<Promises>,
) -> List<(Connection, Impact)> {
  reach = proposal.reach()

  // A promise goes by the feeder's days, and the onward train may be a day to either side. So the
  // promises at risk reach one day further than the alteration, and their schedules two.
  at_risk = promises.where("feeder = any({reach.trains}) or onward = any({reach.trains})")
  promised = stored.connections(edit tx, at_risk, reach.first_day - 1, reach.last_day + 1)
  trains = reach.trains + connections.trains_in(promised)
  needed = Scope { trains, first_day: reach.first_day - 2, last_day: reach.last_day + 2 }
  published = stored.published(edit tx, revision, needed)

  // Further out these two lack schedules, but they lack the same ones, so no impact is found there.
  (before, after) = (stored.as_timetable(published), applied(proposal, published))
  promised.flat_map(connection => {
    (feeder, onward) = (connection.promise.feeder, connection.promise.onward)
    case = Case {
      connection,
      old_feeder: before.train(feeder),
      old_onward: before.train(onward),
      new_feeder: after.train(feeder),
      new_onward: after.train(onward),
    }

    case.impacts().map(impact => (copy connection, copy impact))
  })
}

fn applied(proposal: Proposal, published: [Schedule]) -> Timetable {
  proposal.applied_to(published) catch refusal {
    match refusal {
      NotPublished(_) => fail not_published()
      Overlap(overlap) => fail overlap_error(overlap)
    }
  }
}

pub fn not_published() -> error.Error {
  error.conflict("it withdraws a schedule that isn't in the timetable", code: "not_published")
}

// The train is a Code, so its name is safe to log and to send back.
fn overlap_error(overlap: Overlap) -> error.Error {
  Overlap { train, priority, day } = overlap
  error.conflict(
    error.any_text("train {train} would have two schedules of priority {priority} on {day}"),
    code: "overlap",
  )
}
