// Loads what's needed to judge an alteration against the published timetable.
import error
import sql
import server/db { Tx }
import server/http { SignedIn }
import ./access { Promises }
import ./rail/closures { Closure }
import ./rail/connections { Connection }
import ./rail/impacts { Impact }
import ./rail/proposals { NotPublished, Proposal }
import ./rail/reports
import ./rail/schedules { Schedule }
import ./rail/slots
import ./rail/trains { Overlap }
import ./stored

pub fn read(edit tx: Tx, caller: SignedIn<Text>, alteration_id: Int) -> Proposal {
  Proposal {
    added: stored.schedules(edit tx, access.schedules_in(caller, alteration_id)),
    withdrawn: stored.schedules(edit tx, access.schedules_withdrawn_by(caller, alteration_id)),
    closures: stored.closures(edit tx, access.closures_in(caller, alteration_id)),
    reopened: stored.closures(edit tx, access.closures_reopened_by(caller, alteration_id)),
  }
}

// Returns the closures with these ids, or fails with 409 unless that revision has all of them.
pub fn closures_to_reopen(edit tx: Tx, ids: [Int], revision: Int) -> List<Closure> {
  found = stored.closures(edit tx, access.published_closures(revision).where("id = any({ids})"))
  if found.size != ids.size {
    fail error.conflict("it reopens a closure that isn't in the timetable", code: "not_published")
  }

  found
}

// Fails with 409 if it withdraws a schedule that isn't in that revision, or adds one that would
// tie. Closures and cuts are for safety.stet to check.
pub fn check_fits(edit tx: Tx, proposal: Proposal, revision: Int) {
  var published = stored.published_slots(edit tx, revision, proposal.reach())

  // The closure doesn't own the list, so without `take` it would copy every slot.
  or_conflict(() => slots.check_fits(proposal, published.take()))
}

// An alteration, with the part of the railway that its report depends on.
pub type Review { proposal: read Proposal, promised: List<Connection>, published: List<Schedule> }

// That's all that `reports.misses_nothing` needs.
pub spec fn was_loaded(review: Review, proposal: Proposal, revision: Int) -> Bool {
  any stored.connections_in(_, _, at_risk) returned promised {
    any stored.published(_, loaded_revision, needed) returned published {
      loaded_revision == revision
        and reports.has_promises_at_risk(at_risk, proposal)
        and reports.has_schedules_needed(needed, proposal, promised)
        and identical(review, Review { proposal, promised, published })
    }
  }
}

// Loads what it takes to judge these promises, if it's published on top of that revision.
pub fn load(
  edit tx: Tx,
  proposal: Proposal,
  revision: Int,
  promises: sql.Rows<Promises>,
) -> Review {
  claim if succeeds { was_loaded(result, proposal, revision) }

  promised = stored.connections_in(edit tx, promises, reports.promises_at_risk(proposal))
  with_schedules(edit tx, proposal, revision, promised)
}

// Does the same, but returns none and loads no schedule if it could break none of them.
pub fn load_if_at_risk(
  edit tx: Tx,
  proposal: Proposal,
  revision: Int,
  promises: sql.Rows<Promises>,
) -> Review? {
  from proposal

  claim if succeeds {
    if result is some(review) {
      was_loaded(review, proposal, revision)
    } else {
      any stored.connections_in(_, _, at_risk) returned promised {
        reports.has_promises_at_risk(at_risk, proposal) and promised.is_empty()
      }
    }
  }

  promised = stored.connections_in(edit tx, promises, reports.promises_at_risk(proposal))
  if promised.is_empty() { none } else { with_schedules(edit tx, proposal, revision, promised) }
}

fn with_schedules(
  edit tx: Tx,
  proposal: Proposal,
  revision: Int,
  take promised: List<Connection>,
) -> Review {
  published = stored.published(edit tx, revision, reports.schedules_needed(proposal, promised))
  Review { proposal, promised, published }
}

// Returns which of those promises it breaks, and when. Fails as `check_fits` does.
pub fn Review.impacts(self) -> List<(Connection, Impact)> {
  claim if succeeds { result == reports.of(@proposal, @promised, @published) }

  // So publishing needn't call `check_fits` too.
  claim if succeeds { @proposal.applied_to(@published) succeeds }

  or_conflict(() => reports.of(@proposal, @promised, @published))
}

fn or_conflict<T>(judge: fn() -> T fails NotPublished | Overlap) -> T {
  judge() catch refusal {
    match refusal {
      NotPublished(_) => fail not_published()
      Overlap(overlap) => fail overlap_error(overlap)
    }
  }
}

pub fn not_published() -> error.Error {
  error.conflict("it withdraws a schedule that isn't in the timetable", code: "not_published")
}

// The train is a Code, so its name is safe to log and to send back.
fn overlap_error(overlap: Overlap) -> error.Error {
  Overlap { train, priority, day } = overlap
  error.conflict(
    error.any_text("train {train} would have two schedules of priority {priority} on {day}"),
    code: "overlap",
  )
}
