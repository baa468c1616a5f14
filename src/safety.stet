// Keeps trains out of the work. The published timetable never has a train on a closed leg, so only
// an alteration's own trains and its own closures can bring one about.
import error
import server/db { Tx }
import ./rail/obstructions { Obstruction, Worksites }
import ./rail/proposals { Proposal }
import ./rail/scopes { Scope }
import ./rail/timetables { Timetable }
import ./stored

// The closures and the timetable as an alteration would leave them, wherever it could matter.
data Outcome { worksites: Worksites, timetable: Timetable }

// Returns none if no closure is near. The alteration has to have passed `reviews.check_against`.
fn outcome_of(edit tx: Tx, proposal: Proposal, revision: Int) -> Outcome? {
  (first, last) = try proposal.days_at_risk()
  nearby = stored.published_closures(edit tx, revision, first - 1, last + 1)
  worksites = Worksites(proposal.closures_left(nearby), first, last)
  if worksites.days.is_empty() { return none }

  stations = Set.of(proposal.closures.flat_map(closure => closure.stations.keys())).keys()
  trains = proposal.reach().trains + stored.trains_between(edit tx, revision, stations, first, last)
  published =
    stored.published(edit tx, revision, Scope { trains, first_day: first, last_day: last })
  timetable = proposal.applied_to(published) catch _ {
    panic("it was checked against this revision")
  }

  Outcome { worksites, timetable }
}

// Fails with 409 if publishing it on top of that revision would leave a train on a closed leg.
pub fn check_against(edit tx: Tx, proposal: Proposal, revision: Int) {
  outcome = outcome_of(edit tx, proposal, revision) else return
  Obstruction { train, operating_day } =
    outcome.worksites.obstruction_in(outcome.timetable) else return

  // The train is a Code, so its name is safe to log and to send back.
  fail error.conflict(
    error.any_text("train {train} would run a closed leg on its operating day {operating_day}"),
    code: "line_closed",
  )
}
