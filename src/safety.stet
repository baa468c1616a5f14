// Keeps trains out of the work. The published timetable never has a train on a closed leg, so only
// an alteration's own trains and its own closures can bring one about, as rail/clearance.stet
// proves. NOTES.md has the one exception, which an earlier release may have published.
//
// An alteration that's given to these functions has to fit, as `reviews.check_fits` and
// `Review.impacts` both check.
import error
import server/db { Tx }
import ./rail/cuts { CannotCut, Cut }
import ./rail/obstructions { Obstruction, Worksites }
import ./rail/proposals { Proposal }
import ./rail/scopes { Scope }
import ./rail/spans { Span }
import ./rail/stale_cuts
import ./rail/timetables { Timetable }
import ./stored
import ./workload

// The closures that an alteration would leave, on the days when it could put a train on them.
data Risk { worksites: Worksites, days: Span }

// Returns none if no closure is near, so that no schedule has to be loaded.
fn risk_of(edit tx: Tx, proposal: Proposal, revision: Int) -> Risk? {
  days = try proposal.days_at_risk()
  nearby = stored.published_closures(edit tx, revision, days.widened(1))
  worksites = Worksites(proposal.closures_left(nearby), days)
  if worksites.days.is_empty() { none } else { Risk { worksites, days } }
}

// Trying each train on each closed day may take seconds.
fn wait_to_compute(edit tx: Tx) {
  workload.wait_for_own_turn(edit tx)
  workload.allow_long_computing(edit tx)
}

// Returns its own trains and those that pass its closures, on those days.
fn scope_at_risk(edit tx: Tx, proposal: Proposal, revision: Int, days: Span) -> Scope {
  stations = Set.of(proposal.closures.flat_map(closure => closure.stations.keys())).keys()
  passing = stored.trains_between(edit tx, revision, stations, days)
  Scope { trains: proposal.reach().trains + passing, days }
}

fn timetable_left(edit tx: Tx, proposal: Proposal, revision: Int, scope: Scope) -> Timetable {
  published = stored.published(edit tx, revision, scope)
  proposal.applied_to(published) catch _ { panic("it is known to fit") }
}

// Fails with 409 if publishing it on top of that revision would leave a train on a closed leg.
pub fn check_no_closed_leg(edit tx: Tx, proposal: Proposal, revision: Int) {
  Risk { worksites, days } = risk_of(edit tx, proposal, revision) else return
  wait_to_compute(edit tx)
  scope = scope_at_risk(edit tx, proposal, revision, days)
  timetable = timetable_left(edit tx, proposal, revision, scope)
  Obstruction { train, operating_day } = worksites.obstruction_in(timetable) else return

  // The train is a Code, so its name is safe to log and to send back.
  fail error.conflict(
    error.any_text("train {train} would run a closed leg on its operating day {operating_day}"),
    code: "line_closed",
  )
}

// Returns the schedules that it needs in order to pass that check. Fails with a CannotCut if they
// can't be made, or if there would be more than `room`.
pub fn cuts_needed(edit tx: Tx, proposal: Proposal, revision: Int, room: Size) -> List<Cut> {
  Risk { worksites, days } = risk_of(edit tx, proposal, revision) else return []
  wait_to_compute(edit tx)
  scope = scope_at_risk(edit tx, proposal, revision, days)
  trains = scope.trains + stored.trains_numbered_after(edit tx, revision, scope)
  timetable = timetable_left(edit tx, proposal, revision, Scope { trains, days })
  cuts.clearing(worksites, timetable, room)
}

// Fails with 409 unless its last `cut_count` schedules are what cutting back the rest would now
// give. `alterations.enter` saves them last. However many schedules the fresh cuts would take, only
// their runs count.
pub fn check_cuts(edit tx: Tx, take proposal: Proposal, revision: Int, cut_count: Size) {
  var uncut = proposal
  saved = uncut.added.split_off(uncut.added.size - cut_count).map(stale_cuts.saved_as)
  needed = cuts_needed(edit tx, uncut, revision, Size.largest()) catch CannotCut(_) {
    fail cuts_out_of_date()
  }

  if not stale_cuts.are_alike(saved, needed) { fail cuts_out_of_date() }
}

fn cuts_out_of_date() -> error.Error {
  error.conflict(
    "cutting back would now give other schedules, so discard it and enter it again",
    code: "cuts_out_of_date",
  )
}
