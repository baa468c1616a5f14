// The routes for alterations. An alteration adds and removes schedules and closures, and is
// published all at once, whether it's one cancellation or a whole season. It can't be edited, so
// what an approver has read is what they publish.
import error
import format
import json { Json }
import sql { Row }
import server/db { Page, Tx }
import server/http { Created, SignedIn }
import server/owned
import server/row
import server/verbs { Verbs }
import ./access { Planner }
import ./rail/calendars { Calendar }
import ./rail/closures { Closure }
import ./rail/codes { Code }
import ./rail/cuts { CannotCut, Cut }
import ./rail/proposals { Proposal }
import ./rail/schedules { Priority, Schedule, Stop, Time, is_journey }
import ./refusals
import ./reviews
import ./revisions
import ./safety
import ./stored
import ./workload

pub fn add_routes(edit router: http.Router<Text>) {
  router.read("GET /alterations", list_alterations)

  // A season's timetable is one alteration.
  router.with(http.Options { ..workload.saving_limits, max_body: 8 << 20 }, large => {
    large.change("POST /alterations", enter)
  })

  router.with(workload.reading_limits, large => {
    large.query("GET /alterations/:id", show_alteration)
  })
}

type Title = Text where 1 <= it.char_count() <= 200

// ## Entering

const max_schedules = 10_000
const max_closure_days = 366

// Some of the work grows with the square of these sizes, so they're limited, far above any real
// need.
type NewStops = List<Stop> where it.size <= 200
type NewSchedules = List<NewSchedule> where it.size <= max_schedules
type NewClosures = List<NewClosure> where it.size <= 100
type ClosedStations = List<Code> where 2 <= it.size <= 200

data NewSchedule is Json {
  train: Code,
  calendar: Calendar,
  priority: Priority,
  stops: NewStops = [],
  is_cancellation: Bool = false,
  is_bus: Bool = false,
}

data NewClosure is Json { stations: ClosedStations, from: Time, until: Time, calendar: Calendar }

data NewAlteration is Json {
  title: Title,
  schedules: NewSchedules = [],
  withdraws: Set<Int> = Set(),
  closures: NewClosures = [],
  reopens: Set<Int> = Set(),
  cut_back: Bool = false,
}

fn NewAlteration.is_empty(self) -> Bool {
  @schedules.is_empty() and @withdraws.is_empty() and @closures.is_empty() and @reopens.is_empty()
}

data Entered is Json { id: Int, schedule_ids: List<Int>, closure_ids: List<Int> }

fn enter(planner: Planner, edit tx: Tx, new: NewAlteration) -> Created<Entered> {
  if new.is_empty() {
    fail refusals.invalid(
      "schedules",
      "can't be empty unless it has withdraws, closures or reopens",
    )
  }

  latest = revisions.latest(edit tx)
  stations = Set.of(tx.all<Text>("select code from {access.stations()}"))
  added = new_schedules(edit tx, new.schedules, stations)
  closures = new_closures(edit tx, new.closures, stations)
  to_withdraw = access.published_schedules(latest).where("id = any({new.withdraws.keys()})")
  withdrawn = stored.schedules(edit tx, to_withdraw)
  if withdrawn.size != new.withdraws.size { fail reviews.not_published() }
  reopened = reviews.closures_to_reopen(edit tx, new.reopens.keys(), latest)

  // Publishing checks these again, since other drafts may be published first.
  var proposal = Proposal { added, withdrawn, closures, reopened }, cut_count: Int? = none
  reviews.check_fits(edit tx, proposal, latest)
  if new.cut_back {
    room = max_schedules - new.schedules.size
    needed = safety.cuts_needed(edit tx, proposal, latest, room) catch CannotCut(reason) {
      fail refusals.invalid("cut_back", explain(reason))
    }

    // Nothing marks a schedule as a cut. `safety.check_cuts` takes the last `cut_count` of them, in
    // order of id, so the cuts have to get their ids after the planner's own schedules.
    proposal.added.append(cut_schedules(edit tx, needed))
    cut_count = needed.size
  } else {
    safety.check_no_closed_leg(edit tx, proposal, latest)
  }

  promise_version = revisions.promise_version(edit tx)
  id = row.required(tx.execute_one<Int>("""
    insert into {access.drafts_for_planner(planner)}
      (title, entered_by, promise_version_at_entry, cut_count)
    values ({new.title}, {planner.account_id}, {promise_version}, {cut_count}) returning id
    """))
  stored.add_schedules(edit tx, planner, id, proposal.added)
  stored.add_withdrawals(edit tx, planner, id, proposal.withdrawn)
  stored.add_closures(edit tx, planner, id, proposal.closures)
  stored.add_reopenings(edit tx, planner, id, proposal.reopened)
  Created(Entered {
    id,
    schedule_ids: proposal.added.map(schedule => schedule.id),
    closure_ids: proposal.closures.map(closure => closure.id),
  })
}

fn explain(reason: CannotCut) -> error.Sentence {
  match reason {
    :code_too_long(train) =>
      error.any_text("would give a piece of train {train} a code that's too long")
    :priority_too_high(train) =>
      error.any_text("would give train {train} a priority that's too high")
    :too_many_schedules => {
      // A text that has a comma in it would be put in quotes.
      (thousands, rest) = (max_schedules / 1000, (max_schedules % 1000).zero_pad(3))
      error.any_text("would give the draft more than {thousands},{rest} schedules")
    }
  }
}

expect "{explain(:too_many_schedules)}" == "would give the draft more than 10,000 schedules"

// Checks each entry, and gives it an id.
fn new_schedules(edit tx: Tx, entries: [NewSchedule], stations: Set<Text>) -> List<Schedule> {
  claim if succeeds {
    every new in result {
      if new.stops.is_empty() { not new.is_bus } else { is_journey(new.stops) }
    }
  }

  ids = stored.new_schedule_ids(edit tx, entries.size)
  var added = List<Schedule>()
  for at, entry in entries {
    check_schedule("schedules[{at}]", entry, stations)
    NewSchedule { train, calendar, priority, stops, is_bus, .. } = entry
    added.push(Schedule { id: ids[at], train, calendar, priority, stops, is_bus })
  }

  added
}

// Gives each cut an id.
fn cut_schedules(edit tx: Tx, needed: [Cut]) -> List<Schedule> {
  claim if succeeds {
    every new in result { new.stops.is_empty() or is_journey(new.stops) }
  }

  // What's left of a train is a train, so a later closure still stops it.
  claim if succeeds {
    every new in result { not new.is_bus }
  }

  ids = stored.new_schedule_ids(edit tx, needed.size)
  var added = List<Schedule>()
  for at, cut in needed {
    Cut { train, calendar, priority, stops } = cut

    // No proof knows that what was read from the database is a journey.
    if not stops.is_empty() and schedules.journey_problem(stops) is not none {
      panic("a piece of a journey is a journey")
    }

    added.push(Schedule { id: ids[at], train, calendar, priority, stops, is_bus: false })
  }

  added
}

// A cancellation has to say that it's one, so that stops left out by mistake don't cancel a train.
fn check_schedule(field: Str, new: NewSchedule, stations: Set<Text>) {
  refusals.check_calendar("{field}.calendar", new.calendar)
  if new.is_cancellation {
    if new.is_bus {
      fail refusals.invalid("{field}.is_bus", "can't be true of a cancellation")
    }

    if new.stops.is_empty() { return }
    fail refusals.invalid("{field}.stops", "must be left out of a cancellation")
  }

  if schedules.journey_problem(new.stops) is some(problem) {
    fail refusals.invalid("{field}.stops", problem.message)
  }

  if new.stops.find_where(stop => not stations.has(stop.station)) is some(at) {
    fail refusals.invalid("{field}.stops[{at}].station", "isn't a station")
  }
}

// Checks each entry, and gives it an id.
fn new_closures(edit tx: Tx, entries: [NewClosure], stations: Set<Text>) -> List<Closure> {
  ids = stored.new_closure_ids(edit tx, entries.size)
  var added = List<Closure>()
  for at, entry in entries {
    check_closure("closures[{at}]", entry, stations)
    NewClosure { from, until, calendar, .. } = entry
    added.push(Closure { id: ids[at], stations: Set.of(entry.stations), from, until, calendar })
  }

  added
}

fn check_closure(field: Str, new: NewClosure, stations: Set<Text>) {
  for at, code in new.stations {
    if not stations.has(code) {
      fail refusals.invalid("{field}.stations[{at}]", "isn't a station")
    }

    if new.stations[..at].has(code) {
      fail refusals.invalid("{field}.stations[{at}]", "is named twice")
    }
  }

  if new.until.minutes <= new.from.minutes {
    fail refusals.invalid("{field}.until", "must be after from, so write 29:00 for 05:00 next day")
  }

  refusals.check_calendar("{field}.calendar", new.calendar)
  if new.calendar.last_day.number - new.calendar.first_day.number + 1 > max_closure_days {
    fail refusals.invalid("{field}.calendar", "must span at most {max_closure_days} days")
  }
}

// ## Reading

type Status = draft | published | discarded
Status is Json
Status is Row

data Alteration is Json, Row {
  id: Int,
  title: Title,
  status: Status,
  entered_by: Int,
  revision: Int?,
  published_by: Int?,
  published_at: Moment?,
}

data Filter is http.Query { status: Status? = none }

fn list_alterations(
  caller: SignedIn<Text>,
  filter: Filter,
  paging: owned.Wanted<100>,
) -> Page<Alteration> {
  var rows = access.alterations(caller)
  if filter.status is some(status) { rows = rows.where("status = {status}") }
  db.page<Alteration>(rows, "id", paging.page())
}

data ShownSchedule is Json { schedule: format.Flat<Schedule>, is_cancellation: Bool }

data ShownAlteration is Json {
  alteration: format.Flat<Alteration>,
  schedules: List<ShownSchedule>,
  withdraws: List<ShownSchedule>,
  closures: List<Closure>,
  reopens: List<Closure>,
}

fn show_alteration(caller: SignedIn<Text>, edit tx: Tx, id: Int) -> ShownAlteration {
  alteration = error.found(tx.find<Alteration>(access.alterations(caller), id))
  proposal = reviews.read(edit tx, caller, id)
  ShownAlteration {
    alteration: format.Flat(alteration),
    schedules: proposal.added.map(shown),
    withdraws: proposal.withdrawn.map(shown),
    closures: proposal.closures,
    reopens: proposal.reopened,
  }
}

fn shown(schedule: Schedule) -> ShownSchedule {
  ShownSchedule { schedule: format.Flat(schedule), is_cancellation: schedule.is_cancellation() }
}
