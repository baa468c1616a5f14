// The routes that report broken connections: those of one day, and those that an alteration breaks.
import cores
import error
import format
import json { Json }
import sql { Row }
import server/db { Tx }
import server/http { Anyone, SignedIn }
import server/verbs { Verbs }
import ./access
import ./rail/calendars { Calendar, Day }
import ./rail/codes { Code }
import ./rail/connections { Breach, Connection }
import ./rail/scopes { Scope }
import ./rail/spans { Span }
import ./reviews
import ./revisions
import ./stations
import ./stored
import ./workload

pub fn add_routes(edit router: http.Router<Text>) {
  router.with(http.Options { cpu: 2s }, busy => {
    busy.query("GET /broken-connections/:operating_day", list_broken)
  })

  router.with(workload.reading_limits, large => {
    large.query("GET /alterations/:id/broken-connections", list_broken_by)
  })
}

data Broken is Json {
  connection_id: Int,
  station: Code,
  feeder: Code,
  onward: Code,
  reason: Literal,
  minutes_to_change: Int?,
  minutes_needed: Int?,
  transfer_minutes: Int,
  longest_wait_minutes: Int?,
}

fn describe(connection: Connection, breach: Breach) -> Broken {
  Broken {
    connection_id: connection.id,
    station: connection.promise.station,
    feeder: connection.promise.feeder,
    onward: connection.promise.onward,
    reason: reason_for(breach),
    minutes_to_change: match breach {
      :too_little_time(minutes, _) | :too_long_a_wait(minutes) => minutes
      else => none
    },
    minutes_needed: if breach is :too_little_time(_, needed) { needed } else { none },
    transfer_minutes: connection.transfer_minutes,
    longest_wait_minutes: if breach is :too_long_a_wait(_) {
      connection.promise.longest_wait_minutes
    } else {
      none
    },
  }
}

table reason_for(breach: Breach) -> Literal {
  :feeder_does_not_run   => "feeder_does_not_run"
  :feeder_does_not_stop  => "feeder_does_not_stop"
  :onward_does_not_run   => "onward_does_not_run"
  :onward_does_not_stop  => "onward_does_not_stop"
  :too_little_time(_, _) => "too_little_time"
  :too_long_a_wait(_)    => "too_long_a_wait"
}

data Filter is http.Query { station: Code? = none }
data BrokenOnDay is Json { revision: Int, broken: List<Broken> }

fn list_broken(_: Anyone, edit tx: Tx, operating_day: Day, filter: Filter) -> BrokenOnDay {
  day = operating_day.number
  var rows = access.promises()
  if filter.station is some(station) {
    stations.check_exists(edit tx, station)
    rows = rows.where("station = {station}")
  }

  promised = stored.connections(edit tx, rows, Span.of_day(day))
    .filter(connection => connection.promise.calendar.covers(day))

  // The onward train may set out a day before the feeder, or a day after.
  scope = Scope { trains: connections.trains_in(promised), days: Span.of_day(day).widened(1) }
  revision = revisions.latest(edit tx)
  timetable = stored.timetable(edit tx, revision, scope)

  broken = promised.filter_map(connection => {
    feeder = timetable.train(connection.promise.feeder)
    onward = timetable.train(connection.promise.onward)
    describe(connection, try connection.breach_on(feeder, onward, day))
  })

  BrokenOnDay { revision, broken }
}

data BrokenOnDays is Json { broken: format.Flat<Broken>, calendar: Calendar, was_kept: Bool }

data BrokenByAlteration is Json {
  against_revision: Int,
  against_promises: Int,
  against_alteration: Int,
  broken: List<BrokenOnDays>,
}

data Publication is Row { id: Int, revision: Int? }

// A published alteration is compared with the revision before it, and any other with the latest.
fn list_broken_by(caller: SignedIn<Text>, edit tx: Tx, id: Int) -> BrokenByAlteration {
  publication = error.found(tx.find<Publication>(access.alterations(caller), id))
  against_revision = if publication.revision is some(own) {
    own - 1
  } else {
    revisions.latest(edit tx)
  }

  against_promises = revisions.promise_version(edit tx)
  proposal = reviews.read(edit tx, caller, id)
  workload.allow_long_computing(edit tx)
  review = reviews.load(edit tx, proposal, against_revision, access.promises())

  // This may take seconds, and one account mustn't hold every core by asking for many at once.
  impacts = cores.compute(() => review.impacts()) else fail error.unavailable()
  broken = impacts.map(((connection, impact)) => BrokenOnDays {
    broken: format.Flat(describe(connection, impact.harm.breach)),
    calendar: impact.calendar,
    was_kept: impact.harm.was_kept,
  })

  BrokenByAlteration { against_revision, against_promises, against_alteration: id, broken }
}
