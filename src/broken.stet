// The route that reports broken connections.
import json { Json }
import server/db { Tx }
import server/http { Anyone }
import server/verbs { Verbs }
import ./access
import ./rail/calendars { Day }
import ./rail/codes { Code }
import ./rail/connections { Breach, Connection }
import ./revisions
import ./stored

pub fn add_routes(edit router: http.Router<Text>) {
  router.query("GET /broken-connections/:operating_day", list_broken)
}

data Broken is Json {
  connection_id: Int,
  station: Code,
  feeder: Code,
  onward: Code,
  reason: Literal,
  minutes_to_change: Int?,
  transfer_minutes: Int,
}

fn describe(connection: Connection, breach: Breach) -> Broken {
  Broken {
    connection_id: connection.id,
    station: connection.promise.station,
    feeder: connection.promise.feeder,
    onward: connection.promise.onward,
    reason: reason_for(breach),
    minutes_to_change: if breach is :too_little_time(minutes) { minutes } else { none },
    transfer_minutes: connection.transfer_minutes,
  }
}

table reason_for(breach: Breach) -> Literal {
  :feeder_does_not_run  => "feeder_does_not_run"
  :feeder_does_not_stop => "feeder_does_not_stop"
  :onward_does_not_run  => "onward_does_not_run"
  :onward_does_not_stop => "onward_does_not_stop"
  :too_little_time(_)   => "too_little_time"
}

data Filter is http.Query { station: Code? = none }
data BrokenOnDay is Json { revision: Int, broken: List<Broken> }

fn list_broken(_: Anyone, edit tx: Tx, operating_day: Day, filter: Filter) -> BrokenOnDay {
  day = operating_day.number
  var rows = access.promises()
  if filter.station is some(station) { rows = rows.where("station = {station}") }
  promised = stored.connections(edit tx, rows, day, day)
    .filter(connection => connection.promise.calendar.covers(day))

  // The onward train may set out a day before the feeder, or a day after.
  revision = revisions.latest(edit tx)
  timetable = stored.timetable(edit tx, revision, connections.trains_in(promised), day - 1, day + 1)

  broken = promised.filter_map(connection => {
    feeder = timetable.train(connection.promise.feeder)
    onward = timetable.train(connection.promise.onward)
    describe(connection, try connection.breach_on(feeder, onward, day))
  })

  BrokenOnDay { revision, broken }
}
