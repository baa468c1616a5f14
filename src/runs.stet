// The route that shows what one train does on one operating day.
import json { Json }
import server/db { Tx }
import server/http { Anyone }
import server/verbs { Verbs }
import ./rail/calendars { Day }
import ./rail/codes { Code }
import ./rail/schedules { Stop }
import ./rail/scopes { Scope }
import ./rail/spans { Span }
import ./revisions { AsOf }
import ./stored

pub fn add_routes(edit router: http.Router<Text>) {
  router.query("GET /trains/:train/runs/:operating_day", show_run)
}

type Status = runs | cancelled | not_scheduled

data Run is Json {
  revision: Int,
  status: Status,
  schedule_id: Int? = none,
  stops: List<Stop> = [],
  is_bus: Bool = false,
}

fn show_run(_: Anyone, edit tx: Tx, train: Code, operating_day: Day, as_of: AsOf) -> Run {
  revision = as_of.find(edit tx)
  day = operating_day.number
  timetable =
    stored.timetable(edit tx, revision, Scope { trains: [copy train], days: Span.of_day(day) })
  schedule = timetable.train(train).schedule_on(day)
    else return Run { revision, status: :not_scheduled }
  status: Status = if schedule.is_cancellation() { :cancelled } else { :runs }
  Run { revision, status, schedule_id: schedule.id, stops: schedule.stops, is_bus: schedule.is_bus }
}
