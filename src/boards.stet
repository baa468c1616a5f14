// The route for a station's departure list.
import error
import json { Json }
import server/db { Tx }
import server/http { Anyone }
import server/verbs { Verbs }
import ./access
import ./rail/calendars { Day }
import ./rail/codes { Code }
import ./rail/departures
import ./rail/schedules { Time }
import ./revisions { AsOf }
import ./stored

pub fn add_routes(edit router: http.Router<Text>) {
  router.query("GET /stations/:station/departures/:date", list_departures)
}

// `time` is what the station's clock shows, so it's always before 24:00.
data Listed is Json {
  time: Time,
  train: Text,
  operating_day: Day,
  destination: Text,
  schedule_id: Int,
}

// A passenger keeps `revision`, to ask later what has changed.
data Board is Json { revision: Int, departures: List<Listed> }

fn list_departures(_: Anyone, edit tx: Tx, station: Code, date: Day, as_of: AsOf) -> Board {
  check_station(edit tx, station)
  revision = as_of.find(edit tx)
  (eve, day) = (date.number - 1, date.number)
  calling = stored.trains_calling_at(edit tx, revision, station, eve, day)

  var listed = List<Listed>()
  for code, train in stored.timetable(edit tx, revision, calling, eve, day).trains {
    for departure in departures.on_date(train, station, day) {
      listed.push(Listed {
        time: departure.time.on_the_clock(),
        train: code,
        operating_day: Day { number: departure.operating_day },
        destination: departure.destination(),
        schedule_id: departure.schedule_id,
      })
    }
  }

  listed.sort_by(entry => (entry.time.minutes, entry.train[..]))
  Board { revision, departures: listed }
}

fn check_station(edit tx: Tx, code: Code) {
  _ = error.found(tx.one<Text>("select code from {access.stations()} where code = {code}"))
}
