// The routes for a station's departure list, and for what has changed in it.
import json { Json }
import server/db { Tx }
import server/http { Anyone }
import server/verbs { Verbs }
import ./rail/calendars { Day }
import ./rail/codes { Code }
import ./rail/comparisons
import ./rail/departures { Departure }
import ./rail/schedules { Stop, Time }
import ./rail/scopes { Scope }
import ./rail/spans { Span }
import ./refusals
import ./revisions { AsOf }
import ./stations
import ./stored

pub fn add_routes(edit router: http.Router<Text>) {
  // The work grows with the number of trains at the station, and not with anything a caller sends.
  router.with(http.Options { cpu: 2s }, busy => {
    busy.query("GET /stations/:station/departures/:date", list_departures)
    busy.query("GET /stations/:station/departures/:date/changes", list_changes)
  })
}

// `time` is what the station's clock shows, so it's always before 24:00.
data Listed is Json {
  time: Time,
  train: Text,
  operating_day: Day,
  destination: Text,
  schedule_id: Int,
  is_bus: Bool,
}

// A passenger keeps `revision`, to ask later what has changed.
data Board is Json { revision: Int, departures: List<Listed> }

fn list_departures(_: Anyone, edit tx: Tx, station: Code, date: Day, as_of: AsOf) -> Board {
  stations.check_exists(edit tx, station)
  revision = as_of.find(edit tx)
  days = Span.with_day_before(date.number)
  calling = stored.trains_calling_at(edit tx, revision, station, days)
  timetable = stored.timetable(edit tx, revision, Scope { trains: calling, days })

  var listed = List<Listed>()
  for code, train in timetable.trains {
    for departure in departures.on_date(train, station, date.number) {
      listed.push(Listed {
        time: departure.time.on_the_clock(),
        train: code,
        operating_day: Day { number: departure.operating_day },
        destination: departure.destination(),
        schedule_id: departure.schedule_id,
        is_bus: departure.is_bus,
      })
    }
  }

  listed.sort_by(entry => (entry.time.minutes, entry.train[..]))
  Board { revision, departures: listed }
}

// Its times are on the operating day, since it may be on either side of midnight.
data Version is Json { departure: Time, onward: List<Stop>, schedule_id: Int, is_bus: Bool }

type ChangeKind = added | removed | altered

data ListedChange is Json {
  change: ChangeKind,
  train: Text,
  operating_day: Day,
  was: Version?,
  now: Version?,
}

data Comparison is Json { from_revision: Int, revision: Int, changes: List<ListedChange> }

fn list_changes(_: Anyone, edit tx: Tx, station: Code, date: Day, looked_up: AsOf) -> Comparison {
  stations.check_exists(edit tx, station)
  if looked_up.revision is none and looked_up.at is none {
    fail refusals.invalid("revision", "is needed, or else the time at which it was looked up")
  }

  (from_revision, revision) = (looked_up.find(edit tx), revisions.latest(edit tx))
  days = Span.with_day_before(date.number)
  var calling = Set.of(stored.trains_calling_at(edit tx, from_revision, station, days))
  calling.extend(stored.trains_calling_at(edit tx, revision, station, days))
  altered =
    stored.trains_altered(edit tx, from_revision, revision, days).filter(code => calling.has(code))
  scope = Scope { trains: altered, days }
  before = stored.timetable(edit tx, from_revision, scope)
  after = stored.timetable(edit tx, revision, scope)

  var changes = List<ListedChange>()
  for code in scope.trains {
    for change in comparisons.on_date(before.train(code), after.train(code), station, date.number) {
      changes.push(ListedChange {
        change: if change.was is none {
          :added
        } else if change.now is none {
          :removed
        } else {
          :altered
        },
        train: code,
        operating_day: Day { number: change.operating_day },
        was: change.was.map(version_of),
        now: change.now.map(version_of),
      })
    }
  }

  changes.sort_by(entry => (entry.minute(), entry.train[..]))
  Comparison { from_revision, revision, changes }
}

fn version_of(departure: Departure) -> Version {
  Version {
    departure: departure.time,
    onward: departure.onward,
    schedule_id: departure.schedule_id,
    is_bus: departure.is_bus,
  }
}

// Changes are listed by when the passenger expected the train, or by its new time if it's new.
fn ListedChange.minute(self) -> Int {
  departure = @was?.departure else @now?.departure else panic("a change has at least one side")
  @operating_day.number * schedules.minutes_per_day + departure.minutes
}
