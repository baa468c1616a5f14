// Moves schedules, closures and promises between their tables and the types that the rules use.
import sql { Row }
import server/db { Tx }
import ./access { Closures, Planner, Promises, Schedules }
import ./rail/calendars { Calendar }
import ./rail/closures { Closure }
import ./rail/codes { Code }
import ./rail/connections { Connection }
import ./rail/schedules { Priority, Schedule, Stop, Time, is_journey }
import ./rail/scopes { Scope }
import ./rail/slots { Slot }
import ./rail/spans { Span }
import ./rail/timetables { Timetable }

// Leaves out the schedules, closures or promises whose dates are wholly outside these days. The
// proofs trust this to do as `Span.meets` says.
fn meeting<T: sql.Named>(rows: sql.Rows<T>, days: Span) -> sql.Rows<T> {
  rows.where(
    "first_day <= date 'epoch' + {days.last}::int and last_day >= date 'epoch' + {days.first}::int"
  )
}

// ## Schedules

data ScheduleRow is Row {
  id: Int,
  train: Code,
  calendar: Calendar,
  priority: Priority,
  is_bus: Bool,
}

data StopRow is Row { schedule_id: Int, position: Int, stop: Stop }

// Returns these schedules with their stops, in the order in which they were entered.
pub fn schedules(edit tx: Tx, rows: sql.Rows<Schedules>) -> List<Schedule> {
  var loaded = List<Schedule>()

  // A statement's rows take several times the memory of the stops that are made from them.
  for batch in schedule_rows(edit tx, rows).chunks(2000) {
    ids = batch.map(schedule => schedule.id)
    stop_rows = tx.all<StopRow>(
      "select * from {access.stops()} where schedule_id = any({ids}) order by schedule_id, position"
    )

    var stops = Map.of(ids, id => (id, List<Stop>()))
    for each_row in take stop_rows { stops[each_row.schedule_id].push(each_row.stop) }
    for schedule in batch {
      loaded.push(schedule.with_stops(replace(edit stops[schedule.id], [])))
    }
  }

  loaded
}

fn schedule_rows(edit tx: Tx, rows: sql.Rows<Schedules>) -> List<ScheduleRow> {
  tx.all<ScheduleRow>("select * from {rows} order by id")
}

fn ScheduleRow.with_stops(self, take stops: List<Stop>) -> Schedule {
  // Up to half of a list that was built by pushing is spare room, and a request may hold millions
  // of stops.
  stops.shrink_to_fit()
  Schedule {
    id: @id,
    train: @train,
    calendar: @calendar,
    priority: @priority,
    stops,
    is_bus: @is_bus,
  }
}

// Returns the schedules that the scope's trains had in a revision. Those whose dates are wholly
// outside its days are left out.
pub fn published(edit tx: Tx, revision: Int, scope: Scope) -> List<Schedule> {
  schedules(edit tx, published_in(revision, scope))
}

// Returns the slots of the same schedules, without loading their stops.
pub fn published_slots(edit tx: Tx, revision: Int, scope: Scope) -> List<Slot> {
  schedule_rows(edit tx, published_in(revision, scope)).map(found => Slot {
    id: found.id,
    train: found.train,
    calendar: found.calendar,
    priority: found.priority,
  })
}

fn published_in(revision: Int, scope: Scope) -> sql.Rows<Schedules> {
  published_during(revision, scope.days).where("train = any({scope.trains})")
}

// Returns a revision's timetable, which is right only within the scope.
pub fn timetable(edit tx: Tx, revision: Int, scope: Scope) -> Timetable {
  Timetable.of_revision(published(edit tx, revision, scope))
}

// Returns the trains that may call at a station on those operating days. Whether one does depends
// on all of its schedules, since one that doesn't call there may win.
pub fn trains_calling_at(edit tx: Tx, revision: Int, station: Code, days: Span) -> List<Text> {
  tx.all<Text>("""
    select distinct train from {published_during(revision, days)}
    where id in (select stop.schedule_id from {access.stops()} where stop.station = {station})
    """)
}

// Returns the trains that may run from one of these stations to another on those operating days.
pub fn trains_between(edit tx: Tx, revision: Int, stations: [Text], days: Span) -> List<Text> {
  tx.all<Text>("""
    select distinct train from {published_during(revision, days)}
    where id in (
      select stop.schedule_id from {access.stops()} where stop.station = any({stations})
      group by stop.schedule_id having count(*) > 1)
    """)
}

// Returns the trains, within the scope's days, that are named like later pieces of its trains.
pub fn trains_numbered_after(edit tx: Tx, revision: Int, scope: Scope) -> List<Text> {
  tx.all<Text>("""
    select distinct train from {published_during(revision, scope.days)}
    where substring(train from '^(.+)-[0-9]+$') = any({scope.trains})
    """)
}

// Returns the trains whose schedules around those days aren't the same in the two revisions.
pub fn trains_altered(edit tx: Tx, from: Int, to: Int, days: Span) -> List<Text> {
  tx.all<Text>("""
    select distinct train from (
      select id, train from {published_during(from, days)}
      union all select id, train from {published_during(to, days)}
    ) both_revisions
    group by id, train having count(*) = 1
    """)
}

fn published_during(revision: Int, days: Span) -> sql.Rows<Schedules> {
  meeting(access.published_schedules(revision), days)
}

// Returns ids for `count` new schedules, in rising order.
pub fn new_schedule_ids(edit tx: Tx, count: Int) -> List<Int> {
  tx.execute_all<Int>("select nextval('schedule_id_seq') from generate_series(1, {count}::int)")
}

data NewScheduleRow is Row { alteration_id: Int, schedule: ScheduleRow }

pub fn add_schedules(edit tx: Tx, planner: Planner, alteration_id: Int, added: [Schedule]) {
  // Departure lists and connections take this for granted of what they read back.
  proved require every new in added { new.stops.is_empty() or is_journey(new.stops) }

  // A cancelled run is never shown as a bus.
  proved require every new in added { not (new.is_bus and new.stops.is_empty()) }

  var new_rows = List<NewScheduleRow>(), stop_rows = List<StopRow>()
  for new in added {
    Schedule { id, train, calendar, priority, stops, is_bus } = new
    new_rows.push(NewScheduleRow {
      alteration_id,
      schedule: ScheduleRow { id, train, calendar, priority, is_bus },
    })

    for position, stop in stops { stop_rows.push(StopRow { schedule_id: id, position, stop }) }
  }

  _ = tx.insert_all(access.schedules_for_planner(planner), new_rows)
  _ = tx.insert_all(access.stops_for_planner(planner), stop_rows)
}

data WithdrawalRow is Row { alteration_id: Int, schedule_id: Int }

pub fn add_withdrawals(edit tx: Tx, planner: Planner, alteration_id: Int, withdrawn: [Schedule]) {
  rows = withdrawn.map(schedule => WithdrawalRow { alteration_id, schedule_id: schedule.id })
  _ = tx.insert_all(access.withdrawals_for_planner(planner), rows)
}

// ## Closures

data ClosureRow is Row {
  id: Int,
  stations: List<Text>,
  from_time: Time,
  until_time: Time,
  calendar: Calendar,
}

// Returns these closures, in the order in which they were entered.
pub fn closures(edit tx: Tx, rows: sql.Rows<Closures>) -> List<Closure> {
  tx.all<ClosureRow>("select * from {rows} order by id").map(found => Closure {
    id: found.id,
    stations: Set.of(found.stations),
    from: found.from_time,
    until: found.until_time,
    calendar: found.calendar,
  })
}

// Returns a revision's closures, apart from those whose dates are wholly outside these days.
pub fn published_closures(edit tx: Tx, revision: Int, days: Span) -> List<Closure> {
  closures(edit tx, meeting(access.published_closures(revision), days))
}

// Returns ids for `count` new closures, in rising order.
pub fn new_closure_ids(edit tx: Tx, count: Int) -> List<Int> {
  tx.execute_all<Int>("select nextval('closure_id_seq') from generate_series(1, {count}::int)")
}

data NewClosureRow is Row { alteration_id: Int, closure: ClosureRow }

pub fn add_closures(edit tx: Tx, planner: Planner, alteration_id: Int, added: [Closure]) {
  rows = added.map(new => NewClosureRow {
    alteration_id,
    closure: ClosureRow {
      id: new.id,
      stations: new.stations.keys(),
      from_time: new.from,
      until_time: new.until,
      calendar: new.calendar,
    },
  })

  _ = tx.insert_all(access.closures_for_planner(planner), rows)
}

data ReopeningRow is Row { alteration_id: Int, closure_id: Int }

pub fn add_reopenings(edit tx: Tx, planner: Planner, alteration_id: Int, reopened: [Closure]) {
  rows = reopened.map(closure => ReopeningRow { alteration_id, closure_id: closure.id })
  _ = tx.insert_all(access.reopenings_for_planner(planner), rows)
}

// ## Promises

// Returns these promises, apart from those whose dates are wholly outside these days.
pub fn connections(edit tx: Tx, rows: sql.Rows<Promises>, days: Span) -> List<Connection> {
  tx.all<Connection>("""
    select promise.*, station.transfer_minutes, station.bus_minutes
    from {meeting(rows, days)} join {access.stations()} on station.code = promise.station
    order by promise.id
    """)
}

// Returns those of these promises that name one of the scope's trains, as `connections` does for
// its days.
pub fn connections_in(edit tx: Tx, rows: sql.Rows<Promises>, scope: Scope) -> List<Connection> {
  of_trains = rows.where("feeder = any({scope.trains}) or onward = any({scope.trains})")
  connections(edit tx, of_trains, scope.days)
}
