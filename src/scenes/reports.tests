// An alteration's report of the connections that it breaks.
import server/db { Db }
import server/scenarios { anonymous }
import server/test_db
import /src/access
import /src/rail/samples { in_march, march }
import /src/rail/scopes { Scope }
import /src/rail/spans { Span }
import /src/stored
import /src/main
import ./support/passengers { broken_on }
import ./support/railways {
  add_connecting_trains, in_april, morning, night, usual_last_train, with_junction, with_railway,
}
import ./support/requests { adding, promise_at, schedule, withdrawing }

with main

test "an alteration's broken connections are the same before it's published and after" {
  with_railway(railway => {
    add_connecting_trains(railway)
    id = railway.draft(adding([
      schedule("T1", in_march(6, 28, [:sat, :sun]), 1, "A - 08:00, B 08:36 -"),
    ]))
    report = `{"against_revision":1,"against_promises":2,"against_alteration":2,`
      + `"broken":[{"connection_id":1,"station":"B","feeder":"T1",`
      + `"onward":"T2","reason":"too_little_time","minutes_to_change":4,"minutes_needed":5,`
      + `"transfer_minutes":5,`
      + `"calendar":{"first_day":"2027-03-06","last_day":"2027-03-28","weekdays":["sat","sun"]},`
      + `"was_kept":true}]}`

    expect railway.broken_by(id).body == report and broken_on(6).int_at("broken.size") == 0
    expect railway.publish(id).status() == 200
    expect railway.broken_by(id).body == report and broken_on(6).int_at("broken.size") == 1
    expect anonymous().get("/alterations/{id}/broken-connections").status() == 401
  })
}

test "withdrawing a schedule can break a connection too" {
  with_railway(railway => {
    add_connecting_trains(railway)
    report = railway.broken_by(railway.draft(withdrawing([2])))
    expect report.int_at("broken.size") == 1
    expect report.text_at("broken.0.reason") == "onward_does_not_run"
    expect report.json_at("broken.0.calendar.last_day") == `"9999-12-31"`
  })
}

test "altering tomorrow's first train breaks tonight's connection" {
  with_railway(railway => {
    _ = railway.alter(adding([
      schedule("N1", in_march(5, 5), 0, night),
      schedule("T2", in_march(1, 31), 0, "B - 00:10, D 00:40 -"),
    ]))
    _ = railway.promise(promise_at("B", "N1", "T2", in_march(5, 5), offset: 1))
    report = railway.broken_by(railway.draft(adding([schedule("T2", in_march(6, 6), 1, "")])))
    expect report.text_at("broken.0.calendar.first_day") == "2027-03-05"
    expect report.json_at("broken.0.was_kept") == "true"
  })
}

test "a season that forgets a feeder is reported, and later alterations aren't blamed" {
  with_junction(railway => {
    _ = railway.promise(promise_at("JCT", "F", "L", in_april(1, 30)))
    expect railway.broken_by_draft(schedule("L", in_april(1, 30), 1, "")).int_at("broken.size") == 0

    id = railway.draft(adding([schedule("L", in_april(1, 30), 1, usual_last_train)]))
    report = railway.broken_by(id)
    expect report.json_at("broken")
      == `[{"connection_id":3,"station":"JCT","feeder":"F","onward":"L",`
        + `"reason":"feeder_does_not_run","transfer_minutes":5,`
        + `"calendar":{"first_day":"2027-04-01","last_day":"2027-04-30",`
        + `"weekdays":["thu","fri","sat","sun","mon","tue","wed"]},"was_kept":false}]`

    expect railway.publish(id).status() == 200 and railway.broken_by(id).body == report.body
    retimed = schedule("L", in_april(10, 10), 2, "JCT - 23:57, BAY 24:22 -")
    expect railway.broken_by_draft(retimed).int_at("broken.size") == 0
  })
}

// The proof of the report takes this on trust.
test "a scope loads its trains' schedules and promises, if their dates touch its own" {
  with_railway(railway => {
    calendars = [(1, 9), (1, 10), (11, 11), (1, 31), (12, 31), (13, 31)].map(
      ((first, last)) => in_march(first, last)
    )
    for priority, calendar in calendars {
      _ = railway.alter(adding([schedule("T1", calendar, priority, morning)]))
      _ = railway.promise(promise_at("B", "T1", "T2", calendar))
    }

    _ = railway.alter(adding([schedule("T2", in_march(1, 31), 0, morning)]))
    _ = railway.promise(promise_at("B", "T2", "T1", in_march(1, 31)))
    _ = railway.promise(promise_at("B", "T2", "T3", in_march(1, 31)))

    scope = Scope { trains: ["T1"], days: Span { first: march(10), last: march(12) } }
    with db.Pool = db.new_pool(), Db = test_db.of_scene() {
      published = db.snapshot(tx => stored.published(edit tx, 7, scope))
      expect published.map(found => found.id) == [2, 3, 4, 5]
      promised = db.snapshot(tx => stored.connections_in(edit tx, access.promises(), scope))
      expect promised.map(found => found.id) == [2, 3, 4, 5, 7]
    }
  })
}
