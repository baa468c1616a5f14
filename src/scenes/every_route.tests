// Who may do and see what. These tests find every route by themselves.
import sql
import server/access_test { Customer }
import server/scenarios { anonymous }
import server/test_db
import server/two_worlds
import /src/rail/samples { in_march }
import /src/main { with_saved_rows, with_server }
import ./support/railways { as_bus, morning }
import ./support/requests { Alteration, adding, closure, promise_at, schedule, withdrawing }
import ./support/staff { Railway }

with main

fn set_up_colleagues(name: Str) -> Customer {
  railway = Railway(planner: name, approver: name)
  railway.add_stations(["A", "B"])
  train = name.upper_ascii()
  season = railway.enter(
    adding([train, "{train}-2"].map(code => schedule(code, in_march(1, 31), 0, morning)))
  )
  id = season.int_at("id")

  // The test tries these requests on other ids, which against_alteration would refuse by itself.
  _ = railway.publish_as_reviewed(id, railway.broken_by(id), numbers: 2)
  _ = railway.draft(withdrawing([season.int_at("schedule_ids.0"), season.int_at("schedule_ids.1")]))
  night_work = closure("A B", in_march(1, 31), "01:00 02:00")
  closed = railway.enter(Alteration { closures: [night_work, night_work], cut_back: true })
  _ = railway.publish_as_reviewed(
    closed.int_at("id"),
    railway.broken_by(closed.int_at("id")),
    numbers: 2,
  )
  _ = railway.enter(Alteration { reopens: [0, 1].map(at => closed.int_at("closure_ids.{at}")) })
  _ = railway.draft(adding([as_bus(train, morning)]))
  _ = railway.promise(promise_at("B", train, "T2", in_march(1, 31)))
  for priority in 1..=3 {
    _ = railway.draft(adding([schedule(train, in_march(1, 31), priority, "")]))
  }

  for path in [
    "stations/A/departures/2027-03-02",
    "stations/A/departures/2027-03-02/changes?revision=0",
    "trains/{train}/runs/2027-03-02",
    "broken-connections/2027-03-02",
    "closures/2027-03-02",
  ] {
    _ = railway.planner.get("/{path}")
  }

  Customer {
    people: [railway.approver, railway.planner],
    never_changes: [
      ([railway.planner], "select * from alteration where status = 'published'"),
      ([railway.planner], "select * from station"),
      ([railway.planner], "select * from promise"),
      ([railway.approver], "select * from schedule"),
      ([railway.approver], "select * from closure"),
      ([railway.planner, railway.approver], "select id, role, token_hash::text from account"),
    ],
  }
}

// This finds each route by itself, including any that's added later.
test "no route lets a planner publish, or an approver plan" {
  set_time_limit(5m)
  access_test.run(
    with_server,
    set_up_colleagues,
    [
      :shared("/*"),
      :untested("/accounts/*"),  // Only an admin can call these.

      // Passengers may see these.
      :shared_reply("GET /connections"),
      :shared_reply("GET /closures/:date"),
      :shared_reply("GET /broken-connections/:operating_day"),
      :shared_reply("GET /stations/:station/departures/:date"),
      :shared_reply("GET /stations/:station/departures/:date/changes"),
    ],
    read_rows: test_db.rows,
  )
}

// T1 feeds T2 at B, the line is closed at night, and a draft that's yet to be published withdraws
// T3. These are saved directly, since two_worlds tries every pair of the words that a scene's
// requests and replies have.
fn with_seeded_server(scene: fn()) {
  inserts: List<Sql> = [
    "insert into station values ('A', 'A', 5), ('B', 'B', 5)",
    """
      insert into alteration (title, entered_by) values ('Season', 1), ('Later', 1);
      insert into schedule (alteration_id, train, first_day, last_day, weekdays, priority)
        select 1, 'T' || n, '2027-03-01', '2027-03-31', array['sat'], 0 from generate_series(1, 3) n;
      insert into stop values
        (1, 0, 'A', null, '08:00'), (1, 1, 'B', '08:30', null),
        (2, 0, 'B', null, '08:40'), (2, 1, 'A', '09:00', null);
      insert into withdrawal values (2, 3);
      insert into closure (alteration_id, stations, from_time, until_time, first_day, last_day, weekdays)
        values (1, array['A', 'B'], '01:00', '02:00', '2027-03-01', '2027-03-31', array['sat']);
      insert into promise values (1, 'B', 'T1', 'T2', '2027-03-01', '2027-03-31', array['sat'], 0, 1, 1)
      """,
    """
      update alteration set status = 'published', revision = 1, published_by = 1, published_at = now()
      where id = 1
      """,
  ]

  with_saved_rows(inserts, scene)
}

// Asks about March 6 at each station, of each train, and in each revision.
fn passenger_questions() -> List<Text> {
  var paths: List<Text> = ["/broken-connections/2027-03-06"]
  for as_of in ["", "?at=2027-04-01T00:00:00Z", "?revision=0", "?revision=1", "?revision=2"] {
    paths.push("/closures/2027-03-06{as_of}")
    for train in ["T1", "T2"] { paths.push("/trains/{train}/runs/2027-03-06{as_of}") }
    for station in ["A", "B"] {
      paths.push("/stations/{station}/departures/2027-03-06{as_of}")
      paths.push("/stations/{station}/departures/2027-03-06/changes{as_of}")
    }
  }

  paths
}

// Besides those questions, this tries every route, including any that's added later.
test "no reply to a passenger depends on a draft or a discarded alteration" {
  set_time_limit(10m)
  two_worlds.run(with_seeded_server, worlds => {
    railway = Railway()

    // Either of these would change the runs, departures, connection and closures on March 6.
    saturday = in_march(6, 6, [:sat])
    works = Alteration {
      schedules: [schedule("T1", saturday, 1, "A - 08:10, B 08:50 -")],
      withdraws: [2],
      closures: [closure("A B", saturday, "08:00 08:10")],
      reopens: [1],
      cut_back: true,
    }

    _ = worlds.secretly(owner: railway.planner, outsiders: [anonymous()], () => {
      discarded = railway.draft(works)
      expect railway.planner.post("/alterations/{discarded}/discard", "").status() == 204
      entered = railway.enter(works)
      expect entered.status() == 201
      entered
    })

    // Another publication mustn't bring them out with it.
    expect railway.publish(2).int_at("revision") == 2
    worlds.also_get(passenger_questions())
  })
}
