// These tests run the real server beside an empty database, on a simulated network and clock.
import error
import json { Json }
import keys { FakeKeys }
import sql
import tasks
import server/access_test { Customer }
import server/db { Db, Schema }
import server/scenarios { Reply, TestClient, anonymous, as_user, wait }
import server/test_db
import server/two_worlds
import ./rail/calendars { Calendar }
import ./rail/samples { in_march, march }
import ./rail/schedules { Stop }
import ./rail/scopes { Scope }
import ./stored

with scenarios

const admin_token: Str = "the admin's token for tests"

// The test database accepts any client, so its password is empty.
with Keys, KeyChecks =
  FakeKeys.with_keys([("DATABASE_URL", "".bytes), ("ADMIN_TOKEN", admin_token.bytes)])

fn with_server(scene: fn()) { test_db.run(main, database.Migrations.steps, scene) }

// Starts on rows that an earlier release saved, when it had that many migrations. The server runs
// the rest.
fn with_saved_rows(
  inserts: [Sql],
  after_steps: Size = database.Migrations.steps.size,
  scene: fn(),
) {
  test_db.run(main, database.Migrations.steps[..after_steps], inserts: inserts, scene)
}

fn with_token(name: Str, token: Str) -> TestClient {
  as_user(name).with_header("authorization", "Bearer {token}")
}

fn admin() -> TestClient { with_token("admin", admin_token) }

fn add_account(name: Str, role: Str) -> TestClient {
  body = json.object().put("name", name).put("role", role).finish()
  id = admin().post("/accounts", body).int_at("id")
  with_token(name, admin().post("/accounts/{id}/token", "").text_at("token"))
}

fn put_station(client: TestClient, code: Str, transfer_minutes: Int) -> Reply {
  body = json.object().put("name", "Station {code}").put("transfer_minutes", transfer_minutes)
  client.put("/stations/{code}", body.finish())
}

// ## Accounts and stations

test "only an admin hands out tokens, and a new token ends the last one" {
  with_server(() => {
    ann = add_account("ann", "approver")
    expect put_station(ann, "A", 5).status() == 204
    expect ann.post("/accounts/2/token", "").status() == 403
    expect ann.post("/accounts", `{"name":"pat","role":"planner"}`).status() == 403
    expect admin().post("/accounts/2/token", "").status() == 201
    expect put_station(ann, "A", 5).status() == 401
  })
}

test "a retry gets a new token, and an account that doesn't exist gets none" {
  with_server(() => {
    _ = add_account("pat", "planner")
    keyed = admin().with_header("idempotency-key", "k")
    tokens = List.filled_by(2, _ => keyed.post("/accounts/2/token", "").text_at("token"))
    expect tokens.map(token => with_token("pat", token).get("/alterations").status()) == [401, 200]
    expect admin().post("/accounts/3/token", "").status() == 404
  })
}

test "the first admin's token is a setting, so a route can't replace it" {
  with_server(() => {
    refused = admin().post("/accounts/1/token", "")
    expect refused.status() == 409 and refused.text_at("code") == "token_is_a_setting"
  })
}

test "whichever account is given a new token, its old one stops working" {
  at = each(0..4)
  with_server(() => {
    holders = [admin()] + ["planner", "approver", "admin"].map(role => add_account(role, role))
    is_replaced = admin().post("/accounts/{at + 1}/token", "").status() == 201
    for other, holder in holders {
      expect holder.get("/alterations").status()
        == if other == at and is_replaced { 401 } else { 200 }
    }
  })
}

test "the first admin has no stored token to outlive a change of the setting" {
  inserts: List<Sql> = ["update account set token_hash = sha256('from an older release')"]

  // These are the steps up to create_promise.
  with_saved_rows(inserts, after_steps: 16, () => {
    expect test_db.rows("select id from account where token_hash is not null").is_empty()
    expect rule_against(inserts) == "first_admin_has_no_stored_token"
  })
}

test "an approver adds and changes a station, and anyone sees it" {
  with_server(() => {
    (ann, pat) = (add_account("ann", "approver"), add_account("pat", "planner"))
    expect put_station(ann, "A", 5).status() == 204 and put_station(ann, "A", 7).status() == 204
    expect put_station(ann, "A", -1).status() == 400
    expect put_station(pat, "A", 1).status() == 403 and put_station(admin(), "A", 1).status() == 403
    expect anonymous().get("/stations").json_at("items")
      == `[{"code":"A","name":"Station A","transfer_minutes":7,"bus_minutes":0}]`
  })
}

// ## Entering alterations

type Railway { planner: TestClient, approver: TestClient }

// Adds a planner and an approver, in that order.
fn Railway.new(planner: Str = "pat", approver: Str = "ann") -> Railway {
  Railway { planner: add_account(planner, "planner"), approver: add_account(approver, "approver") }
}

// Each needs five minutes to change.
fn Railway.add_stations(self, codes: [Str]) {
  for code in codes { expect put_station(@approver, code, 5).status() == 204 }
}

// The planner is account 2 and the approver account 3. The stations are A to D, and no train runs.
fn with_railway(scene: fn(Railway)) {
  with_server(() => {
    railway = Railway()
    railway.add_stations(["A", "B", "C", "D"])
    scene(railway)
  })
}

// A part of a request that's none is left out.
data NewSchedule is Json {
  train: Text,
  calendar: Calendar,
  priority: Int,
  stops: List<Stop>,
  is_cancellation: Bool,
  is_bus: Bool?,
}

// `journey` is as samples.stops reads it, and an empty one cancels.
fn schedule(
  train: Str,
  calendar: Calendar,
  priority: Int,
  journey: Str,
  is_bus: Bool? = none,
) -> NewSchedule {
  stops = samples.stops(journey)
  NewSchedule { train, calendar, priority, stops, is_cancellation: journey.is_empty(), is_bus }
}

data NewClosure is Json { stations: List<Text>, from: Text, until: Text, calendar: Calendar }

// Reads stations such as "A B", and times such as "23:30 29:00".
fn closure(stations: Str, calendar: Calendar, times: Str) -> NewClosure {
  NewClosure {
    stations: stations.words().map(code => copy code),
    from: times[..5],
    until: times[6..],
    calendar,
  }
}

data Alteration is Json {
  title: Text = "Works",
  schedules: List<NewSchedule> = [],
  withdraws: List<Int> = [],
  closures: List<NewClosure> = [],
  reopens: List<Int> = [],
  cut_back: Bool = false,
}

fn adding(schedules: [NewSchedule]) -> Alteration { Alteration { schedules: copy schedules } }

fn withdrawing(ids: [Int]) -> Alteration { Alteration { withdraws: copy ids } }

fn Railway.enter(self, alteration: Alteration) -> Reply {
  @planner.post("/alterations", json.encode(alteration))
}

const morning: Str = "A - 08:00, B 08:30 -"

test "a planner enters a draft, which every account can read and no passenger" {
  with_railway(railway => {
    entered = railway.enter(adding([
      schedule("T1", in_march(1, 31, [:mon]), 0, "A - 23:50, B 24:10 -"),
      schedule("T1", in_march(8, 8), 1, ""),
    ]))
    expect entered.status() == 201
      and entered.body == `{"id":1,"schedule_ids":[1,2],"closure_ids":[]}`

    shown = railway.approver.get("/alterations/1")
    expect shown.text_at("status") == "draft" and shown.int_at("entered_by") == 2
    expect shown.json_at("schedules.0.calendar")
      == `{"first_day":"2027-03-01","last_day":"2027-03-31","weekdays":["mon"]}`
    expect shown.json_at("schedules.0.stops")
      == `[{"station":"A","departure":"23:50"},{"station":"B","arrival":"24:10"}]`
    expect shown.json_at("schedules.1.is_cancellation") == "true"

    expect railway.approver.get("/alterations?status=draft").int_at("items.size") == 1
    expect railway.approver.get("/alterations?status=published").int_at("items.size") == 0
    expect anonymous().get("/alterations/1").status() == 401
    body = json.encode(adding([schedule("T2", in_march(1, 31), 0, morning)]))
    expect railway.approver.post("/alterations", body).status() == 403
  })
}

test "a schedule that no train could keep is refused, with the place of the mistake" {
  with_railway(railway => {
    good = schedule("T1", in_march(1, 31), 0, morning)
    mistakes = [
      (schedule("T2", in_march(2, 1), 0, morning), "calendar"),
      (schedule("T2", in_march(2, 3, [:mon]), 0, morning), "calendar"),
      (schedule("t2", in_march(1, 1), 0, morning), "train"),
      (schedule("T2", in_march(1, 1), 0, "A - 23:50, B 00:10 -"), "stops"),
      (schedule("T2", in_march(1, 1), 0, "A - 08:00, Z 08:10 -"), "stops[1].station"),
      (NewSchedule { ..schedule("T2", in_march(1, 1), 0, ""), is_cancellation: false }, "stops"),
      (
        NewSchedule { ..schedule("T2", in_march(1, 1), 0, morning), is_cancellation: true },
        "stops",
      ),
    ]

    for (mistake, field) in mistakes {
      refused = railway.enter(adding([good, mistake]))
      expect refused.status() == 400 and refused.text_at("field") == "schedules[1].{field}"
    }

    expect railway.enter(Alteration {}).status() == 400
    expect railway.planner.post("/alterations", `{"title":"Works"}`).text_at("field") == "schedules"
    expect railway.planner.get("/alterations").int_at("items.size") == 0
  })
}

test "an alteration whose own schedules overlap is refused" {
  with_railway(railway => {
    refused = railway.enter(adding([
      schedule("T1", in_march(1, 10), 3, morning),
      schedule("T1", in_march(9, 31, [:wed]), 3, ""),
    ]))
    expect refused.status() == 409 and refused.text_at("code") == "overlap"
    expect refused.text_at("error")
      == "train T1 would have two schedules of priority 3 on 2027-03-10"
  })
}

// ## Publishing

// Enters it, and returns its id.
fn Railway.draft(self, alteration: Alteration) -> Int { @enter(alteration).int_at("id") }

fn Railway.publish(self, id: Int, query: Str = "") -> Reply {
  path = "/alterations/{id}/publish"
  @approver.post(if query.is_empty() { path } else { "{path}?{query}" }, "")
}

// Enters and publishes it, and returns the reply to entering it.
fn Railway.alter(self, alteration: Alteration) -> Reply {
  entered = @enter(alteration)
  expect @publish(entered.int_at("id")).status() == 200
  entered
}

fn run_on(train: Str, day: Int, query: Str = "") -> Reply {
  anonymous().get("/trains/{train}/runs/2027-03-{day.zero_pad(2)}{query}")
}

test "a draft changes nothing until an approver publishes it" {
  with_railway(railway => {
    id = railway.draft(adding([schedule("T1", in_march(1, 31), 0, morning)]))
    expect railway.planner.post("/alterations/{id}/publish", "").status() == 403
    expect admin().post("/alterations/{id}/publish", "").status() == 403
    expect run_on("T1", 2).body
      == `{"revision":0,"status":"not_scheduled","stops":[],"is_bus":false}`

    expect railway.publish(id).int_at("revision") == 1
    expect run_on("T1", 2).text_at("stops.1.arrival") == "08:30"
    expect railway.planner.get("/alterations/{id}").int_at("published_by") == 3
    expect railway.publish(id).text_at("code") == "not_a_draft"
    expect railway.planner.post("/alterations/{id}/discard", "").text_at("code") == "not_a_draft"
    expect railway.publish(99).status() == 404
  })
}

test "a discarded draft can't be published" {
  with_railway(railway => {
    id = railway.draft(adding([schedule("T1", in_march(1, 31), 0, morning)]))
    expect railway.planner.post("/alterations/{id}/discard", "").status() == 204
    expect railway.publish(id).text_at("code") == "not_a_draft"
  })
}

test "alterations lie over the season, and earlier revisions stay as they stood" {
  with_railway(railway => {
    _ = railway.alter(adding([schedule("T1", in_march(1, 30), 0, morning)]))
    wait(1m)
    _ = railway.alter(adding([
      schedule("T1", in_march(6, 14, [:sat, :sun]), 1, "A - 09:00, B 09:45 -"),
      schedule("T1", in_march(7, 7), 2, ""),
    ]))

    expect [5, 6, 7, 31].map(day => run_on("T1", day).text_at("status"))
      == ["runs", "runs", "cancelled", "not_scheduled"]
    expect [5, 6, 7, 8, 14].map(day => run_on("T1", day).int_at("schedule_id")) == [1, 2, 3, 1, 2]

    expect run_on("T1", 7, "?revision=1").text_at("status") == "runs"
    expect run_on("T1", 7, "?at=2027-03-01T09:00:45Z").int_at("revision") == 1
    expect run_on("T1", 7, "?at=0000-01-01T00:00:00Z").int_at("revision") == 0
    expect run_on("T1", 7, "?at=9999-12-31T00:00:00Z").int_at("revision") == 2
    expect run_on("T1", 7, "?revision=3").status() == 404
    expect run_on("T1", 7, "?revision=1&at=2027-03-01T09:00:45Z").status() == 400
  })
}

test "an overlap with what's published is refused on entry, and again on publishing" {
  with_railway(railway => {
    late = railway.draft(adding([
      schedule("T2", in_march(1, 31), 0, morning),
      schedule("T1", in_march(10, 20), 0, morning),
    ]))
    _ = railway.alter(adding([schedule("T1", in_march(1, 10), 0, morning)]))

    expect railway.enter(adding([schedule("T1", in_march(1, 1), 0, "")])).text_at("code")
      == "overlap"
    expect railway.publish(late).text_at("code") == "overlap"
    expect run_on("T2", 2).text_at("status") == "not_scheduled"
  })
}

test "of drafts published at once, only one of those that overlap gets through" {
  with_railway(railway => {
    ids = ["T1", "T1", "T1", "T2", "T3"].map(train => railway.draft(adding([
      schedule(train, in_march(1, 31), 0, morning),
    ])))
    replies = tasks.map_index(ids.size, at => railway.publish(ids[at]))

    expect replies[..3].map(reply => reply.status()).sorted() == [200, 409, 409]
    published = replies.filter(reply => reply.status() == 200)
    expect published.map(reply => reply.int_at("revision")).sorted() == [1, 2, 3]
  })
}

test "a draft that's published and discarded at once is only one of those" {
  endings = each(
    ["publish", "discard"],
    ["discard", "publish"],
    ["publish", "publish"],
    ["discard", "discard"],
  )
  with_railway(railway => {
    id = railway.draft(adding([schedule("T1", in_march(1, 31), 0, morning)]))
    replies = tasks.map_index(2, at => railway.approver.post("/alterations/{id}/{endings[at]}", ""))

    winner = replies.find_where(reply => reply.status() < 300) else panic("one of them is first")
    expect replies[1 - winner].text_at("code") == "not_a_draft"
    expect railway.planner.get("/alterations/{id}").text_at("status") == "{endings[winner]}ed"
  })
}

test "a retry doesn't enter or publish twice, even if a reply is lost" {
  set_time_limit(5m)
  with_railway(railway => {
    keyed = Railway {
      planner: railway.planner.with_header("idempotency-key", "k"),
      approver: railway.approver.with_header("idempotency-key", "k"),
    }

    season = [schedule("T1", in_march(1, 31), 0, morning)]

    _ = simulate(only: [:lost_reply], () => keyed.enter(adding(season)))
    id = keyed.draft(adding(season))
    _ = simulate(only: [:lost_reply], () => keyed.publish(id))
    expect keyed.publish(id).int_at("revision") == 1
    expect railway.planner.get("/alterations").int_at("items.size") == 1
  })
}

// ## Withdrawing

test "withdrawing a schedule uncovers the one below, and frees its priority" {
  with_railway(railway => {
    _ = railway.alter(adding([
      schedule("T1", in_march(1, 31), 0, morning),
      schedule("T1", in_march(6, 7), 1, ""),
    ]))
    id = railway.draft(Alteration {
      schedules: [schedule("T1", in_march(7, 8), 1, "")],
      withdraws: [2],
    })

    expect railway.approver.get("/alterations/{id}").int_at("withdraws.0.id") == 2
    expect run_on("T1", 6).text_at("status") == "cancelled"

    expect railway.publish(id).status() == 200
    expect [6, 7, 8].map(day => run_on("T1", day).int_at("schedule_id")) == [1, 3, 3]
    expect [6, 7, 8].map(day => run_on("T1", day, "?revision=1").int_at("schedule_id")) == [2, 2, 1]
  })
}

test "only a schedule that's in the timetable can be withdrawn, and only once" {
  with_railway(railway => {
    _ = railway.alter(adding([schedule("T1", in_march(1, 31), 0, morning)]))
    _ = railway.draft(adding([schedule("T2", in_march(1, 31), 0, morning)]))
    for id in [2, 99] {
      expect railway.enter(withdrawing([id])).text_at("code") == "not_published"
    }

    ids = [railway.draft(withdrawing([1])), railway.draft(withdrawing([1]))]
    expect tasks.map_index(2, at => railway.publish(ids[at]).status()).sorted() == [200, 409]
    expect run_on("T1", 6).text_at("status") == "not_scheduled"
  })
}

test "the database itself refuses to rewrite history" {
  with_railway(railway => {
    _ = railway.alter(adding([schedule("T1", in_march(1, 31), 0, morning)]))
    _ = railway.alter(withdrawing([1]))
    night_work = closure("A B", in_march(6, 6), "01:00 02:00")
    _ = railway.alter(Alteration { closures: [night_work, night_work] })
    _ = railway.alter(Alteration { reopens: [1] })

    with db.Pool = db.new_pool(), Db = test_db.of_scene() {
      rewrites: List<Sql> = [
        "update alteration set revision = 7 where id = 1",
        "update schedule set priority = 1",
        "update stop set departure = '07:00'",
        "update withdrawal set alteration_id = 1",
        "update closure set until_time = '03:00'",
        "update reopening set alteration_id = 1",
        "delete from reopening",
        "delete from closure where id = 2",
        "delete from stop",
        "delete from withdrawal",
      ]
      for rewrite in rewrites {
        expect db.execute(db.unchecked(rewrite)) fails error.Error { status: 500, .. }
      }

      expect db.execute(db.unchecked("update station set name = 'Elsewhere'")) == 4
    }

    expect run_on("T1", 6, "?revision=1").text_at("stops.0.departure") == "08:00"
    expect run_on("T1", 6, "?revision=2").text_at("status") == "not_scheduled"
  })
}

// Sends statements in one transaction, as another program or a faulty route might. Returns the
// rule that refused them, or none if they were saved.
fn rule_against(statements: [Sql]) -> Text? {
  with db.Pool = db.new_pool(), Db = test_db.of_scene() {
    db.read_committed(tx => {
      for statement in statements { _ = tx.execute_and_count(db.unchecked(statement)) }
    }) catch refusal {
      if refusal.cause is :constraint(name) { return "{name}" }
      return "{refusal}".trim_prefix("it broke the rule ")
    }
  }

  none
}

test "the database itself refuses to add to an alteration that's published or discarded" {
  (ending, is_open) = each(("publish", false), ("discard", false), ("", true))
  with_railway(railway => {
    _ = railway.alter(Alteration {
      schedules: [schedule("T1", in_march(1, 31), 0, morning)],
      closures: [closure("A B", in_march(6, 6), "01:00 02:00")],
    })

    id = railway.draft(adding([schedule("T2", in_march(1, 31), 0, morning)]))
    if not is_open { _ = railway.approver.post("/alterations/{id}/{ending}", "") }

    additions: List<(Sql, Text)> = [
      (
        "insert into schedule values (9, 2, 'T3', '2027-03-01', '2027-03-31', array['mon'], 0)",
        "schedule_joins_a_draft",
      ),
      ("insert into stop values (2, 2, 'C', '09:00', null)", "stop_joins_a_draft"),
      ("insert into withdrawal values (2, 1)", "withdrawal_joins_a_draft"),
      (
        """
          insert into closure
          values (9, 2, array['A', 'B'], '01:00', '02:00', '2027-03-01', '2027-03-31', array['mon'])
          """,
        "closure_joins_a_draft",
      ),
      ("insert into reopening values (2, 1)", "reopening_joins_a_draft"),
    ]
    for (addition, rule) in additions {
      expect rule_against([addition]) == if is_open { none } else { rule }
    }
  })
}

fn publish_directly(id: Int, revision: Int, hours_from_now: Int = 0) -> Sql {
  """
    update alteration set status = 'published', revision = {revision}, published_by = 3,
      published_at = now() + {hours_from_now}::int * interval '1 hour'
    where id = {id}
    """
}

test "the database itself keeps publications in order" {
  with_railway(railway => {
    _ = railway.alter(adding([schedule("T1", in_march(1, 31), 0, morning)]))
    id = railway.draft(adding([schedule("T2", in_march(1, 31), 0, morning)]))

    for (revision, hours_from_now) in [(0, 0), (3, 0), (2, -1)] {
      expect rule_against([publish_directly(id, revision, hours_from_now)])
        == "publication_follows_the_last"
    }

    expect rule_against([
      "insert into alteration values (9, 'Forged', 'published', 2, 0, 3, now())",
    ]) == "alteration_begins_as_draft"
    expect rule_against([publish_directly(id, 2)]) is none
    expect run_on("T2", 6).text_at("status") == "runs"
  })
}

// Saves a draft that cancels T1 on these calendars, without the route's check for overlaps.
fn draft_directly(id: Int, calendars: [Calendar]) -> List<Sql> {
  var statements: List<Sql> = ["insert into alteration values ({id}, 'Unchecked', 'draft', 2)"]
  for calendar in calendars {
    statements.push("""
      insert into schedule (alteration_id, train, first_day, last_day, weekdays, priority)
      values ({id}, 'T1', {calendar.first_day}, {calendar.last_day}, {calendar.weekdays}::text[], 0)
      """)
  }

  statements
}

test "the database itself refuses to publish a tie, and nothing else" {
  cases: List<(List<Calendar>, Bool)> = [
    ([in_march(15, 31)], true),
    ([in_march(1, 8)], true),
    ([in_march(13, 13, [:sat])], true),
    ([for_all_time()], true),
    ([in_march(20, 31), in_march(31, 31)], true),
    ([in_march(16, 31)], false),
    ([in_march(1, 7)], false),
    ([in_march(1, 31, [:sun, :sun])], false),
    ([in_march(14, 31, [:sat])], false),
  ]

  (added, ties) = cases[each(0..cases.size)]
  with_railway(railway => {
    _ = railway.alter(adding([schedule("T1", in_march(8, 15, [:mon, :sat]), 0, morning)]))
    expect rule_against(draft_directly(2, added)) is none
    expect rule_against([publish_directly(2, 2)])
      == if ties { "publication_makes_no_tie" } else { none }
    expect anonymous().get("/stations/A/departures/2027-03-15").status() == 200
  })
}

test "a withdrawal averts a tie in the database only once it's published" {
  with_railway(railway => {
    _ = railway.alter(adding([schedule("T1", in_march(1, 31), 0, morning)]))
    withdrawal = railway.draft(withdrawing([1]))
    expect rule_against(draft_directly(3, [in_march(6, 6)])) is none

    // Revision 2 would have the tie for ever, even if revision 3 mended it at the same moment.
    expect rule_against([publish_directly(3, 2)]) == "publication_makes_no_tie"
    expect rule_against([publish_directly(3, 2), publish_directly(withdrawal, 3)])
      == "publication_makes_no_tie"
    expect rule_against([publish_directly(withdrawal, 2), publish_directly(3, 3)]) is none
  })
}

const idle_statement: Sql = "select 1"

test "a row that's added while its draft is being published can't slip into history" {
  additions: List<Sql> = [
    "insert into schedule values (9, 1, 'T1', '2027-03-01', '2027-03-31', array['sat'], 1)",
    "insert into stop values (1, 2, 'C', '09:00', null)",
  ]

  at = each(0..additions.size)
  with_railway(railway => {
    id = railway.draft(adding([schedule("T1", in_march(1, 31), 0, morning)]))
    seen = tasks.map_index(2, task => {
      if task == 0 {
        // The other statements keep its transaction open for longer than publishing takes.
        dawdling = List.filled_by(200, _ => idle_statement)
        return rule_against([copy additions[at]] + dawdling) else "saved"
      }

      expect railway.publish(id).status() == 200
      run_on("T1", 6).body
    })

    // The publication waits for the row, so the revision has it from the first.
    expect seen[0] == "saved"
    expect run_on("T1", 6).int_at("revision") == 1 and run_on("T1", 6).body == seen[1]
  })
}

// Returns whether a transaction has written to that table, and hasn't committed.
fn is_saving_to(table_name: Str) -> Bool {
  not test_db.rows("""
    select 1 from pg_locks
    where relation::regclass::text = {table_name} and mode = 'RowExclusiveLock'
      and database = (select oid from pg_database where datname = current_database())
    """)
    .is_empty()
}

test "a token is replaced without waiting for what its account is saving" {
  saves: List<(Int, Sql)> = [
    (2, "insert into alteration (title, entered_by) values ('Slow', 2)"),
    (3, publish_directly(1, 1)),
  ]

  (account, save) = saves[each(0..saves.size)]
  with_railway(railway => {
    _ = railway.draft(adding([schedule("T1", in_march(1, 31), 0, morning)]))
    tasks.each_index(2, task => {
      if task == 0 {
        expect rule_against([copy save] + List.filled_by(200, _ => idle_statement)) is none
      } else {
        while not is_saving_to("alteration") { wait(1ms) }
        expect admin().post("/accounts/{account}/token", "").status() == 201
        expect is_saving_to("alteration")
      }
    })
  })
}

// Returns how many transactions are waiting for a lock.
fn count_waiting() -> Int {
  test_db.rows("""
    select pid from pg_stat_activity
    where datname = current_database() and cardinality(pg_blocking_pids(pid)) > 0
    """).size
}

test "a token is replaced while its account's requests hold every connection that they can" {
  (account, ending) = each((2, "discard"), (3, "discard"), (3, "publish"))
  with_railway(railway => {
    id = railway.draft(adding([schedule("T1", in_march(1, 31), 0, morning)]))
    busy = if account == 2 { railway.planner } else { railway.approver }
    long_turn: List<Sql> = ["update promise_version set latest = latest"]
    tasks.each_index(22, task => {
      if task == 0 {
        expect rule_against(long_turn + List.filled_by(400, _ => idle_statement)) is none
      } else if task == 1 {
        // Transactions may use 14 of the 16.
        while count_waiting() < 14 { wait(1ms) }
        expect admin().post("/accounts/{account}/token", "").status() == 201
        expect busy.get("/alterations").status() == 401 and count_waiting() == 14
      } else {
        while not is_saving_to("promise_version") { wait(1ms) }
        _ = busy.post("/alterations/{id}/{ending}", "")
      }
    })
  })
}

// ## Departure lists

// Returns a line for each departure, such as "00:06 N1 to C".
fn board(station: Str, date: Str, query: Str = "") -> List<Text> {
  reply = anonymous().get("/stations/{station}/departures/{date}{query}")
  List.filled_by(reply.int_at("departures.size"), at => {
    field = "departures.{at}"
    "{reply.text_at("{field}.time")} {reply.text_at("{field}.train")} to {reply.text_at("{field}.destination")}"
  })
}

const night: Str = "A - 23:50, B 24:05 24:06, C 24:30 -"

test "a departure list is in order of time, and has last night's trains" {
  with_railway(railway => {
    _ = railway.alter(adding([
      schedule("T2", in_march(1, 31), 0, "B - 08:00, C 08:30 -"),
      schedule("T1", in_march(1, 31), 0, "B - 08:00, A 08:30 -"),
      schedule("N1", in_march(1, 31), 0, night),
    ]))

    expect board("B", "2027-03-01") == ["08:00 T1 to A", "08:00 T2 to C"]
    expect board("B", "2027-03-02") == ["00:06 N1 to C", "08:00 T1 to A", "08:00 T2 to C"]
    expect anonymous().get("/stations/B/departures/2027-04-01").json_at("departures")
      == `[{"time":"00:06","train":"N1","operating_day":"2027-03-31","destination":"C",`
        + `"schedule_id":3,"is_bus":false}]`
    expect board("C", "2027-03-02").is_empty()
    expect anonymous().get("/stations/Z/departures/2027-03-02").status() == 404
  })
}

test "a train that's diverted or cancelled leaves the list, once that's published" {
  with_railway(railway => {
    _ = railway.alter(adding([schedule("N1", in_march(1, 31), 0, night)]))
    id = railway.draft(adding([
      schedule("N1", in_march(5, 5), 1, "A - 23:50, D 24:10 24:11, C 24:40 -"),
      schedule("N1", in_march(6, 6), 1, ""),
    ]))
    expect board("B", "2027-03-06").size == 1 and board("D", "2027-03-06").is_empty()

    expect railway.publish(id).status() == 200
    expect [5, 6, 7, 8].map(day => board("B", "2027-03-0{day}").size) == [1, 0, 0, 1]
    expect board("D", "2027-03-06") == ["00:11 N1 to C"]
    expect board("B", "2027-03-06", "?revision=1") == ["00:06 N1 to C"]
  })
}

fn for_all_time() -> Calendar {
  json.decode<Calendar>(`{"first_day":"0001-01-01","last_day":"9999-12-31"}`)
}

test "the first and the last date have departure lists" {
  with_railway(railway => {
    _ = railway.alter(adding([schedule("N1", for_all_time(), 0, night)]))
    expect board("B", "0001-01-01").is_empty() and board("A", "0001-01-01").size == 1
    expect board("B", "9999-12-31").size == 1
    expect anonymous().get("/stations/B/departures/0000-12-31").status() == 404
  })
}

test "a passenger sees what has changed since they looked" {
  with_railway(railway => {
    _ = railway.alter(adding([
      schedule("N1", in_march(1, 31), 0, night),
      schedule("T1", in_march(1, 31), 0, "B - 08:00, C 08:30 -"),
      schedule("T2", in_march(1, 31), 0, "B - 09:00, C 09:30 -"),
    ]))
    path = "/stations/B/departures/2027-03-06"
    seen = anonymous().get(path).int_at("revision")
    expect anonymous().get("{path}/changes?revision={seen}").int_at("changes.size") == 0

    wait(1m)
    _ = railway.alter(adding([schedule("N1", in_march(5, 5), 1, "")]))
    _ = railway.alter(adding([
      schedule("T1", in_march(6, 6), 1, "B - 07:50, C 08:30 -"),
      schedule("BUS", in_march(6, 6), 0, "B - 00:20, C 01:00 -"),
    ]))

    for since in ["revision={seen}", "at=2027-03-01T09:00:45Z"] {
      compared = anonymous().get("{path}/changes?{since}")
      expect compared.int_at("from_revision") == 1 and compared.int_at("revision") == 3
      expect compared.int_at("changes.size") == 3
      expect compared.json_at("changes.0")
        == `{"change":"removed","train":"N1","operating_day":"2027-03-05","was":`
          + `{"departure":"24:06","onward":[{"station":"C","arrival":"24:30"}],"schedule_id":1,`
          + `"is_bus":false}}`
      expect compared.text_at("changes.1.change") == "added"
      expect compared.text_at("changes.2.change") == "altered"
      expect compared.text_at("changes.2.was.departure") == "08:00"
      expect compared.text_at("changes.2.now.departure") == "07:50"
    }

    expect anonymous().get("{path}/changes").status() == 400
  })
}

// ## Connections

data NewPromise is Json {
  station: Text,
  feeder: Text,
  onward: Text,
  calendar: Calendar,
  onward_day_offset: Int,
  longest_wait_minutes: Int?,
}

fn promise_at(
  station: Str,
  feeder: Str,
  onward: Str,
  calendar: Calendar,
  offset: Int = 0,
  longest_wait: Int? = none,
) -> NewPromise {
  NewPromise {
    station,
    feeder,
    onward,
    calendar,
    onward_day_offset: offset,
    longest_wait_minutes: longest_wait,
  }
}

fn Railway.enter_promise(self, promise: NewPromise) -> Reply {
  @approver.post("/connections", json.encode(promise))
}

// Makes the promise, and returns its id.
fn Railway.promise(self, promise: NewPromise) -> Int { @enter_promise(promise).int_at("id") }

fn broken_on(day: Int, query: Str = "") -> Reply {
  anonymous().get("/broken-connections/2027-03-{day.zero_pad(2)}{query}")
}

test "only an approver makes or ends a promise, and it has to make sense" {
  with_railway(railway => {
    good = promise_at("B", "T1", "T2", in_march(1, 31))
    expect railway.planner.post("/connections", json.encode(good)).status() == 403
    mistakes = [
      (promise_at("B", "T1", "T1", in_march(1, 31)), "onward"),
      (promise_at("B", "T1", "T2", in_march(1, 31, [])), "calendar"),
      (promise_at("B", "T1", "T2", in_march(1, 31), offset: 2), "onward_day_offset"),
      (promise_at("Z", "T1", "T2", in_march(1, 31)), "station"),
    ]
    for (mistake, field) in mistakes {
      expect railway.enter_promise(mistake).text_at("field") == field
    }

    id = railway.promise(promise_at("B", "T1", "T2", in_march(1, 31)))
    expect anonymous().get("/connections").text_at("items.0.onward") == "T2"
    expect railway.planner.delete("/connections/{id}").status() == 403
    expect railway.approver.delete("/connections/{id}").status() == 204
    expect anonymous().get("/connections").int_at("items.size") == 0
  })
}

test "a connection is broken on the promised days that lack a train or the transfer time" {
  with_railway(railway => {
    _ = railway.alter(adding([
      schedule("N1", in_march(1, 31), 0, night),
      schedule("T2", in_march(1, 31), 0, "B - 00:10, D 00:40 -"),
      schedule("T2", in_march(6, 7), 1, ""),
    ]))
    _ = railway.promise(promise_at("B", "N1", "T2", in_march(1, 31, [:thu, :fri]), offset: 1))

    expect [4, 5, 6].map(day => broken_on(day).int_at("broken.size")) == [0, 1, 0]
    expect broken_on(5, "?station=B").text_at("broken.0.reason") == "onward_does_not_run"
    expect broken_on(5, "?station=A").int_at("broken.size") == 0

    expect put_station(railway.approver, "B", 6).status() == 204
    expect broken_on(4).json_at("broken.0")
      == `{"connection_id":1,"station":"B","feeder":"N1","onward":"T2",`
        + `"reason":"too_little_time","minutes_to_change":5,"minutes_needed":6,"transfer_minutes":6}`
  })
}

// ## What an alteration breaks

fn Railway.broken_by(self, id: Int) -> Reply {
  @planner.get("/alterations/{id}/broken-connections")
}

// T1 feeds T2 at B with ten minutes to change, on every day that there is.
fn Railway.add_connecting_trains(self) {
  _ = @alter(adding([
    schedule("T1", for_all_time(), 0, morning),
    schedule("T2", for_all_time(), 0, "B - 08:40, C 09:00 -"),
  ]))
  _ = @promise(promise_at("B", "T1", "T2", for_all_time()))
}

test "an alteration's broken connections are the same before it's published and after" {
  with_railway(railway => {
    railway.add_connecting_trains()
    id = railway.draft(adding([
      schedule("T1", in_march(6, 28, [:sat, :sun]), 1, "A - 08:00, B 08:36 -"),
    ]))
    report = `{"against_revision":1,"against_promises":2,"against_alteration":2,`
      + `"broken":[{"connection_id":1,"station":"B","feeder":"T1",`
      + `"onward":"T2","reason":"too_little_time","minutes_to_change":4,"minutes_needed":5,`
      + `"transfer_minutes":5,`
      + `"calendar":{"first_day":"2027-03-06","last_day":"2027-03-28","weekdays":["sat","sun"]},`
      + `"was_kept":true}]}`

    expect railway.broken_by(id).body == report and broken_on(6).int_at("broken.size") == 0
    expect railway.publish(id).status() == 200
    expect railway.broken_by(id).body == report and broken_on(6).int_at("broken.size") == 1
    expect anonymous().get("/alterations/{id}/broken-connections").status() == 401
  })
}

test "withdrawing a schedule can break a connection too" {
  with_railway(railway => {
    railway.add_connecting_trains()
    report = railway.broken_by(railway.draft(withdrawing([2])))
    expect report.int_at("broken.size") == 1
    expect report.text_at("broken.0.reason") == "onward_does_not_run"
    expect report.json_at("broken.0.calendar.last_day") == `"9999-12-31"`
  })
}

test "altering tomorrow's first train breaks tonight's connection" {
  with_railway(railway => {
    _ = railway.alter(adding([
      schedule("N1", in_march(5, 5), 0, night),
      schedule("T2", in_march(1, 31), 0, "B - 00:10, D 00:40 -"),
    ]))
    _ = railway.promise(promise_at("B", "N1", "T2", in_march(5, 5), offset: 1))
    report = railway.broken_by(railway.draft(adding([schedule("T2", in_march(6, 6), 1, "")])))
    expect report.text_at("broken.0.calendar.first_day") == "2027-03-05"
    expect report.json_at("broken.0.was_kept") == "true"
  })
}

test "two harmless drafts may break a connection together, and the approver can rule that out" {
  with_railway(railway => {
    railway.add_connecting_trains()
    later = railway.draft(adding([schedule("T1", in_march(6, 6), 1, "A - 08:00, B 08:34 -")]))
    earlier = railway.draft(adding([schedule("T2", in_march(6, 6), 1, "B - 08:36, C 09:00 -")]))
    for id in [later, earlier] { expect railway.broken_by(id).int_at("broken.size") == 0 }

    expect railway.publish(later, "against_revision=1").status() == 200
    expect railway.publish(earlier, "against_revision=1").text_at("code") == "timetable_changed"
    expect railway.broken_by(earlier).int_at("broken.0.minutes_to_change") == 2
  })
}

// The proof of the report takes this on trust.
test "a scope loads its trains' schedules and promises, if their dates touch its own" {
  with_railway(railway => {
    calendars = [(1, 9), (1, 10), (11, 11), (1, 31), (12, 31), (13, 31)].map(
      ((first, last)) => in_march(first, last)
    )
    for priority, calendar in calendars {
      _ = railway.alter(adding([schedule("T1", calendar, priority, morning)]))
      _ = railway.promise(promise_at("B", "T1", "T2", calendar))
    }

    _ = railway.alter(adding([schedule("T2", in_march(1, 31), 0, morning)]))
    _ = railway.promise(promise_at("B", "T2", "T1", in_march(1, 31)))
    _ = railway.promise(promise_at("B", "T2", "T3", in_march(1, 31)))

    scope = Scope { trains: ["T1"], first_day: march(10), last_day: march(12) }
    with db.Pool = db.new_pool(), Db = test_db.of_scene() {
      published = db.snapshot(tx => stored.published(edit tx, 7, scope))
      expect published.map(found => found.id) == [2, 3, 4, 5]
      promised = db.snapshot(tx => stored.connections_in(edit tx, access.promises(), scope))
      expect promised.map(found => found.id) == [2, 3, 4, 5, 7]
    }
  })
}

test "a draft from before promises had versions needs a fresh report, and can then be published" {
  inserts: List<Sql> = [
    """
      insert into station values ('B', 'B', 5);
      insert into promise values (1, 'B', 'T1', 'T2', '2027-03-01', '2027-03-31', array['sat'], 0, 1, 1);
      insert into alteration (title, entered_by) values ('Old', 1);
      insert into schedule values (1, 1, 'T1', '2027-03-01', '2027-03-31', array['sat'], 0);
      insert into stop values (1, 0, 'B', null, '08:00'), (1, 1, 'B', '08:30', null)
      """,
  ]

  // These are the steps up to create_promise.
  with_saved_rows(inserts, after_steps: 16, () => {
    railway = Railway()
    expect railway.publish(1, "against_revision=0").text_at("code") == "promises_changed"
    expect railway.publish_as_reviewed(1, railway.broken_by(1)).int_at("revision") == 1
  })
}

// Publishes with a report's three numbers, or with just the first one or two of them.
fn Railway.publish_as_reviewed(self, id: Int, report: Reply, numbers: Size = 3) -> Reply {
  names = ["against_revision", "against_promises", "against_alteration"]
  @publish(id, names[..numbers].map(name => "{name}={report.int_at(name)}").join("&"))
}

// The draft gets this code, however many of the report's numbers are sent.
fn Railway.expect_out_of_date(self, id: Int, report: Reply, code: Str) {
  for numbers in 1..=3 {
    refused = @publish_as_reviewed(id, report, numbers)
    expect refused.status() == 409 and refused.text_at("code") == code
  }
}

// This leaves six minutes to change from T1 to T2, and two to T3, which has no promise yet.
fn Railway.draft_of_late_feeder(self, is_bus: Bool = false) -> Int {
  @add_connecting_trains()
  _ = @alter(adding([schedule("T3", in_march(1, 31), 0, "B - 08:36, D 09:00 -")]))
  @draft(adding([schedule("T1", in_march(6, 6), 1, "A - 08:00, B 08:34 -", is_bus)]))
}

test "a report is out of date once the draft would break a new promise or transfer time" {
  (is_promise, numbers) = (each(true, false), each(2, 3))
  with_railway(railway => {
    id = railway.draft_of_late_feeder()
    report = railway.broken_by(id)
    expect report.int_at("broken.size") == 0

    if is_promise {
      _ = railway.promise(promise_at("B", "T1", "T3", in_march(1, 31)))
    } else {
      expect put_station(railway.approver, "B", 7).status() == 204
    }

    railway.expect_out_of_date(id, report, "promises_changed")
    expect run_on("T1", 6).int_at("revision") == 2

    again = railway.broken_by(id)
    expect again.int_at("broken.size") == 1
    expect railway.publish_as_reviewed(id, again, numbers).int_at("revision") == 3
  })
}

test "a publication waits for a promise, a transfer time or a walk that's being saved" {
  // Each breaks a connection from the late feeder, and the last does so only if that's a bus.
  changes: List<(Sql, Bool)> = [
    (
      "insert into promise values (9, 'B', 'T1', 'T3', '2027-03-01', '2027-03-31', array['sat'], 0, 1, 1)",
      false,
    ),
    ("update station set transfer_minutes = 7 where code = 'B'", false),
    ("update station set bus_minutes = 6 where code = 'B'", true),
  ]

  (change, is_bus) = changes[each(0..changes.size)]
  numbers = each(2, 3)
  with_railway(railway => {
    id = railway.draft_of_late_feeder(is_bus)
    report = railway.broken_by(id)
    outcomes = tasks.map_index(2, task => {
      if task == 1 {
        // Publishing first would be a fair order too, but isn't the one that's tested here.
        while not is_saving_to("promise_version") { wait(1ms) }
        return railway.publish_as_reviewed(id, report, numbers).text_at("code")
      }

      rule_against([copy change] + List.filled_by(200, _ => idle_statement)) else "saved"
    })

    expect outcomes == ["saved", "promises_changed"]
  })
}

test "a transfer time that was lowered only while the report was read doesn't hide a breach" {
  with_railway(railway => {
    railway.add_connecting_trains()
    id = railway.draft(adding([schedule("T1", in_march(6, 6), 1, "A - 08:00, B 08:36 -")]))
    _ = put_station(railway.approver, "B", 4)
    report = railway.broken_by(id)
    _ = put_station(railway.approver, "B", 5)
    expect report.int_at("broken.size") == 0
    railway.expect_out_of_date(id, report, "promises_changed")
  })
}

test "a report stays good through changes that add nothing to it" {
  numbers = each(1, 2, 3)
  with_railway(railway => {
    railway.add_connecting_trains()
    id = railway.draft(adding([schedule("T1", in_march(6, 6), 1, "")]))
    report = railway.broken_by(id)
    expect report.int_at("broken.size") == 1

    _ = railway.promise(promise_at("B", "T1", "T2", in_march(7, 31)))
    _ = put_station(railway.approver, "C", 30)
    _ = railway.approver.put("/stations/B", `{"name":"Renamed","transfer_minutes":5}`)
    expect railway.publish_as_reviewed(id, report, numbers).int_at("revision") == 2
  })
}

test "numbers that no report gave are refused" {
  with_railway(railway => {
    id = railway.draft_of_late_feeder()
    for query in ["against_promises=1", "against_revision=2&against_promises=99"] {
      expect railway.publish(id, query).text_at("field") == "against_promises"
    }
  })
}

// Returns the name with each of its characters left out, doubled or replaced in turn.
fn slips_in(name: Str) -> List<Text> {
  var slips = List<Text>()
  for at in 0..name.size {
    (start, rest) = (name[..at], name[at + 1..])
    slips.append([start + rest, name[..at + 1] + name[at..], "{start}X{rest}"])
  }

  slips
}

test "however an out-of-date report is named, nothing is published" {
  with_railway(railway => {
    path = "/alterations/{railway.draft_of_late_feeder()}"
    others: List<Text> = ["revision", "AGAINST_REVISION", "against-revision", "againstRevision"]
    names = ["against_revision", "against_promises", "against_alteration"]
    for name in names.flat_map(slips_in) + others {
      for query in ["{name}=1", "against_revision=2&{name}", "{name}=&against_promises=x"] {
        refused = railway.approver.post("{path}/publish?{query}", "")
        expect refused.status() == 400 and refused.text_at("field") == name
      }
    }

    for query in ["=1", "1", "?against_revision=1", "against_revision%3D1", "%00", "%FF=1"] {
      expect railway.approver.post("{path}/publish?{query}", "").status() == 400
    }

    // Any spelling that's let through has to be read as well.
    for query in ["against%5Frevision=1", "&against_revision=1&"] {
      expect railway.approver.post("{path}/publish?{query}", "").text_at("code")
        == "timetable_changed"
    }

    for value in ["", "=", "=1&against_revision=2", "=2;against_promises=1"] {
      expect railway.approver.post("{path}/publish?against_revision{value}", "").status() == 400
    }

    for body in [`{"against_revision":1}`, `{"x":null}`, `{}1`, "[]", "null", "1", " ", "a=1"] {
      for query in ["", "?against_revision=2"] {
        for body_type in scenarios.BodyType.all {
          sender = railway.approver.with_header("content-type", body_type.content_type)
          expect sender.call_with_bytes("POST", "{path}/publish{query}", body).status() == 400
        }
      }
    }

    expect railway.approver.get(path).text_at("status") == "draft"
    expect railway.approver.post("{path}/publish?", " \{ }\n").int_at("revision") == 3
  })
}

// ## The last trains at a junction

// In revision 1, N1 feeds the next day's B1 with five minutes to change, and F feeds L with seven.
fn with_junction(scene: fn(Railway)) {
  with_railway(railway => {
    railway.add_stations(["CITY", "JCT", "BAY"])
    _ = railway.alter(adding([
      schedule("N1", in_march(1, 31), 0, "CITY - 23:40, JCT 24:10 -"),
      schedule("B1", in_march(1, 31), 0, "JCT - 00:15, BAY 00:40 -"),
      schedule("F", in_march(1, 31), 0, "CITY - 23:20, JCT 23:48 -"),
      schedule("L", in_march(1, 31), 0, "JCT - 23:55, BAY 24:20 -"),
    ]))
    for promise in [
      promise_at("JCT", "N1", "B1", in_march(1, 30), offset: 1),
      promise_at("JCT", "F", "L", in_march(1, 31)),
    ] {
      expect railway.enter_promise(promise).status() == 201
    }

    scene(railway)
  })
}

test "a publication that misnames its report is refused" {
  with_junction(railway => {
    id = railway.draft(adding([schedule("L", in_march(9, 9), 1, "")]))
    path = "/alterations/{id}"
    misspelled = railway.approver.post("{path}/publish?against_revison=1", "")
    expect misspelled.status() == 400 and misspelled.text_at("field") == "against_revison"
    expect railway.approver.post("{path}/publish", `{"against_revision": 1}`).status() == 400
    expect railway.approver.get(path).text_at("status") == "draft"
    expect run_on("L", 9).int_at("revision") == 1

    expect railway.approver.post("{path}/publish?against_revision=1", `{}`).int_at("revision") == 2
  })
}

test "a mistyped station isn't said to have nothing broken" {
  with_junction(_ => {
    expect broken_on(9, "?station=JTC").status() == 404
    expect broken_on(9, "?station=BAY").body == `{"revision":1,"broken":[]}`
  })
}

test "wherever a request names a station, it's accepted only if there is one" {
  with_junction(railway => {
    for at, code in ["JCT", "BAY", "A", "JTC", "JC", "JCTT", "N1", "-"] {
      exists = code is "JCT" | "BAY" | "A"

      // March has trains and promises, and April has neither.
      for date in ["2027-03-09", "2027-04-09"] {
        for path in [
          "/stations/{code}/departures/{date}",
          "/stations/{code}/departures/{date}/changes?revision=0",
          "/broken-connections/{date}?station={code}",
        ] {
          expect anonymous().get(path).status() == if exists { 200 } else { 404 }
        }
      }

      promise = promise_at(code, "F", "L", in_march(1, 31))
      for written in [
        railway.enter_promise(promise),
        railway.enter(adding([
          schedule("T{at}", in_march(1, 31), 0, "CITY - 08:00, {code} 08:30 -"),
        ])),
      ] {
        expect written.status() == if exists { 201 } else { 400 }
      }
    }
  })
}

test "the last train can be held past midnight" {
  with_junction(railway => {
    held = railway.enter(adding([schedule("L", in_march(3, 3), 1, "JCT - 24:05, BAY 24:30 -")]))
    expect held.status() == 201
    expect railway.broken_by(held.int_at("id")).int_at("broken.size") == 0
    expect railway.publish(held.int_at("id")).status() == 200

    expect board("JCT", "2027-03-03") == ["00:15 B1 to BAY"]
    expect board("JCT", "2027-03-04") == ["00:05 L to BAY", "00:15 B1 to BAY", "23:55 L to BAY"]
    listed = anonymous().get("/stations/JCT/departures/2027-03-04")
    expect [0, 1, 2].map(at => listed.text_at("departures.{at}.operating_day"))
      == ["2027-03-03", "2027-03-04", "2027-03-04"]

    for date in ["2027-03-03", "2027-03-04"] {
      compared = anonymous().get("/stations/JCT/departures/{date}/changes?revision=1")
      expect compared.int_at("changes.size") == 1
      fields = ["change", "train", "operating_day", "was.departure", "now.departure"]
      expect fields.map(field => compared.text_at("changes.0.{field}"))
        == ["altered", "L", "2027-03-03", "23:55", "24:05"]
    }

    latest = adding([schedule("L", in_march(4, 4), 1, "JCT - 47:59, BAY 47:59 -")])
    expect railway.enter(latest).status() == 201

    // No Stop can hold this time.
    too_late = json.encode(latest).replace("47:59", "48:00")
    expect railway.planner.post("/alterations", too_late).status() == 400
  })
}

test "a night train can start short after midnight" {
  with_railway(railway => {
    _ = railway.alter(adding([schedule("N1", in_march(1, 31), 0, night)]))
    _ = railway.alter(adding([schedule("N1", in_march(5, 5), 1, "B - 24:06, C 24:30 -")]))
    expect board("A", "2027-03-05").is_empty() and board("B", "2027-03-06") == ["00:06 N1 to C"]
    compared = anonymous().get("/stations/B/departures/2027-03-06/changes?revision=1")
    expect compared.int_at("changes.size") == 0
  })
}

// Returns the report on a draft of one schedule.
fn Railway.broken_by_draft(self, one: NewSchedule) -> Reply {
  @broken_by(@draft(adding([copy one])))
}

test "a wait of nearly a day is broken, in a report and in the day's list" {
  with_junction(railway => {
    id = railway.draft(adding([schedule("B1", in_march(7, 7), 1, "JCT - 23:58, BAY 24:23 -")]))
    entry = `[{"connection_id":1,"station":"JCT","feeder":"N1","onward":"B1",`
      + `"reason":"too_long_a_wait","minutes_to_change":1428,"transfer_minutes":5,`
      + `"longest_wait_minutes":120`
    expect railway.broken_by(id).json_at("broken")
      == entry
        + `,"calendar":{"first_day":"2027-03-06","last_day":"2027-03-06","weekdays":["sat"]},`
        + `"was_kept":true}]`

    expect railway.publish(id).status() == 200
    expect broken_on(6).json_at("broken") == entry + "}]"
  })
}

test "each promise has its own longest wait, which is 120 minutes unless it says" {
  with_junction(railway => {
    again = promise_at("JCT", "N1", "B1", in_march(1, 30), offset: 1)
    expect railway.enter_promise(NewPromise { ..copy again, longest_wait_minutes: 121 }).status()
      == 201

    longest = railway.broken_by_draft(schedule("B1", in_march(7, 7), 1, "JCT - 02:10, BAY 02:35 -"))
    expect longest.int_at("broken.size") == 0
    longer = railway.broken_by_draft(schedule("B1", in_march(7, 7), 1, "JCT - 02:11, BAY 02:36 -"))
    expect longer.int_at("broken.size") == 1 and longer.int_at("broken.0.connection_id") == 1
    expect longer.int_at("broken.0.minutes_to_change") == 121

    for minutes in [-1, 1441] {
      refused = railway.enter_promise(NewPromise { ..copy again, longest_wait_minutes: minutes })
      expect refused.status() == 400 and refused.text_at("field") == "longest_wait_minutes"
    }

    for minutes in [0, 1440] {
      _ = railway.promise(NewPromise { ..copy again, longest_wait_minutes: minutes })
    }

    listed = anonymous().get("/connections")
    expect List.filled_by(
      listed.int_at("items.size"),
      at => listed.int_at("items.{at}.longest_wait_minutes"),
    ) == [120, 120, 121, 0, 1440]
  })
}

test "too little time comes before too long a wait" {
  with_junction(railway => {
    id = railway.promise(promise_at("JCT", "F", "L", in_march(9, 9), longest_wait: 3))
    listed = broken_on(9)
    expect listed.int_at("broken.size") == 1 and listed.int_at("broken.0.connection_id") == id
    expect listed.text_at("broken.0.reason") == "too_long_a_wait"
    expect listed.int_at("broken.0.minutes_to_change") == 7

    report = railway.broken_by_draft(schedule("L", in_march(9, 9), 1, "JCT - 23:52, BAY 24:17 -"))
    expect report.int_at("broken.size") == 2
    for at, was_kept in ["true", "false"] {
      expect ["connection_id", "reason", "minutes_to_change", "was_kept"].map(
        field => report.json_at("broken.{at}.{field}")
      ) == ["{at + 2}", `"too_little_time"`, "4", was_kept]
    }
  })
}

test "a report is out of date once the draft would keep a new promise waiting too long" {
  with_junction(railway => {
    id = railway.draft(adding([schedule("L", in_march(9, 9), 1, "JCT - 24:18, BAY 24:43 -")]))
    report = railway.broken_by(id)
    expect report.int_at("broken.size") == 0

    _ = railway.promise(promise_at("JCT", "F", "L", in_march(1, 31), longest_wait: 29))
    railway.expect_out_of_date(id, report, "promises_changed")
    expect railway.publish_as_reviewed(id, railway.broken_by(id)).int_at("revision") == 2
  })
}

test "a promise that was saved before there were longest waits has one of 120 minutes" {
  inserts: List<Sql> = [
    """
      insert into station values ('B', 'B', 5);
      insert into promise values (1, 'B', 'T1', 'T2', '2027-03-01', '2027-03-31', array['sat'], 0, 1, 1)
      """,
  ]

  // These are the steps up to first_admin_has_no_stored_token.
  with_saved_rows(inserts, after_steps: 27, () => {
    expect anonymous().get("/connections").int_at("items.0.longest_wait_minutes") == 120
  })
}

const usual_last_train: Str = "JCT - 23:55, BAY 24:20 -"

fn in_april(first: Int, last: Int) -> Calendar { in_march(31 + first, 31 + last) }

test "a season that forgets a feeder is reported, and later alterations aren't blamed" {
  with_junction(railway => {
    _ = railway.promise(promise_at("JCT", "F", "L", in_april(1, 30)))
    expect railway.broken_by_draft(schedule("L", in_april(1, 30), 1, "")).int_at("broken.size") == 0

    id = railway.draft(adding([schedule("L", in_april(1, 30), 1, usual_last_train)]))
    report = railway.broken_by(id)
    expect report.json_at("broken")
      == `[{"connection_id":3,"station":"JCT","feeder":"F","onward":"L",`
        + `"reason":"feeder_does_not_run","transfer_minutes":5,`
        + `"calendar":{"first_day":"2027-04-01","last_day":"2027-04-30",`
        + `"weekdays":["thu","fri","sat","sun","mon","tue","wed"]},"was_kept":false}]`

    expect railway.publish(id).status() == 200 and railway.broken_by(id).body == report.body
    retimed = schedule("L", in_april(10, 10), 2, "JCT - 23:57, BAY 24:22 -")
    expect railway.broken_by_draft(retimed).int_at("broken.size") == 0
  })
}

test "a report is out of date once the draft would forget a new promise's feeder" {
  with_junction(railway => {
    id = railway.draft(adding([schedule("L", in_april(1, 30), 1, usual_last_train)]))
    report = railway.broken_by(id)
    expect report.int_at("broken.size") == 0

    _ = railway.promise(promise_at("JCT", "F", "L", in_april(1, 30)))
    railway.expect_out_of_date(id, report, "promises_changed")
    expect railway.publish_as_reviewed(id, railway.broken_by(id)).int_at("revision") == 2
  })
}

test "a report from before long waits and forgotten feeders were listed is out of date" {
  // T1 feeds T2 on Saturdays in March and April, but both run only in March. Draft 2 moves T2 to
  // the evening, draft 3 runs it in April, and draft 4 holds it for five minutes.
  inserts: List<Sql> = [
    """
      insert into station values ('A', 'A', 5), ('B', 'B', 5);
      insert into promise values (1, 'B', 'T1', 'T2', '2027-03-01', '2027-04-30', array['sat'], 0, 1, 1);
      insert into alteration (title, entered_by, promise_version_at_entry)
        select 'Old', 1, latest from promise_version, generate_series(1, 4);
      insert into schedule values
        (1, 1, 'T1', '2027-03-01', '2027-03-31', array['sat'], 0),
        (2, 1, 'T2', '2027-03-01', '2027-03-31', array['sat'], 0),
        (3, 2, 'T2', '2027-03-01', '2027-03-31', array['sat'], 1),
        (4, 3, 'T2', '2027-04-01', '2027-04-30', array['sat'], 1),
        (5, 4, 'T2', '2027-03-01', '2027-03-31', array['sat'], 1);
      insert into stop values
        (1, 0, 'A', null, '08:00'), (1, 1, 'B', '08:30', null),
        (2, 0, 'B', null, '08:40'), (2, 1, 'A', '09:00', null),
        (3, 0, 'B', null, '20:40'), (3, 1, 'A', '21:00', null),
        (4, 0, 'B', null, '08:40'), (4, 1, 'A', '09:00', null),
        (5, 0, 'B', null, '08:45'), (5, 1, 'A', '09:05', null)
      """,
    """
      update alteration set status = 'published', revision = 1, published_by = 1, published_at = now()
      where id = 1
      """,
  ]

  (id, is_harmless) = each((2, false), (3, false), (4, true))

  // These are the steps up to first_admin_has_no_stored_token.
  with_saved_rows(inserts, after_steps: 27, () => {
    railway = Railway()

    // The older release gave each draft an empty report, with these numbers.
    published = railway.publish(id, "against_revision=1&against_promises=2")
    if is_harmless {
      expect published.int_at("revision") == 2
    } else {
      expect published.status() == 409 and published.text_at("code") == "promises_changed"
      expect railway.publish(id, "against_revision=1").text_at("code") == "promises_changed"
      expect railway.publish_as_reviewed(id, railway.broken_by(id)).int_at("revision") == 2
    }
  })
}

// ## Closures

// Returns the ids of the closures in force on a date in March.
fn closures_on(day: Int, query: Str = "") -> List<Int> {
  reply = anonymous().get("/closures/2027-03-{day.zero_pad(2)}{query}")
  List.filled_by(reply.int_at("closures.size"), at => reply.int_at("closures.{at}.id"))
}

const down: Str = "CITY - 08:00, MID 08:10 08:11, JCT 08:20 08:21, BAY 08:30 -"

const shuttle: Str = "MID - 10:00, JCT 10:09 -"
const to_port: Str = "JCT - 08:30, PORT 08:50 -"

const three_trains: List<(Text, Text)> = [("D", down), ("S", shuttle), ("P", to_port)]

const six_trains: List<(Text, Text)> = [
  ("D", down),
  ("U", "BAY - 09:00, JCT 09:09 09:10, MID 09:19 09:20, CITY 09:30 -"),
  ("N", "CITY - 23:45, MID 23:55 23:56, JCT 24:05 24:06, BAY 24:15 -"),
  ("S", shuttle),
  ("X", "CITY - 08:05, BAY 08:25 -"),
  ("P", to_port),
]

// Revision 1 runs these trains on every day of March, and their schedules' ids count from 1. At
// JCT, D is promised to P.
fn with_line(trains: [(Text, Text)] = three_trains, scene: fn(Railway)) {
  with_railway(railway => {
    railway.add_stations(["CITY", "MID", "JCT", "BAY", "PORT"])
    month = in_march(1, 31)
    _ = railway.alter(adding(trains.map(((train, journey)) => schedule(train, month, 0, journey))))
    expect railway.enter_promise(promise_at("JCT", "D", "P", month)).status() == 201
    scene(railway)
  })
}

test "passengers see a closure once it's published, on each date that has some of it" {
  with_line(six_trains, railway => {
    night_work = closure("MID JCT", in_march(1, 31, [:sat]), "24:30 29:00")
    entered = railway.enter(Alteration {
      closures: [closure("PORT JCT BAY", in_march(6, 7), "20:00 24:00"), night_work],
    })

    expect entered.body == `{"id":2,"schedule_ids":[],"closure_ids":[1,2]}`
    in_full = `{"id":2,"stations":["MID","JCT"],"from":"24:30","until":"29:00",`
      + `"calendar":{"first_day":"2027-03-01","last_day":"2027-03-31","weekdays":["sat"]}}`
    expect railway.approver.get("/alterations/2").json_at("closures.1") == in_full
    expect closures_on(7).is_empty()

    wait(1m)
    report = railway.broken_by(2)
    expect report.int_at("broken.size") == 0
    expect railway.publish_as_reviewed(2, report).int_at("revision") == 2
    expect [5, 6, 7, 8, 13].map(day => closures_on(day)) == [[], [1], [1, 2], [], []]
    expect anonymous().get("/closures/2027-03-14").body
      == `{"revision":2,"closures":[` + in_full + "]}"

    for earlier in ["?revision=1", "?at=2027-03-01T09:00:45Z"] {
      expect closures_on(7, earlier).is_empty()
    }

    expect anonymous().get("/closures/2027-03-07?revision=3").status() == 404
    for date in ["0001-01-01", "9999-12-31"] {
      expect anonymous().get("/closures/{date}").int_at("closures.size") == 0
    }
  })
}

test "a closure that makes no sense is refused, with the place of the mistake" {
  with_line(six_trains, railway => {
    // These are 1 January 2027 to 1 January 2028, and to the day after.
    (longest, too_long) = (in_march(-58, 307), in_march(-58, 308))
    (day, hour) = (in_march(6, 6), "02:00 03:00")
    mistakes = [
      (closure("MID", day, hour), "stations"),
      (closure("MID ".repeat(201), day, hour), "stations"),
      (closure("MID MID", day, hour), "stations[1]"),
      (closure("MID JCT NOPE", day, hour), "stations[2]"),
      (closure("mid JCT", day, hour), "stations[0]"),
      (closure("MID JCT", day, "08:00 08:00"), "until"),
      (closure("MID JCT", day, "23:00 05:00"), "until"),
      (closure("MID JCT", day, "23:00 48:00"), "until"),
      (closure("MID JCT", in_march(6, 6, [:sun]), hour), "calendar"),
      (closure("MID JCT", in_march(7, 6), hour), "calendar"),
      (closure("MID JCT", too_long, hour), "calendar"),
    ]

    for (mistake, field) in mistakes {
      refused = railway.enter(Alteration { closures: [mistake] })
      expect refused.status() == 400 and refused.text_at("field") == "closures[0].{field}"
    }

    good = closure("MID JCT", longest, hour)
    expect json.encode(good).contains(`"first_day":"2027-01-01","last_day":"2028-01-01"`)
    expect railway.enter(Alteration { closures: List.filled(101, good) }).text_at("field")
      == "closures"
    expect railway.enter(Alteration { closures: List.filled(100, good) }).status() == 201
  })
}

test "only a closure that's in the timetable can be reopened, and only once" {
  with_line(six_trains, railway => {
    night_work = Alteration { closures: [closure("MID JCT", in_march(6, 7), "02:00 03:00")] }
    _ = railway.alter(night_work)
    _ = railway.enter(night_work)
    for id in [2, 99] {
      refused = railway.enter(Alteration { reopens: [1, id] })
      expect refused.status() == 409 and refused.text_at("code") == "not_published"
    }

    ids = List.filled_by(2, _ => railway.draft(Alteration { reopens: [1] }))
    expect railway.approver.get("/alterations/{ids[0]}").json_at("reopens")
      == anonymous().get("/closures/2027-03-06").json_at("closures")

    replies = tasks.map_index(2, at => railway.publish(ids[at]))
    winner = replies.find_where(reply => reply.status() == 200) else panic("one of them is first")
    expect replies[1 - winner].text_at("code") == "not_published"
    expect railway.broken_by(ids[1 - winner]).status() == 200
    for day in [6, 7] {
      expect closures_on(day).is_empty() and closures_on(day, "?revision=2") == [1]
    }
  })
}

// ## No train in the work

// The work is between MID and JCT, on these days.
fn closing(calendar: Calendar, times: Str) -> Alteration {
  Alteration { closures: [closure("MID JCT", calendar, times)] }
}

fn expect_line_closed(refused: Reply, train: Str, day: Int) {
  expect refused.status() == 409 and refused.text_at("code") == "line_closed"
  expect refused.text_at("error")
    == "train {train} would run a closed leg on its operating day 2027-03-{day.zero_pad(2)}"
}

test "a closure may begin as one train arrives and end as another leaves, and no more" {
  with_line(six_trains, railway => {
    day = in_march(6, 6)
    expect_line_closed(railway.enter(closing(day, "08:00 12:00")), "D", 6)
    expect_line_closed(railway.enter(closing(day, "08:19 09:10")), "D", 6)
    expect_line_closed(railway.enter(closing(day, "08:20 09:11")), "U", 6)
    expect_line_closed(railway.enter(closing(day, "00:00 05:00")), "N", 5)
    expect_line_closed(railway.enter(closing(day, "32:00 33:00")), "D", 7)
    expect railway.planner.get("/alterations").int_at("items.size") == 1
    expect railway.alter(closing(day, "08:20 09:10")).status() == 201
  })
}

fn extra(day: Int, journey: Str = "MID - 11:00, JCT 11:09 -") -> NewSchedule {
  schedule("E", in_march(day, day), 0, journey)
}

test "no later schedule or withdrawal sends a train through the work, unless it's reopened" {
  with_line(six_trains, railway => {
    _ = railway.alter(Alteration {
      ..closing(in_march(6, 6), "09:30 23:30"),
      schedules: [schedule("S", in_march(6, 6), 1, "")],
    })

    _ = railway.alter(closing(in_march(9, 9), "26:00 27:00"))

    expect_line_closed(railway.enter(adding([extra(6)])), "E", 6)
    expect_line_closed(railway.enter(adding([extra(5, "MID - 35:00, JCT 35:09 -")])), "E", 5)
    expect_line_closed(railway.enter(adding([extra(10, "MID - 02:00, JCT 02:09 -")])), "E", 10)
    expect_line_closed(railway.enter(withdrawing([7])), "S", 6)
    season = schedule("E", for_all_time(), 0, "JCT - 12:00, MID 12:09 -")
    expect_line_closed(railway.enter(adding([season])), "E", 6)

    // Only the schedule that wins a day counts.
    expect railway.enter(adding([season, schedule("E", in_march(6, 6), 1, "")])).status() == 201
    _ = railway.alter(Alteration { withdraws: [7], reopens: [1] })
    expect run_on("S", 6).text_at("status") == "runs"
  })
}

test "the older refusals come before line_closed, and a report is still given" {
  with_line(six_trains, railway => {
    clash = Alteration { ..closing(in_march(6, 6), "08:00 12:00"), schedules: [extra(6), extra(6)] }
    expect railway.enter(clash).text_at("code") == "overlap"
    expect railway.enter(Alteration { ..clash, withdraws: [99] }).text_at("code") == "not_published"

    id = railway.draft(adding([extra(6)]))
    stale = railway.broken_by(id)
    _ = railway.alter(closing(in_march(6, 6), "10:30 12:00"))
    railway.expect_out_of_date(id, stale, "timetable_changed")
    expect_line_closed(railway.publish_as_reviewed(id, railway.broken_by(id)), "E", 6)

    _ = railway.alter(adding([extra(6, "")]))
    expect railway.publish(id).text_at("code") == "overlap"
  })
}

// ## Cutting back

fn cutting(calendar: Calendar, times: Str) -> Alteration {
  Alteration { ..closing(calendar, times), cut_back: true }
}

fn mornings_work() -> Alteration { cutting(in_march(6, 6), "08:00 12:00") }

// `journey` is as samples.stops reads it.
fn expect_run(train: Str, day: Int, journey: Str) {
  expect run_on(train, day).json_at("stops") == json.encode(samples.stops(journey))
}

// Returns each schedule of an alteration as its train and its priority, such as "D 1".
fn Railway.schedules_of(self, entered: Reply) -> List<Text> {
  shown = @planner.get("/alterations/{entered.int_at("id")}")
  expect shown.int_at("schedules.size") == entered.int_at("schedule_ids.size")
  List.filled_by(shown.int_at("schedules.size"), at => {
    expect shown.int_at("schedules.{at}.id") == entered.int_at("schedule_ids.{at}")
    "{shown.text_at("schedules.{at}.train")} {shown.int_at("schedules.{at}.priority")}"
  })
}

test "a morning's work cuts back the trains that meet it, and no others" {
  with_line(six_trains, railway => {
    entered = railway.enter(mornings_work())
    expect entered.status() == 201 and closures_on(6).is_empty()
    expect railway.schedules_of(entered) == ["D 1", "D-2 1", "U 1", "U-2 1", "S 1"]

    report = railway.broken_by(entered.int_at("id"))
    expect report.json_at("broken")
      == `[{"connection_id":1,"station":"JCT","feeder":"D","onward":"P",`
        + `"reason":"feeder_does_not_stop","transfer_minutes":5,`
        + `"calendar":{"first_day":"2027-03-06","last_day":"2027-03-06","weekdays":["sat"]},`
        + `"was_kept":true}]`
    expect railway.publish_as_reviewed(entered.int_at("id"), report).status() == 200
    expect closures_on(6) == [1] and closures_on(6, "?revision=1").is_empty()

    expect_run("D", 6, "CITY - 08:00, MID 08:10 -")
    expect_run("D-2", 6, "JCT - 08:21, BAY 08:30 -")
    expect_run("U", 6, "BAY - 09:00, JCT 09:09 -")
    expect_run("U-2", 6, "MID - 09:20, CITY 09:30 -")
    expect run_on("S", 6).text_at("status") == "cancelled"
    expect ["N", "X", "P"].map(train => run_on(train, 6).int_at("schedule_id")) == [3, 5, 6]
    for day in [5, 7] {
      expect ["D", "U", "N", "S", "X", "P"].map(train => run_on(train, day).int_at("schedule_id"))
        == [1, 2, 3, 4, 5, 6]
      expect run_on("D-2", day).text_at("status") == "not_scheduled"
    }
  })
}

test "work after midnight cuts the train of the day before, whichever day it's counted from" {
  (work_day, times) = each((7, "00:00 05:00"), (6, "24:00 29:00"))
  with_line(six_trains, railway => {
    entered = railway.alter(cutting(in_march(work_day, work_day), times))
    expect railway.schedules_of(entered) == ["N 1", "N-2 1"]
    expect_run("N", 6, "CITY - 23:45, MID 23:55 -")
    expect_run("N-2", 6, "JCT - 24:06, BAY 24:15 -")
    expect [5, 7].all(day => run_on("N", day).int_at("schedule_id") == 3)

    listed = anonymous().get("/stations/JCT/departures/2027-03-07")
    expect ["time", "train", "operating_day"].map(field => listed.text_at("departures.0.{field}"))
      == ["00:06", "N-2", "2027-03-06"]
    expect [6, 7, 8].map(day => closures_on(day)) == [[], [1], []]
  })
}

test "a cut is an ordinary schedule, which reopening the line leaves in place" {
  with_line(six_trains, railway => {
    _ = railway.alter(mornings_work())
    cancellation = run_on("S", 6).int_at("schedule_id")
    expect_line_closed(railway.enter(adding([extra(6)])), "E", 6)
    expect_line_closed(railway.enter(withdrawing([cancellation])), "S", 6)

    _ = railway.alter(Alteration { withdraws: [cancellation], reopens: [1] })
    expect run_on("S", 6).text_at("status") == "runs"
    expect_run("D", 6, "CITY - 08:00, MID 08:10 -")
    expect closures_on(6).is_empty() and closures_on(6, "?revision=2") == [1]
    expect railway.enter(Alteration { reopens: [1] }).text_at("code") == "not_published"
  })
}

test "of a closure and a train that meets it, only the first to be published gets through" {
  (first, is_at_once) = (each(0, 1), each(false, true))
  with_line(six_trains, railway => {
    drafts = [railway.draft(adding([extra(6)])), railway.draft(mornings_work())]
    ids = [drafts[first], drafts[1 - first]]
    replies = if is_at_once {
      tasks.map_index(2, at => railway.publish(ids[at]))
    } else {
      ids.map(id => railway.publish(id))
    }

    winner = replies.find_where(reply => reply.status() == 200) else panic("one of them is first")
    expect is_at_once or winner == 0
    expect_line_closed(replies[1 - winner], "E", 6)
    expect railway.planner.get("/alterations/{ids[1 - winner]}").text_at("status") == "draft"
  })
}

test "trains are cut back as the rest of the alteration leaves them" {
  is_published_first = each(false, true)
  with_line(six_trains, railway => {
    later = "CITY - 09:00, MID 09:10 09:11, JCT 09:20 09:21, BAY 09:30 -"
    own = [
      schedule("D", in_march(13, 13), 4, later),
      schedule("D-2", in_march(20, 20), 0, "BAY - 12:00, PORT 12:20 -"),
      schedule("U", in_march(27, 27), 1, ""),
    ]

    var works = cutting(in_march(1, 31, [:sat]), "08:00 12:00")
    if is_published_first { _ = railway.alter(adding(own)) } else { works.schedules = copy own[..] }
    listed = railway.schedules_of(railway.alter(works))
    expect is_published_first or listed[..3] == ["D 4", "D-2 0", "U 1"]
    expect listed.has("D 5") and listed.has("D-2 5")

    expect_run("D", 13, "CITY - 09:00, MID 09:10 -")
    expect_run("D-2", 13, "JCT - 09:21, BAY 09:30 -")
    expect_run("D-2", 20, "BAY - 12:00, PORT 12:20 -")
    expect_run("D-3", 20, "JCT - 08:21, BAY 08:30 -")
    expect run_on("U", 27).text_at("status") == "cancelled"
    expect run_on("U-2", 27).text_at("status") == "not_scheduled"
  })
}

test "a train keeps its code if it starts short, and an express needs its own closure" {
  (stations, train, journey) =
    each(("CITY MID JCT", "D", "JCT - 08:21, BAY 08:30 -"), ("CITY BAY", "X", ""))
  with_line(six_trains, railway => {
    closures: List<NewClosure> = [closure(stations, in_march(6, 6), "08:00 08:30")]
    entered = railway.alter(Alteration { closures, cut_back: true })
    expect railway.schedules_of(entered) == ["{train} 1"]
    expect_run(train, 6, journey)
  })
}

test "a new season is cut back for closures that were published before it" {
  with_line(six_trains, railway => {
    _ = railway.alter(cutting(in_april(1, 30), "08:00 12:00"))
    season: List<NewSchedule> = [schedule("D", in_april(1, 61), 0, down)]
    expect railway.enter(adding(season)).text_at("code") == "line_closed"
    entered = railway.alter(Alteration { schedules: season, cut_back: true })
    expect railway.schedules_of(entered) == ["D 0", "D 1", "D-2 1"]
    expect railway.enter(Alteration { cut_back: true }).text_at("field") == "schedules"
  })
}

test "a cut that needs too long a code or too high a priority is refused" {
  with_line(six_trains, railway => {
    (longest, highest) = ("T".repeat(14), Int.max_value() - 1)
    cases: List<(Text, Int, Text?)> = [
      (longest, highest, none),
      ("{longest}T", 0, "a code that's too long"),
      (longest, highest + 1, "a priority that's too high"),
    ]

    for (train, priority, problem) in cases {
      schedules: List<NewSchedule> = [schedule(train, in_march(6, 6), priority, down)]
      reply = railway.enter(Alteration { ..mornings_work(), schedules })
      if problem is some(words) {
        expect reply.status() == 400 and reply.text_at("field") == "cut_back"
        expect reply.text_at("error").contains(words) and reply.text_at("error").contains(train)
      } else {
        expect reply.status() == 201
      }
    }

    expect railway.planner.get("/alterations").int_at("items.size") == 2
  })
}

// ## Buses

// The train runs as a bus on March 6.
fn as_bus(train: Str, journey: Str) -> NewSchedule {
  schedule(train, in_march(6, 6), 1, journey, is_bus: true)
}

test "a run and an alteration say whether each schedule is a bus" {
  with_line(railway => {
    id = railway.alter(adding([as_bus("S", shuttle), schedule("P", in_march(6, 6), 1, "")]))
      .int_at("id")
    expect run_on("S", 6).json_at("is_bus") == "true"
    for other in [run_on("S", 6, "?revision=1"), run_on("S", 7), run_on("P", 6), run_on("R", 6)] {
      expect other.json_at("is_bus") == "false"
    }

    shown = railway.approver.get("/alterations/{id}")
    expect [0, 1].map(at => shown.json_at("schedules.{at}.is_bus")) == ["true", "false"]
    withdrawal = railway.draft(withdrawing([shown.int_at("schedules.0.id")]))
    expect railway.approver.get("/alterations/{withdrawal}").json_at("withdraws.0.is_bus") == "true"
  })
}

test "a cancellation can't be a bus, and a bus can't tie with a train" {
  with_line(railway => {
    refused = railway.enter(adding([as_bus("S", "")]))
    expect refused.status() == 400 and refused.text_at("field") == "schedules[0].is_bus"
    expect railway.enter(adding([schedule("S", in_march(6, 6), 1, "", is_bus: false)])).status()
      == 201

    tied = schedule("S", in_march(6, 6), 0, shuttle, is_bus: true)
    expect railway.enter(adding([tied])).text_at("code") == "overlap"
  })
}

// R is a bus with a code of its own, between the two closed stations.
const by_road: Str = "MID - 08:15, JCT 08:35 -"

fn bus_r() -> NewSchedule { schedule("R", in_march(6, 6), 0, by_road, is_bus: true) }

test "cutting back cuts the trains, and leaves the bus that replaces them" {
  with_line(railway => {
    entered = railway.alter(Alteration { ..mornings_work(), schedules: [bus_r()] })
    expect entered.status() == 201
    expect railway.schedules_of(entered) == ["R 0", "D 1", "D-2 1", "S 1"]
    expect run_on("S", 6).text_at("status") == "cancelled"
    expect board("MID", "2027-03-06") == ["08:15 R to JCT"]
    expect board("JCT", "2027-03-06") == ["08:21 D-2 to BAY", "08:30 P to PORT"]

    for (station, at, is_bus) in [("MID", 0, true), ("JCT", 0, false), ("JCT", 1, false)] {
      listed = anonymous().get("/stations/{station}/departures/2027-03-06")
      expect listed.json_at("departures.{at}.is_bus") == "{is_bus}"
    }
  })
}

test "a bus may run through published work, and the same schedule as a train may not" {
  with_line(railway => {
    _ = railway.alter(mornings_work())
    as_train = schedule("R", in_march(6, 6), 0, by_road)
    for train in [as_train, NewSchedule { ..copy as_train, is_bus: false }] {
      expect_line_closed(railway.enter(adding([train])), "R", 6)
    }

    entered = railway.alter(adding([bus_r()]))
    expect entered.status() == 201
    expect_run("R", 6, by_road)
  })
}

test "a departure that turns from train to bus, or back, is altered though its times aren't" {
  with_line(railway => {
    path = "/stations/MID/departures/2027-03-06/changes"
    for at, is_bus in [true, false] {
      _ = railway.alter(adding([schedule("S", in_march(6, 6), at + 1, shuttle, is_bus)]))
      compared = anonymous().get("{path}?revision={at + 1}")
      expect compared.int_at("changes.size") == 1
      fields = ["change", "train", "was.is_bus", "now.is_bus"]
      expect fields.map(field => compared.json_at("changes.0.{field}"))
        == [`"altered"`, `"S"`, "{not is_bus}", "{is_bus}"]
    }

    expect anonymous().get("{path}?revision=1").int_at("changes.size") == 0
  })
}

test "a closure needn't cut a train that runs as a bus, but then the bus can't be withdrawn" {
  with_line(railway => {
    _ = railway.alter(adding([as_bus("S", shuttle)]))
    bus = run_on("S", 6).int_at("schedule_id")
    expect_line_closed(railway.enter(closing(in_march(6, 7), "09:00 12:00")), "S", 7)
    expect railway.alter(closing(in_march(6, 6), "09:00 12:00")).status() == 201

    expect_line_closed(railway.enter(withdrawing([bus])), "S", 6)
    expect_line_closed(railway.enter(adding([schedule("S", in_march(6, 6), 2, shuttle)])), "S", 6)
  })
}

test "of a closure and the withdrawal of the bus that it relies on, only one gets through" {
  first = each(0, 1)
  with_line(railway => {
    _ = railway.alter(adding([as_bus("S", shuttle)]))
    drafts = [
      railway.draft(withdrawing([run_on("S", 6).int_at("schedule_id")])),
      railway.draft(closing(in_march(6, 6), "09:00 12:00")),
    ]

    replies = tasks.map_index(2, at => railway.publish(drafts[(first + at) % 2]))
    winner = replies.find_where(reply => reply.status() == 200) else panic("one of them is first")
    expect_line_closed(replies[1 - winner], "S", 6)
  })
}

test "a later piece is a train, and doesn't take a bus's code" {
  with_line(railway => {
    _ = railway.alter(adding([NewSchedule { ..bus_r(), train: "D-2" }]))
    expect railway.schedules_of(railway.alter(mornings_work())) == ["D 1", "D-3 1", "S 1"]
    expect_run("D-2", 6, by_road)

    further = Alteration { closures: [closure("JCT BAY", in_march(6, 6), "08:00 12:00")] }
    expect_line_closed(railway.enter(further), "D-3", 6)
  })
}

test "what was saved before there were buses has none" {
  inserts: List<Sql> = [
    """
      insert into station values ('A', 'A', 5), ('B', 'B', 5);
      insert into alteration (title, entered_by) values ('Old', 1);
      insert into schedule values (1, 1, 'T1', '2027-03-01', '2027-03-31', array['sat'], 0);
      insert into stop values (1, 0, 'A', null, '08:00'), (1, 1, 'B', '08:30', null)
      """,
    "update alteration set status = 'published', revision = 1, published_by = 1, published_at = now()",
  ]

  // These are the steps up to reopening_joins_a_draft.
  with_saved_rows(inserts, after_steps: 37, () => {
    run = run_on("T1", 6)
    expect run.text_at("status") == "runs" and run.json_at("is_bus") == "false"
    expect anonymous().get("/stations").int_at("items.0.bus_minutes") == 0
  })
}

// ## The walk to the bus stop

fn Railway.set_walk_at_jct(self, bus_minutes: Int) -> Reply {
  body = json.object().put("name", "Junction").put("transfer_minutes", 5)
  @approver.put("/stations/JCT", body.put("bus_minutes", bus_minutes).finish())
}

// Begins an entry that says that D to P has too little time.
fn too_little_at_jct(to_change: Int, needed: Int) -> json.Writer {
  json.object()
    .put("connection_id", 1)
    .put("station", "JCT")
    .put("feeder", "D")
    .put("onward", "P")
    .put("reason", "too_little_time")
    .put("minutes_to_change", to_change)
    .put("minutes_needed", needed)
    .put("transfer_minutes", 5)
}

// Returns the `broken` of a report that has only that entry, for March 6.
fn missed_at_jct(to_change: Int, needed: Int, was_kept: Bool) -> Text {
  entry = too_little_at_jct(to_change, needed).put("calendar", in_march(6, 6, [:sat]))
  json.raw_list([entry.put("was_kept", was_kept).finish()])
}

test "a station's walk to the bus stop is from 0 to 1440 minutes, and 0 if it's left out" {
  with_server(() => {
    railway = Railway()
    for minutes in [-1, 1441] {
      refused = railway.set_walk_at_jct(minutes)
      expect refused.status() == 400 and refused.text_at("field") == "bus_minutes"
    }

    expect railway.set_walk_at_jct(1440).status() == 204
    expect anonymous().get("/stations").int_at("items.0.bus_minutes") == 1440
    expect put_station(railway.approver, "JCT", 5).status() == 204
    expect anonymous().get("/stations").int_at("items.0.bus_minutes") == 0
  })
}

test "a change to a bus or from one is broken if it leaves no time for the walk" {
  (train, journey) = each(("D", down), ("P", to_port))
  with_line(railway => {
    _ = railway.set_walk_at_jct(6)
    id = railway.draft(adding([as_bus(train, journey)]))
    expect railway.broken_by(id).json_at("broken") == missed_at_jct(10, 11, was_kept: true)
    both = railway.draft(adding([as_bus("D", down), as_bus("P", to_port)]))
    expect railway.broken_by(both).int_at("broken.size") == 0

    _ = railway.set_walk_at_jct(5)
    expect railway.broken_by(id).int_at("broken.size") == 0

    _ = railway.set_walk_at_jct(6)
    expect railway.publish(id).status() == 200
    expect broken_on(6).json_at("broken") == json.raw_list([too_little_at_jct(10, 11).finish()])
    expect broken_on(7).int_at("broken.size") == 0
  })
}

test "a day that comes to need more minutes is broken in another way" {
  with_line(railway => {
    _ = railway.set_walk_at_jct(6)
    id = railway.alter(adding([schedule("D", in_march(6, 6), 1, down_8_minutes_late)])).int_at("id")
    expect railway.broken_by(id).json_at("broken") == missed_at_jct(2, 5, was_kept: true)
    expect railway.broken_by_draft(as_bus("P", to_port)).json_at("broken")
      == missed_at_jct(2, 11, was_kept: false)
  })
}

test "a report is out of date once the draft would leave no time for a new walk" {
  with_line(railway => {
    id = railway.draft(adding([as_bus("D", down)]))
    report = railway.broken_by(id)
    expect report.int_at("broken.size") == 0

    _ = railway.set_walk_at_jct(6)
    railway.expect_out_of_date(id, report, "promises_changed")

    // Saving the same minutes again changes nothing.
    again = railway.broken_by(id)
    _ = railway.set_walk_at_jct(6)
    expect railway.publish_as_reviewed(id, again).int_at("revision") == 2
  })
}

test "a report stays good through a new walk that there's time for" {
  with_line(railway => {
    id = railway.draft(adding([as_bus("D", down)]))
    report = railway.broken_by(id)
    _ = railway.set_walk_at_jct(5)
    expect railway.publish_as_reviewed(id, report).int_at("revision") == 2
  })
}

// ## Cuts that have waited

const down_3_minutes_late: Str = "CITY - 08:03, MID 08:13 08:14, JCT 08:23 08:24, BAY 08:33 -"

// Withdraws D's schedule, and runs it in this way for all of March.
fn replacing_d(journey: Str, is_bus: Bool = false) -> Alteration {
  Alteration { schedules: [schedule("D", in_march(1, 31), 0, journey, is_bus)], withdraws: [1] }
}

// Adds one schedule on March 6.
fn on_the_day(train: Str, priority: Int, journey: Str, is_bus: Bool = false) -> Alteration {
  adding([schedule(train, in_march(6, 6), priority, journey, is_bus)])
}

// The draft gets this code with a fresh report and with none, and nothing is published.
fn Railway.expect_refused(self, id: Int, code: Str) {
  report = @broken_by(id)
  expect report.status() == 200
  for refused in [
    @publish_as_reviewed(id, report),
    @publish_as_reviewed(id, report, numbers: 2),
    @publish(id),
  ] {
    expect refused.status() == 409 and refused.text_at("code") == code
  }

  expect @planner.get("/alterations/{id}").text_at("status") == "draft"
  expect run_on("D", 6).int_at("revision") == report.int_at("against_revision")
}

test "a waiting draft's cuts don't replace a bus that was published meanwhile" {
  with_line(railway => {
    id = railway.draft(mornings_work())
    _ = railway.alter(replacing_d(down, is_bus: true))
    railway.expect_refused(id, "cuts_out_of_date")
    expect board("MID", "2027-03-06") == ["08:11 D to BAY", "10:00 S to JCT"]

    expect railway.schedules_of(railway.alter(mornings_work())) == ["S 1"]
    expect board("MID", "2027-03-06") == ["08:11 D to BAY"]
    expect run_on("D", 6).json_at("is_bus") == "true"
  })
}

test "a draft is refused once its cuts would have other stops, priorities or codes" {
  changes = [
    replacing_d(down_3_minutes_late),
    replacing_d("CITY - 13:00, MID 13:10 13:11, JCT 13:20 13:21, BAY 13:30 -"),
    withdrawing([1]),
    on_the_day("D", 5, ""),
    on_the_day("D", 5, down, is_bus: true),
    on_the_day("D-2", 0, by_road, is_bus: true),
  ]

  at = each(0..changes.size)
  with_line(railway => {
    id = railway.draft(mornings_work())
    _ = railway.alter(changes[at])
    railway.expect_refused(id, "cuts_out_of_date")
  })
}

test "a draft is refused once the train that it cuts has a lower priority" {
  with_line(railway => {
    above = railway.alter(on_the_day("D", 5, down)).int_at("schedule_ids.0")
    id = railway.draft(mornings_work())
    _ = railway.alter(withdrawing([above]))
    railway.expect_refused(id, "cuts_out_of_date")
  })
}

test "a draft is refused once the line that it was cut back for is reopened" {
  with_line(railway => {
    _ = railway.alter(mornings_work())
    later = on_the_day("N", 0, "CITY - 10:00, MID 10:10 10:11, JCT 10:20 10:21, BAY 10:30 -")
    id = railway.draft(Alteration { ..later, cut_back: true })
    _ = railway.alter(Alteration { reopens: [1] })
    railway.expect_refused(id, "cuts_out_of_date")
  })
}

test "a draft is refused once its train can't be cut back at all" {
  with_line(railway => {
    longest = "T".repeat(14)
    _ = railway.alter(on_the_day(longest, 0, down))
    id = railway.draft(mornings_work())

    // These leave no code for the second piece.
    _ = railway.alter(
      adding(List.filled_by(8, at => schedule("{longest}-{at + 2}", in_march(6, 6), 0, "")))
    )
    expect railway.enter(mornings_work()).text_at("field") == "cut_back"
    railway.expect_refused(id, "cuts_out_of_date")
  })
}

test "a draft whose cuts are still right is published, however its trains are now scheduled" {
  changes = [
    Alteration {
      schedules: [
        schedule("P", in_march(6, 6), 1, "JCT - 08:35, PORT 08:55 -"),
        schedule("D", in_march(7, 7), 1, down_3_minutes_late),
      ],
    },
    replacing_d(down),
    Alteration {
      schedules: [(1, 9), (10, 31)].map(
        ((first, last)) => schedule("D", in_march(first, last), 0, down)
      ),
      withdraws: [1],
    },
  ]

  (at, last_day) = (each(0..changes.size), each(6, 13))
  with_line(railway => {
    id = railway.draft(cutting(in_march(6, last_day, [:sat]), "08:00 12:00"))
    _ = railway.alter(changes[at])
    expect railway.publish(id).int_at("revision") == 3
    expect_run("D", last_day, "CITY - 08:00, MID 08:10 -")
  })
}

test "the older refusals come before cuts_out_of_date" {
  with_line(railway => {
    id = railway.draft(mornings_work())
    stale = railway.broken_by(id)
    _ = railway.alter(on_the_day("N", 0, "MID - 10:30, JCT 10:39 -"))
    railway.expect_out_of_date(id, stale, "timetable_changed")
    railway.expect_refused(id, "line_closed")

    _ = railway.alter(on_the_day("D", 1, down, is_bus: true))
    expect railway.publish(id).text_at("code") == "overlap"
  })
}

test "cuts that are published at the same time as a bus never come after it" {
  first = each(0, 1)
  with_line(railway => {
    drafts = [mornings_work(), replacing_d(down, is_bus: true)].map(works => railway.draft(works))
    replies = tasks.map_index(2, at => railway.publish(drafts[(first + at) % 2]))

    (of_cuts, of_bus) = (replies[first], replies[1 - first])
    if of_bus.int_at("revision") == 2 {
      expect of_cuts.text_at("code") == "cuts_out_of_date"
    } else {
      expect of_cuts.int_at("revision") == 2
    }
  })
}

test "a draft from before cuts were counted is published with the cuts that it has" {
  inserts: List<Sql> = [
    """
      insert into alteration (title, entered_by) values ('Old', 1);
      insert into schedule values (1, 1, 'S', '2027-03-06', '2027-03-06', array['sat'], 1);
      insert into closure
        values (1, 1, array['MID', 'JCT'], '08:00', '12:00', '2027-03-06', '2027-03-06', array['sat'])
      """,
  ]

  // These are the steps up to bus_minutes_take_version.
  with_saved_rows(inserts, after_steps: 40, () => {
    expect add_account("ann", "approver").post("/alterations/1/publish", "").status() == 200
    expect run_on("S", 6).text_at("status") == "cancelled"
  })
}

// ## Whose report it is

const down_8_minutes_late: Str = "CITY - 08:08, MID 08:18 08:19, JCT 08:28 08:29, BAY 08:38 -"

test "one draft's report doesn't let another through" {
  with_line(railway => {
    harmless = railway.draft(adding([schedule("S", in_march(6, 6), 1, "MID - 10:02, JCT 10:11 -")]))
    harmful = railway.draft(adding([schedule("D", in_march(6, 6), 1, down_8_minutes_late)]))
    expect railway.broken_by(harmless).body
      == `{"against_revision":1,"against_promises":2,"against_alteration":2,"broken":[]}`

    all_three = "against_revision=1&against_promises=2&against_alteration=2"
    for (id, query) in [
      (harmful, all_three),
      (harmless, "against_alteration=2"),
      (harmless, "against_promises=2&against_alteration=2"),
      (harmless, "against_revision=1&against_alteration="),
      (harmless, "against_revision=1&against_alteration=-2"),
      (harmless, "against_revision=1&against_alteration=3&against_alteration=2"),
    ] {
      refused = railway.publish(id, query)
      expect refused.status() == 400 and refused.text_at("field") == "against_alteration"
      expect railway.approver.get("/alterations/{id}").text_at("status") == "draft"
    }

    expect railway.publish(harmless, all_three).status() == 200
    expect railway.broken_by(harmless).int_at("against_alteration") == harmless
  })
}

// Returns a query that has every number in a report, whatever they're called.
fn numbers_in(report: Reply) -> Text {
  parsed = json.parse(report.body)
  var params = List<Text>()
  for member in parsed.root().entries() {
    if member.value.as_int() is some(number) { params.push("{member.name}={number}") }
  }

  params.join("&")
}

test "a report's numbers publish the draft that it's about, and no other" {
  with_line(railway => {
    drafts = ["", down, down_8_minutes_late].map(journey => railway.draft(adding([
      schedule("D", in_march(6, 6), 1, journey),
    ])))
    expect railway.planner.post("/alterations/{drafts[0]}/discard", "").status() == 204

    // These are a published alteration, a discarded one and two drafts. There's no fifth.
    for read_id in reverse 1..5 {
      numbers = numbers_in(railway.broken_by(read_id))
      for id in [3, 4, 1, 2, 5] {
        if id == read_id { continue }
        expect railway.publish(id, numbers).status() == 400
      }
    }

    numbers = numbers_in(railway.broken_by(4))
    expect railway.publish(4, numbers).int_at("revision") == 2
  })
}

// ## Legs that take no minutes

test "a train can't slip through a line that's closed all month" {
  with_line(railway => {
    _ = railway.alter(Alteration {
      closures: [closure("BAY PORT", in_march(1, 31), "00:00 24:00")],
    })

    for time in ["24:00", "00:00", "12:00"] {
      refused = railway.enter(on_the_day("Z", 0, "BAY - {time}, PORT {time} -"))
      expect_line_closed(refused, "Z", 6)
    }

    at_midnight = "BAY - 24:00, PORT 24:00 -"
    expect railway.enter(on_the_day("Z", 0, at_midnight, is_bus: true)).status() == 201
    expect railway.enter(adding([schedule("Z", in_march(31, 31), 0, at_midnight)])).status() == 201
  })
}

test "a leg of no minutes is closed as the work begins, and open as it ends" {
  with_line(railway => {
    _ = railway.alter(mornings_work())
    for journey in ["MID - 07:59, JCT 08:00 -", "MID - 12:00, JCT 12:00 -"] {
      expect railway.enter(on_the_day("Z", 0, journey)).status() == 201
    }

    expect_line_closed(railway.enter(on_the_day("Z", 0, "MID - 08:00, JCT 08:00 -")), "Z", 6)

    through = on_the_day("Z", 0, "CITY - 07:50, MID 08:00 08:00, JCT 08:00 08:00, BAY 08:10 -")
    entered = railway.alter(Alteration { ..through, cut_back: true })
    expect railway.schedules_of(entered) == ["Z 0", "Z 1", "Z-2 1"]
    expect_run("Z", 6, "CITY - 07:50, MID 08:00 -")
    expect_run("Z-2", 6, "JCT - 08:00, BAY 08:10 -")
  })
}

test "a leg of no minutes that was published through a closure stays, until its train is altered" {
  inserts: List<Sql> = [
    """
      insert into station values ('A', 'A', 5), ('B', 'B', 5), ('C', 'C', 5);
      insert into alteration (title, entered_by) values ('Old', 1);
      insert into schedule (alteration_id, train, first_day, last_day, weekdays, priority)
        values (1, 'Z', '2027-03-01', '2027-03-31', array['sat'], 0);
      insert into stop values (1, 0, 'A', null, '08:00'), (1, 1, 'B', '08:00', null);
      insert into closure (alteration_id, stations, from_time, until_time, first_day, last_day, weekdays)
        values (1, array['A', 'B'], '08:00', '12:00', '2027-03-06', '2027-03-06', array['sat'])
      """,
    "update alteration set status = 'published', revision = 1, published_by = 1, published_at = now()",
  ]

  with_saved_rows(inserts, () => {
    railway = Railway()
    _ = railway.alter(Alteration {
      schedules: [schedule("T1", in_march(1, 31), 0, "A - 13:00, B 13:30 -")],
      closures: [closure("B C", in_march(6, 6), "08:00 12:00")],
      cut_back: true,
    })

    expect board("A", "2027-03-06") == ["08:00 Z to B", "13:00 T1 to B"]
    expect_line_closed(railway.enter(adding([schedule("Z", in_march(7, 7), 1, "")])), "Z", 6)
    _ = railway.alter(adding([schedule("Z", in_march(6, 6), 1, "")]))
  })
}

// ## Every route

fn set_up_colleagues(name: Str) -> Customer {
  railway = Railway(planner: name, approver: name)
  railway.add_stations(["A", "B"])
  train = name.upper_ascii()
  season = railway.enter(
    adding([train, "{train}-2"].map(code => schedule(code, in_march(1, 31), 0, morning)))
  )
  id = season.int_at("id")

  // The test tries these requests on other ids, which against_alteration would refuse by itself.
  _ = railway.publish_as_reviewed(id, railway.broken_by(id), numbers: 2)
  _ = railway.draft(withdrawing([season.int_at("schedule_ids.0"), season.int_at("schedule_ids.1")]))
  night_work = closure("A B", in_march(1, 31), "01:00 02:00")
  closed = railway.enter(Alteration { closures: [night_work, night_work], cut_back: true })
  _ = railway.publish_as_reviewed(
    closed.int_at("id"),
    railway.broken_by(closed.int_at("id")),
    numbers: 2,
  )
  _ = railway.enter(Alteration { reopens: [0, 1].map(at => closed.int_at("closure_ids.{at}")) })
  _ = railway.draft(adding([as_bus(train, morning)]))
  _ = railway.promise(promise_at("B", train, "T2", in_march(1, 31)))
  for priority in 1..=3 {
    _ = railway.draft(adding([schedule(train, in_march(1, 31), priority, "")]))
  }

  for path in [
    "stations/A/departures/2027-03-02",
    "stations/A/departures/2027-03-02/changes?revision=0",
    "trains/{train}/runs/2027-03-02",
    "broken-connections/2027-03-02",
    "closures/2027-03-02",
  ] {
    _ = railway.planner.get("/{path}")
  }

  Customer {
    people: [railway.approver, railway.planner],
    never_changes: [
      ([railway.planner], "select * from alteration where status = 'published'"),
      ([railway.planner], "select * from station"),
      ([railway.planner], "select * from promise"),
      ([railway.approver], "select * from schedule"),
      ([railway.approver], "select * from closure"),
      ([railway.planner, railway.approver], "select id, role, token_hash::text from account"),
    ],
  }
}

// This finds each route by itself, including any that's added later.
test "no route lets a planner publish, or an approver plan" {
  set_time_limit(5m)
  access_test.run(
    with_server,
    set_up_colleagues,
    [
      :shared("/*"),
      :untested("/accounts/*"),  // Only an admin can call these.

      // Passengers may see these.
      :shared_reply("GET /connections"),
      :shared_reply("GET /closures/:date"),
      :shared_reply("GET /broken-connections/:operating_day"),
      :shared_reply("GET /stations/:station/departures/:date"),
      :shared_reply("GET /stations/:station/departures/:date/changes"),
    ],
    read_rows: test_db.rows,
  )
}

// ## What passengers can't see

// T1 feeds T2 at B, the line is closed at night, and a draft that's yet to be published withdraws
// T3. These are saved directly, since two_worlds tries every pair of the words that a scene's
// requests and replies have.
fn with_seeded_server(scene: fn()) {
  inserts: List<Sql> = [
    "insert into station values ('A', 'A', 5), ('B', 'B', 5)",
    """
      insert into alteration (title, entered_by) values ('Season', 1), ('Later', 1);
      insert into schedule (alteration_id, train, first_day, last_day, weekdays, priority)
        select 1, 'T' || n, '2027-03-01', '2027-03-31', array['sat'], 0 from generate_series(1, 3) n;
      insert into stop values
        (1, 0, 'A', null, '08:00'), (1, 1, 'B', '08:30', null),
        (2, 0, 'B', null, '08:40'), (2, 1, 'A', '09:00', null);
      insert into withdrawal values (2, 3);
      insert into closure (alteration_id, stations, from_time, until_time, first_day, last_day, weekdays)
        values (1, array['A', 'B'], '01:00', '02:00', '2027-03-01', '2027-03-31', array['sat']);
      insert into promise values (1, 'B', 'T1', 'T2', '2027-03-01', '2027-03-31', array['sat'], 0, 1, 1)
      """,
    """
      update alteration set status = 'published', revision = 1, published_by = 1, published_at = now()
      where id = 1
      """,
  ]

  with_saved_rows(inserts, scene)
}

// Asks about March 6 at each station, of each train, and in each revision.
fn passenger_questions() -> List<Text> {
  var paths: List<Text> = ["/broken-connections/2027-03-06"]
  for as_of in ["", "?at=2027-04-01T00:00:00Z", "?revision=0", "?revision=1", "?revision=2"] {
    paths.push("/closures/2027-03-06{as_of}")
    for train in ["T1", "T2"] { paths.push("/trains/{train}/runs/2027-03-06{as_of}") }
    for station in ["A", "B"] {
      paths.push("/stations/{station}/departures/2027-03-06{as_of}")
      paths.push("/stations/{station}/departures/2027-03-06/changes{as_of}")
    }
  }

  paths
}

// Besides those questions, this tries every route, including any that's added later.
test "no reply to a passenger depends on a draft or a discarded alteration" {
  set_time_limit(10m)
  two_worlds.run(with_seeded_server, worlds => {
    railway = Railway()

    // Either of these would change the runs, departures, connection and closures on March 6.
    saturday = in_march(6, 6, [:sat])
    works = Alteration {
      schedules: [schedule("T1", saturday, 1, "A - 08:10, B 08:50 -")],
      withdraws: [2],
      closures: [closure("A B", saturday, "08:00 08:10")],
      reopens: [1],
      cut_back: true,
    }

    _ = worlds.secretly(owner: railway.planner, outsiders: [anonymous()], () => {
      discarded = railway.draft(works)
      expect railway.planner.post("/alterations/{discarded}/discard", "").status() == 204
      entered = railway.enter(works)
      expect entered.status() == 201
      entered
    })

    // Another publication mustn't bring them out with it.
    expect railway.publish(2).int_at("revision") == 2
    worlds.also_get(passenger_questions())
  })
}
