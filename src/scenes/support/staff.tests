// The accounts that call the server, and what they ask of it.
import json
import server/scenarios { Reply, TestClient, as_user }
import /src/main { admin_token }
import ./requests { Alteration, NewPromise, NewSchedule, adding }

pub fn with_token(name: Str, token: Str) -> TestClient {
  as_user(name).with_header("authorization", "Bearer {token}")
}

pub fn admin() -> TestClient { with_token("admin", admin_token) }

pub fn add_account(name: Str, role: Str) -> TestClient {
  body = json.object().put("name", name).put("role", role).finish()
  id = admin().post("/accounts", body).int_at("id")
  with_token(name, admin().post("/accounts/{id}/token", "").text_at("token"))
}

pub fn put_station(client: TestClient, code: Str, transfer_minutes: Int) -> Reply {
  body = json.object().put("name", "Station {code}").put("transfer_minutes", transfer_minutes)
  client.put("/stations/{code}", body.finish())
}

pub data Railway { planner: TestClient, approver: TestClient }

// Adds a planner and an approver, in that order.
pub fn Railway.new(planner: Str = "pat", approver: Str = "ann") -> Railway {
  Railway { planner: add_account(planner, "planner"), approver: add_account(approver, "approver") }
}

// Each needs five minutes to change.
pub fn Railway.add_stations(self, codes: [Str]) {
  for code in codes { expect put_station(@approver, code, 5).status() == 204 }
}

pub fn Railway.enter(self, alteration: Alteration) -> Reply {
  @planner.post("/alterations", json.encode(alteration))
}

// Enters it, and returns its id.
pub fn Railway.draft(self, alteration: Alteration) -> Int { @enter(alteration).int_at("id") }

pub fn Railway.publish(self, id: Int, query: Str = "") -> Reply {
  path = "/alterations/{id}/publish"
  @approver.post(if query.is_empty() { path } else { "{path}?{query}" }, "")
}

// Enters and publishes it, and returns the reply to entering it.
pub fn Railway.alter(self, alteration: Alteration) -> Reply {
  entered = @enter(alteration)
  expect @publish(entered.int_at("id")).status() == 200
  entered
}

// Returns each schedule of an alteration as its train and its priority, such as "D 1".
pub fn Railway.schedules_of(self, entered: Reply) -> List<Text> {
  shown = @planner.get("/alterations/{entered.int_at("id")}")
  expect shown.int_at("schedules.size") == entered.int_at("schedule_ids.size")
  List.filled_by(shown.int_at("schedules.size"), at => {
    expect shown.int_at("schedules.{at}.id") == entered.int_at("schedule_ids.{at}")
    "{shown.text_at("schedules.{at}.train")} {shown.int_at("schedules.{at}.priority")}"
  })
}

pub fn Railway.enter_promise(self, promise: NewPromise) -> Reply {
  @approver.post("/connections", json.encode(promise))
}

// Makes the promise, and returns its id.
pub fn Railway.promise(self, promise: NewPromise) -> Int { @enter_promise(promise).int_at("id") }

pub fn Railway.set_walk_at_jct(self, bus_minutes: Int) -> Reply {
  body = json.object().put("name", "Junction").put("transfer_minutes", 5)
  @approver.put("/stations/JCT", body.put("bus_minutes", bus_minutes).finish())
}

pub fn Railway.broken_by(self, id: Int) -> Reply {
  @planner.get("/alterations/{id}/broken-connections")
}

// Returns the report on a draft of one schedule.
pub fn Railway.broken_by_draft(self, one: NewSchedule) -> Reply {
  @broken_by(@draft(adding([copy one])))
}

// Publishes with a report's three numbers, or with just the first one or two of them.
pub fn Railway.publish_as_reviewed(self, id: Int, report: Reply, numbers: Size = 3) -> Reply {
  names = ["against_revision", "against_promises", "against_alteration"]
  @publish(id, names[..numbers].map(name => "{name}={report.int_at(name)}").join("&"))
}

// The draft gets this code, however many of the report's numbers are sent.
pub fn Railway.expect_out_of_date(self, id: Int, report: Reply, code: Str) {
  for numbers in 1..=3 {
    refused = @publish_as_reviewed(id, report, numbers)
    expect refused.status() == 409 and refused.text_at("code") == code
  }
}

pub fn expect_line_closed(refused: Reply, train: Str, day: Int) {
  expect refused.status() == 409 and refused.text_at("code") == "line_closed"
  expect refused.text_at("error")
    == "train {train} would run a closed leg on its operating day 2027-03-{day.zero_pad(2)}"
}
