// These tests run the real server beside an empty database, on a simulated network and clock.
import json
import keys { FakeKeys }
import server/db { Schema }
import server/scenarios { Reply, TestClient, anonymous, as_user }
import server/test_db

with scenarios

const admin_token: Str = "the admin's token for tests"

// The test database accepts any client, so its password is empty.
with Keys, KeyChecks =
  FakeKeys.with_keys([("DATABASE_URL", "".bytes), ("ADMIN_TOKEN", admin_token.bytes)])

fn with_server(scene: fn()) { test_db.run(main, database.Migrations.steps, scene) }

fn with_token(name: Str, token: Str) -> TestClient {
  as_user(name).with_header("authorization", "Bearer {token}")
}

fn admin() -> TestClient { with_token("admin", admin_token) }

fn add_account(name: Str, role: Str) -> TestClient {
  body = json.object().put("name", name).put("role", role).finish()
  id = admin().post("/accounts", body).int_at("id")
  with_token(name, admin().post("/accounts/{id}/token", "").text_at("token"))
}

fn put_station(client: TestClient, code: Str, transfer_minutes: Int) -> Reply {
  body = json.object().put("name", "Station {code}").put("transfer_minutes", transfer_minutes)
  client.put("/stations/{code}", body.finish())
}

// ## Accounts and stations

test "only an admin hands out tokens, and a new token ends the last one" {
  with_server(() => {
    ann = add_account("ann", "approver")
    expect put_station(ann, "A", 5).status() == 204
    expect ann.post("/accounts/2/token", "").status() == 403
    expect admin().post("/accounts/2/token", "").status() == 201
    expect put_station(ann, "A", 5).status() == 401
  })
}

test "an approver adds and changes a station, and anyone sees it" {
  with_server(() => {
    (ann, pat) = (add_account("ann", "approver"), add_account("pat", "planner"))
    expect put_station(ann, "A", 5).status() == 204 and put_station(ann, "A", 7).status() == 204
    expect put_station(ann, "A", -1).status() == 400
    expect put_station(pat, "A", 1).status() == 403 and put_station(admin(), "A", 1).status() == 403
    expect anonymous().get("/stations").json_at("items")
      == `[{"code":"A","name":"Station A","transfer_minutes":7}]`
  })
}
