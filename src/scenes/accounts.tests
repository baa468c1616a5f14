// Accounts and their tokens.
import sql
import tasks
import server/scenarios { wait }
import server/test_db
import /src/rail/samples { in_march }
import /src/main { with_server }
import ./support/direct_sql { idle_statement, is_saving_to, publish_directly, rule_against }
import ./support/railways { morning, with_railway }
import ./support/requests { adding, schedule }
import ./support/staff { add_account, admin, put_station, with_token }

with main

test "only an admin hands out tokens, and a new token ends the last one" {
  with_server(() => {
    ann = add_account("ann", "approver")
    expect put_station(ann, "A", 5).status() == 204
    expect ann.post("/accounts/2/token", "").status() == 403
    expect ann.post("/accounts", `{"name":"pat","role":"planner"}`).status() == 403
    expect admin().post("/accounts/2/token", "").status() == 201
    expect put_station(ann, "A", 5).status() == 401
  })
}

test "a retry gets a new token, and an account that doesn't exist gets none" {
  with_server(() => {
    _ = add_account("pat", "planner")
    keyed = admin().with_header("idempotency-key", "k")
    tokens = List.filled_by(2, _ => keyed.post("/accounts/2/token", "").text_at("token"))
    expect tokens.map(token => with_token("pat", token).get("/alterations").status()) == [401, 200]
    expect admin().post("/accounts/3/token", "").status() == 404
  })
}

test "the first admin's token is a setting, so a route can't replace it" {
  with_server(() => {
    refused = admin().post("/accounts/1/token", "")
    expect refused.status() == 409 and refused.text_at("code") == "token_is_a_setting"
  })
}

test "whichever account is given a new token, its old one stops working" {
  at = each(0..4)
  with_server(() => {
    holders = [admin()] + ["planner", "approver", "admin"].map(role => add_account(role, role))
    is_replaced = admin().post("/accounts/{at + 1}/token", "").status() == 201
    for other, holder in holders {
      expect holder.get("/alterations").status()
        == if other == at and is_replaced { 401 } else { 200 }
    }
  })
}

test "a token is replaced without waiting for what its account is saving" {
  saves: List<(Int, Sql)> = [
    (2, "insert into alteration (title, entered_by) values ('Slow', 2)"),
    (3, publish_directly(1, 1)),
  ]

  (account, save) = saves[each(0..saves.size)]
  with_railway(railway => {
    _ = railway.draft(adding([schedule("T1", in_march(1, 31), 0, morning)]))
    tasks.each_index(2, task => {
      if task == 0 {
        expect rule_against([copy save] + List.filled_by(200, _ => idle_statement)) is none
      } else {
        while not is_saving_to("alteration") { wait(1ms) }
        expect admin().post("/accounts/{account}/token", "").status() == 201
        expect is_saving_to("alteration")
      }
    })
  })
}

// Returns how many transactions are waiting for a lock.
fn count_waiting() -> Int {
  test_db.rows("""
    select pid from pg_stat_activity
    where datname = current_database() and cardinality(pg_blocking_pids(pid)) > 0
    """).size
}

test "a token is replaced while its account's requests hold every connection that they can" {
  (account, ending) = each((2, "discard"), (3, "discard"), (3, "publish"))
  with_railway(railway => {
    id = railway.draft(adding([schedule("T1", in_march(1, 31), 0, morning)]))
    busy = if account == 2 { railway.planner } else { railway.approver }
    long_turn: List<Sql> = ["update promise_version set latest = latest"]
    tasks.each_index(22, task => {
      if task == 0 {
        expect rule_against(long_turn + List.filled_by(400, _ => idle_statement)) is none
      } else if task == 1 {
        // Transactions may use 14 of the 16.
        while count_waiting() < 14 { wait(1ms) }
        expect admin().post("/accounts/{account}/token", "").status() == 201
        expect busy.get("/alterations").status() == 401 and count_waiting() == 14
      } else {
        while not is_saving_to("promise_version") { wait(1ms) }
        _ = busy.post("/alterations/{id}/{ending}", "")
      }
    })
  })
}
