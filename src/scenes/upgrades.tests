// The server on rows that earlier releases saved.
import sql
import server/scenarios { anonymous }
import server/test_db
import /src/rail/samples { in_march }
import /src/main { with_saved_rows }
import ./support/direct_sql { rule_against }
import ./support/passengers { board, run_on }
import ./support/requests { Alteration, adding, closure, schedule }
import ./support/staff { Railway, add_account, expect_line_closed }

with main

test "the first admin has no stored token to outlive a change of the setting" {
  inserts: List<Sql> = ["update account set token_hash = sha256('from an older release')"]

  // These are the steps up to create_promise.
  with_saved_rows(inserts, after_steps: 16, () => {
    expect test_db.rows("select id from account where token_hash is not null").is_empty()
    expect rule_against(inserts) == "first_admin_has_no_stored_token"
  })
}

test "a draft from before promises had versions needs a fresh report, and can then be published" {
  inserts: List<Sql> = [
    """
      insert into station values ('B', 'B', 5);
      insert into promise values (1, 'B', 'T1', 'T2', '2027-03-01', '2027-03-31', array['sat'], 0, 1, 1);
      insert into alteration (title, entered_by) values ('Old', 1);
      insert into schedule values (1, 1, 'T1', '2027-03-01', '2027-03-31', array['sat'], 0);
      insert into stop values (1, 0, 'B', null, '08:00'), (1, 1, 'B', '08:30', null)
      """,
  ]

  // These are the steps up to create_promise.
  with_saved_rows(inserts, after_steps: 16, () => {
    railway = Railway()
    expect railway.publish(1, "against_revision=0").text_at("code") == "promises_changed"
    expect railway.publish_as_reviewed(1, railway.broken_by(1)).int_at("revision") == 1
  })
}

test "a promise that was saved before there were longest waits has one of 120 minutes" {
  inserts: List<Sql> = [
    """
      insert into station values ('B', 'B', 5);
      insert into promise values (1, 'B', 'T1', 'T2', '2027-03-01', '2027-03-31', array['sat'], 0, 1, 1)
      """,
  ]

  // These are the steps up to first_admin_has_no_stored_token.
  with_saved_rows(inserts, after_steps: 27, () => {
    expect anonymous().get("/connections").int_at("items.0.longest_wait_minutes") == 120
  })
}

test "a report from before long waits and forgotten feeders were listed is out of date" {
  // T1 feeds T2 on Saturdays in March and April, but both run only in March. Draft 2 moves T2 to
  // the evening, draft 3 runs it in April, and draft 4 holds it for five minutes.
  inserts: List<Sql> = [
    """
      insert into station values ('A', 'A', 5), ('B', 'B', 5);
      insert into promise values (1, 'B', 'T1', 'T2', '2027-03-01', '2027-04-30', array['sat'], 0, 1, 1);
      insert into alteration (title, entered_by, promise_version_at_entry)
        select 'Old', 1, latest from promise_version, generate_series(1, 4);
      insert into schedule values
        (1, 1, 'T1', '2027-03-01', '2027-03-31', array['sat'], 0),
        (2, 1, 'T2', '2027-03-01', '2027-03-31', array['sat'], 0),
        (3, 2, 'T2', '2027-03-01', '2027-03-31', array['sat'], 1),
        (4, 3, 'T2', '2027-04-01', '2027-04-30', array['sat'], 1),
        (5, 4, 'T2', '2027-03-01', '2027-03-31', array['sat'], 1);
      insert into stop values
        (1, 0, 'A', null, '08:00'), (1, 1, 'B', '08:30', null),
        (2, 0, 'B', null, '08:40'), (2, 1, 'A', '09:00', null),
        (3, 0, 'B', null, '20:40'), (3, 1, 'A', '21:00', null),
        (4, 0, 'B', null, '08:40'), (4, 1, 'A', '09:00', null),
        (5, 0, 'B', null, '08:45'), (5, 1, 'A', '09:05', null)
      """,
    """
      update alteration set status = 'published', revision = 1, published_by = 1, published_at = now()
      where id = 1
      """,
  ]

  (id, is_harmless) = each((2, false), (3, false), (4, true))

  // These are the steps up to first_admin_has_no_stored_token.
  with_saved_rows(inserts, after_steps: 27, () => {
    railway = Railway()

    // The older release gave each draft an empty report, with these numbers.
    published = railway.publish(id, "against_revision=1&against_promises=2")
    if is_harmless {
      expect published.int_at("revision") == 2
    } else {
      expect published.status() == 409 and published.text_at("code") == "promises_changed"
      expect railway.publish(id, "against_revision=1").text_at("code") == "promises_changed"
      expect railway.publish_as_reviewed(id, railway.broken_by(id)).int_at("revision") == 2
    }
  })
}

test "what was saved before there were buses has none" {
  inserts: List<Sql> = [
    """
      insert into station values ('A', 'A', 5), ('B', 'B', 5);
      insert into alteration (title, entered_by) values ('Old', 1);
      insert into schedule values (1, 1, 'T1', '2027-03-01', '2027-03-31', array['sat'], 0);
      insert into stop values (1, 0, 'A', null, '08:00'), (1, 1, 'B', '08:30', null)
      """,
    "update alteration set status = 'published', revision = 1, published_by = 1, published_at = now()",
  ]

  // These are the steps up to reopening_joins_a_draft.
  with_saved_rows(inserts, after_steps: 37, () => {
    run = run_on("T1", 6)
    expect run.text_at("status") == "runs" and run.json_at("is_bus") == "false"
    expect anonymous().get("/stations").int_at("items.0.bus_minutes") == 0
  })
}

test "a draft from before cuts were counted is published with the cuts that it has" {
  inserts: List<Sql> = [
    """
      insert into alteration (title, entered_by) values ('Old', 1);
      insert into schedule values (1, 1, 'S', '2027-03-06', '2027-03-06', array['sat'], 1);
      insert into closure
        values (1, 1, array['MID', 'JCT'], '08:00', '12:00', '2027-03-06', '2027-03-06', array['sat'])
      """,
  ]

  // These are the steps up to bus_minutes_take_version.
  with_saved_rows(inserts, after_steps: 40, () => {
    expect add_account("ann", "approver").post("/alterations/1/publish", "").status() == 200
    expect run_on("S", 6).text_at("status") == "cancelled"
  })
}

test "a leg of no minutes that was published through a closure stays, until its train is altered" {
  inserts: List<Sql> = [
    """
      insert into station values ('A', 'A', 5), ('B', 'B', 5), ('C', 'C', 5);
      insert into alteration (title, entered_by) values ('Old', 1);
      insert into schedule (alteration_id, train, first_day, last_day, weekdays, priority)
        values (1, 'Z', '2027-03-01', '2027-03-31', array['sat'], 0);
      insert into stop values (1, 0, 'A', null, '08:00'), (1, 1, 'B', '08:00', null);
      insert into closure (alteration_id, stations, from_time, until_time, first_day, last_day, weekdays)
        values (1, array['A', 'B'], '08:00', '12:00', '2027-03-06', '2027-03-06', array['sat'])
      """,
    "update alteration set status = 'published', revision = 1, published_by = 1, published_at = now()",
  ]

  with_saved_rows(inserts, () => {
    railway = Railway()
    _ = railway.alter(Alteration {
      schedules: [schedule("T1", in_march(1, 31), 0, "A - 13:00, B 13:30 -")],
      closures: [closure("B C", in_march(6, 6), "08:00 12:00")],
      cut_back: true,
    })

    expect board("A", "2027-03-06") == ["08:00 Z to B", "13:00 T1 to B"]
    expect_line_closed(railway.enter(adding([schedule("Z", in_march(7, 7), 1, "")])), "Z", 6)
    _ = railway.alter(adding([schedule("Z", in_march(6, 6), 1, "")]))
  })
}
