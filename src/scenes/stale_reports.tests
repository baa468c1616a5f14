// Publishing on the strength of a report that may have gone out of date.
import sql
import tasks
import server/scenarios { wait }
import /src/rail/samples { in_march }
import /src/main
import ./support/direct_sql { idle_statement, is_saving_to, rule_against }
import ./support/passengers { run_on }
import ./support/railways {
  add_connecting_trains, as_bus, down, down_8_minutes_late, draft_of_late_feeder, in_april,
  on_the_day, usual_last_train, with_junction, with_line, with_railway,
}
import ./support/requests { adding, promise_at, schedule }
import ./support/staff { put_station }

with main

test "two harmless drafts may break a connection together, and the approver can rule that out" {
  with_railway(railway => {
    add_connecting_trains(railway)
    later = railway.draft(adding([schedule("T1", in_march(6, 6), 1, "A - 08:00, B 08:34 -")]))
    earlier = railway.draft(adding([schedule("T2", in_march(6, 6), 1, "B - 08:36, C 09:00 -")]))
    for id in [later, earlier] { expect railway.broken_by(id).int_at("broken.size") == 0 }

    expect railway.publish(later, "against_revision=1").status() == 200
    expect railway.publish(earlier, "against_revision=1").text_at("code") == "timetable_changed"
    expect railway.broken_by(earlier).int_at("broken.0.minutes_to_change") == 2
  })
}

test "a report is out of date once the draft would break a new promise or transfer time" {
  (is_promise, numbers) = (each(true, false), each(2, 3))
  with_railway(railway => {
    id = draft_of_late_feeder(railway)
    report = railway.broken_by(id)
    expect report.int_at("broken.size") == 0

    if is_promise {
      _ = railway.promise(promise_at("B", "T1", "T3", in_march(1, 31)))
    } else {
      expect put_station(railway.approver, "B", 7).status() == 204
    }

    railway.expect_out_of_date(id, report, "promises_changed")
    expect run_on("T1", 6).int_at("revision") == 2

    again = railway.broken_by(id)
    expect again.int_at("broken.size") == 1
    expect railway.publish_as_reviewed(id, again, numbers).int_at("revision") == 3
  })
}

test "a transfer time that was lowered only while the report was read doesn't hide a breach" {
  with_railway(railway => {
    add_connecting_trains(railway)
    id = railway.draft(adding([schedule("T1", in_march(6, 6), 1, "A - 08:00, B 08:36 -")]))
    _ = put_station(railway.approver, "B", 4)
    report = railway.broken_by(id)
    _ = put_station(railway.approver, "B", 5)
    expect report.int_at("broken.size") == 0
    railway.expect_out_of_date(id, report, "promises_changed")
  })
}

test "a report is out of date once the draft would keep a new promise waiting too long" {
  with_junction(railway => {
    id = railway.draft(adding([schedule("L", in_march(9, 9), 1, "JCT - 24:18, BAY 24:43 -")]))
    report = railway.broken_by(id)
    expect report.int_at("broken.size") == 0

    _ = railway.promise(promise_at("JCT", "F", "L", in_march(1, 31), longest_wait: 29))
    railway.expect_out_of_date(id, report, "promises_changed")
    expect railway.publish_as_reviewed(id, railway.broken_by(id)).int_at("revision") == 2
  })
}

test "a report is out of date once the draft would forget a new promise's feeder" {
  with_junction(railway => {
    id = railway.draft(adding([schedule("L", in_april(1, 30), 1, usual_last_train)]))
    report = railway.broken_by(id)
    expect report.int_at("broken.size") == 0

    _ = railway.promise(promise_at("JCT", "F", "L", in_april(1, 30)))
    railway.expect_out_of_date(id, report, "promises_changed")
    expect railway.publish_as_reviewed(id, railway.broken_by(id)).int_at("revision") == 2
  })
}

test "a report is out of date once the draft would leave no time for a new walk" {
  with_line(railway => {
    id = railway.draft(adding([as_bus("D", down)]))
    report = railway.broken_by(id)
    expect report.int_at("broken.size") == 0

    _ = railway.set_walk_at_jct(6)
    railway.expect_out_of_date(id, report, "promises_changed")

    // Saving the same minutes again changes nothing.
    again = railway.broken_by(id)
    _ = railway.set_walk_at_jct(6)
    expect railway.publish_as_reviewed(id, again).int_at("revision") == 2
  })
}

test "a report stays good through changes that add nothing to it" {
  numbers = each(1, 2, 3)
  with_railway(railway => {
    add_connecting_trains(railway)
    id = railway.draft(adding([schedule("T1", in_march(6, 6), 1, "")]))
    report = railway.broken_by(id)
    expect report.int_at("broken.size") == 1

    _ = railway.promise(promise_at("B", "T1", "T2", in_march(7, 31)))
    _ = put_station(railway.approver, "C", 30)
    _ = railway.approver.put("/stations/B", `{"name":"Renamed","transfer_minutes":5}`)
    expect railway.publish_as_reviewed(id, report, numbers).int_at("revision") == 2
  })
}

test "a report stays good once a promise in it has ended" {
  with_line(railway => {
    id = railway.draft(on_the_day("D", 1, down_8_minutes_late))
    report = railway.broken_by(id)
    expect report.int_at("broken.size") == 1
      and report.text_at("broken.0.reason") == "too_little_time"
    expect report.int_at("broken.0.minutes_to_change") == 2

    expect List.filled_by(2, _ => railway.approver.delete("/connections/1").status()) == [204, 404]
    expect railway.publish_as_reviewed(id, report).int_at("revision") == 2
    expect railway.broken_by(id).int_at("broken.size") == 0
  })
}

test "a report stays good through a new walk that there's time for" {
  with_line(railway => {
    id = railway.draft(adding([as_bus("D", down)]))
    report = railway.broken_by(id)
    _ = railway.set_walk_at_jct(5)
    expect railway.publish_as_reviewed(id, report).int_at("revision") == 2
  })
}

test "a publication waits for a promise, a transfer time or a walk that's being saved" {
  // Each breaks a connection from the late feeder, and the last does so only if that's a bus.
  changes: List<(Sql, Bool)> = [
    (
      "insert into promise values (9, 'B', 'T1', 'T3', '2027-03-01', '2027-03-31', array['sat'], 0, 1, 1)",
      false,
    ),
    ("update station set transfer_minutes = 7 where code = 'B'", false),
    ("update station set bus_minutes = 6 where code = 'B'", true),
  ]

  (change, is_bus) = changes[each(0..changes.size)]
  numbers = each(2, 3)
  with_railway(railway => {
    id = draft_of_late_feeder(railway, is_bus)
    report = railway.broken_by(id)
    outcomes = tasks.map_index(2, task => {
      if task == 1 {
        // Publishing first would be a fair order too, but isn't the one that's tested here.
        while not is_saving_to("promise_version") { wait(1ms) }
        return railway.publish_as_reviewed(id, report, numbers).text_at("code")
      }

      rule_against([copy change] + List.filled_by(200, _ => idle_statement)) else "saved"
    })

    expect outcomes == ["saved", "promises_changed"]
  })
}
