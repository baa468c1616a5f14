// Promises, and the days on which they're broken.
import json
import server/scenarios { anonymous }
import /src/rail/samples { in_march }
import /src/main
import ./support/passengers { broken_on }
import ./support/railways { night, with_junction, with_railway }
import ./support/requests { NewPromise, adding, promise_at, schedule }
import ./support/staff { put_station }

with main

test "only an approver makes or ends a promise, and it has to make sense" {
  with_railway(railway => {
    good = promise_at("B", "T1", "T2", in_march(1, 31))
    expect railway.planner.post("/connections", json.encode(good)).status() == 403
    mistakes = [
      (promise_at("B", "T1", "T1", in_march(1, 31)), "onward"),
      (promise_at("B", "T1", "T2", in_march(1, 31, [])), "calendar"),
      (promise_at("B", "T1", "T2", in_march(1, 31), offset: 2), "onward_day_offset"),
      (promise_at("Z", "T1", "T2", in_march(1, 31)), "station"),
    ]
    for (mistake, field) in mistakes {
      expect railway.enter_promise(mistake).text_at("field") == field
    }

    id = railway.promise(promise_at("B", "T1", "T2", in_march(1, 31)))
    expect anonymous().get("/connections").text_at("items.0.onward") == "T2"
    expect railway.planner.delete("/connections/{id}").status() == 403
    expect railway.approver.delete("/connections/{id}").status() == 204
    expect anonymous().get("/connections").int_at("items.size") == 0
  })
}

test "a connection is broken on the promised days that lack a train or the transfer time" {
  with_railway(railway => {
    _ = railway.alter(adding([
      schedule("N1", in_march(1, 31), 0, night),
      schedule("T2", in_march(1, 31), 0, "B - 00:10, D 00:40 -"),
      schedule("T2", in_march(6, 7), 1, ""),
    ]))
    _ = railway.promise(promise_at("B", "N1", "T2", in_march(1, 31, [:thu, :fri]), offset: 1))

    expect [4, 5, 6].map(day => broken_on(day).int_at("broken.size")) == [0, 1, 0]
    expect broken_on(5, "?station=B").text_at("broken.0.reason") == "onward_does_not_run"
    expect broken_on(5, "?station=A").int_at("broken.size") == 0

    expect put_station(railway.approver, "B", 6).status() == 204
    expect broken_on(4).json_at("broken.0")
      == `{"connection_id":1,"station":"B","feeder":"N1","onward":"T2",`
        + `"reason":"too_little_time","minutes_to_change":5,"minutes_needed":6,"transfer_minutes":6}`
  })
}

test "a wait of nearly a day is broken, in a report and in the day's list" {
  with_junction(railway => {
    id = railway.draft(adding([schedule("B1", in_march(7, 7), 1, "JCT - 23:58, BAY 24:23 -")]))
    entry = `[{"connection_id":1,"station":"JCT","feeder":"N1","onward":"B1",`
      + `"reason":"too_long_a_wait","minutes_to_change":1428,"transfer_minutes":5,`
      + `"longest_wait_minutes":120`
    expect railway.broken_by(id).json_at("broken")
      == entry
        + `,"calendar":{"first_day":"2027-03-06","last_day":"2027-03-06","weekdays":["sat"]},`
        + `"was_kept":true}]`

    expect railway.publish(id).status() == 200
    expect broken_on(6).json_at("broken") == entry + "}]"
  })
}

test "each promise has its own longest wait, which is 120 minutes unless it says" {
  with_junction(railway => {
    again = promise_at("JCT", "N1", "B1", in_march(1, 30), offset: 1)
    expect railway.enter_promise(NewPromise { ..copy again, longest_wait_minutes: 121 }).status()
      == 201

    longest = railway.broken_by_draft(schedule("B1", in_march(7, 7), 1, "JCT - 02:10, BAY 02:35 -"))
    expect longest.int_at("broken.size") == 0
    longer = railway.broken_by_draft(schedule("B1", in_march(7, 7), 1, "JCT - 02:11, BAY 02:36 -"))
    expect longer.int_at("broken.size") == 1 and longer.int_at("broken.0.connection_id") == 1
    expect longer.int_at("broken.0.minutes_to_change") == 121

    for minutes in [-1, 1441] {
      refused = railway.enter_promise(NewPromise { ..copy again, longest_wait_minutes: minutes })
      expect refused.status() == 400 and refused.text_at("field") == "longest_wait_minutes"
    }

    for minutes in [0, 1440] {
      _ = railway.promise(NewPromise { ..copy again, longest_wait_minutes: minutes })
    }

    listed = anonymous().get("/connections")
    expect List.filled_by(
      listed.int_at("items.size"),
      at => listed.int_at("items.{at}.longest_wait_minutes"),
    ) == [120, 120, 121, 0, 1440]
  })
}

test "too little time comes before too long a wait" {
  with_junction(railway => {
    id = railway.promise(promise_at("JCT", "F", "L", in_march(9, 9), longest_wait: 3))
    listed = broken_on(9)
    expect listed.int_at("broken.size") == 1 and listed.int_at("broken.0.connection_id") == id
    expect listed.text_at("broken.0.reason") == "too_long_a_wait"
    expect listed.int_at("broken.0.minutes_to_change") == 7

    report = railway.broken_by_draft(schedule("L", in_march(9, 9), 1, "JCT - 23:52, BAY 24:17 -"))
    expect report.int_at("broken.size") == 2
    for at, was_kept in ["true", "false"] {
      expect ["connection_id", "reason", "minutes_to_change", "was_kept"].map(
        field => report.json_at("broken.{at}.{field}")
      ) == ["{at + 2}", `"too_little_time"`, "4", was_kept]
    }
  })
}
