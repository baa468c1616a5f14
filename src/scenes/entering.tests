// Entering a draft, and the schedules that are refused.
import json
import server/scenarios { anonymous }
import /src/rail/samples { in_march }
import /src/main
import ./support/railways { morning, on_the_day, shuttle, with_line, with_railway }
import ./support/requests { Alteration, NewSchedule, adding, schedule }

with main

test "a planner enters a draft, which every account can read and no passenger" {
  with_railway(railway => {
    entered = railway.enter(adding([
      schedule("T1", in_march(1, 31, [:mon]), 0, "A - 23:50, B 24:10 -"),
      schedule("T1", in_march(8, 8), 1, ""),
    ]))
    expect entered.status() == 201
      and entered.body == `{"id":1,"schedule_ids":[1,2],"closure_ids":[]}`

    shown = railway.approver.get("/alterations/1")
    expect shown.text_at("status") == "draft" and shown.int_at("entered_by") == 2
    expect shown.json_at("schedules.0.calendar")
      == `{"first_day":"2027-03-01","last_day":"2027-03-31","weekdays":["mon"]}`
    expect shown.json_at("schedules.0.stops")
      == `[{"station":"A","departure":"23:50"},{"station":"B","arrival":"24:10"}]`
    expect shown.json_at("schedules.1.is_cancellation") == "true"

    expect railway.approver.get("/alterations?status=draft").int_at("items.size") == 1
    expect railway.approver.get("/alterations?status=published").int_at("items.size") == 0
    expect anonymous().get("/alterations/1").status() == 401
    body = json.encode(adding([schedule("T2", in_march(1, 31), 0, morning)]))
    expect railway.approver.post("/alterations", body).status() == 403
  })
}

test "a schedule that no train could keep is refused, with the place of the mistake" {
  with_railway(railway => {
    good = schedule("T1", in_march(1, 31), 0, morning)
    mistakes = [
      (schedule("T2", in_march(2, 1), 0, morning), "calendar"),
      (schedule("T2", in_march(2, 3, [:mon]), 0, morning), "calendar"),
      (schedule("t2", in_march(1, 1), 0, morning), "train"),
      (schedule("T2", in_march(1, 1), 0, "A - 23:50, B 00:10 -"), "stops"),
      (schedule("T2", in_march(1, 1), 0, "A - 08:00, Z 08:10 -"), "stops[1].station"),
      (NewSchedule { ..schedule("T2", in_march(1, 1), 0, ""), is_cancellation: false }, "stops"),
      (
        NewSchedule { ..schedule("T2", in_march(1, 1), 0, morning), is_cancellation: true },
        "stops",
      ),
    ]

    for (mistake, field) in mistakes {
      refused = railway.enter(adding([good, mistake]))
      expect refused.status() == 400 and refused.text_at("field") == "schedules[1].{field}"
    }

    expect railway.enter(Alteration {}).status() == 400
    expect railway.planner.post("/alterations", `{"title":"Works"}`).text_at("field") == "schedules"
    expect railway.planner.get("/alterations").int_at("items.size") == 0
  })
}

test "an alteration whose own schedules overlap is refused" {
  with_railway(railway => {
    refused = railway.enter(adding([
      schedule("T1", in_march(1, 10), 3, morning),
      schedule("T1", in_march(9, 31, [:wed]), 3, ""),
    ]))
    expect refused.status() == 409 and refused.text_at("code") == "overlap"
    expect refused.text_at("error")
      == "train T1 would have two schedules of priority 3 on 2027-03-10"
  })
}

test "a title has from 1 to 200 characters" {
  with_line(railway => {
    titled = on_the_day("S", 1, shuttle)
    for size in [0, 201] {
      refused = railway.enter(Alteration { ..copy titled, title: "é".repeat(size) })
      expect refused.status() == 400 and refused.text_at("field") == "title"
    }

    expect railway.enter(Alteration { ..titled, title: "é".repeat(200) }).status() == 201
  })
}
