// Closing and reopening the line, and keeping trains out of the work.
import json
import tasks
import server/scenarios { anonymous, wait }
import /src/rail/samples { in_march }
import /src/main
import ./support/passengers { closures_on, expect_run, run_on }
import ./support/railways {
  closing, extra, for_all_time, mornings_work, on_the_day, six_trains, with_line,
}
import ./support/requests { Alteration, adding, closure, schedule, withdrawing }
import ./support/staff { expect_line_closed }

with main

test "passengers see a closure once it's published, on each date that has some of it" {
  with_line(six_trains, railway => {
    night_work = closure("MID JCT", in_march(1, 31, [:sat]), "24:30 29:00")
    entered = railway.enter(Alteration {
      closures: [closure("PORT JCT BAY", in_march(6, 7), "20:00 24:00"), night_work],
    })

    expect entered.body == `{"id":2,"schedule_ids":[],"closure_ids":[1,2]}`
    in_full = `{"id":2,"stations":["MID","JCT"],"from":"24:30","until":"29:00",`
      + `"calendar":{"first_day":"2027-03-01","last_day":"2027-03-31","weekdays":["sat"]}}`
    expect railway.approver.get("/alterations/2").json_at("closures.1") == in_full
    expect closures_on(7).is_empty()

    wait(1m)
    report = railway.broken_by(2)
    expect report.int_at("broken.size") == 0
    expect railway.publish_as_reviewed(2, report).int_at("revision") == 2
    expect [5, 6, 7, 8, 13].map(day => closures_on(day)) == [[], [1], [1, 2], [], []]
    expect anonymous().get("/closures/2027-03-14").body
      == `{"revision":2,"closures":[` + in_full + "]}"

    for earlier in ["?revision=1", "?at=2027-03-01T09:00:45Z"] {
      expect closures_on(7, earlier).is_empty()
    }

    expect anonymous().get("/closures/2027-03-07?revision=3").status() == 404
    for date in ["0001-01-01", "9999-12-31"] {
      expect anonymous().get("/closures/{date}").int_at("closures.size") == 0
    }
  })
}

test "a closure that makes no sense is refused, with the place of the mistake" {
  with_line(six_trains, railway => {
    // These are 1 January 2027 to 1 January 2028, and to the day after.
    (longest, too_long) = (in_march(-58, 307), in_march(-58, 308))
    (day, hour) = (in_march(6, 6), "02:00 03:00")
    mistakes = [
      (closure("MID", day, hour), "stations"),
      (closure("MID ".repeat(201), day, hour), "stations"),
      (closure("MID MID", day, hour), "stations[1]"),
      (closure("MID JCT NOPE", day, hour), "stations[2]"),
      (closure("mid JCT", day, hour), "stations[0]"),
      (closure("MID JCT", day, "08:00 08:00"), "until"),
      (closure("MID JCT", day, "23:00 05:00"), "until"),
      (closure("MID JCT", day, "23:00 48:00"), "until"),
      (closure("MID JCT", in_march(6, 6, [:sun]), hour), "calendar"),
      (closure("MID JCT", in_march(7, 6), hour), "calendar"),
      (closure("MID JCT", too_long, hour), "calendar"),
    ]

    for (mistake, field) in mistakes {
      refused = railway.enter(Alteration { closures: [mistake] })
      expect refused.status() == 400 and refused.text_at("field") == "closures[0].{field}"
    }

    good = closure("MID JCT", longest, hour)
    expect json.encode(good).contains(`"first_day":"2027-01-01","last_day":"2028-01-01"`)
    expect railway.enter(Alteration { closures: List.filled(101, good) }).text_at("field")
      == "closures"
    expect railway.enter(Alteration { closures: List.filled(100, good) }).status() == 201
  })
}

test "only a closure that's in the timetable can be reopened, and only once" {
  with_line(six_trains, railway => {
    night_work = Alteration { closures: [closure("MID JCT", in_march(6, 7), "02:00 03:00")] }
    _ = railway.alter(night_work)
    _ = railway.enter(night_work)
    for id in [2, 99] {
      refused = railway.enter(Alteration { reopens: [1, id] })
      expect refused.status() == 409 and refused.text_at("code") == "not_published"
    }

    ids = List.filled_by(2, _ => railway.draft(Alteration { reopens: [1] }))
    expect railway.approver.get("/alterations/{ids[0]}").json_at("reopens")
      == anonymous().get("/closures/2027-03-06").json_at("closures")

    replies = tasks.map_index(2, at => railway.publish(ids[at]))
    winner = replies.find_where(reply => reply.status() == 200) else panic("one of them is first")
    expect replies[1 - winner].text_at("code") == "not_published"
    expect railway.broken_by(ids[1 - winner]).status() == 200
    for day in [6, 7] {
      expect closures_on(day).is_empty() and closures_on(day, "?revision=2") == [1]
    }
  })
}

test "a closure may begin as one train arrives and end as another leaves, and no more" {
  with_line(six_trains, railway => {
    day = in_march(6, 6)
    expect_line_closed(railway.enter(closing(day, "08:00 12:00")), "D", 6)
    expect_line_closed(railway.enter(closing(day, "08:19 09:10")), "D", 6)
    expect_line_closed(railway.enter(closing(day, "08:20 09:11")), "U", 6)
    expect_line_closed(railway.enter(closing(day, "00:00 05:00")), "N", 5)
    expect_line_closed(railway.enter(closing(day, "32:00 33:00")), "D", 7)
    expect railway.planner.get("/alterations").int_at("items.size") == 1
    expect railway.alter(closing(day, "08:20 09:10")).status() == 201
  })
}

test "no later schedule or withdrawal sends a train through the work, unless it's reopened" {
  with_line(six_trains, railway => {
    _ = railway.alter(Alteration {
      ..closing(in_march(6, 6), "09:30 23:30"),
      schedules: [schedule("S", in_march(6, 6), 1, "")],
    })

    _ = railway.alter(closing(in_march(9, 9), "26:00 27:00"))

    expect_line_closed(railway.enter(adding([extra(6)])), "E", 6)
    expect_line_closed(railway.enter(adding([extra(5, "MID - 35:00, JCT 35:09 -")])), "E", 5)
    expect_line_closed(railway.enter(adding([extra(10, "MID - 02:00, JCT 02:09 -")])), "E", 10)
    expect_line_closed(railway.enter(withdrawing([7])), "S", 6)
    season = schedule("E", for_all_time(), 0, "JCT - 12:00, MID 12:09 -")
    expect_line_closed(railway.enter(adding([season])), "E", 6)

    // Only the schedule that wins a day counts.
    expect railway.enter(adding([season, schedule("E", in_march(6, 6), 1, "")])).status() == 201
    _ = railway.alter(Alteration { withdraws: [7], reopens: [1] })
    expect run_on("S", 6).text_at("status") == "runs"
  })
}

test "the older refusals come before line_closed, and a report is still given" {
  with_line(six_trains, railway => {
    clash = Alteration { ..closing(in_march(6, 6), "08:00 12:00"), schedules: [extra(6), extra(6)] }
    expect railway.enter(clash).text_at("code") == "overlap"
    expect railway.enter(Alteration { ..clash, withdraws: [99] }).text_at("code") == "not_published"

    id = railway.draft(adding([extra(6)]))
    stale = railway.broken_by(id)
    _ = railway.alter(closing(in_march(6, 6), "10:30 12:00"))
    railway.expect_out_of_date(id, stale, "timetable_changed")
    expect_line_closed(railway.publish_as_reviewed(id, railway.broken_by(id)), "E", 6)

    _ = railway.alter(adding([extra(6, "")]))
    expect railway.publish(id).text_at("code") == "overlap"
  })
}

test "of a closure and a train that meets it, only the first to be published gets through" {
  (first, is_at_once) = (each(0, 1), each(false, true))
  with_line(six_trains, railway => {
    drafts = [railway.draft(adding([extra(6)])), railway.draft(mornings_work())]
    ids = [drafts[first], drafts[1 - first]]
    replies = if is_at_once {
      tasks.map_index(2, at => railway.publish(ids[at]))
    } else {
      ids.map(id => railway.publish(id))
    }

    winner = replies.find_where(reply => reply.status() == 200) else panic("one of them is first")
    expect is_at_once or winner == 0
    expect_line_closed(replies[1 - winner], "E", 6)
    expect railway.planner.get("/alterations/{ids[1 - winner]}").text_at("status") == "draft"
  })
}

test "a train can't slip through a line that's closed all month" {
  with_line(railway => {
    _ = railway.alter(Alteration {
      closures: [closure("BAY PORT", in_march(1, 31), "00:00 24:00")],
    })

    for time in ["24:00", "00:00", "12:00"] {
      refused = railway.enter(on_the_day("Z", 0, "BAY - {time}, PORT {time} -"))
      expect_line_closed(refused, "Z", 6)
    }

    at_midnight = "BAY - 24:00, PORT 24:00 -"
    expect railway.enter(on_the_day("Z", 0, at_midnight, is_bus: true)).status() == 201
    expect railway.enter(adding([schedule("Z", in_march(31, 31), 0, at_midnight)])).status() == 201
  })
}

test "a leg of no minutes is closed as the work begins, and open as it ends" {
  with_line(railway => {
    _ = railway.alter(mornings_work())
    for journey in ["MID - 07:59, JCT 08:00 -", "MID - 12:00, JCT 12:00 -"] {
      expect railway.enter(on_the_day("Z", 0, journey)).status() == 201
    }

    expect_line_closed(railway.enter(on_the_day("Z", 0, "MID - 08:00, JCT 08:00 -")), "Z", 6)

    through = on_the_day("Z", 0, "CITY - 07:50, MID 08:00 08:00, JCT 08:00 08:00, BAY 08:10 -")
    entered = railway.alter(Alteration { ..through, cut_back: true })
    expect railway.schedules_of(entered) == ["Z 0", "Z 1", "Z-2 1"]
    expect_run("Z", 6, "CITY - 07:50, MID 08:00 -")
    expect_run("Z-2", 6, "JCT - 08:00, BAY 08:10 -")
  })
}
