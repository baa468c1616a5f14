// Buses, and the walk to the bus stop.
import json
import tasks
import server/scenarios { anonymous }
import /src/rail/samples { in_march }
import /src/main
import ./support/passengers { board, broken_on, expect_run, run_on }
import ./support/railways {
  as_bus, by_road, closing, down, down_8_minutes_late, mornings_work, on_the_day, shuttle, to_port,
  with_line,
}
import ./support/requests { Alteration, NewSchedule, adding, closure, schedule, withdrawing }
import ./support/staff { expect_line_closed }

with main

test "a run and an alteration say whether each schedule is a bus" {
  with_line(railway => {
    id = railway.alter(adding([as_bus("S", shuttle), schedule("P", in_march(6, 6), 1, "")]))
      .int_at("id")
    expect run_on("S", 6).json_at("is_bus") == "true"
    for other in [run_on("S", 6, "?revision=1"), run_on("S", 7), run_on("P", 6), run_on("R", 6)] {
      expect other.json_at("is_bus") == "false"
    }

    shown = railway.approver.get("/alterations/{id}")
    expect [0, 1].map(at => shown.json_at("schedules.{at}.is_bus")) == ["true", "false"]
    withdrawal = railway.draft(withdrawing([shown.int_at("schedules.0.id")]))
    expect railway.approver.get("/alterations/{withdrawal}").json_at("withdraws.0.is_bus") == "true"
  })
}

test "a cancellation can't be a bus, and a bus can't tie with a train" {
  with_line(railway => {
    refused = railway.enter(adding([as_bus("S", "")]))
    expect refused.status() == 400 and refused.text_at("field") == "schedules[0].is_bus"
    expect railway.enter(adding([schedule("S", in_march(6, 6), 1, "", is_bus: false)])).status()
      == 201

    tied = schedule("S", in_march(6, 6), 0, shuttle, is_bus: true)
    expect railway.enter(adding([tied])).text_at("code") == "overlap"
  })
}

// R is a bus with a code of its own, between the two closed stations.
fn bus_r() -> NewSchedule { schedule("R", in_march(6, 6), 0, by_road, is_bus: true) }

test "cutting back cuts the trains, and leaves the bus that replaces them" {
  with_line(railway => {
    entered = railway.alter(Alteration { ..mornings_work(), schedules: [bus_r()] })
    expect entered.status() == 201
    expect railway.schedules_of(entered) == ["R 0", "D 1", "D-2 1", "S 1"]
    expect run_on("S", 6).text_at("status") == "cancelled"
    expect board("MID", "2027-03-06") == ["08:15 R to JCT"]
    expect board("JCT", "2027-03-06") == ["08:21 D-2 to BAY", "08:30 P to PORT"]

    for (station, at, is_bus) in [("MID", 0, true), ("JCT", 0, false), ("JCT", 1, false)] {
      listed = anonymous().get("/stations/{station}/departures/2027-03-06")
      expect listed.json_at("departures.{at}.is_bus") == "{is_bus}"
    }
  })
}

test "a bus may run through published work, and the same schedule as a train may not" {
  with_line(railway => {
    _ = railway.alter(mornings_work())
    as_train = schedule("R", in_march(6, 6), 0, by_road)
    for train in [as_train, NewSchedule { ..copy as_train, is_bus: false }] {
      expect_line_closed(railway.enter(adding([train])), "R", 6)
    }

    entered = railway.alter(adding([bus_r()]))
    expect entered.status() == 201
    expect_run("R", 6, by_road)
  })
}

test "a departure that turns from train to bus, or back, is altered though its times aren't" {
  with_line(railway => {
    path = "/stations/MID/departures/2027-03-06/changes"
    for at, is_bus in [true, false] {
      _ = railway.alter(adding([schedule("S", in_march(6, 6), at + 1, shuttle, is_bus)]))
      compared = anonymous().get("{path}?revision={at + 1}")
      expect compared.int_at("changes.size") == 1
      fields = ["change", "train", "was.is_bus", "now.is_bus"]
      expect fields.map(field => compared.json_at("changes.0.{field}"))
        == [`"altered"`, `"S"`, "{not is_bus}", "{is_bus}"]
    }

    expect anonymous().get("{path}?revision=1").int_at("changes.size") == 0
  })
}

test "a closure needn't cut a train that runs as a bus, but then the bus can't be withdrawn" {
  with_line(railway => {
    _ = railway.alter(adding([as_bus("S", shuttle)]))
    bus = run_on("S", 6).int_at("schedule_id")
    expect_line_closed(railway.enter(closing(in_march(6, 7), "09:00 12:00")), "S", 7)
    expect railway.alter(closing(in_march(6, 6), "09:00 12:00")).status() == 201

    expect_line_closed(railway.enter(withdrawing([bus])), "S", 6)
    expect_line_closed(railway.enter(adding([schedule("S", in_march(6, 6), 2, shuttle)])), "S", 6)
  })
}

test "of a closure and the withdrawal of the bus that it relies on, only one gets through" {
  first = each(0, 1)
  with_line(railway => {
    _ = railway.alter(adding([as_bus("S", shuttle)]))
    drafts = [
      railway.draft(withdrawing([run_on("S", 6).int_at("schedule_id")])),
      railway.draft(closing(in_march(6, 6), "09:00 12:00")),
    ]

    replies = tasks.map_index(2, at => railway.publish(drafts[(first + at) % 2]))
    winner = replies.find_where(reply => reply.status() == 200) else panic("one of them is first")
    expect_line_closed(replies[1 - winner], "S", 6)
  })
}

test "a bus has to outrank a train's cut, and then runs beside the later piece" {
  with_line(railway => {
    _ = railway.alter(mornings_work())
    tied = railway.enter(on_the_day("D", 1, down, is_bus: true))
    expect tied.status() == 409 and tied.text_at("code") == "overlap"

    _ = railway.alter(on_the_day("D", 2, down, is_bus: true))
    expect board("JCT", "2027-03-06") == ["08:21 D to BAY", "08:21 D-2 to BAY", "08:30 P to PORT"]
    listed = anonymous().get("/stations/JCT/departures/2027-03-06")
    expect [0, 1, 2].map(at => listed.json_at("departures.{at}.is_bus"))
      == ["true", "false", "false"]
  })
}

test "a later piece is a train, and doesn't take a bus's code" {
  with_line(railway => {
    _ = railway.alter(adding([NewSchedule { ..bus_r(), train: "D-2" }]))
    expect railway.schedules_of(railway.alter(mornings_work())) == ["D 1", "D-3 1", "S 1"]
    expect_run("D-2", 6, by_road)

    further = Alteration { closures: [closure("JCT BAY", in_march(6, 6), "08:00 12:00")] }
    expect_line_closed(railway.enter(further), "D-3", 6)
  })
}

// Begins an entry that says that D to P has too little time.
fn too_little_at_jct(to_change: Int, needed: Int) -> json.Writer {
  json.object()
    .put("connection_id", 1)
    .put("station", "JCT")
    .put("feeder", "D")
    .put("onward", "P")
    .put("reason", "too_little_time")
    .put("minutes_to_change", to_change)
    .put("minutes_needed", needed)
    .put("transfer_minutes", 5)
}

// Returns the `broken` of a report that has only that entry, for March 6.
fn missed_at_jct(to_change: Int, needed: Int, was_kept: Bool) -> Text {
  entry = too_little_at_jct(to_change, needed).put("calendar", in_march(6, 6, [:sat]))
  json.raw_list([entry.put("was_kept", was_kept).finish()])
}

test "a change to a bus or from one is broken if it leaves no time for the walk" {
  (train, journey) = each(("D", down), ("P", to_port))
  with_line(railway => {
    _ = railway.set_walk_at_jct(6)
    id = railway.draft(adding([as_bus(train, journey)]))
    expect railway.broken_by(id).json_at("broken") == missed_at_jct(10, 11, was_kept: true)
    both = railway.draft(adding([as_bus("D", down), as_bus("P", to_port)]))
    expect railway.broken_by(both).int_at("broken.size") == 0

    _ = railway.set_walk_at_jct(5)
    expect railway.broken_by(id).int_at("broken.size") == 0

    _ = railway.set_walk_at_jct(6)
    expect railway.publish(id).status() == 200
    expect broken_on(6).json_at("broken") == json.raw_list([too_little_at_jct(10, 11).finish()])
    expect broken_on(7).int_at("broken.size") == 0
  })
}

test "a day that comes to need more minutes is broken in another way" {
  with_line(railway => {
    _ = railway.set_walk_at_jct(6)
    id = railway.alter(adding([schedule("D", in_march(6, 6), 1, down_8_minutes_late)])).int_at("id")
    expect railway.broken_by(id).json_at("broken") == missed_at_jct(2, 5, was_kept: true)
    expect railway.broken_by_draft(as_bus("P", to_port)).json_at("broken")
      == missed_at_jct(2, 11, was_kept: false)
  })
}
