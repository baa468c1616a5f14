// Entering an alteration with cut_back.
import server/scenarios { anonymous }
import /src/rail/samples { in_march }
import /src/main
import ./support/passengers { board, closures_on, expect_run, run_on }
import ./support/railways { cutting, down, extra, in_april, mornings_work, six_trains, with_line }
import ./support/requests {
  Alteration, NewClosure, NewSchedule, adding, closure, schedule, withdrawing,
}
import ./support/staff { expect_line_closed }

with main

test "a morning's work cuts back the trains that meet it, and no others" {
  with_line(six_trains, railway => {
    entered = railway.enter(mornings_work())
    expect entered.status() == 201 and closures_on(6).is_empty()
    expect railway.schedules_of(entered) == ["D 1", "D-2 1", "U 1", "U-2 1", "S 1"]

    report = railway.broken_by(entered.int_at("id"))
    expect report.json_at("broken")
      == `[{"connection_id":1,"station":"JCT","feeder":"D","onward":"P",`
        + `"reason":"feeder_does_not_stop","transfer_minutes":5,`
        + `"calendar":{"first_day":"2027-03-06","last_day":"2027-03-06","weekdays":["sat"]},`
        + `"was_kept":true}]`
    expect railway.publish_as_reviewed(entered.int_at("id"), report).status() == 200
    expect closures_on(6) == [1] and closures_on(6, "?revision=1").is_empty()

    expect_run("D", 6, "CITY - 08:00, MID 08:10 -")
    expect_run("D-2", 6, "JCT - 08:21, BAY 08:30 -")
    expect_run("U", 6, "BAY - 09:00, JCT 09:09 -")
    expect_run("U-2", 6, "MID - 09:20, CITY 09:30 -")
    expect run_on("S", 6).text_at("status") == "cancelled"
    expect ["N", "X", "P"].map(train => run_on(train, 6).int_at("schedule_id")) == [3, 5, 6]
    for day in [5, 7] {
      expect ["D", "U", "N", "S", "X", "P"].map(train => run_on(train, day).int_at("schedule_id"))
        == [1, 2, 3, 4, 5, 6]
      expect run_on("D-2", day).text_at("status") == "not_scheduled"
    }
  })
}

test "work after midnight cuts the train of the day before, whichever day it's counted from" {
  (work_day, times) = each((7, "00:00 05:00"), (6, "24:00 29:00"))
  with_line(six_trains, railway => {
    entered = railway.alter(cutting(in_march(work_day, work_day), times))
    expect railway.schedules_of(entered) == ["N 1", "N-2 1"]
    expect_run("N", 6, "CITY - 23:45, MID 23:55 -")
    expect_run("N-2", 6, "JCT - 24:06, BAY 24:15 -")
    expect [5, 7].all(day => run_on("N", day).int_at("schedule_id") == 3)

    listed = anonymous().get("/stations/JCT/departures/2027-03-07")
    expect ["time", "train", "operating_day"].map(field => listed.text_at("departures.0.{field}"))
      == ["00:06", "N-2", "2027-03-06"]
    expect [6, 7, 8].map(day => closures_on(day)) == [[], [1], []]
  })
}

test "a cut is an ordinary schedule, which reopening the line leaves in place" {
  with_line(six_trains, railway => {
    _ = railway.alter(mornings_work())
    cancellation = run_on("S", 6).int_at("schedule_id")
    expect_line_closed(railway.enter(adding([extra(6)])), "E", 6)
    expect_line_closed(railway.enter(withdrawing([cancellation])), "S", 6)

    _ = railway.alter(Alteration { withdraws: [cancellation], reopens: [1] })
    expect run_on("S", 6).text_at("status") == "runs"
    expect_run("D", 6, "CITY - 08:00, MID 08:10 -")
    expect closures_on(6).is_empty() and closures_on(6, "?revision=2") == [1]
    expect railway.enter(Alteration { reopens: [1] }).text_at("code") == "not_published"
  })
}

test "trains are cut back as the rest of the alteration leaves them" {
  is_published_first = each(false, true)
  with_line(six_trains, railway => {
    later = "CITY - 09:00, MID 09:10 09:11, JCT 09:20 09:21, BAY 09:30 -"
    own = [
      schedule("D", in_march(13, 13), 4, later),
      schedule("D-2", in_march(20, 20), 0, "BAY - 12:00, PORT 12:20 -"),
      schedule("U", in_march(27, 27), 1, ""),
    ]

    var works = cutting(in_march(1, 31, [:sat]), "08:00 12:00")
    if is_published_first { _ = railway.alter(adding(own)) } else { works.schedules = copy own[..] }
    listed = railway.schedules_of(railway.alter(works))
    expect is_published_first or listed[..3] == ["D 4", "D-2 0", "U 1"]
    expect listed.has("D 5") and listed.has("D-2 5")

    expect_run("D", 13, "CITY - 09:00, MID 09:10 -")
    expect_run("D-2", 13, "JCT - 09:21, BAY 09:30 -")
    expect_run("D-2", 20, "BAY - 12:00, PORT 12:20 -")
    expect_run("D-3", 20, "JCT - 08:21, BAY 08:30 -")
    expect run_on("U", 27).text_at("status") == "cancelled"
    expect run_on("U-2", 27).text_at("status") == "not_scheduled"
  })
}

test "a train keeps its code if it starts short, and an express needs its own closure" {
  (stations, train, journey) =
    each(("CITY MID JCT", "D", "JCT - 08:21, BAY 08:30 -"), ("CITY BAY", "X", ""))
  with_line(six_trains, railway => {
    closures: List<NewClosure> = [closure(stations, in_march(6, 6), "08:00 08:30")]
    entered = railway.alter(Alteration { closures, cut_back: true })
    expect railway.schedules_of(entered) == ["{train} 1"]
    expect_run(train, 6, journey)
  })
}

test "a new season is cut back for closures that were published before it" {
  with_line(six_trains, railway => {
    _ = railway.alter(cutting(in_april(1, 30), "08:00 12:00"))
    season: List<NewSchedule> = [schedule("D", in_april(1, 61), 0, down)]
    expect railway.enter(adding(season)).text_at("code") == "line_closed"
    entered = railway.alter(Alteration { schedules: season, cut_back: true })
    expect railway.schedules_of(entered) == ["D 0", "D 1", "D-2 1"]
    expect railway.enter(Alteration { cut_back: true }).text_at("field") == "schedules"
  })
}

test "a cut that needs too long a code or too high a priority is refused" {
  with_line(six_trains, railway => {
    (longest, highest) = ("T".repeat(14), Int.max_value() - 1)
    cases: List<(Text, Int, Text?)> = [
      (longest, highest, none),
      ("{longest}T", 0, "a code that's too long"),
      (longest, highest + 1, "a priority that's too high"),
    ]

    for (train, priority, problem) in cases {
      schedules: List<NewSchedule> = [schedule(train, in_march(6, 6), priority, down)]
      reply = railway.enter(Alteration { ..mornings_work(), schedules })
      if problem is some(words) {
        expect reply.status() == 400 and reply.text_at("field") == "cut_back"
        expect reply.text_at("error").contains(words) and reply.text_at("error").contains(train)
      } else {
        expect reply.status() == 201
      }
    }

    expect railway.planner.get("/alterations").int_at("items.size") == 2
  })
}

test "a later piece is cut back in its turn, and the first is left alone" {
  with_line(railway => {
    _ = railway.alter(mornings_work())
    closures: List<NewClosure> = [closure("JCT BAY", in_march(6, 6), "08:00 12:00")]
    expect railway.schedules_of(railway.alter(Alteration { closures, cut_back: true })) == ["D-2 2"]
    expect run_on("D-2", 6).text_at("status") == "cancelled"
    expect board("JCT", "2027-03-06") == ["08:30 P to PORT"]
    expect board("CITY", "2027-03-06") == ["08:00 D to MID"]
  })
}
