// Publishing a draft whose cuts may have gone out of date.
import tasks
import /src/rail/samples { in_march }
import /src/main
import ./support/passengers { board, expect_run, run_on }
import ./support/railways { by_road, cutting, down, mornings_work, on_the_day, with_line }
import ./support/requests { Alteration, adding, schedule, withdrawing }
import ./support/staff { Railway }

with main

// Withdraws D's schedule, and runs it in this way for all of March.
fn replacing_d(journey: Str, is_bus: Bool = false) -> Alteration {
  Alteration { schedules: [schedule("D", in_march(1, 31), 0, journey, is_bus)], withdraws: [1] }
}

// The draft gets this code with a fresh report and with none, and nothing is published.
fn Railway.expect_refused(self, id: Int, code: Str) {
  report = @broken_by(id)
  expect report.status() == 200
  for refused in [
    @publish_as_reviewed(id, report),
    @publish_as_reviewed(id, report, numbers: 2),
    @publish(id),
  ] {
    expect refused.status() == 409 and refused.text_at("code") == code
  }

  expect @planner.get("/alterations/{id}").text_at("status") == "draft"
  expect run_on("D", 6).int_at("revision") == report.int_at("against_revision")
}

test "a waiting draft's cuts don't replace a bus that was published meanwhile" {
  with_line(railway => {
    id = railway.draft(mornings_work())
    _ = railway.alter(replacing_d(down, is_bus: true))
    railway.expect_refused(id, "cuts_out_of_date")
    expect board("MID", "2027-03-06") == ["08:11 D to BAY", "10:00 S to JCT"]

    expect railway.schedules_of(railway.alter(mornings_work())) == ["S 1"]
    expect board("MID", "2027-03-06") == ["08:11 D to BAY"]
    expect run_on("D", 6).json_at("is_bus") == "true"
  })
}

const down_3_minutes_late: Str = "CITY - 08:03, MID 08:13 08:14, JCT 08:23 08:24, BAY 08:33 -"

test "a draft is refused once its cuts would have other stops, priorities or codes" {
  changes = [
    replacing_d(down_3_minutes_late),
    replacing_d("CITY - 13:00, MID 13:10 13:11, JCT 13:20 13:21, BAY 13:30 -"),
    withdrawing([1]),
    on_the_day("D", 5, ""),
    on_the_day("D", 5, down, is_bus: true),
    on_the_day("D-2", 0, by_road, is_bus: true),
  ]

  at = each(0..changes.size)
  with_line(railway => {
    id = railway.draft(mornings_work())
    _ = railway.alter(changes[at])
    railway.expect_refused(id, "cuts_out_of_date")
  })
}

test "a draft is refused once the train that it cuts has a lower priority" {
  with_line(railway => {
    above = railway.alter(on_the_day("D", 5, down)).int_at("schedule_ids.0")
    id = railway.draft(mornings_work())
    _ = railway.alter(withdrawing([above]))
    railway.expect_refused(id, "cuts_out_of_date")
  })
}

test "a draft is refused once the line that it was cut back for is reopened" {
  with_line(railway => {
    _ = railway.alter(mornings_work())
    later = on_the_day("N", 0, "CITY - 10:00, MID 10:10 10:11, JCT 10:20 10:21, BAY 10:30 -")
    id = railway.draft(Alteration { ..later, cut_back: true })
    _ = railway.alter(Alteration { reopens: [1] })
    railway.expect_refused(id, "cuts_out_of_date")
  })
}

test "a draft is refused once its train can't be cut back at all" {
  with_line(railway => {
    longest = "T".repeat(14)
    _ = railway.alter(on_the_day(longest, 0, down))
    id = railway.draft(mornings_work())

    // These leave no code for the second piece.
    _ = railway.alter(
      adding(List.filled_by(8, at => schedule("{longest}-{at + 2}", in_march(6, 6), 0, "")))
    )
    expect railway.enter(mornings_work()).text_at("field") == "cut_back"
    railway.expect_refused(id, "cuts_out_of_date")
  })
}

test "a draft whose cuts are still right is published, however its trains are now scheduled" {
  changes = [
    Alteration {
      schedules: [
        schedule("P", in_march(6, 6), 1, "JCT - 08:35, PORT 08:55 -"),
        schedule("D", in_march(7, 7), 1, down_3_minutes_late),
      ],
    },
    replacing_d(down),
    Alteration {
      schedules: [(1, 9), (10, 31)].map(
        ((first, last)) => schedule("D", in_march(first, last), 0, down)
      ),
      withdraws: [1],
    },
  ]

  (at, last_day) = (each(0..changes.size), each(6, 13))
  with_line(railway => {
    id = railway.draft(cutting(in_march(6, last_day, [:sat]), "08:00 12:00"))
    _ = railway.alter(changes[at])
    expect railway.publish(id).int_at("revision") == 3
    expect_run("D", last_day, "CITY - 08:00, MID 08:10 -")
  })
}

test "the older refusals come before cuts_out_of_date" {
  with_line(railway => {
    id = railway.draft(mornings_work())
    stale = railway.broken_by(id)
    _ = railway.alter(on_the_day("N", 0, "MID - 10:30, JCT 10:39 -"))
    railway.expect_out_of_date(id, stale, "timetable_changed")
    railway.expect_refused(id, "line_closed")

    _ = railway.alter(on_the_day("D", 1, down, is_bus: true))
    expect railway.publish(id).text_at("code") == "overlap"
  })
}

test "cuts that are published at the same time as a bus never come after it" {
  first = each(0, 1)
  with_line(railway => {
    drafts = [mornings_work(), replacing_d(down, is_bus: true)].map(works => railway.draft(works))
    replies = tasks.map_index(2, at => railway.publish(drafts[(first + at) % 2]))

    (of_cuts, of_bus) = (replies[first], replies[1 - first])
    if of_bus.int_at("revision") == 2 {
      expect of_cuts.text_at("code") == "cuts_out_of_date"
    } else {
      expect of_cuts.int_at("revision") == 2
    }
  })
}
