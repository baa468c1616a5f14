// Publishing and discarding drafts, and withdrawing schedules.
import tasks
import server/scenarios { wait }
import /src/rail/samples { in_march }
import /src/main
import ./support/passengers { run_on }
import ./support/railways {
  by_road, closing, extra, morning, mornings_work, on_the_day, shuttle_2_minutes_late, with_line,
  with_railway,
}
import ./support/requests { Alteration, adding, promise_at, schedule, withdrawing }
import ./support/staff { Railway, admin }

with main

test "a draft changes nothing until an approver publishes it" {
  with_railway(railway => {
    id = railway.draft(adding([schedule("T1", in_march(1, 31), 0, morning)]))
    expect railway.planner.post("/alterations/{id}/publish", "").status() == 403
    expect admin().post("/alterations/{id}/publish", "").status() == 403
    expect run_on("T1", 2).body
      == `{"revision":0,"status":"not_scheduled","stops":[],"is_bus":false}`

    expect railway.publish(id).int_at("revision") == 1
    expect run_on("T1", 2).text_at("stops.1.arrival") == "08:30"
    expect railway.planner.get("/alterations/{id}").int_at("published_by") == 3
    expect railway.publish(id).text_at("code") == "not_a_draft"
    expect railway.planner.post("/alterations/{id}/discard", "").text_at("code") == "not_a_draft"
    expect railway.publish(99).status() == 404
  })
}

test "a discarded draft can't be published" {
  with_railway(railway => {
    id = railway.draft(adding([schedule("T1", in_march(1, 31), 0, morning)]))
    expect railway.planner.post("/alterations/{id}/discard", "").status() == 204
    expect railway.publish(id).text_at("code") == "not_a_draft"
  })
}

test "alterations lie over the season, and earlier revisions stay as they stood" {
  with_railway(railway => {
    _ = railway.alter(adding([schedule("T1", in_march(1, 30), 0, morning)]))
    wait(1m)
    _ = railway.alter(adding([
      schedule("T1", in_march(6, 14, [:sat, :sun]), 1, "A - 09:00, B 09:45 -"),
      schedule("T1", in_march(7, 7), 2, ""),
    ]))

    expect [5, 6, 7, 31].map(day => run_on("T1", day).text_at("status"))
      == ["runs", "runs", "cancelled", "not_scheduled"]
    expect [5, 6, 7, 8, 14].map(day => run_on("T1", day).int_at("schedule_id")) == [1, 2, 3, 1, 2]

    expect run_on("T1", 7, "?revision=1").text_at("status") == "runs"
    expect run_on("T1", 7, "?at=2027-03-01T09:00:45Z").int_at("revision") == 1
    expect run_on("T1", 7, "?at=0000-01-01T00:00:00Z").int_at("revision") == 0
    expect run_on("T1", 7, "?at=9999-12-31T00:00:00Z").int_at("revision") == 2
    expect run_on("T1", 7, "?revision=3").status() == 404
    expect run_on("T1", 7, "?revision=1&at=2027-03-01T09:00:45Z").status() == 400
  })
}

test "an overlap with what's published is refused on entry, and again on publishing" {
  with_railway(railway => {
    late = railway.draft(adding([
      schedule("T2", in_march(1, 31), 0, morning),
      schedule("T1", in_march(10, 20), 0, morning),
    ]))
    _ = railway.alter(adding([schedule("T1", in_march(1, 10), 0, morning)]))

    expect railway.enter(adding([schedule("T1", in_march(1, 1), 0, "")])).text_at("code")
      == "overlap"
    expect railway.publish(late).text_at("code") == "overlap"
    expect run_on("T2", 2).text_at("status") == "not_scheduled"
  })
}

test "of drafts published at once, only one of those that overlap gets through" {
  with_railway(railway => {
    ids = ["T1", "T1", "T1", "T2", "T3"].map(train => railway.draft(adding([
      schedule(train, in_march(1, 31), 0, morning),
    ])))
    replies = tasks.map_index(ids.size, at => railway.publish(ids[at]))

    expect replies[..3].map(reply => reply.status()).sorted() == [200, 409, 409]
    published = replies.filter(reply => reply.status() == 200)
    expect published.map(reply => reply.int_at("revision")).sorted() == [1, 2, 3]
  })
}

test "a draft that's published and discarded at once is only one of those" {
  endings = each(
    ["publish", "discard"],
    ["discard", "publish"],
    ["publish", "publish"],
    ["discard", "discard"],
  )
  with_railway(railway => {
    id = railway.draft(adding([schedule("T1", in_march(1, 31), 0, morning)]))
    replies = tasks.map_index(2, at => railway.approver.post("/alterations/{id}/{endings[at]}", ""))

    winner = replies.find_where(reply => reply.status() < 300) else panic("one of them is first")
    expect replies[1 - winner].text_at("code") == "not_a_draft"
    expect railway.planner.get("/alterations/{id}").text_at("status") == "{endings[winner]}ed"
  })
}

test "a retry doesn't enter or publish twice, even if a reply is lost" {
  set_time_limit(5m)
  with_railway(railway => {
    keyed = Railway {
      planner: railway.planner.with_header("idempotency-key", "k"),
      approver: railway.approver.with_header("idempotency-key", "k"),
    }

    season = [schedule("T1", in_march(1, 31), 0, morning)]

    _ = simulate(only: [:lost_reply], () => keyed.enter(adding(season)))
    id = keyed.draft(adding(season))
    _ = simulate(only: [:lost_reply], () => keyed.publish(id))
    expect keyed.publish(id).int_at("revision") == 1
    expect railway.planner.get("/alterations").int_at("items.size") == 1
  })
}

test "withdrawing a schedule uncovers the one below, and frees its priority" {
  with_railway(railway => {
    _ = railway.alter(adding([
      schedule("T1", in_march(1, 31), 0, morning),
      schedule("T1", in_march(6, 7), 1, ""),
    ]))
    id = railway.draft(Alteration {
      schedules: [schedule("T1", in_march(7, 8), 1, "")],
      withdraws: [2],
    })

    expect railway.approver.get("/alterations/{id}").int_at("withdraws.0.id") == 2
    expect run_on("T1", 6).text_at("status") == "cancelled"

    expect railway.publish(id).status() == 200
    expect [6, 7, 8].map(day => run_on("T1", day).int_at("schedule_id")) == [1, 3, 3]
    expect [6, 7, 8].map(day => run_on("T1", day, "?revision=1").int_at("schedule_id")) == [2, 2, 1]
  })
}

test "only a schedule that's in the timetable can be withdrawn, and only once" {
  with_railway(railway => {
    _ = railway.alter(adding([schedule("T1", in_march(1, 31), 0, morning)]))
    _ = railway.draft(adding([schedule("T2", in_march(1, 31), 0, morning)]))
    for id in [2, 99] {
      expect railway.enter(withdrawing([id])).text_at("code") == "not_published"
    }

    ids = [railway.draft(withdrawing([1])), railway.draft(withdrawing([1]))]
    expect tasks.map_index(2, at => railway.publish(ids[at]).status()).sorted() == [200, 409]
    expect run_on("T1", 6).text_at("status") == "not_scheduled"
  })
}

test "a draft that no longer fits gets no report, and naming one doesn't publish it" {
  (alteration, code) = each(
    (on_the_day("S", 1, shuttle_2_minutes_late), "overlap"),
    (withdrawing([2]), "not_published"),
  )
  with_line(railway => {
    (first, second) = (railway.draft(alteration), railway.draft(alteration))
    expect railway.publish(first).status() == 200
    for refused in [railway.broken_by(second), railway.publish(second, "against_revision=2")] {
      expect refused.status() == 409 and refused.text_at("code") == code
    }
  })
}

test "a draft with several faults is refused for the first of them" {
  refusals = [
    ("not_published", "withdraws a schedule"),
    ("overlap", "train N"),
    ("promises_changed", "newer promise"),
    ("not_published", "reopens a closure"),
    ("line_closed", "train E"),
    ("cuts_out_of_date", "cutting back"),
  ]

  // The draft gets this one's fault, and all of those after it.
  first = each(0..refusals.size)
  with_line(railway => {
    _ = railway.alter(closing(in_march(9, 9), "01:00 02:00"))
    own = schedule("N", in_march(6, 6), 0, "")
    id = railway.draft(Alteration {
      ..mornings_work(),
      schedules: [copy own],
      withdraws: [3],
      reopens: [1],
    })

    if first <= 0 { _ = railway.alter(withdrawing([3])) }
    if first <= 1 { _ = railway.alter(adding([own])) }
    if first <= 2 {
      _ = railway.promise(promise_at("JCT", "D", "P", in_march(6, 6)))
    }

    if first <= 3 { _ = railway.alter(Alteration { reopens: [1] }) }
    if first <= 4 { _ = railway.alter(adding([extra(6)])) }
    _ = railway.alter(on_the_day("D-2", 0, by_road, is_bus: true))

    refused = railway.publish(id, "against_revision={run_on("D", 6).int_at("revision")}")
    (code, words) = refusals[first]
    expect refused.text_at("code") == code and refused.text_at("error").contains(words)
  })
}

test "a discarded draft is listed, and its report is against the latest revision" {
  with_line(railway => {
    id = railway.draft(mornings_work())
    expect railway.planner.post("/alterations/{id}/discard", "").status() == 204
    _ = railway.alter(adding([schedule("S", in_march(7, 7), 1, shuttle_2_minutes_late)]))

    listed = railway.planner.get("/alterations?status=discarded")
    expect listed.int_at("items.size") == 1 and listed.int_at("items.0.id") == 2
    report = railway.broken_by(id)
    expect report.int_at("against_revision") == 2 and report.int_at("broken.size") == 1
    expect ["reason", "calendar.first_day", "calendar.last_day"].map(
      field => report.text_at("broken.0.{field}")
    ) == ["feeder_does_not_stop", "2027-03-06", "2027-03-06"]
  })
}
