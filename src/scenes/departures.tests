// Departure lists, and what has changed in them.
import json
import server/scenarios { anonymous, wait }
import /src/rail/samples { in_march }
import /src/main
import ./support/passengers { board }
import ./support/railways { for_all_time, night, with_junction, with_railway }
import ./support/requests { adding, schedule }

with main

test "a departure list is in order of time, and has last night's trains" {
  with_railway(railway => {
    _ = railway.alter(adding([
      schedule("T2", in_march(1, 31), 0, "B - 08:00, C 08:30 -"),
      schedule("T1", in_march(1, 31), 0, "B - 08:00, A 08:30 -"),
      schedule("N1", in_march(1, 31), 0, night),
    ]))

    expect board("B", "2027-03-01") == ["08:00 T1 to A", "08:00 T2 to C"]
    expect board("B", "2027-03-02") == ["00:06 N1 to C", "08:00 T1 to A", "08:00 T2 to C"]
    expect anonymous().get("/stations/B/departures/2027-04-01").json_at("departures")
      == `[{"time":"00:06","train":"N1","operating_day":"2027-03-31","destination":"C",`
        + `"schedule_id":3,"is_bus":false}]`
    expect board("C", "2027-03-02").is_empty()
    expect anonymous().get("/stations/Z/departures/2027-03-02").status() == 404
  })
}

test "a train that's diverted or cancelled leaves the list, once that's published" {
  with_railway(railway => {
    _ = railway.alter(adding([schedule("N1", in_march(1, 31), 0, night)]))
    id = railway.draft(adding([
      schedule("N1", in_march(5, 5), 1, "A - 23:50, D 24:10 24:11, C 24:40 -"),
      schedule("N1", in_march(6, 6), 1, ""),
    ]))
    expect board("B", "2027-03-06").size == 1 and board("D", "2027-03-06").is_empty()

    expect railway.publish(id).status() == 200
    expect [5, 6, 7, 8].map(day => board("B", "2027-03-0{day}").size) == [1, 0, 0, 1]
    expect board("D", "2027-03-06") == ["00:11 N1 to C"]
    expect board("B", "2027-03-06", "?revision=1") == ["00:06 N1 to C"]
  })
}

test "the first and the last date have departure lists" {
  with_railway(railway => {
    _ = railway.alter(adding([schedule("N1", for_all_time(), 0, night)]))
    expect board("B", "0001-01-01").is_empty() and board("A", "0001-01-01").size == 1
    expect board("B", "9999-12-31").size == 1
    expect anonymous().get("/stations/B/departures/0000-12-31").status() == 404
  })
}

test "a passenger sees what has changed since they looked" {
  with_railway(railway => {
    _ = railway.alter(adding([
      schedule("N1", in_march(1, 31), 0, night),
      schedule("T1", in_march(1, 31), 0, "B - 08:00, C 08:30 -"),
      schedule("T2", in_march(1, 31), 0, "B - 09:00, C 09:30 -"),
    ]))
    path = "/stations/B/departures/2027-03-06"
    seen = anonymous().get(path).int_at("revision")
    expect anonymous().get("{path}/changes?revision={seen}").int_at("changes.size") == 0

    wait(1m)
    _ = railway.alter(adding([schedule("N1", in_march(5, 5), 1, "")]))
    _ = railway.alter(adding([
      schedule("T1", in_march(6, 6), 1, "B - 07:50, C 08:30 -"),
      schedule("BUS", in_march(6, 6), 0, "B - 00:20, C 01:00 -"),
    ]))

    for since in ["revision={seen}", "at=2027-03-01T09:00:45Z"] {
      compared = anonymous().get("{path}/changes?{since}")
      expect compared.int_at("from_revision") == 1 and compared.int_at("revision") == 3
      expect compared.int_at("changes.size") == 3
      expect compared.json_at("changes.0")
        == `{"change":"removed","train":"N1","operating_day":"2027-03-05","was":`
          + `{"departure":"24:06","onward":[{"station":"C","arrival":"24:30"}],"schedule_id":1,`
          + `"is_bus":false}}`
      expect compared.text_at("changes.1.change") == "added"
      expect compared.text_at("changes.2.change") == "altered"
      expect compared.text_at("changes.2.was.departure") == "08:00"
      expect compared.text_at("changes.2.now.departure") == "07:50"
    }

    expect anonymous().get("{path}/changes").status() == 400
  })
}

test "the last train can be held past midnight" {
  with_junction(railway => {
    held = railway.enter(adding([schedule("L", in_march(3, 3), 1, "JCT - 24:05, BAY 24:30 -")]))
    expect held.status() == 201
    expect railway.broken_by(held.int_at("id")).int_at("broken.size") == 0
    expect railway.publish(held.int_at("id")).status() == 200

    expect board("JCT", "2027-03-03") == ["00:15 B1 to BAY"]
    expect board("JCT", "2027-03-04") == ["00:05 L to BAY", "00:15 B1 to BAY", "23:55 L to BAY"]
    listed = anonymous().get("/stations/JCT/departures/2027-03-04")
    expect [0, 1, 2].map(at => listed.text_at("departures.{at}.operating_day"))
      == ["2027-03-03", "2027-03-04", "2027-03-04"]

    for date in ["2027-03-03", "2027-03-04"] {
      compared = anonymous().get("/stations/JCT/departures/{date}/changes?revision=1")
      expect compared.int_at("changes.size") == 1
      fields = ["change", "train", "operating_day", "was.departure", "now.departure"]
      expect fields.map(field => compared.text_at("changes.0.{field}"))
        == ["altered", "L", "2027-03-03", "23:55", "24:05"]
    }

    latest = adding([schedule("L", in_march(4, 4), 1, "JCT - 47:59, BAY 47:59 -")])
    expect railway.enter(latest).status() == 201

    // No Stop can hold this time.
    too_late = json.encode(latest).replace("47:59", "48:00")
    expect railway.planner.post("/alterations", too_late).status() == 400
  })
}

test "a night train can start short after midnight" {
  with_railway(railway => {
    _ = railway.alter(adding([schedule("N1", in_march(1, 31), 0, night)]))
    _ = railway.alter(adding([schedule("N1", in_march(5, 5), 1, "B - 24:06, C 24:30 -")]))
    expect board("A", "2027-03-05").is_empty() and board("B", "2027-03-06") == ["00:06 N1 to C"]
    compared = anonymous().get("/stations/B/departures/2027-03-06/changes?revision=1")
    expect compared.int_at("changes.size") == 0
  })
}
