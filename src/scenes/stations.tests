// Stations, and requests that name one.
import json
import server/scenarios { Reply, anonymous }
import /src/rail/samples { in_march }
import /src/main { with_server }
import ./support/passengers { broken_on }
import ./support/railways { with_junction, with_line }
import ./support/requests { adding, promise_at, schedule }
import ./support/staff { Railway, add_account, admin, put_station }

with main

test "an approver adds and changes a station, and anyone sees it" {
  with_server(() => {
    (ann, pat) = (add_account("ann", "approver"), add_account("pat", "planner"))
    expect put_station(ann, "A", 5).status() == 204 and put_station(ann, "A", 7).status() == 204
    expect put_station(ann, "A", -1).status() == 400
    expect put_station(pat, "A", 1).status() == 403 and put_station(admin(), "A", 1).status() == 403
    expect anonymous().get("/stations").json_at("items")
      == `[{"code":"A","name":"Station A","transfer_minutes":7,"bus_minutes":0}]`
  })
}

test "a station's walk to the bus stop is from 0 to 1440 minutes, and 0 if it's left out" {
  with_server(() => {
    railway = Railway()
    for minutes in [-1, 1441] {
      refused = railway.set_walk_at_jct(minutes)
      expect refused.status() == 400 and refused.text_at("field") == "bus_minutes"
    }

    expect railway.set_walk_at_jct(1440).status() == 204
    expect anonymous().get("/stations").int_at("items.0.bus_minutes") == 1440
    expect put_station(railway.approver, "JCT", 5).status() == 204
    expect anonymous().get("/stations").int_at("items.0.bus_minutes") == 0
  })
}

test "a mistyped station isn't said to have nothing broken" {
  with_junction(_ => {
    expect broken_on(9, "?station=JTC").status() == 404
    expect broken_on(9, "?station=BAY").body == `{"revision":1,"broken":[]}`
  })
}

test "wherever a request names a station, it's accepted only if there is one" {
  with_junction(railway => {
    for at, code in ["JCT", "BAY", "A", "JTC", "JC", "JCTT", "N1", "-"] {
      exists = code is "JCT" | "BAY" | "A"

      // March has trains and promises, and April has neither.
      for date in ["2027-03-09", "2027-04-09"] {
        for path in [
          "/stations/{code}/departures/{date}",
          "/stations/{code}/departures/{date}/changes?revision=0",
          "/broken-connections/{date}?station={code}",
        ] {
          expect anonymous().get(path).status() == if exists { 200 } else { 404 }
        }
      }

      promise = promise_at(code, "F", "L", in_march(1, 31))
      for written in [
        railway.enter_promise(promise),
        railway.enter(adding([
          schedule("T{at}", in_march(1, 31), 0, "CITY - 08:00, {code} 08:30 -"),
        ])),
      ] {
        expect written.status() == if exists { 201 } else { 400 }
      }
    }
  })
}

test "a station that isn't a code at all gets 400" {
  with_line(_ => {
    refused = broken_on(6, "?station=jct")
    expect refused.status() == 400 and refused.text_at("field") == "station"
  })
}

fn codes_in(page: Reply) -> List<Text> {
  json.parse(page.body).at("items").items().map(item => copy item.at("code").text())
}

test "stations come in pages of 500, in order of code" {
  with_server(() => {
    line: List<Text> = ["CITY", "MID", "JCT", "BAY", "PORT"]
    codes = line + List.filled_by(600, n => "S{n.zero_pad(3)}")
    approver = add_account("ann", "approver")
    for code in codes { expect put_station(approver, code, 5).status() == 204 }

    first = anonymous().get("/stations")
    second = anonymous().get("/stations?after={first.text_at("next").percent_encode()}")
    expect codes_in(first).size == 500 and codes_in(first) + codes_in(second) == codes.sorted()
    expect json.parse(second.body).at("next").opt_text() is none
  })
}
