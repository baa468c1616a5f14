// The railways that scenes start from, and the alterations that several of them make.
import json
import /src/rail/calendars { Calendar }
import /src/rail/samples { in_march }
import /src/main { with_server }
import ./requests { Alteration, NewSchedule, adding, closure, promise_at, schedule }
import ./staff { Railway }

// ## Stations A to D

// The planner is account 2 and the approver account 3. The stations are A to D, and no train runs.
pub fn with_railway(scene: fn(Railway)) {
  with_server(() => {
    railway = Railway()
    railway.add_stations(["A", "B", "C", "D"])
    scene(railway)
  })
}

pub const morning: Str = "A - 08:00, B 08:30 -"

pub const night: Str = "A - 23:50, B 24:05 24:06, C 24:30 -"

pub fn for_all_time() -> Calendar {
  json.decode<Calendar>(`{"first_day":"0001-01-01","last_day":"9999-12-31"}`)
}

pub fn in_april(first: Int, last: Int) -> Calendar { in_march(31 + first, 31 + last) }

// T1 feeds T2 at B with ten minutes to change, on every day that there is.
pub fn add_connecting_trains(railway: Railway) {
  _ = railway.alter(adding([
    schedule("T1", for_all_time(), 0, morning),
    schedule("T2", for_all_time(), 0, "B - 08:40, C 09:00 -"),
  ]))
  _ = railway.promise(promise_at("B", "T1", "T2", for_all_time()))
}

// This leaves six minutes to change from T1 to T2, and two to T3, which has no promise yet.
pub fn draft_of_late_feeder(railway: Railway, is_bus: Bool = false) -> Int {
  add_connecting_trains(railway)
  _ = railway.alter(adding([schedule("T3", in_march(1, 31), 0, "B - 08:36, D 09:00 -")]))
  railway.draft(adding([schedule("T1", in_march(6, 6), 1, "A - 08:00, B 08:34 -", is_bus)]))
}

// ## The last trains at a junction

// In revision 1, N1 feeds the next day's B1 with five minutes to change, and F feeds L with seven.
pub fn with_junction(scene: fn(Railway)) {
  with_railway(railway => {
    railway.add_stations(["CITY", "JCT", "BAY"])
    _ = railway.alter(adding([
      schedule("N1", in_march(1, 31), 0, "CITY - 23:40, JCT 24:10 -"),
      schedule("B1", in_march(1, 31), 0, "JCT - 00:15, BAY 00:40 -"),
      schedule("F", in_march(1, 31), 0, "CITY - 23:20, JCT 23:48 -"),
      schedule("L", in_march(1, 31), 0, "JCT - 23:55, BAY 24:20 -"),
    ]))
    for promise in [
      promise_at("JCT", "N1", "B1", in_march(1, 30), offset: 1),
      promise_at("JCT", "F", "L", in_march(1, 31)),
    ] {
      expect railway.enter_promise(promise).status() == 201
    }

    scene(railway)
  })
}

pub const usual_last_train: Str = "JCT - 23:55, BAY 24:20 -"

// ## A line with work on it

// These journeys are along the line from CITY to BAY, with its branch to PORT.
pub const down: Str = "CITY - 08:00, MID 08:10 08:11, JCT 08:20 08:21, BAY 08:30 -"

pub const shuttle: Str = "MID - 10:00, JCT 10:09 -"

pub const to_port: Str = "JCT - 08:30, PORT 08:50 -"

pub const down_8_minutes_late: Str = "CITY - 08:08, MID 08:18 08:19, JCT 08:28 08:29, BAY 08:38 -"

pub const shuttle_2_minutes_late: Str = "MID - 10:02, JCT 10:11 -"

pub const by_road: Str = "MID - 08:15, JCT 08:35 -"

const three_trains: List<(Text, Text)> = [("D", down), ("S", shuttle), ("P", to_port)]

pub const six_trains: List<(Text, Text)> = [
  ("D", down),
  ("U", "BAY - 09:00, JCT 09:09 09:10, MID 09:19 09:20, CITY 09:30 -"),
  ("N", "CITY - 23:45, MID 23:55 23:56, JCT 24:05 24:06, BAY 24:15 -"),
  ("S", shuttle),
  ("X", "CITY - 08:05, BAY 08:25 -"),
  ("P", to_port),
]

// Revision 1 runs these trains on every day of March, and their schedules' ids count from 1. At
// JCT, D is promised to P.
pub fn with_line(trains: [(Text, Text)] = three_trains, scene: fn(Railway)) {
  with_railway(railway => {
    railway.add_stations(["CITY", "MID", "JCT", "BAY", "PORT"])
    month = in_march(1, 31)
    _ = railway.alter(adding(trains.map(((train, journey)) => schedule(train, month, 0, journey))))
    expect railway.enter_promise(promise_at("JCT", "D", "P", month)).status() == 201
    scene(railway)
  })
}

// The work is between MID and JCT, on these days.
pub fn closing(calendar: Calendar, times: Str) -> Alteration {
  Alteration { closures: [closure("MID JCT", calendar, times)] }
}

pub fn cutting(calendar: Calendar, times: Str) -> Alteration {
  Alteration { ..closing(calendar, times), cut_back: true }
}

pub fn mornings_work() -> Alteration { cutting(in_march(6, 6), "08:00 12:00") }

// E is a train that the line doesn't usually have.
pub fn extra(day: Int, journey: Str = "MID - 11:00, JCT 11:09 -") -> NewSchedule {
  schedule("E", in_march(day, day), 0, journey)
}

// The train runs as a bus on March 6.
pub fn as_bus(train: Str, journey: Str) -> NewSchedule {
  schedule(train, in_march(6, 6), 1, journey, is_bus: true)
}

// Adds one schedule on March 6.
pub fn on_the_day(train: Str, priority: Int, journey: Str, is_bus: Bool = false) -> Alteration {
  adding([schedule(train, in_march(6, 6), priority, journey, is_bus)])
}
