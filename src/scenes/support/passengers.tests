// What a passenger asks, with no account. A day is one of March 2027.
import json
import server/scenarios { Reply, anonymous }
import /src/rail/samples

pub fn run_on(train: Str, day: Int, query: Str = "") -> Reply {
  anonymous().get("/trains/{train}/runs/2027-03-{day.zero_pad(2)}{query}")
}

// `journey` is as samples.stops reads it.
pub fn expect_run(train: Str, day: Int, journey: Str) {
  expect run_on(train, day).json_at("stops") == json.encode(samples.stops(journey))
}

// Returns a line for each departure, such as "00:06 N1 to C".
pub fn board(station: Str, date: Str, query: Str = "") -> List<Text> {
  reply = anonymous().get("/stations/{station}/departures/{date}{query}")
  List.filled_by(reply.int_at("departures.size"), at => {
    field = "departures.{at}"
    "{reply.text_at("{field}.time")} {reply.text_at("{field}.train")} to {reply.text_at("{field}.destination")}"
  })
}

pub fn broken_on(day: Int, query: Str = "") -> Reply {
  anonymous().get("/broken-connections/2027-03-{day.zero_pad(2)}{query}")
}

// Returns the ids of the closures in force on a date in March.
pub fn closures_on(day: Int, query: Str = "") -> List<Int> {
  reply = anonymous().get("/closures/2027-03-{day.zero_pad(2)}{query}")
  List.filled_by(reply.int_at("closures.size"), at => reply.int_at("closures.{at}.id"))
}
