import ./samples { stops }

test "every time reads back" {
  for minutes in 0..2880 {
    expect Time.read(Time { minutes }.text()) == Time { minutes }
  }
}

expect Time.read("24:15") == Time { minutes: 1455 }

test "other text isn't a time" {
  expect Time.read(
    each("48:00", "12:60", "9:05", "+9:05", "09:-5", "09.05", "09:05:00", "é:00", "")
  ) is none
}

expect journey_problem(stops("A - 23:59, B 23:59 24:01, A 47:59 -")) is none
expect journey_problem(stops("A - 08:00")) == :too_few_stops
expect journey_problem(stops("A 07:59 08:00, B 08:10 -")) == :misplaced_times
expect journey_problem(stops("A - 08:00, B 08:10 08:11")) == :misplaced_times
expect journey_problem(stops("A - 08:00, B - 08:11, C 08:20 -")) == :misplaced_times
expect journey_problem(stops("A - 24:00, B 24:10 -")) is none
expect journey_problem(stops("A - 47:59, B 47:59 -")) is none
expect journey_problem(stops("A - 23:50, B 00:10 -")) == :goes_back_in_time
expect journey_problem(stops("A - 08:00, B 08:11 08:10, C 08:20 -")) == :goes_back_in_time
