import ./samples { in_march, march, schedule, train }

fn times(of: Train, station: Str, date: Int) -> List<Text> {
  on_date(of, station, march(date)).map(departure => departure.time.text())
}

test "a stop after midnight follows the schedule of the day on which the train set out" {
  night = train([
    schedule(in_march(1, 7, [:fri, :sat]), 0, "A - 23:59, B 24:00 24:00, C 24:30 -"),
    schedule(in_march(6, 6), 1, ""),
  ])

  expect [5, 6, 7].map(date => times(night, "A", date)) == [["23:59"], [], []]
  expect [5, 6, 7].map(date => times(night, "B", date)) == [[], ["24:00"], []]
  expect times(night, "C", 6).is_empty()
}

test "a train on a loop leaves a station each time that it calls" {
  looping =
    train([schedule(in_march(1, 31), 0, "A - 23:40, B 23:50 23:51, A 24:00 24:01, C 24:10 -")])
  expect times(looping, "A", 2) == ["24:01", "23:40"]
}
