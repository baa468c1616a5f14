import ./samples { in_march, march, schedule, train }

test "a timeline has the train's schedule for each day, and stretches that end where one does" {
  layered = train([
    schedule(in_march(1, 31), 0, "A - 08:00, B 08:30 -"),
    schedule(in_march(6, 21, [:sat, :sun]), 1, "A - 09:00, B 09:30 -"),
    schedule(in_march(13, 13), 2, ""),
  ])

  timeline = Timeline(layered)
  for day in [earliest, latest] + List.filled_by(40, day => march(day - 3)) {
    expect timeline.schedule_on(day) == layered.schedule_on(day)
  }

  expect [0, 1, 6, 13, 14, 22].map(day => timeline.steady_until(march(day)) - march(0))
    == [0, 5, 12, 13, 21, 31]
  expect timeline.steady_until(march(32)) == latest
}
