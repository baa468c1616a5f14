import ./samples { in_march, march, schedule, train }

const journey: Str = "A - 08:00, B 08:30 -"

test "the highest priority that covers a day wins, in whichever order they came" {
  layers = [
    schedule(in_march(1, 31), 0, journey),
    schedule(in_march(6, 14, [:sat, :sun]), 1, journey),
    schedule(in_march(7, 8), 2, ""),
  ]

  layered = if each(true, false) { train(layers) } else { train(layers.reversed()) }
  winners = [0, 5, 6, 7, 8, 9, 14, 32].map(day => layered.schedule_on(march(day))?.priority)
  expect winners == [none, 0, 1, 2, 2, 0, 1, none]
}

test "equal priorities are refused only if they share a day" {
  var weekly = train([schedule(in_march(1, 14, [:mon, :tue]), 0, journey)])
  weekly.add(schedule(in_march(1, 14, [:sat]), 0, journey))
  weekly.add(schedule(in_march(10, 31, [:mon]), 0, journey))
  expect weekly.add(schedule(in_march(9, 9), 0, "")) fails Overlap {
    train: "T1",
    priority: 0,
    day: Day { number: march(9) },
  }
}
