import ./samples { closure, in_march, march, schedule, train }

// Returns the days in March on which the first schedule runs a closed leg, each with those legs.
fn closed_in_march(layers: [Schedule], closures: [Closure]) -> List<(Int, List<Bool>)> {
  worksites = Worksites(copy closures, Span { first: march(1), last: march(31) })
  worksites.closed_runs(train(layers), layers[0]).map(run => (run.day - march(0), run.closed))
}

test "a leg is closed only if one closure has both of its stops" {
  stopping = [schedule(in_march(1, 31), 0, "A - 08:00, B 08:10 08:11, C 08:20 -")]
  (day, times) = (in_march(6, 6), "00:00 24:00")
  expect closed_in_march(stopping, [closure("C B", day, times)]) == [(6, [false, true])]
  expect closed_in_march(stopping, [closure("A C", day, times), closure("B D", day, times)])
    .is_empty()
}

test "a leg meets a closure of the day before or the day after, if they share some time" {
  cases: List<(Text, Text, List<Int>)> = [
    ("A - 00:10, B 00:20 -", "23:00 24:10", []),
    ("A - 00:10, B 00:20 -", "23:00 24:11", [7]),
    ("A - 23:50, B 24:10 -", "00:10 05:00", []),
    ("A - 23:50, B 24:10 -", "00:09 05:00", [5]),
    ("A - 00:00, B 47:59 -", "00:00 47:59", [5, 6, 7]),
    ("A - 08:00, B 08:00 -", "08:00 09:00", [6]),
    ("A - 08:00, B 08:00 -", "07:00 08:00", []),
    ("A - 24:00, B 24:00 -", "00:00 24:00", [5]),
    ("A - 08:00, B 08:00 -", "07:59 09:00", [6]),
    ("A - 08:00, A 08:30 -", "07:59 09:00", [6]),
  ]

  for (journey, times, days) in cases {
    closures = [closure("A B", in_march(6, 6), times)]
    runs = closed_in_march([schedule(in_march(1, 31), 0, journey)], closures)
    expect runs.map(run => run.0) == days
  }
}

test "a schedule runs no closed leg on a day that another wins" {
  layers = [schedule(in_march(1, 31), 0, "A - 08:00, B 08:10 -"), schedule(in_march(13, 20), 1, "")]
  closures = [closure("A B", in_march(1, 31, [:sat]), "08:00 12:00")]
  expect closed_in_march(layers, closures).map(run => run.0) == [6, 27]
}
