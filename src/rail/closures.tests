import ./samples { closure, in_march, march }

test "a closure is in force on each date that has some of its time" {
  cases: List<(Text, List<Int>)> = [
    ("00:00 24:00", [6]),
    ("23:59 24:01", [6, 7]),
    ("24:00 29:00", [7]),
    ("00:00 47:59", [6, 7]),
  ]

  for (times, dates) in cases {
    saturday = closure("A B", in_march(1, 12, [:sat]), times)
    expect [4, 5, 6, 7, 8, 13].filter(date => saturday.is_in_force_on(march(date))) == dates
  }
}
