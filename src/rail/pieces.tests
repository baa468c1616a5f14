import ./samples { stops }

test "each stretch of open legs is a journey with its own times" {
  run = stops("A - 23:40, B 23:50 23:51, C 24:00 24:01, D 24:10 24:11, E 24:20 -")
  cases: List<(List<Bool>, List<Text>)> = [
    ([true, true, true, true], []),
    ([true, false, true, true], ["B - 23:51, C 24:00 -"]),
    ([false, true, true, false], ["A - 23:40, B 23:50 -", "D - 24:11, E 24:20 -"]),
    ([false, true, false, false], ["A - 23:40, B 23:50 -", "C - 24:01, D 24:10 24:11, E 24:20 -"]),
  ]

  for (closed, journeys) in cases {
    expect left_by(closed).map(piece => piece.cut_from(run)) == journeys.map(text => stops(text))
  }
}
