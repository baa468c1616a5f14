import ./cuts { cut }
import ./samples { in_march, stops }

test "cuts are alike if they have the same runs, however their days are grouped" {
  piece: Text = "A - 08:00, B 08:10 -"
  saturdays = cut("T1", in_march(6, 20, [:sat]), piece)
  split = [cut("T1", in_march(13, 26, [:sat]), piece), cut("T1", in_march(6, 6), piece)]
  expect are_alike([saturdays], split) and are_alike(split, [saturdays])

  others: List<List<Cut>> = [
    [],
    copy split[..1],
    [saturdays, cut("T1", in_march(27, 27), piece)],
    [saturdays, cut("T2", in_march(6, 6), "")],
    [Cut { ..copy saturdays, train: "T1-2" }],
    [Cut { ..copy saturdays, priority: 2 }],
    [Cut { ..copy saturdays, stops: stops("A - 08:00, B 08:11 -") }],
  ]
  for other in others {
    expect not are_alike([saturdays], other) and not are_alike(other, [saturdays])
  }
}
