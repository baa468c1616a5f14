import ./samples { connection_at_b, in_march, march, schedule, train }

fn daily(journey: Str) -> Train { train([schedule(in_march(1, 31), 0, journey)]) }

fn breach(feeder: Str, onward: Str, offset: DayOffset = 0) -> Breach? {
  connection_at_b(in_march(1, 31), offset).breach_on(daily(feeder), daily(onward), march(5))
}

const inbound: Str = "A - 08:00, B 08:30 08:32, C 09:00 -"

test "the full transfer time is enough, and a minute less isn't" {
  expect breach(inbound, "B - 08:35, D 09:00 -") is none
  expect breach(inbound, "B - 08:34, D 09:00 -") == :too_little_time(4, 5)
  expect breach(inbound, "B - 08:20, D 09:00 -") == :too_little_time(-10, 5)
}

test "the longest wait is kept, and a minute more isn't" {
  expect breach(inbound, "B - 10:30, D 11:00 -") is none
  expect breach(inbound, "B - 10:31, D 11:00 -") == :too_long_a_wait(121)
  expect breach(inbound, "B - 08:35, D 09:00 -", offset: 1) == :too_long_a_wait(1445)
  expect breach("A - 00:00, B 00:00 -", "B - 47:59, D 47:59 -", offset: 1) == :too_long_a_wait(4319)
}

test "a wait that's both too short and too long is called too short" {
  var connection = connection_at_b(in_march(1, 31), 0)
  connection.promise.longest_wait_minutes = 3
  expect connection.breach_on(daily(inbound), daily("B - 08:34, D 09:00 -"), march(5))
    == :too_little_time(4, 5)
  expect connection.breach_on(daily(inbound), daily("B - 08:35, D 09:00 -"), march(5))
    == :too_long_a_wait(5)
}

// The feeder arrives at B at 08:00, and the bus stop there is `walk` minutes away.
fn breach_by_mode(is_bus: (Bool, Bool), walk: BusMinutes, minutes_to_change: Int) -> Breach? {
  month = in_march(1, 31)
  leaves = Time { minutes: 8 * 60 + minutes_to_change }
  feeder = Schedule { ..schedule(month, 0, "A - 07:30, B 08:00 -"), is_bus: is_bus.0 }
  onward = Schedule { ..schedule(month, 0, "B - {leaves}, D 47:00 -"), is_bus: is_bus.1 }
  connection = Connection { ..connection_at_b(month, 0), bus_minutes: walk }
  connection.breach_on(train([feeder]), train([onward]), march(5))
}

test "only a change between a train and a bus takes the walk, which doesn't lengthen the longest wait" {
  (is_bus, needed) =
    each(((false, false), 5), ((true, true), 5), ((false, true), 11), ((true, false), 11))
  expect breach_by_mode(is_bus, 6, needed - 1) == :too_little_time(needed - 1, needed)
  expect breach_by_mode(is_bus, 6, needed) is none and breach_by_mode(is_bus, 6, 120) is none
  expect breach_by_mode(is_bus, 6, 121) == :too_long_a_wait(121)
}

test "a walk that's longer than the longest wait leaves no wait that's kept" {
  expect breach_by_mode((false, true), 1440, 1444) == :too_little_time(1444, 1445)
  expect breach_by_mode((false, true), 1440, 1445) == :too_long_a_wait(1445)
}

test "both trains have to run, and the feeder to arrive and the other to depart" {
  expect breach("", "B - 09:00, D 09:30 -") == :feeder_does_not_run
  expect breach("B - 08:00, C 08:30 -", "B - 09:00, D 09:30 -") == :feeder_does_not_stop
  expect breach(inbound, "") == :onward_does_not_run
  expect breach(inbound, "D - 08:30, B 09:00 -") == :onward_does_not_stop
}

test "a connection may join two operating days, in either direction" {
  expect breach("A - 23:40, B 24:10 -", "B - 00:15, C 00:40 -", offset: 1) is none
  expect breach("A - 23:40, B 24:11 -", "B - 00:15, C 00:40 -", offset: 1) == :too_little_time(4, 5)
  expect breach("A - 00:01, B 00:10 -", "D - 23:50, B 24:13 24:14, C 24:30 -", offset: -1)
    == :too_little_time(4, 5)

  (late, early) = (daily("A - 23:40, B 24:10 -"), daily("B - 00:15, C 00:40 -"))
  expect connection_at_b(in_march(1, 31), 1).breach_on(late, early, march(31))
    == :onward_does_not_run
}

test "on a loop, the promise says which visit it means" {
  looping = daily("A - 08:00, B 08:10 08:11, C 08:20 08:21, B 08:30 08:31, A 08:40 -")
  var connection = connection_at_b(in_march(1, 31), 0)
  expect connection.breach_on(looping, daily("B - 08:20, D 09:00 -"), march(5)) is none
  connection.promise.feeder_visit = 2
  expect connection.breach_on(looping, daily("B - 08:20, D 09:00 -"), march(5))
    == :too_little_time(-10, 5)
}
