import ./samples { in_march, march, schedule, train }
import ./schedules { Time }

// Returns the changes at B on a date, if the run of March 5 is altered from one journey to another.
fn changes(from: Str, to: Str, date: Int = 5) -> List<Text> {
  before = train([schedule(in_march(1, 31), 0, from)])
  after = train([schedule(in_march(1, 31), 0, from), schedule(in_march(5, 5), 1, to)])
  on_date(before, after, "B", march(date))
    .map(change => "{change.was?.time.text() else "none"} to {change.now?.time.text() else "none"}")
}

const usual: Str = "A - 23:40, B 23:54 23:55, C 24:10 24:11, D 24:30 -"

expect changes(usual, usual).is_empty()
expect changes(usual, "") == ["23:55 to none"]
expect changes("", usual) == ["none to 23:55"]
expect changes(usual, "A - 23:40, B 23:54 -") == ["23:55 to none"]

test "a change further on counts, and one earlier doesn't" {
  expect changes(usual, "A - 23:40, B 23:54 23:55, D 24:30 -") == ["23:55 to 23:55"]
  expect changes(usual, usual.replace("24:30", "24:50")) == ["23:55 to 23:55"]
  expect changes(usual, "B - 23:55, C 24:10 24:11, D 24:30 -").is_empty()
}

test "a departure that's moved past midnight is a change on both dates" {
  later = usual.replace("23:55", "24:05")
  expect [4, 5, 6, 7].map(date => changes(usual, later, date))
    == [[], ["23:55 to 24:05"], ["23:55 to 24:05"], []]
}

test "on a loop, only the call that was dropped is a change" {
  second_lap = "B - 09:00, C 09:30 -"
  expect changes("B - 08:00, A 08:30 08:31, B 08:59 09:00, C 09:30 -", second_lap)
    == ["08:00 to none"]
}

test "on a loop, a call that's still made isn't mistaken for the one that was dropped" {
  second_lap = "B - 09:00, C 09:35 -"
  expect changes("B - 08:00, A 08:30 08:31, B 08:59 09:00, C 09:30 -", second_lap).sorted()
    == ["08:00 to none", "09:00 to 09:00"]
}

// The laps of a loop leave B on the hour from 21:00, so they run past midnight.
fn lap_time(lap: Int, minutes: Int) -> Text { Time { minutes: (21 + lap) * 60 + minutes }.text() }

fn loop_journey(laps: [Int], delay: Int, terminus: Str) -> Text {
  calls = laps.map(lap => "B {lap_time(lap, delay)} {lap_time(lap, delay)}")
  "A - 19:00, {calls.join(", ")}, {terminus} 28:00 -"
}

// Returns the changes to the run of March 5, on both of its dates.
fn changes_to_run(from: Str, to: Str) -> Set<Text> {
  Set.of(changes(from, to, 5) + changes(from, to, 6))
}

test "whichever laps are dropped or added, each of the others is paired with itself" {
  laps = [0, 1, 2, 3, 4]
  (kept_bits, delay) = (each(1..32), each(-29, 0, 5, 29))
  kept = laps.filter(lap => ((kept_bits >> lap) & 1) == 1)
  (full, cut) = (loop_journey(laps, 0, "C"), loop_journey(kept, delay, "D"))
  pairs =
    laps.map(lap => (lap_time(lap, 0), if kept.has(lap) { lap_time(lap, delay) } else { "none" }))

  expect changes_to_run(full, cut)
    == Set.of(pairs.map(((usual_time, new_time)) => "{usual_time} to {new_time}"))
  expect changes_to_run(cut, full)
    == Set.of(pairs.map(((usual_time, new_time)) => "{new_time} to {usual_time}"))
}

test "however late a loop runs, its laps are paired in order" {
  (laps, delay) = ([0, 1, 2, 3], each(1, 40, 60, 130))
  expect changes_to_run(loop_journey(laps, 0, "C"), loop_journey(laps, delay, "D"))
    == Set.of(laps.map(lap => "{lap_time(lap, 0)} to {lap_time(lap, delay)}"))
}
