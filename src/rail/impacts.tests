import ./samples { connection_at_b, in_march, march, schedule, train }
import ./schedules { Schedule }

const inbound: Str = "A - 08:00, B 08:30 -"
const outbound: Str = "B - 08:35, C 09:00 -"

// Returns what adding these to the feeder does to a promise that has no end.
fn impacts_of(usual: [Schedule], added: [Schedule]) -> List<Impact> {
  forever = Calendar { first_day: Day { number: march(1) }, last_day: Day { number: 2_932_896 } }
  (connection, onward) = (connection_at_b(forever, 0), train([schedule(forever, 0, outbound)]))
  (old_feeder, new_feeder) = (train(usual), train(usual + added))
  Case { connection, old_feeder, old_onward: onward, new_feeder, new_onward: onward }.impacts()
}

test "weekend works break a connection on those weekends alone" {
  weekends = in_march(6, 28, [:sat, :sun])
  works = schedule(weekends, 1, "A - 08:00, B 08:31 -")
  expect impacts_of([schedule(in_march(1, 31), 0, inbound)], [works])
    == [Impact { calendar: weekends, harm: Harm { breach: :too_little_time(4), was_kept: true } }]
}

test "an alteration isn't blamed for days on which a higher priority hides it" {
  usual = [schedule(in_march(1, 31), 0, inbound), schedule(in_march(7, 7), 2, inbound)]
  impacts = impacts_of(usual, [schedule(in_march(6, 8), 1, "")])
  expect impacts.map(impact => impact.calendar) == [in_march(6, 6, [:sat]), in_march(8, 8, [:mon])]
}

test "an alteration isn't blamed for a breach that it leaves as it was" {
  expect impacts_of([schedule(in_march(1, 31), 0, "")], [schedule(in_march(6, 8), 1, "")])
    .is_empty()
}

test "a new season that misses a connection is reported, though it was never kept" {
  season = schedule(in_march(1, 31), 0, "A - 08:00, B 08:40 -")
  expect impacts_of([], [season]) == [
    Impact {
      calendar: in_march(1, 31),
      harm: Harm { breach: :too_little_time(-5), was_kept: false },
    },
  ]
}
