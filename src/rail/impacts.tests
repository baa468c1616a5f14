import ./samples { connection_at_b, in_march, march, schedule, train }
import ./schedules { Schedule }
import ./trains { Train }

const inbound: Str = "A - 08:00, B 08:30 -"
const outbound: Str = "B - 08:35, C 09:00 -"

// Returns what adding these to the feeder does to a promise that has no end.
fn impacts_of(usual: [Schedule], added: [Schedule]) -> List<Impact> {
  forever = Calendar {
    first_day: Day { number: march(1) },
    last_day: Day { number: calendars.last_date },
  }

  (connection, onward) = (connection_at_b(forever, 0), train([schedule(forever, 0, outbound)]))
  (old_feeder, new_feeder) = (train(usual), train(usual + added))
  impacts_between(connection, (old_feeder, onward), (new_feeder, onward))
}

// Each pair is a feeder and its onward train.
fn impacts_between(
  connection: Connection,
  was: (Train, Train),
  now: (Train, Train),
) -> List<Impact> {
  (old_feeder, old_onward) = (Timeline(was.0), Timeline(was.1))
  (new_feeder, new_onward) = (Timeline(now.0), Timeline(now.1))
  Case { connection, old_feeder, old_onward, new_feeder, new_onward }.impacts()
}

test "weekend works break a connection on those weekends alone" {
  weekends = in_march(6, 28, [:sat, :sun])
  works = schedule(weekends, 1, "A - 08:00, B 08:31 -")
  expect impacts_of([schedule(in_march(1, 31), 0, inbound)], [works]) == [
    Impact { calendar: weekends, harm: Harm { breach: :too_little_time(4, 5), was_kept: true } },
  ]
}

test "an alteration isn't blamed for days on which a higher priority hides it" {
  usual = [schedule(in_march(1, 31), 0, inbound), schedule(in_march(7, 7), 2, inbound)]
  impacts = impacts_of(usual, [schedule(in_march(6, 8), 1, "")])
  expect impacts.map(impact => impact.calendar) == [in_march(6, 6, [:sat]), in_march(8, 8, [:mon])]
}

test "an alteration isn't blamed for a breach that it leaves as it was" {
  expect impacts_of([schedule(in_march(1, 31), 0, "")], [schedule(in_march(6, 8), 1, "")])
    .is_empty()
}

test "a new season that misses a connection is reported, though it was never kept" {
  season = schedule(in_march(1, 31), 0, "A - 08:00, B 08:40 -")
  expect impacts_of([], [season]) == [
    Impact {
      calendar: in_march(1, 31),
      harm: Harm { breach: :too_little_time(-5, 5), was_kept: false },
    },
  ]
}

test "a missing feeder is reported only where its onward train begins to run" {
  // A train has no schedule, is cancelled, runs through B, or runs elsewhere.
  journeys: List<Text?> = [none, "", outbound, "C - 08:35, D 09:00 -"]
  (missing, was, now, offset) = (each(0..2), each(0..4), each(0..4), each(-1, 0, 1))
  onward_day = in_march(10 + offset, 10 + offset)
  (old_onward, new_onward) =
    (on_days(onward_day, journeys[was]), on_days(onward_day, journeys[now]))
  (old_feeder, new_feeder) = (train([]), on_days(in_march(10, 10), journeys[missing]))
  connection = connection_at_b(in_march(1, 31), offset)

  impacts = impacts_between(connection, (old_feeder, old_onward), (new_feeder, new_onward))
  forgotten = Impact {
    calendar: in_march(10, 10, [:wed]),
    harm: Harm { breach: :feeder_does_not_run, was_kept: false },
  }

  expect impacts == if was < 2 and now >= 2 { [forgotten] } else { [] }
}

fn on_days(calendar: Calendar, journey: Text?) -> Train {
  train([schedule(calendar, 0, journey else return train([]))])
}
