import ./calendars { Day }
import ./samples { in_march, march, schedule }

// Adds a cancellation at each of the priorities 1 and 0, and withdraws these.
fn replacing(withdrawn: [Schedule]) -> Proposal {
  added: List<Schedule> = [schedule(in_march(7, 31), 1, ""), schedule(in_march(2, 2), 0, "")]
  Proposal { added, withdrawn: copy withdrawn, closures: [], reopened: [] }
}

test "the first new schedule that ties is named, unless its rival is withdrawn" {
  season = schedule(in_march(1, 31), 0, "A - 08:00, B 08:30 -")
  works = schedule(in_march(6, 14, [:sat]), 1, "")
  published: List<Slot> = [Slot.of(season), Slot.of(works)]
  expect check_fits(replacing([]), published) fails Overlap {
    train: "T1",
    priority: 1,
    day: Day { number: march(13) },
  }

  expect check_fits(replacing([works]), published) fails Overlap {
    train: "T1",
    priority: 0,
    day: Day { number: march(2) },
  }

  expect check_fits(replacing([season, works]), published) succeeds
  expect check_fits(replacing([season, works]), published[..1]) fails NotPublished {}
}
