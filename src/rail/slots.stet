// Whether an alteration fits among the published schedules. That doesn't depend on their stops,
// which are most of the cost of loading them.
import ./calendars { Calendar }
import ./codes { Code }
import ./proposals { NotPublished, Proposal }
import ./schedules { Priority, Schedule }
import ./timetables { has_tie }
import ./trains { Overlap }

// A schedule's place in the timetable. It doesn't say what the train does there.
pub data Slot { id: Int, train: Code, calendar: Calendar, priority: Priority }

pub fn Slot.of(schedule: Schedule) -> Slot {
  Schedule { id, train, calendar, priority, .. } = schedule
  Slot { id, train, calendar, priority }
}

spec fn ties(a: Slot, b: Slot) -> Bool {
  a.train == b.train
    and a.priority == b.priority
    and any day: Int { a.calendar.covers(day) and b.calendar.covers(day) }
}

// Fails with an Overlap if the slot ties with one of these, which are its own train's.
fn check_ties_with_none(slot: Slot, others: [Slot]) {
  proved require every other in others { other.train == slot.train }
  claim fails == any other in others { ties(slot, other) }

  for other in others {
    if other.priority != slot.priority { continue }
    if slot.calendar.first_shared_day(other.calendar) is some(day) {
      fail Overlap { train: slot.train, priority: slot.priority, day }
    }
  }
}

// One of the slots from `first_new` on ties with an earlier one.
spec fn has_new_tie(slots: [Slot], first_new: Int) -> Bool {
  any i in first_new..slots.size {
    any j in 0..i { ties(slots[i], slots[j]) }
  }
}

fn check_no_new_tie(slots: [Slot], first_new: Size) {
  claim fails == has_new_tie(slots, first_new)

  var by_train = Map<Text, List<Slot>>()
  for at, slot in slots {
    invariant not has_new_tie(slots[..at], first_new)
    invariant every i in 0..at {
      by_train.get(slots[i].train) is some(held) and held.has(slots[i])
    }

    invariant every code, held in by_train {
      every other in held { other.train == code and slots[..at].has(other) }
    }

    edit earlier = by_train.get_or_insert(slot.train, [])
    if at >= first_new { check_ties_with_none(slot, earlier) }
    earlier.push(slot)
  }
}

// Fails as `Proposal.applied_to` would. Published schedules never tie with each other, so only the
// new ones are tried.
pub fn check_fits(proposal: Proposal, take published: List<Slot>) {
  spec left = (old published).filter(slot => not proposal.withdrawn.any(gone => gone.id == slot.id))
  claim fails
    == ((any gone in proposal.withdrawn { not (old published).any(slot => slot.id == gone.id) })
      or has_new_tie(left + proposal.added.map(Slot.of), left.size))

  withdrawn = Set.of(proposal.withdrawn.map(schedule => schedule.id))
  if not Set.of(published.map(slot => slot.id)).has_all(withdrawn) { fail NotPublished {} }
  var kept = published
  kept.retain(slot => not withdrawn.has(slot.id))
  first_new = kept.size
  check_no_new_tie(kept + proposal.added.map(Slot.of), first_new)
}

// So an alteration that passes can be applied, and one that's refused can't.
pub proof fn same_as_applying(proposal: Proposal, published: [Schedule]) {
  require not has_tie(published)
  claim (check_fits(proposal, published.map(Slot.of)) succeeds)
    == (proposal.applied_to(published) succeeds)
}
