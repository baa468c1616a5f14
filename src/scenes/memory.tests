// The memory that loaded schedules take. slow/memory.py measures whole requests, on the built
// program.
import runtime
import tasks
import server/db { Db }
import server/test_db
import /src/access
import /src/main
import /src/rail/samples { in_march }
import /src/stored
import ./support/railways { with_railway }
import ./support/requests { adding, schedule }

with main

type StopCount = Int where 2 <= it <= 200

// Returns the bytes that are freed by dropping the value.
fn memory_held<T>(take value: T) -> Int {
  before = runtime.read(:memory_left) else panic("the caller has a limit")
  _ = take value
  (runtime.read(:memory_left) else panic("the caller has a limit")) - before
}

test "loaded schedules take no more memory than what's in them" (stop_count: StopCount) {
  with_railway(railway => {
    journey = "A - 08:00, {"B 08:00 08:00, ".repeat(stop_count - 2)}C 08:00 -"

    // This many fill their own list, so any room that's wasted is in the schedules.
    trains = List.filled_by(16, n => schedule("T{n}", in_march(1, 31), 0, journey))
    _ = railway.alter(adding(trains))

    (held, needed) = tasks.isolated(limits: tasks.Limits { memory: 1 << 30 }, () => {
      with db.Pool = db.new_pool(), Db = test_db.of_scene() {
        loaded = db.read_committed(tx => stored.schedules(edit tx, access.published_schedules(1)))

        // A written `copy` has no spare room, at any depth.
        needed = memory_held(copy loaded)
        (memory_held(loaded), needed)
      }
    })

    expect 0 < held <= needed
  })
}
