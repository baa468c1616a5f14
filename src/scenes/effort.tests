// The work that a request does, in the test runner's steps, which don't vary as its time does.
import runtime
import /src/main
import /src/rail/samples { in_march }
import ./support/railways { morning, with_railway }
import ./support/requests { adding, promise_at, schedule }

with main

fn steps_taken(work: fn()) -> Int {
  before = runtime.read(:test_steps) else panic("this is a test")
  work()
  (runtime.read(:test_steps) else panic("this is a test")) - before
}

// Looking for ties takes the square of a train's schedules, so this has many of one.
test "judging newer promises takes a publication no more work than the report" {
  with_railway(railway => {
    days = List.filled_by(1000, day => schedule("T1", in_march(1 + day, 1 + day), 0, morning))
    id = railway.draft(adding(days))
    _ = railway.promise(promise_at("B", "T1", "T2", in_march(1, 1)))

    reporting = steps_taken(() => { expect railway.broken_by(id).int_at("broken.size") == 1 })
    publishing = steps_taken(() => {
      expect railway.publish(id, "against_revision=0").text_at("code") == "promises_changed"
    })

    expect publishing <= reporting + reporting / 50
  })
}
