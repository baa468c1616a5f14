// What the database itself refuses, whichever program asks.
import error
import sql
import tasks
import server/db { Db }
import server/scenarios { anonymous }
import server/test_db
import /src/rail/calendars { Calendar }
import /src/rail/samples { in_march }
import /src/main
import ./support/direct_sql { idle_statement, publish_directly, rule_against }
import ./support/passengers { run_on }
import ./support/railways { for_all_time, morning, with_railway }
import ./support/requests { Alteration, adding, closure, schedule, withdrawing }

with main

test "the database itself refuses to rewrite history" {
  with_railway(railway => {
    _ = railway.alter(adding([schedule("T1", in_march(1, 31), 0, morning)]))
    _ = railway.alter(withdrawing([1]))
    night_work = closure("A B", in_march(6, 6), "01:00 02:00")
    _ = railway.alter(Alteration { closures: [night_work, night_work] })
    _ = railway.alter(Alteration { reopens: [1] })

    with db.Pool = db.new_pool(), Db = test_db.of_scene() {
      rewrites: List<Sql> = [
        "update alteration set revision = 7 where id = 1",
        "update schedule set priority = 1",
        "update stop set departure = '07:00'",
        "update withdrawal set alteration_id = 1",
        "update closure set until_time = '03:00'",
        "update reopening set alteration_id = 1",
        "delete from reopening",
        "delete from closure where id = 2",
        "delete from stop",
        "delete from withdrawal",
      ]
      for rewrite in rewrites {
        expect db.execute(db.unchecked(rewrite)) fails error.Error { status: 500, .. }
      }

      expect db.execute(db.unchecked("update station set name = 'Elsewhere'")) == 4
    }

    expect run_on("T1", 6, "?revision=1").text_at("stops.0.departure") == "08:00"
    expect run_on("T1", 6, "?revision=2").text_at("status") == "not_scheduled"
  })
}

test "the database itself refuses to add to an alteration that's published or discarded" {
  (ending, is_open) = each(("publish", false), ("discard", false), ("", true))
  with_railway(railway => {
    _ = railway.alter(Alteration {
      schedules: [schedule("T1", in_march(1, 31), 0, morning)],
      closures: [closure("A B", in_march(6, 6), "01:00 02:00")],
    })

    id = railway.draft(adding([schedule("T2", in_march(1, 31), 0, morning)]))
    if not is_open { _ = railway.approver.post("/alterations/{id}/{ending}", "") }

    additions: List<(Sql, Text)> = [
      (
        "insert into schedule values (9, 2, 'T3', '2027-03-01', '2027-03-31', array['mon'], 0)",
        "schedule_joins_a_draft",
      ),
      ("insert into stop values (2, 2, 'C', '09:00', null)", "stop_joins_a_draft"),
      ("insert into withdrawal values (2, 1)", "withdrawal_joins_a_draft"),
      (
        """
          insert into closure
          values (9, 2, array['A', 'B'], '01:00', '02:00', '2027-03-01', '2027-03-31', array['mon'])
          """,
        "closure_joins_a_draft",
      ),
      ("insert into reopening values (2, 1)", "reopening_joins_a_draft"),
    ]
    for (addition, rule) in additions {
      expect rule_against([addition]) == if is_open { none } else { rule }
    }
  })
}

test "the database itself keeps publications in order" {
  with_railway(railway => {
    _ = railway.alter(adding([schedule("T1", in_march(1, 31), 0, morning)]))
    id = railway.draft(adding([schedule("T2", in_march(1, 31), 0, morning)]))

    for (revision, hours_from_now) in [(0, 0), (3, 0), (2, -1)] {
      expect rule_against([publish_directly(id, revision, hours_from_now)])
        == "publication_follows_the_last"
    }

    expect rule_against([
      "insert into alteration values (9, 'Forged', 'published', 2, 0, 3, now())",
    ]) == "alteration_begins_as_draft"
    expect rule_against([publish_directly(id, 2)]) is none
    expect run_on("T2", 6).text_at("status") == "runs"
  })
}

// Saves a draft that cancels T1 on these calendars, without the route's check for overlaps.
fn draft_directly(id: Int, calendars: [Calendar]) -> List<Sql> {
  var statements: List<Sql> = ["insert into alteration values ({id}, 'Unchecked', 'draft', 2)"]
  for calendar in calendars {
    statements.push("""
      insert into schedule (alteration_id, train, first_day, last_day, weekdays, priority)
      values ({id}, 'T1', {calendar.first_day}, {calendar.last_day}, {calendar.weekdays}::text[], 0)
      """)
  }

  statements
}

test "the database itself refuses to publish a tie, and nothing else" {
  cases: List<(List<Calendar>, Bool)> = [
    ([in_march(15, 31)], true),
    ([in_march(1, 8)], true),
    ([in_march(13, 13, [:sat])], true),
    ([for_all_time()], true),
    ([in_march(20, 31), in_march(31, 31)], true),
    ([in_march(16, 31)], false),
    ([in_march(1, 7)], false),
    ([in_march(1, 31, [:sun, :sun])], false),
    ([in_march(14, 31, [:sat])], false),
  ]

  (added, ties) = cases[each(0..cases.size)]
  with_railway(railway => {
    _ = railway.alter(adding([schedule("T1", in_march(8, 15, [:mon, :sat]), 0, morning)]))
    expect rule_against(draft_directly(2, added)) is none
    expect rule_against([publish_directly(2, 2)])
      == if ties { "publication_makes_no_tie" } else { none }
    expect anonymous().get("/stations/A/departures/2027-03-15").status() == 200
  })
}

test "a withdrawal averts a tie in the database only once it's published" {
  with_railway(railway => {
    _ = railway.alter(adding([schedule("T1", in_march(1, 31), 0, morning)]))
    withdrawal = railway.draft(withdrawing([1]))
    expect rule_against(draft_directly(3, [in_march(6, 6)])) is none

    // Revision 2 would have the tie for ever, even if revision 3 mended it at the same moment.
    expect rule_against([publish_directly(3, 2)]) == "publication_makes_no_tie"
    expect rule_against([publish_directly(3, 2), publish_directly(withdrawal, 3)])
      == "publication_makes_no_tie"
    expect rule_against([publish_directly(withdrawal, 2), publish_directly(3, 3)]) is none
  })
}

test "a row that's added while its draft is being published can't slip into history" {
  additions: List<Sql> = [
    "insert into schedule values (9, 1, 'T1', '2027-03-01', '2027-03-31', array['sat'], 1)",
    "insert into stop values (1, 2, 'C', '09:00', null)",
  ]

  at = each(0..additions.size)
  with_railway(railway => {
    id = railway.draft(adding([schedule("T1", in_march(1, 31), 0, morning)]))
    seen = tasks.map_index(2, task => {
      if task == 0 {
        // The other statements keep its transaction open for longer than publishing takes.
        dawdling = List.filled_by(200, _ => idle_statement)
        return rule_against([copy additions[at]] + dawdling) else "saved"
      }

      expect railway.publish(id).status() == 200
      run_on("T1", 6).body
    })

    // The publication waits for the row, so the revision has it from the first.
    expect seen[0] == "saved"
    expect run_on("T1", 6).int_at("revision") == 1 and run_on("T1", 6).body == seen[1]
  })
}
