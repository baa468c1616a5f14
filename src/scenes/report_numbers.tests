// How a publication names its report.
import json
import server/scenarios { Reply }
import /src/rail/samples { in_march }
import /src/main
import ./support/passengers { run_on }
import ./support/railways {
  down, down_8_minutes_late, draft_of_late_feeder, mornings_work, shuttle_2_minutes_late,
  with_junction, with_line, with_railway,
}
import ./support/requests { adding, schedule }

with main

test "numbers that no report gave are refused" {
  with_railway(railway => {
    id = draft_of_late_feeder(railway)
    for query in ["against_promises=1", "against_revision=2&against_promises=99"] {
      expect railway.publish(id, query).text_at("field") == "against_promises"
    }
  })
}

test "a publication that misnames its report is refused" {
  with_junction(railway => {
    id = railway.draft(adding([schedule("L", in_march(9, 9), 1, "")]))
    path = "/alterations/{id}"
    misspelled = railway.approver.post("{path}/publish?against_revison=1", "")
    expect misspelled.status() == 400 and misspelled.text_at("field") == "against_revison"
    expect railway.approver.post("{path}/publish", `{"against_revision": 1}`).status() == 400
    expect railway.approver.get(path).text_at("status") == "draft"
    expect run_on("L", 9).int_at("revision") == 1

    expect railway.approver.post("{path}/publish?against_revision=1", `{}`).int_at("revision") == 2
  })
}

// Returns the name with each of its characters left out, doubled or replaced in turn.
fn slips_in(name: Str) -> List<Text> {
  var slips = List<Text>()
  for at in 0..name.size {
    (start, rest) = (name[..at], name[at + 1..])
    slips.append([start + rest, name[..at + 1] + name[at..], "{start}X{rest}"])
  }

  slips
}

test "however an out-of-date report is named, nothing is published" {
  with_railway(railway => {
    path = "/alterations/{draft_of_late_feeder(railway)}"
    others: List<Text> = ["revision", "AGAINST_REVISION", "against-revision", "againstRevision"]
    names = ["against_revision", "against_promises", "against_alteration"]
    for name in names.flat_map(slips_in) + others {
      for query in ["{name}=1", "against_revision=2&{name}", "{name}=&against_promises=x"] {
        refused = railway.approver.post("{path}/publish?{query}", "")
        expect refused.status() == 400 and refused.text_at("field") == name
      }
    }

    for query in ["=1", "1", "?against_revision=1", "against_revision%3D1", "%00", "%FF=1"] {
      expect railway.approver.post("{path}/publish?{query}", "").status() == 400
    }

    // Any spelling that's let through has to be read as well.
    for query in ["against%5Frevision=1", "&against_revision=1&"] {
      expect railway.approver.post("{path}/publish?{query}", "").text_at("code")
        == "timetable_changed"
    }

    for value in ["", "=", "=1&against_revision=2", "=2;against_promises=1"] {
      expect railway.approver.post("{path}/publish?against_revision{value}", "").status() == 400
    }

    for body in [`{"against_revision":1}`, `{"x":null}`, `{}1`, "[]", "null", "1", " ", "a=1"] {
      for query in ["", "?against_revision=2"] {
        for body_type in scenarios.BodyType.all {
          sender = railway.approver.with_header("content-type", body_type.content_type)
          expect sender.call_with_bytes("POST", "{path}/publish{query}", body).status() == 400
        }
      }
    }

    expect railway.approver.get(path).text_at("status") == "draft"
    expect railway.approver.post("{path}/publish?", " \{ }\n").int_at("revision") == 3
  })
}

test "one draft's report doesn't let another through" {
  with_line(railway => {
    harmless = railway.draft(adding([schedule("S", in_march(6, 6), 1, shuttle_2_minutes_late)]))
    harmful = railway.draft(adding([schedule("D", in_march(6, 6), 1, down_8_minutes_late)]))
    expect railway.broken_by(harmless).body
      == `{"against_revision":1,"against_promises":2,"against_alteration":2,"broken":[]}`

    all_three = "against_revision=1&against_promises=2&against_alteration=2"
    for (id, query) in [
      (harmful, all_three),
      (harmless, "against_alteration=2"),
      (harmless, "against_promises=2&against_alteration=2"),
      (harmless, "against_revision=1&against_alteration="),
      (harmless, "against_revision=1&against_alteration=-2"),
      (harmless, "against_revision=1&against_alteration=3&against_alteration=2"),
    ] {
      refused = railway.publish(id, query)
      expect refused.status() == 400 and refused.text_at("field") == "against_alteration"
      expect railway.approver.get("/alterations/{id}").text_at("status") == "draft"
    }

    expect railway.publish(harmless, all_three).status() == 200
    expect railway.broken_by(harmless).int_at("against_alteration") == harmless
  })
}

// Returns a query that has every number in a report, whatever they're called.
fn numbers_in(report: Reply) -> Text {
  parsed = json.parse(report.body)
  var params = List<Text>()
  for member in parsed.root().entries() {
    if member.value.as_int() is some(number) { params.push("{member.name}={number}") }
  }

  params.join("&")
}

test "a report's numbers publish the draft that it's about, and no other" {
  with_line(railway => {
    drafts = ["", down, down_8_minutes_late].map(journey => railway.draft(adding([
      schedule("D", in_march(6, 6), 1, journey),
    ])))
    expect railway.planner.post("/alterations/{drafts[0]}/discard", "").status() == 204

    // These are a published alteration, a discarded one and two drafts. There's no fifth.
    for read_id in reverse 1..5 {
      numbers = numbers_in(railway.broken_by(read_id))
      for id in [3, 4, 1, 2, 5] {
        if id == read_id { continue }
        expect railway.publish(id, numbers).status() == 400
      }
    }

    numbers = numbers_in(railway.broken_by(4))
    expect railway.publish(4, numbers).int_at("revision") == 2
  })
}

test "a report's numbers are refused in a fixed order" {
  with_line(railway => {
    id = railway.draft(mornings_work())
    for (published, query, status, member, value) in [
      (1, "against_promises=2", 409, "code", "not_a_draft"),
      (1, "against_alteration=1", 400, "field", "against_alteration"),
      (id, "against_revision=0&against_promises=99", 409, "code", "timetable_changed"),
      (id, "against_revision=1&against_promises=99", 400, "field", "against_promises"),
    ] {
      refused = railway.publish(published, query)
      expect refused.status() == status and refused.text_at(member) == value
    }
  })
}
