import json
import keys { KeyChecks }
import tasks
import server/scenarios { TestClient }
import ./access { Role }
import ./office {
  admin, ask, complain, conflict, hire_team, join, queue, statuses, test_keys, with_server,
}

with scenarios
with Keys, KeyChecks = test_keys()

// Ann has request 1 and Bo request 2, and portion 1 fills both.
fn share_a_portion() -> (TestClient, TestClient) {
  (ann, bo, edition) = (join("ann", :student), join("bo", :student), office.new_long_edition())
  for student in [ann, bo] { _ = ask(student, edition, (1, 20), [:braille], 6) }
  _ = hire_team().finish_next()
  (ann, bo)
}

// Describes each complaint as in "1 dismissed: The print has that too".
fn complaints_of(reader: TestClient, query: Str = "") -> List<Text> {
  json.parse(reader.get("/complaints{query}").body).at("items").items().map(each => {
    answer = each.at("answer").opt_text().map(text => ": {text}") else ""
    "{each.at("id").int()} {each.at("status").text()}{answer}"
  })
}

test "a student has one open complaint about a portion, and it changes nothing else" {
  with_server(() => {
    (ann, _) = share_a_portion()
    reply = complain(ann, 1, 1, "Page 3 is garbled")
    expect reply.status() == 201
    expect reply.body
      == `{"id":1,"student_id":2,"request_id":1,"portion_id":1,"note":"Page 3 is garbled",`
        + `"status":"open"}`
    expect ann.get("/complaints").json_at("items") == "[{reply.body}]"

    for request_id in [1, ask(ann, 1, (5, 6), [:braille], 9).int_at("id")] {
      expect conflict(complain(ann, request_id, 1)) == "already_reported"
    }

    expect statuses(ann) == ["filled", "filled"] and queue().is_empty()
    expect office.download(ann, 1, 1).body == "pages 1-20"
  })
}

test "a student complains only where they can download, and with a note" {
  with_server(() => {
    (ann, bo) = share_a_portion()
    other = ask(ann, 1, (21, 30), [:braille], 9).int_at("id")
    unread = hire_team().convert_next()
    for (request_id, portion_id) in [(2, 1), (other, 1), (other, unread), (1, 99), (99, 1)] {
      expect complain(ann, request_id, portion_id).status() == 404
    }

    for wrong in [" ", "é".repeat(10_001)] { expect complain(ann, 1, 1, wrong).status() == 400 }
    expect complain(admin(), 1, 1).status() == 403
    expect complaints_of(admin()).is_empty()

    _ = office.cancel(bo, 2)
    expect complain(bo, 2, 1, "é".repeat(10_000)).status() == 201
  })
}

test "only I and the coordinators see my complaints, oldest first" {
  with_server(() => {
    (ann, bo) = share_a_portion()
    _ = complain(ann, 1, 1)
    expect complaints_of(bo).is_empty()
    expect complain(bo, 1, 1).status() == 404
    expect complain(bo, 2, 1).status() == 201

    expect complaints_of(ann) == ["1 open"] and complaints_of(bo) == ["2 open"]
    expect complaints_of(admin(), "?status=open") == ["1 open", "2 open"]
    expect complaints_of(admin(), "?limit=1") == ["1 open"]
    next = admin().get("/complaints?limit=1").text_at("next")
    expect complaints_of(admin(), "?after={next}") == ["2 open"]
    for role in [Role.lecturer, :converter, :proofreader] {
      expect join(role.name, role).get("/complaints").status() == 403
    }
  })
}

test "of two complaints that a student sends at once, one is saved" {
  with_server(() => {
    (ann, _) = share_a_portion()
    replies = simulate(only: [], () => tasks.map_index(2, _ => complain(ann, 1, 1).status()))
    expect replies.sorted() == [201, 409] and complaints_of(ann) == ["1 open"]
  })
}

test "a coordinator dismisses a complaint once, and its student can complain again" {
  with_server(() => {
    (ann, _) = share_a_portion()
    _ = complain(ann, 1, 1)
    others = [Role.lecturer, :converter, :proofreader].map(role => join(role.name, role))
    for caller in others + [copy ann] {
      expect caller.post("/complaints/1/dismiss", `{"note":"It's fine"}`).status() == 403
    }

    for wrong in [" ", "é".repeat(10_001)] { expect office.dismiss(1, wrong).status() == 400 }
    expect office.dismiss(99).status() == 404

    reply = office.dismiss(1)
    expect reply.status() == 200 and ann.get("/complaints").json_at("items") == "[{reply.body}]"
    expect conflict(office.dismiss(1, "Again")) == "not_open"
    expect complain(ann, 1, 1).status() == 201
    expect complaints_of(ann) == ["1 dismissed: The print has that too", "2 open"]
    expect complaints_of(ann, "?status=open") == ["2 open"]
    expect statuses(ann) == ["filled"]
  })
}

test "a recall upholds its portion's open complaints, and no others" {
  with_server(() => {
    (ann, bo) = share_a_portion()
    other = ask(ann, 1, (21, 30), [:braille], 9).int_at("id")
    _ = complain(ann, other, hire_team().finish_next())
    _ = office.dismiss(complain(ann, 1, 1).int_at("id"))
    _ = complain(ann, 1, 1)
    _ = complain(bo, 2, 1)

    _ = office.recall(1)
    office.restart()
    expect complaints_of(admin()) == [
      "1 open",
      "2 dismissed: The print has that too",
      "3 upheld: Table 2 is missing",
      "4 upheld: Table 2 is missing",
    ]

    expect conflict(office.dismiss(3, "Again")) == "not_open"
    expect complain(ann, 1, 1).status() == 404
  })
}

test "a complaint that's sent during a recall is upheld or refused, and never left open" {
  with_server(() => {
    (ann, bo) = share_a_portion()
    _ = complain(bo, 2, 1)
    replies = simulate(only: [], () => tasks.map_index(3, i => match i {
      0 => complain(ann, 1, 1).status()
      1 => office.dismiss(1).status()
      else => office.recall(1).status()
    }))

    upheld = "upheld: Table 2 is missing"
    expect replies is [201 | 404, 200 | 409, 200]
    expect complaints_of(ann) == if replies[0] == 201 { ["2 {upheld}"] } else { List<Text>() }
    expect complaints_of(bo)
      == [if replies[1] == 200 { "1 dismissed: The print has that too" } else { "1 {upheld}" }]
  })
}

test "whatever fails during a recall, all of it is saved or none" {
  set_time_limit(120s)
  with_server(() => {
    (ann, _) = share_a_portion()
    _ = complain(ann, 1, 1)
    (coordinator, note) = (admin().with_header("idempotency-key", "k"), `{"note":"Typos"}`)
    reply = simulate(() => coordinator.post("/portions/1/recall", note))
    if admin().get("/portions/1").text_at("status") == "passed" {
      expect reply.end is not :status(200)
      expect complaints_of(ann) == ["1 open"] and statuses(ann) == ["filled"] and queue().is_empty()
    } else {
      expect complaints_of(ann) == ["1 upheld: Typos"] and statuses(ann) == ["open"]
    }

    expect coordinator.post("/portions/1/recall", note).status() == 200
    expect complaints_of(ann) == ["1 upheld: Typos"] and queue() == ["braille 1-20 by 06"]
  })
}
