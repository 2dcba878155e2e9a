// A coordinator recalls a portion that has passed.
import json
import keys { KeyChecks }
import server/scenarios { TestClient, move_clock }
import ./access { Role }
import ./office {
  admin, ask, hire_team, join, new_long_edition, queue, recall, statuses, test_keys, with_server,
}

with scenarios
with Keys, KeyChecks = test_keys()

fn pages_left(student: TestClient, request_id: Int) -> List<Int> {
  shown = json.parse(student.get("/requests/{request_id}").body)
  shown.at("chapters").items().list().flat_map(part => part.at("pages_left").decode<List<Int>>())
}

test "a recall reopens just the filled requests that now lack a page" {
  with_server(() => {
    (zed, team, edition) = (join("zed", :student), hire_team(), new_long_edition())
    earlier = [ask(zed, edition, (1, 20), [:braille], 2), ask(zed, edition, (1, 10), [:text], 3)]
    (portion, _) = (team.finish_next(), team.finish_next())
    for request in earlier { _ = office.cancel(zed, request.int_at("id")) }

    (ann, cy) = (join("ann", :student), join("cy", :student))
    anns = ask(ann, edition, (1, 20), [:text, :braille], 6).int_at("id")
    _ = ask(cy, edition, (1, 10), [:text, :braille], 6)
    expect statuses(ann) == ["filled"] and statuses(cy) == ["filled"]

    reply = recall(portion)
    expect reply.status() == 200 and reply.text_at("status") == "recalled"
    expect reply.text_at("note") == "Table 2 is missing"
    expect admin().get("/portions?status=recalled").json_at("items") == "[{reply.body}]"
    expect statuses(ann) == ["open"] and statuses(cy) == ["filled"]
    expect statuses(zed) == ["canceled", "canceled"]
    expect pages_left(ann, anns) == List.filled_by(10, at => 11 + at)
    expect queue() == ["text 11-20 by 06"]
  })
}

test "an open request keeps its class through a recall, even if that's over" {
  with_server(() => {
    ann = join("ann", :student)
    id = ask(ann, new_long_edition(), (1, 120), [:text], 2).int_at("id")
    portion = hire_team().finish_next()
    move_clock(48h)
    _ = recall(portion)
    expect statuses(ann) == ["open"] and pages_left(ann, id).size == 120
    expect queue() == ["text 1-100 by 02", "text 101-120 by 02"]
  })
}

test "recalled pages don't count toward the pace" {
  with_server(() => {
    (team, edition) = (hire_team(), new_long_edition())
    team.set_pace(edition, (101, 200), :text)
    _ = ask(join("ann", :student), edition, (1, 20), [:text], 1)
    portion = team.finish_next()
    expect admin().get("/reports/readings").int_at("pace.0.pages_passed") == 120

    _ = recall(portion)
    expect admin().get("/reports/readings").int_at("pace.0.pages_passed") == 100
    expect office.verdict_on("ann") == "late in 0.2 days"
    report = admin().get("/reports/students")
    expect report.int_at("students.0.remaining_pages") == 20
    expect report.int_at("students.0.late_requests") == 1
  })
}

test "only the staff can download a recalled portion, and its pages' jobs list it" {
  with_server(() => {
    (ann, team) = (join("ann", :student), hire_team())
    id = ask(ann, new_long_edition(), (1, 20), [:braille], 6).int_at("id")
    portion = team.finish_next()
    _ = recall(portion)
    for reader in [ann, admin()] {
      expect reader.get("/requests/{id}/portions/{portion}/file").status() == 404
    }

    expect ann.get("/portions/{portion}/file").status() == 403
    for worker in [team.converter, team.proofreader, admin()] {
      expect worker.get("/portions/{portion}/file").body == "pages 1-20"
    }

    expect office.take_next(team.converter).json_at("rejected_portions") == "[{portion}]"
  })
}

fn expect_not_passed(portion_id: Int) {
  refusal = recall(portion_id)
  expect refusal.status() == 409 and refusal.text_at("code") == "not_passed"
}

test "only a coordinator recalls, with a note, and only a portion that has passed" {
  with_server(() => {
    (ann, team) = (join("ann", :student), hire_team())
    _ = ask(ann, new_long_edition(), (1, 20), [:braille], 6)
    rejected = team.convert_next()
    expect_not_passed(rejected)
    _ = team.take_portion()
    expect_not_passed(rejected)
    _ = team.proofreader.post("/portions/{rejected}/reject", `{"note":"Typos"}`)
    expect_not_passed(rejected)
    expect recall(99).status() == 404

    portion = team.finish_next()
    for role in [Role.student, :lecturer, :converter, :proofreader] {
      expect join(role.name, role).post("/portions/{portion}/recall", `{"note":"Typos"}`).status()
        == 403
    }

    for wrong in [" ", "é".repeat(10_001)] { expect recall(portion, wrong).status() == 400 }
    expect statuses(ann) == ["filled"]
    expect recall(portion, "é".repeat(10_000)).status() == 200
    expect_not_passed(portion)
    expect team.proofreader.post("/portions/{portion}/pass", "").text_at("code") == "not_held"
  })
}
