// A coordinator recalls a portion that has passed.
import json
import keys { KeyChecks }
import sql
import server/scenarios { TestClient, move_clock }
import server/test_db
import ./access { Role }
import ./database
import ./main
import ./office {
  admin, ask, ask_for_reading, conflict, hire_team, join, new_long_edition, pages_left, queue,
  recall, statuses, test_keys, with_server,
}

with scenarios
with Keys, KeyChecks = test_keys()

// The ids in a request's `portions`, and those in its `recalled_portions`.
fn listed(reader: TestClient, request_id: Int) -> (List<Int>, List<Int>) {
  shown = json.parse(reader.get("/requests/{request_id}").body)
  (
    shown.at("portions").items().map(portion => portion.at("id").int()),
    shown.at("recalled_portions").items().map(portion => portion.at("id").int()),
  )
}

test "a recalled portion's pages are made again, and its students are told not to trust it" {
  with_server(() => {
    (ann, bo, team) = (join("ann", :student), join("bo", :student), hire_team())
    edition = new_long_edition()
    anns = ask(ann, edition, (1, 20), [:braille], 6).int_at("id")
    portion = team.finish_next()
    requests = [(ann, anns), (bo, ask(bo, edition, (11, 30), [:braille], 4).int_at("id"))]
    expect listed(ann, anns) == ([portion], [])
    _ = recall(portion)

    for is_restarted in [false, true] {
      if is_restarted { office.restart() }

      for (student, id) in requests {
        expect statuses(student) == ["open"] and pages_left(student, id).size == 20
        expect listed(student, id) == ([], [portion])
        expect student.get("/requests/{id}").json_at("recalled_portions.0")
          == `{"id":1,"format":"braille","first_page":1,"last_page":20,"file_name":"part.brf",`
            + `"note":"Table 2 is missing"}`
        expect office.download(student, id, portion).status() == 404
      }

      expect office.download_as_staff(team.converter, portion).status() == 200
      expect queue() == ["braille 11-30 by 04", "braille 1-10 by 06"]
    }

    for range in [(11, 30), (1, 10)] {
      job = office.take_next(team.converter)
      expect job.json_at("rejected_portions") == "[{portion}]"
      _ = office.deliver(team.converter, job.int_at("id"), range)
      _ = team.pass_next()
    }

    expect listed(ann, anns) == ([3, 2], [portion])
    for (student, id) in requests {
      expect statuses(student) == ["filled"]
      expect office.download(student, id, portion).status() == 404
    }
  })
}

test "a later request lists a recalled portion only if it would have listed the passed one" {
  with_server(() => {
    (ann, edition) = (join("ann", :student), new_long_edition())
    _ = ask(ann, edition, (1, 20), [:braille], 6)
    portion = hire_team().finish_next()
    _ = recall(portion)

    bo = join("bo", :student)
    expect listed(bo, ask(bo, edition, (20, 21), [:braille], 9).int_at("id")) == ([], [portion])
    for other in [
      ask(bo, edition, (21, 22), [:braille], 9),
      ask(bo, edition, (1, 20), [:text], 9),
      ask(bo, new_long_edition("2nd"), (1, 20), [:braille], 9),
    ] {
      expect listed(bo, other.int_at("id")) == ([], [])
    }
  })
}

test "a recall reopens just the filled requests that now lack a page" {
  with_server(() => {
    (zed, team, edition) = (join("zed", :student), hire_team(), new_long_edition())
    earlier = [ask(zed, edition, (1, 20), [:braille], 2), ask(zed, edition, (1, 10), [:text], 3)]
    (portion, _) = (team.finish_next(), team.finish_next())
    for request in earlier { _ = office.cancel(zed, request.int_at("id")) }

    (ann, cy) = (join("ann", :student), join("cy", :student))
    anns = ask(ann, edition, (1, 20), [:text, :braille], 6).int_at("id")
    _ = ask(cy, edition, (1, 10), [:text, :braille], 6)
    expect statuses(ann) == ["filled"] and statuses(cy) == ["filled"]

    reply = recall(portion)
    expect reply.status() == 200 and reply.text_at("status") == "recalled"
    expect reply.text_at("note") == "Table 2 is missing"
    expect admin().get("/portions?status=recalled").json_at("items") == "[{reply.body}]"
    expect statuses(ann) == ["open"] and statuses(cy) == ["filled"]
    expect statuses(zed) == ["canceled", "canceled"]
    expect pages_left(ann, anns) == List.filled_by(10, at => 11 + at)
    expect queue() == ["text 11-20 by 06"]
  })
}

test "an open request keeps its class through a recall, even if that's over" {
  with_server(() => {
    ann = join("ann", :student)
    id = ask(ann, new_long_edition(), (1, 120), [:text], 2).int_at("id")
    portion = hire_team().finish_next()
    move_clock(48h)
    _ = recall(portion)
    expect statuses(ann) == ["open"] and pages_left(ann, id).size == 120
    expect queue() == ["text 1-100 by 02", "text 101-120 by 02"]
  })
}

test "recalled pages don't count toward the pace" {
  with_server(() => {
    (team, edition) = (hire_team(), new_long_edition())
    team.set_pace(edition, (101, 200), :text)
    _ = ask(join("ann", :student), edition, (1, 20), [:text], 1)
    portion = team.finish_next()
    expect admin().get("/reports/readings").int_at("pace.0.pages_passed") == 120

    _ = recall(portion)
    expect admin().get("/reports/readings").int_at("pace.0.pages_passed") == 100
    expect office.verdict_on("ann") == "late in 0.2 days"
    report = admin().get("/reports/students")
    expect report.int_at("students.0.remaining_pages") == 20
    expect report.int_at("students.0.late_requests") == 1
  })
}

test "only the staff can download a recalled portion, and its pages' jobs list it" {
  with_server(() => {
    (ann, team) = (join("ann", :student), hire_team())
    id = ask(ann, new_long_edition(), (1, 20), [:braille], 6).int_at("id")
    portion = team.finish_next()
    _ = recall(portion)
    for reader in [ann, admin()] { expect office.download(reader, id, portion).status() == 404 }

    expect office.download_as_staff(ann, portion).status() == 403
    for worker in [team.converter, team.proofreader, admin()] {
      expect office.download_as_staff(worker, portion).body == "pages 1-20"
    }

    expect office.take_next(team.converter).json_at("rejected_portions") == "[{portion}]"
  })
}

test "only a coordinator recalls, with a note, and only a portion that has passed" {
  with_server(() => {
    (ann, team) = (join("ann", :student), hire_team())
    _ = ask(ann, new_long_edition(), (1, 20), [:braille], 6)
    rejected = team.convert_next()
    expect conflict(recall(rejected)) == "not_passed"
    _ = team.take_portion()
    expect conflict(recall(rejected)) == "not_passed"
    _ = office.reject(team.proofreader, rejected)
    expect conflict(recall(rejected)) == "not_passed"
    expect recall(99).status() == 404

    portion = team.finish_next()
    for role in [Role.student, :lecturer, :converter, :proofreader] {
      expect join(role.name, role).post("/portions/{portion}/recall", `{"note":"Typos"}`).status()
        == 403
    }

    for wrong in [" ", "é".repeat(10_001)] { expect recall(portion, wrong).status() == 400 }
    expect statuses(ann) == ["filled"]
    expect recall(portion, "é".repeat(10_000)).status() == 200
    expect conflict(recall(portion)) == "not_passed"
    expect conflict(office.pass(team.proofreader, portion)) == "not_held"
  })
}

test "last term's readers don't jump the queue, but follow their reading to a new class" {
  with_server(() => {
    (ann, bo, cy) = (join("ann", :student), join("bo", :student), join("cy", :student))
    (class, edition) = (office.new_class(), new_long_edition())
    readings = [2, 11].map(day => class.assign(edition, (1, 20), day).int_at("id"))
    _ = ask_for_reading(ann, readings[0], [:braille])
    _ = ask_for_reading(bo, readings[1], [:braille])
    cys = ask(cy, edition, (1, 20), [:braille], 6).int_at("id")
    portion = hire_team().finish_next()
    _ = office.drop_reading(class.lecturer, readings[1])
    _ = office.cancel(cy, cys)
    move_clock(48h)
    expect statuses(admin()) == ["filled", "canceled", "filled"]

    _ = recall(portion)
    expect statuses(ann) == ["withdrawn"] and statuses(bo) == ["withdrawn"]
    expect statuses(cy) == ["canceled"] and queue().is_empty()
    for at, student in [ann, bo, cy] { expect listed(student, at + 1) == ([], [portion]) }
    expect admin().get("/reports/readings").json_at("readings") == "[]"
    expect admin().get("/reports/students").json_at("students") == "[]"

    _ = class.reassign(readings[0], edition, (1, 20), 10)
    expect statuses(ann) == ["open"] and queue() == ["braille 1-20 by 10"]
  })
}

test "a withdrawn request stays so through another recall, and its student can ask again" {
  with_server(() => {
    (ann, team, edition) = (join("ann", :student), hire_team(), new_long_edition())
    _ = ask(ann, edition, (1, 20), [:braille], 2)
    first = team.finish_next()
    move_clock(48h)
    _ = recall(first)
    _ = ask(ann, edition, (1, 20), [:braille], 9)
    second = team.finish_next()
    expect statuses(ann) == ["withdrawn", "filled"]

    _ = recall(second)
    expect statuses(ann) == ["withdrawn", "open"] and queue() == ["braille 1-20 by 09"]
  })
}

test "a withdrawn request that's canceled leaves its reading, which can be requested again" {
  with_server(() => {
    (ann, class) = (join("ann", :student), office.new_class())
    edition = office.add_edition("1st", 30, [1])
    reading = class.assign(edition, (1, 5), 6).int_at("id")
    id = ask_for_reading(ann, reading, [:text]).int_at("id")
    portion = hire_team().finish_next()
    expect statuses(ann) == ["filled"]
    move_clock(office.noon(7) - office.now())
    _ = recall(portion)
    expect statuses(ann) == ["withdrawn"]

    canceled = office.cancel(ann, id)
    expect canceled.status() == 200 and canceled.text_at("status") == "canceled"
    moved = class.reassign(reading, edition, (1, 5), 14)
    expect moved.status() == 200 and queue().is_empty()
    expect statuses(ann) == ["canceled"]
    expect ann.get("/requests/{id}").text_at("class_at") == office.march(6)

    again = ask_for_reading(ann, reading, [:text])
    expect again.status() == 201 and again.text_at("status") == "open"
    expect queue() == ["text 1-5 by 14"]
  })
}

// One portion fills two requests. The first one's class is over.
const passed_before_the_upgrade: Sql = """
  insert into account (name, role)
    values ('con', 'converter'), ('pat', 'proofreader'), ('ann', 'student');
  insert into edition values (1, 'Optics', 'Newton', '1st', 30, array[1]);
  insert into job values (1, 2, 1, 'text', 1, 1, 1, now());
  insert into portion values (1, 1, 1, 'text', 1, 1, 'a', 'passed', now(), 3, now());
  insert into page values (1, 'text', 1, 1, 'passed', null, null, 1);
  insert into request values
    (1, 4, 1, 1, 1, array['text'], now(), 'open'),
    (2, 4, 1, 1, 1, array['text'], now() + interval '4 days', 'open');
  update request set status = 'filled'
  """

test "a portion that passed before there were recalls can be recalled" {
  old_steps = database.Migrations.steps[..24]  // as far as add_portion_taken_at
  test_db.run(main.main, old_steps, inserts: [passed_before_the_upgrade], () => {
    expect recall(1).status() == 200
    expect statuses(admin()) == ["withdrawn", "open"] and queue() == ["text 1-1 by 05"]
  })
}
