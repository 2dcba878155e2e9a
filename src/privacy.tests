// A request or a complaint shows that its student has a disability, and a count, an order or a
// refusal could give that away. So each scene is played in two worlds that differ only in one of
// those, and everyone else has to be sent the same bytes in both. After the scene they also try
// every route.
import keys { KeyChecks }
import server/scenarios { Reply, TestClient, anonymous }
import server/two_worlds
import ./office {
  Team, ask, ask_for_reading, assignment, change_formats, hire_team, join, new_class, new_edition,
  test_keys, with_server,
}

with scenarios
with Keys, KeyChecks = test_keys()

type Fate = queued | converting | filled | canceled

// Ann's request for a reading, and all that the staff then do for it.
fn request_until(fate: Fate, ann: TestClient, reading_id: Int, team: Team) -> Reply {
  request = ask_for_reading(ann, reading_id, [:braille])
  match fate {
    :queued => {}
    :converting => _ = office.take_next(team.converter)
    :filled => _ = team.finish_next()
    :canceled => _ = office.cancel(ann, request.int_at("id"))
  }

  request
}

test "a lecturer can't tell whether anyone has requested their reading" {
  set_time_limit(5m)
  fate = each(Fate.all)
  two_worlds.run(with_server, worlds => {
    (class, ann, team) = (new_class(), join("ann", :student), hire_team())
    (first, second) = (new_edition("1st"), new_edition("2nd"))
    (kept, dropped) = (class.assign(first, (1, 5), 9), class.assign(first, (11, 15), 8))
    (kept_id, dropped_id) = (kept.int_at("id"), dropped.int_at("id"))
    request = worlds.secretly(owner: ann, outsiders: [class.lecturer, anonymous()], () => {
      _ = request_until(fate, ann, dropped_id, team)
      request_until(fate, ann, kept_id, team)
    })

    // Changes that leave the request as it is, reopen it and move it, and some that are refused.
    changes = [
      (assignment(first, (1, 5), 9), 200),
      (assignment(first, (1, 12), 3), 200),
      (assignment(second, (1, 5), 3), 200),
      (assignment(first, (1, 31), 3), 400),
      (assignment(first, (1, 5), 0), 400),
      (assignment(99, (1, 5), 3), 404),
      (assignment(first, (1, 5), 9), 200),
    ]

    for (body, status) in changes {
      expect office.change_reading(class.lecturer, kept_id, body).status() == status
    }

    for status in [204, 404] {
      expect office.drop_reading(class.lecturer, dropped_id).status() == status
    }

    expect class.assign(first, (1, 5), 9).status() == 201
    for id in [request.int_at("id"), 99] {
      expect class.lecturer.get("/requests/{id}").status() == 403
      expect change_formats(class.lecturer, id, [:text]).status() == 403
    }
  })
}

test "converters and proofreaders can't tell which student asked" {
  set_time_limit(5m)
  two_worlds.run(with_server, worlds => {
    (ann, bo, team) = (join("ann", :student), join("bo", :student), hire_team())
    (first, second) = (new_edition("1st"), new_edition("2nd"))
    reading = new_class().assign(first, (8, 22), 5).int_at("id")

    // Bo has asked in both worlds. So the staff also can't tell one student from two.
    _ = ask(bo, first, (9, 12), [:audio, :braille], 5)
    _ = ask(bo, second, (1, 3), [:text], 5)
    request = worlds.secretly_either(
      owner: ann,
      outsiders: [team.converter, team.proofreader],
      () => order_for_a_term(ann, reading, first),
      () => order_for_a_term(bo, reading, first),
    )

    for worker in [team.converter, team.proofreader] {
      expect change_formats(worker, request.int_at("id"), [:text]).status() == 403
    }

    // This leaves work at every stage for the other routes to show.
    _ = team.finish_next()
    _ = team.convert_next()
    _ = team.reject_next()
    for _ in 0..2 { _ = team.convert_next() }
    _ = team.take_portion()
    _ = office.take_next(team.converter)
  })
}

fn order_for_a_term(student: TestClient, reading_id: Int, edition_id: Int) -> Reply {
  _ = ask(student, edition_id, (1, 9), [:text, :audio], 5)
  _ = office.cancel(student, ask(student, edition_id, (5, 25), [:text], 2).int_at("id"))
  ask_for_reading(student, reading_id, [:braille])
}

// Ids count everyone's requests, so the other world has one too (see NOTES.md).
test "a student can't tell what a classmate has requested" {
  set_time_limit(5m)
  two_worlds.run(with_server, worlds => {
    (ann, bo, edition) = (join("ann", :student), join("bo", :student), new_edition())
    reading = new_class().assign(edition, (1, 5), 9).int_at("id")
    request = worlds.secretly_either(
      owner: ann,
      outsiders: [bo],
      () => ask_for_reading(ann, reading, [:braille]),
      () => ask(ann, edition, (21, 30), [:audio], 2),
    )

    own = ask_for_reading(bo, reading, [:text, :braille])
    expect bo.get("/requests/{own.int_at("id")}").status() == 200
    expect bo.get("/requests/{request.int_at("id")}").status() == 404
    expect change_formats(bo, own.int_at("id"), [:audio, :braille]).status() == 200
    expect change_formats(bo, request.int_at("id"), [:text]).status() == 404
    expect office.cancel(bo, request.int_at("id")).status() == 404
    worlds.also_get(["/requests?student_id={request.int_at("student_id")}"])
  })
}

// A classmate's complaint would show by its id that there had been another, so Bo makes his first.
test "a classmate and the staff can't tell that I've complained" {
  set_time_limit(5m)
  two_worlds.run(with_server, worlds => {
    (ann, bo, team, class) = (join("ann", :student), join("bo", :student), hire_team(), new_class())
    reading = class.assign(new_edition(), (1, 5), 9).int_at("id")
    requests = [ann, bo].map(each => ask_for_reading(each, reading, [:braille]).int_at("id"))
    portion = team.finish_next()
    _ = office.complain(bo, requests[1], portion)
    _ = worlds.secretly(
      owner: ann,
      outsiders: [bo, class.lecturer, team.converter, team.proofreader],
      () => office.complain(ann, requests[0], portion),
    )

    expect office.complain(bo, requests[0], portion).status() == 404
    expect change_formats(bo, requests[0], [:text]).status() == 404
    for worker in [class.lecturer, team.converter, team.proofreader] {
      expect change_formats(worker, requests[0], [:text]).status() == 403
    }

    // This leaves work in the staff's hands, for their routes to act on.
    for page in 6..=8 { _ = ask(bo, 1, (page, page), [:braille], page) }
    _ = team.convert_next()
    _ = office.release_portion(team.proofreader, team.take_portion().int_at("id"))
    _ = team.reject_next()
    _ = team.convert_next()
    _ = team.take_portion()
    _ = office.take_next(team.converter)
  })
}
