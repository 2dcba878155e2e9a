// A student changes the formats of a request that they already have.
import keys { KeyChecks }
import tasks
import server/scenarios { TestClient, move_clock }
import ./access { Role }
import ./office {
  admin, ask, ask_for_reading, change_formats, conflict, hire_team, join, new_class,
  new_long_edition, pages_left, queue, statuses, test_keys, with_server,
}

with scenarios
with Keys, KeyChecks = test_keys()

fn can_download(student: TestClient, request_id: Int, portion_id: Int) -> Bool {
  status = office.download(student, request_id, portion_id).status()
  expect status is 200 | 404
  status == 200
}

test "my pages move to my new format, and a classmate keeps theirs" {
  with_server(() => {
    (ann, edition) = (join("ann", :student), new_long_edition())
    asked = ask(ann, edition, (1, 20), [:braille], 6)
    _ = ask(join("bo", :student), edition, (1, 10), [:braille], 10)
    expect queue() == ["braille 1-20 by 06"]

    changed = asked.body.replace("braille", "text")
    for _ in 0..2 {
      reply = change_formats(ann, asked.int_at("id"), [:text])
      expect reply.status() == 200 and reply.body == changed and reply.text_at("status") == "open"
      expect queue() == ["text 1-20 by 06", "braille 1-10 by 10"]

      office.restart()
      expect ann.get("/requests").json_at("items") == "[{changed}]"
      expect queue() == ["text 1-20 by 06", "braille 1-10 by 10"]
    }
  })
}

test "a request whose pages have passed in a new format is filled at once" {
  with_server(() => {
    (ann, zed, edition) = (join("ann", :student), join("zed", :student), new_long_edition())
    zeds = ask(zed, edition, (1, 20), [:text], 2).int_at("id")
    portion = hire_team().finish_next()
    _ = office.cancel(zed, zeds)
    id = ask(ann, edition, (1, 20), [:braille], 6).int_at("id")
    expect statuses(ann) == ["open"]

    reply = change_formats(ann, id, [:braille, :text])
    expect reply.json_at("formats") == `["text","braille"]` and reply.text_at("status") == "filled"
    expect can_download(ann, id, portion) and queue().is_empty()
  })
}

test "begun work that I no longer accept stays with its converter, and loses my class" {
  with_server(() => {
    (ann, team, edition) = (join("ann", :student), hire_team(), new_long_edition())
    team.set_pace(edition, (101, 200), :text)
    team.set_pace(edition, (201, 202), :braille)
    _ = ask(join("bo", :student), edition, (1, 40), [:braille], 61)
    job = office.take_next(team.converter).int_at("id")
    id = ask(ann, edition, (1, 40), [:text, :braille], 4).int_at("id")
    expect office.verdict_on("ann") == "late in 20.0 days" and queue().is_empty()

    _ = change_formats(ann, id, [:text])
    expect queue() == ["text 1-40 by 04"]
    expect office.verdict_on("ann") == "on time in 0.4 days"
    held = team.converter.get("/jobs/{job}")
    expect held.int_at("pages_left.size") == 40 and held.text_at("needed_by") == office.march(61)
  })
}

test "a request can be changed after its class, and still follows its reading" {
  with_server(() => {
    (ann, class, edition) = (join("ann", :student), new_class(), new_long_edition())
    reading = class.assign(edition, (1, 20), 2).int_at("id")
    id = ask_for_reading(ann, reading, [:braille]).int_at("id")
    move_clock(48h)
    reply = change_formats(ann, id, [:audio])
    expect reply.status() == 200 and reply.int_at("reading_id") == reading
    expect queue() == ["audio 1-20 by 02"]

    _ = class.reassign(reading, edition, (1, 30), 10)
    expect pages_left(ann, id).size == 30 and queue() == ["audio 1-30 by 10"]
  })
}

test "I lose the portions of a format that I give up, but keep my complaints" {
  with_server(() => {
    ann = join("ann", :student)
    id = ask(ann, new_long_edition(), (1, 120), [:text], 6).int_at("id")
    portion = hire_team().finish_next()
    complaint = office.complain(ann, id, portion)

    _ = change_formats(ann, id, [:braille])
    expect statuses(ann) == ["open"] and pages_left(ann, id).size == 120
    expect ann.get("/requests/{id}").json_at("portions") == "[]"
    expect not can_download(ann, id, portion)
    expect complaint.text_at("status") == "open"
    expect ann.get("/complaints").json_at("items") == "[{complaint.body}]"
    expect queue() == ["braille 1-100 by 06", "braille 101-120 by 06"]
  })
}

test "a filled request stays filled if its pages have passed in its new formats" {
  with_server(() => {
    (ann, team, edition) = (join("ann", :student), hire_team(), new_long_edition())
    id = ask(ann, edition, (1, 20), [:text], 6).int_at("id")
    _ = ask(join("bo", :student), edition, (1, 20), [:audio], 7)
    (text, audio) = (team.finish_next(), team.finish_next())

    expect change_formats(ann, id, [:text, :audio]).text_at("status") == "filled"
    expect can_download(ann, id, text) and can_download(ann, id, audio) and queue().is_empty()
    expect change_formats(ann, id, [:audio]).text_at("status") == "filled"
    expect not can_download(ann, id, text) and can_download(ann, id, audio) and queue().is_empty()
  })
}

test "a filled request reopens if it lacks a page in its new formats" {
  with_server(() => {
    (ann, class, team) = (join("ann", :student), new_class(), hire_team())
    edition = new_long_edition()
    team.set_pace(edition, (1, 19), :braille)
    reading = class.assign(edition, (1, 20), 2).int_at("id")
    id = ask_for_reading(ann, reading, [:text]).int_at("id")
    _ = team.finish_next()
    expect statuses(ann) == ["filled"]

    expect change_formats(ann, id, [:braille]).text_at("status") == "open"
    expect pages_left(ann, id) == [20] and queue() == ["braille 20-20 by 02"]
    expect admin().get("/reports/students").int_at("students.0.remaining_pages") == 1
    expect change_formats(ann, id, [:text]).text_at("status") == "filled" and queue().is_empty()
  })
}

test "a filled request doesn't reopen after its class, or for a dropped reading" {
  (is_over, is_dropped, code) =
    each((true, false, "class_over"), (false, true, "reading_dropped"), (true, true, "class_over"))
  with_server(() => {
    (ann, class) = (join("ann", :student), new_class())
    reading = class.assign(new_long_edition(), (1, 100), 2).int_at("id")
    id = ask_for_reading(ann, reading, [:text]).int_at("id")
    portion = hire_team().finish_next()
    if is_dropped { _ = office.drop_reading(class.lecturer, reading) }
    if is_over { move_clock(24h * 60) }

    before = ann.get("/requests/{id}").body
    for caller in [ann, admin()] {
      refusal = change_formats(caller, id, [:braille])
      expect conflict(refusal) == code
      expect refusal.contains("POST /requests, with the date when you need the pages")
    }

    expect ann.get("/requests/{id}").body == before and statuses(ann) == ["filled"]
    expect can_download(ann, id, portion) and queue().is_empty()

    reply = change_formats(ann, id, [:text, :braille])
    expect reply.status() == 200 and reply.text_at("status") == "filled"
    expect reply.json_at("formats") == `["text","braille"]` and queue().is_empty()
  })
}

// Returns the ids of Ann's 11 requests for all of a book of 10,000 pages, each filled in text.
fn fill_eleven_books(ann: TestClient) -> List<Int> {
  edition = office.add_edition("1st", 10_000, [1])
  hire_team().set_pace(edition, (1, 10_000), :text)
  List.filled_by(11, _ => ask(ann, edition, (1, 10_000), [:text], 6).int_at("id"))
}

test "a filled request doesn't reopen past its student's limits" {
  set_time_limit(120s)
  with_server(() => {
    ann = join("ann", :student)
    ids = fill_eleven_books(ann)
    for id in ids[..10] {
      expect change_formats(ann, id, [:braille]).text_at("status") == "open"
    }

    for caller in [ann, admin()] {
      expect conflict(change_formats(caller, ids[10], [:braille])) == "over_quota"
    }

    expect statuses(ann) == List<Text>.filled(10, "open") + ["filled"]
    expect change_formats(ann, ids[10], [:text, :braille]).text_at("status") == "filled"
    expect change_formats(ann, ids[0], [:audio]).text_at("status") == "open"
    _ = office.cancel(ann, ids[0])

    // A classmate's pages aren't hers, even when it's a coordinator who makes the change.
    _ = ask(join("bo", :student), new_long_edition("2nd"), (1, 1), [:text], 6)
    expect change_formats(admin(), ids[10], [:braille]).text_at("status") == "open"
  })
}

test "only its student and the coordinators change a request, and only its formats" {
  with_server(() => {
    ann = join("ann", :student)
    asked = ask(ann, new_long_edition(), (1, 20), [:braille], 6)
    id = asked.int_at("id")
    expect change_formats(join("bo", :student), id, [:text]).status() == 404
    for role in [Role.lecturer, :converter, :proofreader] {
      expect change_formats(join(role.name, role), id, [:text]).status() == 403
    }

    for wrong in [
      `{"formats":[]}`,
      `{"formats":["pdf"]}`,
      `{"formats":["text","text","text","text"]}`,
      `{"formats":null}`,
      `{}`,
      `{"formats":["text"],"class_at":"2027-03-09T12:00:00Z"}`,
    ] {
      expect ann.patch("/requests/{id}", wrong).status() == 400
    }

    expect ann.get("/requests").json_at("items") == "[{asked.body}]"
    expect queue() == ["braille 1-20 by 06"]

    reply = change_formats(admin(), id, [:text, :text])
    expect reply.status() == 200 and reply.body == asked.body.replace("braille", "text")
    for caller in [ann, admin()] { expect change_formats(caller, 99, [:text]).status() == 404 }
  })
}

test "a canceled or withdrawn request can't be changed" {
  with_server(() => {
    (ann, bo, class) = (join("ann", :student), join("bo", :student), new_class())
    reading = class.assign(new_long_edition(), (1, 20), 6).int_at("id")
    canceled = ask_for_reading(ann, reading, [:braille]).int_at("id")
    _ = office.cancel(ann, canceled)
    withdrawn = ask_for_reading(ann, reading, [:braille]).int_at("id")
    _ = office.drop_reading(class.lecturer, reading)

    before = ann.get("/requests").body
    for id in [canceled, withdrawn] {
      expect conflict(change_formats(ann, id, [:text])) == "request_ended"
      expect change_formats(bo, id, [:text]).status() == 404
    }

    expect ann.get("/requests").body == before and queue().is_empty()
  })
}

test "a change never brings back a request that's being canceled, or costs a classmate a page" {
  with_server(() => {
    (ann, bo, edition) = (join("ann", :student), join("bo", :student), new_long_edition())
    id = ask(ann, edition, (1, 20), [:braille], 6).int_at("id")
    replies = simulate(only: [], () => tasks.map_index(3, i => match i {
      0 => change_formats(ann, id, [:text]).status()
      1 => office.cancel(admin(), id).status()
      else => ask(bo, edition, (1, 10), [:braille], 10).status()
    }))

    expect replies is [200 | 409, 200, 201]
    expect ann.get("/requests/{id}").text_at("formats.0")
      == if replies[0] == 200 { "text" } else { "braille" }
    expect statuses(ann) == ["canceled"] and queue() == ["braille 1-10 by 10"]
  })
}

test "a change meets a verdict on my old format, and a change to my reading" {
  with_server(() => {
    (ann, class, team) = (join("ann", :student), new_class(), hire_team())
    edition = new_long_edition()
    reading = class.assign(edition, (1, 20), 6).int_at("id")
    id = ask_for_reading(ann, reading, [:braille]).int_at("id")
    portion = team.convert_next()
    _ = team.take_portion()

    replies = simulate(only: [], () => tasks.map_index(3, i => match i {
      0 => change_formats(ann, id, [:text]).status()
      1 => office.pass(team.proofreader, portion).status()
      else => class.reassign(reading, edition, (1, 10), 4).status()
    }))

    expect replies == [200, 200, 200]
    expect statuses(ann) == ["open"] and queue() == ["text 1-10 by 04"]
  })
}

test "a change that meets the drop of my reading never leaves its pages queued" {
  with_server(() => {
    (ann, class) = (join("ann", :student), new_class())
    reading = class.assign(new_long_edition(), (1, 20), 6).int_at("id")
    id = ask_for_reading(ann, reading, [:text]).int_at("id")
    _ = hire_team().finish_next()
    replies = simulate(only: [], () => tasks.map_index(2, i => {
      if i == 0 { return change_formats(ann, id, [:braille]).status() }
      office.drop_reading(class.lecturer, reading).status()
    }))

    expect replies is [200 | 409, 204] and queue().is_empty()
    expect statuses(ann) == [if replies[0] == 200 { "withdrawn" } else { "filled" }]
  })
}
