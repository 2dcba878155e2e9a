import keys { KeyChecks }
import tasks
import server/scenarios
import ./office {
  Class, admin, ask_for_reading, cancel, conflict, join, new_class, new_edition, queue, test_keys,
  with_server,
}

with scenarios
with Keys, KeyChecks = test_keys()

test "a lecturer sets readings for their own course" {
  with_server(() => {
    (class, edition, ann) = (new_class(), new_edition(), join("ann", :student))
    expect class.assign(edition, (11, 20), 9).status() == 201
    expect Class { ..copy class, lecturer: admin() }.assign(edition, (1, 10), 2).status() == 201
    expect class.assign(edition, (21, 31), 9).status() == 400

    other = Class { ..copy class, lecturer: join("max", :lecturer) }
    expect other.assign(edition, (1, 2), 9).status() == 404
    expect admin().post("/courses", `{"name":"Art","lecturer_id":1}`).status() == 404

    listed = ann.get("/courses/{ann.get("/courses").int_at("items.0.id")}/readings")
    expect listed.int_at("items.size") == 2 and listed.int_at("items.0.first_page") == 1
  })
}

test "a student requests a reading once, and it takes the syllabus's pages and class" {
  with_server(() => {
    ann = join("ann", :student)
    reading = new_class().assign(new_edition(), (3, 7), 9).int_at("id")
    id = ask_for_reading(ann, reading, [:audio]).int_at("id")
    expect queue() == ["audio 3-7 by 09"]
    expect conflict(ask_for_reading(ann, reading, [:text])) == "already_requested"
    expect ask_for_reading(ann, 99, [:text]).status() == 404

    _ = cancel(ann, id)
    expect ask_for_reading(ann, reading, [:text]).int_at("reading_id") == reading
    expect queue() == ["text 3-7 by 09"]
  })
}

test "a student who is catching up gives a date, and doesn't jump the queue" {
  with_server(() => {
    (ann, bo, edition) = (join("ann", :student), join("bo", :student), office.new_long_edition())
    reading = new_class().assign(edition, (1, 20), 2).int_at("id")
    expect ask_for_reading(bo, reading, [:braille]).status() == 201
    scenarios.move_clock(48h)

    refusal = ask_for_reading(ann, reading, [:braille])
    expect conflict(refusal) == "class_over"
    expect refusal.contains("POST /requests, with the date when you need the pages")
    expect office.statuses(ann).is_empty()

    expect office.ask(ann, edition, (1, 40), [:braille], 10).status() == 201
    expect queue() == ["braille 1-20 by 02", "braille 21-40 by 10"]
  })
}

test "moving a class rearranges the queue" {
  with_server(() => {
    (class, edition, ann) = (new_class(), new_edition(), join("ann", :student))
    readings = [class.assign(edition, (1, 5), 4), class.assign(edition, (11, 15), 9)].map(
      reply => reply.int_at("id")
    )
    for id in readings { _ = ask_for_reading(ann, id, [:braille]) }

    earlier = json.object().put("class_at", office.march(2)).finish()
    expect office.change_reading(join("max", :lecturer), readings[1], earlier).status() == 404
    expect office.change_reading(class.lecturer, readings[1], earlier).status() == 200
    expect queue() == ["braille 11-15 by 02", "braille 1-5 by 04"]

    for wrong in [
      `{"class_at":"2027-02-01T12:00:00Z"}`,
      `{"class_at":"9999-12-31T23:59:59-23:00"}`,
      `{"last_page":31}`,
      `{"first_page":6}`,
    ] {
      expect office.change_reading(class.lecturer, readings[0], wrong).status() == 400
    }
  })
}

test "more pages or another edition reopen a filled request, but not a canceled one" {
  with_server(() => {
    (class, ann, bo) = (new_class(), join("ann", :student), join("bo", :student))
    (first, second) = (new_edition("1st"), new_edition("2nd"))
    reading = class.assign(first, (1, 5), 9).int_at("id")
    _ = ask_for_reading(ann, reading, [:braille])
    _ = cancel(bo, ask_for_reading(bo, reading, [:audio]).int_at("id"))
    _ = office.hire_team().finish_next()

    changes: List<(Int, Int, Text, List<Text>)> = [
      (first, 4, "filled", []),
      (first, 8, "open", ["braille 6-8 by 09"]),
      (second, 5, "open", ["braille 1-5 by 09"]),
      (first, 5, "filled", []),
    ]

    for (edition, last_page, status, jobs) in changes {
      expect class.reassign(reading, edition, (1, last_page), 9).status() == 200
      expect office.statuses(ann) == [status] and queue() == jobs
      expect office.statuses(bo) == ["canceled"]
    }
  })
}

test "a longer reading takes a student past the limits, where they can't ask for more" {
  set_time_limit(120s)
  with_server(() => {
    (class, ann) = (new_class(), join("ann", :student))
    edition = office.add_edition("1st", 10_000, [1])
    for last_page in List.filled(9, 10_000) + [9_990] {
      expect office.ask(ann, edition, (1, last_page), [:text], 6).status() == 201
    }

    reading = class.assign(edition, (1, 10), 6).int_at("id")
    request = ask_for_reading(ann, reading, [:text])
    expect request.status() == 201
    expect conflict(ask_for_reading(ann, reading, [:text])) == "over_quota"

    expect class.reassign(reading, edition, (1, 20), 6).status() == 200
    shown = ann.get("/requests/{request.int_at("id")}")
    expect shown.text_at("status") == "open"
    expect shown.int_at("first_page") == 1 and shown.int_at("last_page") == 20
  })
}

// Moves the clock to this long after noon on the 2nd.
fn after_class(time: Duration) { scenarios.move_clock(office.noon(2) + time - office.now()) }

test "from 14 days after its class, a reading can be dropped but not changed" {
  with_server(() => {
    (class, ann) = (new_class(), join("ann", :student))
    (a, b) = (office.new_long_edition("A"), office.new_long_edition("B"))
    (requested, unwanted) = (class.assign(a, (1, 100), 2), class.assign(a, (1, 100), 2))
    id = ask_for_reading(ann, requested.int_at("id"), [:braille]).int_at("id")
    portion = office.hire_team().finish_next()
    after_class(24h * 14 + 1h)

    later = json.object().put("class_at", office.march(216)).finish()
    readings = [requested, unwanted].map(reading => reading.int_at("id"))
    for change in [office.assignment(b, (1, 100), 216), later, `{"last_page":99}`] {
      for caller in [class.lecturer, admin()] {
        refusal = office.change_reading(caller, readings[0], change)
        expect conflict(refusal) == "class_over"
        expect refusal.contains("Add a new reading")
        expect office.change_reading(caller, readings[1], change).body == refusal.body
      }
    }

    expect office.change_reading(join("max", :lecturer), readings[0], `{}`).status() == 404
    expect ann.get("/courses/{class.course_id}/readings").json_at("items")
      == "[{requested.body},{unwanted.body}]"
    expect office.statuses(ann) == ["filled"] and queue().is_empty()
    expect office.download(ann, id, portion).body == "pages 1-100"

    for reading in readings {
      expect office.drop_reading(class.lecturer, reading).status() == 204
    }

    expect office.download(ann, id, portion).body == "pages 1-100"
  })
}

test "until then, its class can be put off" {
  with_server(() => {
    (class, ann, a) = (new_class(), join("ann", :student), office.new_long_edition())
    reading = class.assign(a, (1, 100), 2).int_at("id")
    _ = ask_for_reading(ann, reading, [:braille])
    _ = office.hire_team().finish_next()
    after_class(24h * 13 + 23h)

    reply = class.reassign(reading, a, (1, 120), 23)
    expect reply.status() == 200
    expect office.statuses(ann) == ["open"] and queue() == ["braille 101-120 by 23"]
  })
}

test "dropping a reading withdraws its requests, and leaves others' pages queued" {
  with_server(() => {
    (class, edition) = (new_class(), new_edition())
    (ann, bo) = (join("ann", :student), join("bo", :student))
    reading = class.assign(edition, (1, 8), 3).int_at("id")
    _ = ask_for_reading(ann, reading, [:braille])
    _ = office.ask(bo, edition, (7, 9), [:braille], 9)

    expect office.drop_reading(join("max", :lecturer), reading).status() == 404
    expect office.drop_reading(class.lecturer, reading).status() == 204
    expect office.statuses(ann) == ["withdrawn"] and queue() == ["braille 7-9 by 09"]
  })
}

test "a request that's made while its reading changes follows the change" {
  with_server(() => {
    (class, edition, ann) = (new_class(), new_edition(), join("ann", :student))
    reading = class.assign(edition, (1, 8), 3).int_at("id")
    statuses = simulate(only: [], () => tasks.map_index(2, i => {
      if i == 0 { return ask_for_reading(ann, reading, [:text]).status() }
      class.reassign(reading, edition, (11, 12), 6).status()
    }))

    expect statuses == [201, 200] and queue() == ["text 11-12 by 06"]
  })
}
