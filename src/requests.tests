import keys { KeyChecks }
import tasks
import server/scenarios
import ./office { admin, ask, join, new_edition, queue, test_keys, with_server }

with scenarios
with Keys, KeyChecks = test_keys()

test "overlapping requests merge into a job for each chapter" {
  with_server(() => {
    (ann, bo, edition) = (join("ann", :student), join("bo", :student), new_edition())
    expect ask(ann, edition, (3, 8), [:braille], 5).text_at("status") == "open"
    _ = ask(bo, edition, (6, 14), [:braille], 5)
    _ = ask(bo, edition, (17, 18), [:braille], 5)
    expect queue() == ["braille 3-10 by 05", "braille 11-14 by 05", "braille 17-18 by 05"]
  })
}

test "the earliest class comes first, and takes only its own pages with it" {
  with_server(() => {
    (ann, bo, edition) = (join("ann", :student), join("bo", :student), new_edition())
    _ = ask(ann, edition, (1, 10), [:audio], 9)
    _ = ask(bo, edition, (4, 6), [:audio, :text], 2)
    expect queue() == ["audio 4-6 by 02", "audio 1-3 by 09", "audio 7-10 by 09"]
  })
}

test "two editions of a book share no pages" {
  with_server(() => {
    ann = join("ann", :student)
    for label in ["1st", "2nd"] { _ = ask(ann, new_edition(label), (1, 5), [:text], 5) }
    expect queue() == ["text 1-5 by 05", "text 1-5 by 05"]
  })
}

test "students who ask at the same time queue each page once" {
  with_server(() => {
    (students, edition) = (["ann", "bo", "cy"].map(name => join(name, :student)), new_edition())
    statuses = tasks.map_index(3, i => {
      ask(students[i], edition, (1 + i, 6 + i), [:braille], 5).status()
    })

    expect statuses == [201, 201, 201]
    expect queue() == ["braille 1-8 by 05"]
  })
}

test "a request needs real pages, a format and a class that's still to come" {
  with_server(() => {
    (ann, edition) = (join("ann", :student), new_edition())
    for range in [(0, 3), (5, 4), (30, 31)] {
      expect ask(ann, edition, range, [:text], 5).status() == 400
    }

    expect ask(ann, edition, (1, 3), [], 5).status() == 400
    expect ask(ann, 99, (1, 3), [:text], 5).status() == 404
    scenarios.wait(3h)
    expect ask(ann, edition, (1, 3), [:text], 1).status() == 400
    expect queue().is_empty()
  })
}

test "a request shows just these fields, even once its reading has been dropped" {
  with_server(() => {
    (ann, class) = (join("ann", :student), office.new_class())
    reading = class.assign(new_edition(), (1, 5), 6).int_at("id")
    _ = office.ask_for_reading(ann, reading, [:text])
    _ = office.drop_reading(class.lecturer, reading)
    expect ann.get("/requests").json_at("items.0")
      == `{"id":1,"student_id":2,"edition_id":1,"first_page":1,"last_page":5,"formats":["text"],`
        + `"class_at":"2027-03-06T12:00:00.000Z","status":"withdrawn"}`
  })
}

test "a request's formats are put in order, without repeats" {
  with_server(() => {
    (edition, formats) =
      (office.add_edition("1st", 30, [1]), [pages.Format.braille, :text, :braille])
    reading = office.new_class().assign(edition, (1, 5), 6).int_at("id")
    for reply in [
      ask(join("ann", :student), edition, (1, 5), formats, 6),
      office.ask_for_reading(join("bo", :student), reading, formats),
    ] {
      expect reply.json_at("formats") == `["text","braille"]`
    }

    expect queue() == ["text 1-5 by 06"]
  })
}

test "only its student and the coordinators see a request" {
  with_server(() => {
    (ann, bo) = (join("ann", :student), join("bo", :student))
    id = ask(ann, new_edition(), (1, 3), [:text], 5).int_at("student_id")
    expect ann.get("/requests?status=open").int_at("items.size") == 1
    expect admin().get("/requests?student_id={id}").int_at("items.size") == 1
    expect bo.get("/requests?student_id={id}").int_at("items.size") == 0
    for role in [access.Role.lecturer, :converter, :proofreader] {
      expect join(role.name, role).get("/requests").status() == 403
    }
  })
}

test "a cancellation removes only the pages that nobody else needs" {
  with_server(() => {
    (ann, bo, edition) = (join("ann", :student), join("bo", :student), new_edition())
    anns = ask(ann, edition, (1, 6), [:braille], 2).int_at("id")
    bos = ask(bo, edition, (4, 9), [:braille], 8).int_at("id")
    expect office.cancel(bo, anns).status() == 404
    expect queue() == ["braille 1-6 by 02", "braille 7-9 by 08"]

    for _ in 0..2 {
      expect office.cancel(ann, anns).text_at("status") == "canceled"
      expect queue() == ["braille 4-9 by 08"]
    }

    expect office.cancel(admin(), bos).status() == 200
    expect queue().is_empty()
  })
}

test "one student cancels while another asks for the same pages" {
  with_server(() => {
    (ann, bo, edition) = (join("ann", :student), join("bo", :student), new_edition())
    id = ask(ann, edition, (1, 6), [:braille], 2).int_at("id")
    statuses = simulate(only: [], () => tasks.map_index(2, i => {
      if i == 0 { return office.cancel(ann, id).status() }
      ask(bo, edition, (4, 9), [:braille], 8).status()
    }))

    expect statuses == [200, 201]
    expect queue() == ["braille 4-9 by 08"]
  })
}
