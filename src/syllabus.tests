import keys { KeyChecks }
import server/scenarios
import ./office {
  Class, admin, ask_for_reading, cancel, join, new_class, new_edition, queue, test_keys,
  with_server,
}

with scenarios
with Keys, KeyChecks = test_keys()

test "a lecturer sets readings for their own course" {
  with_server(() => {
    (class, edition, ann) = (new_class(), new_edition(), join("ann", :student))
    expect class.assign(edition, (11, 20), 9).status() == 201
    expect Class { ..copy class, lecturer: admin() }.assign(edition, (1, 10), 2).status() == 201
    expect class.assign(edition, (21, 31), 9).status() == 400

    other = Class { ..copy class, lecturer: join("max", :lecturer) }
    expect other.assign(edition, (1, 2), 9).status() == 404
    expect admin().post("/courses", `{"name":"Art","lecturer_id":1}`).status() == 404

    listed = ann.get("/courses/{ann.get("/courses").int_at("items.0.id")}/readings")
    expect listed.int_at("items.size") == 2 and listed.int_at("items.0.first_page") == 1
  })
}

test "a student requests a reading once, and it takes the syllabus's pages and class" {
  with_server(() => {
    ann = join("ann", :student)
    reading = new_class().assign(new_edition(), (3, 7), 9).int_at("id")
    id = ask_for_reading(ann, reading, [:audio]).int_at("id")
    expect queue() == ["audio 3-7 by 09"]
    expect ask_for_reading(ann, reading, [:text]).text_at("code") == "already_requested"
    expect ask_for_reading(ann, 99, [:text]).status() == 404

    _ = cancel(ann, id)
    expect ask_for_reading(ann, reading, [:text]).int_at("reading_id") == reading
    expect queue() == ["text 3-7 by 09"]
  })
}
