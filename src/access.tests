import keys { KeyChecks }
import server/access_test { Customer }
import server/request_search
import server/scenarios
import ./office { admin, ask, join, test_keys, with_server }

with scenarios
with Keys, KeyChecks = test_keys()

// Takes one student's requests through every stage.
fn set_up_student(name: Str) -> Customer {
  (student, edition) = (join(name, :student), office.new_edition("{name.size}{name[..1]}"))
  (class, team) = (office.new_class(), office.hire_team())
  reading = class.assign(edition, (9, 22), 9).int_at("id")
  request = office.ask_for_reading(student, reading, [:braille]).int_at("id")
  _ = ask(student, edition, (1, 2), [:audio], 20)
  _ = student.get("/requests/{request}/portions/{team.finish_next([:braille])}/file")
  _ = student.get("/requests?after={student.get("/requests?limit=1").text_at("next")}")
  _ = team.convert_next([:braille])
  _ = team.take_portion()
  _ = office.take_next(team.converter, [:braille])
  _ = class.lecturer.patch("/readings/{reading}", office.assignment(edition, (9, 21), 8))

  others = [class.lecturer, team.converter, team.proofreader]
  Customer {
    people: [student],
    staff: [admin()] + others,
    staff_only: [
      "/accounts/*",
      "/queue",
      "/jobs/*",
      "/portions/*",
      "/reports/*",
      "PATCH DELETE /readings/:id",
    ],
    refused: others.map(client => (client, "/requests/*")),
  }
}

// This finds each route by itself, and fails if one student can see or change another's requests.
test "each route keeps students apart" {
  set_time_limit(5m)
  access_test.run(with_server, set_up_student, [
    :shared("/editions/*"),
    :shared("/courses/*"),
    :shared_input("POST /requests", "edition_id"),
    :shared_input("POST /readings/:id/requests", "id"),
  ])
}

// A search takes half a minute, and the library's own Seed would have a thorough run make 128.
type Seed = u8 where it < 8

test "no generated request breaks a rule or gets a 500" (seed: Seed) {
  set_time_limit(5m)
  request_search.run(with_server, seed, set_up_student, requests: 150)
}
