import keys { KeyChecks }
import server/access_test { Customer }
import server/request_search
import server/scenarios
import ./office { admin, ask, join, test_keys, with_server }
import ./pages { Format }

with scenarios
with Keys, KeyChecks = test_keys()

// Takes one student's requests through every stage, and leaves work at each. The queue decides who
// gets which job, so the jobs have the same pages, and a delivery that's replayed fits any of them.
fn set_up_student(name: Str) -> Customer {
  (student, class, team) = (join(name, :student), office.new_class(), office.hire_team())

  // A student requests a reading once, so it takes three to try that in each format.
  classmates = [join("{name} two", :student), join("{name} three", :student)]
  editions = List.filled_by(5, at => office.new_edition("{name.size}{name[..1]}{at}"))
  readings = Format.all.map(_ => class.assign(editions[0], (9, 10), 9).int_at("id"))
  for format in Format.all {
    request = office.ask_for_reading(student, readings[Int(format)], [format]).int_at("id")
    _ = office.download(student, request, team.finish_next([format]))

    for edition in editions[1..] { _ = ask(student, edition, (9, 10), [format], 20) }
    for _ in 0..2 { _ = team.convert_next([format]) }
  }

  // Only this one's jobs have other pages, and they're at the back of the queue.
  _ = ask(student, editions[0], (9, 22), [:braille], 25)
  _ = student.get("/requests?after={student.get("/requests?limit=1").text_at("next")}")
  _ = team.take_portion()
  _ = office.take_next(team.converter)
  _ = class.reassign(readings[0], editions[0], (10, 10), 8)

  _ = office.make_only(Format.all)

  // This is for the earliest class, so a replay's staff are handed its pages too.
  urgent =
    ask(student, office.new_edition("{name.size}{name[..1]}u"), (9, 10), [:text], 2).int_at("id")
  portion = team.finish_next([:text])
  dismissed = office.complain(student, urgent, portion, "{name} found typos").int_at("id")
  _ = office.dismiss(dismissed)

  others = [class.lecturer, team.converter, team.proofreader]
  Customer {
    people: [student] + classmates,
    staff: [admin()] + others,
    staff_only: [
      "/accounts/*",
      "PUT /formats",
      "/queue",
      "/jobs/*",
      "/portions/*",
      "/reports/*",
      "/complaints/:id/dismiss",
      "PATCH DELETE /readings/:id",
    ],
    refused: others.map(client => (client, "/requests/*"))
      + others.map(client => (client, "/complaints/*")),
  }
}

// This finds each route by itself, and fails if one student can see or change another's requests.
test "each route keeps students apart" {
  set_time_limit(5m)
  access_test.run(with_server, set_up_student, [
    :shared("/editions/*"),
    :shared("/courses/*"),
    :shared("GET /formats"),
    :shared_input("POST /requests", "edition_id"),
    :shared_input("POST /readings/:id/requests", "id"),
  ])
}

// A search takes a minute, and the library's own Seed would have a thorough run make 128.
type Seed = u8 where it < 8

test "no generated request breaks a rule or gets a 500" (seed: Seed) {
  set_time_limit(5m)
  request_search.run(with_server, seed, set_up_student, requests: 150)
}
