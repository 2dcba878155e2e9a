import keys { KeyChecks }
import tasks
import server/scenarios
import ./office {
  Team, admin, ask, conflict, hire_team, join, new_edition, queue, statuses, take_next, test_keys,
  with_server,
}

with scenarios
with Keys, KeyChecks = test_keys()

test "a request is filled when its last page passes, and not before" {
  with_server(() => {
    (ann, team) = (join("ann", :student), hire_team())
    _ = ask(ann, new_edition(), (9, 11), [:braille], 9)
    _ = team.finish_next()
    id = team.convert_next()
    _ = team.take_portion()
    expect statuses(ann) == ["open"]

    expect office.pass(team.converter, id).status() == 403
    expect office.pass(team.proofreader, id).text_at("status") == "passed"
    expect statuses(ann) == ["filled"]
  })
}

test "finished pages are reused, but only in their own edition and format" {
  with_server(() => {
    (ann, bo, team, edition) =
      (join("ann", :student), join("bo", :student), hire_team(), new_edition())
    _ = ask(ann, edition, (1, 8), [:braille], 9)
    _ = team.finish_next()

    expect ask(bo, edition, (2, 5), [:text, :braille], 2).text_at("status") == "filled"
    expect ask(bo, edition, (2, 5), [:audio], 3).text_at("status") == "open"
    expect ask(bo, new_edition("2nd"), (2, 5), [:braille], 4).text_at("status") == "open"
    expect ask(bo, edition, (7, 9), [:braille], 5).text_at("status") == "open"
    expect queue() == ["audio 2-5 by 03", "braille 2-5 by 04", "braille 9-9 by 05"]
  })
}

test "rejected pages are queued again, and the next converter is told why" {
  with_server(() => {
    (ann, team) = (join("ann", :student), hire_team())
    _ = ask(ann, new_edition(), (1, 4), [:braille], 9)
    id = team.convert_next()
    _ = team.take_portion()
    expect office.reject(team.proofreader, id, " ").status() == 400
    expect office.reject(team.proofreader, id, "Wrong edition").status() == 200
    expect conflict(office.pass(team.proofreader, id)) == "not_held"
    expect queue() == ["braille 1-4 by 09"] and statuses(ann) == ["open"]

    dee = join("dee", :converter)
    expect take_next(dee).json_at("rejected_portions") == "[{id}]"
    expect dee.get("/portions/{id}").text_at("note") == "Wrong edition"
  })
}

test "proofreaders get the earliest class first, and what nobody needs last" {
  with_server(() => {
    (ann, team, edition) = (join("ann", :student), hire_team(), new_edition())
    unneeded = ask(ann, edition, (1, 2), [:text], 2).int_at("id")
    _ = ask(ann, edition, (3, 4), [:text], 8)
    _ = ask(ann, edition, (5, 6), [:text], 9)
    for _ in 0..3 { _ = team.convert_next() }
    _ = office.cancel(ann, unneeded)
    _ = ask(ann, edition, (6, 6), [:text], 3)

    expect conflict(team.take_portion([:audio])) == "nothing_waiting"
    for first_page in [5, 3, 1] {
      expect team.take_portion().int_at("first_page") == first_page
    }
  })
}

test "a delivered portion keeps a student's class when someone else queues another format" {
  with_server(() => {
    (ann, bo, team, edition) =
      (join("ann", :student), join("bo", :student), hire_team(), new_edition())
    _ = ask(bo, edition, (11, 20), [:braille], 9)
    _ = ask(bo, edition, (1, 10), [:braille], 30)
    (_, id) = (team.convert_next(), team.convert_next())

    // Ann's braille only has to be proofread, and nobody has begun Cy's text.
    _ = ask(ann, edition, (1, 10), [:text, :braille], 3)
    _ = ask(join("cy", :student), edition, (1, 10), [:text], 2)
    expect admin().get("/portions/{id}").text_at("needed_by") == office.march(3)
    expect team.pass_next() == id and statuses(ann) == ["filled"]
  })
}

test "only the proofreader who holds a portion judges it" {
  with_server(() => {
    team = hire_team()
    teams = [copy team, Team { ..copy team, proofreader: join("quin", :proofreader) }]
    _ = ask(join("ann", :student), new_edition(), (1, 4), [:braille], 9)
    id = team.convert_next()
    expect office.pass(team.proofreader, id).status() == 409

    taken = simulate(only: [], () => tasks.map_index(2, i => teams[i].take_portion().status()))
    expect taken.sorted() == [200, 409]
    other = teams[if taken[0] == 409 { 0 } else { 1 }]
    expect office.pass(other.proofreader, id).status() == 409
    expect office.release_portion(other.proofreader, id).status() == 409

    expect office.release_portion(admin(), id).status() == 204
    expect other.pass_next() == id
  })
}

test "whatever fails during a pass, the verdict and the filled request are saved together" {
  set_time_limit(120s)
  with_server(() => {
    (ann, team) = (join("ann", :student), hire_team())
    _ = ask(ann, new_edition(), (1, 4), [:braille], 9)
    id = team.convert_next()
    _ = team.take_portion()

    proofreader = team.proofreader.with_header("idempotency-key", "k")
    reply = simulate(() => office.pass(proofreader, id))
    has_passed = proofreader.get("/portions/{id}").text_at("status") == "passed"
    expect statuses(ann) == [if has_passed { "filled" } else { "open" }]
    if reply.end is :status(200) { expect has_passed }

    expect office.pass(proofreader, id).status() == 200
    expect statuses(ann) == ["filled"]
  })
}
