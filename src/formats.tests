import keys { KeyChecks }
import tasks
import server/scenarios { anonymous }
import ./access { Role }
import ./office { admin, ask, join, new_long_edition, queue, make_only, test_keys, with_server }

with scenarios
with Keys, KeyChecks = test_keys()

test "only a coordinator sets the formats, and anyone who is signed in sees them" {
  with_server(() => {
    (ann, all_three) = (join("ann", :student), `{"formats":["text","audio","braille"]}`)
    expect ann.get("/formats").body == all_three
    expect anonymous().get("/formats").status() == 401
    for role in [Role.student, :lecturer, :converter, :proofreader] {
      caller = join(role.name, role)
      expect caller.put("/formats", `{"formats":["text"]}`).status() == 403
      expect caller.get("/formats").body == all_three
    }

    for wrong in [`{"formats":[]}`, `{"formats":["pdf"]}`, `{}`] {
      expect admin().put("/formats", wrong).status() == 400
      expect ann.get("/formats").body == all_three
    }

    reply = admin().put("/formats", `{"formats":["braille","text","braille"]}`)
    expect reply.status() == 200 and reply.body == `{"formats":["text","braille"]}`
    expect ann.get("/formats").body == reply.body
  })
}

test "a cancellation leaves my pages in a format that the office makes" {
  with_server(() => {
    (ann, bo, team) = (join("ann", :student), join("bo", :student), office.hire_team())
    _ = make_only([:braille])
    team.set_pace(new_long_edition("other"), (1, 20), :braille)
    edition = new_long_edition()
    bos = ask(bo, edition, (1, 20), [:braille], 31).int_at("id")
    _ = ask(ann, edition, (1, 20), [:text, :braille], 3)
    _ = office.cancel(bo, bos)

    expect queue() == ["braille 1-20 by 03"]
    expect office.verdict_on("ann") == "on time in 1.0 days"
    job = office.take_next(team.converter, [:braille])
    expect office.describe(job) == "braille 1-20 by 03"
  })
}

test "setting the formats rearranges the queue, and refuses no request or job" {
  with_server(() => {
    edition = new_long_edition()
    _ = ask(join("ann", :student), edition, (1, 20), [:text, :braille], 3)
    _ = ask(join("cy", :student), edition, (1, 10), [:text], 6)
    expect queue() == ["text 1-20 by 03"]

    reply = make_only([:braille, :audio])
    expect reply.status() == 200 and reply.body == `{"formats":["audio","braille"]}`
    expect queue() == ["braille 1-20 by 03", "text 1-10 by 06"]
    office.restart()
    expect admin().get("/formats").body == reply.body
    expect queue() == ["braille 1-20 by 03", "text 1-10 by 06"]

    _ = make_only([:text, :audio, :braille])
    expect queue() == ["text 1-20 by 03"]

    // Once Cy's text is begun, Ann waits for that.
    _ = make_only([:braille])
    job = office.take_next(join("con", :converter), [:text])
    expect office.describe(job) == "text 1-10 by 03"
    expect queue() == ["braille 11-20 by 03"]
  })
}

test "every edition follows the formats, even one that's requested while they're being set" {
  with_server(() => {
    ann = join("ann", :student)
    editions = ["1st", "2nd", "3rd"].map(label => office.new_edition(label))
    for edition in editions[..2] { _ = ask(ann, edition, (1, 5), [:text, :braille], 3) }
    statuses = simulate(only: [], () => tasks.map_index(2, i => {
      if i == 0 { return make_only([:braille]).status() }
      ask(ann, editions[2], (1, 5), [:text, :braille], 3).status()
    }))

    expect statuses == [200, 201]
    expect queue() == ["braille 1-5 by 03", "braille 1-5 by 03", "braille 1-5 by 03"]
  })
}

test "a page that's queued in a format that isn't made is only expected once it's begun" {
  with_server(() => {
    (team, edition) = (office.hire_team(), new_long_edition())
    team.set_pace(edition, (101, 200), :braille)
    _ = ask(join("ann", :student), edition, (1, 20), [:braille], 3)
    expect office.verdict_on("ann") == "on time in 0.2 days"

    _ = make_only([:text])
    expect queue() == ["braille 1-20 by 03"]
    expect office.verdict_on("ann") == "late and not expected"
    expect admin().get("/reports/students").int_at("students.0.late_requests") == 1

    job = office.take_next(team.converter).int_at("id")
    expect office.verdict_on("ann") == "on time in 0.2 days"
    _ = office.deliver(team.converter, job, (1, 20))
    expect office.verdict_on("ann") == "on time in 0.2 days"
    _ = team.take_portion()
    expect office.verdict_on("ann") == "on time in 0.2 days"
  })
}

test "I'm expected in the format that's made, even if a classmate's that isn't would be quicker" {
  with_server(() => {
    (team, edition) = (office.hire_team(), new_long_edition())
    team.set_pace(edition, (101, 200), :braille)
    team.set_pace(edition, (201, 202), :text)
    _ = make_only([:text])
    _ = ask(join("bo", :student), edition, (1, 20), [:braille], 3)
    _ = ask(join("ann", :student), edition, (1, 20), [:text, :braille], 3)
    expect office.verdict_on("ann") == "late in 10.0 days"
  })
}
