import keys { KeyChecks }
import tasks
import server/scenarios
import ./office {
  admin, ask, cancel, conflict, describe, join, new_edition, queue, take_next, test_keys,
  with_server,
}

with scenarios
with Keys, KeyChecks = test_keys()

test "a converter gets the earliest job in a format that they can make" {
  with_server(() => {
    (ann, con, edition) = (join("ann", :student), join("con", :converter), new_edition())
    _ = ask(ann, edition, (8, 12), [:braille], 9)
    _ = ask(ann, new_edition("2nd"), (1, 4), [:braille], 5)
    _ = ask(ann, edition, (1, 2), [:audio], 2)

    for expected in ["braille 1-4 by 05", "braille 8-10 by 09", "braille 11-12 by 09"] {
      expect describe(take_next(con, [:braille, :text])) == expected
    }

    expect conflict(take_next(con, [:braille, :text])) == "nothing_waiting"
    expect take_next(ann).status() == 403
    expect queue() == ["audio 1-2 by 02"]
  })
}

test "jobs for the same pages and class go in the order audio, braille, text" {
  with_server(() => {
    reading = office.new_class().assign(office.add_edition("1st", 30, [1]), (1, 5), 6).int_at("id")
    for format in [pages.Format.text, :audio, :braille] {
      _ = office.ask_for_reading(join(format.name, :student), reading, [format])
    }

    jobs: List<Text> = ["audio 1-5 by 06", "braille 1-5 by 06", "text 1-5 by 06"]
    expect queue() == jobs
    con = join("con", :converter)
    for job in jobs { expect describe(take_next(con)) == job }
  })
}

test "a request shares a job that's under way, and hurries it" {
  with_server(() => {
    (ann, bo, con) = (join("ann", :student), join("bo", :student), join("con", :converter))
    edition = new_edition()
    _ = ask(ann, edition, (1, 5), [:braille], 9)
    id = take_next(con).int_at("id")

    _ = ask(bo, edition, (4, 7), [:text, :braille], 3)
    expect describe(con.get("/jobs/{id}")) == "braille 1-5 by 03"
    expect queue() == ["braille 6-7 by 03"]
  })
}

test "a cancellation leaves a job with its converter, and a release queues what's still needed" {
  with_server(() => {
    (ann, bo, con) = (join("ann", :student), join("bo", :student), join("con", :converter))
    edition = new_edition()
    request = ask(ann, edition, (1, 5), [:braille], 9).int_at("id")
    id = take_next(con).int_at("id")
    _ = cancel(ann, request)
    expect describe(con.get("/jobs/{id}")) == "braille 1-5 by never"
    expect con.get("/jobs").int_at("items.0.pages_left.size") == 5

    _ = ask(bo, edition, (2, 3), [:braille], 4)
    expect office.release_job(join("dee", :converter), id).status() == 404
    expect queue().is_empty()
    expect office.release_job(admin(), id).status() == 204
    expect queue() == ["braille 2-3 by 04"]
    expect con.get("/jobs").int_at("items.size") == 0
  })
}

test "releasing a job that has all been delivered changes nothing" {
  with_server(() => {
    con = join("con", :converter)
    _ = ask(join("ann", :student), office.add_edition("1st", 30, [1]), (1, 5), [:text], 6)
    id = take_next(con).int_at("id")
    portion = office.deliver(con, id, (1, 5)).int_at("id")
    for _ in 0..2 { expect office.release_job(con, id).status() == 204 }

    job = con.get("/jobs/{id}")
    expect job.json_at("pages_left") == "[]" and not job.contains("needed_by")
    expect job.json_at("is_stalled") == "false" and con.get("/jobs").json_at("items") == "[]"
    expect con.get("/portions/{portion}").text_at("status") == "delivered" and queue().is_empty()
  })
}

test "converters who ask at the same time get different jobs" {
  with_server(() => {
    converters = ["con", "dee", "eve"].map(name => join(name, :converter))
    _ = ask(join("ann", :student), new_edition(), (1, 20), [:audio], 9)
    replies = simulate(only: [], () => tasks.map_index(3, i => take_next(converters[i])))
    taken = replies.filter(reply => reply.status() == 201).map(reply => describe(reply))
    expect taken.sorted() == ["audio 1-10 by 09", "audio 11-20 by 09"]
    expect replies.count(reply => reply.status() == 409) == 1
  })
}

test "a retry doesn't take a second job, even if a reply is lost" {
  with_server(() => {
    con = join("con", :converter).with_header("idempotency-key", "k")
    _ = ask(join("ann", :student), new_edition(), (1, 20), [:audio], 9)
    _ = simulate(only: [:lost_reply], () => take_next(con))
    expect describe(take_next(con)) == "audio 1-10 by 09"
    expect queue() == ["audio 11-20 by 09"]
  })
}
