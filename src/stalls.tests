// Work that someone has held for 72 hours with no progress.
import keys { KeyChecks }
import sql
import server/scenarios { move_clock }
import server/test_db
import ./database
import ./main
import ./office { Team, admin, ask, join, test_keys, verdict_on, with_server }

with scenarios
with Keys, KeyChecks = test_keys()

// Colleagues have passed 100 pages today. Ann asks for ten, for a class in 13 days, and a converter
// takes them. Returns that converter's team and job.
fn take_anns_job() -> (Team, Int) {
  (team, edition) = (office.hire_team(), office.new_long_edition())
  team.set_pace(edition, (101, 200), :text)
  _ = ask(join("ann", :student), edition, (1, 10), [:text], 14)
  job = office.take_next(team.converter).int_at("id")
  (team, job)
}

fn shows_stalled(path: Str) -> Bool { admin().get(path).json_at("is_stalled") == "true" }

fn late_requests() -> Int {
  admin().get("/reports/students").int_at("students.0.late_requests")
}

fn is_on_time() -> Bool {
  verdict_on("ann").starts_with("on time") and late_requests() == 0
}

fn is_late_with_no_date() -> Bool {
  verdict_on("ann") == "late and not expected" and late_requests() == 1
}

type Remedy = deliver | release

test "a job that's held for 72 hours makes its reading late, until it moves or is released" {
  remedy = each(Remedy.all)
  with_server(() => {
    (team, job) = take_anns_job()
    move_clock(71h)
    expect is_on_time() and not shows_stalled("/jobs/{job}")
    move_clock(2h)
    expect is_late_with_no_date() and shows_stalled("/jobs/{job}")
    expect team.converter.get("/jobs").json_at("items.0.is_stalled") == "true"
    expect office.queue().is_empty()

    match remedy {
      :deliver => expect office.deliver(team.converter, job, (1, 1)).status() == 201
      :release => {
        expect office.release_job(admin(), job).status() == 204
        expect office.queue() == ["text 1-10 by 14"]
      }
    }

    expect is_on_time() and not shows_stalled("/jobs/{job}")
    move_clock(71h)
    expect is_on_time() and not shows_stalled("/jobs/{job}")
    move_clock(1h)
    expect if remedy == :deliver { is_late_with_no_date() } else { is_on_time() }
    expect shows_stalled("/jobs/{job}") == (remedy == :deliver)
  })
}

test "a portion that a proofreader holds for 72 hours makes its reading late, and can still pass" {
  with_server(() => {
    (team, job) = take_anns_job()
    portion = office.deliver(team.converter, job, (1, 10)).int_at("id")
    move_clock(100h)
    expect is_on_time()
      and not shows_stalled("/portions/{portion}")
      and not shows_stalled("/jobs/{job}")

    _ = team.take_portion()
    move_clock(71h)
    expect is_on_time() and not shows_stalled("/portions/{portion}")
    move_clock(2h)
    expect is_late_with_no_date() and shows_stalled("/portions/{portion}")
    expect admin().get("/portions?status=taken").json_at("items.0.is_stalled") == "true"

    expect office.pass(team.proofreader, portion).json_at("is_stalled") == "false"
    expect admin().get("/requests/2").text_at("status") == "filled"
  })
}

test "stalled work holds up a reading that doesn't depend on it just as other work does" {
  with_server(() => {
    _ = take_anns_job()
    _ = ask(join("bo", :student), office.new_edition("2nd"), (1, 10), [:text], 9)

    // That's 20 pages, at 100 in five days.
    move_clock(24h * 5)
    expect verdict_on("bo") == "on time in 1.0 days"
      and verdict_on("ann") == "late and not expected"
  })
}

test "a portion's 72 hours start again with its next proofreader" {
  with_server(() => {
    (team, job) = take_anns_job()
    portion = office.deliver(team.converter, job, (1, 10)).int_at("id")
    _ = team.take_portion()
    move_clock(73h)
    expect office.release_portion(admin(), portion).status() == 204
    expect not shows_stalled("/portions/{portion}")
    expect team.take_portion().json_at("is_stalled") == "false"
  })
}

// Pat holds pages 1 and 2, which were delivered 73 and 71 hours before the scene. Here, now() is an
// hour before it.
const taken_before_the_upgrade: Sql = """
  insert into account (name, role) values ('con', 'converter'), ('pat', 'proofreader');
  insert into edition values (1, 'Optics', 'Newton', '1st', 30, array[1]);
  insert into job values (1, 2, 1, 'text', 1, 1, 2, now() - interval '99 hours');
  insert into portion values
    (1, 1, 1, 'text', 1, 1, 'a', 'taken', now() - interval '72 hours', 3),
    (2, 1, 1, 'text', 2, 2, 'b', 'taken', now() - interval '70 hours', 3);
  insert into page values
    (1, 'text', 1, 1, 'proofreading', null, null, 1), (1, 'text', 2, 1, 'proofreading', null, null, 2)
  """

test "a portion that was taken before such times were kept counts from its delivery" {
  old_steps = database.Migrations.steps[..22]  // as far as admin_has_one_token
  test_db.run(main.main, old_steps, inserts: [taken_before_the_upgrade], () => {
    expect shows_stalled("/portions/1") and not shows_stalled("/portions/2")
    expect not shows_stalled("/jobs/1")
    expect admin().get("/formats").int_at("formats.size") == 3
  })
}
