import keys { KeyChecks }
import server/scenarios { kill, start, wait }
import ./office { Team, admin, ask, hire_team, join, new_edition, test_keys, with_server }

with scenarios
with Keys, KeyChecks = test_keys()

// Describes each reading as in "ann 10 late 03-04", with its remaining pages and its expected day.
fn outlook(query: Str = "") -> List<Text> {
  json.parse(admin().get("/reports/readings{query}").body).at("readings").items().map(line => {
    day = line.at("expected_at").opt_text().map(at => copy at[5..10]) else "never"
    verdict = if line.at("is_late").bool() { "late" } else { "on time" }
    "{line.at("student_name").text()} {line.at("remaining_pages").int()} {verdict} {day}"
  })
}

// Time passes quickest while the server is off.
fn skip_days(count: Int) {
  kill()
  wait(24h * count)
  start([])
}

test "coordinators see the pages that each student still lacks" {
  with_server(() => {
    (ann, bo, edition) = (join("ann", :student), join("bo", :student), new_edition())
    _ = ask(ann, edition, (6, 15), [:braille], 5)
    _ = ask(ann, edition, (14, 17), [:braille], 7)
    _ = ask(bo, edition, (6, 10), [:braille], 9)
    _ = ask(bo, edition, (6, 7), [:audio], 20)
    _ = hire_team().finish_next()

    report = admin().get("/reports/students")
    expect report.text_at("students.0.name") == "ann"
    expect report.int_at("students.0.remaining_pages") == 7
    expect report.int_at("students.0.late_requests") == 0
    expect report.text_at("students.0.next_class_at") == office.march(5)
    expect report.int_at("students.1.open_requests") == 1
    expect report.int_at("students.1.remaining_pages") == 2
    expect report.int_at("students.1.late_requests") == 1
    expect ann.get("/reports/students").status() == 403
  })
}

test "readings are late or on time by the pace, and by the work ahead of them" {
  with_server(() => {
    (ann, bo, cy) = (join("ann", :student), join("bo", :student), join("cy", :student))
    (edition, team) = (new_edition(), hire_team())
    _ = ask(ann, edition, (1, 20), [:braille], 5)
    expect outlook() == ["ann 20 late never"]

    // Ten pages in the two days to March 3.
    _ = team.finish_next()
    skip_days(2)
    expect admin().get("/reports/readings").int_at("pace.2.pages_passed") == 10
    _ = ask(bo, edition, (21, 30), [:braille], 6)
    expect outlook() == ["ann 10 on time 03-05", "bo 10 late 03-07"]

    urgent = ask(cy, new_edition("2nd"), (1, 5), [:braille], 4)
    expect outlook("?is_late=true") == ["ann 10 late 03-06", "bo 10 late 03-08"]
    expect outlook("?student_id={urgent.int_at("student_id")}") == ["cy 5 on time 03-04"]

    // A job that nobody needs any more still keeps its converter busy.
    _ = office.take_next(team.converter)
    _ = office.cancel(cy, urgent.int_at("id"))
    expect outlook() == ["ann 10 late 03-06", "bo 10 late 03-08"]
  })
}

test "the report's filters combine, and change no verdict" {
  with_server(() => {
    (team, edition) = (hire_team(), office.add_edition("1st", 400, [1, 101, 201, 301]))
    team.set_pace(edition, (301, 400), :braille)
    _ = ask(join("ann", :student), edition, (1, 20), [:braille], 10)
    _ = office.take_next(team.converter)
    bo = ask(join("bo", :student), edition, (101, 130), [:braille], 4).int_at("student_id")
    _ = office.make_only([:text])

    expect outlook("?is_late=false") == ["ann 20 on time 03-01"]
    expect office.verdict_on("ann") == "on time in 0.5 days"
    expect outlook("?is_late=true") == ["bo 30 late never"]
    expect outlook("?is_late=false&student_id={bo}").is_empty()
  })
}

test "rejected pages and those of over two weeks ago don't count toward the pace" {
  with_server(() => {
    (ann, team) = (join("ann", :student), hire_team())
    _ = ask(ann, new_edition(), (1, 20), [:audio], 31)
    _ = team.finish_next()
    skip_days(13)
    expect outlook() == ["ann 10 on time 03-27"]

    _ = team.convert_next()
    _ = team.reject_next()
    skip_days(2)
    expect outlook() == ["ann 10 late never"]
  })
}

fn team_at_ten_pages_a_day() -> Team {
  team = hire_team()
  team.set_pace(new_edition("old"), (1, 10), :braille)
  team
}

test "of two portions for one class, the one that's shown as on time is proofread first" {
  with_server(() => {
    (team, first, second) = (team_at_ten_pages_a_day(), new_edition("1st"), new_edition("2nd"))
    _ = ask(join("ann", :student), second, (1, 10), [:braille], 2)
    _ = team.convert_next()
    _ = ask(join("bo", :student), first, (1, 10), [:braille], 2)
    _ = team.convert_next()

    expect outlook() == ["ann 10 late 03-03", "bo 10 on time 03-02"]
    expect team.take_portion().int_at("edition_id") == first
  })
}

test "a job that's being converted still waits for earlier classes to be proofread" {
  with_server(() => {
    (team, edition) = (team_at_ten_pages_a_day(), new_edition())
    _ = ask(join("ann", :student), edition, (1, 30), [:braille], 2)
    for _ in 0..3 { _ = team.convert_next() }
    _ = ask(join("bo", :student), new_edition("2nd"), (1, 10), [:braille], 3)
    expect outlook().last() == "bo 10 late 03-05"

    // Neither taking it nor delivering it moves it past Ann's 30 pages.
    job = office.take_next(team.converter).int_at("id")
    expect outlook().last() == "bo 10 late 03-05"
    _ = office.deliver(team.converter, job, (1, 10))
    expect outlook().last() == "bo 10 late 03-05"
  })
}

test "one urgent page takes its whole portion ahead of other readings" {
  with_server(() => {
    (ann, team, edition) = (join("ann", :student), team_at_ten_pages_a_day(), new_edition())
    _ = ask(ann, edition, (1, 10), [:braille], 9)
    _ = team.convert_next()
    _ = ask(join("bo", :student), new_edition("2nd"), (1, 5), [:braille], 2)
    expect outlook()[0] == "bo 5 on time 03-01"

    _ = ask(ann, edition, (1, 1), [:braille], 2)
    expect outlook()[0] == "bo 5 late 03-02"
  })
}

// The rest of this file knows nothing of how the forecast is made. It has the staff do the work
// that the server hands them, and times that.
type Pair = Int where 0 <= it <= 1
type SmallPage = Int where 8 <= it <= 13
type ClassDay = Int where 2 <= it <= 4
type Reached = queued | converting | delivered | proofreading

// A request, and how far the staff then take the next piece of work.
data Arrival {
  edition: Pair,
  from: SmallPage,
  to: SmallPage,
  day: ClassDay,
  reached: Reached,
  is_canceled: Bool,
}

type Arrivals = List<Arrival> where it.size <= 8

fn size_of(work: json.Node) -> Int { work.at("last_page").int() - work.at("first_page").int() + 1 }

// Each job is delivered whole. It returns how many pages that was, or none if there are no jobs.
fn deliver_next(team: Team) -> Int? {
  if team.converter.get("/jobs").int_at("items.size") == 0 { _ = office.take_next(team.converter) }
  listed = json.parse(team.converter.get("/jobs").body)
  job = try listed.at("items").items().first()
  range = (job.at("first_page").int(), job.at("last_page").int())
  expect office.deliver(team.converter, job.at("id").int(), range).status() == 201
  size_of(job)
}

// The same for portions, which all pass.
fn pass_next(team: Team) -> Int? {
  taken = "/portions?status=taken"
  if team.proofreader.get(taken).int_at("items.size") == 0 { _ = team.take_portion() }
  listed = json.parse(team.proofreader.get(taken).body)
  portion = try listed.at("items").items().first()
  expect office.pass(team.proofreader, portion.at("id").int()).status() == 200
  size_of(portion)
}

// The pace is that of whoever is slower, and the others keep up with them.
type Slower = converters | proofreaders

// Returns how many pages the slower ones got through, or none when all the work is done.
fn work_on(team: Team, slower: Slower) -> Int? {
  match slower {
    :converters => if pass_next(team) is none { deliver_next(team) } else { 0 }
    :proofreaders => {
      while deliver_next(team) is not none {}
      pass_next(team)
    }
  }
}

test "staff who keep their pace fill each request by the time that it was expected" (
  arrivals: Arrivals,
  slower: Slower,
) {
  set_time_limit(120s)
  with_server(() => {
    (ann, team) = (join("ann", :student), team_at_ten_pages_a_day())
    editions = [new_edition("1st"), new_edition("2nd")]
    for Arrival { edition, from, to, day, reached, is_canceled } in arrivals {
      request = ask(ann, editions[edition], (min(from, to), max(from, to)), [:braille], day)
      if reached == :converting { _ = office.take_next(team.converter) }
      if reached is :delivered | :proofreading { _ = deliver_next(team) }
      if reached == :proofreading { _ = team.take_portion() }
      if is_canceled { _ = office.cancel(ann, request.int_at("id")) }
    }

    var clock = Moment.from_ms(scenarios.checkpoint().at)
    report = json.parse(admin().get("/reports/readings").body)
    var promised = Map.of_pairs(report.at("readings").items().map(line => {
      (line.at("id").int(), line.at("expected_at").decode<Moment>())
    }))

    loop {
      pages = work_on(team, slower)
      clock += 24h / 10 * (pages else 0)
      for _, expected_at in promised { expect clock <= expected_at }
      promised.retain((id, _) => ann.get("/requests/{id}").text_at("status") == "open")
      if pages is none { break }
    }

    expect promised.is_empty()
  })
}
