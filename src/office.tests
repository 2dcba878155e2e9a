// What the scenes share. They run the real server beside an empty database, on a simulated network
// and a clock that starts on 2027-03-01, just after 09:00.
import json { Json }
import keys { FakeKeys }
import time
import server/db { Schema }
import server/scenarios { Reply, TestClient, as_user }
import server/test_db
import ./access { Role }
import ./database
import ./main
import ./pages { Format }

const admin_token: Str = "the admin's token for tests"

// The test database accepts any client, so its password is empty.
pub fn test_keys() -> FakeKeys {
  FakeKeys.with_keys([("DATABASE_URL", "".bytes), ("ADMIN_TOKEN", admin_token.bytes)])
}

pub fn with_server(scene: fn()) { test_db.run(main.main, database.Migrations.steps, scene) }

fn with_token(name: Str, token: Str) -> TestClient {
  as_user(name).with_header("authorization", "Bearer {token}")
}

pub fn admin() -> TestClient { with_token("admin", admin_token) }

// Adds an account, and returns its id and a client who is signed in to it.
pub fn add_account(name: Str, role: Role) -> (Int, TestClient) {
  body = json.object().put("name", name).put("role", role).finish()
  id = admin().post("/accounts", body).int_at("id")
  (id, with_new_token(name, id))
}

pub fn with_new_token(name: Str, account_id: Int) -> TestClient {
  with_token(name, admin().post("/accounts/{account_id}/token", "").text_at("token"))
}

pub fn join(name: Str, role: Role) -> TestClient { add_account(name, role).1 }

// The body of POST /editions.
pub data Book is Json {
  title: Text = "Optics",
  author: Text = "Newton",
  label: Text = "1st",
  page_count: Int = 30,
  chapter_starts: List<Int>? = none,
}

pub fn list_book(teacher: TestClient, book: Book) -> Reply {
  teacher.post("/editions", json.encode(book))
}

pub fn add_edition(label: Str, page_count: Int, chapter_starts: [Int]) -> Int {
  list_book(admin(), Book { label, page_count, chapter_starts: copy chapter_starts }).int_at("id")
}

pub fn new_edition(label: Str = "1st") -> Int { add_edition(label, 30, [1, 11, 21]) }

pub fn new_long_edition(label: Str = "1st") -> Int { add_edition(label, 400, [1, 101, 201, 203]) }

// Noon on a day of March 2027. Days after the 31st run on into the next months.
pub fn noon(day: Int) -> Moment {
  first = time.parse("2027-03-01T12:00:00Z") else panic("it's in RFC 3339")
  first + 24h * (day - 1)
}

// The day that a moment is in, counted as `noon` counts them.
pub fn day_of(moment: Moment) -> Int { 1 + (moment - (noon(1) - 12h)).seconds() / 86_400 }

pub fn now() -> Moment { Moment.from_ms(scenarios.checkpoint().at) }

pub fn march(day: Int) -> Text { time.format(noon(day)) }

pub fn restart() {
  scenarios.kill()
  scenarios.start([])
}

// The code of a 409, or none for any other reply.
pub fn conflict(reply: Reply) -> Text? {
  if reply.status() == 409 { reply.text_at("code") } else { none }
}

fn formats_body(formats: [Format]) -> Text { json.object().put("formats", formats).finish() }

fn note_body(note: Str) -> Text { json.object().put("note", note).finish() }

pub fn make_only(formats: [Format]) -> Reply { admin().put("/formats", formats_body(formats)) }

pub fn ask(
  student: TestClient,
  edition_id: Int,
  range: (Int, Int),
  formats: [Format],
  on_day: Int,
) -> Reply {
  body = json.object()
    .put("edition_id", edition_id)
    .put("first_page", range.0)
    .put("last_page", range.1)
    .put("formats", formats)
    .put("class_at", march(on_day))
  student.post("/requests", body.finish())
}

pub fn change_formats(client: TestClient, request_id: Int, formats: [Format]) -> Reply {
  client.patch("/requests/{request_id}", formats_body(formats))
}

pub fn cancel(client: TestClient, request_id: Int) -> Reply {
  client.post("/requests/{request_id}/cancel", "")
}

// Describes a job as in "braille 1-10 by 05", where 05 is the `day_of` its class.
pub fn describe(job: Reply) -> Text { describe_item(json.parse(job.body).root()) }

fn describe_item(job: json.Node) -> Text {
  range = "{job.at("first_page").int()}-{job.at("last_page").int()}"
  due = job.at("needed_by")
  day = if due.opt_text() is none { "never" } else { day_of(due.decode<Moment>()).zero_pad(2) }
  "{job.at("format").text()} {range} by {day}"
}

pub fn queue() -> List<Text> {
  json.parse(admin().get("/queue").body).at("items").items().map(job => describe_item(job))
}

pub fn take_next(converter: TestClient, formats: [Format] = Format.all) -> Reply {
  converter.post("/jobs", formats_body(formats))
}

// The file's text is "pages 1-5", or whatever its range is.
pub fn deliver(converter: TestClient, job_id: Int, range: (Int, Int)) -> Reply {
  query = "first_page={range.0}&last_page={range.1}&file_name=part.brf"
  converter.post("/jobs/{job_id}/portions?{query}", "pages {range.0}-{range.1}", :text)
}

pub fn release_job(holder: TestClient, job_id: Int) -> Reply {
  holder.post("/jobs/{job_id}/release", "")
}

pub fn pass(proofreader: TestClient, portion_id: Int) -> Reply {
  proofreader.post("/portions/{portion_id}/pass", "")
}

pub fn reject(proofreader: TestClient, portion_id: Int, note: Str = "Typos") -> Reply {
  proofreader.post("/portions/{portion_id}/reject", note_body(note))
}

pub fn release_portion(holder: TestClient, portion_id: Int) -> Reply {
  holder.post("/portions/{portion_id}/release", "")
}

pub data Team { converter: TestClient, proofreader: TestClient }

pub fn hire_team() -> Team {
  Team { converter: join("con", :converter), proofreader: join("pat", :proofreader) }
}

// Delivers the next job in one portion, and returns that portion's id.
pub fn Team.convert_next(self, formats: [Format] = Format.all) -> Int {
  job = take_next(@converter, formats)
  range = (job.int_at("first_page"), job.int_at("last_page"))
  deliver(@converter, job.int_at("id"), range).int_at("id")
}

pub fn Team.take_portion(self, formats: [Format] = Format.all) -> Reply {
  @proofreader.post("/portions/take", formats_body(formats))
}

pub fn Team.pass_next(self) -> Int {
  pass(@proofreader, @take_portion().int_at("id")).int_at("id")
}

pub fn Team.reject_next(self) -> Int {
  reject(@proofreader, @take_portion().int_at("id")).int_at("id")
}

pub fn Team.finish_next(self, formats: [Format] = Format.all) -> Int {
  _ = @convert_next(formats)
  @pass_next()
}

pub fn download(reader: TestClient, request_id: Int, portion_id: Int) -> Reply {
  reader.get("/requests/{request_id}/portions/{portion_id}/file")
}

pub fn download_as_staff(worker: TestClient, portion_id: Int) -> Reply {
  worker.get("/portions/{portion_id}/file")
}

pub fn complain(
  student: TestClient,
  request_id: Int,
  portion_id: Int,
  note: Str = "Typos",
) -> Reply {
  student.post("/requests/{request_id}/portions/{portion_id}/complaints", note_body(note))
}

pub fn dismiss(complaint_id: Int, note: Str = "The print has that too") -> Reply {
  admin().post("/complaints/{complaint_id}/dismiss", note_body(note))
}

pub fn recall(portion_id: Int, note: Str = "Table 2 is missing") -> Reply {
  admin().post("/portions/{portion_id}/recall", note_body(note))
}

// Has some pages of one chapter pass, which sets the format's pace. The queue has to be empty.
pub fn Team.set_pace(self, edition_id: Int, range: (Int, Int), format: Format) {
  _ = ask(join("zed", :student), edition_id, range, [format], 2)
  _ = @finish_next()
}

// What the report says of a student's first reading, as in "on time in 0.4 days".
pub fn verdict_on(name: Str) -> Text {
  report = json.parse(admin().get("/reports/readings").body)
  line = report.at("readings").items().first_where(each => each.at("student_name").text() == name)
    else panic("the student has an open request")
  verdict = if line.at("is_late").bool() { "late" } else { "on time" }
  if line.at("expected_at").opt_text() is none { return "{verdict} and not expected" }
  days = (line.at("expected_at").decode<Moment>() - now()).float_seconds() / 86_400.0
  "{verdict} in {days.to_fixed(1)} days"
}

// The statuses of a student's requests, in order of their classes.
pub fn statuses(student: TestClient) -> List<Text> {
  json.parse(student.get("/requests").body)
    .at("items")
    .items()
    .map(item => item.at("status").text())
}

pub fn pages_left(student: TestClient, request_id: Int) -> List<Int> {
  shown = json.parse(student.get("/requests/{request_id}").body)
  shown.at("chapters").items().list().flat_map(part => part.at("pages_left").decode<List<Int>>())
}

pub data Class { lecturer: TestClient, course_id: Int }

pub fn new_class(lecturer_name: Str = "lee") -> Class {
  (id, lecturer) = add_account(lecturer_name, :lecturer)
  body = json.object().put("name", "Physics").put("lecturer_id", id).finish()
  Class { lecturer, course_id: admin().post("/courses", body).int_at("id") }
}

pub fn assignment(edition_id: Int, range: (Int, Int), on_day: Int) -> Text {
  json.object()
    .put("edition_id", edition_id)
    .put("first_page", range.0)
    .put("last_page", range.1)
    .put("class_at", march(on_day))
    .finish()
}

pub fn Class.assign(self, edition_id: Int, range: (Int, Int), on_day: Int) -> Reply {
  @lecturer.post("/courses/{@course_id}/readings", assignment(edition_id, range, on_day))
}

pub fn Class.reassign(
  self,
  reading_id: Int,
  edition_id: Int,
  range: (Int, Int),
  on_day: Int,
) -> Reply {
  change_reading(@lecturer, reading_id, assignment(edition_id, range, on_day))
}

pub fn change_reading(teacher: TestClient, reading_id: Int, change: Str) -> Reply {
  teacher.patch("/readings/{reading_id}", change)
}

pub fn drop_reading(teacher: TestClient, reading_id: Int) -> Reply {
  teacher.delete("/readings/{reading_id}")
}

pub fn ask_for_reading(student: TestClient, reading_id: Int, formats: [Format]) -> Reply {
  student.post("/readings/{reading_id}/requests", formats_body(formats))
}
