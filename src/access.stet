// Who is calling, and which rows they may reach. A statement takes each table from one of these
// functions, so a handler can't forget whose the rows are.

import error
import json { Json }
import keys
import sql { Row }
import server/auth
import server/db { Tx }
import server/http { SignedIn }
import server/row
import server/row_ids
import server/tables
import server/verbs { NoDatabase }

// ## Callers

pub type Role = student | lecturer | converter | proofreader | coordinator
pub Role is Json
pub Role is Row

// A handler's first parameter is one of these, and any other role gets 403.
pub type Coordinator = OneOf<Coordinators>
pub type Student = OneOf<Students>
pub type Reader = OneOf<StudentsAndCoordinators>
pub type Teacher = OneOf<LecturersAndCoordinators>
pub type Converter = OneOf<Converters>
pub type JobHolder = OneOf<ConvertersAndCoordinators>
pub type Proofreader = OneOf<Proofreaders>
pub type PortionHolder = OneOf<ProofreadersAndCoordinators>
pub type Worker = OneOf<AllWorkers>

pub trait Roles { const allowed: List<Role> }

pub type Coordinators {}
pub Coordinators is Roles { allowed = [:coordinator] }

pub type Students {}
pub Students is Roles { allowed = [:student] }

pub type StudentsAndCoordinators {}
pub StudentsAndCoordinators is Roles { allowed = [:student, :coordinator] }

pub type LecturersAndCoordinators {}
pub LecturersAndCoordinators is Roles { allowed = [:lecturer, :coordinator] }

pub type Converters {}
pub Converters is Roles { allowed = [:converter] }

pub type ConvertersAndCoordinators {}
pub ConvertersAndCoordinators is Roles { allowed = [:converter, :coordinator] }

pub type Proofreaders {}
pub Proofreaders is Roles { allowed = [:proofreader] }

pub type ProofreadersAndCoordinators {}
pub ProofreadersAndCoordinators is Roles { allowed = [:proofreader, :coordinator] }

pub type AllWorkers {}
pub AllWorkers is Roles { allowed = [:converter, :proofreader, :coordinator] }

// Whose token a call came with. The admin's isn't stored, so it has no hash.
pub type Bearer { id: Int, token_hash: [u8; 32]? }

pub check OneOf<R> { pub readonly id: Int, role: Role, token_hash: [u8; 32]? }

pub OneOf<R: Roles> is verbs.Caller<Bearer> {
  checks = Role.all.filter(role => not R.allowed.has(role)).map(role => role.name)

  fn admit(take by: SignedIn<Bearer>, _given: (), edit _tx: NoDatabase) -> OneOf<R> {
    role = Role.all[by.role]
    if not R.allowed.has(role) { fail error.forbidden() }
    OneOf { id: by.id.id, role, token_hash: by.id.token_hash }
  }
}

// Returns the same caller, as one of a wider set of roles.
pub fn OneOf.widen<R, Wider: Roles>(self) -> OneOf<Wider> {
  require Wider.allowed.has(@role)

  OneOf { id: @id, role: @role, token_hash: @token_hash }
}

// The first migration adds this account, which is a coordinator.
pub const admin_id = 1

data TokenOwner is Row { id: Int, role: Role }

// The admin's token is a setting. Every other is stored, as its hash.
pub fn sign_in(request: http.SignInRequest, admin_token: keys.Key) -> auth.SignIn<Bearer> {
  proof = auth.verify_key("ADMIN_TOKEN", request.bearer(), admin_token) catch e {
    return auth.key_unavailable(e)
  }

  if proof is not none {
    admin = Bearer { id: admin_id, token_hash: none }
    return auth.by_proof_lookup_with_id(proof, _ => :found(admin, Int(Role.coordinator)), id_of)
  }

  auth.by_hash_with_id(request.bearer(), find_bearer, id_of)
}

fn find_bearer(take hash: [u8; 32]) -> auth.LookupResult<Bearer> {
  owner = Accounts.whole().find_by_token<TokenOwner>("token_hash", hash) else return :unknown
  :found(Bearer { id: owner.id, token_hash: hash }, Int(owner.role))
}

// Idempotency keys go by this, so they outlast a change of token.
fn id_of(bearer: Bearer) -> Text { "{bearer.id}" }

// ## Taking turns
// Changes take turns, across all copies of the server. A handler waits for its turn before it reads
// any row that can change, so what it has checked is still true when it commits.

type Turns {}
Turns is tables.Shared { name = "turn" }

// Shows that this transaction holds the lock, and that its caller's token is still good. No table
// can be written without one.
pub check Turn {}

pub fn wait_for_turn<R>(edit tx: Tx, caller: OneOf<R>) -> Turn {
  _ = row.required(tx.one<Int>("select id from {Turns.rows()} for update"))

  // The token may have been replaced while the call's body arrived, or while it waited for the
  // lock.
  if caller.token_hash is some(hash)
      and tx.one<Int>("select id from {Accounts.rows()} where token_hash = {hash}") is none {
    fail error.new(401, code: "token_replaced")
  }

  Turn {}
}

// ## Tables

pub type Accounts {}

Accounts is tables.Shared {
  name = "account"
  fixed = ["role"]
}

pub fn accounts(_: Coordinator) -> sql.Rows<Accounts> { Accounts.rows().read_only() }

pub fn editable_accounts(_: Turn, _: Coordinator) -> sql.Writable<Accounts, sql.Everyone> {
  Accounts.rows()
}

pub type Office {}
Office is tables.Shared { name = "office" }

pub fn office() -> sql.Rows<Office> { Office.rows().read_only() }

pub fn editable_office(_: Turn, _: Coordinator) -> sql.Writable<Office, sql.Everyone> {
  Office.rows()
}

pub type Editions {}
Editions is tables.Shared { name = "edition" }

pub Editions is row_ids.Table {
  Key = Int
  fn column() -> row_ids.Column { Editions.whole().ids_in("id") }
}

pub fn editions() -> sql.Rows<Editions> { Editions.rows().read_only() }

pub fn editable_editions(_: Turn, _: Teacher) -> sql.Writable<Editions, sql.Everyone> {
  Editions.rows()
}

pub type Courses {}
Courses is tables.Shared { name = "course" }

pub Courses is row_ids.Table {
  Key = Int
  fn column() -> row_ids.Column { Courses.whole().ids_in("id") }
}

pub fn courses() -> sql.Rows<Courses> { Courses.rows().read_only() }

pub fn editable_courses(_: Turn, _: Coordinator) -> sql.Writable<Courses, sql.Everyone> {
  Courses.rows()
}

pub fn courses_taught(teacher: Teacher) -> sql.Rows<Courses> {
  if teacher.role == :coordinator {
    courses()
  } else {
    courses().where("lecturer_id = {teacher.id}")
  }
}

pub type Readings {}

Readings is tables.Shared {
  name = "reading"
  fixed = ["course_id"]
}

pub fn readings() -> sql.Rows<Readings> { Readings.rows().read_only() }

pub fn editable_readings(_: Turn, teacher: Teacher) -> sql.Writable<Readings, sql.Everyone> {
  Readings.rows().restrict_to("course_id in (select course.id from {courses_taught(teacher)})")
}

pub type Requests {}

Requests is tables.Shared {
  name = "request"
  fixed = ["student_id"]
}

// A request shows that its student has a disability, so only they and the coordinators reach it.
fn requests_of(reader: Reader) -> sql.Writable<Requests, sql.Everyone> {
  if reader.role == :coordinator { return Requests.rows() }
  Requests.rows().restrict_to("student_id = {reader.id}")
}

pub fn requests(reader: Reader) -> sql.Rows<Requests> { requests_of(reader).read_only() }

pub fn editable_requests(_: Turn, reader: Reader) -> sql.Writable<Requests, sql.Everyone> {
  requests_of(reader)
}

// Everyone's, whoever is calling. package.stet lets only lifecycle.stet call this.
pub fn requests_to_plan(_: Turn) -> sql.Writable<Requests, sql.Everyone> { Requests.rows() }

// These name no student.
pub type Pages {}
Pages is tables.Shared { name = "page" }

pub fn pages() -> sql.Rows<Pages> { Pages.rows().read_only() }

pub fn editable_pages(_: Turn) -> sql.Writable<Pages, sql.Everyone> { Pages.rows() }

pub type Jobs {}

Jobs is tables.Shared {
  name = "job"
  fixed = ["converter_id"]
}

// A converter reaches the jobs that they took, and a coordinator everyone's.
fn jobs_of(holder: JobHolder) -> sql.Writable<Jobs, sql.Everyone> {
  if holder.role == :coordinator { return Jobs.rows() }
  Jobs.rows().restrict_to("converter_id = {holder.id}")
}

pub fn jobs(holder: JobHolder) -> sql.Rows<Jobs> { jobs_of(holder).read_only() }

pub fn editable_jobs(_: Turn, converter: Converter) -> sql.Writable<Jobs, sql.Everyone> {
  jobs_of(converter.widen())
}

pub type Portions {}

Portions is tables.Shared {
  name = "portion"
  fixed = ["edition_id", "format", "first_page", "last_page"]
}

pub Portions is row_ids.Table {
  Key = Int
  fn column() -> row_ids.Column { Portions.whole().ids_in("id") }
}

pub type Files {}

Files is tables.Shared {
  name = "portion_file"
  fixed = ["portion_id", "content"]
}

// Workers see every portion, so that one converter can mend what another had rejected.
pub fn portions(_: Worker) -> sql.Rows<Portions> { Portions.rows().read_only() }

pub fn files(_: Worker) -> sql.Rows<Files> { Files.rows().read_only() }

fn portions_matching(reader: Reader, request_id: Int) -> sql.Rows<Portions> {
  Portions.rows().read_only().where("""
    exists (
      select 1 from {requests(reader)}
      where request.id = {request_id} and request.edition_id = portion.edition_id
        and portion.format = any(request.formats)
        and portion.first_page <= request.last_page and request.first_page <= portion.last_page)
    """)
}

// A student reaches a portion only while it's passed, and through a request of theirs that it helps
// to fill.
pub fn portions_for(reader: Reader, request_id: Int) -> sql.Rows<Portions> {
  portions_matching(reader, request_id).where("portion.status = 'passed'")
}

// They're told of these, but can't reach their files.
pub fn recalled_portions_for(reader: Reader, request_id: Int) -> sql.Rows<Portions> {
  portions_matching(reader, request_id).where("portion.status = 'recalled'")
}

pub fn files_for(reader: Reader, request_id: Int) -> sql.Rows<Files> {
  Files.rows()
    .read_only()
    .where("portion_id in (select portion.id from {portions_for(reader, request_id)})")
}

pub fn portions_to_deliver(_: Turn, _: Converter) -> sql.Writable<Portions, sql.Everyone> {
  Portions.rows().restrict_to("status = 'delivered'")
}

pub fn files_to_deliver(_: Turn, _: Converter) -> sql.Writable<Files, sql.Everyone> { Files.rows() }

pub fn portions_to_take(_: Turn, _: Proofreader) -> sql.Writable<Portions, sql.Everyone> {
  Portions.rows().where("status = 'delivered'")
}

// Those that await this proofreader's verdict. For a coordinator, those that await anyone's.
pub fn portions_held(_: Turn, holder: PortionHolder) -> sql.Writable<Portions, sql.Everyone> {
  taken = Portions.rows().where("status = 'taken'")
  if holder.role == :coordinator { taken } else { taken.where("proofreader_id = {holder.id}") }
}

pub fn portions_to_recall(_: Turn, _: Coordinator) -> sql.Writable<Portions, sql.Everyone> {
  Portions.rows().where("status = 'passed'")
}

pub type Complaints {}

Complaints is tables.Shared {
  name = "complaint"
  fixed = ["student_id", "request_id", "portion_id", "note"]
}

pub Complaints is row_ids.Table {
  Key = Int
  fn column() -> row_ids.Column { Complaints.whole().ids_in("id") }
}

// A complaint gives away a request, so it's as private as one.
fn complaints_of(reader: Reader) -> sql.Writable<Complaints, sql.Everyone> {
  if reader.role == :coordinator { return Complaints.rows() }
  Complaints.rows().restrict_to("student_id = {reader.id}")
}

pub fn complaints(reader: Reader) -> sql.Rows<Complaints> { complaints_of(reader).read_only() }

pub fn complaints_to_make(_: Turn, student: Student) -> sql.Writable<Complaints, sql.Everyone> {
  complaints_of(student.widen()).restrict_to("status = 'open'")
}

pub fn complaints_to_answer(_: Turn, _: Coordinator) -> sql.Writable<Complaints, sql.Everyone> {
  Complaints.rows().where("status = 'open'")
}
