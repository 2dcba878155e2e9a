// Courses, and the readings that their lecturers set for each class.
import error
import json { Json }
import sql { Row }
import time
import server/db { Page, Tx }
import server/http { Created, SignedIn }
import server/owned
import server/row
import server/row_ids { Id }
import server/verbs { Verbs }
import ./access { Bearer, Coordinator, Courses, Teacher }
import ./accounts { Name }
import ./editions
import ./lifecycle
import ./pages { PageNumber }
import ./schedule

pub fn add_routes(edit router: http.Router<Bearer>) {
  router.change("POST /courses", add_course)
  router.read("GET /courses", list_courses)
  router.change("POST /courses/:id/readings", add_reading)
  router.query("GET /courses/:id/readings", list_readings)
  router.change("PATCH /readings/:id", change_reading)
  router.change("DELETE /readings/:id", drop_reading)
}

data Course is Json, Row { id: Id<Courses>, name: Text, lecturer_id: Int }
data NewCourse is Json { name: Name, lecturer_id: Int }

fn add_course(coordinator: Coordinator, edit tx: Tx, new: NewCourse) -> Created<Course> {
  turn = access.wait_for_turn(edit tx, coordinator)
  lecturer_id = tx.one<Int>("""
    select id from {access.accounts(coordinator)} where id = {new.lecturer_id} and role = 'lecturer'
    """)
    else fail error.not_found("There's no such lecturer.")

  Created(row.required(tx.execute_one<Course>("""
    insert into {access.editable_courses(turn, coordinator)} (name, lecturer_id)
    values ({new.name}, {lecturer_id}) returning *
    """)))
}

fn list_courses(_: SignedIn<Bearer>, paging: owned.Wanted<100>) -> Page<Course> {
  db.page<Course>(access.courses(), "id", paging.page())
}

pub data Reading is Json, Row {
  id: Int,
  course_id: Int,
  edition_id: Int,
  first_page: PageNumber,
  last_page: PageNumber,
  class_at: Moment,
}

// What a lecturer decides about a reading.
data Assignment is Json, Row {
  edition_id: Int,
  first_page: PageNumber,
  last_page: PageNumber,
  class_at: Moment,
}

fn check_assignment(edit tx: Tx, assignment: Assignment) {
  editions.get(edit tx, assignment.edition_id)
    .check_pages(assignment.first_page, assignment.last_page)
  validate_class_at(assignment.class_at)
}

// Checks a time that a caller has sent. One in the past would put its pages ahead of everyone
// else's.
pub fn validate_class_at(class_at: Moment) {
  if class_at <= Clock.now() { fail error.bad_request("class_at has to be in the future.") }

  // An offset can carry a time past the last year that replies can write in RFC 3339.
  if class_at.ms() > time.max_millis { fail error.bad_request("class_at is after the year 9999.") }
}

fn add_reading(teacher: Teacher, edit tx: Tx, id: Int, new: Assignment) -> Created<Reading> {
  turn = access.wait_for_turn(edit tx, teacher)
  course = error.found(tx.find<Course>(access.courses_taught(teacher), id))
  check_assignment(edit tx, new)
  Created(row.required(tx.execute_one<Reading>("""
    insert into {access.editable_readings(turn, teacher)}
      (course_id, edition_id, first_page, last_page, class_at)
    values ({course.id}, {new.edition_id}, {new.first_page}, {new.last_page}, {new.class_at})
    returning *
    """)))
}

fn list_readings(
  _: SignedIn<Bearer>,
  edit tx: Tx,
  id: Int,
  paging: owned.Wanted<100>,
) -> Page<Reading> {
  course = error.found(tx.find<Course>(access.courses(), id))
  tx.page<Reading>(
    access.readings().where("course_id = {course.id}"),
    "class_at, id",
    paging.page(),
  )
}

// How long after its class a reading can still be changed. Any later, and it's more likely being
// reused than put off, which would move last term's requests. The database's rule
// old_reading_never_changes has this number too.
const time_to_change = 24h * 14

// The reply doesn't say whether any request followed, since that would tell the lecturer about a
// student's disability.
fn change_reading(
  teacher: Teacher,
  edit tx: Tx,
  id: Int,
  patch: http.Patch<Assignment>,
) -> Reading {
  turn = access.wait_for_turn(edit tx, teacher)
  readings = access.editable_readings(turn, teacher)
  before = error.found(tx.one<Assignment>("select * from {readings} where id = {id}"))
  if Clock.now() - before.class_at >= time_to_change {
    fail error.conflict(
      "That class was at least 14 days ago, so its reading can't be changed. Add a new reading.",
      code: "class_over",
    )
  }

  after = patch.applied_to(before)
  check_assignment(edit tx, after)

  reading = row.required(tx.execute_one<Reading>("""
    update {readings} set edition_id = {after.edition_id}, first_page = {after.first_page},
      last_page = {after.last_page}, class_at = {after.class_at}
    where id = {id} returning *
    """))
  lifecycle.follow_changed_reading(edit tx, turn, id)
  schedule.replan(edit tx, turn, after.edition_id)
  if before.edition_id != after.edition_id { schedule.replan(edit tx, turn, before.edition_id) }
  reading
}

fn drop_reading(teacher: Teacher, edit tx: Tx, id: Int) {
  turn = access.wait_for_turn(edit tx, teacher)
  readings = access.editable_readings(turn, teacher)
  reading = error.found(tx.find<Reading>(readings, id))
  lifecycle.follow_dropped_reading(edit tx, turn, id)
  tx.must_change("delete from {readings} where id = {id}")
  schedule.replan(edit tx, turn, reading.edition_id)
}
