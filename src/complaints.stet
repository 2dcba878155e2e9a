// A student tells the coordinators of a bad file. They dismiss the complaint, or recall the file.
import error
import json { Json }
import sql { Row }
import server/db { Page, Tx }
import server/http { Created }
import server/owned
import server/row_ids { Id }
import server/verbs { Verbs }
import ./access { Bearer, Complaints, Coordinator, Reader, Student, Turn }
import ./portions { Remark }

pub fn add_routes(edit router: http.Router<Bearer>) {
  router.change("POST /requests/:id/portions/:portion_id/complaints", add_complaint)
  router.read("GET /complaints", list_complaints)
  router.change("POST /complaints/:id/dismiss", dismiss)
}

// A complaint is upheld when its portion is recalled.
type Status = open | dismissed | upheld
Status is Json, Row

data Complaint is Json, Row {
  id: Id<Complaints>,
  student_id: Int,
  request_id: Int,
  portion_id: Int,
  note: Text,
  status: Status,
  answer: Text?,  // the note of its dismissal or of the recall
}

fn add_complaint(
  student: Student,
  edit tx: Tx,
  id: Int,
  portion_id: Int,
  new: Remark,
) -> Created<Complaint> {
  turn = access.wait_for_turn(edit tx, student)
  readable = access.portions_for(student.widen(), id)
  _ = error.found(tx.one<Int>("select id from {readable} where id = {portion_id}"))

  complaint = tx.execute_one<Complaint>("""
    insert into {access.complaints_to_make(turn, student)}
      (student_id, request_id, portion_id, note, status)
    values ({student.id}, {id}, {portion_id}, {new.note}, 'open')
    on conflict do nothing returning *
    """)
    else fail error.conflict("You've already reported that portion.", code: "already_reported")
  Created(complaint)
}

data Filter is http.Query { status: Status? = none }

fn list_complaints(reader: Reader, filter: Filter, paging: owned.Wanted<100>) -> Page<Complaint> {
  var rows = access.complaints(reader)
  if filter.status is some(status) { rows = rows.where("status = {status}") }
  db.page<Complaint>(rows, "id", paging.page())
}

fn dismiss(coordinator: Coordinator, edit tx: Tx, id: Int, answer: Remark) -> Complaint {
  turn = access.wait_for_turn(edit tx, coordinator)
  _ = error.found(tx.find<Complaint>(access.complaints(coordinator.widen()), id))
  tx.execute_one<Complaint>("""
    update {access.complaints_to_answer(turn, coordinator)}
    set status = 'dismissed', answer = {answer.note} where id = {id} returning *
    """)
    else fail error.conflict("That complaint has been answered.", code: "not_open")
}

pub fn uphold(edit tx: Tx, turn: Turn, coordinator: Coordinator, portion_id: Int, answer: Str) {
  tx.execute("""
    update {access.complaints_to_answer(turn, coordinator)}
    set status = 'upheld', answer = {answer} where portion_id = {portion_id}
    """)
}
