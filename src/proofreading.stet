// A proofreader takes a portion, and then passes or rejects all of it. A coordinator can recall
// one that has passed.
import error
import server/db { Tx }
import server/http
import server/verbs { Verbs }
import ./access { Bearer, Coordinator, PortionHolder, Proofreader, Turn }
import ./complaints
import ./jobs { Skills }
import ./lifecycle
import ./portions { Portion, Remark }
import ./schedule

pub fn add_routes(edit router: http.Router<Bearer>) {
  router.change("POST /portions/take", take_portion)
  router.change("POST /portions/:id/pass", pass)
  router.change("POST /portions/:id/reject", reject)
  router.change("POST /portions/:id/release", release)
  router.change("POST /portions/:id/recall", recall)
}

// Hands out the portion for the earliest class. Those that nobody is waiting for come last.
// Ties go by edition and page, as jobs do, because the forecast counts on that order.
fn take_portion(proofreader: Proofreader, edit tx: Tx, skills: Skills) -> Portion {
  turn = access.wait_for_turn(edit tx, proofreader)
  id = tx.one<Int>("""
    select id from {portions.portions_of(proofreader.widen())}
    where status = 'delivered' and format = any({skills.formats}::text[])
    order by needed_by nulls last, edition_id, first_page, id limit 1
    """)
    else fail error.conflict("No portion is waiting in those formats.", code: "nothing_waiting")

  tx.must_change("""
    update {access.portions_to_take(turn, proofreader)}
    set status = 'taken', proofreader_id = {proofreader.id}, taken_at = now() where id = {id}
    """)
  portions.get(edit tx, proofreader.widen(), id)
}

fn pass(proofreader: Proofreader, edit tx: Tx, id: Int) -> Portion {
  turn = access.wait_for_turn(edit tx, proofreader)
  portion = judge(edit tx, turn, proofreader, id, :passed, note: none)
  tx.execute("""
    update {access.editable_pages(turn)} set stage = 'passed', needed_by = null
    where portion_id = {id}
    """)
  schedule.replan(edit tx, turn, portion.edition_id)
  portions.get(edit tx, proofreader.widen(), id)
}

// Any of its pages that are still needed are queued again, for their own class.
fn reject(proofreader: Proofreader, edit tx: Tx, id: Int, rejection: Remark) -> Portion {
  turn = access.wait_for_turn(edit tx, proofreader)
  portion = judge(edit tx, turn, proofreader, id, :rejected, rejection.note)
  tx.execute("delete from {access.editable_pages(turn)} where portion_id = {id}")
  schedule.replan(edit tx, turn, portion.edition_id)
  portions.get(edit tx, proofreader.widen(), id)
}

fn judge(
  edit tx: Tx,
  turn: Turn,
  proofreader: Proofreader,
  id: Int,
  verdict: portions.Status,
  note: Str?,
) -> Portion {
  portion = portions.get(edit tx, proofreader.widen(), id)
  changed = tx.execute_and_count("""
    update {access.portions_held(turn, proofreader.widen())}
    set status = {verdict}, note = {note}, judged_at = now() where id = {id}
    """)
  if changed == 0 { fail not_held() }
  portion
}

// Puts the portion back, for any proofreader to take.
fn release(holder: PortionHolder, edit tx: Tx, id: Int) {
  turn = access.wait_for_turn(edit tx, holder)
  portion = portions.get(edit tx, holder.widen(), id)
  changed = tx.execute_and_count("""
    update {access.portions_held(turn, holder)}
    set status = 'delivered', proofreader_id = null, taken_at = null where id = {portion.id}
    """)
  if changed == 0 { fail not_held() }
}

fn not_held() -> error.Error {
  error.conflict("That portion isn't waiting for your verdict.", code: "not_held")
}

// Its pages count as never made. The file stays, for the staff to mend.
fn recall(coordinator: Coordinator, edit tx: Tx, id: Int, reason: Remark) -> Portion {
  turn = access.wait_for_turn(edit tx, coordinator)
  portion = portions.get(edit tx, coordinator.widen(), id)
  if portion.status != :passed {
    fail error.conflict("Only a passed portion can be recalled.", code: "not_passed")
  }

  tx.must_change("""
    update {access.portions_to_recall(turn, coordinator)}
    set status = 'recalled', note = {reason.note} where id = {id}
    """)
  tx.execute("delete from {access.editable_pages(turn)} where portion_id = {id}")
  complaints.uphold(edit tx, turn, coordinator, id, reason.note)
  lifecycle.follow_recall(edit tx, turn, portion.edition_id)
  schedule.replan(edit tx, turn, portion.edition_id)
  portions.get(edit tx, coordinator.widen(), id)
}
