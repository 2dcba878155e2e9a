// No route should be able to break the database's rules, so these send it plain statements.
import keys { KeyChecks }
import sql
import server/scenarios
import server/test_db
import ./office {
  ask, ask_for_reading, hire_team, join, new_class, new_edition, test_keys, with_server,
}

with scenarios
with Keys, KeyChecks = test_keys()

fn refuses(rule: Str, statement: sql.Statement) -> Bool {
  with db.Pool = db.new_pool(), db.Db = test_db.of_scene() {
    db.transaction(tx => tx.execute(statement)) catch e {
      if e.cause is :duplicate(name) | :constraint(name) { return name == rule }
      return "{e}".contains(rule)
    }
  }

  false
}

const verdict_stands: Str = "only_a_recall_changes_a_verdict"

test "the database refuses each write that would break a rule" {
  with_server(() => {
    (ann, edition, team) = (join("ann", :student), new_edition(), hire_team())
    _ = ask(ann, edition, (1, 2), [:braille], 2)
    _ = ask(ann, edition, (3, 4), [:braille], 3)
    _ = ask_for_reading(ann, new_class().assign(edition, (5, 6), 4).int_at("id"), [:braille])

    // Pages 1 and 2 have passed, 3 and 4 are delivered, and 5 and 6 are queued.
    _ = team.finish_next()
    _ = team.convert_next()

    filled = "filled_request_has_passed"
    expect refuses(filled, "update request set status = 'filled' where first_page = 3")
    expect refuses(filled, "update request set formats = array['audio'] where first_page = 1")
    expect refuses("passed_page_was_proofread", "update page set stage = 'passed' where number = 3")
    expect refuses(verdict_stands, "update portion set note = 'Typos' where first_page = 1")
    expect refuses("admin_has_one_token", "update account set token_hash = 'a' where id = 1")
    expect refuses("edition_never_changes", "update edition set label = '2nd'")
    expect refuses(
      "request_starts_open",
      """
        insert into request (student_id, edition_id, first_page, last_page, formats, class_at, status)
        values (2, 1, 9, 9, array['text'], now(), 'filled')
        """,
    )

    expect refuses("page_made_once", "insert into page select * from page where number = 5")
    expect refuses("passed_page_is_kept_until_recall", "delete from page where number = 1")
    expect refuses(
      "passed_page_never_changes",
      "update page set stage = 'proofreading' where number = 1",
    )

    needed = "open_request_has_its_pages"
    expect refuses(needed, "delete from page where number = 5")
    expect refuses(
      needed,
      "update page set needed_by = needed_by + interval '1 day' where number = 5",
    )
    expect refuses("request_follows_its_reading", "update reading set last_page = 7")
  })
}

test "the database refuses a recall that's half done, and any way back from one" {
  with_server(() => {
    (ann, edition, team) = (join("ann", :student), new_edition(), hire_team())
    requests = [1, 2, 3, 4].map(page => ask(ann, edition, (page, page), [:braille], 1 + page))

    // Portion 1 fills a request, 2 has passed for a canceled one, 3 is recalled and 4 is rejected.
    for _ in 0..3 { _ = team.finish_next() }
    _ = team.convert_next()
    _ = team.reject_next()
    _ = office.cancel(ann, requests[1].int_at("id"))
    _ = office.recall(3)

    expect refuses(
      "recalled_portion_fills_no_request",
      """
        with removed as (delete from page where portion_id = 1)
        update portion set status = 'recalled', note = 'Typos' where id = 1
        """,
    )
    expect refuses(
      "passed_page_was_proofread",
      "update portion set status = 'recalled', note = 'Typos' where id = 2",
    )
    expect refuses("recall_has_note", "update portion set status = 'recalled' where id = 2")
    expect refuses(verdict_stands, """
      with removed as (delete from page where portion_id = 2)
      update portion set status = 'recalled', note = 'Typos', last_page = 9 where id = 2
      """)
    expect refuses(verdict_stands, "update portion set status = 'passed' where id = 3")
    expect refuses(verdict_stands, "update portion set note = 'Fine' where id = 3")
    expect refuses(verdict_stands, "update portion set status = 'recalled' where id = 4")
  })
}

test "the database keeps a complaint in step with its portion" {
  with_server(() => {
    ann = join("ann", :student)
    request = ask(ann, new_edition(), (1, 2), [:braille], 2).int_at("id")
    portion = hire_team().finish_next()
    _ = office.complain(ann, request, portion)
    _ = office.cancel(ann, request)
    expect refuses("closed_complaint_has_answer", "update complaint set status = 'dismissed'")
    expect refuses(
      "open_complaint_is_of_passed_portion",
      "with removed as (delete from page) update portion set status = 'recalled', note = 'Typos'",
    )

    _ = office.recall(portion)
    expect refuses("answer_is_final", "update complaint set status = 'dismissed'")
  })
}

test "the database refuses a change of formats that also moves its request" {
  with_server(() => {
    (ann, edition) = (join("ann", :student), new_edition())
    _ = ask_for_reading(ann, new_class().assign(edition, (1, 5), 4).int_at("id"), [:braille])
    _ = new_edition("2nd")

    // No other rule looks at a canceled request's pages or class.
    _ = office.cancel(ann, 1)
    kept = "new_formats_keep_pages_and_class"
    expect refuses(kept, "update request set formats = array['text'], reading_id = null")
    expect refuses(kept, "update request set formats = array['text'], edition_id = 2")
    expect refuses(kept, "update request set formats = array['text'], first_page = 2")
    expect refuses(kept, "update request set formats = array['text'], last_page = 4")
    expect refuses(kept, "update request set formats = array['text'], class_at = now()")
  })
}

test "the database refuses to reopen a request after its class, or for a dropped reading" {
  with_server(() => {
    (ann, edition) = (join("ann", :student), new_edition())
    _ = ask(ann, edition, (1, 2), [:braille], 2)
    _ = hire_team().finish_next()
    stays = "past_request_never_reopens"
    expect refuses(stays, "update request set status = 'open', is_dropped = true")
    scenarios.move_clock(48h)
    expect refuses(stays, "update request set status = 'open'")
  })
}

test "the database refuses a change of formats that opens a student's 1,001st request" {
  with_server(() => {
    _ = ask(join("ann", :student), new_edition(), (1, 1), [:braille], 2)
    _ = hire_team().finish_next()
    expect refuses(
      "new_formats_reopen_within_limits",
      """
        with others as (
          insert into request (student_id, edition_id, first_page, last_page, formats, class_at, status)
          select student_id, edition_id, first_page, last_page, formats, class_at, 'open'
          from request, generate_series(1, 1000))
        update request set status = 'open', formats = array['text', 'braille']
        """,
    )
  })
}

test "the database refuses to change a reading from 14 days after its class" {
  with_server(() => {
    _ = new_class().assign(new_edition(), (1, 5), 2)
    scenarios.move_clock(office.noon(16) - office.now())
    expect refuses("old_reading_never_changes", "update reading set class_at = now()")
  })
}
