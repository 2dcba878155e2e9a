// The formats that the office makes. Coordinators set them, and until then it makes all three.
import json { Json }
import sql { Row }
import server/db { Tx }
import server/http { SignedIn }
import server/row
import server/verbs { Verbs }
import ./access { Bearer, Coordinator }
import ./pages { Formats, in_order }
import ./schedule

pub fn add_routes(edit router: http.Router<Bearer>) {
  router.read("GET /formats", show_formats)

  // Moving 100,000 queued pages has taken up to 12 s, so a long queue would pass the usual 30 s.
  router.with(http.Options { time_limit: 10m }, group => group.change("PUT /formats", set_formats))
}

data Made is Json, Row { formats: Formats }

fn select_made() -> sql.Statement<Made> { "select formats from {access.office()}" }

pub fn made(edit tx: Tx) -> Formats { row.required(tx.one<Made>(select_made())).formats }

fn show_formats(_: SignedIn<Bearer>) -> Made { row.required(db.one<Made>(select_made())) }

fn set_formats(coordinator: Coordinator, edit tx: Tx, new: Made) -> Made {
  turn = access.wait_for_turn(edit tx, coordinator)
  formats = in_order(new.formats)
  tx.must_change(
    "update {access.editable_office(turn, coordinator)} set formats = {formats}::text[]"
  )
  schedule.replan_every_edition(edit tx, turn)
  Made { formats }
}
