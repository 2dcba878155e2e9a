// Keeps the queue in step with the requests. Every change to an edition's requests or pages, or to
// the office's formats, ends with `replan`, in the same transaction.
import sql { Row }
import server/db { Tx }
import ./access { Turn }
import ./editions { Edition }
import ./formats
import ./lifecycle
import ./pages { Format, PageNumber, Progress, Stage }
import ./plan { Deadlines }

data PageRow is Row {
  edition_id: Int,
  format: Format,
  number: PageNumber,
  chapter: Int,
  stage: Stage,
  needed_by: Moment?,
}

// Pass `keeps_deadlines` when work has been taken or delivered. That can tip a chapter toward
// another format, but everyone still needs what they did, so no page that stays gets a later class.
pub fn replan(edit tx: Tx, turn: Turn, edition_id: Int, keeps_deadlines: Bool = false) {
  edition = editions.get(edit tx, edition_id)
  stored = page_rows(edit tx, edition)
  open = lifecycle.open_requests(edit tx, turn, edition_id)
  made = formats.made(edit tx)

  progress = progress_in(edition, stored)
  chapters = List.filled_by(progress.size, at => edition.chapter_of(at + 1))
  deadlines = plan.plan(open.map(request => request.need()), made, progress, chapters)
  update_pages(edit tx, turn, edition_id, stored, deadlines, keeps_deadlines)
  queue_pages(edit tx, turn, edition, progress, deadlines)
  lifecycle.fill_finished(edit tx, turn, open, progress)
}

// An edition with no open request has nothing queued.
pub fn replan_every_edition(edit tx: Tx, turn: Turn) {
  edition_ids = lifecycle.editions_with_open_requests(edit tx, turn)
  for edition_id in edition_ids { replan(edit tx, turn, edition_id) }
}

pub fn progress_of(edit tx: Tx, edition: Edition) -> List<Progress> {
  progress_in(edition, page_rows(edit tx, edition))
}

fn page_rows(edit tx: Tx, edition: Edition) -> List<PageRow> {
  tx.all<PageRow>("select * from {access.pages()} where edition_id = {edition.id}")
}

fn progress_in(edition: Edition, stored: [PageRow]) -> List<Progress> {
  var progress = List.filled(edition.page_count, Progress {})
  for row in stored { progress[row.number - 1].set(row.format, row.stage) }
  progress
}

// Gives each stored page its new deadline. One that nobody needs leaves the queue, but work that
// has been started stays, for later requests to reuse.
fn update_pages(
  edit tx: Tx,
  turn: Turn,
  edition_id: Int,
  stored: [PageRow],
  deadlines: [Deadlines],
  keeps_deadlines: Bool,
) {
  var changed = Map<(Format, Moment?), List<Int>>()
  for row in stored {
    needed_by = deadlines[row.number - 1].get(row.format)
    if keeps_deadlines
        and needed_by is some(planned)
        and row.needed_by is some(due)
        and due < planned {
      continue
    }

    if needed_by != row.needed_by {
      changed.get_or_insert((row.format, needed_by), []).push(row.number)
    }
  }

  for (format, needed_by), numbers in changed {
    rows = access.editable_pages(turn)
      .where("edition_id = {edition_id} and format = {format} and number = any({numbers})")
    if needed_by is none { tx.execute("delete from {rows} where stage = 'queued'") }
    tx.execute("update {rows} set needed_by = {needed_by}")
  }
}

// Queues each page that's wanted in a format that it has no row for.
fn queue_pages(
  edit tx: Tx,
  turn: Turn,
  edition: Edition,
  progress: [Progress],
  deadlines: [Deadlines],
) {
  var added = List<PageRow>()
  for format in Format.all {
    for number in 1..=edition.page_count {
      needed_by = deadlines[number - 1].get(format)
      if needed_by is none or progress[number - 1].get(format) is not none { continue }
      added.push(PageRow {
        edition_id: edition.id.value,
        format,
        number,
        chapter: edition.chapter_of(number),
        stage: :queued,
        needed_by,
      })
    }
  }

  _ = tx.insert_all(access.editable_pages(turn), added)
}
