// A student follows a request chapter by chapter, and collects each portion as soon as it passes.
import error
import format { Flat }
import json { Json }
import sql { Row }
import server/db { Tx }
import server/http
import server/row
import server/verbs { Verbs }
import ./access { Bearer, Reader }
import ./editions
import ./lifecycle { Request }
import ./pages { Format, PageNumber, is_ready }
import ./schedule

pub fn add_routes(edit router: http.Router<Bearer>) {
  router.query("GET /requests/:id", show_request)
  router.query("GET /requests/:id/portions/:portion_id/file", download)
}

// The part of a chapter that a request covers.
data Chapter { chapter: Int, first_page: Int, last_page: Int, pages_left: List<Int> = [] }

data ReadyPortion is Row {
  id: Int,
  format: Format,
  first_page: PageNumber,
  last_page: PageNumber,
  file_name: Text,
}

data RecalledPortion is Row {
  id: Int,
  format: Format,
  first_page: PageNumber,
  last_page: PageNumber,
  file_name: Text,
  note: Text,
}

data RequestInFull is Json {
  request: Flat<Request>,
  chapters: List<Chapter>,
  portions: List<ReadyPortion>,
  recalled_portions: List<RecalledPortion>,
}

fn show_request(reader: Reader, edit tx: Tx, id: Int) -> RequestInFull {
  request = error.found(tx.find<Request>(access.requests(reader), id))
  edition = editions.get(edit tx, request.edition_id)
  progress = schedule.progress_of(edit tx, edition)

  var chapters = Map<Int, Chapter>()
  for page in request.first_page..=request.last_page {
    chapter = edition.chapter_of(page)
    edit part =
      chapters.get_or_insert(chapter, Chapter { chapter, first_page: page, last_page: page })
    part.last_page = page
    if not is_ready(progress[page - 1], request.formats) { part.pages_left.push(page) }
  }

  portions =
    tx.all<ReadyPortion>("select * from {access.portions_for(reader, id)} order by first_page, id")

  // The constraint recall_has_note gives each of these a note. The test for null drops no row, and
  // only shows the check of statements that the column can be read as a Text.
  recalled_portions = tx.all<RecalledPortion>("""
    select * from {access.recalled_portions_for(reader, id)} where note is not null
    order by first_page, id
    """)
  RequestInFull { request: Flat(request), chapters: chapters.values(), portions, recalled_portions }
}

fn download(reader: Reader, edit tx: Tx, id: Int, portion_id: Int) -> http.Response {
  portion = error.found(tx.find<ReadyPortion>(access.portions_for(reader, id), portion_id))
  content = tx.one<List<u8>>(
    "select content from {access.files_for(reader, id)} where portion_id = {portion_id}"
  )
  http.download(portion.file_name, row.required(content))
}
