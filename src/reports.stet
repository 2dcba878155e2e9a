// What coordinators watch: the pages that each student still lacks, and which readings will be
// late.
part lateness

import format { Flat }
import json { Json }
import sql { Row }
import time
import server/db { Tx }
import server/http
import server/row
import server/verbs { Verbs }
import ./access { Bearer, Coordinator }
import ./forecast { Outlook, Pace, Unfinished }
import ./formats
import ./jobs
import ./lifecycle { Request }
import ./pages { Format, Need, PageNumber, Progress, is_ready }
import ./portions

pub fn add_routes(edit router: http.Router<Bearer>) {
  router.read("GET /reports/students", report_students)
  router.read("GET /reports/readings", report_readings)
}

// ## The data that both reports read

// A request, with the names that the reports show beside it.
data NamedRequest is Row { request: Request, student_name: Text, title: Text }

data PassedPage is Row { edition_id: Int, format: Format, number: PageNumber }

data Workload {
  now: Moment,
  paces: [Pace; 3],          // in the order of Format.all
  made: List<Format>,        // by the office
  open: List<NamedRequest>,  // earliest class first
  unfinished: List<Unfinished>,
  passed: List<PassedPage>,  // those that an open request asks for
}

fn load(edit tx: Tx, coordinator: Coordinator) -> Workload {
  now = Clock.now()
  all_requests = access.requests(coordinator.widen())
  open = tx.all<NamedRequest>("""
    select request.*, account.name as student_name, edition.title
    from {all_requests}
      join {access.accounts(coordinator)} on account.id = request.student_id
      join {access.editions()} on edition.id = request.edition_id
    where request.status = 'open' order by request.class_at, request.id
    """)

  stalled_jobs = jobs.unfinished(coordinator.widen()).where("is_stalled")
  stalled_portions = portions.portions_of(coordinator.widen()).where("is_stalled")

  // A portion is proofread whole, so all of its pages go with the most urgent one.
  unfinished = tx.all<Unfinished>("""
    select page.edition_id, page.format, page.number, page.chapter,
      case when page.stage = 'converting' then 'converter'
        when portion.status = 'taken' then 'proofreader' else 'nobody' end as holder,
      case when page.stage = 'proofreading'
        then min(page.needed_by) over (partition by page.portion_id)
        else page.needed_by end as needed_by,
      page.stage = 'queued' as is_queued,
      (page.job_id in (select id from {stalled_jobs})
        or page.portion_id in (select id from {stalled_portions})) is true as is_stalled
    from {access.pages()}
      left join {access.portions(coordinator.widen())} on portion.id = page.portion_id
    where page.stage <> 'passed'
    """)
  passed = tx.all<PassedPage>("""
    select edition_id, format, number from {access.pages()}
    where stage = 'passed' and exists (
      select 1 from {all_requests}
      where request.status = 'open' and request.edition_id = page.edition_id
        and page.number between request.first_page and request.last_page)
    """)

  paces = [
    measure_pace(edit tx, coordinator, :text, now),
    measure_pace(edit tx, coordinator, :audio, now),
    measure_pace(edit tx, coordinator, :braille, now),
  ]

  Workload { now, paces, made: formats.made(edit tx), open, unfinished, passed }
}

// Only pages that passed count, so this is the pace of converters and proofreaders together.
fn measure_pace(edit tx: Tx, coordinator: Coordinator, measured: Format, now: Moment) -> Pace {
  passed_pages = row.required(tx.one<Size>("""
    select coalesce(sum(last_page - first_page + 1), 0)::bigint
    from {access.portions(coordinator.widen())}
    where status = 'passed' and format = {measured} and judged_at > {now - forecast.pace_period}
    """))
  first_job_at = tx.one<Moment>("""
    select taken_at from {access.jobs(coordinator.widen())} where format = {measured}
    order by taken_at limit 1
    """)
  forecast.pace(passed_pages, first_job_at else now, now)
}

// ## Assessing the open requests

data ReadingLine {
  request: Flat<Request>,
  student_name: Text,
  title: Text,
  remaining_pages: Int,
  expected_at: Moment?,
  is_late: Bool,
}

data StudentLine {
  student_id: Int,
  name: Text,
  open_requests: Int,
  late_requests: Int,
  remaining_pages: Int,  // A page that two of their requests lack counts once.
  next_class_at: Moment,
}

// One edition's pages, with page 1 at index 0.
data Book { progress: List<Progress>, outlook: List<Outlook> }

// Returns a Book for each edition that has an open request, as far as its last requested page.
fn books_of(workload: Workload) -> Map<Int, Book> {
  claim matches_rows(result, workload, workload.passed, workload.unfinished)

  var books = Map<Int, Book>()
  for each in workload.open {
    invariant matches_rows(books, workload, [], [])

    edit book = books.get_or_insert(each.request.edition_id, Book { progress: [], outlook: [] })
    book.progress.grow_to(each.request.last_page, Progress {})
    book.outlook.grow_to(each.request.last_page, Outlook {})
  }

  for at, page in workload.passed {
    invariant matches_rows(books, workload, workload.passed[..at], [])

    edit book = books[page.edition_id]
    book.progress[page.number - 1].set(page.format, :passed)
    book.outlook[page.number - 1].set(page.format, workload.now)
  }

  // A page that's stalled, that's queued in a format that isn't made, or that nobody needs any more
  // still takes its place in the line, but has no time in a Book.
  to_pass = forecast.pages_to_pass(workload.unfinished)
  for at, page in workload.unfinished {
    invariant matches_rows(books, workload, workload.passed, workload.unfinished[..at])

    edit book = books.get(page.edition_id) else continue
    if page.is_stalled or page.number > book.outlook.size { continue }
    if page.is_queued and not workload.made.has(page.format) { continue }
    if workload.paces[Int(page.format)].finish_time(to_pass[at], workload.now) is some(ready_at) {
      book.outlook[page.number - 1].set(page.format, ready_at)
    }
  }

  books
}

fn Book.pages_left(self, need: Need) -> List<Int> {
  List
    .filled_by(need.page_count(), at => need.first_page + at)
    .filter(page => not is_ready(@progress[page - 1], need.formats))
}

fn reading_lines(workload: Workload) -> List<ReadingLine> {
  // No open request is left out.
  claim result.map(line => line.request.value) == workload.open.map(each => each.request)

  // A reading is shown as late exactly when it will miss its class.
  claim if is_well_formed(workload) {
    every line in result { line.is_late == will_be_late(workload, line.request.value) }
  }

  // One that can only get a page from stalled work is never on time.
  claim every line in result {
    if is_well_formed(workload) and depends_on_stalled_work(workload, line.request.value) {
      line.is_late
    }
  }

  // Nor is one with a page that only waits in the queue of a format that isn't made.
  claim every line in result {
    if is_well_formed(workload) and depends_on_unmade_format(workload, line.request.value) {
      line.is_late
    }
  }

  // It's expected at the first time when it can be read.
  claim every line in result {
    every limit: Moment {
      if is_well_formed(workload) and limit.ms() <= time.max_millis {
        (line.expected_at is some(at) and at <= limit)
          == is_readable_by(workload, line.request.value, limit)
      }
    }
  }

  books = books_of(workload)
  workload.open.map(each => {
    (book, need) = (books[each.request.edition_id], each.request.need())
    expected = forecast.forecast(need, book.outlook)
    ReadingLine {
      request: Flat(each.request),
      student_name: each.student_name,
      title: each.title,
      remaining_pages: book.pages_left(need).size,
      expected_at: expected.expected_at,
      is_late: expected.is_late,
    }
  })
}

fn student_lines(workload: Workload) -> List<StudentLine> {
  // No student who has an open request is left out.
  claim every each in workload.open {
    any line in result { line.student_id == each.request.student_id }
  }

  claim if is_well_formed(workload) {
    every line in result {
      line.late_requests == workload.open.count(each => {
        each.request.student_id == line.student_id and will_be_late(workload, each.request)
      })
    }
  }

  books = books_of(workload)
  var lines = List<StudentLine>()
  for student_id, own in workload.open.group_by(each => each.request.student_id) {
    var lacking = Set<(Int, Int)>(), late_requests = 0
    for at, each in own {
      invariant if is_well_formed(workload) {
        late_requests == own[..at].count(done => will_be_late(workload, done.request))
      }

      (book, need) = (books[each.request.edition_id], each.request.need())
      for page in book.pages_left(need) { lacking.add((each.request.edition_id, page)) }
      is_late = forecast.forecast(need, book.outlook).is_late

      // Without this step, the search for the proof is a long one.
      prove if is_well_formed(workload) { is_late == will_be_late(workload, each.request) }
      if is_late { late_requests += 1 }
    }

    lines.push(StudentLine {
      student_id,
      name: own[0].student_name,
      open_requests: own.size,
      late_requests,
      remaining_pages: lacking.size,
      next_class_at: own[0].request.class_at,
    })
  }

  lines
}

// ## The routes

data StudentReport is Json { students: List<StudentLine> }

fn report_students(coordinator: Coordinator, request: http.Request) -> StudentReport {
  workload = db.snapshot(tx => load(edit tx, coordinator))
  StudentReport { students: request.compute(() => student_lines(workload)) }
}

data PaceLine { format: Format, pages_passed: Int, days: F64 }
data ReadingReport is Json { pace: List<PaceLine>, readings: List<ReadingLine> }
data Filter is http.Query { is_late: Bool? = none, student_id: Int? = none }

fn report_readings(
  coordinator: Coordinator,
  request: http.Request,
  filter: Filter,
) -> ReadingReport {
  workload = db.snapshot(tx => load(edit tx, coordinator))
  var readings = request.compute(() => reading_lines(workload))
  if filter.is_late is some(is_late) { readings.retain(line => line.is_late == is_late) }
  if filter.student_id is some(id) { readings.retain(line => line.request.value.student_id == id) }

  pace = Format.all.map(each => {
    Pace { pages: pages_passed, seconds } = workload.paces[Int(each)]
    PaceLine { format: each, pages_passed, days: F64(seconds) / 86_400.0 }
  })

  ReadingReport { pace, readings }
}
