// A plain model of the two reports, which are compared with it after each of the model's steps.
import json
import ./access { Role }
import ./model { Model, Order, Sheet }
import ./model_checks { Planned, moment }
import ./office { admin, now }
import ./pages { Format }

// An unfinished sheet, and the work that it's part of.
pub data Pending { sheet: Sheet, due: Moment?, held_by: Role?, is_expected: Bool }

pub fn backlog_of(
  model: Model,
  queued: [Planned],
  jobs: [Planned],
  portions: [Planned],
) -> List<Pending> {
  being_read = model.portions_in_hand().flat_map(id => copy model.portions[id].sheets)
  being_made = jobs.flat_map(job => copy job.sheets)
  unmade = queued.flat_map(job => job.sheets.filter(sheet => not model.made.has(sheet.format)))
  (queued + jobs + portions).flat_map(work => work.sheets.map(sheet => {
    var held_by: Role? = none
    if being_made.has(sheet) { held_by = :converter }
    if being_read.has(sheet) { held_by = :proofreader }
    Pending {
      sheet,
      due: work.due,
      held_by,
      is_expected: not (work.is_stalled or unmade.has(sheet)),
    }
  }))
}

fn Pending.turn(self) -> (Bool, Moment, Int, Bool) {
  is_in_second_chapter = @sheet.page >= 11
  (@due is none, @due else Moment.epoch(), @sheet.edition, is_in_second_chapter)
}

// The server shows the class of a job, but not of each of its pages. That's no earlier than the
// job's, and no later than the class of someone who has no other way to get the page.
fn with_latest_due(model: Model, own: Pending, open: [Order], backlog: [Pending]) -> Pending {
  if own.held_by != :converter { return own }
  page = own.sheet.page
  depending = open.filter(order => {
    model.pages_lacking(order).has(page)
      and backlog.filter(other => model.suits(other.sheet, order, page)) == [own]
  })

  Pending { ..own, due: depending.map(order => order.class_at()).min() }
}

data Rate { pages: Int, seconds: Int }

const never_done = Int.max_value()

fn seconds_for(own: Pending, backlog: [Pending], rates: [Rate]) -> Int {
  Rate { pages, seconds } = rates[Int(own.sheet.format)]
  if pages == 0 or not own.is_expected { return never_done }
  ahead = backlog.count(other => {
    other.sheet.format == own.sheet.format
      and (other.held_by is not none
        or (own.held_by != :proofreader and other.turn() <= own.turn()))
  })

  (ahead * seconds).ceil_div(pages)
}

// An order waits for its slowest page, and a page for its quickest sheet.
fn wait_of(model: Model, order: Order, backlog: [Pending], wait_for: fn(Pending) -> Int) -> Int {
  waits = model.pages_lacking(order).map(page => {
    backlog.filter(each => model.suits(each.sheet, order, page)).map(wait_for).min() else never_done
  })

  waits.max() else panic("an open order lacks a page")
}

// The report was made between `began` and `ended`.
fn checked_rate(model: Model, line: json.Node, began: Moment, ended: Moment) -> Rate {
  format = line.at("format").decode<Format>()
  pages = model.passed.count((sheet, at) => sheet.format == format and ended - at <= 24h * 14)
  expect line.at("pages_passed").int() == pages

  seconds = (line.at("days").float() * 86_400.0).round().to_int() else panic("it's finite")
  (period, since) = (Duration.from_seconds(seconds), model.first_jobs.get(format) else ended)
  expect (began - since).clamp(24h, 24h * 14) <= period < (ended - since).clamp(24h, 24h * 14) + 1s
  Rate { pages, seconds }
}

pub fn check(model: Model, open: [Order], backlog: [Pending]) {
  began = now()
  report = json.parse(admin().get("/reports/readings").body)
  ended = now() + 1ms  // The scene's clock leaves out microseconds.
  rates = report.at("pace").items().map(line => checked_rate(model, line, began, ended))

  lines = report.at("readings").items().list()
  by_class = open.sorted_by(order => (order.class_at(), order.id))
  expect lines.map(line => line.at("id").int()) == by_class.map(order => order.id)

  var late = List<Order>()
  for at, order in by_class {
    least = wait_of(model, order, backlog, own => seconds_for(own, backlog, rates))
    most = wait_of(model, order, backlog, own => {
      seconds_for(with_latest_due(model, own, open, backlog), backlog, rates)
    })

    expected_at = lines[at].at("expected_at").opt_text().map(text => moment(text))
    expect (expected_at is none) == (least == never_done)
    if expected_at is some(ready_at) {
      expect began + Duration.from_seconds(least) <= ready_at <= ended + Duration.from_seconds(most)
    }

    is_late = not (expected_at is some(ready_at) and ready_at <= order.class_at())
    expect lines[at].at("is_late").bool() == is_late
    expect lines[at].at("remaining_pages").int() == model.pages_lacking(order).size
    if is_late { late.push(order) }
  }

  only_late = json.parse(admin().get("/reports/readings?is_late=true").body).at("readings").items()
  expect only_late.map(line => line.at("id").int()) == late.map(order => order.id)
  check_students(model, by_class, late)
}

fn check_students(model: Model, open: [Order], late: [Order]) {
  lines = json.parse(admin().get("/reports/students").body).at("students").items().list()
  by_student = open.group_by(order => order.student)
  expect lines.size == by_student.size
  for at, student in by_student.keys() {
    (line, own) = (lines[at], by_student[student])
    lacking =
      own.flat_map(order => model.pages_lacking(order).map(page => (order.lesson.edition, page)))
    expect line.at("name").text() == student.name
    expect line.at("open_requests").int() == own.size
    expect line.at("late_requests").int() == late.count(order => order.student == student)
    expect line.at("remaining_pages").int() == Set.of(lacking).size
    expect moment(line.at("next_class_at").text()) == own[0].class_at()
  }
}
