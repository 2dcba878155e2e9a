// Compares the server's requests, queue and files with the plain model in model.tests.
import json
import time
import ./model { Model, Order, Sheet, Student, Work }
import ./model_reports
import ./office { admin }
import ./pages { Format }

pub fn sheets_of(job: json.Node) -> List<Sheet> {
  (edition, first) = (job.at("edition_id").int(), job.at("first_page").int())
  format = job.at("format").decode<Format>()
  List.filled_by(job.at("last_page").int() - first + 1, at => Sheet {
    edition,
    page: first + at,
    format,
  })
}

// Some pages that go together, and the class that the server says they're needed by.
pub data Planned { sheets: List<Sheet>, due: Moment?, is_stalled: Bool = false }

fn Planned.is_due_by(self, class_at: Moment) -> Bool { @due is some(due) and due <= class_at }

// Work is handed out by class, with what nobody needs last, and then by edition and page.
pub fn Planned.rank(self) -> (Bool, Moment, Int, Int) {
  (@due is none, @due else Moment.epoch(), @sheets[0].edition, @sheets[0].page)
}

pub fn moment(text: Str) -> Moment { time.parse(text) else panic("it's in RFC 3339") }

fn due_of(item: json.Node) -> Moment? { item.at("needed_by").opt_text().map(at => moment(at)) }

pub fn queued_jobs() -> List<Planned> {
  listed = json.parse(admin().get("/queue").body)
  listed.at("items").items().map(job => Planned { sheets: sheets_of(job), due: due_of(job) })
}

pub fn planned(path: Str, work: Work) -> Planned {
  shown = json.parse(admin().get(path).body)
  expect shown.at("is_stalled").bool() == work.is_stalled()
  Planned { sheets: work.sheets, due: due_of(shown.root()), is_stalled: work.is_stalled() }
}

pub fn unfinished(model: Model) -> List<Planned> {
  queued_jobs()
    + model.jobs.map((id, work) => planned("/jobs/{id}", work))
    + model.portions.map((id, work) => planned("/portions/{id}", work))
}

// Taking or delivering work in `moved` takes no class off another format that's still being made.
pub fn check_classes_kept(model: Model, before: [Planned], moved: Format) {
  for work in unfinished(model) {
    for earlier in before {
      if earlier.sheets.any(sheet => sheet.format != moved and work.sheets.has(sheet))
          and earlier.due is some(due) {
        expect work.is_due_by(due)
      }
    }
  }
}

pub fn check_complaints(model: Model) {
  for student in Student.all {
    listed = json.parse(model.client(student).get("/complaints").body)
    expect listed.at("items").items().map(item => (item.at("id").int(), item.at("status").text()))
      == model.complaints
        .filter(each => each.student == student)
        .map(each => (each.id, each.status))
  }
}

// Each request lists its passed and its recalled portions, and downloads just the passed ones.
pub fn check_files(model: Model) {
  for order in model.orders {
    (student, path) = (model.client(order.student), "/requests/{order.id}")
    (shown, ready) = (json.parse(student.get(path).body), model.files_of(order, :passed))
    recalled = model.files_of(order, :recalled)
    for (field, ids) in [("portions", copy ready), ("recalled_portions", copy recalled)] {
      expect shown.at(field).items().map(item => item.at("id").int()).sorted() == ids
    }

    for id in ready + recalled {
      expect office.download(student, order.id, id).status()
        == if ready.has(id) { 200 } else { 404 }
    }
  }
}

fn helps(model: Model, work: Planned, order: Order, page: Int) -> Bool {
  work.sheets.any(sheet => model.suits(sheet, order, page))
}

pub fn check(model: Model) {
  listed = json.parse(admin().get("/requests").body)
  statuses = Map.of_pairs(
    listed.at("items").items().map(item => (item.at("id").int(), item.at("status").text()))
  )
  expect statuses == Map.of(model.orders, order => (order.id, model.status(order)))

  // No page is made twice in one format, and the earliest class is first.
  queued = queued_jobs()
  jobs = model.jobs.map((id, work) => planned("/jobs/{id}", work))
  portions = model.portions.map((id, work) => planned("/portions/{id}", work))
  (under_way, all_work) = (jobs + portions, queued + jobs + portions)
  every_sheet = all_work.flat_map(work => copy work.sheets) + model.passed.keys()
  expect Set.of(every_sheet).size == every_sheet.size
  expect queued.map(job => job.rank()).is_sorted()

  // Each page that a student lacks is queued or under way, in time for their class. If they can use
  // work that's under way, all of it is, and so is their first usable format.
  open = model.orders.filter(order => model.status(order) == "open")
  wanted = open.flat_map(order => model.pages_lacking(order).map(page => (copy order, page)))
  for (order, page) in wanted {
    begun = under_way.filter(work => helps(model, work, order, page))
    usable = all_work.filter(work => work.sheets.any(sheet => model.can_use(sheet, order, page)))
    if begun.is_empty() {
      expect usable.any(job => job.is_due_by(order.class_at()))
    } else {
      expect begun.all(work => work.is_due_by(order.class_at()))
      if usable.min_by(work => Int(work.sheets[0].format)) is some(first) {
        expect first.is_due_by(order.class_at())
      }
    }
  }

  // No work keeps the class of a request that has gone or moved.
  for work in under_way {
    expect work.due is none
      or wanted.any(
        ((order, page)) => helps(model, work, order, page) and work.due == order.class_at()
      )
  }

  // A page is only queued for someone who can't use any work that's under way. Its class is theirs,
  // or that of someone else for whom its format is usable.
  unstarted =
    wanted.filter(((order, page)) => not under_way.any(work => helps(model, work, order, page)))
  for job in queued {
    for sheet in job.sheets {
      expect unstarted.any(((order, page)) => model.can_use(sheet, order, page))
      expect wanted.any(
        ((order, page)) => model.can_use(sheet, order, page) and job.due == order.class_at()
      )
    }
  }

  model_reports.check(model, open, model_reports.backlog_of(model, queued, jobs, portions))
}
