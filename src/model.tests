// A plain model of the office, which is written from the spec's words and sees the server only
// through its routes.
import json
import server/scenarios { TestClient }
import ./model_checks {
  check, check_classes_kept, check_complaints, check_files, moment, planned, queued_jobs, sheets_of,
  unfinished,
}
import ./office { Class, Team, conflict, now }
import ./pages { Format }
import ./portions

pub type Student = ann | bo
pub type Lecturer = lee | max

// One of the two editions, or of the two teams.
pub type Which = first | second

// Some of an edition's pages, for a class on a day that's counted from the start of March.
pub data Lesson { edition: Int, range: (Int, Int), day: Int }

fn Lesson.class_at(self) -> Moment { office.noon(@day) }

pub fn Lesson.is_over(self) -> Bool { @class_at() <= now() }

pub data Sheet { edition: Int, page: Int, format: Format }

// A job's undelivered pages, or a portion's, and the team that has them in hand.
pub data Work { sheets: List<Sheet>, holder: Which?, moved_at: Moment }

pub fn Work.is_stalled(self) -> Bool { @holder is not none and now() - @moved_at >= 72h }

pub data Order {
  id: Int,
  student: Student,
  lesson: Lesson,
  formats: List<Format>,
  follows: Lecturer? = none,  // whose reading
  is_dropped: Bool = false,
  ended_as: Text? = none,
}

pub fn Order.class_at(self) -> Moment { @lesson.class_at() }

// A portion that has had a verdict.
pub data File { sheets: List<Sheet>, status: portions.Status }

pub data Complaint { id: Int, student: Student, portion: Int, status: Text = "open" }

// Each lecturer has one.
pub data Reading { class: Class, id: Int, lesson: Lesson }

fn assign(class: Class, lesson: Lesson) -> Reading {
  Reading { class, id: class.assign(lesson.edition, lesson.range, lesson.day).int_at("id"), lesson }
}

pub data Model {
  students: List<TestClient>,
  teams: List<Team>,
  editions: List<Int>,
  readings: List<Reading>,
  made: List<Format> = [:text, :audio, :braille],
  orders: List<Order> = [],
  jobs: Map<Int, Work> = Map(),
  portions: Map<Int, Work> = Map(),
  passed: Map<Sheet, Moment> = Map(),
  files: Map<Int, File> = Map(),
  complaints: List<Complaint> = [],
  first_jobs: Map<Format, Moment> = Map(),
}

// Lee's reading is pages 9-11 of the first edition, for day 3, and Max's is 10-12, for day 2. A
// chapter ends at page 10.
fn new_model() -> Model {
  editions = [office.new_edition("1st"), office.new_edition("2nd")]
  Model {
    students: Student.all.map(student => office.join(student.name, :student)),
    teams: [office.hire_team(), office.hire_team()],
    readings: [
      assign(office.new_class("lee"), Lesson { edition: editions[0], range: (9, 11), day: 3 }),
      assign(office.new_class("max"), Lesson { edition: editions[0], range: (10, 12), day: 2 }),
    ],
    editions: copy editions[..],
  }
}

// Runs a scene on a new server and a model of it, and then checks what each request can download.
pub fn with_model(scene: fn(edit Model)) {
  office.with_server(() => {
    var model = new_model()
    scene(edit model)
    check_files(model)
  })
}

// ## What the model knows

pub fn Model.client(self, student: Student) -> read TestClient { @students[Int(student)] }

pub fn Model.lesson(self, range: (Int, Int), days_away: Int, edition: Which = :first) -> Lesson {
  Lesson { edition: @editions[Int(edition)], range, day: office.day_of(now()) + days_away }
}

fn Model.order(self, id: Int) -> edit Order {
  @orders.first_where(order => order.id == id) else panic("it was requested")
}

// The id of the student's first request.
pub fn Model.request_of(self, student: Student) -> Int {
  @orders.first_where(order => order.student == student)?.id else panic("they've asked")
}

// The id of the latest portion with this page and format that has had a verdict.
pub fn Model.file_with(self, page: Int, format: Format) -> Int {
  @files.keys().last_where(id => {
    @files[id].sheets.any(sheet => sheet.page == page and sheet.format == format)
  }) else panic("one has")
}

pub fn Model.suits(self, sheet: Sheet, order: Order, page: Int) -> Bool {
  sheet.edition == order.lesson.edition and sheet.page == page and order.formats.has(sheet.format)
}

fn Model.usable(self, order: Order) -> List<Format> {
  both = order.formats.filter(format => @made.has(format))
  if both.is_empty() { order.formats } else { both }
}

pub fn Model.can_use(self, sheet: Sheet, order: Order, page: Int) -> Bool {
  @suits(sheet, order, page) and @usable(order).has(sheet.format)
}

pub fn Model.pages_lacking(self, order: Order) -> List<Int> {
  (first, last) = order.lesson.range
  List
    .filled_by(last - first + 1, at => first + at)
    .filter(page => not @passed.any((sheet, _) => @suits(sheet, order, page)))
}

pub fn Model.status(self, order: Order) -> Text {
  copy order.ended_as else if @pages_lacking(order).is_empty() { "filled" } else { "open" }
}

fn Model.team_of(self, work: Work) -> read Team {
  @teams[Int(work.holder else panic("it's in hand"))]
}

pub fn Model.portions_in_hand(self) -> List<Int> {
  @portions.keys().filter(id => @portions[id].holder is not none)
}

pub fn Model.files_of(self, order: Order, status: portions.Status) -> List<Int> {
  (first, last) = order.lesson.range
  @files.keys().sorted().filter(id => {
    @files[id].status == status
      and @files[id].sheets.any(
        sheet => first <= sheet.page <= last and @suits(sheet, order, sheet.page)
      )
  })
}

// ## The steps
// Each makes its calls, expects the replies that the spec gives, and ends by checking the whole
// office against the model.

pub fn Model.ask(edit self, student: Student, lesson: Lesson, formats: [Format]) {
  reply = office.ask(@client(student), lesson.edition, lesson.range, formats, lesson.day)
  expect reply.status() == if lesson.is_over() { 400 } else { 201 }
  if not lesson.is_over() {
    @orders.push(Order { id: reply.int_at("id"), student, lesson, formats })
  }

  check(self)
}

pub fn Model.ask_for_reading(edit self, student: Student, lecturer: Lecturer, formats: [Format]) {
  Reading { id, lesson, .. } = @readings[Int(lecturer)]
  reply = office.ask_for_reading(@client(student), id, formats)
  if lesson.is_over() {
    expect conflict(reply) == "class_over"
  } else if @orders.any(order => order.student == student and order.follows == lecturer) {
    expect conflict(reply) == "already_requested"
  } else {
    @orders.push(Order { id: reply.int_at("id"), student, lesson, formats, follows: lecturer })
  }

  check(self)
}

pub fn Model.change_formats(edit self, order_id: Int, formats: [Format]) {
  before = @order(order_id)
  after = Order { ..copy before, formats }
  would_reopen = @status(before) == "filled" and @status(after) == "open"
  reply = office.change_formats(@client(before.student), order_id, formats)
  if before.ended_as is not none {
    expect conflict(reply) == "request_ended"
  } else if would_reopen and before.lesson.is_over() {
    expect conflict(reply) == "class_over"
  } else if would_reopen and before.is_dropped {
    expect conflict(reply) == "reading_dropped"
  } else {
    expect reply.status() == 200 and reply.text_at("status") == @status(after)
    @order(order_id) = after
  }

  check_complaints(self)
  check_files(self)
  check(self)
}

pub fn Model.cancel(edit self, order_id: Int) {
  expect office.cancel(@client(@order(order_id).student), order_id).status() == 200
  edit order = @order(order_id)
  order.ended_as = "canceled"
  order.follows = none
  check(self)
}

pub fn Model.change_reading(edit self, lecturer: Lecturer, lesson: Lesson) {
  edit reading = @readings[Int(lecturer)]
  reply = reading.class.reassign(reading.id, lesson.edition, lesson.range, lesson.day)
  if reading.lesson.class_at() + 24h * 14 <= now() {
    expect conflict(reply) == "class_over"
  } else if lesson.is_over() {
    expect reply.status() == 400
  } else {
    expect reply.status() == 200
    reading.lesson = lesson
    for edit order in @orders {
      if order.follows != lecturer { continue }
      order.lesson = lesson
      order.ended_as = none
    }
  }

  check(self)
}

// Drops the lecturer's reading, and adds one for a class that's still to come.
pub fn Model.replace_reading(edit self, lecturer: Lecturer, lesson: Lesson) {
  Reading { class, id, .. } = @readings[Int(lecturer)]
  expect office.drop_reading(class.lecturer, id).status() == 204
  for at in 0..@orders.size {
    if @orders[at].follows != lecturer { continue }
    if @status(@orders[at]) == "open" { @orders[at].ended_as = "withdrawn" }
    @orders[at].follows = none
    @orders[at].is_dropped = true
  }

  @readings[Int(lecturer)] = assign(class, lesson)
  check(self)
}

pub fn Model.make_only(edit self, formats: [Format]) {
  expect office.make_only(formats).status() == 200
  @made = formats
  check(self)
}

// Returns the job's id, or none if none is waiting. This and `take_portion` go by the classes that
// the server shows, which the last step has checked.
pub fn Model.take_job(edit self, formats: [Format] = Format.all, team: Which = :first) -> Int? {
  waiting = queued_jobs().filter(job => formats.has(job.sheets[0].format))
  before = unfinished(self)
  reply = office.take_next(@teams[Int(team)].converter, formats)
  first = waiting.map(job => job.rank()).min() else {
    expect conflict(reply) == "nothing_waiting"
    check(self)
    return none
  }

  (id, sheets) = (reply.int_at("id"), sheets_of(json.parse(reply.body).root()))
  expect waiting.any(job => job.sheets == sheets and job.rank() == first)
  failed = @files.keys().filter(portion => {
    @files[portion].status != :passed and @files[portion].sheets.any(sheet => sheets.has(sheet))
  })

  expect reply.json_at("rejected_portions") == json.encode(failed.sorted())
  _ = @first_jobs.get_or_insert(sheets[0].format, moment(reply.text_at("taken_at")))
  @jobs[id] = Work { sheets, holder: team, moved_at: now() }
  check_classes_kept(self, before, sheets[0].format)
  check(self)
  id
}

// Delivers all that's left of the job, or just its next page.
pub fn Model.deliver(edit self, job_id: Int, is_whole: Bool = true) {
  before = unfinished(self)
  job = @jobs.swap_remove(job_id) else panic("the job has pages left")
  var sheets = copy job.sheets
  if not is_whole and sheets.size > 1 {
    @jobs[job_id] = Work { sheets: sheets.split_off(1), holder: job.holder, moved_at: now() }
  }

  range = (sheets[0].page, sheets[sheets.size - 1].page)
  reply = office.deliver(@team_of(job).converter, job_id, range)
  @portions[reply.int_at("id")] = Work { sheets, holder: none, moved_at: now() }
  check_classes_kept(self, before, sheets[0].format)
  check(self)
}

pub fn Model.release_job(edit self, job_id: Int) {
  job = @jobs.swap_remove(job_id) else panic("the job has pages left")
  expect office.release_job(@team_of(job).converter, job_id).status() == 204
  check(self)
}

// Returns the portion's id, or none if none is waiting.
pub fn Model.take_portion(edit self, formats: [Format] = Format.all, team: Which = :first) -> Int? {
  var ranks = Map<Int, (Bool, Moment, Int, Int)>()
  for id, work in @portions {
    if work.holder is none and formats.has(work.sheets[0].format) {
      ranks[id] = planned("/portions/{id}", work).rank()
    }
  }

  reply = @teams[Int(team)].take_portion(formats)
  if ranks.is_empty() {
    expect conflict(reply) == "nothing_waiting"
    check(self)
    return none
  }

  id = reply.int_at("id")
  expect ranks.get(id) == ranks.values().min()
  @portions[id].holder = team
  @portions[id].moved_at = now()
  check(self)
  id
}

pub fn Model.release_portion(edit self, portion_id: Int) {
  proofreader = @team_of(@portions[portion_id]).proofreader
  expect office.release_portion(proofreader, portion_id).status() == 204
  @portions[portion_id].holder = none
  check(self)
}

pub fn Model.judge(edit self, id: Int, passes: Bool) {
  portion = @portions.swap_remove(id) else panic("the portion awaits a verdict")
  proofreader = @team_of(portion).proofreader
  reply = if passes { office.pass(proofreader, id) } else { office.reject(proofreader, id) }
  expect reply.status() == 200
  @files[id] = File { sheets: portion.sheets, status: if passes { :passed } else { :rejected } }
  if passes {
    for sheet in portion.sheets { @passed[sheet] = now() }
  }

  check(self)
}

pub fn Model.complain(edit self, order_id: Int, portion: Int) {
  order = @order(order_id)
  reply = office.complain(@client(order.student), order_id, portion)
  if not @files_of(order, :passed).has(portion) {
    expect reply.status() == 404
  } else if @complaints.any(each => {
    each.student == order.student and each.portion == portion and each.status == "open"
  }) {
    expect conflict(reply) == "already_reported"
  } else {
    @complaints.push(Complaint { id: reply.int_at("id"), student: order.student, portion })
  }

  check_complaints(self)
  check(self)
}

pub fn Model.dismiss(edit self, complaint_id: Int) {
  edit complaint =
    @complaints.first_where(each => each.id == complaint_id) else panic("it was made")
  expect office.dismiss(complaint_id).status() == if complaint.status == "open" { 200 } else { 409 }
  if complaint.status == "open" { complaint.status = "dismissed" }
  check_complaints(self)
  check(self)
}

pub fn Model.recall(edit self, id: Int) {
  reply = office.recall(id)
  if @files[id].status != :passed {
    expect conflict(reply) == "not_passed"
    return check(self)
  }

  expect reply.status() == 200
  before = @orders.map(order => @status(order))
  @files[id].status = :recalled
  for sheet in @files[id].sheets { _ = @passed.swap_remove(sheet) }
  for edit complaint in @complaints {
    if complaint.portion == id and complaint.status == "open" { complaint.status = "upheld" }
  }

  for at in 0..@orders.size {
    would_reopen = before[at] == "filled" and @status(@orders[at]) == "open"
    if would_reopen and (@orders[at].lesson.is_over() or @orders[at].is_dropped) {
      @orders[at].ended_as = "withdrawn"
    }
  }

  check_complaints(self)
  check_files(self)
  check(self)
}

pub fn Model.restart(self) {
  office.restart()
  check(self)
}

pub fn Model.pause(self, length: Duration) {
  scenarios.move_clock(length)
  check(self)
}

// ## Several steps at once

pub fn Model.convert_everything(edit self, team: Which = :first) {
  while @take_job(team: team) is some(id) { @deliver(id) }
}

pub fn Model.pass_next(edit self, team: Which = :first) {
  if @take_portion(team: team) is some(id) { @judge(id, passes: true) }
}

// Converts the next job, and passes the next portion.
pub fn Model.finish_next(edit self, team: Which = :first) {
  if @take_job(team: team) is some(id) { @deliver(id) }
  @pass_next(team)
}
