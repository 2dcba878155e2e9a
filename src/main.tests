// Runs generated days at the office against a plain model, which is written from the spec's words
// and sees the server only through its routes.
import json
import keys { KeyChecks }
import time
import server/scenarios { TestClient }
import ./access { Role }
import ./office { Class, Team, admin, conflict, now, test_keys, with_server }
import ./pages { Format }
import ./portions

with scenarios
with Keys, KeyChecks = test_keys()

// A small world, so that requests often overlap. Its pages cross the end of a chapter.
type Pair = Int where 0 <= it <= 1
type SmallPage = Int where 9 <= it <= 12
type DaysAway = Int where 0 <= it <= 3  // Today's class may be over.
type Choice = Int where 1 <= it <= 7    // a bit for each format
data Wish { edition: Pair, from: SmallPage, to: SmallPage, days_away: DaysAway }

table Pause | length: Duration {
  hours     | 5h
  day       | 24h
  days      | 73h
  weeks     | 24h * 13
}

type Action =
  | ask(Pair, Wish, Choice)
  | ask_for_reading(Pair, Pair, Choice)
  | change_formats(u8, Choice)
  | cancel(u8)
  | change_reading(Pair, Wish)
  | replace_reading(Pair, Wish)
  | make_only(Choice)
  | take_job(Pair, Choice)
  | deliver(u8, Bool)
  | release_job(u8)
  | take_portion(Pair, Choice)
  | release_portion(u8)
  | pass(u8)
  | reject(u8)
  | complain(u8, u8)
  | dismiss(u8)
  | recall(u8)
  | convert_everything(Pair)
  | finish_job(Pair)
  | restart
  | pause(Pause)

type Actions = List<Action> where it.size <= 40

// Some of an edition's pages, for a class on a day that's counted from the start of March.
data Lesson { edition: Int, range: (Int, Int), day: Int }

fn Lesson.class_at(self) -> Moment { office.noon(@day) }

fn Lesson.is_over(self) -> Bool { @class_at() <= now() }

fn Model.lesson(self, wish: Wish) -> Lesson {
  today = office.day_of(now())
  range = (min(wish.from, wish.to), max(wish.from, wish.to))
  Lesson { edition: @editions[wish.edition], range, day: today + wish.days_away }
}

fn formats_in(choice: Choice) -> List<Format> {
  Format.all.filter(format => ((choice >> Int(format)) & 1) == 1)
}

data Sheet { edition: Int, page: Int, format: Format }

// A job's undelivered pages, or a portion's, and the team that has them in hand.
data Work { sheets: List<Sheet>, holder: Int?, moved_at: Moment }

fn Work.is_stalled(self) -> Bool { @holder is not none and now() - @moved_at >= 72h }

data Order {
  id: Int,
  student: Int,
  lesson: Lesson,
  formats: List<Format>,
  follows: Int? = none,  // which of the two readings
  is_dropped: Bool = false,
  ended_as: Text? = none,
}

// A portion that has had a verdict.
data File { sheets: List<Sheet>, status: portions.Status }

data Complaint { id: Int, student: Int, portion: Int, status: Text = "open" }

// Each is on a different lecturer's syllabus.
data Reading { class: Class, id: Int, lesson: Lesson }

fn assign(class: Class, lesson: Lesson) -> Reading {
  Reading { class, id: class.assign(lesson.edition, lesson.range, lesson.day).int_at("id"), lesson }
}

type Model {
  students: List<TestClient>,
  teams: List<Team>,
  editions: List<Int>,
  readings: List<Reading>,
  made: List<Format> = [:text, :audio, :braille],
  orders: List<Order> = [],
  jobs: Map<Int, Work> = Map(),
  portions: Map<Int, Work> = Map(),
  passed: Map<Sheet, Moment> = Map(),
  files: Map<Int, File> = Map(),
  complaints: List<Complaint> = [],
  first_jobs: Map<Format, Moment> = Map(),
}

fn new_model() -> Model {
  editions = [office.new_edition("1st"), office.new_edition("2nd")]
  Model {
    students: [office.join("ann", :student), office.join("bo", :student)],
    teams: [office.hire_team(), office.hire_team()],
    readings: [
      assign(office.new_class("lee"), Lesson { edition: editions[0], range: (9, 11), day: 3 }),
      assign(office.new_class("max"), Lesson { edition: editions[0], range: (10, 12), day: 2 }),
    ],
    editions: copy editions[..],
  }
}

fn Model.suits(self, sheet: Sheet, order: Order, page: Int) -> Bool {
  sheet.edition == order.lesson.edition and sheet.page == page and order.formats.has(sheet.format)
}

fn Model.usable(self, order: Order) -> List<Format> {
  both = order.formats.filter(format => @made.has(format))
  if both.is_empty() { order.formats } else { both }
}

fn Model.can_use(self, sheet: Sheet, order: Order, page: Int) -> Bool {
  @suits(sheet, order, page) and @usable(order).has(sheet.format)
}

fn Model.pages_lacking(self, order: Order) -> List<Int> {
  (first, last) = order.lesson.range
  List
    .filled_by(last - first + 1, at => first + at)
    .filter(page => not @passed.any((sheet, _) => @suits(sheet, order, page)))
}

fn Model.status(self, order: Order) -> Text {
  copy order.ended_as else if @pages_lacking(order).is_empty() { "filled" } else { "open" }
}

fn sheets_of(job: json.Node) -> List<Sheet> {
  (edition, first) = (job.at("edition_id").int(), job.at("first_page").int())
  format = job.at("format").decode<Format>()
  List.filled_by(job.at("last_page").int() - first + 1, at => Sheet {
    edition,
    page: first + at,
    format,
  })
}

// Some pages that go together, and the class that the server says they're needed by.
data Planned { sheets: List<Sheet>, due: Moment?, is_stalled: Bool = false }

fn Planned.is_due_by(self, class_at: Moment) -> Bool { @due is some(due) and due <= class_at }

// Work is handed out by class, with what nobody needs last, and then by edition and page.
fn Planned.rank(self) -> (Bool, Moment, Int, Int) {
  (@due is none, @due else Moment.epoch(), @sheets[0].edition, @sheets[0].page)
}

fn moment(text: Str) -> Moment { time.parse(text) else panic("it's in RFC 3339") }

fn due_of(item: json.Node) -> Moment? { item.at("needed_by").opt_text().map(at => moment(at)) }

fn queued_jobs() -> List<Planned> {
  listed = json.parse(admin().get("/queue").body)
  listed.at("items").items().map(job => Planned { sheets: sheets_of(job), due: due_of(job) })
}

fn planned(path: Str, work: Work) -> Planned {
  shown = json.parse(admin().get(path).body)
  expect shown.at("is_stalled").bool() == work.is_stalled()
  Planned { sheets: work.sheets, due: due_of(shown.root()), is_stalled: work.is_stalled() }
}

fn Model.unfinished(self) -> List<Planned> {
  queued_jobs()
    + @jobs.map((id, work) => planned("/jobs/{id}", work))
    + @portions.map((id, work) => planned("/portions/{id}", work))
}

// Taking or delivering work in `moved` takes no class off another format that's still being made.
fn Model.check_places_kept(self, before: [Planned], moved: Format) {
  for work in @unfinished() {
    for earlier in before {
      if earlier.sheets.any(sheet => sheet.format != moved and work.sheets.has(sheet))
          and earlier.due is some(due) {
        expect work.is_due_by(due)
      }
    }
  }
}

fn one_of(ids: [Int], pick: u8) -> Int? {
  if ids.is_empty() { none } else { ids[Int(pick) % ids.size] }
}

fn Model.team_of(self, work: Work) -> read Team { @teams[work.holder else panic("it's in hand")] }

fn Model.portions_in_hand(self) -> List<Int> {
  @portions.keys().filter(id => @portions[id].holder is not none)
}

fn Model.act(edit self, action: Action) {
  match action {
    :ask(student, wish, choice) => @ask(student, @lesson(wish), formats_in(choice))
    :ask_for_reading(student, which, choice) => {
      (lesson, formats) = (@readings[which].lesson, formats_in(choice))
      reply = office.ask_for_reading(@students[student], @readings[which].id, formats)
      is_repeat = @orders.any(order => order.student == student and order.follows == which)
      if lesson.is_over() or is_repeat {
        expect conflict(reply) == if lesson.is_over() { "class_over" } else { "already_requested" }
        return
      }

      @orders.push(Order { id: reply.int_at("id"), student, lesson, formats, follows: which })
    }
    :change_formats(pick, choice) => if not @orders.is_empty() {
      @change_formats(Int(pick) % @orders.size, formats_in(choice))
    }
    :cancel(pick) => if not @orders.is_empty() {
      edit order = @orders[Int(pick) % @orders.size]
      expect office.cancel(@students[order.student], order.id).status() == 200
      order.ended_as = "canceled"
      order.follows = none
    }
    :change_reading(which, wish) => @change_reading(which, @lesson(wish))
    :replace_reading(which, wish) => @replace_reading(which, @lesson(wish))
    :make_only(choice) => {
      @made = formats_in(choice)
      expect office.make_only(@made).status() == 200
    }
    :take_job(team, choice) => _ = @take_job(team, formats_in(choice))
    :deliver(pick, is_whole) => if one_of(@jobs.keys(), pick) is some(id) { @deliver(id, is_whole) }
    :release_job(pick) => if one_of(@jobs.keys(), pick) is some(id) {
      expect office.release_job(@team_of(@jobs[id]).converter, id).status() == 204
      _ = @jobs.swap_remove(id)
    }
    :take_portion(team, choice) => _ = @take_portion(team, formats_in(choice))
    :release_portion(pick) => if one_of(@portions_in_hand(), pick) is some(id) {
      expect office.release_portion(@team_of(@portions[id]).proofreader, id).status() == 204
      @portions[id].holder = none
    }
    :pass(pick) | :reject(pick) => {
      if (one_of(@portions_in_hand(), pick) else @take_portion(0, Format.all)) is some(id) {
        @judge(id, passes: action is :pass(_))
      }
    }
    :complain(order, file) => if not @orders.is_empty()
        and one_of(@files.keys(), file) is some(id) {
      @complain(@orders[Int(order) % @orders.size], id)
    }
    :dismiss(pick) => if not @complaints.is_empty() {
      edit complaint = @complaints[Int(pick) % @complaints.size]
      reply = office.dismiss(complaint.id)
      expect reply.status() == if complaint.status == "open" { 200 } else { 409 }
      if complaint.status == "open" { complaint.status = "dismissed" }
      @check_complaints()
    }
    :recall(pick) => if one_of(@files.keys(), pick) is some(id) { @recall(id) }
    :convert_everything(team) => while @take_job(team, Format.all) is some(id) {
      @deliver(id, is_whole: true)
    }
    :finish_job(team) => {
      if @take_job(team, Format.all) is some(id) { @deliver(id, is_whole: true) }
      if @take_portion(team, Format.all) is some(id) { @judge(id, passes: true) }
    }
    :restart => { office.restart() }
    :pause(pause) => scenarios.move_clock(pause.length)
  }
}

fn Model.ask(edit self, student: Int, lesson: Lesson, formats: [Format]) {
  reply = office.ask(@students[student], lesson.edition, lesson.range, formats, lesson.day)
  expect reply.status() == if lesson.is_over() { 400 } else { 201 }
  if lesson.is_over() { return }
  @orders.push(Order { id: reply.int_at("id"), student, lesson, formats })
}

fn Model.change_formats(edit self, at: Int, formats: [Format]) {
  reply = office.change_formats(@students[@orders[at].student], @orders[at].id, formats)
  if @orders[at].ended_as is not none {
    expect conflict(reply) == "request_ended"
    return
  }

  changed = Order { ..copy @orders[at], formats }
  would_reopen = @status(@orders[at]) == "filled" and @status(changed) == "open"
  if would_reopen and (changed.lesson.is_over() or changed.is_dropped) {
    expect conflict(reply)
      == if changed.lesson.is_over() { "class_over" } else { "reading_dropped" }
  } else {
    expect reply.status() == 200 and reply.text_at("status") == @status(changed)
    @orders[at] = changed
  }

  @check_complaints()
  @check_files()
}

fn Model.change_reading(edit self, which: Int, lesson: Lesson) {
  edit reading = @readings[which]
  reply = reading.class.reassign(reading.id, lesson.edition, lesson.range, lesson.day)
  if reading.lesson.class_at() + 24h * 14 <= now() {
    expect conflict(reply) == "class_over"
    return
  }

  expect reply.status() == if lesson.is_over() { 400 } else { 200 }
  if lesson.is_over() { return }

  reading.lesson = lesson
  for edit order in @orders {
    if order.follows != which { continue }
    order.lesson = lesson
    order.ended_as = none
  }
}

fn Model.replace_reading(edit self, which: Int, lesson: Lesson) {
  if lesson.is_over() { return }
  Reading { class, id, .. } = @readings[which]
  expect office.drop_reading(class.lecturer, id).status() == 204
  for at in 0..@orders.size {
    if @orders[at].follows != which { continue }
    if @status(@orders[at]) == "open" { @orders[at].ended_as = "withdrawn" }
    @orders[at].follows = none
    @orders[at].is_dropped = true
  }

  @readings[which] = assign(class, lesson)
}

// The dues that these two go by have been checked since the last action.
fn Model.take_job(edit self, team: Int, formats: [Format]) -> Int? {
  waiting = queued_jobs().filter(job => formats.has(job.sheets[0].format))
  before = @unfinished()
  reply = office.take_next(@teams[team].converter, formats)
  first = waiting.map(job => job.rank()).min() else {
    expect reply.status() == 409
    return none
  }

  (id, sheets) = (reply.int_at("id"), sheets_of(json.parse(reply.body).root()))
  expect waiting.any(job => job.sheets == sheets and job.rank() == first)
  failed = @files.keys().filter(portion => {
    @files[portion].status != :passed and @files[portion].sheets.any(sheet => sheets.has(sheet))
  })

  expect reply.json_at("rejected_portions") == json.encode(failed.sorted())
  _ = @first_jobs.get_or_insert(sheets[0].format, moment(reply.text_at("taken_at")))
  @jobs[id] = Work { sheets, holder: team, moved_at: now() }
  @check_places_kept(before, sheets[0].format)
  id
}

fn Model.take_portion(edit self, team: Int, formats: [Format]) -> Int? {
  var ranks = Map<Int, (Bool, Moment, Int, Int)>()
  for id, work in @portions {
    if work.holder is none and formats.has(work.sheets[0].format) {
      ranks[id] = planned("/portions/{id}", work).rank()
    }
  }

  reply = @teams[team].take_portion(formats)
  if ranks.is_empty() {
    expect reply.status() == 409
    return none
  }

  id = reply.int_at("id")
  expect ranks.get(id) == ranks.values().min()
  @portions[id].holder = team
  @portions[id].moved_at = now()
  id
}

fn Model.deliver(edit self, id: Int, is_whole: Bool) {
  before = @unfinished()
  job = @jobs.swap_remove(id) else panic("it's one of the keys")
  var sheets = copy job.sheets
  if not is_whole and sheets.size > 1 {
    @jobs[id] = Work { sheets: sheets.split_off(1), holder: job.holder, moved_at: now() }
  }

  reply =
    office.deliver(@team_of(job).converter, id, (sheets[0].page, sheets[sheets.size - 1].page))
  @portions[reply.int_at("id")] = Work { sheets, holder: none, moved_at: now() }
  @check_places_kept(before, sheets[0].format)
}

fn Model.judge(edit self, id: Int, passes: Bool) {
  portion = @portions.swap_remove(id) else panic("it's one of the keys")
  proofreader = @team_of(portion).proofreader
  reply = if passes { office.pass(proofreader, id) } else { office.reject(proofreader, id) }
  expect reply.status() == 200
  @files[id] = File { sheets: portion.sheets, status: if passes { :passed } else { :rejected } }
  if not passes { return }
  for sheet in portion.sheets { @passed[sheet] = now() }
}

fn Model.files_of(self, order: Order, status: portions.Status) -> List<Int> {
  (first, last) = order.lesson.range
  @files.keys().sorted().filter(id => {
    @files[id].status == status
      and @files[id].sheets.any(
        sheet => first <= sheet.page <= last and @suits(sheet, order, sheet.page)
      )
  })
}

fn Model.complain(edit self, order: Order, portion: Int) {
  reply = office.complain(@students[order.student], order.id, portion)
  if not @files_of(order, :passed).has(portion) {
    expect reply.status() == 404
  } else if @complaints.any(each => {
    each.student == order.student and each.portion == portion and each.status == "open"
  }) {
    expect reply.status() == 409
  } else {
    @complaints.push(Complaint { id: reply.int_at("id"), student: order.student, portion })
  }

  @check_complaints()
}

fn Model.recall(edit self, id: Int) {
  reply = office.recall(id)
  expect reply.status() == if @files[id].status == :passed { 200 } else { 409 }
  if @files[id].status != :passed { return }

  before = @orders.map(order => @status(order))
  @files[id].status = :recalled
  for sheet in @files[id].sheets { _ = @passed.swap_remove(sheet) }
  for edit complaint in @complaints {
    if complaint.portion == id and complaint.status == "open" { complaint.status = "upheld" }
  }

  for at in 0..@orders.size {
    would_reopen = before[at] == "filled" and @status(@orders[at]) == "open"
    if would_reopen and (@orders[at].lesson.is_over() or @orders[at].is_dropped) {
      @orders[at].ended_as = "withdrawn"
    }
  }

  @check_complaints()
  @check_files()
}

fn Model.check_complaints(self) {
  for student, client in @students {
    listed = json.parse(client.get("/complaints").body)
    expect listed.at("items").items().map(item => (item.at("id").int(), item.at("status").text()))
      == @complaints.filter(each => each.student == student).map(each => (each.id, each.status))
  }
}

// Each request lists its passed and its recalled portions, and downloads just the passed ones.
fn Model.check_files(self) {
  for order in @orders {
    (student, path) = (@students[order.student], "/requests/{order.id}")
    (shown, ready) = (json.parse(student.get(path).body), @files_of(order, :passed))
    recalled = @files_of(order, :recalled)
    for (field, ids) in [("portions", copy ready), ("recalled_portions", copy recalled)] {
      expect shown.at(field).items().map(item => item.at("id").int()).sorted() == ids
    }

    for id in ready + recalled {
      expect office.download(student, order.id, id).status()
        == if ready.has(id) { 200 } else { 404 }
    }
  }
}

fn Model.helps(self, work: Planned, order: Order, page: Int) -> Bool {
  work.sheets.any(sheet => @suits(sheet, order, page))
}

fn Order.class_at(self) -> Moment { @lesson.class_at() }

fn Model.check(self) {
  listed = json.parse(admin().get("/requests").body)
  statuses = Map.of_pairs(
    listed.at("items").items().map(item => (item.at("id").int(), item.at("status").text()))
  )
  expect statuses == Map.of(@orders, order => (order.id, @status(order)))

  // No page is made twice in one format, and the earliest class is first.
  queued = queued_jobs()
  jobs = @jobs.map((id, work) => planned("/jobs/{id}", work))
  portions = @portions.map((id, work) => planned("/portions/{id}", work))
  (under_way, unfinished) = (jobs + portions, queued + jobs + portions)
  every_sheet = unfinished.flat_map(work => copy work.sheets) + @passed.keys()
  expect Set.of(every_sheet).size == every_sheet.size
  expect queued.map(job => job.rank()).is_sorted()

  // Each page that a student lacks is queued or under way, in time for their class. If they can use
  // work that's under way, all of it is, and so is their first usable format.
  open = @orders.filter(order => @status(order) == "open")
  wanted = open.flat_map(order => @pages_lacking(order).map(page => (copy order, page)))
  for (order, page) in wanted {
    begun = under_way.filter(work => @helps(work, order, page))
    usable = unfinished.filter(work => work.sheets.any(sheet => @can_use(sheet, order, page)))
    if begun.is_empty() {
      expect usable.any(job => job.is_due_by(order.class_at()))
    } else {
      expect begun.all(work => work.is_due_by(order.class_at()))
      if usable.min_by(work => Int(work.sheets[0].format)) is some(first) {
        expect first.is_due_by(order.class_at())
      }
    }
  }

  // No work keeps the class of a request that has gone or moved.
  for work in under_way {
    expect work.due is none
      or wanted.any(((order, page)) => @helps(work, order, page) and work.due == order.class_at())
  }

  // A page is only queued for someone who can't use any work that's under way. Its class is theirs,
  // or that of someone else for whom its format is usable.
  unstarted = wanted.filter(((order, page)) => not under_way.any(work => @helps(work, order, page)))
  for job in queued {
    for sheet in job.sheets {
      expect unstarted.any(((order, page)) => @can_use(sheet, order, page))
      expect wanted.any(
        ((order, page)) => @can_use(sheet, order, page) and job.due == order.class_at()
      )
    }
  }

  @check_reports(open, @backlog(queued, jobs, portions))
}

// ## The reports

// An unfinished sheet, and the work that it's part of.
data Pending { sheet: Sheet, due: Moment?, held_by: Role?, is_expected: Bool }

fn Model.backlog(self, queued: [Planned], jobs: [Planned], portions: [Planned]) -> List<Pending> {
  being_read = @portions_in_hand().flat_map(id => copy @portions[id].sheets)
  being_made = jobs.flat_map(job => copy job.sheets)
  unmade = queued.flat_map(job => job.sheets.filter(sheet => not @made.has(sheet.format)))
  (queued + jobs + portions).flat_map(work => work.sheets.map(sheet => {
    var held_by: Role? = none
    if being_made.has(sheet) { held_by = :converter }
    if being_read.has(sheet) { held_by = :proofreader }
    Pending {
      sheet,
      due: work.due,
      held_by,
      is_expected: not (work.is_stalled or unmade.has(sheet)),
    }
  }))
}

fn Pending.turn(self) -> (Bool, Moment, Int, Bool) {
  is_in_second_chapter = @sheet.page >= 11
  (@due is none, @due else Moment.epoch(), @sheet.edition, is_in_second_chapter)
}

// The server shows the class of a job, but not of each of its pages. That's no earlier than the
// job's, and no later than the class of someone who has no other way to get the page.
fn Model.with_latest_due(self, own: Pending, open: [Order], backlog: [Pending]) -> Pending {
  if own.held_by != :converter { return own }
  page = own.sheet.page
  depending = open.filter(order => {
    @pages_lacking(order).has(page)
      and backlog.filter(other => @suits(other.sheet, order, page)) == [own]
  })

  Pending { ..own, due: depending.map(order => order.class_at()).min() }
}

data Rate { pages: Int, seconds: Int }

const never_done = Int.max_value()

fn seconds_for(own: Pending, backlog: [Pending], rates: [Rate]) -> Int {
  Rate { pages, seconds } = rates[Int(own.sheet.format)]
  if pages == 0 or not own.is_expected { return never_done }
  ahead = backlog.count(other => {
    other.sheet.format == own.sheet.format
      and (other.held_by is not none
        or (own.held_by != :proofreader and other.turn() <= own.turn()))
  })

  (ahead * seconds).ceil_div(pages)
}

// An order waits for its slowest page, and a page for its quickest sheet.
fn Model.wait_of(self, order: Order, backlog: [Pending], wait_for: fn(Pending) -> Int) -> Int {
  waits = @pages_lacking(order).map(page => {
    backlog.filter(each => @suits(each.sheet, order, page)).map(wait_for).min() else never_done
  })

  waits.max() else panic("an open order lacks a page")
}

// The report was made between `began` and `ended`.
fn Model.checked_rate(self, line: json.Node, began: Moment, ended: Moment) -> Rate {
  format = line.at("format").decode<Format>()
  pages = @passed.count((sheet, at) => sheet.format == format and ended - at <= 24h * 14)
  expect line.at("pages_passed").int() == pages

  seconds = (line.at("days").float() * 86_400.0).round().to_int() else panic("it's finite")
  (period, since) = (Duration.from_seconds(seconds), @first_jobs.get(format) else ended)
  expect (began - since).clamp(24h, 24h * 14) <= period < (ended - since).clamp(24h, 24h * 14) + 1s
  Rate { pages, seconds }
}

fn Model.check_reports(self, open: [Order], backlog: [Pending]) {
  began = now()
  report = json.parse(admin().get("/reports/readings").body)
  ended = now() + 1ms  // The scene's clock leaves out microseconds.
  rates = report.at("pace").items().map(line => @checked_rate(line, began, ended))

  lines = report.at("readings").items().list()
  by_class = open.sorted_by(order => (order.class_at(), order.id))
  expect lines.map(line => line.at("id").int()) == by_class.map(order => order.id)

  var late = List<Order>()
  for at, order in by_class {
    least = @wait_of(order, backlog, own => seconds_for(own, backlog, rates))
    most = @wait_of(order, backlog, own => {
      seconds_for(@with_latest_due(own, open, backlog), backlog, rates)
    })

    expected_at = lines[at].at("expected_at").opt_text().map(text => moment(text))
    expect (expected_at is none) == (least == never_done)
    if expected_at is some(ready_at) {
      expect began + Duration.from_seconds(least) <= ready_at <= ended + Duration.from_seconds(most)
    }

    is_late = not (expected_at is some(ready_at) and ready_at <= order.class_at())
    expect lines[at].at("is_late").bool() == is_late
    expect lines[at].at("remaining_pages").int() == @pages_lacking(order).size
    if is_late { late.push(order) }
  }

  only_late = json.parse(admin().get("/reports/readings?is_late=true").body).at("readings").items()
  expect only_late.map(line => line.at("id").int()) == late.map(order => order.id)
  @check_students(by_class, late)
}

fn Model.check_students(self, open: [Order], late: [Order]) {
  lines = json.parse(admin().get("/reports/students").body).at("students").items().list()
  by_student = open.group_by(order => order.student)
  expect lines.size == by_student.size
  for at, student in by_student.keys() {
    (line, own) = (lines[at], by_student[student])
    lacking = own.flat_map(order => @pages_lacking(order).map(page => (order.lesson.edition, page)))
    expect line.at("name").text() == ["ann", "bo"][student]
    expect line.at("open_requests").int() == own.size
    expect line.at("late_requests").int() == late.count(order => order.student == student)
    expect line.at("remaining_pages").int() == Set.of(lacking).size
    expect moment(line.at("next_class_at").text()) == own[0].class_at()
  }
}

// Without a pace nothing is expected, and generated actions seldom set one.
fn Model.set_paces(edit self) {
  for choice in [1, 2, 4] {
    @act(:ask(0, Wish { edition: 1, from: 12, to: 12, days_away: 1 }, choice))
    @act(:finish_job(0))
  }
}

test "the server agrees with a plain model" (actions: Actions, has_paces: Bool) {
  set_time_limit(120s)
  with_server(() => {
    var model = new_model()
    if has_paces { model.set_paces() }
    for action in actions {
      model.act(action)
      model.check()
    }

    model.check_files()
  })
}

// Generated actions seldom get as far as a filled request. Here Ann's is for a reading, and its
// first page may have passed in another format too. Something befalls it before each recall.
test "the server agrees with the model through recalls" {
  wish = Wish { edition: 0, from: 9, to: 10, days_away: 2 }
  befalls: List<Action> = [
    :complain(0, 0),
    :cancel(0),
    :pause(:days),
    :replace_reading(0, wish),
    :change_reading(0, Wish { ..wish, to: 9 }),
  ]

  (first, second, accepted) = (befalls[each(0..5)], befalls[each(0..5)], each(4, 5))
  with_server(() => {
    var model = new_model()
    actions: List<Action> = [
      :ask_for_reading(0, 0, accepted),
      :ask(1, Wish { ..wish, to: 11 }, 4),
      :convert_everything(0),
      :pass(0),
      :pass(0),
      :ask(1, Wish { ..wish, to: 9 }, 1),
      :finish_job(0),
      first,
      :recall(0),
      :finish_job(0),
      second,
      :recall(3),
      :recall(2),
      :change_reading(0, wish),
    ]

    for action in actions {
      model.act(action)
      model.check()
    }

    model.check_files()
  })
}

// Ann's braille, which Bo shares, has come some of the way when she changes to each set of formats.
// Her first page has passed in text. Later she changes back.
test "the server agrees with the model through changes of a request's formats" {
  set_time_limit(120s)
  wish = Wish { edition: 0, from: 9, to: 10, days_away: 2 }
  stages: List<Action> = [:take_job(0, 4), :deliver(0, true), :pass(0), :pause(:days), :recall(1)]
  (reached, choice) = (each(0..=5), each(1..=7))
  with_server(() => {
    var model = new_model()
    before: List<Action> = [
      :ask(1, Wish { ..wish, to: 9 }, 1),
      :finish_job(0),
      :ask(0, wish, 4),
      :ask(1, Wish { ..wish, from: 10, days_away: 3 }, 4),
    ]

    after: List<Action> = [:change_formats(1, choice), :finish_job(1), :change_formats(1, 4)]
    for action in before + stages[..reached] + after {
      model.act(action)
      model.check()
    }
  })
}

// Ann's request for a reading is filled in text, and two things befall it before she changes to
// each kind of formats: ones that keep it filled, and ones that lack a page or all of them.
test "the server agrees with the model on which filled requests reopen" {
  set_time_limit(120s)
  wish = Wish { edition: 0, from: 9, to: 10, days_away: 2 }
  befalls: List<Action> = [
    :pause(:day),
    :pause(:days),
    :replace_reading(0, wish),
    :change_reading(0, wish),
  ]

  (first, second, choice) = (befalls[each(0..4)], befalls[each(0..4)], each(5, 2, 4))
  with_server(() => {
    var model = new_model()
    actions: List<Action> = [
      :ask_for_reading(0, 0, 1),
      :ask(1, Wish { ..wish, to: 9 }, 2),
      :convert_everything(0),
      :pass(0),
      :pass(0),
      :pass(0),
      first,
      second,
      :change_formats(0, choice),
    ]

    for action in actions {
      model.act(action)
      model.check()
    }
  })
}

// Ann's request for a reading is open, filled or withdrawn, and its class was 11 to 24 days ago
// when the lecturer changes it to the other edition.
test "the server agrees with the model on which readings can be changed" {
  set_time_limit(120s)
  stages: List<Action> = [:finish_job(0), :finish_job(0), :recall(0)]
  (reached, pause) = (each(1..=3), each(Pause.all))
  with_server(() => {
    var model = new_model()
    before: List<Action> = [:ask_for_reading(0, 0, 4), :pause(:weeks)]
    after: List<Action> = [
      :pause(pause),
      :change_reading(0, Wish { edition: 1, from: 9, to: 10, days_away: 2 }),
    ]
    for action in before + stages[..reached] + after {
      model.act(action)
      model.check()
    }

    model.check_files()
  })
}

// Two students accept two formats each. The first page that they share is also wanted in just one,
// and so is a page that neither wants. So the chapter's pages have a choice of formats, which
// taking the others can tip.
test "the server agrees with the model while a chapter's formats shift" {
  set_time_limit(120s)
  (sooner, later, only) = (each(3, 5, 6), each(3, 5, 6), each(1, 2, 4))
  with_server(() => {
    var model = new_model()
    edition = model.editions[0]
    for (student, range, day, choice) in [
      (0, (7, 9), 2, sooner),
      (1, (7, 8), 3, later),
      (1, (7, 7), 4, only),
      (1, (10, 10), 4, 7 - sooner),
    ] {
      model.ask(student, Lesson { edition, range, day }, formats_in(choice))
      model.check()
    }

    actions: List<Action> = [:take_job(0, sooner & later), :convert_everything(0)]
    for action in actions {
      model.act(action)
      model.check()
    }
  })
}
