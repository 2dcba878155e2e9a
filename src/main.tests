// Runs generated days at the office against a plain model, which is written from the spec's words
// and sees the server only through its routes.
import json
import keys { KeyChecks }
import time
import server/scenarios { TestClient, kill, start }
import ./office { Class, Team, admin, test_keys, with_server }
import ./pages { Format }

with scenarios
with Keys, KeyChecks = test_keys()

// A small world, so that requests often overlap. Its pages cross the end of a chapter.
type Pair = Int where 0 <= it <= 1
type SmallPage = Int where 9 <= it <= 12
type DaysAway = Int where 0 <= it <= 3  // Today's class may be over.
type Choice = Int where 1 <= it <= 7    // a bit for each format
data Wish { edition: Pair, from: SmallPage, to: SmallPage, days_away: DaysAway }

table Pause | length: Duration {
  hours     | 5h
  day       | 24h
  weeks     | 24h * 13
}

type Action =
  | ask(Pair, Wish, Choice)
  | ask_for_reading(Pair, Pair, Choice)
  | cancel(u8)
  | change_reading(Pair, Wish)
  | replace_reading(Pair, Wish)
  | take_job(Pair, Choice)
  | deliver(u8, Bool)
  | release_job(u8)
  | take_portion(Pair, Choice)
  | release_portion(u8)
  | pass(u8)
  | reject(u8)
  | convert_everything(Pair)
  | finish_job(Pair)
  | restart
  | pause(Pause)

type Actions = List<Action> where it.size <= 40

fn now() -> Moment { Moment.from_ms(scenarios.checkpoint().at) }

// Some of an edition's pages, for a class on a day that's counted from the start of March.
data Lesson { edition: Int, range: (Int, Int), day: Int }

fn Lesson.class_at(self) -> Moment { office.noon(@day) }

fn Lesson.is_over(self) -> Bool { @class_at() <= now() }

fn Model.lesson(self, wish: Wish) -> Lesson {
  today = 1 + (now() - (office.noon(1) - 12h)).seconds() / 86_400
  range = (min(wish.from, wish.to), max(wish.from, wish.to))
  Lesson { edition: @editions[wish.edition], range, day: today + wish.days_away }
}

fn formats_in(choice: Choice) -> List<Format> {
  Format.all.filter(format => ((choice >> Int(format)) & 1) == 1)
}

data Sheet { edition: Int, page: Int, format: Format }

// A job's undelivered pages, or a portion's, and the team that has them in hand.
data Work { sheets: List<Sheet>, holder: Int? }

data Order {
  id: Int,
  student: Int,
  lesson: Lesson,
  formats: List<Format>,
  follows: Int? = none,  // which of the two readings
  ended_as: Text? = none,
}

// Each is on a different lecturer's syllabus.
data Reading { class: Class, id: Int, lesson: Lesson }

fn assign(class: Class, lesson: Lesson) -> Reading {
  Reading { class, id: class.assign(lesson.edition, lesson.range, lesson.day).int_at("id"), lesson }
}

type Model {
  students: List<TestClient>,
  teams: List<Team>,
  editions: List<Int>,
  readings: List<Reading>,
  orders: List<Order> = [],
  jobs: Map<Int, Work> = Map(),
  portions: Map<Int, Work> = Map(),
  passed: List<Sheet> = [],
}

fn new_model() -> Model {
  editions = [office.new_edition("1st"), office.new_edition("2nd")]
  Model {
    students: [office.join("ann", :student), office.join("bo", :student)],
    teams: [office.hire_team(), office.hire_team()],
    readings: [
      assign(office.new_class("lee"), Lesson { edition: editions[0], range: (9, 11), day: 3 }),
      assign(office.new_class("max"), Lesson { edition: editions[0], range: (10, 12), day: 2 }),
    ],
    editions: copy editions[..],
  }
}

fn Model.suits(self, sheet: Sheet, order: Order, page: Int) -> Bool {
  sheet.edition == order.lesson.edition and sheet.page == page and order.formats.has(sheet.format)
}

fn Model.pages_lacking(self, order: Order) -> List<Int> {
  (first, last) = order.lesson.range
  [9, 10, 11, 12].filter(page => {
    first <= page <= last and not @passed.any(sheet => @suits(sheet, order, page))
  })
}

fn Model.status(self, order: Order) -> Text {
  copy order.ended_as else if @pages_lacking(order).is_empty() { "filled" } else { "open" }
}

fn sheets_of(job: json.Node) -> List<Sheet> {
  (edition, first) = (job.at("edition_id").int(), job.at("first_page").int())
  format = job.at("format").decode<Format>()
  List.filled_by(job.at("last_page").int() - first + 1, at => Sheet {
    edition,
    page: first + at,
    format,
  })
}

// Some pages that go together, and the class that the server says they're needed by.
data Planned { sheets: List<Sheet>, due: Moment? }

// Work is handed out by class, with what nobody needs last, and then by edition and page.
fn Planned.rank(self) -> (Bool, Moment, Int, Int) {
  (@due is none, @due else Moment.epoch(), @sheets[0].edition, @sheets[0].page)
}

fn moment(text: Str) -> Moment { time.parse(text) else panic("it's in RFC 3339") }

fn due_of(item: json.Node) -> Moment? { item.at("needed_by").opt_text().map(at => moment(at)) }

fn queued_jobs() -> List<Planned> {
  listed = json.parse(admin().get("/queue").body)
  listed.at("items").items().map(job => Planned { sheets: sheets_of(job), due: due_of(job) })
}

fn planned(path: Str, work: Work) -> Planned {
  Planned { sheets: work.sheets, due: due_of(json.parse(admin().get(path).body).root()) }
}

fn one_of(ids: [Int], pick: u8) -> Int? {
  if ids.is_empty() { none } else { ids[Int(pick) % ids.size] }
}

fn Model.team_of(self, work: Work) -> read Team { @teams[work.holder else panic("it's in hand")] }

fn Model.portions_in_hand(self) -> List<Int> {
  @portions.keys().filter(id => @portions[id].holder is not none)
}

fn Model.act(edit self, action: Action) {
  match action {
    :ask(student, wish, choice) => {
      (lesson, formats) = (@lesson(wish), formats_in(choice))
      reply = office.ask(@students[student], lesson.edition, lesson.range, formats, lesson.day)
      expect reply.status() == if lesson.is_over() { 400 } else { 201 }
      if lesson.is_over() { return }
      @orders.push(Order { id: reply.int_at("id"), student, lesson, formats })
    }
    :ask_for_reading(student, which, choice) => {
      (lesson, formats) = (@readings[which].lesson, formats_in(choice))
      reply = office.ask_for_reading(@students[student], @readings[which].id, formats)
      if @orders.any(order => order.student == student and order.follows == which) {
        expect reply.status() == 409
        return
      }

      @orders.push(Order { id: reply.int_at("id"), student, lesson, formats, follows: which })
    }
    :cancel(pick) => if not @orders.is_empty() {
      edit order = @orders[Int(pick) % @orders.size]
      expect office.cancel(@students[order.student], order.id).status() == 200
      order.ended_as = "canceled"
      order.follows = none
    }
    :change_reading(which, wish) => @change_reading(which, @lesson(wish))
    :replace_reading(which, wish) => @replace_reading(which, @lesson(wish))
    :take_job(team, choice) => _ = @take_job(team, formats_in(choice))
    :deliver(pick, is_whole) => if one_of(@jobs.keys(), pick) is some(id) { @deliver(id, is_whole) }
    :release_job(pick) => if one_of(@jobs.keys(), pick) is some(id) {
      expect @team_of(@jobs[id]).converter.post("/jobs/{id}/release", "").status() == 204
      _ = @jobs.swap_remove(id)
    }
    :take_portion(team, choice) => _ = @take_portion(team, formats_in(choice))
    :release_portion(pick) => if one_of(@portions_in_hand(), pick) is some(id) {
      expect @team_of(@portions[id]).proofreader.post("/portions/{id}/release", "").status() == 204
      @portions[id].holder = none
    }
    :pass(pick) | :reject(pick) => {
      if (one_of(@portions_in_hand(), pick) else @take_portion(0, Format.all)) is some(id) {
        @judge(id, passes: action is :pass(_))
      }
    }
    :convert_everything(team) => while @take_job(team, Format.all) is some(id) {
      @deliver(id, is_whole: true)
    }
    :finish_job(team) => {
      if @take_job(team, Format.all) is some(id) { @deliver(id, is_whole: true) }
      if @take_portion(team, Format.all) is some(id) { @judge(id, passes: true) }
    }
    :restart => {
      kill()
      start([])
    }
    :pause(pause) => scenarios.move_clock(pause.length)
  }
}

fn Model.change_reading(edit self, which: Int, lesson: Lesson) {
  edit reading = @readings[which]
  body = office.assignment(lesson.edition, lesson.range, lesson.day)
  reply = reading.class.lecturer.patch("/readings/{reading.id}", body)
  expect reply.status() == if lesson.is_over() { 400 } else { 200 }
  if lesson.is_over() { return }

  reading.lesson = lesson
  for edit order in @orders {
    if order.follows == which { order.lesson = lesson }
  }
}

fn Model.replace_reading(edit self, which: Int, lesson: Lesson) {
  if lesson.is_over() { return }
  Reading { class, id, .. } = @readings[which]
  expect class.lecturer.delete("/readings/{id}").status() == 204
  for at in 0..@orders.size {
    if @orders[at].follows != which { continue }
    if @status(@orders[at]) == "open" { @orders[at].ended_as = "withdrawn" }
    @orders[at].follows = none
  }

  @readings[which] = assign(class, lesson)
}

// The dues that these two go by have been checked since the last action.
fn Model.take_job(edit self, team: Int, formats: [Format]) -> Int? {
  waiting = queued_jobs().filter(job => formats.has(job.sheets[0].format))
  reply = office.take_next(@teams[team].converter, formats)
  first = waiting.map(job => job.rank()).min() else {
    expect reply.status() == 409
    return none
  }

  (id, sheets) = (reply.int_at("id"), sheets_of(json.parse(reply.body).root()))
  expect waiting.any(job => job.sheets == sheets and job.rank() == first)
  @jobs[id] = Work { sheets, holder: team }
  id
}

fn Model.take_portion(edit self, team: Int, formats: [Format]) -> Int? {
  var ranks = Map<Int, (Bool, Moment, Int, Int)>()
  for id, work in @portions {
    if work.holder is none and formats.has(work.sheets[0].format) {
      ranks[id] = planned("/portions/{id}", work).rank()
    }
  }

  reply = @teams[team].take_portion(formats)
  if ranks.is_empty() {
    expect reply.status() == 409
    return none
  }

  id = reply.int_at("id")
  expect ranks.get(id) == ranks.values().min()
  @portions[id].holder = team
  id
}

fn Model.deliver(edit self, id: Int, is_whole: Bool) {
  job = @jobs.swap_remove(id) else panic("it's one of the keys")
  var sheets = copy job.sheets
  if not is_whole and sheets.size > 1 {
    @jobs[id] = Work { sheets: sheets.split_off(1), holder: job.holder }
  }

  reply =
    office.deliver(@team_of(job).converter, id, (sheets[0].page, sheets[sheets.size - 1].page))
  @portions[reply.int_at("id")] = Work { sheets, holder: none }
}

fn Model.judge(edit self, id: Int, passes: Bool) {
  portion = @portions.swap_remove(id) else panic("it's one of the keys")
  (verdict, body) = if passes { ("pass", "") } else { ("reject", `{"note":"Typos"}`) }
  expect @team_of(portion).proofreader.post("/portions/{id}/{verdict}", body).status() == 200
  if passes { @passed.extend(portion.sheets) }
}

fn Model.helps(self, work: Planned, order: Order, page: Int) -> Bool {
  work.sheets.any(sheet => @suits(sheet, order, page))
}

fn Order.class_at(self) -> Moment { @lesson.class_at() }

fn Model.check(self) {
  listed = json.parse(admin().get("/requests").body)
  statuses = Map.of_pairs(
    listed.at("items").items().map(item => (item.at("id").int(), item.at("status").text()))
  )
  expect statuses == Map.of(@orders, order => (order.id, @status(order)))

  // No page is made twice in one format, and the earliest class is first.
  queued = queued_jobs()
  jobs = @jobs.map((id, work) => planned("/jobs/{id}", work))
  portions = @portions.map((id, work) => planned("/portions/{id}", work))
  (under_way, unfinished) = (jobs + portions, queued + jobs + portions)
  every_sheet = unfinished.flat_map(work => copy work.sheets) + @passed
  expect Set.of(every_sheet).size == every_sheet.size
  expect queued.map(job => job.rank()).is_sorted()

  // Each page that a student lacks is queued or under way, in time for their class.
  open = @orders.filter(order => @status(order) == "open")
  wanted = open.flat_map(order => @pages_lacking(order).map(page => (copy order, page)))
  for (order, page) in wanted {
    expect unfinished.any(work => {
      @helps(work, order, page) and work.due is some(due) and due <= order.class_at()
    })
  }

  // No work keeps the class of a request that has gone or moved.
  for work in under_way {
    expect work.due is none
      or wanted.any(((order, page)) => @helps(work, order, page) and work.due == order.class_at())
  }

  // And a page is only queued for someone who can't use any work that's under way.
  unstarted = wanted.filter(((order, page)) => not under_way.any(work => @helps(work, order, page)))
  for job in queued {
    for sheet in job.sheets {
      expect unstarted.any(
        ((order, page)) => @suits(sheet, order, page) and job.due == order.class_at()
      )
    }
  }

  var lacking = Map<Text, Set<(Int, Int)>>()
  for order in open {
    edit own = lacking.get_or_insert(["ann", "bo"][order.student], Set())
    for page in @pages_lacking(order) { own.add((order.lesson.edition, page)) }
  }

  report = json.parse(admin().get("/reports/students").body)
  remaining = report.at("students")
    .items()
    .map(line => (line.at("name").text(), line.at("remaining_pages").int()))
  expect remaining.sorted() == lacking.map((name, own) => (copy name, own.size)).sorted()
}

test "the server agrees with a plain model" (actions: Actions) {
  set_time_limit(120s)
  with_server(() => {
    var model = new_model()
    for action in actions {
      model.act(action)
      model.check()
    }
  })
}
