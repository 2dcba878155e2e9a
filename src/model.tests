// A plain model of the office, which is written from the spec's words and sees the server only
// through its routes.
import json
import server/scenarios { TestClient }
import ./model_checks {
  check_complaints, check_files, check_places_kept, moment, planned, queued_jobs, sheets_of,
  unfinished,
}
import ./office { Class, Team, conflict, now }
import ./pages { Format }
import ./portions

// A small world, so that requests often overlap. Its pages cross the end of a chapter.
pub type Pair = Int where 0 <= it <= 1
pub type SmallPage = Int where 9 <= it <= 12
pub type DaysAway = Int where 0 <= it <= 3  // Today's class may be over.
pub type Choice = Int where 1 <= it <= 7    // a bit for each format
pub data Wish { edition: Pair, from: SmallPage, to: SmallPage, days_away: DaysAway }

pub table Pause | length: Duration {
  hours         | 5h
  day           | 24h
  days          | 73h
  weeks         | 24h * 13
}

pub type Action =
  | ask(Pair, Wish, Choice)
  | ask_for_reading(Pair, Pair, Choice)
  | change_formats(u8, Choice)
  | cancel(u8)
  | change_reading(Pair, Wish)
  | replace_reading(Pair, Wish)
  | make_only(Choice)
  | take_job(Pair, Choice)
  | deliver(u8, Bool)
  | release_job(u8)
  | take_portion(Pair, Choice)
  | release_portion(u8)
  | pass(u8)
  | reject(u8)
  | complain(u8, u8)
  | dismiss(u8)
  | recall(u8)
  | convert_everything(Pair)
  | finish_job(Pair)
  | restart
  | pause(Pause)

pub type Actions = List<Action> where it.size <= 40

// Some of an edition's pages, for a class on a day that's counted from the start of March.
pub data Lesson { edition: Int, range: (Int, Int), day: Int }

fn Lesson.class_at(self) -> Moment { office.noon(@day) }

fn Lesson.is_over(self) -> Bool { @class_at() <= now() }

fn Model.lesson(self, wish: Wish) -> Lesson {
  today = office.day_of(now())
  range = (min(wish.from, wish.to), max(wish.from, wish.to))
  Lesson { edition: @editions[wish.edition], range, day: today + wish.days_away }
}

pub fn formats_in(choice: Choice) -> List<Format> {
  Format.all.filter(format => ((choice >> Int(format)) & 1) == 1)
}

pub data Sheet { edition: Int, page: Int, format: Format }

// A job's undelivered pages, or a portion's, and the team that has them in hand.
pub data Work { sheets: List<Sheet>, holder: Int?, moved_at: Moment }

pub fn Work.is_stalled(self) -> Bool { @holder is not none and now() - @moved_at >= 72h }

pub data Order {
  id: Int,
  student: Int,
  lesson: Lesson,
  formats: List<Format>,
  follows: Int? = none,  // which of the two readings
  is_dropped: Bool = false,
  ended_as: Text? = none,
}

pub fn Order.class_at(self) -> Moment { @lesson.class_at() }

// A portion that has had a verdict.
pub data File { sheets: List<Sheet>, status: portions.Status }

pub data Complaint { id: Int, student: Int, portion: Int, status: Text = "open" }

// Each is on a different lecturer's syllabus.
pub data Reading { class: Class, id: Int, lesson: Lesson }

fn assign(class: Class, lesson: Lesson) -> Reading {
  Reading { class, id: class.assign(lesson.edition, lesson.range, lesson.day).int_at("id"), lesson }
}

pub data Model {
  students: List<TestClient>,
  teams: List<Team>,
  editions: List<Int>,
  readings: List<Reading>,
  made: List<Format> = [:text, :audio, :braille],
  orders: List<Order> = [],
  jobs: Map<Int, Work> = Map(),
  portions: Map<Int, Work> = Map(),
  passed: Map<Sheet, Moment> = Map(),
  files: Map<Int, File> = Map(),
  complaints: List<Complaint> = [],
  first_jobs: Map<Format, Moment> = Map(),
}

pub fn new_model() -> Model {
  editions = [office.new_edition("1st"), office.new_edition("2nd")]
  Model {
    students: [office.join("ann", :student), office.join("bo", :student)],
    teams: [office.hire_team(), office.hire_team()],
    readings: [
      assign(office.new_class("lee"), Lesson { edition: editions[0], range: (9, 11), day: 3 }),
      assign(office.new_class("max"), Lesson { edition: editions[0], range: (10, 12), day: 2 }),
    ],
    editions: copy editions[..],
  }
}

pub fn Model.suits(self, sheet: Sheet, order: Order, page: Int) -> Bool {
  sheet.edition == order.lesson.edition and sheet.page == page and order.formats.has(sheet.format)
}

fn Model.usable(self, order: Order) -> List<Format> {
  both = order.formats.filter(format => @made.has(format))
  if both.is_empty() { order.formats } else { both }
}

pub fn Model.can_use(self, sheet: Sheet, order: Order, page: Int) -> Bool {
  @suits(sheet, order, page) and @usable(order).has(sheet.format)
}

pub fn Model.pages_lacking(self, order: Order) -> List<Int> {
  (first, last) = order.lesson.range
  List
    .filled_by(last - first + 1, at => first + at)
    .filter(page => not @passed.any((sheet, _) => @suits(sheet, order, page)))
}

pub fn Model.status(self, order: Order) -> Text {
  copy order.ended_as else if @pages_lacking(order).is_empty() { "filled" } else { "open" }
}

fn one_of(ids: [Int], pick: u8) -> Int? {
  if ids.is_empty() { none } else { ids[Int(pick) % ids.size] }
}

fn Model.team_of(self, work: Work) -> read Team { @teams[work.holder else panic("it's in hand")] }

pub fn Model.portions_in_hand(self) -> List<Int> {
  @portions.keys().filter(id => @portions[id].holder is not none)
}

pub fn Model.act(edit self, action: Action) {
  match action {
    :ask(student, wish, choice) => @ask(student, @lesson(wish), formats_in(choice))
    :ask_for_reading(student, which, choice) => {
      (lesson, formats) = (@readings[which].lesson, formats_in(choice))
      reply = office.ask_for_reading(@students[student], @readings[which].id, formats)
      is_repeat = @orders.any(order => order.student == student and order.follows == which)
      if lesson.is_over() or is_repeat {
        expect conflict(reply) == if lesson.is_over() { "class_over" } else { "already_requested" }
        return
      }

      @orders.push(Order { id: reply.int_at("id"), student, lesson, formats, follows: which })
    }
    :change_formats(pick, choice) => if not @orders.is_empty() {
      @change_formats(Int(pick) % @orders.size, formats_in(choice))
    }
    :cancel(pick) => if not @orders.is_empty() {
      edit order = @orders[Int(pick) % @orders.size]
      expect office.cancel(@students[order.student], order.id).status() == 200
      order.ended_as = "canceled"
      order.follows = none
    }
    :change_reading(which, wish) => @change_reading(which, @lesson(wish))
    :replace_reading(which, wish) => @replace_reading(which, @lesson(wish))
    :make_only(choice) => {
      @made = formats_in(choice)
      expect office.make_only(@made).status() == 200
    }
    :take_job(team, choice) => _ = @take_job(team, formats_in(choice))
    :deliver(pick, is_whole) => if one_of(@jobs.keys(), pick) is some(id) { @deliver(id, is_whole) }
    :release_job(pick) => if one_of(@jobs.keys(), pick) is some(id) {
      expect office.release_job(@team_of(@jobs[id]).converter, id).status() == 204
      _ = @jobs.swap_remove(id)
    }
    :take_portion(team, choice) => _ = @take_portion(team, formats_in(choice))
    :release_portion(pick) => if one_of(@portions_in_hand(), pick) is some(id) {
      expect office.release_portion(@team_of(@portions[id]).proofreader, id).status() == 204
      @portions[id].holder = none
    }
    :pass(pick) | :reject(pick) => {
      if (one_of(@portions_in_hand(), pick) else @take_portion(0, Format.all)) is some(id) {
        @judge(id, passes: action is :pass(_))
      }
    }
    :complain(order, file) => if not @orders.is_empty()
        and one_of(@files.keys(), file) is some(id) {
      @complain(@orders[Int(order) % @orders.size], id)
    }
    :dismiss(pick) => if not @complaints.is_empty() {
      edit complaint = @complaints[Int(pick) % @complaints.size]
      reply = office.dismiss(complaint.id)
      expect reply.status() == if complaint.status == "open" { 200 } else { 409 }
      if complaint.status == "open" { complaint.status = "dismissed" }
      check_complaints(self)
    }
    :recall(pick) => if one_of(@files.keys(), pick) is some(id) { @recall(id) }
    :convert_everything(team) => while @take_job(team, Format.all) is some(id) {
      @deliver(id, is_whole: true)
    }
    :finish_job(team) => {
      if @take_job(team, Format.all) is some(id) { @deliver(id, is_whole: true) }
      if @take_portion(team, Format.all) is some(id) { @judge(id, passes: true) }
    }
    :restart => { office.restart() }
    :pause(pause) => scenarios.move_clock(pause.length)
  }
}

pub fn Model.ask(edit self, student: Int, lesson: Lesson, formats: [Format]) {
  reply = office.ask(@students[student], lesson.edition, lesson.range, formats, lesson.day)
  expect reply.status() == if lesson.is_over() { 400 } else { 201 }
  if lesson.is_over() { return }
  @orders.push(Order { id: reply.int_at("id"), student, lesson, formats })
}

fn Model.change_formats(edit self, at: Int, formats: [Format]) {
  reply = office.change_formats(@students[@orders[at].student], @orders[at].id, formats)
  if @orders[at].ended_as is not none {
    expect conflict(reply) == "request_ended"
    return
  }

  changed = Order { ..copy @orders[at], formats }
  would_reopen = @status(@orders[at]) == "filled" and @status(changed) == "open"
  if would_reopen and (changed.lesson.is_over() or changed.is_dropped) {
    expect conflict(reply)
      == if changed.lesson.is_over() { "class_over" } else { "reading_dropped" }
  } else {
    expect reply.status() == 200 and reply.text_at("status") == @status(changed)
    @orders[at] = changed
  }

  check_complaints(self)
  check_files(self)
}

fn Model.change_reading(edit self, which: Int, lesson: Lesson) {
  edit reading = @readings[which]
  reply = reading.class.reassign(reading.id, lesson.edition, lesson.range, lesson.day)
  if reading.lesson.class_at() + 24h * 14 <= now() {
    expect conflict(reply) == "class_over"
    return
  }

  expect reply.status() == if lesson.is_over() { 400 } else { 200 }
  if lesson.is_over() { return }

  reading.lesson = lesson
  for edit order in @orders {
    if order.follows != which { continue }
    order.lesson = lesson
    order.ended_as = none
  }
}

fn Model.replace_reading(edit self, which: Int, lesson: Lesson) {
  if lesson.is_over() { return }
  Reading { class, id, .. } = @readings[which]
  expect office.drop_reading(class.lecturer, id).status() == 204
  for at in 0..@orders.size {
    if @orders[at].follows != which { continue }
    if @status(@orders[at]) == "open" { @orders[at].ended_as = "withdrawn" }
    @orders[at].follows = none
    @orders[at].is_dropped = true
  }

  @readings[which] = assign(class, lesson)
}

// The dues that these two go by have been checked since the last action.
fn Model.take_job(edit self, team: Int, formats: [Format]) -> Int? {
  waiting = queued_jobs().filter(job => formats.has(job.sheets[0].format))
  before = unfinished(self)
  reply = office.take_next(@teams[team].converter, formats)
  first = waiting.map(job => job.rank()).min() else {
    expect reply.status() == 409
    return none
  }

  (id, sheets) = (reply.int_at("id"), sheets_of(json.parse(reply.body).root()))
  expect waiting.any(job => job.sheets == sheets and job.rank() == first)
  failed = @files.keys().filter(portion => {
    @files[portion].status != :passed and @files[portion].sheets.any(sheet => sheets.has(sheet))
  })

  expect reply.json_at("rejected_portions") == json.encode(failed.sorted())
  _ = @first_jobs.get_or_insert(sheets[0].format, moment(reply.text_at("taken_at")))
  @jobs[id] = Work { sheets, holder: team, moved_at: now() }
  check_places_kept(self, before, sheets[0].format)
  id
}

fn Model.take_portion(edit self, team: Int, formats: [Format]) -> Int? {
  var ranks = Map<Int, (Bool, Moment, Int, Int)>()
  for id, work in @portions {
    if work.holder is none and formats.has(work.sheets[0].format) {
      ranks[id] = planned("/portions/{id}", work).rank()
    }
  }

  reply = @teams[team].take_portion(formats)
  if ranks.is_empty() {
    expect reply.status() == 409
    return none
  }

  id = reply.int_at("id")
  expect ranks.get(id) == ranks.values().min()
  @portions[id].holder = team
  @portions[id].moved_at = now()
  id
}

fn Model.deliver(edit self, id: Int, is_whole: Bool) {
  before = unfinished(self)
  job = @jobs.swap_remove(id) else panic("it's one of the keys")
  var sheets = copy job.sheets
  if not is_whole and sheets.size > 1 {
    @jobs[id] = Work { sheets: sheets.split_off(1), holder: job.holder, moved_at: now() }
  }

  reply =
    office.deliver(@team_of(job).converter, id, (sheets[0].page, sheets[sheets.size - 1].page))
  @portions[reply.int_at("id")] = Work { sheets, holder: none, moved_at: now() }
  check_places_kept(self, before, sheets[0].format)
}

fn Model.judge(edit self, id: Int, passes: Bool) {
  portion = @portions.swap_remove(id) else panic("it's one of the keys")
  proofreader = @team_of(portion).proofreader
  reply = if passes { office.pass(proofreader, id) } else { office.reject(proofreader, id) }
  expect reply.status() == 200
  @files[id] = File { sheets: portion.sheets, status: if passes { :passed } else { :rejected } }
  if not passes { return }
  for sheet in portion.sheets { @passed[sheet] = now() }
}

pub fn Model.files_of(self, order: Order, status: portions.Status) -> List<Int> {
  (first, last) = order.lesson.range
  @files.keys().sorted().filter(id => {
    @files[id].status == status
      and @files[id].sheets.any(
        sheet => first <= sheet.page <= last and @suits(sheet, order, sheet.page)
      )
  })
}

fn Model.complain(edit self, order: Order, portion: Int) {
  reply = office.complain(@students[order.student], order.id, portion)
  if not @files_of(order, :passed).has(portion) {
    expect reply.status() == 404
  } else if @complaints.any(each => {
    each.student == order.student and each.portion == portion and each.status == "open"
  }) {
    expect reply.status() == 409
  } else {
    @complaints.push(Complaint { id: reply.int_at("id"), student: order.student, portion })
  }

  check_complaints(self)
}

fn Model.recall(edit self, id: Int) {
  reply = office.recall(id)
  expect reply.status() == if @files[id].status == :passed { 200 } else { 409 }
  if @files[id].status != :passed { return }

  before = @orders.map(order => @status(order))
  @files[id].status = :recalled
  for sheet in @files[id].sheets { _ = @passed.swap_remove(sheet) }
  for edit complaint in @complaints {
    if complaint.portion == id and complaint.status == "open" { complaint.status = "upheld" }
  }

  for at in 0..@orders.size {
    would_reopen = before[at] == "filled" and @status(@orders[at]) == "open"
    if would_reopen and (@orders[at].lesson.is_over() or @orders[at].is_dropped) {
      @orders[at].ended_as = "withdrawn"
    }
  }

  check_complaints(self)
  check_files(self)
}

// Without a pace nothing is expected, and generated actions seldom set one.
pub fn Model.set_paces(edit self) {
  for choice in [1, 2, 4] {
    @act(:ask(0, Wish { edition: 1, from: 12, to: 12, days_away: 1 }, choice))
    @act(:finish_job(0))
  }
}
