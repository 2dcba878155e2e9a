// Runs generated days at the office against a plain model, which is written from the spec's words
// and sees the server only through its routes.
import json
import keys { KeyChecks }
import server/scenarios { TestClient, kill, start }
import ./office { Class, Team, admin, test_keys, with_server }
import ./pages { Format }

with scenarios
with Keys, KeyChecks = test_keys()

// A small world, so that requests often overlap. Its pages cross the end of a chapter.
type Pair = Int where 0 <= it <= 1
type SmallPage = Int where 9 <= it <= 12
type ClassDay = Int where 2 <= it <= 4
type Choice = Int where 1 <= it <= 7  // a bit for each format
data Wish { edition: Pair, from: SmallPage, to: SmallPage, day: ClassDay }

type Action =
  | ask(Pair, Wish, Choice)
  | ask_for_reading(Pair, Choice)
  | cancel(u8)
  | change_reading(Wish)
  | replace_reading(Wish)
  | take_job(Choice)
  | deliver(u8, Bool)
  | release(u8)
  | pass
  | reject
  | finish_job
  | restart

type Actions = List<Action> where it.size <= 30

fn Wish.range(self) -> (Int, Int) { (min(@from, @to), max(@from, @to)) }

fn formats_in(choice: Choice) -> List<Format> {
  Format.all.filter(format => ((choice >> Int(format)) & 1) == 1)
}

data Sheet { edition: Int, page: Int, format: Format }

data Order {
  id: Int,
  student: Int,
  wish: Wish,
  formats: List<Format>,
  follows_reading: Bool,
  ended_as: Text? = none,
}

type Model {
  students: List<TestClient>,
  team: Team,
  class: Class,
  editions: List<Int>,
  reading: (Int, Wish),
  orders: List<Order> = [],
  jobs: Map<Int, List<Sheet>> = Map(),
  portions: Map<Int, List<Sheet>> = Map(),
  passed: List<Sheet> = [],
}

fn new_model() -> Model {
  (class, editions) = (office.new_class(), [office.new_edition("1st"), office.new_edition("2nd")])
  wish = Wish { edition: 0, from: 9, to: 11, day: 3 }
  Model {
    students: [office.join("ann", :student), office.join("bo", :student)],
    team: office.hire_team(),
    reading: (class.assign(editions[0], wish.range(), wish.day).int_at("id"), wish),
    class,
    editions: copy editions[..],
  }
}

fn Model.suits(self, sheet: Sheet, order: Order, page: Int) -> Bool {
  sheet.edition == @editions[order.wish.edition]
    and sheet.page == page
    and order.formats.has(sheet.format)
}

fn Model.pages_lacking(self, order: Order) -> List<Int> {
  (first, last) = order.wish.range()
  [9, 10, 11, 12].filter(page => {
    first <= page <= last and not @passed.any(sheet => @suits(sheet, order, page))
  })
}

fn Model.status(self, order: Order) -> Text {
  copy order.ended_as else if @pages_lacking(order).is_empty() { "filled" } else { "open" }
}

fn sheets_of(job: json.Node) -> List<Sheet> {
  (edition, first) = (job.at("edition_id").int(), job.at("first_page").int())
  format = job.at("format").decode<Format>()
  List.filled_by(job.at("last_page").int() - first + 1, at => Sheet {
    edition,
    page: first + at,
    format,
  })
}

// Each queued page with the time that it's needed by, in the order of the queue.
fn queued_sheets() -> List<(Sheet, Text)> {
  var queued = List<(Sheet, Text)>()
  listed = json.parse(admin().get("/queue").body)
  for job in listed.at("items").items() {
    for sheet in sheets_of(job) { queued.push((sheet, job.at("needed_by").text())) }
  }

  queued
}

fn Model.act(edit self, action: Action) {
  match action {
    :ask(student, wish, choice) => {
      formats = formats_in(choice)
      reply =
        office.ask(@students[student], @editions[wish.edition], wish.range(), formats, wish.day)
      @orders.push(Order { id: reply.int_at("id"), student, wish, formats, follows_reading: false })
    }
    :ask_for_reading(student, choice) => {
      formats = formats_in(choice)
      reply = office.ask_for_reading(@students[student], @reading.0, formats)
      if @orders.any(order => order.student == student and order.follows_reading) {
        expect reply.status() == 409
        return
      }

      @orders.push(Order {
        id: reply.int_at("id"),
        student,
        wish: @reading.1,
        formats,
        follows_reading: true,
      })
    }
    :cancel(pick) => if not @orders.is_empty() {
      edit order = @orders[Int(pick) % @orders.size]
      expect office.cancel(@students[order.student], order.id).status() == 200
      order.ended_as = "canceled"
      order.follows_reading = false
    }
    :change_reading(wish) => {
      body = office.assignment(@editions[wish.edition], wish.range(), wish.day)
      expect @class.lecturer.patch("/readings/{@reading.0}", body).status() == 200
      @reading.1 = wish
      for edit order in @orders {
        if order.follows_reading { order.wish = wish }
      }
    }
    :replace_reading(wish) => {
      expect @class.lecturer.delete("/readings/{@reading.0}").status() == 204
      for at in 0..@orders.size {
        if @orders[at].follows_reading and @status(@orders[at]) == "open" {
          @orders[at].ended_as = "withdrawn"
        }

        @orders[at].follows_reading = false
      }

      @reading = (@class.assign(@editions[wish.edition], wish.range(), wish.day).int_at("id"), wish)
    }
    :take_job(choice) => @take_job(formats_in(choice))
    :deliver(pick, is_whole) => @deliver(pick, is_whole)
    :release(pick) => if not @jobs.is_empty() {
      id = @jobs.keys()[Int(pick) % @jobs.size]
      expect @team.converter.post("/jobs/{id}/release", "").status() == 204
      _ = @jobs.swap_remove(id)
    }
    :pass => @proofread(passes: true)
    :reject => @proofread(passes: false)
    :finish_job => {
      @take_job(Format.all)
      @deliver(0, is_whole: true)
      @proofread(passes: true)
    }
    :restart => {
      kill()
      start([])
    }
  }
}

fn Model.take_job(edit self, formats: [Format]) {
  waiting = queued_sheets().filter(each => formats.has(each.0.format))
  reply = office.take_next(@team.converter, formats)
  earliest = waiting.map(each => each.1).min() else {
    expect reply.status() == 409
    return
  }

  sheets = sheets_of(json.parse(reply.body).root())
  expect sheets.all(sheet => waiting.has((sheet, earliest)))
  @jobs[reply.int_at("id")] = sheets
}

fn Model.deliver(edit self, pick: u8, is_whole: Bool) {
  if @jobs.is_empty() { return }
  id = @jobs.keys()[Int(pick) % @jobs.size]
  var sheets = @jobs.swap_remove(id) else panic("it's one of the keys")
  if not is_whole and sheets.size > 1 { @jobs[id] = sheets.split_off(1) }
  range = (sheets[0].page, sheets[sheets.size - 1].page)
  @portions[office.deliver(@team.converter, id, range).int_at("id")] = sheets
}

fn Model.proofread(edit self, passes: Bool) {
  if @portions.is_empty() { return }
  id = @team.take_portion().int_at("id")
  sheets = @portions.swap_remove(id) else panic("the server handed out an unknown portion")
  (verdict, body) = if passes { ("pass", "") } else { ("reject", `{"note":"Typos"}`) }
  expect @team.proofreader.post("/portions/{id}/{verdict}", body).status() == 200
  if passes { @passed.extend(sheets) }
}

fn Model.check(self) {
  listed = json.parse(admin().get("/requests").body)
  statuses = Map.of_pairs(
    listed.at("items").items().map(item => (item.at("id").int(), item.at("status").text()))
  )
  expect statuses == Map.of(@orders, order => (order.id, @status(order)))

  // No page is made twice in one format, and the earliest class is first.
  queued = queued_sheets()
  under_way = (@jobs.values() + @portions.values()).flat_map(sheets => copy sheets)
  every_sheet = queued.map(each => each.0) + under_way + @passed
  expect Set.of(every_sheet).size == every_sheet.size
  expect queued.map(each => each.1).is_sorted()

  // Each page that a student lacks is under way, or queued in time for their class.
  open = @orders.filter(order => @status(order) == "open")
  var wanted = List<(Order, Int)>()
  for order in open {
    for page in @pages_lacking(order) {
      if under_way.any(sheet => @suits(sheet, order, page)) { continue }
      wanted.push((order, page))
      expect queued.any(
        ((sheet, due)) => @suits(sheet, order, page) and due <= office.march(order.wish.day)
      )
    }
  }

  // And nothing else is queued.
  for (sheet, due) in queued {
    expect wanted.any(
      ((order, page)) => @suits(sheet, order, page) and due == office.march(order.wish.day)
    )
  }

  var lacking = Map<Text, Set<(Int, Int)>>()
  for order in open {
    edit own = lacking.get_or_insert(["ann", "bo"][order.student], Set())
    for page in @pages_lacking(order) { own.add((order.wish.edition, page)) }
  }

  report = json.parse(admin().get("/reports/students").body)
  remaining = report.at("students")
    .items()
    .map(line => (line.at("name").text(), line.at("remaining_pages").int()))
  expect remaining.sorted() == lacking.map((name, own) => (copy name, own.size)).sorted()
}

test "the server agrees with a plain model" (actions: Actions) {
  set_time_limit(120s)
  with_server(() => {
    var model = new_model()
    for action in actions {
      model.act(action)
      model.check()
    }
  })
}
