// Runs generated and scripted days at the office against the plain model in model.tests, each of
// whose steps checks the server.
import keys { KeyChecks }
import server/scenarios
import ./model { Lecturer, Lesson, Model, Student, Which, with_model }
import ./office { test_keys }
import ./pages { Format }

with scenarios
with Keys, KeyChecks = test_keys()

table Choice       | formats: List<Format> {
  text             | [:text]
  audio            | [:audio]
  text_or_audio    | [:text, :audio]
  braille          | [:braille]
  text_or_braille  | [:text, :braille]
  audio_or_braille | [:audio, :braille]
  all_three        | [:text, :audio, :braille]
}

table Pause | length: Duration {
  hours     | 5h
  day       | 24h
  days      | 73h
  weeks     | 24h * 13
}

// ## Generated days

// A small world, so that requests often overlap. Its pages cross the end of a chapter.
type SmallPage = Int where 9 <= it <= 12
type DaysAway = Int where 0 <= it <= 3  // Today's class may be over.
data Wish { edition: Which, from: SmallPage, to: SmallPage, days_away: DaysAway }

fn Wish.lesson(self, model: Model) -> Lesson {
  model.lesson((min(@from, @to), max(@from, @to)), @days_away, @edition)
}

// Chooses a request, a job, a portion or a complaint. It wraps around, so that it finds one if
// there are any.
type Pick = u8

fn one_of(ids: [Int], pick: Pick) -> Int? {
  if ids.is_empty() { none } else { ids[Int(pick) % ids.size] }
}

type Action =
  | ask(Student, Wish, Choice)
  | ask_for_reading(Student, Lecturer, Choice)
  | change_formats(Pick, Choice)
  | cancel(Pick)
  | change_reading(Lecturer, Wish)
  | replace_reading(Lecturer, Wish)
  | make_only(Choice)
  | take_job(Which, Choice)
  | deliver(Pick, Bool)
  | release_job(Pick)
  | take_portion(Which, Choice)
  | release_portion(Pick)
  | pass(Pick)
  | reject(Pick)
  | complain(Pick, Pick)
  | dismiss(Pick)
  | recall(Pick)
  | convert_everything(Which)
  | finish_next(Which)
  | restart
  | pause(Pause)

type Actions = List<Action> where it.size <= 40

fn act(edit model: Model, action: Action) {
  (orders, complaints) = (model.orders.map(each => each.id), model.complaints.map(each => each.id))
  (jobs, in_hand, files) = (model.jobs.keys(), model.portions_in_hand(), model.files.keys())
  match action {
    :ask(student, wish, choice) => model.ask(student, wish.lesson(model), choice.formats)
    :ask_for_reading(student, whose, choice) =>
      model.ask_for_reading(student, whose, choice.formats)
    :change_formats(pick, choice) => {
      model.change_formats(one_of(orders, pick) else return, choice.formats)
    }
    :cancel(pick) => model.cancel(one_of(orders, pick) else return)
    :change_reading(whose, wish) => model.change_reading(whose, wish.lesson(model))
    :replace_reading(whose, wish) => {
      lesson = wish.lesson(model)
      if not lesson.is_over() { model.replace_reading(whose, lesson) }
    }
    :make_only(choice) => model.make_only(choice.formats)
    :take_job(team, choice) => _ = model.take_job(choice.formats, team)
    :deliver(pick, is_whole) => model.deliver(one_of(jobs, pick) else return, is_whole)
    :release_job(pick) => model.release_job(one_of(jobs, pick) else return)
    :take_portion(team, choice) => _ = model.take_portion(choice.formats, team)
    :release_portion(pick) => model.release_portion(one_of(in_hand, pick) else return)
    :pass(pick) | :reject(pick) => {
      id = one_of(in_hand, pick) else model.take_portion() else return
      model.judge(id, passes: action is :pass(_))
    }
    :complain(order, file) => {
      model.complain(one_of(orders, order) else return, one_of(files, file) else return)
    }
    :dismiss(pick) => model.dismiss(one_of(complaints, pick) else return)
    :recall(pick) => model.recall(one_of(files, pick) else return)
    :convert_everything(team) => model.convert_everything(team)
    :finish_next(team) => model.finish_next(team)
    :restart => model.restart()
    :pause(pause) => model.pause(pause.length)
  }
}

// Without a pace nothing is expected, and generated actions seldom set one.
fn set_paces(edit model: Model) {
  for format in Format.all {
    model.ask(:ann, model.lesson((12, 12), days_away: 1, edition: :second), [format])
    model.finish_next()
  }
}

test "the server agrees with a plain model" (actions: Actions, has_paces: Bool) {
  set_time_limit(120s)
  with_model(model => {
    if has_paces { set_paces(edit model) }
    for action in actions { act(edit model, action) }
  })
}

// ## Scripted days
// These go where generated actions seldom do, such as past a filled request.

type Mishap = complaint | cancellation | class_over | reading_dropped | reading_shortened

fn befall_ann(edit model: Model, mishap: Mishap, her_file: Int) {
  match mishap {
    :complaint => model.complain(model.request_of(:ann), her_file)
    :cancellation => model.cancel(model.request_of(:ann))
    :class_over => model.pause(73h)
    :reading_dropped => model.replace_reading(:lee, model.lesson((9, 10), days_away: 2))
    :reading_shortened => model.change_reading(:lee, model.lesson((9, 9), days_away: 2))
  }
}

// Ann's request for a reading is filled in braille, and its first page has passed in text too.
// Something befalls it before each recall of the braille.
test "the server agrees with the model through recalls" {
  (first, second) = (each(Mishap.all), each(Mishap.all))
  accepted = each(Choice.braille, Choice.text_or_braille)
  with_model(model => {
    model.ask_for_reading(:ann, :lee, accepted.formats)
    model.ask(:bo, model.lesson((9, 11), days_away: 2), [:braille])
    model.convert_everything()
    for _ in 0..2 { model.pass_next() }
    model.ask(:bo, model.lesson((9, 9), days_away: 2), [:text])
    model.finish_next()

    original = model.file_with(9, :braille)
    befall_ann(edit model, first, original)
    model.recall(original)
    model.finish_next()

    // If nobody needed the braille again, this is the original, which can't be recalled twice.
    remade = model.file_with(9, :braille)
    befall_ann(edit model, second, original)
    model.recall(remade)
    model.recall(model.file_with(9, :text))
    model.change_reading(:lee, model.lesson((9, 10), days_away: 2))
  })
}

type Stage = queued | taken | delivered | passed | class_over | recalled

// Ann's braille, which Bo shares, has come some of the way when she changes to each set of formats.
// Her first page has passed in text. Later she changes back.
test "the server agrees with the model through changes of a request's formats" {
  set_time_limit(120s)
  (reached, choice) = (each(Stage.all), each(Choice.all))
  with_model(model => {
    model.ask(:bo, model.lesson((9, 9), days_away: 2), [:text])
    model.finish_next()
    model.ask(:ann, model.lesson((9, 10), days_away: 2), [:braille])
    model.ask(:bo, model.lesson((10, 10), days_away: 3), [:braille])
    for stage in Stage.all.filter(stage => Int(stage) <= Int(reached)) {
      match stage {
        :queued => {}
        :taken => _ = model.take_job([:braille])
        :delivered => for job in model.jobs.keys() { model.deliver(job) }
        :passed => model.pass_next()
        :class_over => model.pause(73h)
        :recalled => model.recall(model.file_with(9, :braille))
      }
    }

    model.change_formats(model.request_of(:ann), choice.formats)
    model.finish_next(team: :second)
    model.change_formats(model.request_of(:ann), [:braille])
  })
}

type Event = day_passes | class_over | reading_dropped | reading_changed

// Ann's request for a reading is filled in text, and two things happen before she changes to each
// kind of formats: ones that keep it filled, and ones that lack a page or all of them.
test "the server agrees with the model on which filled requests reopen" {
  set_time_limit(120s)
  events = [each(Event.all), each(Event.all)]
  choice = each(Choice.text_or_braille, Choice.audio, Choice.braille)
  with_model(model => {
    model.ask_for_reading(:ann, :lee, [:text])
    model.ask(:bo, model.lesson((9, 9), days_away: 2), [:audio])
    model.convert_everything()
    for _ in 0..3 { model.pass_next() }
    for event in events {
      match event {
        :day_passes => model.pause(24h)
        :class_over => model.pause(73h)
        :reading_dropped => model.replace_reading(:lee, model.lesson((9, 10), days_away: 2))
        :reading_changed => model.change_reading(:lee, model.lesson((9, 10), days_away: 2))
      }
    }

    model.change_formats(model.request_of(:ann), choice.formats)
  })
}

// Ann's request for a reading is open, filled or withdrawn, and its class was 11 to 24 days ago
// when the lecturer changes it to the other edition.
test "the server agrees with the model on which readings can be changed" {
  set_time_limit(120s)
  (status, pause) = (each("open", "filled", "withdrawn"), each(Pause.all))
  with_model(model => {
    model.ask_for_reading(:ann, :lee, [:braille])
    model.pause(Pause.weeks.length)
    model.finish_next()
    if status != "open" { model.finish_next() }
    if status == "withdrawn" { model.recall(model.file_with(9, :braille)) }
    expect model.status(model.orders[0]) == status

    model.pause(pause.length)
    model.change_reading(:lee, model.lesson((9, 10), days_away: 2, edition: :second))
  })
}

// Two students accept two formats each. The first page that they share is also wanted in just one,
// and so is a page that neither wants. So the chapter's pages have a choice of formats, which
// taking the others can tip.
test "the server agrees with the model while a chapter's formats shift" {
  set_time_limit(120s)
  pairs = [Choice.text_or_audio, :text_or_braille, :audio_or_braille]
  (anns, bos, only) = (each(pairs).formats, each(pairs).formats, each(Format.all))
  (shared, not_anns) =
    (anns.filter(format => bos.has(format)), Format.all.filter(format => not anns.has(format)))
  with_model(model => {
    model.ask(:ann, model.lesson((7, 9), days_away: 1), anns)
    model.ask(:bo, model.lesson((7, 8), days_away: 2), bos)
    model.ask(:bo, model.lesson((7, 7), days_away: 3), [only])
    model.ask(:bo, model.lesson((10, 10), days_away: 3), not_anns)
    _ = model.take_job(shared)
    model.convert_everything()
  })
}
