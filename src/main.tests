// Runs generated and scripted days at the office against the plain model in model.tests.
import keys { KeyChecks }
import server/scenarios
import ./model { Action, Actions, Lesson, Pause, Wish, formats_in, new_model }
import ./model_checks { check, check_files }
import ./office { test_keys, with_server }

with scenarios
with Keys, KeyChecks = test_keys()

test "the server agrees with a plain model" (actions: Actions, has_paces: Bool) {
  set_time_limit(120s)
  with_server(() => {
    var model = new_model()
    if has_paces { model.set_paces() }
    for action in actions {
      model.act(action)
      check(model)
    }

    check_files(model)
  })
}

// Generated actions seldom get as far as a filled request. Here Ann's is for a reading, and its
// first page may have passed in another format too. Something befalls it before each recall.
test "the server agrees with the model through recalls" {
  wish = Wish { edition: 0, from: 9, to: 10, days_away: 2 }
  befalls: List<Action> = [
    :complain(0, 0),
    :cancel(0),
    :pause(:days),
    :replace_reading(0, wish),
    :change_reading(0, Wish { ..wish, to: 9 }),
  ]

  (first, second, accepted) = (befalls[each(0..5)], befalls[each(0..5)], each(4, 5))
  with_server(() => {
    var model = new_model()
    actions: List<Action> = [
      :ask_for_reading(0, 0, accepted),
      :ask(1, Wish { ..wish, to: 11 }, 4),
      :convert_everything(0),
      :pass(0),
      :pass(0),
      :ask(1, Wish { ..wish, to: 9 }, 1),
      :finish_job(0),
      first,
      :recall(0),
      :finish_job(0),
      second,
      :recall(3),
      :recall(2),
      :change_reading(0, wish),
    ]

    for action in actions {
      model.act(action)
      check(model)
    }

    check_files(model)
  })
}

// Ann's braille, which Bo shares, has come some of the way when she changes to each set of formats.
// Her first page has passed in text. Later she changes back.
test "the server agrees with the model through changes of a request's formats" {
  set_time_limit(120s)
  wish = Wish { edition: 0, from: 9, to: 10, days_away: 2 }
  stages: List<Action> = [:take_job(0, 4), :deliver(0, true), :pass(0), :pause(:days), :recall(1)]
  (reached, choice) = (each(0..=5), each(1..=7))
  with_server(() => {
    var model = new_model()
    before: List<Action> = [
      :ask(1, Wish { ..wish, to: 9 }, 1),
      :finish_job(0),
      :ask(0, wish, 4),
      :ask(1, Wish { ..wish, from: 10, days_away: 3 }, 4),
    ]

    after: List<Action> = [:change_formats(1, choice), :finish_job(1), :change_formats(1, 4)]
    for action in before + stages[..reached] + after {
      model.act(action)
      check(model)
    }
  })
}

// Ann's request for a reading is filled in text, and two things befall it before she changes to
// each kind of formats: ones that keep it filled, and ones that lack a page or all of them.
test "the server agrees with the model on which filled requests reopen" {
  set_time_limit(120s)
  wish = Wish { edition: 0, from: 9, to: 10, days_away: 2 }
  befalls: List<Action> = [
    :pause(:day),
    :pause(:days),
    :replace_reading(0, wish),
    :change_reading(0, wish),
  ]

  (first, second, choice) = (befalls[each(0..4)], befalls[each(0..4)], each(5, 2, 4))
  with_server(() => {
    var model = new_model()
    actions: List<Action> = [
      :ask_for_reading(0, 0, 1),
      :ask(1, Wish { ..wish, to: 9 }, 2),
      :convert_everything(0),
      :pass(0),
      :pass(0),
      :pass(0),
      first,
      second,
      :change_formats(0, choice),
    ]

    for action in actions {
      model.act(action)
      check(model)
    }
  })
}

// Ann's request for a reading is open, filled or withdrawn, and its class was 11 to 24 days ago
// when the lecturer changes it to the other edition.
test "the server agrees with the model on which readings can be changed" {
  set_time_limit(120s)
  stages: List<Action> = [:finish_job(0), :finish_job(0), :recall(0)]
  (reached, pause) = (each(1..=3), each(Pause.all))
  with_server(() => {
    var model = new_model()
    before: List<Action> = [:ask_for_reading(0, 0, 4), :pause(:weeks)]
    after: List<Action> = [
      :pause(pause),
      :change_reading(0, Wish { edition: 1, from: 9, to: 10, days_away: 2 }),
    ]
    for action in before + stages[..reached] + after {
      model.act(action)
      check(model)
    }

    check_files(model)
  })
}

// Two students accept two formats each. The first page that they share is also wanted in just one,
// and so is a page that neither wants. So the chapter's pages have a choice of formats, which
// taking the others can tip.
test "the server agrees with the model while a chapter's formats shift" {
  set_time_limit(120s)
  (sooner, later, only) = (each(3, 5, 6), each(3, 5, 6), each(1, 2, 4))
  with_server(() => {
    var model = new_model()
    edition = model.editions[0]
    for (student, range, day, choice) in [
      (0, (7, 9), 2, sooner),
      (1, (7, 8), 3, later),
      (1, (7, 7), 4, only),
      (1, (10, 10), 4, 7 - sooner),
    ] {
      model.ask(student, Lesson { edition, range, day }, formats_in(choice))
      check(model)
    }

    actions: List<Action> = [:take_job(0, sooner & later), :convert_everything(0)]
    for action in actions {
      model.act(action)
      check(model)
    }
  })
}
