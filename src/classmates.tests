// Classmates who accept different formats ask for one chapter.
import keys { KeyChecks }
import server/scenarios
import ./office {
  ask, ask_for_reading, hire_team, join, new_class, new_long_edition, queue, test_keys, verdict_on,
  with_server,
}
import ./pages { Format }

with scenarios
with Keys, KeyChecks = test_keys()

// They request a reading of pages 1-100, for a class on the 4th, in every order that there is.
fn ask_in_each_order(edition: Int, take classmates: List<(Text, List<Format>)>) {
  reading = new_class().assign(edition, (1, 100), 4).int_at("id")
  var waiting = classmates
  while not waiting.is_empty() {
    (name, formats) = waiting.remove(each(0..waiting.size))
    expect ask_for_reading(join(name, :student), reading, formats).status() == 201
  }
}

test "classmates don't hurry a second format, which would make someone else late" {
  with_server(() => {
    (a, b, third) = (new_long_edition("A"), new_long_edition("B"), new_long_edition("C"))
    team = hire_team()
    team.set_pace(third, (1, 20), :text)
    team.set_pace(third, (101, 200), :audio)
    _ = ask(join("cy", :student), a, (1, 100), [:text], 61)
    _ = ask(join("di", :student), b, (1, 20), [:text], 5)

    ask_in_each_order(a, [("ann", [:text, :audio]), ("bo", [:audio])])
    expect queue() == ["audio 1-100 by 04", "text 1-20 by 05", "text 1-100 by 61"]
    for name in ["ann", "bo", "di"] { expect verdict_on(name) == "on time in 1.0 days" }
    expect verdict_on("cy") == "on time in 6.0 days"
  })
}

test "a class goes to my first format unless a classmate wants another of mine by then" {
  has_ed = each(false, true)
  with_server(() => {
    a = new_long_edition()
    for format in Format.all {
      _ = ask(join(format.name, :student), a, (1, 100), [format], 61)
    }

    var classmates: List<(Text, List<Format>)> = [
      ("ann", [:text, :audio]),
      ("bo", [:audio, :braille]),
    ]
    if has_ed { classmates.push(("ed", [:braille])) }
    ask_in_each_order(a, classmates)
    if has_ed {
      expect queue() == ["braille 1-100 by 04", "text 1-100 by 04", "audio 1-100 by 61"]
    } else {
      expect queue() == ["audio 1-100 by 04", "braille 1-100 by 61", "text 1-100 by 61"]
    }
  })
}

test "my chapter stays in the format that I share with a classmate for most of it" {
  with_server(() => {
    (bo, a) = (join("bo", :student), new_long_edition())
    bos = ask(bo, a, (1, 90), [:audio, :braille], 6).int_at("id")
    _ = ask(join("ann", :student), a, (1, 100), [:text, :audio], 6)
    expect queue() == ["audio 1-100 by 06"]

    _ = office.cancel(bo, bos)
    expect queue() == ["text 1-100 by 06"]

    _ = ask(join("cy", :student), a, (1, 30), [:text], 6)
    _ = ask(bo, a, (31, 90), [:audio, :braille], 6)
    expect queue() == ["text 1-30 by 06", "audio 31-100 by 06"]
  })
}
