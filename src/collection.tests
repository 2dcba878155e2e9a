import keys { KeyChecks }
import server/scenarios
import ./office { admin, ask, hire_team, join, new_edition, test_keys, with_server }

with scenarios
with Keys, KeyChecks = test_keys()

test "a student collects one chapter while the next is still being made" {
  with_server(() => {
    (ann, team) = (join("ann", :student), hire_team())
    id = ask(ann, new_edition(), (9, 12), [:braille], 9).int_at("id")
    (passed, unread) = (team.finish_next(), team.convert_next())

    shown = ann.get("/requests/{id}")
    expect shown.text_at("status") == "open"
    expect shown.json_at("chapters.0")
      == `{"chapter":1,"first_page":9,"last_page":10,"pages_left":[]}`
    expect shown.json_at("chapters.1.pages_left") == "[11,12]"
    expect shown.int_at("portions.size") == 1 and shown.int_at("portions.0.id") == passed
    expect admin().get("/requests/{id}").body == shown.body

    expect office.download(ann, id, passed).body == "pages 9-10"
    expect office.download(ann, id, unread).status() == 404
  })
}

test "a request gives access only to its own pages, edition and formats" {
  with_server(() => {
    (ann, bo, edition) = (join("ann", :student), join("bo", :student), new_edition())
    anns = ask(ann, edition, (1, 5), [:braille], 9).int_at("id")
    portion = hire_team().finish_next()
    expect bo.get("/requests/{anns}").status() == 404

    for id in [
      anns,
      ask(bo, edition, (6, 9), [:braille], 9).int_at("id"),
      ask(bo, edition, (1, 5), [:audio], 9).int_at("id"),
      ask(bo, new_edition("2nd"), (1, 5), [:braille], 9).int_at("id"),
    ] {
      expect office.download(bo, id, portion).status() == 404
    }

    overlapping = ask(bo, edition, (5, 9), [:braille], 9).int_at("id")
    expect office.download(bo, overlapping, portion).body == "pages 1-5"
  })
}

test "the pages before the first chapter are chapter 0, and have a job of their own" {
  with_server(() => {
    ann = join("ann", :student)
    id = ask(ann, office.add_edition("1st", 30, [5, 11]), (3, 12), [:text], 6).int_at("id")
    chapters = json.parse(ann.get("/requests/{id}").body).at("chapters").items().map(part => {
      (part.at("chapter").int(), part.at("first_page").int(), part.at("last_page").int())
    })

    expect chapters == [(0, 3, 4), (1, 5, 10), (2, 11, 12)]
    expect office.queue() == ["text 3-4 by 06", "text 5-10 by 06", "text 11-12 by 06"]
    for chapter in 0..3 {
      expect admin().get("/queue").int_at("items.{chapter}.chapter") == chapter
    }
  })
}
