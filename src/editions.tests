import keys { KeyChecks }
import server/scenarios
import ./office { admin, join, new_edition, test_keys, with_server }

with scenarios
with Keys, KeyChecks = test_keys()

fn edition_with(label: Str, chapter_starts: [Int]) -> Text {
  body = json.object().put("title", "OPTICS ").put("author", "Newton").put("label", label)
  body.put("page_count", 30).put("chapter_starts", chapter_starts).finish()
}

test "an edition is listed once, and anyone can find it" {
  with_server(() => {
    (ann, lee, id) = (join("ann", :student), join("lee", :lecturer), new_edition("1st"))
    expect lee.post("/editions", edition_with("1st", [1])).text_at("code") == "already_listed"
    expect ann.post("/editions", edition_with("2nd", [1])).status() == 403
    expect lee.post("/editions", edition_with("2nd", [1])).status() == 201

    expect ann.get("/editions?title=opti").int_at("items.size") == 2
    expect ann.get("/editions?title=%25").int_at("items.size") == 0
    expect ann.get("/editions/{id}").int_at("chapter_starts.1") == 11
    expect ann.get("/editions/99").status() == 404
  })
}

test "an edition is listed once, however its accents and spaces were typed" {
  field = each("title", "author", "label")
  retyped = each("E\u{301}mile Zola", "Émile Zola\u{a0}", "Émile\u{a0}Zola", "éMILE  zola")
  with_server(() => {
    for (name, status) in [("Émile Zola", 201), (retyped, 409), ("Emile Zola", 201)] {
      var body = json.object().put("page_count", 30)
      for key in ["title", "author", "label"] {
        body = body.put(key, if key == field { name } else { "Optics" })
      }

      expect admin().post("/editions", body.finish()).status() == status
    }
  })
}

test "chapters have to rise, and lie within the edition" {
  with_server(() => {
    wrong: List<List<Int>> = [[0], [31], [5, 5], [11, 1]]
    for starts in wrong {
      expect admin().post("/editions", edition_with("1st", starts)).status() == 400
    }

    expect admin().post("/editions", edition_with("1st", [7, 30])).status() == 201
  })
}

fn add_title(title: Str) -> scenarios.Reply {
  body = json.object().put("title", title).put("author", "Anon").put("label", "1st")
  admin().post("/editions", body.put("page_count", 30).finish())
}

fn titles_found(part: Str) -> List<Text> {
  found = json.parse(admin().get("/editions?title={part.percent_encode()}").body)
  found.at("items").items().map(item => item.at("title").text())
}

test "the search finds a title however it was pasted, and shows it as it was entered" {
  with_server(() => {
    titles: List<Text> = [
      "Les Mise\u{301}rables",
      "Moby\u{a0}Dick",
      "Bleak  House",
      "100% Caf\u{e9}",
    ]
    _ = new_edition()
    for title in titles { expect add_title(title).status() == 201 }

    for (part, at) in [
      ("Les Mis\u{e9}rables", 0),
      ("MIS\u{c9}R", 0),
      ("moby dick", 1),
      ("Bleak House", 2),
      ("cafe\u{301}", 3),
      ("%", 3),
    ] {
      expect titles_found(part) == [titles[at]]
    }

    for part in ["Miserables", "MobyDick", "_"] { expect titles_found(part).is_empty() }
  })
}
