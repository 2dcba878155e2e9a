import keys { KeyChecks }
import sim
import server/db { Schema }
import server/scenarios
import server/test_db
import ./database
import ./main
import ./office { Book, admin, conflict, join, list_book, new_edition, test_keys, with_server }

with scenarios
with Keys, KeyChecks = test_keys()

test "an edition is listed once, and anyone can find it" {
  with_server(() => {
    (ann, lee, id) = (join("ann", :student), join("lee", :lecturer), new_edition("1st"))
    expect conflict(list_book(lee, Book { title: "OPTICS " })) == "already_listed"
    second = Book { title: "OPTICS ", label: "2nd" }
    expect list_book(ann, second).status() == 403
    expect list_book(lee, second).status() == 201

    expect ann.get("/editions?title=opti").int_at("items.size") == 2
    expect ann.get("/editions?title=%25").int_at("items.size") == 0
    expect ann.get("/editions/{id}").int_at("chapter_starts.1") == 11
    expect ann.get("/editions/99").status() == 404
  })
}

type Field = title | author | label

test "an edition is listed once, however its accents and spaces were typed" {
  field = each(Field.all)
  retyped = each("E\u{301}mile Zola", "Émile Zola\u{a0}", "Émile\u{a0}Zola", "éMILE  zola")
  with_server(() => {
    for (name, status) in [("Émile Zola", 201), (retyped, 409), ("Emile Zola", 201)] {
      book = match field {
        :title => Book { title: name }
        :author => Book { author: name }
        :label => Book { label: name }
      }

      expect list_book(admin(), book).status() == status
    }
  })
}

test "chapters have to rise, and lie within the edition" {
  with_server(() => {
    wrong: List<List<Int>> = [[0], [31], [5, 5], [11, 1]]
    for starts in wrong {
      expect list_book(admin(), Book { chapter_starts: starts }).status() == 400
    }

    expect list_book(admin(), Book { chapter_starts: [7, 30] }).status() == 201
  })
}

fn titles_found(part: Str) -> List<Text> {
  found = json.parse(admin().get("/editions?title={part.percent_encode()}").body)
  found.at("items").items().map(item => item.at("title").text())
}

test "the search finds a title however it was pasted, and shows it as it was entered" {
  with_server(() => {
    titles: List<Text> = [
      "Les Mise\u{301}rables",
      "Moby\u{a0}Dick",
      "Bleak  House",
      "100% Caf\u{e9}",
    ]
    _ = new_edition()
    for title in titles { expect list_book(admin(), Book { title }).status() == 201 }

    for (part, at) in [
      ("Les Mis\u{e9}rables", 0),
      ("MIS\u{c9}R", 0),
      ("moby dick", 1),
      ("Bleak House", 2),
      ("cafe\u{301}", 3),
      ("%", 3),
    ] {
      expect titles_found(part) == [titles[at]]
    }

    for part in ["Miserables", "MobyDick", "_"] { expect titles_found(part).is_empty() }
  })
}

test "a missing space makes another edition, but the dot of a Turkish capital I doesn't" {
  with_server(() => {
    for author in ["J. R. R. Tolkien", "J.R.R. Tolkien"] {
      expect list_book(admin(), Book { title: "The Hobbit", author }).status() == 201
    }

    emma = list_book(admin(), Book { title: "  Emma " })
    expect emma.text_at("title") == "Emma" and emma.json_at("chapter_starts") == "[1]"

    expect list_book(admin(), Book { title: "\u{130}stanbul" }).status() == 201
    expect conflict(list_book(admin(), Book { title: "istanbul" })) == "already_listed"
    expect titles_found("istanbul") == ["\u{130}stanbul"]
    for blank in ["", " "] { expect titles_found(blank).size == 4 }
  })
}

// A character, a stand-in for it in ASCII, and the ways that it can be typed.
table Symbol | plain: Str | spellings: List<Text> {
  e          | "e"        | ["e", "E"]
  acute_e    | "1"        | ["\u{e9}", "\u{c9}", "e\u{301}", "E\u{301}"]
  i          | "i"        | ["i", "I", "\u{130}"]
  sigma      | "2"        | ["\u{3c3}", "\u{3c2}", "\u{3a3}"]
  space      | " "        | [" ", "  ", "\u{a0}", "\t", " \u{2003}"]
  percent    | "%"        | ["%"]
}

type Symbols = List<Symbol> where 1 <= it.size <= 6
type Titles = List<Symbols> where 1 <= it.size <= 3

fn typed(symbols: [Symbol]) -> Text {
  symbols.map(symbol => copy symbol.spellings[Sim.below(symbol.spellings.size)]).join("")
}

fn plain(symbols: [Symbol]) -> Text {
  symbols.map(symbol => symbol.plain).join("").words().list().join(" ")
}

test "any part of a title, typed in any way, finds just the titles that have it" (drawn: Titles) {
  set_time_limit(120s)
  titles = drawn.filter(symbols => not plain(symbols).is_empty())
  with_server(() => {
    listed = List.filled_by(titles.size, at => {
      list_book(admin(), Book { title: typed(titles[at]), label: "{at}" }).text_at("title")
    })

    for symbols in titles {
      for from in 0..symbols.size {
        for to in from + 1..=symbols.size {
          part = symbols[from..to]
          var expected = List<Text>()
          for at, title in titles {
            if plain(title).contains(plain(part)) { expected.push(listed[at]) }
          }

          expect titles_found(typed(part)) == expected
        }
      }
    }
  })
}

test "a search pages through a long catalog that was listed earlier" {
  // Every seventh of the first 1,400 matches, and then only the last.
  catalog: Sql = """
    insert into edition (title, author, label, page_count, chapter_starts)
    select case when n % 7 = 0 and (n <= 1400 or n = 3500) then 'Bleak  House' else 'Emma' end,
      'Anon', n::text as label, 30, array[1]
    from generate_series(1, 3500) n order by n
    """
  test_db.run(main.main, database.Migrations.steps, inserts: [catalog], () => {
    var path: Text = "/editions?title=bleak%20house", pages = List<List<Int>>()
    loop {
      page = json.parse(admin().get(path).body)
      pages.push(page.at("items").items().map(item => item.at("id").int()))
      path = "/editions?title=bleak%20house&after={page.at("next").opt_text() else break}"
    }

    expect pages.map(ids => ids.size) == [100, 100, 1]
    expect pages.flat_map(ids => copy ids) == List.filled_by(200, at => 7 * (at + 1)) + [3500]
    expect admin().get("/editions?title=emma&limit=2").int_at("items.size") == 2
    expect admin().get("/editions?title=emma&after=x").status() == 400
  })
}
