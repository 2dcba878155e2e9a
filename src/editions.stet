// The catalog. Each edition of a book is an entry of its own, since its pages differ from others'.
import error
import json { Json }
import sql { Row }
import unicode
import server/db { Page, PageRequest, Tx }
import server/http { Created, SignedIn }
import server/owned
import server/row_ids { Id }
import server/verbs { Verbs }
import ./access { Bearer, Editions, Teacher, Turn }
import ./accounts { Name }
import ./pages { PageNumber }

pub fn add_routes(edit router: http.Router<Bearer>) {
  router.change("POST /editions", add_edition)
  router.query("GET /editions", list_editions)
  router.query("GET /editions/:id", show_edition)
}

pub data Edition is Json, Row {
  id: Id<Editions>,
  title: Text,
  author: Text,
  label: Text,
  page_count: PageNumber,
  chapter_starts: List<PageNumber>,
}

// Chapters count from 1. Any pages before the first are chapter 0.
pub fn Edition.chapter_of(self, page: Int) -> Int {
  @chapter_starts.partition_point(start => start <= page)
}

pub fn Edition.check_pages(self, first_page: PageNumber, last_page: PageNumber) {
  if not (first_page <= last_page <= @page_count) {
    fail error.bad_request("first_page to last_page has to be a range of the edition's pages.")
  }
}

pub fn get(edit tx: Tx, id: Int) -> Edition {
  tx.find<Edition>(access.editions(), id) else fail error.not_found("There's no such edition.")
}

// ## Comparing names
// Names are compared in three ways, because the first two disagree about one letter.
// - `name_key` ignores case, the kind and number of spaces, and how an accent is encoded. It tells
//   a Turkish İ from an i.
// - The table's unique index only ignores case, by Postgres's `lower`, which makes that İ an i.
// - `search_key` ignores all that either of those does.
// Each of the first two refuses a second listing. The search uses the third, so that it finds an
// edition by any title that would be refused as a repeat of it.

// A name that's pasted from elsewhere often has other spaces, or another encoding of an accent.
fn name_key(name: Str) -> Text { unicode.name_key(unicode.words(name).join(" ")) }

// In a `name_key`, İ is an i and a combining dot.
fn search_key(title: Str) -> Text { name_key(title).replace("i\u{307}", "i") }

// ## Adding an edition

data NewEdition is Json {
  title: Name,
  author: Name,
  label: Name,
  page_count: PageNumber,
  chapter_starts: List<PageNumber> = [1],
}

data Listing is Row { title: Text, author: Text, label: Text }

// SQL can't work out a `name_key`, so this reads the whole catalog.
fn is_listed(edit tx: Tx, _: Turn, new: NewEdition) -> Bool {
  (title, author, label) = (name_key(new.title), name_key(new.author), name_key(new.label))
  tx.all<Listing>("select title, author, label from {access.editions()}").any(listed => {
    name_key(listed.title) == title
      and name_key(listed.author) == author
      and name_key(listed.label) == label
  })
}

fn already_listed() -> error.Error {
  error.conflict("That edition is already listed.", code: "already_listed")
}

fn add_edition(teacher: Teacher, edit tx: Tx, new: NewEdition) -> Created<Edition> {
  var previous = 0
  for start in new.chapter_starts {
    if not (previous < start <= new.page_count) {
      fail error.bad_request("chapter_starts has to rise, and stay within page_count.")
    }

    previous = start
  }

  turn = access.wait_for_turn(edit tx, teacher)

  // A second entry for one edition would keep its requests from sharing work.
  if is_listed(edit tx, turn, new) { fail already_listed() }
  added = tx.execute_one<Edition>("""
    insert into {access.editable_editions(turn, teacher)}
      (title, author, label, page_count, chapter_starts)
    values ({new.title.trim()}, {new.author.trim()}, {new.label.trim()}, {new.page_count},
      {new.chapter_starts}::int8[])
    on conflict do nothing returning *
    """)

  // This isn't for a race, since changes take turns. The index also refuses "istanbul" beside
  // "İstanbul", which `is_listed` lets through.
  Created(added else fail already_listed())
}

// ## Finding an edition

data Search is http.Query { title: Text? = none }

fn list_editions(
  _: SignedIn<Bearer>,
  edit tx: Tx,
  search: Search,
  paging: owned.Wanted<100>,
) -> Page<Edition> {
  var rows = access.editions()
  if search.title is some(part) {
    rows = rows.where("id = any({find_titles(edit tx, part, paging.page())})")
  }

  tx.page<Edition>(rows, "id", paging.page())
}

data Titled is Row { id: Int, title: Text }

// Returns the ids of enough matches to fill the page, and to tell whether there's another. SQL
// can't work out a title's key, so this reads the catalog in batches.
fn find_titles(edit tx: Tx, part: Str, wanted: PageRequest) -> List<Int> {
  key = search_key(part)
  var ids = List<Int>(), after = copy wanted.after
  while ids.size <= wanted.limit {
    batch = tx.page<Titled>(access.editions(), "id", PageRequest { after, limit: 1_000 })
    for listed in batch.items {
      if search_key(listed.title).contains(key) { ids.push(listed.id) }
    }

    if batch.next is none { break }
    after = batch.next
  }

  ids
}

fn show_edition(_: SignedIn<Bearer>, edit tx: Tx, id: Int) -> Edition { get(edit tx, id) }
