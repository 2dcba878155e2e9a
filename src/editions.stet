// The catalog. Each edition of a book is an entry of its own, since its pages differ from others'.
import error
import json { Json }
import sql { Row }
import unicode
import server/db { Page, PageRequest, Tx }
import server/http { Created, SignedIn }
import server/owned
import server/row_ids { Id }
import server/verbs { Verbs }
import ./access { Bearer, Editions, Teacher, Turn }
import ./accounts { Name }
import ./pages { PageNumber }

pub fn add_routes(edit router: http.Router<Bearer>) {
  router.change("POST /editions", add_edition)
  router.query("GET /editions", list_editions)
  router.query("GET /editions/:id", show_edition)
}

pub data Edition is Json, Row {
  id: Id<Editions>,
  title: Text,
  author: Text,
  label: Text,
  page_count: PageNumber,
  chapter_starts: List<PageNumber>,
}

// Chapters count from 1. Any pages before the first are chapter 0.
pub fn Edition.chapter_of(self, page: Int) -> Int {
  @chapter_starts.partition_point(start => start <= page)
}

pub fn Edition.check_pages(self, first_page: PageNumber, last_page: PageNumber) {
  if not (first_page <= last_page <= @page_count) {
    fail error.bad_request("first_page to last_page has to be a range of the edition's pages.")
  }
}

pub fn get(edit tx: Tx, id: Int) -> Edition {
  tx.find<Edition>(access.editions(), id) else fail error.not_found("There's no such edition.")
}

data NewEdition is Json {
  title: Name,
  author: Name,
  label: Name,
  page_count: PageNumber,
  chapter_starts: List<PageNumber> = [1],
}

data Listing is Row { title: Text, author: Text, label: Text }

// Names that are pasted from elsewhere often differ only in their spaces, or in how an accent is
// encoded.
fn key_of(name: Str) -> Text { unicode.name_key(unicode.words(name).join(" ")) }

// The table's index only ignores case, so this compares the names itself.
fn is_listed(edit tx: Tx, _: Turn, new: NewEdition) -> Bool {
  (title, author, label) = (key_of(new.title), key_of(new.author), key_of(new.label))
  tx.all<Listing>("select title, author, label from {access.editions()}").any(listed => {
    key_of(listed.title) == title
      and key_of(listed.author) == author
      and key_of(listed.label) == label
  })
}

fn already_listed() -> error.Error {
  error.conflict("That edition is already listed.", code: "already_listed")
}

fn add_edition(teacher: Teacher, edit tx: Tx, new: NewEdition) -> Created<Edition> {
  var previous = 0
  for start in new.chapter_starts {
    if not (previous < start <= new.page_count) {
      fail error.bad_request("chapter_starts has to rise, and stay within page_count.")
    }

    previous = start
  }

  turn = access.wait_for_turn(edit tx, teacher)

  // A second entry for one edition would keep its requests from sharing work.
  if is_listed(edit tx, turn, new) { fail already_listed() }
  added = tx.execute_one<Edition>("""
    insert into {access.editable_editions(turn, teacher)}
      (title, author, label, page_count, chapter_starts)
    values ({new.title.trim()}, {new.author.trim()}, {new.label.trim()}, {new.page_count},
      {new.chapter_starts}::int8[])
    on conflict do nothing returning *
    """)
  Created(added else fail already_listed())
}

data Search is http.Query { title: Text? = none }

fn list_editions(
  _: SignedIn<Bearer>,
  edit tx: Tx,
  search: Search,
  paging: owned.Wanted<100>,
) -> Page<Edition> {
  var rows = access.editions()
  if search.title is some(part) {
    rows = rows.where("id = any({find_titles(edit tx, part, paging.page())})")
  }

  tx.page<Edition>(rows, "id", paging.page())
}

// Ignores all that stops a second listing. That includes the dot of a Turkish İ, which `key_of`
// keeps but the table's index drops.
fn search_key(title: Str) -> Text { key_of(title).replace("i\u{307}", "i") }

data Titled is Row { id: Int, title: Text }

// Returns the ids of enough matches to fill the page, and to tell whether there's another. SQL
// can't work out a title's key, so this reads the catalog in batches.
fn find_titles(edit tx: Tx, part: Str, wanted: PageRequest) -> List<Int> {
  key = search_key(part)
  var ids = List<Int>(), after = copy wanted.after
  while ids.size <= wanted.limit {
    batch = tx.page<Titled>(access.editions(), "id", PageRequest { after, limit: 1_000 })
    for listed in batch.items {
      if search_key(listed.title).contains(key) { ids.push(listed.id) }
    }

    if batch.next is none { break }
    after = batch.next
  }

  ids
}

fn show_edition(_: SignedIn<Bearer>, edit tx: Tx, id: Int) -> Edition { get(edit tx, id) }
