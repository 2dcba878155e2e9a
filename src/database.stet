// The tables, and the rules that the database keeps whichever route writes to them.
import server/db
import server/db_rules
import server/idempotency_sql

pub type Migrations {}

// At startup the server runs any of these that it hasn't run before. To change a table, add a step
// at the end, and never edit one that has run.
pub Migrations is db.Schema {
  steps = [
    db.app_id("ad31d895a017c166"),
    idempotency_sql.create_table,
    db.step(
      "create_account",
      """
        create table account (
          id bigserial primary key,
          name text not null,
          role text not null,
          token_hash bytea unique);
        insert into account (name, role) values ('admin', 'coordinator')
        """,
    ),
    db.step(
      "create_edition",
      """
        create table edition (
          id bigserial primary key,
          title text not null,
          author text not null,
          label text not null,
          page_count bigint not null,
          chapter_starts bigint[] not null);
        create unique index edition_listed_once
          on edition (md5(lower(title)), md5(lower(author)), md5(lower(label)))
        """,
    ),
    // Finished pages are reused by their numbers, so those have to keep their meaning.
    db_rules.on_update("edition_never_changes", "edition", "false"),
  ]
}
