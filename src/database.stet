// The tables, and the rules that the database keeps whichever route writes to them.
import server/db
import server/db_rules
import server/idempotency_sql

pub type Migrations {}

// At startup the server runs any of these that it hasn't run before. To change a table, add a step
// at the end, and never edit one that has run. So this is a history, and a later step may drop what
// an earlier one added.
pub Migrations is db.Schema {
  steps = [
    db.app_id("ad31d895a017c166"),
    idempotency_sql.create_table,
    db.step(
      "create_account",
      """
        create table account (
          id bigserial primary key,
          name text not null,
          role text not null,
          token_hash bytea unique);
        insert into account (name, role) values ('admin', 'coordinator')
        """,
    ),
    db.step(
      "create_edition",
      """
        create table edition (
          id bigserial primary key,
          title text not null,
          author text not null,
          label text not null,
          page_count bigint not null,
          chapter_starts bigint[] not null);
        create unique index edition_listed_once
          on edition (md5(lower(title)), md5(lower(author)), md5(lower(label)))
        """,
    ),
    // Finished pages are reused by their numbers, so those have to keep their meaning.
    db_rules.on_update("edition_never_changes", "edition", "false"),
    db.step(
      "create_request",
      """
        create table request (
          id bigserial primary key,
          student_id bigint not null references account,
          edition_id bigint not null references edition,
          first_page bigint not null,
          last_page bigint not null,
          formats text[] not null,
          class_at timestamptz not null,
          status text not null,
          check (1 <= first_page and first_page <= last_page));
        create index request_by_student on request (student_id, status);
        create index request_by_edition on request (edition_id, status)
        """,
    ),
    // A row for each page in each format that's queued, under way or finished. `needed_by` is null
    // if nobody is waiting for it.
    db.step(
      "create_page",
      """
        create table page (
          edition_id bigint not null references edition,
          format text not null,
          number bigint not null,
          chapter bigint not null,
          stage text not null,
          needed_by timestamptz,
          constraint page_made_once primary key (edition_id, number, format),
          constraint queued_page_is_needed check (stage <> 'queued' or needed_by is not null));
        create index page_queue on page (needed_by, edition_id, number, format)
          where stage = 'queued'
        """,
    ),
    db_rules.always(
      "open_request_has_its_pages",
      "request",
      """
        status <> 'open' or last_page - first_page + 1 = (
          select count(distinct number) from page
          where page.edition_id = request.edition_id
            and page.format = any(request.formats)
            and page.number between request.first_page and request.last_page
            and (page.stage = 'passed' or page.needed_by <= request.class_at))
        """,
    ),
    // Its one row is the lock that changes wait for.
    db.step(
      "create_turn",
      "create table turn (id bigint primary key); insert into turn values (1)",
    ),
    // A job gets its row when a converter takes it.
    db.step(
      "create_job",
      """
        create table job (
          id bigserial primary key,
          converter_id bigint not null references account,
          edition_id bigint not null references edition,
          format text not null,
          chapter bigint not null,
          first_page bigint not null,
          last_page bigint not null,
          taken_at timestamptz not null default now());
        create index job_by_converter on job (converter_id);
        alter table page
          add job_id bigint references job,
          add constraint converting_page_has_job
            check ((stage = 'converting') = (job_id is not null));
        create index page_by_job on page (job_id) where job_id is not null
        """,
    ),
    db.step(
      "create_portion",
      """
        create table portion (
          id bigserial primary key,
          job_id bigint not null references job,
          edition_id bigint not null references edition,
          format text not null,
          first_page bigint not null,
          last_page bigint not null,
          file_name text not null,
          status text not null,
          delivered_at timestamptz not null default now());
        create index portion_by_edition on portion (edition_id);
        create index portion_by_status on portion (status, id);
        create table portion_file (
          portion_id bigint primary key references portion,
          content bytea not null);
        alter table page
          add portion_id bigint references portion,
          add constraint delivered_page_has_portion
            check ((stage in ('proofreading', 'passed')) = (portion_id is not null));
        create index page_by_portion on page (portion_id) where portion_id is not null
        """,
    ),
    db.step(
      "add_verdict",
      """
        alter table portion
          add proofreader_id bigint references account,
          add judged_at timestamptz,
          add note text,
          add constraint portion_has_proofreader
            check ((status = 'delivered') = (proofreader_id is null)),
          add constraint verdict_has_time
            check ((status in ('passed', 'rejected')) = (judged_at is not null))
        """,
    ),
    // No longer in force. only_a_recall_changes_a_verdict replaces it below.
    db_rules.on_update("verdict_is_final", "portion", "old.judged_at is null"),
    db_rules.always(
      "passed_page_was_proofread",
      "page",
      """
        stage <> 'passed' or exists (
          select 1 from portion
          where portion.id = page.portion_id
            and portion.status = 'passed'
            and portion.edition_id = page.edition_id
            and portion.format = page.format
            and page.number between portion.first_page and portion.last_page)
        """,
    ),
    db_rules.on_update("passed_page_never_changes", "page", "old.stage <> 'passed'"),
    // No longer in force. passed_page_is_kept_until_recall replaces it below.
    db_rules.on_delete("passed_page_is_kept", "page", "old.stage <> 'passed'"),
    // Only a recall takes passed pages away, and that has its own rule below. So a filled request
    // is otherwise just checked when it's written.
    db_rules.on_insert("request_starts_open", "request", "new.status = 'open'"),
    db_rules.on_update(
      "filled_request_has_passed",
      "request",
      """
        new.status <> 'filled' or new.last_page - new.first_page + 1 = (
          select count(distinct number) from page
          where page.edition_id = new.edition_id
            and page.format = any(new.formats)
            and page.number between new.first_page and new.last_page
            and page.stage = 'passed')
        """,
    ),
    db.step(
      "create_syllabus",
      """
        create table course (
          id bigserial primary key,
          name text not null,
          lecturer_id bigint not null references account);
        create table reading (
          id bigserial primary key,
          course_id bigint not null references course,
          edition_id bigint not null references edition,
          first_page bigint not null,
          last_page bigint not null,
          class_at timestamptz not null);
        create index reading_by_course on reading (course_id, class_at, id);
        alter table request add reading_id bigint references reading on delete set null;
        create unique index reading_requested_once on request (reading_id, student_id)
          where status <> 'canceled';
        create index request_by_reading on request (reading_id)
        """,
    ),
    db_rules.always(
      "request_follows_its_reading",
      "request",
      """
        reading_id is null or status = 'canceled' or exists (
          select 1 from reading
          where reading.id = request.reading_id
            and reading.edition_id = request.edition_id
            and reading.first_page = request.first_page
            and reading.last_page = request.last_page
            and reading.class_at = request.class_at)
        """,
    ),
    db.step(
      "index_pace",
      """
        create index portion_by_pass on portion (format, judged_at) where status = 'passed';
        create index job_by_age on job (format, taken_at)
        """,
    ),
    // An account has one token, so that replacing it ends all access. The admin's is ADMIN_TOKEN.
    db.step(
      "admin_has_one_token",
      """
        update account set token_hash = null where id = 1;
        alter table account add constraint admin_has_one_token check (id <> 1 or token_hash is null)
        """,
    ),
    // Its one row has the formats that the office makes.
    db.step(
      "create_office",
      """
        create table office (
          id bigint primary key check (id = 1),
          formats text[] not null check (cardinality(formats) between 1 and 3));
        insert into office values (1, array['text', 'audio', 'braille'])
        """,
    ),
    // When its proofreader took it. It's also null if that was before this step.
    db.step(
      "add_portion_taken_at",
      """
        alter table portion add taken_at timestamptz;
        create index portion_by_job on portion (job_id, delivered_at)
        """,
    ),
    // A recalled portion keeps the proofreader who passed it, and the time of that.
    db.step(
      "allow_recall",
      """
        alter table portion
          drop constraint verdict_has_time,
          add constraint verdict_has_time
            check ((status in ('passed', 'rejected', 'recalled')) = (judged_at is not null)),
          add constraint recall_has_note check (status <> 'recalled' or note is not null)
        """,
    ),
    // This rule and the next make room for a recall, in place of the two that they drop.
    db_rules.on_update(
      "only_a_recall_changes_a_verdict",
      "portion",
      """
        case when new.status = 'recalled'
          then old.status = 'passed'
            and (new.job_id, new.edition_id, new.format, new.first_page, new.last_page,
              new.file_name, new.delivered_at, new.proofreader_id, new.taken_at, new.judged_at)
            is not distinct from (old.job_id, old.edition_id, old.format, old.first_page,
              old.last_page, old.file_name, old.delivered_at, old.proofreader_id, old.taken_at,
              old.judged_at)
          else old.judged_at is null end
        """,
    ),
    db_rules.drop("verdict_is_final"),
    db_rules.on_delete(
      "passed_page_is_kept_until_recall",
      "page",
      """
        old.stage <> 'passed' or exists (
          select 1 from portion where portion.id = old.portion_id and portion.status = 'recalled')
        """,
    ),
    db_rules.drop("passed_page_is_kept"),
    db_rules.on_update(
      "recalled_portion_fills_no_request",
      "portion",
      """
        new.status <> 'recalled' or not exists (
          select 1 from request
          where request.edition_id = new.edition_id and request.status = 'filled'
            and new.format = any(request.formats)
            and new.first_page <= request.last_page and request.first_page <= new.last_page
            and request.last_page - request.first_page + 1 <> (
              select count(distinct number) from page
              where page.edition_id = request.edition_id
                and page.format = any(request.formats)
                and page.number between request.first_page and request.last_page
                and page.stage = 'passed'))
        """,
    ),
    // A drop clears `reading_id`, so this is all that tells such a request from one that never had
    // a reading. It's also false if the drop was before this step.
    db.step(
      "add_request_is_dropped",
      "alter table request add is_dropped boolean not null default false",
    ),
    db.step(
      "create_complaint",
      """
        create table complaint (
          id bigserial primary key,
          student_id bigint not null references account,
          request_id bigint not null references request,
          portion_id bigint not null references portion,
          note text not null,
          status text not null,
          answer text,
          constraint closed_complaint_has_answer check ((status = 'open') = (answer is null)));
        create unique index portion_reported_once on complaint (portion_id, student_id)
          where status = 'open';
        create index complaint_by_portion on complaint (portion_id);
        create index complaint_by_student on complaint (student_id, id);
        create index complaint_by_status on complaint (status, id)
        """,
    ),
    db_rules.on_update("answer_is_final", "complaint", "old.status = 'open'"),
    db_rules.always(
      "open_complaint_is_of_passed_portion",
      "complaint",
      """
        status <> 'open' or exists (
          select 1 from portion
          where portion.id = complaint.portion_id and portion.status = 'passed')
        """,
    ),
    db_rules.on_update(
      "new_formats_keep_pages_and_class",
      "request",
      """
        new.formats = old.formats
          or (new.reading_id, new.edition_id, new.first_page, new.last_page, new.class_at)
          is not distinct from
            (old.reading_id, old.edition_id, old.first_page, old.last_page, old.class_at)
        """,
    ),
    // A change may open a request and fill it again, so these two go by its status at the commit.
    db_rules.on_update(
      "past_request_never_reopens",
      "request",
      """
        old.status = 'open' or not exists (
          select 1 from request
          where request.id = new.id and request.status = 'open'
            and (request.is_dropped or request.class_at <= now()))
        """,
    ),
    db_rules.on_update(
      "new_formats_reopen_within_limits",
      "request",
      """
        old.status = 'open' or new.formats = old.formats or not exists (
          select 1 from request
          where request.student_id = new.student_id and request.status = 'open'
          having bool_or(request.id = new.id)
            and (count(*) > 1000 or sum(request.last_page - request.first_page + 1) > 100000))
        """,
    ),
    // That's 14 days, whatever the session's time zone does to its clocks.
    db_rules.on_update(
      "old_reading_never_changes",
      "reading",
      "now() < old.class_at + interval '336 hours'",
    ),
  ]
}
