// The tables. `stet test` checks every statement in the program against them.
import server/db
import server/db_rules
import server/idempotency_sql

pub type Migrations {}

// At startup the server runs any of these that it hasn't run before. To change a table, add a step
// at the end, and never edit one that has run. For a rule that spans rows, such as a total, add a
// step from server/db_rules (`stet doc SQL-RULES.checked`).
pub Migrations is db.Schema {
  steps = [
    // Another app has another id, so neither starts on the other's database. Only change it if you
    // copy this project to begin a new app.
    db.app_id("5c140dfff25c72f1"),
    idempotency_sql.create_table,
    db.step(
      "create_account",
      """
        create table account (
          id bigserial primary key,
          name text not null,
          role text not null,
          token_hash bytea unique);
        insert into account (name, role) values ('Lab head', 'head')
        """,
    ),
    db.step(
      "create_part",
      """
        create table part (
          name text primary key,
          definition jsonb not null,
          constraint part_has_its_name check (name = definition ->> 'name'))
        """,
    ),
    db.step(
      "create_lab",
      """
        create table lab (
          is_the_lab boolean primary key default true check (is_the_lab),
          revision bigint not null);
        insert into lab (revision) values (0)
        """,
    ),
    db.step(
      "create_lab_change",
      """
        create table lab_change (
          id bigserial primary key,
          author_id bigint not null references account,
          reason text not null,
          edits jsonb not null,
          status text not null default 'pending'
            check (status in ('pending', 'approved', 'rejected', 'withdrawn')),
          asked_at timestamptz not null default now(),
          decided_by bigint references account,
          decided_at timestamptz,
          constraint decision_is_signed
            check ((status = 'pending') = (decided_by is null and decided_at is null)));
        create index change_by_status on lab_change (status, id);
        create index change_by_author on lab_change (author_id, status)
        """,
    ),
    db_rules.on_update("decision_is_final", "lab_change", "old.status = 'pending'"),
    db.step(
      "keep_approved_effect",
      """
        alter table lab_change
          add column seen_revision bigint,
          add column effect jsonb,
          add constraint approval_keeps_its_effect
            check ((status = 'approved') = (seen_revision is not null and effect is not null))
        """,
    ),
    db.step(
      "first_head_has_no_stored_token",
      """
        update account set token_hash = null where id = 1;
        alter table account
          add constraint first_head_has_no_stored_token check (id <> 1 or token_hash is null)
        """,
    ),
    // This is the revision that recording the part led to. It's null for a part that an approval
    // wrote, or an older build, and then no revision from before that write can be approved.
    db.step("number_recorded_parts", "alter table part add column recorded_revision bigint unique")
      .ignorable(),
    // These are the parts that a change replaces, as they were when it was asked for. It's null for
    // a change that an older build took.
    db.step("keep_replaced_parts", "alter table lab_change add column originals jsonb"),
    // A build drops the stored fields that it doesn't know, so none from before saved/0006 may
    // start. Add a step like this whenever `stet accept` adds a numbered file.
    db.step("needs_saved_types_6", "select 1 as needs_saved_types").block_rollback(),
  ]
}
