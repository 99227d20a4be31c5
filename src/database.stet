// The tables, as the migrations that make them.
import server/db
import server/db_rules
import server/idempotency_sql

pub type Migrations {}

// At startup the server runs any of these that it hasn't run before. To change a table, add a step
// at the end, and never edit one that has run.
pub Migrations is db.Schema {
  steps = [
    // Another app has another id, so neither starts on the other's database. Only change it if you
    // copy this project to begin a new app.
    db.app_id("bd1d604679b66b13"),
    idempotency_sql.create_table,
    db.step(
      "create_account",
      """
        create table account (
          id bigserial primary key,
          name text not null,
          role text not null,
          token_hash bytea unique);
        insert into account (name, role) values ('admin', 'staff')
        """,
    ),
    db.step(
      "create_project",
      """
        create table project (
          id uuid primary key default gen_random_uuid(),
          name text not null);
        create table membership (
          project_id uuid not null references project on delete cascade,
          account_id bigint not null references account,
          role text not null check (role in ('manager', 'team', 'evaluator')),
          primary key (project_id, account_id));
        create index membership_by_account on membership (account_id, project_id)
        """,
    ),
    db_rules.always(
      "project_has_manager",
      "project",
      "exists (select 1 from membership where project_id = project.id and role = 'manager')",
      message: "A project has to keep at least one manager.",
    ),

    // This bounds the work of one manager's tally.
    db_rules.always(
      "projects_per_account",
      "account",
      "(select count(*) from membership where account_id = account.id) <= 500",
      message: "An account can belong to at most 500 projects.",
    ),
    db.step(
      "create_chain_revision",
      """
        create table chain_revision (
          project_id uuid not null references project on delete cascade,
          revision integer not null,
          author_id bigint not null references account,
          recorded_at timestamptz not null default now(),
          chain jsonb not null,
          primary key (project_id, revision))
        """,
    ),
    db.step(
      "create_evidence",
      """
        create table evidence (
          id bigserial primary key,
          project_id uuid not null references project on delete cascade,
          subject text not null,
          observed_on date not null,
          value numeric(19, 4),
          holds boolean,
          source text not null,
          author_id bigint not null references account,
          recorded_at timestamptz not null default now(),
          withdrawn_by bigint,
          withdrawn_at timestamptz,
          constraint value_or_holds check ((value is null) <> (holds is null)),
          constraint withdrawn_by_someone check ((withdrawn_by is null) = (withdrawn_at is null)));
        create index evidence_by_project on evidence (project_id, id)
        """,
    ),

    // Each project numbers its own entries, since gaps in a shared count would show how much the
    // others record. The column keeps its default for a build from before this step.
    db.step(
      "number_evidence_by_project",
      """
        alter table evidence drop constraint evidence_pkey;
        alter table evidence add constraint evidence_pkey primary key (project_id, id);
        drop index evidence_by_project
        """,
    ),

    // Revisions and evidence last as long as their project, whichever route or program writes.
    db_rules.on_update("revision_is_final", "chain_revision", "false"),
    db_rules.on_delete(
      "revision_is_kept",
      "chain_revision",
      "not exists (select 1 from project where id = old.project_id)",
    ),
    db_rules.on_update(
      "evidence_is_only_withdrawn",
      "evidence",
      """
        old.withdrawn_at is null
          and (new.id, new.project_id, new.subject, new.observed_on, new.value, new.holds,
            new.source, new.author_id, new.recorded_at)
          is not distinct from (old.id, old.project_id, old.subject, old.observed_on, old.value,
            old.holds, old.source, old.author_id, old.recorded_at)
        """,
    ),
    db_rules.on_delete(
      "evidence_is_kept",
      "evidence",
      "not exists (select 1 from project where id = old.project_id)",
    ),

    // An older build would take every site's evidence for the whole project's, so it mustn't start.
    db.step("add_evidence_site", "alter table evidence add column site text").block_rollback(),
    db_rules.on_update(
      "evidence_keeps_its_site",
      "evidence",
      "new.site is not distinct from old.site",
    ),

    // An entry that was sent under an idempotency key keeps the SHA-256 of that and of its body.
    db.step(
      "add_evidence_key",
      "alter table evidence add column key_hash bytea, add column body_hash bytea",
    ),
    db.step(
      "index_evidence_by_key",
      """
        create unique index concurrently if not exists evidence_by_key
          on evidence (project_id, author_id, key_hash) where key_hash is not null
        """,
    ),
    db_rules.on_update(
      "evidence_keeps_its_key",
      "evidence",
      "(new.key_hash, new.body_hash) is not distinct from (old.key_hash, old.body_hash)",
    ),
  ]
}
