// The migrations, in the order that they run. The rules that the database checks today are all in
// database/rules.stet, apart from the tables' own constraints.
import server/db
import server/db_group
import server/db_rules
import server/idempotency_sql
import ./database/dropped_rules
import ./database/rules

pub type Migrations {}

// At startup the server runs any of these that it hasn't run before. To change a table, add steps
// at the end, and never edit one that has run. An earlier build ended with each list but the last.
pub Migrations is db.Schema {
  steps = first_steps
    + steps_for_corrections
    + steps_for_losses
    + steps_for_amendments
    + steps_for_undoing
}

// Permits, dispatches, extensions, sampling, returns and reports.
pub const first_steps: List<db.Step> = [
  // Another app has another id, so neither starts on the other's database.
  db.app_id("93670fbadcb691be"),
  idempotency_sql.create_table,
  db.step(
    "create_account",
    """
      create table account (
        id bigserial primary key,
        name text not null,
        role text not null,
        token_hash bytea unique);
      insert into account (name, role) values ('admin', 'curator')
      """,
  ),
  db.step("create_lab", "create table lab (id bigserial primary key, name text not null unique)"),
  db.step(
    "add_lab_to_account",
    """
      alter table account
        add column lab_id bigint references lab,
        add constraint researcher_has_lab check ((role = 'researcher') = (lab_id is not null))
      """,
  ),
  db.step(
    "create_permit",
    """
      create table permit (
        id bigserial primary key,
        number text not null unique,
        valid_from date not null,
        expires_on date not null check (expires_on >= valid_from),
        max_days_away integer not null check (max_days_away > 0),
        allowance_mg bigint not null check (allowance_mg >= 0),
        tolerance_percent numeric(4, 2) not null check (tolerance_percent >= 0));
      create table specimen (
        permit_id bigint not null references permit on delete cascade,
        key text not null,
        label text not null,
        primary key (permit_id, key))
      """,
  ),
  db.step(
    "create_dispatch",
    """
      create table dispatch (
        id bigserial primary key,
        permit_id bigint not null references permit,
        lab_id bigint not null references lab,
        sent_on date not null,
        due_on date not null check (due_on >= sent_on),
        unique (permit_id, lab_id, id));
      create index dispatch_by_lab on dispatch (lab_id, id);
      create table line (
        id bigserial primary key,
        dispatch_id bigint not null,
        permit_id bigint not null,
        lab_id bigint not null,
        specimen_key text not null,
        specimen text not null,
        sent_mg bigint not null,
        tolerance_mg bigint not null check (0 <= tolerance_mg and tolerance_mg < sent_mg),
        promised_results text[] not null,
        foreign key (permit_id, lab_id, dispatch_id) references dispatch (permit_id, lab_id, id)
          on delete cascade,
        foreign key (permit_id, specimen_key) references specimen,
        unique (dispatch_id, specimen_key),
        unique (lab_id, id));
      create index line_by_specimen on line (specimen_key, permit_id)
      """,
  ),
  db.step(
    "create_extension",
    """
      create table extension (
        id bigserial primary key,
        line_id bigint not null references line on delete cascade,
        reference text not null,
        until date not null,
        unique (line_id, until))
      """,
  ),
  db_group.create_table,
  db.step(
    "create_request",
    """
      alter table line add unique (permit_id, lab_id, id);
      create table request (
        id bigserial primary key,
        permit_id bigint not null,
        lab_id bigint not null,
        line_id bigint not null,
        analysis text not null,
        weight_mg bigint not null check (weight_mg > 0),
        status text not null,
        foreign key (permit_id, lab_id, line_id) references line (permit_id, lab_id, id));
      create index request_by_permit on request (permit_id, id);
      create index request_by_lab on request (lab_id, id);
      create index request_by_line on request (line_id)
      """,
  ),
  db.step(
    "add_sample_to_request",
    """
      alter table request
        add column taken_mg bigint not null default 0 check (taken_mg >= 0),
        add column taken_on date,
        add check ((status = 'taken') = (taken_on is not null)),
        add check (status = 'taken' or taken_mg = 0)
      """,
  ),
  db.step(
    "add_unapproved_to_request",
    """
      alter table request
        add column was_approved boolean not null default false,
        add column unapproved_mg bigint not null default 0
          check (unapproved_mg between 0 and taken_mg);
      update request set was_approved = true where status in ('approved', 'taken')
      """,
  ),
  db.step(
    "create_fragment",
    """
      create table fragment (
        id bigserial primary key,
        lab_id bigint not null references lab,
        line_id bigint,
        label text not null,
        reported_on date not null,
        reported_mg bigint not null check (reported_mg > 0),
        received_on date,
        received_mg bigint check (received_mg > 0),
        difference_mg bigint generated always as (received_mg - reported_mg) stored,
        check ((received_on is null) = (received_mg is null)),
        foreign key (lab_id, line_id) references line (lab_id, id));
      create index fragment_by_lab on fragment (lab_id, id);
      create index fragment_by_line on fragment (line_id);
      create index specimen_by_key on specimen (key)
      """,
  ),
  db.step(
    "create_report",
    """
      create table report (
        id bigserial primary key,
        lab_id bigint not null references lab,
        line_id bigint,
        label text not null,
        analysis text not null,
        findings text not null,
        reported_on date not null,
        foreign key (lab_id, line_id) references line (lab_id, id));
      create index report_by_lab on report (lab_id, id);
      create index report_by_line on report (line_id, analysis)
      """,
  ),
  db.step("add_closed_on_to_line", "alter table line add column closed_on date"),
  dropped_rules.line_closes_when_settled,
  db.step(
    "index_open_lines",
    "create index open_line on line (lab_id, id) where closed_on is null",
  ),
  rules.dispatch_is_within_permit,
  dropped_rules.specimen_leaves_when_back,
  rules.extension_prolongs_latest_trip,
  db.step(
    "line_follows_specimen_key",
    """
      alter table line
        drop constraint line_permit_id_specimen_key_fkey,
        add constraint line_permit_id_specimen_key_fkey
          foreign key (permit_id, specimen_key) references specimen on update cascade
      """,
  ),
]

// Dated reports and approvals, permit numbers' keys, and corrections to a line's weight.
pub const steps_for_corrections: List<db.Step> = [
  db.step(
    "index_reports_by_day",
    """
      create index report_by_line_and_day on report (line_id, analysis, reported_on);
      drop index report_by_line
      """,
  ),
  db_rules.drop("line_closes_when_settled"),

  // An older build would take these lines to owe nothing.
  db.step(
    "reopen_lines_with_early_reports",
    """
      update line set closed_on = null
      where closed_on is not null and exists (
        select from request
        where line_id = line.id and taken_mg > 0 and not exists (
          select from report
          where line_id = line.id and analysis = request.analysis
            and reported_on >= request.taken_on))
      """,
  ).block_rollback(),
  dropped_rules.line_closes_when_nothing_is_owed,
  db.step("add_approved_on_to_request", "alter table request add column approved_on date"),
  rules.early_sample_is_unapproved,

  // It's null until `access.refresh_keys` has run. It isn't unique, since doubles may be stored.
  db.step(
    "add_number_key_to_permit",
    """
      alter table permit add column number_key text;
      create index permit_by_number_key on permit (number_key)
      """,
  ),
  rules.permit_number_is_new,
  db.step(
    "add_first_weight_to_line",
    "alter table line add column first_sent_mg bigint, add column weight_reason text",
  ),
  db.step("fill_first_weight", "update line set first_sent_mg = sent_mg"),
  db.step("require_first_weight", "alter table line alter column first_sent_mg set not null"),
  rules.weight_correction_shows,
]

// Weight that dried away or was lost.
pub const steps_for_losses: List<db.Step> = [
  // An older build would approve requests without counting lost material.
  db.step(
    "create_loss",
    """
      create table loss (
        id bigserial primary key,
        permit_id bigint not null,
        lab_id bigint not null,
        line_id bigint not null,
        kind text not null,
        weight_mg bigint not null check (weight_mg > 0),
        reason text not null,
        reported_on date not null,
        reference text,
        status text not null,
        check (status <> 'waived' or (kind = 'lost' and reference is not null)),
        foreign key (permit_id, lab_id, line_id) references line (permit_id, lab_id, id));
      create index loss_by_permit on loss (permit_id, id);
      create index loss_by_lab on loss (lab_id, line_id);
      create index loss_by_line on loss (line_id, status)
      """,
  ).block_rollback(),
  dropped_rules.line_closes_when_accounted_for,
  db_rules.drop("line_closes_when_nothing_is_owed"),
  db.step("add_lost_to_permit", "alter table permit add column lost_mg bigint not null default 0"),
  rules.permit_counts_lost_material,
  rules.specimen_leaves_when_accounted_for,
  db_rules.drop("specimen_leaves_when_back"),

  // Otherwise, once one line has thousands of losses, Postgres expects that of every line, and
  // reads the whole table for each.
  db.step(
    "expect_few_losses_per_line",
    "alter table loss alter column line_id set (n_distinct = -1)",
  ),
]

// Amendments to a permit's allowance.
pub const steps_for_amendments: List<db.Step> = [
  // An older build would enter permits without their first allowance.
  db.step(
    "add_first_allowance_to_permit",
    "alter table permit add column first_allowance_mg bigint, add column allowance_reference text",
  ).block_rollback(),
  db.step("fill_first_allowance", "update permit set first_allowance_mg = allowance_mg"),
  db.step(
    "require_first_allowance",
    "alter table permit alter column first_allowance_mg set not null",
  ),
  rules.amendment_shows,
]

// Getting back a sample's cover or a line's closing day, and keeping busy lines quick.
pub const steps_for_undoing: List<db.Step> = [
  // An older build would correct a sample without keeping the cover that it had.
  db.step(
    "add_best_cover_to_request",
    "alter table request add column best_cover_mg bigint not null default 0",
  ).block_rollback(),

  // Every table of a line's rows needs this, as losses do above. It takes effect at `analyze`.
  db.step(
    "expect_few_rows_per_line",
    """
      alter table extension alter column line_id set (n_distinct = -1);
      alter table fragment alter column line_id set (n_distinct = -1);
      alter table report alter column line_id set (n_distinct = -1);
      alter table request alter column line_id set (n_distinct = -1);
      analyze extension, fragment, report, request
      """,
  ),

  db.step(
    "add_was_closed_on_to_line",
    "alter table line add column was_closed_on date check (was_closed_on is null or closed_on is null)",
  ),
  rules.line_closes_when_all_is_in,
  db_rules.drop("line_closes_when_accounted_for"),
]
