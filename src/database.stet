// The tables, and the rules that the database checks at every commit.
import server/db
import server/db_group
import server/db_rules
import server/idempotency_sql

pub type Migrations {}

// At startup the server runs any of these that it hasn't run before. To change a table, add a step
// at the end, and never edit one that has run.
pub Migrations is db.Schema {
  steps = [
    // Another app has another id, so neither starts on the other's database.
    db.app_id("93670fbadcb691be"),
    idempotency_sql.create_table,
    db.step(
      "create_account",
      """
        create table account (
          id bigserial primary key,
          name text not null,
          role text not null,
          token_hash bytea unique);
        insert into account (name, role) values ('admin', 'curator')
        """,
    ),
    db.step("create_lab", "create table lab (id bigserial primary key, name text not null unique)"),
    db.step(
      "add_lab_to_account",
      """
        alter table account
          add column lab_id bigint references lab,
          add constraint researcher_has_lab check ((role = 'researcher') = (lab_id is not null))
        """,
    ),
    db.step(
      "create_permit",
      """
        create table permit (
          id bigserial primary key,
          number text not null unique,
          valid_from date not null,
          expires_on date not null check (expires_on >= valid_from),
          max_days_away integer not null check (max_days_away > 0),
          allowance_mg bigint not null check (allowance_mg >= 0),
          tolerance_percent numeric(4, 2) not null check (tolerance_percent >= 0));
        create table specimen (
          permit_id bigint not null references permit on delete cascade,
          key text not null,
          label text not null,
          primary key (permit_id, key))
        """,
    ),
    db.step(
      "create_dispatch",
      """
        create table dispatch (
          id bigserial primary key,
          permit_id bigint not null references permit,
          lab_id bigint not null references lab,
          sent_on date not null,
          due_on date not null check (due_on >= sent_on),
          unique (permit_id, lab_id, id));
        create index dispatch_by_lab on dispatch (lab_id, id);
        create table line (
          id bigserial primary key,
          dispatch_id bigint not null,
          permit_id bigint not null,
          lab_id bigint not null,
          specimen_key text not null,
          specimen text not null,
          sent_mg bigint not null,
          tolerance_mg bigint not null check (0 <= tolerance_mg and tolerance_mg < sent_mg),
          promised_results text[] not null,
          foreign key (permit_id, lab_id, dispatch_id) references dispatch (permit_id, lab_id, id)
            on delete cascade,
          foreign key (permit_id, specimen_key) references specimen,
          unique (dispatch_id, specimen_key),
          unique (lab_id, id));
        create index line_by_specimen on line (specimen_key, permit_id)
        """,
    ),
    db.step(
      "create_extension",
      """
        create table extension (
          id bigserial primary key,
          line_id bigint not null references line on delete cascade,
          reference text not null,
          until date not null,
          unique (line_id, until))
        """,
    ),
    db_group.create_table,
    db.step(
      "create_request",
      """
        alter table line add unique (permit_id, lab_id, id);
        create table request (
          id bigserial primary key,
          permit_id bigint not null,
          lab_id bigint not null,
          line_id bigint not null,
          analysis text not null,
          weight_mg bigint not null check (weight_mg > 0),
          status text not null,
          foreign key (permit_id, lab_id, line_id) references line (permit_id, lab_id, id));
        create index request_by_permit on request (permit_id, id);
        create index request_by_lab on request (lab_id, id);
        create index request_by_line on request (line_id)
        """,
    ),
    db.step(
      "add_sample_to_request",
      """
        alter table request
          add column taken_mg bigint not null default 0 check (taken_mg >= 0),
          add column taken_on date,
          add check ((status = 'taken') = (taken_on is not null)),
          add check (status = 'taken' or taken_mg = 0)
        """,
    ),
    db.step(
      "add_unapproved_to_request",
      """
        alter table request
          add column was_approved boolean not null default false,
          add column unapproved_mg bigint not null default 0
            check (unapproved_mg between 0 and taken_mg);
        update request set was_approved = true where status in ('approved', 'taken')
        """,
    ),
    db.step(
      "create_fragment",
      """
        create table fragment (
          id bigserial primary key,
          lab_id bigint not null references lab,
          line_id bigint,
          label text not null,
          reported_on date not null,
          reported_mg bigint not null check (reported_mg > 0),
          received_on date,
          received_mg bigint check (received_mg > 0),
          difference_mg bigint generated always as (received_mg - reported_mg) stored,
          check ((received_on is null) = (received_mg is null)),
          foreign key (lab_id, line_id) references line (lab_id, id));
        create index fragment_by_lab on fragment (lab_id, id);
        create index fragment_by_line on fragment (line_id);
        create index specimen_by_key on specimen (key)
        """,
    ),
    db.step(
      "create_report",
      """
        create table report (
          id bigserial primary key,
          lab_id bigint not null references lab,
          line_id bigint,
          label text not null,
          analysis text not null,
          findings text not null,
          reported_on date not null,
          foreign key (lab_id, line_id) references line (lab_id, id));
        create index report_by_lab on report (lab_id, id);
        create index report_by_line on report (line_id, analysis)
        """,
    ),
    db.step("add_closed_on_to_line", "alter table line add column closed_on date"),
    db_rules.always(
      "line_closes_when_settled",
      "line",
      """
        (closed_on is not null) = (
          abs(sent_mg
            - (select coalesce(sum(received_mg), 0) from fragment where line_id = line.id)
            - (select coalesce(sum(taken_mg), 0) from request where line_id = line.id)
          ) <= tolerance_mg
          and not exists (
            select from request
            where line_id = line.id and status in ('pending', 'approved', 'suspended'))
          and promised_results
            || array(select analysis from request where line_id = line.id and taken_mg > 0)
            <@ array(select analysis from report where line_id = line.id))
        """,
    ),
    db.step(
      "index_open_lines",
      "create index open_line on line (lab_id, id) where closed_on is null",
    ),
    db_rules.always(
      "dispatch_is_within_permit",
      "dispatch",
      """
        exists (
          select from permit
          where permit.id = dispatch.permit_id and valid_from <= dispatch.sent_on
            and dispatch.due_on <= least(expires_on, dispatch.sent_on + max_days_away))
        """,
    ),

    // These two are only about new rows, since a correction or another trip may rightly follow.
    db_rules.on_insert(
      "specimen_leaves_when_back",
      "line",
      """
        not exists (
          select from line other join dispatch on dispatch.id = new.dispatch_id
          where other.specimen_key = new.specimen_key and other.id <> new.id
            and other.sent_mg
              - (select coalesce(sum(received_mg), 0) from fragment
                  where line_id = other.id and received_on <= dispatch.sent_on)
              - (select coalesce(sum(taken_mg), 0) from request
                  where line_id = other.id and taken_on <= dispatch.sent_on)
              > other.tolerance_mg)
        """,
    ),
    db_rules.on_insert(
      "extension_prolongs_latest_trip",
      "extension",
      """
        exists (
          select from line join dispatch on dispatch.id = line.dispatch_id
          where line.id = new.line_id and new.until > dispatch.due_on
            and not exists (
              select from line other join dispatch sent on sent.id = other.dispatch_id
              where other.specimen_key = line.specimen_key and other.permit_id = line.permit_id
                and (sent.sent_on, other.id) > (dispatch.sent_on, line.id)))
        and not exists (select from extension where line_id = new.line_id and until > new.until)
        """,
    ),
    db.step(
      "line_follows_specimen_key",
      """
        alter table line
          drop constraint line_permit_id_specimen_key_fkey,
          add constraint line_permit_id_specimen_key_fkey
            foreign key (permit_id, specimen_key) references specimen on update cascade
        """,
    ),
    db.step(
      "index_reports_by_day",
      """
        create index report_by_line_and_day on report (line_id, analysis, reported_on);
        drop index report_by_line
        """,
    ),
    db_rules.drop("line_closes_when_settled"),

    // An older build would take these lines to owe nothing.
    db.step(
      "reopen_lines_with_early_reports",
      """
        update line set closed_on = null
        where closed_on is not null and exists (
          select from request
          where line_id = line.id and taken_mg > 0 and not exists (
            select from report
            where line_id = line.id and analysis = request.analysis
              and reported_on >= request.taken_on))
        """,
    ).block_rollback(),

    // This holds in both directions, so a route that forgets `lines.settle` fails.
    db_rules.always(
      "line_closes_when_nothing_is_owed",
      "line",
      """
        (closed_on is not null) = (
          abs(sent_mg
            - (select coalesce(sum(received_mg), 0) from fragment where line_id = line.id)
            - (select coalesce(sum(taken_mg), 0) from request where line_id = line.id)
          ) <= tolerance_mg
          and not exists (
            select from request
            where line_id = line.id and status in ('pending', 'approved', 'suspended'))
          and promised_results <@ array(select analysis from report where line_id = line.id)
          and not exists (
            select from request
            where line_id = line.id and taken_mg > 0 and not exists (
              select from report
              where line_id = line.id and analysis = request.analysis
                and reported_on >= request.taken_on)))
        """,
    ),
    db.step("add_approved_on_to_request", "alter table request add column approved_on date"),
    db_rules.always(
      "early_sample_is_unapproved",
      "request",
      "(taken_on < approved_on) is not true or unapproved_mg = taken_mg",
    ),

    // It's null until `access.refresh_keys` has run. It isn't unique, since doubles may be stored.
    db.step(
      "add_number_key_to_permit",
      """
        alter table permit add column number_key text;
        create index permit_by_number_key on permit (number_key)
        """,
    ),
    db_rules.on_insert(
      "permit_number_is_new",
      "permit",
      "(select count(*) from permit where number_key = new.number_key) = 1",
    ),
    db.step(
      "add_first_weight_to_line",
      "alter table line add column first_sent_mg bigint, add column weight_reason text",
    ),
    db.step("fill_first_weight", "update line set first_sent_mg = sent_mg"),
    db.step("require_first_weight", "alter table line alter column first_sent_mg set not null"),
    db_rules.on_update(
      "weight_correction_shows",
      "line",
      """
        new.first_sent_mg = old.first_sent_mg
          and (new.sent_mg = new.first_sent_mg or new.weight_reason is not null)
        """,
    ),

    // An older build would approve requests without counting lost material.
    db.step(
      "create_loss",
      """
        create table loss (
          id bigserial primary key,
          permit_id bigint not null,
          lab_id bigint not null,
          line_id bigint not null,
          kind text not null,
          weight_mg bigint not null check (weight_mg > 0),
          reason text not null,
          reported_on date not null,
          reference text,
          status text not null,
          check (status <> 'waived' or (kind = 'lost' and reference is not null)),
          foreign key (permit_id, lab_id, line_id) references line (permit_id, lab_id, id));
        create index loss_by_permit on loss (permit_id, id);
        create index loss_by_lab on loss (lab_id, line_id);
        create index loss_by_line on loss (line_id, status)
        """,
    ).block_rollback(),

    // Like the rule that it replaces, this holds in both directions.
    db_rules.always(
      "line_closes_when_accounted_for",
      "line",
      """
        (closed_on is not null) = (
          abs(sent_mg
            - (select coalesce(sum(received_mg), 0) from fragment where line_id = line.id)
            - (select coalesce(sum(taken_mg), 0) from request where line_id = line.id)
            - (select coalesce(sum(weight_mg), 0) from loss
                where line_id = line.id and kind = 'lost' and status in ('accepted', 'waived'))
            - least(
              (select coalesce(sum(weight_mg), 0) from loss
                where line_id = line.id and kind = 'drying' and status = 'accepted'),
              (select div(coalesce(sum(received_mg), 0), 4) from fragment where line_id = line.id))
          ) <= tolerance_mg
          and not exists (select from loss where line_id = line.id and status = 'reported')
          and not exists (
            select from request
            where line_id = line.id and status in ('pending', 'approved', 'suspended'))
          and promised_results <@ array(select analysis from report where line_id = line.id)
          and not exists (
            select from request
            where line_id = line.id and taken_mg > 0 and not exists (
              select from report
              where line_id = line.id and analysis = request.analysis
                and reported_on >= request.taken_on)))
        """,
    ),
    db_rules.drop("line_closes_when_nothing_is_owed"),
    db.step(
      "add_lost_to_permit",
      "alter table permit add column lost_mg bigint not null default 0",
    ),
    db_rules.always(
      "permit_counts_lost_material",
      "permit",
      """
        lost_mg = (
          select coalesce(sum(weight_mg), 0) from loss
          where permit_id = permit.id and kind = 'lost' and status = 'accepted')
        """,
    ),

    // This is only about new rows, since a loss may rightly be cancelled later.
    db_rules.on_insert(
      "specimen_leaves_when_accounted_for",
      "line",
      """
        not exists (
          select from line other join dispatch on dispatch.id = new.dispatch_id
          where other.specimen_key = new.specimen_key and other.id <> new.id
            and other.sent_mg
              - (select coalesce(sum(received_mg), 0) from fragment
                  where line_id = other.id and received_on <= dispatch.sent_on)
              - (select coalesce(sum(taken_mg), 0) from request
                  where line_id = other.id and taken_on <= dispatch.sent_on)
              - (select coalesce(sum(weight_mg), 0) from loss
                  where line_id = other.id and kind = 'lost' and status in ('accepted', 'waived'))
              - least(
                (select coalesce(sum(weight_mg), 0) from loss
                  where line_id = other.id and kind = 'drying' and status = 'accepted'),
                (select div(coalesce(sum(received_mg), 0), 4) from fragment where line_id = other.id))
              > other.tolerance_mg)
        and (
          select exists (
            select from fragment where line_id = other.id and received_on <= dispatch.sent_on)
          from line other join dispatch sent on sent.id = other.dispatch_id
            join dispatch on dispatch.id = new.dispatch_id
          where other.specimen_key = new.specimen_key and other.id <> new.id
          order by sent.sent_on desc, other.id desc limit 1) is not false
        """,
    ),
    db_rules.drop("specimen_leaves_when_back"),

    // Otherwise, once one line has thousands of losses, Postgres expects that of every line, and
    // reads the whole table for each.
    db.step(
      "expect_few_losses_per_line",
      "alter table loss alter column line_id set (n_distinct = -1)",
    ),

    // An older build would enter permits without their first allowance.
    db.step(
      "add_first_allowance_to_permit",
      "alter table permit add column first_allowance_mg bigint, add column allowance_reference text",
    ).block_rollback(),
    db.step("fill_first_allowance", "update permit set first_allowance_mg = allowance_mg"),
    db.step(
      "require_first_allowance",
      "alter table permit alter column first_allowance_mg set not null",
    ),
    db_rules.on_update(
      "amendment_shows",
      "permit",
      """
        new.first_allowance_mg = old.first_allowance_mg
          and (new.allowance_mg = new.first_allowance_mg or new.allowance_reference is not null)
        """,
    ),

    // An older build would correct a sample without keeping the cover that it had.
    db.step(
      "add_best_cover_to_request",
      "alter table request add column best_cover_mg bigint not null default 0",
    ).block_rollback(),

    // Every table of a line's rows needs this, as losses do above. It takes effect at `analyze`.
    db.step(
      "expect_few_rows_per_line",
      """
        alter table extension alter column line_id set (n_distinct = -1);
        alter table fragment alter column line_id set (n_distinct = -1);
        alter table report alter column line_id set (n_distinct = -1);
        alter table request alter column line_id set (n_distinct = -1);
        analyze extension, fragment, report, request
        """,
    ),

    db.step(
      "add_was_closed_on_to_line",
      "alter table line add column was_closed_on date check (was_closed_on is null or closed_on is null)",
    ),

    // Like the rule that it replaces, this holds in both directions, and a line that's open for
    // anything but reported losses can't keep its old day. It doesn't join samples to reports,
    // since Postgres could then read all of a line's reports for each of its samples.
    db_rules.always(
      "line_closes_when_all_is_in",
      "line",
      """
        case when
          abs(sent_mg
            - (select coalesce(sum(received_mg), 0) from fragment where line_id = line.id)
            - (select coalesce(sum(taken_mg), 0) from request where line_id = line.id)
            - (select coalesce(sum(weight_mg), 0) from loss
                where line_id = line.id and kind = 'lost' and status in ('accepted', 'waived'))
            - least(
              (select coalesce(sum(weight_mg), 0) from loss
                where line_id = line.id and kind = 'drying' and status = 'accepted'),
              (select div(coalesce(sum(received_mg), 0), 4) from fragment where line_id = line.id))
          ) <= tolerance_mg
          and not exists (
            select from request
            where line_id = line.id and status in ('pending', 'approved', 'suspended'))
          and promised_results <@ array(select analysis from report where line_id = line.id)
          and not exists (
            select from (
              select analysis, taken_on, null::date as reported_on from request
              where line_id = line.id and taken_mg > 0
              union all select analysis, null, reported_on from report where line_id = line.id) days
            group by days.analysis
            having max(days.taken_on) > coalesce(max(days.reported_on), '-infinity'))
        then (closed_on is null) = exists (select from loss where line_id = line.id and status = 'reported')
        else closed_on is null and was_closed_on is null end
        """,
    ),
    db_rules.drop("line_closes_when_accounted_for"),
  ]
}
