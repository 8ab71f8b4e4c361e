// The rules that the database checks at every commit. They're written apart from the server's own,
// so that one slip can't change both. Each is a migration that has run, so to change one, move it
// to dropped_rules.stet, and add steps that drop it and add another under a new name.
import server/db_rules

// ## Permits

pub const permit_number_is_new = db_rules.on_insert(
  "permit_number_is_new",
  "permit",
  "(select count(*) from permit where number_key = new.number_key) = 1",
)

pub const amendment_shows = db_rules.on_update(
  "amendment_shows",
  "permit",
  """
    new.first_allowance_mg = old.first_allowance_mg
      and (new.allowance_mg = new.first_allowance_mg or new.allowance_reference is not null)
    """,
)

pub const permit_counts_lost_material = db_rules.always(
  "permit_counts_lost_material",
  "permit",
  """
    lost_mg = (
      select coalesce(sum(weight_mg), 0) from loss
      where permit_id = permit.id and kind = 'lost' and status = 'accepted')
    """,
)

// ## Leaving

pub const dispatch_is_within_permit = db_rules.always(
  "dispatch_is_within_permit",
  "dispatch",
  """
    exists (
      select from permit
      where permit.id = dispatch.permit_id and valid_from <= dispatch.sent_on
        and dispatch.due_on <= least(expires_on, dispatch.sent_on + max_days_away))
    """,
)

// This is only about new rows, since a receipt may rightly be corrected later, or a loss cancelled.
pub const specimen_leaves_when_accounted_for = db_rules.on_insert(
  "specimen_leaves_when_accounted_for",
  "line",
  """
    not exists (
      select from line other join dispatch on dispatch.id = new.dispatch_id
      where other.specimen_key = new.specimen_key and other.id <> new.id
        and other.sent_mg
          - (select coalesce(sum(received_mg), 0) from fragment
              where line_id = other.id and received_on <= dispatch.sent_on)
          - (select coalesce(sum(taken_mg), 0) from request
              where line_id = other.id and taken_on <= dispatch.sent_on)
          - (select coalesce(sum(weight_mg), 0) from loss
              where line_id = other.id and kind = 'lost' and status in ('accepted', 'waived'))
          - least(
            (select coalesce(sum(weight_mg), 0) from loss
              where line_id = other.id and kind = 'drying' and status = 'accepted'),
            (select div(coalesce(sum(received_mg), 0), 4) from fragment where line_id = other.id))
          > other.tolerance_mg)
    and (
      select exists (
        select from fragment where line_id = other.id and received_on <= dispatch.sent_on)
      from line other join dispatch sent on sent.id = other.dispatch_id
        join dispatch on dispatch.id = new.dispatch_id
      where other.specimen_key = new.specimen_key and other.id <> new.id
      order by sent.sent_on desc, other.id desc limit 1) is not false
    """,
)

// So is this, since another trip may rightly follow.
pub const extension_prolongs_latest_trip = db_rules.on_insert(
  "extension_prolongs_latest_trip",
  "extension",
  """
    exists (
      select from line join dispatch on dispatch.id = line.dispatch_id
      where line.id = new.line_id and new.until > dispatch.due_on
        and not exists (
          select from line other join dispatch sent on sent.id = other.dispatch_id
          where other.specimen_key = line.specimen_key and other.permit_id = line.permit_id
            and (sent.sent_on, other.id) > (dispatch.sent_on, line.id)))
    and not exists (select from extension where line_id = new.line_id and until > new.until)
    """,
)

// ## Lines and their samples

pub const weight_correction_shows = db_rules.on_update(
  "weight_correction_shows",
  "line",
  """
    new.first_sent_mg = old.first_sent_mg
      and (new.sent_mg = new.first_sent_mg or new.weight_reason is not null)
    """,
)

pub const early_sample_is_unapproved = db_rules.always(
  "early_sample_is_unapproved",
  "request",
  "(taken_on < approved_on) is not true or unapproved_mg = taken_mg",
)

// This holds in both directions, so a route that forgets `closing.settle` fails. A line that's open
// for anything but reported losses can't keep its old day. The rule doesn't join samples to
// reports, since Postgres could then read all of a line's reports for each of its samples.
pub const line_closes_when_all_is_in = db_rules.always(
  "line_closes_when_all_is_in",
  "line",
  """
    case when
      abs(sent_mg
        - (select coalesce(sum(received_mg), 0) from fragment where line_id = line.id)
        - (select coalesce(sum(taken_mg), 0) from request where line_id = line.id)
        - (select coalesce(sum(weight_mg), 0) from loss
            where line_id = line.id and kind = 'lost' and status in ('accepted', 'waived'))
        - least(
          (select coalesce(sum(weight_mg), 0) from loss
            where line_id = line.id and kind = 'drying' and status = 'accepted'),
          (select div(coalesce(sum(received_mg), 0), 4) from fragment where line_id = line.id))
      ) <= tolerance_mg
      and not exists (
        select from request
        where line_id = line.id and status in ('pending', 'approved', 'suspended'))
      and promised_results <@ array(select analysis from report where line_id = line.id)
      and not exists (
        select from (
          select analysis, taken_on, null::date as reported_on from request
          where line_id = line.id and taken_mg > 0
          union all select analysis, null, reported_on from report where line_id = line.id) days
        group by days.analysis
        having max(days.taken_on) > coalesce(max(days.reported_on), '-infinity'))
    then (closed_on is null) = exists (select from loss where line_id = line.id and status = 'reported')
    else closed_on is null and was_closed_on is null end
    """,
)
