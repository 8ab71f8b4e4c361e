// None of these rules is in force. They're here because a migration that has run can't be edited or
// removed, so a new database still adds each one and then drops it.
import server/db_rules

// Replaced by line_closes_when_nothing_is_owed, since it took a report to meet later samples.
pub const line_closes_when_settled = db_rules.always(
  "line_closes_when_settled",
  "line",
  """
    (closed_on is not null) = (
      abs(sent_mg
        - (select coalesce(sum(received_mg), 0) from fragment where line_id = line.id)
        - (select coalesce(sum(taken_mg), 0) from request where line_id = line.id)
      ) <= tolerance_mg
      and not exists (
        select from request
        where line_id = line.id and status in ('pending', 'approved', 'suspended'))
      and promised_results
        || array(select analysis from request where line_id = line.id and taken_mg > 0)
        <@ array(select analysis from report where line_id = line.id))
    """,
)

// Replaced by line_closes_when_accounted_for, since it didn't count losses.
pub const line_closes_when_nothing_is_owed = db_rules.always(
  "line_closes_when_nothing_is_owed",
  "line",
  """
    (closed_on is not null) = (
      abs(sent_mg
        - (select coalesce(sum(received_mg), 0) from fragment where line_id = line.id)
        - (select coalesce(sum(taken_mg), 0) from request where line_id = line.id)
      ) <= tolerance_mg
      and not exists (
        select from request
        where line_id = line.id and status in ('pending', 'approved', 'suspended'))
      and promised_results <@ array(select analysis from report where line_id = line.id)
      and not exists (
        select from request
        where line_id = line.id and taken_mg > 0 and not exists (
          select from report
          where line_id = line.id and analysis = request.analysis
            and reported_on >= request.taken_on)))
    """,
)

// Replaced by rules.line_closes_when_all_is_in, since it was slow on a busy line, and didn't guard
// a line's old closing day.
pub const line_closes_when_accounted_for = db_rules.always(
  "line_closes_when_accounted_for",
  "line",
  """
    (closed_on is not null) = (
      abs(sent_mg
        - (select coalesce(sum(received_mg), 0) from fragment where line_id = line.id)
        - (select coalesce(sum(taken_mg), 0) from request where line_id = line.id)
        - (select coalesce(sum(weight_mg), 0) from loss
            where line_id = line.id and kind = 'lost' and status in ('accepted', 'waived'))
        - least(
          (select coalesce(sum(weight_mg), 0) from loss
            where line_id = line.id and kind = 'drying' and status = 'accepted'),
          (select div(coalesce(sum(received_mg), 0), 4) from fragment where line_id = line.id))
      ) <= tolerance_mg
      and not exists (select from loss where line_id = line.id and status = 'reported')
      and not exists (
        select from request
        where line_id = line.id and status in ('pending', 'approved', 'suspended'))
      and promised_results <@ array(select analysis from report where line_id = line.id)
      and not exists (
        select from request
        where line_id = line.id and taken_mg > 0 and not exists (
          select from report
          where line_id = line.id and analysis = request.analysis
            and reported_on >= request.taken_on)))
    """,
)

// Replaced by rules.specimen_leaves_when_accounted_for, since it didn't count losses.
pub const specimen_leaves_when_back = db_rules.on_insert(
  "specimen_leaves_when_back",
  "line",
  """
    not exists (
      select from line other join dispatch on dispatch.id = new.dispatch_id
      where other.specimen_key = new.specimen_key and other.id <> new.id
        and other.sent_mg
          - (select coalesce(sum(received_mg), 0) from fragment
              where line_id = other.id and received_on <= dispatch.sent_on)
          - (select coalesce(sum(taken_mg), 0) from request
              where line_id = other.id and taken_on <= dispatch.sent_on)
          > other.tolerance_mg)
    """,
)
