// Whether a specimen was at home on some day, and so could leave.
import error
import sql { Row }
import time { Date }
import server/db { Tx }
import ./access { Curator }
import ./lines
import ./rules/tallies { Tally }

// What a specimen's trips, under any permit, say of it on one day.
pub data Whereabouts {
  last_left_on: Date,
  is_short: Bool,   // On any of its lines.
  came_back: Bool,  // Something from its latest trip was weighed in.
}

pub fn Whereabouts.refusal(self, sent_on: Date) -> error.Error? {
  if @last_left_on > sent_on {
    error.conflict("It has left again since that day.", code: "left_since")
  } else if @is_short {
    error.conflict("A lab still had it on that day.", code: "still_away")
  } else if not @came_back {
    error.conflict("None of it had come back from its latest trip.", code: "nothing_left")
  } else {
    none
  }
}

// Receipts and samples count if they're dated up to `day`, and losses count whatever their day. A
// specimen that has never left has no entry.
pub fn on_day(curator: Curator, edit tx: Tx, keys: [Text], day: Date) -> Map<Text, Whereabouts> {
  var found = Map<Text, Whereabouts>()
  for line in lines_in_order(curator, edit tx, keys, day) {
    was_short = found.get(line.specimen_key)?.is_short else false
    later_mg = line.returned_later_mg + line.destroyed_later_mg
    found[line.specimen_key] = Whereabouts {
      last_left_on: line.sent_on,
      is_short: was_short or line.tally.is_short_without(later_mg),
      came_back: line.tally.returned_mg > line.returned_later_mg,
    }
  }

  found
}

// A line's tally as it is now, and the parts of that which are dated after some day.
data DatedLine is Row {
  specimen_key: Text,
  sent_on: Date,
  tally: Tally,
  returned_later_mg: Int,
  destroyed_later_mg: Int,
}

// Each specimen's latest trip comes last.
fn lines_in_order(curator: Curator, edit tx: Tx, keys: [Text], day: Date) -> List<DatedLine> {
  member = access.as_member(curator)
  tx.all<DatedLine>("""
    select specimen_key, sent_on, sent_mg, tolerance_mg, returned.*, sampled.*, losses.*
    from {member.lines()} join {member.dispatches()} on dispatch.id = line.dispatch_id,
      lateral (
        select {lines.fragment_totals},
          coalesce(sum(received_mg) filter (where received_on > {day}), 0)::bigint as returned_later_mg
        from {member.fragments()} where line_id = line.id) returned,
      lateral (
        select {lines.request_totals},
          coalesce(sum(taken_mg) filter (where taken_on > {day}), 0)::bigint as destroyed_later_mg
        from {member.requests()} where line_id = line.id) sampled,
      lateral (select {lines.loss_totals} from {member.losses()} where line_id = line.id) losses
    where specimen_key = any({keys})
    order by sent_on, line.id
    """)
}
