// A dispatch is a set of specimens that went to one lab, on one day, under one permit.
import error
import format { Flat }
import json { Json }
import sql { Row }
import time { Date }
import server/db { Page, Tx }
import server/http { Created }
import server/row
import server/verbs { Verbs }
import ./access { Curator, Member }
import ./calendar
import ./fields { Analysis, Day, Label, Paging }
import ./labs
import ./lines { Line }
import ./permits { Permit }
import ./rules/deadlines
import ./rules/labels
import ./rules/weights { Weight }
import ./standings { Standing }
import ./whereabouts

pub fn add_routes(edit router: access.Router) {
  router.change("POST /dispatches", add_dispatch)
  router.query("GET /dispatches", list_dispatches)
  router.change("DELETE /dispatches/:id", delete_dispatch)
}

type Promises = List<Analysis> where it.size <= 50
data NewLine is Json { specimen: Label, weight_mg: Weight, promised_results: Promises = [] }

type NewLines = List<NewLine> where 1 <= it.size <= fields.max_items
data NewDispatch is Json { permit_id: Int, lab_id: Int, sent_on: Day?, lines: NewLines }

data Dispatch is Json, Row { id: Int, permit_id: Int, lab_id: Int, sent_on: Date, due_on: Date }
data DispatchInFull is Json { dispatch: Flat<Dispatch>, lines: List<Standing> }

data LineRow is Row {
  dispatch_id: Int,
  permit_id: Int,
  lab_id: Int,
  specimen_key: Text,
  specimen: Text,
  sent_mg: Int,
  first_sent_mg: Int,
  tolerance_mg: Int,
  promised_results: List<Text>,
}

fn add_dispatch(curator: Curator, edit tx: Tx, new: NewDispatch) -> Created<DispatchInFull> {
  keys = new.lines.map(line => labels.key(line.specimen))
  error.check(not labels.has_repeats(keys), "A specimen is named twice.")
  sent_on = calendar.past_or_today("sent_on", new.sent_on)
  labs.check_exists(curator, edit tx, new.lab_id)
  permit = error.found(tx.find<Permit>(access.all_permits(curator), new.permit_id))
  if not (permit.valid_from <= sent_on <= permit.expires_on) {
    fail error.conflict("The permit isn't valid on that day.", code: "permit_not_valid")
  }

  due_on = deadlines.due_date(sent_on, permit.max_days_away, permit.expires_on)
  dispatch = row.required(tx.execute_one<Dispatch>("""
    insert into {access.all_dispatches(curator)} (permit_id, lab_id, sent_on, due_on)
    values ({new.permit_id}, {new.lab_id}, {sent_on}, {due_on}) returning *
    """))

  permitted = permits.labels_by_key(curator, edit tx, new.permit_id)
  traveled = whereabouts.on_day(curator, edit tx, keys, sent_on)
  var rows = List<LineRow>()
  for at, line in new.lines {
    specimen = permitted.get(keys[at])
      else fail at_line(at, error.conflict("The permit doesn't name it.", code: "not_on_permit"))
    if traveled.get(keys[at]) is some(found) and found.refusal(sent_on) is some(refusal) {
      fail at_line(at, refusal)
    }

    rows.push(LineRow {
      dispatch_id: dispatch.id,
      permit_id: new.permit_id,
      lab_id: new.lab_id,
      specimen_key: keys[at],
      specimen,
      sent_mg: line.weight_mg,
      first_sent_mg: line.weight_mg,
      tolerance_mg: weights.tolerance_of(line.weight_mg, permit.tolerance_percent),
      promised_results: line.promised_results.map(analysis => Text(analysis)),
    })
  }

  _ = tx.insert_all(access.as_member(curator).lines(), rows)
  sent = lines.visible_to(access.as_member(curator)).where("dispatch_id = {dispatch.id}")
  today = calendar.today()
  Created(DispatchInFull {
    dispatch: Flat(dispatch),
    lines: tx.all<Line>("select * from {sent} order by id").map(line => Standing(line, today)),
  })
}

fn at_line(at: Int, take refusal: error.Error) -> error.Error {
  error.with_field(refusal, "lines[{at}].specimen")
}

fn list_dispatches(member: Member, edit tx: Tx, paging: Paging) -> Page<Dispatch> {
  tx.page<Dispatch>(member.dispatches(), "id", paging.page())
}

// For a dispatch that was entered by mistake.
fn delete_dispatch(curator: Curator, edit tx: Tx, id: Int) {
  member = access.as_member(curator)
  lines.check_unused(member, edit tx, member.lines().where("dispatch_id = {id}").read_only())
  tx.must_change("delete from {access.all_dispatches(curator)} where id = {id}")
}
