// Labs report what they're sending back, and the curator weighs it in. A whole specimen is just its
// line's only fragment.
import error
import json { Json }
import sql { Row }
import time { Date }
import server/db { Page, Tx }
import server/http { Created }
import server/row
import server/row_ids { Id }
import server/verbs { Verbs }
import ./access { Curator, Fragments, Member }
import ./calendar
import ./closing
import ./fields { Day, Label, Paging }
import ./labs
import ./lines
import ./rules/weights { Weight }
import ./search

pub fn add_routes(edit router: access.Router) {
  router.change("POST /returns", report_return)
  router.query("GET /fragments", list_fragments)
  router.change("PUT /fragments/:id/receipt", receive)
  router.change("PUT /fragments/:id/line", assign)
  router.change("DELETE /fragments/:id", delete_fragment)
}

data Fragment is Row {
  id: Id<Fragments>,
  lab_id: Int,
  line_id: Int?,  // It's none until the fragment is matched.
  label: Text,
  reported_on: Date,
  reported_mg: Weight,
  received_on: Date?,
  received_mg: Weight?,
  difference_mg: Int?,  // The curator's weight less the lab's.
}

Fragment is Json { writes_null = true }

data Item is Json { label: Label, weight_mg: Weight }
type Items = List<Item> where 1 <= it.size <= fields.max_items

data NewReturn is Json { lab_id: Int?, dispatch_id: Int?, items: Items }
data Returned is Json { items: List<Fragment> }

const max_in_transit_per_lab = 20_000

fn report_return(member: Member, edit tx: Tx, new: NewReturn) -> Created<Returned> {
  lab_id = labs.acting_for(member, edit tx, new.lab_id)
  waiting = row.required(
    tx.one<Int>(
      "select count(*) from {member.fragments()} where lab_id = {lab_id} and received_on is null"
    )
  )
  if waiting + new.items.size > max_in_transit_per_lab {
    fail error.conflict("Too many of the lab's fragments are still in transit.", code: "too_many")
  }

  written = new.items.map(item => Text(item.label))
  weights_mg = new.items.map(item => Int(item.weight_mg))
  line_ids = search.match_labels(member, edit tx, lab_id, new.dispatch_id, written, line => {
    line.tally.balance() == :short or line.tally.lost_mg > 0
  })

  added = tx.execute_all<Fragment>("""
    insert into {member.fragments()} (lab_id, reported_on, line_id, label, reported_mg)
    select {lab_id}, {calendar.today()}::date, item.line_id, item.label, item.weight_mg
    from unnest({line_ids}::bigint[], {written}::text[], {weights_mg}::bigint[])
      with ordinality as item (line_id, label, weight_mg, position)
    order by item.position
    returning *
    """)
  Created(Returned { items: added })
}

fn find(member: Member, edit tx: Tx, id: Int) -> Fragment {
  error.found(tx.find<Fragment>(member.fragments(), id))
}

// Saves a change to a fragment, and returns it as it then is.
fn save(member: Member, edit tx: Tx, before: Fragment, after: Fragment) -> Fragment {
  if after.line_id is some(line_id) {
    line = lines.find(member, edit tx, line_id)
    line.check_lab(after.lab_id)
    if after.received_on is some(day) and day < line.sent_on {
      fail error.conflict("It can't have come back before it left.", code: "before_dispatch")
    }
  }

  tx.save(member.fragments(), before, after)
  closing.settle(member, edit tx, after.line_id)
  if before.line_id != after.line_id { closing.settle(member, edit tx, before.line_id) }
  find(member, edit tx, before.id.value)
}

data Receipt is Json { weight_mg: Weight, received_on: Day? }

// Sending this again corrects the weight or the day.
fn receive(curator: Curator, edit tx: Tx, id: Int, receipt: Receipt) -> Fragment {
  member = access.as_member(curator)
  fragment = find(member, edit tx, id)
  received_on = calendar.past_or_today("received_on", receipt.received_on else fragment.received_on)
  save(member, edit tx, fragment, Fragment {
    ..fragment,
    received_on,
    received_mg: receipt.weight_mg,
  })
}

// For a fragment that wasn't matched, or was matched wrongly.
fn assign(curator: Curator, edit tx: Tx, id: Int, choice: lines.Choice) -> Fragment {
  member = access.as_member(curator)
  fragment = find(member, edit tx, id)
  save(member, edit tx, fragment, Fragment { ..fragment, line_id: choice.line_id })
}

// For one that was reported by mistake.
fn delete_fragment(member: Member, edit tx: Tx, id: Int) {
  fragment = find(member, edit tx, id)
  if fragment.received_on is not none and not member.is_curator() {
    fail error.forbidden("Only the curator can delete a fragment that has been received.")
  }

  tx.delete(member.fragments(), fragment)
  closing.settle(member, edit tx, fragment.line_id)
}

data Filter is http.Query { line_id: Int?, matched: Bool?, received: Bool? }

fn list_fragments(member: Member, edit tx: Tx, filter: Filter, paging: Paging) -> Page<Fragment> {
  var rows = member.fragments()
  if filter.line_id is some(id) { rows = rows.where("line_id = {id}") }
  if filter.matched is some(wanted) { rows = rows.where("(line_id is not null) = {wanted}") }
  if filter.received is some(wanted) { rows = rows.where("(received_on is not null) = {wanted}") }
  tx.page<Fragment>(rows, "id", paging.page())
}
