// Permits, which say which specimens may leave, for how long, and how much of them may be
// destroyed.
import error
import format { Flat }
import json { Json }
import sql { Row }
import time { Date }
import server/db { Page, Tx }
import server/http { Created }
import server/row_ids { Id }
import server/verbs { Verbs }
import ./access { Curator, Member, Permits }
import ./fields { Day, Labels, Name, Paging, Remark }
import ./ledgers
import ./rules/deadlines { Days }
import ./rules/labels
import ./rules/weights { Milligrams, Tolerance }

pub fn add_routes(edit router: access.Router) {
  router.change("POST /permits", add_permit)
  router.query("GET /permits", list_permits)
  router.query("GET /permits/:id", show_permit)
  router.change("PUT /permits/:id/allowance", amend_allowance)
  router.change("DELETE /permits/:id", delete_permit)
}

pub data Permit is Row {
  id: Id<Permits>,
  number: Text,
  valid_from: Date,
  expires_on: Date,
  max_days_away: Days,
  allowance_mg: Milligrams,
  first_allowance_mg: Milligrams,  // As it was entered, before any amendment.
  allowance_reference: Text?,      // Of the letter behind the latest amendment.
  tolerance_percent: Tolerance,
}

pub Permit is Json { writes_null = true }

data NewPermit is Json {
  number: Name,
  valid_from: Day,
  expires_on: Day,
  max_days_away: Days,
  allowance_mg: Milligrams,
  tolerance_percent: Tolerance = 1,
  specimens: Labels,
}

data NamedSpecimen is Row { permit_id: Int, key: Text, label: Text }

fn add_permit(curator: Curator, edit tx: Tx, new: NewPermit) -> Created<Permit> {
  error.check(new.valid_from <= new.expires_on, "A permit can't expire before it's valid.")
  keys = new.specimens.map(label => labels.key(label))
  error.check(not labels.has_repeats(keys), "A specimen is named twice.")

  number_key = labels.key(new.number)
  namesakes = access.all_permits(curator).where("number_key = {number_key}")
  if tx.one<Int>("select id from {namesakes} limit 1") is not none { fail number_taken() }

  permit = tx.execute_one<Permit>("""
    insert into {access.all_permits(curator)}
      (number, number_key, valid_from, expires_on, max_days_away, allowance_mg, first_allowance_mg,
        tolerance_percent)
    values ({new.number}, {number_key}, {new.valid_from}, {new.expires_on}, {new.max_days_away},
      {new.allowance_mg}, {new.allowance_mg}, {new.tolerance_percent})
    on conflict (number) do nothing returning *
    """)
    else fail number_taken()

  named = List.filled_by(keys.size, at => {
    NamedSpecimen { permit_id: permit.id.value, key: keys[at], label: new.specimens[at] }
  })

  _ = tx.insert_all(access.all_specimens(curator), named)
  Created(permit)
}

fn number_taken() -> error.Error {
  error.conflict("Another permit has that number.", code: "number_taken")
}

fn list_permits(member: Member, edit tx: Tx, paging: Paging) -> Page<Permit> {
  tx.page<Permit>(member.permits(), "id", paging.page())
}

data PermitInFull is Json { terms: Flat<Permit>, specimens: List<Text>, sampling: ledgers.Totals }

fn show_permit(member: Member, edit tx: Tx, id: Int) -> PermitInFull {
  permit = error.found(tx.find<Permit>(member.permits(), id))
  specimens =
    tx.all<Text>("select label from {member.specimens()} where permit_id = {id} order by key")
  PermitInFull { terms: Flat(permit), specimens, sampling: ledgers.totals(member, edit tx, id) }
}

data Amendment is Json { allowance_mg: Milligrams, reference: Remark }

fn amend_allowance(curator: Curator, edit tx: Tx, id: Int, new: Amendment) -> PermitInFull {
  // The reference goes first, since the database refuses an amended allowance that has none.
  tx.must_change(
    "update {access.all_permits(curator)} set allowance_reference = {new.reference} where id = {id}"
  )
  _ = ledgers.update(edit tx, id, ledger => ledger.amend(new.allowance_mg))
  show_permit(access.as_member(curator), edit tx, id)
}

// The specimens that a permit names, as it spells them.
pub fn labels_by_key(curator: Curator, edit tx: Tx, id: Int) -> Map<Text, Text> {
  named =
    tx.all<NamedSpecimen>("select * from {access.all_specimens(curator)} where permit_id = {id}")
  Map.of(named, specimen => (specimen.key, specimen.label))
}

// For a permit that was entered by mistake.
fn delete_permit(curator: Curator, edit tx: Tx, id: Int) {
  dispatches = access.all_dispatches(curator)
  if tx.one<Int>("select id from {dispatches} where permit_id = {id} limit 1") is not none {
    fail error.conflict("Specimens have left under this permit.", code: "in_use")
  }

  tx.must_change("delete from {access.all_permits(curator)} where id = {id}")
}
