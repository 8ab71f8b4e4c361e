// The laboratories that specimens are sent to.
import error
import json { Json }
import sql { Row }
import server/db { Page, Tx }
import server/http { Created }
import server/row_ids { Id }
import server/verbs { Verbs }
import ./access { Curator, Labs, Member }
import ./fields { Name, Paging }

pub fn add_routes(edit router: access.Router) {
  router.change("POST /labs", add_lab)
  router.query("GET /labs", list_labs)
}

pub data Lab is Json, Row { id: Id<Labs>, name: Text }
data NewLab is Json { name: Name }

fn add_lab(curator: Curator, edit tx: Tx, new: NewLab) -> Created<Lab> {
  added = tx.execute_one<Lab>("""
    insert into {access.all_labs(curator)} (name) values ({new.name})
    on conflict (name) do nothing returning *
    """)
    else fail error.conflict("Another lab has that name.", code: "name_taken")

  Created(added)
}

fn list_labs(member: Member, edit tx: Tx, paging: Paging) -> Page<Lab> {
  tx.page<Lab>(member.labs(), "id", paging.page())
}

// Fails with 404 if there's no such lab.
pub fn check_exists(curator: Curator, edit tx: Tx, id: Int) {
  _ = error.found(tx.find<Lab>(access.all_labs(curator), id))
}

// The lab that a return or a report comes from. A researcher can only name their own, so needn't.
pub fn acting_for(member: Member, edit tx: Tx, named: Int?) -> Int {
  id = error.check_field("lab_id", named else member.lab_id, "is needed from a curator")
  error.found(tx.find<Lab>(member.labs(), id)).id.value
}
