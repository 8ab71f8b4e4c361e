// The laboratories that specimens are sent to.
import error
import json { Json }
import sql { Row }
import server/db { Tx }
import server/http { Created }
import server/row_ids { Id }
import server/verbs { Verbs }
import ./access { Curator, Labs }
import ./fields { Name }

pub fn add_routes(edit router: http.Router<Text>) { router.change("POST /labs", add_lab) }

data Lab is Json, Row { id: Id<Labs>, name: Text }
data NewLab is Json { name: Name }

fn add_lab(curator: Curator, edit tx: Tx, new: NewLab) -> Created<Lab> {
  added = tx.execute_one<Lab>("""
    insert into {access.all_labs(curator)} (name) values ({new.name})
    on conflict (name) do nothing returning *
    """)
    else fail error.conflict("Another lab has that name.", code: "name_taken")

  Created(added)
}
