// Extensions, which give named specimens more time away. One is stored for each line that it
// covers, so it can't reach the rest of a dispatch, or a later trip of the same specimen.
import error
import json { Json }
import sql { Row }
import time { Date }
import server/db { Page, Tx }
import server/http { Created }
import server/row_ids { Id }
import server/verbs { Verbs }
import ./access { Curator, Extensions, Member }
import ./fields { Day, Labels, Name, Paging }
import ./lines
import ./permits { Permit }
import ./rules/deadlines { Trip }
import ./rules/labels

pub fn add_routes(edit router: access.Router) {
  router.change("POST /extensions", extend)
  router.query("GET /extensions", list_extensions)
  router.change("DELETE /extensions/:id", delete_extension)
}

data NewExtension is Json { permit_id: Int, reference: Name, until: Day, specimens: Labels }
data Extension is Json, Row { id: Id<Extensions>, line_id: Int, reference: Text, until: Date }
data Granted is Json { items: List<Extension> }

fn extend(curator: Curator, edit tx: Tx, new: NewExtension) -> Created<Granted> {
  // What's stored is the day that was asked for, on just the lines that were picked.
  claim before db.Tx.insert_all<Extensions, sql.Everyone, ExtensionRow>(_, _, items, _) {
    any deadlines.covered_lines(_, _, until) returned picked {
      until == new.until
        and items.map(item => item.line_id) == picked
        and every item in items { item.until == until }
    }
  }

  // And they're picked for just the specimens that were named.
  claim before deadlines.covered_lines(_, named, _) {
    named == new.specimens.map(label => labels.key(label))
  }

  claim if succeeds {
    db.Tx.insert_all<Extensions, sql.Everyone, ExtensionRow> returned _
  }

  keys = new.specimens.map(label => labels.key(label))
  error.check(not labels.has_repeats(keys), "A specimen is named twice.")
  _ = error.found(tx.find<Permit>(access.all_permits(curator), new.permit_id))
  trips = tx.all<Trip>("""
    select id as line_id, specimen_key, sent_on, first_due_on, extended_until
    from {lines.visible_to(access.as_member(curator))}
    where permit_id = {new.permit_id} and specimen_key = any({keys})
    """)

  line_ids = deadlines.covered_lines(trips, keys, new.until) catch refusal {
    fail to_error(refusal)
  }

  extensions = access.all_extensions(curator)
  _ = tx.insert_all(extensions, line_ids.map(line_id => {
    ExtensionRow { line_id, reference: new.reference, until: new.until }
  }))

  Created(Granted {
    items: tx.all<Extension>(
      "select * from {extensions} where line_id = any({line_ids}) and until = {new.until} order by id"
    ),
  })
}

data ExtensionRow is Row { line_id: Int, reference: Text, until: Date }

fn to_error(refusal: deadlines.Refusal) -> error.Error {
  (at, conflict) = match refusal {
    :not_sent(at) => (at, error.conflict("It hasn't left under this permit.", code: "not_sent"))
    :not_later(at) => (at, error.conflict("It already has until then.", code: "not_later"))
  }

  error.with_field(conflict, "specimens[{at}]")
}

data Filter is http.Query { line_id: Int? }

fn list_extensions(member: Member, edit tx: Tx, filter: Filter, paging: Paging) -> Page<Extension> {
  var rows = member.extensions()
  if filter.line_id is some(id) { rows = rows.where("line_id = {id}") }
  tx.page<Extension>(rows, "id", paging.page())
}

// For one that was entered by mistake. The line goes back to the due date that it had without it.
fn delete_extension(curator: Curator, edit tx: Tx, id: Int) {
  tx.must_change("delete from {access.all_extensions(curator)} where id = {id}")
}
