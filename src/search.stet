// Finds the lines that a lab's labels refer to.
import error
import server/db { Tx }
import ./access { Member }
import ./lines { Line }
import ./rules/labels
import ./rules/matching { Candidate }

// Returns a line's id for each label, or none if it would have to guess. `dispatch_id` narrows the
// search, for a lab that has had the same specimen more than once.
pub fn match_labels(
  member: Member,
  edit tx: Tx,
  lab_id: Int,
  dispatch_id: Int?,
  written: [Text],
  awaits: fn(Line) -> Bool,
) -> List<Int?> {
  keys = catalogue_keys(edit tx, written)
  var rows =
    member.lines().where("lab_id = {lab_id} and specimen_key = any({keys.filter_map(key => key)})")
  if dispatch_id is some(id) {
    dispatches = member.dispatches().where("lab_id = {lab_id}")
    _ = error.found(tx.one<Int>("select id from {dispatches} where id = {id}"))
    rows = rows.where("dispatch_id = {id}")
  }

  var candidates = Map<Text, List<Candidate>>()
  lines.for_each(member, edit tx, rows.read_only(), line => {
    candidate = Candidate { line_id: line.id.value, is_awaited: awaits(line) }
    candidates.get_or_insert(line.specimen_key, []).push(candidate)
  })

  keys.map(key => matching.choose(try candidates.get(try key)))
}

// A label can have 100 readings, and a whole return of those at once would come close to the time
// for which a request may hold its core.
const labels_per_query = 200

// The specimen that each label means. This looks at every permit, because if "SK 847a" is a
// specimen in its own right, it isn't a fragment of the "SK 847" that this lab has.
fn catalogue_keys(edit tx: Tx, written: [Text]) -> List<Text?> {
  var found = List<Text?>()
  for batch in written.chunks(labels_per_query) {
    readings = batch.map(label => labels.readings(label))
    known = access.catalogued(edit tx, readings.flat_map(keys => keys))
    for keys in readings { found.push(keys.first_where(key => known.has(key))) }
  }

  found
}
