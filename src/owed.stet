// What every lab still owes, in total. GET /lines?status=open has the lines behind these figures.
import json { Json }
import time { Date }
import server/db { Page, Tx }
import server/row
import server/verbs { Verbs }
import ./access { Member }
import ./calendar
import ./fields { Paging }
import ./labs { Lab }
import ./lines
import ./standings { Standing }

pub fn add_routes(edit router: access.Router) { router.query("GET /owed", list_debts) }

data Debt {
  lab_id: Int,
  lab: Text,
  open_lines: Int = 0,
  owed_mg: Int = 0,
  results_owed: Int = 0,
  open_requests: Int = 0,
  open_losses: Int = 0,
  lost_mg: Int,  // On all of its lines, closed ones too.
  overdue_lines: Int = 0,
  surplus_lines: Int = 0,         // More has been counted on these than was sent.
  earliest_due_on: Date? = none,  // Of the material that's owed.
}

Debt is Json { writes_null = true }

fn Debt.add(edit self, line: Standing) {
  @open_lines += 1
  @owed_mg += line.owed_mg
  @results_owed += line.results_owed.size
  @open_requests += line.open_requests
  @open_losses += line.open_losses
  if line.time == :overdue { @overdue_lines += 1 }
  match line.weight {
    :short => @earliest_due_on = min(@earliest_due_on else line.due_on, line.due_on)
    :surplus => @surplus_lines += 1
    :balanced => {}
  }
}

fn list_debts(member: Member, edit tx: Tx, paging: Paging) -> Page<Debt> {
  page = tx.page<Lab>(member.labs(), "id", paging.page())
  today = calendar.today()
  var debts = List<Debt>()
  for lab in page.items {
    lost_mg = row.required(tx.one<Int>("""
      select lost_mg
      from (select {lines.loss_totals} from {member.losses()} where lab_id = {lab.id}) losses
      """))
    var debt = Debt { lab_id: lab.id.value, lab: lab.name, lost_mg }
    open = member.lines().where("lab_id = {lab.id} and closed_on is null")
    lines.for_each(member, edit tx, open.read_only(), line => debt.add(Standing(line, today)))
    debts.push(debt)
  }

  Page { items: debts, next: page.next }
}
