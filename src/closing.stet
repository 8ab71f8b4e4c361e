// Closes and reopens lines.
import time { Date }
import server/db { Tx }
import ./access { Member }
import ./calendar
import ./lines
import ./rules/obligations

// Closes or reopens a line. Call it after changing anything that counts toward one. What isn't
// matched has no line.
pub fn settle(member: Member, edit tx: Tx, line_id: Int?) {
  id = line_id else return
  line = lines.find(member, edit tx, id)
  old_day = line.closed_on else line.was_closed_on
  closed_on: Date? = if obligations.can_close(line.tally, line.paperwork) {
    old_day else calendar.today()
  } else {
    none
  }

  was_closed_on = if obligations.awaits_only_losses(line.tally, line.paperwork) {
    old_day
  } else {
    none
  }

  tx.must_change("""
    update {member.lines()} set closed_on = {closed_on}, was_closed_on = {was_closed_on}
    where id = {id}
    """)
}

// If reported losses reopened this line, it won't now get its old `closed_on` back.
pub fn forget_closing(member: Member, edit tx: Tx, id: Int) {
  tx.must_change("update {member.lines()} set was_closed_on = null where id = {id}")
}
